// The clues that guesses and chats bring back.
import ../clues { Clue }
import ../playing { Move, Position, line_for, replies, say }
import ../story
import ../visit { Visit }
import ../voice

// Chats until she has nothing more to tell, and returns the clues that came.
fn Visit.chat_to_the_end(edit self) -> List<Clue> {
  already_told = @search.clues.size
  for _ in 0..25 { _ = @hear("/chat") }
  copy @search.clues[already_told..]
}

// Guesses

test "naming what a recollection is about jogs her, and is noted as warm" {
  said = replies("thimble", "hollow small cow /notes")
  expect said[0].contains("It was hollow. Grandad took his rum in it, once.")
  expect said[1].contains("You could have lost it in an egg cup.")
  expect said[2].ends_with("no, nothing's coming.\"")
  expect said[3].contains("Warm in meaning, nearest first: HOLLOW, SMALL.")
  expect said[3].contains("Cold: COW.")
}

test "a word with a particular tie jogs her after one of the same broad sort" {
  expect replies("lapel", "sock crease")[1]
    .contains("It's where the cloth turns back on itself. It should roll, never crease.")
  expect replies("chandelier", "sofa ceiling")[1]
    .contains("You had to tip your head back to see it.")
}

test "the notes don't call a guess cold after it earned a clue" {
  said = replies("lapel", "crease /notes")
  expect said[0].contains("It's where the cloth turns back on itself.")
  expect said[1].contains("Warm in meaning, nearest first: CREASE.")
  expect not said[1].contains("Cold:")
}

test "she stresses CAROUSEL at the end, as she would in Leeds" {
  expect not replies("parachute", "carousel")[0].contains("strongest vowel")
  expect replies("lapel", "carousel")[0].contains("It rhymes with CAROUSEL")
}

test "she says each clue as it comes, and the notes keep it" (start: Position, moves: List<Move>) {
  var visit = Visit(story.passages, start)
  for move in moves.first_items(12) {
    (known, found_before) = (copy visit.search.clues, visit.words_found)
    reply = say(edit visit, line_for(visit, move))
    if visit.is_over() { return }

    notes = say(edit visit, "/notes")
    for clue in visit.search.clues {
      is_news = visit.words_found > found_before or not known.has(clue)
      if is_news { expect reply.contains(voice.clue(clue)) }
      expect notes.contains(voice.clue(clue))
    }
  }
}

// Chats

test "a held-back clue is told by the next chat, and by nothing before it" {
  var visit = Visit(story.passages)
  on_a_finger = "You wore it on the end of one finger."
  for guess in ["pin", "bobbin", "pincushion"] { _ = say(edit visit, guess) }
  expect say(edit visit, "glove").contains("I can't get past PINCUSHION")
  for line in ["mitten", "glove", "nimble", "cow", "/notes", "/help", "xyzzy", "thimbl", "", "/"] {
    expect not say(edit visit, line).contains(on_a_finger)
  }

  expect say(edit visit, "/chat").contains("There, that's shifted PINCUSHION. Oh! {on_a_finger}")
  expect say(edit visit, "/notes").contains(on_a_finger)
  expect not say(edit visit, "/chat").contains(on_a_finger)
}

test "chatting alone gets every word to its last letter, and never says it" {
  var visit = Visit(story.passages)
  for passage in story.passages {
    var said = ""
    for _ in 0..25 { said.add(say(edit visit, "/chat")) }
    expect said.contains(voice.clue(:first_letters(passage.lost.all_but_last_letter())))
    expect said.ends_with("It's only the one letter.\"")
    expect not said.lower_ascii().contains(passage.lost.word.spelling)
    _ = say(edit visit, passage.lost.word.spelling)
  }

  expect visit.is_over()
}

test "a chat brings CYMBAL in its turn if it hasn't been guessed" {
  said = replies("thimble", "nimble /chat /chat")
  expect said[1].contains("It's 2 syllables")
  expect said[2].contains("I keep wanting to say CYMBAL.")
}

test "a chat passes over PERIMETER once it's been guessed" {
  said = replies("barometer", "perimeters" + " /chat".repeat(25))
  expect said[1].ends_with("Oh! It had a mahogany case, shaped like a banjo.\"")
  expect not said.any(reply => reply.contains("I keep wanting to say PERIMETER"))
  expect said.any(reply => reply.contains("It begins B-A-R-O-M-E-T-E,"))
}

test "once her wrong word is guessed, in any form, chats bring every other clue in the usual order" {
  start = each(0..story.passages.size)
  wrong_word = story.passages[start].lost.wrong_word
  var before = Visit(story.passages, start)
  for _ in 0..each(0..3) { _ = before.hear("/chat") }
  var unguessed = copy before
  usual = unguessed.chat_to_the_end()

  for form in wrong_word.forms() {
    var visit = copy before
    _ = visit.hear(form)
    untold = usual.filter(clue => clue is not :wrong_word(_) and not visit.search.clues.has(clue))
    expect visit.chat_to_the_end() == untold
  }
}
