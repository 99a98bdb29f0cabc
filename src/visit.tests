import ./comparing
import ./vocabulary { Channel }

fn Visit.say(edit self, line: Str) -> Text { script.lay_out(@hear(line)).words().list().join(" ") }

test "the word earns the rest of the passage, and the next one begins" {
  var visit = Visit(story.passages)
  reply = visit.say("thimble")
  expect reply.starts_with("\"THIMBLE! ")
  expect reply.contains(story.passages[0].sequel)
  expect reply.contains(story.passages[1].lead_in)
  expect visit.search.lost.word.spelling == "barometer"
}

test "she knows the word with both channels stuck, and the next word starts clear" {
  var visit = Visit(story.passages)
  for guess in "pin needle awl bodkin bobbin nimble tumble humble mumble".words() {
    _ = visit.say(guess)
  }

  expect visit.search.distractions.size == 2
  expect visit.say("thimble").contains(story.passages[0].sequel)
  expect visit.search.distractions == []
}

test "a later word doesn't move the story on" {
  var visit = Visit(story.passages)
  _ = visit.say("barometer")
  expect visit.words_found == 0
}

test "a secret costs at most one chat" {
  var visit = Visit(story.passages)
  chats = each(0..4)
  for _ in 0..chats { _ = visit.say("/chat") }
  expect visit.say("thimble").contains(story.passages[0].secret) == (chats <= 1)
}

test "chatting alone gets every word to its last letter, and never says it" {
  var visit = Visit(story.passages)
  for passage in story.passages {
    var said = ""
    for _ in 0..25 { said.add(visit.say("/chat")) }
    expect said.contains(voice.clue(:first_letters(passage.lost.all_but_last_letter())))
    expect said.ends_with("It's only the one letter.\"")
    expect not said.lower_ascii().contains(passage.lost.word.spelling)
    _ = visit.say(passage.lost.word.spelling)
  }

  expect visit.is_over()
}

type Move = guess(u16) | near_guess(u8, Channel) | line(Text) | chat | notes | the_word

fn Visit.line_for(self, move: Move) -> Text {
  lost = @search.lost
  match move {
    :guess(pick) => vocabulary.words[Int(pick) % vocabulary.words.size].spelling
    :near_guess(pick, channel) => {
      near = vocabulary.words.filter(word => comparing.warmth(lost, word, channel) == :near)
      near[Int(pick) % near.size].spelling
    }
    :line(text) => text
    :chat => "/chat"
    :notes => "/notes"
    :the_word => lost.word.spelling
  }
}

type Position = Int where 0 <= it < 15

test "whatever is typed, she doesn't say the word before the player does" (
  start: Position,
  moves: List<Move>,
) {
  var visit = Visit(story.passages, start)
  for move in moves.first_items(12) {
    if visit.is_over() { return }
    (sought, found_before) = (copy visit.search.lost.word.spelling, visit.words_found)
    reply = visit.say(visit.line_for(move))
    expect reply.lower_ascii().contains(sought) == (visit.words_found > found_before)
  }
}
