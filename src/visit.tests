import ./clues { Clue }
import ./playing {
  Move, Position, confusable_with, line_for, not_in_stock, one_at_a_time, reminder, replies, say,
  seeking, visit_after,
}
import ./samples { alphabet, with_a_slip }
import ./vocabulary { Channel }

const instructions = "When she loses a word, type a guess."

test "the word earns the rest of the passage, and the next one begins" {
  var visit = Visit(story.passages)
  reply = say(edit visit, "thimble")
  expect reply.starts_with("\"THIMBLE! ")
  expect reply.contains(story.passages[0].sequel)
  expect reply.contains(story.passages[1].lead_in)
  expect visit.search.lost.word.spelling == "barometer"
}

test "she knows the word with both channels stuck, and the next word starts clear" {
  var visit = Visit(story.passages)
  for guess in "pin needle awl bodkin bobbin nimble tumble humble mumble".words() {
    _ = say(edit visit, guess)
  }

  expect visit.search.distractions.size == 2
  expect say(edit visit, "thimble").contains(story.passages[0].sequel)
  expect visit.search.distractions == []
}

test "a held-back clue is told by the next chat, and by nothing before it" {
  var visit = Visit(story.passages)
  on_a_finger = "You wore it on the end of one finger."
  for guess in ["pin", "bobbin", "pincushion"] { _ = say(edit visit, guess) }
  expect say(edit visit, "glove").contains("I can't get past PINCUSHION")
  for line in ["mitten", "glove", "nimble", "cow", "/notes", "/help", "xyzzy", "thimbl", "", "/"] {
    expect not say(edit visit, line).contains(on_a_finger)
  }

  expect say(edit visit, "/chat").contains("There, that's shifted PINCUSHION. Oh! {on_a_finger}")
  expect say(edit visit, "/notes").contains(on_a_finger)
  expect not say(edit visit, "/chat").contains(on_a_finger)
}

test "a later word doesn't move the story on" {
  var visit = Visit(story.passages)
  _ = say(edit visit, "barometer")
  expect visit.words_found == 0
}

test "a secret costs at most one chat" {
  var visit = Visit(story.passages)
  chats = each(0..4)
  for _ in 0..chats { _ = say(edit visit, "/chat") }
  expect say(edit visit, "thimble").contains(story.passages[0].secret) == (chats <= 1)
}

test "chats about one word don't cost the next one's secret" {
  var visit = Visit(story.passages, story.passages.size - 2)
  for line in ["/chat", "/chat", "cataract", "/chat"] { _ = say(edit visit, line) }
  expect say(edit visit, "heirloom").ends_with("She trusted you with 1 secret today.]")
}

test "chatting alone gets every word to its last letter, and never says it" {
  var visit = Visit(story.passages)
  for passage in story.passages {
    var said = ""
    for _ in 0..25 { said.add(say(edit visit, "/chat")) }
    expect said.contains(voice.clue(:first_letters(passage.lost.all_but_last_letter())))
    expect said.ends_with("It's only the one letter.\"")
    expect not said.lower_ascii().contains(passage.lost.word.spelling)
    _ = say(edit visit, passage.lost.word.spelling)
  }

  expect visit.is_over()
}

test "wherever the player leaves, the word that she gives leads back to the same place" {
  var visit = Visit(story.passages)
  for passage in story.passages[..story.passages.size - 1] {
    _ = say(edit visit, passage.lost.word.spelling)
    var leaving = copy visit
    (_, some(way_back)) =
      say(edit leaving, "/quit").cut_text("--after ") else panic("a way back in")
    resumed = resume(story.passages, way_back.trim_suffix("]"))
    expect resumed.words_found == visit.words_found
    expect resumed.search == visit.search

    opening = resumed.opening()
    expect opening.has(:speech("Where had we got to? Oh, yes. {passage.sequel}"))
    expect opening.has(:speech(story.passages[visit.words_found].lead_in))
  }
}

test "naming what a recollection is about jogs her, and is noted as warm" {
  said = replies("thimble", "hollow small cow /notes")
  expect said[0].contains("It was hollow. Grandad took his rum in it, once.")
  expect said[1].contains("You could have lost it in an egg cup.")
  expect said[2].ends_with("no, nothing's coming.\"")
  expect said[3].contains("Warm in meaning, nearest first: HOLLOW, SMALL.")
  expect said[3].contains("Cold: COW.")
}

test "she stresses CAROUSEL at the end, as she would in Leeds" {
  expect not replies("parachute", "carousel")[0].contains("strongest vowel")
  expect replies("lapel", "carousel")[0].contains("It rhymes with CAROUSEL")
}

test "SCARED isn't taken for SCAR, so it can't get stuck" {
  said = replies("cataract", "flu cough scared /notes")
  expect said[2].contains("not a word I keep in stock")
  expect not said[3].contains("SCAR")
}

test "she knows TAPPED as well as she knows TAP" {
  expect replies("barometer", "tapped") == replies("barometer", "tap")
}

test "a word whose ending changes its spelling is the same guess as the plain word" {
  expect replies("thimble", "knives shelves scarves tying geese lives /notes")
    == replies("thimble", "knife shelf scarf tie goose live /notes")

  (sought, typed, plain, clue) = each(
    ("thimble", "knives", "KNIFE", "Hers was silver, and dimpled all over."),
    ("ventriloquist", "mimicking", "MIMIC", "He was fourth on the bill, after the sea lions."),
    ("chrysanthemum", "dying", "DIE", "In France they take them to graves."),
  )
  expect replies(sought, typed) == ["\"{plain}... no, but wait. {clue}\""]
}

test "FIDDLE is judged by its own sound, and not by VIOLIN's" {
  said = replies("thimble", "fiddle violin /notes")
  expect said[0].contains("It ends on the same sound as FIDDLE")
  expect not said[1].contains("We've had")
  expect said[2].contains("Warm in sound, nearest first: FIDDLE.")
}

test "for HEIRLOOM, PLUM and LAMB are cold in sound, and she doesn't put them before HAIR" {
  said = replies("heirloom", "hair plum lamb /notes")
  expect not said.any(reply => reply.contains("in sound") or reply.contains("In sound"))
  expect said[3].contains("Cold: HAIR, PLUM, LAMB.")
}

test "for HEIRLOOM, HEIR is nearer in sound than CLIMB" {
  said = replies("heirloom", "climb heir /notes")
  expect said[1].contains("HEIR is nearer in sound than CLIMB.")
  expect said[2].contains("Warm in sound, nearest first: HEIR.")
}

test "the notes don't call a guess cold after it earned a clue" {
  said = replies("lapel", "crease /notes")
  expect said[0].contains("It's where the cloth turns back on itself.")
  expect said[1].contains("Warm in meaning, nearest first: CREASE.")
  expect not said[1].contains("Cold:")
}

test "she puts a word with a particular tie nearer than one of the same broad sort" {
  (sought, typed, verdict) = each(
    ("cataract", "eye cough", "COUGH isn't as near in meaning as EYE."),
    ("thimble", "hammer finger", "FINGER is nearer in meaning than HAMMER."),
    ("parachute", "shell balloon", "BALLOON is nearer in meaning than SHELL."),
    ("lapel", "sock crease", "CREASE is nearer in meaning than SOCK."),
    ("lapel", "linen sock", "SOCK isn't as near in meaning as LINEN."),
    ("chandelier", "sofa ceiling", "CEILING is nearer in meaning than SOFA."),
  )
  expect replies(sought, typed)[1].contains(verdict)
}

test "the notes put a word with a particular tie first" {
  (sought, typed, ranking) = each(
    ("cataract", "retina measles /notes", "RETINA, MEASLES"),
    ("parachute", "shell balloon /notes", "BALLOON, SHELL"),
    ("lapel", "sock crease /notes", "CREASE, SOCK"),
  )
  notes = replies(sought, typed)[2]
  expect notes.contains("Warm in meaning, nearest first: {ranking}.")
  expect not notes.contains("Cold:")
}

test "a word with a particular tie jogs her after one of the same broad sort" {
  expect replies("lapel", "sock crease")[1]
    .contains("It's where the cloth turns back on itself. It should roll, never crease.")
  expect replies("chandelier", "sofa ceiling")[1]
    .contains("You had to tip your head back to see it.")
}

test "HELP can be typed back when she points it out" {
  said = replies("apprentice", "shelf help")
  expect said[0].contains("HELP is nearer in meaning than SHELF.")
  expect said[1].contains("I swept, I fetched, I held the other end of things.")
  expect said[1].ends_with("\"HELP is nearer in meaning than SHELF.\" {reminder}")
  expect not said[1].contains(instructions)
}

test "guessing CHAT doesn't spend a chat" {
  var visit = seeking("ventriloquist")
  expect say(edit visit, "chat") == "{not_in_stock} {reminder}"
  expect say(edit visit, "hint")
    == "\"I can't place that one, so I couldn't say if it's near or far.\" {reminder}"
  expect say(edit visit, "change the subject") == "{one_at_a_time} {reminder}"
  expect visit.search == seeking("ventriloquist").search
  expect say(edit visit, "/notes").contains("with 1 chat to spare")
}

test "guessing EXIT doesn't end the game" {
  var visit = seeking("parachute")
  for line in ["exit", "goodbye"] {
    expect say(edit visit, line).ends_with(reminder)
    expect not visit.is_over()
  }

  expect say(edit visit, "?").contains(instructions)
  expect say(edit visit, "quit").ends_with("--after barometer]")
  expect visit.is_over()
}

test "the reminder follows her reply to a line that may have been meant as a command" {
  var visit = Visit(story.passages, each(0..story.passages.size))
  line = each(
    "help",
    " HELP? ",
    "chat",
    "hint",
    "Change the subject.",
    "change subject",
    "exit",
    "Goodbye!",
  )
  for _ in 0..2 {
    reply = say(edit visit, line)
    expect reply.starts_with("\"") and reply.ends_with(reminder) and reply.count(reminder) == 1
  }

  expect visit.search.subject_changes == 0 and not visit.is_over()
}

test "the reminder isn't added to any other reply" {
  var visit = seeking("thimble")
  expect say(edit visit, each("/hint", "/exit", " /change the subject", "")) == reminder
  for line in ["is it help", "helps", "a chat", "help me", "xyzzy", "/help", "/chat", "?", "quit"] {
    expect not say(edit visit, line).contains(reminder)
  }
}

test "a chat passes over PERIMETER once it's been guessed" {
  said = replies("barometer", "perimeters" + " /chat".repeat(25))
  expect said[1].ends_with("Oh! It had a mahogany case, shaped like a banjo.\"")
  expect not said.any(reply => reply.contains("I keep wanting to say PERIMETER"))
  expect said.any(reply => reply.contains("It begins B-A-R-O-M-E-T-E,"))
}

test "a chat brings CYMBAL in its turn if it hasn't been guessed" {
  said = replies("thimble", "nimble /chat /chat")
  expect said[1].contains("It's 2 syllables")
  expect said[2].contains("I keep wanting to say CYMBAL.")
}

// Chats until she has nothing more to tell, and returns the clues that came.
fn Visit.chat_to_the_end(edit self) -> List<Clue> {
  already_told = @search.clues.size
  for _ in 0..25 { _ = @hear("/chat") }
  copy @search.clues[already_told..]
}

test "once her wrong word is guessed, in any form, chats bring every other clue in the usual order" {
  start = each(0..story.passages.size)
  wrong_word = story.passages[start].lost.wrong_word
  var before = Visit(story.passages, start)
  for _ in 0..each(0..3) { _ = before.hear("/chat") }
  var unguessed = copy before
  usual = unguessed.chat_to_the_end()

  for form in wrong_word.forms() {
    var visit = copy before
    _ = visit.hear(form)
    untold = usual.filter(clue => clue is not :wrong_word(_) and not visit.search.clues.has(clue))
    expect visit.chat_to_the_end() == untold
  }
}

test "she says that GARDEN is warm, though it only sets her wandering" {
  expect replies("chrysanthemum", "garden garden") == [
    "\"GARDEN... ALLOTMENT... GARDENER... You're warm with GARDEN, I'm sure of that.\"",
    "\"We've had GARDEN, love.\"",
  ]
}

test "she says that BALLOON is warm, as well as pointing out KITE and comparing it" {
  said = replies("parachute", "parakeet balloon")
  expect said[0].contains("PARAKEET is stuck.")
  expect said[1].contains("KITE is nearer in meaning than BALLOON.")
  expect said[1].contains("BALLOON is nearer in meaning than PARAKEET.")
  expect said[1].contains("You're warm with BALLOON, I'm sure of that.")
}

test "she doesn't say that a guess with no tie is warm, even if the notes do" {
  said = replies("thimble", "guitar cow /notes")
  expect not said.any(reply => reply.contains("You're warm"))
  expect said[2].contains("Warm in meaning, nearest first: GUITAR.")
  expect said[2].contains("Cold: COW.")
}

fn question(choice: Str) -> Text { "\"Did you mean {choice}, love?\"" }

test "she only asks about NEEDLE, and I take her up on it by typing it" {
  said = replies("thimble", "neadle /notes needle")
  expect said[0] == "\"Did you mean NEEDLE, love?\""
  expect said[1] == replies("thimble", "/notes")[0] and said[1].contains("with 1 chat to spare")
  expect said[2] == "\"NEEDLE... no, but wait. It lived in the workbox, in among the cottons.\""
}

test "she offers the first three of the words that take the fewest slips" {
  (typed, choice) = each(
    ("sivler", "SILVER"),
    ("pni", "PIN"),
    ("Is it a GLVOE?", "GLOVE"),
    ("néadle, perhaps", "NEEDLE"),
    ("colur", "COLOUR"),
    ("bobin", "BOBBIN or ROBIN"),
    ("sleve", "SIEVE, SLAVE or SLEEVE"),
    ("lase", "LACE, LAKE or LOSE"),
    ("termometor", "THERMOMETER"),
    ("calender", "CALENDAR"),
  )
  var visit = seeking("thimble")
  expect say(edit visit, typed) == question(choice)
}

test "JEWELRY is JEWELLERY" {
  expect replies("thimble", "jewelery") == [question("JEWELLERY")]
  expect replies("heirloom", "jewelry jewellery") == [
    "\"JEWELLERY... no, but wait. It needn't be worth tuppence, but you'd go back into a fire for it.\"",
    "\"We've had JEWELLERY, love.\"",
  ]
}

test "her question doesn't use up one of her ways to say that she lacks a word" {
  expect replies("thimble", "neadle nedel sissors paraffin px") == [
    question("NEEDLE"),
    not_in_stock,
    question("SCISSORS"),
    "\"I can't place that one, so I couldn't say if it's near or far.\"",
    "\"No, I don't have that word by me. What else have you got?\"",
  ]
}

test "padding doesn't earn a short word more slips" {
  var visit = seeking("thimble")
  expect say(edit visit, each("is it a nedel", "maybe px")) == not_in_stock
}

test "she doesn't question several words, a likely command or a word with an ending" {
  var visit = seeking("thimble")
  for line in ["pin cushon", "nea dle"] { expect say(edit visit, line) == one_at_a_time }

  expect say(edit visit, "hint") == "{not_in_stock} {reminder}"
  expect say(edit visit, "is it hint").contains("HIT")
  expect say(edit visit, "pins") == replies("thimble", "pin")[0]
}

const most_of_its_letters = "\"Oh! That's got most of its letters. Try it another way.\""

test "a slip of the lost word has most of its letters, and changes nothing" {
  (sought, typed) = each(
    ("thimble", "thmible"),
    ("thimble", "tihmble"),
    ("mannequin", "manakin"),
    ("lapel", "lapl"),
    ("lapel", "laple"),
    ("lapel", "lpael"),
    ("gondola", "gnodola"),
    ("gondola", "gandala"),
    ("heirloom", "airloom"),
    ("heirloom", "air loom"),
    ("heirloom", "is it a hair loom?"),
  )
  var visit = seeking(sought)
  expect say(edit visit, typed) == most_of_its_letters
  expect visit == seeking(sought)
}

test "a word of hers is still a guess, however like the lost one it's spelt" {
  var lapel = seeking("lapel"), thimble = seeking("thimble"), heirloom = seeking("heirloom")
  expect say(edit lapel, "ladle").starts_with("\"LADLE.")
  expect say(edit thimble, "a nimble").starts_with("\"NIMBLE.")
  expect say(edit heirloom, "her loom").starts_with("\"LOOM.")
  expect say(edit heirloom, "old ring") == one_at_a_time
}

test "whatever is typed, she doesn't say the word before the player does" (
  start: Position,
  moves: List<Move>,
) {
  var visit = Visit(story.passages, start)
  for move in moves.first_items(12) {
    if visit.is_over() { return }
    (sought, found_before) = (copy visit.search.lost.word.spelling, visit.words_found)
    reply = say(edit visit, line_for(visit, move))
    expect reply.lower_ascii().contains(sought) == (visit.words_found > found_before)
  }
}

test "no slip in any spelling of the lost word makes her say it" {
  start = each(0..story.passages.size)
  lost = story.passages[start].lost.word
  var visit = Visit(story.passages, start)
  for spelling in [lost.spelling] + lost.other_spellings {
    for typed in with_a_slip(spelling, alphabet).filter(typed => not lost.answers_to(typed)) {
      expect (typed, say(edit visit, typed).lower_ascii().contains(lost.spelling)) == (typed, false)
    }
  }
}

test "without the lines that she questioned, every other reply is the same" (
  start: Position,
  moves: List<Move>,
) {
  var asked = Visit(story.passages, start), unasked = Visit(story.passages, start)
  for move in moves.first_items(20) {
    if asked.is_over() { return }
    line = line_for(asked, move)
    reply = say(edit asked, line)
    if not reply.contains("Did you mean") { expect say(edit unasked, line) == reply }
    expect asked == unasked
  }
}

// Her set phrases go round, so which of them comes before a word depends on where the visit began.
test "wherever a visit begins, nothing that leads up to a word has the word in it" {
  start = each(0..story.passages.size)
  var visit = Visit(story.passages, start)
  var said = script.lay_out(visit.opening())
  for passage in story.passages[start..] {
    expect not said.lower_ascii().contains(passage.lost.word.spelling)
    said.add(say(edit visit, passage.lost.word.spelling))
  }
}

test "she says each clue as it comes, and the notes keep it" (start: Position, moves: List<Move>) {
  var visit = Visit(story.passages, start)
  for move in moves.first_items(12) {
    (known, found_before) = (copy visit.search.clues, visit.words_found)
    reply = say(edit visit, line_for(visit, move))
    if visit.is_over() { return }

    notes = say(edit visit, "/notes")
    for clue in visit.search.clues {
      is_news = visit.words_found > found_before or not known.has(clue)
      if is_news { expect reply.contains(voice.clue(clue)) }
      expect notes.contains(voice.clue(clue))
    }
  }
}

const brush_offs: List<Text> = [
  "nothing's coming",
  "just wandering now",
  "that drawer's empty",
  "come away in my hand",
]

// She says it just when a guess with a particular tie only sets her wandering, and the notes agree.
fn Visit.expect_warmth_if_due(edit self, line: Str) {
  var before = copy @search
  heard = hearing.interpret(line, before.lost.word)
  reply = say(edit self, line)
  if heard is :guess(guess)
      and before.lost.ties.has(guess.spelling)
      and before.consider(guess).effect is :drifted(_) {
    expect reply.contains("You're warm with {voice.quoted(guess)}, I'm sure of that.")
    expect reply.count("You're warm") == 1
    expect not brush_offs.any(phrase => reply.contains(phrase))

    (_, some(warm)) = say(edit self, "/notes").cut_text("Warm in meaning, nearest first: ")
      else panic("a warm guess")
    expect warm.cut('.').0.split_text(", ").has(voice.quoted(guess))
  } else {
    expect not reply.contains("You're warm")
  }
}

test "as a first guess, no word with a particular tie is brushed off" {
  start = each(0..story.passages.size)
  fresh = Visit(story.passages, start)
  for tie in story.passages[start].lost.ties {
    var visit = copy fresh
    visit.expect_warmth_if_due(tie)
  }
}

test "whatever came before, she says that I'm warm just when it's due" (
  start: Position,
  moves: List<Move>,
) {
  var visit = Visit(story.passages, start)
  for move in moves.first_items(12) {
    if visit.is_over() { return }
    visit.expect_warmth_if_due(line_for(visit, move))
  }
}

test "/story reads back what's been earned, or one passage of it" {
  [first, second, third, ..] = story.passages else panic("three passages")
  pages: [List<Line>; 3] = [
    [
      :heading("Skelby, 1940 (word 1 of 15)"),
      :speech(first.lead_in),
      :speech(first.sequel),
      :speech(first.secret),
    ],
    [
      :heading("Skelby, 1941 (word 2 of 15)"),
      :speech(second.lead_in),
      :speech(second.sequel),
      :note("She kept this secret to herself."),
    ],
    [:heading("The moor, 1943 (word 3 of 15)"), :speech(third.lead_in)],
  ]

  // THIMBLE's secret is earned, BAROMETER's is missed, and PARACHUTE is being sought.
  on_the_moor = visit_after("thimble /chat /chat barometer")
  var visit = copy on_the_moor
  expect visit.hear("/story") == pages[0] + pages[1] + pages[2]
  for at, page in pages { expect visit.hear("/story {at + 1}") == page }
  expect say(edit visit, each("/story 4", "/story 0", "/story two"))
    == "[Type /story, or /story and a number from 1 to 3.]"
  expect visit == on_the_moor
  expect say(edit visit, "/story parachute").starts_with("\"PARACHUTE! ")
}

test "a passage that was skipped is read back with no word of its secret" {
  var visit = Visit(story.passages, 1)
  expect visit.hear("/story 1") == [
    :heading("Skelby, 1940 (word 1 of 15)"),
    :speech(story.passages[0].lead_in),
    :speech(story.passages[0].sequel),
  ]
}

test "/story has just the secrets that she told, and never the word or what follows it" (
  start: Position,
  chats: [u8; 15],
) {
  var visit = Visit(story.passages, start), told = List<Line>()
  for at in start..story.passages.size {
    sought = story.passages[at].lost.word.spelling
    for _ in 0..chats[at] % 4 { _ = visit.hear("/chat") }
    var read_back = visit.hear("/story")
    for number in 0..=16 { read_back += visit.hear("/story {number}") }

    expect not script.lay_out(read_back).lower_ascii().contains(sought)
    for other, passage in story.passages {
      expect read_back.has(:speech(passage.lead_in)) == (other <= at)
      expect read_back.has(:speech(passage.sequel)) == (other < at)
      expect read_back.has(:speech(passage.secret)) == told.has(:speech(passage.secret))
    }

    told += visit.hear(sought)
  }
}

fn Visit.after_a_break(self) -> Visit {
  restore(story.passages, @saved()) else panic("a visit can be restored")
}

test "a visit that's restored after every line goes just as one that isn't" (
  start: Position,
  moves: List<Move>,
) {
  var stayed = Visit(story.passages, start), came_back = Visit(story.passages, start)
  for move in moves.first_items(20) {
    line = line_for(stayed, move)
    expect came_back.hear(line) == stayed.hear(line)
    if stayed.has_left { return }
    came_back = came_back.after_a_break()
    expect came_back == stayed
    if stayed.is_over() { return }
  }
}

test "every kind of clue is restored, whether it's told or held back" {
  var visit = Visit(story.passages, each(0..story.passages.size))
  lost = copy visit.search.lost
  for channel in Channel.all {
    for word in confusable_with(lost, channel) {
      if word == lost.word { continue }
      _ = visit.hear(word.spelling)
      expect visit.after_a_break() == visit
    }
  }

  for _ in 0..25 {
    _ = visit.hear("/chat")
    expect visit.after_a_break() == visit
  }
}

test "a visit can't be restored past the end of the story" {
  saved = Visit(story.passages).saved()
  expect restore(story.passages, SavedVisit { ..saved, secrets: List.filled(16, Secret.earned) })
    is none
}
