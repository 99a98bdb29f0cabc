import ./samples { picked_word, with_a_slip, with_slips, word }
import ./story
import ./voice

fn heard_seeking(line: Str, lost: Word) -> Heard { interpret(line, lost).heard }
fn heard(line: Str) -> Heard { heard_seeking(line, word("thimble")) }

type Filler = a | the | it | maybe | could | think | needle | xyzzy
type Gap = space | hyphen | comma | soft_hyphen

table written(gap: Gap) -> Str {
  :space       => " "
  :hyphen      => "-"
  :comma       => ", "
  :soft_hyphen => "\u{ad}"
}

fn said(fillers: [Filler]) -> Text { fillers.map(filler => filler.name).join(" ") }

// Unless it's the lost word after all, or another of hers, she hears it as a misspelling.
fn expect_a_misspelling(typed: Str, lost: Word) {
  if vocabulary.find(typed) is not none { return }

  var lines: List<Text> = [typed, "is it a {typed}?", "silver {typed}"]
  for at in 1..typed.size {
    (first, second) = (typed[..at], typed[at..])
    if not is_padding(first) and not is_padding(second) { lines.push("{first} {second}") }
  }

  expect lines.filter(line => heard_seeking(line, lost) is not :misspelt_lost_word | :the_word)
    == []
}

// The lost word

test "she knows the word however it's dressed" {
  line = each(
    "thimble",
    "  THIMBLE! ",
    "Thimbles",
    "thimbel",
    "is it a thimble?",
    "needle or thimble",
    "a thim-ble",
    "t h i m b l e",
    "\"thimble's\"",
    "thímble",
    "ｔｈｉｍｂｌｅ",
    "/quit thimble",
  )
  expect heard(line) == :the_word
}

test "she knows the word in the middle of anything" (before: Text, after: Text) {
  expect heard("{before} thimble {after}") == :the_word
}

test "she knows a word that's split where a piece looks like padding" {
  expect heard_seeking("cat a ract", word("cataract")) == :the_word
  expect heard_seeking("a p p r e n t i c e", word("apprentice")) == :the_word
}

test "she knows a split word in a longer line" {
  line = each("could it be a para-chute?", "I think para chute", "para-chute, surely")
  expect heard_seeking(line, word("parachute")) == :the_word
}

test "she knows each lost word, however it's split and whatever is around it" (
  before: List<Filler>,
  gaps: [Gap?; 20],
  after: List<Filler>,
) {
  for passage in story.passages {
    for form in passage.lost.word.forms() {
      var split = ""
      for at, letter in form.char_list() {
        split.push_char(letter)
        if gaps[at] is some(gap) { split.add(written(gap)) }
      }

      expect heard_seeking("{said(before)} {split} {said(after)}", passage.lost.word) == :the_word
    }
  }
}

// Guesses

test "a guess may be padded, or written as two words" {
  expect heard(each("needle", "Needles?", "was it a needle", "it's her needle"))
    == :guess(word("needle"))
  expect heard(each("pin cushion", "a pin-cushion")) == :guess(word("pincushion"))
}

test "two guesses with padding between them aren't one word" {
  expect heard_seeking(each("heir? maybe loom", "sun, perhaps flower"), word("heirloom"))
    == :several_words
}

test "the two parts of a word aren't that word if there's another between them" (
  pick: u16,
  cut: u8,
  between: Filler,
) {
  guess = picked_word(pick)
  for whole in [guess] + story.passages.map(passage => passage.lost.word) {
    at = 1 + Int(cut) % (whole.spelling.size - 1)
    (first, second) = (whole.spelling[..at], whole.spelling[at..])

    // These would spell it after all, as "scissor the s" and "a a corn" do.
    if whole.answers_to(first) or whole.forms().any(form => form.contains(between.name)) {
      continue
    }

    line = "{first} {between.name} {second}"
    expect not names(line, whole)
    expect heard(line) != :guess(whole)
  }
}

test "what isn't a guess" {
  expect heard(each("thimbl", "thymble", "thimblerigger", "a silver thimple"))
    == :misspelt_lost_word
  expect heard(each("xyzzy", "thimphu")) == :unknown_word
  expect heard("thim") == :misspelt_other_word([word("thin")])
  expect heard("needle and thread") == :several_words
  expect heard(each("", "  ", "123", "is it a", "針")) == :nothing
}

test "every other word of hers can be guessed" {
  for other in vocabulary.words {
    if other.spelling == "thimble" { continue }
    expect heard("a {other.spelling}") == :guess(other)
    expect heard(other.spelling) == :guess(other)
  }
}

test "no form of any word of hers is questioned" {
  for other in vocabulary.words {
    questioned = other.forms().filter(form => heard(form) is not :guess(_) | :the_word)
    expect questioned == []
  }
}

test "in any search, a word that she names can be typed back as she wrote it" {
  lost = story.passages[each(0..story.passages.size)].lost.word
  for other in vocabulary.words {
    if other != lost {
      expect heard_seeking(voice.quoted(other), lost) == :guess(other)
    }
  }
}

// Misspellings

test "LABEL is no misspelling of LAPEL, even after another word" {
  expect heard_seeking("price label", word("lapel")) == :several_words
}

test "no word of hers is a misspelling of a lost one, alone or after another word" {
  for passage in story.passages {
    mistaken = vocabulary.words.map(other => other.spelling).filter(other => {
      [other, "cow {other}"].any(
        line => heard_seeking(line, passage.lost.word) == :misspelt_lost_word
      )
    })

    expect mistaken == []
  }
}

test "one slip in any spelling of a lost word is a misspelling, however it's split" {
  lost = story.passages[each(0..story.passages.size)].lost.word
  for spelling in lost.spellings() {
    for typed in with_a_slip(spelling, "aelx") { expect_a_misspelling(typed, lost) }
  }
}

test "so are two slips, if they leave seven letters or more" (mistakes: [u16; 2]) {
  for lost in story.passages.map(passage => passage.lost.word) {
    for spelling in lost.spellings() {
      typed = with_slips(spelling, mistakes)
      if typed.size >= 7 { expect_a_misspelling(typed, lost) }
    }
  }
}

// Commands

test "commands" {
  expect heard(each("/chat", " /CHAT ")) == :command(:chat)
  expect heard("/notes") == :command(:notes)
  expect heard(each("/help", "?")) == :command(:help)
  expect heard(each("/quit", "quit", "Quit.")) == :command(:quit)
  expect heard(each("/", "/needle", "/hint", "/exit")) == :unknown_command
}

test "/story takes a number, or nothing" {
  expect heard(each("/story", " /STORY ", "/ story")) == :story(:whole)
  expect heard(each("/story 2", "/Story\t02 ", "/story2")) == :story(:only(2))
  rest = each("two", "-1", "+1", "1.5", "1 2", "2nd", "?", "針", "99999999999999999999")
  expect heard("/story {rest}") == :story(:unclear)
  expect heard(each("/storybook", "/2 story")) == :unknown_command
  expect heard(each("story", "story 2")) is not :story(_)
  expect heard("/story thimble") == :the_word
}

test "what only resembles a command is heard like any other line" {
  expect heard(each("help", "Help!")) == :guess(word("help"))
  expect heard(each("chat", "hint", "exit", "goodbye")) == :unknown_word
  expect heard(each("Change the subject.", "change subject")) == :several_words
}
