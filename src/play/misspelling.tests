// What she says to a word that's misspelt.
import ../playing {
  Move, Position, line_for, most_of_its_letters, not_in_stock, one_at_a_time, question, reminder,
  replies, say, seeking,
}
import ../samples { alphabet, with_a_slip }
import ../story
import ../visit { Visit }

// The lost word

test "a slip of the lost word has most of its letters, and changes nothing" {
  (sought, typed) = each(
    ("thimble", "thmible"),
    ("thimble", "tihmble"),
    ("mannequin", "manakin"),
    ("lapel", "lapl"),
    ("lapel", "laple"),
    ("lapel", "lpael"),
    ("gondola", "gnodola"),
    ("gondola", "gandala"),
    ("heirloom", "airloom"),
    ("heirloom", "air loom"),
    ("heirloom", "is it a hair loom?"),
  )
  var visit = seeking(sought)
  expect say(edit visit, typed) == most_of_its_letters
  expect visit == seeking(sought)
}

test "so does a quarter of it wrong, or its first two thirds, but no less" {
  expect replies("ventriloquist", each("vintriloqwest", "ventriloq")) == [most_of_its_letters]
  expect replies("ventriloquist", each("vintrilakwist", "ventrilo")) == [not_in_stock]
}

test "padding is dropped before words are run together, unless they spell the lost one" {
  var visit = seeking("apprentice")
  expect say(edit visit, "a prentis") == not_in_stock
  expect say(edit visit, "aprentis") == most_of_its_letters
  expect say(edit visit, "a prentice").starts_with("\"APPRENTICE! ")
}

test "a word of hers is still a guess, however like the lost one it's spelt" {
  var lapel = seeking("lapel"), thimble = seeking("thimble"), heirloom = seeking("heirloom")
  expect say(edit lapel, "ladle").starts_with("\"LADLE.")
  expect say(edit thimble, "a nimble").starts_with("\"NIMBLE.")
  expect say(edit heirloom, "her loom").starts_with("\"LOOM.")
  expect say(edit heirloom, "old ring") == one_at_a_time
}

test "no slip in any spelling of the lost word makes her say it" {
  start = each(0..story.passages.size)
  lost = story.passages[start].lost.word
  var visit = Visit(story.passages, start)
  for spelling in lost.spellings() {
    for typed in with_a_slip(spelling, alphabet).filter(typed => not lost.answers_to(typed)) {
      expect (typed, say(edit visit, typed).lower_ascii().contains(lost.spelling)) == (typed, false)
    }
  }
}

// Any other word

test "she only asks about NEEDLE, and I take her up on it by typing it" {
  said = replies("thimble", "neadle /notes needle")
  expect said[0] == "\"Did you mean NEEDLE, love?\""
  expect said[1] == replies("thimble", "/notes")[0] and said[1].contains("with 1 chat to spare")
  expect said[2] == "\"NEEDLE... no, but wait. It lived in the workbox, in among the cottons.\""
}

test "she offers the first three of the words that take the fewest slips" {
  (typed, choice) = each(
    ("sivler", "SILVER"),
    ("pni", "PIN"),
    ("Is it a GLVOE?", "GLOVE"),
    ("néadle, perhaps", "NEEDLE"),
    ("colur", "COLOUR"),
    ("bobin", "BOBBIN or ROBIN"),
    ("sleve", "SIEVE, SLAVE or SLEEVE"),
    ("lase", "LACE, LAKE or LOSE"),
    ("termometor", "THERMOMETER"),
    ("calender", "CALENDAR"),
  )
  var visit = seeking("thimble")
  expect say(edit visit, typed) == question(choice)
}

test "she offers a word for a slip in its listed plural, but not in one that a rule makes" {
  expect replies("thimble", "geeze leavez womem")
    == [question("GOOSE"), question("LEAF"), question("WOMAN")]
  expect replies("thimble", each("knivez", "wolvez")) == [not_in_stock]
}

test "padding doesn't earn a short word more slips" {
  var visit = seeking("thimble")
  expect say(edit visit, each("is it a nedel", "maybe px")) == not_in_stock
}

test "she doesn't question several words, a likely command or a word with an ending" {
  var visit = seeking("thimble")
  for line in ["pin cushon", "nea dle"] { expect say(edit visit, line) == one_at_a_time }

  expect say(edit visit, "hint") == "{not_in_stock} {reminder}"
  expect say(edit visit, "is it hint").contains("HIT")
  expect say(edit visit, "pins") == replies("thimble", "pin")[0]
}

test "a stray key parts a word in two" { expect replies("thimble", "need;e") == [one_at_a_time] }

test "her question doesn't use up one of her ways to say that she lacks a word" {
  expect replies("thimble", "neadle nedel sissors paraffin px") == [
    question("NEEDLE"),
    not_in_stock,
    question("SCISSORS"),
    "\"I can't place that one, so I couldn't say if it's near or far.\"",
    "\"No, I don't have that word by me. What else have you got?\"",
  ]
}

test "without the lines that she questioned, every other reply is the same" (
  start: Position,
  moves: List<Move>,
) {
  var asked = Visit(story.passages, start), unasked = Visit(story.passages, start)
  for move in moves.first_items(20) {
    if asked.is_over() { return }
    line = line_for(asked, move)
    reply = say(edit asked, line)
    if not reply.contains("Did you mean") { expect say(edit unasked, line) == reply }
    expect asked == unasked
  }
}
