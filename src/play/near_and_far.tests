// Her comparisons, the ranking in the notes, and when she says that I'm warm.
import ../hearing
import ../playing { Move, Position, line_for, replies, say }
import ../story
import ../visit { Visit }
import ../voice

const brush_offs: List<Text> = [
  "nothing's coming",
  "just wandering now",
  "that drawer's empty",
  "come away in my hand",
]

// She says it just when a guess with a particular tie only sets her wandering, and the notes agree.
fn Visit.expect_warmth_if_due(edit self, line: Str) {
  var before = copy @search
  heard = hearing.interpret(line, before.lost.word).heard
  reply = say(edit self, line)
  if heard is :guess(guess)
      and before.lost.ties.has(guess.spelling)
      and before.consider(guess).effect is :drifted(_) {
    expect reply.contains("You're warm with {voice.quoted(guess)}, I'm sure of that.")
    expect reply.count("You're warm") == 1
    expect not brush_offs.any(phrase => reply.contains(phrase))

    (_, some(warm)) = say(edit self, "/notes").cut_text("Warm in meaning, nearest first: ")
      else panic("a warm guess")
    expect warm.cut('.').0.split_text(", ").has(voice.quoted(guess))
  } else {
    expect not reply.contains("You're warm")
  }
}

// In meaning

test "she puts a word with a particular tie nearer than one of the same broad sort" {
  (sought, typed, verdict) = each(
    ("cataract", "eye cough", "COUGH isn't as near in meaning as EYE."),
    ("thimble", "hammer finger", "FINGER is nearer in meaning than HAMMER."),
    ("parachute", "shell balloon", "BALLOON is nearer in meaning than SHELL."),
    ("lapel", "sock crease", "CREASE is nearer in meaning than SOCK."),
    ("lapel", "linen sock", "SOCK isn't as near in meaning as LINEN."),
    ("chandelier", "sofa ceiling", "CEILING is nearer in meaning than SOFA."),
  )
  expect replies(sought, typed)[1].contains(verdict)
}

test "the notes put a word with a particular tie first" {
  (sought, typed, ranking) = each(
    ("cataract", "retina measles /notes", "RETINA, MEASLES"),
    ("parachute", "shell balloon /notes", "BALLOON, SHELL"),
    ("lapel", "sock crease /notes", "CREASE, SOCK"),
  )
  notes = replies(sought, typed)[2]
  expect notes.contains("Warm in meaning, nearest first: {ranking}.")
  expect not notes.contains("Cold:")
}

// In sound

test "for HEIRLOOM, PLUM and LAMB are cold in sound, and she doesn't put them before HAIR" {
  said = replies("heirloom", "hair plum lamb /notes")
  expect not said.any(reply => reply.contains("in sound") or reply.contains("In sound"))
  expect said[3].contains("Cold: HAIR, PLUM, LAMB.")
}

test "for HEIRLOOM, HEIR is nearer in sound than CLIMB" {
  said = replies("heirloom", "climb heir /notes")
  expect said[1].contains("HEIR is nearer in sound than CLIMB.")
  expect said[2].contains("Warm in sound, nearest first: HEIR.")
}

// "You're warm"

test "she says that GARDEN is warm, though it only sets her wandering" {
  expect replies("chrysanthemum", "garden garden") == [
    "\"GARDEN... ALLOTMENT... GARDENER... You're warm with GARDEN, I'm sure of that.\"",
    "\"We've had GARDEN, love.\"",
  ]
}

test "she says that BALLOON is warm, as well as pointing out KITE and comparing it" {
  said = replies("parachute", "parakeet balloon")
  expect said[0].contains("PARAKEET is stuck.")
  expect said[1].contains("KITE is nearer in meaning than BALLOON.")
  expect said[1].contains("BALLOON is nearer in meaning than PARAKEET.")
  expect said[1].contains("You're warm with BALLOON, I'm sure of that.")
}

test "she doesn't say that a guess with no tie is warm, even if the notes do" {
  said = replies("thimble", "guitar cow /notes")
  expect not said.any(reply => reply.contains("You're warm"))
  expect said[2].contains("Warm in meaning, nearest first: GUITAR.")
  expect said[2].contains("Cold: COW.")
}

test "as a first guess, no word with a particular tie is brushed off" {
  start = each(0..story.passages.size)
  fresh = Visit(story.passages, start)
  for tie in story.passages[start].lost.ties {
    var visit = copy fresh
    visit.expect_warmth_if_due(tie)
  }
}

test "whatever came before, she says that I'm warm just when it's due" (
  start: Position,
  moves: List<Move>,
) {
  var visit = Visit(story.passages, start)
  for move in moves.first_items(12) {
    if visit.is_over() { return }
    visit.expect_warmth_if_due(line_for(visit, move))
  }
}
