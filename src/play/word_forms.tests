// Which forms and spellings are the same guess.
import ../playing { question, replies }

test "she knows TAPPED as well as she knows TAP" {
  expect replies("barometer", "tapped") == replies("barometer", "tap")
}

test "a word whose ending changes its spelling is the same guess as the plain word" {
  expect replies("thimble", "knives shelves scarves tying geese lives /notes")
    == replies("thimble", "knife shelf scarf tie goose live /notes")

  (sought, typed, plain, clue) = each(
    ("thimble", "knives", "KNIFE", "Hers was silver, and dimpled all over."),
    ("ventriloquist", "mimicking", "MIMIC", "He was fourth on the bill, after the sea lions."),
    ("chrysanthemum", "dying", "DIE", "In France they take them to graves."),
  )
  expect replies(sought, typed) == ["\"{plain}... no, but wait. {clue}\""]
}

test "endings go by spelling alone, so PASTED is PAST" {
  said = replies("thimble", "pasted")
  expect said == replies("thimble", "past") and said[0].starts_with("\"PAST.")
}

test "JEWELRY is JEWELLERY" {
  expect replies("thimble", "jewelery") == [question("JEWELLERY")]
  expect replies("heirloom", "jewelry jewellery") == [
    "\"JEWELLERY... no, but wait. It needn't be worth tuppence, but you'd go back into a fire for it.\"",
    "\"We've had JEWELLERY, love.\"",
  ]
}

test "SCARED isn't taken for SCAR, so it can't get stuck" {
  said = replies("cataract", "flu cough scared /notes")
  expect said[2].contains("not a word I keep in stock")
  expect not said[3].contains("SCAR")
}

test "FIDDLE is judged by its own sound, and not by VIOLIN's" {
  said = replies("thimble", "fiddle violin /notes")
  expect said[0].contains("It ends on the same sound as FIDDLE")
  expect not said[1].contains("We've had")
  expect said[2].contains("Warm in sound, nearest first: FIDDLE.")
}
