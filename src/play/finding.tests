// Finding the word, what it earns, and that she never says it first.
import ../playing { Move, Position, line_for, say }
import ../script
import ../story
import ../visit { Visit }

test "the word earns the rest of the passage, and the next one begins" {
  var visit = Visit(story.passages)
  reply = say(edit visit, "thimble")
  expect reply.starts_with("\"THIMBLE! ")
  expect reply.contains(story.passages[0].sequel)
  expect reply.contains(story.passages[1].lead_in)
  expect visit.search.lost.word.spelling == "barometer"
}

test "she knows the word with both channels stuck, and the next word starts clear" {
  var visit = Visit(story.passages)
  for guess in "pin needle awl bodkin bobbin nimble tumble humble mumble".words() {
    _ = say(edit visit, guess)
  }

  expect visit.search.distractions.size == 2
  expect say(edit visit, "thimble").contains(story.passages[0].sequel)
  expect visit.search.distractions == []
}

test "a later word doesn't move the story on" {
  var visit = Visit(story.passages)
  _ = say(edit visit, "barometer")
  expect visit.words_found == 0
}

// Secrets

test "a secret costs at most one chat" {
  var visit = Visit(story.passages)
  chats = each(0..4)
  for _ in 0..chats { _ = say(edit visit, "/chat") }
  expect say(edit visit, "thimble").contains(story.passages[0].secret) == (chats <= 1)
}

test "chats about one word don't cost the next one's secret" {
  var visit = Visit(story.passages, story.passages.size - 2)
  for line in ["/chat", "/chat", "cataract", "/chat"] { _ = say(edit visit, line) }
  expect say(edit visit, "heirloom").ends_with("She trusted you with 1 secret today.]")
}

// Not giving it away

test "whatever is typed, she doesn't say the word before the player does" (
  start: Position,
  moves: List<Move>,
) {
  var visit = Visit(story.passages, start)
  for move in moves.first_items(12) {
    if visit.is_over() { return }
    (sought, found_before) = (copy visit.search.lost.word.spelling, visit.words_found)
    reply = say(edit visit, line_for(visit, move))
    expect reply.lower_ascii().contains(sought) == (visit.words_found > found_before)
  }
}

// Her set phrases go round, so which of them comes before a word depends on where the visit began.
test "wherever a visit begins, nothing that leads up to a word has the word in it" {
  start = each(0..story.passages.size)
  var visit = Visit(story.passages, start)
  var said = script.lay_out(visit.opening())
  for passage in story.passages[start..] {
    expect not said.lower_ascii().contains(passage.lost.word.spelling)
    said.add(say(edit visit, passage.lost.word.spelling))
  }
}
