// Carrying on from an earlier visit. The tests of her replies are in play/.
import ./playing { Move, Position, confusable_with, line_for, say }
import ./vocabulary { Channel }

fn Visit.after_a_break(self) -> Visit {
  restore(story.passages, @saved()) else panic("a visit can be restored")
}

test "wherever the player leaves, the word that she gives leads back to the same place" {
  var visit = Visit(story.passages)
  for passage in story.passages[..story.passages.size - 1] {
    _ = say(edit visit, passage.lost.word.spelling)
    var leaving = copy visit
    (_, some(way_back)) =
      say(edit leaving, "/quit").cut_text("--after ") else panic("a way back in")
    resumed = resume(story.passages, way_back.trim_suffix("]"))
    expect resumed.words_found == visit.words_found
    expect resumed.search == visit.search

    opening = resumed.opening()
    expect opening.has(:speech("Where had we got to? Oh, yes. {passage.sequel}"))
    expect opening.has(:speech(story.passages[visit.words_found].lead_in))
  }
}

test "a visit that's restored after every line goes just as one that isn't" (
  start: Position,
  moves: List<Move>,
) {
  var stayed = Visit(story.passages, start), came_back = Visit(story.passages, start)
  for move in moves.first_items(20) {
    line = line_for(stayed, move)
    expect came_back.hear(line) == stayed.hear(line)
    if stayed.has_left { return }
    came_back = came_back.after_a_break()
    expect came_back == stayed
    if stayed.is_over() { return }
  }
}

test "every kind of clue is restored, whether it's told or held back" {
  var visit = Visit(story.passages, each(0..story.passages.size))
  lost = copy visit.search.lost
  for channel in Channel.all {
    for word in confusable_with(lost, channel) {
      if word == lost.word { continue }
      _ = visit.hear(word.spelling)
      expect visit.after_a_break() == visit
    }
  }

  for _ in 0..25 {
    _ = visit.hear("/chat")
    expect visit.after_a_break() == visit
  }
}

test "a visit can't be restored past the end of the story" {
  saved = Visit(story.passages).saved()
  expect restore(story.passages, SavedVisit { ..saved, secrets: List.filled(16, Secret.earned) })
    is none
}
