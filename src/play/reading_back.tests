// Reading her story back with /story.
import ../playing { Position, say, visit_after }
import ../script { Line }
import ../story
import ../visit { Visit }

test "/story reads back what's been earned, or one passage of it" {
  [first, second, third, ..] = story.passages else panic("three passages")
  pages: [List<Line>; 3] = [
    [
      :heading("Skelby, 1940 (word 1 of 15)"),
      :speech(first.lead_in),
      :speech(first.sequel),
      :speech(first.secret),
    ],
    [
      :heading("Skelby, 1941 (word 2 of 15)"),
      :speech(second.lead_in),
      :speech(second.sequel),
      :note("She kept this secret to herself."),
    ],
    [:heading("The moor, 1943 (word 3 of 15)"), :speech(third.lead_in)],
  ]

  // THIMBLE's secret is earned, BAROMETER's is missed, and PARACHUTE is being sought.
  on_the_moor = visit_after("thimble /chat /chat barometer")
  var visit = copy on_the_moor
  expect visit.hear("/story") == pages[0] + pages[1] + pages[2]
  for at, page in pages { expect visit.hear("/story {at + 1}") == page }
  expect say(edit visit, each("/story 4", "/story 0", "/story two"))
    == "[Type /story, or /story and a number from 1 to 3.]"
  expect visit == on_the_moor
  expect say(edit visit, "/story parachute").starts_with("\"PARACHUTE! ")
}

test "a passage that was skipped is read back with no word of its secret" {
  var visit = Visit(story.passages, 1)
  expect visit.hear("/story 1") == [
    :heading("Skelby, 1940 (word 1 of 15)"),
    :speech(story.passages[0].lead_in),
    :speech(story.passages[0].sequel),
  ]
}

test "/story has just the secrets that she told, and never the word or what follows it" (
  start: Position,
  chats: [u8; 15],
) {
  var visit = Visit(story.passages, start), told = List<Line>()
  for at in start..story.passages.size {
    sought = story.passages[at].lost.word.spelling
    for _ in 0..chats[at] % 4 { _ = visit.hear("/chat") }
    var read_back = visit.hear("/story")
    for number in 0..=16 { read_back += visit.hear("/story {number}") }

    expect not script.lay_out(read_back).lower_ascii().contains(sought)
    for other, passage in story.passages {
      expect read_back.has(:speech(passage.lead_in)) == (other <= at)
      expect read_back.has(:speech(passage.sequel)) == (other < at)
      expect read_back.has(:speech(passage.secret)) == told.has(:speech(passage.secret))
    }

    told += visit.hear(sought)
  }
}
