fn Visit.say(edit self, line: Str) -> Text { script.lay_out(@hear(line)).words().list().join(" ") }

test "the word earns the rest of the passage, and the next one begins" {
  var visit = Visit(story.passages)
  reply = visit.say("thimble")
  expect reply.starts_with("\"THIMBLE! ")
  expect reply.contains(story.passages[0].sequel)
  expect reply.contains(story.passages[1].lead_in)
  expect visit.search.lost.word.spelling == "barometer"
}

test "she knows the word with both channels stuck, and the next word starts clear" {
  var visit = Visit(story.passages)
  for guess in "pin needle awl bodkin bobbin nimble tumble humble mumble".words() {
    _ = visit.say(guess)
  }

  expect visit.search.distractions.size == 2
  expect visit.say("thimble").contains(story.passages[0].sequel)
  expect visit.search.distractions == []
}

test "a later word doesn't move the story on" {
  var visit = Visit(story.passages)
  _ = visit.say("barometer")
  expect visit.words_found == 0
}

test "a secret costs at most one chat" {
  var visit = Visit(story.passages)
  chats = each(0..4)
  for _ in 0..chats { _ = visit.say("/chat") }
  expect visit.say("thimble").contains(story.passages[0].secret) == (chats <= 1)
}

test "chatting alone gets every word to its last letter, and never says it" {
  var visit = Visit(story.passages)
  for passage in story.passages {
    var said = ""
    for _ in 0..25 { said.add(visit.say("/chat")) }
    expect said.contains(voice.clue(:first_letters(passage.lost.all_but_last_letter())))
    expect said.ends_with("It's only the one letter.\"")
    expect not said.lower_ascii().contains(passage.lost.word.spelling)
    _ = visit.say(passage.lost.word.spelling)
  }

  expect visit.is_over()
}
