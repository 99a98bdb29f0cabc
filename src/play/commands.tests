// Lines that may have been meant as commands, and the reminder that follows them.
import ../playing { not_in_stock, one_at_a_time, reminder, replies, say, seeking }
import ../story
import ../visit { Visit }

const instructions = "When she loses a word, type a guess."

test "HELP can be typed back when she points it out" {
  said = replies("apprentice", "shelf help")
  expect said[0].contains("HELP is nearer in meaning than SHELF.")
  expect said[1].contains("I swept, I fetched, I held the other end of things.")
  expect said[1].ends_with("\"HELP is nearer in meaning than SHELF.\" {reminder}")
  expect not said[1].contains(instructions)
}

test "guessing CHAT doesn't spend a chat" {
  var visit = seeking("ventriloquist")
  expect say(edit visit, "chat") == "{not_in_stock} {reminder}"
  expect say(edit visit, "hint")
    == "\"I can't place that one, so I couldn't say if it's near or far.\" {reminder}"
  expect say(edit visit, "change the subject") == "{one_at_a_time} {reminder}"
  expect visit.search == seeking("ventriloquist").search
  expect say(edit visit, "/notes").contains("with 1 chat to spare")
}

test "guessing EXIT doesn't end the game" {
  var visit = seeking("parachute")
  for line in ["exit", "goodbye"] {
    expect say(edit visit, line).ends_with(reminder)
    expect not visit.is_over()
  }

  expect say(edit visit, "?").contains(instructions)
  expect say(edit visit, "quit").ends_with("--after barometer]")
  expect visit.is_over()
}

test "the reminder follows her reply to a line that may have been meant as a command" {
  var visit = Visit(story.passages, each(0..story.passages.size))
  line = each(
    "help",
    " HELP? ",
    "chat",
    "hint",
    "Change the subject.",
    "change subject",
    "exit",
    "Goodbye!",
  )
  for _ in 0..2 {
    reply = say(edit visit, line)
    expect reply.starts_with("\"") and reply.ends_with(reminder) and reply.count(reminder) == 1
  }

  expect visit.search.subject_changes == 0 and not visit.is_over()
}

test "the reminder isn't added to any other reply" {
  var visit = seeking("thimble")
  expect say(edit visit, each("/hint", "/exit", " /change the subject", "")) == reminder
  for line in ["is it help", "helps", "a chat", "help me", "xyzzy", "/help", "/chat", "?", "quit"] {
    expect not say(edit visit, line).contains(reminder)
  }
}
