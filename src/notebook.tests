import ./samples { thimble, word }

test "the notes have every clue, the guesses in order, and what's stuck" {
  var search = Search(thimble(), :use)
  for guess in ["cow", "glove", "nimble", "needle", "pin"] { _ = search.consider(word(guess)) }
  expect pages(search) == [
    :speech("""
      It was for sewing.
      It kept her from harm.
      It rhymes with NIMBLE, I'd swear to it.
      It's 2 syllables, I'm sure of that: DUM-da.
      """),
    :note("""
      Warm in meaning, nearest first: NEEDLE, PIN, GLOVE.
      Warm in sound, nearest first: NIMBLE, NEEDLE.
      Cold: COW.
      PIN is stuck. Guesses bring no clues to the meaning until you /chat.
      You can still earn this secret, with 1 chat to spare.
      """),
  ]
}

test "the notes say when the secret has gone" {
  var search = Search(thimble(), :use)
  _ = search.change_subject()
  expect pages(search)[1] == :note("You can still earn this secret, with 0 chats to spare.")
  _ = search.change_subject()
  expect pages(search)[1] == :note("She's lost her thread, and won't think to tell this secret.")
}
