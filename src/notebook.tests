import ./samples { picked_word, thimble, word }
import ./story

// Reads back the guesses that the notes list after a heading.
fn listed_under(heading: Str, search: Search) -> List<Text> {
  :note(notes) = pages(search)[1] else panic("the second page is the notes")
  row = notes.lines().first_where(row => row.starts_with(heading)) else return []
  (_, some(names)) = row.trim_suffix(".").cut_text(": ") else panic("a heading has a list")
  names.split_text(", ").map(name => name.lower_ascii())
}

test "the notes have every clue, the guesses in order, and what's stuck" {
  var search = Search(thimble(), :use)
  for guess in ["cow", "glove", "nimble", "needle", "pin"] { _ = search.consider(word(guess)) }
  expect pages(search) == [
    :speech("""
      It was for sewing.
      It kept her from harm.
      It rhymes with NIMBLE, I'd swear to it.
      It's 2 syllables, I'm sure of that: DUM-da.
      """),
    :note("""
      Warm in meaning, nearest first: NEEDLE, PIN, GLOVE.
      Warm in sound, nearest first: NIMBLE, NEEDLE.
      Cold: COW.
      PIN is stuck. Guesses bring no clues to the meaning until you /chat.
      You can still earn this secret, with 1 chat to spare.
      """),
  ]
}

test "the notes say when the secret has gone" {
  var search = Search(thimble(), :use)
  _ = search.change_subject()
  expect pages(search)[1] == :note("You can still earn this secret, with 0 chats to spare.")
  _ = search.change_subject()
  expect pages(search)[1] == :note("She's lost her thread, and won't think to tell this secret.")
}

test "the notes bear out all that she has said" (picks: [u16; 12]) {
  for passage in story.passages {
    var search = Search(passage.lost, passage.offer)
    for pick in picks {
      guess = picked_word(pick)
      if guess == passage.lost.word { continue }
      reaction = search.consider(guess)
      if listed_under("Cold", search).has(guess.spelling) {
        expect reaction.effect is :drifted(_) | :repeated
      }

      if reaction.effect is :released(clue) | :held_back(clue, _) {
        way = if clue is :recollection(_) { "meaning" } else { "sound" }
        expect listed_under("Warm in {way}", search).has(guess.spelling)
      }

      for made in reaction.comparisons {
        warm = listed_under("Warm in {made.channel.name}", search)
        guess_at = warm.find(made.guess.spelling) else warm.size
        rival_at = warm.find(made.rival.spelling) else warm.size
        expect guess_at < warm.size
        match made.verdict {
          :nearer => expect guess_at < rival_at
          :farther => expect rival_at < guess_at
          :level => expect rival_at < warm.size or made.channel == :sound
        }
      }
    }
  }
}
