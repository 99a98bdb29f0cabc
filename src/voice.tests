import ./samples { protect, word }
import ./search { Effect }

fn said(effect: Effect, stuck: [Distraction] = []) -> List<Line> {
  var phrasing = Phrasing()
  reaction(word("glove"), Reaction { effect, comparisons: [] }, stuck, edit phrasing)
}

test "each clue says just what it holds" {
  expect clue(:recollection(protect)) == "It kept her from harm."
  expect clue(:rhythm(Rhythm { syllables: 4, stress: 1 }))
    == "It's 4 syllables, I'm sure of that: da-DUM-da-da."
  expect clue(:echo(:rhyme, word("bell"))) == "It rhymes with BELL, I'd swear to it."
  expect clue(:echo(:opening, word("bell"))).starts_with("It starts with the same sound as BELL")
  expect clue(:echo(:ending, word("bell"))).starts_with("It ends on the same sound as BELL")
  expect clue(:echo(:vowel, word("bell"))).starts_with("Its strongest vowel is the same as in BELL")
  expect clue(:wrong_word(word("bell"))).contains("BELL. It isn't that")
  expect clue(:letter_count(7)) == "I can see it written down: 7 letters."
  expect clue(:first_letters("thi")) == "It begins T-H-I, I know it does."
}

test "a comparison has its words the right way round" {
  made = Comparison { channel: :sound, guess: word("pin"), verdict: :nearer, rival: word("cow") }
  expect comparison(made) == "PIN is nearer in sound than COW."
  expect comparison(Comparison { ..made, verdict: :farther, channel: :meaning })
    == "PIN isn't as near in meaning as COW."
  expect comparison(Comparison { ..made, verdict: :level })
    == "In sound, there's little to choose between PIN and COW."
}

test "a clue that's held back isn't told" {
  awl = Distraction { word: word("awl"), channel: :meaning }
  expect said(:released(:recollection(protect)))
    == [:speech("GLOVE... no, but wait. It kept her from harm.")]
  expect said(:held_back(:recollection(protect), awl))
    == [:speech("GLOVE... oh, there's something behind that, but I can't get past AWL.")]
}

test "she drifts back to whatever is stuck" {
  drift = Effect.drifted(Drift { stirred: [word("dove")], lead: none, is_from_a_tie: false })
  expect said(drift) == [:speech("GLOVE... DOVE... no, nothing's coming.")]
  expect said(drift, [Distraction { word: word("awl"), channel: :meaning }])
    == [:speech("GLOVE... DOVE... and round we come to AWL again.")]
}

test "she says that a tied guess is warm, whatever is stuck" {
  drift = Effect.drifted(Drift { stirred: [word("dove")], lead: none, is_from_a_tie: true })
  warm = "You're warm with GLOVE, I'm sure of that."
  expect said(drift) == [:speech("GLOVE... DOVE... {warm}")]
  expect said(drift, [Distraction { word: word("awl"), channel: :meaning }])
    == [:speech("GLOVE... DOVE... and round we come to AWL again. {warm}")]
}

test "she says a lead, and each comparison, the right way round" {
  lead = Comparison {
    channel: :meaning,
    guess: word("hand"),
    verdict: :nearer,
    rival: word("glove"),
  }

  expect said(:drifted(Drift { stirred: [word("hand")], lead, is_from_a_tie: false }))
    == [:speech("GLOVE... HAND... now, there's a thought. HAND is nearer in meaning than GLOVE.")]

  var phrasing = Phrasing()
  comparisons = [
    Comparison { channel: :meaning, guess: word("pin"), verdict: :farther, rival: word("needle") },
    Comparison { channel: :sound, guess: word("pin"), verdict: :nearer, rival: word("cow") },
  ]
  expect reaction(word("pin"), Reaction { effect: :repeated, comparisons }, [], edit phrasing) == [
    :speech("We've had PIN, love."),
    :speech("PIN isn't as near in meaning as NEEDLE. PIN is nearer in sound than COW."),
  ]
}
