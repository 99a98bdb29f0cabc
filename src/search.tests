import ./samples { protect, sewing, thimble, two_beats, word }

fn Search.try_word(edit self, spelling: Str) -> Effect { @consider(word(spelling)).effect }

fn stuck(spelling: Str, channel: Channel) -> Distraction {
  Distraction { word: word(spelling), channel }
}

// Few words, most of them near, so that they often get in each other's way.
type Guess = needle | pin | awl | glove | helmet | nimble | cymbal | thistle | tumble | bubble | cow
type Move = guess(Guess) | change_subject

// Clues and stuck words

test "she begins with its use, its rhythm or a wrong word" {
  expect Search(thimble(), :use).clues == [:recollection(sewing)]
  expect Search(thimble(), :rhythm).clues == [two_beats]
  expect Search(thimble(), :wrong_word).clues == [:wrong_word(word("cymbal"))]
}

test "a near guess releases a clue, and the next from the same side gets stuck" {
  var search = Search(thimble(), :rhythm)
  expect search.try_word("pin") == :released(:recollection(sewing))
  expect search.try_word("bobbin") == :lodged(stuck("bobbin", :meaning))
  expect search.try_word("shears") == :crowded_out(stuck("bobbin", :meaning))
}

test "her own wrong word sticks if it's said back to her" {
  var warned = Search(thimble(), :wrong_word), unwarned = Search(thimble(), :use)
  expect warned.try_word("cymbal") == :lodged(stuck("cymbal", :sound))
  expect unwarned.try_word("cymbal") == :released(:echo(:rhyme, word("cymbal")))
}

test "a particular tie doesn't by itself make a guess stick" {
  var search = Search(thimble(), :use)
  expect search.try_word("hand") is :drifted(_)
  expect search.try_word("pin") == :lodged(stuck("pin", :meaning))
}

test "a stuck channel gives no clues, and no clue is told twice" (offer: Offer, moves: List<Move>) {
  var search = Search(thimble(), offer)
  for move in moves {
    blocked = search.distractions.map(distraction => distraction.channel)
    match move {
      :change_subject => _ = search.change_subject()
      :guess(guess) => if search.try_word(guess.name) is :released(clue) {
        expect not blocked.has(if clue is :recollection(_) { :meaning } else { :sound })
      }
    }

    for clue in search.clues { expect search.clues.count(other => other == clue) == 1 }
    for channel in Channel.all {
      expect search.distractions.count(distraction => distraction.channel == channel) <= 1
    }
  }
}

// Changing the subject

test "a distraction holds back its own channel's clues until the subject changes" {
  var search = Search(thimble(), :use)
  expect search.try_word("awl") == :lodged(stuck("awl", :meaning))
  expect search.try_word("glove") == :held_back(:recollection(protect), stuck("awl", :meaning))
  expect search.try_word("nimble") == :released(:echo(:rhyme, word("nimble")))
  expect not search.clues.has(:recollection(protect))

  expect search.change_subject() == [:recollection(protect)]
  expect search.distractions == []
  expect search.try_word("shears") == :lodged(stuck("shears", :meaning))
}

test "held-back clues outlast later guesses, and all come back together, once" {
  var search = Search(thimble(), :wrong_word)
  for guess in ["cymbal", "pin", "awl", "glove", "nimble", "cow", "helmet", "glove"] {
    _ = search.try_word(guess)
  }

  expect search.clues == [:wrong_word(word("cymbal")), :recollection(sewing)]
  expect search.change_subject() == [:recollection(protect), :echo(:rhyme, word("nimble"))]
  expect search.change_subject() == [two_beats]
}

test "with nothing held back, a change of subject lets one clue surface" {
  var search = Search(thimble(), :use)
  expect search.change_subject() == [two_beats]
  expect search.change_subject() == [:wrong_word(word("cymbal"))]
  expect search.subject_changes == 2
}

test "a clue that her wrong word earned still comes back, though the word itself doesn't" {
  var search = Search(thimble(), :rhythm)
  for guess in ["tumble", "humble", "mumble"] { _ = search.try_word(guess) }
  rhyme = Clue.echo(:rhyme, word("cymbal"))
  expect search.try_word("cymbal") is :held_back(clue, _) and clue == rhyme
  expect search.change_subject() == [rhyme]
  expect search.change_subject() == [:recollection(sewing)]
}

// Drifting

test "a far guess only drifts, and a repeated one changes nothing" {
  var search = Search(thimble(), :rhythm)
  expect search.try_word("cow") is :drifted(_)
  _ = search.try_word("pin")
  before = search
  expect search.try_word(each("cow", "pin")) == :repeated
  expect search == before
}

test "her mind doesn't wander past a stuck word, or back to a guess" {
  var clear = Search(thimble(), :use)
  var blocked = Search(thimble(), :use)
  var warned = Search(thimble(), :use)
  _ = blocked.try_word("awl")
  _ = warned.try_word("pig")
  expect clear.try_word("cow") is :drifted(drift) and drift.stirred == [word("pig"), word("plough")]
  expect blocked.try_word("cow") is :drifted(drift) and drift.stirred == [word("plough")]
  expect warned.try_word("cow") is :drifted(drift)
    and drift.stirred.size == 2
    and not drift.stirred.has(word("pig"))
}

// Restoring

test "a saved search that breaks the rules isn't restored" {
  saved = SavedSearch {
    clues: [:rhythm],
    held_back: [:recollection(1)],
    guesses: ["pin", "bobbin"],
    distractions: [("bobbin", :meaning)],
    subject_changes: 0,
  }

  expect restore(thimble(), saved) is some(search) and search.saved() == saved

  broken = each(
    SavedSearch { ..saved, clues: [:recollection(2)] },
    SavedSearch { ..saved, clues: [:recollection(1)] },
    SavedSearch { ..saved, clues: [:first_letters(7)] },
    SavedSearch { ..saved, clues: [:echo(:rhyme, "pin")] },
    SavedSearch { ..saved, clues: [:echo(:rhyme, "thimble")] },
    SavedSearch { ..saved, held_back: [:letter_count] },
    SavedSearch { ..saved, held_back: [:wrong_word], distractions: [("bobbin", :sound)] },
    SavedSearch { ..saved, guesses: ["pin"] },
    SavedSearch { ..saved, guesses: ["bobbin", "xyzzy"] },
    SavedSearch { ..saved, guesses: ["bobbin", "thimble"] },
    SavedSearch { ..saved, distractions: [("bobbin", :meaning), ("pin", :meaning)] },
  )
  expect restore(thimble(), broken) is none
}
