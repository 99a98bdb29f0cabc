import ./samples { protect, sewing, thimble, two_beats, word }

fn stirred(guess: Str, channel: Channel, known: [Clue] = []) -> Clue? {
  thimble().stirred_by(word(guess), channel, known)
}

test "a guess brings back what it has in common with the thing, once" {
  expect stirred("needle", :meaning) == :recollection(sewing)
  expect stirred("glove", :meaning) == :recollection(protect)
  expect stirred("needle", :meaning, [:recollection(sewing)]) is none
  expect stirred("nimble", :meaning) is none
}

test "a guess brings back its most telling echo, and then the rhythm" {
  rhyme = Clue.echo(:rhyme, word("nimble"))
  expect stirred("nimble", :sound) == rhyme
  expect stirred("thistle", :sound) == :echo(:opening, word("thistle"))
  expect stirred("tumble", :sound) == :echo(:ending, word("tumble"))
  expect stirred("tumble", :sound, [rhyme]) == two_beats
  expect stirred("tumble", :sound, [rhyme, two_beats]) is none
  expect stirred("thistle", :sound, [rhyme, :first_letters("t")]) == two_beats
}

test "a word that's far off in sound brings back nothing, even with the same first sound" {
  expect stirred("thermometer", :sound) is none
}

test "left alone, she gets back everything but the last letter" {
  var known = List<Clue>()
  while thimble().surfacing(known, []) is some(clue) { known.push(clue) }
  outline: List<Clue> = [
    two_beats,
    :wrong_word(word("cymbal")),
    :recollection(sewing),
    :recollection(protect),
    :letter_count(7),
  ]
  letters = ["t", "th", "thi", "thim", "thimb", "thimbl"].map(start => Clue.first_letters(start))
  expect known == outline + letters
}
