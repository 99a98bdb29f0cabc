import ./clues { Recollection }
import ./samples { picked, picked_word, thimble, word }

fn verdicts(guess: Str, earlier: [Str]) -> List<Text> {
  with_the_best(thimble(), word(guess), earlier.map(spelling => word(spelling)))
    .map(it_is => "{it_is.channel.name}: {it_is.verdict.name} {it_is.rival.spelling}")
}

test "a guess is set against the best so far, in meaning and in sound" {
  expect verdicts("needle", ["cow", "glove", "nimble"])
    == ["meaning: nearer glove", "sound: farther nimble"]
  expect verdicts("glove", ["cow", "needle"]) == ["meaning: farther needle"]
  expect verdicts("symbol", ["cymbal"]) == ["sound: level cymbal"]
}

test "a repeated guess is set against the best of the others" {
  expect verdicts("glove", ["glove", "cow"]) == ["meaning: nearer cow"]
  expect verdicts("pin", ["pin", "glove", "needle"]) == ["meaning: farther needle"]
}

test "there's nothing to say of a first guess, or a cold one" {
  expect verdicts("needle", []) == []
  expect verdicts("needle", ["needle"]) == []
  expect verdicts("cow", ["needle"]) == []
}

test "the ranking leaves out cold guesses, and has the nearest first" {
  guesses = ["glove", "cow", "nimble", "needle"].map(spelling => word(spelling))
  expect ranked(thimble(), guesses, :meaning) == [word("needle"), word("glove")]
  expect ranked(thimble(), guesses, :sound) == [word("nimble"), word("needle")]
}

test "she never contradicts herself" (picks: [u16; 4], tied: List<u8>, channel: Channel) {
  chosen = picks.map(pick => picked_word(pick))
  [target, a, b, c] = chosen else panic("four words")
  lost = LostWord {
    word: target,
    wrong_word: word(if target.spelling == "cow" { "pig" } else { "cow" }),
    recollections: [Recollection { sense: target.meaning.senses[0], text: "" }],
    ties: tied.map(at => picked(chosen, at).spelling),
  }

  a_to_b = compare(lost, a, b, channel).verdict
  expect (a_to_b == :nearer) == (compare(lost, b, a, channel).verdict == :farther)
  if a_to_b == :nearer and compare(lost, b, c, channel).verdict == :nearer {
    expect compare(lost, a, c, channel).verdict == :nearer
  }
}
