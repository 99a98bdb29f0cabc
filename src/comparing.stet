// How she weighs one guess against another.
//
// There are two scores. `Word.overlap` is what any two words have in common. `nearness` is how she
// ranks a guess at a lost word: its overlap, raised for a tie or a recollection, or lowered if it's
// plainly cold. All that she says of a guess, and the notes, go by nearness.
import ./clues { LostWord }
import ./vocabulary { Channel, Word }

// She doesn't choose between two words whose nearness differs by less than this.
const smallest_difference = 5

// This is clear of the 100 points that shared senses alone can earn.
const least_tied = 100 + smallest_difference

// With this much overlap, a guess shares about half of the lost word's senses or sound.
const least_confusable_overlap = 45

// Any two words have a little of their sound in common, so sound needs more to count as warm.
table least_warm(channel: Channel) -> Int {
  :meaning => 20
  :sound   => 28
}

// The most that a guess can score, and never be level with a warm one.
fn plainly_cold(channel: Channel) -> Int { least_warm(channel) - smallest_difference }

// Each channel has its own scale, so a nearness in meaning can't be set against one in sound.
pub fn nearness(lost: LostWord, guess: Word, channel: Channel) -> Int {
  match channel {
    :meaning => nearness_in_meaning(lost, guess)
    :sound => nearness_in_sound(lost, guess)
  }
}

// Guesses fall into bands, which are far enough apart that she always chooses between them.
fn nearness_in_meaning(lost: LostWord, guess: Word) -> Int {
  overlap = lost.word.overlap(guess, :meaning)
  if lost.is_tied_to(guess) { return least_tied + overlap }

  can_jog_her = lost.recollections.any(recollection => recollection.is_stirred_by(guess))
  if can_jog_her or overlap >= least_warm(:meaning) {
    max(overlap, least_warm(:meaning))
  } else {
    min(overlap, plainly_cold(:meaning))
  }
}

// Consonants alone can earn a short word enough to be warm, as the L and M of PLUM do for HEIRLOOM.
fn nearness_in_sound(lost: LostWord, guess: Word) -> Int {
  overlap = lost.word.overlap(guess, :sound)
  if sounds_nothing_like(lost, guess) { min(overlap, plainly_cold(:sound)) } else { overlap }
}

fn sounds_nothing_like(lost: LostWord, guess: Word) -> Bool {
  lost.word.sound.is_nothing_like(guess.sound)
}

pub fn is_warm(lost: LostWord, guess: Word, channel: Channel) -> Bool {
  claim if channel == :meaning and lost.ties.has(guess.spelling) { result }
  claim if channel == :sound and sounds_nothing_like(lost, guess) { not result }

  nearness(lost, guess, channel) >= least_warm(channel)
}

// Whether a guess has so much in common with the lost word that it can take its place. This goes by
// overlap, since nearness would count ties, and nobody would say CEILING for CHANDELIER.
pub fn is_confusable(lost: LostWord, guess: Word, channel: Channel) -> Bool {
  claim if result { is_warm(lost, guess, channel) }

  // A word that sounds nothing like it is cold whatever its overlap, and a cold word mustn't stick.
  lost.word.overlap(guess, channel) >= least_confusable_overlap
    and not (channel == :sound and sounds_nothing_like(lost, guess))
}

// How a guess stands to its rival.
pub type Verdict = nearer | level | farther

pub data Comparison { channel: Channel, guess: Word, verdict: Verdict, rival: Word }

pub spec fn is_fair(comparison: Comparison, lost: LostWord) -> Bool {
  of_guess = nearness(lost, comparison.guess, comparison.channel)
  of_rival = nearness(lost, comparison.rival, comparison.channel)
  match comparison.verdict {
    :nearer => of_guess > of_rival
    :level => -5 < of_guess - of_rival < 5
    :farther => of_guess < of_rival
  }
}

// The notes have a cold guess below every warm one, and so must she. In sound, two guesses that
// are just either side of the line can be level.
pub proof fn warm_beats_cold(lost: LostWord, warm: Word, cold: Word, channel: Channel) {
  require is_warm(lost, warm, channel) and not is_warm(lost, cold, channel)
  claim nearness(lost, warm, channel) > nearness(lost, cold, channel)
  claim if channel == :meaning { compare(lost, warm, cold, channel).verdict == :nearer }
}

pub fn compare(lost: LostWord, guess: Word, rival: Word, channel: Channel) -> Comparison {
  claim is_fair(result, lost)
  claim result.guess == guess and result.rival == rival and result.channel == channel

  // She doesn't split hairs.
  claim if -5 < nearness(lost, guess, channel) - nearness(lost, rival, channel) < 5 {
    result.verdict == :level
  }

  // A word with a particular tie beats any without one, whichever came first.
  claim if channel == :meaning and lost.ties.has(guess.spelling) != lost.ties.has(rival.spelling) {
    result.verdict == if lost.ties.has(guess.spelling) { :nearer } else { :farther }
  }

  // So does a word that's warm in sound, against one that sounds nothing like the lost word.
  claim if channel == :sound and is_warm(lost, guess, :sound) and sounds_nothing_like(lost, rival) {
    result.verdict == :nearer
  }

  claim if channel == :sound and is_warm(lost, rival, :sound) and sounds_nothing_like(lost, guess) {
    result.verdict == :farther
  }

  lead = nearness(lost, guess, channel) - nearness(lost, rival, channel)
  verdict: Verdict = if lead >= smallest_difference {
    :nearer
  } else if lead <= -smallest_difference {
    :farther
  } else {
    :level
  }

  Comparison { channel, guess, verdict, rival }
}

// Whether the rival is an earlier guess, and none of the others is nearer. A guess that's repeated
// isn't its own rival.
pub spec fn is_best(
  rival: Word,
  channel: Channel,
  lost: LostWord,
  guess: Word,
  earlier: [Word],
) -> Bool {
  earlier.has(rival) and rival.spelling != guess.spelling and every other in earlier {
    other.spelling == guess.spelling
      or nearness(lost, other, channel) <= nearness(lost, rival, channel)
  }
}

// Compares a guess with the nearest of the earlier ones, in each way in which it isn't cold.
pub fn with_the_best(lost: LostWord, guess: Word, earlier: [Word]) -> List<Comparison> {
  claim every comparison in result { is_fair(comparison, lost) and comparison.guess == guess }
  claim every comparison in result {
    is_best(comparison.rival, comparison.channel, lost, guess, earlier)
  }

  // She compares once in each warm way, as soon as there's another guess to compare with.
  claim every channel: Channel {
    is_due =
      is_warm(lost, guess, channel) and earlier.any(other => other.spelling != guess.spelling)
    result.count(comparison => comparison.channel == channel) == if is_due { 1 } else { 0 }
  }

  rivals = earlier.filter(other => other.spelling != guess.spelling)
  var comparisons = List<Comparison>()
  for channel in Channel.all {
    if not is_warm(lost, guess, channel) { continue }
    if rivals.max_by(rival => nearness(lost, rival, channel)) is some(best) {
      comparisons.push(compare(lost, guess, best, channel))
    }
  }

  comparisons
}

// Returns the guesses that aren't cold, nearest first.
pub fn ranked(lost: LostWord, guesses: [Word], channel: Channel) -> List<Word> {
  claim every guess in guesses { result.has(guess) == is_warm(lost, guess, channel) }
  claim every guess in result { guesses.has(guess) }
  claim every at in 1..result.size {
    nearness(lost, result[at - 1], channel) >= nearness(lost, result[at], channel)
  }

  guesses
    .filter(guess => is_warm(lost, guess, channel))
    .sorted_by(guess => -nearness(lost, guess, channel))
}
