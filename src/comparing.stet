// How she weighs one guess against another.
import ./clues { LostWord }
import ./vocabulary { Channel, Word }

// She doesn't choose between two words whose closeness differs by less than this.
const smallest_difference = 5

const least_near = 45

// Any two words have a little of their sound in common, so sound needs more to count as warm.
table least_warm(channel: Channel) -> Int {
  :meaning => 20
  :sound   => 28
}

// How near a guess is to the lost word. All that she and the notes say of nearness comes from this.
pub fn closeness(lost: LostWord, guess: Word, channel: Channel) -> Int {
  match channel {
    :meaning => closeness_in_meaning(lost, guess)
    :sound => lost.word.closeness(guess, :sound)
  }
}

// Guesses fall into bands, which are far enough apart that she always chooses between them.
fn closeness_in_meaning(lost: LostWord, guess: Word) -> Int {
  in_common = lost.word.closeness(guess, :meaning)
  can_jog_her = lost.recollections.any(recollection => recollection.is_stirred_by(guess))
  if can_jog_her or in_common >= least_warm(:meaning) {
    max(in_common, least_warm(:meaning))
  } else {
    min(in_common, least_warm(:meaning) - smallest_difference)
  }
}

pub type Warmth = cold | warm | near

pub fn warmth(lost: LostWord, guess: Word, channel: Channel) -> Warmth {
  points = closeness(lost, guess, channel)
  if points >= least_near { :near } else if points >= least_warm(channel) { :warm } else { :cold }
}

// How a guess stands to its rival.
pub type Verdict = nearer | level | farther

pub data Comparison { channel: Channel, guess: Word, verdict: Verdict, rival: Word }

pub spec fn is_fair(comparison: Comparison, lost: LostWord) -> Bool {
  of_guess = closeness(lost, comparison.guess, comparison.channel)
  of_rival = closeness(lost, comparison.rival, comparison.channel)
  match comparison.verdict {
    :nearer => of_guess > of_rival
    :level => -5 < of_guess - of_rival < 5
    :farther => of_guess < of_rival
  }
}

// The notes have a cold guess below every warm one, and so must she. In sound, two guesses that
// are just either side of the line can be level.
pub proof fn warm_beats_cold(lost: LostWord, warm: Word, cold: Word, channel: Channel) {
  require warmth(lost, warm, channel) != :cold and warmth(lost, cold, channel) == :cold
  claim closeness(lost, warm, channel) > closeness(lost, cold, channel)
  claim if channel == :meaning { compare(lost, warm, cold, channel).verdict == :nearer }
}

// A word with a particular tie is warm at least, and beats any without one, whichever came first.
pub proof fn a_tie_beats_the_rest(lost: LostWord, tied: Word, other: Word) {
  require lost.ties.has(tied.spelling) and not lost.ties.has(other.spelling)
  claim warmth(lost, tied, :meaning) != :cold
  claim compare(lost, tied, other, :meaning).verdict == :nearer
  claim compare(lost, other, tied, :meaning).verdict == :farther
}

pub fn compare(lost: LostWord, guess: Word, rival: Word, channel: Channel) -> Comparison {
  claim is_fair(result, lost)
  claim result.guess == guess and result.rival == rival and result.channel == channel

  lead = closeness(lost, guess, channel) - closeness(lost, rival, channel)
  verdict: Verdict = if lead >= smallest_difference {
    :nearer
  } else if lead <= -smallest_difference {
    :farther
  } else {
    :level
  }

  Comparison { channel, guess, verdict, rival }
}

// Compares a guess with the nearest of the earlier ones, in each way in which it isn't cold.
pub fn with_the_best(lost: LostWord, guess: Word, earlier: [Word]) -> List<Comparison> {
  claim every comparison in result { is_fair(comparison, lost) and comparison.guess == guess }

  rivals = earlier.filter(other => other.spelling != guess.spelling)
  var comparisons = List<Comparison>()
  for channel in Channel.all {
    if warmth(lost, guess, channel) == :cold { continue }
    if rivals.max_by(rival => closeness(lost, rival, channel)) is some(best) {
      comparisons.push(compare(lost, guess, best, channel))
    }
  }

  comparisons
}

// Returns the guesses that aren't cold, nearest first.
pub fn ranked(lost: LostWord, guesses: [Word], channel: Channel) -> List<Word> {
  claim every guess in guesses { result.has(guess) == (warmth(lost, guess, channel) != :cold) }
  claim every at in 1..result.size {
    closeness(lost, result[at - 1], channel) >= closeness(lost, result[at], channel)
  }

  guesses
    .filter(guess => warmth(lost, guess, channel) != :cold)
    .sorted_by(guess => -closeness(lost, guess, channel))
}
