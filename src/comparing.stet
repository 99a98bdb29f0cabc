// How she weighs one guess against another.
import ./vocabulary { Channel, Word }

pub type Warmth = cold | warm | near

// Any two words have a little of their sound in common, so sound needs more to count as warm.
table warmth_of(channel: Channel, closeness: Int) -> Warmth {
  _        | 45..=100 => :near
  :meaning | 20..=44  => :warm
  :sound   | 28..=44  => :warm
  _        | _        => :cold
}

pub fn warmth(target: Word, guess: Word, channel: Channel) -> Warmth {
  warmth_of(channel, target.closeness(guess, channel))
}

// She doesn't choose between two words whose closeness differs by less than this.
const smallest_difference = 5

// How a guess stands to its rival.
pub type Verdict = nearer | level | farther

pub data Comparison { channel: Channel, guess: Word, verdict: Verdict, rival: Word }

pub spec fn is_fair(comparison: Comparison, target: Word) -> Bool {
  of_guess = target.closeness(comparison.guess, comparison.channel)
  of_rival = target.closeness(comparison.rival, comparison.channel)
  match comparison.verdict {
    :nearer => of_guess > of_rival
    :level => -5 < of_guess - of_rival < 5
    :farther => of_guess < of_rival
  }
}

pub fn compare(target: Word, guess: Word, rival: Word, channel: Channel) -> Comparison {
  claim is_fair(result, target)
  claim result.guess == guess and result.rival == rival and result.channel == channel

  lead = target.closeness(guess, channel) - target.closeness(rival, channel)
  verdict: Verdict = if lead >= smallest_difference {
    :nearer
  } else if lead <= -smallest_difference {
    :farther
  } else {
    :level
  }

  Comparison { channel, guess, verdict, rival }
}

// Compares a guess with the nearest of the earlier ones, in each way in which it isn't cold.
pub fn with_the_best(target: Word, guess: Word, earlier: [Word]) -> List<Comparison> {
  claim every comparison in result { is_fair(comparison, target) and comparison.guess == guess }

  rivals = earlier.filter(other => other.spelling != guess.spelling)
  var comparisons = List<Comparison>()
  for channel in Channel.all {
    if warmth(target, guess, channel) == :cold { continue }
    if rivals.max_by(rival => target.closeness(rival, channel)) is some(best) {
      comparisons.push(compare(target, guess, best, channel))
    }
  }

  comparisons
}

// Returns the guesses that aren't cold, nearest first.
pub fn ranked(target: Word, guesses: [Word], channel: Channel) -> List<Word> {
  claim every at in 1..result.size {
    target.closeness(result[at - 1], channel) >= target.closeness(result[at], channel)
  }

  guesses
    .filter(guess => warmth(target, guess, channel) != :cold)
    .sorted_by(guess => -target.closeness(guess, channel))
}
