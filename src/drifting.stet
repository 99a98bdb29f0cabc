// Where her mind goes from a guess that's no help in itself.
import ./comparing { Comparison }
import ./vocabulary { Channel, Word }

// How many of a word's closest neighbours it stirs, in each channel.
const reach = 6

// A lead says that one of the stirred words is near the lost one, and nearer than the guess.
pub data Drift { stirred: List<Word>, lead: Comparison? }

// She names one neighbour in each open channel: the one that pulls hardest toward the lost word.
pub fn from(guess: Word, target: Word, tried: [Word], open_channels: [Channel]) -> Drift {
  claim every word in result.stirred { word.spelling != target.spelling }
  claim if result.lead is some(lead) { comparing.is_fair(lead, target) }

  var stirred = List<Word>()
  for channel in open_channels {
    untried = neighbours(guess, channel).filter(word => not tried.has(word))
    sayable = untried.filter(word => word.spelling != target.spelling)
    if sayable.max_by(word => pull(target, word)) is some(word) { stirred.push_unique(word) }
  }

  Drift { lead: find_lead(guess, target, stirred), stirred }
}

fn neighbours(word: Word, channel: Channel) -> List<Word> {
  var scored = List<(Int, Int)>()
  for position, other in vocabulary.words {
    if other.spelling != word.spelling { scored.push((word.closeness(other, channel), position)) }
  }

  scored.sort_by_int(((closeness, _)) => -closeness)
  scored.first_items(reach).map(((_, position)) => copy vocabulary.words[position])
}

fn pull(target: Word, word: Word) -> Int {
  max(target.closeness(word, :meaning), target.closeness(word, :sound))
}

fn find_lead(guess: Word, target: Word, stirred: [Word]) -> Comparison? {
  claim if result is some(lead) { comparing.is_fair(lead, target) and lead.verdict == :nearer }

  for word in stirred {
    for channel in Channel.all {
      comparison = comparing.compare(target, word, guess, channel)
      if comparison.verdict == :nearer and comparing.warmth(target, word, channel) == :near {
        return comparison
      }
    }
  }

  none
}
