// Where her mind goes from a guess that's no help in itself.
import ./clues { LostWord }
import ./comparing { Comparison }
import ./vocabulary { Channel, Word }

// How many of a word's closest neighbours it stirs, in each channel.
const reach = 6

// A lead says that one of the stirred words is near the lost one, and nearer than the guess.
pub data Drift { stirred: List<Word>, lead: Comparison? }

// She names one neighbour in each open channel: the one that pulls hardest toward the lost word.
pub fn from(guess: Word, lost: LostWord, tried: [Word], open_channels: [Channel]) -> Drift {
  claim every word in result.stirred { word.spelling != lost.word.spelling }
  claim if result.lead is some(lead) { comparing.is_fair(lead, lost) }

  var stirred = List<Word>()
  for channel in open_channels {
    untried = neighbours(guess, channel).filter(word => not tried.has(word))
    sayable = untried.filter(word => word.spelling != lost.word.spelling)
    if sayable.max_by(word => pull(lost, word)) is some(word) { stirred.push_unique(word) }
  }

  Drift { lead: find_lead(guess, lost, stirred), stirred }
}

fn neighbours(word: Word, channel: Channel) -> List<Word> {
  var scored = List<(Int, Int)>()
  for position, other in vocabulary.words {
    if other.spelling != word.spelling { scored.push((word.closeness(other, channel), position)) }
  }

  scored.sort_by_int(((closeness, _)) => -closeness)
  scored.first_items(reach).map(((_, position)) => copy vocabulary.words[position])
}

// Only a word that sounds very like the lost one can draw her past one with a particular tie.
fn pull(lost: LostWord, word: Word) -> (Bool, Int) {
  stands_out = lost.is_tied_to(word) or comparing.is_confusable(lost, word, :sound)
  (stands_out, max(lost.word.closeness(word, :meaning), lost.word.closeness(word, :sound)))
}

fn find_lead(guess: Word, lost: LostWord, stirred: [Word]) -> Comparison? {
  claim if result is some(lead) { comparing.is_fair(lead, lost) and lead.verdict == :nearer }

  ties_first = stirred.sorted_by(word => not lost.is_tied_to(word))
  for word in ties_first {
    for channel in Channel.all {
      comparison = comparing.compare(lost, word, guess, channel)
      if comparison.verdict == :nearer and is_worth_following(lost, word, channel) {
        return comparison
      }
    }
  }

  none
}

fn is_worth_following(lost: LostWord, word: Word, channel: Channel) -> Bool {
  comparing.is_confusable(lost, word, channel) or (channel == :meaning and lost.is_tied_to(word))
}
