// Where her mind goes from a guess that's no help in itself.
import ./clues { LostWord }
import ./comparing { Comparison }
import ./vocabulary { Channel, Word }

// How many of a word's closest neighbours it stirs, in each channel.
const reach = 6

// A lead says that one of the stirred words is near the lost one, and nearer than the guess.
// `is_from_a_tie` says that the guess itself has a particular tie to the lost thing.
pub data Drift { stirred: List<Word>, lead: Comparison?, is_from_a_tie: Bool }

// Her mind never lands on the lost word, and any lead is a fair one. She calls the guess warm just
// when it's tied.
pub spec fn is_honest(drift: Drift, guess: Word, lost: LostWord) -> Bool {
  has_no_false_lead = match drift.lead {
    some(lead) =>
      comparing.is_fair(lead, lost) and drift.stirred.has(lead.guess) and lead.rival == guess
    none => true
  }

  (every word in drift.stirred { word.spelling != lost.word.spelling })
    and has_no_false_lead
    and drift.is_from_a_tie == lost.ties.has(guess.spelling)
}

// She names one neighbour in each open channel: the one that pulls hardest toward the lost word.
pub fn from(guess: Word, lost: LostWord, tried: [Word], open_channels: [Channel]) -> Drift {
  claim is_honest(result, guess, lost)

  // If a word with a particular tie is within reach, she names one, or else a close sound-alike.
  claim every channel in open_channels {
    if reaches_a_tie(guess, channel, lost, tried) {
      any word in result.stirred { stands_out(lost, word) }
    }
  }

  // If she names one, and the guess has no such tie, she points out a word that has.
  claim if not lost.ties.has(guess.spelling)
      and result.stirred.any(word => lost.ties.has(word.spelling)) {
    result.lead is some(lead) and lost.ties.has(lead.guess.spelling)
  }

  var stirred = List<Word>()
  for channel in open_channels {
    if next_word(guess, channel, lost, tried) is some(word) { stirred.push_unique(word) }
  }

  Drift { lead: find_lead(guess, lost, stirred), stirred, is_from_a_tie: lost.is_tied_to(guess) }
}

spec fn reaches_a_tie(guess: Word, channel: Channel, lost: LostWord, tried: [Word]) -> Bool {
  any near in neighbours(guess, channel) {
    lost.ties.has(near.spelling) and near.spelling != lost.word.spelling and not tried.has(near)
  }
}

spec fn stands_out(lost: LostWord, word: Word) -> Bool {
  lost.ties.has(word.spelling) or comparing.is_confusable(lost, word, :sound)
}

fn next_word(guess: Word, channel: Channel, lost: LostWord, tried: [Word]) -> Word? {
  claim if result is some(word) { word.spelling != lost.word.spelling }
  claim if reaches_a_tie(guess, channel, lost, tried) {
    result is some(word) and stands_out(lost, word)
  }

  untried = neighbours(guess, channel).filter(word => not tried.has(word))
  sayable = untried.filter(word => word.spelling != lost.word.spelling)
  sayable.max_by(word => pull(lost, word))
}

fn neighbours(word: Word, channel: Channel) -> List<Word> {
  var scored = List<(Int, Int)>()
  for position, other in vocabulary.words {
    if other.spelling != word.spelling { scored.push((word.overlap(other, channel), position)) }
  }

  scored.sort_by_int(((overlap, _)) => -overlap)
  scored.first_items(reach).map(((_, position)) => copy vocabulary.words[position])
}

// Only a word that sounds very like the lost one can draw her past one with a particular tie. After
// that it goes by overlap, since that has one scale for both channels, and nearness doesn't.
fn pull(lost: LostWord, word: Word) -> (Bool, Int) {
  claim result.0 == stands_out(lost, word)

  is_strong = lost.is_tied_to(word) or comparing.is_confusable(lost, word, :sound)
  (is_strong, max(lost.word.overlap(word, :meaning), lost.word.overlap(word, :sound)))
}

fn find_lead(guess: Word, lost: LostWord, stirred: [Word]) -> Comparison? {
  claim if result is some(lead) { comparing.is_fair(lead, lost) and lead.verdict == :nearer }
  claim if result is some(lead) { stirred.has(lead.guess) and lead.rival == guess }
  claim if not lost.ties.has(guess.spelling) and stirred.any(word => lost.ties.has(word.spelling)) {
    result is some(lead) and lost.ties.has(lead.guess.spelling)
  }

  ties_first = stirred.sorted_by(word => not lost.is_tied_to(word))

  // A tied word sorts to the front, and beats an untied guess in meaning.
  spec has_a_tie = stirred.any(word => lost.ties.has(word.spelling))
  for at, word in ties_first {
    // So the search never gets past that first word.
    invariant at == 0 or not has_a_tie or lost.ties.has(guess.spelling)

    for channel in Channel.all {
      comparison = comparing.compare(lost, word, guess, channel)
      if comparison.verdict == :nearer and is_worth_following(lost, word, channel) {
        return comparison
      }
    }
  }

  none
}

fn is_worth_following(lost: LostWord, word: Word, channel: Channel) -> Bool {
  comparing.is_confusable(lost, word, channel) or (channel == :meaning and lost.is_tied_to(word))
}
