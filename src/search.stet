// The hunt for one lost word: what she remembers so far, and what's in her way.
import ./clues { Clue, LostWord, SavedClue }
import ./comparing { Comparison }
import ./drifting { Drift }
import ./vocabulary { Channel, Word }

part saved_search

// A guess that has got stuck. No clue can come through its channel.
pub data Distraction { word: Word, channel: Channel }

spec fn is_blocked(distractions: [Distraction], channel: Channel) -> Bool {
  any stuck in distractions { stuck.channel == channel }
}

spec fn has_no_repeats(words: [Word]) -> Bool {
  every at, word in words { not words[..at].has(word) }
}

pub type Search {
  pub readonly lost: LostWord,
  pub readonly clues: List<Clue>,
  held_back: List<Clue> = [],  // These were stirred behind a distraction.
  pub readonly guesses: List<Word> = [],
  pub readonly distractions: List<Distraction> = [],
  pub readonly subject_changes: Size = 0,
}
  claim every clue in @clues { clues.is_true(clue, @lost) }
  claim every clue in @held_back { clues.is_true(clue, @lost) }
  claim every clue in @held_back { not @clues.has(clue) }
  claim every clue in @held_back { clue is not :wrong_word(_) }

  // Her comparisons, her complaints and the notes name these words, so none may be the lost one.
  claim every guess in @guesses { guess.spelling != @lost.word.spelling }
  claim every stuck in @distractions { @guesses.has(stuck.word) }

  // Nor may the notes list a word twice.
  claim has_no_repeats(@guesses)

  claim every clue in @held_back { is_blocked(@distractions, clues.channel_of(clue)) }
  claim every channel: Channel { @distractions.count(stuck => stuck.channel == channel) <= 1 }
  claim every method { @lost == old @lost }
  claim every method {
    every clue in old @clues { @clues.has(clue) }
  }

  // A clue only stops being held back by being told.
  claim every method {
    every clue in old @held_back { @held_back.has(clue) or @clues.has(clue) }
  }

  // A guess is never forgotten, and never comes back as her wrong word.
  claim every method {
    every guess in old @guesses {
      @guesses.has(guess) and @clues.has(:wrong_word(guess)) == (old @clues).has(:wrong_word(guess))
    }
  }

// What she has of the word before anyone has guessed. Its use is her first recollection.
pub type Offer = use | rhythm | wrong_word

// Whether she has made that offer, and nothing else has happened yet.
pub spec fn Search.is_fresh(self, offer: Offer) -> Bool {
  [first_clue] = @clues else return false
  is_offered = match offer {
    :use => first_clue is :recollection(recollection) and recollection == @lost.recollections[0]
    :rhythm => first_clue is :rhythm(_)
    :wrong_word => first_clue is :wrong_word(word) and word == @lost.wrong_word
  }

  is_offered
    and @held_back.is_empty()
    and @guesses.is_empty()
    and @distractions.is_empty()
    and @subject_changes == 0
}

pub fn Search.new(lost: LostWord, offer: Offer) -> Search {
  claim result.lost == lost and result.is_fresh(offer)

  first_clue: Clue = match offer {
    :use => :recollection(lost.recollections[0])
    :rhythm => :rhythm(lost.word.sound.rhythm())
    :wrong_word => :wrong_word(lost.wrong_word)
  }

  Search { lost, clues: [first_clue] }
}

pub type Effect =
  | released(Clue)
  | lodged(Distraction)
  | held_back(Clue, by: Distraction)
  | crowded_out(by: Distraction)  // It would have lodged, but another word got there first.
  | drifted(Drift)
  | repeated

pub data Reaction { effect: Effect, comparisons: List<Comparison> }

// Takes a guess that isn't the word.
pub fn Search.consider(edit self, guess: Word) -> Reaction {
  require guess.spelling != @lost.word.spelling

  // It's compared with the best of all the earlier guesses, and is kept for the later ones.
  claim result.comparisons == comparing.with_the_best(@lost, guess, old @guesses)
  claim every comparison in result.comparisons { comparing.is_fair(comparison, @lost) }
  claim @guesses == if (old @guesses).has(guess) { old @guesses } else { old @guesses + [guess] }

  // A repeated guess changes nothing.
  claim (result.effect is :repeated) == (old @guesses).has(guess)
  claim if result.effect is :repeated { identical(self, old self) }

  // Any other has an effect that the rules allow.
  claim @is_deserved(guess, result.effect) and @heeds_what_is_stuck(guess, result.effect)

  // That effect is the only change to what's told, held back and stuck.
  claim @clues == if result.effect is :released(clue) { old @clues + [clue] } else { old @clues }
  claim @held_back
    == if result.effect is :held_back(clue, _) { old @held_back + [clue] } else { old @held_back }
  claim @distractions
    == if result.effect is :lodged(stuck) { old @distractions + [stuck] } else { old @distractions }

  // What she says as she wanders is true. If she calls the guess warm, so do the notes.
  claim if result.effect is :drifted(drift) {
    drifting.is_honest(drift, guess, @lost)
      and (not drift.is_from_a_tie or comparing.is_warm(@lost, guess, :meaning))
  }

  effect = @effect_of(guess)
  comparisons = comparing.with_the_best(@lost, guess, @guesses)
  @guesses.push_unique(guess)
  match effect {
    :released(clue) => @clues.push(clue)
    :lodged(distraction) => @distractions.push(distraction)
    :held_back(clue, _) => @held_back.push(clue)
    :crowded_out(_) | :drifted(_) | :repeated => {}
  }

  Reaction { effect, comparisons }
}

// A guess that stirs a clue is warm in that clue's way, and one that would stick is confusable or
// is her wrong word. It only sets her wandering if it isn't confusable and has nothing to recall.
spec fn Search.is_deserved(self, guess: Word, effect: Effect) -> Bool {
  match effect {
    :released(clue) | :held_back(clue, _) => comparing.is_warm(@lost, guess, clues.channel_of(clue))
    :lodged(stuck) | :crowded_out(stuck) =>
      comparing.is_confusable(@lost, guess, stuck.channel) or guess == @lost.wrong_word
    :drifted(_) => (every channel: Channel { not comparing.is_confusable(@lost, guess, channel) })
      and every recollection in @lost.recollections {
        if guess.meaning.has(recollection.sense) {
          (@clues + @held_back).has(:recollection(recollection))
        }
      }
    :repeated => true
  }
}

// Only the guess itself gets stuck, and no clue gets past a word that's stuck in its way.
spec fn Search.heeds_what_is_stuck(self, guess: Word, effect: Effect) -> Bool {
  match effect {
    :released(clue) => not is_blocked(@distractions, clues.channel_of(clue))
    :held_back(clue, stuck) => @distractions.has(stuck) and stuck.channel == clues.channel_of(clue)
    :lodged(stuck) => stuck.word == guess
    :crowded_out(stuck) => @distractions.has(stuck)
    :drifted(_) | :repeated => true
  }
}

// A guess with something new in it jogs her memory. A confusable one with nothing new gets stuck.
fn Search.effect_of(self, guess: Word) -> Effect {
  require guess.spelling != @lost.word.spelling

  if @guesses.has(guess) { return :repeated }
  if guess == @lost.wrong_word and @clues.has(:wrong_word(guess)) { return @lodging(guess, :sound) }

  channels = @channels_most_alike_first(guess)
  for channel in channels {
    if @distraction_in(channel) is none and @stirred(guess, channel) is some(clue) {
      return :released(clue)
    }
  }

  for channel in channels {
    if @distraction_in(channel) is some(distraction) and @stirred(guess, channel) is some(clue) {
      return :held_back(clue, distraction)
    }
  }

  for channel in channels {
    if comparing.is_confusable(@lost, guess, channel) { return @lodging(guess, channel) }
  }

  open_channels = Channel.all.filter(channel => @distraction_in(channel) is none)
  :drifted(drifting.from(guess, @lost, @guesses, open_channels))
}

// This goes by overlap. By nearness, a tied word would put meaning first, however it sounded.
fn Search.channels_most_alike_first(self, guess: Word) -> [Channel; 2] {
  sounds_more_alike = @lost.word.overlap(guess, :sound) > @lost.word.overlap(guess, :meaning)
  if sounds_more_alike { [:sound, :meaning] } else { [:meaning, :sound] }
}

fn Search.stirred(self, guess: Word, channel: Channel) -> Clue? {
  require guess.spelling != @lost.word.spelling

  @lost.stirred_by(guess, channel, @clues + @held_back)
}

// There's only room for one distraction in each channel.
fn Search.lodging(self, guess: Word, channel: Channel) -> Effect {
  if @distraction_in(channel) is some(distraction) { return :crowded_out(distraction) }
  :lodged(Distraction { word: guess, channel })
}

fn Search.distraction_in(self, channel: Channel) -> read Distraction? {
  @distractions.first_where(distraction => distraction.channel == channel)
}

pub fn Search.stuck_words(self) -> List<Word> {
  @distractions.map(distraction => copy distraction.word)
}

// Clears her head, and returns the clues that were held back, or else one that surfaces by itself.
pub fn Search.change_subject(edit self) -> List<Clue> {
  claim @distractions.is_empty()
  claim every clue in result { clues.is_true(clue, @lost) and not (old @clues).has(clue) }

  claim @clues == old @clues + result
  claim not result.is_empty() or @clues.has(:first_letters(@lost.all_but_last_letter()))

  // All that was held back comes back, in order, and in place of a clue that would have surfaced.
  claim @held_back.is_empty()
  claim if (old @held_back).is_empty() { result.size <= 1 } else { result == old @held_back }

  // Her wrong word comes straight after the rhythm, unless it's been told or guessed.
  spec wrong_word = Clue.wrong_word(old @lost.wrong_word)
  claim result.has(wrong_word)
    == ((old @held_back).is_empty()
      and (old @clues).has(:rhythm(@lost.word.sound.rhythm()))
      and not (old @clues).has(wrong_word)
      and not @guesses.has(@lost.wrong_word))

  var returned = @held_back.filter(clue => not @clues.has(clue))
  if returned.is_empty() and @lost.surfacing(@clues, @guesses) is some(clue) { returned.push(clue) }
  @clues.extend(returned)
  @held_back.clear()
  @distractions.clear()
  @subject_changes += 1
  returned
}

// The guess is kept. It spends no chat, shifts nothing that's stuck and frees no held-back clue.
pub spec fn Search.has_taken_a_guess(self, earlier: Search, guess: Word) -> Bool {
  @guesses.has(guess)
    and @subject_changes == earlier.subject_changes
    and (every stuck in earlier.distractions { @distractions.has(stuck) })
    and every clue in earlier.held_back { @held_back.has(clue) and not @clues.has(clue) }
}

// One chat is spent. It shifts all that's stuck and brings back all that was held back, and there's
// a new clue until only the last letter is left.
pub spec fn Search.has_had_a_chat(self, earlier: Search) -> Bool {
  has_news = any clue in @clues { not earlier.clues.has(clue) }
  @subject_changes == earlier.subject_changes + 1
    and @distractions.is_empty()
    and (every clue in earlier.held_back { @clues.has(clue) })
    and (has_news or @clues.has(:first_letters(@lost.all_but_last_letter())))
}

// She tells a passage's secret if the subject was changed no more often than this.
const most_changes_for_a_secret = 1

// Negative once the secret can't be earned.
pub fn Search.chats_to_spare(self) -> Int { most_changes_for_a_secret - @subject_changes }
