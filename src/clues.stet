// What she can remember about a lost word, and which guesses bring it back.
import ./comparing
import ./sound { Echo, Rhythm }
import ./vocabulary { Channel, Word }

// Something that she knows about the thing itself. Any word with this sense can remind her of it.
pub data Recollection { sense: Text, text: Text }

pub fn Recollection.is_stirred_by(self, guess: Word) -> Bool { guess.meaning.has(@sense) }

// `wrong_word` is one that she keeps reaching for instead. `ties` has the spellings of the words
// that have a particular tie to the thing, and aren't just of the same broad sort.
pub data LostWord {
  word: Word,
  wrong_word: Word,
  recollections: List<Recollection>,
  ties: List<Text>,
}
  where not word.spelling.is_empty()
    and wrong_word.spelling != word.spelling
    and not recollections.is_empty()
    and recollections.all(recollection => word.meaning.has(recollection.sense))

pub fn LostWord.is_tied_to(self, other: Word) -> Bool { @ties.has(other.spelling) }

pub type Clue =
  | recollection(Recollection)
  | rhythm(Rhythm)
  | echo(Echo, Word)
  | wrong_word(Word)
  | letter_count(Int)
  | first_letters(Text)

pub spec fn channel_of(clue: Clue) -> Channel {
  if clue is :recollection(_) { :meaning } else { :sound }
}

// Also rules out the clues that would say the word itself.
pub spec fn is_true(clue: Clue, lost: LostWord) -> Bool {
  word = lost.word
  match clue {
    :recollection(recollection) =>
      lost.recollections.has(recollection) and word.meaning.has(recollection.sense)
    :rhythm(rhythm) => rhythm == word.sound.rhythm()
    :echo(echo, other) => word.sound.echoes(other.sound, echo) and other.spelling != word.spelling
    :wrong_word(other) => other == lost.wrong_word and other.spelling != word.spelling
    :letter_count(count) => count == word.spelling.size
    :first_letters(letters) =>
      word.spelling.starts_with(letters) and letters.size < word.spelling.size
  }
}

// Returns a clue that the guess reminds her of, and that would be news. A guess that's cold in
// sound may share a vowel or an ending, but she doesn't notice.
pub fn LostWord.stirred_by(self, guess: Word, channel: Channel, known: [Clue]) -> Clue? {
  require guess.spelling != @word.spelling
  claim if result is some(clue) { is_true(clue, self) and not known.has(clue) }
  claim if result is some(clue) { comparing.is_warm(self, guess, channel_of(clue)) }
  claim if result is some(clue) { channel_of(clue) == channel and clue is not :wrong_word(_) }

  // However little else it shares, a guess with a recollection's sense always jogs her.
  claim if channel == :meaning and result is none {
    every recollection in @recollections {
      if guess.meaning.has(recollection.sense) { known.has(:recollection(recollection)) }
    }
  }

  if not comparing.is_warm(self, guess, channel) { return none }
  match channel {
    :meaning => for recollection in @recollections {
      clue = Clue.recollection(recollection)
      if recollection.is_stirred_by(guess) and not known.has(clue) { return clue }
    }
    :sound => {
      for echo in Echo.all {
        if @word.sound.echoes(guess.sound, echo) and not known.any(clue => clue.tells(echo)) {
          return :echo(echo, guess)
        }
      }

      rhythm = Clue.rhythm(@word.sound.rhythm())
      if guess.sound.rhythm() == @word.sound.rhythm() and not known.has(rhythm) { return rhythm }
    }
  }

  none
}

// Whether someone who has this clue would learn nothing from that echo.
fn Clue.tells(self, echo: Echo) -> Bool {
  match self {
    :echo(told, _) => told == echo or (told == :rhyme and echo != :opening)
    :first_letters(_) => echo == :opening
    :recollection(_) | :rhythm(_) | :wrong_word(_) | :letter_count(_) => false
  }
}

// Returns the next clue to come back by itself, when she stops trying. Her wrong word would be no
// news to someone who has guessed it.
pub fn LostWord.surfacing(self, known: [Clue], guesses: [Word]) -> Clue? {
  claim if result is some(clue) { is_true(clue, self) and not known.has(clue) }
  claim if result is none { known.has(:first_letters(@all_but_last_letter())) }

  rhythm = Clue.rhythm(@word.sound.rhythm())
  if not known.has(rhythm) { return rhythm }
  wrong_word = Clue.wrong_word(@wrong_word)
  if not known.has(wrong_word) and not guesses.has(@wrong_word) { return wrong_word }

  for recollection in @recollections {
    if not known.has(:recollection(recollection)) { return :recollection(recollection) }
  }

  letter_count = Clue.letter_count(@word.spelling.size)
  if not known.has(letter_count) { return letter_count }
  for count in 1..@word.spelling.size - 1 {
    letters = Clue.first_letters(@word.spelling.first_bytes(count))
    if not known.has(letters) { return letters }
  }

  last_clue = Clue.first_letters(@all_but_last_letter())
  if known.has(last_clue) { none } else { last_clue }
}

pub fn LostWord.all_but_last_letter(self) -> Str {
  claim @word.spelling.starts_with(result)
  claim if @word.spelling.is_ascii() { result.size == @word.spelling.size - 1 }

  @word.spelling.first_bytes(@word.spelling.size - 1)
}

// A clue with its content left out, so that a saved game doesn't tell one that's held back.
pub type SavedClue =
  | recollection(position: Size)
  | rhythm
  | echo(Echo, spelling: Text)
  | wrong_word
  | letter_count
  | first_letters(count: Size)

pub fn LostWord.save_clue(self, clue: Clue) -> SavedClue {
  match clue {
    :recollection(recollection) =>
      :recollection(@recollections.find(recollection) else panic("every clue is true"))
    :rhythm(_) => :rhythm
    :echo(echo, other) => :echo(echo, other.spelling)
    :wrong_word(_) => :wrong_word
    :letter_count(_) => :letter_count
    :first_letters(letters) => :first_letters(letters.size)
  }
}

// Whether any word that the clue names is one of hers.
pub spec fn is_in_her_words(clue: Clue) -> Bool {
  clue is not :echo(_, _) or (clue is :echo(_, word) and vocabulary.find(word.spelling) == word)
}

pub proof fn a_clue_is_restored(lost: LostWord, clue: Clue) {
  require is_true(clue, lost) and is_in_her_words(clue)
  claim lost.restore_clue(lost.save_clue(clue)) == clue

  prove if clue is :first_letters(letters) {
    lost.word.spelling.first_bytes(letters.size) == letters
  }
}

// Returns none if it isn't a clue to this word.
pub fn LostWord.restore_clue(self, saved: SavedClue) -> Clue? {
  claim if result is some(clue) { is_true(clue, self) }

  match saved {
    :recollection(position) => :recollection(try @recollections.get(position))
    :rhythm => :rhythm(@word.sound.rhythm())
    :echo(echo, spelling) => {
      other = try vocabulary.find(spelling)
      if other.spelling == @word.spelling or not @word.sound.echoes(other.sound, echo) {
        return none
      }

      :echo(echo, other)
    }
    :wrong_word => :wrong_word(@wrong_word)
    :letter_count => :letter_count(@word.spelling.size)
    :first_letters(count) if count < @word.spelling.size =>
      :first_letters(@word.spelling.first_bytes(count))
    :first_letters(_) => none
  }
}
