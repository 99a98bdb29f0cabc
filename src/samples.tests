// Words for other tests to share.
import ./clues { Clue, LostWord, Recollection }
import ./sound { Rhythm }
import ./vocabulary { Word }

pub fn word(spelling: Str) -> Word {
  vocabulary.find(spelling) else panic("the tests use words that she knows")
}

// These turn a number that was drawn for a test into a choice.
pub fn picked<T: Copy>(choices: [T], pick: Int) -> T { choices[pick % choices.size] }
pub fn picked_word(pick: Int) -> Word { picked(vocabulary.words, pick) }

pub const sewing = Recollection { sense: "sewing", text: "It was for sewing." }
pub const protect = Recollection { sense: "protect", text: "It kept her from harm." }
pub const two_beats = Clue.rhythm(Rhythm { syllables: 2, stress: 0 })

pub fn thimble() -> LostWord {
  LostWord {
    word: word("thimble"),
    wrong_word: word("cymbal"),
    recollections: [sewing, protect],
    ties: ["needle", "pin", "hand"],
  }
}

pub const alphabet = "abcdefghijklmnopqrstuvwxyz"

// The slow model of a slip, which makes every slip that can be made with those letters.
pub fn with_a_slip(word: Str, letters: Str) -> List<Text> {
  var slipped = List<Text>()
  for at in 0..=word.size {
    (before, rest) = (word[..at], word[at..])
    for letter in letters.chars {
      slipped.push("{before}{letter}{rest}")
      if rest.size >= 1 { slipped.push("{before}{letter}{rest[1..]}") }
    }

    if rest.size >= 1 { slipped.push("{before}{rest[1..]}") }
    if rest.size >= 2 { slipped.push("{before}{rest[1..2]}{rest[..1]}{rest[2..]}") }
  }

  slipped
}

// Makes one slip after another, each picked from all that could be made.
pub fn with_slips(word: Str, picks: [u16]) -> Text {
  var slipped: Text = word
  for pick in picks { slipped = picked(with_a_slip(slipped, alphabet), pick) }
  slipped
}
