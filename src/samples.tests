// Words for other tests to share.
import ./clues { LostWord, Recollection }
import ./vocabulary { Word }

pub fn word(spelling: Str) -> Word {
  vocabulary.find(spelling) else panic("the tests use words that she knows")
}

pub const sewing = Recollection { sense: "sewing", text: "It was for sewing." }
pub const protect = Recollection { sense: "protect", text: "It kept her from harm." }

pub fn thimble() -> LostWord {
  LostWord {
    word: word("thimble"),
    wrong_word: word("cymbal"),
    recollections: [sewing, protect],
    ties: ["needle", "pin", "hand"],
  }
}
