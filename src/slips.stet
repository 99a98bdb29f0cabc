// Slips in typing. A slip is one letter added, dropped or changed, or two neighbours swapped.
import ./vocabulary { Word }

const most_offered = 3

table slips_allowed(letters: Size) -> Int {
  0..=2 => 0
  3..=6 => 1
  else  => 2
}

// Returns the words that she offers for one that she doesn't know. The lost word is passed over as
// if it weren't hers, since asking about it would give it away.
pub fn likeliest(typed: Str, known: [Word], lost: Word) -> List<Word> {
  claim every word in result { known.has(word) and word.spelling != lost.spelling }
  claim result.size <= 3
  claim every at in 1..result.size { result[at - 1].spelling <= result[at].spelling }

  spec allowed = if typed.size >= 7 { 2 } else if typed.size >= 3 { 1 } else { 0 }
  claim every word in result { slips_to(typed, word) <= allowed }

  // No word that's near enough is nearer than those that are offered. It's left out only for a
  // nearer one, or for three that come before it.
  claim every other in known {
    if other.spelling != lost.spelling and slips_to(typed, other) <= allowed {
      not result.is_empty() and every word in result {
        slips_to(typed, word) < slips_to(typed, other)
          or (slips_to(typed, word) == slips_to(typed, other)
            and (result.has(other) or (result.size == 3 and word.spelling <= other.spelling)))
      }
    }
  }

  for slips in 1..=slips_allowed(typed.size) {
    near = known.filter(word => is_near(typed, word, slips) and word.spelling != lost.spelling)
    if not near.is_empty() {
      return copy near.sorted_by(word => word.spelling[..]).first_items(most_offered)
    }
  }

  []
}

// Whether it's within the slips that she allows of any of the word's spellings.
pub fn could_be(typed: Str, word: Word) -> Bool { is_near(typed, word, slips_allowed(typed.size)) }

// 3 stands for any number over two.
spec fn slips_to(typed: Str, word: Word) -> Int {
  if is_near(typed, word, 1) { 1 } else if is_near(typed, word, 2) { 2 } else { 3 }
}

// An offer tries this on every word of hers, so it doesn't build the list of `spellings()`.
fn is_near(typed: Str, word: Word, slips: Int) -> Bool {
  is_within(typed, word.spelling, slips)
    or word.other_spellings.any(other => is_within(typed, other, slips))
}

// Whether that many slips, or fewer, can turn `typed` into `meant`.
fn is_within(typed: [u8], meant: [u8], slips: Int) -> Bool {
  if (typed.size - meant.size).abs() > slips { return false }

  agreed = typed.common_prefix(meant).size
  (from, to) = (typed[agreed..], meant[agreed..])
  if from.is_empty() or to.is_empty() { return true }

  // Two letters can be swapped once those between them are dropped, and have others added between
  // them afterward.
  for dropped in 0..slips {
    for added in 0..slips - dropped {
      if from.get(dropped + 1) == to[0]
          and to.get(added + 1) == from[0]
          and is_within(from[dropped + 2..], to[added + 2..], slips - 1 - dropped - added) {
        return true
      }
    }
  }

  is_within(from[1..], to[1..], slips - 1)
    or is_within(from[1..], to, slips - 1)
    or is_within(from, to[1..], slips - 1)
}
