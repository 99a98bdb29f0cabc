// Slips in typing. A slip is one letter added, dropped or changed, or two neighbours swapped.

// Whether that many slips, or fewer, can turn `typed` into `meant`.
pub fn is_within(typed: [u8], meant: [u8], slips: Int) -> Bool {
  if (typed.size - meant.size).abs() > slips { return false }

  agreed = typed.common_prefix(meant).size
  (from, to) = (typed[agreed..], meant[agreed..])
  if from.is_empty() or to.is_empty() { return true }

  // Two letters can be swapped once those between them are dropped, and have others added between
  // them afterward.
  for dropped in 0..slips {
    for added in 0..slips - dropped {
      if from.get(dropped + 1) == to[0]
          and to.get(added + 1) == from[0]
          and is_within(from[dropped + 2..], to[added + 2..], slips - 1 - dropped - added) {
        return true
      }
    }
  }

  is_within(from[1..], to[1..], slips - 1)
    or is_within(from[1..], to, slips - 1)
    or is_within(from, to[1..], slips - 1)
}
