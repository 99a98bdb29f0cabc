test "each kind of slip counts as one" {
  typed = each("neeedle", "nedle", "neadle", "needel", "eedle", "needlex", "enedle")
  expect is_within(typed, "needle", 1) and not is_within(typed, "needle", 0)
}

test "two slips can touch the same letters" {
  typed = each("nedxele", "nele", "nelde", "dneele")
  expect is_within(typed, "needle", 2) and not is_within(typed, "needle", 1)
}

// The slow model, which makes every slip that can be made with those letters.
fn with_a_slip(word: Str, letters: Str) -> List<Text> {
  var slipped = List<Text>()
  for at in 0..=word.size {
    (before, rest) = (word[..at], word[at..])
    for letter in letters.chars {
      slipped.push("{before}{letter}{rest}")
      if rest.size >= 1 { slipped.push("{before}{letter}{rest[1..]}") }
    }

    if rest.size >= 1 { slipped.push("{before}{rest[1..]}") }
    if rest.size >= 2 { slipped.push("{before}{rest[1..2]}{rest[..1]}{rest[2..]}") }
  }

  slipped
}

fn every_word(letters: Str, longest: Int) -> List<Text> {
  if longest == 0 { return [""] }
  shorter = every_word(letters, longest - 1)
  [""] + letters.char_list().flat_map(first => shorter.map(rest => "{first}{rest}"))
}

test "between any two short words, the count agrees with making the slips one by one" {
  words = every_word("abc", 5)
  for typed in words {
    var reached = Set.of([typed])
    for slips in 0..=2 {
      if slips > 0 {
        reached.extend(reached.keys().flat_map(word => with_a_slip(word, "abc")))
      }

      miscounted = words.filter(meant => is_within(typed, meant, slips) != reached.has(meant))
      expect (typed, slips, miscounted) == (typed, slips, [])
    }
  }
}
