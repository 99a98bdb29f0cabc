import ./samples { alphabet, picked, picked_word, with_a_slip, with_slips }

fn every_word(letters: Str, longest: Int) -> List<Text> {
  if longest == 0 { return [""] }
  shorter = every_word(letters, longest - 1)
  [""] + letters.char_list().flat_map(first => shorter.map(rest => "{first}{rest}"))
}

fn offered(typed: Str, lost: Str = "thimble") -> Text {
  likeliest(typed, vocabulary.words, samples.word(lost)).map(word => word.spelling).join(" ")
}

// The slow model of what she offers.
fn slowly_offered(typed: Str, lost: Str) -> Text {
  if typed.size < 3 { return "" }

  var reached = Set.of(with_a_slip(typed, alphabet))
  var near = words_among(reached, lost)
  if near.is_empty() and typed.size >= 7 {
    reached.extend(reached.keys().flat_map(word => with_a_slip(word, alphabet)))
    near = words_among(reached, lost)
  }

  near.sorted().first_items(3).join(" ")
}

// As part of the model, this puts a word's spellings together for itself.
fn words_among(spellings: Set<Text>, lost: Str) -> List<Text> {
  vocabulary.words
    .filter(word => ([word.spelling] + word.other_spellings).any(listed => spellings.has(listed)))
    .map(word => word.spelling)
    .filter(spelling => spelling != lost)
}

// Counting slips

test "each kind of slip counts as one" {
  typed = each("neeedle", "nedle", "neadle", "needel", "eedle", "needlex", "enedle")
  expect is_within(typed, "needle", 1) and not is_within(typed, "needle", 0)
}

test "two slips can touch the same letters" {
  typed = each("nedxele", "nele", "nelde", "dneele")
  expect is_within(typed, "needle", 2) and not is_within(typed, "needle", 1)
}

test "between any two short words, the count agrees with making the slips one by one" {
  words = every_word("abc", 5)
  for typed in words {
    var reached = Set.of([typed])
    for slips in 0..=2 {
      if slips > 0 {
        reached.extend(reached.keys().flat_map(word => with_a_slip(word, "abc")))
      }

      miscounted = words.filter(meant => is_within(typed, meant, slips) != reached.has(meant))
      expect (typed, slips, miscounted) == (typed, slips, [])
    }
  }
}

// What she offers

test "she allows no slip in two letters, one in three to six, and two in seven or more" {
  expect offered(each("", "p", "pn", "px")) == ""
  expect offered("pni") == "pin"
  expect offered("neadle") == "needle"
  expect offered(each("nedel", "neadel")) == ""
  expect offered("neaddle") == "needle paddle"
  expect offered("termometor") == "thermometer"
  expect offered("termomitor") == ""
}

test "a word counts by its nearest spelling, and is offered once, as she says it" {
  expect offered(each("colur", "kolor")) == "colour"
  expect offered("teath").words().has("tooth")
}

test "she adds no endings to her words" { expect offered("pinns") == "" }

test "the lost word neither is offered nor keeps another word out" {
  expect offered("lpael") == "lapel"
  expect offered("lpael", lost: "lapel") == ""
  expect offered("tihmble", lost: "lapel") == "thimble"
  expect offered("tihmble") == "nimble tumble"
  expect offered("lase", lost: "lake") == "lace lose vase"
}

test "after up to three slips in any word, she offers what the slow model does" (
  pick: u16,
  mistakes: [u16?; 3],
  is_lost: Bool,
) {
  meant = picked_word(pick)
  typed = with_slips(picked(meant.spellings(), pick), mistakes.filter_map(each => each))
  lost = if is_lost { meant.spelling[..] } else { "thimble" }
  expect offered(typed, lost) == slowly_offered(typed, lost)
}
