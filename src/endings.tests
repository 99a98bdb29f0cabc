// Tries the endings on all of her words.
import ./vocabulary { Word, found, vowel_groups, words }

// Each line has one of her words, and then correct forms of it. They were written by hand.
const correct_forms: Str = embed "correct_forms.txt"

// After these, English often needs more than a plain S, ED or ING.
const awkward_endings = "f fe man ie ee c us is um ix eau ial uel uin oose ouse ooth oot"

// Whether it's written as one syllable that ends in one vowel and one consonant, as TAP is.
fn is_short(word: Word) -> Bool {
  [before, vowel, last] = (" " + word.spelling).last_bytes(3).bytes else return false
  vowel_groups(word.spelling) == 1
    and not "aeiouy".has(before)
    and "aeiou".has(vowel)
    and not "aeiouwxy".has(last)
}

test "a short word doubles its last letter, and isn't taken for one with a silent E" {
  for word in words.filter(word => is_short(word)) {
    doubled = "{word.spelling}{word.spelling.last_bytes(1)}"
    for ending in ["ed", "ing"] {
      // BUSED and BUSING are correct too.
      expect (found("{word.spelling}{ending}") == word.spelling) == (word.spelling == "bus")
      expect word.answers_to("{doubled}{ending}")
    }
  }
}

test "a word takes ES after a hiss, but not after another consonant" {
  for word in words {
    is_hissed = ["s", "x", "z", "ch", "sh"].any(hiss => word.spelling.ends_with(hiss))
    if not "aeiouy".has(word.spelling[word.spelling.size - 1]) {
      expect (word.spelling, word.answers_to("{word.spelling}es")) == (word.spelling, is_hissed)
    }
  }
}

test "a word drops a silent E before ING, and changes a last Y before ES and ED" {
  for word in words {
    if word.spelling.strip_suffix("e") is some(stem) {
      expect (word.spelling, word.answers_to("{stem}ing"))
        == (word.spelling, not stem.ends_with("e"))
    }

    if word.spelling.strip_suffix("y") is some(stem) {
      expect word.answers_to("{stem}ies") and word.answers_to("{stem}ied")
    }
  }
}

test "each correct plural, ED or ING form is taken as the plain word" {
  var misheard = List<Text>()
  for line in correct_forms.lines() {
    forms = line.words().list()
    for form in forms.filter(form => found(form) != forms[0]) { misheard.push(form) }
  }

  expect misheard.join(" ") == ""
}

test "the forms of every word that ends awkwardly have been written out" {
  checked = correct_forms.lines().map(line => line.cut(' ').0)
  unchecked = words.map(word => word.spelling).filter(spelling => {
    awkward_endings.words().any(ending => spelling.ends_with(ending)) and not checked.has(spelling)
  })

  expect unchecked.join(" ") == ""
}

test "only LEAVES, MEN and WOMEN are both listed and made by rule" {
  both = words.flat_map(word => added_to(word.spelling).filter(form => word.spellings().has(form)))
  expect both.sorted() == ["leaves", "men", "women"]
}
