// How English spells a word with S, ED or ING on the end.
//
// She takes these forms as the word, but offers nothing for a slip in one. The top of
// vocabulary.stet says where a new form belongs.

const vowels = ascii_set("aeiou")

// Returns the word with each ending. Where people spell one in two ways, it has both.
pub fn added_to(word: Str) -> List<Text> {
  var forms: List<Text> = ["{word}s"]
  if ["s", "x", "z", "ch", "sh", "i", "o"].any(last => word.ends_with(last)) {
    forms.push("{word}es")
  }

  if word.strip_suffix("y") is some(stem) { forms += ["{stem}ies", "{stem}ied"] }
  if word.strip_suffix("ie") is some(stem) { forms.push("{stem}ying") }
  if word.ends_with("ee") { forms.push("{word}d") }
  if word.strip_suffix("man") is some(stem) { forms.push("{stem}men") }
  if word.trim_suffix("e").strip_suffix("f") is some(stem) and not stem.ends_with("f") {
    forms.push("{stem}ves")
  }

  if word.ends_with("c") { forms += ["{word}ked", "{word}king"] }
  for stem in stems(word) { forms += ["{stem}ed", "{stem}ing"] }
  forms + exceptions(word).words().map(form => "{form}")
}

// The endings that no rule spells. An irregular plural such as GEESE goes in words/ instead.
table exceptions(word: Str) -> Str {
  "bus"    => "busses bused busing"
  "canvas" => "canvasses"
  "dial"   => "dialled dialling"
  "gas"    => "gasses"
  "honey"  => "honied"
  "money"  => "monies monied"
  "pay"    => "paid"
  "sequin" => "sequinned"
  "speed"  => "sped"
  "stye"   => "sties"
  "taxi"   => "taxying"
  "wool"   => "woolled"
  else     => ""
}

// What ED and ING can be added to.
fn stems(word: Str) -> List<Text> {
  if word.ends_with("ee") { return [word] }
  if word.strip_suffix("e") is some(stem) { return [stem, word] }

  [.., before, vowel, last] = word.bytes else return [word]
  if vowels.has(before) or not vowels.has(vowel) or vowels.has(last) or "wxy".has(last) {
    return [word]
  }

  // A word of one syllable has to double its last letter, or SCAR would be "scared".
  doubled = "{word}{Char(last)}"
  if word.bytes.count(letter => vowels.has(letter) or letter == 'y') == 1 {
    [doubled]
  } else {
    [doubled, word]
  }
}

expect added_to("tap") == ["taps", "tapped", "tapping"]
expect added_to("patch") == ["patchs", "patches", "patched", "patching"]
expect added_to("lapel") == ["lapels", "lapelled", "lapelling", "lapeled", "lapeling"]
