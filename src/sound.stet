// How words are pronounced, and how alike two of them sound.
import ./edits

// Sounds of one family are easily taken for each other.
type Family = vowel | stop | hiss | hum | glide

// A vowel is named after a word that has it. A stressed "u" is read as `strut`.
table Phoneme | spelling: Str | family: Family {
  trap        | "a"           | :vowel
  dress       | "e"           | :vowel
  kit         | "i"           | :vowel
  lot         | "o"           | :vowel
  strut       | "uh"          | :vowel
  comma       | "u"           | :vowel
  foot        | "uu"          | :vowel
  palm        | "ah"          | :vowel
  face        | "ay"          | :vowel
  fleece      | "ee"          | :vowel
  price       | "ai"          | :vowel
  goat        | "oh"          | :vowel
  goose       | "oo"          | :vowel
  law         | "aw"          | :vowel
  mouth       | "ow"          | :vowel
  choice      | "oy"          | :vowel
  start       | "ar"          | :vowel
  north       | "or"          | :vowel
  nurse       | "ur"          | :vowel
  square      | "air"         | :vowel
  near        | "eer"         | :vowel
  b           | "b"           | :stop
  d           | "d"           | :stop
  g           | "g"           | :stop
  k           | "k"           | :stop
  p           | "p"           | :stop
  t           | "t"           | :stop
  ch          | "ch"          | :hiss
  dh          | "dh"          | :hiss
  f           | "f"           | :hiss
  h           | "h"           | :hiss
  j           | "j"           | :hiss
  s           | "s"           | :hiss
  sh          | "sh"          | :hiss
  th          | "th"          | :hiss
  v           | "v"           | :hiss
  z           | "z"           | :hiss
  zh          | "zh"          | :hiss
  m           | "m"           | :hum
  n           | "n"           | :hum
  ng          | "ng"          | :hum
  l           | "l"           | :glide
  r           | "r"           | :glide
  w           | "w"           | :glide
  y           | "y"           | :glide
}

fn Phoneme.is_vowel(self) -> Bool { @family == :vowel }

// Each vowel makes one syllable. `stressed_at` is the position of the strongest.
pub type Sound { phonemes: List<Phoneme>, stressed_at: Size } where stressed_at < phonemes.size

pub type BadRespelling { respelling: Text }

// Reads a respelling such as "THIM-bul", whose stressed syllable is in capitals. A word of one
// syllable needs none.
pub fn parse(respelling: Str) -> Sound {
  syllables = respelling.split('-').list()
  var phonemes = List<Phoneme>(), stresses = List<Size>()
  for syllable in syllables {
    parts = parse_syllable(syllable.lower_ascii()) else fail BadRespelling { respelling }
    vowel_at = parts.find_where(part => part.is_vowel()) else fail BadRespelling { respelling }
    if parts.count(part => part.is_vowel()) > 1 { fail BadRespelling { respelling } }
    if syllables.size == 1 or syllable == syllable.upper_ascii() {
      stresses.push(phonemes.size + vowel_at)
    }

    phonemes.append(parts)
  }

  [stressed_at] = stresses else fail BadRespelling { respelling }
  if phonemes[stressed_at] == :comma { phonemes[stressed_at] = :strut }
  Sound { phonemes, stressed_at }
}

fn parse_syllable(syllable: Str) -> List<Phoneme>? {
  var phonemes = List<Phoneme>(), rest = syllable
  while not rest.is_empty() {
    candidates = Phoneme.all.filter(phoneme => rest.starts_with(phoneme.spelling))
    longest = try candidates.max_by(phoneme => phoneme.spelling.size)
    phonemes.push(longest)
    rest = rest.trim_prefix(longest.spelling)
  }

  phonemes
}

// `stress` counts the syllables that come before the strongest.
pub data Rhythm { syllables: Int, stress: Int }

pub fn Sound.rhythm(self) -> Rhythm {
  Rhythm {
    syllables: @phonemes.count(phoneme => phoneme.is_vowel()),
    stress: @phonemes[..@stressed_at].count(phoneme => phoneme.is_vowel()),
  }
}

// The ways in which one word can echo another, most telling first.
pub type Echo = rhyme | opening | ending | vowel

pub fn Sound.echoes(self, other: Sound, echo: Echo) -> Bool {
  match echo {
    :rhyme => @phonemes[@stressed_at..] == other.phonemes[other.stressed_at..]
    :opening => @phonemes[0] == other.phonemes[0]
    :ending => @ending() == other.ending()
    :vowel => @phonemes[@stressed_at] == other.phonemes[other.stressed_at]
  }
}

// Whether the other has none of its vowels, nor its rhythm, nor its first sound.
pub fn Sound.is_nothing_like(self, other: Sound) -> Bool {
  not @phonemes.any(phoneme => phoneme.is_vowel() and other.phonemes.has(phoneme))
    and @rhythm() != other.rhythm()
    and not @echoes(other, :opening)
}

// The last vowel and whatever follows it.
fn Sound.ending(self) -> [Phoneme] {
  last_vowel = @phonemes.find_last_where(phoneme => phoneme.is_vowel())
    else panic("every syllable has a vowel")
  @phonemes[last_vowel..]
}

// Returns 0 for words with nothing in common, up to 100 for words that sound the same. Half of it
// is for the sounds in order. The rest is for what people recall best of a word that they've lost.
pub fn overlap(a: Sound, b: Sound) -> Int {
  greatest_distance = whole_change * max(a.phonemes.size, b.phonemes.size)
  in_order = 50 * (greatest_distance - distance(a.phonemes, b.phonemes)) / greatest_distance
  in_rhythm = if a.rhythm() == b.rhythm() { 10 } else { 0 }
  in_order + in_rhythm + 10 * Echo.all.count(echo => a.echoes(b, echo))
}

// What it costs to add, drop or replace a sound. One of the same family is a little cheaper.
const whole_change = 4

fn replacement_cost(a: Phoneme, b: Phoneme) -> Int {
  if a == b { 0 } else if a.family == b.family { whole_change - 1 } else { whole_change }
}

fn distance(from: [Phoneme], to: [Phoneme]) -> Int {
  edits.distance(from, to, whole_change, replacement_cost)
}
