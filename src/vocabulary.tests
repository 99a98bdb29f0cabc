import ./comparing
import ./edits
import ./story

fn found(typed: Str) -> Text? { (try find(typed)).spelling }

test "a word is found by any spelling, with or without an ending" {
  expect found("needle") == "needle"
  expect found("needles") == "needle"
  expect found("patches") == "patch"
  expect found("stitching") == "stitch"
  expect found("weaving") == "weave"
  expect found("darned") == "darn"
  expect found("pyjamas") == found("pajamas")
  expect found(each("", "s", "needl", "xyzzy")) is none
}

// Whether it's written as one syllable that ends in one vowel and one consonant, as TAP is.
fn is_short(word: Word) -> Bool {
  [before, vowel, last] = (" " + word.spelling).last_bytes(3).bytes else return false
  vowel_groups(word.spelling) == 1
    and not "aeiouy".has(before)
    and "aeiou".has(vowel)
    and not "aeiouwxy".has(last)
}

test "a short word doubles its last letter, and isn't taken for one with a silent E" {
  for word in words.filter(word => is_short(word)) {
    doubled = "{word.spelling}{word.spelling.last_bytes(1)}"
    for ending in ["ed", "ing"] {
      // BUSED and BUSING are correct too.
      expect (found("{word.spelling}{ending}") == word.spelling) == (word.spelling == "bus")
      expect word.answers_to("{doubled}{ending}")
    }
  }
}

test "a word takes ES after a hiss, but not after another consonant" {
  for word in words {
    is_hissed = ["s", "x", "z", "ch", "sh"].any(hiss => word.spelling.ends_with(hiss))
    if not "aeiouy".has(word.spelling[word.spelling.size - 1]) {
      expect (word.spelling, word.answers_to("{word.spelling}es")) == (word.spelling, is_hissed)
    }
  }
}

test "a word drops a silent E before ING, and changes a last Y before ES and ED" {
  for word in words {
    if word.spelling.strip_suffix("e") is some(stem) {
      expect (word.spelling, word.answers_to("{stem}ing"))
        == (word.spelling, not stem.ends_with("e"))
    }

    if word.spelling.strip_suffix("y") is some(stem) {
      expect word.answers_to("{stem}ies") and word.answers_to("{stem}ied")
    }
  }
}

// Each line has one of her words, and then correct forms of it. They were written by hand.
const correct_forms: Str = embed "correct_forms.txt"

test "each correct plural, ED or ING form is taken as the plain word" {
  var misheard = List<Text>()
  for line in correct_forms.lines() {
    forms = line.words().list()
    for form in forms.filter(form => found(form) != forms[0]) { misheard.push(form) }
  }

  expect misheard.join(" ") == ""
}

// After these, English often needs more than a plain S, ED or ING.
const awkward_endings = "f fe man ie ee c us is um ix eau ial uel uin oose ouse ooth oot"

test "the forms of every word that ends awkwardly have been written out" {
  checked = correct_forms.lines().map(line => line.cut(' ').0)
  unchecked = words.map(word => word.spelling).filter(spelling => {
    awkward_endings.words().any(ending => spelling.ends_with(ending)) and not checked.has(spelling)
  })

  expect unchecked.join(" ") == ""
}

test "a heading gives its senses to the words below it" {
  [pin, bee] = parse("[tool sewing]\npin pin sharp\n\n[insect]\nbee bee\n") else panic("two words")
  expect pin.meaning == meaning.of(["tool", "sewing", "sharp"])
  expect bee.meaning == meaning.of(["insect"])
}

test "a mistake in a word list is refused" {
  expect parse("[tool]\npin") fails BadEntry.incomplete("pin")
  expect index(parse("[tool]\npin pin\npeg/pin peg")) fails BadEntry.listed_twice("pin")
}

test "every spelling is in lower-case letters, and finds its own word" {
  for word in words {
    for spelling in [word.spelling] + word.other_spellings {
      expect spelling.bytes.all(letter => letter is 'a'..='z')
      expect found(spelling) == word.spelling
      expect word.answers_to(spelling)
    }
  }
}

// A rough count from the letters alone, to catch a respelling that's on the wrong line or has lost
// a piece.
fn vowel_groups(spelling: Str) -> Int {
  if spelling.bytes.all(letter => consonants.has(letter)) { return spelling.size }  // as in TV

  has_sounded_ending = ["ble", "gle", "tle", "tre"].any(ending => spelling.ends_with(ending))
  sounded = if has_sounded_ending { spelling } else { spelling.trim_suffix("e") }
  sounded.replace("ia", "iha").split_in(consonants).count(group => not group.is_empty())
}

const consonants = ascii_set("bcdfghjklmnpqrstvwxz")

test "every word has about as many syllables as its spelling suggests" {
  doubtful =
    words.filter(word => (word.sound.rhythm().syllables - vowel_groups(word.spelling)).abs() > 1)
  expect doubtful.map(word => word.spelling) == []
}

const irregular_plurals = """
  abaci appendices arthritides automata brethren cacti calli celli children chrysalides corneae
  croci delphinia feet geese gladioli irides leaves maculae men mice narcissi octopi octopodes
  pendula retinae soprani teeth tempi torsi trousseaux vaporetti women
  """

// She goes by a line's one pronunciation, so a word that sounds different needs a line of its own.
test "a word's other spellings are the same spoken word, or its plural" {
  var strangers = List<Text>()
  for word in words {
    for other in word.other_spellings.filter(other => not irregular_plurals.words().has(other)) {
      changes =
        edits.distance(other.bytes, word.spelling.bytes, 1, (a, b) => if a == b { 0 } else { 1 })

      // JEWELRY only leaves out a vowel that isn't sounded.
      is_as_long = vowel_groups(other) == vowel_groups(word.spelling) or other == "jewelry"
      if not is_as_long or changes > word.spelling.size / 2 { strangers.push(other) }
    }
  }

  expect strangers.join(" ") == ""
}

const homophones = """
  air heir, chord cord, cymbal symbol, knight night, poor pour, sea see, son sun, wait weight,
  weak week
  """

// Any others would be one word, whose spellings belong on one line.
test "two lines have the same sound only if they're different words" {
  var same_sound = List<Text>()
  for word in words {
    for other in words.filter(
      other => word.spelling < other.spelling and other.sound == word.sound
    ) {
      same_sound.push("{word.spelling} {other.spelling}")
    }
  }

  expect same_sound.sorted().join(", ") == homophones.replace("\n", " ")
}

// If the target is one that she loses, her own ranking has to agree.
fn is_nearer(channel: Channel, target: Str, nearer: Str, farther: Str) -> Bool {
  [word, near, far] = [target, nearer, farther].map(
    typed => copy (find(typed) else panic("listed"))
  ) else panic("three words")
  word.closeness(near, channel) > word.closeness(far, channel)
    and story.passages.filter(passage => passage.lost.word == word).all(passage => {
      comparing.ranked(passage.lost, [far, near], channel).first() == near
    })
}

test "closeness among sewing things and clothes agrees with common sense" {
  expect is_nearer(:meaning, "thimble", "needle", "glove")
  expect is_nearer(:meaning, "thimble", "glove", "trousers")
  expect is_nearer(:meaning, "lapel", "collar", "sleeve")
  expect is_nearer(:meaning, "lapel", "sleeve", "sock")
  expect is_nearer(:meaning, "mannequin", "dummy", "statue")
  expect is_nearer(:sound, "thimble", "spindle", "bobbin")
  expect is_nearer(:sound, "mannequin", "cardigan", "dummy")
}

test "closeness across the whole vocabulary agrees with common sense" {
  expect is_nearer(:meaning, "barometer", "thermometer", "clock")
  expect is_nearer(:meaning, "barometer", "clock", "sofa")
  expect is_nearer(:meaning, "parachute", "glider", "bus")
  expect is_nearer(:meaning, "parachute", "umbrella", "parakeet")
  expect is_nearer(:meaning, "apprentice", "trainee", "student")
  expect is_nearer(:meaning, "apprentice", "student", "uncle")
  expect is_nearer(:meaning, "apprentice", "student", "lawyer")
  expect is_nearer(:meaning, "kaleidoscope", "telescope", "yoyo")
  expect is_nearer(:meaning, "chrysanthemum", "marigold", "wreath")
  expect is_nearer(:meaning, "chandelier", "candelabra", "bulb")
  expect is_nearer(:meaning, "gondola", "canal", "scooter")
  expect is_nearer(:meaning, "ventriloquist", "puppeteer", "dancer")
  expect is_nearer(:meaning, "chandelier", "candelabra", "torch")
  expect is_nearer(:meaning, "metronome", "pendulum", "trumpet")
  expect is_nearer(:meaning, "confetti", "streamer", "cake")
  expect is_nearer(:meaning, "gondola", "punt", "submarine")
  expect is_nearer(:meaning, "gondola", "canoe", "bus")
  expect is_nearer(:meaning, "kaleidoscope", "telescope", "teddy")
  expect is_nearer(:meaning, "chrysanthemum", "dahlia", "daffodil")
  expect is_nearer(:meaning, "chrysanthemum", "daffodil", "oak")
  expect is_nearer(:meaning, "cataract", "glaucoma", "asthma")
  expect is_nearer(:meaning, "heirloom", "keepsake", "trophy")
  expect is_nearer(:sound, "barometer", "thermometer", "butter")
  expect is_nearer(:sound, "parachute", "parakeet", "umbrella")
  expect is_nearer(:sound, "confetti", "spaghetti", "coffin")
  expect is_nearer(:sound, "confetti", "spaghetti", "canary")
  expect is_nearer(:sound, "kaleidoscope", "microscope", "kettle")
  expect is_nearer(:sound, "heirloom", "airline", "helmet")
}

test "sound favours rhythm and vowels" {
  expect is_nearer(:sound, "gondola", "opera", "gorgonzola")
}

test "sound goes by the ear and not by the spelling" {
  expect is_nearer(:sound, "chandelier", "cavalier", "chapel")
  expect is_nearer(:sound, "heir", "air", "hear")
  expect is_nearer(:sound, "cymbal", "symbol", "cylinder")
}
