import ./edits

const irregular_plurals = """
  abaci appendices arthritides automata brethren cacti calli celli children chrysalides corneae
  croci delphinia feet geese gladioli irides leaves maculae men mice narcissi octopi octopodes
  pendula retinae soprani teeth tempi torsi trousseaux vaporetti women
  """

const homophones = """
  air heir, chord cord, cymbal symbol, knight night, poor pour, sea see, son sun, wait weight,
  weak week
  """

const consonants = ascii_set("bcdfghjklmnpqrstvwxz")

// A rough count from the letters alone, to catch a respelling that's on the wrong line or has lost
// a piece.
pub fn vowel_groups(spelling: Str) -> Int {
  if spelling.bytes.all(letter => consonants.has(letter)) { return spelling.size }  // as in TV

  has_sounded_ending = ["ble", "gle", "tle", "tre"].any(ending => spelling.ends_with(ending))
  sounded = if has_sounded_ending { spelling } else { spelling.trim_suffix("e") }
  sounded.replace("ia", "iha").split_in(consonants).count(group => not group.is_empty())
}

pub fn found(typed: Str) -> Text? { (try find(typed)).spelling }

// Reading the lists

test "a heading gives its senses to the words below it" {
  [pin, bee] = parse("[tool sewing]\npin pin sharp\n\n[insect]\nbee bee\n") else panic("two words")
  expect pin.meaning == meaning.of(["tool", "sewing", "sharp"])
  expect bee.meaning == meaning.of(["insect"])
}

test "a word's spellings are all those on its line" {
  [word] = parse("mannequin/manikin/manequin MA-ni-kin figure") else panic("one word")
  expect word.spellings() == ["mannequin", "manikin", "manequin"]
}

test "a mistake in a word list is refused" {
  expect parse("[tool]\npin") fails BadEntry.incomplete("pin")
  expect index(parse("[tool]\npin pin\npeg/pin peg")) fails BadEntry.listed_twice("pin")
}

// Looking a word up

test "a word is found by any spelling, with or without an ending" {
  expect found("needle") == "needle"
  expect found("needles") == "needle"
  expect found("patches") == "patch"
  expect found("stitching") == "stitch"
  expect found("weaving") == "weave"
  expect found("darned") == "darn"
  expect found("pyjamas") == found("pajamas")
  expect found(each("", "s", "needl", "xyzzy")) is none
}

test "every spelling is in lower-case letters, and finds its own word" {
  for word in words {
    for spelling in word.spellings() {
      expect spelling.bytes.all(letter => letter is 'a'..='z')
      expect found(spelling) == word.spelling
      expect word.answers_to(spelling)
    }
  }
}

// One spoken word on each line

test "every word has about as many syllables as its spelling suggests" {
  doubtful =
    words.filter(word => (word.sound.rhythm().syllables - vowel_groups(word.spelling)).abs() > 1)
  expect doubtful.map(word => word.spelling) == []
}

// She goes by a line's one pronunciation, so a word that sounds different needs a line of its own.
test "a word's other spellings are the same spoken word, or its plural" {
  var strangers = List<Text>()
  for word in words {
    for other in word.other_spellings.filter(other => not irregular_plurals.words().has(other)) {
      changes =
        edits.distance(other.bytes, word.spelling.bytes, 1, (a, b) => if a == b { 0 } else { 1 })

      // JEWELRY only leaves out a vowel that isn't sounded.
      is_as_long = vowel_groups(other) == vowel_groups(word.spelling) or other == "jewelry"
      if not is_as_long or changes > word.spelling.size / 2 { strangers.push(other) }
    }
  }

  expect strangers.join(" ") == ""
}

// Any others would be one word, whose spellings belong on one line.
test "two lines have the same sound only if they're different words" {
  var same_sound = List<Text>()
  for word in words {
    for other in words.filter(
      other => word.spelling < other.spelling and other.sound == word.sound
    ) {
      same_sound.push("{word.spelling} {other.spelling}")
    }
  }

  expect same_sound.sorted().join(", ") == homophones.replace("\n", " ")
}
