import ./comparing
import ./hearing
import ./sound { Echo, Rhythm }

// Counted by ear, and not from the word lists: the syllables, and how many precede the strongest.
const rhythms: List<(Str, Int, Int)> = [
  ("thimble", 2, 0),
  ("barometer", 4, 1),
  ("parachute", 3, 0),
  ("apprentice", 3, 1),
  ("mannequin", 3, 0),
  ("lapel", 2, 1),
  ("ventriloquist", 4, 1),
  ("chandelier", 3, 2),
  ("metronome", 3, 0),
  ("confetti", 3, 1),
  ("kaleidoscope", 4, 1),
  ("gondola", 3, 0),
  ("chrysanthemum", 4, 1),
  ("cataract", 3, 0),
  ("heirloom", 2, 0),
]

test "the lost words have the rhythms that a dictionary gives" {
  expect passages.map(passage => (passage.lost.word.spelling[..], passage.lost.word.sound.rhythm()))
    == rhythms.map(((spelling, syllables, stress)) => (spelling, Rhythm { syllables, stress }))
}

test "nothing that she tells before a word is found has the word in it" {
  var told = ""
  for passage in passages {
    told.add("{passage.title} {passage.lead_in} ")
    for recollection in passage.lost.recollections { told.add("{recollection.text} ") }
    for spelling in [passage.lost.word.spelling] + passage.lost.word.other_spellings {
      expect not told.lower_ascii().contains(spelling)
    }

    expect passage.sequel.lower_ascii().contains(passage.lost.word.spelling)
    told.add("{passage.sequel} {passage.secret} ")
  }
}

test "no other word of hers is taken for a lost one, or has one inside it" {
  for passage in passages {
    lost = passage.lost.word
    for other in vocabulary.words {
      if other == lost { continue }
      expect not other.spelling.contains(lost.spelling)
      expect not ([other.spelling] + other.other_spellings).any(typed => lost.answers_to(typed))
      expect not hearing.names(other.spelling, lost)
    }
  }
}

test "her wrong words really do sound like the right ones" {
  for passage in passages {
    expect comparing.is_confusable(passage.lost, passage.lost.wrong_word, :sound)
  }
}

test "each recollection can be reached by naming its sense" {
  for passage in passages {
    for recollection in passage.lost.recollections {
      expect known_word(recollection.sense).meaning.has(recollection.sense)
    }
  }
}

// For each lost word, some with a particular tie to it, and some only of the same broad sort.
const ties_and_sorts: List<(Str, Str, Str)> = [
  ("thimble", "finger thumb sew needle silver", "tool hammer spanner saw spoon"),
  ("barometer", "weather storm pressure mercury wall", "ruler speedometer scales stopwatch"),
  ("parachute", "balloon silk jump umbrella pilot", "shell tank gun rocket helicopter"),
  ("apprentice", "learn trade master workshop trainee", "person uncle lawyer soldier baby"),
  ("mannequin", "window shop clothes display dummy", "gnome gargoyle snowman robot"),
  ("lapel", "crease collar jacket buttonhole poppy", "sock trousers hat skirt shoe"),
  ("ventriloquist", "dummy voice lip puppet stage", "juggler dancer acrobat lawyer"),
  ("chandelier", "ceiling crystal light candle ballroom", "sofa table wardrobe cabinet"),
  ("metronome", "beat tempo tick pendulum piano", "ruler thermometer speedometer abacus"),
  ("confetti", "wedding bride paper throw rice", "flag globe fountain crucifix"),
  ("kaleidoscope", "mirror pattern colour tube telescope", "yoyo teddy ball spanner"),
  ("gondola", "venice canal gondolier oar punt", "bus limousine submarine trawler"),
  ("chrysanthemum", "petal vase autumn japan dahlia", "oak cactus fern tulip daffodil"),
  ("cataract", "eye retina lens cloudy blurry", "cough measles flu arthritis illness"),
  ("heirloom", "family inherit ancestor will keepsake", "trophy prize fortune investment"),
]

test "for every lost word, a particular tie is warm, and nearer than the same broad sort" {
  for at, passage in passages {
    (spelling, ties, same_sort) = ties_and_sorts[at]
    expect spelling == passage.lost.word.spelling
    for tied in ties.words().map(typed => known_word(typed)) {
      expect comparing.is_warm(passage.lost, tied, :meaning)
      for other in same_sort.words().map(typed => known_word(typed)) {
        expect comparing.compare(passage.lost, tied, other, :meaning).verdict == :nearer
        expect comparing.ranked(passage.lost, [other, tied], :meaning)[0] == tied
      }
    }
  }
}

// The words in each group are so alike that a tie to one is a tie to them all.
const much_the_same = """
  aeroplane airplane plane, air atmosphere, blind blindness, blur blurry, clothes clothing,
  cloud cloudy, colour colourful, comedian comic, dress frock gown, embroider embroidery, fall drop,
  father dad, fly flight, fog foggy mist misty haze hazy, gift present, grandmother granny grandma,
  helper lackey drudge dogsbody, italy italian, jewel jewellery, man gentleman,
  marriage marry, person people, protect protection protector, raincoat anorak,
  see look sight eyesight vision, sentiment sentimental, shop store, skydive skydiving,
  statue sculpture, tailor dressmaker seamstress, timer stopwatch, tube cylinder, weathervane vane,
  woman lady, wool tweed linen flannel corduroy denim
  """

test "a passage that's tied to a word is tied to those that are much the same" {
  var missed = List<Text>()
  for passage in passages {
    for group in much_the_same.split(',') {
      alike = group.words().map(typed => known_word(typed))
      if not alike.any(word => passage.lost.is_tied_to(word)) { continue }
      for word in alike.filter(word => not passage.lost.is_tied_to(word)) {
        missed.push("{passage.lost.word.spelling}: {word.spelling}")
      }
    }
  }

  expect missed.join(", ") == ""
}

test "a mistake in a passage is refused" {
  expect parse("offer: use") fails BadPassage.missing_field("title")
  expect parse("offer: use\ntitle: a\nlead-in: b\nword: xyzzy") fails BadPassage.unknown_word(
    "xyzzy"
  )
}

test "a passage needs ties, and only to words that she knows" {
  expect parse_ties(["tie for: sewing pins", "word: cow", "tie like: cup"]) == ["sew", "pin", "cup"]
  expect parse_ties([each("word: cow", "tie like cup")]) fails BadPassage.missing_field("tie")
  expect parse_ties(["tie like: cup xyzzy"]) fails BadPassage.unknown_word("xyzzy")
}

fn echoing(lost: Word, echo: Echo) -> List<Word> {
  vocabulary.words.filter(other => other != lost and lost.sound.echoes(other.sound, echo))
}

// Checked by ear. The other lost words have no rhymes among hers.
const rhymes: Map<Text, Text> = Map.of_pairs([
  ("thimble", "cymbal nimble symbol"),
  (
    "barometer",
    "anemometer chronometer hygrometer kilometre manometer odometer pedometer speedometer thermometer",
  ),
  ("lapel", "bell carousel gazelle hotel repel sell shell tell"),
  (
    "chandelier",
    "beer career cavalier clear deer ear engineer fear gondolier hear puppeteer revers souvenir sphere year",
  ),
  ("confetti", "spaghetti"),
])

test "whatever she swears is a rhyme is one" {
  for passage in passages {
    sworn = echoing(passage.lost.word, :rhyme).map(word => word.spelling).sorted().join(" ")
    expect sworn == (rhymes.get(passage.lost.word.spelling) else "")
  }
}

// The ways in which English spells each lost word's first sound.
table openings(spelling: Str) -> Str {
  "thimble"    => "th"
  "apprentice" => "a original"
  "chandelier" => "sh ch sugar"
  "heirloom"   => "air aer heir"
  "confetti" or "kaleidoscope" or "chrysanthemum" or "cataract" => "c k q"
  else         => spelling.first_bytes(1)
}

test "a word that she says starts the same way is spelled as if it does" {
  for passage in passages {
    starts = openings(passage.lost.word.spelling).words().list()
    odd = echoing(passage.lost.word, :opening)
      .filter(word => not starts.any(start => word.spelling.starts_with(start)))
    expect odd.map(word => word.spelling) == []
  }
}

// These could pass for such a spelling, but the ear knows better.
const false_openings = """
  actor angel apple apron art autumn ceiling cellar cello cemetery chair cherry chimney church
  cinema circle city cylinder cymbal generation gentleman geranium giant gnome gyroscope knee knife
  knight knit knot know knuckle photograph
  """

test "she isn't taken in by a word that's only spelled as if it starts the same way" {
  for passage in passages {
    lost = passage.lost.word
    taken_in =
      false_openings.words().filter(other => lost.sound.echoes(known_word(other).sound, :opening))
    expect taken_in == []
  }
}

// Each paragraph in by_ear/ has a heading, and then all of her words that share that sound. They
// were checked by ear, so say a word aloud before you add it.
const endings_by_ear: Str = embed "by_ear/endings.txt"
const vowels_by_ear: Str = embed "by_ear/vowels.txt"

fn expect_as_heard(echo: Echo, by_ear: Str) {
  groups =
    by_ear.split_text("\n\n").map(group => group.lines()[1..].flat_map(row => row.words().list()))
  for passage in passages {
    lost = passage.lost.word
    [heard] = groups.filter(group => group.has(lost.spelling)) else panic("one group for a word")
    sworn = ([lost] + echoing(lost, echo)).map(word => word.spelling)
    expect (lost.spelling, sworn.filter(word => not heard.has(word))) == (lost.spelling, [])
    expect (lost.spelling, heard.filter(word => not sworn.has(word))) == (lost.spelling, [])
  }
}

test "a word that she's sure has the same strongest vowel does" {
  expect_as_heard(:vowel, vowels_by_ear)
}

test "a word that she's certain ends on the same sound does" {
  expect_as_heard(:ending, endings_by_ear)
}

// The ways in which English spells each lost word's last vowel, and what follows it.
table closings(spelling: Str) -> Str {
  "thimble"       => "le al el il ol ul"
  "barometer"     => "er or ar ur ir re"
  "parachute"     => "oot ute uit"
  "apprentice"    => "ice is iss ise ess ace uce"
  "mannequin"     => "in en ine"
  "lapel"         => "el ell elle"
  "ventriloquist" => "ist est yst"
  "chandelier"    => "eer ear ier ere ir revers"
  "metronome"     => "ome omb"
  "confetti"      => "y i ee ea e tv"
  "kaleidoscope"  => "ope oap"
  "gondola"       => "a"
  "chrysanthemum" => "um om em umn sm thm"
  "cataract"      => "act"
  "heirloom"      => "oom ume"
  else            => spelling
}

test "a word that she says ends the same way is spelled as if it does" {
  for passage in passages {
    ends = closings(passage.lost.word.spelling).words().list()
    odd = echoing(passage.lost.word, :ending)
      .filter(word => not ends.any(end => word.spelling.ends_with(end)))
    expect odd.map(word => word.spelling) == []
  }
}
