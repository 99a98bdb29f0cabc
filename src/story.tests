import ./comparing
import ./hearing

// For each lost word, some with a particular tie to it, and some only of the same broad sort.
const ties_and_sorts: List<(Str, Str, Str)> = [
  ("thimble", "finger thumb sew needle silver", "tool hammer spanner saw spoon"),
  ("barometer", "weather storm pressure mercury wall", "ruler speedometer scales stopwatch"),
  ("parachute", "balloon silk jump umbrella pilot", "shell tank gun rocket helicopter"),
  ("apprentice", "learn trade master workshop trainee", "person uncle lawyer soldier baby"),
  ("mannequin", "window shop clothes display dummy", "gnome gargoyle snowman robot"),
  ("lapel", "crease collar jacket buttonhole poppy", "sock trousers hat skirt shoe"),
  ("ventriloquist", "dummy voice lip puppet stage", "juggler dancer acrobat lawyer"),
  ("chandelier", "ceiling crystal light candle ballroom", "sofa table wardrobe cabinet"),
  ("metronome", "beat tempo tick pendulum piano", "ruler thermometer speedometer abacus"),
  ("confetti", "wedding bride paper throw rice", "flag globe fountain crucifix"),
  ("kaleidoscope", "mirror pattern colour tube telescope", "yoyo teddy ball spanner"),
  ("gondola", "venice canal gondolier oar punt", "bus limousine submarine trawler"),
  ("chrysanthemum", "petal vase autumn japan dahlia", "oak cactus fern tulip daffodil"),
  ("cataract", "eye retina lens cloudy blurry", "cough measles flu arthritis illness"),
  ("heirloom", "family inherit ancestor will keepsake", "trophy prize fortune investment"),
]

// The words in each group are so alike that a tie to one is a tie to them all.
const much_the_same = """
  aeroplane airplane plane, air atmosphere, blind blindness, blur blurry, clothes clothing,
  cloud cloudy, colour colourful, comedian comic, dress frock gown, embroider embroidery, fall drop,
  father dad, fly flight, fog foggy mist misty haze hazy, gift present, grandmother granny grandma,
  helper lackey drudge dogsbody, italy italian, jewel jewellery, man gentleman,
  marriage marry, person people, protect protection protector, raincoat anorak,
  see look sight eyesight vision, sentiment sentimental, shop store, skydive skydiving,
  statue sculpture, tailor dressmaker seamstress, timer stopwatch, tube cylinder, weathervane vane,
  woman lady, wool tweed linen flannel corduroy denim
  """

// Reading a passage

test "a mistake in a passage is refused" {
  expect parse("offer: use") fails BadPassage.missing_field("title")
  expect parse("offer: use\ntitle: a\nlead-in: b\nword: xyzzy") fails BadPassage.unknown_word(
    "xyzzy"
  )
}

test "a passage needs ties, and only to words that she knows" {
  expect parse_ties(["tie for: sewing pins", "word: cow", "tie like: cup"]) == ["sew", "pin", "cup"]
  expect parse_ties([each("word: cow", "tie like cup")]) fails BadPassage.missing_field("tie")
  expect parse_ties(["tie like: cup xyzzy"]) fails BadPassage.unknown_word("xyzzy")
}

// The lost words and their clues

test "nothing that she tells before a word is found has the word in it" {
  var told = ""
  for passage in passages {
    told.add("{passage.title} {passage.lead_in} ")
    for recollection in passage.lost.recollections { told.add("{recollection.text} ") }
    for spelling in passage.lost.word.spellings() {
      expect not told.lower_ascii().contains(spelling)
    }

    expect passage.sequel.lower_ascii().contains(passage.lost.word.spelling)
    told.add("{passage.sequel} {passage.secret} ")
  }
}

test "no other word of hers is taken for a lost one, or has one inside it" {
  for passage in passages {
    lost = passage.lost.word
    for other in vocabulary.words {
      if other == lost { continue }
      expect not other.spelling.contains(lost.spelling)
      expect not other.spellings().any(typed => lost.answers_to(typed))
      expect not hearing.names(other.spelling, lost)
    }
  }
}

test "her wrong words really do sound like the right ones" {
  for passage in passages {
    expect comparing.is_confusable(passage.lost, passage.lost.wrong_word, :sound)
  }
}

test "each recollection can be reached by naming its sense" {
  for passage in passages {
    for recollection in passage.lost.recollections {
      expect known_word(recollection.sense).meaning.has(recollection.sense)
    }
  }
}

// Ties

test "for every lost word, a particular tie is warm, and nearer than the same broad sort" {
  for at, passage in passages {
    (spelling, ties, same_sort) = ties_and_sorts[at]
    expect spelling == passage.lost.word.spelling
    for tied in ties.words().map(typed => known_word(typed)) {
      expect comparing.is_warm(passage.lost, tied, :meaning)
      for other in same_sort.words().map(typed => known_word(typed)) {
        expect comparing.compare(passage.lost, tied, other, :meaning).verdict == :nearer
        expect comparing.ranked(passage.lost, [other, tied], :meaning)[0] == tied
      }
    }
  }
}

test "a passage that's tied to a word is tied to those that are much the same" {
  var missed = List<Text>()
  for passage in passages {
    for group in much_the_same.split(',') {
      alike = group.words().map(typed => known_word(typed))
      if not alike.any(word => passage.lost.is_tied_to(word)) { continue }
      for word in alike.filter(word => not passage.lost.is_tied_to(word)) {
        missed.push("{passage.lost.word.spelling}: {word.spelling}")
      }
    }
  }

  expect missed.join(", ") == ""
}
