// The words that she knows, which are listed in words/.
//
// A line there is a word's spellings, its respelling and its senses, as in `colour/color KU-lur
// look`. A line in brackets gives senses to all of the words below it, up to the next such line.
// A line has only one sound, so a synonym needs a line of its own.
//
// Where a new form of a word belongs:
//
//   Form                                   Example           Place
//   a variant spelling                     color             after a slash
//   a misspelling that finds a lost word   thimbel           after a slash
//   an irregular plural                    geese, irides     after a slash
//   an ending that follows a pattern       knives, airmen    a rule in `endings.added_to`
//   an ending that's oddly spelt           paid, monies      `endings.exceptions`
//
// She takes any of these as the word, but the place changes what she offers. What's after a slash
// is a spelling. It takes endings, and slips are counted from it, so "geeze" is offered GOOSE. They
// aren't counted from an ending, so "knivez" is offered nothing. That's why "leaves", "men" and
// "women" have to stay listed, though rules make them too.
import ./endings
import ./meaning { Meaning }
import ./sound { Sound }

pub data Word {
  spelling: Text,               // the one that she says
  other_spellings: List<Text>,  // variants, misspellings and irregular plurals, all treated alike
  sound: Sound,
  meaning: Meaning,
}

// The two ways in which one word can be near another.
pub type Channel = meaning | sound

// How much any two words have in common, from 0 to 100 in either channel. It knows nothing of the
// story. She ranks guesses by `comparing.nearness`, which builds on it.
pub fn Word.overlap(self, other: Word, channel: Channel) -> Int {
  match channel {
    :meaning => meaning.overlap(@meaning, other.meaning)
    :sound => sound.overlap(@sound, other.sound)
  }
}

// All that are listed on its line, starting with the one that she says.
pub fn Word.spellings(self) -> List<Text> { [@spelling] + @other_spellings }

// Each way to type the word: any of its spellings, with or without an ending.
pub fn Word.forms(self) -> List<Text> {
  claim result.has(@spelling)

  spellings = @spellings()
  spellings + spellings.flat_map(spelling => endings.added_to(spelling))
}

pub fn Word.answers_to(self, typed: Str) -> Bool {
  claim if typed == @spelling { result }

  @forms().has(typed)
}

const word_lists: [(Str, Str)] = embed "words/"
pub const words: List<Word> = word_lists.flat_map(((_, text)) => parse(text))
const positions: Map<Text, Int> = index(words)

pub fn find(typed: Str) -> read Word? { words[try positions.get(typed)] }

type BadEntry = incomplete(Text) | listed_twice(Text)

fn parse(text: Str) -> List<Word> {
  var parsed = List<Word>(), heading = List<Str>()
  for line in text.lines() {
    if line.is_blank() { continue }
    if line.starts_with("[") {
      heading = line.trim_start_chars("[").trim_end_chars("]").words().list()
      continue
    }

    fields = line.words().list()
    [spelled, respelling, ..] = fields else fail BadEntry.incomplete(line)
    spellings = spelled.split('/').list()
    parsed.push(Word {
      spelling: spellings[0],
      other_spellings: spellings[1..].map(other => "{other}"),
      sound: sound.parse(respelling),
      meaning: meaning.of(copy heading + fields[2..]),
    })
  }

  parsed
}

fn index(listed: [Word]) -> Map<Text, Int> {
  var by_form = Map<Text, Int>()
  for position, word in listed {
    for spelling in word.spellings() {
      if by_form.has(spelling) { fail BadEntry.listed_twice(spelling) }
      by_form[spelling] = position
    }
  }

  // These come second, so that GLASSES is itself, and not GLASS with an ending.
  for position, word in listed {
    for form in word.forms() {
      if not by_form.has(form) { by_form[form] = position }
    }
  }

  by_form
}
