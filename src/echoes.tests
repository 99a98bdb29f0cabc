// Checks what she's sure of in each lost word's sound, against lists that are written by hand.
import ./samples
import ./sound { Echo, Rhythm }
import ./story { passages }
import ./vocabulary { Word }

// Counted by ear, and not from the word lists: the syllables, and how many precede the strongest.
const rhythms: List<(Str, Int, Int)> = [
  ("thimble", 2, 0),
  ("barometer", 4, 1),
  ("parachute", 3, 0),
  ("apprentice", 3, 1),
  ("mannequin", 3, 0),
  ("lapel", 2, 1),
  ("ventriloquist", 4, 1),
  ("chandelier", 3, 2),
  ("metronome", 3, 0),
  ("confetti", 3, 1),
  ("kaleidoscope", 4, 1),
  ("gondola", 3, 0),
  ("chrysanthemum", 4, 1),
  ("cataract", 3, 0),
  ("heirloom", 2, 0),
]

// Checked by ear. The other lost words have no rhymes among hers.
const rhymes: Map<Text, Text> = Map.of_pairs([
  ("thimble", "cymbal nimble symbol"),
  (
    "barometer",
    "anemometer chronometer hygrometer kilometre manometer odometer pedometer speedometer thermometer",
  ),
  ("lapel", "bell carousel gazelle hotel repel sell shell tell"),
  (
    "chandelier",
    "beer career cavalier clear deer ear engineer fear gondolier hear puppeteer revers souvenir sphere year",
  ),
  ("confetti", "spaghetti"),
])

// Each paragraph in by_ear/ has a heading, and then all of her words that share that sound. They
// were checked by ear, so say a word aloud before you add it.
const endings_by_ear: Str = embed "by_ear/endings.txt"
const vowels_by_ear: Str = embed "by_ear/vowels.txt"

// The ways in which English spells each lost word's first sound.
table openings(spelling: Str) -> Str {
  "thimble"    => "th"
  "apprentice" => "a original"
  "chandelier" => "sh ch sugar"
  "heirloom"   => "air aer heir"
  "confetti" or "kaleidoscope" or "chrysanthemum" or "cataract" => "c k q"
  else         => spelling.first_bytes(1)
}

// These could pass for such a spelling, but the ear knows better.
const false_openings = """
  actor angel apple apron art autumn ceiling cellar cello cemetery chair cherry chimney church
  cinema circle city cylinder cymbal generation gentleman geranium giant gnome gyroscope knee knife
  knight knit knot know knuckle photograph
  """

// The ways in which English spells each lost word's last vowel, and what follows it.
table closings(spelling: Str) -> Str {
  "thimble"       => "le al el il ol ul"
  "barometer"     => "er or ar ur ir re"
  "parachute"     => "oot ute uit"
  "apprentice"    => "ice is iss ise ess ace uce"
  "mannequin"     => "in en ine"
  "lapel"         => "el ell elle"
  "ventriloquist" => "ist est yst"
  "chandelier"    => "eer ear ier ere ir revers"
  "metronome"     => "ome omb"
  "confetti"      => "y i ee ea e tv"
  "kaleidoscope"  => "ope oap"
  "gondola"       => "a"
  "chrysanthemum" => "um om em umn sm thm"
  "cataract"      => "act"
  "heirloom"      => "oom ume"
  else            => spelling
}

fn echoing(lost: Word, echo: Echo) -> List<Word> {
  vocabulary.words.filter(other => other != lost and lost.sound.echoes(other.sound, echo))
}

fn expect_as_heard(echo: Echo, by_ear: Str) {
  groups =
    by_ear.split_text("\n\n").map(group => group.lines()[1..].flat_map(row => row.words().list()))
  for passage in passages {
    lost = passage.lost.word
    [heard] = groups.filter(group => group.has(lost.spelling)) else panic("one group for a word")
    sworn = ([lost] + echoing(lost, echo)).map(word => word.spelling)
    expect (lost.spelling, sworn.filter(word => not heard.has(word))) == (lost.spelling, [])
    expect (lost.spelling, heard.filter(word => not sworn.has(word))) == (lost.spelling, [])
  }
}

test "the lost words have the rhythms that a dictionary gives" {
  expect passages.map(passage => (passage.lost.word.spelling[..], passage.lost.word.sound.rhythm()))
    == rhythms.map(((spelling, syllables, stress)) => (spelling, Rhythm { syllables, stress }))
}

test "whatever she swears is a rhyme is one" {
  for passage in passages {
    sworn = echoing(passage.lost.word, :rhyme).map(word => word.spelling).sorted().join(" ")
    expect sworn == (rhymes.get(passage.lost.word.spelling) else "")
  }
}

test "a word that she's sure has the same strongest vowel does" {
  expect_as_heard(:vowel, vowels_by_ear)
}

test "a word that she says starts the same way is spelled as if it does" {
  for passage in passages {
    starts = openings(passage.lost.word.spelling).words().list()
    odd = echoing(passage.lost.word, :opening)
      .filter(word => not starts.any(start => word.spelling.starts_with(start)))
    expect odd.map(word => word.spelling) == []
  }
}

test "she isn't taken in by a word that's only spelled as if it starts the same way" {
  for passage in passages {
    lost = passage.lost.word
    taken_in =
      false_openings.words().filter(other => lost.sound.echoes(samples.word(other).sound, :opening))
    expect taken_in == []
  }
}

test "a word that she's certain ends on the same sound does" {
  expect_as_heard(:ending, endings_by_ear)
}

test "a word that she says ends the same way is spelled as if it does" {
  for passage in passages {
    ends = closings(passage.lost.word.spelling).words().list()
    odd = echoing(passage.lost.word, :ending)
      .filter(word => not ends.any(end => word.spelling.ends_with(end)))
    expect odd.map(word => word.spelling) == []
  }
}
