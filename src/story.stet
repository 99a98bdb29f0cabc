// Her life story, which is told in story/.
//
// Each passage there is a run of fields, with a blank line before the next passage. A field is a
// line such as `word: thimble`, and goes on over any indented lines. A clue is `clue SENSE: text`.
//
// A tie is `tie KIND: words`, and lists words with a particular tie to the lost thing: what it's
// for, made of, found with (or in, or on), part of, or closely like. The kind is only for the
// reader. Leave out what's just another tool, illness or the like.
import ./clues { LostWord, Recollection }
import ./search { Offer }
import ./vocabulary { Word }

pub data Passage {
  title: Text,
  lead_in: Text,  // This breaks off where she loses the word.
  lost: LostWord,
  offer: Offer,
  sequel: Text,
  secret: Text,  // She only tells this if the word was found without much fuss.
}

const chapters: [(Str, Str)] = embed "story/"
pub const passages: List<Passage> = chapters.flat_map(((_, text)) => parse(text))

type BadPassage = missing_field(Text) | unknown_word(Text) | unknown_offer(Text)

fn parse(chapter: Str) -> List<Passage> {
  chapter.replace("\n  ", " ").split_text("\n\n").map(text => parse_passage(text.lines()))
}

fn parse_passage(lines: [Str]) -> Passage {
  offer = field(lines, "offer")
  Passage {
    title: field(lines, "title"),
    lead_in: field(lines, "lead-in"),
    lost: LostWord {
      word: known_word(field(lines, "word")),
      wrong_word: known_word(field(lines, "wrong word")),
      recollections: lines.filter_map(line => parse_recollection(line)),
      ties: parse_ties(lines),
    },
    offer: Offer.from_name(offer) else fail BadPassage.unknown_offer(offer),
    sequel: field(lines, "sequel"),
    secret: field(lines, "secret"),
  }
}

fn field(lines: [Str], name: Str) -> Text {
  for line in lines {
    if line.strip_prefix("{name}: ") is some(value) { return value }
  }

  fail BadPassage.missing_field(name)
}

fn parse_recollection(line: Str) -> Recollection? {
  (sense, text) = (try line.strip_prefix("clue ")).cut_text(": ")
  Recollection { sense, text: try text }
}

fn parse_ties(lines: [Str]) -> List<Text> {
  var ties = List<Text>()
  for line in lines.filter(line => line.starts_with("tie ")) {
    (_, some(listed)) = line.cut_text(": ") else fail BadPassage.missing_field("tie")
    for spelling in listed.words() { ties.push(known_word(spelling).spelling) }
  }

  if ties.is_empty() { fail BadPassage.missing_field("tie") }
  ties
}

fn known_word(spelling: Str) -> Word {
  vocabulary.find(spelling) else fail BadPassage.unknown_word(spelling)
}
