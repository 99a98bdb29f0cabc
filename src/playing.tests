// Helpers for the tests that play a visit.
import ./clues { LostWord }
import ./comparing
import ./samples { picked, picked_word, with_slips }
import ./script
import ./story
import ./visit { Visit }
import ./vocabulary { Channel, Word }

pub const reminder = "[Type a word, or /chat, /notes, /story, /help or /quit.]"
pub const one_at_a_time = "\"One word at a time, love, or I'll drop the lot.\""
pub const most_of_its_letters = "\"Oh! That's got most of its letters. Try it another way.\""
pub const not_in_stock = "\"That's not a word I keep in stock, love. Try me with a plainer one.\""

pub fn question(choice: Str) -> Text { "\"Did you mean {choice}, love?\"" }

// Puts a page on one row, so that a test needn't know where its rows break.
pub fn unwrapped(page: Str) -> Text { page.words().list().join(" ") }

pub fn say(edit visit: Visit, line: Str) -> Text { unwrapped(script.lay_out(visit.hear(line))) }

pub fn seeking(sought: Str) -> Visit {
  position = story.passages.find_where(passage => passage.lost.word.spelling == sought)
    else panic("a word that she loses")
  Visit(story.passages, position)
}

// Returns a new visit that has heard a line for each of the typed words.
pub fn visit_after(typed: Str) -> Visit {
  var visit = Visit(story.passages)
  for line in typed.words() { _ = visit.hear(line) }
  visit
}

// Returns her reply to each of the typed words, in a fresh search for `sought`.
pub fn replies(sought: Str, typed: Str) -> List<Text> {
  var visit = seeking(sought)
  typed.words().map(line => say(edit visit, line))
}

pub type Position = Int where 0 <= it < 15

pub type Move =
  | guess(u16)
  | near_guess(u8, Channel)
  | tied_guess(u8)
  | slip(u16, u16)
  | line(Text)
  | chat
  | notes
  | story(u8?)
  | the_word

pub fn line_for(visit: Visit, move: Move) -> Text {
  lost = visit.search.lost
  match move {
    :guess(pick) => picked_word(pick).spelling
    :near_guess(pick, channel) => picked(confusable_with(lost, channel), pick).spelling
    :tied_guess(pick) => picked(lost.ties, pick)
    :slip(pick, mistake) => with_slips(picked_word(pick).spelling, [mistake])
    :line(text) => text
    :chat => "/chat"
    :notes => "/notes"
    :story(none) => "/story"
    :story(some(number)) => "/story {number % 17}"
    :the_word => lost.word.spelling
  }
}

pub fn confusable_with(lost: LostWord, channel: Channel) -> List<Word> {
  vocabulary.words.filter(word => comparing.is_confusable(lost, word, channel))
}
