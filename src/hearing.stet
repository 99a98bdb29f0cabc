// Makes sense of a line that the player typed.
import unicode
import ./edits
import ./slips
import ./storybook { Request }
import ./vocabulary { Word }

pub type Command = chat | notes | help | quit

pub type Heard =
  | the_word
  | guess(Word)
  | misspelt_lost_word
  | misspelt_other_word(offers: List<Word>)  // She asks if one of these was meant.
  | unknown_word
  | several_words
  | command(Command)
  | story(Request)
  | unknown_command
  | nothing

// A line such as "hint" is heard like any other, but it needs the reminder of the commands too.
pub data Interpretation { heard: Heard, needs_reminder: Bool }

// Whether the line has the word anywhere in it, even split up, as in "is it a para-chute?".
pub fn names(line: Str, target: Word) -> Bool {
  claim if line == target.spelling { result }

  if target.answers_to(line) { return true }

  (typed, forms) = (words_in(line), target.forms())
  for start in 0..typed.size {
    var joined = ""
    for piece in typed[start..] {
      joined.add(piece)
      if forms.has(joined) { return true }
      if not forms.any(form => form.starts_with(joined)) { break }
    }
  }

  false
}

pub fn interpret(line: Str, target: Word) -> Interpretation {
  claim (result.heard is :the_word) == names(line, target)
  claim if result.heard is :guess(guess) { guess.spelling != target.spelling }

  // A command is its own name after a slash. Without one, there's only "?" and "quit".
  claim if result.heard is :command(command) {
    if line.trim().starts_with("/") {
      words_in(line).join(" ") == command.name
    } else {
      (command == :help and line.trim() == "?")
        or (command == :quit and words_in(line).join(" ") == "quit")
    }
  }

  claim if result.heard is :story(_) { line.trim().starts_with("/") }

  // She never asks if the lost word was meant, and never questions a word that she knows.
  claim if result.heard is :misspelt_other_word(offers) {
    not offers.is_empty() and every word in offers { word.spelling != target.spelling }
  }

  spec spoken = without_padding(words_in(line))
  claim if result.heard is :misspelt_other_word(_) {
    spoken.size == 1 and vocabulary.find(spoken.join("")) is none and not resembles_a_command(line)
  }

  // She offers the likeliest of all her words, and does so whenever there are any.
  spec likeliest = slips.likeliest(spoken.join(""), vocabulary.words, target)
  claim if result.heard is :misspelt_other_word(offers) { offers == likeliest }
  claim if result.heard is :unknown_word { likeliest.is_empty() or resembles_a_command(line) }

  // A slip of the lost word, whole or in pieces, is never turned away or sent to another word.
  claim if result.heard is :misspelt_other_word(_) | :unknown_word | :several_words {
    not slips.could_be(spoken.join(""), target) and every word in spoken {
      vocabulary.find(word) is not none or not slips.could_be(word, target)
    }
  }

  claim if result.heard is :misspelt_lost_word { vocabulary.find(spoken.join("")) is none }

  heard = make_out(line, target)
  needs_reminder = resembles_a_command(line)

  // Whoever types "hint" wants help, and didn't mean HIT. So the reminder replaces any offer.
  if needs_reminder and heard is :misspelt_other_word(_) {
    return Interpretation { heard: :unknown_word, needs_reminder }
  }

  Interpretation { heard, needs_reminder }
}

// She listens for the word first, so that nothing else on the line can hide it.
fn make_out(line: Str, target: Word) -> Heard {
  if names(line, target) { return :the_word }

  typed = words_in(line)
  if command_in(line.trim(), typed.join(" ")) is some(command) { return :command(command) }
  if line.trim().strip_prefix("/") is some(command) {
    return if story_request(command) is some(request) { :story(request) } else { :unknown_command }
  }

  spoken = without_padding(typed)
  if spoken.is_empty() { return :nothing }

  joined = spoken.join("")
  if vocabulary.find(joined) is some(word) {
    if word.spelling == target.spelling { panic("a word answers to whatever finds it") }
    return :guess(word)
  }

  unknown = spoken.filter(word => vocabulary.find(word) is none)
  if has_most_letters(joined, target) or unknown.any(word => has_most_letters(word, target)) {
    return :misspelt_lost_word
  }

  if spoken.size > 1 { return :several_words }

  offers = slips.likeliest(joined, vocabulary.words, target)
  if offers.is_empty() { :unknown_word } else { :misspelt_other_word(offers) }
}

fn command_in(line: Str, words: Str) -> Command? {
  if line.starts_with("/") { return Command.from_name(words) }
  if line == "?" { return :help }
  if words == "quit" { :quit } else { none }
}

// `command` is what follows the slash.
fn story_request(command: Str) -> Request? {
  lowered = command.trim().lower_ascii()
  rest = try lowered.strip_prefix("story")
  next = rest.get(0) else return :whole
  if next.is_letter() { return none }
  if rest.trim().parse_digits(10) is some(number) { :only(number) } else { :unclear }
}

// Whether the player may have meant a command by a line that she hears like any other.
pub fn resembles_a_command(line: Str) -> Bool {
  if line.trim().starts_with("/") { return false }
  words_in(line).join(" ") is "help" | "chat" | "hint" | "change the subject" | "change subject"
    | "exit" | "goodbye"
}

// Returns the runs of letters, in lower case and without their accents.
fn words_in(line: Str) -> List<Text> {
  var plain = ""
  for letter in unicode.nfkd(line).lower_ascii().chars {
    is_accent = letter is '\u{300}'..='\u{36f}'
    if letter is 'a'..='z' { plain.push_char(letter) } else if not is_accent { plain.push(' ') }
  }

  plain.words().map(word => "{word}")
}

const padding = "a an the is it was s her his your you do mean how what about maybe perhaps"

// Leaves "needle" of "was it a needle, perhaps". Padding between two words keeps them apart.
fn without_padding(words: [Text]) -> [Text] {
  first = words.find_where(word => not is_padding(word)) else return []
  last = words.find_last_where(word => not is_padding(word)) else panic("there's a first")
  words[first..=last]
}

fn is_padding(word: Str) -> Bool { padding.words().has(word) }

// Whether it's a try at spelling the lost word. That includes any slip that she'd allow in another
// word, or "laple" would be sent to LADLE. But the lost words are long and hard to spell, so two
// looser rules go further.
fn has_most_letters(typed: Str, target: Word) -> Bool {
  slips.could_be(typed, target)
    or starts_with_two_thirds(typed, target.spelling)
    or is_three_quarters_right(typed, target.spelling)
}

// This is for a try that breaks off or runs on, as "ventriloq" and "thimblerigger" do.
fn starts_with_two_thirds(typed: Str, spelling: Str) -> Bool {
  3 * typed.common_prefix(spelling).size >= 2 * spelling.size
}

// This is for a long word that's spelt by ear, as "vintriloqwest" is. Slips stop at two, but this
// allowance grows with the word. It counts wrong letters, so a swap that's one slip is two here.
fn is_three_quarters_right(typed: Str, spelling: Str) -> Bool {
  allowed = spelling.size / 4
  (typed.size - spelling.size).abs() <= allowed
    and edits.distance(typed.bytes, spelling.bytes, 1, (a, b) => if a == b { 0 } else { 1 })
      <= allowed
}
