// Puts her clues and reactions into words. Nothing here is given the lost word.
//
// Saved games know each set of phrases by its first, so leave that as it is (see phrasing.stet).
import ./clues { Clue }
import ./comparing { Comparison }
import ./drifting { Drift }
import ./phrasing { Phrasing }
import ./script { Line }
import ./search { Distraction, Reaction }
import ./sound { Rhythm }
import ./vocabulary { Word }

pub fn quoted(word: Word) -> Text { word.spelling.upper_ascii() }

pub fn clue(told: Clue) -> Text {
  match told {
    :recollection(recollection) => recollection.text
    :rhythm(rhythm) => "It's {rhythm.syllables} syllables, I'm sure of that: {tapped_out(rhythm)}."
    :echo(:rhyme, word) => "It rhymes with {quoted(word)}, I'd swear to it."
    :echo(:opening, word) => "It starts with the same sound as {quoted(word)}, I'm certain."
    :echo(:ending, word) => "It ends on the same sound as {quoted(word)}, I'm certain."
    :echo(:vowel, word) => "Its strongest vowel is the same as in {quoted(word)}, I'm sure."
    :wrong_word(word) =>
      "I keep wanting to say {quoted(word)}. It isn't that, but it sounds like it."
    :letter_count(count) => "I can see it written down: {count} letters."
    :first_letters(letters) => "It begins {spelled_out(letters)}, I know it does."
  }
}

fn tapped_out(rhythm: Rhythm) -> Text {
  List.filled_by(rhythm.syllables, at => if at == rhythm.stress { "DUM" } else { "da" }).join("-")
}

fn spelled_out(letters: Str) -> Text {
  letters.upper_ascii().char_list().map(letter => "{letter}").join("-")
}

fn comparison(made: Comparison) -> Text {
  (guess, rival, channel) = (quoted(made.guess), quoted(made.rival), made.channel.name)
  match made.verdict {
    :nearer => "{guess} is nearer in {channel} than {rival}."
    :level => "In {channel}, there's little to choose between {guess} and {rival}."
    :farther => "{guess} isn't as near in {channel} as {rival}."
  }
}

pub fn reaction(
  guess: Word,
  reacted: Reaction,
  stuck: [Distraction],
  edit phrasing: Phrasing,
) -> List<Line> {
  said = quoted(guess)
  response = match reacted.effect {
    :released(released) => "{said}... {phrasing.next(jogged)} {clue(released)}"
    :lodged(distraction) => "{said}. {said}, {said}. {phrasing.next(lodged(distraction))}"
    :held_back(_, by) =>
      "{said}... oh, there's something behind that, but I can't get past {quoted(by.word)}."
    :crowded_out(by) =>
      "{said}... it's thereabouts, but it only brings me back to {quoted(by.word)}."
    :drifted(drift) => drifted(guess, drift, stuck, edit phrasing)
    :repeated => "We've had {said}, love."
  }

  var lines: List<Line> = [:speech(response)]
  if not reacted.comparisons.is_empty() {
    lines.push(:speech(reacted.comparisons.map(made => comparison(made)).join(" ")))
  }

  if reacted.effect is :lodged(distraction) { lines.push(:note(stuck_note(distraction))) }
  lines
}

const jogged: List<Text> = [
  "no, but wait.",
  "no. Oh, but that's shaken something loose.",
  "not that. Hold on, though.",
  "no, but you've reminded me.",
  "ooh. No. But here's a thing.",
  "no. But now you say that.",
  "no, but it's tugged something.",
]

fn lodged(distraction: Distraction) -> List<Text> {
  match distraction.channel {
    :meaning => [
      "It's not that, but it's so nearly that I can't see round it.",
      "No. Oh, now that's gone and sat in the other one's chair.",
      "That's next door to it, and now I keep knocking at the wrong house.",
    ]
    :sound => [
      "Oh, I wish you hadn't. Now it's all I can hear.",
      "No, and now that's going round and round like a jingle.",
    ]
  }
}

pub fn stuck_note(distraction: Distraction) -> Text {
  "{quoted(distraction.word)} is stuck. Guesses bring no clues to the {distraction.channel.name} until you /chat."
}

fn drifted(guess: Word, drift: Drift, stuck: [Distraction], edit phrasing: Phrasing) -> Text {
  trail = ([guess] + drift.stirred).map(word => quoted(word)).join("... ")
  var remarks = List<Text>()
  if drift.lead is some(lead) {
    remarks.push("now, there's a thought. {comparison(lead)}")
  } else if not stuck.is_empty() {
    remarks.push("and round we come to {stuck.map(each => quoted(each.word)).join(" and ")} again.")
  }

  if drift.is_from_a_tie {
    remarks.push("You're warm with {quoted(guess)}, I'm sure of that.")
  }

  if remarks.is_empty() { remarks.push(phrasing.next(fruitless)) }
  "{trail}... {remarks.join(" ")}"
}

const fruitless: List<Text> = [
  "no, nothing's coming.",
  "no, I'm just wandering now.",
  "no, that drawer's empty.",
  "no, that thread's come away in my hand.",
]

pub fn recognition(word: Word, edit phrasing: Phrasing) -> Text {
  delight = phrasing.next([
    "That's it! Oh, you clever thing.",
    "There it is! It was there the whole time.",
    "Thank you. That's like getting a stone out of a shoe.",
    "Of course it is. What else would it be?",
  ])
  "{quoted(word)}! {delight}"
}

pub const most_of_its_letters = "Oh! That's got most of its letters. Try it another way."
pub const one_at_a_time = "One word at a time, love, or I'll drop the lot."

pub fn did_you_mean(words: [Word]) -> Text {
  require not words.is_empty()

  named = words.map(word => quoted(word))
  (others, last) = (named[..named.size - 1], named[named.size - 1])
  choice = if others.is_empty() { copy last } else { "{others.join(", ")} or {last}" }
  "Did you mean {choice}, love?"
}

// She can't tell how near such a word is, so none of these says that it's far.
pub fn unknown_word(edit phrasing: Phrasing) -> Text {
  phrasing.next([
    "That's not a word I keep in stock, love. Try me with a plainer one.",
    "I can't place that one, so I couldn't say if it's near or far.",
    "No, I don't have that word by me. What else have you got?",
  ])
}

pub fn after_chat(had_stuck: [Word], returned: [Clue]) -> Text {
  cleared = had_stuck.map(word => quoted(word)).join(" and ")
  opener = if had_stuck.is_empty() {
    "Now, where was I?"
  } else {
    "There, that's shifted {cleared}."
  }

  if returned.is_empty() {
    return "{opener} No, you've had all I've got. It's only the one letter."
  }

  "{opener} Oh! {returned.map(told => clue(told)).join(" ")}"
}
