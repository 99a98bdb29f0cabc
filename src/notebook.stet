// The player's notes on the word that's being sought.
import ./comparing
import ./script { Line }
import ./search { Search }
import ./vocabulary { Channel, Word }
import ./voice

pub fn pages(search: Search) -> List<Line> {
  var notes = List<Text>()
  for channel in Channel.all {
    ranked = comparing.ranked(search.lost, search.guesses, channel)
    if not ranked.is_empty() {
      notes.push("Warm in {channel.name}, nearest first: {listed(ranked)}.")
    }
  }

  cold = search.guesses.filter(guess => {
    Channel.all.all(channel => not comparing.is_warm(search.lost, guess, channel))
  })

  if not cold.is_empty() { notes.push("Cold: {listed(cold)}.") }
  for distraction in search.distractions { notes.push(voice.stuck_note(distraction)) }
  notes.push(standing(search.chats_to_spare()))
  [:speech(search.clues.map(clue => voice.clue(clue)).join("\n")), :note(notes.join("\n"))]
}

fn listed(words: [Word]) -> Text { words.map(word => voice.quoted(word)).join(", ") }

fn standing(chats_to_spare: Int) -> Text {
  if chats_to_spare < 0 {
    return "She's lost her thread, and won't think to tell this secret."
  }

  "You can still earn this secret, with {chats_to_spare.with_noun("chat", "chats")} to spare."
}
