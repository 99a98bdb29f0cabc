import ./samples { picked, picked_word, thimble, word }
import ./story

fn stirred_by(guess: Str, tried: [Str] = [], channels: [Channel] = Channel.all) -> List<Text> {
  drift = from(word(guess), thimble(), tried.map(spelling => word(spelling)), channels)
  drift.stirred.map(stirred => stirred.spelling)
}

test "a guess stirs one word by its meaning and one by its sound" {
  expect stirred_by("cow") == ["pig", "plough"]
  expect stirred_by("cow", channels: [:sound]) == ["plough"]
  expect stirred_by("cow", channels: []) == []
}

test "she names neither the lost word nor one that's been tried" {
  expect neighbours(word("nimble"), :sound).has(word("thimble"))
  expect stirred_by("nimble", channels: [:sound]) == ["symbol"]
  expect stirred_by("nimble", ["symbol"], [:sound]) == ["cymbal"]
}

test "a stirred word that's near the lost one is a lead" {
  lead = from(word("beetle"), thimble(), [], Channel.all).lead else panic("a lead")
  expect (lead.guess.spelling, lead.channel) == ("bubble", :sound)
  expect from(word("cow"), thimble(), [], Channel.all).lead is none
}

test "her mind only passes over a word with a particular tie for a sound-alike" (pick: u16) {
  guess = picked_word(pick)
  for passage in story.passages {
    lost = passage.lost
    for channel in Channel.all {
      if neighbours(guess, channel).any(word => lost.is_tied_to(word)) {
        [named] = from(guess, lost, [], [channel]).stirred else panic("one word for a channel")
        expect lost.is_tied_to(named) or comparing.is_confusable(lost, named, :sound)
      }
    }
  }
}

test "of two stirred words, she follows up the one with a particular tie" (pick: u16) {
  for passage in story.passages {
    lost = passage.lost
    tied = word(picked(lost.ties, pick))
    other = picked_word(pick)
    if lost.is_tied_to(other) { continue }
    expect find_lead(word("cow"), lost, [other, tied])?.guess == tied
    expect find_lead(word("cow"), lost, [tied, other])?.guess == tied
  }
}
