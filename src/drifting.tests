import ./samples { thimble, word }

fn stirred_by(guess: Str, tried: [Str] = [], channels: [Channel] = Channel.all) -> List<Text> {
  drift = from(word(guess), thimble(), tried.map(spelling => word(spelling)), channels)
  drift.stirred.map(stirred => stirred.spelling)
}

test "a guess stirs one word by its meaning and one by its sound" {
  expect stirred_by("cow") == ["pig", "plough"]
  expect stirred_by("cow", channels: [:sound]) == ["plough"]
  expect stirred_by("cow", channels: []) == []
}

test "she names neither the lost word nor one that's been tried" {
  expect neighbours(word("nimble"), :sound).has(word("thimble"))
  expect stirred_by("nimble", channels: [:sound]) == ["symbol"]
  expect stirred_by("nimble", ["symbol"], [:sound]) == ["cymbal"]
}

test "a stirred word that's near the lost one is a lead" {
  lead = from(word("beetle"), thimble(), [], Channel.all).lead else panic("a lead")
  expect (lead.guess.spelling, lead.channel) == ("bubble", :sound)
  expect from(word("cow"), thimble(), [], Channel.all).lead is none
}
