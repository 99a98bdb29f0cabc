import ./playing { visit_after }

// Games that are already saved have these, so don't change one here to match a new wording.
const saved_first_phrases: List<Text> = [
  "no, but wait.",
  "no, nothing's coming.",
  "It's not that, but it's so nearly that I can't see round it.",
  "Oh, I wish you hadn't. Now it's all I can hear.",
  "That's not a word I keep in stock, love. Try me with a plainer one.",
  "That's it! Oh, you clever thing.",
  "You kept her to her thread. She takes the pins out of her mouth, and lowers her voice.",
  "You ask about the cat. | That's Worsted. He's not mine, he just has his post sent here. He will only sleep on navy blue, and only if it's due out the next morning.",
]

test "each set of phrases goes round by itself" {
  var phrasing = Phrasing()
  expect phrasing.next(["a", "b"]) == "a"
  expect phrasing.next(["x", "y"]) == "x"
  expect phrasing.next(["a", "b"]) == "b"
  expect phrasing.next(["a", "b"]) == "a"
}

test "each set still begins with the phrase that saved games know it by" {
  played = visit_after("cow pin bobbin pincushion nimble tumble humble mumble xyzzy /chat thimble")
  expect played.saved().phrasing.uses.keys().sorted() == saved_first_phrases.sorted()
}
