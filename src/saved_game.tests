import codec
import ./playing { most_of_its_letters, say, visit_after }

// Never make this again. It has to go on opening, whatever words are added to her vocabulary.
const first_release = """
  546970206f662048657220546f6e6775650a7c60ad345c65579d3fc8c53fe84c7e02fe95a7dfab979e8bd88cdf968bde
  dfb097d3df86908adf9c939a899a8ddf8b97969198d1fda7a9a6908adf949a8f8bdf979a8ddf8b90df979a8ddf8b978d
  9a9e9bd1dfac979adf8b9e949a8cdf8b979adf8f96918cdf908a8bdf9099df979a8ddf92908a8b97d3df9e919bdf9390
  889a8d8cdf979a8ddf8990969c9ad1fea75ca6908adf9e8c94df9e9d908a8bdf8b979adf9c9e8bd1df83dfab979e8bd8
  8cdfa8908d8c8b9a9bd1dfb79ad88cdf91908bdf9296919ad3df979adf958a8c8bdf979e8cdf97968cdf8f908c8bdf8c
  9a918bdf979a8d9ad1dfb79adf88969393df90919386df8c939a9a8fdf9091df919e8986df9d938a9ad3df9e919bdf90
  919386df9699df968bd88cdf9b8a9adf908a8bdf8b979adf919a878bdf92908d91969198d1fcb29190d3df9d8a8bdf88
  9e968bd1fea7d0b097d3dfb6df88968c97df86908adf979e9b91d88bd1dfb19088df968bd88cdf9e9393dfb6df9c9e91
  df979a9e8dd1fe7a62e8dbdaebd9604ce93f9f9e9db78f9e8d9e949a9a8b3f6664fe9cbb8c969394b78f9e8d9e949a9a
  8bb89d9e93939090919c3fc0523f36373ef85cff5b19e2e0
  """

// Never make this again either. It was saved with --after cataract, after "jewellery", "jewelry"
// and "plum", when the first two were different words.
const two_spellings = """
  546970206f662048657220546f6e6775650a7c60ad345c6557913f66343f66343f66343f66343f66343f66343f66343f
  66343f66343f66343f66343f66343f66343f66347e02fe9db29190d3df9d8a8bdf889e968bd1fe7a62e8dbdaebd9604c
  e93f9f9fff9cb6959a889a93939a8d86b8959a889a938d86bb8f938a929d3ef85cff3ef85cfd893432e4
  """

// Nor this. It was saved after "xyzzy" and "cow", which each use up one of her set phrases.
const two_phrases = """
  546970206f662048657220546f6e6775650a7c60ad345c65579f7e02fe9ba7bcab979e8bd88cdf91908bdf9edf88908d
  9bdfb6df949a9a8fdf9691df8c8b909c94d3df9390899ad1dfab8d86df929adf88968b97df9edf8f939e96919a8ddf90
  919ad1feaa9190d3df91908b97969198d88cdf9c9092969198d1fe7a62e8dbdaebd9604ce93f9f9fff9ebc9c90889e3e
  f85cff7ca0c820
  """

fn open_hex(hex: Str) -> Visit {
  contents = codec.from_hex(hex.replace("\n", "")) else panic("it's hex")
  decode(story.passages, contents) else panic("it should open")
}

// Reading back

test "a game reads back, unless it's cut short, added to or changed" {
  played = visit_after("pin bobbin pincushion glove")
  contents = encode(played)
  expect decode(story.passages, contents) == played
  expect decode(story.passages, concat([contents, "\n"])) is none

  for at in 0..contents.size {
    expect decode(story.passages, contents[..at]) is none
    for bit in 0..8 {
      var changed = copy contents
      changed[at] ^= u8(1 << bit)
      expect decode(story.passages, changed) is none
    }
  }
}

// What the file mustn't show

test "even decoded, the file doesn't have the word, a recollection or a secret" {
  position = each(0..story.passages.size)
  lost = story.passages[position].lost
  var played = Visit(story.passages, position)
  for word in lost.ties + [lost.wrong_word.spelling] { _ = played.hear(word) }

  contents = encode(played)
  shown = concat([contents, inverted(contents)]).utf8_lossy()
  expect not shown.contains(lost.word.spelling)
  for recollection in lost.recollections { expect not shown.contains(recollection.text) }
  for passage in story.passages { expect not shown.contains(passage.secret) }
}

test "even decoded, the file doesn't hint at a held-back clue, or name an untold wrong word" {
  shown = inverted(encode(visit_after("pin bobbin pincushion glove"))).utf8_lossy()
  expect shown.contains("pincushion")
  expect not shown.contains(each("finger", "hand", "thimble", "cymbal"))
}

test "two guesses don't run together into the word" {
  played = visit_after("thimble barometer parachute apprentice mannequin flap linen")
  expect played.search.guesses.size == 2
  expect not encode(played).utf8_lossy().lower_ascii().contains("lapel")
}

// Games that earlier releases saved

test "a game that the first release saved still opens" {
  var opened = open_hex(first_release)
  expect opened.search.guesses.map(guess => guess.spelling) == ["silk", "parakeet", "balloon"]
  expect opened.search.stuck_words().map(word => word.spelling) == ["parakeet"]
  expect opened.search.clues.size == 3 and opened.search.chats_to_spare() == 0

  read_back = opened.hear("/story")
  expect read_back.has(:speech(story.passages[0].secret))
  expect read_back.has(:note("She kept this secret to herself."))
  expect opened.hear("/chat")[0] == :action("You ask if she's had any difficult customers.")
}

test "a game that has two spellings of one word opens, with that word once" {
  var opened = open_hex(two_spellings)
  expect opened.words_found == 14 and opened.search.clues.size == 2
  expect opened.hear("/notes")[1] == :note("""
    Warm in meaning, nearest first: JEWELLERY.
    Cold: PLUM.
    You can still earn this secret, with 1 chat to spare.
    """)
}

test "in a game that an earlier release saved, she goes on to her next phrases" {
  var opened = open_hex(two_phrases)
  expect ["thimbl", "xyzzy", "horse"].map(line => say(edit opened, line)) == [
    most_of_its_letters,
    "\"I can't place that one, so I couldn't say if it's near or far.\"",
    "\"HORSE... PIG... HOSE... no, I'm just wandering now.\"",
  ]
}
