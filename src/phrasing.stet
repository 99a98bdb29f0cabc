// Keeps her from saying the same thing twice running.
import bytes { Bytes }

// How often each set of phrases has been drawn on. A set is known by its first phrase.
pub type Phrasing { uses: Map<Text, Size> }

pub Phrasing is Bytes

pub fn Phrasing.new() -> Phrasing { Phrasing { uses: Map() } }

// Takes the phrases in turn.
pub fn Phrasing.next(edit self, phrases: [Text]) -> Text {
  edit count = @uses.get_or_insert(phrases[0], 0)
  phrase = phrases[count % phrases.size]
  count += 1
  phrase
}

test "each set of phrases goes round by itself" {
  var phrasing = Phrasing()
  expect phrasing.next(["a", "b"]) == "a"
  expect phrasing.next(["x", "y"]) == "x"
  expect phrasing.next(["a", "b"]) == "b"
  expect phrasing.next(["a", "b"]) == "a"
}
