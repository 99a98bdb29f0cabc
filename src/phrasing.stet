// Keeps her from saying the same thing twice running.
import bytes { Bytes }

// How often each set of phrases has been drawn on. A set is known by its first phrase.
//
// Careful: that phrase is saved in games. If it's reworded, or another is put before it, an old
// game still opens, but starts that set again, so her replies aren't what they would have been.
pub type Phrasing { uses: Map<Text, Size> }

pub Phrasing is Bytes

pub fn Phrasing.new() -> Phrasing { Phrasing { uses: Map() } }

// Takes the phrases in turn.
pub fn Phrasing.next(edit self, phrases: [Text]) -> Text {
  edit count = @uses.get_or_insert(phrases[0], 0)
  phrase = phrases[count % phrases.size]
  count += 1
  phrase
}
