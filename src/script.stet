// How what's said and done is laid out on the screen.
import unicode/wrapping

pub type Line = heading(Text) | speech(Text) | action(Text) | note(Text)

const width = 72.0

// This stands for a space that has to stay as it is. No file's name can have one in it.
const hard_space = "\u{0}"

// Keeps a file's name on one row, with all of its spaces.
pub fn unbroken(name: Str) -> Text { name.replace(" ", hard_space) }

// Everything is indented, so that what the player types stands out at the margin.
pub fn lay_out(lines: [Line]) -> Text {
  var page = "\n"
  for line in lines {
    (paragraphs, hanging_indent) = match line {
      :heading(title) => ("~ {title} ~", "")
      :speech(words) => ("\"{words}\"", " ")
      :action(deed) => (copy deed, "")
      :note(remark) => ("[{remark}]", " ")
    }

    var indent = ""
    for paragraph in paragraphs.lines() {
      for row in wrapping.at_spaces(paragraph, width, word => F64(word.char_count())) {
        page.add("    {indent}{row}\n")
        indent = hanging_indent
      }
    }

    page.add("\n")
  }

  page.replace(hard_space, " ")
}

expect lay_out([:heading("Leeds"), :speech("Well."), :action("She sews."), :note("One.\nTwo.")])
  == "\n    ~ Leeds ~\n\n    \"Well.\"\n\n    She sews.\n\n    [One.\n     Two.]\n\n"

expect lay_out([:speech("word ".repeat(15) + "end")])
  == "\n    \"{"word ".repeat(13)}word\n     word end\"\n\n"

expect lay_out([:note("word ".repeat(13) + unbroken("my  own game"))])
  == "\n    [{"word ".repeat(12)}word\n     my  own game]\n\n"
