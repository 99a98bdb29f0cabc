// How what's said and done is laid out on the screen.
import unicode/wrapping

pub type Line = heading(Text) | speech(Text) | action(Text) | note(Text)

const width = 72.0

// Everything is indented, so that what the player types stands out at the margin.
pub fn lay_out(lines: [Line]) -> Text {
  var page = "\n"
  for line in lines {
    (paragraphs, hanging_indent) = match line {
      :heading(title) => ("~ {title} ~", "")
      :speech(words) => ("\"{words}\"", " ")
      :action(deed) => (copy deed, "")
      :note(remark) => ("[{remark}]", " ")
    }

    var indent = ""
    for paragraph in paragraphs.lines() {
      for row in wrapping.at_spaces(paragraph, width, word => F64(word.char_count())) {
        page.add("    {indent}{row}\n")
        indent = hanging_indent
      }
    }

    page.add("\n")
  }

  page
}

expect lay_out([:heading("Leeds"), :speech("Well."), :action("She sews."), :note("One.\nTwo.")])
  == "\n    ~ Leeds ~\n\n    \"Well.\"\n\n    She sews.\n\n    [One.\n     Two.]\n\n"

expect lay_out([:speech("word ".repeat(15) + "end")])
  == "\n    \"{"word ".repeat(13)}word\n     word end\"\n\n"
