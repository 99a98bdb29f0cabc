// Plays the game on standard input and output, a line at a time.
import cli
import io
import ./script
import ./story
import ./visit { Visit }

// Help a tailor find the words that she keeps just missing.
data Options {
  after: Text?,  // carry on from the last word that you found
}

Options is cli.Cli { after as "--after WORD" }

fn play(take visit: Visit) {
  io.write_stdout(script.lay_out(visit.opening()))
  var input = io.stdin()
  while not visit.is_over() {
    reply = match input.read_line() {
      some(line) => visit.hear(line.utf8_lossy())
      none => visit.leave()
    }

    io.write_stdout(script.lay_out(reply))
  }
}

fn main() -> u8 {
  options = cli.read<Options>("tongue") catch e { return cli.report(e) }
  start = match options.after {
    none => Visit(story.passages)
    some(last_word) => visit.resume(story.passages, last_word) catch e {
      return cli.report(cli.invalid("tongue", e.message))
    }
  }

  play(start) catch e { return io.report(1, "tongue: {e}") }
  0
}
