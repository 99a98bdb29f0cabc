// Plays the game on standard input and output, a line at a time.
import cli
import file_changes
import io
import ./save_file { SaveFile }
import ./script { Line }
import ./story
import ./visit { CannotResume, Visit }

// Help a tailor find the words that she keeps just missing. As you play, /story reads back her
// story so far, and /help lists the other commands.
data Options {
  after: Text?,     // carry on from the last word that you found
  save: cli.File?,  // keep the game in FILE, and carry on from it if it exists
}

Options is cli.Cli { after as "--after WORD", save as "--save FILE" }

// A file is only ever locked, or saved whole. A save takes a free name, or else looks at what it's
// about to replace.
claim never uses files except [
  files.read,
  io.lock,
  io.save_new,
  file_changes.Snapshot.replace_if_unchanged,
]

fn begin(after: Text?) -> Visit {
  if after is some(last_word) {
    visit.resume(story.passages, last_word)
  } else {
    Visit(story.passages)
  }
}

fn play(take visit: Visit, opening: [Line], take file: SaveFile?) {
  io.write_stdout(script.lay_out(opening))
  var input = io.stdin()
  while not visit.is_over() { answer(edit visit, input.read_line(), edit file) }
}

// There's no line at the end of the input.
fn answer(edit visit: Visit, line: [u8]?, edit file: SaveFile?) {
  // No reply is printed until the game that it leads to has been saved.
  claim before io.write_stdout(_) { old file is none or SaveFile.keep returned _ }
  claim (file is none) == (old file is none)
  claim if succeeds and old file is not none {
    any SaveFile.keep(_, kept) returned _ { identical(kept, visit) }
  }

  reply = if line is some(typed) { visit.hear(typed.utf8_lossy()) } else { visit.leave() }
  if edit file is some(save) { save.keep(visit) }
  io.write_stdout(script.lay_out(reply))
}

fn play_unsaved(after: Text?) {
  start = begin(after)
  play(start, start.opening(), none)
}

fn play_saved(named: cli.File, after: Text?) {
  var (file, found) = save_file.open(named.path(), story.passages)
  match found {
    some(saved) => {
      if after is not none { fail file.error(:already_begun) }
      start = saved.kept_in(named.text())
      play(start, start.opening_on_return(), file)
    }
    none => {
      start = begin(after).kept_in(named.text())
      file.create(start)
      play(start, start.opening(), file)
    }
  }
}

fn main() -> u8 {
  options = cli.read<Options>("tongue") catch e { return cli.report(e) }
  match options.save {
    some(named) => play_saved(named, options.after)
    none => play_unsaved(options.after)
  } catch e {
    return match e {
      CannotResume(reason) => cli.report(cli.invalid("tongue", reason.message))
      save_file.Error(failure) => io.report(1, "tongue: {failure}")
      io.Error(failure) => io.report(1, "tongue: {failure}")
    }
  }

  0
}
