// The file that a game is kept in.
import io
import system { FsError }
import ./saved_game
import ./story { Passage }
import ./visit { Visit }

pub type SaveFile { path: Path }

pub type Problem =
  | not_a_game
  | already_begun
  | cannot_open(FsError)
  | cannot_create(FsError)
  | cannot_save(FsError)

pub data Error { path: Path, problem: Problem }

pub Error is Shown {
  fn text(self) -> LogLine {
    name = @path.display()
    system.unquoted_line(match @problem {
      :not_a_game => "{name}: it isn't a whole, undamaged saved game"
      :already_begun => "{name}: it already exists, so leave out --after to carry on from it"
      :cannot_open(reason) => "{io.error(@path, reason).unquoted()}, so it can't be opened"
      :cannot_create(reason) => "{io.error(@path, reason).unquoted()}, so it can't be created"
      :cannot_save(reason) => "{io.error(@path, reason).unquoted()}, so the game can't be saved"
    })
  }
}

pub fn SaveFile.error(self, problem: Problem) -> Error { Error { path: @path, problem } }

pub fn open(path: Path) -> SaveFile {
  is_something_else = (io.exists(path) and not begins_like_a_game(path)) catch e {
    fail Error { path, problem: :cannot_open(e.reason) }
  }

  if is_something_else { fail Error { path, problem: :not_a_game } }
  SaveFile { path }
}

// The name may be a mistake, so this doesn't wait on a pipe or read all of a huge file.
fn begins_like_a_game(path: Path) -> Bool {
  stat = io.stat(path) else fail io.error(path, :missing)
  if stat.kind == :folder { fail io.error(path, :is_folder) }
  stat.kind == :file
    and io.open(path).read_exact(0, saved_game.signature.size) == saved_game.signature.bytes
}

// Returns none if the file doesn't exist yet.
pub fn SaveFile.read(self, passages: [Passage]) -> Visit? {
  contents = io.read(@path) catch e {
    if e.reason == :missing { return none }
    fail @error(:cannot_open(e.reason))
  }

  saved_game.decode(passages, contents) else fail @error(:not_a_game)
}

pub fn SaveFile.create(self, visit: Visit) {
  io.save_new(@path, saved_game.encode(visit)) catch e { fail @error(:cannot_create(e.reason)) }
}

pub fn SaveFile.keep(self, visit: Visit) {
  io.save(@path, saved_game.encode(visit)) catch e { fail @error(:cannot_save(e.reason)) }
}
