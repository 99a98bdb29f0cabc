// The file that a game is kept in.
import io
import system { FsError }
import ./saved_game
import ./story { Passage }
import ./visit { Visit }

pub type SaveFile { path: Path, lock: io.Lock }

pub type Problem =
  | not_a_game
  | already_begun
  | in_use
  | cannot_open(FsError)
  | cannot_create(FsError)
  | cannot_save(FsError)

pub data Error { path: Path, problem: Problem }

pub Error is Shown {
  fn text(self) -> LogLine {
    name = @path.display()
    system.unquoted_line(match @problem {
      :not_a_game => "{name}: it isn't a whole, undamaged saved game"
      :already_begun => "{name}: it already exists, so leave out --after to carry on from it"
      :in_use => "{name}: another running game is using it"
      :cannot_open(reason) => "{io.error(@path, reason).unquoted()}, so it can't be opened"
      :cannot_create(reason) => "{io.error(@path, reason).unquoted()}, so it can't be created"
      :cannot_save(reason) => "{io.error(@path, reason).unquoted()}, so the game can't be saved"
    })
  }
}

pub fn SaveFile.error(self, problem: Problem) -> Error { Error { path: @path, problem } }

// Keeps other games out of the file until the result is dropped, or this one is killed.
pub fn open(path: Path) -> SaveFile {
  lock = io.lock(lock_path(path), wait: 0s) catch io.Error(e) {
    fail Error { path, problem: if e.reason == :busy { :in_use } else { :cannot_open(e.reason) } }
  }

  SaveFile { path, lock }
}

// Each save replaces the file, so the lock is on another beside it. That goes by the file's real
// name, so that a link to it leads to the same lock.
fn lock_path(path: Path) -> Path {
  if not io.exists(path) { return "{path}.lock" }
  if not begins_like_a_game(path) { fail Error { path, problem: :not_a_game } }
  system.any_path("{io.real_path(path)}.lock")
}

// The name may be a mistake, so this doesn't wait on a pipe or read all of a huge file.
fn begins_like_a_game(path: Path) -> Bool {
  stat = io.stat(path) else fail io.error(path, :missing)
  if stat.kind == :folder { fail io.error(path, :is_folder) }
  stat.kind == :file
    and io.open(path).read_exact(0, saved_game.signature.size) == saved_game.signature.bytes
}

// Returns none if the file doesn't exist yet.
pub fn SaveFile.read(self, passages: [Passage]) -> Visit? {
  contents = io.read(@path) catch e {
    if e.reason == :missing { return none }
    fail @error(:cannot_open(e.reason))
  }

  saved_game.decode(passages, contents) else fail @error(:not_a_game)
}

pub fn SaveFile.create(self, visit: Visit) {
  io.save_new(@path, saved_game.encode(visit)) catch e { fail @error(:cannot_create(e.reason)) }
}

pub fn SaveFile.keep(self, visit: Visit) {
  claim if succeeds {
    any io.save(path, contents, is_durable) returned _ {
      path == @path and contents == saved_game.encode(visit) and is_durable
    }
  }

  io.save(@path, saved_game.encode(visit)) catch e { fail @error(:cannot_save(e.reason)) }
}
