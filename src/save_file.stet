// The file that a game is kept in.
import file_changes { Snapshot }
import file_details
import io
import system { FsError }
import ./saved_game
import ./story { Passage }
import ./visit { Visit }

pub type SaveFile {
  name: Path,  // as the player gave it
  path: Path,  // If the name is a link, this is where it led when it was opened.
  lock: io.Lock,
  last_seen: Snapshot,  // what this run last read or saved there
}

pub type Problem =
  | not_a_game
  | already_begun
  | in_use
  | changed
  | cannot_open(FsError)
  | cannot_create(FsError)
  | cannot_save(FsError)

pub data Error { path: Path, problem: Problem }

pub Error is Shown {
  fn text(self) -> LogLine {
    name = @path.display()
    system.unquoted_line(match @problem {
      :not_a_game => "{name}: it isn't a whole, undamaged saved game"
      :already_begun => "{name}: it already exists, so leave out --after to carry on from it"
      :in_use => "{name}: another running game is using it"
      :changed => "{name}: something else has changed it, so the game can't be saved there"
      :cannot_open(reason) => "{io.error(@path, reason).unquoted()}, so it can't be opened"
      :cannot_create(reason) => "{io.error(@path, reason).unquoted()}, so it can't be created"
      :cannot_save(reason) => "{io.error(@path, reason).unquoted()}, so the game can't be saved"
    })
  }
}

pub fn SaveFile.error(self, problem: Problem) -> Error { Error { path: @name, problem } }

// Keeps other games out of the file until the result is dropped, or this one is killed.
pub fn open(name: Path) -> SaveFile {
  lock_beside(name) catch io.Error(e) {
    problem: Problem = if e.reason == :busy { :in_use } else { :cannot_open(e.reason) }
    fail Error { path: name, problem }
  }
}

// Each save replaces the file, so the lock is on another beside it. A link is followed once, so
// that it leads to the same lock as the file does, and the game stays with the file that it locked.
fn lock_beside(name: Path) -> SaveFile {
  var path = copy name
  if io.exists(name) {
    if not begins_like_a_game(name) { fail Error { path: name, problem: :not_a_game } }
    if is_link(name) { path = system.any_path(io.real_path(name)) }
  }

  lock = io.lock("{path}.lock", wait: 0s)
  SaveFile { name, path, lock, last_seen: Snapshot { bytes: none } }
}

fn is_link(path: Path) -> Bool { file_details.metadata(path, follow: false)?.kind == :link }

// The name may be a mistake, so this doesn't wait on a pipe or read all of a huge file.
fn begins_like_a_game(path: Path) -> Bool {
  stat = io.stat(path) else fail io.error(path, :missing)
  if stat.kind == :folder { fail io.error(path, :is_folder) }
  stat.kind == :file
    and io.open(path).read_exact(0, saved_game.signature.size) == saved_game.signature.bytes
}

// Returns none if the file doesn't exist yet.
pub fn SaveFile.read(edit self, passages: [Passage]) -> Visit? {
  claim @path == old @path
  claim if succeeds and result is not none {
    any io.read(path, _) returned contents { path == @path and @last_seen.bytes == contents }
  }

  contents = io.read(@path) catch e {
    if e.reason == :missing { return none }
    fail @error(:cannot_open(e.reason))
  }

  found = saved_game.decode(passages, contents) else fail @error(:not_a_game)
  @last_seen.bytes = contents
  found
}

pub fn SaveFile.create(edit self, visit: Visit) {
  claim @path == old @path
  claim if succeeds { @last_seen.bytes == saved_game.encode(visit) }

  contents = saved_game.encode(visit)
  io.save_new(@path, contents) catch e { fail @error(:cannot_create(e.reason)) }
  @last_seen.bytes = contents
}

// The lock only keeps out other games, and only while it's there, so each save looks first.
pub fn SaveFile.keep(edit self, visit: Visit) {
  claim @path == old @path
  claim before Snapshot.replace_if_unchanged(expected, path, _, _) {
    expected == old @last_seen and path == old @path
  }

  claim if fails { @last_seen == old @last_seen }
  claim if succeeds {
    @last_seen.bytes == saved_game.encode(visit) and @has_been_written()
  }

  contents = saved_game.encode(visit)
  {
    @last_seen.replace_if_unchanged(@path, contents) catch io.Error { reason: :changed, .. } {
      io.save_new(@path, contents)  // This only succeeds if the file was deleted.
    }
  } catch e {
    fail @error(if e.reason == :exists { :changed } else { :cannot_save(e.reason) })
  }

  @last_seen.bytes = contents
}

spec fn SaveFile.has_been_written(self) -> Bool {
  (any io.save_new(path, saved, _) returned _ { path == @path and saved == @last_seen.bytes })
    or any Snapshot.replace_if_unchanged(_, path, saved, _) returned _ {
      path == @path and saved == @last_seen.bytes
    }
}
