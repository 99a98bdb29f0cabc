// The file that a game is kept in.
import file_changes { Snapshot }
import file_details
import io
import system { FsError }
import ./saved_game
import ./story { Passage }
import ./visit { Visit }

pub type SaveFile {
  name: Path,  // as the player gave it
  path: Path,  // If the name is a link, this is where it led when it was opened.
  lock: io.Lock,
  last_seen: Snapshot,  // what this run last read or saved there, or that it was missing
}

pub type Problem =
  | not_a_game
  | already_begun
  | in_use
  | replaced  // by something other than this run
  | cannot_open(FsError)
  | cannot_create(FsError)
  | cannot_save(FsError)

pub data Error { path: Path, problem: Problem }

pub Error is Shown {
  fn text(self) -> LogLine {
    name = @path.display()
    system.unquoted_line(match @problem {
      :not_a_game => "{name}: it isn't a whole, undamaged saved game"
      :already_begun => "{name}: it already exists, so leave out --after to carry on from it"
      :in_use => "{name}: another running game is using it"
      :replaced => "{name}: something else has changed it, so the game can't be saved there"
      :cannot_open(reason) => "{io.error(@path, reason).unquoted()}, so it can't be opened"
      :cannot_create(reason) => "{io.error(@path, reason).unquoted()}, so it can't be created"
      :cannot_save(reason) => "{io.error(@path, reason).unquoted()}, so the game can't be saved"
    })
  }
}

pub fn SaveFile.error(self, problem: Problem) -> Error { Error { path: @name, problem } }

// Returns the file, and the game in it if it exists yet. Other games are kept out of it until it's
// dropped, or this run is killed.
pub fn open(name: Path, passages: [Passage]) -> (SaveFile, Visit?) {
  // The game comes from the file that was locked, and the first save expects the bytes that it had.
  claim if succeeds {
    any lock_beside(locked) returned _ { locked == result.0.path }
  }

  claim if succeeds and result is (file, some(_)) {
    any io.read(path, _) returned contents {
      path == file.path and file.last_seen.bytes == contents
    }
  }

  path = locate(name) catch io.Error(e) { fail unavailable(name, e.reason) }
  lock = lock_beside(path) catch e { fail unavailable(name, e.reason) }
  contents = read_if_present(path) catch e {
    fail Error { path: name, problem: :cannot_open(e.reason) }
  }

  file = SaveFile { name, path, lock, last_seen: Snapshot { bytes: contents } }
  saved = file.last_seen.bytes else return (file, none)
  found = saved_game.decode(passages, saved) else fail file.error(:not_a_game)
  (file, found)
}

fn unavailable(name: Path, reason: FsError) -> Error {
  Error { path: name, problem: if reason == :busy { :in_use } else { :cannot_open(reason) } }
}

// Returns where the game is, or will be. What isn't a game is refused here, before a lock is left
// beside it.
fn locate(name: Path) -> Path {
  if not io.exists(name) { return name }
  if not begins_like_a_game(name) { fail Error { path: name, problem: :not_a_game } }

  // A link is followed just this once, so that it leads to the same lock as the file does, and the
  // game stays with the file that it locked.
  if is_link(name) { system.any_path(io.real_path(name)) } else { name }
}

fn is_link(path: Path) -> Bool { file_details.metadata(path, follow: false)?.kind == :link }

// The name may be a mistake, so this doesn't wait on a pipe or read all of a huge file.
fn begins_like_a_game(path: Path) -> Bool {
  stat = io.stat(path) else fail io.error(path, :missing)
  if stat.kind == :folder { fail io.error(path, :is_folder) }
  stat.kind == :file
    and io.open(path).read_exact(0, saved_game.signature.size) == saved_game.signature.bytes
}

// Each save replaces the file, so the lock is on another beside it.
fn lock_beside(path: Path) -> io.Lock { io.lock("{path}.lock", wait: 0s) }

fn read_if_present(path: Path) -> List<u8>? {
  io.read(path) catch io.Error { reason: :missing, .. } { return none }
}

pub fn SaveFile.create(edit self, visit: Visit) {
  claim @path == old @path
  claim if succeeds { @last_seen.bytes == saved_game.encode(visit) }

  contents = saved_game.encode(visit)
  io.save_new(@path, contents) catch e { fail @error(:cannot_create(e.reason)) }
  @last_seen.bytes = contents
}

// The lock only keeps out other games, and only while it's there, so each save looks first.
pub fn SaveFile.keep(edit self, visit: Visit) {
  claim @path == old @path
  claim before Snapshot.replace_if_unchanged(expected, path, _, _) {
    expected == old @last_seen and path == old @path
  }

  claim if fails { @last_seen == old @last_seen }
  claim if succeeds {
    @last_seen.bytes == saved_game.encode(visit) and @has_been_written()
  }

  contents = saved_game.encode(visit)
  is_written = @write_over_last_seen(contents) catch e { fail @unsaved(e.reason) }

  // If the file was only deleted, its name is free again. If it was replaced, this fails.
  if not is_written {
    io.save_new(@path, contents) catch e { fail @unsaved(e.reason) }
  }

  @last_seen.bytes = contents
}

// Returns false, and writes nothing, if that's no longer what the file holds.
fn SaveFile.write_over_last_seen(self, contents: [u8]) -> Bool {
  @last_seen.replace_if_unchanged(@path, contents) catch io.Error { reason: :changed, .. } {
    return false
  }

  true
}

fn SaveFile.unsaved(self, reason: FsError) -> Error {
  @error(if reason == :exists { :replaced } else { :cannot_save(reason) })
}

spec fn SaveFile.has_been_written(self) -> Bool {
  (any io.save_new(path, saved, _) returned _ { path == @path and saved == @last_seen.bytes })
    or any Snapshot.replace_if_unchanged(_, path, saved, _) returned _ {
      path == @path and saved == @last_seen.bytes
    }
}
