// These tests run the real main on a simulated machine.
import sim
import tasks
import server/scenarios {
  HostProcess, main_host, read_file_bytes, remove_file, run_command, set_disk_fault, start_command,
  write_file,
}
import ./main { comes_to_say, evening, goodbye, with_game }

const replaced = "tongue: game: something else has changed it, so the game can't be saved there\n"

// Starts a game on that file, and leaves it waiting for its first line.
fn waiting_game(file: Str) -> HostProcess {
  game = start_command("--save {file}")
  expect comes_to_say(game, "It was to stop you getting hurt.")
  game
}

fn place_in(file: Str) -> Text {
  (_, some(heading)) = evening("", "--save {file}").cut_text("(word ") else panic("a heading")
  heading.cut(' ').0
}

fn expect_refusal(file: Str, why: Str, options: Str = "") {
  before = read_file_bytes(file)
  refused = run_command("--save {file} {options}", input: "pin\n")
  expect (refused.exit_code, refused.stdout) == (1, "")
  expect refused.stderr.starts_with("tongue: {file}: ") and refused.stderr.contains(why)
  expect refused.stderr.lines().size == 1
  expect read_file_bytes(file) == before
}

// What else can happen to the file between two of my lines.
type Meddling =
  | delete
  | delete_the_lock
  | write(List<u8>)
  | cut_short(u8)
  | add(u8)
  | change(u8)
  | put_back(u8)  // one of the games that she has saved, which may be the latest

fn meddle(meddling: Meddling, saves: [List<u8>]) {
  var latest = copy saves[saves.size - 1]
  match meddling {
    :delete => remove_file("game")
    :delete_the_lock => remove_file("game.lock")
    :write(contents) => write_file("game", contents)
    :cut_short(at) => write_file("game", latest[..Int(at) % latest.size])
    :add(byte) => write_file("game", concat([latest, [byte]]))
    :change(at) => {
      latest[Int(at) % latest.size] ^= 1
      write_file("game", latest)
    }
    :put_back(pick) => write_file("game", saves[Int(pick) % saves.size])
  }
}

// Opening and locking

test "a file that can't be used is refused, and left as it was" with scenarios {
  with_game(() => {
    _ = evening("pin bobbin pincushion glove")
    whole = read_file_bytes("game") else panic("it was saved")
    var changed = copy whole
    changed[whole.size / 2] ^= 1
    for contents in [concat(["eggs, milk"]), [], copy whole[..whole.size / 2], changed] {
      write_file("other", contents)
      expect_refusal("other", "isn't a whole, undamaged saved game")
    }

    write_file("folder/list", "eggs")
    expect_refusal("folder", "folder")
    expect_refusal("nowhere/game", "no such file or folder")
    for word in ["lapel", "needle"] { expect_refusal("game", "--after", "--after {word}") }
  })
}

test "a second game is refused while the first is running, but not once it's killed"
    with scenarios {
  name = each("game", "./game", "link")
  with_game(() => {
    first = start_command("--save game")
    first.type_text("pin\n")
    expect comes_to_say(first, "workbox")
    main_host().run_function(() => file_details.make_symlink("game", "link"))
    expect_refusal(name, "another running game is using it")
    _ = evening("thimble", "--save another")

    first.type_text("cow\n")
    expect comes_to_say(first, "COW...")
    first.signal(:kill)
    _ = first.wait_for_exit(1s)
    third = evening("", "--save {name}")
    expect third.contains("nearest first: PIN.") and third.contains("Cold: COW.")
  })
}

test "of three games that start at once, each is refused or has its guess kept" with scenarios {
  is_begun = each(false, true)
  guesses = ["PIN", "COW", "HAT"]
  with_game(() => {
    if is_begun { _ = evening("") }
    games = simulate(only: [], () => {
      tasks.map_index(3, at => run_command("--save game", input: guesses[at]))
    })

    expect games.any(game => game.exit_code == 0)
    notes = evening("")
    for at, game in games {
      expect notes.cut_text("word 1 of").1?.contains(guesses[at]) == (game.exit_code == 0)
      if game.exit_code != 0 {
        expect game.stdout == "" and game.stderr.contains("another running game")
      }
    }
  })
}

// Failures

test "if saving fails, the game stops in place of that reply" with scenarios {
  line = each("thimble", "/chat", "/quit")
  with_game(() => {
    game = start_command("--save game")
    game.type_text("pin\n")
    expect comes_to_say(game, "in among the cottons.")
    (seen, kept) = (game.stdout(), read_file_bytes("game"))

    set_disk_fault(:full)
    game.type_text("{line}\n")
    expect game.wait_for_exit(1s) == 1
    expect game.stdout() == seen and read_file_bytes("game") == kept
    expect game.stderr().starts_with("tongue: game: ") and game.stderr().lines().size == 1
    expect game.stderr().contains("can't be saved")
  })
}

test "after a kill, a power cut or a failing disk, the file has all that I've seen" with scenarios {
  lines = ["pin", "/chat", "thimble"]
  with_game(() => {
    // The game as it is before those lines, and after each.
    var stages = List<List<u8>>()
    for count in 0..=lines.size {
      _ = evening(lines[..count].join(" "), "--save stage{count}")
      stages.push(read_file_bytes("stage{count}") else panic("it was saved"))
    }

    printed = simulate(() => run_command("--save game", input: lines.join("\n"))).stdout
    replies_seen = ["PIN...", "the cat", "THIMBLE!"].count(words => printed.contains(words))
    match read_file_bytes("game") {
      some(kept) => expect stages[replies_seen..].has(kept)
      none => expect printed == ""
    }

    expect evening("").ends_with(goodbye)
  })
}

// Links

test "a game keeps to its own file when its link is pointed at another" with scenarios {
  // With nothing found, Ann's game has the same bytes as Bob's.
  (found, place) = each(("thimble barometer parachute", "4"), ("", "1"))
  (typed, bobs_place) = each(("/quit", "1"), ("thimble\n/quit", "2"))
  with_game(() => {
    _ = evening(found, "--save ann")
    _ = evening("", "--save bob")
    anns = read_file_bytes("ann")
    main_host().run_function(() => file_details.make_symlink("bob", "current"))
    game = waiting_game("current")

    main_host().run_function(() => {
      io.remove("current")
      file_details.make_symlink("ann", "current")
    })

    game.type_text("{typed}\n")
    expect game.wait_for_exit(1s) == 0
    expect read_file_bytes("ann") == anns
    expect (place_in("ann"), place_in("bob")) == (place, bobs_place)
  })
}

test "a game keeps to its own file when its link is deleted" with scenarios {
  with_game(() => {
    _ = evening("", "--save bob")
    main_host().run_function(() => file_details.make_symlink("bob", "current"))
    game = waiting_game("current")

    main_host().run_function(() => io.remove("current"))
    game.type_text("thimble\n/quit\n")
    expect game.wait_for_exit(1s) == 0
    expect game.stdout().ends_with("[To carry on from here, run the game with --save current]\n\n")
    expect place_in("bob") == "2" and read_file_bytes("current") is none
  })
}

test "a hard link lets a second game in, and then each name has a game of its own" with scenarios {
  with_game(() => {
    _ = evening("pin")
    main_host().run_function(() => file_details.make_hard_link("game", "other"))
    first = waiting_game("game")
    _ = evening("thimble /quit", "--save other")

    first.type_text("cow\n/quit\n")
    expect first.wait_for_exit(1s) == 0
    expect (place_in("other"), place_in("game")) == ("2", "1")
    expect evening("").contains("[Warm in meaning, nearest first: PIN. Cold: COW.")
  })
}

// A file that changes during a game

test "she stops, and doesn't write over what was put in her file's place" with scenarios {
  other = each("list", "further")
  with_game(() => {
    write_file("list", "eggs, milk")
    _ = evening("thimble barometer parachute", "--save further")
    contents = read_file_bytes(other) else panic("it was written")
    game = waiting_game("game")
    seen = game.stdout()

    main_host().run_function(() => io.rename("./{other}", "game"))
    game.type_text("needle\n")
    expect game.wait_for_exit(1s) == 1
    expect (game.stdout(), game.stderr()) == (seen, replaced)
    expect read_file_bytes("game") == contents
  })
}

test "a file that's only deleted is written again" with scenarios {
  with_game(() => {
    game = waiting_game("game")
    remove_file("game")
    game.type_text("thimble\n/quit\n")
    expect game.wait_for_exit(1s) == 0
    expect place_in("game") == "2"
  })
}

test "a second game that gets in once the lock is deleted keeps its progress" with scenarios {
  with_game(() => {
    first = waiting_game("game")
    remove_file("game.lock")
    _ = evening("thimble barometer /quit")

    first.type_text("needle\n")
    expect first.wait_for_exit(1s) == 1
    expect first.stderr() == replaced
    expect place_in("game") == "3"
  })
}

test "of two games on one file that answer at once, one stops and the other is kept"
    with scenarios {
  guesses = ["PIN", "COW"]
  with_game(() => {
    first = waiting_game("game")
    remove_file("game.lock")
    games = [first, waiting_game("game")]
    statuses = simulate(only: [], () => {
      tasks.map_index(2, at => {
        games[at].type_text("{guesses[at]}\n/quit\n")
        games[at].wait_for_exit(1m) else panic("it quits or stops")
      })
    })

    expect statuses.sorted() == [0, 1]
    notes = evening("").cut_text("word 1 of").1 else panic("a heading")
    for at, guess in guesses { expect notes.contains(guess) == (statuses[at] == 0) }
  })
}

test "she goes on just while the file is missing, or holds what she last read or saved" (
  is_begun: Bool,
  meddlings: [Meddling?; 3],
) with scenarios {
  with_game(() => {
    if is_begun { _ = evening("hat") }
    game = waiting_game("game")
    var saves: List<List<u8>> = [read_file_bytes("game") else panic("it was saved")]
    for at, guess in ["PIN", "COW", "GLOVE"] {
      if meddlings[at] is some(meddling) { meddle(meddling, saves) }
      (there, seen) = (read_file_bytes("game"), game.stdout())
      game.type_text("{guess}\n")
      if there is not none and there != saves.last() {
        expect game.wait_for_exit(1s) == 1
        expect (game.stdout(), game.stderr()) == (seen, replaced)
        expect read_file_bytes("game") == there
        return
      }

      expect comes_to_say(game, "{guess}...")
      saves.push(read_file_bytes("game") else panic("it was saved"))
    }

    game.type_text("/quit\n")
    expect game.wait_for_exit(1s) == 0
    expect evening("pin cow glove").count("We've had") == 3
  })
}
