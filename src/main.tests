// These tests run the real main on a simulated machine.
import file_details
import sim
import tasks
import server/scenarios {
  HostProcess, becomes_true, count_files_containing, main_host, read_file_bytes, remove_file,
  run_command, set_disk_fault, start_command, write_file,
}
import ./playing { unwrapped }

fn with_game(scene: fn()) { scenarios.run(main, autostart: false, scene) }

test "the whole story can be played through" with scenarios {
  answers = story.passages.map(passage => "{passage.lost.word.spelling}\r\n").join("")
  with_game(() => {
    game = run_command("", input: answers + "needle\n")
    expect (game.exit_code, game.stderr) == (0, "")
    expect game.stdout.ends_with(
      "[The end. She trusted you with {story.passages.size} secrets today.]\n\n"
    )
    for row in game.stdout.lines() { expect row.char_count() < 80 }
  })
}

test "she answers each line as it's typed, whatever its bytes" with scenarios {
  with_game(() => {
    game = start_command("")
    expect becomes_true(1s, () => game.stdout().contains("It was to stop you getting hurt."))
    game.type_text("pin\n")
    expect becomes_true(1s, () => game.stdout().contains("workbox"))
    game.type_bytes(concat([[u8(0xff)], "thimble\n"]))
    expect becomes_true(1s, () => game.stdout().contains("THIMBLE!"))
    game.type_text("/quit\n")
    expect game.wait_for_exit(1s) == 0
  })
}

test "the end of the input is the same as leaving" with scenarios {
  with_game(() => {
    expect run_command("", input: "pin") == run_command("", input: "pin\n/quit\nthimble\n")
  })
}

test "the last word found is the way back in" with scenarios {
  with_game(() => {
    expect not run_command("").stdout.contains("--after")
    expect run_command("", input: "thimble\nbarometer\n").stdout.ends_with("--after barometer]\n\n")

    resumed = run_command("--after Barometer", input: "parachute\n").stdout
    expect resumed.contains("(word 3 of 15)")
    expect resumed.ends_with("--after parachute]\n\n")
  })
}

test "there's no way in by a wrong word, or by the last one" with scenarios {
  (word, message) = each(("needle", "she never lost that word"), ("heirloom", "the story is over"))
  with_game(() => {
    refused = run_command("--after {word}")
    expect (refused.exit_code, refused.stdout) == (2, "")
    expect refused.stderr.contains(message)
  })
}

// Runs the game with a line for each of the typed words, and returns what it printed.
fn evening(typed: Str, options: Str = "--save game") -> Text {
  game = run_command(options, input: typed.words().map(line => "{line}\n").join(""))
  expect (game.exit_code, game.stderr) == (0, "")
  unwrapped(game.stdout)
}

fn comes_to_say(game: HostProcess, words: Str) -> Bool {
  becomes_true(1s, () => unwrapped(game.stdout()).contains(words))
}

const goodbye = """
  "Off you go, then. Mind the pins." [To carry on from here, run the game with --save game]
  """

test "a new saved game starts as any other does" with scenarios {
  after = each("", "--after gondola")
  with_game(() => {
    expect evening("", "--save game {after}").cut_text("Off you go").0
      == evening("", after).cut_text("Off you go").0
    expect read_file_bytes("game") is not none
  })
}

test "on my return, my notes take the place of her opening clue" with scenarios {
  with_game(() => {
    expect evening("pin bobbin pincushion glove /quit").ends_with(goodbye)
    expect evening("") == unwrapped("""
      ~ TIP OF HER TONGUE ~
      Mrs Clarke has you back up on the stool before the door has shut.
      [Type a word, or /chat, /notes, /story, /help or /quit.]
      ~ Skelby, 1940 (word 1 of 15) ~
      "{story.passages[0].lead_in}"
      "It was to stop you getting hurt. It lived in the workbox, in among the cottons.
      You could have lost it in an egg cup."
      [Warm in meaning, nearest first: PIN, GLOVE, PINCUSHION, BOBBIN.
      PINCUSHION is stuck. Guesses bring no clues to the meaning until you /chat.
      You can still earn this secret, with 1 chat to spare.]
      {goodbye}
      """)
    expect count_files_containing("finger") == 0 and count_files_containing("thimble") == 0

    later = evening("pin /chat")
    expect later.contains("We've had PIN, love.")
    expect later.ends_with(
      "There, that's shifted PINCUSHION. Oh! You wore it on the end of one finger.\" {goodbye}"
    )
  })
}

test "a word that she only asked about isn't in the saved game" with scenarios {
  question = "\"Did you mean BOBBIN or ROBIN, love?\""
  with_game(() => {
    expect evening("pin bobin /quit").ends_with("{question} {goodbye}")
    _ = evening("pin /quit", "--save unasked")
    expect read_file_bytes("game") == read_file_bytes("unasked")

    later = evening("bobin bobbin")
    expect later.contains("[Warm in meaning, nearest first: PIN. You can still earn")
    expect later.contains("{question} \"BOBBIN... no. Oh, but that's shaken something loose.")
  })
}

test "a chat stays spent, even if the game is killed" with scenarios {
  with_game(() => {
    expect evening("thimble /chat /quit").contains("the cat")
    killed = start_command("--save game")
    killed.type_text("/chat\n")
    expect comes_to_say(killed, "It had a mahogany case, shaped like a banjo.")
    killed.signal(:kill)
    _ = killed.wait_for_exit(1s)
    expect killed.stdout().contains("kettle") and not killed.stdout().contains("the cat")

    third = evening("barometer")
    expect third.contains("Where had we got to? Oh, yes. Her thimble. It was so big on me")
    expect third.contains("She's lost her thread") and not third.contains("lino")

    read_back = evening("/story /notes")
    expect read_back.contains("I did swallow it, you know")
    expect read_back.contains("[She kept this secret to herself.] ~ The moor, 1943")
    expect not read_back.contains("lino") and not read_back.lower_ascii().contains("parachute")
    expect read_back.ends_with("with 1 chat to spare.] {goodbye}")
  })
}

test "the last line counts every evening, and a finished game is read back" with scenarios {
  last_line = "[The end. She has trusted you with 3 of her 15 secrets.]"
  var whole = ""
  for at, passage in story.passages {
    whole.add("~ {passage.title} (word {at + 1} of 15) ~ ")
    whole.add("\"{passage.lead_in}\" \"{passage.sequel}\" ")
    if at >= 12 { whole.add("\"{passage.secret}\" ") }
  }

  with_game(() => {
    _ = evening("chrysanthemum /quit", "--save game --after gondola")
    expect evening("cataract heirloom").ends_with("It has got dark outside. {last_line}")

    finished = start_command("--save game")
    expect finished.wait_for_exit(1s) == 0
    expect unwrapped(finished.stdout()) == whole + last_line
  })
}

// Splits what was printed into the opening, each reply and the goodbye.
fn pages_of(file: Str, lines: [Str]) -> List<Text> {
  printed = run_command("--save {file}", input: lines.join("\n")).stdout
  printed.split_text("\n\n\n").map(page => "{page}")
}

test "her replies are the same in one run as with a run for each line" with scenarios {
  lines = "pin xyzzy /chat thimble xyzzy perimeter /story /chat /notes".words().list()
  with_game(() => {
    replies = lines.map(line => pages_of("many", [line])[1])
    expect replies == pages_of("one", lines)[1..=9]
    expect replies[4].contains("I can't place that one, so I couldn't say if it's near or far.")
  })
}

fn expect_refusal(file: Str, why: Str, options: Str = "") {
  before = read_file_bytes(file)
  refused = run_command("--save {file} {options}", input: "pin\n")
  expect (refused.exit_code, refused.stdout) == (1, "")
  expect refused.stderr.starts_with("tongue: {file}: ") and refused.stderr.contains(why)
  expect refused.stderr.lines().size == 1
  expect read_file_bytes(file) == before
}

test "a file that can't be used is refused, and left as it was" with scenarios {
  with_game(() => {
    _ = evening("pin bobbin pincushion glove")
    whole = read_file_bytes("game") else panic("it was saved")
    var changed = copy whole
    changed[whole.size / 2] ^= 1
    for contents in [concat(["eggs, milk"]), [], copy whole[..whole.size / 2], changed] {
      write_file("other", contents)
      expect_refusal("other", "isn't a whole, undamaged saved game")
    }

    write_file("folder/list", "eggs")
    expect_refusal("folder", "folder")
    expect_refusal("nowhere/game", "no such file or folder")
    for word in ["lapel", "needle"] { expect_refusal("game", "--after", "--after {word}") }
  })
}

test "a wrong word after --after doesn't start a saved game" with scenarios {
  with_game(() => {
    expect run_command("--save game --after needle") == run_command("--after needle")
    expect read_file_bytes("game") is none
  })
}

test "without --save, the story can be read back and nothing is written" with scenarios {
  first = story.passages[0]
  with_game(() => {
    game = run_command("", input: "thimble\n/story 1\n/quit\n")
    expect unwrapped(game.stdout).ends_with(unwrapped("""
      ~ Skelby, 1940 (word 1 of 15) ~ "{first.lead_in}" "{first.sequel}" "{first.secret}"
      "Off you go, then. Mind the pins." [To carry on from here, run the game with --after thimble]
      """))
    expect main_host().edit_disk(disk => disk.files.size) == 0
  })
}

test "the instructions and --help tell of --save and /story" with scenarios {
  options = each("", "--help")
  with_game(() => {
    told = evening("", options)
    expect told.contains("--save FILE") and told.contains("/story")
  })
}

test "a second game is refused while the first is running, but not once it's killed"
    with scenarios {
  name = each("game", "./game", "link")
  with_game(() => {
    first = start_command("--save game")
    first.type_text("pin\n")
    expect comes_to_say(first, "workbox")
    main_host().run_function(() => file_details.make_symlink("game", "link"))
    expect_refusal(name, "another running game is using it")
    _ = evening("thimble", "--save another")

    first.type_text("cow\n")
    expect comes_to_say(first, "COW...")
    first.signal(:kill)
    _ = first.wait_for_exit(1s)
    third = evening("", "--save {name}")
    expect third.contains("nearest first: PIN.") and third.contains("Cold: COW.")
  })
}

test "of three games that start at once, each is refused or has its guess kept" with scenarios {
  is_begun = each(false, true)
  guesses = ["PIN", "COW", "HAT"]
  with_game(() => {
    if is_begun { _ = evening("") }
    games = simulate(only: [], () => {
      tasks.map_index(3, at => run_command("--save game", input: guesses[at]))
    })

    expect games.any(game => game.exit_code == 0)
    notes = evening("")
    for at, game in games {
      expect notes.cut_text("word 1 of").1?.contains(guesses[at]) == (game.exit_code == 0)
      if game.exit_code != 0 {
        expect game.stdout == "" and game.stderr.contains("another running game")
      }
    }
  })
}

test "if saving fails, the game stops in place of that reply" with scenarios {
  line = each("thimble", "/chat", "/quit")
  with_game(() => {
    game = start_command("--save game")
    game.type_text("pin\n")
    expect comes_to_say(game, "in among the cottons.")
    (seen, kept) = (game.stdout(), read_file_bytes("game"))

    set_disk_fault(:full)
    game.type_text("{line}\n")
    expect game.wait_for_exit(1s) == 1
    expect game.stdout() == seen and read_file_bytes("game") == kept
    expect game.stderr().starts_with("tongue: game: ") and game.stderr().lines().size == 1
    expect game.stderr().contains("can't be saved")
  })
}

test "after a kill, a power cut or a failing disk, the file has all that I've seen" with scenarios {
  lines = ["pin", "/chat", "thimble"]
  with_game(() => {
    // The game as it is before those lines, and after each.
    var stages = List<List<u8>>()
    for count in 0..=lines.size {
      _ = evening(lines[..count].join(" "), "--save stage{count}")
      stages.push(read_file_bytes("stage{count}") else panic("it was saved"))
    }

    printed = simulate(() => run_command("--save game", input: lines.join("\n"))).stdout
    replies_seen = ["PIN...", "the cat", "THIMBLE!"].count(words => printed.contains(words))
    match read_file_bytes("game") {
      some(kept) => expect stages[replies_seen..].has(kept)
      none => expect printed == ""
    }

    expect evening("").ends_with(goodbye)
  })
}

// Starts a game on that file, and leaves it waiting for its first line.
fn waiting_game(file: Str) -> HostProcess {
  game = start_command("--save {file}")
  expect comes_to_say(game, "It was to stop you getting hurt.")
  game
}

fn place_in(file: Str) -> Text {
  (_, some(heading)) = evening("", "--save {file}").cut_text("(word ") else panic("a heading")
  heading.cut(' ').0
}

const replaced = "tongue: game: something else has changed it, so the game can't be saved there\n"

test "a game keeps to its own file when its link is pointed at another" with scenarios {
  // With nothing found, Ann's game has the same bytes as Bob's.
  (found, place) = each(("thimble barometer parachute", "4"), ("", "1"))
  (typed, bobs_place) = each(("/quit", "1"), ("thimble\n/quit", "2"))
  with_game(() => {
    _ = evening(found, "--save ann")
    _ = evening("", "--save bob")
    anns = read_file_bytes("ann")
    main_host().run_function(() => file_details.make_symlink("bob", "current"))
    game = waiting_game("current")

    main_host().run_function(() => {
      io.remove("current")
      file_details.make_symlink("ann", "current")
    })

    game.type_text("{typed}\n")
    expect game.wait_for_exit(1s) == 0
    expect read_file_bytes("ann") == anns
    expect (place_in("ann"), place_in("bob")) == (place, bobs_place)
  })
}

test "she stops, and doesn't write over what was put in her file's place" with scenarios {
  other = each("list", "further")
  with_game(() => {
    write_file("list", "eggs, milk")
    _ = evening("thimble barometer parachute", "--save further")
    contents = read_file_bytes(other) else panic("it was written")
    game = waiting_game("game")
    seen = game.stdout()

    main_host().run_function(() => io.rename("./{other}", "game"))
    game.type_text("needle\n")
    expect game.wait_for_exit(1s) == 1
    expect (game.stdout(), game.stderr()) == (seen, replaced)
    expect read_file_bytes("game") == contents
  })
}

test "a file that's only deleted is written again" with scenarios {
  with_game(() => {
    game = waiting_game("game")
    remove_file("game")
    game.type_text("thimble\n/quit\n")
    expect game.wait_for_exit(1s) == 0
    expect place_in("game") == "2"
  })
}

test "a second game that gets in once the lock is deleted keeps its progress" with scenarios {
  with_game(() => {
    first = waiting_game("game")
    remove_file("game.lock")
    _ = evening("thimble barometer /quit")

    first.type_text("needle\n")
    expect first.wait_for_exit(1s) == 1
    expect first.stderr() == replaced
    expect place_in("game") == "3"
  })
}

test "of two games on one file that answer at once, one stops and the other is kept"
    with scenarios {
  guesses = ["PIN", "COW"]
  with_game(() => {
    first = waiting_game("game")
    remove_file("game.lock")
    games = [first, waiting_game("game")]
    statuses = simulate(only: [], () => {
      tasks.map_index(2, at => {
        games[at].type_text("{guesses[at]}\n/quit\n")
        games[at].wait_for_exit(1m) else panic("it quits or stops")
      })
    })

    expect statuses.sorted() == [0, 1]
    notes = evening("").cut_text("word 1 of").1 else panic("a heading")
    for at, guess in guesses { expect notes.contains(guess) == (statuses[at] == 0) }
  })
}

// What else can happen to the file between two of my lines.
type Meddling =
  | delete
  | delete_the_lock
  | write(List<u8>)
  | cut_short(u8)
  | add(u8)
  | change(u8)
  | put_back(u8)  // one of the games that she has saved, which may be the latest

fn meddle(meddling: Meddling, saves: [List<u8>]) {
  var latest = copy saves[saves.size - 1]
  match meddling {
    :delete => remove_file("game")
    :delete_the_lock => remove_file("game.lock")
    :write(contents) => write_file("game", contents)
    :cut_short(at) => write_file("game", latest[..Int(at) % latest.size])
    :add(byte) => write_file("game", concat([latest, [byte]]))
    :change(at) => {
      latest[Int(at) % latest.size] ^= 1
      write_file("game", latest)
    }
    :put_back(pick) => write_file("game", saves[Int(pick) % saves.size])
  }
}

test "she goes on just while the file is missing, or holds what she last read or saved" (
  is_begun: Bool,
  meddlings: [Meddling?; 3],
) with scenarios {
  with_game(() => {
    if is_begun { _ = evening("hat") }
    game = waiting_game("game")
    var saves: List<List<u8>> = [read_file_bytes("game") else panic("it was saved")]
    for at, guess in ["PIN", "COW", "GLOVE"] {
      if meddlings[at] is some(meddling) { meddle(meddling, saves) }
      (there, seen) = (read_file_bytes("game"), game.stdout())
      game.type_text("{guess}\n")
      if there is not none and there != saves.last() {
        expect game.wait_for_exit(1s) == 1
        expect (game.stdout(), game.stderr()) == (seen, replaced)
        expect read_file_bytes("game") == there
        return
      }

      expect comes_to_say(game, "{guess}...")
      saves.push(read_file_bytes("game") else panic("it was saved"))
    }

    game.type_text("/quit\n")
    expect game.wait_for_exit(1s) == 0
    expect evening("pin cow glove").count("We've had") == 3
  })
}
