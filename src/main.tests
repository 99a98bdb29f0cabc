// These tests run the real main on a simulated machine. Those of --save are in save_file.tests and
// play/coming_back.tests.
import server/scenarios { HostProcess, becomes_true, main_host, run_command, start_command }
import ./playing { unwrapped }

const readme: Str = embed "../README.md"

pub const goodbye = """
  "Off you go, then. Mind the pins." [To carry on from here, run the game with --save game]
  """

pub fn with_game(scene: fn()) { scenarios.run(main, autostart: false, scene) }

// Runs the game with a line for each of the typed words, and returns what it printed.
pub fn evening(typed: Str, options: Str = "--save game") -> Text {
  game = run_command(options, input: typed.words().map(line => "{line}\n").join(""))
  expect (game.exit_code, game.stderr) == (0, "")
  unwrapped(game.stdout)
}

pub fn comes_to_say(game: HostProcess, words: Str) -> Bool {
  becomes_true(1s, () => unwrapped(game.stdout()).contains(words))
}

// Playing

test "the whole story can be played through" with scenarios {
  answers = story.passages.map(passage => "{passage.lost.word.spelling}\r\n").join("")
  with_game(() => {
    game = run_command("", input: answers + "needle\n")
    expect (game.exit_code, game.stderr) == (0, "")
    expect game.stdout.ends_with(
      "[The end. She trusted you with {story.passages.size} secrets today.]\n\n"
    )
    for row in game.stdout.lines() { expect row.char_count() < 80 }
  })
}

test "the example in README.md runs as shown" with scenarios {
  (_, some(rest)) = readme.cut_text("```text\n") else panic("an example")
  var typed = "", shown = ""
  for row in rest.cut_text("```").0.lines() {
    if row.is_empty() or row.starts_with(" ") { shown.add("{row}\n") } else { typed.add("{row}\n") }
  }

  with_game(() => { expect run_command("", input: typed).stdout.contains(shown) })
}

test "she answers each line as it's typed, whatever its bytes" with scenarios {
  with_game(() => {
    game = start_command("")
    expect becomes_true(1s, () => game.stdout().contains("It was to stop you getting hurt."))
    game.type_text("pin\n")
    expect becomes_true(1s, () => game.stdout().contains("workbox"))
    game.type_bytes(concat([[u8(0xff)], "thimble\n"]))
    expect becomes_true(1s, () => game.stdout().contains("THIMBLE!"))
    game.type_text("/quit\n")
    expect game.wait_for_exit(1s) == 0
  })
}

test "the end of the input is the same as leaving" with scenarios {
  with_game(() => {
    expect run_command("", input: "pin") == run_command("", input: "pin\n/quit\nthimble\n")
  })
}

test "without --save, the story can be read back and nothing is written" with scenarios {
  first = story.passages[0]
  with_game(() => {
    game = run_command("", input: "thimble\n/story 1\n/quit\n")
    expect unwrapped(game.stdout).ends_with(unwrapped("""
      ~ Skelby, 1940 (word 1 of 15) ~ "{first.lead_in}" "{first.sequel}" "{first.secret}"
      "Off you go, then. Mind the pins." [To carry on from here, run the game with --after thimble]
      """))
    expect main_host().edit_disk(disk => disk.files.size) == 0
  })
}

test "the instructions and --help tell of --save and /story" with scenarios {
  options = each("", "--help")
  with_game(() => {
    told = evening("", options)
    expect told.contains("--save FILE") and told.contains("/story")
  })
}

// Carrying on with --after

test "the last word found is the way back in" with scenarios {
  with_game(() => {
    expect not run_command("").stdout.contains("--after")
    expect run_command("", input: "thimble\nbarometer\n").stdout.ends_with("--after barometer]\n\n")

    resumed = run_command("--after Barometer", input: "parachute\n").stdout
    expect resumed.contains("(word 3 of 15)")
    expect resumed.ends_with("--after parachute]\n\n")
  })
}

test "there's no way in by a wrong word, or by the last one" with scenarios {
  (word, message) = each(("needle", "she never lost that word"), ("heirloom", "the story is over"))
  with_game(() => {
    refused = run_command("--after {word}")
    expect (refused.exit_code, refused.stdout) == (2, "")
    expect refused.stderr.contains(message)
  })
}
