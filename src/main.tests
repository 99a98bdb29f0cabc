// These tests run the real main on a simulated machine.
import server/scenarios { becomes_true, run_command, start_command }

fn with_game(scene: fn()) { scenarios.run(main, autostart: false, scene) }

test "the whole story can be played through" with scenarios {
  answers = story.passages.map(passage => "{passage.lost.word.spelling}\r\n").join("")
  with_game(() => {
    game = run_command("", input: answers + "needle\n")
    expect (game.exit_code, game.stderr) == (0, "")
    expect game.stdout.ends_with(
      "[The end. She trusted you with {story.passages.size} secrets today.]\n\n"
    )
    for row in game.stdout.lines() { expect row.char_count() < 80 }
  })
}

test "she answers each line as it's typed, whatever its bytes" with scenarios {
  with_game(() => {
    game = start_command("")
    expect becomes_true(1s, () => game.stdout().contains("It was to stop you getting hurt."))
    game.type_text("pin\n")
    expect becomes_true(1s, () => game.stdout().contains("workbox"))
    game.type_bytes(concat([[u8(0xff)], "thimble\n"]))
    expect becomes_true(1s, () => game.stdout().contains("THIMBLE!"))
    game.type_text("/quit\n")
    expect game.wait_for_exit(1s) == 0
  })
}

test "the end of the input is the same as leaving" with scenarios {
  with_game(() => {
    expect run_command("", input: "pin") == run_command("", input: "pin\n/quit\nthimble\n")
  })
}
