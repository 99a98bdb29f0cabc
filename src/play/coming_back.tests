// Leaving a game with --save, and coming back to it. These run the real main.
import server/scenarios { count_files_containing, read_file_bytes, run_command, start_command }
import ../main { comes_to_say, evening, goodbye, with_game }
import ../playing { most_of_its_letters, unwrapped }
import ../story

// Splits what was printed into the opening, each reply and the goodbye.
fn pages_of(file: Str, lines: [Str]) -> List<Text> {
  printed = run_command("--save {file}", input: lines.join("\n")).stdout
  printed.split_text("\n\n\n").map(page => "{page}")
}

// Starting

test "a new saved game starts as any other does" with scenarios {
  after = each("", "--after gondola")
  with_game(() => {
    expect evening("", "--save game {after}").cut_text("Off you go").0
      == evening("", after).cut_text("Off you go").0
    expect read_file_bytes("game") is not none
  })
}

test "a wrong word after --after doesn't start a saved game" with scenarios {
  with_game(() => {
    expect run_command("--save game --after needle") == run_command("--after needle")
    expect read_file_bytes("game") is none
  })
}

// Coming back

test "on my return, my notes take the place of her opening clue" with scenarios {
  with_game(() => {
    expect evening("pin bobbin pincushion glove /quit").ends_with(goodbye)
    expect evening("") == unwrapped("""
      ~ TIP OF HER TONGUE ~
      Mrs Clarke has you back up on the stool before the door has shut.
      [Type a word, or /chat, /notes, /story, /help or /quit.]
      ~ Skelby, 1940 (word 1 of 15) ~
      "{story.passages[0].lead_in}"
      "It was to stop you getting hurt. It lived in the workbox, in among the cottons.
      You could have lost it in an egg cup."
      [Warm in meaning, nearest first: PIN, GLOVE, PINCUSHION, BOBBIN.
      PINCUSHION is stuck. Guesses bring no clues to the meaning until you /chat.
      You can still earn this secret, with 1 chat to spare.]
      {goodbye}
      """)
    expect count_files_containing("finger") == 0 and count_files_containing("thimble") == 0

    later = evening("pin /chat")
    expect later.contains("We've had PIN, love.")
    expect later.ends_with(
      "There, that's shifted PINCUSHION. Oh! You wore it on the end of one finger.\" {goodbye}"
    )
  })
}

test "her replies are the same in one run as with a run for each line" with scenarios {
  lines = "pin xyzzy /chat thimble xyzzy perimeter /story /chat /notes".words().list()
  with_game(() => {
    replies = lines.map(line => pages_of("many", [line])[1])
    expect replies == pages_of("one", lines)[1..=9]
    expect replies[4].contains("I can't place that one, so I couldn't say if it's near or far.")
  })
}

test "on my return, she goes on to her next phrases" with scenarios {
  with_game(() => {
    _ = evening("xyzzy cow /quit")
    expect evening("thimbl xyzzy horse").ends_with(unwrapped("""
      {most_of_its_letters}
      "I can't place that one, so I couldn't say if it's near or far."
      "HORSE... PIG... HOSE... no, I'm just wandering now."
      {goodbye}
      """))
  })
}

test "a word that she only asked about isn't in the saved game" with scenarios {
  question = "\"Did you mean BOBBIN or ROBIN, love?\""
  with_game(() => {
    expect evening("pin bobin /quit").ends_with("{question} {goodbye}")
    _ = evening("pin /quit", "--save unasked")
    expect read_file_bytes("game") == read_file_bytes("unasked")

    later = evening("bobin bobbin")
    expect later.contains("[Warm in meaning, nearest first: PIN. You can still earn")
    expect later.contains("{question} \"BOBBIN... no. Oh, but that's shaken something loose.")
  })
}

test "a chat stays spent, even if the game is killed" with scenarios {
  with_game(() => {
    expect evening("thimble /chat /quit").contains("the cat")
    killed = start_command("--save game")
    killed.type_text("/chat\n")
    expect comes_to_say(killed, "It had a mahogany case, shaped like a banjo.")
    killed.signal(:kill)
    _ = killed.wait_for_exit(1s)
    expect killed.stdout().contains("kettle") and not killed.stdout().contains("the cat")

    third = evening("barometer")
    expect third.contains("Where had we got to? Oh, yes. Her thimble. It was so big on me")
    expect third.contains("She's lost her thread") and not third.contains("lino")

    read_back = evening("/story /notes")
    expect read_back.contains("I did swallow it, you know")
    expect read_back.contains("[She kept this secret to herself.] ~ The moor, 1943")
    expect not read_back.contains("lino") and not read_back.lower_ascii().contains("parachute")
    expect read_back.ends_with("with 1 chat to spare.] {goodbye}")
  })
}

test "the last line counts every evening, and a finished game is read back" with scenarios {
  last_line = "[The end. She has trusted you with 3 of her 15 secrets.]"
  var whole = ""
  for at, passage in story.passages {
    whole.add("~ {passage.title} (word {at + 1} of 15) ~ ")
    whole.add("\"{passage.lead_in}\" \"{passage.sequel}\" ")
    if at >= 12 { whole.add("\"{passage.secret}\" ") }
  }

  with_game(() => {
    _ = evening("chrysanthemum /quit", "--save game --after gondola")
    expect evening("cataract heirloom").ends_with("It has got dark outside. {last_line}")

    finished = start_command("--save game")
    expect finished.wait_for_exit(1s) == 0
    expect unwrapped(finished.stdout()) == whole + last_line
  })
}
