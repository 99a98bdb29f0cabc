// What goes on in the shop, around the story.
//
// Saved games know each set of phrases by its first, so leave that as it is (see phrasing.stet).
import ./phrasing { Phrasing }
import ./script { Line }

pub fn welcome() -> List<Line> {
  [
    :heading("TIP OF HER TONGUE"),
    :action("""
      You only came in to have a coat taken up. But Mrs Clarke, who is ninety-one, has you on a stool with pins all round your hem, and she has begun at the beginning.
      """),
    help(),
  ]
}

pub fn welcome_back(last_told: Text?) -> List<Line> {
  greeting: List<Line> = [
    :heading("TIP OF HER TONGUE"),
    :action("Mrs Clarke has you back up on the stool before the door has shut."),
    reminder(),
  ]
  recap = last_told else return greeting
  greeting + [:speech("Where had we got to? Oh, yes. {recap}")]
}

const help_text: Str = embed "help.txt"

pub fn help() -> Line { :note(help_text.trim().replace("\n  ", " ")) }

pub fn reminder() -> Line {
  :note("Type a word, or /chat, /notes, /story, /help or /quit.")
}

// Each line is what the player does, a bar, and her answer. Together they're one set of phrases.
const small_talk_text: Str = embed "small_talk.txt"

pub fn small_talk(edit phrasing: Phrasing) -> List<Line> {
  topics = small_talk_text.replace("\n  ", " ").lines().map(topic => "{topic}")
  topic = phrasing.next(topics)
  (question, some(answer)) = topic.cut_text(" | ") else panic("every topic has an answer")
  [:action(question), :speech(answer)]
}

pub fn confiding(edit phrasing: Phrasing) -> Text {
  phrasing.next([
    "You kept her to her thread. She takes the pins out of her mouth, and lowers her voice.",
    "She glances at the door.",
    "Her hands go still.",
    "She does a few stitches before she goes on.",
    "She says the next part to your hem.",
  ])
}

pub fn ending() -> Line {
  :action("She bites off the thread, and hands you down from the stool. It has got dark outside.")
}

pub fn secrets_today(heard: Size) -> Line {
  :note("The end. She trusted you with {heard.with_noun("secret", "secrets")} today.")
}

pub fn secrets_in_all(heard: Size, total: Size) -> Line {
  :note("The end. She has trusted you with {heard} of her {total} secrets.")
}

pub fn goodbye(way_back: Text?) -> List<Line> {
  farewell = Line.speech("Off you go, then. Mind the pins.")
  option = way_back else return [farewell]
  [farewell, :note("To carry on from here, run the game with {option}")]
}
