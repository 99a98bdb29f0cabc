// One visit to her shop: the story, told a word at a time.
import ./hearing { Command }
import ./notebook
import ./phrasing { Phrasing }
import ./script { Line }
import ./search { Search }
import ./shop
import ./story { Passage }
import ./voice

pub type Visit {
  pub readonly passages: List<Passage>,
  pub readonly words_found: Size,
  pub readonly search: Search,
  pub readonly has_left: Bool = false,
  secrets_heard: Size = 0,
  phrasing: Phrasing = Phrasing(),
}
  claim @words_found <= @passages.size
  claim if @words_found < @passages.size { @search.lost == @passages[@words_found].lost }

pub fn Visit.new(passages: [Passage]) -> Visit {
  require not passages.is_empty()

  Visit { passages: copy passages, words_found: 0, search: search_for(passages[0]) }
}

fn search_for(passage: Passage) -> Search { Search(passage.lost, passage.offer) }

pub fn Visit.is_over(self) -> Bool { @has_left or @words_found == @passages.size }

pub fn Visit.opening(self) -> List<Line> { shop.welcome() + @lead_in() }

fn Visit.lead_in(self) -> List<Line> {
  passage = @passages[@words_found]
  [
    :heading("{passage.title} (word {@words_found + 1} of {@passages.size})"),
    :speech(passage.lead_in),
    :speech(voice.clue(@search.clues[0])),
  ]
}

pub fn Visit.hear(edit self, line: Str) -> List<Line> {
  require not @is_over()

  // Naming the word moves the story on by one, whatever is stuck, and nothing else does.
  claim if hearing.names(line, old @search.lost.word) {
    @words_found == old @words_found + 1
  } else {
    @words_found == old @words_found and @search.lost == old @search.lost
  }

  claim @passages == old @passages

  match hearing.interpret(line, @search.lost.word) {
    :the_word => @recover_word()
    :guess(guess) => {
      reaction = @search.consider(guess)
      voice.reaction(guess, reaction, @search.distractions, edit @phrasing)
    }
    :command(command) => @obey(command)
    :misspelling => [:speech("Oh! That's very nearly how it's spelled. Try it again.")]
    :unknown_word => [:speech(voice.unknown_word(edit @phrasing))]
    :several_words => [:speech("One word at a time, love, or I'll drop the lot.")]
    :unknown_command | :nothing => [shop.reminder()]
  }
}

fn Visit.recover_word(edit self) -> List<Line> {
  require @words_found < @passages.size

  passage = @passages[@words_found]
  var lines: List<Line> = [
    :speech(voice.recognition(passage.lost.word, edit @phrasing)),
    :speech(passage.sequel),
  ]
  if @search.chats_to_spare() >= 0 {
    lines += [:action(shop.confiding(edit @phrasing)), :speech(passage.secret)]
    @secrets_heard += 1
  }

  @words_found += 1
  if @words_found == @passages.size { return lines + shop.ending(@secrets_heard) }
  @search = search_for(@passages[@words_found])
  lines + @lead_in()
}

fn Visit.obey(edit self, command: Command) -> List<Line> {
  match command {
    :chat => @chat()
    :notes => notebook.pages(@search)
    :help => [shop.help()]
    :quit => @leave()
  }
}

fn Visit.chat(edit self) -> List<Line> {
  had_stuck = @search.distractions.map(distraction => copy distraction.word)
  returned = @search.change_subject()
  shop.small_talk(edit @phrasing) + [:speech(voice.after_chat(had_stuck, returned))]
}

pub fn Visit.leave(edit self) -> List<Line> {
  @has_left = true
  shop.goodbye()
}
