// One visit to her shop: the story, told a word at a time.
import bytes { Bytes }
import ./hearing { Command }
import ./notebook
import ./phrasing { Phrasing }
import ./script { Line }
import ./search { SavedSearch, Search }
import ./shop
import ./story { Passage }
import ./storybook { Secret }
import ./voice

pub type Visit {
  pub readonly passages: List<Passage>,
  pub readonly words_found: Size,
  pub readonly search: Search,
  pub readonly has_left: Bool = false,
  save_name: Text? = none,  // The file that the game is kept in, as the player named it.
  secrets: List<Secret>,
  phrasing: Phrasing = Phrasing(),
}
  claim @words_found <= @passages.size
  claim @secrets.size == @words_found
  claim if @words_found < @passages.size { @search.lost == @passages[@words_found].lost }
  claim if @words_found == @passages.size { @passages.last()?.lost == @search.lost }

// Whether she has only just lost the word of that passage.
spec fn Visit.starts_at(self, position: Int) -> Bool {
  @words_found == position
    and position < @passages.size
    and not @has_left
    and @search.is_fresh(@passages[position].offer)
}

// `words_found` counts those of earlier visits.
pub fn Visit.new(passages: [Passage], words_found: Size = 0) -> Visit {
  require words_found < passages.size
  claim result.passages == passages and result.starts_at(words_found)
  claim every secret in result.secrets { secret == :skipped }

  Visit {
    passages: copy passages,
    words_found,
    search: search_for(passages[words_found]),
    secrets: List.filled(words_found, Secret.skipped),
  }
}

// Picks the story up after a word that was found on an earlier visit.
pub fn resume(passages: [Passage], last_word: Str) -> Visit {
  // It starts afresh, one passage after the first whose word was named, or says why it can't.
  claim if passages.all(passage => not hearing.names(last_word, passage.lost.word)) {
    fails CannotResume.not_in_the_story
  }

  claim every at, passage in passages {
    is_first_named = hearing.names(last_word, passage.lost.word)
      and every before in passages[..at] { not hearing.names(last_word, before.lost.word) }
    if is_first_named {
      if at == passages.size - 1 {
        fails CannotResume.story_is_over
      } else {
        succeeds and result.passages == passages and result.starts_at(at + 1)
      }
    }
  }

  claim if succeeds {
    every secret in result.secrets { secret == :skipped }
  }

  position = passages.find_where(passage => hearing.names(last_word, passage.lost.word))
    else fail CannotResume.not_in_the_story
  if position + 1 == passages.size { fail CannotResume.story_is_over }
  Visit(passages, position + 1)
}

pub table CannotResume | message: LogLine {
  not_in_the_story     | "she never lost that word"
  story_is_over        | "that was her last word, so the story is over"
}

fn search_for(passage: Passage) -> Search { Search(passage.lost, passage.offer) }

// She names that file when the player leaves, and counts the secrets of every evening.
pub fn Visit.kept_in(take self, save_name: Str) -> Visit { Visit { ..self, save_name } }

pub fn Visit.is_over(self) -> Bool { @has_left or @words_found == @passages.size }

pub fn Visit.opening(self) -> List<Line> {
  (if @words_found == 0 { shop.welcome() } else { @welcome_back() }) + @lead_in()
}

// The opening of a visit that has been restored.
pub fn Visit.opening_on_return(self) -> List<Line> {
  if @words_found == @passages.size {
    return storybook.pages(@passages, @secrets, :whole) + [@last_line()]
  }

  @welcome_back() + @this_passage() + notebook.pages(@search)
}

fn Visit.welcome_back(self) -> List<Line> {
  shop.welcome_back(@passages[..@words_found].last().map(passage => copy passage.sequel))
}

fn Visit.this_passage(self) -> List<Line> {
  [storybook.heading(@passages, @words_found), :speech(@passages[@words_found].lead_in)]
}

fn Visit.lead_in(self) -> List<Line> { @this_passage() + [:speech(voice.clue(@search.clues[0]))] }

pub fn Visit.hear(edit self, line: Str) -> List<Line> {
  require not @is_over()

  spec earlier = old self
  spec heard = hearing.interpret(line, earlier.search.lost.word).heard

  // Naming the word moves the story on by one, whatever is stuck, and nothing else does.
  claim @passages == earlier.passages
  claim if hearing.names(line, earlier.search.lost.word) {
    @has_moved_on(earlier) and @has_rewarded(earlier, result)
  } else {
    @is_still_seeking(earlier)
  }

  // A guess or a chat changes the search, quitting ends the visit, and an unknown word uses up one
  // of her phrases. Any other line changes nothing.
  claim @has_left == (heard is :command(:quit))
  claim match heard {
    :the_word => true
    :guess(guess) => @search.has_taken_a_guess(earlier.search, guess)
    :command(:chat) => @search.has_had_a_chat(earlier.search)
    :command(:quit) | :unknown_word => identical(@search, earlier.search)
    else => identical(self, earlier)
  }

  // No guess can cost a chat.
  claim if not line.trim().starts_with("/") {
    @search.subject_changes <= earlier.search.subject_changes
  }

  // A chat ends with what's new, /story tells only what's earned, and an offer is her whole reply.
  claim match heard {
    :command(:chat) => {
      new_clues = @search.clues[earlier.search.clues.size..]
      result.last() == :speech(voice.after_chat(earlier.search.stuck_words(), new_clues))
    }
    :story(_) => every told in result {
      if told is :speech(words) { storybook.is_earned(words, @passages, @secrets) }
    }
    :misspelt_other_word(offers) => result == [:speech(voice.did_you_mean(offers))]
    else => true
  }

  interpretation = hearing.interpret(line, @search.lost.word)
  reply: List<Line> = match interpretation.heard {
    :the_word => @recover_word()
    :guess(guess) => {
      reaction = @search.consider(guess)
      voice.reaction(guess, reaction, @search.distractions, edit @phrasing)
    }
    :command(command) => @obey(command)
    :story(request) => storybook.pages(@passages, @secrets, request)
    :misspelt_lost_word => [:speech(voice.most_of_its_letters)]
    :misspelt_other_word(offers) => [:speech(voice.did_you_mean(offers))]
    :unknown_word => [:speech(voice.unknown_word(edit @phrasing))]
    :several_words => [:speech(voice.one_at_a_time)]
    :unknown_command | :nothing => [shop.reminder()]
  }

  if interpretation.needs_reminder { reply + [shop.reminder()] } else { reply }
}

// The next word, if there is one, starts afresh.
spec fn Visit.has_moved_on(self, earlier: Visit) -> Bool {
  @words_found == earlier.words_found + 1
    and (@words_found == @passages.size or @starts_at(@words_found))
}

// The word earns the rest of its passage, and the secret too if it took one chat at most.
spec fn Visit.has_rewarded(self, earlier: Visit, reply: [Line]) -> Bool {
  passage = earlier.passages.get(earlier.words_found) else return false
  reply.has(:speech(passage.sequel))
    and if earlier.search.subject_changes <= 1 {
      reply.has(:speech(passage.secret)) and @secrets == earlier.secrets + [Secret.earned]
    } else {
      @secrets == earlier.secrets + [Secret.missed]
    }
}

// Until the word is found, it doesn't change, and no clue or secret is lost.
spec fn Visit.is_still_seeking(self, earlier: Visit) -> Bool {
  @words_found == earlier.words_found
    and @search.lost == earlier.search.lost
    and @secrets == earlier.secrets
    and every clue in earlier.search.clues { @search.clues.has(clue) }
}

fn Visit.recover_word(edit self) -> List<Line> {
  require @words_found < @passages.size

  passage = @passages[@words_found]
  var lines: List<Line> = [
    :speech(voice.recognition(passage.lost.word, edit @phrasing)),
    :speech(passage.sequel),
  ]
  if @search.chats_to_spare() >= 0 {
    lines += [:action(shop.confiding(edit @phrasing)), :speech(passage.secret)]
    @secrets.push(:earned)
  } else {
    @secrets.push(:missed)
  }

  @words_found += 1
  if @words_found == @passages.size { return lines + [shop.ending(), @last_line()] }
  @search = search_for(@passages[@words_found])
  lines + @lead_in()
}

fn Visit.last_line(self) -> Line {
  heard = @secrets.count(secret => secret == :earned)
  if @save_name is none {
    shop.secrets_today(heard)
  } else {
    shop.secrets_in_all(heard, @passages.size)
  }
}

fn Visit.obey(edit self, command: Command) -> List<Line> {
  match command {
    :chat => @chat()
    :notes => notebook.pages(@search)
    :help => [shop.help()]
    :quit => @leave()
  }
}

fn Visit.chat(edit self) -> List<Line> {
  had_stuck = @search.stuck_words()
  returned = @search.change_subject()
  shop.small_talk(edit @phrasing) + [:speech(voice.after_chat(had_stuck, returned))]
}

pub fn Visit.leave(edit self) -> List<Line> {
  @has_left = true
  shop.goodbye(@way_back())
}

// The option that leads back to this passage, if it takes one.
fn Visit.way_back(self) -> Text? {
  if @save_name is some(name) { return "--save {script.unbroken(name)}" }
  @passages[..@words_found].last().map(passage => "--after {passage.lost.word.spelling}")
}

// All that a visit has to remember. A finished one has the search for the last word.
pub data SavedVisit { secrets: List<Secret>, search: SavedSearch, phrasing: Phrasing }

pub SavedVisit is Bytes { is_saved = true }

pub fn Visit.saved(self) -> SavedVisit {
  SavedVisit { secrets: @secrets, search: @search.saved(), phrasing: @phrasing }
}

// Returns none if it isn't a visit to this story.
pub fn restore(passages: [Passage], saved: SavedVisit) -> Visit? {
  words_found = saved.secrets.size
  if words_found > passages.size { return none }
  passage = try passages.get(min(words_found, passages.size - 1))

  Visit {
    passages: copy passages,
    words_found,
    search: try search.restore(passage.lost, saved.search),
    secrets: saved.secrets,
    phrasing: saved.phrasing,
  }
}

// Her replies depend only on the visit, so they're the same after a break as without one.
pub proof fn a_visit_is_restored(visit: Visit) {
  require visit.search.is_in_her_words()
  claim if restore(visit.passages, visit.saved()) returns restored {
    restored is some(back)
      and back.passages == visit.passages
      and back.words_found == visit.words_found
      and back.search == visit.search
      and back.secrets == visit.secrets
      and identical(back.phrasing, visit.phrasing)
      and not back.has_left
  }

  search.a_search_is_restored(visit.search)
}
