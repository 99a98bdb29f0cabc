// Saving a search, and restoring it.
part of search

// A search without its lost word. Guesses go by their spellings, so her vocabulary is free to grow.
pub data SavedSearch {
  clues: List<SavedClue>,
  held_back: List<SavedClue>,
  guesses: List<Text>,
  distractions: List<(Text, Channel)>,
  subject_changes: Size,
}

pub fn Search.saved(self) -> SavedSearch {
  SavedSearch {
    clues: @clues.map(clue => @lost.save_clue(clue)),
    held_back: @held_back.map(clue => @lost.save_clue(clue)),
    guesses: @guesses.map(guess => copy guess.spelling),
    distractions: @distractions.map(stuck => (copy stuck.word.spelling, stuck.channel)),
    subject_changes: @subject_changes,
  }
}

// Returns none if what was saved would break the rules of a search for this word.
pub fn restore(lost: LostWord, saved: SavedSearch) -> Search? {
  claim if result is some(search) { search.lost == lost }

  told = try all_or_none(saved.clues.map(clue => lost.restore_clue(clue)))
  held_back = try all_or_none(saved.held_back.map(clue => lost.restore_clue(clue)))
  guesses = without_repeats(try all_or_none(saved.guesses.map(restore_guess)))
  distractions = try all_or_none(saved.distractions.map(restore_distraction))

  if guesses.any(guess => guess.spelling == lost.word.spelling)
      or distractions.any(stuck => not guesses.has(stuck.word))
      or Channel.all.any(channel => distractions.count(stuck => stuck.channel == channel) > 1)
      or held_back.any(clue => told.has(clue) or clue is :wrong_word(_))
      or held_back.any(clue => not distractions.any(stuck => stuck.holds_back(clue))) {
    return none
  }

  Search {
    lost,
    clues: told,
    held_back,
    guesses,
    distractions,
    subject_changes: saved.subject_changes,
  }
}

fn all_or_none<T: Equal>(take items: List<T?>) -> List<T>? {
  claim match result {
    some(all) => all.size == (old items).size and every at, item in old items { item == all[at] }
    none => any item in old items { item is none }
  }

  var all = List<T>()
  for item in take items { all.push(try item) }
  all
}

fn restore_guess(spelling: Text) -> Word? { try vocabulary.find(spelling) }

fn restore_distraction(saved: (Text, Channel)) -> Distraction? {
  (spelling, channel) = saved
  Distraction { word: try vocabulary.find(spelling), channel }
}

// Two guesses in a saved game may since have become spellings of one word.
fn without_repeats(words: [Word]) -> List<Word> {
  claim has_no_repeats(result)
  claim every word in words { result.has(word) }
  claim if has_no_repeats(words) { result == words }

  var distinct = List<Word>()
  for word in words { distinct.push_unique(word) }
  distinct
}

fn Distraction.holds_back(self, clue: Clue) -> Bool {
  (@channel == :meaning) == (clue is :recollection(_))
}

pub spec fn Search.is_in_her_words(self) -> Bool {
  (every guess in @guesses { vocabulary.find(guess.spelling) == guess })
    and (every clue in @clues { clues.is_in_her_words(clue) })
    and every clue in @held_back { clues.is_in_her_words(clue) }
}

pub proof fn a_search_is_restored(search: Search) {
  require search.is_in_her_words()
  claim if restore(search.lost, search.saved()) returns restored { restored == search }

  (lost, saved) = (search.lost, search.saved())
  prove every clue in search.clues { lost.restore_clue(lost.save_clue(clue)) == clue } by {
    clues.a_clue_is_restored(lost, clue)
  }

  prove if all_or_none(saved.clues.map(clue => lost.restore_clue(clue))) returns restored {
    restored == search.clues
  }

  prove if all_or_none(saved.held_back.map(clue => lost.restore_clue(clue))) returns restored {
    restored == search.held_back
  }

  prove if all_or_none(saved.guesses.map(restore_guess)) returns restored {
    restored == search.guesses
  }

  prove if all_or_none(saved.distractions.map(restore_distraction)) returns restored {
    restored == search.distractions
  }

  // So it's the search's own parts that are checked, and they keep its rules.
  prove Channel.all.all(
    channel => search.distractions.count(stuck => stuck.channel == channel) <= 1
  )
}
