# Notes

## Open questions
- Should "is it a" and the like count when several words are run together? She drops them first, as
  she does everywhere else. So "a prentis" isn't heard as a slip of APPRENTICE, though "aprentis"
  is, and "her loom" is the guess LOOM. Counting them would make "a nimble" a slip of THIMBLE.

## Rules that must always hold
1. The word I'm looking for doesn't change until I've found it.
2. If I type the word, she knows it, however muddled she is. No other word moves the story on.
3. Whatever she says she's sure of is true, including the number of syllables.
4. When she says that one guess is nearer than another, in sound or in meaning, it is.
5. A word that gets stuck stays stuck until the subject changes, and no longer.
6. She never gives the word away, even to ask if I meant it, and I never lose a clue that I've
   earned.
7. I can't reach a dead end: there's always a way to get more help, up to the word's last letter.
8. My notes never call a guess cold if it stirred a clue, and never disagree with a comparison that
   she made. A guess that releases a clue, or stirs one that's held back, is warm in that clue's way.
9. A cold guess only sets her mind wandering, and is never nearer than one that's warm in that way.
10. A word with a particular tie to the lost thing is warm in meaning, and nearer than one that's
    only of the same broad sort: after a guess, when her mind wanders, and in my notes.
11. Any word that she names can be typed back as it is, and is taken as a guess.
12. Only /chat spends a chat, and it never brings back a wrong word that I've already guessed.
13. She says that I'm warm only of a word that my notes list as warm in meaning.
14. With `--save`, leaving and coming back changes nothing: each later reply is, word for word, what
    it would have been had I stayed.
15. /story never tells me a passage that I haven't reached, a secret that I haven't earned, or the
    word that I'm seeking. It isn't a chat, and changes nothing.
16. Whatever is refused or goes wrong, the save file is left as it was, or holds a whole game with
    all that I've seen. Only one running game uses it at a time, or else the first to find it
    changed stops.
17. Looking inside the save file doesn't show me the word that I'm seeking, or a clue or secret that
    I haven't been told.
18. Every game that the program has saved still opens, with its place, clues and secrets, even after
    words are added to her vocabulary, or two of them become one.
19. "Did you mean...?" costs me nothing and changes nothing: every later reply, my notes included, is
    what it would have been had I not typed that line.
20. A word that she knows is always taken as I typed it, and never questioned.
21. She never writes over a file that holds anything but the game that she last read or saved there.
22. A near miss in spelling the word that I'm seeking never sends me to another word, and never
    gives the word away.

## Other rules
- She recognizes the word anywhere in a line, in any case, split up, with an ending, or in a listed
  misspelling.
- Otherwise a line is one guess. "Is it a" and the like are ignored before and after it. Several
  words are refused, unless they join into one of hers, as "pin cushion" does.
- "That's got most of its letters" comes before that refusal, and before "Did you mean...?". It goes
  to any word on the line that she doesn't know, or to all the words run together, if that's within
  the allowed slips of a listed spelling of the lost word, is within one letter in four of it, or
  starts with two thirds of it.
- A plural, or a word with ED or ING, is taken as the plain word, which is what she repeats and
  compares. That goes by spelling alone, so "pasted" is PAST. A form that could be of two words is
  always the same one, so "lives" is LIVE and never LIFE. A synonym is a word of its own.
- Slips are made one after another, so two can touch the same letters: "nedxele" is two from NEEDLE.
  The letters that she counts are those of the word alone, without "is it a" and the like.
- She may ask if I meant a word that I've already guessed, or one that she loses in another passage.
  An irregular plural counts as a spelling, so "teath" is offered TOOTH. Apart from "leaves", "men"
  and "women", one in VES or MEN counts as an ending instead.
- A guess releases one clue at most. Repeating one changes nothing, even after a chat.
- Two words end on the same sound if they agree from the last vowel on, whatever the stress. So
  PALACE and KISS both end like APPRENTICE.
- One word can be stuck in meaning, and one in sound. Her own wrong word sticks if it's said back.
- A word sticks because it could be mistaken for the lost one: it shares about half of its senses or
  sound. Ties don't come into it, so FLU can stick for CATARACT, and EYE, which is nearer, can't.
- A chat brings back every clue that was held back. If there are none, it brings the next of: the
  rhythm, a wrong word, each recollection, the number of letters, and then the letters one by one.
- Chats pass over her wrong word once it's been guessed in this search, with or without an ending.
  A clue that the guess earned, such as "It rhymes with CYMBAL", still comes back if it was held
  back. A passage that opens with her wrong word always does.
- She compares a guess with the best earlier one, in each way in which it's at least warm. Two that
  are within 5 points in 100 count as level, unless a tie, warmth in meaning or sounding nothing
  like the lost word sets them apart. So in sound, two others that are just either side of the warm
  line can be level, as HILL and ILL are for THIMBLE.
- She never compares a word that she doesn't know, since she'd be making the answer up.
- Her accent is northern English with every written R sounded, but with a long A in GLASS and BATH.
  Words have their British stress, so CAROUSEL rhymes with LAPEL. The lost words have the same
  syllables and stress in British and American speech.
- When her mind wanders, only a close sound-alike can draw her past a word with a particular tie.
  She points out a tied word if it's nearer than the guess.
- If a new guess has a particular tie and only sets her wandering, she adds "You're warm with
  GARDEN, I'm sure of that." That replaces "nothing's coming" and the like, and follows a word that
  she points out or a stuck one that she comes round to. She never says it of a guess with no tie.
  It isn't a clue: it costs nothing, no stuck word holds it back, and the notes don't repeat it.
- Without a slash, only `quit` and `?` are commands. `help`, `chat`, `hint`, `change the subject`,
  `change subject`, `exit` and `goodbye` are heard like any other line, and the one-line reminder of
  the commands follows her reply. Case and punctuation don't matter, but "is it help" gets none.
- /story can be in any case, and needs no space before its number, which is plain digits. Anything
  else after it, even a full stop, gets the note on how to use it. A longer word, such as
  /storybook, is an unknown command.
- Nothing is random. Without `--save` nothing is written, and the count of secrets is for this visit
  alone. With it, the count is for every evening, out of all 15, even if `--after` skipped some.
- A saved game that began with `--after` recaps the last passage that was skipped, until a word is
  found. Coming back to a game doesn't write to its file until the first reply.
- If a saved game has two spellings of one word as guesses, they come back as one.
- A file that's refused, or a save that fails, ends the game with status 1. Only a plain file, or a
  link to one, can hold a game.
- The game's own file is an empty FILE.lock, which stays there afterward. If FILE is a link, it's
  beside the file that the link led to when the game began. She keeps to that file, even if the link
  is then deleted or replaced, though she still names FILE when I leave.
