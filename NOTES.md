# Notes

## Rules that must always hold
1. The word that I'm seeking doesn't change until I type it. Then she knows it, however muddled she
   is, and no other word moves the story on.
2. She never gives the word away, even to ask if I meant it. A near miss in spelling it never sends
   me to another word.
3. Whatever she says she's sure of is true, including the number of syllables.
4. When she says that one guess is nearer than another, in sound or in meaning, it is. My notes
   never disagree, and any word that she calls warm is warm in meaning there.
5. A guess that stirs a clue, even one that's held back, is warm in that clue's way. A cold guess
   only sets her mind wandering, and is never nearer than one that's warm in that way.
6. A word with a particular tie to the lost thing is warm in meaning, and nearer than one that's
   only of the same broad sort: after a guess, when her mind wanders, and in my notes.
7. A word that gets stuck stays stuck until the subject changes, and no longer.
8. I never lose a clue that I've earned, and there's always a way to get more help, up to the word's
   last letter.
9. Only /chat spends a chat, and it never brings back a wrong word that I've already guessed.
10. A word that she knows is taken as I typed it, and never questioned. She knows every word that
    she names, so I can type it back as a guess.
11. "Did you mean...?" and /story cost me nothing and change nothing: every later reply, my notes
    included, is what it would have been had I not typed that line.
12. /story never tells me a passage that I haven't reached, a secret that I haven't earned, or the
    word that I'm seeking.
13. With `--save`, leaving and coming back changes nothing: each later reply is, word for word, what
    it would have been had I stayed.
14. She only writes over the game that she last read or saved in that file. So only one running game
    uses it at a time, or else the first to find it changed stops. Whatever is refused or goes
    wrong, the file is left as it was, or holds a whole game with all that I've seen.
15. Looking inside the save file doesn't show me the word that I'm seeking, or a clue or secret that
    I haven't been told.
16. Every game that the program has saved still opens, with its place, clues and secrets, even after
    words are added to her vocabulary, or two of them become one.

## Other rules

### How she hears a line
- She recognizes the word anywhere in a line, in any case, split up, with an ending, or in a listed
  misspelling.
- Otherwise a line is one guess. Several words are refused, unless they run together into one of
  hers, as "pin cushion" does. Anything but a letter parts two words, so "need;e" is refused.
- "Is it a" and the like are dropped from both ends of a guess, before its words are run together or
  its letters are counted. So "a prentis" isn't a slip of APPRENTICE, though "aprentis" is, and "her
  loom" is the guess LOOM.
- Endings go by spelling alone, so "pasted" is PAST. A form that could be of two words is always the
  same one, so "lives" is LIVE and never LIFE. A synonym is a word of its own.
- `help`, `chat`, `hint`, `change the subject`, `change subject`, `exit` and `goodbye` are heard
  like any other line, except that she never asks what I meant, and the one-line reminder of the
  commands follows her reply. Case and punctuation don't matter, but "is it help" gets no reminder.
- /story can be in any case, and needs no space before its number, which is plain digits. Anything
  else after it, even a full stop, gets the note on how to use it. A longer word, such as
  /storybook, is an unknown command.

### Misspellings
- "That's got most of its letters" comes before the refusal of several words. It goes to any word on
  the line that she doesn't know, or to all the words run together, if that's within the allowed
  slips of a listed spelling of the lost word, is within one letter in four of the word, or starts
  with two thirds of it.
- Slips are made one after another, so two can touch the same letters: "nedxele" is two from NEEDLE.
- She may ask if I meant a word that I've already guessed, or one that she loses in another passage.
- An irregular plural counts as a spelling, so "teath" is offered TOOTH. Apart from "leaves", "men"
  and "women", one in VES or MEN counts as an ending instead, so "knivez" is offered nothing.

### Clues and stuck words
- A guess releases one clue at most. Repeating one changes nothing, even after a chat.
- Her accent is northern English with every written R sounded, but with a long A in GLASS and BATH.
  Words have their British stress, so CAROUSEL rhymes with LAPEL. The lost words have the same
  syllables and stress in British and American speech.
- Two words end on the same sound if they agree from the last vowel on, whatever the stress. So
  PALACE and KISS both end like APPRENTICE.
- A word sticks because it could be mistaken for the lost one: it shares about half of its senses or
  sound. Ties don't come into it, so FLU can stick for CATARACT, and EYE, which is nearer, can't.
  Her own wrong word sticks if it's said back.
- If no clue was held back, a chat brings the next of: the rhythm, her wrong word, each
  recollection, the number of letters, and then the letters one by one.

### Comparing and wandering
- Two guesses that are within 5 points in 100 count as level, unless a tie, warmth in meaning or
  sounding nothing like the lost word sets them apart. So in sound, two others that are just either
  side of the warm line can be level, as HILL and ILL are for THIMBLE.
- She never compares a word that she doesn't know, since she'd be making the answer up.
- When her mind wanders to a tied word, she points it out if it's nearer than the guess.
- "You're warm with GARDEN, I'm sure of that" replaces "nothing's coming" and the like, and follows
  a word that she points out or a stuck one that she comes round to. It isn't a clue: it costs
  nothing, no stuck word holds it back, and the notes don't repeat it.
- Nothing is random.

### Saving
- Without `--save`, the count of secrets is for this visit alone. With it, the count is out of all
  15, even if `--after` skipped some.
- A saved game that began with `--after` recaps the last passage that was skipped, until a word is
  found.
- Coming back to a game doesn't write to its file until the first reply.
- If a saved game has two spellings of one word as guesses, they come back as one.
- Only a plain file, or a link to one, can hold a game.
- If FILE is a link, the lock is beside the file that it led to when the game began. She still names
  FILE when I leave, even if the link has been deleted or replaced.
