# Reviews

## 2027-01-08, of b184e3d
### What I tried
- "Did you mean...?" on 14,305 random misspellings across all fifteen passages, against a separate
  count of the slips. Every offer was right.
- 150 random games of 80 lines, each played straight through, and again in five sittings with
  `--save` and with misspellings mixed in. The other replies were the same word for word, and the
  notes agreed with her comparisons.
- All her words against each lost word, reading the top of each ranking. Endings, accents,
  apostrophes, control characters, a 20 MB word, millions of words on a line and 20,000 chats. None
  of the large inputs took a second.
- A save cut short at every length, and with a bit flipped in every byte. All were refused and left
  alone. Also odd file names, links, a file replaced during a game, and piping the game into itself.

### Bugs, worst first
**1. Pointing a link at another saved game lets a running game wipe it, even while it's in use.**

    printf 'thimble\nbarometer\nparachute\n' | tmp/main --save ann
    tmp/main --save bob < /dev/null
    ln -s bob current
    tmp/main --save current    # terminal 1: Bob's game, at word 1. Leave it open.
    ln -sfn ann current
    tmp/main --save current    # terminal 2: Ann's game, at word 4. Type apprentice, then /quit.
                               # Now type /quit in terminal 1.
    tmp/main --save ann

Ann's game should open at word 5. NOTES.md allows a link, and its rule 16 says that only one running
game uses a file at a time, and that the file holds all that I've seen. Terminal 1 should have kept
to `bob`, or stopped and said why. Instead both games ran, and ended with status 0 and no warning.
`ann` opens at word 1, with Bob's game in it, and her four words and secrets are gone. It also
happens without terminal 2.

**2. She doesn't know some of her own words when they're correctly spelt with an ending.** NOTES.md
says that a plural, or a word with ED or ING, is taken as the plain word.

| Seeking       | Typed               | Should be    | She says                            |
|-|-|-|-|
| VENTRILOQUIST | mimicking, mimicked | MIMIC        | "That's not a word I keep in stock" |
| CHRYSANTHEMUM | dying               | DIE          | "That's not a word I keep in stock" |
| THIMBLE       | knives, shelves     | KNIFE, SHELF | "That's not a word I keep in stock" |
| THIMBLE       | scarves             | SCARF        | "Did you mean SCALES, love?"        |
| THIMBLE       | tying               | TIE          | "Did you mean THING, love?"         |

She lacks "wives", "wolves", "thieves" and "geese" too. "mimic", "died" and "knifes" each earn a clue
in those passages, so the player gives up on a good guess.

### For the owner to decide
- **A slip of the lost word can steer you away from it.** This is the open question in NOTES.md. Of
  the 118 ways to swap two neighbouring letters in a lost word, 14 don't get "most of its letters",
  all in THIMBLE, LAPEL and GONDOLA. "laple" is offered LADLE, "thibmle" THISTLE, and "godnola" is a
  word that she lacks. So is "manakin", though she accepts "manikin", and "gandala" is offered
  SANDAL. Should these all get "most of its letters"?
- **A file that's replaced during a game is overwritten without a word.** Copy a game that's further
  on over FILE, or move any other file there, and the next reply replaces it, even on leaving. Should
  she stop instead?
- **Deleting FILE.lock during a game lets a second one in,** and the last to reply wipes the other's
  progress. README.md only says that it's safe to delete when no game is running.
- **The ties give some answers that a player would dispute.** For GONDOLA, "CARRY is nearer in
  meaning than FERRY". For CHRYSANTHEMUM, "MOP is nearer in meaning than PLANT". For HEIRLOOM, LOCKET
  is tied, but RING and WATCH are cold, and so is THIMBLE, which is the heirloom in her story.
- **The way back isn't quoted.** With `--save 'my game'`, she says to run it with `--save my game`,
  which is refused if it's typed as shown.

## 2027-01-08, second review, of d6605f2
The code hasn't changed since the review above, so its bugs and questions still stand.

### What I tried
- Reading her pronunciations, and the lists in src/by_ear/, for a rhyme, ending or vowel that she'd
  be wrongly sure of. I found none. I also read the top of each ranking in sound, looked for
  sound-alikes that are cold and for words listed twice, and chatted each word to its last letter.
- A real terminal, with Ctrl-C, Ctrl-D, a hang-up, a stopped game, and five idle minutes. Also CRLF,
  closed or full streams, a limit on the file's size, and bad or repeated options.
- Eight games started at once on one new file, 100 times: just one ran each time. 200 games killed
  at random moments: each reopened with every guess that she had answered.
- Chains of links, linked folders, a link to nothing, and a FILE.lock that's some other file.
- A game saved before "Did you mean...?" was added. It gave the same replies in today's program, and
  in a scratch copy with more words.

### Bugs, worst first
Neither loses any data.

**1. For HEIRLOOM, CLIMB sounds as near as HEIR, and PLUM nearer than HAIR.** Start each row afresh,
with `tmp/main --after cataract`.

| Typed            | She says                                                    |
|-|-|
| heir, then climb | "In sound, there's little to choose between CLIMB and HEIR." |
| air, then lamb   | "In sound, there's little to choose between LAMB and AIR."   |
| hair, then plum  | "PLUM is nearer in sound than HAIR."                         |

The first word should be the nearer each time. SPEC.md says that her comparisons reflect real
closeness in sound, and README.md that it favours rhythm and vowels. HEIR and AIR are the whole of
the stressed syllable, and HAIR rhymes with it. CLIMB, LAMB and PLUM have neither its rhythm nor
either of its vowels. The notes mislead in the same way: PLUM is warm in sound, and HAIR is cold.

**2. She takes two spellings of JEWELLERY for two words.** In a new game, "jewelery" gets "Did you
mean JEWELLERY or JEWELRY, love?" The ticket says that a word with several spellings is offered once,
in the spelling that she always says, as COLOUR is. And "jewelry" after "jewellery" is a new guess,
where "color" after "colour" gets "We've had COLOUR, love." Seeking HEIRLOOM, she even says "there's
little to choose between JEWELRY and JEWELLERY", and the notes list both.

### For the owner to decide
- **Adding a passage as README.md says can make finished games unreadable.** It says to add passages
  at the end, for the sake of saved games. I added a sixteenth in a scratch copy, and opened games
  that today's program had finished. One whose last word was found at the first guess went on to
  word 16. One that had "bloom" before "heirloom" was refused with "it isn't a whole, undamaged saved
  game", as were the other two that I tried. The program as it's committed doesn't do this, but it
  needs mending before the story grows.
- **A word with a long run of the lost word's letters can be cold in sound.** For CATARACT, "CORDUROY
  is nearer in sound than CATARRH". For BAROMETER, LOBSTER beats BAROGRAPH, and for CHANDELIER, SHOVEL
  beats CANDELABRA. The winners do share a rhythm, vowel or first sound, so this may be as meant.
- **A hard link lets a second game in.** After `ln game other`, both run at once, despite rule 16.
  The first save parts them without a word, so neither is overwritten, but one name is left behind.
- **A stray key inside a word gets "One word at a time".** "need;e" and "need1e" aren't offered
  NEEDLE. Nor does "air loom" get "most of its letters" for HEIRLOOM, though "airloom" does.
