# Reviews

## 2027-01-08, of b184e3d
### What I tried
- "Did you mean...?" on 14,305 random misspellings across all fifteen passages, against a separate
  count of the slips. Every offer was right.
- 150 random games of 80 lines, each played straight through, and again in five sittings with
  `--save` and with misspellings mixed in. The other replies were the same word for word, and the
  notes agreed with her comparisons.
- All her words against each lost word, reading the top of each ranking. Endings, accents,
  apostrophes, control characters, a 20 MB word, millions of words on a line and 20,000 chats. None
  of the large inputs took a second.
- A save cut short at every length, and with a bit flipped in every byte. All were refused and left
  alone. Also odd file names, links, a file replaced during a game, and piping the game into itself.

### Bugs, worst first
**1. Pointing a link at another saved game lets a running game wipe it, even while it's in use.**

    printf 'thimble\nbarometer\nparachute\n' | tmp/main --save ann
    tmp/main --save bob < /dev/null
    ln -s bob current
    tmp/main --save current    # terminal 1: Bob's game, at word 1. Leave it open.
    ln -sfn ann current
    tmp/main --save current    # terminal 2: Ann's game, at word 4. Type apprentice, then /quit.
                               # Now type /quit in terminal 1.
    tmp/main --save ann

Ann's game should open at word 5. NOTES.md allows a link, and its rule 16 says that only one running
game uses a file at a time, and that the file holds all that I've seen. Terminal 1 should have kept
to `bob`, or stopped and said why. Instead both games ran, and ended with status 0 and no warning.
`ann` opens at word 1, with Bob's game in it, and her four words and secrets are gone. It also
happens without terminal 2.

**2. She doesn't know some of her own words when they're correctly spelt with an ending.** NOTES.md
says that a plural, or a word with ED or ING, is taken as the plain word.

| Seeking       | Typed               | Should be    | She says                            |
|-|-|-|-|
| VENTRILOQUIST | mimicking, mimicked | MIMIC        | "That's not a word I keep in stock" |
| CHRYSANTHEMUM | dying               | DIE          | "That's not a word I keep in stock" |
| THIMBLE       | knives, shelves     | KNIFE, SHELF | "That's not a word I keep in stock" |
| THIMBLE       | scarves             | SCARF        | "Did you mean SCALES, love?"        |
| THIMBLE       | tying               | TIE          | "Did you mean THING, love?"         |

She lacks "wives", "wolves", "thieves" and "geese" too. "mimic", "died" and "knifes" each earn a clue
in those passages, so the player gives up on a good guess.

### For the owner to decide
- **A slip of the lost word can steer you away from it.** This is the open question in NOTES.md. Of
  the 118 ways to swap two neighbouring letters in a lost word, 14 don't get "most of its letters",
  all in THIMBLE, LAPEL and GONDOLA. "laple" is offered LADLE, "thibmle" THISTLE, and "godnola" is a
  word that she lacks. So is "manakin", though she accepts "manikin", and "gandala" is offered
  SANDAL. Should these all get "most of its letters"?
- **A file that's replaced during a game is overwritten without a word.** Copy a game that's further
  on over FILE, or move any other file there, and the next reply replaces it, even on leaving. Should
  she stop instead?
- **Deleting FILE.lock during a game lets a second one in,** and the last to reply wipes the other's
  progress. README.md only says that it's safe to delete when no game is running.
- **The ties give some answers that a player would dispute.** For GONDOLA, "CARRY is nearer in
  meaning than FERRY". For CHRYSANTHEMUM, "MOP is nearer in meaning than PLANT". For HEIRLOOM, LOCKET
  is tied, but RING and WATCH are cold, and so is THIMBLE, which is the heirloom in her story.
- **The way back isn't quoted.** With `--save 'my game'`, she says to run it with `--save my game`,
  which is refused if it's typed as shown.
