# Notes

## Open questions
- What is "real closeness"? Here it's measured from her hand-written vocabulary, which gives each
  word a pronunciation and a set of senses. She never compares a word that isn't in it, since
  she'd be making the answer up.
- Whose accent? Hers, which is northern English with every written R sounded. The missing words
  have the same syllables and stress in British and American speech.
- Must every guess release a clue or lodge? Here a near one does. A far one stirs up other words.

## Rules that must always hold
1. The word I'm looking for doesn't change until I've found it.
2. If I type the word, she knows it, however muddled she is. No other word moves the story on.
3. Whatever she says she's sure of is true, including the number of syllables.
4. When she says that one guess is nearer than another, in sound or in meaning, it is.
5. A word that gets stuck stays stuck until the subject changes, and no longer.
6. She never gives the word away, and I never lose a clue that I've earned.
7. I can't reach a dead end: there's always a way to get more help, up to the word's last letter.
