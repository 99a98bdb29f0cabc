When she loses a word, type a guess. One that's like it in meaning or in sound can jog her memory.
  But a near guess with nothing new in it gets stuck in her way, so come at the word from different
  sides. Whatever she's sure of is true.
/chat changes the subject, which clears her head and brings back a clue. Find a word with one chat
  at most, and she'll tell you a secret.
/notes shows what you have. /story reads her story back, and /story 2 just its second passage. /help
  repeats this, and /quit leaves.
To keep your game between evenings, run it with --save FILE.
