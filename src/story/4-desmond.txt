title: Skelby, 1961
lead-in: We were married at Skelby, and Mother got the silk out from under the mattress. Eighteen
  years she'd slept on my dress. But there were those who didn't care for a Jamaican in the chapel,
  and the shop that had a window full on Friday had somehow sold right out of...
word: confetti
wrong word: spaghetti
offer: rhythm
clue party: It's no use to anybody, but it isn't a proper do without it.
clue small: You're finding it for months after, in your turn-ups.
clue colour: It's mostly pink and blue.
clue wedding: The minister has a notice up about it, by the gate.
clue paper: It's only paper. Little bells and horseshoes.
clue fall: It comes down like snow.
clue throw: People throw it at you, and you're meant to be pleased.
tie for: throw toss scatter sprinkle fall drop celebration colour colourful
tie made of: paper tissue
tie found with: wedding marriage marry bride groom bridesmaid church chapel party parade carnival
  ceremony
tie like: rice petal blossom snow snowflake blizzard shower streamer glitter sequin horseshoe
sequel: Confetti. So we came out to an empty street. And there stood Mr Adler, who'd come on three
  buses, with a pillowcase. He'd sat up all night with the pinking shears and his whole book of
  samples. I was married in a blizzard of the best worsted in Yorkshire.
secret: The street wasn't quite empty. The old constable was there, at the back. He shook my hand, and
  felt my sleeve between his finger and thumb, and said, I always wondered what she'd had.

title: Chapeltown, 1969
lead-in: We took this shop, and along came Ruth. When she was six she had the measles, badly, and had
  to lie three weeks in a dim room. I'd no money for presents and I was frantic. Desmond went through
  my sweepings, and shut himself in the shed, and came out with a...
word: kaleidoscope
wrong word: collide
offer: use
clue toy: It was only to keep a child quiet. It rattled a bit, but that wasn't the point of it.
clue hollow: He'd made it from the tube out of a roll of lining.
clue glass: There were three strips of mirror inside.
clue colour: It had all my odd beads and sequins in the end, every colour.
clue turn: You turned it, and everything tumbled.
clue look: You shut one eye, and pointed it at the window.
clue pattern: It never made the same pattern twice.
tie for: look see sight eyesight vision pattern colour colourful symmetry shape reflection illusion
  light turn twist spin play
tie made of: mirror glass tube cylinder cardboard bead sequin lens prism
tie found with: eye child
tie like: toy telescope spyglass viewmaster stereoscope zoetrope mosaic rainbow snowflake
sequel: Kaleidoscope. She never put it down. She's sixty-three now and designs carpets for airports,
  and every time I go through Manchester I think, that's my sweepings, that is.
secret: There was one green stone in it that she loved best. It was out of my engagement ring. I'd
  told him that it needed some green. I said I'd lost it down the sink, and he let me say so.

title: Abroad, 1986
lead-in: We had our honeymoon twenty-five years late, with a coach party. Desmond had been putting by
  for it in a piano stool. And on the last night he went and spent the whole of what was left on forty
  minutes in a... I said, Desmond, we could have had a new boiler, and here we are in a...
word: gondola
wrong word: gorgonzola
offer: rhythm
clue black: It was black and shiny, like a dress shoe, and turned up at the toe.
clue long: It was very long and thin, and a bit lopsided.
clue love: You're supposed to hold hands in them.
clue vehicle: It was like a taxi, only slower, and the driver had a striped jersey.
clue push: The man stood up behind us, with just the one oar.
clue water: I trailed my fingers, till I saw what was floating by.
clue italy: Well, it was Venice. What else would you be in?
tie for: ride row travel journey float romance love honeymoon carry push
tie made of: wood
tie found with: venice italy italian canal lagoon river water bridge gondolier oar pole paddle
tie like: boat punt canoe rowboat skiff
sequel: A gondola. And the man started singing, and I saw Desmond's face, because he was a quarter
  tone flat. He bore it as far as the Rialto. Then he stood up and gave him the note, and they did the
  rest together, and people clapped from the bridges. I never did miss the boiler.
secret: I'd not been on water since my father. I never told Desmond that, and I thought he'd not
  noticed. But he'd asked the man beforehand to keep where I could touch the wall.
