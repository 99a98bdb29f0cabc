title: The Empire, 1957
lead-in: I got a place in the wardrobe at the Empire, twice nightly, sewing people back into things.
  My first private order was from a Mr Valentine. Two dress suits, exactly alike, only one was to be
  a nineteen-inch chest. Well, I didn't know then that he was a...
word: ventriloquist
wrong word: contortionist
offer: rhythm
clue theatre: He was fourth on the bill, after the sea lions.
clue person: He was the shyest man I ever met. His partner was the rude one.
clue funny: He fed the lines, and never got a laugh of his own.
clue pretend: It was all a trick, and everybody knew, and it still worked.
clue throw: They say you throw it, though nothing leaves your hand.
clue mouth: He grew a moustache, to help with the Bs.
clue speak: He did all the talking for the pair of them.
clue figure: The small suit needed a slit up the back, for his arm.
tie for: speak talk voice throw pretend imitate trick illusion joke laugh funny act performance show
tie found with: dummy puppet doll marionette mouth lip throat tongue stage theatre audience
  pantomime matinee figure
tie like: puppeteer impressionist impersonator mimic comedian comic entertainer performer
sequel: Ventriloquist. And at the fitting the little one looked me up and down and said, he thinks
  you're smashing, but he'll never say. Mr Valentine went scarlet and told him to be quiet. I'm the
  only woman I know who's had to let a block of wood down gently.
secret: I did go to tea with them, once. He left Archie in the case, to show he could, and we sat for
  an hour without one word. In the end I said, oh, get him out. We had a lovely time.

title: The Empire, 1959
lead-in: It was the last night of Aladdin, and the soprano went for her top C. She'd never got it
  before. I was in the wings with a mouthful of pins, and there came a sort of a sigh from the front
  of the house, and that was the end of the...
word: chandelier
wrong word: cavalier
offer: use
clue precious: It was there to make people feel rich. It had come from Bohemia in nine crates.
clue large: It weighed as much as a pony.
clue ornament: It took two men a week to dust it.
clue glass: It tinkled whenever a tram went by.
clue hang: It had hung by the one chain since Queen Victoria.
clue ceiling: You had to tip your head back to see it.
clue light: It was candles once, then gas, then sixty bulbs.
tie for: light lighting shine glow sparkle bright decoration ornament
tie made of: glass crystal candle bulb prism pendant bead brass chain
tie found with: ceiling roof dome hang dangle ballroom palace hall theatre opera hotel castle room
tie like: candelabra lustre lamp lantern candlestick sconce icicle
sequel: The chandelier! Straight down into the pit. Nobody was hurt, as the band had seen her take
  the breath. But it made a shocking mess of the piano, and on the Monday they sent for a man to
  see to it. I've had a soft spot for sopranos ever since.
secret: It wasn't the top C. I'd been drying tights on the winch up in the roof, all that season, and
  I may have moved a lever. You're the first I've told. I think they've stopped looking.

title: The Empire, still 1959
lead-in: The man was Desmond Clarke, two years off the boat from Kingston and wearing the thinnest
  coat I ever saw. He hardly spoke. He put his bag down by my machine, listened to me treadle, and
  said I was rushing. And next day he left on my table a little...
word: metronome
wrong word: microphone
offer: wrong_word
clue wood: It was walnut, shaped like a pyramid, with a key in the side.
clue sound: It could drive you up the wall. Tock, tock, tock.
clue measure: It had numbers up the front, and Italian words.
clue swing: It had one arm, and wagged it at you.
clue time: It was like a clock that never got anywhere.
clue music: Children who learn the piano hate the sight of one.
clue rhythm: It's for keeping you to the beat.
tie for: rhythm beat tempo time speed steady count measure music practise tick click swing sway tune
  melody song
tie made of: wood clockwork pendulum
tie found with: piano keyboard pianist musician orchestra
tie like: clock ticker timer stopwatch pyramid pulse conductor baton
sequel: A metronome. Set to seventy-two, with a note: Miss Garside, try it andante. The cheek! So I
  ran him up an overcoat in Crombie wool, and left it on the piano with a note: Mr Clarke, try it
  warm. That was our courtship. It took him three months to mend that piano.
secret: I asked him, years after, why seventy-two. He said he'd taken it from my wrist, that first
  day, when we shook hands. He said it had been rushing too.
