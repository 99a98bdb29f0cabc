title: Leeds, 1950
lead-in: At fifteen I took the bus to Leeds with a buttonhole in an envelope, and showed it to every
  door in North Street. Mr Adler looked at it through a glass, front and back, and said it was a
  crime, but a first offence. And so for five years I was his...
word: apprentice
wrong word: appendix
offer: wrong_word
clue person: It's a sort of person. The lowest sort, in that building.
clue young: You're generally young when you're one.
clue work: There were papers to sign, and eighteen shillings a week.
clue help: I swept, I fetched, I held the other end of things.
clue make: A plumber can have one. So can a sorcerer.
clue learn: You're there to learn the trade, and they're bound to teach you.
tie for: learn study practise teach train lesson skill trade craft job work career help assist serve
  make
tie found with: workshop factory school college master mentor boss craftsman tailor dressmaker
  seamstress plumber sorcerer indenture contract wage teacher tutor
tie like: trainee intern novice beginner learner student pupil protege disciple cadet recruit
  understudy assistant helper junior journeyman dogsbody lackey drudge underling
sequel: His apprentice. He'd never had a girl before. He had come from Vienna in 'thirty-eight with
  his shears and nothing else, and he taught by sighing. I can still tell a quarter-inch sigh from a
  half-inch.
secret: Before he closed a lining he'd slip in a scrap of tape with a name inked on it. Mina, or
  Josef, or Lotte. There were eleven names. So they should get out a bit, he said, and see people.

title: Leeds, 1953
lead-in: I slept on the premises, and I was that lonely I told all my troubles to Gerald. He was a
  wonderful listener. Forty chest, thirty-two waist, and never looked at another woman. Of course it
  couldn't last, with him being a...
word: mannequin
wrong word: mandolin
offer: rhythm
clue still: He never moved a muscle in all the years I knew him.
clue body: His arms came off, which I've since thought an advantage in a man.
clue clothing: He was the best dressed fellow in Leeds, and didn't own a stitch.
clue sewing: You could stick a pin in him and he'd not complain.
clue show: He was there to be looked at. It's the French-looking word for it that I want.
clue shop: He stood in the shop window with a price on his cuff.
tie for: display show wear clothes clothing garment fashion outfit dress frock gown suit costume sew
tie made of: plastic plaster wood wax
tie found with: shop store window tailor dressmaker seamstress draper
tie like: dummy model figure form body torso bust statue sculpture waxwork effigy doll scarecrow
  person people man gentleman woman lady
sequel: A mannequin. I made my first whole suit on Gerald, at night, out of ends. Mr Adler came down
  one morning and walked round it twice, and I waited for the sigh, and it didn't come. He put it in
  the window for the Coronation.
secret: I cut it to my father's measure. I hadn't meant to. I'd nothing written down, only what my
  arms remembered from going round him. It hung off Gerald like a tent, and Mr Adler pinned it behind
  and said nothing.

title: Leeds, 1955
lead-in: Mr Adler held that any fool can make trousers. He'd stop strangers at the tram stop, take
  hold of them, and tell them they'd been robbed. There was just the one place he looked. Show me a
  man's... he'd say, show me his...
word: lapel
wrong word: gazelle
offer: use
clue flat: Its whole job is to lie well and do nothing. You get a pair.
clue sewing: There's a thousand stitches in each, and not one should show.
clue clothing: They go wide, they go narrow. You can date a photograph by them.
clue coat: It's part of a jacket.
clue fold: It's where the cloth turns back on itself. It should roll, never crease.
clue edge: There's a notch in the edge, or else a peak.
clue chest: It's where you'd wear your poppy.
tie for: buttonhole badge brooch pin medal poppy carnation corsage flower rose
tie made of: cloth fabric wool tweed linen flannel corduroy denim satin silk velvet canvas cotton
  leather facing stitch thread sew seam
tie found with: chest breast neck shoulder
tie part of: coat jacket suit blazer tuxedo overcoat tailcoat raincoat anorak waistcoat
tie like: collar revers neckline flap cuff fold crease pleat roll edge
sequel: His lapel, and I'll tell you who loves him. The day my five years were up he ran his thumb
  under one of mine, and it rolled like a wave. He said, I have nothing further to sigh about, Miss
  Garside, and gave me the sack. For my own good. I howled.
secret: He left me the shears, and the list. I've put one of his eleven into every coat I've made
  since, turn and turn about. Mina's been to Australia.
