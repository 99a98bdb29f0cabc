title: The allotment, 2009
lead-in: When his ears went he gave up pianos, and took an allotment. I thought we should get some
  potatoes out of it. But no, it was the one thing, year after year, with paper bags over their heads
  against the rain. He'd have sold me for a really good...
word: chrysanthemum
wrong word: byzantium
offer: wrong_word
clue plant: You can't eat them. I did ask.
clue flower: He showed them in vases of three, and the earwigs loved them.
clue round: They've great round heads, like a mop.
clue yellow: His were bronze and yellow, and smelled like pepper and rain.
clue asia: The Emperor of Japan sits on one, or so Desmond said.
clue autumn: They come in November, when everything else has given up.
clue death: In France they take them to graves.
tie for: bouquet wreath funeral death show
tie made of: petal bloom blossom bud leaf seed root
tie found with: garden allotment greenhouse vase florist gardener grave cemetery japan china asia
  autumn november pot
tie like: flower dahlia aster marigold mop daisy zinnia gerbera mum
sequel: Chrysanthemum. He came second eleven years running. Then he died, in the October, in a
  deckchair, with his hat on. I cut the best three and carried them to the show myself, and I stood by
  that table like a bayonet. He came second. He'd have laughed till he coughed.
secret: They offered me the first. The judge took me aside. I said, are they the best? And he couldn't
  look at me. I said, then don't you dare. He had perfect pitch, he'd have known.

title: The shop, 2016
lead-in: After that things went a bit dull, and I thought, well, that's grief. I let it go on for
  seven years. Then I sent a bishop out with one navy sleeve and one black, and Ruth marched me off to
  see a young woman, who said, Mrs Clarke, that isn't grief, that's a...
word: cataract
wrong word: catapult
offer: rhythm
clue old: Most people get one, if they hang about long enough.
clue illness: It doesn't hurt, and it isn't catching. It's a word for a waterfall, too.
clue medicine: They have it out in twenty minutes, and you're home for your tea.
clue cover: They used to say you had to wait till it was ripe.
clue cloudy: It was like living behind a net curtain.
clue look: I couldn't thread a needle, and lamps all had haloes.
clue eye: I had one in the left eye, and another coming in the right.
tie found with: eye lens retina cornea pupil iris macula eyelid sight eyesight vision see look age
  old optician surgeon surgery operation spectacles glasses
tie like: cloud cloudy fog foggy mist misty haze hazy blurry blur opaque milky dull fade film veil
  curtain waterfall blindness blind glaucoma myopia astigmatism floater
sequel: A cataract. They took the pad off and I nearly fell over. Blue! I'd forgotten all about it. I
  came home and saw the state of my own hems, and I unpicked seven years' work and wrote to everybody.
  Some of it was grief, mind. But it's as well to know how much.
secret: I'd kept his overcoat on the door, and in the fog I could take it for him. Afterwards it was
  just a very good coat. I sometimes think I'd have kept the one eye as it was.

title: The shop, this afternoon
lead-in: Now it's the words that are going. I know they are, you needn't be polite. So I'm putting
  things in order. Ruth's granddaughter comes on Sunday, she's five, and I've something in my apron
  for her. Ruth says I can't give it to a child, it ought to be insured, it's an...
word: heirloom
wrong word: airline
offer: use
clue keep: It's not for anything, in itself. Anything can be one, if you don't lose it.
clue old: It has to be old, and you can't buy one.
clue precious: It needn't be worth tuppence, but you'd go back into a fire for it.
clue memory: It's got people in it, if you see what I mean.
clue give: You never really own it. You have it handed to you, and you hand it on.
clue death: It generally changes hands after a funeral.
clue family: It comes down the family. There's a bit of a weaving shed in the word.
tie for: keep inherit bequeath give pass remember memory sentiment sentimental nostalgia
tie found with: ancestor descendant heir grandmother granny grandma grandfather mother mum father
  dad parent child son daughter will death funeral attic
tie part of: family inheritance legacy bequest estate birthright dowry heritage tradition generation
  history past
tie like: keepsake memento souvenir relic antique treasure gift present jewel jewellery
  locket old vintage precious valuable ancient
sequel: An heirloom. I said, it is not, it's a thimble. I've the sheep's wool ready. I shall shut her
  fist round it and say, that's your living, don't swallow it. And if I've lost the word by Sunday,
  well, you've got it now. You've got all of them. That's why I've been so slow with your hem.
secret: You'll feel a scrap of tape in the lining, on the left. It's not one of the eleven. It says
  Desmond. Take him somewhere with a piano, now and then. He likes to get out a bit, and see people.
