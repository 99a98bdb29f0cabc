title: Skelby, 1940
lead-in: I was born over a net loft in Skelby, and I was five before I owned anything. Then my
  grandmother fished in her apron, shut my fist round something still warm, and said, that's your
  living, Nora, don't swallow it. It was her own... her... oh, isn't that silly. Her...
word: thimble
wrong word: cymbal
offer: use
clue protect: It was to stop you getting hurt.
clue sewing: It lived in the workbox, in among the cottons.
clue metal: Hers was silver, and dimpled all over.
clue small: You could have lost it in an egg cup.
clue hollow: It was hollow. Grandad took his rum in it, once.
clue push: You pushed with it, when the cloth was thick.
clue hand: You wore it on the end of one finger.
tie for: sew stitch darn mend embroidery embroider tapestry sampler quilt patch hem seam needle pin
  bodkin thread cotton cloth fabric push prick protect protection protector guard
tie made of: metal silver steel brass copper pewter gold tin porcelain china leather
tie found with: finger fingertip fingernail thumb knuckle hand tailor seamstress dressmaker
  haberdasher box
tie like: cap cup cone glove shield armour helmet
sequel: Her thimble. It was so big on me that we packed it with sheep's wool off the fence. I darned
  my first sock that winter, and my father wore it to sea and said the lump kept him awake on watch.
secret: I did swallow it, you know. That same afternoon. We got it back on the Thursday, and my
  grandmother boiled it and never told a soul.

title: Skelby, 1941
lead-in: My father had a share in a trawler. He wasn't a churchgoer, but he had his devotions. Every
  morning, boots in his hand, he'd stop in the passage and consult the... he'd never leave the house
  without a word from the...
word: barometer
wrong word: perimeter
offer: rhythm
clue wood: It had a mahogany case, shaped like a banjo.
clue wall: It hung on the wall, by the front door.
clue glass: He'd tap the glass with his knuckle, twice.
clue measure: It measured something, but nothing you could see.
clue dial: It had a face and a pointer, and words where you'd expect numbers.
clue predict: It knew about tomorrow before we did.
clue weather: One of the words on it was Stormy.
tie for: weather forecast predict warn measure pressure air atmosphere climate storm rain wind gale
  hurricane tornado blizzard breeze thunder lightning shower drizzle snow hail frost fog foggy cloud
  cloudy sunshine mist misty haze hazy wet dry
tie made of: mercury glass wood brass dial needle tube cylinder
tie found with: wall hall door meteorologist sailor fisherman ship boat
tie like: weatherglass barograph manometer altimeter thermometer hygrometer anemometer weathervane
  vane gauge meter clock banjo
sequel: The barometer. On the ninth of November he tapped it, and it dropped like a stone, and he
  stood a good while. But we owed for the coal. They found the boat's name board at Filey. Mother
  turned the thing to the wall and we never had weather in that house again.
secret: I'd heard him tap, and I was awake, and I didn't go down, because the lino was cold. I've got
  up for every person who has left my house since. Any hour. It annoys them dreadfully.

title: The moor, 1943
lead-in: After that we lived on what Mother could find. One morning we were up on the moor after
  bilberries, and there it lay in the heather, with nobody near it. You were meant to report them.
  Mother looked left and right and said, Nora, you have not seen this...
word: parachute
wrong word: parakeet
offer: wrong_word
clue cloth: There were yards and yards of it, and the loveliest seams I'd ever seen.
clue white: I took it for a drift of snow, in August.
clue war: It was government property. Whose government, we didn't ask.
clue rope: It had cords all round the edge, in a terrible tangle.
clue protect: It had saved some lad's life in the night.
clue sky: It hadn't come by road.
clue fall: The whole point of it was to come down slowly.
tie for: fall drop descend jump dive float glide drift fly flight skydiving skydive save rescue
  escape protect protection protector safe gravity land
tie made of: silk nylon cloth fabric canvas canopy cord rope string harness ripcord
tie found with: sky air atmosphere cloud cloudy aeroplane airplane plane aircraft bomber spitfire
  pilot airman paratrooper soldier army war
tie like: balloon umbrella parasol paraglider glider kite sail wing tent dome jellyfish mushroom
  lifejacket sheet
sequel: Parachute! Pure silk. She walked home past the constable looking eight months gone, and two
  years a widow, and let the town think what it liked. It would have fed us till Christmas. But she
  put it under the mattress and said, that's spoken for.
secret: I said there was nobody near it. There was. He was about nineteen, and he said danke for the
  bilberries. Mother set his ankle, and gave him till dark before she told the constable.
