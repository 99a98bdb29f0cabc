[the vowel of kit]
amaryllis assist assistant astigmatism beginner big biscuit blimp blink blister blizzard breeches
brick bridge bring build building business chicken chimney chin chisel christening christmas
chrysalis cinema city click cliff clip condition cricket crystal cyclamen cylinder cymbal cyst
delphinium dictionary dig dinghy dinner dish drift drill drink drizzle fiddle figure film finger
fingernail fingertip fish fisherman fist fridge frill gift give glitter gorilla hibiscus hill hip
history hit hymn hypnotist ill illness imitate inch ink inseam insect instrument intern italy jigsaw
kick kidney king kiss kitchen kitten knit lid lift lily limo linen lip list listen little live liver
magician mandolin milk milky mill milliner mimic minute mirror missile mist misty mitten musician
narcissus nimble optician original perimeter picture pig pigeon pill pillow pin pincushion pink
pinwheel predict pretty prick primrose prince prism prison prisoner pyramid quilt rhythm ribbon rich
rickshaw riddle ring ripcord river scissors ship sick sieve signal silk silver simple sing singer
sink sister sit skiff skill skin skivvy slipper spin spindle spitfire spring sprinkle squint
squirrel stick still stitch string swim swing symbol symmetry symptom thick thimble thin thing think
thistle tick ticker ticket tin tinsel tissue tradition trick trinket twin twist ventriloquist
village vintage violin vision whisk whisky whisper whistle widow wig will willow wind windmill
window wing winter witch wizard wrist zinnia zip zipper

[the vowel of lot]
allotment anemometer automaton barometer binoculars blossom bobbin bodice bodkin body bomb bomber
bonnet boss bottle box bronze cauliflower chocolate chronometer clock clockwork cloth cobbler cod
coffee coffin colander collar college comet comic compere contract copper coracle costume cottage
cotton cough crocodile cross doctor dog dogsbody doll dollhouse dolphin donkey drop escapologist
florist fog foggy forest fox foxglove frock frog frost god goggles golf gondola harmonica holiday
hollow holly hollyhock horoscope hospital hot hygrometer job kilometre knot lobster lock locket
lodger long lorry manometer meteorologist metropolis model monocle monument mop moss moth novice
object octopus odometer office opera oracle orange otter pedometer pocket pond poppy pot prop
prophet robin rock rocket rod sausage scholar sconce shop sock soft song speedometer spot spotlight
stocking stop stopwatch strong swan thermometer toffee top toss wallet wash wasp watch yacht

[the vowel of trap]
abacus accident acrobat act actor actress album allergy altimeter amateur ambulance amulet ancestor
anchor anger animal ankle anorak ant anthem apple arrow asparagus asset aster asthma atmosphere
attic axe back backdrop bad badge badger bag bagpipes balcony ballet band bandage banjo bank banner
barograph barrel bat baton battery battle black blacksmith blanket byzantium cab cabbage cabinet
cactus calendar callus camel cameo camera camouflage canal cancer candle candlestick candy cannon
canopy canvas cap captain carriage carrot carry cat catamaran catapult cataract catch caterpillar
chapel chrysanthemum clamp companion crab cravat dad daffodil dandelion dangle diameter dragon
fabric factory family fan fancy fashion flag flannel flap flat gadget galleon gallery garage gas
gaslight gramophone grandfather grandma grandmother granny gravity haberdasher ham hammer hammock
hand handbag handkerchief handle hang hanger hanky happy hat italian jacket jam japan jasmine lackey
ladder lamb lamp lampshade land language lantern lavender macula magic magnet magnifier man
mannequin mantelpiece map maraca marigold marriage marrow marry match matinee mattress mechanic
napkin narrow narrowboat nostalgia pad paddle palace pan panda pansy pantomime pants parachute
paraglider parakeet parameter parasol paratrooper parrot pasta patch pattern piano placket planet
plastic practise pram rabbit rat rattle romance sad salmon sampler sand sandal sandwich sash satin
saxophone scatter shadow snapdragon spanner sparrow stamp stand statue talisman tank tap tapestry
tassel taxi tractor tram travel valley valuable van wax waxwork wrap

[the vowel of dress]
anemone appendix apprentice bed bedroom bell belly belt bench bend bequest beret bread breakfast
breast cadet carousel castanet cellar cello cemetery ceremony cherry chess chest clarinet clematis
collectable confectionery confetti dead deaf deafness death dementia denim dentist depression deputy
descend descendant desert desk dress dressmaker echo edge effigy egg elbow elephant emerald empty
engine envelope epaulette expensive feather felt fence ferry forget friend gazelle gentleman guess
guest head headache heather heavy hedge hedgehog helicopter helmet help helper hem hen heritage
herring herringbone hotel impressionist indenture infection inherit inheritance investment jellyfish
jester jet kettle lapel leather leg legacy lemon length lens lesson letter lettuce marionette meadow
measure medal medicine melody melon memento memory mend mentalist mentor message metal metronome
neck necklace neckline nephew nest net november pedalo peg pelican pen pencil pendant pendulum
penguin pepper periscope pet petal petticoat poinsettia possession precious present press pressure
pretend princess projector protect protection protector record red reflection relic remember repel
rescue restaurant retina rhododendron second secretary sell selvedge send sentiment sentimental
sextant shed shelf shell sherry skeleton sledge spaghetti spectacles steady stereoscope stethoscope
stretch sweater teddy telephone telescope television tell temperature template temple tempo tennis
tent thread threader treadle treasure umbrella vaporetto vegetable velvet venice vent ventilator
vest weapon weather weatherglass weathervane wedding wet wreck yellow zebra zeppelin

[the vowel of near]
beard beer career cavalier chandelier clear deer ear earring engineer fear gondolier hear hero
puppeteer revers shears souvenir sphere wisteria year

[the vowel of price]
arthritis bible bicycle bike blind blindness bowtie bride bridesmaid bright buy child china choir
climate climb collide conjunctivitis cry device dial diamond diary dice die dinosaur disciple dive
drive dry eye eyelid eyesight fight find fire fireplace firework flight fly giant glide glider
gyroscope hide high hyacinth ice icicle icing iris iron island ivory ivy kaleidoscope kayak kite
knife knight library life lifeboat lifejacket light lighthouse lighting lightning lilac limelight
line lining lion microphone microscope mime mind mine night nylon pie pilot pine pipe pirate pliers
price pride prize quiet rice ride science seismograph shine shiny shrine sidekick sight sign silent
siren size sky skydive skydiving skylight smile spider spine spiral spirograph spy spyglass stripe
stye tide tie tiger time timer tiny tired triangle typewriter violet white wide wife wine wire write
writer xylophone

[the vowel of square]
aeroplane air aircraft airline airman airplane airship bear canary chair fair flare hair heir
heirloom parent pear prayer scarecrow square stairs stare wear
