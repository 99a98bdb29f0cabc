[-ul, as in thimble]
angel animal ankle apple barrel battle bauble beautiful beetle bible bicycle bottle bubble buckle
camel candle carnival castle cathedral chapel chisel circle collectable colourful coracle cradle
crystal cymbal dangle dial disciple drizzle eagle fiddle flannel funeral funnel handle honeysuckle
hospital humble icicle jewel jungle kettle knuckle label ladle little marble medal metal model
monocle mumble muscle needle nimble oracle original paddle pencil people petal pupil purple puzzle
rattle riddle ruffle sandal sentimental shovel shuttle signal simple sparkle spindle spiral sprinkle
squirrel sundial symbol table tassel temple thimble thistle tinsel towel travel treadle triangle
trowel tumble tunnel turtle uncle valuable vegetable vehicle whistle

[-ur, as in barometer]
actor altimeter amateur ancestor anchor anemometer anger armour aster badger baker banner barometer
beginner blazer blister blur bomber brother butcher butter calendar cancer carpenter caterpillar
cauliflower cellar choir chronometer cobbler colander collar colour computer conductor conjurer
container copper corner cover cucumber customer cutter cylinder dancer daughter diameter dinner
doctor draper dressmaker embroider entertainer farmer father feather fever figure finger fire
floater flower fur furniture future gardener glider glitter grandfather grandmother haberdasher
hammer hanger harbour heather helicopter helper hour hygrometer impersonator indenture jester
juggler jumper junior kilometre labourer ladder lavender lawyer learner leather letter lever liver
lobster lodger lustre magnifier manometer master measure meter milliner mirror mother motor
neighbour newspaper november number odometer otter paper paraglider parameter paratrooper partner
pedometer pepper performer perimeter pewter picture plaster plumber poster power pressure prisoner
projector protector razor recorder remember river rubber ruler sailor sampler saucer scatter scholar
schooner scooter screwdriver sculpture shoulder shower silver singer sister slipper soldier sorcerer
spanner speedometer spider spitfire steamer stranger streamer sugar summer sunflower sweater tailor
teacher teenager temperature theatre thermometer threader thunder ticker tiger timer tower tractor
trawler treasure tumour tuner tutor typewriter ulcer ventilator viewmaster waiter water weather
weaver whisper winter wire worker writer zipper

[-oot, as in parachute]
boot flute fruit lute parachute recruit root suit

[-iss, as in apprentice]
actress amaryllis apprentice arthritis blindness bodice business chrysalis clematis conjunctivitis
deafness harness illness iris kiss lettuce mattress metropolis necklace novice office palace
practise tennis venice

[-in, as in mannequin]
bobbin bodkin captain chicken chin coffin dolphin engine fountain jasmine kitchen linen lupin
mandolin mannequin mountain napkin penguin pin porcelain pumpkin robin satin sequin skin spin thin
tin twin violin zeppelin

[-el, as in lapel]
bell bluebell carousel gazelle hotel lapel repel sell shell tell

[-ist, as in ventriloquist]
artist assist contortionist cyst dentist escapologist fist florist forest harvest hypnotist
illusionist impressionist list mentalist meteorologist mist pianist twist ventriloquist wrist

[-eer, as in chandelier]
atmosphere beer career cavalier chandelier clear deer ear engineer fear gondolier hear puppeteer
revers souvenir sphere year

[-ohm, as in metronome]
comb dome gnome home metronome rome

[-ee, as in confetti]
allergy anemone army baby balcony battery bee belly blurry body canary candy canopy carry cemetery
ceremony cherry chimney city cloudy coffee confectionery confetti country daisy deputy diary
dictionary dinghy dirty dogsbody donkey dowry dummy effigy embroidery employee empty factory family
fancy ferry foggy funny gallery graffiti granny gravity hanky happy hazy heavy history holly honey
italy ivory ivy jewellery journey key kidney knee lackey lady legacy library lily lorry
macaroni marquee marry martini melody memory mercury milky misty money monkey navy pansy party pea
peony pony poppy pretty puppy ruby scenery sea secretary see sherry shiny skivvy spaghetti steady
story strawberry study surgery sweetpea symmetry tapestry taxi tea teddy tiny toffee trainee tree
trophy turkey tv ugly ukulele understudy valley whisky

[-ohp, as in kaleidoscope]
envelope gyroscope hope horoscope kaleidoscope microscope periscope rope soap stereoscope
stethoscope telescope zoetrope

[-uh, as in gondola]
asia asthma azalea banana begonia camellia camera candelabra china cinema concertina cornea dahlia
dementia freesia fuchsia gardenia gerbera glaucoma gondola gorgonzola gorilla harmonica hydrangea
idea macula magnolia maraca myopia nostalgia opera orchestra panda pasta petunia pizza poinsettia
retina sofa tiara tuba umbrella viola wisteria zebra zinnia

[-um, as in chrysanthemum]
album anthem astigmatism autumn blossom byzantium chrysanthemum delphinium geranium museum
nasturtium pendulum prism rheumatism rhythm symptom

[-akt, as in cataract]
act artefact cataract contract

[-oom, as in heirloom]
ballroom bedroom bloom broom costume groom heirloom loom mushroom room
