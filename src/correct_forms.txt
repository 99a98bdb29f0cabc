abacus abacuses abaci
airman airmen
album albums
almanac almanacs
amaryllis amaryllises
appendix appendixes appendices
arthritis arthritides
asparagus asparaguses
attic attics
automaton automatons automata
bee bees
blouse blouses bloused blousing
boot boots booted booting
bowtie bowties bowtied
brother brothers brethren
bus buses busses bused bussed busing bussing
byzantium
cactus cactuses cacti
callus calluses calli callused
canvas canvases canvasses canvased canvassed
cello cellos celli
child children
chrysalis chrysalises chrysalides
chrysanthemum chrysanthemums
circus circuses
clematis clematises
cliff cliffs
coffee coffees
comic comics
conjunctivitis
cornea corneas corneae
craftsman craftsmen
crocus crocuses croci
crucifix crucifixes
cuff cuffs cuffed cuffing
deaf
delphinium delphiniums delphinia
dial dials dialled dialed dialling dialing
die dies died dying
dollhouse dollhouses
drum drums drummed drumming
dwarf dwarfs dwarves dwarfed dwarfing
employee employees
fabric fabrics
fisherman fishermen
foot feet footed footing
gas gases gasses gassed gassing
gentleman gentlemen
geranium geraniums
giraffe giraffes
gladiolus gladioluses gladioli
golf golfed golfing
goose geese goosed goosing
greenhouse greenhouses
grief griefs
handkerchief handkerchiefs handkerchieves
hibiscus hibiscuses
honey honeys honeyed honied
house houses housed housing
iris irises irides
journeyman journeymen
knee knees kneed kneeing
knife knives knifes knifed knifing
leaf leaves leafed leafing
life
lighthouse lighthouses
lilac lilacs
live lives lived living
lotus lotuses
macula maculas maculae
magic magics magicked magicking
man men manned manning
mannequin mannequins
marquee marquees
matinee matinees
mechanic mechanics
metropolis metropolises
mimic mimics mimicked mimicking
money moneys monies moneyed monied
mosaic mosaics mosaicked mosaicking
mouse mice moused mousing
mum mums
museum museums
music musics
narcissus narcissuses narcissi
nasturtium nasturtiums
octopus octopuses octopi octopodes
pay pays paid paying
pendulum pendulums pendula
penguin penguins
pie pies pied
plastic plastics
plum plums
policeman policemen
precious
relic relics
retina retinas retinae
roof roofs rooves roofed roofing
root roots rooted rooting
safe safes
save saves saved saving
scarf scarfs scarves scarfed
see sees seeing
sequin sequins sequined sequinned
shelf shelves
skiff skiffs
smooth smooths smoothed smoothing
snowman snowmen
soprano sopranos soprani
speed speeds speeded sped speeding
stye styes sties
sundial sundials
talisman talismans
taxi taxis taxies taxied taxiing taxying
tempo tempos tempi
tennis
thief thieves
tie ties tied tying
toffee toffees
tooth teeth toothed
torso torsos torsi
trainee trainees
tree trees treed treeing
trousseau trousseaus trousseaux
vaporetto vaporettos vaporetti
wife wives
wolf wolves wolfed wolfing
woman women
wool wools wooled woolled
