[plant flower garden]
flower FLOW-ur colour
chrysanthemum/crysanthemum/chrysanthamum kri-SAN-thu-mum autumn death asia round yellow
dahlia DAY-lee-u autumn round red
aster AS-tur autumn
marigold MA-ri-gohld round yellow
sunflower SUN-flow-ur large round yellow
carnation kar-NAY-shun wedding coat red
lily LI-lee death white
rose rohz love red sharp
peony PEE-u-nee asia round
camellia ku-MEE-lee-u asia spring
orchid OR-kid asia precious
lotus LOH-tus asia water
jasmine JAZ-min asia sweet white
magnolia mag-NOH-lee-u tree spring white
rhododendron roh-du-DEN-drun asia spring large
azalea u-ZAY-lee-u asia spring
hydrangea hai-DRAYN-ju round large
geranium ju-RAY-nee-um window red
nasturtium nu-STUR-shum food red
delphinium/delphinia del-FI-nee-um long
gladiolus/gladioli gla-dee-OH-lus long sharp
begonia bi-GOH-nee-u red
petunia pi-TYOO-nee-u hang
anemone u-NE-mu-nee spring
hyacinth HAI-u-sinth spring sweet
daffodil DA-fu-dil spring yellow
tulip TYOO-lip spring red
crocus/croci KROH-kus spring small
primrose PRIM-rohz spring yellow
snowdrop SNOH-drop spring cold white
bluebell BLOO-bel spring
lilac LAI-lak spring colour
violet VAI-u-lit colour small
pansy PAN-zee colour small
iris/irides AI-ris eye colour
daisy DAY-zee round white small
dandelion DAN-di-lai-un round yellow
buttercup BU-tur-kup small yellow
poppy PO-pee war memory red
lavender LA-vun-dur sweet
thistle THI-sul sharp
petal PE-tul small soft
blossom BLO-sum tree spring
bloom bloom spring
zinnia ZI-nee-u round red
gerbera JUR-bu-ru round
amaryllis a-mu-RI-lis red large
narcissus/narcissi nar-SI-sus spring white
hibiscus hi-BIS-kus asia red
fuchsia FYOO-shu hang red
freesia FREE-zhu sweet
gardenia gar-DEE-nee-u sweet white
wisteria wi-STEER-ee-u asia hang
clematis KLE-mu-tis wall
poinsettia poyn-SE-tee-u party red
cyclamen SI-klu-mun autumn small
foxglove FOKS-gluv finger long
hollyhock HO-lee-hok long
lupin LOO-pin long
snapdragon SNAP-dra-gun mouth
honeysuckle HU-nee-su-kul sweet
sweetpea SWEET-pee sweet

[flower ornament]
bouquet boo-KAY wedding give throw
wreath reeth death round

[plant]
plant plahnt garden
grass grahs garden land
leaf/leaves leef tree autumn
seed seed garden small
root root garden land
weed weed garden bad
fern furn garden
moss mos soft
ivy AI-vee wall
holly HO-lee tree sharp red
heather HE-dhur land flower
cactus/cacti KAK-tus sharp
seaweed SEE-weed water
mushroom MUSH-room food autumn
wheat weet farm food
tree tree tree wood
oak ohk tree wood large
pine pain tree wood
willow WI-loh tree water
acorn AY-korn tree autumn small
bush buush garden
hedge hej garden edge
branch brahnch tree wood
thorn thorn sharp
bud bud flower spring
herb hurb kitchen garden
corn korn farm food
bamboo bam-BOO asia hollow
palm pahm tree hand

[animal]
animal A-ni-mul
dog dog home
puppy PU-pee home young
cat kat home soft
kitten KI-tun home young
horse hors farm carry
donkey DONG-kee farm carry
cow kow farm
sheep sheep farm wool
lamb lam farm wool young
goat goht farm
pig pig farm
rabbit RA-bit ear soft
mouse/mice mows small
rat rat bad small
fox foks red
wolf wuulf land
bear bair large
deer deer land
gazelle gu-ZEL move land
lion LAI-un large yellow
tiger TAI-gur asia pattern
elephant E-li-funt large ear
camel KA-mul carry travel
monkey MUNG-kee tree funny
bat bat fly hang
snake snayk long
frog frog water small
whale wayl water large
dolphin DOL-fin water
seal seel water
crab krab water food
lobster LOB-stur water food red
octopus/octopi/octopodes OK-tu-pus water leg
fish fish fish water food
cod kod fish water food
herring HE-ring fish water food small
salmon SA-mun fish water food red
shark shark fish water sharp
insect IN-sekt insect small
beetle BEE-tul insect black small
bee bee insect fly flower
moth moth insect fly wool
butterfly BU-tur-flai insect fly colour
caterpillar KA-tur-pi-lur insect young
chrysalis/chrysalides KRI-su-lis insect cover young
spider SPAI-dur insect silk hang
worm wurm insect land long
pet pet home love
pony POH-nee farm small
bull buul farm male
squirrel SKWI-rul tree small
hedgehog HEJ-hog garden sharp
badger BA-jur land black
otter O-tur water
giraffe ji-RAHF neck long
zebra ZE-bru pattern
kangaroo kang-gu-ROO move
panda PAN-du asia
gorilla gu-RI-lu large
crocodile KRO-ku-dail water mouth
tortoise TOR-tus protect old
turtle TUR-tul protect water
snail snayl garden small
dragon DRA-gun fly heat
dinosaur DAI-nu-sor large old
jellyfish JE-lee-fish water soft
ant ant insect small
wasp wosp insect fly sharp

[animal bird]
bird burd fly
parrot PA-rut fly speak colour
parakeet PA-ru-keet fly colour small
canary ku-NAIR-ee fly yellow
pelican PE-li-kun fly water large
penguin PENG-gwin water cold
gull gul fly water white
seagull SEE-guhl fly water white
swan swon water white
duck duk water farm
goose/geese goos water farm
chicken CHI-kin farm food
pigeon PI-jun fly
dove duv fly love white
robin RO-bin fly red
owl owl fly eye
eagle EE-gul fly large
peacock PEE-kok colour pattern
feather FE-dhur fly soft
wing wing fly aircraft
hen hen farm female
crow kroh fly black
sparrow SPA-roh fly small
cuckoo KUU-koo fly sound
turkey TUR-kee farm food
nest nest home tree

[weather]
weather WE-dhur sky air
forecast FOR-kahst predict
climate KLAI-mit heat land
pressure PRE-shur air push measure
temperature TEM-pru-chur heat measure
atmosphere AT-mu-sfeer air sky
air air air sky
wind wind air blow
breeze breez air blow soft
gale gayl air blow bad
storm storm sky blow bad
thunder THUN-dur sky sound
lightning LAIT-ning sky light
rain rayn sky water fall
shower SHOW-ur water fall clean
snow snoh sky fall cold white
hail hayl sky fall cold small
ice ais water cold
frost frost cold white
icicle AI-si-kul hang cold sharp
cloud klowd sky cloudy white
cloudy KLOW-dee sky cloudy white
fog fog air cloudy
foggy FO-gee air cloudy
mist mist water cloudy
misty MIS-tee water cloudy
haze hayz heat cloudy
hazy HAY-zee heat cloudy
rainbow RAYN-boh sky colour light
hurricane HU-ri-kun air blow large
tornado tor-NAY-doh air blow turn
blizzard BLI-zurd blow cold white
drizzle DRI-zul water fall small
snowflake SNOH-flayk fall pattern white small
sunshine SUN-shain light heat
flood flud water bad
wave wayv water move

[sky]
sky skai air
sun sun light heat round
moon moon light round white
star star light small
planet PLA-nit science round
comet KO-mit light move

[place]
land land land
earth urth land round
field feeld land farm
farm farm farm work
garden GAR-dun garden home
allotment u-LOT-munt garden vegetable
park park garden game
forest FO-rist land tree
moor mor land cold
hill hil land
mountain MOWN-tin land large stone
valley VA-lee land hollow
cliff klif land edge stone
cave kayv land hollow stone
desert DE-zurt land heat
island AI-lund land water
beach beech land water edge
sea see water large
ocean OH-shun water large
river RI-vur water long
lake layk water still
lagoon lu-GOON water italy still
waterfall WAW-tur-fawl water fall
world wurld land large
country KUN-tree land law
meadow ME-doh land flower
jungle JUNG-gul tree heat
volcano vol-KAY-noh land heat
pond pond water garden
stream streem water move
coast kohst water edge

[food]
food food kitchen
bread bred kitchen
butter BU-tur farm yellow
cheese cheez farm yellow
gorgonzola gor-gun-ZOH-lu farm italy
egg eg bird round
meat meet animal
sausage SO-sij animal long
soup soop heat
sandwich SAN-wich flat
pie pai heat round
rice rais wedding throw asia small white
pasta PAS-tu italy
spaghetti spu-GE-tee italy long
pizza PEET-su italy round
cake kayk party wedding sweet
biscuit BIS-kit sweet flat
chocolate CHOK-lit sweet
toffee TO-fee sweet
confectionery kun-FEK-shun-ree sweet shop
sugar SHUU-gur sweet white
honey HU-nee sweet insect
jam jam sweet fruit
marmalade MAR-mu-layd sweet fruit
salt sawlt white small
fruit froot fruit sweet
apple A-pul fruit tree round
pear pair fruit tree
orange O-rinj fruit colour round
lemon LE-mun fruit yellow
banana bu-NAH-nu fruit yellow long
cherry CHE-ree fruit red small
strawberry STRAW-bu-ree fruit red
vegetable VEJ-tu-bul vegetable garden
potato pu-TAY-toh vegetable land
tomato tu-MAH-toh vegetable red
carrot KA-rut vegetable long
onion UN-yun vegetable round
cabbage KA-bij vegetable round
marrow MA-roh vegetable garden large
leek leek vegetable garden long
cauliflower KO-lee-flow-ur vegetable round white
pumpkin PUMP-kin vegetable autumn round
turnip TUR-nip vegetable round
cucumber KYOO-kum-bur vegetable long
lettuce LE-tis vegetable garden
rhubarb ROO-barb fruit garden red
bean been vegetable garden small
pea pee vegetable round small
asparagus u-SPA-ru-gus vegetable long
ham ham animal
icing AI-sing wedding sweet white
almond AH-mund tree wedding small
macaroni ma-ku-ROH-nee italy hollow
dinner DI-nur event
breakfast BREK-fust time
toast tohst heat wedding
cream kreem farm white
pudding PUU-ding sweet
candy KAN-dee sweet small
pepper PE-pur heat
nut nut tree small
grape grayp fruit small
peach peech fruit soft
plum plum fruit tree
melon ME-lun fruit large

[drink]
drink dringk mouth
water WAW-tur water
tea tee heat asia
coffee KO-fee heat black
milk milk farm white
beer beer party
wine wain party fruit
champagne sham-PAYN party wedding precious
sherry SHE-ree party sweet
whisky/whiskey WI-skee heat
martini mar-TEE-nee party italy
