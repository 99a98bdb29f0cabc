[vehicle boat water]
gondola/gondala GON-du-lu italy travel love push long black wood
punt punt push flat wood
boat boht travel
ship ship travel large
canoe ku-NOO long wood
kayak KAI-ak sport long
rowboat ROH-boht wood small
dinghy DING-gee small
skiff skif small wood
raft rahft flat wood
barge barj carry long flat
narrowboat NA-roh-boht home long
ferry FE-ree travel carry
vaporetto/vaporetti va-pu-RE-toh italy travel machine
yacht yot blow precious
sailboat SAYL-boht blow
schooner SKOO-nur blow wood
galleon GA-lee-un blow old
trawler TRAW-lur fish work
lifeboat LAIF-boht protect help
submarine SUB-mu-reen war metal
speedboat SPEED-boht machine move
steamer STEE-mur travel machine
pedalo PE-du-loh foot small
catamaran ka-tu-mu-RAN blow
coracle KO-ru-kul round small

[boat water]
oar or push long wood
paddle PA-dul push flat wood
sail sayl cloth blow white
mast mahst long wood
anchor ANG-kur fasten metal
lifejacket LAIF-ja-kit protect clothing
canal ku-NAL place italy long
harbour/harbor HAR-bur place protect

[aircraft sky air]
parachute/parashoot PA-ru-shoot fall protect war cloth rope silk white
aeroplane AIR-u-playn vehicle fly travel
airplane AIR-playn vehicle fly travel
plane playn vehicle fly travel
aircraft AIR-krahft vehicle fly
glider GLAI-dur vehicle fly fall
paraglider PA-ru-glai-dur fly fall cloth sport
helicopter HE-li-kop-tur vehicle fly turn
airship AIR-ship vehicle fly large
zeppelin ZE-pu-lin vehicle fly war
bomber BO-mur vehicle fly war
spitfire SPIT-fai-ur vehicle fly war
rocket RO-kit vehicle fly heat
airline AIR-lain fly travel
skydiving SKAI-dai-ving fall sport
skydive SKAI-daiv fall sport
ripcord RIP-kord fall rope
blimp blimp vehicle fly round
jet jet vehicle fly move

[vehicle]
vehicle VEE-i-kul travel move
car kar travel machine
taxi TAK-see travel money black
bus bus travel large red
tram tram travel machine
train trayn travel machine long
lorry LO-ree carry large
truck truk carry large
van van carry
bicycle BAI-si-kul travel turn foot
bike baik travel turn foot
scooter SKOO-tur machine italy small
carriage KA-rij travel animal old
cart kart carry farm wood
pram pram push young
sledge slej cold wood
tractor TRAK-tur farm machine
ambulance AM-byu-luns medicine
limousine li-mu-ZEEN travel long black precious
limo LI-moh travel long black precious
cab kab travel money
coach kohch travel large
rickshaw RIK-shaw travel asia
tank tangk war metal

[weapon war]
weapon WE-pun
gun gun metal sound
bomb bom fall sound
cannon KA-nun metal large
sword sord cut metal sharp
arrow A-roh fly sharp
catapult KA-tu-pult throw toy
shield sheeld protect
armour/armor AR-mur protect clothing metal
shell shel metal hollow
grenade gru-NAYD throw small
missile MI-sail fly sky
mine main land
flare flair light sky
camouflage KA-mu-flahzh cloth cover pattern

[building]
building BIL-ding place
house hows home
home hohm home family
cottage KO-tij home small
castle KAH-sul war stone old
palace PA-lis precious large
tower TOW-ur long stone
lighthouse LAIT-hows light water
church church church stone
chapel CHA-pul church small
cathedral ku-THEE-drul church large
school skool school learn
college KO-lij school learn
library LAI-bru-ree writing learn
museum myoo-ZEE-um show keep old
hospital HOS-pi-tul medicine
hotel hoh-TEL travel sleep
station STAY-shun travel
factory FAK-tu-ree work make machine
mill mil work make cloth
shop shop shop money
store stor shop money
bank bangk money keep
pub pub drink
prison PRI-zun law
theatre/theater THEE-u-tur theatre show
cinema SI-ni-mu show look
greenhouse GREEN-hows garden glass
shed shed garden wood
tent tent cloth rope sleep
canopy KA-nu-pee cloth cover ceiling
bridge brij water stone
door dor home wood
window WIN-doh window glass
wall wawl wall
ceiling SEE-ling ceiling room
roof roof ceiling cover
floor flor foot room
stairs stairz foot home
balcony BAL-ku-nee theatre window
room room room
hall hawl room home
ballroom BAWL-room room party
kitchen KI-chin room kitchen
attic A-tik room keep
cellar SE-lur room keep cold
workshop WURK-shop room work make
restaurant RE-stront food
casino ku-SEE-noh game money
shrine shrain church memory
marquee mar-KEE cloth party rope
gallery GA-lu-ree art theatre
barn barn farm keep
hut hut home small
office O-fis work writing
garage GA-rij vehicle keep
temple TEM-pul church asia
windmill WIND-mil blow turn
chimney CHIM-nee heat hollow
gate gayt garden wood
fence fens garden edge
tunnel TU-nul long hollow
bedroom BED-room room sleep
dome dohm ceiling round
arch arch stone

[place]
place plays
town town building
city SI-tee building large
village VI-lij building small
metropolis mu-TRO-pu-lis building large
street street travel building
road rohd travel long
market MAR-kit shop
fair fair fair party
circus SUR-kus fair show
carousel ka-ru-SEL fair turn animal
grave grayv death
cemetery SE-mi-tree death church
italy I-tu-lee italy travel
italian i-TAL-yun italy travel
venice VE-nis italy water travel
rome rohm italy church old
byzantium bi-ZAN-tee-um church old
japan ju-PAN asia travel
asia AY-zhu asia large

[music]
music MYOO-zik sound art
song song mouth sound
tune tyoon sound
melody ME-lu-dee sound
anthem AN-thum mouth church
hymn him mouth church
opera O-pu-ru theatre italy
orchestra OR-ki-stru theatre large
choir KWAI-ur mouth church
band band party
rhythm RI-dhum rhythm time
beat beet rhythm sound
tempo/tempi TEM-poh rhythm time measure
waltz wawlts rhythm turn
dance dahns rhythm move party
chord kord sound keyboard
note noht sound writing
baton BA-ton rhythm lead wood

[music tool sound]
piano pee-A-noh keyboard wood large
keyboard KEE-bord keyboard
organ OR-gun keyboard church blow
accordion u-KOR-dee-un keyboard fold air
violin vai-u-LIN string wood
fiddle FI-dul string wood
cello/celli CHE-loh string wood large
guitar gi-TAR string wood
mandolin man-du-LIN string italy
banjo BAN-joh string round
harp harp string large
flute floot blow long
clarinet kla-ri-NET blow wood
trumpet TRUM-pit blow metal
trombone trom-BOHN blow metal long
saxophone SAK-su-fohn blow metal
harmonica har-MO-ni-ku blow mouth small
whistle WI-sul blow small
drum drum rhythm round hollow
tambourine tam-bu-REEN rhythm hand round
cymbal SIM-bul rhythm metal round
triangle TRAI-ang-gul rhythm metal
xylophone ZAI-lu-fohn rhythm wood
bell bel church swing metal hollow
viola vee-OH-lu string wood
lute loot string old
ukulele yoo-ku-LAY-lee string small
oboe OH-boh blow wood
tuba TYOO-bu blow metal large
recorder ri-KOR-dur blow school
bagpipes BAG-paips blow air
harpsichord HARP-si-kord keyboard old
concertina kon-sur-TEE-nu fold air
castanet ka-stu-NET rhythm wood hand
tuningfork TYOO-ning-fork metal measure
musicbox MYOO-zik-boks turn toy wood

[theatre]
stage stayj place show
play play game pretend
pantomime PAN-tu-maim show funny
ballet BA-lay music move
scenery SEE-nu-ree art pretend
prop prop pretend tool
magic MA-jik pretend show
trick trik pretend
joke johk speak funny
applause u-PLAWZ hand sound
performance pur-FOR-muns show event
matinee MA-ti-nay show time
backdrop BAK-drop cloth hang

[ornament]
confetti/confeti kun-FE-tee wedding party throw fall colour paper small
streamer STREE-mur party throw colour paper long
glitter GLI-tur party light small
tinsel TIN-sul party light hang
bunting BUN-ting party hang colour cloth
garland GAR-lund party hang flower
firework FAI-ur-wurk party sky light colour
decoration de-ku-RAY-shun party
ornament OR-nu-munt home
horseshoe HORS-shoo wedding animal metal
banner BA-nur cloth hang show
flag flag cloth fly colour
mobile MOH-bail ceiling hang turn
mosaic moh-ZAY-ik art pattern colour glass
fountain FOWN-tin water garden stone
crucifix KROO-si-fiks church wall
cross kros church
globe glohb round land
bauble BAW-bul party hang glass round
graffiti gru-FEE-tee wall writing

[art]
art art make
picture PIK-chur look wall hang
painting PAYN-ting look colour wall
portrait POR-trit look person wall
photograph FOH-tu-grahf look memory paper
photo FOH-toh look memory paper
film film look show

[document writing paper]
book buuk learn
letter LE-tur give
card kard game give
diary DAI-u-ree memory time
calendar KA-lin-dur time wall
almanac AWL-mu-nak weather predict
horoscope HO-ru-skohp sky predict
newspaper NYOOZ-pay-pur learn fold
map map travel land
ticket TI-kit travel theatre small
label LAY-bul clothing small
invitation in-vi-TAY-shun wedding party
contract KON-trakt law work
indenture in-DEN-chur law work learn
will wil law death give
album AL-bum memory family keep
bible BAI-bul church
chart chart boat measure
poem POH-im art rhythm
dictionary DIK-shun-ree language
page payj flat
envelope EN-vu-lohp fold cover
stamp stamp small
magazine ma-gu-ZEEN look
poster POH-stur wall show
list list memory
passport PAHS-port travel law

[game]
game gaym
sport sport sport
football FUUT-bawl sport foot
cricket KRI-kit sport throw
tennis TE-nis sport swing
chess ches figure wood
dice dais throw number
golf golf sport swing
race rays sport move
riddle RI-dul language
