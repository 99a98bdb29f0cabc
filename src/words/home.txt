[gauge measure]
barometer/barometre bu-RO-mi-tur weather air predict wall dial glass wood
weatherglass WE-dhur-glahs weather predict glass
thermometer thur-MO-mi-tur weather air heat wall glass medicine
hygrometer hai-GRO-mi-tur weather water air dial
anemometer a-ni-MO-mi-tur weather blow turn
manometer ma-NO-mi-tur air science
altimeter AL-ti-mee-tur aircraft air dial
speedometer spee-DO-mi-tur vehicle move dial
pedometer pi-DO-mi-tur foot move
thermostat THUR-mu-stat heat wall dial
weathervane WE-dhur-vayn weather blow turn metal
vane vayn weather blow turn metal
gauge gayj dial
meter MEE-tur dial machine
dial DAI-ul dial round
compass KUM-pus travel dial boat
sextant SEK-stunt boat sky look
clock klok time dial wall sound
watch woch time dial hand small
stopwatch STOP-woch time dial sport
chronometer kru-NO-mi-tur time dial boat
timer TAI-mur time kitchen sound
hourglass OWR-glahs time glass
sundial SUN-dai-ul time dial garden
metronome/metranome ME-tru-nohm music rhythm time swing sound wood
ruler ROO-lur school long wood
scales skaylz kitchen shop dial
barograph BA-ru-grahf weather air predict writing
seismograph SAIZ-mu-grahf land writing
odometer oh-DO-mi-tur vehicle dial
ticker TI-kur time rhythm sound
abacus/abaci A-bu-kus number wood

[tool]
tool tool work
instrument IN-stru-munt music gauge
gadget GA-jit machine small
device di-VAIS machine
hammer HA-mur push swing metal
nail nayl fasten finger metal sharp
screw skroo fasten turn metal
saw saw cut wood sharp
chisel CHI-zul cut wood sharp
axe aks cut tree swing
drill dril turn machine sharp
spanner SPA-nur turn metal
pliers PLAI-urz hand metal
tweezers TWEE-zurz finger metal small
razor RAY-zur cut head sharp
comb kohm head clean
brush brush clean art
broom broom clean home long
mop mop clean water
spade spayd garden land
rake rayk garden autumn
plough/plow plow farm land
ladder LA-dur wall long wood
hook huuk hang metal sharp
peg peg hang fasten wood
key kee turn metal small home
lock lok fasten protect metal home
chain chayn fasten rope metal
rope rohp rope fasten long
cord kord rope string
string string string fasten
knot not rope fasten
net net rope fish water
harness HAR-nis rope fasten protect
pole pohl push long wood
stick stik tree long wood
umbrella uhm-BRE-lu weather protect cloth fold
parasol PA-ru-sol light protect cloth silk
pen pen writing hand
pencil PEN-sul writing hand wood
ink ingk writing black
screwdriver SKROO-drai-vur turn metal
shovel SHU-vul land garden
trowel TROW-ul garden small
hose hohz garden water long
blade blayd cut metal sharp
clip klip fasten metal small
clamp klamp fasten push
magnet MAG-nit metal science
lever LEE-vur push machine
handle HAN-dul hand turn
cane kayn long wood old
rod rod long fish
match mach heat light wood
sponge spunj clean water soft
lid lid cover round
pad pad protect soft

[tool look]
telescope TE-li-skohp eye sky science glass long hollow
microscope MAI-kru-skohp eye science glass small
periscope PE-ri-skohp eye boat war glass hollow
spyglass SPAI-glahs eye boat glass long hollow
binoculars bi-NO-kyu-lurz eye glass
spectacles SPEK-tu-kulz eye glass help
glasses GLAH-siz eye glass help
monocle MO-nu-kul eye glass round
lens lenz eye glass round
prism PRI-zum light colour glass
mirror MI-rur glass wall light
camera KAM-ru machine memory art
stereoscope STE-ree-u-skohp eye glass toy
viewmaster VYOO-mah-stur eye toy turn
magnifier MAG-ni-fai-ur eye glass
goggles GO-gulz eye protect

[tool kitchen]
knife naif cut metal sharp
fork fork food metal sharp
spoon spoon food metal small
ladle LAY-dul food metal hollow
whisk wisk turn metal
sieve siv metal round
colander KO-lun-dur water metal hollow
funnel FU-nul water hollow

[container]
container kun-TAY-nur keep
cup kup kitchen drink small hollow
mug mug kitchen drink hollow
bowl bohl kitchen food round hollow
plate playt kitchen food round flat
dish dish kitchen food
saucer SAW-sur kitchen round flat
pot pot kitchen hollow
pan pan kitchen heat metal
kettle KE-tul kitchen heat water metal
teapot TEE-pot kitchen drink
jug jug kitchen water hollow
jar jar kitchen keep glass
bottle BO-tul drink glass hollow
vase vahz flower ornament glass
tin tin keep metal
box boks keep wood
casket KAHS-kit keep jewel death
coffin KO-fin death wood long
trunk trungk keep travel large
suitcase SOOT-kays carry travel
bag bag carry
purse purs carry money leather
basket BAHS-kit carry
bucket BU-kit carry water metal
barrel BA-rul drink wood round
tube tyoob long hollow round
cylinder SI-lin-dur long hollow round
pipe paip blow long hollow
handbag HAND-bag carry leather female
wallet WO-lit money leather fold
tray tray carry kitchen flat
urn urn death keep

[furniture home]
furniture FUR-ni-chur wood
table TAY-bul flat wood
desk desk writing wood
chair chair sit wood
stool stool sit wood small
bench bench sit wood long
sofa SOH-fu sit soft
cushion KUU-shun sit soft
bed bed sleep soft
cradle KRAY-dul sleep swing young
hammock HA-muk sleep swing hang
pillow PI-loh sleep head soft
blanket BLANG-kit sleep cover wool
sheet sheet sleep cloth white
wardrobe WOR-drohb clothing keep wood
hanger HANG-ur clothing hang
cupboard KU-burd keep wood
cabinet KA-bi-net keep wood glass
drawer dror keep wood
shelf shelf keep wall wood
carpet KAR-pit foot cover wool
curtain KUR-tun window cloth hang theatre
bath bahth water clean
stove stohv kitchen heat
oven U-vun kitchen heat
fan fan air blow turn ceiling
armchair ARM-chair sit soft
couch kowch sit soft
mattress MA-tris sleep soft
rug rug foot wool
towel TOW-ul clean cloth
tablecloth TAY-bul-kloth cloth cover
napkin NAP-kin cloth fold
fireplace FAI-ur-plays heat wall
mantelpiece MAN-tul-pees wall stone
fridge frij kitchen cold
toilet TOY-lit water sit
bookcase BUUK-kays writing keep wood
frame fraym art wall edge

[furniture light]
chandelier/chandalier shan-du-LEER ornament ceiling hang glass precious large
candelabra/candelabrum kan-du-LAH-bru ornament heat metal precious
candlestick KAN-dul-stik heat metal
candle KAN-dul heat church
lamp lamp home glass
lampshade LAMP-shayd home cover ceiling
lantern LAN-turn carry hang glass
sconce skons wall ornament
bulb bulb glass round small
torch torch carry hand
spotlight SPOT-lait theatre show
footlights FUUT-laits theatre foot
limelight LAIM-lait theatre white
lustre/luster LU-stur ornament glass hang
lighting LAI-ting theatre ceiling
floodlight FLUD-lait large sport
gaslight GAS-lait heat old
skylight SKAI-lait ceiling window glass

[machine]
machine mu-SHEEN work metal
engine EN-jin vehicle move metal
wheel weel vehicle turn round
pendulum/pendula PEN-dyu-lum time swing rhythm hang
clockwork KLOK-wurk time turn toy
radio RAY-dee-oh sound speak home
television TE-li-vi-zhun look show home
tv tee-VEE look show home
telephone TE-li-fohn speak ear
phone fohn speak ear
microphone MAI-kru-fohn speak sound theatre
gramophone GRA-mu-fohn music sound turn
projector pru-JEK-tur light look show
typewriter TAIP-rai-tur writing keyboard
computer kum-PYOO-tur number keyboard
ventilator VEN-ti-lay-tur air blow medicine
alarm u-LARM sound protect time
pump pump push water air
motor MOH-tur turn move
battery BA-tu-ree keep science
radar RAY-dar war sky predict
siren SAI-run sound war
record RE-kord music turn round
screen skreen look flat

[toy]
toy toy game young
kaleidoscope/kaleidascope ku-LAI-du-skohp tool look eye turn colour pattern glass long hollow
zoetrope ZOH-ee-trohp look turn move
ball bawl game throw round
marble MAR-bul game glass round small
kite kait sky fly air string
balloon bu-LOON party air fly round
bubble BU-bul air water round
yoyo YOH-yoh string turn
rattle RA-tul sound young
teddy TE-dee animal soft
jigsaw JIG-saw game pattern
puzzle PU-zul game learn
swing swing swing rope sit
dollhouse/dollshouse DOL-hows home small
gyroscope JAI-ru-skohp turn science
pinwheel PIN-weel turn blow colour
spirograph SPAI-ru-grahf pattern turn art
maraca mu-RA-ku music rhythm hollow
crayon KRAY-on colour art
top top turn wood

[treasure]
heirloom/hierloom AIR-loom family keep give memory death old precious
keepsake KEEP-sayk keep memory love small
memento mu-MEN-toh keep memory
souvenir soo-vu-NEER keep memory travel
relic RE-lik keep church old
antique an-TEEK furniture old precious
inheritance in-HE-ri-tuns family give death money law
legacy LE-gu-see give death memory law
bequest bi-KWEST give death law
heritage HE-ri-tij family memory old
birthright BURTH-rait family law
dowry DOW-ree family wedding give money
treasure TRE-zhur keep money precious
fortune FOR-chun money predict
gift gift give party
trinket TRING-kit ornament small
trophy TROH-fee sport keep metal
prize praiz game give
artefact/artifact AR-ti-fakt old make
collectable/collectible ku-LEK-tu-bul keep precious
curio KYOO-ree-oh ornament old
asset A-set money precious
investment in-VEST-munt money keep
estate i-STAYT land death law
possession pu-ZE-shun keep
masterpiece MAH-stur-pees art precious
talisman TA-liz-mun keep protect
token TOH-kun give memory small
present PRE-zunt give party
monument MO-nyu-munt memory stone large

[material]
metal ME-tul metal
steel steel metal sharp
brass brahs metal music yellow
copper KO-pur metal red
silver SIL-vur metal precious
gold gohld metal precious yellow
mercury MUR-kyu-ree metal science measure
wire WAI-ur metal string
wood wuud wood tree
glass glahs glass window
crystal KRIS-tul glass light precious
china CHAI-nu kitchen asia white
paper PAY-pur paper writing flat
tissue TI-shoo paper soft
cardboard KARD-bord paper
plastic PLAS-tik make
rubber RU-bur soft
leather LE-dhur leather animal
fur fur animal soft
wax waks light soft
plaster PLAH-stur wall medicine white
stone stohn stone land
brick brik stone building
coal kohl heat black
paint paynt colour art
glue gloo fasten
soap sohp clean
sand sand land small
clay klay land art
mud mud land water
dust dust clean small
oil oyl machine
gas gas air heat
porcelain POR-su-lin kitchen white precious
ivory AI-vu-ree animal white precious
pewter PYOO-tur metal old
straw straw farm yellow
