[action]
move moov move
walk wawk move foot
run run move foot sport
jump jump move leg fall
climb klaim move hand
swim swim move water
row roh boat push
float floht water air
sink singk water fall
drift drift move air
fly flai fly sky air
flight flait fly sky air
glide glaid fly air
fall fawl fall
drop drop fall
dive daiv fall water
tumble TUM-bul fall turn
descend di-SEND fall move
throw throh throw hand
toss tos throw
scatter SKA-tur throw fall
sprinkle SPRING-kul throw fall small
catch kach hand
hold hohld hand keep
touch tuch hand finger
tap tap finger sound
push puush push
press pres push flat
prick prik finger sharp
pull puul move rope
carry KA-ree carry
lift lift carry
hang hang hang
dangle DANG-gul hang swing
sway sway swing
rock rok swing stone
turn turn turn
twist twist turn
spin spin turn string
roll rohl turn round
shake shayk move hand
fold fohld fold
crease krees fold cloth
cut kut cut sharp
break brayk cut bad
fasten FAH-sun fasten
cover KU-vur cover
wrap rap cover paper
wear wair clothing
hide haid cover pretend
protect pru-TEKT protect
protection pru-TEK-shun protect
protector pru-TEK-tur protect
guard gard protect
save sayv protect keep
rescue RES-kyoo protect help
escape i-SKAYP move protect
keep keep keep
give giv give
inherit in-HE-rit give family death
bequeath bi-KWEEDH give death law
buy bai shop money
sell sel shop money
pay pay money give
make mayk make
build bild make building
work wurk work
serve surv help work
help help help
assist u-SIST help
learn lurn learn school
teach teech learn school lead
study STU-dee learn school
practise/practice PRAK-tis learn music
read reed writing look
write rait writing
draw draw art hand
count kownt number measure
measure ME-zhur measure
weigh way measure
predict pri-DIKT predict
warn worn predict protect
remember ri-MEM-bur memory
forget fur-GET memory bad
think thingk head idea
dream dreem sleep pretend
sleep sleep sleep
sit sit sit
stand stand leg still
look luuk look eye
see see look eye
show shoh show theatre
display di-SPLAY show shop window
shine shain light
sparkle SPAR-kul light glass
burn burn heat light
hear heer ear sound
listen LI-sun ear sound
speak speek speak mouth
talk tawk speak mouth
whisper WIS-pur speak soft
mumble MUM-bul speak mouth
shout showt speak sound
sing sing music mouth
laugh lahf funny mouth
cry krai eye water
kiss kis love mouth
eat eet food mouth
blow bloh blow air
breathe breedh air chest
tick tik sound rhythm time
click klik sound
pretend pri-TEND pretend
act akt pretend theatre
imitate I-mi-tayt pretend speak
clean kleen clean
wash wosh clean water
grow groh plant garden
travel TRA-vul travel move
collide ku-LAID push bad
repel ri-PEL push
open OH-pun move
close klohz cover
start start move
stop stop still
wait wayt time still
find faind look
lose looz bad
send send give
take tayk hand
bring bring carry
hit hit push hand
kick kik push foot
fight fait war
bend bend fold
stretch strech long
rub rub hand clean
pour por water fall
dig dig land garden
ride raid travel sit
drive draiv travel vehicle
ask ahsk speak
tell tel speak
call kawl speak
know noh memory learn
guess ges idea predict
die dai death
live liv home
own ohn keep
pass pahs give move
blink blingk eye
stare stair eye look
fade fayd colour cloudy
glow gloh light

[quality]
small smawl small
little LI-tul small
tiny TAI-nee small
large larj large
big big large
long long long
tall tawl long
short short small
thin thin long
narrow NA-roh long
wide waid large
heavy HE-vee large carry
round rownd round
square skwair flat edge
flat flat flat
hollow HO-loh hollow
sharp sharp sharp
soft soft soft
hard hard stone
still stil still
fast fahst move time
slow sloh move time
steady STE-dee rhythm still
nimble NIM-bul move finger
humble HUM-bul small
simple SIM-pul good
old ohld old
ancient AYN-shunt old
vintage VIN-tij old precious
young yung young
new nyoo young
hot hot heat
warm worm heat
cold kohld cold
wet wet water
dry drai weather
bright brait light
dark dark black
clear kleer glass look
blurry BLU-ree look cloudy
blur blur look cloudy
opaque oh-PAYK look cloudy
milky MIL-kee cloudy white
loud lowd sound
quiet KWAI-ut sound soft
sweet sweet sweet
good guud good
bad bad bad
beautiful BYOO-ti-ful look good
funny FU-nee funny
precious PRE-shus precious love
valuable VAL-yu-bul precious money
rich rich precious money
poor por money bad
safe sayf protect keep
fake fayk pretend
dead ded death
high hai sky
low loh land
deep deep water
thick thik large
smooth smoodh flat soft
rough ruf sharp
strong strong push
weak week soft
empty EMP-tee hollow
dirty DUR-tee clean bad
shiny SHAI-nee light metal
pretty PRI-tee look good
ugly UG-lee look bad
fancy FAN-see ornament precious
cheap cheep money
expensive ik-SPEN-siv money precious
silent SAI-lunt sound still
dull dul cloudy
sick sik illness
tired TAI-urd sleep

[colour]
colour/color KU-lur look
colourful/colorful KU-lur-ful look
red red red
pink pingk red
yellow YE-loh yellow
green green plant
blue bloo sky
purple PUR-pul flower
brown brown wood
bronze bronz metal
black blak black
white wait white
grey/gray gray cloudy

[time]
time taim measure
second SE-kund measure small
minute MI-nit measure
hour OW-ur measure
day day light
night nait sleep black
morning MOR-ning light
week week measure
year yeer measure
spring spring spring
summer SU-mur heat
autumn AW-tum autumn
winter WIN-tur cold
november noh-VEM-bur autumn
harvest HAR-vist autumn farm
age ayj old
past pahst memory old
future FYOO-chur predict
history HIS-tu-ree memory learn old
generation je-nu-RAY-shun family

[idea]
idea ai-DEE-u head
family FA-mi-lee family home
tradition tru-DI-shun family keep memory old
memory ME-mu-ree memory head
story STOR-ee language speak
word wurd language speak
name naym language person
language LANG-gwij language speak
voice voys speak mouth sound
echo E-koh speak sound
sound sownd sound ear
noise noyz sound bad
light lait light
shadow SHA-doh light black
fire FAI-ur heat light
heat heet heat
smoke smohk air cloudy
sight sait look eye
eyesight AI-sait look eye
vision VI-zhun look eye
reflection ri-FLEK-shun look light glass
illusion i-LOO-zhun look pretend
symmetry SI-mi-tree pattern
shape shayp pattern figure
symbol SIM-bul writing pattern
circle SUR-kul round pattern
pyramid PI-ru-mid building stone old
cone kohn round hollow
edge ej edge
perimeter pu-RI-mi-tur edge measure
diameter dai-A-mi-tur round measure
parameter pu-RA-mi-tur number science
kilometre/kilometer ki-LO-mi-tur measure travel long
inch inch measure small
speed speed move measure
size saiz measure clothing
number NUM-bur number
money MU-nee money
coin koyn money metal round
wage wayj money work
job job work
trade trayd work make shop
craft krahft work make hand
skill skil work learn
lesson LE-sun school learn
law law law
science SAI-uns science learn
gravity GRA-vi-tee science fall
luck luk predict good
secret SEE-krit keep cover
tide taid water time
prayer prair church speak
omen OH-mun predict
career ku-REER work
object OB-jekt material
thing thing material
sphere sfeer round
wreck rek boat bad
original u-RI-ji-nul art precious
life laif time
mind maind head memory
peace pees war good
truth trooth good
power POW-ur lead
hole hohl hollow
line lain long flat
point poynt sharp
corner KOR-nur edge
spot spot small round
stripe straip pattern long
spiral SPAI-rul pattern turn
sign sain show writing
signal SIG-nul show
message ME-sij writing speak
news nyooz speak learn
weight wayt measure
length length measure long
price prais money shop
business BIZ-nis work money
army AR-mee war
navy NAY-vee war boat
