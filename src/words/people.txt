[person]
person PUR-sun
people PEE-pul
man/men man male
woman/women WUU-mun female
boy boy male young
girl gurl female young
child/children chaild family young
baby BAY-bee family young small
teenager TEE-nay-jur young
youth yooth young
friend frend love help
neighbour/neighbor NAY-bur home
stranger STRAYN-jur travel
king king lead male
queen kween lead female
ghost gohst death white
angel AYN-jul church fly
cavalier ka-vu-LEER war old
bride braid wedding female
groom groom wedding male
bridesmaid BRAIDZ-mayd wedding help female
god god church lead
saint saynt church good
oracle O-ru-kul predict speak
prophet PRO-fit predict church
wizard WI-zurd pretend old
sorcerer SOR-su-rur pretend
witch wich pretend female
giant JAI-unt large
dwarf dworf small
lodger LO-jur home money
prisoner PRI-zu-nur law
ward word protect law young
companion kum-PAN-yun help
customer KU-stu-mur shop money
lady LAY-dee female
gentleman JEN-tul-mun male
prince prins lead young male
princess prin-SES lead young female
knight nait war metal
pirate PAI-rut boat bad
thief theef law bad
spy spai war look
hero HEER-oh good
fool fool funny
guest gest party

[person family]
mother MU-dhur female
mum mum female
father FAH-dhur male
dad dad male
parent PAIR-unt love
daughter DAW-tur female young
son sun male young
sister SIS-tur female
brother/brethren BRU-dhur male
aunt ahnt female
uncle UNG-kul male
cousin KU-zun
grandmother GRAN-mu-dhur female old
granny GRA-nee female old
grandma GRAN-mah female old
grandfather GRAN-fah-dhur male old
husband HUZ-bund wedding male
wife waif wedding female
widow WI-doh death female
orphan OR-fun death young
ancestor AN-ses-tur memory death old
descendant di-SEN-dunt young
heir air give death law
twin twin
niece nees female
nephew NE-fyoo male

[person learn]
apprentice/aprentice u-PREN-tis work school help make young
trainee tray-NEE work help young
intern IN-turn work help medicine
novice NO-vis church young
beginner bi-GI-nur young
learner LUR-nur school
student STYOO-dunt school young
pupil PYOO-pul school eye young
scholar SKO-lur school writing
protege PROH-tu-zhay protect young
disciple di-SAI-pul church
cadet ku-DET war young
recruit ri-KROOT war work
understudy UN-dur-stu-dee theatre help
amateur A-mu-tur sport
teacher TEE-chur school work lead
tutor TYOO-tur school help
mentor MEN-tor help lead

[person work]
worker WUR-kur make
employee em-PLOY-ee money law
assistant u-SIS-tunt help shop
helper HEL-pur help
junior JOO-nee-ur young
servant SUR-vunt help home
maid mayd help clean female
dogsbody DOGZ-bo-dee help carry
slave slayv bad
labourer/laborer LAY-bu-rur carry
journeyman JUR-nee-mun make travel
craftsman KRAHFTS-mun make hand
master MAH-stur lead make
boss bos lead
partner PART-nur help love
clerk klark writing
secretary SE-kru-tree writing help
carpenter KAR-pin-tur make wood
cobbler KOB-lur make foot leather
blacksmith BLAK-smith make metal
baker BAY-kur make food
butcher BUU-chur shop cut food
cook kuuk kitchen food
farmer FAR-mur farm
gardener GARD-nur garden
florist FLO-rist flower shop
fisherman FI-shur-mun fish boat
sailor SAY-lur boat water
captain KAP-tin boat lead
gondolier gon-du-LEER boat italy push
pilot PAI-lut aircraft fly
soldier SOHL-jur war
paratrooper PA-ru-troo-pur war sky fall
doctor DOK-tur medicine help
nurse nurs medicine help
dentist DEN-tist medicine mouth
optician op-TI-shun medicine eye
surgeon SUR-jun medicine cut
lawyer LOY-ur law speak
priest preest church speak
artist AR-tist art make
writer RAI-tur writing make
lackey LA-kee help
skivvy SKI-vee help clean
underling UN-dur-ling help small
drudge druj help
deputy DE-pyu-tee help lead
sidekick SAID-kik help
waiter WAY-tur help food
mechanic mi-KA-nik machine
engineer en-ji-NEER machine make
plumber PLU-mur water make
policeman pu-LEES-mun law
police pu-LEES law
airman AIR-mun aircraft war
tuner TYOO-nur music ear
meteorologist mee-tee-u-RO-lu-jist weather predict

[person theatre]
ventriloquist/ventrilloquist ven-TRI-lu-kwist speak mouth pretend figure funny throw
puppeteer pu-pi-TEER figure hand string
impressionist im-PRE-shu-nist speak pretend funny art
impersonator im-PUR-su-nay-tur speak pretend
mimic MI-mik speak pretend
mime maim pretend move
actor AK-tur speak pretend
actress AK-tris speak pretend female
comedian ku-MEE-dee-un speak funny
comic KO-mik speak funny
clown klown fair funny
jester JES-tur funny old
magician mu-JI-shun pretend hand
conjurer/conjuror KUN-ju-rur pretend hand
illusionist i-LOO-zhu-nist pretend look
hypnotist HIP-nu-tist sleep speak
juggler JUG-lur fair throw
acrobat A-kru-bat fair swing
contortionist kun-TOR-shu-nist fair fold body
dancer DAHN-sur music move
singer SING-ur music mouth
musician myoo-ZI-shun music
pianist PEE-u-nist music keyboard
conductor kun-DUK-tur music rhythm lead
performer pur-FOR-mur show
entertainer en-tur-TAY-nur show funny
audience AW-dee-uns look sit
stooge stooj funny help
compere KOM-pair speak lead
soprano/soprani su-PRAH-noh music mouth female
mentalist MEN-tu-list pretend predict
escapologist e-sku-PO-lu-jist pretend rope

[body]
body BO-dee person
head hed head
face fays head look
hair hair head string
brain brayn head memory
eye ai eye look
eyelid AI-lid eye cover
retina/retinae RE-ti-nu eye light
cornea/corneae KOR-nee-u eye cover
ear eer ear sound
nose nohz head air
mouth mowth mouth speak
lip lip mouth speak edge
tongue tung mouth speak
tooth/teeth tooth mouth white
throat throht neck speak
neck nek neck
shoulder SHOHL-dur neck carry
chest chest chest
breast brest chest
heart hart chest love rhythm
pulse puls rhythm medicine
waist wayst waist
stomach STU-muk waist food
belly BE-lee waist food
appendix/appendices u-PEN-diks waist medicine
arm arm hand long
elbow EL-boh hand fold
wrist rist hand turn
hand hand hand finger
finger FING-gur finger hand
fingertip FING-gur-tip finger hand small
thumb thum finger hand push
knuckle NU-kul finger hand fold
leg leg leg
knee nee leg fold
ankle ANG-kul leg foot
foot/feet fuut foot
toe toh foot small
skin skin cover
bone bohn white
skeleton SKE-li-tun death figure
blood blud red
skull skul head death
spine spain long
lung lung chest air
liver LI-vur waist
kidney KID-nee waist
macula/maculae MA-kyu-lu eye look
corpse korps death still
moustache/mustache mu-STAHSH mouth male
back bak chest
hip hip waist leg
heel heel foot
chin chin head
cheek cheek head soft
beard beerd head male
fingernail FING-gur-nayl finger hand protect
fist fist hand
muscle MU-sul move
smile smail mouth good

[illness medicine]
cataract/cateract KA-tu-rakt eye look cover cloudy old
glaucoma glaw-KOH-mu eye look push old
myopia mai-OH-pee-u eye look
astigmatism u-STIG-mu-ti-zum eye look
conjunctivitis kun-jungk-ti-VAI-tis eye red
stye stai eye small
squint skwint eye look turn
blindness BLAIND-nis eye look black
blind blaind eye look black
deafness DEF-nis ear sound
deaf def ear sound
illness IL-nis bad
ill il bad
disease di-ZEEZ bad
infection in-FEK-shun bad
fever FEE-vur heat
flu floo heat cold
cough kof chest sound
catarrh ku-TAR head cold
asthma AS-mu chest air
migraine MEE-grayn head
headache HE-dayk head
arthritis/arthritides ar-THRAI-tis hand old
rheumatism ROO-mu-ti-zum leg old
dementia di-MEN-shu memory old
diabetes dai-u-BEE-teez sweet
cancer KAN-sur death
blister BLIS-tur foot small
callus/calli KA-lus finger small
scar skar cut
depression di-PRE-shun feeling bad
stroke strohk head old
tumour/tumor TYOO-mur bad
cyst sist small
ulcer UL-sur waist
floater FLOH-tur eye look small
degeneration di-je-nu-RAY-shun old bad
condition kun-DI-shun body
symptom SIMP-tum body
allergy A-lur-jee flower
measles MEE-zulz young red

[medicine]
medicine MED-sun help
pill pil small round
bandage BAN-dij cloth cover protect
operation o-pu-RAY-shun event cut
surgery SUR-ju-ree room cut
stethoscope STE-thu-skohp tool ear chest

[feeling]
feeling FEE-ling
love luv love good
romance roh-MANS love
joy joy good
happy HA-pee good
hope hohp predict good
pride praid good
sad sad bad
grief greef death bad
fear feer bad
anger ANG-gur heat bad
pain payn illness bad
shame shaym bad
nostalgia no-STAL-ju memory old
sentiment SEN-ti-munt memory love
sentimental sen-ti-MEN-tul memory love

[event]
wedding WE-ding wedding church party love
marriage MA-rij wedding family law love
marry MA-ree wedding family law love
honeymoon HU-nee-moon wedding travel love
engagement in-GAYJ-munt wedding love
christening KRI-su-ning church family young
funeral FYOO-nu-rul death church
death deth death
birth burth family young
birthday BURTH-day party give
christmas KRIS-mus party church give cold
party PAR-tee party
celebration se-li-BRAY-shun party good
ceremony SE-ri-mu-nee church show
parade pu-RAYD party show move
carnival KAR-ni-vul party fair italy
holiday HO-li-day travel
journey JUR-nee travel move
war wor war bad
battle BA-tul war weapon
accident AK-si-dunt bad
