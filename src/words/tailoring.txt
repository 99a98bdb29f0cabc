[tool sewing]
thimble/thimbel THIM-bul finger hand protect push metal small hollow
needle NEE-dul metal sharp small push
pin pin metal sharp small fasten
pincushion PIN-kuu-shun soft small keep
scissors/scissor SI-zurz cut metal sharp hand
shears sheerz cut metal sharp large
bobbin BO-bin string turn small
spool spool string turn wood
reel reel string turn round
spindle SPIN-dul string turn wood long
awl awl sharp push leather metal
bodkin BOD-kin sharp metal push
threader THRE-dur string small metal help
tape tayp measure long flat
chalk chawk writing white
loom loom machine make cloth wood
shuttle SHU-tul move string wood
treadle TRE-dul machine foot push
iron AI-urn heat flat metal clothing

[sewing]
sew soh action make fasten
stitch stich fasten string small
thread thred material string long
yarn yarn material string wool
darn darn action wool
mend mend action help
knit nit action make wool
weave weev action make cloth
crochet KROH-shay action make wool
embroidery im-BROY-du-ree art pattern cloth
embroider im-BROY-dur art pattern cloth
tapestry TA-pi-stree art cloth wall hang
sampler SAM-plur art cloth learn
patch pach cloth cover small
quilt kwilt cloth cover sleep pattern
pattern PA-turn pattern
template TEM-playt pattern flat
tailor TAY-lur person work clothing make
seamstress SEEM-stres person work clothing make female
dressmaker DRES-may-kur person work clothing make
cutter KU-tur person work cut
weaver WEE-vur person work cloth make
haberdasher HA-bur-da-shur person work shop
draper DRAY-pur person work shop cloth
milliner MI-li-nur person work head make

[figure]
mannequin/manikin/mannikin/manequin MA-ni-kin clothing shop sewing show window body still
dummy DU-mee body pretend still show sewing
figure FI-gyur body
model MO-dul person clothing show
statue STA-choo art body stone still
sculpture SKULP-chur art stone still
bust bust art head chest still
torso/torsi TOR-soh body chest
effigy E-fi-jee body pretend still
waxwork WAKS-wurk body show pretend still
figurine fi-gyu-REEN ornament small still
scarecrow SKAIR-kroh farm clothing body still
snowman SNOH-man weather cold white still
doll dol toy body small
puppet PU-pit toy theatre hand pretend
marionette ma-ree-u-NET toy theatre string wood
robot ROH-bot machine body metal
form form body show
mould/mold mohld make hollow
automaton/automata aw-TO-mu-tun machine body move
gargoyle GAR-goyl church stone
gnome nohm garden small still

[clothing]
clothes klohdhz cloth
clothing KLOH-dhing cloth
garment GAR-munt cloth cover
fashion FA-shun show shop
costume KOS-tyoom theatre pretend
uniform YOO-ni-form work war
outfit OWT-fit show
shirt shurt chest cloth
blouse blowz chest cloth female
vest vest chest
waistcoat WAYST-koht chest waist coat
jumper JUM-pur chest wool heat
sweater SWE-tur chest wool heat
cardigan KAR-di-gun chest wool fasten
dress dres cloth female
frock frok cloth female
gown gown party female long
skirt skurt leg waist female
petticoat PE-tee-koht leg female
corset KOR-sit waist fasten female
trousers TROW-zurz leg long
pants pants leg
jeans jeenz leg
apron AY-prun kitchen protect
pyjamas/pajamas pu-JAH-muz sleep
kimono ki-MOH-noh asia silk
veil vayl wedding head cover white
trousseau/trousseaux TROO-soh wedding keep female
hat hat head cover
cap kap head cover small
bonnet BO-nit head cover female
hood huud head cover coat
helmet HEL-mit head protect war metal
mask mahsk head pretend cover theatre
scarf skarf neck wool heat
shawl shawl neck wool cover
tie tai neck fasten silk
cravat kru-VAT neck silk fold
glove gluv hand finger protect leather
mitten MI-tun hand protect wool
gauntlet GAWNT-lit hand protect metal
sock sok foot wool
stocking STO-king leg foot silk
shoe shoo foot protect leather
boot boot foot leg protect leather
slipper SLI-pur foot soft
belt belt waist fasten leather
sash sash waist chest silk
cummerbund KU-mur-bund waist party silk
handkerchief HANG-kur-chif cloth fold clean small
hanky HANG-kee cloth fold clean small
breeches BRI-chiz leg old
shorts shorts leg small
braces BRAY-siz chest fasten
bowtie boh-TAI neck party
underwear UN-dur-wair cover
overalls OH-vur-awlz work protect
robe rohb cover long
beret BE-ray head wool
wig wig head pretend
sandal SAN-dul foot leather

[clothing coat]
coat koht cover heat
jacket JA-kit chest cloth
suit soot chest work cloth
blazer BLAY-zur chest school
tuxedo tuk-SEE-doh chest party black
overcoat OH-vur-koht cover wool long
raincoat RAYN-koht weather protect
cloak klohk cover long
cape kayp cover neck
tailcoat TAYL-koht chest party long
anorak A-nu-rak weather protect

[clothing sewing]
lapel/lapelle lu-PEL coat chest fold edge flat
collar KO-lur coat neck fold edge
cuff kuf coat hand fold edge
sleeve sleev coat hand long
pocket PO-kit coat container keep
flap flap coat fold cover flat
lining LAI-ning coat cover silk
facing FAY-sing coat edge cloth
placket PLA-kit chest edge fasten
epaulette/epaulet E-pu-let coat war ornament
buttonhole BU-tun-hohl coat chest fasten small
button BU-tun fasten small round
zip zip fasten metal
zipper ZI-pur fasten metal
buckle BU-kul fasten waist metal
hem hem fold edge
seam seem fasten edge
pleat pleet fold
dart dart fold sharp
gusset GU-sit cloth
yoke yohk neck cloth
neckline NEK-lain neck edge
bodice BO-dis chest female
frill fril ornament edge
ruffle RU-ful ornament edge fold
sequin SEE-kwin ornament light small round
tassel TA-sul ornament hang string
revers ri-VEER coat chest fold edge
shoulderpad SHOHL-dur-pad coat neck soft
vent vent coat cut
waistband WAYST-band waist edge
inseam IN-seem leg measure
cufflink KUF-lingk hand fasten metal
selvedge/selvage SEL-vij cloth edge

[cloth material]
cloth kloth sewing
fabric FA-brik sewing
silk silk silk soft precious
satin SA-tin silk soft
velvet VEL-vit soft precious
cotton KO-tun plant string
linen LI-nin plant white
wool wuul wool soft heat
tweed tweed wool coat
felt felt wool soft
flannel FLA-nul wool soft clean
nylon NAI-lon string
canvas KAN-vus art cover
denim DE-nim leg
corduroy KOR-du-roy pattern soft
tartan TAR-tun pattern wool
herringbone HE-ring-bohn pattern wool
lace lays pattern edge white
ribbon RI-bun ornament fasten silk long

[jewel ornament]
jewel JOO-ul precious
jewellery/jewelry JOO-ul-ree precious
ring ring finger hand wedding metal round small
necklace NEK-lis neck precious hang
pendant PEN-dunt neck hang
locket LO-kit neck memory keep treasure
bracelet BRAY-slit hand metal round
earring EER-ring ear hang small
brooch brohch chest coat fasten precious
badge baj chest coat show
medal ME-dul chest war memory metal
crown krown head lead precious
tiara tee-AH-ru head precious female
diamond DAI-mund stone precious
pearl purl water white round precious
bead beed glass small round
emerald EM-ruld stone precious
ruby ROO-bee stone precious red
cameo KA-mee-oh chest head old
amulet A-myu-lit neck protect
charm charm protect small
corsage kor-SAHZH flower chest wedding
