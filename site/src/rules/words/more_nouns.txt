abbot abode abyss acme adage adder adieu admin adobe agar agate agave ague alb alder aloe alum anime
anise ankh anti antic aorta aphid arbor ardor argon arson ascot aspen aspic atoll auger ave avian
awn axiom aye azure balsa bane bayou beau beck belle berg berm beta bevy bicep bier bigot biker
bilge biome biped blah blurb bod bogy bola bole boll boor booty bosom bowel bower boxer brad bran
brie brunt bur burg burl bylaw byway cabal cacao cairn canon capo carat carb caret carob caste chad
chai chard chi chino chit chive chump cleat cleft coda coed coho coke colic combo conch cony coot
copse corgi cote coupe coven craw credo cress crier crock crone crony crud cruet crux cubby cubic
cumin cupid cur curio cyan cynic cyst daddy decaf decal derby deuce dill dingo dint diode dirge dirk
ditty divan divot doc doer doggy dogma doily dojo dolly dory dowry drake dram dray druid duchy ducky
duff dyad eave edict egret elegy emery emir emo erg eta ether ewer farce fatty fave fay felon femur
feral fest feta fiat fief filly finch fixer flier flint flue flume fogy folio fop forte fount frat
frock frond fryer fugue furor gable gaffe gam gamma gamut gar gator gay geode girth gizmo glop glyph
goer goner goo goody goop goth gouda gout grad grail grater grog groin gruel guise gulch gumbo guppy
gyro haft hake hank hanky harpy hart hasp hater haw helix hick hind hod hon hora hovel hubby hula
ibex ibis idler idyll ilk ingot inlay inset islet jamb java jerky jiffy joule jowl julep jute karat
kart kazoo kiddo knave kook larch latex lath lea lee lefty levee lib liege limbo lingo lipid lira
loam lode lolly loner loo loony lorry lotto luge lupin lynx mac macro mafia mag mamma matey matte
maxim mead med medic melee metro mica micro midi mien minim minx miso modal modem mogul mojo moll
mommy mono moped morn mote nacho nadir nappy narc navel nexus niche ninny nob noel nog noose obi
octal octet oldie ole omega onset optic opus ovary owlet oxbow oxide padre pagan pager palsy pap par
pasty pate payee payer peen peon phial phony piety piggy pinky pinto poker polyp pone pooch poser
posse posy potty pox prig privy prof promo prude psalm pupa pylon qualm quark quid rad ragu rayon
rebar rebus repo revue rhea rho rick rigor rill riser roc roe rood rota rote rotor rower rube ruff
rummy rupee sable sago salvo satin satyr sax scamp scion scow scree scrum scuba scum sedge semi
serif shad shah shale shard sheik shire shiv sib sigma sim sine sinew sinus sitar skein skiff slaw
sloe sloop smith snafu snit snot sol sot spate spec spiel stead stein stilt stoat stoic sumac sumo
sump swag swami swath synod tad taker tam tamer tang tapir tare tarn taro tarot tau teak teat teddy
tenet thong tibia tilde titan toddy tom toon tort torte tract triad trice trike tripe troth trove
tuber tulle tumor tun turbo tux twerp twill uke ulcer ulna umber veep vegan viol vise vixen wader
wain wale ware weal weft weir welly whelk whit whorl wiki wino wiper wold yahoo yawl yea yokel yucca
yule yurt zed zeta
