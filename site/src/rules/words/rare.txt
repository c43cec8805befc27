aback abate abbot abed abet abhor ably abode abort abs abut abyss aced achy acme acne acrid adage
adder adieu admin ado adobe ads afar affix afire aft agape agar agate agave aging agog ague alb
alder alee alga alias allay allot aloe alp alps alum amity ammo amok amp amply amps angst anime
anise ankh anon ante anti antic antsy aorta aped aphid arbor ardor arf argon arid arson artsy arty
ascot ashy asp aspen aspic asps assay atoll atone auger auk auks avail ave aver avian avow awn awry
axiom aye azure baa bah balsa bam bandy bane barf bate batty bawdy bayou beady beau beck beefy befit
beget belie belle berg berm berth beset beta bevel bevy bicep bier bigot biker bile bilge bilk binge
biome biped bitty blab blah blase blurb boas bod bogus bogy bola bole boll bonny boor booty booze
boozy bosom bot botch bots bowel bower boxer brad bran brash brawn brie briny brio bro bros brr
brunt bum bums bung bur burg burl burr butt bylaw byway cabal cacao cache cad caddy cads cagey cairn
calk canny canon capo carat carb caret carob caste catty caw caws chad chaff chai chard chary chi
chino chit chive chock chow chum chump ciao cinch circa clack cleat cleft clout cloy clunk cocky
coda coed coho coif coir coke colic combo conch conga cony coot copse corgi corps cote coupe coven
coyly crass craw craze credo cress crick crier crimp crock crone crony crud cruet crux cubby cubic
cumin cupid cur curio cushy cuss cyan cynic cyst daddy daffy daft dally dang decaf decal deco decry
defer deign derby detox deuce dibs dicey diff dill dingo dinky dint diode dirge dirk ditty divan
divot doable doc dodgy doer doggy dogma doily dojo dole dolly dope dopey dory dos doth dotty dour
dowdy dowel downy dowry dozy drake dram drat dray dregs droll dross drub druid duchy ducky dud duds
duff duh dully dumpy dun dusky dyad eared eave ecru eddy edict edify eek egret eke eked ekes elate
elegy elfin elide emcee emery emir emo emote ems ennui eon eons epoch epoxy erg ergo espy eta ether
ethos ewer extol exude exult fab facet farce fatty faux fave fay feint felon femur fen fens feral
fess fest feta fetid fey fiat fie fief filch filet filly filmy filth finch fink fixer flab flak
flier flint flout flub flue flume flunk fob fobs fogy foist folio fop foray forgo forte fount frat
frizz frock frond fryer fugue furor fuzz gable gad gaff gaffe gaga gall gam gamma gamut gamy gar
garb gassy gator gavel gawky gay gee geeky geld geode gibe gird girth gizmo glam glitz glop glug
glut glyph gob gobs godly goer golly goner goo goody goop gorse gosh goth gouda gout grad grail
grater grist grits grog groin grout gruel guile guise gulch gumbo guppy gutsy gyro haft hah hake
hank hanky harpy hart hasp hater haw heck heft helix henna hep hertz hew hewn hews hic hick hie hind
hmm hoary hock hod homer homey hon hooch hora horsy hove hovel hubby huffy hula humus hun hyper ibex
ibis ick icky ides idler idyll ilk ills imbue impel inane inert info ingot inlay ins inset inter ire
islet jag jamb jape jaunt java jean jerky jib jibe jibs jiffy josh joule jowl juke julep jute karat
kart kazoo ken kern kiddo kinky kith knave kohl koi kook kooky krill lade lam lank larch lasso latex
lath lathe lave lea leach lee leery lefty leggy legit lei leis levee levy lewd lib liege lieu liken
lilt limbo lingo lipid lira lite loam loamy loath loci loco lode lolly loner loo loony loopy lope
lorry lotto louse lox lube luff luge lupin lurid lust lye lymph lynx mac macho macro mafia mag magi
mambo mamma mange mangy manic manna matey matte max maxim mead mealy med medic meh melee meta mete
metro mewl mica micro midi mien miff milt minim minx mire miso mod modal modem mods mogul moire mojo
moll mommy mono mooch moot moped morn morph mosey mosh mote mousy mown mucky mucus muff muggy musky
myrrh nacho nada nadir nah nappy narc natal natty navel nee neigh nerdy nervy nexus niche ninny nit
nits nix nob noel nog nonce noose nosh nth nub nubs nuke oaken oaky obi octal octet offal ohm ohms
oldie ole omega onset ooh oomph oozy ops optic opus orc orcs orzo outgo outs ova ovary ovum owing
owlet oxbow oxide padre pagan pager pall palsy pap papal par parry pasty pate payee payer pee peen
peeve penal penne peon peppy perm pert phial phony piety piggy piney pinky pinto pique pithy pix
plied plumb plunk pock poi poker poky polyp pone pooch poof pooh poop poser posit posse posy potty
pow pox prig primp privy prof promo prude psalm puce pudgy puke pulpy pupa puree pus putty pylon
quaff qualm quark quash quasi quid racy rad radii radon ragu rah ramen rangy raspy ratty rayon rebar
rebus rebut reedy ref refit refs remit remix renal rend rep repo reps retch retry revue rhea rho
rick rigor rill rime riser ritzy rivet roc roe rood rota rote rotor rouge roux rower rube ruck ruddy
rue rued rues ruff rumba rummy rupee sable sago sally salve salvo samba sappy sass sate satin satyr
sax scaly scamp scat scion scow scram scree scrum scuba scud scull scum sedge segue semi sere serif
sex shad shah shale sham shank shard sheaf sheik shill shim shire shiv shod shoo shorn shuck shunt
shush sib sic sidle sigma silt sim sine sinew sinus sis sitar ska skein skiff skulk slag slake slaw
sloe sloop slunk smite smith smock smote snafu snaky snit snot snuck snuff sod sods sol sot soupy
spam spank spasm spate spay spec spiel spiny splat splay spoof spook spunk staid stat stats stave
stead stein stilt stint stoat stoic strep strew stunk sub subs suet sumac sumo sump swag swami swank
swath swig swum sync synod tacit tad taker tam tamer tang tapir tare tarn taro tarot tarry tat tatty
tau tawny teak teary teat tech teddy temp tenet testy thine thong thru thrum tibia tic tics tilde
ting tinge tinny titan tithe toady toddy tom tonal tong tongs tony toon tope tor tors tort torte
tout tract trad triad trice trike tripe trite trod troth trove trump truss tryst tubby tuber tulle
tumor tun turbo tut tux twee twerp twill ugh uke ulcer ulna umber ump unbox uncap unmet unpin unset
unwed upend ups usurp vamp vape veep veg vegan vend verve vied vies vim viol vise vixen wack wader
wain waive wale ware warty weal weedy weepy weft weir welly wham whee whelk whelp whiny whit whoop
whorl wiki wile wimpy winch wino wiper wispy wiz wold wonky wont woozy wormy wrack wreak wrest wryly
yahoo yaw yawl yea yikes yin yip yips yokel yon yowl yuan yucca yuck yucky yuk yule yum yup yurt zag
zed zen zeta zig zing zippy ziti zits zonal
