abacus abbess abbot abdomen abductor abode abortion abrasion abstract abuser abutment abyss acacia
academy accolade accuser achiever acme acolyte acoustic acreage acronym acrylic activist activity
actress adage adagio adapter adaptor addend adder additive adenoid adhesion adhesive adieu adjunct
adjustor admin admiral admirer adobe adopter adoption adorer advent adverb adviser advisor adze aeon
aerator aerosol affinity agar agate agave agitator agonist ague ailment airbag airbed airboat
airdrop airfare airfield airgun airhead airing airliner airlock airmail airship airstrip airway alb
albino alcohol alcove alder algebra alkali alkaloid allegro allele allergen allergy alleyway
alliance allium allusion almanac aloe aloha alpaca altruist alum amateur ambit ambition amenity
amethyst amigo amity amnesty amoeba ampere amphora ampule amuser anaconda anagram analog analogy
analyst anapest anatomy ancestor ancestry anchovy android anecdote anemone angora angstrom animator
anime anion anise ankh anklet annelid annuity anode anodyne anomaly anorak antacid anteater antelope
anteroom anther anthill anti antibody antic antidote antigen antonym anxiety aorta aperture aphid
apogee apology apostle applause applet approval approver aptitude aquatic aqueduct arbiter arbor
archduke archway ardor argon argosy argot arguer argument argyle armada armature armband armful
armhole armlet armoire armory armrest arousal arrival arroyo arsenal arson arsonist artery artifact
artisan artiste artwork arugula ascent ascetic ascot ashcan ashtray asker aspen aspic aspirant
aspirin assassin assembly assessor assignee aster asterisk asteroid asylum atelier atheist atoll
atrium attache attacker attendee attitude attorney audition auditor auger augury auntie aunty aurora
autocrat autopsy avatar ave avenger aversion avian aviary aviator avoider avowal awn awning axiom
axon aye azalea azure baboon bachelor backache backbeat backbone backdoor backdrop backend backer
backhand backing backlash backlog backrest backseat backside backstop backyard badland badness
bagful bagger bagpipe baguette bailer bailiff bailout bairn baklava balancer ballboy ballgame
ballpark ballroom balsa balsam bandana bandanna bandsaw bane banger bangle banister banknote banshee
banyan baobab baptism barbell barcode barfly barista baritone barkeep barker barmaid barnacle
barnyard baroness barroom barrow barstool basalt baseline basher basset bassinet bassist basso
bassoon baster bastion bather bathrobe batik bauble baud bayonet bayou bazooka beading beadle
beanbag beanie beanpole bearer bearing bearskin beater beating beatnik beau beck bedbug bedding
bedmate bedpan bedpost bedrock bedroll bedsheet bedside bedsit bedsore bedstead beefcake beeper
beginner begonia behavior behemoth behest belfry believer bellboy belle bellhop beluga bender
benzene berg berm beryl beta betrayer beverage bevy bicarb bicep bidder bidding bidet bier bifocal
bighead bight bigot bigwig biker bikini bilge billfold billhook billiard billing binder binding
biofuel biology biome biopsy biped biplane birdbath birdcage birdie bisque bistro biter bitmap
bittern bivouac blackout blacktop bladder blah blaster bleacher bleeder blinder blinker blintz
blockade blockage blocker blogger bloomer blooper blotter blower blowfly blowgun blowhole blowout
blowpipe blowup bluebell bluebird bluefin bluejay bluffer blurb blusher boarder boaster boater
bobcat bobsled bobtail bod bodice bodkin bodysuit bogy bola bole bolero boll bollard bologna bomber
bombing bonanza bonbon bondage bonsai boogie bookie booking bookrest bookshop bookworm boolean
boomer boor booster bootee bootie bootleg booty boozer borer borough borrower borscht bosom bosun
botanist botnet boudoir bouncer boundary bounder bourbon boutique bovine bowel bower bowler bowline
bowtie boxcar boxer boxwood boyhood bracer bracken bract brad braggart bragger braider bramble bran
brawler brazier breadbox breadth breakage breaker breakout breakup bream breather breeder brewer
brewery briber bribery brickbat bridal brie brier brigade brigand bringer brioche briquet brisket
brocade brochure brogue broiler bromide bronco brooder brothel brouhaha browser bruin bruiser
brunette brunt brusher bubbler buckeye buckskin buffoon bugbear bugler bulldog bulletin bullfrog
bullock bullpen bullseye bulrush bulwark bumbler bummer bumpkin bungalow bungee bungler bunion
bunker bunting bur burdock burg burgh burgher burglary burial burl burlap burning burnout burqa
burrito burro burrower bursar busboy bushel busker busload buster busybody buttock buyout buzzard
buzzword bygone bylaw byline bypath byway cabal cabana cabaret cabbie cabby caboose cacao cachet
cadaver caddie cadence cadenza cadre caesura caffeine cairn calamity caldera caliber calibre calico
caliper callback calling callout callus calorie calypso calyx camellia campaign campsite canape
canasta canister canner cannibal canon cantata canteen canticle canto cantor capacity capo capon
capper caprice capstan capstone captive captor carafe carat caraway carb carbide carbine carcass
carder cardinal carer caret caribou carillon carload carob carotid carousel carouser carper carport
carriage carrier carryall cartel cartload carver carving carwash casebook casement casing casket
cassava cassette cassock castanet castaway caste caster casting castoff casualty catacomb catalyst
cataract catbird catcher category caterer cathode cation catkin catnap cattail catwalk caucus
cauldron causeway caustic cavalier cavalry caveat cavity cedilla cellist cemetery cenotaph censer
census centaur ceramic ceremony cervix chad chagrin chai chairman chaise chalet chalice chancel
chancery changer chanter chantey chaperon chaplain charade charcoal chard charger charmer chaser
chateau chatroom chattel cheater checkout checkup cheddar cheerio chemical chemise cheque cheroot
chert cherub chevron chewer chi chicane chickpea chicory chiffon chigger chignon chiller chimera
chino chintz chipper chit chitchat chive choker chooser chopper chorale chorizo chowder chump churl
churro chutney cicada cipher circlet circular cistern citadel citation citrine civet civilian
claimant clambake clapper claret clarinet clarion claymore cleaner cleanser cleanup cleat cleavage
cleaver cleft clergy cleric cliche clicker clincher clinger clipper clique cloche clogger closer
closeup closure clothier coachman coalface coalmine coati coating coauthor coccyx cockatoo cocker
cockerel cockle cockpit coda codec coder codger codicil coding codpiece coed coequal coffer cognac
cognate cogwheel cohesion coho cohort coiffure coinage coiner coke colander coleslaw colic coliseum
collage collard collider collie colliery colonel colonist colorist comber combo comeback comedian
comedown comer comfit commando commerce commode commoner commuter comp compere compiler composer
compote compound comrade conceit conch concord condor conduit confetti conger congress conic conifer
conjurer conker conquest consomme constant consul consumer contempt convener convent cony cookbook
cookout coolant cooper coot copier copilot copse copter copycat corgi corker cornet cornice cornrow
corolla corona coroner coronet corporal corpse corral corridor corsage corsair corset cortege
corvette cosine cosmetic cote coterie cottager countess coupe coupler couplet courier courtesy
courtier coven covenant coverage coverall coverlet coverup coward cowbell cowgirl cowhand cowhide
coworker cowpoke cowrie cowshed cowslip coxswain crackpot crafter crammer crampon cranium cranny
cravat craving craw crawdad crawler creamer creamery creation creator creature creche creditor credo
creel creeper crescent cress crevasse crevice crier criminal crisper critique critter crock crockery
crocus croft crofter crone crony crooner cropper croquet crossbar crossbow crosscut crosser croupier
crouton crowbar crucible crucifix crud cruelty cruet cruiser cruller cruncher crusader crusher crux
crybaby cubby cubic cubicle cubit cuboid cuddler cufflink cuisine culotte culprit cultist culvert
cumin cupful cupid cupola cur curator curer curfew curio curler curlew curlicue currant currency
curser cursive cuspid custard custody cutaway cutback cuticle cutie cutlass cutlery cutoff cutout
cutting cyan cyborg cycad cyclamen cycler cyclone cygnet cylinder cynic cypress cyst czarina czarist
dabber dabbler dacha daddy daemon dahlia daiquiri damask dampener damper damsel damson dandruff
darling darner darter dasher dashiki dastard database dataset datebook dauphin davit daybed daybreak
daycare daylily dazzler deacon deadbolt deadhead deadline deadlock deadpan dealing dearth debacle
debater debtor decaf decal decanter deceit deceiver decibel decider decimal deckhand decoder deejay
defamer defector defence defender deficit defier defogger deicer deist deletion delicacy delirium
delivery delusion delver demigod democrat demotion denial denier denizen density denture deputy
derby derelict derision derrick dervish descant descent deserter designer desktop despot detainee
detector detente deuce deviant dewlap diabetes diabetic diadem diagonal dialect dialer dialog
dialogue diameter diarist dibble dicer dictator diction diehard diesel dieter digger digraph
dilation dilator dilemma dill dimmer dimwit dinette dingo dint diode diorama dioxide diploma
diplomat dipper dipstick dirge dirk dirndl disaster disciple discord disease dishpan dishrag
diskette disposal disposer distaff district ditty divan diverter dividend divider diviner divisor
divorcee divot doc docent docker docket dockyard doctrine document dodger doer dogcart dogfight
doggie doggy doghouse dogleg dogma dogsled dogwood doily dojo dolly dolor dominion donation doodad
doodler doorjamb doorknob doormat doorpost doorstep doorstop dormer dory dosage dossier dotard
doubler doublet doubloon doubter doughnut dovecote dowager downer downfall downpour downside
downtime downtown downturn dowry dowser doyen dozer drachma drafter dragger dragnet dragster
drainage drainer drake dram draper drapery drawback dray dreamer dredger dreidel dribbler drifter
driller driveway driving droplet dropout dropper drove druid drumbeat drumhead drumroll drunkard
dryad drywall dualist ducat duchess duchy ducker duckling ducky dueler duelist duff duffel dugout
dulcimer dumbbell dumper dumpster dunghill dunker duplex duration dustbin dustcart duster dustpan
dustup dweeb dweller dyad dyer dynamite dynamo dynast dynasty eaglet earache earbud eardrum earful
earldom earlobe earmuff earner earning earphone earpiece earplug easement eatery eave ebook echelon
echidna eclair ecology ecstasy edger edging edict educator effector effigy eggcup eggnog eggplant
eggroll eggshell egret eider ejection ejector eland elation election elector electron elegance
elegist elegy eleventh elision ellipse embalmer embassy embryo emery emetic emigrant emigre emir
emirate emission emitter emo emoji emoticon empanada emphasis employee employer empress emulator
emulsion enabler enclave encoder encomium encore endgame ending endive endnote endorser enema
enforcer engraver enjoyer enmity enquiry ensemble ensign entente entrant entree enzyme epaulet epee
epicure epidemic epigram epigraph epilogue epistle epitaph epithet epitome eponym equality equation
equator equerry equine equinox equity erasure erector erg ermine erosion eruption escapade escapee
escrow espresso essayist essence ester estuary eta etching ether ethicist ethnic etude eulogy
evacuee evader evasion eviction evidence ewer examiner exciter executor exemplar exertion exodus
exorcist expander expanse expat expense expiry explorer exponent exporter exposure extender exterior
eyeball eyeful eyeglass eyehole eyelash eyelet eyelid eyeliner eyepatch eyepiece eyesight eyesore
fabulist facade facelift facemask facial facility faction factoid factotum faculty fadeout fader
failing fairway fajita faker fakir falafel falconer fallacy fallback fallout falsetto famine fanatic
fancier fandango fandom fanfare fanlight fanner fantail fantasia fanzine farce farewell farmhand
farmland farmyard farrier farthing fascia fascist fastball fastener fatality fatty fatwa fave fay
fedora feedback feedbag feeder feeding feedlot feeler felon felony feminist femur fencer fenland
fennel feral ferrule fervor fescue fest feta fetcher fetish fetlock fetus fiance fiancee fiasco fiat
fibber fibula fiddler fidelity fief fiefdom fielder fifer figment figurine filament filer filing
filler filling fillip filly filmgoer finale finalist finch finding finial finisher firearm fireball
firebox firebug firedog fireside firetrap firewall firewood firing firmware fishbowl fishcake fisher
fishery fishhook fishnet fishpond fistful fistula fitment fitter fitting fixation fixative fixer
fixing fixture flagon flagpole flagship flannel flapjack flapper flasher flatbed flatboat flatiron
flatland flatmate flattop flatworm flavour fleabag fleabite flexor flexure flier flint flipper
floater flogger floret florist flotilla flue flume fluorite flutist flyaway flyover flytrap flywheel
foghorn fogy foible foliage folio folklore folktale follicle follower fondant fondue foodie footage
footbath footer foothill foothold footing footnote footpad footpath footrace footrest footstep
footwear footwell footwork fop forager forearm forebear forecast forehand forehead forelock forename
forepaw foresail forester foreword forger forgery forging forklift formula forte fortress foundry
fount foursome fowler foxglove foxhole foxhound foxtail foxtrot fracas fraction frailty framer
framing franc frappe frat freebie freesia freeway frenzy fresco fresher friar friction frier frieze
frigate frisson frittata frock frond frontage frontier fruition frump fryer fuchsia fugitive fugue
fulcrum fullback fuller fumarole fumbler funder funeral funfair furlong furnace furor furore furrier
fuselage fusilier fusion fusspot futon futurist gable gadfly gaffe gaffer gagger gaggle gaiety
gainer gaiter gallant galleon galley galosh gam gambit gambler gamecock gameplay gamete gamin gamma
gamut ganache gander gangster gangway gannet gantry gaoler gaper gar garbanzo gardenia gargoyle
garnet garret garter gasbag gaslight gasoline gateau gatepost gatherer gator gaucho gauntlet gavotte
gawker gay gazebo gazelle gazer gazette gearbox gearhead geezer geisha gelatin gelato gelding
gemstone gendarme generic genetic genitive genome gentian gentile geode geology geometry geranium
gerund getaway getter getup gewgaw gherkin ghetto giantess gibbet gibbon giblet gigabit gigabyte
giggler gigolo gilder gimbal gimlet gimmick ginkgo girder girlie girth giveaway gizmo gizzard
gladiola glamour glazier glazing gleaner gloaming globule glop glossary glucose glutton glyph gnarl
goalie goalpost goatee gobbet gobbler godchild goddess godsend godson goer gofer goldmine golem
goner goo goodwill goody goofball goop gosling goth gouache gouda gouger goulash gourmet gout
governor grabber grackle grad grader gradient grading graffiti grafter grail granary grandad
granddad grandee grandkid grandma grandpa grandson grange granny granola granule graphic graphite
grater grating gratuity grazer grebe greeter gremlin grenade griddle gridiron gridlock griffin
grifter grille griller grinder grinner gripper gristle grizzly groaner grog groin grommet groomer
groper grouper grower growler grownup growth gruel grumbler grunter guardian gudgeon guesser
guidance guider guinea guise gulag gulch gullet gulper gumball gumbo gumboot gumdrop gumption
gumshoe gunboat gunfight gunfire gunnel gunner gunny gunshot gunwale guppy gurney gusher gusset
guzzler gymkhana gymnast gyration gyro habitat hacker hackle hackney hacksaw haddock haft haggler
hailer hairball hairband hairdo hairline hairnet hairpin hake halberd halfpipe halftime halfwit
halibut hallmark halloo halogen halter halvah halyard handball handbill handbook handcar handcart
handgrip handgun handhold handicap handler handloom handmaid handoff handout handover handrail
handsaw handset hanging hangnail hangout hangover hangup hank hankie hanky hansom harbour hardback
hardhat hardship hardtop hardware hardwood harebell harem harpist harpy harrier hart hashtag hasp
hassock hatband hatbox hatcher hatchery hatchet hatchway hater hatpin hatrack hatred hatter hauler
haunch haunter haw hawker hawser hawthorn haycock hayloft haymaker hayride hayseed haystack hazelnut
headache headband headgear heading headlamp headland headline headlock headpin headrest headroom
headset headship headshot headway headwind headword healer healing hearer hearing hearse heathen
heather heatwave heaver heckler hectare hedger hedgerow heehaw heifer heiress heirloom helipad helix
hellcat hellhole hellion helping hemline hemlock hencoop henhouse hepcat herder heresy heretic
heritage hernia heroine herring hexagon heyday hiatus hick hickory hideaway hideout hider hiding
highball highboy hijab hijacker hillock hillside hilltop hind hipbone hipster hireling hirer hitter
hoagie hoarder hoaxer hobbyist hobnail hod hoedown hoer hogshead holdall holding holdout holdover
holdup hologram homage homebody homeboy homeland homepage homeroom homestay hometown homicide homily
homonym hon honcho honeybee honeydew honeypot honker hoodlum hookah hookup hookworm hooligan hoopla
hoopoe hooter hopper hora hormone hornbeam hornbill hornpipe horsefly hosanna hosepipe hosier
hospice hostage hostess hotbed hotcake hotdog hothead hothouse hotline hotplate hotpot hotrod
hotshot hotspot housefly housing hovel howdah howitzer howler hubbub hubby hubcap huckster hugger
hula humanist humanity humanoid humbug humidity humidor humility hummer hummock humorist humour
humpback hurdler hurler hurray hussar hustler hyacinth hydra hydrant hydrogen hygiene hymnal
hypnotic hypo hyssop iamb ibex ibis iceboat icebox icecap icefall idealist identity ideology idiocy
idiolect idler idolater idyll igniter ignition ilk illusion imam imitator immortal immunity impala
impasse impeller importer imposter impostor impulse impurity inbox incident incision incisor indexer
inducer inductee inductor industry infamy infancy infantry inferior inferno infidel infield infill
infinity infix influx informer infusion ingenue ingot inhaler injector inkblot inkjet inkling inkpot
inkstand inlay inmate inning innuendo inquest inquirer inquiry inroad inrush insanity inseam inset
insider insignia insole insomnia instep instinct insulin insurer intake integer integral intercom
interim interior internet interval intimacy intro intruder invader invalid invasion inventor inverse
inverter investor invitee invoker iodide iodine ironwood irritant islet isobar isolator isomer
isopod isotope issuance issuer jabot jackass jackboot jackdaw jackpot jailer jalapeno jalopy jamb
jamboree jammer janitor jargon jasmine java javelin jawbone jawline jaybird jealousy jerkin jerky
jetliner jetpack jeweler jiffy jitney jobber jobsite jogger joiner joinery joist jokester jonquil
jotter joule jouster jowl joyride joyrider joystick jubilee judgment juggler jugular juicer jujube
julep jumpsuit junco junction juncture juniper junker junket junkie junkyard junta jurist jute
juvenile kaftan karat kart kayaker kazoo keepsake kenning kerchief kerosene kestrel ketch ketone
keycap keycard keychain keyhole keynote keypad keyring keystone keyword kibble kickback kicker
kickoff kidder kiddie kiddo killing killjoy kilobit kilobyte kilogram kiloton kilowatt kimchi
kinetic kinglet kingpin kinship kipper kisser kitbag klaxon kludge klutz knacker knapsack knave
kneader kneecap kneeler kneepad knitter knocker knockoff knockout knothole knower kook kraken
kumquat labeler laborer lacewing lacing lackey lacuna laddie laggard lambda lamppost lamprey lancer
lancet landau landfall landfill landform landing landlady landline landlord landmark landmass
landmine lanyard lapdog lapwing larceny larch larder largo lariat larynx lasagna lasher lashing
lassie latchkey latency lateral latex lath latitude latke latrine lattice laugher launcher laureate
laurel lavatory lawmaker lawsuit laxative layabout layaway layette layoff layover lea leakage leaker
leaning leaper learner leaser leaver leaving lectern lecturer ledger lee leeway leftover lefty
legality legate legatee legation legging legume lemma lemming lender leotard leper leprosy lesion
lessee letdown levee leveler leveret lexicon liaison lib libation liberal libretto lichen licker
licorice liege lifeboat lifeline lifespan lifetime lifter liftoff ligament ligation ligature lighter
likeness liking limbo limeade limerick limiter limpet linchpin linden lineage lineup lingo linguist
liniment lining linkage linker linnet lintel lioness lipid lipstick liqueur lira lisper listener
listing litany literal litigant liturgy livery living loading loafer loam loaner lobber lobbyist
lobelia locator lockbox locknut lockout lockup locution lode lodestar lodger lodging logbook logger
logician login logjam logout loiterer lolly loner longboat longbow longhorn longing loo loofah
looker lookout lookup loony loophole looter lopper lordling lorikeet lorry lotto lounger louver
lovage lovebird loveseat lowbrow lowland lowrider loyalist lozenge luge lugger lumen luminary lummox
lunacy lunatic lunchbox luncheon lupin lupine lurcher lurker luster lutenist lynchpin lynx lyrebird
lyricist mac macaque macaroni macaroon machete mackerel macrame macro madame madcap madhouse madrasa
madrigal maestro mafia mag magenta magnate magneto magnolia maharaja mahogany mailbag mailer mailing
mailroom mainland mainline mainmast mainsail mainstay majesty majority makeover makeup making malady
malamute malaria mallard mallow mamba mamma mammoth manatee mandala mandarin mandible mandolin
mandrake mandrill manga manger mangrove manhole manhunt maniac manifold manikin mansard manse manta
mantel mantilla mantis manure mapping maraca marathon marauder marcher marigold marimba marina
marinade marine mariner markdown marketer marking markup marlin marmoset marmot marquee marquis
marten mascara masher masker masonry masque masseur masseuse mastery masthead mastiff mastodon
matador matchbox matcher matchup matey matinee matron matte matting maturity mauler mauling maverick
maxilla maxim mayday mayfly maypole mead mealworm meanie meatball meatloaf mechanic med medalist
meddler median mediator medic medley medulla medusa meerkat megabit megabyte megalith megastar
megaton megawatt melange melanoma melee meltdown membrane memento memoir memorial mender menial
menorah merchant merger meridian meringue merlot mescal mesquite messiah metaphor metonym metro
mezzo mica micro microbe micron midden midfield midge midi midland midpoint midriff midterm midway
midweek mien migraine migrant mileage milepost milieu militant militia milker milkmaid milkweed
miller millet milliner milling millpond mimicker mimosa minaret mincer minder mindset minibar
minibus minicab minim minion minister ministry minivan minority minstrel minter minuet minx mirage
misdeed misfit mishap misnomer miso missile missive misstep mister mistral mistress mistrial mitre
mixup mnemonic moaner mobster moccasin mocker mockery mockup modal modeler modem modifier mogul
mohair moiety mojo molding molecule molehill moll mollusc mollusk mommy monarchy monger mongoose
mongrel moniker mono monocle monogram monolith monomial monopoly monorail monotone monsoon montage
monument moocher moonbeam moonrise moonshot moorhen mooring moorland moped moper mopper moppet
moraine morale moralist morality moray morel morgue morn morpheme morsel mortuary mosque mosquito
mote motet motorbus motorcar motorist motorway mounter mourner mouser mousse mouthful movable
movement mudflat mudguard mudpack mudroom mudslide muezzin muffler mugful mugger mugging mugshot
mugwump mukluk mulberry mullah mullein mullet mullion multiple mumbler muncher munchkin munition
murderer muscat musing musket muskrat muslin mustache mustang mutant mutation mutineer mutton myna
mynah myrtle mystique nabob nacho nadir nagger naiad nailer namer namesake nametag nanobot napper
nappy naptime narc narrator narwhal naught navel navvy neckband neckline necktie negation nematode
neophyte netball netizen netter netting neuron neutron newbie newborn newcomer newline newlywed
newsboy newscast newsfeed newsgirl newsreel newsroom nexus nibbler nicety niche nicotine nightie
nihilist nineteen ninny nipper nipple nitrate nitrogen nitwit nob nobility nocturne noel nog noggin
nominee nonagon noncom nonevent nonuser noose nosebag nosegay nostril notary notation notecard
notepad nougat novelist novella novelty novice nuance nudger nudist nudity nuisance numeral numeric
nuncio nunnery nuptial nurturer nutcase nuthatch nutrient nutshell oarlock oatcake obelisk obi
obituary objector oblation oblong oboist observer obstacle obverse ocarina occupant ocelot ocher
ochre octagon octal octane octave octavo octet oculist oddball oddity oddment odometer odyssey
offcut offence offender official offprint offshoot ogler ogress oilcan oilcloth oiler oilfield
oilskin ointment oldie oldster ole omega omelette omicron omission omnibus omnivore onlooker onrush
onset onyx oolong opacity opcode operand operator operetta opiate opossum opponent opposite optic
optician optimist optimum opus orangery oration orator oratorio oratory orbital orbiter ordeal
orderly ordinal ordnance organism organist orgy orifice oriole orrery osier osprey ossuary ottoman
outage outback outboard outbreak outburst outcast outcrop outcry outfall outfield outflow outhouse
outing outlay outlier outlook outpost outrider outset outsider outsole outtake outwork ovary ovation
ovenbird overage overbid overbite overcoat overhang overhead overlap overlay overlord overpass
overrun overseer overtime overtone overture overview ovoid ovule owlet oxbow oxcart oxide oxtail
pacer pacifier pacifist packer packrat padding paddler paddock padre paean paella pagan pageant
pager pagoda pairing paisley pajama paladin palate palaver palazzo palfrey palisade pallet palmetto
palmist palomino palsy pamphlet panacea pancreas pandemic panelist pangolin panini pannier panoply
panorama pantheon pantsuit pap papacy papaw paprika papyrus par parable parabola paradigm paradise
paradox paraffin paragon parakeet paranoia parapet parasite parasol parer parfait pariah paring
parish parity parkland parkway parlour parolee parquet parsec parser parson particle parting
partisan partita passbook passcode passer passing passkey password paster pastille pastime pastor
pastrami pasty patcher pate patella pathogen pathway patina patriot patrol paunch pauper pavement
paver pavilion paving pawnshop pawpaw payable payback paycheck payday payee payer payload payoff
payout payphone payroll payslip peafowl peahen peapod peasant peccary pecker pedalo pedant peddler
pedestal pedicure pedigree pediment peeler peeling peen peeper peephole peerage peewee pegboard
pelmet pelvis penance penchant pendant pendulum penlight pennant pension pentagon peon peridot
perigee perjury persona perusal pestle petard petiole petrel petrol petunia pewter phaeton phantom
pharaoh pharmacy phaser pheasant phenol phial phlox phobia phoenix phoneme phoney phony photon
physique pianola piazza picador piccolo pickaxe picker pickerel pickup piebald piecrust piercer
pierogi piety piggery piggy pigment pigpen pigskin pigsty pigtail pilaf pilaster pilchard pileup
pilferer piling pillbox pillion pimento pimple pinafore pinata pinball pincer pincher pinecone
pinhead pinhole pinkie pinky pinnacle pinner pinochle pinprick pinto pinwheel pinyon pipeline
pipette piping pipit pippin piracy piranha pirogue pitfall piton pittance pizzeria placebo placemat
placer plaice planer planner plantain planter plasma plater platinum platoon platypus plaudit
playback playbook playboy playgoer playlist playmate playoff playpen playroom playsuit playtime
pleader pleaser plebe plectrum pledger plenum plinth plodder plosive plotter plover plucker plugger
plugin plumage plunger plushie plywood poacher pogrom pointer poker polarity poleaxe polecat polemic
polenta polisher poller pollock pollster polygon polymath polymer polyp pomade pomelo pommel pompom
poncho pone pontiff pontoon ponytail pooch poolside popgun popinjay poplar poplin popover poppa
popper poppet populace populist popup porgy porker porpoise porridge portable portage portent
porthole portico poser poseur posse postage postbag postbox postdoc posting posy potbelly potherb
pothole pothook potluck potpie potshot potty pouffe poultice poultry pounder pourer powwow pox
praiser praline prancer prattler preacher preamble precept precinct predator prefect prelate prelim
prelude premier premise premium preparer prequel presence preset presser prestige pretense pretext
pricetag pricker prig primate primer primrose primula printout prioress priority priory prisoner
privet privy probate prober proctor prodigy producer prof progeny prologue promo promoter prompter
pronoun prophecy prophet proposal prosecco protege protocol proton prover proverb provider province
proviso provost prowler prude pruner psalm psalmist psalter psyche psychic puffball puffer puffin
pugilist puller pullet pullout pullover pullup pulpit pulsar pumper puncher pundit punnet punter
pupa puppetry purger purifier purist puritan purity purser pursuer pursuit purveyor purview pushbike
pushcart pusher pushover pushpin pushrod pushup putsch puzzler pylon pyrite quadrant quagga quagmire
quahog qualm quantity quark quartet quarto quartz quasar quatrain quayside quencher quetzal quickie
quid quiff quilter quince quinoa quintal quintet quisling quitter quizzer quoit quorum quotient
racecar raceway racism racist racoon racquet rad radial radian radiance radiator raffia ragbag
ragdoll ragout ragtime ragu ragweed raider railcar railhead railing raiment raindrop rainfall raiser
raja rajah raker rambler ramekin ramjet rammer rampart ramrod rancher rancor ranker ranking ranter
rapier rapper rapport raptor rapture rarebit rarity rasher raster rater rating rattan rattler
rattrap raver ravine raving ravioli rawhide rayon reaction reactor reading readout reagent realist
reamer reaper rebar rebirth rebus rebuttal receiver receptor recital reckoner recliner recluse recon
recorder recourse recovery rector rectory rectum recycler redbird redbud redcap redcoat redeemer
redhead redshift reducer redwood reefer reentry referral refiner refinery reflex reflux reformer
refuge refugee refusal regatta regency regent regicide regime regimen regiment registry rehab
relation relative relaxant reliance relief religion remake reminder remnant remora removal remover
renderer renegade renewal rental renter repast repeater replica repo reporter reprisal republic
requiem resale rescuer resident residue resister resistor resolver respite response restorer
retailer retainer retake retina retinue retiree retread retrial retrofit reunion reveler revelry
revenant revenue reverend reverie reversal reviewer reviser revision revival reviver revolver revue
rewrite rhapsody rhea rhetoric rhizome rho rhombus rhubarb rhymer ribcage ribeye rick rickshaw
ricotta riddance riddler riding rigger rigging rigor rill ringer ringlet ringside ringtail ringtone
rioter ripcord ripoff ripper riptide riser risotto rivalry riverbed riveter rivulet roadie roadshow
roadside roadster roadway roadwork roamer roarer roaster robbery robocall roc rockery rockfall
rodent roe roebuck rollback rollout rollover romper rondo rood roofer roofing rooftop rookery roomer
roomful roomie roommate rootlet roper ropeway rosary rosebud rosebush rosehip rosemary rosette
rosewood rosin roster rostrum rota rotary rotation rote rotifer rotor rotunda rouble roughage
roulette roundel rounder roundup router routing rowan rowboat rower rowlock royalist royalty rube
ruble rubric rucksack ruckus rudiment ruff ruffian rulebook ruling rummy rumpus runabout runaway
rundown runnel runoff runtime rupee rusher russet rustler rutabaga sable sabot sabre sachet sacker
sackful sacking saddler sadist saffron sago sahib sailboat sailing saline saliva salsify saltbox
salter saltine saltpan salver salvo samosa samovar sampan sampler sanctum sandbank sandbar sandbox
sander sandfly sandlot sandpit sapling sapper sapphire sarcasm sarcoma sarge sarong sashimi satay
satchel satin satire satirist satsuma satyr saucepan savanna savannah savant saver saving savior
saviour sawbuck sawfly sawhorse sawmill sawyer sax saying scabbard scaffold scalar scalawag scaler
scallion scalpel scalper scammer scamp scandal scanner scapula scarcity scarp scenario scepter
sceptic sceptre schema schemer schism schist schooner scimitar scion scoffer sconce scooper scorcher
scorer scorpion scourer scow scraper scrapper screamer scree screed screener scrooge scrubber scrum
scruple scrutiny scuba scullery scullion sculptor scum seabed seabird seaboard seacoast seafarer
seafront seahorse sealant sealer seance seaplane seaport searcher seascape seashore seatbelt seater
seating seawall seawater seaway secant secrecy security sedation sedative sedge sediment seducer
seedbed seedcase seeder seedling seedpod seeker seepage seizure selector selfie sellout selvage
semester semi seminar seminary semitone senator sendoff senora senorita sensei sentinel sentry sepal
septet sequin sequoia serape seraph serenity sergeant serif serpent serving sesame setback settee
setter settler sexist sextant sextet sexton shad shader shading shah shakeup shale shallot shaman
shamrock shanty shaper shard sharer shaver shaving shearer sheath shebang shedder sheik shekel
sheller shifter shiitake shinbone shindig shiner shipload shipmate shipment shipper shipyard shire
shirker shiv shocker shoebill shoebox shoelace shooter shootout shopper shortage shortcut shorty
shotgun shouter showdown showgirl showing showoff showroom showtime shrapnel shredder shrike
shrinker shtick shucker shuffler shutdown shutout sib sibling sickbed sickle sickroom sidearm
sidebar sideburn sidecar sidekick sideshow sidewall siding sienna sierra siesta sifter sifting sigma
signage signaler signer signet signing signoff signpost silencer silicon silicone silkworm sim
simian simile sine sinecure sinew singlet sinker sinkhole sinking sinner sinus sipper sirloin
sirocco sitar sitcom sitter sitting sizzler skein skeptic skiff skimmer skinhead skinner skipjack
skipper skittle skivvy skua skullcap skybox skycap skydiver skylark skylight skyline skyway slacker
slammer slasher slaw slayer sledder sleeper sleight slicer slicker slider slinger slipcase slipknot
slipway sloe sloop slowdown slowpoke sludge slugfest slugger slumlord slurry slushie smacker smasher
smeller smelter smidge smidgen smiler smith smoker smuggler snacker snafu snapper snapshot snatcher
sneezer sniffer snifter sniper snipper snippet snit snooker snooper snoozer snorer snorter snot
snowbank snowbird snowcap snowdrop snowfall snowmelt snowplow snowshoe snowsuit soaker soapbox
sobriety sockeye softback softball softener softie software softwood soiree sol solenoid solitude
soloist solstice solution solvent solver sombrero sonata songbird songbook songster sonny sonogram
soother sophism sophist soprano sorcerer sorcery sorority sorrel sorter sortie sot souffle soulmate
soundbar sounder soupcon southpaw souvenir sower sowing soybean spacer spacing spammer spandex
spaniel spanner sparkler spate spatula spec specimen specter spectre speeder speedup speedway
speller spender spiel spigot spillage spinet spinner spinney spinoff spinster spitter spittoon
splasher splendor splicer splitter splotch spoilage spoiler spooler spoonful sporran spotter sprat
sprayer spreader spree springer sprinter sprite spritzer sprocket spyglass spyhole squab squadron
squalor squatter squeaker squealer squeezer squib squirter stabber stacker staffer staging stainer
stairway stakeout stalker stallion stalwart stamen stamina stamper stance standby standee standoff
stapler stardom starlet starling starship starter startup statist statuary stature statute stayer
stead stealer steamer steerer stein stent stepdad stepmom steppe stepper stepson sternum steroid
sticker stickler stickpin stickup stigma stile stiletto stilt stimulus stinger stinkbug stinker
stipend stirrer stirrup stitcher stoat stockist stockpot stoic stoker stomper stonefly stoner stooge
stopcock stopgap stopover stoppage stopper storage storey stovetop stowaway strainer strait strategy
streaker streamer stressor strider striker stringer stripper stroller strophe strudel strummer
strutter stubble stuffer stumper stunner stupa stupor sturgeon stylist stylus subclass subfloor
subgroup subhead sublet submenu subnet subpart subplot subpoena subset subsidy subsoil subtask
subtext subtitle subtlety subtopic subtotal subtype subunit sucker sudoku sufferer suffrage suicide
suiting sulfate sulfide sulfur sulphur sultan sultana sumac sumo sump sunbed sunbird sunblock
sunburst sundeck sundial sundown sundress sundry sunhat sunlamp sunray sunroof sunroom sunshade
sunspot sunsuit suntan sunup supercar superior supplier surety surfer surgery surname surplus surtax
surveyor survival survivor suspense swag swami swansong swapper sward swatch swath swatter swearer
sweeper sweetie swimsuit swindler swinger swiper switcher sycamore syllable syllabub syllabus sylph
symbiont symmetry sympathy symphony symptom synapse syndrome synergy synod synonym synth syringe
systole tabard tableau tableful tabletop tabloid tabor tachyon tacker tackler tactic tad taffrail
tagger tagline taiga tailback tailpipe tailspin tailwind taipan takeaway takeoff takeout takeover
taker taking talisman talker talkie tallboy tallow tam tamale tamarin tamarind tamarisk tamer
tanager tandem tang tangelo tangent tankard tankful tanner tannery tannin tantrum tapestry tapeworm
tapioca tapir tapper taproom taproot tare tariff tarmac tarn taro tarot tarpon tarragon tarsier
tartan tartar tartlet taskbar taster tasting tatami tattler tau taunter taxation taxicab taxiway
taxonomy taxpayer teabag teacake teahouse teak teammate teamster teamwork teardrop tearoom teasel
teaser teat teatime techie teddy teenager teepee teether telecast telecom telegram telethon teletype
telex telling telly temblor tempest template tempter tempura tenancy tendency tendon tendril
tenement tenet tenon tentacle tenure tepee terabyte tercet teriyaki terminal termite terrain
terrapin terrier terrine testator testbed tester tetra textbook textile thane theatre theist
theology theorem theorist thermal thespian thicket thingy thinker thinner thong thorax thrall
thrasher threnody thresher thrift thriller thrower thrush thruster thruway thumper thunk thymus
thyroid tibia ticking tickler tidbit tidemark tideway tieback tiebreak tiepin tigress tiki tilde
tiler tiling tiller timbre timecard timeline timeout timezone timing tinder tinkerer tinsmith tipi
tipoff tippet tippler tipster tirade titan titanium titbit titmouse tobacco tocsin toddler toddy
toecap toenail toiler toiletry tollgate tollway tom tomahawk tombola tomboy tomcat tomfool tomtit
toner tonnage tonne tonsil toolbar toolbox toolkit toolshed tooltip toon tooter tootsie topcoat
topiary topknot topology topper topping topsail topside topsoil toque toreador torrent torsion tort
torte tortilla torturer tossup totality touchpad toughie toupee tourer tourism tourney towbar
towhead towhee towline townie township towpath towrope toymaker toyshop tracery trachea tracing
tracker trackway tract traction tradeoff trainee trainer traitor tramcar tramline tramway trance
transfer transom trapdoor trapeze trapper trauma traveler travesty trawler treacle treadle treason
treasury treatise treetop trefoil trekker tremor trencher trestle triad tribunal tribune tribute
trice trickery tricorn tricycle trident trier trifecta trike trillion trilogy trimaran trimmer
trinity trinket tripe triplet tripper trireme triton trivet troika trombone trooper trope tropic
tropism troth trotter trough troupe trouser trove truancy truant trucker truelove truism trustee
tryout tsarina tsarist tsunami tuber tubing tucker tuffet tugboat tuition tulle tumbrel tumor tumult
tun tundra tuneup tuning tupelo tuple turban turbine turbo turbofan turbojet turbot tureen turmeric
turmoil turncoat turndown turner turning turnkey turnoff turnout turnover turnpike tusker tussock
tutee tutorial tux tweeter tweezer twelfth twerp twill twinset twirler twister twitcher twosome
typeface typhoon tyranny tyro uke ukulele ulcer ulna umber umbra umlaut unction underdog undertow
unicycle unifier updraft upheaval upkeep upland uplink uploader uppercut uprising uproar upshot
upside upsilon upstart upswing uptake uptick uptown urethra urgency urinal username usurer usurper
uterus utility utopia utopian uvula vacancy vaccine vagabond vagary vagina vagrant valance valence
validity valise valuer vandal vanguard vanity vanpool vantage vaper vapour variable variance variant
varlet varmint varsity vassal vaulter veep vegan veggie vellum velocity vendetta venison veranda
verandah verdict verger verifier vermouth vertex vertical vesper vestige vestment vestry viaduct
viand vibrato vibrator vicarage viceroy vicinity victor vicuna viewing vignette villager villainy
villein vintner viol violator violence violist virago vireo virgin virtuoso viscount vise vitality
viva vixen vizier vlog vlogger vocalist vocation voltage vortex voucher voyager voyeur vulva wadding
wader wagoner wagtail wailer wain wainscot waitress waiver waker wakeup wale walkout walkover
walkway wallaby walleye wanderer wannabe wapiti warbler warden warder wardroom ware warfare warhead
warhorse warlock warlord warmer warmup warpath warplane warranty warren warship warthog wartime
wasabi washbowl washday washing washout washrag washroom washtub wassail wastage waster wastrel
watchdog watcher waterbed waterway wattage wattle waveform wavelet waxer waxwing waxwork waybill
wayfarer waypoint wayside weakling weal weaner wearer weaving webbing webcam webcast webinar webpage
website weeder weenie weeper weevil weft weigher weir weirdo welder welfare wellhead wellie welly
wetland wetsuit whacker whaler whammy whatnot whatsit wheatear wheeler wheelie whelk wherry whimsy
whiner whiplash whipper whippet whirler whisky whistler whit whitecap whitener whiteout whittler
whodunit whopper whorl wicker wicket widget widower wielder wiener wigeon wiggler wigwam wiki
wildcard wildcat wildfire wimple windbag winder windfall winding windlass windpipe windrow windsock
winery wineskin winger wingnut wingspan wingtip winker winning wino wipeout wiper wireless wiretap
wiring wishbone wisher wishlist wisteria witchery wizardry wobbler wold woodbine woodchip woodcock
woodcut woodland woodlot woodpile woodruff woodshed woodwind woodwork woodworm wooer woofer woolen
woollen woolsack wordbook wording wordplay workbag workboat workbook workday workflow working
workload workmate workout workroom workshop worktop workweek wormhole wormwood worrier wraith
wrangler wrapper wrasse wreckage wrecker wrestler wretch wriggler wringer writing wyvern yahoo
yapper yardage yardarm yarrow yawl yawner yea yearbook yearling yeller yelper yeshiva yodeler yokel
yucca yule yuppie yurt zapper zealot zebu zed zenith zeolite zephyr zeppelin zester zeta ziggurat
zinger zinnia zipline zither zloty zoology zucchini zygote
