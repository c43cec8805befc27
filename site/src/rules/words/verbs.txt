abandon abide absent absorb abuse accent accept access accuse ace ache achieve acquire act adapt add
adjust admire adopt adore adorn advance advise affect afford age agree aid ail aim air alarm alert
align allow ally alter amass amaze amble amend amount amuse anchor anger angle annex annoy answer
antique ape appeal appear apply approve arch argue arm armor arrange array arrest arrive arrow
ascend ask assert assess assign assist assume assure attach attack attain attend attract audit
author avenge average avert avoid await awaken award awe axe babble back badger baffle bag bail bait
bake balance balk ballot ban band bandage bang banish bank bar barb bare barge bark barrel barter
base bash bask baste bat batch bathe batter battle bawl bay beach bead beam beard beckon bed beef
beep beetle beg behave belch believe bellow belly belong belt bench best betray better bias bicker
bicycle bide bike bill bin birth black blame blank blare blast blaze bleach bleat bleep blend bless
blind blink bliss blitz bloat block blog blood bloody bloom blot bluff blunder blunt blur blurt
blush board boast boat bob bode bog boil bolt bomb bond bone bonk boo book boom boost boot bop
border bore borrow boss bother bottle bottom bounce bound bow bowl box brace brag braid brake branch
brand brave brawl bray brazen breach bread breathe breeze brew bribe brick bridge brief brim brine
broaden broil bronze brood brook brown browse brunch brush bubble buck bucket buckle bud budge
budget buff buffer buffet bug bugle bulge bulk bullet bully bumble bump bunch bundle bunk bunt buoy
burden burn burp burrow bury bus bust bustle busy butter button buzz bypass cable cackle cage cake
call calm calve camp cancel candy cane cap caper capture card care career carol carp carpet carry
cart carve case cash cater cause caution cave cease cede cement center chafe chain chair chalk champ
chance change chant char charge charm chart chase chat chatter cheat check cheep cheer cherish chew
chide chill chime chip chirp chisel choke chomp chop chorus chuck chuckle chug chunk churn circle
cite claim clam clamp clang clank clap clash clasp class clatter claw clean clear clench clerk click
climb clink clip cloak clock clog clone clop close closet clot clothe cloud clown club cluck clue
clump clutch clutter coach coast coat coax cobble cocoon coddle code coil coin collar collect
collide color colour comb combat combine comfort command comment compact compare compete compile
comply compose compute con conceal concern conduct confess confirm confuse connect conquer consent
consist console consult consume contact contain content convert convey coo cook cool coop cop cope
copy cork corner correct couch cough count couple course court cover covet cower crab crack crackle
cradle craft cram cramp crane crank crash crate crater crave crawl crayon creak cream crease create
credit crest crew crib cringe crisp croak crook croon crop cross crouch crow crowd crown cruise
crumb crumble crumple crunch crush crust cry cube cuddle cue cuff cull culture cup curb curdle cure
curl curry curse curve cycle dab dabble dam damage damp dampen dance dangle dare darken darn dart
dash date daub daunt dawdle dawn daze dazzle deafen debate debit debut decay deceive decide deck
declare decline decode decoy deduce deem deepen defeat defect defend define defy delay delete
delight deliver delve demand demo denote dent deny depart depend depict deploy deposit derive
descend desert deserve design desire despair destroy detach detail detect detour develop devil
devise devote devour dial dice diet differ digest dilute dim din dine ding dip direct dirty discuss
dish dislike dismiss display dispute disturb ditch ditto dive divert divide divine dizzy dock doctor
dodge doff dog doll dome don doodle doom dose dot dote double doubt douse down doze draft drag drain
drape drawl dread dream drench dress dribble drift drill drip drizzle drone drool droop drop drown
drug drum dry dub duck duel dull dump dunk dupe dust dwarf earn earth ease ebb eclipse edge edit
educate effect egg eject elbow elect elope elude email embrace employ empty enable enact enchant
enclose encode end endorse endow endure enforce engage enhance enjoy enlist enrich ensue ensure
enter envy equal erase erect erode err erupt escape escort etch evade even evict evoke evolve exact
exalt examine exceed except excite exclaim excuse exert exhale exhaust exhibit exile exist exit
expand expect expire explain explode explore export expose express extend face factor fade fail
faint fake falter fan fancy farm fast fasten fate father fault favor favour fax faze fear feast
feature feign fell felt fence fend ferret ferry fetch fete feud fib fiddle fidget field figure file
fill film filter fine finger finish fire firm fish fit fix fizz fizzle flag flail flake flame flank
flap flare flash flatten flatter flaunt flavor flaw flay fleck fleece flesh flex flick flicker
flinch flip flirt flit float flock flog flood floor flop floss flour flow flower fluff flush flute
flutter flux foam focus fog foil fold follow fool foot force ford forge fork form forward foster
foul found fox frame frank fray freak free fret frill fringe frisk front frost froth frown fruit fry
fudge fuel fumble fume fund funnel fur furnish further fuse fuss gab gag gain gallop gamble game
gang gape garage garden gargle garnish gas gash gasp gate gather gauge gawk gaze gear gel gem
gesture ghost gift gig giggle gild glance glare glaze gleam glean glide glimmer glimpse glint
glisten glitter gloat glory gloss glow glue gnaw goad gobble golf goof goose gore gorge gossip gouge
govern grab grace grade graft grain grant graph grasp grass grate gray graze grease green greet grey
grieve grill grin grip gripe grit groan groom groove grope gross ground group growl grub grumble
grunt guard guess guide guilt gull gulp gum gun gurgle gush gust gut gutter guzzle hack haggle hail
hale halt halve ham hammer hamper hand handle happen harbor harden hark harm harp harvest hash haste
hasten hat hatch hate haul haunt hawk hazard haze head heal heap heat heave hedge heed heel heist
helm help hem herd hex hiccup hike hinder hinge hint hire hiss hitch hoard hoax hobble hog hoist
hole holler hollow home hone honk honor hood hoof hook hoop hoot hop hope horn hose host hound house
hover howl huddle huff hug hull hum humble humor hump hunch hunger hunt hurdle hurl hurry hush husk
hustle hype ice idle ignite ignore image imagine imitate impact imply import impose impress improve
inch include index induce indulge infect inflate inform inhale inherit initial inject injure ink
inquire insert insist inspect inspire install insult insure intend invade invent invert invest
invite invoke involve irk iron issue itch jab jack jade jail jam jar jaw jazz jeer jell jelly jerk
jest jet jig jiggle jilt jingle jinx jive job jockey jog join joke jolt jostle jot joust judge
juggle juice jumble jump junk jut kayak keel keen kennel key kick kid kill kindle kink kiss knead
knife knight knit knock knot label labor lace lack ladle lag lament lance land lap lapse lard lash
last latch laud laugh launch lavish layer laze leaf leak lean leap learn lease leash lecture leech
leer leg lessen letter level libel lick lift light lighten like limb limit limp line linger link lip
lisp list listen litter live load loaf loan lob lobby locate lock lodge loft log loiter loll long
look loom loop loose loosen loot lop lord lounge love lower luck lug lull lumber lump lunch lurch
lure lurk machine mail maim major man manage mangle map mar marble march mark market marry marvel
mash mask mass master mat match mate matter mature maul measure meddle meld mellow melt mend mention
mentor meow merge merit mesh mess message meter mew migrate milk mill mime mince mind mine mingle
minor mint mirror miss mist misuse mix moan mob mock model modify mold molt monitor moo moon moor
mop mope mother motion motor mould mound mount mourn mouse mouth move mow muck muddle muddy muffle
mug mulch mull mumble munch murmur muscle muse mush muster mutate mute mutter muzzle nab nag nail
name nap narrow near neck need needle negate neglect nerve nest nestle net nibble nick nip nod
noodle nose notch note notice notify nourish nudge numb number nurse nuzzle obey object obscure
observe obtain occupy off offend offer ogle oil oink okay ooze open operate oppose opt orbit order
orphan oust out outlaw outline owe own pace pack package pad paddle page pain paint pair pal palm
pamper pan panel pant paper parade parcel parch pardon pare parent park parrot parse part party pass
paste pasture pat patch patent pause pave paw pawn peak peal pearl pebble peck pedal peddle peek
peel peep peer peg pelt pen pencil people pep pepper perch perfect perform perfume perish perk
persist pester pet phase phone phrase pick pickle picture piece pierce pig pile pillow pilot pin
pinch pine ping pip pipe pirate pit pitch pity pivot place plait plan plane plant plaster plate play
plead please pleat pledge plod plop plot plow pluck plug plume plump plunder plunge ply poach pocket
pod point poise poison poke police polish poll ponder pool pop pore port pose possess post pot pouch
pounce pound pour pout powder power praise prance prank pray preach precede predict preen prefix
prep prepare present press presume pretend prevent prey price prick pride prime print prize probe
proceed process prod produce profit promise promote prompt proof prop propose prosper protect
protest prove provide provoke prowl prune pry publish puddle puff pull pulp pulse pump pun punch
punt purge purple purpose purr purse pursue push putt puzzle quack quail quake qualify quarrel
quarry queen quell quench query quest queue quiet quilt quip quirk quiver quote race rack radio raft
rage raid rail rain raise rake rally ram ramble ramp ranch range rank rant rap rasp rat rate rattle
rave raze reach react ready realize ream reap rear reason reboot recall receive recite reckon record
recover recruit recycle reduce reek reel refill refine reflect reform refresh refund refuse regard
reign rein reject rejoice relate relax relay release relieve relish reload rely remain remark remedy
remind remove rename render renew rent reopen repair repeat replace replay reply report request
require rescue resent reserve reside resign resist resize resolve resort respect respond rest
restore result resume retain retire retreat return reuse rev reveal revel revenge reverse revert
review revise revive revoke revolve reward rhyme rib rice riddle ridge riff rifle rig right rile rim
rinse riot rip ripen ripple risk rival roam roar roast rob robe rock rocket roll romance romp roof
room roost root rope rot rotate rough round rouse rout rove row rub ruffle ruin rule rumble rumor
rush rust rustle sack saddle sag sail saint salt salute sample sand sap satisfy sauce savage save
savor saw scab scald scale scalp scam scamper scan scar scare scarf scatter scent scheme school
scoff scold scoop scoot scope scorch score scorn scour scout scowl scrap scrape scratch scrawl
scream screech screen screw script scroll scrub scuff scurry seal seam sear search season seat
second secure seed seem seep seesaw seize select sense serve service settle sever sew shade shadow
shame shape share sharpen shatter shave shear sheer sheet shell shelve shield shift shimmer shin
shine ship shirk shiver shoal shock shop shore short shorten shout shove shovel show shower shriek
shrill shrug shudder shuffle shun shuttle shy side sieve sift sigh sight sign signal silence silver
simmer sin single sip sire size sizzle skate sketch skew skewer ski skid skill skim skimp skin skip
skirt slack slam slang slant slap slash slate sled sleet sleeve sleigh slew slice slick slim slime
slip slither slog slop slope slosh slot slouch slow slug slum slumber slump slur slurp slush smack
smart smash smear smell smelt smile smirk smoke smooth smother smudge smuggle snack snag snake snap
snare snarl snatch sneak sneer sneeze sniff snip snipe snoop snooze snore snort snow snub snuggle
soak soap soar sob sober sock soften soil sole solo solve soot soothe sop sort sound sour source sow
space spade span spar spare spark sparkle spawn spear spell spew spice spike spill spiral spirit
spite splash splice spoil sponge spool spoon sport spot spout sprain sprawl spray sprint spritz
sprout spruce spur spurn spurt spy square squash squat squawk squeak squeal squeeze squint squirm
squirt stab stable stack staff stage stagger stain stake stale stalk stall stammer stamp staple star
stare start startle starve stash state stay steady steam steel steep steer stem step stew stiff
still stir stitch stock stoke stomp stone stoop stop store storm stow strain strand strap stray
streak stream stress stretch strip stripe stroke stroll strum strut stub stud study stuff stumble
stump stun stunt stutter style succeed suck sue suffer suffix sugar suggest suit sulk sum summer
summon sun sup supply support suppose surf surface surge survey survive suspect suspend sustain swab
swallow swamp swap swarm swat swathe sway sweat sweeten swell swerve swill swipe swirl swish switch
swoon swoop tab table taboo tack tackle tag tail tailor taint talent talk tally tame tamp tamper tan
tangle tango tank tap tape taper tar target task tassel taste tattoo taunt tax taxi team tease tee
teem teeter teethe temper tempt tenant tend tender tense tent term terrace test text texture thank
thaw theme thicken thieve thin thirst thrash thread thrill thrive throb thud thumb thump thunder
thwart tick ticket tickle tide tidy tier tiff tighten tile till tilt time tin tingle tinker tinkle
tint tip tipple tire title toast toddle toggle toil toll tone tongue tool toot tooth top topple
torch toss total tote totter touch tour tow towel tower toy trace track trade trail train tramp
trample trap trash travel trawl treat tree trek tremble trench trend trick trickle trifle trigger
trill trim trip triple triumph troll troop trot trouble trowel truck trudge trust try tub tuck tuft
tug tumble tune tunnel turf turn tutor twang tweak tweet twig twin twine twinkle twirl twist twitch
type umpire uncover unfold unify unite unload unlock unpack unroll untangle unveil update upgrade
upload urge use usher utter vacuum value vanish vary vault veer veil vent venture verge verify vest
vet vex video view visit voice void vote vouch vow voyage wad waddle wade waffle waft wag wage wager
waggle wail wait waken walk wall wallow waltz wander wane want war warble ward warm warn warp wash
waste watch water wave waver wax weaken wean weary weasel weather web wed wedge weed weigh welcome
weld welt wend wet whack whale wheel wheeze whet whiff while whimper whine whip whir whirl whisk
whisper whistle whiten widen widow wield wig wiggle will wilt wimp wince window wine wing wink
winter wipe wire wish wither witness wobble wolf wonder woo woof word work worm worry worsen worship
wound wow wreck wrench wrestle wriggle wrinkle wrong yak yank yap yarn yawn yearn yell yellow yelp
yield yodel yoke zap zero zest zip zone zoom
