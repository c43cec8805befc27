abandon abide absorb abuse accept access accuse ache achieve acquire act adapt add adjust admire
adopt adore adorn advance advise affect afford age agree aid ail aim air alarm alert align allow
ally alter amass amaze amble amend amuse anger angle annex annoy answer appeal appear apply approve
arch argue arm arrange arrest arrive ascend ask assert assess assign assist assume assure attach
attack attain attend attract audit avenge avert avoid await awaken award awe axe babble back baffle
bag bail bait bake balance balk ban band bang banish bank bar barb bare bark barter base bash bask
baste bat bathe batter bawl bay bead beam beckon bed beep beg behave belch believe bellow belong
betray bias bicker bide bike bill bin blame blare blast blaze bleach bleat bleep blend bless blind
blink bloat block bloom blot blunder blur blurt blush board boast bob bode boil bolt bomb bond bone
bonk boo book boom boost boot bop bore borrow boss bother bounce bound bow bowl box brace brag braid
brake brand brave brawl bray breach breathe brew bribe brief brim broaden broil brood browse brush
bubble buck buckle bud budge buff bug bulge bully bumble bump bunk bunt burn burp bury bust bustle
buzz cackle cage cake call calm camp cancel cane cap capture care carry cart carve case cash cater
cause cave cease cede chafe chain chalk change chant char charge charm chart chase chat chatter
cheat check cheep cheer cherish chew chide chill chime chip chirp choke chomp chop chuck chuckle
chug churn circle cite claim clamp clang clank clap clash clasp clatter claw clean clear clench
click climb clink clip clock clog clop close clot cloud clown club cluck clutch clutter coast coat
coax cobble coddle code coil coin collect collide color comb combat combine comfort command comment
compare compete compile comply compose compute con conceal concern conduct confess confirm confuse
connect conquer consent consist console consult consume contact contain convert convey coo cook cool
cop cope copy cork correct cough count cover covet cower crack crackle craft cram cramp crank crash
crave crawl creak cream crease create credit crew cringe croak croon crop cross crouch crowd crown
cruise crumble crumple crunch crush cry cube cuddle cue cuff cull cup curb curdle cure curl curse
curve cycle dab dabble dam damage damp dampen dance dangle dare darken darn dart dash date daub
daunt dawdle dawn daze dazzle deafen debate decay deceive decide deck declare decline decode deduce
deem deepen defeat defend define defy delay delete delight deliver delve demand dent deny depart
depend depict deploy deposit derive descend deserve design desire destroy detach detect develop
devise devote devour dial dice diet differ digest dilute dim dine ding dip direct discuss dish
dislike dismiss display dispute disturb ditch dive divide dock dodge doff dome don doodle doom dose
dot dote double doubt douse down doze draft drag drain drape drawl dread dream drench dress dribble
drift drill drip drizzle drone drool droop drop drown drug drum dry dub duck duel dull dump dunk
dupe dust dwarf earn ease ebb edge edit educate eject elbow elect elope elude email embrace employ
empty enable enact enchant enclose end endorse endow endure enforce engage enhance enjoy enlist
enrich ensue ensure enter envy equal erase erect erode err erupt escape escort etch evade evict
evoke evolve exalt examine exceed excite exclaim excuse exert exhale exhaust exhibit exile exist
exit expand expect expire explain explode explore export expose express extend face fade fail faint
fake falter fan fancy farm fasten fate favor fax faze fear feast feign fell fence fend fetch fib
fidget file fill film filter fine finish fire fish fit fix fizz fizzle flag flail flake flame flap
flare flash flatten flatter flaunt flay flex flick flicker flinch flip flirt flit float flock flog
flood floor flop floss flow fluff flush flutter foam focus fog foil fold follow fool foot force ford
forge fork form foster foul found frame free fret frisk frown fry fudge fuel fumble fume fund
furnish fuse fuss gab gag gain gallop gamble game gang gape gargle garnish gash gasp gate gather
gauge gawk gaze gear gesture gift giggle gild glance glare glaze gleam glean glide glimmer glimpse
glint glisten glitter gloat glow glue gnaw goad gobble golf goof gossip gouge govern grab grace
grade graft grant grasp grate graze grease greet grieve grill grin grip gripe grit groan groom grope
ground group growl grub grumble grunt guard guess guide gulp gun gurgle gush gust gut guzzle hack
haggle hail halt hammer hand handle happen harden hark harm harvest hash hasten hatch hate haul
haunt hawk head heal heap heat heave heed heel help hem herd hex hike hinder hint hire hiss hitch
hoard hoax hobble hog hoist hole holler hone honk honor hood hook hoop hoot hop hope horn hose host
house hover howl huddle huff hug hum humor hunt hurl hurry hush hustle hype ice idle ignite ignore
imagine imitate imply import impose impress improve inch include induce indulge infect inflate
inform inhale inherit inject injure ink inquire insert insist inspect inspire install insult insure
intend invade invent invest invite involve irk iron issue itch jab jail jam jar jazz jeer jell jerk
jest jet jig jiggle jilt jingle jinx jive job jog join joke jolt jostle jot joust judge juggle juice
jumble jump junk jut kick kid kill kindle kink kiss knead knit knock knot label lace lack ladle lag
lament land lap lapse lash last latch laud laugh launch layer laze leaf leak lean leap learn lease
leash leer lessen level lick lift light lighten like limb limit limp line linger link lisp list
listen live load loaf loan lob locate lock lodge loft log loiter loll long look loom loop loosen
loot lop love lower lug lull lumber lump lurch lure lurk mail maim manage mangle map mar march mark
marry marvel mash mask mass master mat match mate matter mature maul measure meddle meld mellow melt
mend mention meow merge merit mesh mess mew migrate milk mill mince mind mine mingle mint miss mist
mix moan mob mock model modify mold molt monitor moo moor mop mope mount mourn move mow muck muddle
muffle mug mull mumble munch murmur muse muster mute mutter nab nag nail name nap narrow near need
neglect nest nestle net nibble nick nip nod note notice notify nourish nudge numb nurse nuzzle obey
observe obtain occupy offend offer ogle oil oink ooze open operate oppose opt orbit order oust
outline owe own pace pack pad paddle page pain paint pair pal palm pamper pan pant parch pardon pare
park parse part pass paste pat patch pause pave paw pawn peak peal peck pedal peddle peek peel peep
peer peg pelt pen pep perch perform perish perk persist pester pet phone pick piece pierce pile pin
pinch pine ping pipe pit pitch pity pivot place plait plan plane plant plaster plate play plead
please pleat pledge plod plop plot plow pluck plug plump plunder plunge ply poach point poise poison
poke police polish poll ponder pool pop pore pose possess post pot pounce pound pour pout power
praise prance pray preach precede predict preen prep prepare present press presume pretend prevent
prey price prick pride prime print probe proceed process prod produce promise promote prompt prop
propose prosper protect protest prove provide provoke prowl prune pry publish puff pull pulse pump
pun punch punt purge purr purse pursue push putt puzzle quack quake qualify quarrel quell quench
query queue quip quiver quote race rack raft rage raid rail rain raise rake rally ram ramble ramp
range rank rant rap rasp rate rattle rave raze reach react realize ream reap rear recall receive
recite reckon record recover recruit recycle reduce reek reel refill refine reflect reform refresh
refund refuse regard reign rein reject rejoice relate relax relay release relieve relish rely remain
remark remind remove rename render renew rent repair repeat replace replay reply report request
require rescue resent reserve reside resign resist resolve respect respond rest restore resume
retain retire retreat return reuse rev reveal revel reverse review revise revive revolve reward
rhyme rib rig rile rim rinse riot rip ripen ripple risk roam roar roast rob robe rock roll romp roof
root rope rot rotate round rouse rout rove row rub ruffle ruin rule rumble rush rust rustle sack sag
sail salt salute sample sand sap satisfy save savor saw scab scald scale scam scamper scan scar
scare scatter scent scoff scold scoop scoot scorch score scorn scour scout scowl scrap scrape
scratch scrawl scream screech screw scroll scrub scuff scurry seal seam sear search seat secure seed
seem seep seize select sense serve settle sever sew shade shame shape share sharpen shatter shave
shear shell shift shimmer shine ship shirk shiver shock shop shorten shout shove show shriek shrug
shudder shuffle shun side sift sigh sight sign silence simmer sin sip sire size sizzle skate skew
ski skid skim skimp skin skip slam slant slap slash slice slim slip slither slog slop slope slosh
slot slouch slow slug slump slur slurp smack smash smear smell smile smirk smoke smooth smother
smudge smuggle snack snag snap snare snarl snatch sneak sneer sneeze sniff snip snipe snoop snooze
snore snort snow snub snuggle soak soap soar sob sock soften soil solve soothe sop sort sound sour
sow space span spar spare spark sparkle spawn spell spew spice spike spill splash spoil spoon spot
spout sprain sprawl spray sprint sprout spur spurn spurt spy squash squat squawk squeak squeal
squeeze squint squirm squirt stab stack stage stagger stain stake stalk stall stammer stamp staple
star stare start startle starve stash state stay steam steep steer stem step stew stir stitch stock
stoke stomp stone stoop stop store storm stow strain strap stray streak stream stress stretch strip
stroke stroll strum strut stub stud study stuff stumble stump stun stutter style succeed suck sue
suffer sugar suggest suit sulk sum summon sun sup supply support suppose surf surge survey survive
suspect suspend sustain swab swallow swamp swap swarm swat sway sweat sweeten swell swerve swill
swipe swirl swish switch swoon swoop tack tackle tag tail taint talk tally tame tamp tan tangle tank
tap tape taper tar task taste taunt tax team tease teem teeter tempt tend term test text thank thaw
thicken thin thrash thread thrill thrive throb thud thump thunder thwart tick tickle tidy tighten
tile till tilt time tin tingle tinker tinkle tint tip tipple tire toast toddle toggle toil toll tone
tool toot top topple toss total tote totter touch tour tow tower toy trace track trade trail train
tramp trample trap trash travel trawl treat trek tremble trick trickle trigger trill trim trip
triumph troop trot trouble trudge trust try tuck tuft tug tumble tune turn tutor tweak tweet twin
twine twinkle twirl twist twitch type uncover unfold unify unite unload unlock unpack unroll
untangle unveil update upgrade urge use vacuum value vanish vary veer veil vent venture verify vest
vet vex view visit voice void vote vouch vow wad waddle wade waft wag wage wager waggle wail wait
waken walk wall wallow waltz wander wane want warble ward warm warn warp wash waste watch water wave
waver wax weaken wean weather web wed wedge weed weigh welcome weld wend wet whack wheel wheeze whet
whimper whine whip whir whirl whisk whisper whistle whiten widen wield wiggle will wilt wince wing
wink wipe wire wish wither witness wobble wolf wonder woo woof word work worry worsen worship wound
wow wreck wrench wrestle wriggle wrinkle yank yap yawn yearn yell yelp yield yodel yoke zap zest zip
zoom
