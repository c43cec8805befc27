abbey accent account ace acid acorn acre acrobat action actor address adult advert affair agency
agenda agent aide airline airplane airport aisle album ale alibi alien alley alloy ally almond
alphabet altar alto amber amount amulet anchor angel angle animal ankle ant antenna anthem antique
antler anvil ape apex app apple apricot apron aqua aquarium arc arcade archer area arena aria ark
armchair armor armpit army aroma array arrow art article artist ash aspect asset athlete atlas atom
attempt attic auction audience aunt aura author auto autumn avenue avocado award awl axle babe baby
backpack backup badge badger bagel baker bakery balcony bale ball ballad ballet balloon ballot balm
bamboo banana band bandage bandit banjo banker banner banquet barber bard bargain barge barn baron
barrel barrier baseball basement basin basket bass batch bath bathroom bathtub baton battery battle
bay bazaar beach beacon bead beagle beak beaker bean beard beast beauty beaver bedroom bee beech
beef beehive beer beet beetle beggar being belief bell belly belt bench benefit beret berry bib
bicycle bike bill bin bio bird birthday biscuit bishop bit blade blanket blazer blender blimp blip
blister blizzard blob bloc blog bloke blossom blouse blue bluff boa boar boat bobbin body bog boiler
bone bonfire bongo bonnet bonus bookcase booklet boon booth border bottle bottom bough boulder
bounty bouquet bout bowl boy bozo bra bracelet bracket brain branch brand brandy brass brat bread
breath breeze briar brick bride bridge brig brim bronze brooch brook broom broth brother brow
brownie brunch brute buck bucket buddy budget buffalo buffer buffet buggy bugle builder building
bulb bull bullet bumper bun bunch bundle bunk bunny buoy burden bureau burger burglar burner burrow
bus bush butcher butler butter button buyer buzzer byte cab cabbage cabin cabinet cable cadet cafe
cake calendar caller cam camel cameo camera camper campfire campus canal canary candle candy cane
cannon canoe canopy canvas canyon cape caper capital capsule captain caption car caramel caravan
card cardigan career carnival carol carp carpet carrot cart carton cartoon cashew cashier casino
cask castle cat catalog cave cavern cedar ceiling cell cellar cello cement cent center century
cereal chain chair chalk champ champion chance channel chap chapel chapter chariot charity charm
chart chasm cheek cheese cheetah chef chemist cherry chest chestnut chick chicken chief chili
chimney chimp chin chipmunk chisel choice choir chord chore chorus chunk church chute cider cigar
cinder cinema cinnamon circuit circus citizen citrus city clam clan clang class clause clay clef
clerk client cliff climate climber clinic cloak clock clod clone closet cloth cloud clove clover
clown club clue clump cluster coach coal coast coaster cob cobbler cobra cobweb cocktail cocoa
coconut cocoon cod coffee coffin cog coin cola cold collar college colon colony colt column coma
comedy comet comic comma company compass computer concept concert condo cone contest context cooker
cookie cooler coop copper coral cord cordial core cork corn corner costume cot cottage cotton couch
cougar council counter country county coup couple coupon course court cousin cove cow cowboy cowl
coyote crab cracker cradle crag crane crate crater crayon cream creed creek crepe crest crew crib
cricket crime critic crook crow crowd crown crumb crumpet crust crutch crypt crystal cub cube cuckoo
cucumber cud cuff cult culture cupboard cupcake curd current curry cursor curtain cushion cusp
custom customer cutlet cutter cyclist cymbal czar dad daffodil dagger dairy daisy dale dame dancer
danger daughter day daydream dealer dean dear decade deck decoy deed defect degree deity deli dell
delta demo demon den denim dentist depot depth desert desk dessert detail device devil dew diagram
diamond diary digit dime diner dinghy dinner dinosaur director disc disco dish disk distance ditch
diva diver doctor dodo doe dog doll dollar dolphin dolt domain dome domino donkey donor donut door
doorbell doorway dork dorm dough dove dozen dragon drama drawer drawing dresser drinker driver drone
drummer dryer duct dude duel duet duke dummy dumpling dunce dune dungeon duo duty duvet eagle ear
earl earring earth earwig easel eater eclipse economy edition editor eel effect effort egg ego elbow
elder element elephant elevator elite elixir elk elm ember emblem emerald emotion emperor empire emu
enemy energy engine engineer enigma entity entry envelope envoy epic episode era eraser errand error
essay estate euro eve evening event ewe exam example expert expo eyebrow fable fabric fact factor
factory fad failure fair fairy faith falcon family fang fantasy fare farmer fashion fate father
faucet fault faun fawn feast feat feather feature fee feeling fellow female fence fender fern ferret
ferry festival fete feud fever fiber fiction fiddle field fiend fiesta fife fig fighter figure fin
finder finger fir firefly firework five fjord flair flake flame flamingo flan flank flask flat
flavor flaw flea fleck fleece fleet flight flock floe floor flour flower fluid fluke flute flyer
foal foe folder folk folly font food football forest format fort fortune forum fossil fountain four
fowl fox foyer fraud fray freak freezer fridge friend fringe frog front frost fruit funnel fur fury
future gadget gait gal gala galaxy gale gallery gallon game gamer gang gap garage garden gardener
garment gas gasket gate gateway gear gecko geek gel gem gender gene genie genre gent gerbil germ
geyser ghost ghoul giant gift gig gill gin ginger giraffe girl gist giver glacier glade gland glass
glen glider glob globe glove gnat gnome gnu goal goat goblet goblin god golfer gondola gong goon
gopher gorge gorilla gourd gown grain gram grammar granite grape graph grass grave gravel gravy grid
grocer grocery groove grotto grove grub guest guild guitar gulf gull gully gum gummy guru gust gut
gutter guy gym habit hag haiku hair haircut hall hallway halo ham hamlet hammock hamper hamster
handbag hangar hanger harbor hare harmony harness harp hat haven hawk hazard hazel header heart
hearth heater heath heaven hedge hedgehog heel height heir heist helm helmet helper hen herb hermit
heron hiccup high highway hiker hill hilt hinge hip hippo history hive hob hobby hobo hockey holder
hole holiday holly home honey hood hoodie hoop horde horizon horn hornet horror horse hospital
hostel hotel hound hour house hub hue hulk hull human hump hunch hunk hunter hurdle husband husk hut
hutch hybrid hyena hymn hyphen iceberg icicle icing icon idea idiom idiot idol igloo iguana image
imp impact inch income index infant injury ink inkwell inlet inn input insect insight ion iota iris
island isle item ivory ivy jack jackal jacket jade jaguar jaw jay jeep jelly jersey jester jetty
jewel jigger jigsaw jock jockey joey joint joker journal journey joy jug juice jukebox jumper jungle
juror jury kangaroo kayak kebab keel keeper keg kennel kernel kettle key keyboard kidney killer kiln
kilo kilt kimono kind king kingdom kink kiosk kit kitchen kite kitten kitty kiwi knack knee knight
knob knoll koala lab lace lad ladder ladle lady ladybug lager lagoon lair lake lamb lamp lance lane
language lantern lapel laptop lark laser lass latte lavender law lawn lawyer layer layout leader
leaflet league leather lecture ledge leech leek leg legend legion lemon lemonade lemur length lens
lentil leopard lesson letter lettuce lever liar liberty library lid lien lilac lily limb lime limo
linen liner lion lip liquid liquor liter litter liver lizard llama loader lobby lobe lobster locker
locket locust loft logo loin lollipop loom loon lord loser loss lot lotion lottery lotus lounge lout
lover low luau lullaby lunch lung lute luxury lyre lyric macaw mace machine magazine maggot magician
magnet magpie maid maiden mailbox maker male mall mallet malt mama mammal manager mane mango manner
manor mansion mantle mantra manual maple marble mare margin marker market marrow marsh mart martini
mascot mason mass mast mat mattress maw mayor maze meadow meal meaning meat medal medicine medium
meeting melody melon member meme memo memory mentor menu mermaid mesa mesh message metal meteor
meter method mic middle midnight mike mile million mime miner mineral mini mink minnow mint minute
miracle mirror miser mission mistake mite mitt mitten mixer mixture moat mocha mode module mojito
molar mole mom moment monk monkey monster month mood moon moor moral morning mosaic moss motel moth
mother motif motion motive motor motto mound mountain mouth mover movie mower muddler muffin mule
mum mummy mural muscle museum mushroom musician mussel mustard mutt muzzle mystery myth nag nanny
nape napkin nation nature nave navy nebula neck necklace nectar needle neighbor nephew nerd nerve
network newt nib nickel niece night nightcap nine ninja node noise nomad noodle nook norm nose notch
notebook notion noun nova novel nozzle nugget number nun nurse nursery nut nutmeg nylon nymph oaf
oak oar oat oath object oboe ocean octopus ode office officer offset ogre olive omelet omen onion
opal opener opening opera opinion option oracle orange orb orca orchard orchid ore organ origin
orphan ostrich otter ounce outcome outfit outlaw outlet output oval oven owl owner oyster ozone
package packet pact paddy padlock page pail pain painter painting pair pal palace palette palm
pancake panda pane panel pang pansy panther pantry papa papaya paper parade parcel parent parka
parlor parrot parsnip partner party passage passion passport pasta pastel pastry pasture patent path
patient patio patron pattern patty payment pea peach peacock peak peanut pear pearl pebble pecan
pelican pellet penalty pencil penguin penny peony pepper perfume peril period person peso pest petal
pew phase photo phrase pianist piano pic pickle picnic picture pie piece pier pig pigeon piglet pike
pilgrim pill pillar pillow pilot pink pint pioneer pip piper pirate pistol piston pita pitcher pixel
pixie pizza plane planet plank plaque plastic plate platform platter player plaza plum plumber plume
pocket pod podium poem poet pole policy polka pollen polo pond pony poodle pool popcorn pope poppy
porch pore port portal porter portion portrait possum postcard poster potion pottery pouch powder
prairie pram prank prawn prayer prefix pretzel priest prince princess printer prism prison prize pro
problem product profit program project prom prong proof protein prow pub puck pudding puddle pug
pulley pulp puma pumpkin pun punk pup pupil puppet puppy purpose purse pyramid pyre python quad
quail quality quarry quart quarter quay queen quest question quiche quill quilt quirk quota rabbi
rabbit raccoon racer racket radar radio radish raft rafter rag rail railroad railway rainbow
raincoat raisin ranch ranger rascal rash rat ratio raven ray razor reader realm reason receipt
recipe red reed reef region relic remedy reptile resort result rhino rib ribbon riddle rider ridge
riff rifle rift rim rind rink rite ritual rival river road robber robe robin robot rocker rocket rod
rodeo rogue role roller roof rook rookie room roost rooster rope rose route routine rover rubber
ruby rudder rug ruler rum rumor rump rune rung runner runt runway ruse rusk rut rye saber sac sack
saddle safari saga sage sailor saint salad salami salary sale salmon salon saloon salsa sandal
sandwich sardine sari sash sauce saucer sauna sausage scale scallop scalp scam scarab scene scent
scheme scholar school science scone scooter scope scrap screen script sea seagull seashell season
second secret sect section sector sedan seer seesaw seller senate sender sensor sentence sequel serf
sermon serum servant server service session setting sewer shack shadow shaft shaker shampoo shandy
shark shawl sheet shell shelter sherbet sheriff sherry shield shin shirt shoal shoe shore shoulder
shovel shower shrew shrimp shrine shrub shutter shuttle sidewalk siege sieve signal silk sill silo
silver singer sir siren sister site size skater skeleton sketch skewer skier skill skillet skirt
skit skull skunk sky slab slat slate sleeve sleigh slipper slob slogan sloth slug slum smoothie
snack snail snake sneaker snob snout snowball society sock socket soda sofa soldier sole solo son
sonar song sonnet sorbet sore soul soup source spa space spade sparrow spat speaker spear speck
speech sphere sphinx spice spider spike spine spire spirit spoke sponge spool spoon spore sport
spouse spout sprig spritz spruce spud squad square squid squire squirrel stable stadium staff stag
stage stair stake stanza station statue steak steed steel steeple stereo stone stool stork storm
story stove strand stranger strap straw street strength string stripe student studio stump stunt sty
style subject suburb subway success suffix sugar suitcase suite suitor summary summer summit sun
sunbeam sundae sunrise sunset supper surface surgeon swamp swan sweater swimmer sword symbol syrup
system tab tabby table tablet taco tadpole tailor tale talent talon tango tank tanker target tarp
tart task tassel tattoo tavern taxi tea teacher teacup teal team teapot teaspoon tee teen teller
temper temple ten tenant tenor tent tern terrace terror text texture thaw theater theme theory thigh
thimble thing thirst thistle thorn thought thousand threat throat throne thug thumb tiara ticker
ticket tide tier tiff tiger timber timer tin tine tipper tissue title toad toaster toe toffee toga
toilet token tomb tome ton tone tongue tonic tool topic torch torso tortoise tot totem toucan
tourist towel tower town toxin tracer tractor trader trailer trait tram tray treasure treaty tree
trench trend trial triangle tribe trifle trio tripod troll trolley troop trophy trout trowel truce
truck truffle trumpet trunk tsar tub tuba tube tuft tulip tumbler tummy tuna tuner tunic tunnel
turkey turnip turret turtle tusk tutor tutu tuxedo tweed twig twin twit two tycoon tyke typist typo
tyrant udder umbrella umpire uncle unicorn uniform union unit universe urchin urn user usher utensil
vacation vale valet valley valve vampire van vane vanilla vapor variety vase vat vault vehicle vein
velvet vendor venue verb verse version vessel vest vet veteran vial vibe vicar vice victim victory
video viewer vigil villa village villain vine vinegar vineyard viola violet violin viper virtue
virus vision visitor visor vista vitamin vodka voice vole volt volume voter vowel voyage vulture
wafer waffle wagon waif waist waiter walker wall wallet walnut walrus wand war ward wardrobe warning
warrior wart washer wasp watt way weapon weasel weaver web wedding weed week weekday weekend weight
well welt whale wharf wheat wheel whim whisker whiskey wick widow width wig wild willow wimp
windmill window wine wing winner winter wisp wit witch wizard woe wok womb wombat wood wool word
worker world worm wreath wren wrist writ writer yacht yak yam yard yarn year yeti yew yogi yogurt
yoke yolk youth zebra zero zipper zit zombie zone zoo
