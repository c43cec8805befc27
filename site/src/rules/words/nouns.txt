abbey absence accent account ace acid acorn acre acrobat action active actor address adept adult
advert aerial affair agency agenda agent agony aide airline airplane airport aisle album ale alibi
alien alley alloy ally almond alpha alphabet altar alto amber amen amount amulet anchor ancient
angel angle animal ankle annual ant antenna anthem antique antler anvil ape apex app apple apricot
apron aqua aquarium arc arcade archer area arena aria ark armchair armor armpit army aroma array
arrow art article artist ash aspect asset athlete atlas atom atomic attempt attic auction audience
audio aunt aura author auto autumn avenue avocado award awl axle babe baby backpack backup bacon
badge badger bagel baker bakery balcony bale ball ballad ballet balloon ballot balm bamboo banana
band bandage bandit banjo banker banner banquet barber bard bargain barge barley barn baron barrel
barren barrier baseball basement basic basil basin basket bass batch bath bathroom bathtub baton
battery battle bay bazaar beach beacon bead beagle beak beaker bean beard beast beauty beaver
bedroom bedtime bee beech beef beehive beer beet beetle beggar behind being belief bell belly
beloved belt bench benefit bent beret berry bib bicycle bike bill billion bin binary bingo bio birch
bird birthday biscuit bishop bit bitter blade blanket blazer blender blimp blip blister blizzard
blob bloc blog bloke blond blonde blossom blouse blue bluff boa boar boat bobbin body bog boiler
bone bonfire bongo bonnet bonus bookcase booklet boon booth border bottle bottom bough boulder
bounty bouquet bout bowl boy bozo bra bracelet bracket brain branch brand brandy brass brat bravo
bread breath breeze briar brick bride bridge brig brim brink bronze brooch brook broom broth brother
brow brownie brunch brute buck bucket buddy budget buffalo buffer buffet buggy bugle builder
building bulb bull bullet bumper bun bunch bundle bunk bunny buoy burden bureau burger burglar
burner burrow bus bush butcher butler butter button buyer buzzer bye byte cab cabbage cabin cabinet
cable cadet cafe cake calendar caller cam camel cameo camera camper campfire campus canal canary
candle candy cane cannon canoe canopy canvas canyon cape caper capital capsule captain caption car
caramel caravan carbon card cardigan career cargo carnival carol carp carpet carrot cart carton
cartoon cashew cashier casino cask castle casual cat catalog cave cavern cedar ceiling cell cellar
cello cement cent center central century cereal chain chair chalk champ champion chance channel chap
chapel chapter chariot charity charm chart chasm cheek cheese cheetah chef chemist cherry chest
chestnut chick chicken chief chili chimney chimp chin chipmunk chisel choice choir chord chore
chorus chunk church chute cider cigar cinder cinema cinnamon circuit circus citizen citrus city
civic clam clan clang class classic clause clay clef clerk client cliff climate climber clinic cloak
clock clod clone closet cloth cloud clove clover clown club clue clump cluster coach coal coast
coaster cob cobbler cobra cobweb cocktail cocoa coconut cocoon cod coffee coffin cog coin cola cold
collar college colon colony colt column coma comedy comet comic comma common company compass
computer concept concert condo cone contest context cooker cookie cooler coop copper coral cord
cordial core cork corn corner costume cosy cot cottage cotton couch cougar council counter country
county coup couple coupon course court cousin cove cow cowboy cowl coyote crab cracker cradle crag
crane crate crater crayon cream creed creek crepe crest crew crib cricket crime critic crook crow
crowd crown crumb crumpet crust crutch crypt crystal cub cube cuckoo cucumber cud cuff cult culture
cupboard cupcake curd current curry cursor curtain curtsey cushion cusp custom customer cutlet
cutter cyclist cymbal czar dad daffodil dagger daily dainty dairy dais daisy dale dame dancer dandy
danger daughter day daydream daytime dealer dean dear decade deck decor decoy deed defect defense
degree deity deli dell delta demise demo demon den denim dentist depot depth desert desk dessert
detail device devil dew diagram diamond diary digit dime diner dinghy dinner dinosaur director disc
disco dish disk distance ditch diva diver doctor dodo doe dog doll dollar dolphin dolt domain dome
domino donkey donor donut door doorbell doorway dork dorm dough dove dozen dragon drama drawer
drawing dresser drinker driver drone drought drummer drunk dryer dual duct dude duel duet duke dummy
dumpling dunce dune dungeon duo durable dusk duty duvet dynamic eagle ear earl earring earth earwig
easel eater ebony eclipse economy edible edition editor eel effect effort egg ego eight eighth
eighty elastic elbow elder element elephant elevator eleven elite elixir elk elm ember emblem
emerald emotion emperor empire emu enemy energy engine engineer enigma entity entry envelope envoy
epic episode era eraser errand error essay estate ethic euro eve evening event ewe exam example
exotic expert expo extent extreme eyebrow fable fabric fact factor factory fad failure fair fairy
faith falcon family fang fantasy fare farmer fashion fate father faucet fault faun fauna fawn feast
feat feather feature fed federal fee feeling feline fellow female fence fender fern ferret ferry
festival fete feud fever fiber fibre fiction fiddle field fiend fiesta fife fifteen fifth fifty fig
fighter figure fin finder finger fir firefly firework first five fjord flair flake flame flamingo
flan flank flask flat flavor flaw flea fleck fleece fleet flight flock floe floor flora flour flower
flu fluid fluke flute flyer foal foe folder folk folly font food football fore forest formal format
fort fortune forty forum fossil fountain four fourth fowl fox foyer fraud fray freak freedom freezer
fridge friend fringe frog front frost fruit funk funnel fur fury future gadget gait gal gala galaxy
gale gallery gallon game gamer gang gap garage garden gardener garlic garment gas gasket gate
gateway gauze gear gecko geek gel gem gender gene general genie genius genre gent gerbil germ geyser
ghost ghoul giant gift gig gill gin ginger giraffe girl gist giver glacier glade gland glass glen
glider glob globe gloom glove gnat gnome gnu goal goat goblet goblin god gold golfer gondola gong
goodbye goon gopher gorge gorilla gourd gown grain gram grammar granite grape graph grass grave
gravel gravy great grid grief grocer grocery groove grotto grove grub guava guest guild guitar gulf
gull gully gum gummy guru gust gut gutter guy gym habit hag haiku hair haircut hall hallway halo ham
hamlet hammock hamper hamster handbag handful hangar hanger harbor hare harmony harness harp hat
haven hawk hay hazard hazel header heart hearth heater heath heaven heavy hedge hedgehog heel height
heir heist hell hello helm helmet helper hen herb herbal hermit heroic heron hiccup high highway
hiker hill hilt hinge hip hippo history hive hob hobby hobo hockey holder hole holiday holly home
honey hood hoodie hoop hooray horde horizon horn hornet horror horse hospital hostel hotel hound
hour house hub hue hulk hull human hump hunch hundred hunk hunter hurdle hurrah husband husk hut
hutch hybrid hyena hymn hyphen iceberg icicle icing icon idea ideal idiom idiot idol igloo iguana
image imp impact inch income index indigo infant injury ink inkwell inlet inn input insect inside
insight instant intent inward ion iota iris irony island isle italic item ivory ivy jack jackal
jacket jade jaguar jaw jay jeep jelly jersey jester jetty jewel jigger jigsaw jock jockey joey joint
joker journal journey joy jug juice jukebox jumbo jumper jungle junior juror jury justice kale
kangaroo karma kayak kebab keel keeper keg kelp kennel kernel ketchup kettle key keyboard khaki
kidney killer kiln kilo kilt kimono kind king kingdom kink kiosk kit kitchen kite kitten kitty kiwi
knack knee knight knob knoll koala lab lace lad ladder ladle lady ladybug lager lagoon lair lake
lamb lamp lance lane language lantern lapel laptop lark larva laser lass latte lava lavender law
lawn lawyer layer layout leader leaflet league leather lecture ledge leech leek left leg legacy
legend legion lemon lemonade lemur length lens lentil leopard lesson letter lettuce lever liar
liberty library lid lien lilac lily limb lime limo linen liner lion lip liquid liquor liter litre
litter liver lizard llama loader lobby lobe lobster locale locker locket locust loft logic logo loin
lollipop loom loon lord loser loss lot lotion lottery lotus lounge lout lovely lover low luau
lullaby lunch lung lute luxury lyre lyric macaw mace machine madam magazine maggot magic magician
magma magnet magpie maid maiden mailbox main maker male mall mallet malt mama mammal manager mane
mango mania manner manor mansion mantle mantra manual maple marble mare margin marker market marrow
marsh mart martini mascot mason mass mast mat matrix mattress mauve maw maximum maybe mayor maze
meadow meal meaning meat medal medical medicine medium meeting melody melon member meme memo memory
mentor menu mercy mermaid mesa mesh message metal meteor meter method metre metric mic midday middle
midnight mike mile million mime miner mineral mini minimum mink minnow mint minus minute miracle
mirror miser misery mission mistake mite mitt mitten mixer mixture moat mobile mocha mode modern
module mojito molar mole mom moment money monk monkey monster month mood moon moor moral morning
mortal mosaic moss motel moth mother motif motion motive motor motto mound mountain mouth mover
movie mower mud muddler muffin mule mum mummy mural muscle museum mushroom musical musician musk
mussel must mustard mutt mutual muzzle mystery mystic myth nag nanny nape napkin nasal nation native
natural nature nave navy nay nebula neck necklace nectar needle neighbor neon nephew nerd nerve
network neutral newt nib nickel niece night nightcap nine ninety ninja ninth noble nobody node noise
nomad noodle nook noon norm normal nose notable notch notebook nothing notion noun nova novel nozzle
nude nugget null number nun nurse nursery nut nutmeg nylon nymph oaf oak oar oat oath oatmeal object
oboe ocean octopus ode odour offense office officer offset ogre okra olive omelet omen onion opal
opener opening opera opinion option oracle oral orange orb orca orchard orchid ore organ organic
origin orphan ostrich otter ounce outcome outfit outlaw outlet output outside oval oven over overall
owl owner oyster ozone package packet pact paddy padlock page pail pain painter painting pair pal
palace palette palm pancake panda pane panel pang pansy panther pantry papa papaya paper parade
parcel parent parka parlor parrot parsley parsnip partial partner party passage passion passive
passport past pasta pastel pastry pasture patent path patient patio patron pattern patty payment pea
peace peach peacock peak peanut pear pearl peat pebble pecan pelican pellet penalty pencil penguin
penny peony pepper percent perfume peril period person peso pest pesto petal petite pew phase photo
phrase pianist piano pic pickle picnic picture pie piece pier pig pigeon piglet pike pilgrim pill
pillar pillow pilot pink pint pioneer pip piper pirate pistol piston pita pitcher pixel pixie pizza
plaid plain plane planet plank plaque plastic plate platform platter player plaza plum plumber plume
plural plus pocket pod podium poem poet pole policy polka pollen polo pond pony poodle pool popcorn
pope poppy porch pore port portal porter portion portrait possum postcard poster potion pottery
pouch powder prairie pram prank prawn prayer prefix pretzel priest prince princess printer prior
prism prison private prize pro problem product profit program project prom prong proof protein prow
proxy pub public puck pudding puddle pug pulley pulp puma pumpkin pun punk pup pupil puppet puppy
purpose purse pyramid pyre python quad quail quality quarry quart quarter quay queen quest question
quiche quill quilt quirk quota rabbi rabbit raccoon racer racket radar radical radio radish raft
rafter rag rail railroad railway rainbow raincoat raisin ranch ranger rapid rascal rash rat ratio
raven ray razor reader real realm reason receipt recipe red reed reef region regular relic remedy
remote reptile resin resort result rhino rhythm rib ribbon rich riddle rider ridge riff rifle rift
rim rind rink rite ritual rival river road robber robe robin robot rocker rocket rod rodeo rogue
role roller roof rook rookie room roost rooster rope rose route routine rover royal rubber ruby
rudder rug ruler rum rumor rump rune rung runner runt runway ruse rusk rustic rut rye saber sac sack
saddle safari safe safety saga sage sailor saint sake salad salami salary sale salmon salon saloon
salsa sandal sandwich sardine sari sash sauce saucer sauna sausage savory scale scallop scalp scam
scarab scarlet scene scent scheme scholar school science scone scooter scope scrap screen script sea
seafood seagull seashell seaside season seaweed second secret sect section sector sedan seer seesaw
seller senate sender senior sensor sentence sepia sequel serf serial sermon serum servant server
service session setting setup seven seventh sewer shack shadow shaft shaker shallow shampoo shandy
shark sharp shawl sheen sheet shell shelter sherbet sheriff sherry shield shin shirt shoal shoe
shore shoulder shovel shower shrew shrimp shrine shrub shutter shuttle sidewalk siege sieve signal
silk sill silo silver singer sir siren sister site sixteen sixth sixty size skater skeleton sketch
skewer skier skill skillet skirt skit skull skunk sky slab slat slate sleeve sleigh slipper slob
slogan sloth slug slum smog smoothie snack snail snake sneaker snob snout snowball social society
sock socket soda sofa soldier sole solo son sonar song sonic sonnet sorbet sore soul soup source spa
space spade sparrow spat speaker spear special speck speech sphere sphinx spice spider spike spine
spire spirit spoke sponge spool spoon spore sport spouse spout sprig spritz spruce spud squad square
squid squire squirrel stable stadium staff stag stage stair stake stanza static station statue
status steak steed steel steeple stereo stole stone stool stork storm story stout stove strand
stranger strap straw street strength string stripe student studio stump stunt sty style subject
suburb subway success suede suffix sugar suitcase suite suitor summary summer summit sun sunbeam
sundae sunrise sunset super supper surface surgeon swamp swan sweater sweet swift swimmer sword
symbol syntax syrup system tab tabby table tablet taco tadpole taffy tailor talc tale talent talon
tango tank tanker target tarp tart task tassel tattoo tavern taxi tea teacher teacup teal team
teapot teaspoon tee teen teller temper temple tempo ten tenant tenor tent tenth tequila tern terrace
terror text texture thaw theater theft theme theory thigh thimble thing third thirst thirty thistle
thorn thought thousand threat throat throne thug thumb thyme tiara ticker ticket tide tier tiff
tiger timber timer tin tine tipper tissue title toad toaster toe toffee tofu toga toilet token tomb
tome ton tone tongue tonic tool topaz topic torch tornado torso tortoise tot totem toucan tourist
towel tower town toxin tracer tractor trader trailer trait tram tray treasure treaty tree trench
trend trial triangle tribe trifle trio tripod troll trolley troop trophy trout trowel truce truck
truffle trumpet trunk tsar tub tuba tube tuft tulip tumbler tummy tuna tuner tunic tunnel turkey
turnip turret turtle tusk tutor tutu tuxedo tweed twelve twenty twig twin twit two tycoon tyke
typist typo tyrant udder ultra umbrella umpire uncle undoing unicorn uniform union unit unity
universe unknown upbeat upper upright urchin urn usage user usher utensil vacation vale valet valley
valve vampire van vane vanilla vapor variety vase vat vault vehicle vein velvet vendor venom venue
verb verbal verse version vessel vest vet veteran vial vibe vicar vice victim victory video viewer
vigil villa village villain vine vinegar vineyard vintage vinyl viola violet violin viper virtue
virus vision visitor visor vista visual vital vitamin vocal vodka vogue voice volcano vole volt
volume voter vowel voyage vulture wafer waffle wagon waif waist waiter walker wall wallet walnut
walrus wand war ward wardrobe warning warrior wart washer wasp watt way weapon weasel weaver web
wedding weed week weekday weekend weekly weight well welt western whale wharf wheat wheel whim
whisker whiskey whole why wick widow width wig wild willow wimp windmill window wine wing winner
winter wisdom wisp wit witch wizard woe wok womb wombat wood wool woolly word worker world worm
worthy wreath wren wrist writ writer yacht yak yam yard yarn year yeast yen yes yeti yew yogi yogurt
yoke yolk youth zebra zero zinc zipper zit zodiac zombie zone zoo
