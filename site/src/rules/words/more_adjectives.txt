achy antsy artsy arty ashy balky barmy batty bawdy beady beefy beery bitty bleary blocky blotchy
blowsy blurry bonny boozy bouncy boxy brainy brash brassy bratty brawny breathy briny bristly
brittle buzzy campy canny catty chalky chancy chesty chintzy chippy chirpy choosy choppy chummy
clammy clingy clubby clumpy clunky cocky comely corky crabby crackly craggy crappy crass creaky
crinkly croaky cruddy crumbly crumby crummy cushy cutesy daffy daft dinky dippy ditzy dodgy dorky
dotty doughy dour dowdy downy dozy drafty dressy drippy drizzly droll droopy dumpy dusky earthy
fatty faulty ferny fiddly filmy flabby fleecy fleshy flighty flinty flirty flossy floury flowery
fluky folksy freaky frilly frizzy frowsy frumpy fudgy fusty gabby gamy gangly gassy gauzy gawky
geeky germy ghastly ghostly giggly girly glitzy gloppy gnarly godly goodly goopy gouty grabby grainy
grisly groggy grouchy grungy gunky gushy gutsy hacky hammy haughty hoary homely hoppy huffy humpy
hunky icky jammy jangly jaunty jerky jiggly jittery jowly junky kingly kinky knobbly knobby knotty
kooky lardy leery leggy lewd limy linty lippy loamy loony loopy lordly lusty malty mangy marshy
mealy measly moony mousy mouthy mucky muggy musky muzzy natty nerdy nervy newsy nubbly nubby oaky
oozy paltry pappy pasty patchy peaky pearly peaty pebbly peppy pert phony pimply pitchy pithy plucky
plummy plushy podgy pointy poky porky portly potty pouty preachy preppy pricy prissy pudgy pulpy
punchy punky queasy racy rangy raspy ratty raunchy reedy rickety ritzy rooty ropy ruddy rummy runty
saggy saintly sappy scabby scaly scanty scatty scrappy scrawny scrubby scruffy scummy scurvy scuzzy
seamy seemly sexy shapely shifty shoddy shrubby sickly silty sketchy skimpy slangy slaty sleazy
sleety slinky slippy sloshy sludgy slushy smarmy smeary smoggy smudgy smutty snaky snarky snazzy
sneezy sniffy snippy snobby snoopy snooty snotty snuggly soppy soupy sparkly sparky spiffy spindly
spiny splashy spongy springy spry spunky squashy squeaky squirmy squishy stagy starchy stately
steely stinky stocky stodgy strappy streaky stringy stripy stroppy stubbly stubby stumpy stupid
sudsy sultry supple swampy swanky swarthy swirly swishy talky tangly tatty tawny teary testy tetchy
thrifty throaty tickly tingly tinkly tinny tippy toasty toothy touchy trashy treacly trippy trusty
tubby tufty twangy tweedy twiggy twinkly twirly twisty twitchy unruly veiny warty washy watery webby
weedy weepy weighty wheezy whiffy whiny wiggly wimpy wispy wonky woodsy woozy wormy wriggly wrinkly
yappy yeasty yucky zappy zingy zippy
