ability aboard about above abroad abrupt absence absent absolute absurd accurate across active
actual actually acute addition adept admit admits admitted adrift advice aerial afloat afoot afoul
afraid afresh after again against agile aglow ago agony aha ahead ahoy ajar akin alas algae alike
alive all almost alms aloft alone along aloof aloud alpha already also although always amazing amen
amid amiss among ample ancient and anew angrily annual another anxious any anybody anyhow anyone
anything anyway anywhere apart appetite approach apt aptly arctic ardent are arisen arose around
ashamed ashen ashore aside askew asleep astray astute ate atomic atop audio august average avid
aware away awesome awful awhile awkward awoke awoken axis bacon bad bade badly baggage balmy banal
barely barley barren bashful basic basil basis beaten became because bedtime been before began begin
begins begun behalf beheld behind beige beloved below beneath bent beside besides best better
between beyond billion binary bingo birch birth births bison bitten bitter bizarre blacks bled blew
bliss blitz blonde blood bloody blown boldly bony boredom born borne both bought bravely bravo
brazen bred briefly brine brink broccoli broke broken brought browns brutal built bulk burly burnt
business but bye bypass cacti calmly calves came can candid canned canning cannot cans capable
carbon careful careless cargo casual cattle caught caution celery central certain chaos cheerful
chess chic child children chose chosen civic civil clad classic clearly closely clothes clung
coastal colorful colour comfy comical commit commits common commonly compact complete complex
consider content continue control controls cosmic cosmos costly cosy could courage creative crept
crooked crucial cruelly cunning curious curt curtsey cyclic daily dais dandy dank dapper daring data
daylight daytime dead dealt dearly death deaths debit debits debt debts debug debut debuts decent
decision decor decorate deeply deer defense delicate deluxe demise denote dental describe despair
despite destiny deter detour dewy did die died dies digital dignity dimly din directly dirt discover
dismal distant ditto diverse divert divine division docile does doing done doubly download dramatic
drank drawn drew driven drought drunk drunken dual due dues dug duly dung durable during dusk dwelt
dye dyed dyes dying dynamic each eager eagerly earnest easily east eastern eaten ebony echo echoed
echoes edible eight eighth eighty either elastic elderly elders electric elegant eleven elf else
elves embed embeds emit emits encode endless enormous enough entire entirely equally equip equips
eternal ethic even evenly evens ever every everyday everyone evil evils exact exactly excel excels
except excess exchange exercise exotic expel extent extra extras extreme eye eyed eyeing eyes fairly
faithful fallen false fame familiar famous far fatal fats fauna favorite favour fearful fearless fed
federal feet feisty feline felt festive fewer fez fibre fickle fifteen fifth fifty final finally
finals finely finite firmly first fist fists fitness flawed flax fled flesh flew flora floral flown
flu fluent flung flux focal fondly foolish for forbid fore foreign forever forgave forget forgets
forgiven forgot formal former forth forty forward fought fourth fragile frank frantic freedom freely
friendly frigid frill fro frolic from froth froze frozen frugal fully fun fungi funk furious further
gaily garbage garlic gaudy gaunt gauze gave geese general generous genius gently genuine gifted
gigantic gilt given gladly glee glib global gloom glory gloss goes going gold golden goldfish gone
good goodbye goods gooey goose gore gorgeous gory got gotten graceful gradual grateful gravity
greatly greed greens grew grey greys grief grime grown gruff guava guilt gunk gusto guts had hale
half halfway halves handful handsome happily hardly harmful harmless has haste hath have having
havoc hay haze heady health heard heavily hectic held hell hello helpful hemp hence her herbal here
hereby hero heroes heroic hers herself hey hid hidden hideous highly him himself his hoarse hoe hoed
hoes hollow homemade homework honest honesty hoof hooray hooves hopeful horrible horrid hostile
hourly how however huh humid hundred hung hunger hurrah ideal idles iffy ill illegal illness immense
immune incur incurred incurs indeed indigo indoor inept infer initial inland innate inner innocent
inside instant instead intact intense intent interest into invert invoke inward irate ironic irony
italic its itself jagged jealous jeans jewelry jovial joyful joyous judo jumbo junior just justice
kale karma kelp kept ketchup keyed khaki kin kindly kneed knelt knew knife knives known labor laden
laid lain lard largely larva lately latent later latter laughter laundry lava lavish lawful lax
lazily leapt least leaves led left legacy legal leisure lengthy lent less lesser lest lethal liable
libel lice lie lied lies life linear lint lit lithe litre little livid loaves local locale locals
location loch lochs locus logic logical lone lore lost loudly lowest loyal loyalty lucid luck
luckily luggage lunar lying madam made madly madness magic magical magma main mainly maize majestic
major majors man mania manly manned many marriage massive material math maths matrix mauve maximum
may maybe meager meant media medical meek melted men mental mercy mere merely met metre metric mice
mid midday midst might mildly mimic mimics minimum minor minors minus mirth mischief misery misuse
mobile modern modest moisture molten money monthly moonlit moose more mortal most mostly mould mouse
much mud mulch mush music musical musk must mutate mutual myself mystic naive naked nasal national
native natural naval nay nearby nearly neatly negate negative neither neon nervous neutral never
newly news next nicely nigh nightly nil ninety ninth nobly nobody none nonsense noon nope nor normal
normally north northern not notable nothing now nowhere nuclear nude null oatmeal obscure obvious
occur occurred occurs oddly odds odor odors odour off offense oft often okay okra ominous omit omits
omitted once one ones online only onto onward oops opaque openly oral ordinary organic original
ornate other others ouch ought our ours out outdo outdoor outdoors outer outside outward over
overall overly overt oxygen paid painful pajamas pallid panic panics pants parsley partial partly
passive past patience peace peaceful peat peculiar pence pent people peppery per percent perfect
perhaps permit permits personal pesky pesto petite phew physics pious pith placid plaid playful plea
pleas pleasant pleasure plenty ploy ploys plural plus poetic poetry polar pomp poorly popular pork
position positive possible possibly potato potatoes potent poverty powerful practice precious
precise prefer prefers pressure previous primary prior privacy private probably progress prone
propel proper properly property prose proudly proven proxy public purely purple purples pyjamas
quickly quietly quite quiz quizzes rabid racial radiant radical ran random rang rapid rapidly rapt
rarely rather readily real reality really rebel rebels reboot rebuilt recap recent recur redid redo
refer referred refers regal regret regrets regular reindeer reload remember reopen repaid repel
reread rerun reset resin resize restful restless retro revenge revert revoke rewind rhythm rice
richly ridden rife right rights rigid risen robust rode romance romantic rotten roughly royal
rubbish rubble rugby rugged rural rustic sacred sadly sadness safely safety said sake same sang
sanity sank sat saute savage savory savvy sawn scant scarce scarf scarlet scarves scenery scenic
scissors scramble scribble seafood seaside seaweed seen seldom self selfish senior sensible sent
separate sepia serene serial series serious setup seven seventh seventy several sewn shaken shall
shallow shalt sharply she sheen sheep shelf shelves shone shook shortly shot should shown shrank
shrill shrunk shy shyly silent similar simply since sincere single singles six sixes sixteen sixth
sixty skies skilled skis slain slang sled sleds sleet slender slept slew slid slightly slime
slippery slowly slumber slung slush slyly smelt smog snide snowman sober soccer social softly solar
sold solely solemn solid solids somber some somebody somehow someone sonic soot sought south
southern sown soy special species sped spelt spent spilt spinach spiral spite splendid splice spoken
sprang sprinkle sprung spun standard stank starfish static status stole stolen stomach stood
straight strode strove struck struggle stubborn stuck stung stylish suave submit such sudden
suddenly suds sued suede sugary suing sullen sung sunk sunlight sunshine super superb suppress
supreme surely surly surprise sushi swam swathe sweetly swept swine swollen swore sworn swung syntax
syrupy taboo tact taffy taken talc tamper taught tedious teeth teethe tempo tennis tenth tepid
tequila terrible terrific than thankful that the thee theft their theirs them then therapy there
these they thief thieves thinly third thirteen thirty this those thou though three threes threw
thrice through thrown thus thy thyme tidal tie tied ties tightly timely timid tiptoe today toed tofu
together told tomato tomatoes tomorrow tonight too took tooth topaz tore torn tornado totally toward
towards toxic traffic tragedy tragic tribal triple triples trivial trodden tropical trousers truly
truth truths turf twang twelve twenty twice twilight tying typical tyre tyres ultra unable unaware
uncut under undid undo undoes undone undue uneasy uneven unfair unfit unhappy unique unity unjust
unkind unknown unless unlike unlit unlucky unpaid unread unreal unsafe unseen unsure untidy untie
untied until unto untold untrue unused unusual unwell unwise unwound unwrap unzip unzipped unzips
upbeat upheld uphill upload upon upper upright upset upsets upstairs upward urban urgent usable
usage useful useless usual usually utmost utter utterly utters vacant valid valor valuable various
vastly veal venom verbal verge versus very veto via viable vibrant vie vigor vintage vinyl violent
viral virtual visa visas visible visual vital vivid vocal vogue volcano wan warmly warmth was wealth
wee weekly went wept were west western what whatever when whenever where whereas wherever whether
whey which whiff while whilst whites whiz who whoa whoever whole wholly whom whose why wicked widely
wife wildlife wildly willing wintry wisdom wisely wishful with within without wives woke woken
wolves woman women won wooden woolly wore worn worse worst worth would wove woven wrap wrapped
wrapping wraps wrath written wrong wrote wrung yay yeah yearly yeast yellow yellows yen yep yes yet
yoga yonder yore you your yours yourself zeal zigzag zinc zodiac
