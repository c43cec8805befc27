ability aboard about above abroad abrupt absolute absurd accurate across actual actually acute
addition admit admits admitted adrift advice afloat afoot afoul afraid afresh after again against
agile aglow ago aha ahead ahoy ajar akin alas algae alike alive all almost alms aloft alone along
aloof aloud already also although always amazing amid amiss among and anew angrily another anxious
any anybody anyhow anyone anything anyway anywhere apart appetite approach aptly arctic ardent are
arisen arose around ashamed ashen ashore aside askew asleep astray astute ate atop august avid
awaked aware away awesome awful awhile awkward awoke awoken axis bad bade badly baggage banal
banjoes barely bashful basis beaten became because been before began begin begins begun behalf
beheld beige below beneath beside besides between beyond bidden births bison bitten bizarre blacks
bled blew blown boldly boredom born borne both bought bravely bred briefly broccoli broke broken
brought browns brutal built burnt bused business busing but cacti calmly calves came can candid
canned canning cannot canoed canoeing cans capable careful careless cargoes cattle caught celery
certain chaos cheerful chess chic child children chose chosen civil clad clearly closely clothes
clung coastal colorful comical commit commits commonly complete complex consider continue control
controls cosmic cosmos costed could courage creative crept crooked crucial cruelly cunning curious
cyclic dapper daring data daylight dealt dearly death deaths debits debt debts debug debugged debugs
debuts decent decision decorate deeply deer delicate deluxe dental describe despite destiny deter
deterred deters did die died dies digital dignity dimly directly dirt discover dismal distant
diverse division docile does doing dominoes done doubly download dramatic drank drawn dreamt drew
driven drunken due dues dug duly dung during dwelled dwelt dye dyed dyeing dyes dying each eager
eagerly earnest easily east eastern eaten echo echoed echoes echoing either elderly elders electric
elegant elf else elves embed embedded embeds emit emits emitted emitting endless enormous enough
entire entirely equally equip equipped equips eternal evenly evens ever every everyday everyone evil
evils exactly excel excelled excels excess exchange exercise expel expelled expels extra extras eye
eyed eyeing eyes eying fairly faithful fallen fame famed familiar famous far fatal fats favorite
fearful fearless feet festive fewer fez fezzes fickle final finally finals finely finite firmly fist
fists fitness flawed flax fled flew floral flown fluent flung focal fondly foolish for forbade
forbid forbids foreign forever forgave forget forgets forgiven forgot former forth fought fragile
frantic freely friendly frigid fro frolic frolics from froze frozen frugal fully fun fungi furious
gaily garbage gave geese generous gently genuine gifted gigantic gilt given gladly glee global goes
going golden goldfish gone good goods gooey gooier gooiest gorgeous got gotten graceful gradual
grateful gravity greatly greed greens grew greys grime grottoes grown gunk gusto guts had half
halfway haloes halves handsome hanged happily hardly harmful harmless has hath have having havoc
health heard heavily hectic held helpful hemp hence her here hereby hero heroes hers herself hey hid
hidden hideous highly him himself his hoboes hoe hoed hoeing hoes homemade homework honest honesty
hooves hopeful horrible horrid hostile hourly how however huh humid hung idles ill illegal illness
immense immune incur incurred incurs indeed indoor inept infer inferred infers inland innate inner
innocent instead intact intense interest into irate ironic its itself jagged jealous jeans jewelry
jovial joyful joyous judo just kept keyed kin kneed kneeing kneeled knelt knew knives known laden
laid lain largely larvae lately latent later latter laughter laundry lawful lazily leant leapt
learnt least leaves led legal leisure lengthy lent less lesser lest lethal liable lice lie lied lies
life linear lint lit livid loaves local locals location loch lochs locus logical lone lore lost
loudly lowest loyal loyalty lucid luckily luggage lunar lying made madly madness magical mainly
maize majestic majors mangoes manned many marriage massive material math maths matrices maxima may
meager meant media meek melted men mental merely met mice mid midst might mildly mimic mimicked
mimics minima minors mirth mischief modest moisture molten monies monthly moonlit moose more most
mostly mottoes much music myself naive naked national naval nearby nearly neatly negative neither
nervous never newly news next nicely nigh nightly nil nobly none nonsense nope nor normally north
northern not now nowhere nuclear obvious occur occurred occurs oddly odds odor odors oft often
ominous omit omits omitted omitting once one ones online only onto onward oops opaque openly
ordinary original ornate other others ouch ought our ours outdid outdo outdoes outdoing outdone
outdoor outdoors outer outward overly overt oxygen paid painful pajamas pallid panic panicked panics
pants partly patience peaceful peculiar pence pent peppery per perhaps permit permits personal phew
physics pious pith placid playful plea pleas pleasant pleasure plenty ploy ploys poetic poetry polar
pomp poorly popular pork position positive possible possibly potato potatoes potent poverty powerful
practice precious precise prefer prefers pressure previous primary privacy probably progress prone
propel propels proper properly property prose proudly proven purely purples pyjamas quickly quietly
quite quiz quizzed quizzes quizzing rabid racial radiant ran random rang rapidly rapt rarely rather
readily reality really rebel rebelled rebels rebuilt recap recapped recaps recent recur recurred
recurs redid redo redoes redoing redone refer referred refers regal regret regrets reindeer remember
repaid repel repelled repels reran rerun reruns reset resets restful restless retro rewound richly
ridden rife rights rigid ringed risen robust rode romantic rotten roughly rubbish rubble rugby
rugged rural sacred sadly sadness safely said same sang sanity sank sat saute sauteed sauteing
sautes sawn scarves scenery scenic scissors scramble scribble seen seldom self selfish selves
sensible sent separate series serious seventy several sewn shaken shall shalt sharply she sheep
shelf shelves shoed shoeing shone shook shortly shot should shown shrank shrunk shrunken shyly
silent similar simply since sincere singles six sixes skies skilled skis slain slayed sleds slender
slept slid slightly slippery slowly slung slyly snowman snowmen soccer softly solar sold solely
solemn solid solids somber some somebody somehow someone sought south southern sown soy species sped
speeded spelt spent spilt spinach splendid spoilt spoken sprang sprinkle sprung spun standard stank
starfish stolen stomach stomachs stood straight stricken strived striven strode strove struck
struggle stubborn stuck stung stylish submit submits such sudden suddenly suds sued sugary suing
sullen sung sunk sunken sunlight sunshine superb suppress supreme surely surprise sushi swam sweetly
swept swine swollen swore sworn swung syrupy tact taken taught tedious teeth tennis tepid terrible
terrific than thankful that the thee their theirs them then therapy there these they thief thieves
thinly thirteen this those thou though three threes threw thrice through thrown thus thy tidal tie
tied ties tightly timid tiptoe tiptoed tiptoes today toed toeing together told tomato tomatoes
tomorrow tonight too took tore torn totally toward towards toxic traffic traffics tragedy tragic
treaded tribal triples trivial trodden tropical trousers truly truth truths twice twilight tying
typical tyre tyres unable unaware uncut under undid undo undoes undone undue uneven unfair unfit
unhappy unique unjust unkind unless unlike unlit unlucky unpaid unread unreal unsafe unseen unsure
untie untied unties until unto untold untrue untying unused unusual unwell unwise unwound unwrap
unwraps unzip unzipped unzips upheld uphill upon upset upsets upstairs upward urban urgent usable
useful useless usual usually utmost utterly utters vacant valid valor valuable various vastly veal
versus very veto vetoed vetoes vetoing via viable vibrant vie vigor violent viral virtual visa visas
visible vivid vying waked wan warmly warmth was wealth weaved wee went wept were west what whatever
when whenever where whereas wherever whether whey which whilst whites whiz whizzed whizzes whizzing
who whoa whoever wholly whom whose wicked widely wife wildlife wildly willing winded wisely wishful
with within without wives woke woken wolves woman women won wooden wore worn worse worst worth would
wove woven wrap wrapped wrapping wraps wrath written wrote wrung yay yeah yearly yellows yep yet
yoga yonder yore you your yours yourself zeal zeroes zigzag zigzags
