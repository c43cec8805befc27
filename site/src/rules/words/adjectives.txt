able airy ample angry apt baggy bald balmy big black bland blank bleak blond blue blunt bold bony
bossy brave breezy brief bright brisk broad brown bubbly buggy bulky bumpy burly bushy busy calm
catchy chatty cheap cheeky cheery cheesy chewy chilly chubby chunky classy clean clear clever close
cloudy clumsy coarse cold comfy cool corny costly coy cozy crafty cranky crazy creamy creepy crisp
crispy crude cruel crunchy crusty cuddly curly curt curvy cute dainty damp dandy dank dark dead
deadly deaf dear deep deft dense dewy dim dingy dire dirty dizzy drab dreamy dreary drowsy dry dull
dumb dusty early easy edgy eerie empty faint fair false fancy fast fat feeble feisty few fierce
fiery filthy fine firm fishy fit fizzy flaky flashy flat flimsy floppy fluffy foamy foggy fond foul
foxy frail free fresh frisky frosty frothy fruity full funky funny furry fussy fuzzy gaudy gaunt
gentle giddy glad glassy glib gloomy glossy glum goofy gory grand grassy gray greasy great greedy
green grim grimy gritty groovy gross grubby gruff grumpy guilty gummy gusty hairy handy happy hard
hardy harsh hasty hazy heady healthy hearty heavy hefty high hilly hip hoarse holy hot huge humble
hungry husky icy idle iffy inky itchy jazzy jolly juicy jumpy keen kind kindly lacy lame lanky large
late lax lazy leafy leaky lean light likely limp lithe little lively lofty lonely long loose loud
lousy lovely low lowly lucky lumpy lush mad manly mean meaty meek mellow mere merry messy mighty
mild milky minty misty moist moldy moody mossy muddy murky mushy musty narrow nasty naughty near
neat needy new nice nifty nimble nippy noble noisy nosy nutty odd oily old pale peachy perky pesky
petty picky pink plain plump plush polite poor posh pretty prickly prim proud puffy puny pure pushy
quaint quick quiet quirky rainy rare raw ready red remote rich ripe risky rocky roomy rosy rough
round rowdy rude runny rusty sad safe salty sandy sane sassy saucy savvy scant scarce scary seedy
serene severe shabby shady shaggy shaky sharp sheer shiny short showy shrewd shrill shy sick silky
silly simple skinny slack sleek sleepy slick slight slim slimy sloppy slow sly small smart smelly
smoky smooth smug snappy sneaky snide snowy snug soapy soft soggy soon sooty sore sorry sour sparse
speedy spicy spiky spooky sporty spotty stale stark starry steady steamy steep stern sticky stiff
still stingy stony stormy stout strange strict strong stuffy sturdy suave subtle sulky sunny sure
surly sweaty sweet swift tacky tall tame tan tangy tardy tasty taut teeny tender tense terse thick
thin thirsty thorny tidy tight timely tiny tipsy tough trendy tricky trim true ugly uneasy untidy
vague vain vast vile wacky warm wary wavy waxy weak wealthy weary weird wet white wide wild wily
windy wintry wiry wise witty wobbly woody woolly wordy worthy wry young yummy zany zesty
