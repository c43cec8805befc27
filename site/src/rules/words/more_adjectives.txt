achy antsy artsy arty ashy batty bawdy beady beefy bitty bonny boozy brash briny canny catty cocky
crass cushy daffy daft dinky dodgy dotty dour dowdy downy dozy droll dumpy dusky fatty filmy gamy
gassy gawky geeky godly gutsy hoary huffy icky jerky kinky kooky leery leggy lewd loamy loony loopy
mangy mealy mousy mucky muggy musky natty nerdy nervy oozy pasty peppy pert phony pithy poky pudgy
pulpy racy rangy raspy ratty reedy ritzy ruddy sappy scaly soupy spiny tatty tawny teary testy tinny
tubby warty weedy weepy whiny wimpy wispy wonky woozy wormy yucky zippy
