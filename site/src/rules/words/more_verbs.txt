abate abort affix alias allay amp ante assay atone avail avow baa bandy barf bate berth bevel bilk
binge blab booze botch bum bung burr butt cache caddy calk caw chaff chock chow chum cinch clack
clout cloy clunk conga craze crick crimp cuss dally dang decry deign detox diff dole dope dowel drat
drub dun eddy edify eke elate elide emcee emote epoxy espy exude exult facet feint fess filch filet
fink flout flub flunk fob foist foray frizz fuzz gad gaff gall garb gavel gee geld gibe gird glug
glut grout heft henna hew hock homer imbue jag jape jaunt jib jibe josh juke ken kern lade lam lasso
lathe lave leach levy liken lilt lope louse lube luff lust mambo max mete mewl miff mire mod mooch
moot morph mosey mosh muff neigh nix nosh nuke ooh pall parry pee peeve perm pique plumb plunk pock
pooh poop posit primp puke puree putty quaff quash ref remix retch retry rime rivet rouge ruck rue
rumba sally salve samba sass sate scat scram scud scull sex sham shank shill shim shoo shuck shunt
shush sidle silt skulk slag slake smock snuff sod spam spank spasm spay splat splay spoof spook
stave stint strew sub swank swig sync tarry tat temp thrum ting tinge tithe toady tong tope tout
trump truss tryst tut ump unbox upend usurp vamp vape vend waive wham whelp whoop wile winch wrack
wreak wrest yaw yip yowl yuk zag zig zing
