abase abash abate abduct abjure ablate abolish abort abound abrade abridge abscond absolve abstain
accede acclaim accord accost accrete accrue accustom acquaint activate addict addle adduce adhere
adjoin adjourn adjudge adjure admonish adulate advocate aerate affirm affix afflict affront aggrieve
agitate agonise agonize airlift alias alienate alight allay allege allocate allude allure ambush
amortize amp amplify amputate analyse analyze animate anneal annotate announce anoint ante antedate
appease append applaud appoint appraise apprise archive arouse arraign ascribe asphalt aspire assail
assault assay assemble assent assort assuage astonish astound atomize atone attest attire attune
augment augur automate avail avow baa backdate backfill backfire badmouth ballast bandy bankroll
bankrupt banter baptize barbecue barf barrack barrage bate batten beatify beautify becalm bedazzle
bedeck bedevil befoul befriend befuddle begrime begrudge beguile behead behoove bejewel belabor
belay belittle bemoan bemuse bequeath berate bereave berth beseech besiege besmirch bestow betoken
betroth bevel bewail bewilder bewitch bilk billet billow binge bisect blab blacken blanch blather
blazon blear blemish blight bloop blotch blubber bludgeon bluster bobble bogey boggle bolster
bombard bookend bookmark booze botch boycott braise brandish breast bridle brighten bristle broach
broker bruise bulldoze bum bung bungle burble burgeon burgle burnish burr busk butt buttress cache
caddy cadge cajole calcify calk canonize canter canvass capsize careen caress carjack carom carouse
carpool cascade castrate catapult catcall caulk cavil cavort caw censor censure certify chaff
chamber charter chasten chastise cheapen checker chirrup chitter chock chortle chow christen chrome
chuff chum cinch clack clamber clamor clarify classify cleanse cleave climax clinch clobber cloister
clomp clout cloy clunk coalesce coarsen codify coerce coexist cohere coincide collapse collate
collude colonize combust commence commend commune commute complain compost compress comprise concede
conceive conclude concoct condemn condense condole condone conduce confide confine conflate conflict
conform confound confront conga congeal congest conjoin conjure connive connote conserve consign
consort conspire construe contend contort contour contract contrast contrive convene converge
converse convict convince convoke convoy convulse cordon corrode corrupt cosh cosign cosset counsel
cozen craze cremate crick crimp crimson crinkle crochet crusade cudgel curate curtail curtsy cuss
dally damn dandle dang dapple deaden debase debauch debone debrief debunk decamp decant decease
decimate decipher declaim decouple decrease decree decry decrypt dedicate deduct deface defame
defang default defile deflate deflect deforest deform defraud defray defrost defund defuse degrade
degrease deice deify deign deject delegate delimit delist delouse delude deluge demean demist
demolish demote denature denounce denude deplane deplete deplore deport depose deprave depress
deprive deputize derail derange deride descale descry deselect desist despatch despise despoil
destine detain detangle detest dethrone detonate detox detract devalue devein deviate devolve
diagnose diaper dictate diff diffract diffuse digitize dignify digress dilate diminish dimple
disable disagree disallow disarm disavow disband disburse discard discern disclaim disclose discolor
discount disdain disgorge disgrace disguise disgust dishonor disjoin dislodge dismay dismount
disobey disorder disown dispatch dispense disperse dispirit displace disport dispose disprove
disquiet disrobe disrupt dissect dissent dissolve dissuade distend distill distort distract distress
distrust disunite dither diverge divest divorce divulge divvy dodder dole dollop domicile dominate
domineer donate dope dovetail dowel downplay downsize dowse dragoon drat dredge drivel drub drudge
dun dwindle earmark eddy edify educe efface effuse egress eke elapse elate elevate elicit elide
elongate emaciate emanate embalm embark embattle embezzle embitter emblazon embody embolden emboss
embroil emcee emend emerge emigrate emote empower emulate emulsify enamel enamor encamp encase
enchain encipher encircle encroach encrust encrypt encumber endanger endear endeavor energize
enfeeble enfold engorge engrave engross engulf enjoin enlarge enliven enmesh ennoble enplane enqueue
enquire enrage enroll ensconce enshrine enslave ensnare entail entangle enthrall enthrone enthuse
entice entitle entomb entrain entrance entreat entrench entrust entwine envelop envisage envision
epoxy equalize equate escalate eschew espouse espy esteem estimate estrange evacuate evaluate
evanesce evince excavate excerpt excise exclude excrete execute exempt exhort exhume exorcise
exorcize expedite expend expiate exploit expound expunge extort extract extrude exude exult facet
falsify famish fathom fatigue fatten federate feint ferment fess fester festoon fetter filch filet
fillet finagle finalize finance finesse fink firebomb fissure fixate flatline fledge flounce
flounder flourish flout flub flummox flunk flurry fluster fob foist foment fondle forage foray
forewarn forfeit fortify founder fracture fragment frazzle freckle freight frequent freshen frighten
fritter frizz frizzle fuddle fulfill fumigate function furbish furl furlough furrow fuzz gad gaff
gall galumph gambol gangrene garb garble garland garner garrison garrote gavel gee geld generate
gentrify gestate gibber gibe gird girdle gladden glitch glorify glower glug glut goggle graduate
grapple gratify grimace grizzle grouch grouse grout grovel grudge guffaw gussy gyrate hallow
handcuff handpick hanker harangue harass harpoon harrow harry hassle hearken hearten heckle heft
heighten henna henpeck herald hesitate hew hijack hock holster homer honour hoodwink hotfoot
humanize humidify hunker hurtle hydrate idealize identify idolise idolize illumine imbibe imbue
immerse immolate immunize immure impair impale impart impeach impede imperil impinge implant implode
implore impound imprint imprison impugn impute incant incense incise incite incline increase
incubate indent indicate indict induct infest inflame inflect inflict infringe infuse ingest ingrain
inhabit inhere inhibit initiate innovate inscribe instance instill instruct insulate intermix intern
intimate intone intrigue intrude intuit inundate inure inveigh inveigle invoice iodize ionize
irrigate irritate irrupt isolate itemize iterate jabber jag jangle jape jaunt jaywalk jettison jib
jibe jimmy jink jitter josh jounce judder juke justify ken kern kibitz knell knuckle knurl kowtow
kvetch labour lacerate lacquer lactate lade lam lambaste laminate lampoon landlock languish lasso
lathe lather launder lave leach leaven legalize lengthen leverage levitate levy liaise liberate
licence license liken lilt limber limn lionize liquefy litigate liven loathe localize lollop lope
lour louse lube luff lunge lust macerate madden magnify malign malinger mambo manacle mandate
maneuver manicure manifest maraud marinate maroon marshal martyr massacre massage maunder max
maximize meander mediate medicate meditate memorize menace mete mewl miff mildew militate minimize
mire miscall miscarry miscount misdial misfile misfire misguide misjudge mislabel mismatch misname
misplace misplay misprint misquote misrule misshape misspell misstate mistime mistreat mistrust
mistype miter mitigate mobilize mod moderate modulate moisten molder molest mollify monetize mooch
moonwalk moot moralize morph mortar mortgage mortify mortise mosey mosh mothball motivate mottle
muff multiply mummify murder mutilate mutiny mystify narrate nauseate navigate neaten neigh nettle
neuter nickname niggle nitpick nix nominate nosedive nosh notarize notate nuke nullify nurture
obligate oblige obsess obstruct obtrude obviate occasion occlude octuple offload ooh opine oppress
optimize orate ordain organize orient ornament ossify outbox outclass outface outflank outlast
outlive outmatch outpace outplay outrage outrank outreach outscore outsmart outstay outvote outwalk
outweigh overact overarch overawe overbook overcook overdose overfill overflow overhaul overheat
overjoy overload overlook overrate overrule overstay overtax overtire overturn overuse overwork
oxidise oxidize pacify pall palliate palpate pander parallel paralyze parboil parley parody parole
parry pee peeve penalize perceive perjure perm permeate permute perplex perspire persuade pertain
perturb peruse pervade pervert petition petrify picket piddle pilfer pillage pillory pinion pinpoint
pique placard placate plague plateau plonk plough plumb plummet plunk pock podcast polarize pollute
pooh poop populate portend portray posit postdate postmark postpone posture potter practise prate
prattle preclude precook predate preempt preface preheat prejudge preload premiere premix preorder
prepend presage preserve preside presoak pretest prevail preview prewash prickle primp prise
proclaim procure profane profess proffer profile prohibit prolapse prolong prophesy prospect
protract protrude pucker puke pulsate pumice pummel puncture punish pupate purchase puree purify
purl purloin purport purvey putrefy putter putty quaff quantify quash quaver quibble quicken quiesce
quieten radiate raffle ramify rampage rankle ransack ransom rarefy ratchet ratify ration ravage
ravel ravish readjust reaffirm realign realise reappear reapply rearm reassert reassess reassign
reassure reattach reawaken rebate reboil rebook rebound rebrand rebuff rebuke rebury recant recede
recess recharge recheck reclaim recline recode recoil recolor recopy recount recoup recreate recross
rectify recuse redact redden redeem redefine redeploy redesign redial redirect redline redouble
redound redraft redress reelect reemerge reemploy reenact reengage reenlist reenter ref reface
refasten referee refile refinish refire refloat refocus refold reforest refract refrain reframe
refuel refute regain regale regift register regrade regress regroup regulate rehash rehearse reheat
rehire rehouse reignite reimpose reinsert reinvent reinvest reissue rejoin rekey rekindle relabel
relapse relaunch relearn relegate relent reline relink relist relive relocate relock remarry
remaster rematch remelt remix remodel remold remount renege renounce renovate renumber reoccupy
reoffend reorder reorient repack repaint repaper repave repeal repent rephrase replant repose repost
repress reprice reprieve reprint reprise reproach reprove repulse repute requite reroll reroute
resample rescale rescind rescore reseal research reseat reseed resemble resettle reshape resonate
resound resource respawn respell respire respray restaff restage restart restate restock restrain
restrict restudy restyle resurge retail retape retch retest retile retitle retool retort retouch
retrace retract retrain retrench retrieve retry retune retype reunify reunite reupload revalue
revamp revere revile revisit revolt rewash reweigh rewire reword rework rezone ricochet ridicule
riffle rime riposte rivet roil rollick rouge roughen roust ruck rue rumba ruminate rummage rumour
rumple rupture sabotage sadden salaam salivate sally salvage salve samba sanctify sanction sandbag
sanitize sashay sass sate satiate satirize saturate saunter savour scarify scat scavenge schedule
schmooze scissor scourge scrabble scrag scram scribe scrimp scrounge scrunch scud scuffle scull
sculpt scupper scuttle scythe secede seclude secrete sedate seduce seethe segment sequence serenade
serrate sex shackle sham shamble shank sheathe shepherd shill shim shimmy shingle shirr shoehorn
shoo shoplift showboat showcase shred shrivel shroud shuck shunt shush sicken sideline sidestep
sidle signify silt simper simplify simulate siphon situate skirmish skitter skulk skydive slacken
slag slake slalom slander slather slave sledge sleuth sliver slobber slough sluice smarten smirch
smock smolder smooch snaffle snicker sniffle snitch snivel snog snorkel snuff snuffle sod sojourn
solace solder solicit solidify sorrow souse spackle spam spangle spank spasm spatter spay specify
speckle spiff spindle splat splatter splay splint splinter splosh splurge splutter sponsor spoof
spook sputter squabble squall squander squeegee squelch squiggle squish stagnate stampede stanch
starch staunch stave steepen stencil steward stiffen stifle stint stipple stockade straddle strafe
straggle straiten strangle stratify strew strobe strop stucco stultify stupefy stylize sub subdue
sublease sublime submerge subserve subside subsist subsume subtend subtract subvert succor succumb
suckle suction suffice suffuse sully sunbathe sunburn sunder supplant surfeit surmise surmount
surpass surround suture swaddle swagger swank swelter swig swindle swivel swoosh sync tabulate
tailgate tarnish tarry tat tatter tattle tauten teleport televise temp tension terrify testify
tether thatch theorize threaten thresh throng throttle thrum tincture ting tinge tinsel tithe titter
toady toboggan tolerate tong tootle tope torment torque torture toughen tousle tout traduce traipse
trammel transact transfix transit travail traverse treble trellis trespass triage trisect trounce
trump truncate trundle truss tryst tussle tut tweeze twiddle twinge twitter typify uglify ulcerate
ululate ump unarm unbelt unblock unbolt unbox unbrace unbridle unbuckle unbundle unburden unbutton
uncage unchain uncheck unclasp unclench uncloak uncoil uncork uncouple uncrate uncross uncurl undock
undress undulate unearth unfasten unfix unfocus unfollow unfriend unfurl unglue unhand unhinge
unhitch unhook unhorse unlace unlash unlatch unlearn unleash unlink unloose unloosen unmask unmoor
unmount unmute unnerve unpeel unpick unpile unravel unreel unrobe unsaddle unscrew unseal unseat
unsettle unsnarl unspool unstack untether unthread untuck untwist unyoke upbraid upchuck upend
uplift upraise uprate uproot upscale upsize upstage upsurge upturn urbanize urinate usurp utilise
utilize vacate validate vamoose vamp vanquish vape vaporize varnish vaunt vector vegetate vend
veneer venerate vibrate vilify violate vitalize vitiate vitrify vivify vocalize volley vomit waive
wallop wangle warrant welter wham wheedle whelp whicker whiffle whinny whittle whoop whoosh wile
winch winkle winnow wrack wrangle wreak wreathe wrest writhe yammer yaw yip yowl yuk zag zig zing
zonk
