aback abed abet abets abetted abetting abhor abhorred abhors ably abs abut abuts abutted abutting
aced acne acrid adieux ado ads afar afire aft agape aging agog alee alga allot allots allotted alp
alps amity ammo amok amply amps angst anon aped arf arid asp asps auk auks aver averred averring
avers awry bah bam beaux befit befits befitted begat beget begets begot begotten belie belied belies
belying beset besets bile bingeing blase boas bogus bot bots brawn brio bro bros brr bums cad cads
cagey cagier cagiest caws chary ciao circa coif coifed coiffed coifing coifs coir conchs corps coyly
deco defer deferred defers dibs dicey dicier diciest dingoes doable dopey dopier dopiest dos doth
dregs dross dud duds duh dully eared ecru eek eked ekes elfin ems ennui eon eons epoch epochs ergo
ethos extol extolled extols fab faux fen fens fetid fey fie filth flab flak fobs forgo forgoes
forgoing forgone forwent gaga glam glitz gob gobs golly gorse gosh grist grits guile hah heck
helices hep hertz hewn hews hic hie hied hieing hies hmm homey homier homiest hooch horsy hove humus
hun hyper ick ides ills impel impelled impels inane inert info inlaid inlaying ins inter interred
inters ire jean jibs kith kohl koi krill lank lassoes legit lei leis lieu lingoes lire lite loath
loci loco lox lurid lye lymph macho magi mange manic manna meh meta milt mods moire mown mucus myrrh
nada nah natal nee nit nits nonce nth nub nubs oaken oaky offal ohm ohms oomph ops orc orcs orzo
outgo outgoes outs ova ovum owing papal penal penne piney pix plied poi poof pow puce pupae pus
quasi radii radon rah ramen rebut rebuts rebutted refit refitted refs remit remits remitted renal
rend rending rends rep repped repping reps roux rued rues salvoes segue segued segueing segues sere
sheaf sheaves shod shorn sic sicced siccing sics sis ska slunk smite smites smiting smitten smote
snaky snuck sods specced spunk staid stat stats strep strewn stunk subs suet swum tacit tech techs
thine thru tibiae tic tics tingeing tonal tongs tony tor tors trad trite trod twee ugh ulnae uncap
uncapped uncaps unmet unpin unpinned unpins unset unsets unwed upped upping ups veg vegged vegges
vegging verve vied vies vim wack whee wiz wizzes wont wryly yikes yin yips yon yuan yuck yum yup zen
ziti zits zonal
