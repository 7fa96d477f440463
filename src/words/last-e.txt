# Words that are stressed on their last syllable, with the vowels of "bed", "her", "sit", "see" and "my".
eh b = thing: web; name: deb; act: ebb
eh ch = thing: sketch; person: wretch; handle: fetch stretch sketch; act: stretch retch
eh d = thing: bed sled thread; food: bread~; site: shed; body: head; name: fred ted ned ed; trouble: dread~; odd: red; bad: dead; act: wed* tread*; handle: shred be-HEAD dread; did: fled sped bled; done: fed mis-LED; how: in-STEAD a-HEAD; other: said led read spread lead
eh f = person: chef; name: jeff; odd: deaf
eh f t = trouble: theft; did: left; bad: be-REFT; good: deft
eh g = body: leg; food: egg; thing: peg keg; name: meg greg; act: beg
eh g d = done: pegged<peg
eh jh = thing: hedge ledge wedge sledge; idea: pledge; other: edge
eh k = body: neck; thing: deck check cheque speck; trouble: wreck; handle: peck wreck check; act: trek; place: que-BEC; language: czech; cry: heck
eh k s = trouble: hex; handle: vex per-PLEX flex; name: rex; thing: specs+; other: sex
eh k s t = how: next; idea: text
eh k t = good: cor-RECT; idea: re-SPECT~ ef-FECT; trouble: ne-GLECT~; act: ob-JECT re-FLECT; handle: col-LECT in-SPECT pro-TECT e-LECT re-JECT ex-PECT sus-PECT de-TECT; person: Ar-chi-Tect; other: di-RECT
eh l = thing: bell shell; site: well cell ho-TEL; beast: ga-ZELLE; trouble: smell spell; name: nell mi-CHELLE; act: yell re-BEL swell* dwell ex-CEL spell; handle: sell* ex-PEL pro-PEL smell; bad: un-WELL; good: swell; did: fell; place: hell car-MEL; cry: fare-WELL; other: tell
eh l d = done: held; handle: weld
eh l f = person: elf*; thing: shelf*; other: self him-Self her-Self my-Self it-Self your-Self
eh l m = thing: elm helm; site: realm; handle: Ov-er-WHELM
eh l p = act: yelp help; cry: help; thing: kelp~
eh l s = other: else
eh l t = garb: belt; thing: felt~ pelt; act: melt; did: knelt; other: dwelt dealt smelt
eh l th = idea: health~ wealth~ stealth~
eh l v = number: twelve; act: delve; handle: shelve
eh l v z = person: elves+; thing: shelves+; other: them-Selves
eh m = thing: gem stem hem; handle: con-DEMN; name: clem; cry: a-HEM; other: them
eh m p t = handle: tempt at-TEMPT; bad: un-KEMPT; idea: con-TEMPT~
eh n = beast: hen wren; thing: pen; site: den glen fen; man: men+; name: ben ken gwen len; number: ten; how: a-GAIN; cry: a-MEN; other: then when
eh n ch = thing: bench wrench; site: trench; trouble: stench; language: french; handle: drench clench; woman: wench
eh n d = person: friend; idea: end trend; act: pre-TEND de-SCEND as-CEND bend*; handle: mend be-FRIEND of-FEND de-FEND send* lend* spend* blend sus-PEND; other: tend at-TEND in-TEND de-PEND Rec-om-MEND week-END
eh n s = thing: fence; idea: sense~ de-FENSE sus-PENSE~; trouble: ex-PENSE of-FENSE; odd: im-MENSE in-TENSE; bad: dense tense; act: com-MENCE; other: hence pence
eh n s t = other: a-Gainst
eh n t = site: tent; thing: cent ce-MENT~ vent; man: gent; idea: scent e-VENT; trouble: rent~ dent; good: con-TENT; act: re-PENT re-LENT la-MENT con-SENT; handle: in-VENT rent dent re-SENT; done: bent spent sent lent; place: kent ghent; date: lent; other: went meant ex-TENT pre-VENT de-SCENT per-CENT tor-MENT
eh ng k th = idea: length strength~
eh p = thing: step; act: step; idea: pep~
eh p t = did: slept wept crept leapt; done: kept swept; bad: in-EPT; handle: ac-CEPT; other: ex-CEPT
eh r = body: hair~; thing: chair stair; food: pear e-CLAIR; beast: bear hare mare; site: lair fair square; person: heir mayor Mil-lion-AIRE; idea: prayer air~ af-FAIR; trouble: scare de-SPAIR~; garb: Un-der-Wear~; name: claire pi-ERRE; act: stare glare care swear*; handle: re-PAIR share scare spare wear* tear* pre-PARE; odd: bare rare square; good: fair a-WARE; bad: un-FAIR; how: there; cry: be-WARE; other: their where pair dare de-CLARE they're flair fare Ev-ery-Where An-y-Where
eh r z = how: up-STAIRS down-STAIRS; other: theirs there's
eh s = garb: dress; trouble: mess stress~ dis-TRESS~; idea: chess~ suc-CESS ad-DRESS guess; woman: prin-CESS; food: cress~; name: tess bess jess; act: con-FESS un-DRESS guess; handle: bless im-PRESS press de-PRESS ca-RESS pos-SESS dress; cry: yes; other: less un-LESS ex-CESS
eh sh = good: fresh; body: flesh~; how: a-FRESH; thing: mesh~
eh s k = thing: desk; bad: gro-TESQUE
eh s t = garb: vest; site: nest; body: chest breast; person: guest; trouble: pest; idea: test quest rest jest re-QUEST; act: rest pro-TEST jest; handle: ar-REST di-GEST de-TEST test; how: west; place: Bu-da-Pest Bu-cha-Rest; other: best zest sug-GEST lest
eh t = thing: net jet Clar-i-NET; beast: pet; person: vet ca-DET; food: ba-GUETTE; trouble: debt threat re-GRET sweat~; idea: bet du-ET; bad: wet up-SET; act: fret sweat* for-GET* Pir-ou-ETTE; handle: re-GRET pet; did: met; place: ti-BET; name: an-NETTE; other: get let set yet
eh th = trouble: death; body: breath~; name: beth seth mac-BETH
eh z = garb: fez*; other: says
er = body: fur~; man: sir; beast: cur; thing: spur; person: chauf-FEUR; idea: blur; act: purr stir con-CUR; handle: stir pre-FER de-TER; other: her were oc-CUR
er b = food: herb; thing: curb; idea: verb; good: su-PERB; handle: dis-TURB
er ch = site: church; thing: perch birch; act: lurch search perch
er d = beast: bird; idea: word; person: nerd; food: curd~; odd: ab-SURD; done: heard; other: third herd
er f = thing: turf~; act: surf; person: serf
er jh = idea: urge dirge; act: e-MERGE merge; handle: sub-MERGE; other: verge
er k = idea: work~ quirk; person: clerk jerk; act: work lurk smirk shirk; bad: ber-SERK; name: kirk
er l = woman: girl; man: earl; thing: pearl; body: curl; act: twirl whirl curl; handle: hurl un-FURL
er l d = site: world
er m = beast: worm; trouble: germ; act: squirm; odd: firm; idea: term perm
er n = thing: urn fern; beast: tern; act: burn turn re-TURN learn yearn; handle: burn spurn earn churn; bad: stern; trouble: con-CERN; place: bern
er n t = done: burnt; other: weren't learnt
er p = act: burp chirp slurp; person: twerp
er s = person: nurse; thing: purse hearse; trouble: curse; idea: verse; bad: worse terse per-VERSE; act: curse re-HEARSE re-VERSE con-VERSE; handle: nurse im-MERSE
er s t = trouble: thirst~; act: burst*; did: burst; how: first; other: worst
er t = garb: shirt skirt; thing: dirt~; food: des-SERT; name: bert kurt; bad: hurt curt; good: a-LERT un-HURT; act: flirt; handle: squirt con-VERT
er th = place: perth earth; idea: birth mirth~ girth; thing: berth; other: worth
er v = idea: nerve curve; act: swerve; handle: serve de-SERVE pre-SERVE ob-SERVE
ih b = garb: bib; body: rib; thing: crib; act: fib; trouble: fib; bad: glib
ih ch = woman: witch; site: ditch; trouble: itch hitch glitch stitch; thing: switch; good: rich; act: twitch itch; handle: ditch be-WITCH stitch pitch; other: which
ih d = person: kid; beast: squid*; thing: lid; name: sid; act: skid; did: hid slid; place: ma-DRID; other: did rid bid for-BID a-MID
ih f = site: cliff; thing: skiff; trouble: whiff tiff; act: sniff; bad: stiff; other: if
ih f t = thing: gift lift; trouble: rift; act: drift shift; handle: lift; good: swift; bad: a-DRIFT
ih f th = other: fifth
ih g = beast: pig; garb: wig; food: fig; thing: twig; idea: jig gig; odd: big; act: dig* jig; other: swig
ih jh = thing: bridge fridge; beast: midge; site: ridge
ih k = thing: brick stick wick; beast: chick tick; idea: trick; name: nick rick dick mick; bad: sick thick; good: quick slick; handle: kick lick trick pick flick; act: tick click stick*
ih k s = number: six; handle: fix mix; trouble: fix
ih l = site: hill mill; thing: pill drill quill grill sill; trouble: bill chill spill; idea: skill thrill will; name: bill jill phil; bad: ill shrill; odd: still; handle: kill fill spill grill thrill; how: up-HILL down-HILL; place: bra-ZIL se-VILLE; other: till un-Til nil will
ih l d = handle: build* re-BUILD* gild; other: guild
ih l k = food: milk~; thing: silk~; handle: milk; other: ilk
ih l t = garb: kilt; thing: quilt stilt; trouble: guilt~; act: wilt tilt; handle: jilt; done: built spilt re-BUILT
ih m = body: limb; site: gym; idea: whim hymn; name: jim tim kim; bad: grim dim; odd: slim prim; act: swim*; handle: trim; other: him brim rim
ih m p = beast: chimp shrimp*; person: imp wimp; thing: blimp; act: limp; bad: limp
ih n = body: chin skin~ shin fin; thing: pin tin bin Vi-o-LIN; site: inn; food: gin~; person: twin; idea: grin; trouble: sin din; name: lynn finn; odd: thin; act: grin spin* win* be-GIN* sin; place: ber-LIN; how: with-IN; other: in been kin
ih n ch = beast: finch; act: flinch; handle: pinch; thing: winch; other: inch cinch
ih n d = thing: wind~; handle: re-SCIND
ih n jh = thing: hinge sy-RINGE fringe; act: cringe binge; handle: singe; trouble: twinge
ih n s = man: prince; food: quince mince~; act: wince; handle: rinse con-VINCE mince; other: since
ih n t = food: mint; thing: flint~ splint lint~; idea: hint; act: squint sprint; handle: print
ih ng = man: king; thing: ring string swing spring thing sling; body: wing; trouble: sting; act: sing* swing* ring* cling*; handle: fling* bring* sting*; cry: ping ding; place: bei-JING; other: Ev-ery-Thing An-y-Thing
ih ng k = thing: sink ink~; food: drink; beast: mink; site: rink; trouble: stink; odd: pink; act: blink wink think* shrink* sink* stink* drink*; other: brink link
ih ng k s = beast: sphinx lynx; trouble: jinx; woman: minx
ih ng k t = odd: dis-TINCT; bad: ex-TINCT
ih p = thing: ship whip zip; body: lip hip; food: chip pip; idea: trip tip quip; trouble: drip; act: skip slip trip drip flip; handle: rip sip nip grip whip un-ZIP; other: dip strip
ih r = body: ear rear; food: beer~; thing: spear gear~ tear Chan-de-LIER Sou-ve-NIR; beast: deer*; site: pier; person: En-gi-NEER cash-IER; idea: ca-REER year; trouble: fear; act: cheer sneer Dis-ap-PEAR ap-PEAR Re-ap-PEAR In-ter-FERE Vol-un-TEER; handle: fear steer smear hear*; good: dear sin-CERE clear; bad: se-VERE; odd: queer; how: here; place: kash-MIR tan-GIER; other: near mere we're
ih r d = body: beard; odd: weird
ih r s = bad: fierce; handle: pierce
ih s = idea: kiss bliss~; woman: miss; site: a-BYSS; name: chris; act: hiss kiss; handle: kiss miss dis-MISS; bad: a-MISS; other: this swiss
ih sh = beast: fish*; thing: dish; idea: wish; act: wish swish; handle: squish
ih s k = idea: risk; thing: whisk disk; good: brisk; handle: frisk
ih s p = trouble: lisp; odd: crisp; thing: wisp
ih s t = body: wrist fist; thing: list mist~; idea: twist; act: in-SIST ex-IST re-SIST per-SIST; handle: twist as-SIST; other: gist
ih t = site: pit; thing: kit grit~; garb: mitt; person: twit; idea: wit~; trouble: fit; act: knit sit* quit* spit*; handle: hit* split* ad-MIT out-WIT; did: quit split; good: fit; bad: un-FIT; other: it bit lit
ih th = idea: myth; name: smith; other: with
ih v = thing: sieve; act: live; handle: for-GIVE*; other: give
ih v z = other: lives
ih z = idea: quiz*; act: fizz whizz; name: liz; other: is his tis
iy = food: tea~ pea brie~; beast: bee flea Chim-pan-ZEE; thing: key tree ski set-TEE; site: sea; body: knee; trouble: fee; idea: de-GREE glee~ spree plea; person: Ref-e-REE; name: lee ma-RIE; number: three; good: free; act: flee* a-GREE Dis-a-GREE; handle: free see*; place: dun-DEE ca-PRI tra-LEE Ten-nes-SEE; cry: whee; other: he she we me be wee thee
iy ch = site: beach; food: peach; beast: leech; idea: speech; act: preach screech teach*; handle: bleach reach; other: each
iy d = thing: seed weed bead reed tweed~; beast: steed Cen-ti-Pede; idea: deed speed~ need lead; trouble: greed~ stam-PEDE; act: read* plead suc-CEED bleed* pro-CEED; handle: feed* need knead lead*; how: in-DEED; other: he'd she'd we'd heed breed
iy d z = place: leeds
iy f = person: thief* chief; food: beef~; thing: leaf*; site: reef; trouble: grief~; idea: re-LIEF~ be-LIEF; odd: brief
iy k = body: beak cheek; site: creek peak; food: leek; thing: an-TIQUE; person: freak; trouble: leak; idea: week tech-NIQUE; language: greek; act: speak* squeak shriek creak leak sneak peek reek; handle: tweak seek*; bad: weak bleak; odd: meek u-NIQUE; good: sleek chic; place: Mo-zam-BIQUE
iy l = beast: eel seal; food: meal veal~ peel~; thing: wheel steel~ reel; body: heel; idea: deal zeal~; trouble: or-DEAL; name: neil lu-CILLE; act: squeal kneel* steal* heal; handle: peel con-CEAL re-VEAL heal seal; odd: real; good: i-DEAL; other: feel ap-PEAL he'll she'll we'll
iy l d = site: field; thing: shield; act: yield; handle: wield
iy m = food: cream~; idea: dream scheme team theme; site: stream; thing: steam~ beam seam; act: scream dream gleam beam; odd: ex-TREME; good: su-PREME; other: seem es-TEEM
iy n = woman: queen; food: bean; thing: ma-CHINE screen Sub-ma-RINE Tram-po-LINE Tam-bou-RINE; beast: sar-DINE; person: dean teen; site: ra-VINE can-TEEN; idea: scene rou-TINE; name: jean ei-LEEN; number: Thir-TEEN Six-TEEN Nine-TEEN Sev-en-TEEN; odd: green lean; good: clean keen se-RENE; bad: mean ob-SCENE; act: preen lean; handle: clean; done: seen; place: Ab-er-DEEN; date: Hal-low-EEN; other: be-TWEEN
iy p = beast: sheep*; thing: jeep heap; person: creep; idea: sleep~; act: sleep* weep* leap creep* peep beep; handle: keep* sweep*; odd: deep steep a-SLEEP; bad: cheap; cry: beep
iy s = beast: geese+; woman: niece; person: po-LICE+; thing: grease~ fleece piece; idea: peace~ lease; act: cease in-CREASE; handle: re-LEASE grease fleece; bad: o-BESE; place: greece nice
iy sh = food: quiche; thing: leash; handle: un-LEASH
iy s t = person: priest; beast: beast; food: feast yeast~; how: east; act: feast; other: least
iy t = body: feet+; food: meat~ wheat~ beet treat; thing: seat sheet re-CEIPT; site: street; beast: Par-a-Keet; person: cheat; trouble: heat~ de-FEAT sleet~; idea: feat; name: pete; act: eat* cheat bleat tweet re-TREAT com-PETE; handle: eat* greet beat* de-FEAT de-LETE meet* heat re-PEAT; good: sweet neat com-PLETE dis-CREET; odd: pe-TITE; place: crete; other: e-LITE
iy th = body: teeth+; thing: wreath; site: heath; name: keith; how: be-NEATH Un-der-NEATH
iy dh = act: breathe seethe
iy v = garb: sleeve; name: steve eve; act: leave* grieve weave* heave; handle: de-CEIVE be-LIEVE re-TRIEVE re-CEIVE re-LIEVE; bad: na-IVE; other: we've a-CHIEVE
iy v z = person: thieves+; thing: leaves+
iy z = food: cheese~; thing: breeze tra-PEZE; trouble: sneeze dis-EASE; idea: ease~; name: lou-ISE; language: chi-NESE Jap-a-NESE Por-tu-GUESE; act: sneeze wheeze freeze*; handle: squeeze tease please seize; place: be-LIZE; cry: please; other: these he's she's; how: Ov-er-SEAS
ay = food: pie rye~; beast: fly But-ter-Fly; garb: tie; body: eye thigh; site: sky sty; man: guy; person: spy; trouble: lie; idea: re-PLY Lull-a-By; date: ju-LY; act: fly* cry die sigh lie spy re-PLY try ap-PLY re-LY; handle: fry buy* dry un-TIE de-FY de-NY tie dye; odd: dry high shy; bad: sly; good: spry; how: near-BY; place: shang-HAI du-BAI ver-SAILLES skye; cry: good-BYE bye; other: i my by why sup-PLY
ay b = trouble: bribe; handle: bribe de-SCRIBE; person: scribe; idea: tribe
ay d = woman: bride; person: guide; thing: slide tide; idea: pride~ ride; name: clyde; act: hide* slide* glide ride* col-LIDE; handle: di-VIDE guide chide; odd: wide; how: In-SIDE Out-SIDE a-SIDE; other: side be-SIDE de-CIDE i'd stride pro-VIDE Up-Side a-BIDE re-SIDE con-FIDE
ay d z = other: be-SIDES
ay f = woman: wife*; thing: knife*; idea: life*; trouble: strife~; place: fife
ay k = thing: bike spike; beast: pike; person: tyke; name: mike; act: hike strike*; handle: like dis-LIKE; odd: a-LIKE
ay l = idea: smile style~; beast: Croc-o-Dile; thing: pile tile file; site: isle aisle; trouble: trial; name: kyle; act: smile; handle: file; bad: vile; place: car-LISLE; other: mile while nile a-WHILE i'll
ay l d = person: child*; odd: wild mild
ay m = food: lime thyme~; thing: dime slime~ grime~; trouble: crime; idea: time~ rhyme; person: mime; act: climb chime rhyme mime; good: sub-LIME; other: i'm prime
ay n = food: wine~ brine~; thing: sign line vine pine twine~; beast: swine* Por-cu-Pine; site: mine shrine; body: spine; idea: de-SIGN; number: nine; act: dine whine shine* re-SIGN de-CLINE re-CLINE pine; handle: sign fine; good: fine di-VINE be-NIGN; how: on-LINE; other: mine
ay n d = body: mind; food: rind; good: kind; bad: un-KIND; odd: blind; handle: find* grind* bind* re-MIND; act: un-WIND* mind; how: be-HIND; other: wind
ay p = thing: pipe stripe; food: tripe~; odd: ripe; act: gripe type; handle: wipe swipe
ay r = trouble: fire; thing: wire tire spire; person: choir squire; idea: de-SIRE; garb: at-TIRE~; act: re-TIRE ex-PIRE per-SPIRE; handle: hire ad-MIRE in-SPIRE fire ac-QUIRE; bad: dire; other: en-TIRE re-QUIRE in-QUIRE
ay s = beast: mice+ lice+; food: rice~ spice~ slice; thing: ice~ dice+ de-VICE; idea: ad-VICE~ price; trouble: vice; good: nice pre-CISE; handle: slice en-TICE; act: suf-FICE; how: twice; place: Par-a-Dise
ay t = thing: kite light Dy-na-Mite~; person: knight; beast: mite; trouble: fright fight bite plight spite~; idea: night sight flight de-LIGHT height Ap-pe-Tite; name: dwight; act: fight* write* bite* ig-NITE re-CITE u-NITE; handle: bite* in-VITE ex-CITE de-LIGHT; good: bright po-LITE right; odd: white tight slight a-LIGHT up-TIGHT; how: to-NIGHT Ov-er-NIGHT; cry: good-NIGHT; other: might quite de-SPITE Out-RIGHT
ay v = site: hive; number: five; name: clive; good: a-LIVE; act: dive drive* thrive sur-VIVE ar-RIVE jive; handle: re-VIVE; other: i've strive live
ay v z = woman: wives+; thing: knives+; idea: lives+
ay z = thing: prize; idea: size sur-PRISE; garb: dis-GUISE; trouble: de-MISE; good: wise; bad: un-WISE; act: rise* cap-SIZE a-Pol-o-Gize Ex-er-Cise; handle: de-SPISE sur-PRISE dis-GUISE Hyp-no-Tize; other: Re-al-Ize Oth-er-Wise
ih t s = other: its it's
