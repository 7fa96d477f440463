# Words that are stressed on their last syllable, with the vowels of "cat", "car", "day" and "saw".
ae b = beast: crab; thing: cab slab; site: lab; handle: grab jab nab stab; act: blab; bad: drab; other: tab dab
ae ch = thing: latch patch hatch match; handle: catch* scratch snatch patch at-TACH de-TACH dis-PATCH; act: hatch; other: batch thatch
ae d = man: lad dad cad; thing: pad; idea: fad; good: glad; bad: bad mad sad; odd: plaid; place: chad Trin-i-DAD bagh-DAD; other: had add clad
ae f = beast: calf* gi-RAFFE; thing: graph staff ca-RAFE Pho-to-Graph; act: laugh; trouble: gaffe; other: half be-HALF
ae f t = thing: raft; site: shaft; bad: daft; idea: craft draft; other: aft
ae g = thing: bag flag rag tag; beast: stag nag; woman: hag; act: brag sag wag; handle: drag gag; trouble: snag
ae jh = thing: badge; name: madge; handle: cadge
ae k = thing: sack pack stack rack tack plaque; food: snack; beast: yak; body: back; site: shack; name: jack mac; trouble: crack at-TACK; idea: knack; act: quack crack; handle: whack smack pack sack un-PACK at-TACK; odd: black slack; how: back; place: i-RAQ; other: lack track
ae k s = thing: axe wax~ sax; trouble: tax; act: re-LAX; name: max; place: Hal-i-Fax; bad: lax
ae k t = idea: fact pact act tact~; good: in-TACT ex-ACT; act: re-ACT act; handle: ex-TRACT dis-TRACT at-TRACT sub-TRACT
ae l = person: pal; woman: gal; site: ca-NAL cor-RAL; name: sal hal al; other: shall
ae m = food: ham jam~ yam; beast: lamb ram clam; thing: pram tram dam; name: sam pam; idea: ex-AM; trouble: scam sham; act: scram; handle: slam cram; did: swam; place: si-AM Am-ster-Dam; cry: wham damn; other: am ma'am
ae m p = thing: lamp stamp ramp clamp; site: camp; person: tramp champ scamp; trouble: cramp; bad: damp; act: camp stamp
ae n = man: man*; woman: gran; thing: can pan fan van Car-a-Van; food: flan bran~ Mar-zi-Pan~; idea: plan tan; name: dan stan ann anne jan nan fran; place: ja-PAN mi-LAN su-DAN i-RAN cannes; handle: ban scan; did: ran; other: than an be-GAN clan span
ae n ch = site: ranch; thing: branch; trouble: Av-a-Lanche; name: blanche
ae n d = body: hand gland; thing: sand~ band stand; site: land; good: grand; bad: bland; act: stand* ex-PAND land; handle: Un-der-STAND* com-MAND de-MAND; other: and brand strand
ae n s = act: dance prance ad-VANCE; idea: chance glance dance ro-MANCE; trouble: trance; thing: lance; place: france pen-ZANCE; other: per-CHANCE
ae n t = woman: aunt; beast: ant; thing: plant; act: chant pant rant; handle: plant en-CHANT; idea: grant; other: can't shan't scant slant
ae n t s = garb: pants+
ae ng = trouble: bang pang; body: fang; food: me-RINGUE; thing: Boom-er-Ang; act: clang twang; handle: hang*; did: sang rang sprang; idea: gang slang~; cry: bang
ae ng k = site: bank tank; thing: plank crank; idea: prank; name: frank hank; handle: thank spank yank; did: sank shrank stank drank; odd: blank; bad: rank dank; act: clank
ae p = garb: cap; thing: map trap strap tap scrap app; man: chap; body: lap; idea: nap; act: nap snap clap flap yap; handle: wrap slap tap trap un-WRAP; other: gap sap
ae p s = act: col-LAPSE; how: per-HAPS; trouble: lapse
ae s = thing: glass grass~ brass~ gas~; woman: lass; beast: ass bass*; site: class cre-VASSE; handle: pass sur-PASS; cry: a-LAS; bad: crass; place: ma-DRAS; other: mass
ae sh = thing: cash~ trash~ ash~; garb: sash; food: hash~ mash~; trouble: rash crash gash; body: mus-TACHE mous-TACHE; act: dash crash splash flash; handle: smash bash mash stash; bad: brash
ae s k = thing: flask cask; garb: mask; idea: task; act: ask bask
ae s p = beast: asp; act: gasp; handle: grasp clasp
ae s t = thing: mast; trouble: blast; odd: vast; bad: a-GHAST; how: fast; place: bel-FAST; other: last past cast
ae t = garb: hat cra-VAT; thing: mat bat vat; beast: cat rat bat gnat; person: brat Ac-ro-Bat Dip-lo-Mat; site: flat; name: pat matt; odd: fat flat; act: chat; handle: pat; did: sat spat; cry: splat drat scat; other: that at
ae th = site: bath; thing: path; trouble: wrath~; idea: math~
ae v = other: have
ae z = idea: jazz~ piz-ZAZZ~; other: has as
aa = woman: ma ma-MA; man: pa pa-PA; site: spa; garb: bra; cry: ha ah a-HA hur-RAH baa; place: Pan-a-Ma Om-a-Ha
aa b = idea: job; name: bob rob; person: snob slob; thing: knob blob cob; act: sob throb; handle: rob; other: mob
aa ch = thing: watch; food: scotch~; handle: watch botch; other: notch blotch
aa d = beast: cod*; thing: rod pod; person: god; odd: odd; act: nod plod; handle: prod; name: todd; other: trod squad
aa f = trouble: cough; act: cough scoff; thing: trough; other: off
aa f t = site: loft; odd: soft; how: a-LOFT; other: oft
aa g = beast: dog frog hog; thing: log cog blog; site: bog; garb: clog; food: grog~; trouble: fog smog~; act: jog; handle: flog; odd: a-GOG; place: prague
aa jh = site: lodge; handle: dodge dis-LODGE
aa k = thing: clock rock lock block; garb: sock frock smock; site: dock; trouble: shock; act: knock rock; handle: mock lock un-LOCK shock; place: bang-KOK; person: doc; other: flock stock o'-CLOCK
aa k s = thing: box; beast: fox ox*; trouble: pox; act: box; idea: Par-a-Dox
aa l = thing: doll Par-a-Sol; food: Al-co-Hol~; act: loll
aa l v = handle: solve re-SOLVE; act: dis-SOLVE re-VOLVE e-VOLVE
aa m = thing: bomb; woman: mom; name: tom; body: palm; good: calm; idea: psalm a-PLOMB~; place: guam
aa m p = site: swamp; act: romp stomp; idea: pomp~
aa n = beast: swan; name: john don ron; place: bonn cey-LON; odd: gone; site: sa-LON; other: on u-Pon con
aa n d = site: pond; thing: wand; odd: blond blonde; act: re-SPOND ab-SCOND; other: fond bond be-YOND
aa n t = thing: font; place: ver-MONT; other: want
aa ng = idea: song; thing: gong prong; good: strong; odd: long; bad: wrong; how: a-LONG; act: be-LONG; other: throng
aa p = site: shop; thing: mop top; food: chop Lol-li-Pop; person: cop; trouble: flop; act: hop stop pop flop shop; handle: drop chop swap mop; cry: plop; other: crop a-TOP
aa r = thing: car jar star tar~ gui-TAR ci-GAR; site: bar ba-ZAAR; man: tsar; food: Cav-i-Ar~; trouble: scar; odd: bi-ZARRE a-JAR; place: Zan-zi-Bar; other: far are a-FAR
aa r ch = date: march; act: march; thing: arch starch~
aa r d = thing: card; site: yard; person: guard bard; food: lard~; odd: hard; handle: dis-CARD guard; other: re-GARD
aa r f = garb: scarf*; act: barf
aa r jh = thing: barge; odd: large; act: charge; handle: en-LARGE; name: marge
aa r k = site: park ark; beast: shark lark; thing: spark; idea: re-MARK; name: mark clark; act: bark em-BARK; odd: dark stark; handle: park mark
aa r l = act: snarl; name: carl
aa r m = site: farm; body: arm; idea: charm; trouble: harm~ a-LARM; handle: charm dis-ARM harm
aa r n = site: barn; thing: yarn~; handle: darn
aa r n t = other: aren't
aa r p = thing: harp tarp; beast: carp*; odd: sharp
aa r s = idea: farce; odd: sparse
aa r sh = site: marsh; bad: harsh
aa r t = thing: cart dart chart; food: tart; body: heart; idea: art~ start part; good: smart; act: de-PART start fart; how: a-PART; name: bart; handle: out-SMART
aa r v = act: starve; handle: carve
aa r z = place: mars
aa s = person: boss; thing: moss~ floss~; trouble: loss; bad: cross; handle: toss; beast: Al-ba-Tross; name: ross; other: a-CROSS
aa s p = beast: wasp
aa s t = trouble: frost cost; bad: lost; handle: ac-COST
aa sh = handle: wash squash; act: wash slosh; good: posh; cry: gosh
aa t = thing: pot cot knot yacht dot; person: tot scot; idea: plot; trouble: spot blot; odd: hot; act: rot trot squat; handle: swat spot; done: shot; name: scott; other: not got lot what for-GOT
aa th = beast: moth sloth; food: broth~; thing: cloth froth~
aa z = place: oz; other: was be-Cause
ao = body: jaw paw claw; thing: straw~ saw; idea: law; trouble: flaw; beast: ma-CAW; bad: raw; act: thaw guf-FAW draw* with-DRAW*; handle: gnaw; place: Ar-kan-Sas; other: saw awe
ao d = name: maud claude; trouble: fraud; odd: broad; how: a-BROAD; act: ap-PLAUD
ao k = beast: hawk; thing: chalk~ stalk; act: walk talk squawk gawk; idea: walk
ao l = thing: ball wall; site: hall stall mall; garb: shawl; trouble: fall brawl squall; name: paul saul; odd: small tall; act: crawl bawl call fall* sprawl; handle: haul maul in-STALL ap-PALL re-CALL; place: ne-PAL ben-GAL gaul Mon-tre-AL; other: all Ov-er-ALL
ao l d = odd: bald; handle: scald
ao l s = bad: false
ao l t = food: salt~ malt~; site: vault; trouble: fault as-SAULT; act: halt
ao l t s = act: waltz
ao n = thing: lawn; beast: fawn prawn; act: yawn; name: sean dawn; done: drawn with-DRAWN; handle: pawn; other: dawn
ao n t = handle: haunt taunt flaunt; bad: gaunt; idea: jaunt
ao r = thing: door floor oar drawer; site: store shore; beast: boar Di-no-Saur; person: bore Mat-a-Dor; trouble: war chore; number: four; act: snore roar soar ex-PLORE; handle: a-DORE ig-NORE re-STORE pour; bad: sore poor; how: a-SHORE; place: Sin-ga-PORE Bal-ti-More la-HORE Ec-ua-Dor; cry: en-CORE; other: more for or nor your wore swore tore be-FORE core score ga-LORE An-y-MORE
ao r ch = thing: torch; site: porch; handle: scorch
ao r d = thing: sword board cord gourd Card-Board~; man: lord; idea: re-WARD a-WARD chord; site: ward; handle: hoard af-FORD; how: a-BOARD; other: to-WARD
ao r jh = name: george; site: gorge; handle: forge
ao r k = thing: fork cork; beast: stork; food: pork~; place: york cork; handle: un-CORK
ao r m = trouble: storm swarm; good: warm; thing: form; garb: Un-i-Form; site: dorm; act: per-FORM re-FORM; handle: trans-FORM in-FORM
ao r n = thing: horn thorn; food: corn~; beast: Un-i-Corn; bad: for-LORN; done: torn worn shorn born re-BORN; act: mourn; handle: warn scorn a-DORN; other: morn sworn
ao r s = beast: horse; trouble: di-VORCE re-MORSE~; bad: hoarse coarse; language: norse morse; handle: di-VORCE force; other: course source
ao r t = site: court fort port re-SORT; idea: sport re-PORT; trouble: wart; odd: short; act: snort ca-VORT; handle: de-PORT ex-PORT sup-PORT thwart; other: sort quart
ao r th = how: north; other: forth fourth
ao s = food: sauce~
ao t = idea: thought; done: caught bought taught sought; did: fought; bad: dis-TRAUGHT; odd: taut; person: As-tro-Naut; other: ought brought naught
ao z = act: pause; idea: cause ap-PLAUSE~ clause; thing: gauze~
ey = thing: tray sleigh hay~ clay~ bou-QUET; garb: be-RET tou-PEE; food: souf-FLE; site: bay ca-FE; beast: jay; idea: play bal-LET; trouble: de-LAY dis-MAY~; name: ray kay fay; date: may; act: play pray sway stay bray neigh o-BEY de-CAY pay*; handle: spray weigh be-TRAY dis-PLAY slay*; odd: gray grey; good: o-KAY; how: a-WAY to-DAY a-STRAY; place: bom-BAY ca-LAIS Man-da-LAY; cry: hoo-RAY hey; other: day way say they lay prey stray gay Yes-ter-Day Hol-i-Day An-y-Way
ey b = person: babe; name: abe
ey d = woman: maid; thing: spade blade gre-NADE; food: Lem-on-ADE~ Mar-ma-Lade~; site: shade glade ar-CADE; idea: pa-RADE trade Ser-e-NADE; trouble: raid; bad: a-FRAID; act: fade wade; handle: trade per-SUADE in-VADE; done: paid made mis-LAID re-PAID; other: laid aid grade they'd made a-FRAID
ey f = good: safe; person: waif; act: chafe
ey g = trouble: plague; odd: vague
ey jh = site: cage; thing: stage page; person: sage; trouble: rage; idea: wage age; odd: beige; act: age rage; handle: en-GAGE en-RAGE up-STAGE
ey k = food: cake steak; beast: snake drake; site: lake; thing: rake stake brake; trouble: ache mis-TAKE quake; name: jake blake; act: ache quake shake* wake*; handle: bake break* take* shake* for-SAKE*; odd: fake a-WAKE o-PAQUE; other: make sake flake
ey l = beast: whale snail quail; thing: pail nail sail rail mail~ scale; body: tail; garb: veil; food: ale~ kale~; site: jail; idea: tale sale; trouble: gale hail~; name: gail dale; act: wail sail fail ex-HALE pre-VAIL; handle: mail nail in-HALE; bad: pale stale frail; place: yale; other: male trail bail a-VAIL they'll
ey l z = place: wales
ey m = idea: game name fame~ claim aim; trouble: shame~ blame~ flame; woman: dame; thing: frame; good: tame; bad: lame; handle: blame tame frame claim re-NAME; other: came same be-CAME ex-CLAIM
ey m z = name: james
ey n = thing: train plane chain cane pane; site: drain lane; beast: crane; body: brain mane vein; food: grain~ cham-PAGNE~; trouble: pain rain stain sprain strain; name: jane wayne e-LAINE; act: com-PLAIN ex-PLAIN re-MAIN rain reign re-TRAIN; handle: train drain En-ter-TAIN; bad: vain in-SANE in-ANE; odd: plain; good: sane hu-MANE; done: slain; place: spain maine u-KRAINE; other: main gain dis-DAIN
ey n jh = odd: strange; act: change; handle: ex-CHANGE ar-RANGE Re-ar-RANGE; other: range
ey n t = thing: paint~; person: saint; trouble: com-PLAINT; act: faint paint; handle: paint; good: quaint; other: ain't re-STRAINT
ey p = beast: ape; food: grape crepe; garb: cape; thing: tape~ drape; idea: shape; trouble: scrape es-CAPE; act: es-CAPE gape; handle: tape scrape
ey s = body: face; thing: case vase lace~ mace; site: place; idea: race space~ pace; trouble: dis-GRACE~; name: grace; handle: chase re-PLACE em-BRACE e-RASE mis-PLACE; act: race pace; other: trace base grace ace
ey s t = body: waist; thing: paste~; idea: taste haste~; handle: taste waste baste; good: chaste
ey t = thing: plate gate crate skate weight slate bait~; food: date; person: mate; idea: fate de-BATE; site: state es-TATE; name: kate; number: eight; good: great se-DATE; bad: late i-RATE; odd: straight; act: wait skate mi-GRATE Hi-ber-Nate Cel-e-Brate; handle: hate grate in-FLATE do-NATE Dec-o-Rate; place: ku-WAIT; other: ate rate
ey th = idea: faith~; person: wraith
ey dh = act: bathe; thing: lathe
ey v = site: cave grave; thing: wave; man: knave; name: dave; good: brave; act: wave shave rave be-HAVE Mis-be-HAVE; handle: save shave crave; other: gave for-GAVE they've
ey z = site: maze; trouble: blaze daze haze; idea: craze phrase praise~ phase; food: May-on-NAISE~; act: graze gaze laze; handle: praise raise a-MAZE glaze
ae t s = other: that's
aa t s = other: what's
