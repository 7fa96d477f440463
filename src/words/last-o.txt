# Words that are stressed on their last syllable, with the vowels of "go", "boy", "now", "cup", "book" and "too".
ow = beast: crow doe Buf-fa-Lo; body: toe; thing: snow~ bow hoe Ra-di-O; food: dough~; person: foe beau pro; site: cha-TEAU; idea: show; trouble: woe; name: joe flo; act: glow grow* go* row sew crow; handle: throw* tow mow owe; bad: slow low; how: be-LOW; place: bor-DEAUX Mex-i-Co Id-a-Ho To-ky-O; cry: no oh hel-LO whoa; other: so know though al-THOUGH a-GO blow flow
ow b = garb: robe; thing: globe; act: dis-ROBE; handle: probe
ow ch = person: coach; beast: roach; thing: brooch; handle: poach ap-PROACH
ow d = beast: toad; site: road a-BODE; thing: load com-MODE node; idea: code ode mode; act: ex-PLODE; handle: un-LOAD; did: rode strode
ow f = food: loaf*; person: oaf
ow k = idea: joke; garb: cloak; thing: smoke~ oak; food: yolk; man: bloke; person: folk+; act: choke croak joke smoke; handle: poke soak stroke pro-VOKE; did: spoke woke a-WOKE; bad: broke
ow l = site: hole; beast: mole foal sole vole; thing: bowl pole coal~; food: roll Cas-se-Role; person: troll; idea: soul goal role con-TROL~ pa-ROLE~; name: ni-COLE; act: stroll roll bowl en-ROLL; handle: con-SOLE con-TROL; odd: whole droll; other: stole toll
ow l d = thing: gold~; trouble: cold mold~; odd: old; good: bold; bad: cold; handle: scold fold hold*; act: un-FOLD; done: sold told; cry: be-HOLD
ow l t = beast: colt; thing: bolt; person: dolt; trouble: jolt; act: bolt re-VOLT molt
ow m = site: home; thing: comb foam~ dome tome; person: gnome; act: roam foam; handle: comb; place: rome nome; name: je-ROME
ow n = thing: stone phone throne cone trom-BONE co-LOGNE~ Sax-o-Phone; body: bone; food: scone; woman: crone; trouble: loan; idea: tone; name: joan; act: moan groan drone; handle: phone own dis-OWN clone post-PONE; done: thrown blown shown; odd: un-KNOWN; how: a-LONE; other: known grown flown zone shone a-TONE
ow n t = other: don't won't
ow p = thing: rope soap~ Tel-e-Scope En-ve-Lope; man: pope; beast: An-te-Lope; site: slope; idea: hope; person: dope; act: hope mope cope e-LOPE; cry: nope; other: scope
ow s = odd: close; bad: gross mo-ROSE; idea: dose
ow s t = person: ghost host; food: toast~ roast; thing: post; site: coast; act: boast; handle: roast toast post; other: most Al-MOST
ow t = beast: goat stoat; thing: boat note; garb: coat; site: moat; body: throat; food: oat; idea: vote quote; act: float gloat vote; handle: pro-MOTE quote; odd: a-FLOAT re-MOTE; other: wrote
ow th = idea: oath growth~; other: both
ow v = thing: stove; site: cove grove; did: drove dove; act: rove; food: clove; odd: mauve; place: hove
ow z = body: nose; thing: rose hose; garb: clothes+; idea: prose~; act: doze pose pro-POSE De-com-POSE; handle: close ex-POSE op-POSE; did: froze rose; other: those chose sup-POSE goes
oy = man: boy; thing: toy; idea: joy~ ploy; name: roy; odd: coy; handle: an-NOY de-STROY en-JOY em-PLOY; place: troy ha-NOI Il-li-NOIS; cry: a-HOY
oy d = handle: a-VOID; site: void; name: lloyd floyd; thing: As-ter-Oid
oy l = thing: oil~ soil~ foil~ coil; trouble: boil; act: toil re-COIL; handle: boil spoil foil
oy n = thing: coin; handle: join pur-LOIN; body: groin
oy n t = idea: point; body: joint; act: point; handle: Dis-ap-POINT a-NOINT
oy s = body: voice; idea: choice; act: re-JOICE; name: joyce
oy z = trouble: noise; idea: poise~
aw = beast: cow sow; thing: plow bough; body: brow; idea: vow; act: bow me-OW; handle: al-LOW; how: now Some-HOW; cry: wow ow me-OW; other: how row
aw ch = thing: couch pouch; person: grouch; act: crouch slouch; cry: ouch
aw d = thing: cloud; person: crowd; garb: shroud; bad: loud; good: proud; how: a-LOUD
aw l = beast: owl fowl; thing: towel trowel; act: howl growl scowl prowl yowl; bad: foul
aw n = site: town; person: clown; garb: gown crown; idea: frown noun re-NOWN~; odd: brown; act: frown drown; handle: crown; how: down
aw n d = beast: hound; site: ground; thing: pound mound; idea: sound; odd: round; good: pro-FOUND; handle: as-TOUND sur-ROUND im-POUND; done: found bound; how: a-ROUND Un-der-GROUND a-GROUND; other: wound a-BOUND re-SOUND
aw n s = act: bounce pounce flounce; handle: de-NOUNCE an-NOUNCE pro-NOUNCE; other: ounce
aw n t = man: count; act: count dis-MOUNT; handle: mount; idea: a-MOUNT ac-COUNT
aw r = thing: flower; site: tower shower; food: flour~; idea: hour power; bad: sour; handle: de-VOUR scour; act: cower glower; other: our
aw s = site: house; beast: mouse* louse* grouse*; garb: blouse; person: spouse; handle: douse
aw t = beast: trout*; body: snout; food: sprout; thing: spout; person: scout lout; trouble: doubt gout~ drought; act: shout pout sprout; handle: clout doubt; odd: stout; good: de-VOUT; how: out; other: a-Bout with-Out through-OUT route
aw th = body: mouth; how: south
aw z = act: browse ca-ROUSE drowse; handle: rouse
ah b = site: pub tub; thing: club shrub; beast: cub; food: grub~; handle: scrub rub snub
ah ch = thing: crutch; site: hutch; handle: touch clutch; language: dutch; other: much such
ah d = thing: mud~ bud; body: blood~; trouble: flood thud; food: spud; person: dud; handle: flood; cry: thud
ah f = thing: stuff~ fluff~ snuff~; garb: cuff muff ruff; trouble: huff; bad: rough gruff; odd: tough; act: puff bluff; handle: stuff re-BUFF; other: e-NOUGH
ah g = thing: rug mug jug plug; beast: bug slug pug; person: thug; idea: hug; good: snug; bad: smug; act: shrug; handle: hug tug un-PLUG; name: doug; other: dug drug
ah jh = person: judge; food: fudge~; thing: sludge~; trouble: grudge smudge; act: budge trudge; handle: nudge judge
ah k = beast: duck buck; thing: truck muck~ puck; idea: luck~; name: chuck; bad: stuck; act: cluck duck; handle: pluck chuck suck; done: struck; how: a-MOK; cry: yuck; other: tuck; odd: un-STUCK
ah l = beast: gull; body: skull; bad: dull; place: hull; handle: lull
ah l k = act: sulk skulk; idea: bulk~
ah l p = act: gulp; thing: pulp~
ah m = body: thumb bum; thing: drum gum~; food: plum crumb rum~; person: chum; woman: mum; idea: sum; bad: glum numb dumb; act: hum drum suc-CUMB come*; handle: strum; cry: yum; other: some from be-COME
ah m p = thing: pump stump; site: dump; trouble: bump lump; body: rump hump; person: grump chump; odd: plump; act: jump slump; handle: thump dump bump
ah n = woman: nun; man: son; food: bun; thing: sun gun ton; idea: fun~ pun; number: one; act: run*; handle: stun shun; done: done un-DONE spun out-DONE; did: won; other: none ton be-GUN Ev-ery-One An-y-One
ah n ch = food: lunch brunch; idea: hunch; handle: munch crunch punch; cry: crunch; other: bunch
ah n jh = thing: sponge; act: plunge lunge
ah n s = person: dunce; other: once
ah n t = act: grunt hunt; idea: stunt; bad: blunt; handle: con-FRONT hunt; thing: punt; other: front
ah ng = body: tongue lung; thing: dung~ rung; odd: young; done: stung flung hung sung; did: clung swung; other: a-Mong sprung
ah ng k = man: monk; beast: skunk; thing: trunk junk~ bunk; bad: drunk; done: sunk shrunk; handle: dunk; cry: clunk; other: chunk stunk
ah p = thing: cup; beast: pup; act: sup; how: up
ah p t = act: e-RUPT In-ter-RUPT; bad: cor-RUPT a-BRUPT
ah s = thing: bus; trouble: fuss; name: gus; act: fuss cuss; handle: dis-CUSS; beast: Oc-to-Pus Plat-y-Pus; other: us thus plus
ah sh = thing: brush slush~; food: mush~; beast: thrush; act: blush rush gush; handle: crush flush brush; cry: hush; good: plush
ah s k = body: tusk; other: dusk
ah s t = thing: dust~ rust~; food: crust; idea: trust~; trouble: dis-GUST~; act: rust com-BUST; handle: trust dust ad-JUST; bad: bust un-JUST; good: ro-BUST; other: just must gust thrust
ah t = site: hut; food: nut Co-co-Nut; beast: mutt; body: gut butt; trouble: rut; act: strut; handle: cut* shut*; done: cut shut; other: but
ah v = idea: love~; beast: dove; garb: glove; handle: love shove; how: a-BOVE; other: of
ah z = act: buzz; thing: fuzz~; other: does twas
uh d = thing: wood~; garb: hood; good: good; site: Neigh-bor-Hood; done: Mis-un-der-STOOD; other: could should would stood Un-der-STOOD
uh k = thing: book hook; person: cook crook; site: brook nook; beast: rook; idea: look; act: look cook; handle: cook; did: shook; other: took mis-TOOK
uh l = beast: bull; thing: wool~; odd: full; handle: pull; place: Is-tan-Bul
uh l f = beast: wolf*
uh r = idea: cure tour; site: moor; thing: ma-NURE~; good: pure sure se-CURE ma-TURE de-MURE; odd: ob-SCURE; bad: poor un-SURE; handle: cure lure en-DURE; other: you're
uh sh = thing: bush; handle: push; cry: whoosh
uh t = body: foot*; thing: soot~; bad: ka-PUT; other: put
uw = garb: shoe; food: stew brew; thing: glue~ ca-NOE screw bam-BOO~ sham-POO~ ka-ZOO tat-TOO pew dew~; site: zoo loo queue; beast: gnu ewe shrew Kan-ga-ROO Cock-a-TOO; person: crew; trouble: flu~; idea: clue view; name: sue lou hugh; number: two; act: moo coo; handle: chew sue glue woo pur-SUE sham-POO; did: flew grew with-DREW; odd: blue new a-SKEW; good: true; how: too a-NEW; place: pe-RU crewe kew Kath-man-DU Tim-buk-TU Kal-a-ma-ZOO; cry: boo moo a-DIEU a-CHOO; other: to do you who through knew threw blew drew few due
uw b = thing: tube cube
uw d = food: food~; idea: mood; trouble: feud; bad: rude crude; odd: nude; good: shrewd; man: dude; act: brood in-TRUDE; other: you'd who'd con-CLUDE
uw f = thing: roof; body: hoof*; idea: proof~; odd: a-LOOF; cry: woof poof
uw jh = odd: huge; person: stooge; place: bruges
uw k = man: duke; name: luke; idea: fluke; handle: spook re-BUKE
uw l = person: fool ghoul; beast: mule; site: school pool; thing: stool tool jewel fuel~ spool; food: gruel~; idea: rule; trouble: duel; act: drool rule; handle: fool; good: cool; bad: cruel; place: Liv-er-Pool; other: you'll
uw m = site: room tomb; thing: broom loom per-FUME~ plume; man: groom; trouble: doom~ gloom~; act: bloom zoom fume; handle: con-SUME groom en-TOMB; cry: boom ka-BOOM; place: khar-TOUM; other: whom as-SUME pre-SUME
uw n = thing: spoon moon bal-LOON bas-SOON har-POON; beast: ba-BOON rac-COON; food: prune Mac-a-ROON; site: la-GOON sa-LOON dune; person: buf-FOON ty-COON; idea: tune; trouble: ty-PHOON; date: june; act: swoon croon; odd: ma-ROON im-MUNE; how: soon; place: ran-GOON Cam-er-OON Sas-ka-TOON; other: noon Af-ter-NOON
uw p = food: soup~; thing: hoop scoop loop; site: coop; idea: group; act: droop stoop swoop snoop whoop; handle: scoop dupe
uw s = beast: goose* moose*; food: juice~ mousse~; thing: noose; idea: truce ex-CUSE; name: bruce; odd: loose; bad: ob-TUSE; handle: pro-DUCE re-DUCE; person: re-CLUSE; other: use
uw t = garb: boot suit; food: fruit~; thing: flute lute root loot~ Par-a-Chute; beast: newt; person: brute; trouble: dis-PUTE; act: hoot toot sa-LUTE com-MUTE; handle: shoot* re-CRUIT; good: cute as-TUTE; odd: mute; place: bei-RUT; other: route pur-SUIT
uw th = body: tooth*; idea: truth youth~; person: sleuth; site: booth; name: ruth; bad: un-COUTH; place: du-LUTH
uw dh = odd: smooth; handle: soothe
uw n d = trouble: wound
uw v = act: move im-PROVE ap-PROVE; handle: re-MOVE; thing: groove; other: prove you've
uw z = idea: news~ cruise ruse; food: booze~; trouble: bruise; thing: fuse; act: snooze ooze re-FUSE; handle: lose* a-MUSE con-FUSE ac-CUSE use choose*; place: tou-LOUSE; other: whose who's
eh t s = other: let's
ah = other: a the; cry: duh huh
ah l t = handle: in-SULT con-SULT; idea: re-SULT cult
ah n th = other: month
