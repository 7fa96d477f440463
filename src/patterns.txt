# The shapes of an ending. Each line has a style, perhaps a condition, and the pattern. The condition
# is a trouble that must be hanging, or "last" for a last resort.
#
#   (one|other|)    any of these, whichever fits the beat
#   with a bow=ow   a last word that has two sounds, and the one that's meant, as words/ writes it
#   {who}           a thread of the poem with one of these roles: "the man". {a who} is "a man"
#   {he} {him} {his}  the hero
#   {victim}        whoever or whatever the condition's trouble befell
#   [was|were]      agrees with the first thread in the line
#   <a/several beast>  a rhyming word in any of these forms, and with any of these roles
#
# A pattern needn't scan or rhyme in every way that it can be filled, as only those that do are kept.
# But each way has to be a sentence, so a word that it needs, such as "had" or "not", can't be optional.

happy: (And|So|) {who} (soon|then|) (retired|moved away) to <the site>
happy: (And|But|) {who} (soon|then|) (found fame|found joy|struck gold) (out|) in <bare place>
happy: (So|But) {he} (traded|swapped|exchanged) {object} for <a/several thing beast garb>
happy: (So|But) {he} (sold|pawned) {object} (and bought|to buy) <a/several thing beast garb food>
happy: (And|Then|) {any} (got|found) (a good job|a job|top billing|steady work) as <a folk>
happy: (But|And|) {any} (turned out|came out|ended up) (rather|perfectly|very|quite) <bare good>
happy: (And|Now|) {who} [has|have] (a brand-new|a lovely new|a splendid new|a very fine) <one thing garb beast>
happy: (And|So|) {who} (then just|just) (happily|merrily|cheerfully) <past act did>
happy: (And|But) {trouble} [was|were] (put right|cleared up|sorted out) by <a folk beast>
happy: (And|) {who} [has|have] (now|) taken up <ing act>
happy: (And|But|) {any} (then|soon|) won (a prize|first prize|a medal|gold) for <ing act>
happy: (And|But|) {any} (then|soon|) won (a prize|first prize|a medal) in <bare place date>
happy: (So|Then) {he} treated {who} to <a/several food>
happy: (So|Then) {he} took {who} out for <a/several food>
happy: (Now|And|) {who} and {any} (share|own|have bought|live in) <a site>
happy: (But|And) {he} (felt|came out) (a lot|much|far) better for <several food>
happy: (But|And) {any} (still|) made {him} (feel|feel quite|look|look quite) <bare good>
happy: (And|But|) {any} [was|were] (soon|) (rescued|found safe|brought home|pardoned) and <past handle done>
happy: (So|And) {he} (threw|held) (a big|a) party for <bare number>
happy: (So|Then) {he} (picked up|took hold of|grabbed|ran after) {any} (just|) to <it handle>
happy: (And|) {any} [is|are] (now|) (blissfully|happily) <ing act>
happy: (And|) {who} (then|) went (dancing|skipping) (off|) <bare how>

grim: (And|So|) {who} (then|) [was|were] (eaten|devoured|finished off|carried off) by <a/several beast>
grim: (And|So|) {any} (then|) [was|were] (flattened|squashed flat|done in|knocked out) by <a thing food>
grim: (And|) {who} [is|are] (now|) (buried|entombed|laid to rest) in <bare place>
grim: (And|So|) {who} (then|soon|) (died|perished|expired) (of too much|from excess of|while out) <ing act>
grim: (And|So|) {who} (then|soon|) (choked to death|choked) on <a/several food thing garb>
grim: (And|So|) {any} (ended up|wound up|turned out) (rather|horribly|dreadfully|quite) <bare bad>
grim: (And|Now) (all|all that) they (found|ever found|could find) was <his body garb>
grim: (Now|And) (there's nothing|nothing is) left but <his body garb>
grim: (Now|So) {his} (ghost|spirit) is haunting <the site>
grim: (And|Then) they buried {who} (in|with) <a/several thing garb food>
grim: (And|So|) {any} (then|) got (the blame|all the blame) for <the trouble>
grim: (Now|And) the ghost of {any} (haunts|roams) <the site>
grim: (Now|And) the ghost of {any} (haunts|roams) <bare place>
grim: (And|But|) {trouble} (then|) (pursued|followed) {him} to <bare place>
grim: (And|Then|) {any} (went and|) (took|bit) (a chunk|a large chunk|half) (of|out of|off) <his body>
grim: (And|Then|) {any} [was|were] (taken|carted|hauled) (off|away|out) and <past handle done>
grim: (And|So) {who} (got|then got) (ten years|life|six months) for <ing act>

absurd: (And|) {any} (then|soon|) (turned into|became|changed into) <a/several beast thing food>
absurd: (And|) {thing garb food body} (then|soon|) (ran away|rode away|flew off|made off) (with|on) <a beast thing>
absurd: (And|) {thing garb food body beast} [is|are] (the mayor|the king|the queen|the new mayor|the Bishop|now mayor|now king|now queen|now Bishop) of <bare place>
absurd: (And|Then|) {thing garb food body beast} (gave lessons|gave lectures|wrote a book) on <ing act>
absurd: (And|) {any} (will|can) (only|now only) (speak|sing in|swear in) <bare language>
absurd: (And|But|) {thing garb food body beast} (merely|simply|just turned and|just sat there and) said "<bare cry>
absurd: (So|Then) {he} (stuffed|filled) {thing garb site body} (up|) with <several food beast thing>
absurd: (So|Then) {he} dressed {any} (up|) as <a folk beast food>
absurd: (So|Then) {he} (posted|mailed|shipped) {any} (off|) to <bare place>
absurd: (So|Then) {he} (taught|trained) {thing garb food body beast} (how|) to <bare act>
absurd: (And|While|) {thing garb food body site} (just|) (quietly|thoughtfully|solemnly|got up and) <past act did>
absurd: (Then|So) {he} (wore|balanced|went round with) {object beast} on <his body>
absurd: (And|Then|) {any} (gave birth|later gave birth|soon gave birth) to <a/several beast thing>
absurd: (And|Then|) {thing garb food body site} (grew|sprouted|developed) (a rather fine|a second|an extra|another|a magnificent) <one body>
absurd: (And|) {any} [is|are] (now|) (entirely|completely|totally) <bare odd>
absurd: (And|) {any} [is|are] (now|) (made|built) (out|entirely|) of <several food thing>
absurd: (And|So|) {trouble} [was|were] (sold|shipped off|handed on) to <a folk beast>
absurd: (And|Now) instead of {a any}, there are <several number>

moral: (So|) (never|don't|you should never|you can't) trust {a who} with <a/several object>
moral: (So|) (never|don't|you should never) (leave|keep) {a any} (near|with) <a/several beast folk>
moral: (So|) (never|don't|you should never) (take|bring) {a any} to <bare place>
moral: (So|) (never|don't|you should never) (take|bring) {a any} to <the site>
moral: (So|) (never|don't|you should never) (ask|teach|pay) {a any} to <bare act>
moral: (Which|That) (shows|proves|just shows) (that|) {a any} (can be|should be) <bare good bad odd>
moral: (Which is|That is|That's) why {a any} (shouldn't|mustn't|should never|should not|must not) <bare act>
moral: (Which is|That is|That's) why {a any} [needs|need] <a/several thing garb idea>
moral: (For|But|) {a any} [is|are] (no|not a|never a) match for <a/several beast thing folk>
moral: (If you|When you) (meet|see|find|own) {a any}, (don't|never|do not) <it handle>
moral: (If you|When you) (meet|see|find) {a man}, (don't|never|do not) <him handle>
moral: (If you|When you) (meet|see|find) {a woman}, (don't|never|do not) <her handle>
moral: (And|So) {he} (learned|found out) (that|) {a object beast} [isn't|aren't] <bare good>
moral: (And|So|) {trouble} taught {him} (never|not|how) to <bare act>
moral: (So|) beware of {a any} (and|with|in) <a/several thing garb>
moral: (Which|That) (is what|is just what) (comes of|comes from|you get from|you get for) <ing act>
moral: (Which|That) (shows|proves|just shows) (that|) {a any} (should be|must be|shouldn't be) <past handle done>
moral: (So|) (always|you should always|you must always) keep {a any} (fairly|quite|) <bare good odd>
moral: (So|) (never|don't) stand near {a any} that [has|have] <past act>

twist: (But|For|) {any} [was|were] (in fact|really|in truth|all along) <a/several beast folk thing food>
twist: (But|And) it turned out {any} [was|were] <a beast folk thing>
twist: (But|And) it turned out {any} [was|were] <bare odd bad good language>
twist: (But|And|) {trouble} had been (planned|arranged|dreamed up) by <a folk beast>
twist: (But|And|) {trouble} [was|were] all (planned|arranged|dreamed up) by <a folk beast>
twist: (But|And|) {trouble} [was|were] (only|merely|no more than) <a idea>
twist: (But|And|) {any} (had|) (belonged|all along belonged) to <a folk beast>
twist: (But|And|) {any} [was|were] (a spy|an agent|a double|on loan) from <bare place>
twist: (For|But) inside {thing garb food site} (was|sat|hid|lurked) <a beast folk>
twist: (But|Yet) {he} (only|really|secretly) (wanted|longed for|loved) <a/several food thing>
twist: (But|And|) {who} (did it all|had done it|only did it) for <a/several food thing idea>
twist: (But|Yet) it wasn't {any}, but <a/several beast thing food>
twist: (But|And|) {any} had (planned it|arranged it|been plotting|been in on it) since <bare date>
twist: (But|And|) {any} [was|were] (only|merely|just) (pretending|out|trying) to <bare act>
twist: (But|And|) {any} (had been|had long been) (secretly|quietly) <ing act>
twist: (But|Yet) the culprit, in fact, was <his body garb>
twist: (But|Yet|) {any} [was|were] (never|not really|not even) <past handle done>

romantic: (And|So|) {any} (then|soon|) (fell in love|eloped|settled down) with <a folk beast thing>
romantic: (And|So|) {who} (then|soon|) (proposed|got engaged|wrote love songs) to <a folk beast>
romantic: (So|Then) {he} (married|wed) {any} in <bare place date>
romantic: (So|Then) {he} (married|wed) {any} (at|down at) <the site>
romantic: (Now|And|) {any} and {any} (are|live) in <bare place>
romantic: (And|So|) {any} [is|are] (now|) (engaged|wed|married) to <bare name>
romantic: (So|Then) {he} (wooed|courted|won over) {any} with <a/several food thing>
romantic: (So|Then) {he} (gave|offered|sent) {object} to <bare name>
romantic: (Then|And|) {any} and {any} (both|kissed and|hugged and) <past act did>
romantic: (And|But|) {who} (still|) (found|thought) {any} (rather|quite|terribly|very) <bare good>
romantic: (Then|So) {he} kissed {any} on <the body>
romantic: (And|So|) {trouble} led to (love|romance|a date|marriage) with <a folk beast>
romantic: (And|But|) {who} (loved|adored) {any} (much|far|) (more than|better than) <several food thing beast>
romantic: (Now|And|) {any} and {any} go <ing act>
romantic: (So|Then) {he} (knelt to|knelt by|proposed to) {woman} (just|) to <her handle>
romantic: (And|So|) {any} [was|were] (then|) (lovingly|tenderly|fondly) <past handle done>
romantic: (When|As) {he} (kissed|hugged|embraced) {any}, (they both|we all|the town) <past act did>
romantic: (And|So|) {any} and {any} (kissed|danced|married|held hands) <bare how>

# Endings that are written out in full, for the commonest rhymes.
happy: (And|But|So|) {who} (then|soon|) (recovered in style|got on with the day|went home to a feast|retired to the sea|went dancing all night|got rich overnight|found peace in the end|went home and to bed|grew famous and fat|came home with a prize|made friends with them all|went off with a grin|enjoyed it a lot|had nothing but fun|slept soundly till noon|came out of it well|became a big star|retired to the coast|got crowned as a king|moved in with a friend|went back for some more|forgot all the fuss|became quite a hit|went home for a drink|got cake as a treat)
happy: (And|But|) {any} [is|are] (now|) (as happy as pie|as good as brand new|the talk of the town|the toast of the land|the pride of the street|the star of the show|the best of the bunch|the hit of the year|the pick of the lot|quite safe from the rain|as snug as a bug|as fit as a flea|all shiny and clean|remarkably well|entirely all right|in excellent shape|the envy of all|the best in the state|the pride of the place|the height of good taste|enormously proud|as sound as a bell)
happy: (So|But) {he} (traded|auctioned|sold off|sold) {object} (for a song|for gold|for a mint|for cash|and got rich|at a fair|for a yacht|and retired|for a ride|and went home|and bought two|for a fee|to a king|for a pile|to a friend|by the pound)
happy: (And|But|) {trouble} (all|) (blew over by noon|just melted away|came right in the end|cleared up overnight|turned out to be fun|did nothing but good)
happy: (And|But|) {trouble} (all|) [was|were] (gone in a day|gone in a week|cured by a kiss|cured by some tea|fixed with some glue|fixed with some string|over by ten|gone in a flash|fixed by a nap|gone by the spring)
happy: (And|But|) {trouble} turned out all for the best

grim: (And|So|) {any} [was|were] (then|) (not heard of again|not seen anymore|discovered quite dead|cut neatly in two|swept off by the tide|washed out to the sea|served up in a pie|served up on a plate|reduced to a stain|run down by a bus|run down by a train|ground up into dust|blown clean to the moon|put under the ground|dropped into a well|consumed by the night|fed into a fan|dragged off to a jail|nailed up in a box|squashed perfectly flat|boiled down into glue|laid out in the hall|laid gently to rest|chopped up for a meal|sent down with the ship)
grim: (And|So|) {who} (then|soon|) (expired on the spot|dropped dead on the floor|expired with a groan|burst into a flame|went out like a light|went down like a stone|fell under a truck|dropped dead in the street|succumbed to despair|expired in the dark|went mad in the end|got eaten alive|died sadly in debt|ran right out of breath|fell into the lake|went up, all in smoke|sank down out of sight|grew sickly and died|dropped dead in a minute=ih n ax t)
grim: (And|So) that was the end of {any}
grim: (And|) {trouble} (just|) (got steadily worse|grew worse by the day|grew worse by the year|came back in the night|left nothing but bones|came back for the rest|got into the will)
grim: (And|So) they buried {any} (at sea|out at sea|in the yard|in the park|by night|in the rain|in a ditch|in a sack|in the sand|down a hole|on the hill|in a tin|with no fuss|upside down|out of sight|in June|in the snow|alive)

absurd: (And|) {thing garb food body beast} (then|soon|) (took over the town|applied for a loan|ran off to the moon|retrained as a vet|enrolled in a school|demanded a raise|got into the band|went off on the bus|broke into a song|took charge of the bank|moved into the sink|requested a chair|got work on the stage|sat down to some tea|gave everyone cake|put on a false nose|rode off on a goat|did sums in the rain|got drunk on the wine|wrote home to complain|declared it was war|began to grow feet|dissolved into cheese|flew south for the night|took off in a huff|walked out of the door|rang up for a cab|laid thirty brown eggs|turned into a door|got knighted instead)
absurd: (Then|So) {he} (painted|varnished|dyed) {any} (bright blue|all blue|bright green|a nice green|bright red|a deep red|bright pink|a nice pink|a nice brown|off white|a dull gray|in gold|jet black)
absurd: (Then|So) {he} (folded|rolled up|wrapped) {any} (in half|into four|in a rug|in a sheet|in a map|in ham|like a tent|for the post|for lunch|into eight|with a bow=ow|in string|in lace)

moral: (So|) (never|don't|you should never) (trust|lend to|bet on|rely on) {a any} (at night|after dark|in the rain|that can talk|that can sing|with a plan|with a grin|in a hat|in a tie|on a boat|in a crowd|with a past|on a hill|that is free|in a storm|out of town|on the phone|with a beard|in disguise|for a day|after ten|when it's wet|at all|too far|again|anymore)
moral: (For|But|) {a any} [is|are] (quite|) (a lot to explain|a thing to avoid|a serious thing|a lesson to all|a burden to bear|a risk, as a rule|a test of the soul|a lot to take on|a job for a pro|enough for one day|enough for a life|a sign of the times|a strain on the mind|a slippery slope|a terrible bore|a lot to be fed)
moral: (Which is|That is|That's) why you should (never|not) (insult|annoy|feed|trust|tease|cross) {a any}
moral: (And|So|) {trouble} [was|were] (all|) {his} (own|very own) fault

twist: (But|Yet|) {any} [was|were] (just|all|) (a dream in the end|a part of the plan|a part of the show|a cop in disguise|a trick of the light|an obvious fake|a practical joke|a bit of a myth|a cunning old spy|a cardboard display|a plant from the start|a stunt for the press|a clue in the case|a piece of the plot|a front for the mob|a trap for the cat|a twin, it is said|a fraud through and through)
twist: (But|Yet|) {any} [was|were] (just|) (a ghost all along|a test all the time|a cake all the while)
twist: (But|Yet|) {any} (had|) (arranged the whole thing|got there in good time|left town long ago|already left town)
twist: (But|Yet|) {any} had (been paid in advance|been dead for a week|been dead for a year|been warned in a dream|been in on the joke|been running the show|been bluffing all night|been bribed to sit still|been taking the notes|run off with the cash|been planning it all|been playing a part|been there from the first)
twist: (But|And) the one laughing last was {any}
twist: (But|And) the cause of it all was {any}
twist: (But|And|) {trouble} [was|were] (just|all|) (a ruse to get fed|a way to get paid|a plot to get rich|a bid to be kissed|a stunt for a bet|an act for the crowd|a way out of school|a way out of work|a trick to stay home|a joke in poor taste|a lie, it is true|a scheme to get tea|a dream in the night)

romantic: (And|So|) {any} (then|soon|) (got married in June|got married in May|got married in white|eloped in the night|proposed on one knee|proposed with a ring|proposed with a rose|found love on a train|found love in the end|found love on the way|fell madly in love|went out on a date|got kissed in the rain|got kissed in the dark|became a June bride|went down the church aisle|blew someone a kiss|won over a heart|found someone to hold|got wed on the spot|eloped with the cook|eloped with the maid|found love overseas|found love at the fair|ran off with a man|got wooed and got wed)
romantic: (Now|And|) {any} and {any} (are wed|are one|are engaged|are in love|are a pair|share a bed|share a home|share a name|have a son|have a date|have eloped|dance all night|are a team|are quite close=ow s|hold hands|kiss all day|never part|are as one)
romantic: (So|And) {he} (ran off with|made up with|eloped with) {any}
romantic: (So|And) {he} (gave|lost) {his} (whole|poor|own) heart to {any}

# Endings for one sort of trouble.
happy illness: (But|And|) {victim} [was|were] (soon|) cured (by|with) <a/several food thing>
happy injury: (But|And|) {victim} [was|were] (soon|) healed (by|with) <a/several food thing>
happy fall: (But|And|) {victim} (just|then just|) (landed|landed right) on <a/several food thing beast folk>
happy fall: (But|And|) {victim} [was|were] (soon|) caught by <a folk beast thing>
happy fear: (But|Then|) {victim} [was|were] (soon|) calmed (by|with|down by) <a/several food folk>
happy debt: (So|But) {he} paid (off|) {trouble} with <a/several thing food beast>
happy debt: (So|But) {he} paid (what was owing|the whole lot off|every last bill) (in|with) <several thing food beast>
happy loss: (But|And|) {victim} [was|were] (soon|) found in <a/the thing garb site food>
happy loss: (But|And|) {victim} [was|were] (soon|) found (out|) in <bare place>
happy theft: (But|And|) {victim} [was|were] (soon|) returned by <a folk beast>
happy escape: (But|And|) {victim} [was|were] (soon|) caught (in|with) <a thing garb site>
happy stuck: (But|Till|) {victim} [was|were] (soon|) (freed|pulled free|set loose) (with|by) <a/several thing food beast>
happy hunger: (So|Till|) {victim} (then|soon|) (sat down|went home) and ate <a/several food garb>
happy hunger: (So|Then) {he} ate (up|) {object beast} with <a/several food>
happy thirst: (So|Then) {he} drank (the whole lot|a whole lake|a large tea) (from|through) <a thing garb>
happy fire: (But|Then) {he} doused (the whole thing|all the flames) with <a/several food garb thing>
happy water: (But|And|) {victim} [was|were] (soon|) (dried off|rubbed dry) with <a/several garb thing beast>
happy damage: (But|And|) {victim} [was|were] (soon|) (repaired|fixed|fixed up|rebuilt) with <a/several thing food>
happy blast: (But|And|) {victim} [was|were] (soon|) rebuilt (out of|from) <a/several thing food>
happy sorrow: (But|Till|) {victim} [was|were] (soon|) cheered (up|) by <a/several thing food beast>
happy smell: (So|Till|) {victim} [was|were] (well|) scrubbed (down|) with <a/several thing food>
happy noise: (Till|But|) {victim} [was|were] (soon|) hushed (up|) with <a/several thing food garb>
happy quarrel: (Till|But) they (all|) made their peace (over|with) <a/several food>
grim illness: (And|So|) {victim} (then|soon|) passed {trouble} to <a folk beast>
grim fall: (And|So|) {victim} (then|) (landed|came down) (hard|) on <his body>
grim debt: (So|And) {he} paid off {trouble} with <his body>
grim stuck: (And|So|) {victim} [is|are] (still|) (stuck there|there) (today|to this day|even now|this year|tonight|as we speak|I hear|they say|in the rain|it is said|all alone)
grim fire: (And|) {victim} [is|are] (now|) (burnt|burned) (to a crisp|to the ground|to the bone|to an ash|through and through|all away|rather black|like a chop|on one side|like a pie)
grim loss: (And|So|) {victim} [was|were] not (found|ever found) (to this day|in the end|anywhere|at all|again|alive|in time)
grim death: (And|So|) {victim} [was|were] (then|) buried (in|with) <a/several thing food garb>
absurd fear: (Now|And) {trouble} [is|are] afraid of <a/several beast food>
absurd illness: (And|But) the cure for {trouble} was <a/several beast thing garb>
absurd loss: (But|And|) {victim} had (gone off|run off|just gone) to <bare place>
twist death: (But|Yet|) {victim} [was|were] (just|only|) (alive and quite well|pretending to die|asleep on the floor|asleep in the sun|revived by some tea|revived by a kiss|alive after all|revived with a slap|alive the next day)
twist theft: (But|And) the thief, (it turned out,|in the end,) was <a beast folk>
romantic quarrel: (But|Then) {trouble} [was|were] (resolved|patched up|made up) with (a kiss|a hug|a ring|a rose|a dance|a song|a smile|a date)
romantic sorrow: (Till|But|) {victim} [was|were] (soon|) cheered by (a kiss|a hug|a ring|a rose|a dance|a song|a smile|a date)

# These can end on any word at all.
absurd last: (And|Then|) {any} (wrote|left) (a note|a short note|a postcard) (that said|saying|which read) "<bare/several/past/ing/it/her/him word>
grim last: (And|Now) the (grave|tomb) of {any} (says|reads|just says) "<bare/several/past/ing/it/her/him word>
happy last: (So|And) {he} (christened|renamed|named) {any} "<bare/several/past/ing/it/her/him word>
twist last: (But|And) the (password|name) (for|of) {any trouble site} (was|was just) "<bare/several/past/ing/it/her/him word>
moral last: (So|) (never|don't) call {a any site trouble} "<bare/several/past/ing/it/her/him word>
romantic last: (And|) {any site trouble} (then just|just) (whispered|murmured) (back|) "<bare/several/past/ing/it/her/him word>
twist last: (But|And) the word that {he} wanted was "<bare/several/past/ing/it/her/him word>
grim last: (And|So) the last word {he} uttered was "<bare/several/past/ing/it/her/him word>
absurd last: (And|But|) {any site trouble} (then|) (just|only|merely|) (said|replied) "<bare/several/past/ing/it/her/him word>
