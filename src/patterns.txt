# The shapes of an ending. Each line has a style, perhaps a condition, and the pattern. The condition
# is a trouble that must be hanging, or "last" for a last resort.
#
#   (one|other|)    any of these, whichever fits the beat
#   {who}           a thread of the poem with one of these roles: "the man". {a who} is "a man"
#   {he} {him} {his}  the hero
#   [was|were]      agrees with the first thread in the line
#   <a/several beast>  a rhyming word in any of these forms, and with any of these roles
#
# A pattern needn't scan or rhyme in every way that it can be filled, as only those that do are kept.

happy: (And|So|) {who} (soon|then|) (retired|moved away) to <the site>
happy: (And|But|) {who} (soon|then|) (found fame|found joy|struck gold) (out|) in <bare place>
happy: (So|But) {he} (traded|swapped|exchanged) {object} for <a/several thing beast garb>
happy: (So|But) {he} (sold|pawned) {object} (and bought|to buy) <a/several thing beast garb food>
happy: (And|Now|) {any} (got|found) (a good job|a job|top billing|steady work) as <a folk>
happy: (But|And|) {any} (turned out|came out|ended up) (rather|perfectly|very|quite) <bare good>
happy: (And|Now|) {who} [has|have] (a brand-new|a lovely new|a splendid new|a very fine) <bare thing garb beast>
happy: (And|So|Now|) {who} (now just|just) (happily|merrily|cheerfully) <past act did>
happy: (And|But) {trouble} (was|got) (put right|cleared up|sorted out) by <a folk beast>
happy: (And|Now|) {who} [has|have] (now|) taken up <ing act>
happy: (And|But|) {any} (then|soon|) won (a prize|first prize|a medal|gold) for <ing act>
happy: (And|But|) {any} (then|soon|) won (a prize|first prize|a medal) in <bare place date>
happy: (So|Then) {he} (treated|took) {who} (to|out for) <a/several food>
happy: (Now|And|) {who} and {any} (share|own|have bought|live in) <a site>
happy: (But|And) {he} (felt|was left) (a lot|much|far) better for <several food>
happy: (But|And) {any} (still|) made {him} (feel|feel quite|look|look quite) <bare good>
happy: (And|But|) {any} [was|were] (soon|) (rescued|found safe|brought home|pardoned) and <past handle done>
happy: (So|And) {he} (threw|held) (a big|a) party for <bare number>
happy: (So|Then) {he} (picked up|took hold of|grabbed|ran after) {any} (just|) to <it handle>
happy: (Now|And|) {any} [is|are] (now|) (blissfully|happily) <ing act>
happy: (And|Now|) {who} (then|) went (dancing|skipping) (off|) <bare how>

grim: (And|So|) {who} (then|) [was|were] (eaten|devoured|finished off|carried off) by <a/several beast>
grim: (And|So|) {any} (then|) [was|were] (flattened|squashed flat|done in|knocked out) by <a thing food>
grim: (And|Now|) {who} [is|are] (now|) (buried|entombed|laid to rest) in <bare place>
grim: (And|So|) {who} (then|soon|) (died|perished|expired) (of too much|from excess of|while out) <ing act>
grim: (And|So|) {who} (then|soon|) (choked to death|choked) on <a/several food thing garb>
grim: (And|Now|) {any} (ended up|wound up|turned out) (rather|horribly|dreadfully|quite) <bare bad>
grim: (And|Now) (all|all that) they (found|ever found|could find) was <his body garb>
grim: (Now|And) (there's nothing|nothing is) left but <his body garb>
grim: (Now|So) {his} (ghost|spirit) is haunting <the site>
grim: (And|Then) they buried {who} (in|with) <a/several thing garb food>
grim: (And|So|) {any} (then|) got (the blame|all the blame) for <the trouble>
grim: (Now|And) the ghost of {any} (haunts|roams) <the site>
grim: (Now|And) the ghost of {any} (haunts|roams) <bare place>
grim: (And|But|) {trouble} (then|) (pursued|followed) {him} to <bare place>
grim: (And|Then|) {any} (went and|) (took|bit) (a chunk|a large chunk|half) (of|out of|off) <his body>
grim: (And|Then|) {any} [was|were] (taken|carted|hauled) (off|away|out) and <past handle done>
grim: (And|So) {who} (got|then got) (ten years|life|six months) for <ing act>

absurd: (And|Now|) {any} (then|soon|) (turned into|became|changed into) <a/several beast thing food>
absurd: (And|Now|) {thing garb food body} (then|soon|) (ran away|rode away|flew off|made off) (with|on) <a beast thing>
absurd: (Now|And|) {thing garb food body beast} [is|are] (the|now) (mayor|king|queen|new mayor|Bishop) of <bare place>
absurd: (And|Now|) {thing garb food body beast} (gave lessons|gave lectures|wrote a book) on <ing act>
absurd: (And|Now|) {any} (will|can|) (only|now only) (speak|sing in|swear in) <bare language>
absurd: (And|But|) {thing garb food body beast} (merely|simply|just turned and|just sat there and) said "<bare cry>
absurd: (So|Then) {he} (stuffed|filled|packed) {thing garb site body} (up|) with <several food beast thing>
absurd: (So|Then) {he} (dressed|disguised) {any} (up|) as <a folk beast food>
absurd: (So|Then) {he} (posted|mailed|shipped) {any} (off|) to <bare place>
absurd: (So|Then) {he} (taught|trained) {thing garb food body beast} (how|) to <bare act>
absurd: (And|While|) {thing garb food body site} (just|) (quietly|thoughtfully|solemnly|got up and) <past act did>
absurd: (Then|So) {he} (wore|balanced|went round with) {object beast} on <his body>
absurd: (And|Then|) {any} (gave birth|later gave birth|soon gave birth) to <a/several beast thing>
absurd: (And|Then|) {thing garb food body site} (grew|sprouted|developed) (a rather fine|a second|an extra|another|a magnificent) <bare body>
absurd: (And|Now|) {any} [is|are] (now|) (entirely|completely|bright|totally) <bare odd>
absurd: (And|Now|) {any} [is|are] (now|) (made|built) (out|entirely|) of <several food thing>
absurd: (And|So|) {trouble} (was|got) (sold|shipped off|handed on) to <a folk beast>
absurd: (And|Now) instead of {a any}, there are <bare number>

moral: (So|) (never|don't|you should never|you can't) trust {a who} with <a/several object>
moral: (So|) (never|don't|you should never) (leave|keep) {a any} (near|with) <a/several beast folk>
moral: (So|) (never|don't|you should never) (take|bring) {a any} to <bare place>
moral: (So|) (never|don't|you should never) (take|bring) {a any} to <the site>
moral: (So|) (never|don't|you should never) (ask|teach|pay) {a any} to <bare act>
moral: (Which|That) (shows|proves|just shows) (that|) {a any} (can be|should be) <bare good bad odd>
moral: (Which is|That is|That's) why {a any} (shouldn't|mustn't|should never|should not|must not) <bare act>
moral: (Which is|That is|That's) why {a any} [needs|need] <a/several thing garb idea>
moral: (For|But|) {a any} [is|are] (no|not a|never a) match for <a/several beast thing folk>
moral: (If you|When you) (meet|see|find|own) {a any}, (don't|never|do not) <it handle>
moral: (If you|When you) (meet|see|find) {a man}, (don't|never|do not) <him handle>
moral: (If you|When you) (meet|see|find) {a woman}, (don't|never|do not) <her handle>
moral: (And|So) {he} (learned|found out) (that|) {a object beast} [isn't|aren't] <bare good>
moral: (And|So|) {trouble} (taught|has taught) {him} (never|not|how) to <bare act>
moral: (So|) beware of {a any} (and|with|in) <a/several thing garb>
moral: (Which|That) (is what|is just what) (comes|you get) (of|from|for) <ing act>
moral: (Which|That) (shows|proves|just shows) (that|) {a any} (should be|must be|shouldn't be) <past handle done>
moral: (So|) (always|you should always|you must always) keep {a any} (fairly|quite|) <bare good odd>
moral: (So|) (never|don't) stand near {a any} that [has|have] <past act>

twist: (But|For|) {any} [was|were] (in fact|really|in truth|all along) <a/several beast folk thing food>
twist: (But|And) it turned out {any} [was|were] <a beast folk thing>
twist: (But|And) it turned out {any} [was|were] <bare odd bad good language>
twist: (But|And|) {trouble} (had been|was all) (planned|arranged|dreamed up) by <a folk beast>
twist: (But|And|) {trouble} was (only|merely|no more than) <a idea>
twist: (But|And|) {any} (had|) (belonged|all along belonged) to <a folk beast>
twist: (But|And|) {any} [was|were] (a spy|an agent|a double|on loan) from <bare place>
twist: (For|But) inside {thing garb food site} (was|sat|hid|lurked) <a beast folk>
twist: (But|Yet) {he} (only|really|secretly) (wanted|longed for|loved) <a/several food thing>
twist: (But|And|) {who} (did it all|had done it|only did it) for <a/several food thing idea>
twist: (But|Yet) it wasn't {any}, but <a/several beast thing food>
twist: (But|And|) {any} (had|) (planned it|arranged it|been plotting|been in on it) since <bare date>
twist: (But|And|) {any} [was|were] (only|merely|just) (pretending|out|trying) to <bare act>
twist: (But|And|) {any} (had been|had long been) (secretly|quietly) <ing act>
twist: (But|Yet) the culprit, in fact, was <his body garb>
twist: (But|Yet|) {any} [was|were] (never|not really|not even) <past handle done>

romantic: (And|So|) {any} (then|soon|) (fell in love|eloped|settled down) with <a folk beast thing>
romantic: (And|So|) {who} (then|soon|) (proposed|got engaged|wrote love songs) to <a folk beast>
romantic: (So|Then) {he} (married|wed) {any} in <bare place date>
romantic: (So|Then) {he} (married|wed) {any} (at|down at) <the site>
romantic: (Now|And|) {any} and {any} (are|live) in <bare place>
romantic: (And|So|) {any} [is|are] (now|) (engaged|wed|married) to <bare name>
romantic: (So|Then) {he} (wooed|courted|won over) {any} with <a/several food thing>
romantic: (So|Then) {he} (gave|offered|sent) {object} to <bare name>
romantic: (Then|And|) {any} and {any} (both|kissed and|hugged and) <past act did>
romantic: (And|But|) {who} (still|) (found|thought) {any} (rather|quite|terribly|very) <bare good>
romantic: (Then|So) {he} kissed {any} on <the body>
romantic: (And|So|) {trouble} led to (love|romance|a date|marriage) with <a folk beast>
romantic: (And|But|) {who} (loved|adored) {any} (much|far|) (more than|better than) <several food thing beast>
romantic: (Now|And|) {any} and {any} go <ing act>
romantic: (So|Then) {he} (knelt to|knelt by|proposed to) {woman} (just|) to <her handle>
romantic: (And|So|) {any} [was|were] (then|) (lovingly|tenderly|fondly) <past handle done>
romantic: (When|As) {he} (kissed|hugged|embraced) {any}, (they both|we all|the town) <past act did>
romantic: (And|So|) {any} and {any} (kissed|danced|married|held hands) <bare how>

# These can end on any word at all.
absurd last: (And|Then|) {any} (wrote|left) (a note|a short note|a postcard) (that said|saying|which read) "<bare word>
grim last: (And|Now) the (grave|tomb) of {any} (says|reads|just says) "<bare word>
happy last: (So|And) {he} (christened|renamed|named) {any} "<bare word>
twist last: (But|And) the (password|name) (for|of) {any trouble site} (was|was just) "<bare word>
moral last: (So|) (never|don't) call {a any site trouble} "<bare word>
romantic last: (And|Then|) {any site trouble} (then just|just) (whispered|murmured) (back|) "<bare word>
twist last: (But|And) the word that {he} wanted was "<bare word>
grim last: (And|So) the last word {he} uttered was "<bare word>
