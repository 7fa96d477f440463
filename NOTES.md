# Notes

## Rules that must always hold
README.md lists the known exceptions, under "Limits". It and the code's comments cite these by number.

1. Every ending that I'm offered rhymes with my first line when it's said as it's meant.
2. Every ending that I'm offered fits a limerick's beat, and the dictionary knows all of its words.
3. Every ending that I'm offered picks up something that my poem really mentions.
4. The program never guesses how a rhyme word sounds, beyond giving a known word a regular ending. It
   asks me.
5. What an ending says about itself and its rivals is true.
6. The sort of ending that I've been choosing is the first that I'm offered next time, unless I direct
   another sort, or it has no new ending that fits my directions and rule 14.
7. My winners and the words that I taught aren't lost, by a crash or by a second session.
8. Answering yes, no or skip never teaches the program a sound that I didn't agree to.
9. A lesson never saves a guess at which of two words I meant.
10. A trouble stays hanging, for endings to pick up, if its only remedy is one that the next word sets
    aside, as in "found nothing".
11. Every ending that I'm offered obeys every direction then in force. Rules 1 to 5 hold for it too.
12. "Nobody fits" is never bad luck. If "more" could bring a fitting ending with some seed, and I
    haven't been shown it, I get one at once.
13. A finished limerick has each of my four lines exactly as I last gave it.
14. No romantic or suggestive ending is offered, or wins by its number, for a poem with a child, whatever
    the seed or directions.

## Other rules
### Sounds and the beat
- The dictionary's accent sounds every r, and keeps "cot" apart from "caught".
- A fifth line fits the beat if it has up to two syllables of lead-in, and then three beats with two
  syllables between them, the last on the rhyme. An unstressed syllable, or a word such as "the" or
  "his", can't be on a beat.
- A word doesn't rhyme with itself, so an ending can't repeat the first line's last word. It may
  borrow the second line's. Some rhymes, such as "weakly" and "sell me", are used only if the second
  line has them.
- A pronoun can lean on the word before it, so "chuck it" rhymes with "bucket". "Me", "you" and a
  pronoun after a short word, as in "on it", lean only where that makes a rhyme, or might once an
  unknown word is taught.
- The regular endings are -s, -'s, -ed, -ing, and an adjective's -er and -ly. Everyday words that only
  look regular, such as "crooked", "excused" and "housed", are said as in speech. A short word such as
  "get" or "the" has only its real forms: "getting", but not "getted" or "thes".
- Where a word ends in a consonant and "le" that make an unstressed syllable, its -ing form has no more
  syllables than it has: JUG-gling, as-SEM-bling. That's its one way to be said, so "meddling" rhymes
  with "peddling" and not with "pedaling".
- "Aged", "learned", "blessed" and "moped" have two syllables after "a", "the" or a word such as
  "his", with up to two adjectives between. Elsewhere they have one, unless a rhyme needs two.
  "Object" and its like have the noun's stress in the same places, and the verb's just after "to" or
  a word such as "they" or "would".
- A word with two sounds, such as "read" or "bow", is said according to where it is:
  - At the end of a player's line or ending, it's said in the way that rhymes with its partner.
  - In the program's endings, it has the sound that its meaning calls for, even after the other has been
    taught, so it never stands by itself in quotation marks. No ending ends on a noun of the poem that
    lines 3 and 4 rhyme in the other sound, nor on its "bow", "tear", "bass" or "lead" until a rhyme or
    a lesson has shown which noun that is.
  - In a lesson, it's refused as the rhyming word, even with a pronoun, and isn't offered for Enter. But
    line 1's is offered for the player's own ending if line 2 rhymes with just one of its sounds.
    "Poor", "houses" and those like "fire" and "flower" are the same word in both, unlike "route" and
    "legged", so they and their forms teach the sound of "door", "browses", "wire" and "flour".
  - "Nice" has both sounds only with a capital. Without one it sounds like "rice", unless its line's
    partner rhymes with the city.

### Reading a poem
- A line has no greatest length. A poem that stumbles or doesn't rhyme is told so, and still gets endings.
- An idea such as a song is left hanging only if there's nothing more solid.
- A place never hangs. Capitalized words that run on straight after "from", "in", "of", "to", "at" or
  "near" are one place. The line's end, any punctuation, "I", or "I'm" and its like end the run. It's no
  place if any sense of its first word is a name or a person, as in "a friend of Bill", or if every word
  of the line but a number has a capital. A lesson on a place's last word offers "place" for what it is.
- A word such as "man", "king", "nun", "pope", "abbot", "duke", "postman", "maid", "witch" or
  "ballerina" makes the hero "he" or "she". A trade or rank that either may hold doesn't, such as
  "vicar", "nurse", "priest", "bishop", "knight", "squire", "wizard", "pharaoh", "master", "waiter",
  "nanny" or "soprano", and nor does a creature or a name. Then the first "he", "him", "his", "she" or
  "her" decides, with "he'd" and its like, unless it comes after anyone of that sex in the poem. If they
  all do, the first still decides. With no such word, a person is "they" in the program's endings, and
  the player may use "he" or "she".
- A limb, or what follows "whose", is the hero's only if the hero is the last person or thing that
  was mentioned. Otherwise it's "the nose". "Named" and "called" name only the last one mentioned,
  and only a person or a creature. Any other name, unless it's a place's, hangs by itself.
- Words that show the same sort of trouble, as "ill" and "cough" do, are one trouble. Falling in love,
  asleep, ill, sick or silent isn't a fall.
- A trouble that's denied doesn't hang. The denials are "no", "not", "never", "without", "nor",
  "neither", "cannot", "none", "nobody", "nobody's", "nothing", "nothing's" and any word that ends in
  "n't". None reaches past the line's end, a pause such as a comma, "and", "but" or a form of "stop" or
  "help", so "never stop sneezing" leaves the sneeze hanging.
- A trouble is called settled, and doesn't hang, once a remedy follows it, as in "he found it". But a
  remedy doesn't count in these cases, though a later one still may:
  - It's denied, or it's only sought or supposed: within two words after "to", "for", "if" or a word
    such as "might". "Managed to find" counts.
  - The next word sets it aside, with no punctuation or line's end between. "No", "none", "nothing" and
    "nobody" always do. So do "a", "an", "some" and "another", except for hunger and thirst. After a
    form of "find", so do "that" and a word that ends in "self" or "selves".
- A child is a baby, babe, infant, toddler, tot, tyke, child, kid, kiddie, brat, waif, teen, teenager,
  youngster, pupil, boy, girl, lad, laddie, lass, son, daughter, niece or nephew. The word may be plural
  or possessive, follow "grand", "step" or "school", have "'d" or "'ll" after it, or be in a place's name.

### Auditions
- An ending picks something up by naming it, by any of the poem's words for a trouble, by a trouble's
  remedy whatever word follows, or by a pronoun for the hero. "It" and "they" don't pick the hero up, but
  an ending that may mean the hero by one isn't said to have left the hero out.
- An ending isn't offered if it names a person or a thing only by a pun in its fixed wording, as "will
  speak" does a fellow named Will. Nor is one whose closing "him" or "her" is somebody else, but would be
  taken for the hero. It may pun on its rhyme word, as "comes of fishing" picks up a fish, and the player
  may pun on any word.
- No ending leaves out a word that its sentence needs, such as a "had", a "not" or a "the". If it
  doesn't fit the beat with that word in, it isn't offered.
- Three endings are offered, or fewer if there aren't three, and none twice for the same poem. If there's
  none, the program says why. It says "Nobody fits" only under a direction, and only if line 1's rhyme is
  known and has usable rhymes, which those that a child rules out aren't.
- Unless a sort is directed, the sorts differ, and the seats after the favorite's are drawn by lot, which
  favors recent winners. Only winning changes that taste. Endings of one sort criticize each other, but
  never for their sort.
- The sort of the player's own ending is judged from its words. With the roles reversed, the one that
  ties up most and scans most smoothly wins. Otherwise, an answer needs three words to be an ending.
- An ending is judged again before it wins, in either role. If a lesson, `/forget` or `/line` has spoiled
  it, it keeps its number but doesn't win, and the program says that it "no longer fits the poem". One of
  the program's also has to rhyme in the sound that it was written for, and to keep rule 14. A changed
  line is blamed only if the ending would still fit the lines that it was shown for.

### Directions and changed lines
- An accepted direction says what's wanted, and holds an audition. A refused one says only why. Either
  way, a number chooses from the endings last shown, and the player's own ending needn't obey.
- `/about` takes each word just as it's shown, so "owl" doesn't name "the owls". If several things match,
  it's the first listed. Punctuation, repeats, "the", "and" and words such as "his" are ignored, and with
  nothing else it's a bare `/about`.
- `/end` takes a word that rhymes with line 1 in either of its sounds. `/end chuck` allows any pronoun
  that makes the rhyme, and `/end chuck it` only that one. It's shown with a capital only if it was typed
  with one and can be a name. Any longer phrase brings the list of commands, as do words after `/any`.
- An unknown word after `/end`, or an unknown hanging one after `/about`, gets a lesson before the
  command is judged, even if it's bound to be refused. A skip refuses the command silently, and keeps
  any lesson before it.
- A direction stays even if a lesson or `/line` makes it impossible, and then nobody fits. A word of
  `/about` means what it names now, or else what it named before. Once any line has been changed, it may
  also mean what's still called by the same noun, so `/about lost` follows "the loss" when "lost" becomes
  "losing".
- The number after `/line` is one digit with a space on each side, so "-1", "04", "4." and "4th" are
  refused. All that follows is the line, even if it looks like a command. It draws no lots, so a line
  that's changed and put back leaves a seed's next audition the same.

### Lessons and the notebook
- The unknown rhyme word of each of the four lines is asked about, as is that of the player's own ending,
  and that of a new line even if it was skipped before. There are no endings until the first line's is
  known. An unknown word in the middle of a line isn't asked about, and its beat is guessed.
- An answer in a lesson counts only in these forms, and anything else brings the question again:
  - `yes`, `y`, `no`, `n` or `skip` is the whole answer, in any capitals and with any punctuation. So is
    `nothing`, at the question about the sound. A `yes` with no offer is a `no`. A longer answer that has
    one of these in it, or "not", "don't" or "doesn't", never counts.
  - The rhyming word is one word, perhaps with a pronoun leaning on it, and perhaps after "like", "to",
    "rhymes with" or "sounds like". It can be "right", "fine" or "wrong", but not "none", "ok", "okay",
    "sure", "yeah", "yep", "nope", "thanks", "help", "quit", "do it" or "got it".
  - The syllables are the word's own letters, or a spelling by sound that has hyphens or is in capitals,
    and has no spaces: "LES-ter" or "TEMZ", but not "2", "OK", "looks good" or "tyRONE".
- A taught word replaces the built-in one until it's forgotten. A skip leaves any earlier lesson on it.
- A taught noun that's spelled and said like a regular plural is taken for several, unless it's a
  name. But it's one thing in a poem that first has it, or its possessive, after "a", "an" or "one" in
  the same line, with up to two adjectives between. There, "cracked", "broken" and an unknown word
  count as adjectives too, except where they could be a verb, as in "no one picked tomatoes". Its own
  plural, such as "lenses", has to be taught too.
- A notebook that can't be read stops the program with exit code 2, and is left as it is. If a save
  fails, the program says so, carries on, and exits with 1 at the end. Either error names the file,
  once.
