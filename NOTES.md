# Notes

## Rules that must always hold
1. Every ending that I'm offered rhymes with my first line when it's said as it's meant.
2. Every ending that I'm offered fits a limerick's beat, and the dictionary knows all of its words.
3. Every ending that I'm offered picks up something that my poem really mentions.
4. The program never guesses how a rhyme word sounds, beyond giving a known word a regular ending. It
   asks me.
5. What an ending says about itself and its rivals is true.
6. The sort of ending that I've been choosing is the first that I'm offered next time, unless I direct
   another sort, or it has no new ending that fits my directions and rule 14.
7. My winners and the words that I taught aren't lost, by a crash or by a second session.
8. Answering yes, no or skip never teaches the program a sound that I didn't agree to.
9. A lesson never saves a guess at which of two words I meant.
10. A trouble stays hanging, for endings to pick up, if its only remedy is one that the next word sets
    aside, as in "found nothing".
11. Every ending that I'm offered obeys every direction then in force. Rules 1 to 5 hold for it too.
12. "Nobody fits" is never bad luck. If "more" could bring a fitting ending with some seed, and I
    haven't been shown it, I get one at once.
13. A finished limerick has each of my four lines exactly as I last gave it.
14. No romantic or suggestive ending is offered, or wins by its number, for a poem with a child, whatever
    the seed or directions.

## Other rules
- The dictionary's accent sounds every r, and keeps "cot" apart from "caught".
- A word doesn't rhyme with itself, so an ending can't repeat the first line's last word. It may
  borrow the second line's. Some rhymes, such as "weakly" and "sell me", are used only if the second
  line has them.
- With the roles reversed, the program writes four lines, the player auditions endings, and the
  program picks the winner.
- "Next time" is both the next poem and the next run, as the winners are saved.
- Bare "excuse" and "house" have only the noun's s. The verbs' forms have the z.
- A fifth line fits the beat if it has up to two syllables of lead-in, and then three beats with two
  syllables between them, the last on the rhyme. The stressed syllable of a longer word has to be on
  a beat. An unstressed one, or a word such as "the" or "his", can't be.
- A pronoun can lean on the word before it, so "chuck it" rhymes with "bucket". "Me", "you" and a
  pronoun after a short word, as in "on it", lean only where that makes a rhyme, or might once an
  unknown word is taught. In a lesson, "do it" and "got it" can't be the rhyming word.
- A regular ending (-s, -'s, -ed, -ing, and an adjective's -er and -ly) on a known word is known too.
  Everyday words that only look like that, such as "crooked" and "housed", are said as in speech.
  A short word such as "get" or "the" has only its real forms: "getting", but not "getted" or "thes".
- Where a word ends in a consonant and "le" that make an unstressed syllable, its -ing form has no more
  syllables than it has: JUG-gling, as-SEM-bling. That's its one way to be said, in poems, endings and
  lessons, so "meddling" rhymes with "peddling" and not with "pedaling". An old "duckling" that was
  taught from "chuckling" with three syllables stays as it was taught.
- If the rhyme word of a player's line or ending has two sounds, it's said in the way that rhymes
  with its partner. In the program's endings it has the sound that its meaning there calls for, even
  after the other has been taught. So such a word is never offered by itself in quotation marks.
- A noun that an ending takes from the poem keeps the noun's sound. If lines 3 and 4 rhyme it in the
  other, as "a bow" with "cow", no ending ends on it. "Bow", "tear", "bass" and "lead" are each two
  nouns, so an ending ends on the poem's only once a rhyme or a lesson has shown which it is.
- "Aged", "learned", "blessed" and "moped" have two syllables after "a", "the" or a word such as
  "his", with up to two adjectives between. Elsewhere they have one, unless a rhyme needs two.
  "Object" and its like have the noun's stress in the same places, and the verb's just after "to" or
  a word such as "they" or "would".
- The rhyme word of each of the four lines is asked about, as is that of the player's own ending. Any
  may be skipped, but there are no endings until the first line's is known.
- At a question about a word, `yes`, `y`, `no`, `n` and `skip` count in any capitals and with any
  punctuation, but only as the whole answer. So does `nothing`, at the question about the sound. A
  `yes` where there's no offer is taken as a `no`. Skipping leaves any earlier lesson on the word.
- A longer answer that has a yes, a no, a skip, "nothing", "not", "don't" or "doesn't" in it, such
  as "yes please", gives no sound or syllables and agrees to nothing. The question comes again, as
  it does after an answer that's only punctuation.
- The rhyming word is one word, perhaps with a pronoun leaning on it, and perhaps after "like", "to",
  "rhymes with" or "sounds like". Any other phrase brings the question again, and so do "none", "ok",
  "okay", "sure", "yeah", "yep", "nope", "thanks", "help" and "quit". "Right", "fine" and "wrong"
  are rhyming words.
- A word's syllables are its own letters, or a spelling by sound that has hyphens or is in capitals,
  and has no spaces: "LES-ter" or "TEMZ". "2", "OK", "looks good" and "tyRONE" bring the question again.
- A word with two sounds is refused as the rhyming word in a lesson, with or without a pronoun after
  it, and isn't offered for Enter. But line 1's is offered for the player's own ending if line 2
  rhymes with just one of its sounds, as "cow" does with "bow" and "row" doesn't.
- "Poor", "houses" and those like "fire" and "flower" are the same word in both sounds. They and
  their forms teach the first: that of "door", "browses", "wire" and "flour". "Route" and "legged"
  can't teach a sound.
- "Nice" with no capital sounds like "rice", in a lesson or at the end of one of the four lines,
  unless that line's partner rhymes with the city. With a capital it has both sounds.
- An unknown word in the middle of a line isn't asked about. Its beat is guessed, and the program
  doesn't use it until it's taught. The player's own endings may use such words.
- A taught word replaces the built-in one, until it's forgotten.
- A taught noun that's spelled and said like a regular plural is taken for several, unless it's a
  name. But it's one thing in a poem that first has it, or its possessive, after "a", "an" or "one" in
  the same line, with up to two adjectives between. There, "cracked", "broken" and an unknown word
  count as adjectives too, except where they could be a verb, as in "no one picked tomatoes".
  "Lenses" is unknown until it's taught.
- An ending is judged again before it wins, in either role, since a word may have been taught or
  forgotten meanwhile, or a line changed. If it no longer rhymes, scans and picks something up, the
  program says so, and it doesn't win. A changed line is blamed only if the ending would still fit the
  lines that it was shown for. One of the program's has to rhyme in the sound that it was written for.
- An ending that `/line` has spoiled keeps its number, but choosing it says "No. 2 no longer fits the
  poem, since a line has been changed." So does one that a new line's child has ruled out.
- A poem has a child even if its word has "'d" or "'ll" after it, or is part of a place's name. With the
  roles reversed, the program's own ending keeps rule 14 too. If all of line 1's rhymes are ruled out,
  it says that it can't think of one that it could use.
- A word in src/suggestive.txt is ruled out for a poem with a child even if it's the poem's own, so
  nobody fits `/about bed`.
- The number after `/line` is one digit with a space on each side, so "-1", "04", "4." and "4th" are
  refused. All that follows is the line, even if it looks like a command. Before the reading, in a
  lesson or with the roles reversed, there's no line to change.
- `/line` asks about the new line's unknown rhyme word, even one that was skipped before, and about
  no other line's. The line changes even after a skip. It draws no lots, so a seed's auditions depend
  on it only through the lines.
- A line has no greatest length.
- A poem that stumbles or doesn't rhyme is told so, and still gets endings.
- An ending picks something up by naming it, by naming a trouble's remedy ("found" for "lost"), or by
  a pronoun for the hero, who is the first person or creature in the poem. "It" and "they" don't
  pick the hero up, but an ending that may mean the hero by one isn't said to have left the hero out.
  Any "his" counts for a hero who is "he", even beside another man.
- "Priest", "bishop", "knight", "squire", "wizard", "pharaoh", "master", "waiter", "nanny" and
  "soprano" are among the trades and ranks that don't settle the hero's sex. "Pope", "abbot", "duke",
  "postman", "maid", "witch" and "ballerina" do.
- A "he" or "she" word is passed over after anyone of that sex, in any earlier line too, and after
  several, such as "wives". A hero who is a creature or a name gets a pronoun in the same way. With no
  such word, a person is "they" in the program's endings, and the player may use "he" or "she".
- Words that show the same sort of trouble, as "ill" and "cough" do, are one trouble. Any of them that
  the poem has picks it up.
- A limb, or what follows "whose", is the hero's only if the hero is the last person or thing that
  was mentioned. Otherwise it's "the nose". "Named" and "called" name only the last one mentioned,
  and only a person or a creature. Any other name, unless it's a place's, hangs by itself.
- An ending isn't offered if it names a person or a thing only by a pun in its fixed wording, as
  "the cat can speak French" does a tin can, or "will speak" a fellow named Will. Nor is one
  offered whose closing "him" or "her" is somebody else, but would be taken for the hero.
- An ending may pun on its rhyme word, as "comes of fishing" picks up a fish. The player may pun on
  any word.
- No ending leaves out a word that its sentence needs, such as a "had", a "not" or a "the". If it
  doesn't fit the beat with that word in, it isn't offered.
- A trouble that's denied ("not sick") or already put right isn't left hanging. A place name never
  is, and an idea such as a song is only if there's nothing more solid. Falling in love,
  asleep, ill, sick or silent isn't a fall.
- A denial doesn't reach past the end of a line, or a pause such as a comma. "Nobody's" and "nothing's"
  deny too, as in "nobody's found it".
- A place is found within one line. Any mark before it or in it ends the run, even a hyphen or a
  quotation mark, and so do "I'm" and its like. Its first word is a name or a person's if any of its
  senses is, taught ones too. A number doesn't keep a line from being all capitals. A lesson on a
  place's last word offers "place" for what it is.
- A remedy's word in a place's name settles its trouble, as in "a sad man from Happy Valley".
- A remedy that's only sought or supposed puts nothing right. That's one within two words after "to",
  "for", "if" or a word such as "might", though "managed to find" counts.
- A remedy settles nothing before "no", "none", "nothing" or "nobody", and only hunger or thirst before
  "a", "an", "some" or "another". A form of "find" settles nothing before "that", or a word that ends
  in "self" or "selves". That goes by the next word in its line, unless any punctuation comes between,
  even a hyphen or a quotation mark. A later remedy may still settle the trouble. An ending picks a
  trouble up by its remedy whatever word follows.
- Three endings are offered, or fewer if there aren't three. Their sorts differ, unless one sort is
  directed. If there's none, the program says why. No ending is offered twice for the same poem.
- Unless a sort is directed, the one that won most of the last eight rounds goes first, if it has a
  new ending that fits. A tie goes to the later winner. The other seats are drawn by lot, which favors
  recent winners. Only winning changes that taste.
- Directions combine, and each replaces the last of its kind. They hold through "more", end with the
  poem and are never saved. Before the reading, in a lesson or with the roles reversed, there's no
  audition to direct.
- An accepted direction says what's wanted, and holds an audition. A refused one says only why, and
  changes nothing. Either way, a number chooses from the endings last shown, and the player's own
  ending needn't obey.
- "Nobody fits" is said only under a direction, and only if line 1's rhyme is known and has usable
  rhymes.
- Endings of one sort criticize each other, but never for their sort.
- `/about` takes each word just as "Left hanging" shows it, so "owl" doesn't name "the owls". If several
  things match, it's the first listed. Punctuation, repeats, "the", "and" and words such as "his" are
  ignored, and with nothing else it's a bare `/about`.
- After a later lesson, a word of `/about` means what it names now, or else what it named before. If
  that no longer hangs, the direction stays, and nobody fits.
- The same goes after `/line`, where the word may also mean what's still called by the same noun. So
  `/about lost` follows "the loss" when "lost" becomes "losing". `/end` stays too, and nobody fits
  while line 1 doesn't rhyme with it.
- `/end` takes a word that rhymes with line 1 in either of its sounds, by itself or with a pronoun
  leaning on it. `/end chuck` allows any pronoun that makes the rhyme, and `/end chuck it` only that
  one. It's shown with a capital only if it was typed with one and can be a name. Any longer phrase
  brings the list of commands, as do words after `/any`.
- An unknown word after `/end`, or an unknown hanging one after `/about`, gets a lesson before the
  command is judged, even if it's bound to be refused. A skip refuses the command silently, and keeps
  any lesson before it.
- The player's own ending can win only if it rhymes, scans and picks something up. Its sort is judged
  from its words. Among several, the one that ties up most and scans most smoothly wins.
- A notebook that can't be read stops the program with exit code 2, and is left as it is. If a save
  fails, the program says so, carries on, and exits with 1 at the end. Either error names the file,
  once.
