# Reviews

Bugs 2, 3, 4, 8 and 9 have since been mended, and a poem with a child now gets no romantic or suggestive
endings. The other findings stay as they are.

## 2027-01-08, at b3da953

### What I tried
- `/line`: 400 runs of changed lines among directions and `more`. The last reading was always that of
  the same four lines typed afresh, the finished poem had them, and no ending came twice.
- 1,000 random sessions of lessons, commands and odd text in both roles, 300 `more`s, a line of 5,000
  words and a word of 100,000 letters. None panicked, and none of the long ones took over 3 s.
- The notebook: empty, cut short, another program's JSON, behind a link, in a missing folder, and with
  20 sessions winning at once. I also piped the program into itself. Nothing was lost.
- Well-known limericks, ordinary phrases near each rule, and a read through the word lists.

### Bugs, worst first
Each was run with `--seed 1` and a new notebook, unless it says otherwise. A slash separates lines, and
GOAT stands for `He climbed on a goat / And he put on his coat`.

1. **A poem that ends line 1 on "L.A." or "rosé" gets endings that don't rhyme, with no question.**
   - `There once was a man from L.A. / Who ate nothing but carrots all day / GOAT` says
     `"A" doesn't rhyme with "day"`, and offers `But the name of his coat was just "huh!"` and two more
     on "duh" and "huh". "U.S.A." does the same.
   - `A lady who ordered rosé / Had it brought to her room on a tray / She climbed on a goat / And she
     put on her coat` gets endings on "hoes", "hose" and "froze".
   - Right: endings that rhyme with "day", or a question about the word (SPEC.md, and rules 1 and 4).
2. **"Mars" rhymes with "farce", and not with "stars".**
   `There once was a creature from Mars / Who liked to look up at the stars / GOAT` is told that the two
   don't rhyme, and gets endings on "sparse" and "farce". `/end cars` is refused, and so is my own `And
   the goat took him off to the bars`. Right: "Mars" has the sound of "stars" (rule 1).
3. **Many everyday denials are read backward.** With `A lady who traveled by train / Lost her hat in the
   wind and the rain / She still hasn't found it / Or anything round it`, the reading says `Already
   settled: the loss ("lost", line 2), by "found"`, and `/about loss` is refused. Line 3 does the same with
   "nobody found", "hadn't found", "weren't found", "doesn't find" and "cannot find", but not with "has
   not found". Right: the loss hangs, since README.md says that a denied remedy doesn't count.
   - The other way round, `A lady who traveled by train / Hadn't lost any hat in the rain / And nobody
     died / And she doesn't feel sick` leaves a loss, a death and an illness hanging, and offers `And the
     hat was soon found out in Spain.` Right: none of them hangs (NOTES.md, on a trouble that's denied).
   - `A man who could never stop sneezing / Went out in the cold and was freezing / GOAT` has no illness,
     and `/about sneezing` is refused. Right: it hangs, as the poem doesn't deny it.
4. **The hero is given somebody else's pronoun.** In `A farmer who lived in Peru / Had a wife, and she
   lived in a shoe / He climbed on his goat / And he put on his coat`, my own `And he rode it away to the
   zoo` "picks up none of what was left hanging", and can't win. `/about farmer` and `more` bring `So she
   traded his coat and bought two.`, which says `I tie up the farmer (with "she")`. Right: the farmer is
   "he", so mine wins and that speech is false (rule 5).
5. **The favorite sort can be left out by luck.** Start from the notebook
   `{"winners":["moral","moral","moral","moral"],"lessons":[]}` with `--seed 4`, and type `A lady who
   wanted a wizard / Went out in a terrible blizzard / She climbed on a goat / And she put on her coat`.
   The first audition is absurd, romantic and twist, though `/taste` says that the Moralist goes first.
   `more` then brings the moral `A coat is no match for a lizard.` Right: a moral ending is first, as
   there's a new one that fits (rule 6). I saw this only on rhymes that have few words.
6. **"Named after" makes a man called After.** `A man who was named after Fred / Could never stop
   sneezing in bed / GOAT` lists "the man called After", and offers `So After went home and to bed.`
   Right: the poem has nobody of that name, so that ending picks nothing up (rule 3).
7. **An irregular plural isn't its noun.** In `A farmer who kept twenty mice / Owed a rich man for barrels
   of rice / He fell in a land / That was covered in sand`, my own `And the mouse ran away with the
   spice` "picks up none of what was left hanging". With `--seed 51`, `A farmer who lived upon rice / Had
   a mouse that he thought very nice / GOAT` has a rival that `drags in "mice" from nowhere`. Right:
   "mouse" and "mice" are one noun, as "owl" and "owls" are in an ending (rule 5).

### For the owner to decide
- **Some endings are sexual about a child or a daughter.** Nothing rules that out, but I doubt that it's
  wanted. The Nantucket limerick (`There once was a man from Nantucket / Who kept all his cash in a bucket
  / But his daughter, named Nan, / Ran away with a man`) and `/about Nan` bring `So he married poor Nan in
  Pawtucket.` and `So he picked up his daughter to suck it.` With no direction, a poem about a child of
  three got `So the man and his child kissed anew.`
- After `/line`, an ending can win by a pun, on a poem that it has nothing to do with. Type `A lady who
  lived in a trench / Had a cat that sat down on a bench / It was seen on a goat / Who was rowing a boat`,
  `/end French`, `/line 1 A can was left out in a trench` and `1`. `The poor lady can only speak French.`
  wins, by the can.
- A remedy counts in any sense, and for anything. The first poem of bug 7 has its debt settled by "a rich
  man" and its fall by "a land". README.md names only "found the cat", which does the same.
- A word that looks like a regular form gets no question, as README.md says. A line 1 that ends on
  "mores" gets endings on "doors" and "oars".
- Where lines 1 and 2 rhyme in both sounds, one is taken with no word of it, as README.md says. `A lady who
  wanted to bow / Went off to the end of the row` gets endings on "dough" and "show".
- A longer word's stress has to be on a beat, as NOTES.md says. So `And the goat simply trotted to Spain`
  can't win, and `A farmer who kept twenty mice` is said to stumble. Both read smoothly aloud.
- Rule 13 keeps a line exactly, but a tab in it becomes a space, and a pasted left-to-right mark (U+200E)
  becomes U+FFFD in the finished poem. A taught "McGee" is printed as "Mcgee".

## 2027-01-08, at 5d29e40
A second look, where the first didn't go. The program is the same, so the bugs above are still open.

### What I tried
- Names, places and trades as poems have them, words with two spellings or two lengths, and what
  becomes of a word after its lesson. All 18 openings with the roles reversed.
- 1,500 random poems, with `more` and `/about`. None panicked or took over 0.1 s. Of their 14,863
  endings I read 200, and every inflected word in the rest. I saw no misspelled form.
- Rule 12: on four poems, I ran three `/end`s each until nobody fitted. None missed an ending that 40
  seeds brought by luck, and none came twice. `/about` on a line of 2,000 nouns took under 1 s.
- CRLF, a byte-order mark, bad UTF-8, no last newline, an empty or relative `$XDG_STATE_HOME`, no
  `$HOME`, and a notebook of 500,000 winners. Nothing went wrong.

### Bugs, worst first
They're numbered on from those above, and run in the same way. SHE-GOAT is GOAT with "she" and "her".

8. **A place is taken for a creature or a thing, and endings pick up nothing else.**
   - Lear's `There was an old man of Cape Horn / Who wished he had never been born / So he sat on a chair
     / Till he died of despair` leaves "the cape" and "the horn" hanging, and offers `The old horn soon
     gave birth to a thorn.`
   - `There once was a man from Cape Cod / Whose habits were terribly odd / GOAT` offers `And they buried
     the cod with a rod.`
   - A "young lady of Turkey" has a turkey, and one "of Bath" has a bath. "From New Jersey" and "from Los
     Angeles" list people called Jersey and Angeles.
   - Right: none of these hangs, as NOTES.md says that a place name never does. So those endings pick up
     nothing that the poem mentions (rule 3).
9. **A trade decides the hero's sex, whatever the poem says.** Unlike bug 4, these have only one person.
   - In `A vicar who rode on her bike / Said she'd rather go out for a hike / SHE-GOAT`, my own `And she
     fell in a pond with a pike` "picks up none of what was left hanging", and can't win. `more` brings
     `But he swapped her old bike for a spike.`
   - `A nurse who had lost all his hair / Said he really did not seem to care / GOAT` offers `So she
     trained his old coat how to swear.`, and refuses my `And he rode it away to the fair`.
   - Right: the vicar is "she" and the nurse is "he". Both of mine win, since a pronoun for the hero
     picks the hero up (NOTES.md).
10. **A word is offered as its own rhyme, in its other spelling.** `A man who went out in pajamas / Was
    chased by a couple of llamas / GOAT` offers `The couple soon choked on pyjamas.` So ended all 600
    endings of seeds 1 to 200, and such an ending can win. `A man who was turning quite gray / Went out
    for a walk by the bay / GOAT` got 43 on "grey", as in `The goat is now totally grey.` with `--seed 4`.
    "Mustache" gets "moustache". Right: none is offered, as a word doesn't rhyme with itself (NOTES.md).
11. **A good ending can't win with "flower" or "tower" in the middle.** In `A lady who traveled by train /
    Had a flower she left in the rain / SHE-GOAT`, line 2 is called "a syllable short". So is my own `And
    the flower was washed down the drain`, which is refused. Right: both fit the beat, and mine wins, as
    `And her daisy was washed down the drain` does. The dictionary has FLOW-er, and NOTES.md calls it the
    same word in both sounds.
12. **A trouble hangs that the poem doesn't have.**
    - `Bill went for a walk in the rain / And was hit by a very slow train / GOAT` has nobody called Bill,
      and lists "the bill" as a trouble. `/about Bill` brings `And the bill was shipped off to a crane.`
    - `A man who was fired from his job / Went to live with a fellow named Bob / GOAT` lists "the fire".
      It offers `But he doused all the flames with a cob.`, which says that it ties the fire up.
    - Right: Bill is the hero, and there's no bill and no fire (rules 3 and 5).
13. **A name of two words is two people.** `A girl who was named Mary Jane / Went out for a walk in the
    rain / SHE-GOAT` lists "the girl called Mary" and "Jane", and offers `And Jane and the girl share a
    drain.` `/sort romantic` brings `And Mary loved Jane more than grain.` Right: there's one girl, so no
    ending ties up two (rule 5).
14. **A word that's taught with `nothing` loses a syllable in the plural.** Type `/teach bulge`, `nothing`,
    Enter and `thing`, and then `A man who went out in the rain / Had some bulges that gave him a pain /
    GOAT`. `/about bulges` brings `The goat and the bulges share a drain.`, and my own `And his bulges
    went off down the drain` is refused as "a syllable short". Right: "bulges" has two syllables, as
    "badges" does, by the regular ending. So mine wins, and the offer doesn't fit the beat (rule 2).
15. **A rival's rhyme word is called padding.** With `--seed 6`, `A man who went out on a tour / Was lost
    for a week on the moor / GOAT` offers `So the man turned out horribly poor.`, and No. 2 says `No. 3 is
    padded with "poor"`. `But it turned out the silver was old.` gets the same of "old". Right: that isn't
    said, as the word is the ending's rhyme and its point (rule 5).

### For the owner to decide
- Taking the offers in a lesson can remove the thing that it's about. In `A man who went out in the rain /
  Had a wombat he kept on a train / GOAT`, the wombat is listed as an object. `/about wombat` asks about
  it, and offers "other" for what it is. After `nothing`, Enter and Enter, it says `"wombat" isn't left
  hanging.` `/teach sneezing`, with Enter for what it is, removes an illness in the same way.
- A word can't be taught with its stress before its rhyme. For "rainbow" as a rhyme for "snow",
  `RAIN-bow` is refused, and `rain-BOW` is offered and saved. `And the rainbow was lost in the dough` then
  can't win, since "the stress is wrong".
- Some everyday words have just one of their usual sounds, a limit that README.md gives. "Again" doesn't
  rhyme with "rain", nor "pajamas" with "llamas", and "towel" has only one syllable.
- `/about the girl called Mary` copies "Left hanging" exactly, and gets `"called" isn't left hanging.`
- At an audition, `2.`, `No. 2` and `More!` bring the question again with no reason, and `I like 2` asks
  what "2" sounds like.
