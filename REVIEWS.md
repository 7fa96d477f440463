# Reviews

## 2027-01-08, at b3da953

### What I tried
- `/line`: 400 runs of changed lines among directions and `more`. The last reading was always that of
  the same four lines typed afresh, the finished poem had them, and no ending came twice.
- 1,000 random sessions of lessons, commands and odd text in both roles, 300 `more`s, a line of 5,000
  words and a word of 100,000 letters. None panicked, and none of the long ones took over 3 s.
- The notebook: empty, cut short, another program's JSON, behind a link, in a missing folder, and with
  20 sessions winning at once. I also piped the program into itself. Nothing was lost.
- Well-known limericks, ordinary phrases near each rule, and a read through the word lists.

### Bugs, worst first
Each was run with `--seed 1` and a new notebook, unless it says otherwise. A slash separates lines, and
GOAT stands for `He climbed on a goat / And he put on his coat`.

1. **A poem that ends line 1 on "L.A." or "rosé" gets endings that don't rhyme, with no question.**
   - `There once was a man from L.A. / Who ate nothing but carrots all day / GOAT` says
     `"A" doesn't rhyme with "day"`, and offers `But the name of his coat was just "huh!"` and two more
     on "duh" and "huh". "U.S.A." does the same.
   - `A lady who ordered rosé / Had it brought to her room on a tray / She climbed on a goat / And she
     put on her coat` gets endings on "hoes", "hose" and "froze".
   - Right: endings that rhyme with "day", or a question about the word (SPEC.md, and rules 1 and 4).
2. **"Mars" rhymes with "farce", and not with "stars".**
   `There once was a creature from Mars / Who liked to look up at the stars / GOAT` is told that the two
   don't rhyme, and gets endings on "sparse" and "farce". `/end cars` is refused, and so is my own `And
   the goat took him off to the bars`. Right: "Mars" has the sound of "stars" (rule 1).
3. **Many everyday denials are read backward.** With `A lady who traveled by train / Lost her hat in the
   wind and the rain / She still hasn't found it / Or anything round it`, the reading says `Already
   settled: the loss ("lost", line 2), by "found"`, and `/about loss` is refused. Line 3 does the same with
   "nobody found", "hadn't found", "weren't found", "doesn't find" and "cannot find", but not with "has
   not found". Right: the loss hangs, since README.md says that a denied remedy doesn't count.
   - The other way round, `A lady who traveled by train / Hadn't lost any hat in the rain / And nobody
     died / And she doesn't feel sick` leaves a loss, a death and an illness hanging, and offers `And the
     hat was soon found out in Spain.` Right: none of them hangs (NOTES.md, on a trouble that's denied).
   - `A man who could never stop sneezing / Went out in the cold and was freezing / GOAT` has no illness,
     and `/about sneezing` is refused. Right: it hangs, as the poem doesn't deny it.
4. **The hero is given somebody else's pronoun.** In `A farmer who lived in Peru / Had a wife, and she
   lived in a shoe / He climbed on his goat / And he put on his coat`, my own `And he rode it away to the
   zoo` "picks up none of what was left hanging", and can't win. `/about farmer` and `more` bring `So she
   traded his coat and bought two.`, which says `I tie up the farmer (with "she")`. Right: the farmer is
   "he", so mine wins and that speech is false (rule 5).
5. **The favorite sort can be left out by luck.** Start from the notebook
   `{"winners":["moral","moral","moral","moral"],"lessons":[]}` with `--seed 4`, and type `A lady who
   wanted a wizard / Went out in a terrible blizzard / She climbed on a goat / And she put on her coat`.
   The first audition is absurd, romantic and twist, though `/taste` says that the Moralist goes first.
   `more` then brings the moral `A coat is no match for a lizard.` Right: a moral ending is first, as
   there's a new one that fits (rule 6). I saw this only on rhymes that have few words.
6. **"Named after" makes a man called After.** `A man who was named after Fred / Could never stop
   sneezing in bed / GOAT` lists "the man called After", and offers `So After went home and to bed.`
   Right: the poem has nobody of that name, so that ending picks nothing up (rule 3).
7. **An irregular plural isn't its noun.** In `A farmer who kept twenty mice / Owed a rich man for barrels
   of rice / He fell in a land / That was covered in sand`, my own `And the mouse ran away with the
   spice` "picks up none of what was left hanging". With `--seed 51`, `A farmer who lived upon rice / Had
   a mouse that he thought very nice / GOAT` has a rival that `drags in "mice" from nowhere`. Right:
   "mouse" and "mice" are one noun, as "owl" and "owls" are in an ending (rule 5).

### For the owner to decide
- **Some endings are sexual about a child or a daughter.** Nothing rules that out, but I doubt that it's
  wanted. The Nantucket limerick (`There once was a man from Nantucket / Who kept all his cash in a bucket
  / But his daughter, named Nan, / Ran away with a man`) and `/about Nan` bring `So he married poor Nan in
  Pawtucket.` and `So he picked up his daughter to suck it.` With no direction, a poem about a child of
  three got `So the man and his child kissed anew.`
- After `/line`, an ending can win by a pun, on a poem that it has nothing to do with. Type `A lady who
  lived in a trench / Had a cat that sat down on a bench / It was seen on a goat / Who was rowing a boat`,
  `/end French`, `/line 1 A can was left out in a trench` and `1`. `The poor lady can only speak French.`
  wins, by the can.
- A remedy counts in any sense, and for anything. The first poem of bug 7 has its debt settled by "a rich
  man" and its fall by "a land". README.md names only "found the cat", which does the same.
- A word that looks like a regular form gets no question, as README.md says. A line 1 that ends on
  "mores" gets endings on "doors" and "oars".
- Where lines 1 and 2 rhyme in both sounds, one is taken with no word of it, as README.md says. `A lady who
  wanted to bow / Went off to the end of the row` gets endings on "dough" and "show".
- A longer word's stress has to be on a beat, as NOTES.md says. So `And the goat simply trotted to Spain`
  can't win, and `A farmer who kept twenty mice` is said to stumble. Both read smoothly aloud.
- Rule 13 keeps a line exactly, but a tab in it becomes a space, and a pasted left-to-right mark (U+200E)
  becomes U+FFFD in the finished poem. A taught "McGee" is printed as "Mcgee".
