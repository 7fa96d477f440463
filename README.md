# Wanted, a Fifth Line

This is a terminal program for anyone who is stuck on the last line of a limerick. You type the first
four lines. It finds the beat, notes the people, objects and troubles that you've left hanging, and has
three endings audition for the part. Each says what it ties up and what's wrong with its rivals.

## Finishing a limerick
Build the program, and start it:

    stet build
    tmp/main --seed 2 --notebook "$(mktemp -d)/notebook.json"

The two options make it run just as shown here, by fixing its luck and starting it with no past winners.
For everyday use, run `tmp/main` by itself. Now type these four lines:

    A lady who traveled by train
    Lost her hat in the wind and the rain
    It was seen on a goat
    Who was rowing a boat

It prints a reading of the poem's beat, its rhymes and what's "Left hanging", and then the audition:

    1. The old train was reduced to a stain.
         The Undertaker: It was always going to end like this. I tie up the train,
         and I answer "train" with "stain". No. 2 has been at the cheese again.
         No. 3 forgets all about the train.

    2. Then she posted the train to Ukraine.
         The Surrealist: Obviously. I tie up the lady (with "she") and the train,
         and I answer "train" with "Ukraine". No. 1 walks straight past the lady.
         No. 3 drags in "grain" from nowhere.

    3. But her hat was soon found in the grain.
         The Optimist: Good news, everyone. I tie up the lady (with "her"), the
         loss (with "found") and her hat, and I answer "train" with "grain". No. 1
         never mentions the loss. No. 2 forgets all about her hat.

    Who gets the part? Type a number, "more", "none", or an ending of your own.

Type `3`, and the limerick is finished:

        A lady who traveled by train
        Lost her hat in the wind and the rain
          It was seen on a goat
          Who was rowing a boat
        But her hat was soon found in the grain.

    Recent wins: happy 1. Next time the Optimist goes first.

In place of a number, you can type `more` for new endings, or `none` to give the poem up. An ending of
your own wins if it rhymes, fits the beat and picks something up. Type `/quit` to leave.

## Commands
| Type | To |
|-|-|
| `/about WORDS` | want endings that tie up all of these, named as "Left hanging" shows them |
| `/sort SORT` | want only happy, grim, absurd, moral, twist or romantic endings |
| `/end WORD` | want endings that end on this word, perhaps with a pronoun, as in "chuck it" |
| `/any` | drop every direction; a bare `/about`, `/sort` or `/end` drops just that one |
| `/line N TEXT` | replace your line N, from 1 to 4 |
| `/swap` | reverse the roles, so that it writes four lines and picks the best of your endings |
| `/teach WORD`, `/forget WORD` | teach it a word, or take that back |
| `/taste` | see which sorts have been winning |
| `/new`, `/help`, `/quit` | start another poem, list the commands, or leave |

The first five work only once your own four lines have been read. Neither they nor `/teach` work while
you're being asked about a word.

**Directing the audition.** `/sort grim`, `/about her hat` and `/end drain` are *directions*. Together
they bring endings such as "Now the ghost of her hat haunts the drain." Each replaces the last of its
kind, and they hold until the poem ends. A directed audition searches all that the program can write, so
"Nobody fits that" means that no new ending fits, whatever the seed.

**Changing a line.** `/line 4 Who was sailing a boat` brings a fresh reading, but no audition until you
ask for one. Your directions stay, no ending comes twice, and the endings last shown keep their numbers.

**Teaching a word.** If a rhyme word isn't among the 5,800 or so that the program knows, it asks for a
*lesson*: a word that rhymes with it, its syllables, and what it is. At each question, `yes` or `y` takes
what's offered for Enter, `no` or `n` brings the question again, and `skip` drops the lesson. If it says a
word wrongly, `/teach` puts that right, and `more` brings endings for the sound that you taught.

**What it remembers.** The sort of ending that has been winning goes first next time. Winners and taught
words are kept in the *notebook*, which is fifth-line/notebook.json under `$XDG_STATE_HOME`, or else under
~/.local/state. `--notebook FILE` names another file.

**Poems with a child.** These get no romantic endings, and no other ending with a word of courtship,
undress or sexual suggestion, such as "kiss", "wed" or "nude". `/sort romantic` is refused. Your own
endings are judged as for any poem.

NOTES.md has the finer rules.

## What's proved, and what's only tested
The proofs say what can't happen, so it's only tested that there are endings to offer, and that a good
answer makes a lesson. They have two other limits:
- They begin once a line has been taken in and split into words, which drops accents and punctuation.
- They take the dictionary as they find it. "Rhymes" and "fits the beat" mean by the dictionary, even
  where it's wrong.

A *thread*, below, is a person, an object or a trouble that's listed under "Left hanging". The *hero* is
the first person or creature in the poem, and a *remedy* is a word that puts a trouble right, as "found"
does a loss.

**Endings.** It's **proved**, in either role, that every ending that's offered or wins:
- can be said so that it ends on the first line's rhyme, in a different word. So none is offered or
  wins while that rhyme is unknown;
- has stresses that fit three beats, and only known words unless you wrote it;
- picks up a thread by name, by the hero's pronoun or by a remedy. Every thread starts from a word of
  the poem.

All three go by the dictionary as it is after any lessons. For a winner, they're proved against the
four lines of the finished poem. For an offer, they're proved against the lines that the audition is
given, and it's only tested that those are the poem's latest.

It's also proved that your poem is finished only by the ending that was last shown with the number
that you typed, or by one of your own. With the roles reversed, the winner finishes the poem that
was set.

These are only tested: which words are threads and which are places, what a thread is called, and
whether it's one thing or several; who the hero is, and whether that's a "he" or a "she"; the layout of
the finished poem; that an ending rhymes in the sound that it means; and that it's a sentence. The tests
list every word that a pattern can leave out, and try every wording for its first verb, but they don't
parse English.

**Children.** It's **proved** that if any of the four lines has a word for a child, no ending that's
offered in either role, or that wins by its number, is of the romantic sort or has a word that's on the
list of suggestive ones.

These are only tested: recognizing those words in all their forms; that `/sort romantic` is refused; and
that the innocent endings are still offered. The list was written by hand, and nothing checks that it's
complete.

**Troubles.** It's **proved** that a trouble that the program has noted is called settled only if the
poem has a remedy's word for it, such as "found", and the next word doesn't set that aside, as in
"found nothing". The proof doesn't look at the words before the remedy, or ask what was found.

These are only tested: which words are troubles and remedies; that a remedy does settle an earlier
trouble; which words deny, and how far; and, for just a few wordings, that a remedy that's only sought
settles nothing.

**Changing a line.** It's **proved** that each line of your finished poem is the one that was read from
your last `/line` for that number, even if you skipped its lesson, or else the one that was read at the
start. It's also proved that `/line` asks about no line but the new one, and about that only if its
rhyme is unknown.

These are only tested: reading the number and the text from the command, and when it's refused; that an
unknown rhyme word does get its question; the new reading; that no audition follows and no ending comes
twice; and whether a line or a lesson is blamed for an ending that no longer fits.

**Directions.** It's **proved** that every ending that's offered has the sort, the last word and the
threads of the directions that were last announced. It's also proved that a poem starts with no
directions, and that a refused command changes none.

These are only tested: reading a command, and whether it's refused; which thread a word names, before or
after a lesson or a changed line; the wording of "Wanted"; and that the search misses nothing. That's
compared with a slow list of every ending on small poems, and with what luck brings on a crowded one.

**What the endings say.** It's **proved** that the list of what an ending ties up has all of the
threads that it picks up and no others, and that a rival that's said to drop a thread, borrow line
2's rhyme word, or add a word that the poem doesn't have, really does. That goes by spelling, and not
by meaning. So "mice" needn't count as "mouse", and any "his" counts for a hero who is "he", even in a
poem with two men.

These are only tested: putting all that into words, with the right rival's number; the beat that's
shown, with any word that's said to be mumbled; and leaving out puns, such as "can speak" for a tin can.
An ending that has been shown isn't checked for puns again after a lesson or a changed line.

**Lessons.** It's **proved** that:
- a word's sound is listed, taught, or worked out from such a word and a regular ending;
- a lesson gets its sound in only three ways: from Enter or a plain yes to the word that's offered,
  from `nothing`, or from a known word that you give as an example;
- that example begins your answer, or follows an opening such as "rhymes with". It isn't "none",
  "okay", "sure" or "nope", and the answer has no yes, no or skip in it;
- neither the example nor the word that's offered has two sounds as it was typed ("nice" has one, but
  "Nice" has two). The exceptions are a word such as "fire", which is the same word in both sounds, and
  an offer whose sound line 2 was found to have settled;
- a skip at any question leaves no lesson, and no lesson is kept that the questions didn't give.

These are only tested: the sounds and syllables of the regular endings and of a leaning pronoun, the
list of words such as "fire", finding that line 2 has settled a sound, that a question names the word
that it offers, when a question is asked, a lesson's syllables and role, and that a taught word is then
used.

**Winners.** Your favorite is the sort that won most of the last eight rounds. A tie goes to the later
winner. It's **proved** that:
- each win is added to the winners, and a run starts from those in the notebook;
- four wins running always make a favorite;
- unless you direct a sort, the favorite is shown first if it's among the new endings that were written
  for that audition. With no directions, the program writes only a random few of those that it could,
  so it may miss the favorite.

Judging the sort of your own ending, and which of yours is best, is only tested.

**The notebook.** It's **proved** that a save keeps every winner that the file holds, and every lesson
about another word, up to the point where they're turned into JSON. It's also proved that nothing else
writes a file. It's only tested that they're written as JSON and read back, that they survive a crash,
a second session or a file that's damaged meanwhile, and that an error names the file. That each lesson
has syllables and a sound is checked at run time.

**The dictionary.** The pronunciations in src/words/ were written by hand. Tests check each word's stress
marks against its rhyme, most words' last consonant against their spelling, and that some fifty everyday
words with two sounds have both. Nothing checks a word against real speech, or that an ending makes sense.

## Limits
### Exceptions to the rules that must always hold
NOTES.md numbers those rules. The program is known to break them in these cases, which the proofs don't
cover.
- **An ending may not rhyme (rules 1 and 4).** Dots and accents are dropped, so "L.A." is read as ending
  on "a", and "rosé" as "rose". You aren't asked about either, and you get endings on "huh" and "hose".
- **A word may be offered as its own rhyme (rule 1).** Its other spelling counts as another word, so
  "pajamas" gets "pyjamas", "gray" gets "grey", and "mustache" gets "moustache".
- **An ending may miss the beat (rule 2).** The plural of a word that's taught with `nothing` gains no
  syllable, so "bulges" counts as one. A good ending of yours can be refused for the same reason.
- **An ending may tie up something that isn't in the poem, and say so (rules 3 and 5).** "Named after
  Fred" makes a man called After, and "named Mary Jane" makes two people. "Bill" at the start of a line
  is a bill, and "was fired" is a fire. After `/line`, an ending that was already shown can win by a pun,
  as "can only speak French" does for a tin can.
- **A criticism may be unfair (rule 5).** An irregular plural isn't known as its noun, so a rival is said
  to drag in "mice" though the poem has a mouse, and your own "mouse" doesn't pick up its mice. "Poor"
  and "old" are called padding even where they're the rival's rhyme word.
- **Your favorite sort may be left out by luck (rule 6).** This has been seen only with no directions, on
  rhymes that have few words, such as "wizard". `more` may then bring it.
- **A finished line may differ from what you typed (rule 13).** A tab becomes a space, and a control
  character, such as a pasted left-to-right mark, becomes U+FFFD.

### Sounds and the beat
Rules 1 and 2 go by the dictionary, so where it's wrong, an ending can be wrong to your ear too.
- An unlisted word that looks like a known one with a regular ending is taken to sound that way, with no
  question. So "mores" gets endings on "doors".
- If a word with two sounds rhymes with its partner in both or in neither, one is taken with no
  question. "Bow" with "row" gets endings on "show".
- Some words have just one of their usual sounds. "Again" doesn't rhyme with "rain", nor "pajamas" with
  "llamas". "Towel" has one syllable, and "traveling" and "listening" have three.
- In the middle of a line, "flower" and "tower" have one syllable, so a good ending can be refused as
  short. There "present" and its like may get the wrong stress, unless a word such as "a" or "to" shows it.
- A longer word's stress has to be on a beat, so "And the goat simply trotted to Spain" can't win.

### Reading a poem
- A remedy counts in any sense, and for anything. "Found the cat" settles a lost hat, "a rich man" a
  debt, "a land" a fall, and "Happy Valley" a sorrow.
- A denial reaches only two words, so "hasn't ever quite found it" counts as found. Two denials don't
  cancel.
- A name's sex isn't known, so "a farmer met Sue, and she..." makes the farmer "she". "Himself" and
  "herself" aren't counted, and "a vicar, a lady" is two people.
- Places are told by their capitals and the word before. So "Santa Cruz", "King's Lynn", "cape cod" and
  "on Cape Cod" are missed, while the unknown name in "to Quentin" is taken for a place.
- A child is told by a list of words, in any sense. So a grown-up son or a goat's kid counts, but "Tommy,
  aged six" and a "lassie" don't.
- The words that are kept from a poem with a child are in src/suggestive.txt. Doubtful ones are there too,
  so an ending can't name even the poem's own "bed", "pet" or "wife". The list can't catch a double
  meaning that's made of innocent words, or an indecent word that it lacks and that you teach.

### Lessons and commands
- A yes, a no or a skip can't be given as the rhyming word or the syllables, and nor can `nothing` be the
  rhyming word. For a word that rhymes with "no", type another, such as "go".
- A word can't be taught with its stress before its rhyme. To rhyme with "snow", "rainbow" is rain-BOW.
- Agreeing to "other" for what a word is can take it out of "Left hanging", even in the lesson that
  `/about wombat` brings.
- A taught noun that looks plural is one thing only after "a", "an" or "one". So "his lens" is several,
  and so is "a plastic lens", as the dictionary has "plastic" only as a noun.
- A taught name keeps only its first capital, so "McGee" is printed as "Mcgee".
- `/about` doesn't take "called". For "the girl called Mary", type `/about girl` or `/about Mary`.
- At an audition, `2.`, `No. 2` and `More!` bring the question again with no reason. `I like 2` is taken
  for an ending, so you're asked what "2" sounds like.

## Working on it
`stet prove --thorough` proves the claims, and `stet test --thorough --scripts` runs the tests. In src/,
start at partner.stet, which takes a poem from its four lines to its winner. command.stet lists the
commands, threads.stet finds what's left hanging, writer.stet writes endings from patterns.txt, and
judge.stet judges them. A module's tests are beside it, and src/scenes/ has tests of whole sessions, by
subject.
