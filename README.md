# Wanted, a Fifth Line

A limerick partner for the terminal. Type four lines, and it finds the beat, notes the people,
objects and troubles that you've left hanging, and has three endings audition for the part. Each
says what it ties up and what's wrong with its rivals.

    stet build    # writes tmp/main
    tmp/main

With `tmp/main --seed 2` and no winners yet, these four lines

    A lady who traveled by train
    Lost her hat in the wind and the rain
    It was seen on a goat
    Who was rowing a boat

get a reading, and then these:

    1. The old train was reduced to a stain.
         The Undertaker: It was always going to end like this. I tie up the train,
         and I answer "train" with "stain". No. 2 has been at the cheese again.
         No. 3 forgets all about the train.

    2. Then she posted the train to Ukraine.
         The Surrealist: Obviously. I tie up the lady (with "she") and the train,
         and I answer "train" with "Ukraine". No. 1 walks straight past the lady.
         No. 3 drags in "grain" from nowhere.

    3. But her hat was soon found in the grain.
         The Optimist: Good news, everyone. I tie up the lady (with "her"), the
         loss (with "found") and her hat, and I answer "train" with "grain". No. 1
         never mentions the loss. No. 2 forgets all about her hat.

Answer with a number, `more`, `none` or an ending of your own. An ending is happy, grim, absurd,
moral, a twist or romantic, and the sort that has been winning goes first next time. If a rhyme word
isn't among the 5,800 or so that the program knows, it asks what the word sounds like.

Once your lines have been read, you can direct the audition. `/sort grim`, `/about her hat` and
`/end drain` add up to

    Wanted: grim, about her hat, ending on "drain".

and bring endings such as "Now the ghost of her hat haunts the drain." Each direction replaces the
last of its kind, and they hold until the poem ends. A directed audition searches all that the
program can write, so "Nobody fits that" means that no new ending fits, whatever the seed.

You can also change a line, as with `/line 4 Who was sailing a boat`. That brings a fresh reading, but
no audition until you ask for one. Your directions stay, no ending comes twice, and the endings last
shown keep their numbers. One of them can win so long as it still rhymes and picks something up.

A poem with a child in it gets no romantic endings, and no other ending with a word of courtship,
undress or sexual suggestion, such as "kiss", "wed" or "nude". `/sort romantic` is refused, and if
`/line` brings the child in, a shown ending that's now ruled out can't win. Your own endings are judged
as for any poem. Both halves of this go by lists of words, in any sense:
- A child is a baby, babe, infant, toddler, tot, tyke, child, kid, kiddie, brat, waif, teen, teenager,
  youngster, pupil, boy, girl, lad, laddie, lass, son, daughter, niece or nephew, perhaps plural,
  possessive or after "grand", "step" or "school". So a grown-up son or a goat's kid counts. A child
  who's known only by name or age, as in "Tommy, aged six", or by another word, such as "lassie", doesn't.
- The words that are left out are in src/suggestive.txt. Doubtful ones are there too, so an ending
  can't name even the poem's own "bed", "pet" or "wife". The list can't catch a double meaning that's
  made of innocent words, or an indecent word that it lacks and that you teach.

The hero is the first person or creature in the poem. A word such as "man", "king" or "nun" makes the
hero "he" or "she", but a trade or rank that either may hold, such as "vicar" or "nurse", doesn't. Then
the first "he", "him", "his", "she" or "her" decides, with "he'd" and its like, unless it comes after
another person of that sex. If they all do, the first still decides. So a farmer who "had a wife, and
she lived in a shoe" is "he" if a "he" follows, and otherwise "she". A name's sex isn't known, so "a
farmer met Sue, and she..." makes the farmer "she". "Himself" and "herself" aren't counted, and "a vicar,
a lady" is two people.

Capitalized words that run on straight after "from", "in", "of", "to", "at" or "near" are one place, and
none of them hangs. Punctuation or "I" ends the run. It's no place if it begins with a known name or a
word for a person, as in "a friend of Bill", or if every word of the line has a capital. So "Santa Cruz"
and "King's Lynn" are missed, as are "cape cod" and "on Cape Cod", while the unknown name in "to Quentin"
is taken for a place.

A trouble that's denied doesn't hang, and a remedy that's denied settles nothing. The denials are "no",
"not", "never", "without", "nor", "neither", "cannot", "nobody", "none", "nothing" and any word that ends
in "n't". One reaches two words, but never past "and", "but" or a form of "stop" or "help". So "never stop
sneezing" leaves the sneeze hanging, but "hasn't ever quite found it" is too far, and counts as found.
Two denials don't cancel.

A trouble that the poem has put right, as with "he found it", is called settled, and isn't left
hanging. The word after the remedy can set it aside, so "found nothing", "found an old shoe" and
"found himself cold" leave a lost hat hanging. That's a rule of thumb, which "found the cat" still
fools, and so does a remedy's word in a place, as in "a sad man from Happy Valley".

At each question about a word, `yes` or `y` takes what's offered for Enter, `no` or `n` brings the
question again, and `skip` drops the lesson. So these answers can't be given as the rhyming word or
as the syllables, and nor can `nothing` be the rhyming word. For a word that rhymes with "no", type
another, such as "go". A reply such as `okay`, `none`, `yes please` or `I don't know` teaches
nothing, and brings the question again.

Spelling can't settle every sound. An unlisted word that looks like a known one with a regular ending
is taken to sound that way, with no question. If that's wrong, `/teach` puts it right. "Juggling"
and "chuckling" have two syllables, but "traveling" and "listening" count as three until they're
taught.

A taught noun that looks plural, such as "lens", is one thing only in a poem that first has it after
"a", "an" or "one", with up to two adjectives between. So "his tomatoes" are several, but so is "his
lens". So is "a plastic lens", as the dictionary has "plastic" only as a noun.

Some words have two sounds, such as "read", "bow" and "tears". Such a word can't teach a sound, so
you're asked for another. At the end of a line, it's said in the way that rhymes with its partner.
Where its partner rhymes with neither sound, or with both, one is taken with no question. If that's
the wrong one, `/teach` puts it right, and `more` brings endings for the sound that you taught.

| Type | To |
|-|-|
| `/line N TEXT` | replace your line N, from 1 to 4 |
| `/about WORDS` | want endings that tie up all of these, named as "Left hanging" shows them |
| `/sort SORT` | want only happy, grim, absurd, moral, twist or romantic endings |
| `/end WORD` | want endings that end on this word, perhaps with a pronoun, as in "chuck it" |
| `/any` | drop every direction; a bare `/about`, `/sort` or `/end` drops just that one |
| `/swap` | reverse the roles: it writes four lines and judges your endings |
| `/teach WORD`, `/forget WORD` | teach it a word, or take that back |
| `/taste` | see which sorts have been winning |
| `/new`, `/help`, `/quit` | start another poem, list the commands, or leave |

Winners and taught words are kept in fifth-line/notebook.json, under `$XDG_STATE_HOME` or else
~/.local/state. `--notebook FILE` names another file. NOTES.md has the finer rules.

## What's proved, and what isn't
The proofs say what can't happen, so it's only tested that there are endings to offer, and that a good
answer makes a lesson. They have two other limits:
- They begin once a line has been taken in and split into words, which drops accents and punctuation.
- They take the dictionary as they find it. "Rhymes" and "fits the beat" mean by the dictionary, even
  where it's wrong.

A *thread*, below, is a person, an object or a trouble that's listed under "Left hanging".

**Endings.** It's **proved**, in either role, that every ending that's offered or wins:
- can be said so that it ends on the first line's rhyme, in a different word. So none is offered or
  wins while that rhyme is unknown;
- has stresses that fit three beats, and only known words unless you wrote it;
- picks up a thread by name, by the hero's pronoun or by a remedy. Every thread starts from a word of
  the poem.

All three go by the dictionary as it is after any lessons. For a winner, they're proved against the
four lines of the finished poem. For an offer, they're proved against the lines that the audition is
given, and it's only tested that those are the poem's latest.

It's also proved that your poem is finished only by the ending that was last shown with the number
that you typed, or by one of your own. With the roles reversed, the winner finishes the poem that
was set.

Only tested: which words are threads and which are places, what a thread is called, and whether it's one
thing or several; who the hero is, and whether that's a "he" or a "she"; the layout of the finished poem;
that an ending rhymes in the sound that it means; and that it's a sentence. The tests list every word that
a pattern can leave out, and try every wording for its first verb, but they don't parse English.

**Children.** It's **proved** that if any of the four lines has a word for a child, no ending that's
offered in either role, or that wins by its number, is of the romantic sort or has a word that's on the
list of suggestive ones.

Only tested: recognizing those words in all their forms; that `/sort romantic` is refused; and that the
innocent endings are still offered. The list was written by hand, and nothing checks that it's complete.

**Troubles.** It's **proved** that a trouble that the program has noted is called settled only if the
poem has a remedy's word for it, such as "found", and the next word doesn't set that aside, as in
"found nothing". The proof doesn't look at the words before the remedy, or ask what was found.

Only tested: which words are troubles and remedies; that a remedy does settle an earlier trouble; which
words deny, and how far; and, for just a few wordings, that a remedy that's only sought settles nothing.

**Changing a line.** It's **proved** that each line of your finished poem is the one that was read from
your last `/line` for that number, even if you skipped its lesson, or else the one that was read at the
start. It's also proved that `/line` asks about no line but the new one, and about that only if its
rhyme is unknown.

Only tested: reading the number and the text from the command, and when it's refused; that an unknown
rhyme word does get its question; the new reading; that no audition follows and no ending comes twice;
and whether a line or a lesson is blamed for an ending that no longer fits.

**Directions.** It's **proved** that every ending that's offered has the sort, the last word and the
threads of the directions that were last announced. It's also proved that a poem starts with no
directions, and that a refused command changes none.

Only tested: reading a command, and whether it's refused; which thread a word names, before or after
a lesson or a changed line; the wording of "Wanted"; and that the search misses nothing. That's
compared with a slow list of every ending on small poems, and with what luck brings on a crowded one.

**What the endings say.** It's **proved** that the list of what an ending ties up has all of the
threads that it picks up and no others, and that a rival that's said to drop a thread, borrow line
2's rhyme word, or add a word that the poem doesn't have, really does. That goes by spelling, and not
by meaning. So "mice" needn't count as "mouse", and any "his" counts for a hero who is "he", even in a
poem with two men.

Only tested: putting all that into words, with the right rival's number; the beat that's shown, with
any word that's said to be mumbled; and leaving out puns, such as "can speak" for a tin can. An ending
that has been shown isn't checked for puns again after a lesson or a changed line.

**Lessons.** It's **proved** that:
- a word's sound is listed, taught, or worked out from such a word and a regular ending;
- a lesson gets its sound in only three ways: from Enter or a plain yes to the word that's offered,
  from `nothing`, or from a known word that you give as an example;
- that example begins your answer, or follows an opening such as "rhymes with". It isn't "none",
  "okay", "sure" or "nope", and the answer has no yes, no or skip in it;
- neither the example nor the word that's offered has two sounds as it was typed ("nice" has one, but
  "Nice" has two). The exceptions are a word such as "fire", which is the same word in both sounds, and
  an offer whose sound line 2 was found to have settled;
- a skip at any question leaves no lesson, and no lesson is kept that the questions didn't give.

Only tested: the sounds and syllables of the regular endings and of a leaning pronoun, the list of
words such as "fire", finding that line 2 has settled a sound, that a question names the word that
it offers, when a question is asked, a lesson's syllables and role, and that a taught word is then
used.

**Winners.** Your favorite is the sort that won most of the last eight rounds. A tie goes to the later
winner. It's **proved** that:
- each win is added to the winners, and a run starts from those in the notebook;
- four wins running always make a favorite;
- unless you direct a sort, the favorite is shown first if it's among the new endings that were written
  for that audition. With no directions, the program writes only a random few of those that it could,
  so it may miss the favorite.

Judging the sort of your own ending, and which of yours is best, is only tested.

**The notebook.** It's **proved** that a save keeps every winner that the file holds, and every lesson
about another word, up to the point where they're turned into JSON. It's also proved that nothing else
writes a file. It's only tested that they're written as JSON and read back, that they survive a crash,
a second session or a file that's damaged meanwhile, and that an error names the file. That each lesson
has syllables and a sound is checked at run time.

The pronunciations in src/words/ were written by hand. Tests check each word's stress marks against
its rhyme, and most words' last consonant against their spelling. But nothing checks a word against real
speech, or that an ending makes sense. A word
counts as having two sounds only if both are listed there, which is tested for some fifty everyday
spellings. In the middle of a line, one such as "present" takes its stress from the words just before
it, as in "a present" and "to present". With no such clue, it may be given the other word's stress.
