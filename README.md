# Wanted, a Fifth Line

A limerick partner for the terminal. Type four lines, and it finds the beat, notes the people,
objects and troubles that you've left hanging, and has three endings audition for the part. Each
says what it ties up and what's wrong with its rivals.

    stet build    # writes tmp/main
    tmp/main

With `tmp/main --seed 2` and no winners yet, these four lines

    A lady who traveled by train
    Lost her hat in the wind and the rain
    It was seen on a goat
    Who was rowing a boat

get a reading, and then these:

    1. But the rain had been planned by a crane.
         The Turncoat: Nothing is as it seems. I tie up the rain, and I answer
         "train" with "crane". No. 2 never mentions the rain. No. 3 has to mumble
         "run" to keep time.

    2. Now the train and her hat live in Maine.
         The Matchmaker: Love finds a way. I tie up the lady (with "her"), the
         train and her hat, and I answer "train" with "Maine". No. 1 forgets all
         about the lady. No. 3 forgets all about the train.

    3. And her hat had run off to Ukraine.
         The Surrealist: I came in through the teapot. I tie up the lady (with
         "her") and her hat, and I answer "train" with "Ukraine". No. 1 never
         mentions her hat. No. 2 has confetti for brains.

Answer with a number, `more`, `none` or an ending of your own. An ending is happy, grim, absurd,
moral, a twist or romantic, and the sort that has been winning goes first next time. If a rhyme word
isn't among the 5,800 or so that the program knows, it asks what the word sounds like.

At each question about a word, `yes` or `y` takes what's offered for Enter, `no` or `n` brings the
question again, and `skip` drops the lesson. So these answers can't be given as the rhyming word or
as the syllables, and nor can `nothing` be the rhyming word. For a word that rhymes with "no", type
another, such as "go".

Spelling can't settle every sound. An unlisted word that looks like a known one with a regular ending
is taken to sound that way, with no question. If that's wrong, `/teach` puts it right.

Some words have two sounds, such as "read", "bow" and "tears". Such a word can't teach a sound, so
you're asked for another. At the end of a line, it's said in the way that rhymes with its partner.
Where its partner rhymes with neither sound, or with both, one is taken with no question. If that's
the wrong one, `/teach` puts it right, and `more` brings endings for the sound that you taught.

| Type | To |
|-|-|
| `/swap` | reverse the roles: it writes four lines and judges your endings |
| `/teach WORD`, `/forget WORD` | teach it a word, or take that back |
| `/taste` | see which sorts have been winning |
| `/new`, `/help`, `/quit` | start another poem, list the commands, or leave |

Winners and taught words are kept in fifth-line/notebook.json, under `$XDG_STATE_HOME` or else
~/.local/state. `--notebook FILE` names another file. NOTES.md has the finer rules.

## What's proved, and what isn't
Every ending is checked before it's offered, and it's **proved** that one can't reach the audition
unless, by the dictionary:
- one way to say it ends on the first line's rhyme, in a different word, so nothing is offered on an
  unknown rhyme;
- all of its words are known, and their stresses fit three beats;
- it has a word that picks up a hanging thread, and every thread starts from a word of the poem.

It's also proved that:
- the list of what an ending ties up has all of the threads that it picks up, and no others;
- a rival that's found to drop a thread, borrow line 2's rhyme word, or add a word that the poem
  doesn't have, really does;
- the favorite sort has at least as many recent wins as any other and is called first, and the sort
  that's called first gets the first seat if it has a new ending;
- a change to the notebook loses no winner, and no lesson about another word.

These are **only tested**: splitting text into words and looking them up, deciding which words are
threads and which pick one up, that there are endings to offer, that an ending rhymes in the sound
that it means and keeps its helping verbs, the beat that's shown, the questions about unknown words
and the sound that a lesson saves, the wording of all that's printed, the judging of your own
endings, and that the saved notebook survives a crash or a second session.

The pronunciations in src/words/ were written by hand. Tests check each word's stress marks against
its rhyme, but nothing checks either against real speech, or that an ending makes sense. A word
counts as having two sounds only if both are listed there, and "bass" and "refuse" have one each.
