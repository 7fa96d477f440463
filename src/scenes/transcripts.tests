// Whole sessions, word for word. They show when a seed's auditions change, as they will if the
// vocabulary, the patterns or the order of drawing lots does.
import server/scenarios { write_file }
import ../main { play, with_tool }
import ../samples { goat, peru, train }
import ./wording { greeting, no_rhyme_for_orange, try_again, who_gets_it }

const train_reading = """
  The beat:
    a LAdy who TRAVeled by TRAIN
    lost her HAT in the WIND and the RAIN
      it was SEEN on a GOAT
      who was ROWing a BOAT
  The rhymes: "train" rhymes with "rain", and "goat" rhymes with "boat".
  Left hanging:
    People and creatures: the lady (line 1), the goat (line 3)
    Objects: the train (line 1), her hat (line 2), the wind (line 2), the boat
    (line 4)
    Troubles: the loss ("lost", line 2), the rain (line 2)
  """

test "a twist wins the second audition, and the next run begins with one" with scenarios {
  with_tool(() => {
    typed = "{peru}/4/more/3"
    expect play(typed, "--notebook book --seed 3") == """
      {greeting}

      The beat:
        there WAS an old MAN from peRU
        who DREAMED he was EATing his SHOE
          he aWOKE in the NIGHT
          with a TERrible FRIGHT
      The rhymes: "Peru" rhymes with "shoe", and "night" rhymes with "fright".
      Left hanging:
        People and creatures: the man (line 1)
        Objects: his shoe (line 2)
        Troubles: the fright (line 4)

      1. Now the fright is afraid of a brew.
           The Surrealist: It's the only logical outcome. I tie up the fright, and I
           answer "Peru" with "brew". No. 2 enjoys funerals too much. No. 3 never
           mentions the fright.

      2. The fright then pursued him to Kew.
           The Undertaker: It was always going to end like this. I tie up the man
           (with "him") and the fright, and I answer "Peru" with "Kew". No. 1 walks
           straight past the man. No. 3 is dripping syrup on the floor.

      3. The man and his shoe are in Crewe.
           The Matchmaker: I felt the spark in line 1. I tie up the man and his
           shoe, and I answer "Peru" with "Crewe". No. 1 forgets all about his shoe.
           No. 2 smells of lilies.

      {who_gets_it}
      {who_gets_it}
      1. His shoe and the man both withdrew.
           The Matchmaker: Be still, my heart. I tie up the man and his shoe, and I
           answer "Peru" with "withdrew". No. 2 never mentions the man. No. 3 walks
           straight past his shoe.

      2. That shows that a shoe should be blue.
           The Moralist: Someone has to say it. I tie up his shoe, and I answer
           "Peru" with "blue". No. 1 has to mumble "both" to keep time. No. 3 would
           betray its own mother.

      3. The fright was a lie, it is true.
           The Turncoat: Gather in the library. I tie up the fright, and I answer
           "Peru" with "true". No. 1 walks straight past the fright. No. 2 was never
           invited anywhere twice.

      {who_gets_it}

          There was an old man from Peru
          Who dreamed he was eating his shoe
            He awoke in the night
            With a terrible fright
          The fright was a lie, it is true.

      Recent wins: twist 1. Next time the Turncoat goes first.

      Type the first four lines of a limerick.

      """

    next = "/!taste/{train}/none"
    expect play(next, "--notebook book --seed 5") == """
      {greeting}
      Recent wins: twist 1. Next time the Turncoat goes first.

      {train_reading}

      1. Her old hat had belonged to a crane.
           The Turncoat: Gather in the library. I tie up the lady (with "her") and
           her hat, and I answer "train" with "crane". No. 2 is wearing line 2's
           "rain". No. 3 forgets all about the lady.

      2. And they buried her hat in the rain.
           The Undertaker: Hats off, please. I tie up the lady (with "her"), her hat
           and the rain, and I answer "train" with "rain". No. 1 has not a word for
           the rain. No. 3 has not a word for her hat.

      3. Now the train and the goat are in Spain.
           The Matchmaker: Save the date. I tie up the train and the goat, and I
           answer "train" with "Spain". No. 1 forgets all about the train. No. 2
           never mentions the goat.

      {who_gets_it}
      They file out, muttering.

      Type the first four lines of a limerick.

      """
  })
}

test "the best of my endings wins the robot's poem" with scenarios {
  with_tool(() => {
    typed =
      "/!swap/So he sat in the corner to sing/The end/So he buried the crown in the spring/done"
    expect play(typed, "--notebook book --seed 1") == """
      {greeting}

      Wanted, a fifth line for this:

          A robot who longed to be king
          Had a crown made of carrots and string.
            But it broke in the night,
            And he wept at the sight,

      Left hanging:
        People and creatures: the robot (line 1), the king (line 1)
        Objects: the crown (line 2), the carrots (line 2), the string (line 2)
        Troubles: the damage ("broke", line 3), the sorrow ("wept", line 4)

      Type as many endings as you like, one to a line, and then "done".
        so he SAT in the CORner to SING
        "king" rhymes with "sing". It ties up the robot (with "he"). That settles
        all three. I'd call it absurd.

      Another ending, or "done"?
        the end   (too short for its beats)
        "king" doesn't rhyme with "end" in my dictionary. It picks up none of what
        was left hanging. It still needs a rhyme, the beat and something to tie up.

      Another ending, or "done"?
        so he BURied the CROWN in the SPRING
        "king" rhymes with "spring". It ties up the robot (with "he") and the crown.
        That settles all three. I'd call it grim.

      Another ending, or "done"?
      For what it's worth, the Moralist would have said:
          Don't rely on a crown that can sing.

      "So he sat in the corner to sing" forgets all about the crown.
      The part goes to:

          A robot who longed to be king
          Had a crown made of carrots and string.
            But it broke in the night,
            And he wept at the sight,
          So he buried the crown in the spring

      Recent wins: grim 1. Next time the Undertaker goes first.

      Wanted, a fifth line for this:

          A teacher went out on the ice
          With a trumpet and twenty white mice.
            There was one little crack,
            And she fell on her back,

      Left hanging:
        People and creatures: the teacher (line 1), the mice (line 2)
        Objects: the ice (line 1), the trumpet (line 2), her back (line 4)
        Troubles: the crack (line 3), the fall ("fell", line 4)

      Type as many endings as you like, one to a line, and then "done".

      """
  })
}

// The first audition with seed 2.
const train_audition = """
  1. The old train was reduced to a stain.
       The Undertaker: It was always going to end like this. I tie up the train,
       and I answer "train" with "stain". No. 2 has been at the cheese again.
       No. 3 forgets all about the train.

  2. Then she posted the train to Ukraine.
       The Surrealist: Obviously. I tie up the lady (with "she") and the train,
       and I answer "train" with "Ukraine". No. 1 walks straight past the lady.
       No. 3 drags in "grain" from nowhere.

  3. But her hat was soon found in the grain.
       The Optimist: Good news, everyone. I tie up the lady (with "her"), the
       loss (with "found") and her hat, and I answer "train" with "grain". No. 1
       never mentions the loss. No. 2 forgets all about her hat.
  """

test "the example in README.md runs as it's shown" with scenarios {
  with_tool(() => {
    expect play("{train}/3", "--seed 2 --notebook book").contains("""
      {train_audition}

      {who_gets_it}

          A lady who traveled by train
          Lost her hat in the wind and the rain
            It was seen on a goat
            Who was rowing a boat
          But her hat was soon found in the grain.

      Recent wins: happy 1. Next time the Optimist goes first.
      """)
  })
}

test "directions follow the loss through a changed line" with scenarios {
  with_tool(() => {
    typed = "{train}/!about lost/!line 2 Kept losing her hat in the rain/!end drain/!about train hat goat boat rain/1"
    expect play(typed, "--notebook book --seed 2") == """
      {greeting}

      {train_reading}

      {train_audition}

      {who_gets_it}
      Wanted: about the loss.
      1. But her hat was soon found out in Spain.
           The Optimist: Good news, everyone. I tie up the lady (with "her"), the
           loss (with "found") and her hat, and I answer "train" with "Spain". No. 2
           forgets all about the lady. No. 3 never mentions her hat.

      2. And the loss was all planned by a crane.
           The Turncoat: Nothing is as it seems. I tie up the loss ("lost", line 2),
           and I answer "train" with "crane". No. 1 thinks everything can be fixed.
           No. 3 pinched "rain" from line 2.

      3. So the loss taught her never to rain.
           The Moralist: Let this be a lesson. I tie up the lady (with "her"), the
           loss ("lost", line 2) and the rain, and I answer "train" with "rain".
           No. 1 has not a word for the rain. No. 2 drags in "crane" from nowhere.

      {who_gets_it}

      The beat:
        a LAdy who TRAVeled by TRAIN
        kept LOSing her HAT in the RAIN
          it was SEEN on a GOAT
          who was ROWing a BOAT
      The rhymes: "train" rhymes with "rain", and "goat" rhymes with "boat".
      Left hanging:
        People and creatures: the lady (line 1), the goat (line 3)
        Objects: the train (line 1), her hat (line 2), the boat (line 4)
        Troubles: the loss ("losing", line 2), the rain (line 2)

      {who_gets_it}
      Wanted: about the loss, ending on "drain".
      1. And the loss then just whispered back "drain!"
           The Matchmaker: I felt the spark in line 1. I tie up the loss ("losing",
           line 2), and I answer "train" with "drain". No. 2 thinks everything can
           be fixed. No. 3 has read too many thrillers.

      2. And her hat was soon found in a drain.
           The Optimist: Nobody need get hurt. I tie up the lady (with "her"), the
           loss (with "found") and her hat, and I answer "train" with "drain". No. 1
           has not a word for the lady. No. 3 forgets all about her hat.

      3. And the name of the loss was just "drain!"
           The Turncoat: Nothing is as it seems. I tie up the loss ("losing", line
           2), and I answer "train" with "drain". No. 1 has to mumble "back" to keep
           time. No. 2 is so cheerful that my teeth ache.

      {who_gets_it}
      Wanted: about the train, her hat, the goat, the boat and the rain, ending on
      "drain".
      Nobody fits that. Type /any to drop the directions.
      {who_gets_it}

          A lady who traveled by train
          Kept losing her hat in the rain
            It was seen on a goat
            Who was rowing a boat
          And the loss then just whispered back "drain!"

      Recent wins: romantic 1. Next time the Matchmaker goes first.

      Type the first four lines of a limerick.

      """
  })
}

test "an ending wins once the line and the lesson that spoiled it are undone" with scenarios {
  with_tool(() => {
    typed = "{train}/!line 1 A lady who traveled by bus/2/!line 1 A lady who traveled by train/!teach train/cat//thing/2/!forget train/2"
    expect play(typed, "--notebook book --seed 2") == """
      {greeting}

      {train_reading}

      {train_audition}

      {who_gets_it}

      The beat:
        a LAdy who TRAVeled by BUS
        lost her HAT in the WIND and the RAIN
          it was SEEN on a GOAT
          who was ROWing a BOAT
      The rhymes: "bus" doesn't rhyme with "rain" in my dictionary, and "goat"
      rhymes with "boat".
      Left hanging:
        People and creatures: the lady (line 1), the goat (line 3)
        Objects: the bus (line 1), her hat (line 2), the wind (line 2), the boat
        (line 4)
        Troubles: the loss ("lost", line 2), the rain (line 2)

      {who_gets_it}
      No. 2 no longer fits the poem, since a line has been changed.
      {who_gets_it}

      {train_reading}

      {who_gets_it}
      What does "train" sound like? Type a word that rhymes with it, "nothing" if
      none does, or "skip".
      How does it divide into syllables? Put the stressed one in capitals, as in
      ba-NAN-a. Press Enter for TRAIN.
      And what is it: person, name, creature, thing, trouble, place, other? Press
      Enter for other.
      Noted: TRAIN.
      No. 2 no longer fits the poem, since a word has been taught or forgotten.
      {who_gets_it}
      I've forgotten "train".

          A lady who traveled by train
          Lost her hat in the wind and the rain
            It was seen on a goat
            Who was rowing a boat
          Then she posted the train to Ukraine.

      Recent wins: absurd 1. Next time the Surrealist goes first.

      Type the first four lines of a limerick.

      """
  })
}

test "a son rules out the poem's own bed" with scenarios {
  with_tool(() => {
    write_file("book", `{"winners":["romantic"],"lessons":[]}`)
    typed = "There once was a man with a shed/Who would never get out of his bed/{goat}/!line 3 His son had a goat/1/more/!about bed"
    expect play(typed, "--notebook book --seed 1") == """
      {greeting}

      The beat:
        there ONCE was a MAN with a SHED
        who would NEVer get OUT of his BED
          he CLIMBED on a GOAT
          and he PUT on his COAT
      The rhymes: "shed" rhymes with "bed", and "goat" rhymes with "coat".
      Left hanging:
        People and creatures: the man (line 1), the goat (line 3)
        Objects: the shed (line 1), his bed (line 2), his coat (line 4)

      1. And the man and his coat share a bed.
           The Matchmaker: Love finds a way. I tie up the man, his bed and his coat,
           and I answer "shed" with "bed". No. 2 forgets all about the man. No. 3
           walks straight past his bed.

      2. An old bed is a lot to be fed.
           The Moralist: Sit up straight. I tie up his bed, and I answer "shed" with
           "fed". No. 1 pinched "bed" from line 2. No. 3 smuggled in "bread" just
           for the rhyme.

      3. So he treated the goat to some bread.
           The Optimist: Good news, everyone. I tie up the man (with "he") and the
           goat, and I answer "shed" with "bread". No. 1 walks straight past the
           goat. No. 2 stuffs in "old" to fill out the beat.

      {who_gets_it}

      The beat:
        there ONCE was a MAN with a SHED
        who would NEVer get OUT of his BED
          his SON had a GOAT
          and he PUT on his COAT
      The rhymes: "shed" rhymes with "bed", and "goat" rhymes with "coat".
      Left hanging:
        People and creatures: the man (line 1), his son (line 3), the goat (line 3)
        Objects: the shed (line 1), his bed (line 2), his coat (line 4)

      {who_gets_it}
      No. 1 no longer fits the poem, since a line has been changed.
      {who_gets_it}
      1. So beware of a man and a sled.
           The Moralist: Let this be a lesson. I tie up the man, and I answer "shed"
           with "sled". No. 2 would betray its own mother. No. 3 is so cheerful that
           my teeth ache.

      2. But the man was a twin, it is said.
           The Turncoat: Look again. I tie up the man, and I answer "shed" with
           "said". No. 1 smuggled in "sled" just for the rhyme. No. 3 thinks
           everything can be fixed.

      3. And the man then went dancing ahead.
           The Optimist: It all works out. I tie up the man, and I answer "shed"
           with "ahead". No. 1 was never invited anywhere twice. No. 2 is less
           surprising than it thinks.

      {who_gets_it}
      Wanted: about his bed.
      Nobody fits that. Type /any to drop the directions.
      {who_gets_it}

      """
  })
}

test "after help and a fresh start, Happy Valley settles a sorrow" with scenarios {
  with_tool(() => {
    typed = "?!/!help/A sad man from Happy Valley/!new/There was a sad man with an orange/Who in Happy Valley once sat/{goat}/!about sorrow/!quit/more"
    expect play(typed, "--notebook book --seed 1") == """
      {greeting}
      That has no words in it. What's line 1?
      The commands are:
      /swap         reverse the roles, or put them back
      /new          start another poem
      /line N TEXT  replace your line N, from 1 to 4
      /about WORDS  want endings that tie up all of these
      /sort SORT    want one sort of ending, such as grim
      /end WORD     want endings that end on this word
      /any          drop every direction; a bare /about, /sort or /end drops one
      /teach WORD   tell me how a word sounds and what it is
      /forget WORD  take that back
      /taste        see which sorts of ending have been winning
      /quit         leave

      Type the first four lines of a limerick.

      The beat:
        there WAS a sad MAN with an ORange
        who in HAPpy VALley once SAT   (a syllable short)
          he CLIMBED on a GOAT
          and he PUT on his COAT
      The rhymes: "orange" doesn't rhyme with "sat" in my dictionary, and "goat"
      rhymes with "coat".
      Left hanging:
        People and creatures: the man (line 1), the goat (line 3)
        Objects: the orange (line 1), his coat (line 4)
      Already settled: the sorrow ("sad", line 1), by "happy".

      {no_rhyme_for_orange}
      "sorrow" isn't left hanging.
      {try_again}

      """
  })
}
