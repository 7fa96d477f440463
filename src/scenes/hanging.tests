// What's left hanging: troubles, the hero and places.
import server/scenarios
import ../main { all_offered, play, reply, with_tool }
import ../samples { goat, orange, spellings_in, unwrapped }
import ./wording { orange_output }

test "catching a cold doesn't settle a fall" with scenarios {
  with_tool(() => {
    expect play(
      "There was an old man with an orange/Who fell in the lake with his hat/He soon caught a cold/And he felt rather old"
    )
      == orange_output("""
          there WAS an old MAN with an ORange
          who FELL in the LAKE with his HAT
            he SOON caught a COLD
            and he FELT rather OLD
        The rhymes: "orange" doesn't rhyme with "hat" in my dictionary, and "cold"
        rhymes with "old".
        Left hanging:
          People and creatures: the man (line 1)
          Objects: the orange (line 1), the lake (line 2), his hat (line 2)
          Troubles: the fall ("fell", line 2), the cold (line 3)
        """)
  })
}

test "an old shoe doesn't settle a lost hat, but a stew settles hunger" with scenarios {
  with_tool(() => {
    expect play(
      "There was an old man with an orange/Who was hungry and lost his new hat/He found an old shoe/And he ate a big stew"
    )
      == orange_output("""
          there WAS an old MAN with an ORange
          who was HUNgry and LOST his new HAT
            he FOUND an old SHOE
            and he ATE a big STEW
        The rhymes: "orange" doesn't rhyme with "hat" in my dictionary, and "shoe"
        rhymes with "stew".
        Left hanging:
          People and creatures: the man (line 1)
          Objects: the orange (line 1), his hat (line 2), the shoe (line 3), the stew
          (line 4)
          Troubles: the loss ("lost", line 2)
        Already settled: the hunger ("hungry", line 2), by "ate".
        """)
  })
}

test "eating nothing doesn't settle hunger" with scenarios {
  with_tool(() => {
    expect play(
      "There was an old man with an orange/Who was hungry and lost his new hat/He ate nothing all day/But he found it in May"
    )
      == orange_output("""
          there WAS an old MAN with an ORange
          who was HUNgry and LOST his new HAT
            he ate NOTHing all DAY
            but he FOUND it in MAY
        The rhymes: "orange" doesn't rhyme with "hat" in my dictionary, and "day"
        rhymes with "May".
        Left hanging:
          People and creatures: the man (line 1)
          Objects: the orange (line 1), his hat (line 2)
          Troubles: the hunger ("hungry", line 2)
        Already settled: the loss ("lost", line 2), by "found".
        """)
  })
}

test "finding himself cold, or that he's old, doesn't settle a loss" with scenarios {
  with_tool(() => {
    expect play(
      "There was an old man with an orange/Who lost his new coat and his hat/He found himself cold/And found that he's old"
    )
      == orange_output("""
          there WAS an old MAN with an ORange
          who LOST his new COAT and his HAT
            he FOUND himself COLD
            and FOUND that he's OLD
        The rhymes: "orange" doesn't rhyme with "hat" in my dictionary, and "cold"
        rhymes with "old".
        Left hanging:
          People and creatures: the man (line 1)
          Objects: the orange (line 1), his coat (line 2), his hat (line 2)
          Troubles: the loss ("lost", line 2)
        """)
  })
}

test "a later remedy may still settle the trouble" with scenarios {
  with_tool(() => {
    expect play(
      "There was an old man with an orange/Who lost his new coat and his hat/He found a red sock/Found his hat on a rock"
    )
      == orange_output("""
          there WAS an old MAN with an ORange
          who LOST his new COAT and his HAT
            he FOUND a red SOCK
            found his HAT on a ROCK
        The rhymes: "orange" doesn't rhyme with "hat" in my dictionary, and "sock"
        rhymes with "rock".
        Left hanging:
          People and creatures: the man (line 1)
          Objects: the orange (line 1), his coat (line 2), his hat (line 2), the sock
          (line 3), the rock (line 4)
        Already settled: the loss ("lost", line 2), by "found".
        """)
  })
}

const loss_hangs = "  Troubles: the loss (\"lost\", line 2)\n\n"

test "a hat that he still hasn't found, or that nobody found, is still lost" with scenarios {
  poem = "{orange}/He still hasn't found it/And nobody round it"
  with_tool(() => {
    expect play(poem).contains(loss_hangs)
    expect reply(poem, "!line 4 And nobody found it").contains(loss_hangs)
    expect reply(poem, "!line 4 Said nothing and found it")
      .contains(`Already settled: the loss ("lost", line 2), by "found".`)
  })
}

test "nobody died is no death, but never stop sneezing is an illness" with scenarios {
  poem = "There was an old man with an orange/Who hadn't yet lost his new hat/And nobody died/And he doesn't feel sick"
  with_tool(() => {
    expect not play(poem).contains("Troubles")
    expect reply(poem, "!line 4 He could never stop sneezing")
      .contains("  Troubles: the sneeze (\"sneezing\", line 4)\n\n")
  })
}

test "a vicar who is she throughout is picked up by she" with scenarios {
  vicar = "A vicar who rode on her bike/Said she'd rather go out for a hike/She climbed on a goat/And she put on her coat"
  with_tool(() => {
    expect reply(vicar, "And she fell in a pond with a pike")
      .contains(`It ties up the vicar (with "she"). That settles`)

    endings = all_offered(play("{vicar}/!about vicar bike/more/more"))
    expect endings.filter(text => spellings_in(text).has("he")) == []
  })
}

test "a farmer or a vicar isn't given his wife's pronoun" with scenarios {
  hero = each("farmer", "vicar")
  with_tool(() => {
    expect reply(
      "A {hero} who lived in Peru/Had a wife, and she lived in a shoe/{goat}",
      "And he rode it away to the zoo",
    ).contains("It ties up the {hero} (with \"he\"). That settles")
  })
}

test "Cape Cod, Turkey and New Jersey don't hang, but Bill does" with scenarios {
  with_tool(() => {
    expect play(
      "A man from Cape Cod had an orange/A lady of Turkey, a hat/In New Jersey I met/With a friend of Bill's vet"
    )
      == orange_output("""
          a MAN from cape COD had an ORange
          a LAdy of TURkey a HAT
            in new JERsey i MET
            with a FRIEND of bill's VET
        The rhymes: "orange" doesn't rhyme with "hat" in my dictionary, and "met"
        rhymes with "vet".
        Left hanging:
          People and creatures: the man (line 1), the lady (line 2), the friend (line
          4), Bill (line 4), the vet (line 4)
          Objects: the orange (line 1), the hat (line 2)
        I guessed the beat of "jersey", and I won't use a word that I don't know.
        """)
  })
}

test "no ending for a man from Cape Cod ties up a cod" with scenarios {
  cod = "There once was a man from Cape Cod/Whose habits were terribly odd/{goat}"
  with_tool(() => {
    expect not unwrapped(play("{cod}/more/more")).contains("the cod")
    expect reply(cod, "And they buried the cod with a rod").contains("It picks up none")
  })
}
