// How particular words are said, as the reading shows it.
import server/scenarios
import ../main { offered, play, reply, with_tool }
import ../samples { goat, orange, unwrapped }
import ./wording { orange_output, who_gets_it }

test "crooked and its like have two syllables" with scenarios {
  with_tool(() => {
    expect play(
      "A crooked old man had an orange/A wretched and ragged old cat/A rugged old dog/And a dogged old frog"
    )
      == orange_output("""
          a CROOKed old MAN had an ORange
          a WRETCHed and RAGged old CAT
            a RUGged old DOG
            and a DOGged old FROG
        The rhymes: "orange" doesn't rhyme with "cat" in my dictionary, and "dog"
        rhymes with "frog".
        Left hanging:
          People and creatures: the man (line 1), the cat (line 2), the dog (line 3),
          the frog (line 4)
          Objects: the orange (line 1)
        """)
    expect offered(play("There once was a judge who was crooked/a/a/a"), 1) == []
  })
}

test "sowing rhymes with growing, and excused with amused" with scenarios {
  with_tool(() => {
    (couplet, beat, rhyme) = each(
      (
        "He took up some sowing/And now it is growing",
        "he TOOK up some SOWing\n    and NOW it is GROWing",
        "\"sowing\"\nrhymes with \"growing\"",
      ),
      (
        "He asked, was excused/And went off amused",
        "he ASKED was exCUSED\n    and WENT off aMUSED",
        "\"excused\"\nrhymes with \"amused\"",
      ),
    )
    expect play("{orange}/{couplet}") == orange_output("""
        there WAS an old MAN with an ORange
        who LOST his new COAT and his HAT
          {beat}
      The rhymes: "orange" doesn't rhyme with "hat" in my dictionary, and {rhyme}.
      Left hanging:
        People and creatures: the man (line 1)
        Objects: the orange (line 1), his coat (line 2), his hat (line 2)
        Troubles: the loss ("lost", line 2)
      """)
  })
}

test "getting, gets and having are known" with scenarios {
  with_tool(() => {
    expect play(
      "There was an old man with an orange/Who gets to be having a cat/And now he is getting/So hot that he's sweating"
    )
      == orange_output("""
          there WAS an old MAN with an ORange
          who GETS to be HAVing a CAT
            and NOW he is GETting
            so HOT that he's SWEATing
        The rhymes: "orange" doesn't rhyme with "cat" in my dictionary, and "getting"
        rhymes with "sweating".
        Left hanging:
          People and creatures: the man (line 1), the cat (line 2)
          Objects: the orange (line 1)
        """)
  })
}

test "a short word's form can end the first line" with scenarios {
  with_tool(() => {
    output = play("A man and his {each("getting", "gets", "willing", "wells")}/a/a/a")
    expect not output.contains("sound like") and offered(output, 1).size == 1
  })
}

test "juggling, struggling and whistling have two syllables" with scenarios {
  with_tool(() => {
    expect play(
      "There was an old man with an orange/Who was juggling a coat and a hat/He was struggling to swim/And was whistling a hymn"
    )
      == orange_output("""
          there WAS an old MAN with an ORange
          who was JUGgling a COAT and a HAT
            he was STRUGgling to SWIM
            and was WHIStling a HYMN
        The rhymes: "orange" doesn't rhyme with "hat" in my dictionary, and "swim"
        rhymes with "hymn".
        Left hanging:
          People and creatures: the man (line 1)
          Objects: the orange (line 1), the coat (line 2), the hat (line 2)
        """)
  })
}

test "an object is stressed as a noun" with scenarios {
  with_tool(() => {
    expect play("A man with an object in Spain/a/a/a").contains("a MAN with an OBject in SPAIN\n")
  })
}

test "do it rhymes with knew it, and on it with bonnet" with scenarios {
  with_tool(() => {
    output = unwrapped(
      play("A man who just hated to do it/Was done with before he quite knew it/A bonnet/Sat on it")
    )
    expect output.contains(`"do it" rhymes with "knew it", and "bonnet" rhymes with "on it".`)
  })
}

test "Mars rhymes with stars and bars, and not with farce" with scenarios {
  mars = "There once was a creature from Mars/Who liked to look up at the stars/{goat}"
  with_tool(() => {
    expect play(mars).contains(`The rhymes: "Mars" rhymes with "stars", and`)
    expect reply(mars, "!end farce") == "\"farce\" doesn't rhyme with \"Mars\".\n{who_gets_it}\n"
    expect reply(mars, "And the goat took him off to the bars").contains("Recent wins: absurd 1.")
  })
}
