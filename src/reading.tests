import ./samples { nantucket, poem }

test "a sound poem's reading" {
  expect report(poem(nantucket)) == """
    The beat:
      there ONCE was a MAN from nanTUCKet
      who KEPT all his CASH in a BUCKet
        but his DAUGHter named NAN
        ran aWAY with a MAN
    The rhymes: "Nantucket" rhymes with "bucket", and "Nan" rhymes with "man".
    Left hanging:
      People and creatures: the man (line 1), his daughter called Nan (line 3)
      Objects: his cash (line 2), the bucket (line 2)
    """
}

test "a shaky poem's reading" {
  expect report(
    poem("A sick nun from Spain/Was cured, and then lost an old hat/She zorped/And zorped")
  ) == """
    The beat:
      A sick NUN from SPAIN   (2 syllables short)
      was CURED and then LOST an old HAT
        she zorped   (too short for its beats)
        and zorped   (too short for its beats)
    The rhymes: "Spain" doesn't rhyme with "hat" in my dictionary, and "zorped"
    only repeats itself.
    Left hanging:
      People and creatures: the nun (line 1)
      Objects: the hat (line 2)
      Troubles: the loss ("lost", line 2)
    Already settled: the illness ("sick", line 1), by "cured".
    I guessed the beat of "zorped", and I won't use a word that I don't know.
    """
}
