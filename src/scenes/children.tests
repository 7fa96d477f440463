// A poem with a child gets nothing romantic or suggestive.
import server/scenarios { write_file }
import ../dictionary { Dictionary }
import ../main { all_offered, offered, play, reply, with_tool }
import ../samples { goat, nantucket, orange, spellings_in, train }
import ../style { Style }
import ./wording { nobody_fits, spoiled_by_line, try_again, wanted_for_orange, who_gets_it }

const boy_of_eight = "There once was a boy of just eight/Who was always a little bit late/{goat}"

test "a boy of eight gets no romantic ending, even if that's my favorite sort" with scenarios {
  with_tool(() => {
    write_file("book", each(`{"winners":[]}`, `{"winners":["romantic"]}`))
    output = play("{boy_of_eight}/more/more", "--notebook book --seed {each(1..=4)}")
    expect all_offered(output).size == 9 and not output.contains("Matchmaker")
  })
}

test "no ending of any sort is indecent about Nan" with scenarios {
  with_tool(() => {
    expect reply("{nantucket}/!about Nan", "!end suck")
      == "Wanted: about his daughter, ending on \"suck\".\n{nobody_fits}\n{who_gets_it}\n"
  })
}

const no_romance = "A poem with a child in it gets no romantic endings."

test "romantic endings are refused, and the other directions stay" with scenarios {
  with_tool(() => {
    expect reply(
      "{orange}/His daughter one day/Went to look in the hay",
      "!sort grim/!sort romantic/!about hat",
    )
      == wanted_for_orange("grim")
        + "{no_romance}\n{try_again}\n"
        + wanted_for_orange("grim, about his hat")
  })
}

test "romantic endings are refused for just as long as the poem has a child" with scenarios {
  children = "{orange}/The children one day/Went to look in the hay"
  nephew = "{children}/!line 3 His nephew's best tray"
  with_tool(() => {
    expect reply(each(children, nephew), "!Sort Romantic") == "{no_romance}\n{try_again}\n"
    expect reply("{nephew}/!line 3 His doctor one day", "!sort romantic")
      == wanted_for_orange("romantic")
  })
}

test "when a new line brings a child in, the directions stay, but a ruled-out ending can't win"
    with scenarios {
  (direction, wanted) =
    each(("sort romantic", "romantic"), ("sort grim/!end chaste", `grim, ending on "chaste"`))
  opening = "A lady who traveled in haste/Had a hat that was covered in paste/{goat}/!{direction}"
  with_tool(() => {
    with_child = "{opening}/!line 3 Her son had a goat"
    expect reply(with_child, "1/!about")
      == "No. 1 {spoiled_by_line}\n{who_gets_it}\nWanted: {wanted}.\n{nobody_fits}\n{who_gets_it}\n"
    expect reply("{with_child}/!line 3 He climbed on a goat", "1").contains("Recent wins")
  })
}

test "a rhyme that's unfit for a poem with a child is no rhyme that the program could use"
    with scenarios {
  with_tool(() => {
    expect offered(play("A man who was stupid/a/a/a"), 1).size == 1
    expect play("A boy who was stupid/a/a/a").contains(`I can't think of a rhyme for "stupid"`)
  })
}

test "an innocent ending can still win once a child has come in" with scenarios {
  with_tool(() => {
    expect reply("{train}/!sort grim/!end drain/!about hat/!line 3 Her son had a goat", "1")
      .contains("Recent wins: grim 1.")
  })
}

test "my own ending for a poem with a child is judged as any other" with scenarios {
  with_tool(() => {
    expect reply(boy_of_eight, "But he loved all the food on his plate")
      .contains("Recent wins: romantic 1.")
  })
}

table Youngster | line: Str {
  boy           | "A boy went with him"
  daughters     | "His daughters' pet cat"
  grandchild    | "A grandchild went too"
  schoolgirl    | "The schoolgirl's red hat"
  unseen        | "He came from Boys Town"
}

// Each of these rhymes with a word that's unfit for a poem with a child.
table Bait | word: Str | unfit: Str {
  bucket   | "bucket"  | "suck"
  miss     | "abyss"   | "kiss"
  food     | "food"    | "nude"
  shed     | "shed"    | "wed"
  glove    | "glove"   | "love"
  wrist    | "wrist"   | "kissed"
  brick    | "brick"   | "lick"
  chess    | "mess"    | "undress"
  berry    | "berry"   | "marry"
}

type Urging = more | about_the_man | sort(Style) | end_on_the_bait | anything
type Urgings = List<Urging> where it.size <= 5

// This has its own words, and calls nothing of decency's.
test "whatever the seed and directions, a poem with a child gets nothing romantic or suggestive" (
  youngster: Youngster,
  bait: Bait,
  before: Urgings,
  after: Urgings,
  seed: u8,
) with scenarios {
  set_time_limit(120s)
  [early, late] = [before, after].map(
    urgings => urgings
      .map(urging => match urging {
        :more => "/more"
        :about_the_man => "/!about man"
        :sort(style) => "/!sort {style.name}"
        :end_on_the_bait => "/!end {bait.unfit}"
        :anything => "/!any"
      })
      .join("")
  ) else panic("there are two")

  with_tool(() => {
    write_file("book", `{"winners":["romantic"]}`)
    output = play(
      "A man and his {bait.word}/Had a bride/{goat}{early}/!line 3 {youngster.line}{late}/more/1",
      "--notebook book --seed {seed}",
    )
    with_child = output.split_text("The beat:").list()[2]
    expect not with_child.contains("Matchmaker:") and not with_child.contains("romantic 2")

    winner = with_child.cut_text("      And he put on his coat\n").1?.lines()[0] else ""
    unfit = Bait.all.map(any_bait => "{any_bait.unfit}") + ["bride", "naked", "bottom", "birth"]
    for word in spellings_in("{all_offered(with_child).join(" ")} {winner}") {
      expect not Dictionary()
        .look_up(word)
        .any(sense => unfit.has(sense.spelling) or unfit.has(sense.stem))
    }
  })
}
