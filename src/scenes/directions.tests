// Directing an audition with /about, /sort, /end and /any.
import server/scenarios { read_file, write_file }
import ../main { all_offered, offered, play, reply, speakers, with_tool }
import ../samples { goat, nantucket, spellings_in, stapler, train }
import ../style { Style }
import ../word { capitalized }
import ./speeches { crane, expect_true_speeches, picks }
import ./wording {
  no_rhyme_for_orange, nobody_fits, role_question, sound_question, syllables_question, try_again,
  wanted_for_orange, who_gets_it,
}

test "a directed sort takes every seat, holds through more, and leaves the taste alone"
    with scenarios {
  style = each(Style.all)
  with_tool(() => {
    write_file("book", `{"winners":["moral"]}`)
    output = play("{train}/!SORT {style.name.upper_ascii()}/more/!sort", "--notebook book --seed 1")
    speaker = capitalized(style.speaker)
    expect output.contains("{who_gets_it}\nWanted: {style.name}.\n1. ")
    for seat in 1..=3 { expect speakers(output, seat)[1..3] == [speaker, speaker] }
    expect Set.of(all_offered(output)).size == 12

    expect speakers(output, 1)[3] == "The Moralist" and speakers(output, 2)[3] != "The Moralist"
    expect read_file("book") == `{"winners":["moral"]}`
  })
}

test "with no direction, any is just like more" with scenarios {
  with_tool(() => {
    expect reply(train, "!any") == "Wanted: any ending.\n{reply(train, "more")}"
  })
}

test "directions combine, and each replaces or drops the last of its kind" with scenarios {
  with_tool(() => {
    expect reply(stapler, "!about the HAY and his coat/!Sort Grim/more/!about man/!sort/!any")
      == wanted_for_orange("about the hay and his coat")
        + wanted_for_orange("grim, about the hay and his coat")
        + "{no_rhyme_for_orange}\n"
        + ["grim, about the man", "about the man", "any ending"].map(wanted_for_orange).join("")
    expect reply("{stapler}/!sort grim/!about hat", each("!about", "!about the..."))
      == wanted_for_orange("grim")
  })
}

test "each thing is wanted once, and directions end with the poem" with scenarios {
  dave = "A dragon named Dave had an orange/But lost his new coat and his hat/I met him one day/In a field full of hay"
  about = "!about lost, Dave, loss, field and dragon"
  with_tool(() => {
    expect reply(dave, about) == wanted_for_orange("about the loss, the dragon and the field")
    expect reply("{dave}/{about}/{each("none", "!new", "!swap/!swap")}/{stapler}", "!sort happy")
      == wanted_for_orange("happy")
  })
}

test "nobody fits only under a direction" with scenarios {
  with_tool(() => {
    expect reply("It is so very blue/and true/and/so", "!sort grim/!any")
      .starts_with("Wanted: grim.\n{nobody_fits}\n{try_again}\nWanted: any ending.\nI can't find a")
  })
}

test "when nobody fits, a number chooses from the last shown, and my own ending needn't obey"
    with scenarios {
  own = "And the goat was exceedingly vain"
  answer = each("2", own)
  with_tool(() => {
    output = reply(train, "!sort moral/!about train hat wind rain goat boat/{answer}")
    expect output.contains("{nobody_fits}\n{who_gets_it}\n")
    expect output.contains(
      "a boat\n    {if answer == own { own } else { offered(output, 2)[0][..] }}\n"
    )
  })
}

test "I get the grim ending about her hat, on drain" with scenarios {
  with_tool(() => {
    output = play(
      "{train}/!about lady goat boat wind rain/!sort grim/!END Drain/!about her hat",
      "--seed {each(1..=20)}",
    )
    (_, some(audition)) = output.cut_text(`Wanted: grim, about her hat, ending on "drain".`)
      else panic("the directions were accepted")
    endings = all_offered(audition)
    expect not endings.is_empty()
    expect endings
      .map(text => spellings_in(text))
      .all(words => words.has("hat") and words.last() == "drain")
  })
}

test "a pronoun may lean on the last word, whether or not it's typed" with scenarios {
  end = each("chuck", "chuck it")
  with_tool(() => {
    output = reply(nantucket, "!end {end}")
    expect output.starts_with("Wanted: ending on \"{end}\".\n")
    expect all_offered(output).count(text => spellings_in(text) is [.., "chuck", "it"]) == 3
  })
}

test "a last word with two sounds is accepted for either, but used only as it's meant"
    with scenarios {
  (first, is_ribbon) = each(("snow", true), ("cow", false))
  with_tool(() => {
    output = reply("A man and the {first}/a/a/a/!sort absurd", "!end bow{"/more".repeat(20)}")
    expect output.starts_with(`Wanted: absurd, ending on "bow".`)
    expect output.contains(" with a bow.") == is_ribbon
  })
}

test "my favorite goes first if it has a new ending that fits, and the sorts differ"
    with scenarios {
  style = each(Style.all)
  with_tool(() => {
    write_file(
      "/home/ann/.local/state/fifth-line/notebook.json",
      "\{\"winners\":[\"{style.name}\"]}",
    )
    output = reply("{train}/!about goat", "!end drain")
    seated = [1, 2, 3].flat_map(seat => speakers(output, seat))
    expect seated[0] == capitalized(style.speaker) and Set.of(seated).size == 3
  })
}

const the_sorts = "The sorts are happy, grim, absurd, moral, twist and romantic."

test "a refused command says only why, and changes nothing" with scenarios {
  (command, reason) = each(
    ("sort funny", the_sorts),
    ("sort grim happy", the_sorts),
    ("about hat Dog cow", `"dog" isn't left hanging.`),
    ("about zorp", `"zorp" isn't left hanging.`),
    ("end CAT", `"cat" doesn't rhyme with "train".`),
    ("end train", `"train" doesn't rhyme with "train".`),
  )
  opening = each(train, "{train}/!sort moral")
  with_tool(() => {
    expect reply(opening, "!{command}/more") == "{reason}\n{who_gets_it}\n{reply(opening, "more")}"
  })
}

test "refusals leave the directions and the taste as they were" with scenarios {
  reasons: List<Text> = [
    `"dog" isn't left hanging.`,
    `"loss" isn't left hanging.`,
    `"zorp" isn't left hanging.`,
    the_sorts,
    `"cat" doesn't rhyme with "orange".`,
    `"orange" doesn't rhyme with "orange".`,
  ]
  refused = "!about coat dog cow/!about loss/!about zorp/!sort funny/!end cat/!end orange"
  with_tool(() => {
    expect reply(stapler, "!about hat/{refused}/!sort moral/!taste")
      == wanted_for_orange("about his hat")
        + reasons.map(reason => "{reason}\n{try_again}\n").join("")
        + wanted_for_orange("moral, about his hat")
        + "Nobody has won yet, so every sort of ending has the same chance.\n"
  })
}

test "there's no last word to direct while line 1's sound is unknown" with scenarios {
  opening = "There was an old man from Zambrar/Who lost his new coat in a jar/He went out one day/To look in the hay/skip"
  excuse = "I can't offer an ending until I know what \"Zambrar\" sounds like. Try /teach\nzambrar.\n{try_again}\n"
  with_tool(() => {
    expect reply(opening, "!end car/!sort romantic") == "{excuse}Wanted: romantic.\n{excuse}"
    expect reply(opening, "!end zorp/skip") == "{sound_question("zorp")}\n{try_again}\n"
  })
}

test "an unknown hanging word gets a lesson first, and a skip refuses it silently" with scenarios {
  with_tool(() => {
    expect reply(stapler, "!about stapler/skip/!sort twist/!about stapler/nothing/STA-pler/thing")
      == """
        {sound_question("stapler")}
        {try_again}
        {wanted_for_orange("twist")}{sound_question("stapler")}
        {syllables_question("STAP-ler")}
        {role_question(:other)}
        Noted: STA-pler.
        {wanted_for_orange("twist, about his stapler")}
        """
  })
}

test "a word that's taught as no noun isn't left hanging" with scenarios {
  with_tool(() => {
    expect reply(stapler, "!about stapler/nothing/STA-pler/other")
      .ends_with("Noted: STA-pler.\n\"stapler\" isn't left hanging.\n{try_again}\n")
  })
}

test "only the word that was typed gets a lesson" with scenarios {
  opening = "I had an orange/And a cat named Zorp too/a/a"
  with_tool(() => {
    expect reply(opening, "!about narrator cat")
      == wanted_for_orange("about the narrator and the cat")
    expect reply(opening, "!about Zorp") == "{sound_question("zorp")}\n"
  })
}

test "a direction stays when a lesson makes it impossible" with scenarios {
  with_tool(() => {
    output = reply("{train}/!about hat", "!teach hat/cat//other/!sort grim/!forget hat/more")
    expect output.contains("Wanted: grim, about her hat.\n{nobody_fits}\n{who_gets_it}\n")
    expect all_offered(output).count(text => spellings_in(text).has("hat")) == 3
  })
}

test "an unknown last word gets a lesson, and a forgotten topic stays" with scenarios {
  with_tool(() => {
    _ = play("/!teach stapler/nothing/STA-pler/thing")
    typed = "!about stapler/!forget stapler/!end sporange/orange/SPOR-ange/thing/more/!end"
    expect reply(stapler, typed) == """
      {wanted_for_orange("about his stapler")}I've forgotten "stapler".
      {sound_question("sporange")}
      {syllables_question("SPO-range")}
      {role_question(:other)}
      Noted: SPOR-ange.
      Wanted: about his stapler, ending on "sporange".
      {nobody_fits}
      {try_again}
      {nobody_fits}
      {try_again}
      Wanted: about his stapler.
      {nobody_fits}
      {try_again}

      """
  })
}

table Cue       | typed: Str {
  hat           | "!about her hat"
  lady_and_loss | "!about lady, lost"
  goat          | "!about goat"
  any_topic     | "!about"
  grim          | "!sort grim"
  happy         | "!sort happy"
  any_sort      | "!sort"
  drain         | "!end drain"
  crane         | "!end crane"
  any_end       | "!end"
  anything      | "!any"
  more          | "more"
  refused       | "!about hat dog"
}

type Cues = List<Cue> where it.size <= 10

test "every audition obeys the directions then in force, is new, and tells the truth" (
  seed: u8,
  cues: Cues,
) with scenarios {
  set_time_limit(120s)
  with_tool(() => {
    output = play(crane + cues.map(cue => "/{cue.typed}").join(""), "--seed {seed}")
    expect Set.of(all_offered(output)).size == all_offered(output).size

    replies = output.split_text(who_gets_it).list()
    var topics = List<Text>(), sort: Style? = none, end: Text? = none
    for at, cue in cues {
      match cue {
        :hat => topics = ["her hat"]
        :lady_and_loss => topics = ["the lady", "the loss"]
        :goat => topics = ["the goat"]
        :grim | :happy => sort = Style.from_name(cue.name)
        :drain | :crane => end = cue.name
        else => {}
      }

      if cue is :any_topic | :anything { topics = [] }
      if cue is :any_sort | :anything { sort = none }
      if cue is :any_end | :anything { end = none }

      audition = replies[at + 1]
      endings = all_offered(audition)
      expect_true_speeches(audition)
      expect endings.is_empty() == (cue == :refused or audition.contains(nobody_fits))
      expect endings.all(ending => topics.all(label => picks(ending, label)))
      expect end is none or endings.all(ending => spellings_in(ending).last() == end)
      if sort is some(style) {
        expect audition.count(capitalized(style.speaker)) == endings.size
      }
    }
  })
}
