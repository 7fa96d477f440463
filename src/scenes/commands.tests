// When each command is allowed, and that no input does harm.
import server/scenarios { run_command }
import ../main { play, reply, with_tool }
import ../samples { orange, peeling, peru, stapler, train }
import ./wording { greeting, no_line, sound_question, wanted_for_orange, who_gets_it }

test "it can be left or restarted at any point" with scenarios {
  with_tool(() => {
    expect not play("one/two/!quit/{peru}").contains("The beat")
    expect play("one/two/!new/{peru}").contains("there WAS an old MAN from peRU")
    expect run_command("--seed x").exit_code == 2
  })
}

test "a lesson can't begin inside another, but other commands are obeyed there" with scenarios {
  with_tool(() => {
    output = play("/!teach zorp/!{each("teach", "Téach")} zog/!forget teacher/cat//")
    expect output.count("One word at a time") == 1 and not output.contains("zog")
    expect output.contains(`You never taught me "teacher".`) and output.contains("Noted: ZORP.")
  })
}

const no_audition = "There's no audition to direct."

test "there's no audition before the reading, in a lesson or with the roles reversed"
    with scenarios {
  command = each("sort grim", "Sort", "any", "about hat", "end cat")
  with_tool(() => {
    for opening in ["", orange, "{train}/none", "{train}/!swap"] {
      expect reply(opening, "!{command}") == "{no_audition}\n"
    }

    expect reply("{train}/!teach tyrone", "!{command}")
      == "{no_audition}\n{sound_question("tyrone")}\n"
  })
}

test "a direction that had no audition to direct isn't kept" with scenarios {
  opening = "/!sort grim/{stapler.replace("/His", "/!about hat/His")}/!teach stapler/!any/!end cat"
  with_tool(() => {
    expect reply(opening, "skip/!about coat") == wanted_for_orange("about his coat")
  })
}

test "there's no line to change before the reading or with the roles reversed" with scenarios {
  command = each("!line 1 A lady who traveled by train", "!line", "!LINE 9")
  with_tool(() => {
    for opening in ["", orange, "{peeling}/none", "{peeling}/!swap"] {
      expect reply(opening, command) == "{no_line}\n"
    }

    expect play(peeling.replace("/Lost", "/{command}/Lost"))
      == play(peeling).replace(greeting, "{greeting}\n{no_line}")
  })
}

test "a direction with too many words brings the list of commands" with scenarios {
  with_tool(() => {
    help = reply(train, "!help")
    expect ["/about WORDS", "/sort SORT", "/end WORD", "/any"].all(usage => help.contains(usage))
    expect reply(train, each("!end the drain", "!any goat")) == "{help}{who_gets_it}\n"
  })
}

// Commands and answers to put between generated lines.
table Input | text: Str {
  swap      | "/swap"
  teach     | "/teach ß42"
  forget    | "/forget a"
  verse     | "I lost Bill's 'hat' to named Émile, it's whose"
  nothing   | "nothing"
  rhyme     | "duck it"
  syllables | "É-ß-a"
  enter     | ""
  more      | "more"
  pick      | "1"
  done      | "done"
  sort      | "/sort grim"
  about     | "/about narrator, hat"
  end       | "/end chuck it"
  anything  | "/any"
  line      | "/line 1 I lost ß42's hat, dissect you"
}

test "no input makes it crash" (lines: List<Text>, inputs: List<Input>) with scenarios {
  var input = ""
  for at, line in lines.first_items(8) {
    input += "{line}\n"
    if inputs.get(at) is some(next) { input += "{next.text}\n" }
  }

  with_tool(() => { expect run_command("--seed 1", input: input).exit_code == 0 })
}
