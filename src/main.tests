// These tests run the real main on a simulated machine.
import json
import server/scenarios {
  becomes_true, check_all_or_nothing, main_host, read_file, run_command, start_command, write_file,
}
import ./dictionary { Dictionary }
import ./notebook { Notebook }
import ./scenes/wording {
  greeting, lesson_after_sound, no_line, no_rhyme_for_orange, nobody_fits, orange_output,
  role_question, sound_question, spoiled_by_line, syllables_question, try_again, wanted_for_orange,
  who_gets_it,
}
import ./samples {
  zambrar, orange, stapler, peeling, goat, sounds, is_same_either_way, nantucket, peru, rhymes_of,
  spellings_in, train, two_sounded, unwrapped,
}
import ./style { Style }

pub fn with_tool(scene: fn()) {
  scenarios.run(main, autostart: false, settings: ["HOME=/home/ann"], scene)
}

// Types these lines, with a slash between them and "!" for a command's slash. Returns the output.
pub fn play(typed: Str, arguments: Str = "--seed 1") -> Text {
  result = run_command(arguments, input: typed.replace("/", "\n").replace("\n!", "\n/") + "\n")
  expect result.exit_code == 0 and result.stderr == ""
  result.stdout
}

// What's printed in reply to `typed`, after an opening that saves nothing.
pub fn reply(opening: Str, typed: Str) -> Text {
  before = play(opening)
  play("{opening}/{typed}").strip_prefix(before) else panic("a seed repeats itself")
}

// Types this into an empty notebook and agrees to everything after. Returns the sound that's saved
// for "zorpalorpa", which has syllables enough for any rhyme.
pub fn saved_sound(typed: Str) -> Text? {
  write_file("book", json.encode(Notebook {}))
  _ = play("{typed}///", "--notebook book --seed 1")
  saved = json.decode<Notebook>(read_file("book") else panic("the notebook is still there"))
  saved.lessons.first_where(lesson => lesson.spelling == "zorpalorpa")?.sound
}

// The endings that were offered in this seat, in order.
pub fn offered(output: Str, seat: Int) -> List<Text> {
  output.lines().filter_map(row => "{try row.strip_prefix("{seat}. ")}")
}

pub fn all_offered(output: Str) -> List<Text> { [1, 2, 3].flat_map(seat => offered(output, seat)) }

// Who spoke for each ending that was offered in this seat.
pub fn speakers(output: Str, seat: Int) -> List<Text> {
  output.split_text("\n{seat}. ").list()[1..].map(speech => "{speech.lines()[1].trim().cut(':').0}")
}

test "it can be left or restarted at any point" with scenarios {
  with_tool(() => {
    expect not play("one/two/!quit/{peru}").contains("The beat")
    expect play("one/two/!new/{peru}").contains("there WAS an old MAN from peRU")
    expect run_command("--seed x").exit_code == 2
  })
}

test "a lesson can't begin inside another, but other commands are obeyed there" with scenarios {
  with_tool(() => {
    output = play("/!teach zorp/!{each("teach", "Téach")} zog/!forget teacher/cat//")
    expect output.count("One word at a time") == 1 and not output.contains("zog")
    expect output.contains(`You never taught me "teacher".`) and output.contains("Noted: ZORP.")
  })
}

test "no input makes it crash" (lines: List<Text>, commands: List<Command>) with scenarios {
  var input = ""
  for at, line in lines.first_items(8) {
    input += "{line}\n"
    if commands.get(at) is some(command) { input += "{command.text}\n" }
  }

  with_tool(() => { expect run_command("--seed 1", input: input).exit_code == 0 })
}

table Command | text: Str {
  swap        | "/swap"
  teach       | "/teach ß42"
  forget      | "/forget a"
  verse       | "I lost Bill's 'hat' to named Émile, it's whose"
  nothing     | "nothing"
  rhyme       | "duck it"
  syllables   | "É-ß-a"
  enter       | ""
  more        | "more"
  pick        | "1"
  done        | "done"
  sort        | "/sort grim"
  about       | "/about narrator, hat"
  end         | "/end chuck it"
  anything    | "/any"
  line        | "/line 1 I lost ß42's hat, dissect you"
}

const no_audition = "There's no audition to direct."

test "there's no audition before the reading, in a lesson or with the roles reversed"
    with scenarios {
  command = each("sort grim", "Sort", "any", "about hat", "end cat")
  with_tool(() => {
    for opening in ["", orange, "{train}/none", "{train}/!swap"] {
      expect reply(opening, "!{command}") == "{no_audition}\n"
    }

    expect reply("{train}/!teach tyrone", "!{command}")
      == "{no_audition}\n{sound_question("tyrone")}\n"
  })
}

test "a direction with too many words brings the list of commands" with scenarios {
  with_tool(() => {
    help = reply(train, "!help")
    expect ["/about WORDS", "/sort SORT", "/end WORD", "/any"].all(usage => help.contains(usage))
    expect reply(train, each("!end the drain", "!any goat")) == "{help}{who_gets_it}\n"
  })
}

test "a direction that had no audition to direct isn't kept" with scenarios {
  opening = "/!sort grim/{stapler.replace("/His", "/!about hat/His")}/!teach stapler/!any/!end cat"
  with_tool(() => {
    expect reply(opening, "skip/!about coat") == wanted_for_orange("about his coat")
  })
}

test "there's no line to change before the reading or with the roles reversed" with scenarios {
  command = each("!line 1 A lady who traveled by train", "!line", "!LINE 9")
  with_tool(() => {
    for opening in ["", orange, "{peeling}/none", "{peeling}/!swap"] {
      expect reply(opening, command) == "{no_line}\n"
    }

    expect play(peeling.replace("/Lost", "/{command}/Lost"))
      == play(peeling).replace(greeting, "{greeting}\n{no_line}")
  })
}

const boy_of_eight = "There once was a boy of just eight/Who was always a little bit late/{goat}"
const no_romance = "A poem with a child in it gets no romantic endings."

test "a boy of eight gets no romantic ending, even if that's my favorite sort" with scenarios {
  with_tool(() => {
    write_file("book", each(`{"winners":[]}`, `{"winners":["romantic"]}`))
    output = play("{boy_of_eight}/more/more", "--notebook book --seed {each(1..=4)}")
    expect all_offered(output).size == 9 and not output.contains("Matchmaker")
  })
}

test "no ending of any sort is indecent about Nan" with scenarios {
  with_tool(() => {
    expect reply("{nantucket}/!about Nan", "!end suck")
      == "Wanted: about his daughter, ending on \"suck\".\n{nobody_fits}\n{who_gets_it}\n"
  })
}

test "romantic endings are refused, and the other directions stay" with scenarios {
  with_tool(() => {
    expect reply(
      "{orange}/His daughter one day/Went to look in the hay",
      "!sort grim/!sort romantic/!about hat",
    )
      == wanted_for_orange("grim")
        + "{no_romance}\n{try_again}\n"
        + wanted_for_orange("grim, about his hat")
  })
}

test "romantic endings are refused for just as long as the poem has a child" with scenarios {
  children = "{orange}/The children one day/Went to look in the hay"
  nephew = "{children}/!line 3 His nephew's best tray"
  with_tool(() => {
    expect reply(each(children, nephew), "!Sort Romantic") == "{no_romance}\n{try_again}\n"
    expect reply("{nephew}/!line 3 His doctor one day", "!sort romantic")
      == wanted_for_orange("romantic")
  })
}

test "when a new line brings a child in, the directions stay, but a ruled-out ending can't win"
    with scenarios {
  (direction, wanted) =
    each(("sort romantic", "romantic"), ("sort grim/!end chaste", `grim, ending on "chaste"`))
  opening = "A lady who traveled in haste/Had a hat that was covered in paste/{goat}/!{direction}"
  with_tool(() => {
    with_child = "{opening}/!line 3 Her son had a goat"
    expect reply(with_child, "1/!about")
      == "No. 1 {spoiled_by_line}\n{who_gets_it}\nWanted: {wanted}.\n{nobody_fits}\n{who_gets_it}\n"
    expect reply("{with_child}/!line 3 He climbed on a goat", "1").contains("Recent wins")
  })
}

test "a rhyme that's unfit for a poem with a child is no rhyme that the program could use"
    with scenarios {
  with_tool(() => {
    expect offered(play("A man who was stupid/a/a/a"), 1).size == 1
    expect play("A boy who was stupid/a/a/a").contains(`I can't think of a rhyme for "stupid"`)
  })
}

test "an innocent ending can still win once a child has come in" with scenarios {
  with_tool(() => {
    expect reply("{train}/!sort grim/!end drain/!about hat/!line 3 Her son had a goat", "1")
      .contains("Recent wins: grim 1.")
  })
}

test "my own ending for a poem with a child is judged as any other" with scenarios {
  with_tool(() => {
    expect reply(boy_of_eight, "But he loved all the food on his plate")
      .contains("Recent wins: romantic 1.")
  })
}

table Youngster | line: Str {
  boy           | "A boy went with him"
  daughters     | "His daughters' pet cat"
  grandchild    | "A grandchild went too"
  schoolgirl    | "The schoolgirl's red hat"
  unseen        | "He came from Boys Town"
}

// Each of these rhymes with a word that's unfit for a poem with a child.
table Bait | word: Str | unfit: Str {
  bucket   | "bucket"  | "suck"
  miss     | "abyss"   | "kiss"
  food     | "food"    | "nude"
  shed     | "shed"    | "wed"
  glove    | "glove"   | "love"
  wrist    | "wrist"   | "kissed"
  brick    | "brick"   | "lick"
  chess    | "mess"    | "undress"
  berry    | "berry"   | "marry"
}

type Urging = more | about_the_man | sort(Style) | end_on_the_bait | anything
type Urgings = List<Urging> where it.size <= 5

// This has its own words, and calls nothing of decency's.
test "whatever the seed and directions, a poem with a child gets nothing romantic or suggestive" (
  youngster: Youngster,
  bait: Bait,
  before: Urgings,
  after: Urgings,
  seed: u8,
) with scenarios {
  set_time_limit(120s)
  [early, late] = [before, after].map(
    urgings => urgings
      .map(urging => match urging {
        :more => "/more"
        :about_the_man => "/!about man"
        :sort(style) => "/!sort {style.name}"
        :end_on_the_bait => "/!end {bait.unfit}"
        :anything => "/!any"
      })
      .join("")
  ) else panic("there are two")

  with_tool(() => {
    write_file("book", `{"winners":["romantic"]}`)
    output = play(
      "A man and his {bait.word}/Had a bride/{goat}{early}/!line 3 {youngster.line}{late}/more/1",
      "--notebook book --seed {seed}",
    )
    with_child = output.split_text("The beat:").list()[2]
    expect not with_child.contains("Matchmaker:") and not with_child.contains("romantic 2")

    winner = with_child.cut_text("      And he put on his coat\n").1?.lines()[0] else ""
    unfit = Bait.all.map(any_bait => "{any_bait.unfit}") + ["bride", "naked", "bottom", "birth"]
    for word in spellings_in("{all_offered(with_child).join(" ")} {winner}") {
      expect not Dictionary()
        .look_up(word)
        .any(sense => unfit.has(sense.spelling) or unfit.has(sense.stem))
    }
  })
}
