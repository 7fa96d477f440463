// These tests run the real main on a simulated machine.
import server/scenarios { run_command }
import ./samples { peru }

fn with_tool(scene: fn()) { scenarios.run(main, autostart: false, scene) }

// Types these lines, with a slash between them and "!" for a command's slash. Returns the output.
fn play(typed: Str, arguments: Str = "--seed 1") -> Text {
  result = run_command(arguments, input: typed.replace("/", "\n").replace("\n!", "\n/") + "\n")
  expect result.exit_code == 0 and result.stderr == ""
  result.stdout
}

// The endings that were offered in this seat, in order.
fn offered(output: Str, seat: Int) -> List<Text> {
  output.lines().filter_map(row => "{try row.strip_prefix("{seat}. ")}")
}

// Who spoke for each ending that was offered in this seat.
fn speakers(output: Str, seat: Int) -> List<Text> {
  output.split_text("\n{seat}. ").list()[1..].map(speech => "{speech.lines()[1].trim().cut(':').0}")
}

test "the chosen ending completes the limerick" with scenarios {
  with_tool(() => {
    output = play("{peru}/2")
    expect output.contains("there WAS an old MAN from peRU")
    expect output.contains("      With a terrible fright\n    {offered(output, 2)[0]}\n")
  })
}

test "the winner's style goes first next time" with scenarios {
  with_tool(() => {
    output = play("{peru}/3/{peru}", "--seed {each(1..4)}")
    expect speakers(output, 1)[1] == speakers(output, 3)[0]
  })
}

test "more brings new endings, and none brings no winner" with scenarios {
  with_tool(() => {
    output = play("{peru}/more/MORE/none/!taste")
    expect Set.of([1, 2, 3].flat_map(seat => offered(output, seat))).size == 9
    expect output.contains("Nobody has won yet")
  })
}

test "a wrong answer is asked again, and blank lines are passed over" with scenarios {
  with_tool(() => {
    output = play("/?!/{peru.replace("/", "//")}/0/4/-9223372036854775808/!what/1")
    expect output.contains("That has no words in it. What's line 1?")
    expect output.count("Who gets the part?") == 4 and output.count("Recent wins") == 1
    expect output.contains("The commands are:")
  })
}

test "it says why it has no ending" with scenarios {
  with_tool(() => {
    expect play("A man ate an orange/a/b/c")
      .contains(`Nothing in my dictionary rhymes with "orange".`)
    expect play("It is so very blue/and true/and/so").contains("I can't find a person")
  })
}

test "it can be left or restarted at any point" with scenarios {
  with_tool(() => {
    expect not play("one/two/!quit/{peru}").contains("The beat")
    expect play("one/two/!new/{peru}").contains("there WAS an old MAN from peRU")
    expect run_command("--seed x").exit_code == 2
  })
}
