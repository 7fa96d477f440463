// Runs the real main on a simulated machine, and reads what it prints. The tests that do so are in
// scenes/, with a file for each subject.
import json
import server/scenarios { read_file, run_command, write_file }
import ./notebook { Notebook }

pub fn with_tool(scene: fn()) {
  scenarios.run(main, autostart: false, settings: ["HOME=/home/ann"], scene)
}

// Types these lines, with a slash between them and "!" for a command's slash. Returns the output.
pub fn play(typed: Str, arguments: Str = "--seed 1") -> Text {
  result = run_command(arguments, input: typed.replace("/", "\n").replace("\n!", "\n/") + "\n")
  expect result.exit_code == 0 and result.stderr == ""
  result.stdout
}

// What's printed in reply to `typed`, after an opening that saves nothing.
pub fn reply(opening: Str, typed: Str) -> Text {
  before = play(opening)
  play("{opening}/{typed}").strip_prefix(before) else panic("a seed repeats itself")
}

// Types this into an empty notebook and agrees to everything after. Returns the sound that's saved
// for "zorpalorpa", which has syllables enough for any rhyme.
pub fn saved_sound(typed: Str) -> Text? {
  write_file("book", json.encode(Notebook {}))
  _ = play("{typed}///", "--notebook book --seed 1")
  saved = json.decode<Notebook>(read_file("book") else panic("the notebook is still there"))
  saved.lessons.first_where(lesson => lesson.spelling == "zorpalorpa")?.sound
}

// The endings that were offered in this seat, in order.
pub fn offered(output: Str, seat: Int) -> List<Text> {
  output.lines().filter_map(row => "{try row.strip_prefix("{seat}. ")}")
}

pub fn all_offered(output: Str) -> List<Text> { [1, 2, 3].flat_map(seat => offered(output, seat)) }

// Who spoke for each ending that was offered in this seat.
pub fn speakers(output: Str, seat: Int) -> List<Text> {
  output.split_text("\n{seat}. ").list()[1..].map(speech => "{speech.lines()[1].trim().cut(':').0}")
}
