// Wanted, a Fifth Line: a partner who finishes limericks.
import io
import random
import ./audition
import ./dictionary { Dictionary }
import ./poem { Poem }
import ./reading
import ./taste
import ./writer

fn main() -> u8 {
  input = io.read_stdin() catch e { return io.report(2, "fifth-line: {e}") }
  lines = input.utf8_lossy().lines().map(line => "{line}")
  poem = Poem.read(lines, Dictionary()) else return io.report(1, "fifth-line: expected four lines")
  Console.print(reading.report(poem))
  var rng = random.new(1)
  drafts = writer.write_drafts(poem, Dictionary(), edit rng)
  for draft in audition.line_up(drafts, taste.running_order([], edit rng), []) {
    Console.print(draft.ending.text)
  }

  0
}
