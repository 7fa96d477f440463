// Wanted, a Fifth Line: a partner who finishes limericks.
import ./beat
import ./dictionary
import ./judge
import ./line

fn main() -> u8 {
  verse = line.readings("I know where the beat ought to go", dictionary.Dictionary())[0]
  Console.print(beat.scan(verse, 3).show(verse))
  0
}
