// Wanted, a Fifth Line: a partner who finishes limericks.
import ./dictionary
import ./line

fn main() -> u8 {
  Console.print("I know {line.readings("bat", dictionary.Dictionary()).size} kinds of bat.")
  0
}
