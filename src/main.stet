// Wanted, a Fifth Line: a partner who finishes limericks.
import ./dictionary

fn main() -> u8 {
  Console.print("I know {dictionary.Dictionary().look_up("bat").size} kinds of bat.")
  0
}
