// Wanted, a Fifth Line: a partner who finishes limericks.
import ./vocabulary

fn main() -> u8 {
  Console.print("I know {vocabulary.built_in.size} words.")
  0
}
