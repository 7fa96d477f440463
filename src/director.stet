// Takes the commands that direct an audition.
import ./direction { Directions }
import ./poem { Poem }
import ./prose { listed }
import ./session { list_commands, say, words_of }
import ./style { Style }

// The player has been told why, if there's anything to tell.
type Refused {}

fn choose_sort(words: [Text]) -> Style? {
  if words.is_empty() { return none }
  if Style.from_name(words.join(" ")) is some(style) { return style }

  say("The sorts are {listed(Style.all.map(style => "{style.name}"))}.")
  fail Refused {}
}

fn amend(command: Str, edit directions: Directions) {
  words = words_of(command)
  match words {
    ["sort", ..] => directions.sort = choose_sort(words[1..])
    ["any"] => directions = Directions {}
    else => {
      list_commands()
      fail Refused {}
    }
  }
}

// Returns whether the command was accepted.
pub fn direct(command: Str, edit directions: Directions, poem: Poem) -> Bool {
  amend(command, edit directions) catch Refused(_) { return false }
  say("Wanted: {directions.describe(poem)}.")
  true
}
