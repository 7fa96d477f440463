// The commands: which there are, how each is typed, and when it's allowed.
import ./line { Token, tokenize }
import ./poem { LineNumber }

pub const help = """
  /swap         reverse the roles, or put them back
  /new          start another poem
  /line N TEXT  replace your line N, from 1 to 4
  /about WORDS  want endings that tie up all of these
  /sort SORT    want one sort of ending, such as grim
  /end WORD     want endings that end on this word
  /any          drop every direction; a bare /about, /sort or /end drops one
  /teach WORD   tell me how a word sounds and what it is
  /forget WORD  take that back
  /taste        see which sorts of ending have been winning
  /quit         leave
  """

// A case holds none if the command's name is followed by the wrong thing. It's still refused
// wherever that command is.
pub type Command =
  | general(GeneralCommand)
  | teach(spelling: Text?)
  | direct(Direction?)
  | revise(Revision?)

pub type GeneralCommand = swap | new | forget(spelling: Text) | taste | quit | help

pub type Direction =
  | about(words: List<Text>)
  | sort(words: List<Text>)
  | end(List<Token>)
  | drop_all

pub data Revision { number: LineNumber, text: Text }

// What the player is being asked for.
pub type Stage =
  | writing   // the first four lines, or endings with the roles reversed
  | audition  // a winner, once their four lines have been read
  | lesson    // an answer about a word

// What the player is told if a command isn't allowed just now.
pub table refusal(command: Command, stage: Stage) -> Str? {
  :general(_)              | _         => none
  :teach(_)                | :lesson   => "One word at a time, please."
  :teach(_)                | _         => none
  :direct(_) or :revise(_) | :audition => none
  :direct(_)               | _         => "There's no audition to direct."
  :revise(_)               | _         => "There's no line to change just now."
}

// Returns none unless the line begins with a slash. An unknown command is a call for help.
pub fn Command.read(typed: Str) -> Command? {
  if not typed.starts_with("/") { return none }

  tokens = tokenize(typed)
  words = tokens.map(token => token.spelling)
  match words {
    ["swap"] => :general(:swap)
    ["new"] => :general(:new)
    ["line", ..] => :revise(Revision.read(typed))
    ["about", ..] => :direct(:about(words[1..]))
    ["sort", ..] => :direct(:sort(words[1..]))
    ["end", ..] => :direct(:end(tokens[1..]))
    ["any"] => :direct(:drop_all)
    ["any", ..] => :direct(none)
    ["teach", spelling] => :teach(spelling)
    ["teach", ..] => :teach(none)
    ["forget", spelling] => :general(:forget(spelling))
    ["taste"] => :general(:taste)
    ["quit"] => :general(:quit)
    else => :general(:help)
  }
}

// Reads "/line N TEXT". It splits at spaces, since a split into words would take "-1" for 1.
pub fn Revision.read(typed: Str) -> Revision? {
  (name, some(rest)) = typed.trim_prefix("/").trim().cut(' ') else return none
  (digit, some(text)) = rest.trim().cut(' ') else return none
  if name.lower_ascii() != "line" or digit.size != 1 or tokenize(text).is_empty() { return none }
  Revision { number: try LineNumber.of((try digit.to_int()) - 1), text: text.trim() }
}
