// The conversation's state, and the reading of the player's lines and commands.
import io
import printf
import random { Rng }
import ./dictionary { Dictionary }
import ./judge { Ending, may_win }
import ./line { tokenize }
import ./notebook { Change, Notebook, Shelf }
import ./poem { Poem }
import ./prose { quoted, verse, wrapped }
import ./style { Style }
import ./taste
import ./teaching { Query, teach }

// A command that abandons whatever is being asked.
pub type Interruption = quit | new_poem | swap_roles

pub type Session {
  input: io.Reader,
  pub rng: Rng,
  pub readonly dictionary: Dictionary,
  pub readonly notebook: Notebook,
  shelf: Shelf,
  pub readonly has_lost_a_change: Bool = false,
}
  // The dictionary is never behind the lessons.
  claim identical(@dictionary, @notebook.dictionary())

pub fn Session.new(shelf: Shelf, seed: Int) -> Session {
  claim if succeeds {
    last Shelf.load returned loaded and result.notebook == loaded
  }

  notebook = shelf.load()
  Session {
    input: io.stdin(),
    rng: random.new(seed),
    dictionary: notebook.dictionary(),
    notebook,
    shelf,
  }
}

const help = """
  /swap         reverse the roles, or put them back
  /new          start another poem
  /line N TEXT  replace your line N, from 1 to 4
  /about WORDS  want endings that tie up all of these
  /sort SORT    want one sort of ending, such as grim
  /end WORD     want endings that end on this word
  /any          drop every direction; a bare /about, /sort or /end drops one
  /teach WORD   tell me how a word sounds and what it is
  /forget WORD  take that back
  /taste        see which sorts of ending have been winning
  /quit         leave
  """

pub fn list_commands() { Console.print("The commands are:\n{help}") }

pub fn say(paragraph: Str) { Console.print(wrapped(paragraph)) }

// Prints something that's already laid out, and a blank line.
pub fn show(block: Str) { Console.print("{block}\n") }

// Returns the player's next line, which may be blank.
fn Session.read_line(edit self) -> Text {
  bytes = @input.read_line() else fail Interruption.quit
  printf.replace_control_chars(bytes.utf8_lossy().replace("\t", " ").trim())
}

fn Session.forget(edit self, spelling: Str) {
  if not @notebook.lessons.any(lesson => lesson.spelling == spelling) {
    return say("You never taught me {quoted(spelling)}.")
  }

  @keep(:forgot(spelling))
  say("I've forgotten {quoted(spelling)}.")
}

pub fn words_of(command: Str) -> List<Text> { tokenize(command).map(token => token.spelling) }

pub fn is_direction(typed: Str) -> Bool {
  typed.starts_with("/") and words_of(typed) is ["about" | "sort" | "end" | "any", ..]
}

pub fn is_revision(typed: Str) -> Bool {
  typed.starts_with("/") and words_of(typed) is ["line", ..]
}

// Obeys any command but /teach, /line and the directions, which can't be given everywhere.
fn Session.obey(edit self, command: Str) {
  if is_direction(command) { return say("There's no audition to direct.") }
  if is_revision(command) { return say("There's no line to change just now.") }

  match words_of(command) {
    ["quit"] => fail Interruption.quit
    ["swap"] => fail Interruption.swap_roles
    ["new"] => fail Interruption.new_poem
    ["taste"] => say(taste.describe(@notebook.winners))
    ["forget", spelling] => @forget(spelling)
    else => list_commands()
  }
}

// Asks a question in the middle of a lesson, where a blank line is an answer and lessons don't
// nest.
pub fn Session.ask(edit self, question: Str) -> Text {
  loop {
    say(question)
    typed = @read_line()
    if not typed.starts_with("/") { return typed }
    if words_of(typed) is ["teach", ..] { say("One word at a time, please.") } else { @obey(typed) }
  }
}

// Returns the next line that isn't blank or a command, and obeys any commands before it. At an
// audition, it returns a direction or a /line too.
pub fn Session.listen(edit self, is_audition: Bool = false) -> Text {
  loop {
    typed = @read_line()
    if typed.is_empty() { continue }
    if not typed.starts_with("/") { return typed }
    if is_audition and (is_direction(typed) or is_revision(typed)) { return typed }
    if words_of(typed) is ["teach", spelling] {
      _ = teach(edit self, Query { spelling })
    } else {
      @obey(typed)
    }
  }
}

// A change that can't be saved still holds for the rest of this session.
pub fn Session.keep(edit self, change: Change) {
  claim @notebook.winners
    == if change is :won(style) { old @notebook.winners + [style] } else { old @notebook.winners }

  // The change is saved, or else the run is marked as having lost one.
  claim before Shelf.save(_, saved) { saved == change }
  claim @has_lost_a_change == (old @has_lost_a_change or not Shelf.save returned _)

  @notebook.apply(change)
  @dictionary = @notebook.dictionary()
  @shelf.save(change) catch e {
    Log.line("fifth-line: couldn't save that to the notebook: {e}")
    @has_lost_a_change = true
  }
}

// Prints the finished limerick, and records the win.
pub fn Session.crown(edit self, poem: Poem, ending: Ending, style: Style) {
  proved require may_win(ending, poem, @dictionary)
  claim before verse(lines) { lines == poem.texts + [ending.text] }
  claim @notebook.winners == old @notebook.winners + [style]
  claim any Session.keep(_, change) returned _ { change == :won(style) }

  show("\n{verse(poem.texts + [ending.text])}")
  @keep(:won(style))
  say(taste.describe(@notebook.winners))
}
