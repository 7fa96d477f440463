// The conversation's state, and the reading of the player's lines and commands.
import io
import printf
import random { Rng }
import ./dictionary { Dictionary }
import ./notebook { Change, Notebook, Shelf }
import ./prose { wrapped }
import ./style { Style }
import ./taste

// A command that abandons whatever is being asked.
pub type Interruption = quit | new_poem

pub type Session {
  input: io.Reader,
  pub rng: Rng,
  pub readonly dictionary: Dictionary = Dictionary(),
  pub readonly notebook: Notebook,
  shelf: Shelf,
  pub readonly has_lost_a_change: Bool = false,
}

pub fn Session.new(shelf: Shelf, seed: Int) -> Session {
  Session { input: io.stdin(), rng: random.new(seed), notebook: shelf.load(), shelf }
}

const help = """
  /new          start another poem
  /taste        see which sorts of ending have been winning
  /quit         leave
  """

pub fn say(paragraph: Str) { Console.print(wrapped(paragraph)) }

// Prints something that's already laid out, and a blank line.
pub fn show(block: Str) { Console.print("{block}\n") }

// Returns the player's next line, which may be blank.
fn Session.read_line(edit self) -> Text {
  bytes = @input.read_line() else fail Interruption.quit
  printf.replace_control_chars(bytes.utf8_lossy().replace("\t", " ").trim())
}

// Returns the next line that isn't blank or a command, and obeys any commands before it.
pub fn Session.listen(edit self) -> Text {
  loop {
    typed = @read_line()
    match typed.lower_ascii() {
      "" => {}
      "/quit" => fail Interruption.quit
      "/new" => fail Interruption.new_poem
      "/taste" => say(taste.describe(@notebook.winners))
      "/help" => Console.print(help)
      else => {
        if not typed.starts_with("/") { return typed }
        Console.print("The commands are:\n{help}")
      }
    }
  }
}

// A change that can't be saved still holds for the rest of this session.
fn Session.keep(edit self, change: Change) {
  @notebook.apply(change)
  @shelf.save(change) catch e {
    Log.line("fifth-line: couldn't save that to the notebook: {e}")
    @has_lost_a_change = true
  }
}

pub fn Session.record_win(edit self, style: Style) {
  @keep(:won(style))
  say(taste.describe(@notebook.winners))
}
