// The conversation's state, and the reading of the player's lines and commands.
import io
import printf
import random { Rng }
import ./command { Command, GeneralCommand, Stage, help, refusal }
import ./dictionary { Dictionary }
import ./judge { Ending, may_win }
import ./notebook { Change, Notebook, Shelf }
import ./poem { Poem }
import ./prose { quoted, verse, wrapped }
import ./style { Style }
import ./taste
import ./teaching { Query, teach }

// A command that abandons whatever is being asked.
pub type Interruption = quit | new_poem | swap_roles

pub type Session {
  input: io.Reader,
  pub rng: Rng,
  pub readonly dictionary: Dictionary,
  pub readonly notebook: Notebook,
  shelf: Shelf,
  pub readonly has_lost_a_change: Bool = false,
}
  // The dictionary is never behind the lessons.
  claim identical(@dictionary, @notebook.dictionary())

pub fn Session.new(shelf: Shelf, seed: Int) -> Session {
  claim if succeeds {
    last Shelf.load returned loaded and result.notebook == loaded
  }

  notebook = shelf.load()
  Session {
    input: io.stdin(),
    rng: random.new(seed),
    dictionary: notebook.dictionary(),
    notebook,
    shelf,
  }
}

pub fn list_commands() { Console.print("The commands are:\n{help}") }

pub fn say(paragraph: Str) { Console.print(wrapped(paragraph)) }

// Prints something that's already laid out, and a blank line.
pub fn show(block: Str) { Console.print("{block}\n") }

// Returns the player's next line, which may be blank.
fn Session.read_line(edit self) -> Text {
  bytes = @input.read_line() else fail Interruption.quit
  printf.replace_control_chars(bytes.utf8_lossy().replace("\t", " ").trim())
}

fn Session.forget(edit self, spelling: Str) {
  if not @notebook.lessons.any(lesson => lesson.spelling == spelling) {
    return say("You never taught me {quoted(spelling)}.")
  }

  @keep(:forgot(spelling))
  say("I've forgotten {quoted(spelling)}.")
}

fn Session.obey(edit self, command: GeneralCommand) {
  match command {
    :quit => fail Interruption.quit
    :swap => fail Interruption.swap_roles
    :new => fail Interruption.new_poem
    :taste => say(taste.describe(@notebook.winners))
    :forget(spelling) => @forget(spelling)
    :help => list_commands()
  }
}

// Asks a question in the middle of a lesson, where a blank line is an answer.
pub fn Session.ask(edit self, question: Str) -> Text {
  loop {
    say(question)
    typed = @read_line()
    command = Command.read(typed) else return typed
    if refusal(command, :lesson) is some(reason) {
      say(reason)
    } else {
      :general(general) = command else panic("a lesson allows only the general commands")
      @obey(general)
    }
  }
}

// Returns the next line that isn't blank or a command, and obeys any commands before it. At an
// audition, it returns a direction or a /line too.
pub fn Session.listen(edit self, stage: Stage = :writing) -> Text {
  loop {
    typed = @read_line()
    if typed.is_empty() { continue }
    command = Command.read(typed) else return typed
    if refusal(command, stage) is some(reason) {
      say(reason)
      continue
    }

    match command {
      :general(general) => @obey(general)
      :teach(some(spelling)) => _ = teach(edit self, Query { spelling })
      :teach(none) => list_commands()
      :direct(_) | :revise(_) => return typed
    }
  }
}

// A change that can't be saved still holds for the rest of this session.
pub fn Session.keep(edit self, change: Change) {
  claim @notebook.winners
    == if change is :won(style) { old @notebook.winners + [style] } else { old @notebook.winners }

  // The change is saved, or else the run is marked as having lost one.
  claim before Shelf.save(_, saved) { saved == change }
  claim @has_lost_a_change == (old @has_lost_a_change or not Shelf.save returned _)

  @notebook.apply(change)
  @dictionary = @notebook.dictionary()
  @shelf.save(change) catch e {
    Log.line("fifth-line: couldn't save that to the notebook: {e}")
    @has_lost_a_change = true
  }
}

// Prints the finished limerick, and records the win.
pub fn Session.crown(edit self, poem: Poem, ending: Ending, style: Style) {
  proved require may_win(ending, poem, @dictionary)
  claim before verse(lines) { lines == poem.texts + [ending.text] }
  claim @notebook.winners == old @notebook.winners + [style]
  claim any Session.keep(_, change) returned _ { change == :won(style) }

  show("\n{verse(poem.texts + [ending.text])}")
  @keep(:won(style))
  say(taste.describe(@notebook.winners))
}
