// Wanted, a Fifth Line: a partner who finishes limericks.
import cli
import io
import ./partner
import ./session { Interruption, Session, say }

// Reads the first four lines of a limerick, and auditions endings for it.
data Options {
  seed: Int?,  // repeat the same auditions each time
}

Options is cli.Cli { seed as "--seed N" }

fn converse(edit session: Session) {
  say("Wanted, a Fifth Line. Type /help for the commands.")
  loop {
    Console.print("")
    partner.finish_poem(edit session) catch Interruption(interruption) {
      match interruption {
        :quit => return
        :new_poem => {}
      }
    }
  }
}

fn main() -> u8 {
  options = cli.read<Options>("fifth-line") catch e { return cli.report(e) }
  var session = Session(options.seed else Random.below(Int.max_value()))
  converse(edit session) catch e { return io.report(2, "fifth-line: {e}") }
  0
}
