// Wanted, a Fifth Line: a partner who finishes limericks.
import cli
import io
import ./notebook { Shelf, usual_shelf }
import ./opening { Deck }
import ./partner
import ./reversed
import ./session { Interruption, Session, say }
import ./speech
import ./teaching

// No file is written, except to keep a change in the notebook.
claim never uses files except [files.read, Shelf.save]
claim never uses Shelf.save except [Session.keep]

// There's no way to present an ending but the one that has the claims.
claim never uses speech.present except [partner.hold_audition]

// A lesson is kept only as the player's answers gave it.
claim before Session.keep(_, change) {
  if change is :taught(lesson) { last teaching.ask_lesson returned asked and asked == lesson }
}

// Reads the first four lines of a limerick, and auditions endings for it.
data Options {
  notebook: cli.File?,  // where to keep the winners and the words that you teach
  seed: Int?,           // repeat the same auditions each time
}

Options is cli.Cli { notebook as "--notebook FILE", seed as "--seed N" }

fn start(options: Options) -> Session {
  shelf = if options.notebook is some(named) {
    Shelf { file: named.path(), folder: none }
  } else {
    usual_shelf()
  }

  Session(shelf, options.seed else Random.below(Int.max_value()))
}

fn converse(edit session: Session) {
  say("Wanted, a Fifth Line. Type /swap to reverse the roles, or /help for more.")
  var is_reversed = false, deck = Deck()
  loop {
    Console.print("")
    {
      if is_reversed {
        reversed.set_poem(edit session, edit deck)
      } else {
        partner.finish_poem(edit session)
      }
    } catch Interruption(interruption) {
      match interruption {
        :quit => return
        :new_poem => {}
        :swap_roles => is_reversed = not is_reversed
      }
    }
  }
}

fn main() -> u8 {
  options = cli.read<Options>("fifth-line") catch e { return cli.report(e) }
  var session = start(options) catch e {
    return io.report(2, "fifth-line: can't open the notebook: {e}")
  }

  converse(edit session) catch e { return io.report(2, "fifth-line: {e}") }
  if session.has_lost_a_change { 1 } else { 0 }
}
