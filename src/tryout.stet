// Hears an ending from the player.
import ./judge { Ending }
import ./poem { Poem }
import ./review { passes, review }
import ./session { Session, show }
import ./teaching { teach_rhyme }

// Reviews the ending, and returns it if it passes.
pub fn try_out(edit session: Session, text: Str, poem: Poem) -> Ending? {
  var ending = try Ending.read(text, poem, session.dictionary)
  if ending.line.rhyme is none {
    teach_rhyme(edit session, ending.line, poem.lines[0], poem.is_rhyme_confirmed)
    ending = try Ending.read(text, poem, session.dictionary)
  }

  show(review(ending, poem))
  if passes(ending, poem) { ending } else { none }
}
