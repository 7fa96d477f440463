// Hears an ending from the player.
import ./judge { Ending }
import ./poem { Poem }
import ./review { passes, review }
import ./session { Session, show }
import ./teaching { teach_rhyme }

// Reviews the ending, and returns it if it passes. If that takes a lesson, the poem is read again.
pub fn try_out(edit session: Session, text: Str, edit poem: Poem) -> Ending? {
  var ending = try Ending.read(text, poem, session.dictionary)
  if ending.line.rhyme is none {
    teach_rhyme(edit session, ending.line, poem.lines[0], poem.is_rhyme_confirmed)
    poem = poem.reread(session.dictionary)
    ending = try Ending.read(text, poem, session.dictionary)
  }

  show(review(ending, poem))
  if passes(ending, poem) { ending } else { none }
}
