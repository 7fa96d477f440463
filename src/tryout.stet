// Hears an ending from the player.
import ./judge { Ending, may_win }
import ./poem { Poem }
import ./review { passes, review }
import ./session { Session, show }
import ./teaching { teach_rhyme }

// Reviews the ending, and returns it if it passes. If that takes a lesson, the poem is read again.
pub fn try_out(edit session: Session, text: Str, edit poem: Poem) -> Ending? {
  proved require poem.is_said_as_in(session.dictionary)
  claim if succeeds {
    poem.texts == (old poem).texts and poem.is_said_as_in(session.dictionary)
  }

  claim if succeeds and result is some(ending) {
    ending.text == text and may_win(ending, poem, session.dictionary)
  }

  var ending = try Ending.read(text, poem, session.dictionary)
  if ending.line.rhyme is none {
    teach_rhyme(edit session, ending.line, poem.lines[0], poem.is_rhyme_confirmed)
    poem = poem.reread(session.dictionary)
    ending = try Ending.read(text, poem, session.dictionary)
  }

  show(review(ending, poem))
  if passes(ending, poem) { ending } else { none }
}
