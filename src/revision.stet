// Takes the command that changes one of the player's four lines.
import ./line { tokenize }
import ./poem { LineNumber, Poem }
import ./reading
import ./session { Session, say, show }
import ./teaching { teach_rhyme }

pub data Revision { number: LineNumber, text: Text }

// Reads "/line N TEXT". It splits at spaces, since a split into words would take "-1" for 1.
pub fn Revision.read(command: Str) -> Revision? {
  (name, some(rest)) = command.trim_prefix("/").trim().cut(' ') else return none
  (digit, some(text)) = rest.trim().cut(' ') else return none
  if name.lower_ascii() != "line" or digit.size != 1 or tokenize(text).is_empty() { return none }
  Revision { number: try LineNumber.of((try digit.to_int()) - 1), text: text.trim() }
}

pub fn change_line(edit session: Session, number: LineNumber, text: Str, edit poem: Poem) {
  poem = poem.with_line(number, text, session.dictionary)
  if poem.lines[number].rhyme is none {
    teach_rhyme(edit session, poem.lines[number], poem.partner_of(number))
    poem = poem.reread(session.dictionary)
  }

  show("\n{reading.report(poem)}")
}

pub fn revise(edit session: Session, command: Str, edit poem: Poem) {
  revision =
    Revision.read(command) else return say("Type /line, a number from 1 to 4, and the new line.")
  change_line(edit session, revision.number, revision.text, edit poem)
}
