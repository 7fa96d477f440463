// Takes the command that changes one of the player's four lines.
import ./command { Command }
import ./line { tokenize }
import ./poem { LineNumber, Poem }
import ./reading
import ./session { Session, show }
import ./teaching { teach_rhyme }

pub fn change_line(edit session: Session, number: LineNumber, text: Str, edit poem: Poem) {
  // The line changes whatever becomes of its lesson, and the other three don't.
  claim poem.texts[number] == text
  claim every other in 0..4 {
    other == number or poem.texts[other] == (old poem).texts[other]
  }

  // Only the new line is asked about.
  claim before teach_rhyme(_, asked, _, _) {
    asked.tokens == tokenize(text) and asked.rhyme is none
  }

  poem = poem.with_line(number, text, session.dictionary)
  if poem.lines[number].rhyme is none {
    teach_rhyme(edit session, poem.lines[number], poem.partner_of(number))
    poem = poem.reread(session.dictionary)
  }

  show("\n{reading.report(poem)}")
}

// Rule 13: each line is the last that was put in its place, or else the one that it began as.
pub spec fn are_as_last_given(texts: [Text], first: [Text]) -> Bool {
  every number in 0..4 {
    (change_line(_, number, _, _) never called and texts.get(number) == first.get(number))
      or (last change_line(_, number, given, _) returned _ and texts.get(number) == given)
  }
}

pub spec fn was_every_revision_made() -> Bool {
  after Session.listen(_, stage) returned typed {
    if stage == :audition and Command.read(typed) is some(:revise(some(asked))) {
      change_line(_, asked.number, asked.text, _) returned _
    }
  }
}
