// The roles reversed: the program writes four lines, and the player's endings audition.
import ./audition { line_up }
import ./criticism { faults, is_fair }
import ./dictionary { Dictionary }
import ./judge { Ending, is_decent, may_be_offered, may_win }
import ./opening { Deck }
import ./poem { Poem }
import ./prose { quoted, verse }
import ./reading { unfinished_business }
import ./review { passes, score, style_of }
import ./session { Session, say, show }
import ./speech { complain }
import ./taste { favorite, running_order }
import ./tryout { try_out }
import ./writer { write_drafts }

// Returns the endings that passed when they were typed.
fn hear_endings(edit session: Session, edit poem: Poem) -> List<Text> {
  claim if succeeds {
    poem.texts == (old poem).texts and poem.is_said_as_in(session.dictionary)
  }

  var passed = List<Text>()
  say(`Type as many endings as you like, one to a line, and then "done".`)
  loop {
    typed = session.listen()
    poem = poem.reread(session.dictionary)  // A word may have been taught meanwhile.
    if typed.lower_ascii() == "done" { return passed }
    if try_out(edit session, typed, edit poem) is not none { passed.push_unique(typed) }
    say(`Another ending, or "done"?`)
  }
}

// Judges the endings again, after any lessons since they were typed.
fn still_passing(texts: [Text], poem: Poem, dictionary: Dictionary) -> List<Ending> {
  proved require poem.is_said_as_in(dictionary)
  claim every ending in result { texts.has(ending.text) and may_win(ending, poem, dictionary) }

  var passed = List<Ending>()
  for text in texts {
    if Ending.read(text, poem, dictionary) is some(ending) and passes(ending, poem) {
      passed.push(ending)
    } else {
      say("{quoted(text)} no longer fits the poem, since a word has been taught or forgotten.")
    }
  }

  passed
}

fn offer_own(edit session: Session, poem: Poem) {
  proved require poem.is_said_as_in(session.dictionary)
  claim before show(block) {
    last line_up returned seated
      and seated.first() is some(own)
      and may_be_offered(own.ending, poem, old session.dictionary)
      and is_decent(own.ending, own.style, poem)
      and block.ends_with(" {own.ending.text}")
  }

  claim last write_drafts returned drafts
    and if favorite(old session.notebook.winners) is some(best)
        and drafts.any(draft => draft.style == best) {
          last line_up returned seated and seated.first()?.style == best and show called
        }

  drafts = write_drafts(poem, session.dictionary, edit session.rng)
  own = line_up(drafts, running_order(session.notebook.winners, edit session.rng), []).first()
    else return
  show("For what it's worth, {own.style.speaker} would have said:\n    {own.ending.text}")
}

fn dismiss(loser: Ending, winner: Ending, poem: Poem, edit session: Session) {
  claim before complain(fault, _) { is_fair(fault, winner, loser, poem) }

  reason = if faults(winner, loser, poem).first() is some(fault) {
    complain(fault, edit session.rng)
  } else {
    "was a close thing"
  }

  say("{quoted(loser.text)} {reason}.")
}

pub fn set_poem(edit session: Session, edit deck: Deck) {
  // What's crowned finishes the lines that were set, and is one of the player's endings.
  claim before Session.crown(_, poem, ending, _) {
    last Deck.deal returned dealt
      and poem.texts == dealt
      and last hear_endings returned heard
      and heard.has(ending.text)
  }

  texts = deck.deal(edit session.rng)
  var poem = Poem.read(texts, session.dictionary) else panic("an opening has four lines")
  show("Wanted, a fifth line for this:\n\n{verse(texts)}")
  show(unfinished_business(poem).join("\n"))

  typed = hear_endings(edit session, edit poem)
  passed = still_passing(typed, poem, session.dictionary)
  offer_own(edit session, poem)
  winner = passed.max_by(ending => score(ending, poem))
    else return say("None of yours settled all three, so there's no winner this time.")
  for loser in passed {
    if loser != winner { dismiss(loser, winner, poem, edit session) }
  }

  say("The part goes to:")
  session.crown(poem, winner, style_of(winner, poem))
}
