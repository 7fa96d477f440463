// The roles reversed: the program writes four lines, and the player's endings audition.
import ./audition { line_up }
import ./criticism { faults }
import ./judge { Ending }
import ./opening { Deck }
import ./poem { Poem }
import ./prose { quoted, verse }
import ./reading { unfinished_business }
import ./review { score, style_of }
import ./session { Session, say, show }
import ./speech { complain }
import ./taste { running_order }
import ./tryout { try_out }
import ./writer { write_drafts }

// Returns the endings that passed.
fn hear_endings(edit session: Session, poem: Poem) -> List<Ending> {
  var passed = List<Ending>()
  say(`Type as many endings as you like, one to a line, and then "done".`)
  loop {
    typed = session.listen()
    if typed.lower_ascii() == "done" { return passed }
    if try_out(edit session, typed, poem) is some(ending) { passed.push_unique(ending) }
    say(`Another ending, or "done"?`)
  }
}

fn offer_own(edit session: Session, poem: Poem) {
  drafts = write_drafts(poem, session.dictionary, edit session.rng)
  own = line_up(drafts, running_order(session.notebook.winners, edit session.rng), []).first()
    else return
  show("For what it's worth, {own.style.speaker} would have said:\n    {own.ending.text}")
}

fn dismiss(loser: Ending, winner: Ending, poem: Poem, edit session: Session) {
  reason = if faults(winner, loser, poem).first() is some(fault) {
    complain(fault, edit session.rng)
  } else {
    "was a close thing"
  }

  say("{quoted(loser.text)} {reason}.")
}

pub fn set_poem(edit session: Session, edit deck: Deck) {
  texts = deck.deal(edit session.rng)
  poem = Poem.read(texts, session.dictionary) else panic("an opening has four lines")
  show("Wanted, a fifth line for this:\n\n{verse(texts)}")
  show(unfinished_business(poem).join("\n"))

  passed = hear_endings(edit session, poem)
  offer_own(edit session, poem)
  winner = passed.max_by(ending => score(ending, poem))
    else return say("None of yours settled all three, so there's no winner this time.")
  for loser in passed {
    if loser != winner { dismiss(loser, winner, poem, edit session) }
  }

  say("The part goes to:")
  session.crown(texts, winner.text, style_of(winner, poem))
}
