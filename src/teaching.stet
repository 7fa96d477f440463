// Asks the player what an unknown word sounds like.
import ./grammar { Sentence }
import ./guess { split_syllables }
import ./lesson { Lesson, marked, own_sound, read_syllables, stressed }
import ./line { Line, readings }
import ./prose { quoted }
import ./session { Session, say }
import ./word { Rhyme, Role, Syllable }

// `partner` is a known word that the poem seems to rhyme this one with.
pub data Query { spelling: Text, role: Role = :other, partner: Line? = none }

type Answer = like(Rhyme) | unlike_anything | skipped

fn ask_sound(edit session: Session, query: Query) -> Answer {
  choices = `Type a word that rhymes with it, "nothing" if none does, or "skip".`
  offer = if query.partner is some(line) {
    " Press Enter if it rhymes with {quoted(line.rhyme_words())}."
  } else {
    ""
  }

  loop {
    answer = session.ask("What does {quoted(query.spelling)} sound like? {choices}{offer}")
    if answer.lower_ascii() == "skip" { return :skipped }
    if answer.lower_ascii() == "nothing" { return :unlike_anything }

    model = readings(answer, session.dictionary).first() else query.partner else continue
    if model.rhyme is some(rhyme) { return :like(rhyme) }
    say("I don't know {quoted(model.rhyme_word())} either. Try a commoner word.")
  }
}

fn ask_syllables(edit session: Session, spelling: Str, tail: Size?) -> List<Syllable> {
  parts = split_syllables(spelling)
  guess = if parts.all(part => part.is_ascii() and part.bytes.all(byte => byte.is_letter())) {
    stressed(parts, tail else min(parts.size - 1, 1))
  } else {
    none
  }

  offer = if guess is some(syllables) { " Press Enter for {marked(syllables)}." } else { "" }
  loop {
    answer = session.ask(
      "How does it divide into syllables? Put the stressed one in capitals, as in ba-NAN-a.{offer}"
    )
    if answer.is_empty() and guess is some(syllables) { return syllables }
    if read_syllables(answer, tail) is some(syllables) { return syllables }

    if tail is some(count) {
      say(
        "To rhyme like that, it needs {count.with_noun("syllable", "syllables")} after the stress."
      )
    }
  }
}

const roles_to_choose: List<(Text, Role)> = [
  ("person", :person),
  ("name", :name),
  ("creature", :beast),
  ("thing", :thing),
  ("trouble", :trouble),
  ("place", :place),
  ("other", :other),
]

fn ask_role(edit session: Session, likely: Role) -> Role {
  names = roles_to_choose.map(((name, _)) => name).join(", ")
  loop {
    answer = session.ask("And what is it: {names}? Press Enter for {likely.name}.").lower_ascii()
    if answer.is_empty() { return likely }
    if roles_to_choose.first_where(((name, _)) => name == answer) is some((_, role)) { return role }
  }
}

pub fn teach(edit session: Session, query: Query) {
  (sound, tail): (Text, Size?) = match ask_sound(edit session, query) {
    :like(rhyme) => (rhyme.sound, rhyme.tail)
    :unlike_anything => (own_sound(query.spelling), none)
    :skipped => return
  }

  syllables = ask_syllables(edit session, query.spelling, tail)
  role = ask_role(edit session, query.role)
  session.keep(:taught(Lesson { spelling: query.spelling, syllables, sound, role }))
  say("Noted: {marked(syllables)}.")
}

// Asks about a line's unknown rhyme word. `partner` is the line that it should rhyme with.
pub fn teach_rhyme(edit session: Session, line: Line, partner: Line) {
  say("I don't know the word {quoted(line.rhyme_word())}.")

  // With a pronoun after it, the word has only a part of its partner's rhyme.
  is_comparable = partner.rhyme is not none and line.rhyme_at == line.words.size - 1
  teach(edit session, Query {
    spelling: line.rhyme_word(),
    role: Sentence(line, session.dictionary).likely_role(line.rhyme_at),
    partner: if is_comparable { partner } else { none },
  })
}
