// Asks the player what an unknown word sounds like.
import ./dictionary { Dictionary }
import ./grammar { Sentence }
import ./guess { split_syllables }
import ./lesson { Lesson, marked, own_sound, read_syllables, stressed }
import ./line { Line, readings, tokenize }
import ./prose { quoted }
import ./reply { Reply, Skipped, SoundAnswer, gives_syllables, without_punctuation }
import ./session { Session, say }
import ./word { Rhyme, Role, Syllable, tail_of }

// `partner` is a known word that the poem seems to rhyme this one with.
pub data Query { spelling: Text, role: Role = :other, partner: Line? = none }

// Enter, or a yes and nothing more.
spec fn agrees(answer: Str) -> Bool {
  answer.is_empty() or without_punctuation(answer) is "yes" | "y"
}

// Whether a yes, a no or a skip is the answer, or any word of it.
spec fn has_plain_reply(answer: Str) -> Bool {
  without_punctuation(answer) is "yes" | "y" | "no" | "n" | "skip"
    or any token in tokenize(answer) { token.spelling is "yes" | "y" | "no" | "n" | "skip" }
}

// Whether the line is put forward as an example of a sound, and doesn't merely end on one.
spec fn presents_its_rhyme(line: Line) -> Bool {
  line.words[line.rhyme_at].spelling is not ("none" | "okay" | "sure" | "nope")
    and (line.rhyme_at == 0
      or (line.rhyme_at <= 2 and line.tokens[line.rhyme_at - 1].spelling is "like" | "with" | "to"))
}

// The only ways for an answer to give a sound: by agreeing to the offer, or by presenting a known
// word that needs no guess. There's no rhyme only if the player said that nothing rhymes.
spec fn gives_sound(answer: Str, offer: Line?, dictionary: Dictionary, rhyme: Rhyme?) -> Bool {
  if rhyme is none {
    without_punctuation(answer) == "nothing"
  } else if agrees(answer) {
    offer?.rhyme == rhyme
  } else {
    not has_plain_reply(answer) and any line in readings(answer, dictionary) {
      line.rhyme == rhyme
        and presents_its_rhyme(line)
        and line.may_mean(line.words[line.rhyme_at], dictionary)
        and line.needs_no_guess(dictionary)
    }
  }
}

// No plain yes, no or skip is passed on as words, where it might be taken for a sound.
spec fn is_read_from(reply: Reply, typed: Str) -> Bool {
  match reply {
    :enter | :yes => agrees(typed)
    :no => without_punctuation(typed) is "no" | "n"
    :other(answer) => answer == typed
      and not agrees(typed)
      and without_punctuation(typed) is not ("no" | "n" | "skip")
  }
}

spec fn was_never_skipped() -> Bool {
  every Session.ask returned typed { without_punctuation(typed) != "skip" }
}

// Every question about a word is asked through this, so that a skip at any of them ends the lesson.
fn ask(edit session: Session, question: Str) -> Reply {
  claim if succeeds { was_never_skipped() }
  claim if succeeds {
    last Session.ask returned typed and is_read_from(result, typed)
  }

  Reply.read(session.ask(question))
}

// Returns none if nothing rhymes with the word.
fn ask_sound(edit session: Session, query: Query) -> Rhyme? {
  claim if succeeds { was_never_skipped() }
  claim if succeeds {
    last Session.ask returned typed
      and gives_sound(typed, query.partner, session.dictionary, result)
  }

  choices = `Type a word that rhymes with it, "nothing" if none does, or "skip".`
  offer = if query.partner is some(line) {
    " Press Enter if it rhymes with {quoted(line.rhyme_words())}."
  } else {
    ""
  }

  question = "What does {quoted(query.spelling)} sound like? {choices}{offer}"
  ask_for_another = "Give me some other word that rhymes with it."
  loop {
    match ask(edit session, question) {
      :enter | :yes if query.partner?.rhyme is some(offered) => return offered
      :enter => {}
      :yes | :no => say(ask_for_another)
      :other(answer) => match SoundAnswer.read(answer, session.dictionary) {
        :rhymes_with(rhyme) => return rhyme
        :nothing_rhymes => return none
        :no_word => {}
        :talk => say("Please answer with one word.")
        :two_sounds(word) => say("{quoted(word)} can be said in two ways. Try another word.")
        :likely_reply => say(ask_for_another)
        :unknown(word) => say("I don't know {quoted(word)} either. Try a commoner word.")
      }
    }
  }
}

fn ask_syllables(edit session: Session, spelling: Str, tail: Size?) -> List<Syllable> {
  claim if succeeds { was_never_skipped() }
  claim if succeeds and tail is some(count) { tail_of(result) == count }

  parts = split_syllables(spelling)
  guess = if parts.all(part => part.is_ascii() and part.bytes.all(byte => byte.is_letter())) {
    stressed(parts, tail else min(parts.size - 1, 1))
  } else {
    none
  }

  offer = if guess is some(syllables) { " Press Enter for {marked(syllables)}." } else { "" }
  question =
    "How does it divide into syllables? Put the stressed one in capitals, as in ba-NAN-a.{offer}"
  loop {
    match ask(edit session, question) {
      :enter | :yes if guess is some(syllables) => return syllables
      :yes | :no => {}
      :other(answer) if gives_syllables(answer, spelling) => {
        if read_syllables(answer, tail) is some(syllables) { return syllables }
        if tail is some(count) {
          needed = count.with_noun("syllable", "syllables")
          say("To rhyme like that, it needs {needed} after the stress.")
        }
      }
      :enter | :other(_) =>
        say("Please type just the word, with a hyphen after each syllable but the last.")
    }
  }
}

const roles_to_choose: List<(Text, Role)> = [
  ("person", :person),
  ("name", :name),
  ("creature", :beast),
  ("thing", :thing),
  ("trouble", :trouble),
  ("place", :place),
  ("other", :other),
]

fn ask_role(edit session: Session, likely: Role) -> Role {
  claim if succeeds { was_never_skipped() }

  names = roles_to_choose.map(((name, _)) => name).join(", ")
  question = "And what is it: {names}? Press Enter for {likely.name}."
  loop {
    match ask(edit session, question) {
      :enter | :yes => return likely
      :no => {}
      :other(answer) => for (name, role) in roles_to_choose {
        if name == answer.lower_ascii() { return role }
      }
    }
  }
}

fn ask_lesson(edit session: Session, query: Query) -> Lesson {
  // The word rhymes just as the player said, and a skip at any question leaves no lesson.
  claim if succeeds {
    result.spelling == query.spelling
      and last ask_sound(_, asked) returned rhyme
      and asked == query
      and if rhyme is none {
        result.sound == own_sound(query.spelling)
      } else {
        result.word().rhyme == rhyme
      }
  }

  claim if succeeds { was_never_skipped() }

  rhyme = ask_sound(edit session, query)
  syllables = ask_syllables(edit session, query.spelling, rhyme?.tail)
  role = ask_role(edit session, query.role)
  sound = rhyme?.sound else own_sound(query.spelling)
  Lesson { spelling: query.spelling, syllables, sound, role }
}

// Returns false if the lesson was skipped.
pub fn teach(edit session: Session, query: Query) -> Bool {
  claim before ask_lesson(_, asked) { asked == query }

  lesson = ask_lesson(edit session, query) catch Skipped(_) { return false }
  session.keep(:taught(lesson))
  say("Noted: {marked(lesson.syllables)}.")
  true
}

// Asks about a line's unknown rhyme word. `partner` is the line that it should rhyme with, and
// `is_confirmed` says that another line has already shown how the partner is said.
pub fn teach_rhyme(edit session: Session, line: Line, partner: Line, is_confirmed: Bool = false) {
  // What's offered for Enter is the partner, and only if no guess went into its sound.
  claim before teach(_, query) {
    query.partner is none
      or (query.partner == partner
        and (is_confirmed or partner.needs_no_guess(old session.dictionary)))
  }

  say("I don't know the word {quoted(line.rhyme_word())}.")

  // With a pronoun after it, the word has only a part of its partner's rhyme.
  is_comparable = partner.rhyme is not none and line.rhyme_at == line.words.size - 1
  is_sure = is_confirmed or not partner.is_ambiguous(session.dictionary)
  _ = teach(edit session, Query {
    spelling: line.rhyme_word(),
    role: Sentence(line, session.dictionary).likely_role(line.rhyme_at),
    partner: if is_comparable and is_sure { partner } else { none },
  })
}
