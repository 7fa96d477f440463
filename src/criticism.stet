// Finds what one ending can truthfully hold against another.
import ./beat { scan }
import ./judge { Ending, picks_up }
import ./poem { Poem }
import ./threads { Thread }

pub type Fault =
  | drops(Thread)         // It leaves out a thread that the critic ties up.
  | borrows(word: Text)   // It ends on the second line's rhyme word.
  | drags_in(word: Text)  // It ends on a noun that the poem never had.
  | pads(word: Text)      // It adds an adjective only to fill the beat.
  | swallows(word: Text)  // A word that wants the beat doesn't get it.

spec fn has_word(ending: Ending, spelling: Str) -> Bool {
  any word in ending.line.words { word.spelling == spelling }
}

spec fn is_absent(poem: Poem, spelling: Str) -> Bool {
  every line in poem.lines {
    every word in line.words { word.spelling != spelling }
  }
}

// "They" and "it" don't tie the hero up, as they may mean anything. But the hero is what they may
// mean.
spec fn leaves_out(ending: Ending, thread: Thread) -> Bool {
  not picks_up(ending, thread)
    and if thread.pronoun is some(pronoun) {
      not has_word(ending, pronoun.subject)
        and not has_word(ending, pronoun.object)
        and not has_word(ending, pronoun.possessive)
    }
}

pub spec fn is_fair(fault: Fault, critic: Ending, rival: Ending, poem: Poem) -> Bool {
  match fault {
    :drops(thread) =>
      poem.hanging.has(thread) and picks_up(critic, thread) and leaves_out(rival, thread)
    :borrows(word) => rival.line.rhyme_word() == word and poem.lines[1].rhyme_word() == word
    :drags_in(word) | :pads(word) => has_word(rival, word) and is_absent(poem, word)
    :swallows(word) => scan(rival.line, 3).crowded.has(word)
  }
}

fn may_allude_to(ending: Ending, thread: Thread) -> Bool {
  pronoun = thread.pronoun else return false
  ending.line.words.any(
    word => word.spelling == pronoun.subject
      or word.spelling == pronoun.object
      or word.spelling == pronoun.possessive
  )
}

fn borrowed(ending: Ending, poem: Poem) -> Text? {
  word = ending.line.rhyme_word()
  if word == poem.lines[1].rhyme_word() { word } else { none }
}

fn stranger(ending: Ending, poem: Poem) -> Text? {
  claim if result is some(word) { has_word(ending, word) and is_absent(poem, word) }

  word = ending.line.words[ending.line.rhyme_at]
  is_a_stranger = word.role.is_noun
    and word.role is not (:idea | :trouble)
    and word.suffix is :bare | :s
    and not poem.mentions(word)
    and not poem.hanging.any(thread => thread.is_picked_up_by(word))
  if is_a_stranger { word.spelling } else { none }
}

pub fn padding(ending: Ending, poem: Poem) -> Text? {
  claim if result is some(word) { has_word(ending, word) and is_absent(poem, word) }

  ending.line.words.first_where(
    word => word.spelling is "old" | "poor" and not poem.mentions(word)
  )?.spelling
}

// The gravest come first. A critic doesn't mention a fault that it shares.
pub fn faults(critic: Ending, rival: Ending, poem: Poem) -> List<Fault> {
  claim every fault in result { is_fair(fault, critic, rival, poem) }

  // A rival that drops a thread never gets off with nothing found against it.
  claim every thread in poem.hanging {
    if picks_up(critic, thread) and leaves_out(rival, thread) { result.has(:drops(thread)) }
  }

  var found = List<Fault>()
  for thread in poem.hanging {
    if critic.ties_up(thread) and not rival.ties_up(thread) and not may_allude_to(rival, thread) {
      found.push(:drops(thread))
    }
  }

  if borrowed(critic, poem) is none and borrowed(rival, poem) is some(word) {
    found.push(:borrows(word))
  }

  if stranger(critic, poem) is none and stranger(rival, poem) is some(word) {
    found.push(:drags_in(word))
  }

  if padding(critic, poem) is none and padding(rival, poem) is some(word) {
    found.push(:pads(word))
  }

  if scan(critic.line, 3).crowded.is_empty() and scan(rival.line, 3).crowded.first() is some(word) {
    found.push(:swallows(word))
  }

  found
}
