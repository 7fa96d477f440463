// Chooses which of the writer's drafts get to present themselves.
import ./draft { Draft }
import ./style { Style }

pub const seats = 3

// A rhyme word that has been heard already is worth less, and a pattern much less.
fn freshness(draft: Draft, heard: [Draft]) -> Int {
  rhyme_word = draft.ending.line.rhyme_word()
  draft.merit
    - 7 * heard.count(other => other.ending.line.rhyme_word() == rhyme_word)
    - 12 * heard.count(other => other.pattern == draft.pattern)
}

fn best_of(drafts: [Draft], style: Style, heard: [Draft]) -> Draft? {
  claim if result is some(best) {
    drafts.has(best) and best.style == style and is_unheard(best, heard)
  }

  claim (result is none)
    == not any draft in drafts { draft.style == style and is_unheard(draft, heard) }

  drafts
    .filter(draft => draft.style == style and is_unheard(draft, heard))
    .max_by(draft => freshness(draft, heard))
}

pub fn is_unheard(draft: Draft, heard: [Draft]) -> Bool {
  not heard.any(other => other.ending.text == draft.ending.text)
}

// Seats the best new draft of each style, in their running order, until the seats are full. A style
// that's called again gets another seat.
pub fn line_up(drafts: [Draft], order: [Style], heard: [Draft]) -> List<Draft> {
  claim result.size <= 3
  claim every seated in result { drafts.has(seated) and is_unheard(seated, heard) }
  claim if order.first() is some(first)
      and drafts.any(draft => draft.style == first and is_unheard(draft, heard)) {
    result.first()?.style == first
  }

  var seated = List<Draft>(), all_heard = copy heard
  for style in order {
    if seated.size == seats { break }
    best = best_of(drafts, style, all_heard) else continue
    all_heard.push(best)
    seated.push(best)
  }

  seated
}
