// What it takes for phrases to fill a pattern. They're chosen from the last to the first, so a
// syllable's place is counted back from the last beat, and the beats are at 0, 3 and 6.
import ./beat { clashes }
import ./pattern { Pattern }
import ./phrase { Phrase }
import ./word { capitalized }

// A line's length as far as its last beat. The program writes one or two syllables of lead-in,
// though the judge would also take none.
const first_beat_to_last = 7
const fewest_syllables = first_beat_to_last + 1
const most_syllables = first_beat_to_last + 2

// Whether a phrase that ends at this place fits the beat, and doesn't make the line too long.
pub fn keeps_time(phrase: Phrase, end: Int) -> Bool {
  var place = end
  for stress in reverse phrase.stresses {
    if clashes(stress, place >= 0 and place % 3 == 0) { return false }
    place += 1
  }

  place <= most_syllables
}

pub fn is_long_enough(syllables: Int) -> Bool { syllables >= fewest_syllables }

pub fn is_repeat(phrase: Phrase, chosen: [Phrase]) -> Bool {
  phrase.about is not none and chosen.any(other => other.about == phrase.about)
}

pub fn spell_out(pattern: Pattern, chosen: [Phrase]) -> Text {
  is_plural = chosen.first_where(phrase => phrase.about is not none)?.is_plural == true
  var text = ""
  for at, part in pattern.parts {
    text += if is_plural and part is :agreeing(_, many) { many } else { chosen[at].text }
  }

  sentence = capitalized(text.words().list().join(" ").replace(" ,", ","))
  if sentence.count("\"") % 2 == 1 { "{sentence}!\"" } else { "{sentence}." }
}
