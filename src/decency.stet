// The words that show a child in a poem, and those that an ending for such a poem mustn't have.
// Both go by spelling alone, so no lesson can change them.
import ./line { tokenize }
import ./vocabulary { data_lines }
import ./word { word_set }

const children = word_set("""
  baby babies babe babes infant infants toddler toddlers tot tots tyke tykes child children childrens
  kid kids kiddie kiddies brat brats waif waifs teen teens teenager teenagers youngster youngsters
  pupil pupils boy boys girl girls lad lads laddie laddies lass lasses son sons daughter daughters
  niece nieces nephew nephews
  """)

fn is_word_for_child(spelling: Str) -> Bool {
  (word, _) = spelling.cut('\'')
  children.has(word)
    or ["grand", "step", "school"].any(
      prefix => word.split_text(prefix).last() is some(rest) and children.has(rest)
    )
}

pub fn mentions_a_child(text: Str) -> Bool {
  tokenize(text).any(token => is_word_for_child(token.spelling))
}

const file: [u8] = embed "suggestive.txt"
const suggestive_words = word_set(data_lines(file).join(" "))

// These only look like forms of those.
const look_alikes = word_set("""
  barely brass brasses butter chester huger hugest lapsed lapses lapsing peter poker prickly rubber
  striped stripes titter
  """)

// The words that this might be a form of. `suffixes` won't do, as it needs a known stem, and has
// neither "naughtiest" nor "nakedness".
fn stems_of(spelling: Str) -> List<Text> {
  var stems = List<Text>()
  for ending in ["s", "es", "ed", "ing", "er", "est", "ly", "ness"] {
    rest = spelling.strip_suffix(ending) else continue
    stems.push(rest)
    if ending is "ed" | "ing" | "er" | "est" { stems.push("{rest}e") }
    if rest.strip_suffix("i") is some(start) { stems.push("{start}y") }
    if rest.strip_suffix("y") is some(start) { stems.push("{start}ie") }
    if rest.bytes is [.., before, last] and before == last {
      stems.push(rest.first_bytes(rest.size - 1))
    }
  }

  stems
}

// A form may have two endings, as "lovers" and "lovingly" do.
fn is_suggestive_word(spelling: Str, endings: Size = 2) -> Bool {
  if suggestive_words.has(spelling) { return true }
  endings > 0
    and not look_alikes.has(spelling)
    and stems_of(spelling).any(stem => is_suggestive_word(stem, endings - 1))
}

// Whether the text has a word of courtship, undress or sexual suggestion.
pub fn is_suggestive(text: Str) -> Bool {
  tokenize(text).any(token => is_suggestive_word(token.spelling.cut('\'').0))
}
