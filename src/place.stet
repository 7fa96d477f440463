// What counts as a place, which never hangs. `find_place_names` is the main rule, and each function
// after it covers one sort of word that it passes over.
import ./line { Token, spelling_before }
import ./word { Word, word_set }

const before_places = word_set("from of in at near to")

fn is_somebody(word: Word) -> Bool {
  word.is_noun() and word.role is :man | :woman | :person | :name
}

// Capitalized words that run on after a word such as "from" are a place's name, unless the first is
// somebody, as in "a friend of Bill". Returns their positions. None is a noun or shows a trouble.
pub fn find_place_names(tokens: [Token], senses: [List<Word>]) -> Set<Int> {
  var places = Set<Int>()

  // Where every word has a capital, it shows nothing. A number can't have one.
  if tokens.all(token => token.is_capitalized or token.spelling[0].is_digit()) { return places }

  for at, token in tokens {
    is_narrator = token.spelling.cut('\'').0 == "i"
    if not token.is_capitalized or token.follows_punctuation or is_narrator { continue }
    if places.has(at - 1)
        or (before_places.has(spelling_before(tokens, at)) and not senses[at].any(is_somebody)) {
      places.add(at)
    }
  }

  places
}

// For an unknown word with a capital, which would otherwise be somebody's name. It's a place even
// after a quotation mark, or in a line that's all capitals, as in "A Man Of Zorbia".
pub fn makes_unknown_word_a_place(before: Str) -> Bool { before_places.has(before) }

// For a known word with a capital. After these two, even a name or a person's word is no noun, as
// in "from Victoria". This covers just the one word, which may still show a trouble.
pub fn makes_known_word_a_place(before: Str) -> Bool { before is "from" | "in" }

// For a name that's given to no person or creature, as in "a town called Dundee". It would
// otherwise hang by itself.
pub fn is_only_a_place(senses: [Word]) -> Bool {
  not senses.is_empty() and senses.all(word => word.role == :place)
}
