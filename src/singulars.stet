// A taught noun that looks plural is guessed to be several, but "a lens" shows that it's one thing.
import ./dictionary { Dictionary }
import ./grammar { Sentence }
import ./line { Line }
import ./word { Word }

// The nouns of that sort that a poem first has after "a", "an" or "one".
pub type Singulars { stems: Set<Text> }

// The -s that's added to a taught singular is no guess.
fn is_guessed_plural(word: Word, dictionary: Dictionary) -> Bool {
  word.quantity == :many and word.suffix is :bare | :possessive and dictionary.was_taught(word.stem)
}

pub fn Singulars.new(lines: [Line], dictionary: Dictionary) -> Singulars {
  var stems = Set<Text>(), seen = Set<Text>()
  for line in lines {
    if not line.words.any(word => is_guessed_plural(word, dictionary)) { continue }

    sentence = Sentence(line, dictionary)
    for at, word in line.words {
      if not is_guessed_plural(word, dictionary) or seen.has(word.stem) { continue }
      seen.add(word.stem)
      if sentence.is_counted_as_one(at) { stems.add(word.stem) }
    }
  }

  Singulars { stems }
}

// The word, as one thing if that's how the poem has it.
pub fn Singulars.recount(self, word: Word) -> Word {
  if @stems.has(word.stem) { Word { ..word, quantity: :one } } else { word }
}
