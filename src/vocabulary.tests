import ./word { small_words, word_set }

const vowels = word_set("aa ae ah ao aw ax ay eh er ey ih iy ow oy uh uw")
const consonants = word_set("b ch d dh f g hh jh k l m n ng p r s sh t th v w y z zh")

// A rhyme's phonemes and a word's capitals are written separately, so a slip in either shows here.
fn is_consistent(word: Word) -> Bool {
  rhyme = word.rhyme else return false
  phonemes = rhyme.sound.words().list()
  phonemes.all(phoneme => vowels.has(phoneme) or consonants.has(phoneme))
    and vowels.has(phonemes[0])
    and phonemes.count(phoneme => vowels.has(phoneme)) == rhyme.tail + 1
    and word.spelling.bytes.all(byte => byte is 'a'..='z' | '\'')
    and word.syllables.all(syllable => not syllable.letters.is_empty())
    and (word.syllables.size == 1 or word.syllables.any(syllable => syllable.stress != :weak))
}

test "every word's stress marks agree with its rhyme" {
  slips = built_in.filter_map((spelling, words) => if words.all(is_consistent) {
    none
  } else {
    copy spelling
  })

  expect slips == []
}

// The sounds that a word can end on, by how its spelling ends. The first row that fits counts.
const last_sounds: List<(Text, Text)> = [
  ("ss ps ts ks fs cs t's pes tes kes fes ce x xe", "s"),
  ("bs ds gs ls ms ns rs ws ys e's w's bes des ges les mes nes res ves z ze", "z"),
  ("s se", "s z"),
  ("mb m me mn", "m"),
  ("b be", "b"),
  ("ed", "d t"),
  ("d de", "d"),
  ("f fe ffe ph", "f"),
  ("ng", "ng"),
  ("g", "g"),
  ("ge", "jh zh"),
  ("k ke c que", "k"),
  ("l le", "l"),
  ("n ne", "n"),
  ("p pe", "p"),
  ("r re", "r er"),
  ("sh", "sh"),
  ("ch", "ch k"),
  ("th", "th dh"),
  ("t te", "t"),
  ("ve", "v"),
]

// These end on a letter that's silent, or that isn't said as it usually is.
const odd_spellings = word_set("""
  albuquerque arkansas ballet be beret boise bordeaux bouquet bruges cafe calais cannes chile guacamole
  illinois karate maybe me of souffle ukulele versailles waltz
  """)

test "every word ends on a sound that its spelling can have" {
  slips = built_in.keys().filter(spelling => {
    (_, sounds) = last_sounds.first_where(
      ((ends, _)) => ends.words().any(end => spelling.ends_with(end))
    ) else return false
    not built_in[spelling].all(word => sounds.words().has(word.rhyme?.sound.words().last() else ""))
  })

  expect slips.filter(spelling => not odd_spellings.has(spelling)) == []
}

test "every -ing form's rhyme has a vowel for each of its syllables" {
  for _, words in built_in {
    for rhyme in words.filter_map(word => suffixes.inflect(word, :ing)?.rhyme) {
      expect rhyme.sound.words().list().count(phoneme => vowels.has(phoneme)) == rhyme.tail + 1
    }
  }
}

test "a word has an entry for each of its roles" {
  expect built_in["bat"].map(word => word.role) == [:thing, :beast]
  expect built_in["jam"][0].quantity == :mass
  expect built_in["man"][0].is_irregular
}

test "a listed form belongs to a listed stem" {
  houses = built_in["houses"][0]
  expect (houses.stem, houses.suffix, houses.quantity) == ("house", :s, :many)
  expect built_in.values().all(words => words.all(word => built_in.has(word.stem)))
}

test "every small word is listed" {
  expect small_words.keys().filter(spelling => not built_in.has(spelling)) == []
}
