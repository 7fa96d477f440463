// Guesses at the syllables of a word that the dictionary doesn't have. Its rhyme is never guessed.
import ./word { Syllable, Word }

fn is_vowel(letters: [Char], at: Int) -> Bool {
  letters[at] is 'a' | 'e' | 'i' | 'o' | 'u' or (letters[at] == 'y' and at > 0)
}

// As in "grate", "grates" and "graced", but not "table", "grated" or "graces".
fn is_silent_e(letters: [Char], at: Int) -> Bool {
  if letters[at] != 'e' { return false }
  if at >= 2
      and letters[at - 1] == 'l'
      and not is_vowel(letters, at - 2)
      and letters[at - 2] != 'l' {
    return false
  }

  match letters[at + 1..] {
    [] => true
    ['s'] => letters[at - 1] is not ('s' | 'z' | 'x' | 'c' | 'g' | 'h')
    ['d'] => letters[at - 1] is not ('t' | 'd')
    else => false
  }
}

// Starts a syllable at the consonant before each run of vowels.
pub fn split_syllables(spelling: Str) -> List<Text> {
  letters = spelling.char_list()
  var syllables = List<Text>(), current = "", has_vowel = false
  for at, letter in letters {
    next = at + 1
    is_before_vowel = next < letters.size and is_vowel(letters, next) and not is_vowel(letters, at)
    if has_vowel and is_before_vowel and not is_silent_e(letters, next) {
      syllables.push(replace(edit current, ""))
      has_vowel = false
    }

    current.push_char(letter)
    if is_vowel(letters, at) { has_vowel = true }
  }

  syllables + [current]
}

// Any of its syllables may take a beat, so that a guess doesn't put the poet in the wrong.
pub fn unknown_word(spelling: Str) -> Word {
  syllables = split_syllables(spelling).map(letters => Syllable { letters, stress: :light })
  Word { spelling, stem: spelling, syllables, rhyme: none }
}

test "syllables are counted from the spelling" {
  expect split_syllables("zanzibar") == ["zan", "zi", "bar"]
  expect ["grate", "grates", "graced", "42"].all(word => split_syllables(word).size == 1)
  expect ["gable", "grated", "graces", "yuppy"].all(word => split_syllables(word).size == 2)
}

test "the syllables spell the word" (spelling: Text) {
  expect split_syllables(spelling).join("") == spelling
}
