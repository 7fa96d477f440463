// A word that the player has taught, and the working out of its stress from their answers.
import ./line { tokenize }
import ./word { Rhyme, Role, Syllable, Word, tail_of }

pub data Lesson { spelling: Text, syllables: List<Syllable>, sound: Text, role: Role }
  where not syllables.is_empty()
      and not sound.is_blank()
      and syllables.all(syllable => is_one_word(syllable.letters)),
    "isn't a word with syllables and a sound"

fn is_one_word(letters: Str) -> Bool { tokenize(letters) is [token] and token.spelling == letters }

// As "parsnips" and "zebras" are, and "walrus", "abbess" and "James" aren't.
fn Lesson.looks_plural(self) -> Bool {
  if not @role.is_noun or @role == :name { return false }
  match @spelling.bytes {
    [.., 's' | '\'', 's'] => false
    [.., 'a' | 'i' | 'o' | 'u', 's'] => @sound.ends_with(" z")
    [.., _, 's'] => true
    else => false
  }
}

pub fn Lesson.word(self) -> Word {
  rhyme = Rhyme { sound: @sound, tail: tail_of(@syllables) }
  Word {
    spelling: @spelling,
    stem: @spelling,
    syllables: @syllables,
    rhyme,
    role: @role,
    quantity: if @looks_plural() { :many } else { :one },
  }
}

// The sound of a word that rhymes with nothing known. Later words can be taught to share it.
pub fn own_sound(spelling: Str) -> Text { "={spelling}" }

// Stresses the syllable that has `tail` after it. Its neighbor is weak, and any before that may go
// either way. Returns none if there are too few.
pub fn stressed(parts: [Text], tail: Size) -> List<Syllable>? {
  claim if result is some(syllables) { tail_of(syllables) == tail }

  stress_at = parts.size - 1 - tail
  if stress_at < 0 { return none }
  syllables = List.filled_by(parts.size, at => Syllable {
    letters: parts[at],
    stress: if at == stress_at {
      if parts.size == 1 { :heavy } else { :strong }
    } else if at >= stress_at - 1 {
      :weak
    } else {
      :light
    },
  })

  prove syllables[stress_at].stress != :weak
  syllables
}

// As in "zan-zi-BAR".
pub fn marked(syllables: [Syllable]) -> Text {
  syllables
    .map(syllable => if syllable.stress is :strong | :heavy {
      syllable.letters.upper_ascii()
    } else {
      syllable.letters
    })
    .join("-")
}

// Reads an answer such as "zan-zi-BAR". Capitals may be left out if the rhyme gives the tail.
pub fn read_syllables(answer: Str, rhyme_tail: Size?) -> List<Syllable>? {
  claim if result is some(syllables) and rhyme_tail is some(tail) { tail_of(syllables) == tail }

  typed = answer.replace("-", " ").words().map(part => "{part}")
  var parts = List<Text>()
  for part in typed {
    [token] = tokenize(part) else return none
    parts.push(token.spelling)
  }

  if parts.size == 1 and (rhyme_tail else 0) == 0 { return stressed(parts, 0) }
  capitals_at = typed.find_last_where(
    part => part == part.upper_ascii() and part != part.lower_ascii()
  ) else return stressed(parts, try rhyme_tail)
  tail = parts.size - 1 - capitals_at
  if rhyme_tail is none or rhyme_tail == tail { stressed(parts, tail) } else { none }
}
