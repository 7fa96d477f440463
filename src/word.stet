// A word as the dictionary has it: its syllables, its rhyme and the part that it can play.
import unicode

// How a syllable takes to the beat. A weak one is never on it and a strong one is never off it. The
// two between can go either way, though a light one would rather be off, and a heavy one on.
pub type Stress = weak | light | heavy | strong

pub data Syllable { letters: Text, stress: Stress }

// The phonemes from the last stressed vowel on, and the number of syllables after that vowel's.
pub data Rhyme { sound: Text, tail: Size }

pub table Role | is_noun: Bool | is_capitalized: Bool {
  man          | true          | false  // This and `woman` aren't for a trade that either may hold.
  woman        | true          | false
  person       | true          | false
  name         | true          | true
  beast        | true          | false
  thing        | true          | false
  food         | true          | false
  garb         | true          | false
  body         | true          | false
  site         | true          | false  // somewhere to be in, such as a shed
  idea         | true          | false
  trouble      | true          | false
  place        | false         | true
  date         | false         | true
  language     | false         | true
  good         | false         | false  // This and the next two are adjectives.
  bad          | false         | false
  odd          | false         | false
  act          | false         | false  // a verb that needs no object
  handle       | false         | false  // a verb that needs one
  did          | false         | false  // the irregular past of an `act`
  done         | false         | false  // the irregular participle of a `handle`
  how          | false         | false  // an adverb that can end a sentence
  number       | false         | false
  cry          | false         | false
  other        | false         | false
}

pub fn Role.is_adjective(self) -> Bool { self is :good | :bad | :odd }

pub type Quantity = one | many | mass

// The regular ending that was added to a word's stem.
pub type Suffix = bare | s | possessive | ed | ing | er | ly

pub data Word {
  spelling: Text,
  stem: Text,
  syllables: List<Syllable>,
  rhyme: Rhyme?,  // This is none only for a word that the dictionary doesn't have.
  role: Role = :other,
  quantity: Quantity = :one,
  suffix: Suffix = :bare,
  is_irregular: Bool = false,
}

pub fn word_set(words: Str) -> Set<Text> { Set.of(words.words().map(word => "{word}")) }

const weak_words = word_set("a an the and of or nor but than to his her its my your our their")

const light_words = word_set("""
  i me we us you he him she it they them who whom whose which what that this these those there
  am is are was were be been has have had do does did can could may might must shall should will
  would as at by for from in on off out up down with through till if so then when where while how
  why though yet since not no all some each such one once now just quite too still soon well here
  old young poor got get went came said made took i'd i'm i'll i've he'd he's he'll she'd she's
  she'll we'd we're we'll we've you'd you're you'll you've they'd they're they'll they've it's
  that's there's here's where's how's who'd who's what's don't can't won't twas tis oh
  """)

// The short words that hold a sentence together.
pub const small_words = weak_words.union(light_words)

pub fn is_small(spelling: Str) -> Bool { small_words.has(spelling) }

fn stress_alone(spelling: Str) -> Stress {
  if weak_words.has(spelling) { :weak } else if light_words.has(spelling) { :light } else { :heavy }
}

fn stress_by_case(letters: Str) -> Stress {
  if letters == letters.lower_ascii() {
    :weak
  } else if letters == letters.upper_ascii() {
    :strong
  } else {
    :light
  }
}

// Reads syllables that are marked as in "Lem-on-ADE": capitals for a stress, and one capital for a
// syllable that can go either way. A word of one syllable needs no marks.
pub fn parse_syllables(marked: Str) -> List<Syllable> {
  parts = marked.split('-').list()
  parts.map(part => {
    letters = part.lower_ascii()
    stress = if parts.size == 1 { stress_alone(letters) } else { stress_by_case(part) }
    Syllable { letters, stress }
  })
}

// The number of syllables after the last one that can take a beat.
pub fn tail_of(syllables: [Syllable]) -> Size {
  last_stress = syllables.find_last_where(syllable => syllable.stress != :weak) else return 0
  syllables.size - 1 - last_stress
}

pub fn Word.marked(marked: Str, sound: Str, role: Role) -> Word {
  syllables = parse_syllables(marked)
  spelling = syllables.map(syllable => syllable.letters).join("")
  rhyme = Rhyme { sound, tail: tail_of(syllables) }
  Word { spelling, stem: spelling, syllables, rhyme, role }
}

pub fn capitalized(text: Str) -> Text {
  first = text.chars.first() else return ""
  "{unicode.upper_char(first)}{text[first.utf8_size()..]}"
}

pub fn Word.shown(self) -> Text {
  if @role.is_capitalized { capitalized(@spelling) } else { @spelling }
}

// A noun's role stays with its -ed and -ing forms, which aren't nouns.
pub fn Word.is_noun(self) -> Bool { @role.is_noun and @suffix is not (:ed | :ing) }

pub fn Word.is_known(self) -> Bool { @rhyme is not none }

// These have two sounds, but are the same word in both.
const said_either_way = word_set("poor house fire desire retire expire flower tower shower power")

pub spec fn is_said_either_way(word: Word) -> Bool { said_either_way.has(word.stem) }

// Whether choosing a sound from these senses would be a guess at which word is meant.
pub fn sound_depends_on_sense(senses: [Word]) -> Bool {
  claim result
    == not (senses.all(sense => is_said_either_way(sense)) or every one in senses {
      every other in senses { one.rhyme == other.rhyme }
    })

  senses.any(sense => sense.rhyme != senses[0].rhyme)
    and not senses.all(sense => said_either_way.has(sense.stem))
}

test "capitals mark the stress, and the rhyme starts at the last one" {
  lemonade = Word.marked("Lem-on-ADE", "ey d", :food)
  expect lemonade.spelling == "lemonade"
  expect lemonade.syllables.map(syllable => syllable.stress) == [:light, :weak, :strong]
  expect lemonade.rhyme == Rhyme { sound: "ey d", tail: 0 }
  expect Word.marked("nan-TUCK-et", "ah k ax t", :place).rhyme?.tail == 1
}

test "a word of one syllable is stressed by its importance" {
  expect ["the", "was", "cat"].map(word => parse_syllables(word)[0].stress)
    == [:weak, :light, :heavy]
}
