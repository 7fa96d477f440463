// The phrases that can fill a pattern's slots: threads of the poem, and words that rhyme with it.
import ./dictionary { Dictionary }
import ./line { Line, leaning_pronouns, leaning_rhyme, readings }
import ./pattern { Form, Wording }
import ./singulars { Singulars }
import ./suffixes
import ./threads { Thread }
import ./word { Rhyme, Role, Stress, Suffix, Word, sound_depends_on_sense }

pub data Phrase {
  text: Text,
  stresses: List<Stress>,
  rhymes: List<Rhyme>,  // one for each way to say its end
  about: Text? = none,  // the stem of its main word, or of its thread's noun
  is_plural: Bool = false,
}

fn keeps_sound(line: Line, head: Word?) -> Bool {
  last = line.words[line.rhyme_at]
  last.spelling != head?.spelling or last.rhyme == head?.rhyme
}

// Returns none if a word isn't in the dictionary. The head is made strong, so that it gets a beat,
// and keeps its own sound, so that "the dove" doesn't rhyme with "stove".
pub fn Phrase.of(text: Str, dictionary: Dictionary, head: Word? = none) -> Phrase? {
  lines = readings(text, dictionary)
  line = lines.first() else return Phrase { text, stresses: [], rhymes: [] }
  var stresses = List<Stress>()
  for word in line.words {
    if not word.is_known() { return none }
    if head is some(main) and main.spelling == word.spelling {
      stresses.extend(main.syllables.map(syllable => if main.syllables.size == 1 {
        Stress.strong
      } else {
        syllable.stress
      }))
    } else {
      stresses.extend(word.syllables.map(syllable => syllable.stress))
    }
  }

  Phrase {
    text,
    stresses,
    rhymes: lines
      .filter(reading => keeps_sound(reading, head))
      .filter_map(reading => reading.rhyme),
    about: head?.stem,
    is_plural: head?.quantity == :many,
  }
}

// A pattern's own words rhyme only in the sound that it means.
pub fn Phrase.as_meant(wording: Wording, dictionary: Dictionary) -> Phrase? {
  var phrase = try Phrase.of(wording.text, dictionary)
  if wording.sound is some(sound) { phrase.rhymes.retain(rhyme => rhyme.sound == sound) }
  phrase
}

fn with_article(text: Str) -> Text {
  is_vowel_sound = ["a", "e", "i", "o", "u", "hour", "heir", "hon"].any(
    start => text.starts_with(start)
  ) and not ["uni", "use", "uk", "ute", "eu", "ewe", "one"].any(start => text.starts_with(start))
  if is_vowel_sound { "an {text}" } else { "a {text}" }
}

// Ways to mention a thread, of different lengths: "the man", "the old man" and "the poor man".
pub fn mentions(thread: Thread, is_indefinite: Bool, dictionary: Dictionary) -> List<Phrase> {
  noun = thread.noun else return []
  var texts = List<(Text, Word)>()
  for name in [thread.name, if noun.role == :name { noun } else { none }].filter_map(name => name) {
    if not is_indefinite {
      texts.extend([(name.shown(), name), ("poor {name.shown()}", name)])
    }
  }

  if noun.role != :name {
    padding = thread.adjective?.spelling else match thread.kind {
      :person => if is_indefinite { "strange" } else { "poor" }
      :object => if noun.quantity == :mass or noun.role == :body { "poor" } else { "old" }
      :trouble => "whole"
    }

    for described in [noun.spelling, "{padding} {noun.spelling}"] {
      if not is_indefinite {
        texts.push(("{thread.determiner} {described}", noun))
      } else {
        texts.push((if noun.quantity == :one { with_article(described) } else { described }, noun))
      }
    }
  }

  texts.filter_map(((text, head)) => Phrase {
    ..try Phrase.of(text, dictionary, head),
    about: noun.stem,
  })
}

// The form that a word takes in a slot, if it has one.
fn inflected(word: Word, form: Form) -> Word? {
  match form {
    :several if word.role == :number => if word.spelling == "one" { none } else { word }
    :several if not word.role.is_noun and word.role is not (:act | :handle) => none
    :several if word.quantity == :one => suffixes.inflect(word, :s)
    :past if word.role is :act | :handle => suffixes.inflect(word, :ed)
    :ing => if word.role is :act | :handle { suffixes.inflect(word, :ing) } else { none }
    :it | :her | :him if word.role != :handle => none
    :a | :his | :the if word.role == :name => none
    :one | :a if word.quantity != :one => none
    :bare if word.suffix == :s => none
    else => word
  }
}

table padding_for(role: Role) -> Str {
  :beast or :food           => "a large"
  :man or :woman or :person => "a young"
  :idea                     => "a mere"
  else                      => "an old"
}

fn wordings(word: Word, form: Form, owner: Str?) -> List<Text> {
  shown = word.shown()
  match form {
    :bare | :one | :past | :ing => [shown]
    :a => [with_article(shown), "{padding_for(word.role)} {shown}"]
    :several => if word.role == :food { [shown, "some {shown}"] } else { [shown] }
    :the => ["the {shown}", "the old {shown}"]
    :his => if owner is some(his) { ["{his} {shown}", "{his} poor {shown}"] } else { [] }
    :it | :her | :him => ["{shown} {form.name}"]
  }
}

// `needs_context` is for a word such as "bow", which a reader can't say if it stands by itself.
pub data Rhymer { role: Role, form: Form, phrase: Phrase, needs_context: Bool }

// Every phrase that the dictionary can end on this rhyme. `owner` is the hero's "his".
pub fn rhymers(
  rhyme: Rhyme,
  owner: Str?,
  singulars: Singulars,
  dictionary: Dictionary,
) -> List<Rhymer> {
  var found = List<Rhymer>()
  for listed in dictionary.words_that_begin(rhyme).map(word => singulars.recount(word)) {
    for form in Form.all {
      word = inflected(listed, form) else continue
      own = word.rhyme else continue
      has_object = form is :it | :her | :him
      if (if has_object { leaning_rhyme(own, form.name) } else { own }) != rhyme { continue }

      needs_context = not has_object and sound_depends_on_sense(dictionary.look_up(word.spelling))
      for text in wordings(word, form, owner) {
        phrase = Phrase.of(text, dictionary, word) else continue
        found.push(Rhymer { role: word.role, form, phrase, needs_context })
      }
    }
  }

  found
}

// A line's own rhyme as something to quote, which the forms above may not give.
pub fn quoted_rhyme(line: Line, dictionary: Dictionary) -> Rhymer? {
  word = line.words[line.rhyme_at]
  if sound_depends_on_sense(dictionary.look_up(word.spelling)) { return none }
  phrase = try Phrase.of(line.rhyme_words(), dictionary, word)
  Rhymer { role: :other, form: :bare, phrase, needs_context: false }
}

// Whether another word can rhyme with the line in any form at all, even one that no slot takes.
pub fn is_ever_rhymed(line: Line, dictionary: Dictionary) -> Bool {
  rhyme = line.rhyme else return false
  others =
    dictionary.words_that_begin(rhyme).filter(word => word.stem != line.words[line.rhyme_at].stem)
  forms = others.flat_map(word => Suffix.all.filter_map(suffix => suffixes.inflect(word, suffix)))
  (others + forms).filter_map(word => word.rhyme).any(own => {
    own == rhyme or leaning_pronouns.any(pronoun => leaning_rhyme(own, pronoun) == rhyme)
  })
}
