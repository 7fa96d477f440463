// The regular endings of English, which give "feared" its spelling and its rhyme with "beard".
import ./word { Rhyme, Suffix, Syllable, Word, is_small, word_set }

const hisses = word_set("s z sh zh ch jh")
const voiceless = word_set("p t k f th s sh ch")

fn is_vowel(letter: u8) -> Bool { "aeiou".has(letter) }

fn ends_in_consonant_y(stem: Str) -> Bool {
  stem.bytes is [.., before, 'y'] and not is_vowel(before)
}

// As in "hopped" and "squatted", but not "hooped" or "visited".
fn doubles_last_letter(stem: Str, rhyme: Rhyme) -> Bool {
  [.., first, vowel, last] = stem.bytes else return false
  rhyme.tail == 0
    and (not is_vowel(first) or stem.bytes is [.., 'q', 'u', _, _])
    and is_vowel(vowel)
    and not is_vowel(last)
    and not "wxyh".has(last)
}

fn spell(stem: Str, rhyme: Rhyme, suffix: Suffix) -> Text {
  shortened = stem.first_bytes(stem.size - 1)
  doubled = if doubles_last_letter(stem, rhyme) { "{stem}{stem.last_bytes(1)}" } else { "{stem}" }
  match suffix {
    :bare => "{stem}"
    :possessive => "{stem}'s"
    :s if ends_in_consonant_y(stem) => "{shortened}ies"
    :s if ["s", "x", "z", "ch", "sh"].any(end => stem.ends_with(end)) => "{stem}es"
    :s => "{stem}s"
    :ed if ends_in_consonant_y(stem) => "{shortened}ied"
    :ed if stem.ends_with("e") => "{stem}d"
    :ed => "{doubled}ed"
    :ing if stem.ends_with("ie") => "{stem.trim_suffix("ie")}ying"
    :ing if stem.ends_with("e") and not ["ee", "oe", "ye"].any(end => stem.ends_with(end)) =>
      "{shortened}ing"
    :ing => "{doubled}ing"
    :er if ends_in_consonant_y(stem) => "{shortened}ier"
    :er if stem.ends_with("e") => "{stem}r"
    :er => "{doubled}er"
    :ly => "{stem}ly"
  }
}

fn added_sound(rhyme: Rhyme, suffix: Suffix) -> Text {
  last = rhyme.sound.words().last() else panic("a rhyme has a sound")
  match suffix {
    :bare => ""
    :s | :possessive => if hisses.has(last) {
      " ax z"
    } else if voiceless.has(last) {
      " s"
    } else {
      " z"
    }
    :ed => if last == "t" or last == "d" {
      " ax d"
    } else if voiceless.has(last) {
      " t"
    } else {
      " d"
    }
    :ing => " ax ng"
    :er => " er"
    :ly => if last == "l" { " iy" } else { " l iy" }
  }
}

// As "juggle" and "assemble" do, but not "smile", "missile" or "travel".
fn ends_in_weak_le(word: Word) -> Bool {
  [.., before, 'l', 'e'] = word.spelling.bytes else return false
  [.., _, last] = word.syllables else return false
  last.stress == :weak
    and not is_vowel(before)
    and not last.letters.trim_suffix("e").bytes.any(letter => is_vowel(letter) or letter == 'y')
}

// The start of a word's sound, which no ending changes. "Juggling" has only the "ug" of "juggle".
pub fn lasting_sound(rhyme: Rhyme) -> Str { rhyme.sound.trim_suffix(" ax l") }

// The real forms of the small words are listed in words/small-forms.txt.
fn can_take(word: Word, suffix: Suffix) -> Bool {
  if word.suffix != :bare { return false }
  match suffix {
    :bare => true
    :er => word.role.is_adjective() and not word.spelling.ends_with("ng")  // "Longer" gains a g.
    :ly => word.role.is_adjective()
      and not ["y", "le", "ll", "ue", "ic"].any(end => word.spelling.ends_with(end))
    :possessive => word.role.is_noun or word.role.is_capitalized
    :s => word.quantity != :many
      and not (word.is_irregular and word.role.is_noun)
      and not is_small(word.spelling)
    :ed => not word.is_irregular and word.role is not (:did | :done) and not is_small(word.spelling)
    :ing => word.role is not (:did | :done) and not is_small(word.spelling)
  }
}

// Divides the new spelling where the stem's syllables were divided.
fn respell(stem: [Syllable], spelling: Str, extra_letters: Size) -> List<Syllable> {
  var syllables = copy stem
  kept = stem[..stem.size - 1].sum(syllable => syllable.letters.size)
  end = spelling.size - extra_letters
  syllables[stem.size - 1].letters = spelling[kept..end]
  if extra_letters > 0 {
    syllables.push(Syllable { letters: spelling[end..], stress: :weak })
  }

  syllables
}

// Returns none if the word has no such regular form.
pub fn inflect(word: Word, suffix: Suffix) -> Word? {
  rhyme = try word.rhyme
  if not can_take(word, suffix) or not word.spelling.is_ascii() or word.spelling.size < 2 {
    return none
  }

  // A taught word may have been spelled out by sound, as "LES-ter" is for "Leicester".
  if word.syllables.map(syllable => syllable.letters).join("") != word.spelling { return none }

  spelling = spell(word.spelling, rhyme, suffix)
  added = added_sound(rhyme, suffix)
  is_contracted = suffix == :ing and ends_in_weak_le(word)
  adds_syllable = (added.contains("ax") or suffix is :er | :ly) and not is_contracted
  extra_letters = if not adds_syllable { 0 } else if suffix == :ing { 3 } else { 2 }
  if spelling.size - extra_letters
      < word.spelling.size - word.syllables[word.syllables.size - 1].letters.size {
    return none
  }

  var sound = rhyme.sound
  if is_contracted and sound.ends_with(" ax l") { sound = "{lasting_sound(rhyme)} l" }
  Word {
    ..word,
    spelling,
    syllables: respell(word.syllables, spelling, extra_letters),
    rhyme: Rhyme { sound: sound + added, tail: rhyme.tail + if adds_syllable { 1 } else { 0 } },
    quantity: if suffix == :s { :many } else { word.quantity },
    role: if suffix == :ly { :how } else { word.role },
    suffix,
  }
}

// Every stem and suffix that might have given this spelling. `inflect` says which of them do.
pub fn possible_stems(spelling: Str) -> List<(Text, Suffix)> {
  var stems = List<(Text, Suffix)>()
  endings: List<(Str, Suffix)> = [
    ("'s", :possessive),
    ("s", :s),
    ("es", :s),
    ("ed", :ed),
    ("ing", :ing),
    ("er", :er),
    ("ly", :ly),
  ]
  for (ending, suffix) in endings {
    rest = spelling.strip_suffix(ending) else continue
    if rest.is_empty() { continue }
    shortened = rest.first_bytes(rest.size - 1)
    for stem in ["{rest}", "{rest}e", "{shortened}", "{shortened}y", "{shortened}ie"] {
      stems.push_unique((stem, suffix))
    }
  }

  stems
}
