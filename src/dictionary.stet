// Looks words up, with their regular endings.
import ./suffixes
import ./vocabulary { built_in }
import ./word { Rhyme, Word }

// A word that the player has taught takes the place of any built-in one.
pub type Dictionary { taught: Map<Text, Word> = Map() }
  claim every spelling, word in @taught { word.spelling == spelling and word.rhyme is not none }

pub fn Dictionary.new() -> Dictionary { Dictionary {} }

pub fn Dictionary.learn(edit self, word: Word) {
  require word.is_known()

  @taught[word.spelling] = word
}

pub fn Dictionary.was_taught(self, spelling: Str) -> Bool { @taught.has(spelling) }

fn Dictionary.listed(self, spelling: Str) -> List<Word> {
  claim every word in result { word.spelling == spelling and word.rhyme is not none }

  if @taught.get(spelling) is some(word) { return [word] }
  built_in.get(spelling) else []
}

spec fn Dictionary.is_regular_form(self, word: Word) -> Bool {
  any stem: Text {
    any listed in @listed(stem) { suffixes.inflect(listed, word.suffix) == word }
  }
}

fn is_inflected_verb(word: Word) -> Bool {
  word.role is :act | :handle and word.suffix is :ed | :ing
}

// Returns a word once for each of its roles and sounds, and nothing if it's unknown.
pub fn Dictionary.look_up(self, spelling: Str) -> List<Word> {
  claim every word in result { word.spelling == spelling and word.rhyme is not none }

  // No sound is guessed. It's listed, or it's that of a listed word with a regular ending.
  claim if not @listed(spelling).is_empty() { result == @listed(spelling) }
  claim every word in result { @listed(spelling).has(word) or @is_regular_form(word) }

  var words = @listed(spelling)
  if not words.is_empty() { return words }

  for (stem, suffix) in suffixes.possible_stems(spelling) {
    for listed in @listed(stem) {
      inflected = suffixes.inflect(listed, suffix) else continue
      if inflected.spelling == spelling { words.push(inflected) }
    }
  }

  // "Breathing" comes from "breathe", and not from "breath".
  if words.any(is_inflected_verb) { words.retain(is_inflected_verb) }
  words
}

fn begins(word: Word, rhyme: Rhyme) -> Bool {
  word.rhyme is some(own) and rhyme.sound.starts_with(suffixes.lasting_sound(own))
}

// The listed words that have this rhyme, or might with a suffix or a pronoun after them.
pub fn Dictionary.words_that_begin(self, rhyme: Rhyme) -> List<Word> {
  var words = @taught.values().filter(word => begins(word, rhyme))
  for spelling, listed in built_in {
    if not @taught.has(spelling) { words.extend(listed.filter(word => begins(word, rhyme))) }
  }

  words
}
