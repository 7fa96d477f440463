// An ending that the program has written: whether it may be offered, and how good it is.
import ./beat { scan }
import ./criticism { padding }
import ./dictionary { Dictionary }
import ./direction { Directions, obeys }
import ./fluke { is_fluke }
import ./judge { Ending, is_decent, may_be_offered }
import ./pattern { Pattern }
import ./poem { Poem }
import ./style { Style }
import ./threads { Thread }

pub data Draft { ending: Ending, style: Style, pattern: Size, merit: Int }

// Reads a pattern's line as an ending, if it may be offered.
pub fn vet(
  text: Str,
  pattern: Pattern,
  poem: Poem,
  dictionary: Dictionary,
  directions: Directions,
) -> Ending? {
  claim if result is some(ending) and poem.is_said_as_in(dictionary) {
    may_be_offered(ending, poem, dictionary) and obeys(ending, pattern.style, directions, poem)
  }

  claim if result is some(ending) { is_decent(ending, pattern.style, poem) }

  ending = try Ending.read(text, poem, dictionary)
  if not ending.suits(pattern.style, poem) { return none }
  if not ending.is_worthy(poem) or not directions.allow(ending, pattern.style, poem) { return none }
  if is_fluke(ending, pattern, poem, dictionary) { none } else { ending }
}

// A trouble matters most, and the floor that it fell on least. The hero is easy to slip in by a
// pronoun, so that earns little.
fn worth_of(thread: Thread, ending: Ending) -> Int {
  if thread.kind == :trouble { return 6 }
  if thread.is_scenery { return 1 }
  is_named =
    ending.line.words.any(word => word.stem == thread.noun?.stem or word.stem == thread.name?.stem)
  if not is_named { return 1 }
  if thread.line < 2 { 5 } else { 4 }
}

// An ending is better for tying up more, for being made for this poem, and for reading smoothly.
pub fn merit_of(ending: Ending, pattern: Pattern, poem: Poem) -> Int {
  found = scan(ending.line, 3)
  var points = ending.ties(poem).sum(thread => worth_of(thread, ending)) - found.strain
  if pattern.needs is not none { points += 4 }
  if pattern.parts.last() is some(:choice(_) | :thread(_, _)) { points += 4 }
  if pattern.is_last_resort { points -= 20 }
  if padding(ending, poem) is not none { points -= 1 }
  if found.lead_in() == scan(poem.lines[1], 3).lead_in() { points += 1 }

  // "Tonight" is a poor rhyme for "night", and the second line's word is a lazy one.
  rhyme_word = ending.line.rhyme_word()
  first_word = poem.lines[0].rhyme_word()
  if rhyme_word.ends_with(first_word) or first_word.ends_with(rhyme_word) { points -= 3 }
  if rhyme_word == poem.lines[1].rhyme_word() { points -= 5 }
  points
}
