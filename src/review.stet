// What the program says about an ending that the player wrote.
import ./beat { scan }
import ./judge { Ending, settles_all_three }
import ./poem { Poem }
import ./prose { listed, wrapped }
import ./reading { describe_rhyme, scansion }
import ./speech { describe_ties }
import ./style { Style }
import ./word { Word, capitalized }

// The player is held to the same three tests, but may use words that the dictionary lacks.
pub fn passes(ending: Ending, poem: Poem) -> Bool {
  claim result == settles_all_three(ending, poem)

  ending.rhymes(poem) and ending.scans() and not ending.ties(poem).is_empty()
}

pub fn score(ending: Ending, poem: Poem) -> Int {
  5 * ending.ties(poem).size - scan(ending.line, 3).strain
}

table cues(style: Style) -> Str {
  :happy    => "cure heal found find rescue won win prize rich joy smile laugh cheer fun friend free saved home party"
  :grim     => "die dead death kill bury grave tomb ghost doom end drown choke eaten explode expire corpse jail blood funeral"
  :absurd   => "became turned moon cheese flew sprout mayor juggle"
  :moral    => "never don't should shouldn't must mustn't beware lesson moral learn shows proves always trust why"
  :twist    => "really actually fact secret secretly dream disguise spy fake plan planned trick along instead"
  :romantic => "love marry wed kiss bride groom wife husband elope heart propose darling woo date engaged hug"
}

fn is_cue(word: Word, style: Style) -> Bool {
  cues(style).words().any(cue => cue == word.spelling or cue == word.stem)
}

// Goes by the words that the ending adds to the poem. With no clue at all, it calls it absurd.
pub fn style_of(ending: Ending, poem: Poem) -> Style {
  added = ending.line.words.filter(word => not poem.mentions(word))
  evidence = Style.all.map(style => {
    moods = added.count(word => (word.role, style) is (:good, :happy) | (:bad, :grim))
    (2 * added.count(word => is_cue(word, style)) + moods, style)
  })

  (strength, style) = evidence.max_by(((points, _)) => points) else panic("there are styles")
  if strength == 0 { :absurd } else { style }
}

pub fn review(ending: Ending, poem: Poem) -> Text {
  ties = if ending.ties(poem).is_empty() {
    "It picks up none of what was left hanging."
  } else {
    "It ties up {describe_ties(ending, poem)}."
  }

  var lacks = List<Text>()
  if not ending.rhymes(poem) { lacks.push("a rhyme") }
  if not ending.scans() { lacks.push("the beat") }
  if ending.ties(poem).is_empty() { lacks.push("something to tie up") }
  verdict = if lacks.is_empty() {
    "That settles all three. I'd call it {style_of(ending, poem).name}."
  } else {
    "It still needs {listed(lacks)}."
  }

  rhyme = describe_rhyme(poem.lines[0], ending.line)
  "  {scansion(ending.line, 3)}\n{wrapped("{capitalized(rhyme)}. {ties} {verdict}", 2)}"
}
