// Tests a fifth line for rhyme, beat and unfinished business. The program's endings and the
// player's come here alike, as plain text, so nothing depends on how a line was written.
import ./beat { fits_fifth_line, has_three_beats }
import ./decency { is_suggestive, mentions_a_child }
import ./dictionary { Dictionary }
import ./line { Line, is_reading_of, readings, tokenize }
import ./poem { Poem }
import ./style { Style }
import ./threads { Thread, is_meant_by, is_named_by, is_remedied_by }

pub data Ending { text: Text, line: Line }

pub spec fn rhymes_with_first_line(ending: Ending, poem: Poem) -> Bool {
  ending.line.rhyme is some(rhyme)
    and poem.lines[0].rhyme == rhyme
    and ending.line.words[ending.line.rhyme_at].spelling
      != poem.lines[0].words[poem.lines[0].rhyme_at].spelling
}

pub spec fn fits_the_beat(ending: Ending) -> Bool {
  stresses = ending.line.words.flat_map(word => word.syllables.map(syllable => syllable.stress))
  ending.line.rhyme is some(rhyme)
    and has_three_beats(stresses, rhyme.tail, stresses.size - 7 - rhyme.tail)
}

pub spec fn is_all_known(ending: Ending) -> Bool {
  every word in ending.line.words { word.rhyme is not none }
}

pub spec fn picks_up(ending: Ending, thread: Thread) -> Bool {
  any word in ending.line.words {
    is_named_by(thread, word) or is_meant_by(thread, word) or is_remedied_by(thread, word)
  }
}

pub spec fn settles_all_three(ending: Ending, poem: Poem) -> Bool {
  rhymes_with_first_line(ending, poem)
    and fits_the_beat(ending)
    and any thread in poem.hanging { picks_up(ending, thread) }
}

// Rules 1 to 3, of the text that's printed and the lines that were typed.
pub spec fn may_win(ending: Ending, poem: Poem, dictionary: Dictionary) -> Bool {
  poem.is_said_as_in(dictionary)
    and is_reading_of(ending.line, ending.text, dictionary)
    and settles_all_three(ending, poem)
}

// The player may use a word that the dictionary lacks, but the program may not.
pub spec fn may_be_offered(ending: Ending, poem: Poem, dictionary: Dictionary) -> Bool {
  may_win(ending, poem, dictionary) and is_all_known(ending)
}

// Rule 14, of the text that's printed and the lines that were typed.
pub spec fn is_decent(ending: Ending, style: Style, poem: Poem) -> Bool {
  if poem.texts.any(text => mentions_a_child(text)) {
    style != :romantic and not is_suggestive(ending.text)
  }
}

// Returns none if the text has no words.
pub fn Ending.read(text: Str, poem: Poem, dictionary: Dictionary) -> Ending? {
  claim (result is none) == tokenize(text).is_empty()
  claim if result is some(ending) {
    ending.text == text and is_reading_of(ending.line, text, dictionary)
  }

  lines = readings(text, dictionary)
  line = lines.first_where(line => line.rhymes_with(poem.lines[0]))
    else lines.first_where(line => line.might_rhyme_with(poem.lines[0]))
    else lines.first()
  Ending { text, line: try line }
}

pub fn Ending.rhymes(self, poem: Poem) -> Bool { @line.rhymes_with(poem.lines[0]) }

// A word that isn't in the dictionary counts as its spelling suggests.
pub fn Ending.scans(self) -> Bool {
  @line.rhyme is some(rhyme) and fits_fifth_line(@line.stresses(), rhyme.tail)
}

pub fn Ending.ties_up(self, thread: Thread) -> Bool {
  claim result == picks_up(self, thread)

  @line.words.any(word => thread.is_picked_up_by(word))
}

pub fn Ending.ties(self, poem: Poem) -> List<Thread> {
  claim every thread in result { poem.hanging.has(thread) and picks_up(self, thread) }
  claim every thread in poem.hanging {
    if picks_up(self, thread) { result.has(thread) }
  }

  poem.hanging.filter(thread => @ties_up(thread))
}

// Whether it rhymes, scans and picks something up, in known words. To be offered, it has to pass
// `suits` too.
pub fn Ending.is_worthy(self, poem: Poem) -> Bool {
  claim result == (settles_all_three(self, poem) and is_all_known(self))

  @rhymes(poem)
    and @scans()
    and @line.words.all(word => word.is_known())
    and poem.hanging.any(thread => @ties_up(thread))
}

// Whether it's decent for the poem, as an ending of this sort. Only a child rules any out.
pub fn Ending.suits(self, style: Style, poem: Poem) -> Bool {
  claim result == is_decent(self, style, poem)

  poem.allows_sort(style) and poem.allows_words(@text)
}

// Judges one of the program's endings again, after any lessons or changed lines since it was
// offered. It was written for one sound, so it won't do if it now rhymes in another, as a ribbon's
// "bow" would with "cow". A new line may also have brought a child in, which is left to `suits`.
pub fn Ending.if_still_worthy(self, poem: Poem, dictionary: Dictionary) -> Ending? {
  claim if result is some(now) and poem.is_said_as_in(dictionary) {
    now.text == @text and now.line.rhyme == @line.rhyme and may_be_offered(now, poem, dictionary)
  }

  // An ending that no lesson has touched can always be chosen.
  claim if Ending.read(@text, poem, dictionary) == self and may_be_offered(self, poem, dictionary) {
    result == self
  }

  now = try Ending.read(@text, poem, dictionary)
  if now.is_worthy(poem) and now.line.rhyme == @line.rhyme { now } else { none }
}
