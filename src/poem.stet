// The first four lines of a limerick, read for rhyme and unfinished business.
import ./decency { is_suggestive, mentions_a_child }
import ./dictionary { Dictionary }
import ./grammar { possessives }
import ./line { Line, is_reading_of, likeliest, readings }
import ./style { Style }
import ./threads { Thread, find_threads, is_mentioned, is_truly_settled }
import ./word { Word, is_small }

pub type LineNumber = Int where 0 <= it <= 3

pub type Poem {
  pub readonly texts: List<Text>,  // as they were typed
  pub readonly lines: List<Line>,
  pub readonly hanging: List<Thread>,
  pub readonly settled: List<Thread>,
  pub readonly is_rhyme_confirmed: Bool,  // Line 2 rhymes with just one way to say line 1.
  pub readonly has_child: Bool,
} where texts.size == 4 and lines.size == 4
  // Nothing is left hanging that the poem doesn't mention.
  claim every thread in @hanging { is_mentioned(thread, @lines) }

  // No trouble is called settled on the strength of a false remedy.
  claim every thread in @settled { is_truly_settled(thread, @lines) }

  // A child in any line counts, whether or not it hangs.
  claim @has_child == @texts.any(text => mentions_a_child(text))

// Whether its lines are the ones that were typed, as this dictionary says them.
pub spec fn Poem.is_said_as_in(self, dictionary: Dictionary) -> Bool {
  every number in 0..4 { is_reading_of(@lines[number], @texts[number], dictionary) }
}

data Couplet { first: Line, second: Line, is_rhyme_confirmed: Bool = false }

// Where a word can be said in two ways, this takes the way that rhymes, or that might after a
// lesson.
fn read_couplet(first: Str, second: Str, dictionary: Dictionary) -> Couplet? {
  claim if result is some(couplet) {
    is_reading_of(couplet.first, first, dictionary)
      and is_reading_of(couplet.second, second, dictionary)
  }

  firsts = readings(first, dictionary)
  seconds = readings(second, dictionary)
  answers = seconds.filter(other => firsts.any(one => other.rhymes_with(one)))
  for one in firsts {
    answer = answers.first_where(other => other.rhymes_with(one)) else continue

    // "Bow" and "row" rhyme either way.
    is_rhyme_confirmed = answers.all(other => other.rhyme == one.rhyme)
    return Couplet { first: one, second: answer, is_rhyme_confirmed }
  }

  for one in firsts {
    other = seconds.first_where(other => one.might_rhyme_with(other) or other.might_rhyme_with(one))
      else continue
    return Couplet { first: one, second: other }
  }

  Couplet { first: try likeliest(firsts, dictionary), second: try likeliest(seconds, dictionary) }
}

// Returns none unless there are four lines, each with a word in it.
pub fn Poem.read(texts: [Text], dictionary: Dictionary) -> Poem? {
  claim if result is some(poem) { poem.texts == texts and poem.is_said_as_in(dictionary) }

  // Whatever has no true remedy is there for endings to pick up.
  claim if result is some(poem) {
    every thread in find_threads(poem.lines, dictionary) {
      poem.hanging.has(thread) or is_truly_settled(thread, poem.lines)
    }
  }

  [first, second, third, fourth] = texts else return none
  long = try read_couplet(first, second, dictionary)
  short = try read_couplet(third, fourth, dictionary)
  lines: List<Line> = [long.first, long.second, short.first, short.second]
  threads = find_threads(lines, dictionary)
  Poem {
    texts,
    lines,
    hanging: threads.filter(thread => thread.settled_by is none),
    settled: threads.filter(thread => thread.settled_by is not none),
    is_rhyme_confirmed: long.is_rhyme_confirmed,
    has_child: texts.any(text => mentions_a_child(text)),
  }
}

// A lesson may change how the poem is said, and what it leaves hanging.
pub fn Poem.reread(self, dictionary: Dictionary) -> Poem {
  claim result.texts == @texts and result.is_said_as_in(dictionary)

  Poem.read(@texts, dictionary) else panic("no lesson takes a line's words away")
}

pub fn Poem.with_line(self, number: LineNumber, text: Str, dictionary: Dictionary) -> Poem {
  claim result.is_said_as_in(dictionary)
  claim every at in 0..4 {
    result.texts[at] == if at == number { text } else { @texts[at][..] }
  }

  var texts = copy @texts
  texts[number] = text
  Poem.read(texts, dictionary) else panic("the new line has a word")
}

// The line that this one should rhyme with.
pub fn Poem.partner_of(self, number: LineNumber) -> Line {
  @lines[if number is 0 | 2 { number + 1 } else { number - 1 }]
}

// Whether the program may write endings of this sort for the poem.
pub fn Poem.allows_sort(self, style: Style) -> Bool { not (@has_child and style == :romantic) }

// Whether it may put these words in one.
pub fn Poem.allows_words(self, text: Str) -> Bool { not (@has_child and is_suggestive(text)) }

// Whether the poem has this word, in any of its forms.
pub fn Poem.mentions(self, word: Word) -> Bool {
  @lines.any(line => line.words.any(own => own.spelling == word.spelling or own.stem == word.stem))
}

fn Poem.thread_named_by(self, word: Word) -> Thread? {
  @hanging.first_where(thread => thread.kind != :trouble and thread.is_picked_up_by(word))
}

// Who or what a trouble befell: its object, as in "lost her hat", or else its subject, or the hero.
pub fn Poem.victim_of(self, trouble: Thread) -> Thread? {
  words = @lines[trouble.line].words
  at = try words.find_where(word => word.spelling == trouble.said)
  for word in words[at + 1..] {
    if possessives.has(word.spelling) or word.spelling is "a" | "an" | "the" | "all" | "old" {
      continue
    }

    if is_small(word.spelling) { break }
    if @thread_named_by(word) is some(thread) { return thread }
  }

  words[..at].filter_map(word => @thread_named_by(word)).last()
    else @hanging.first_where(thread => thread.pronoun is not none)
}
