// The first four lines of a limerick, read for rhyme and unfinished business.
import ./dictionary { Dictionary }
import ./line { Line, readings }
import ./threads { Thread, find_threads }

pub type Poem {
  pub readonly lines: List<Line>,
  pub readonly hanging: List<Thread>,
  pub readonly settled: List<Thread>,
} where lines.size == 4

// Where a word can be said in two ways, this takes the way that rhymes.
fn read_couplet(first: Str, second: Str, dictionary: Dictionary) -> (Line, Line)? {
  firsts = readings(first, dictionary)
  seconds = readings(second, dictionary)
  for one in firsts {
    if seconds.first_where(other => other.rhymes_with(one)) is some(other) { return (one, other) }
  }

  (try firsts.first(), try seconds.first())
}

// Returns none unless there are four lines, each with a word in it.
pub fn Poem.read(texts: [Text], dictionary: Dictionary) -> Poem? {
  [first, second, third, fourth] = texts else return none
  long = try read_couplet(first, second, dictionary)
  short = try read_couplet(third, fourth, dictionary)
  lines: List<Line> = [long.0, long.1, short.0, short.1]
  threads = find_threads(lines, dictionary)
  Poem {
    lines,
    hanging: threads.filter(thread => thread.settled_by is none),
    settled: threads.filter(thread => thread.settled_by is not none),
  }
}

pub fn Poem.mentions(self, stem: Str) -> Bool {
  @lines.any(line => line.words.any(word => word.stem == stem))
}
