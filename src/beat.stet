// The limerick's beat: up to two syllables of lead-in, and then a beat on every third syllable
// until the rhyme.
import ./line { Line }
import ./word { Stress }

pub type BeatCount = Int where 2 <= it <= 3

// What it takes for a long line to scan, as in "da da DUM da da DUM da da DUM".
pub spec fn has_three_beats(stresses: [Stress], tail: Int, lead_in: Int) -> Bool {
  0 <= lead_in <= 2 and stresses.size == lead_in + 7 + tail and every at in 0..stresses.size {
    if at == lead_in or at == lead_in + 3 or at == lead_in + 6 {
      stresses[at] != :weak
    } else {
      stresses[at] != :strong
    }
  }
}

// Whether the stress is wrong in that place, and not just awkward.
pub fn clashes(stress: Stress, is_on_beat: Bool) -> Bool {
  stress == if is_on_beat { Stress.weak } else { Stress.strong }
}

pub fn is_awkward(stress: Stress, is_on_beat: Bool) -> Bool {
  stress == if is_on_beat { Stress.light } else { Stress.heavy }
}

// Whether these syllables make a fifth line, if `tail` of them come after the last beat.
pub fn fits_fifth_line(stresses: [Stress], tail: Size) -> Bool {
  claim result == has_three_beats(stresses, tail, stresses.size - 7 - tail)

  lead_in = stresses.size - 7 - tail
  if not 0 <= lead_in <= 2 { return false }
  for at, stress in stresses {
    if clashes(stress, lead_in <= at <= lead_in + 6 and (at - lead_in) % 3 == 0) { return false }
  }

  true
}

// However it's counted, a line that fits never makes the reader say two stresses in a row.
pub proof fn stresses_never_collide(stresses: [Stress], tail: Size) {
  require fits_fifth_line(stresses, tail)
  claim every at in 1..stresses.size { stresses[at - 1] != :strong or stresses[at] != :strong }
}

pub type Stumble =
  | too_short
  | too_long
  | missing_syllable
  | extra_syllable
  | wrong_stress(word: Text)

// `beats` are the syllables that take the beat, and `crowded` the words that want it and don't.
pub data Scan { beats: List<Int>, stumbles: List<Stumble>, crowded: List<Text>, strain: Int }

pub fn Scan.lead_in(self) -> Int? { @beats.first() }

fn scan_with(line: Line, beats: [Int]) -> Scan {
  var scan = Scan { beats, stumbles: [], crowded: [], strain: 0 }, at = 0
  if beats[0] > 2 { scan.stumbles.push(:too_long) }
  for index in 1..beats.size {
    gap = beats[index] - beats[index - 1]
    if gap != 3 {
      scan.stumbles.push(if gap < 3 { :missing_syllable } else { :extra_syllable })
    }
  }

  for word in line.words {
    for syllable in word.syllables {
      is_on_beat = beats.has(at)
      if clashes(syllable.stress, is_on_beat) and at >= beats[0] - 2 {
        scan.stumbles.push_unique(:wrong_stress(word.spelling))
      }

      if is_awkward(syllable.stress, is_on_beat) and word.is_known() {
        scan.strain += if is_on_beat { 1 } else { 2 }
        if not is_on_beat { scan.crowded.push(word.spelling) }
      }

      at += 1
    }
  }

  scan
}

// The blame goes to the line's length before it goes to the way that a word is said.
fn Scan.badness(self) -> Int {
  @strain + @stumbles.sum(stumble => if stumble is :wrong_stress(_) { 150 } else { 100 })
}

// Finds the best places for a line's beats, counting back from its rhyme.
pub fn scan(line: Line, count: BeatCount) -> Scan {
  size = line.stresses().size

  // The last beat of a line with an unknown rhyme may be on any of its last syllables.
  lasts: List<Int> = if line.rhyme is some(rhyme) {
    [size - 1 - rhyme.tail]
  } else {
    [size - 1, size - 2]
  }

  var placings = lasts.map(last => List.filled(1, last))
  for _ in 1..count {
    placings =
      placings.flat_map(beats => [3, 2, 4].map(gap => List.filled(1, beats[0] - gap) + beats))
  }

  scans = placings.filter(beats => beats[0] >= 0).map(beats => scan_with(line, beats))
  scans.min_by(found => found.badness())
    else Scan { beats: [], stumbles: [:too_short], crowded: [], strain: 0 }
}

// Writes the line with its beats in capitals.
pub fn Scan.show(self, line: Line) -> Text {
  var shown = List<Text>(), at = 0
  for word in line.words {
    var letters = ""
    for syllable in word.syllables {
      letters += if @beats.has(at) { syllable.letters.upper_ascii() } else { syllable.letters }
      at += 1
    }

    shown.push(letters)
  }

  shown.join(" ")
}
