// Tells the player what was found in a poem: its beat, its rhymes and its unfinished business.
import ./beat { BeatCount, Stumble, scan }
import ./line { Line }
import ./poem { Poem }
import ./prose { listed, quoted, wrapped }
import ./threads { Kind, Thread }

fn describe_stumble(stumble: Stumble, times: Int) -> Text {
  syllables = if times == 1 { "a syllable" } else { "{times} syllables" }
  match stumble {
    :too_short => "too short for its beats"
    :too_long => "too long a run-up"
    :missing_syllable => "{syllables} short"
    :extra_syllable => "{syllables} over"
    :wrong_stress(word) => "the stress is wrong on {quoted(word)}"
  }
}

// The line with its beats in capitals, and anything that it trips on.
pub fn scansion(line: Line, beats: BeatCount) -> Text {
  found = scan(line, beats)

  // In a line of the wrong length, it's no use blaming a word.
  misfits = found.stumbles.filter(stumble => stumble is not :wrong_stress(_))
  blamed = if misfits.is_empty() { found.stumbles } else { misfits }
  var stumbles =
    blamed.map(stumble => describe_stumble(stumble, blamed.count(other => other == stumble)))
  stumbles.dedup()
  if stumbles.is_empty() { found.show(line) } else { "{found.show(line)}   ({listed(stumbles)})" }
}

pub fn describe_rhyme(first: Line, second: Line) -> Text {
  one = quoted(first.rhyme_words())
  other = quoted(second.rhyme_words())
  if first.rhymes_with(second) {
    "{one} rhymes with {other}"
  } else if first.rhyme_word() == second.rhyme_word() {
    "{other} only repeats itself"
  } else if first.rhyme is none or second.rhyme is none {
    "I can't tell whether {one} rhymes with {other}"
  } else {
    "{one} doesn't rhyme with {other} in my dictionary"
  }
}

// As in `the loss ("lost", line 2)`.
pub fn describe_thread(thread: Thread) -> Text {
  name = if thread.name is some(name) { " called {name.shown()}" } else { "" }
  is_renamed =
    thread.noun is some(noun) and thread.kind == :trouble and noun.spelling != thread.said
  source = if is_renamed { "{quoted(thread.said)}, " } else { "" }
  "{thread.label()}{name} ({source}line {thread.line + 1})"
}

table heading(kind: Kind) -> Str {
  :person  => "People and creatures"
  :object  => "Objects"
  :trouble => "Troubles"
}

pub fn unfinished_business(poem: Poem) -> List<Text> {
  var rows: List<Text> = [
    if poem.hanging.is_empty() { "Left hanging: nothing that I can see." } else { "Left hanging:" },
  ]
  for kind in Kind.all {
    threads = poem.hanging.filter(thread => thread.kind == kind)
    if not threads.is_empty() {
      rows.push(wrapped("{heading(kind)}: {threads.map(describe_thread).join(", ")}", 2))
    }
  }

  for thread in poem.settled {
    remedy = thread.settled_by else panic("a settled thread has a remedy")
    rows.push(wrapped("Already settled: {describe_thread(thread)}, by {quoted(remedy)}."))
  }

  rows
}

pub fn report(poem: Poem) -> Text {
  var rows: List<Text> = ["The beat:"]
  for number, line in poem.lines {
    rows.push(if number < 2 { "  {scansion(line, 3)}" } else { "    {scansion(line, 2)}" })
  }

  rows.push(
    wrapped(
      "The rhymes: {describe_rhyme(poem.lines[0], poem.lines[1])}, and {describe_rhyme(poem.lines[2], poem.lines[3])}."
    )
  )
  rows.append(unfinished_business(poem))

  unknown = Set.of(
    poem.lines.flat_map(
      line => line.words.filter(word => not word.is_known()).map(word => quoted(word.spelling))
    )
  )
  if not unknown.is_empty() {
    rows.push(
      wrapped(
        "I guessed the beat of {listed(unknown.keys())}, and I won't use a word that I don't know."
      )
    )
  }

  rows.join("\n")
}
