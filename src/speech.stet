// What the endings say for themselves, and about each other.
import random { Rng }
import ./criticism { Fault, faults, is_fair }
import ./draft { Draft }
import ./judge { Ending }
import ./poem { Poem }
import ./prose { listed, quoted, wrapped }
import ./style { Style }
import ./threads { Thread }
import ./word { capitalized }

// In each of these tables, a bar separates the things that may be said.
table greetings(style: Style) -> Str {
  :happy    => "Chin up!|It all works out.|Good news, everyone.|Nobody need get hurt."
  :grim     => "It was always going to end like this.|My condolences.|I brought a spade.|Hats off, please."
  :absurd   => "It's the only logical outcome.|I came in through the teapot.|Obviously.|Stay with me."
  :moral    => "Let this be a lesson.|Sit up straight.|I did warn you.|Someone has to say it."
  :twist    => "You never saw me coming.|Nothing is as it seems.|Look again.|Gather in the library."
  :romantic => "Love finds a way.|I felt the spark in line 1.|Be still, my heart.|Save the date."
}

// What's said of a rival's style, when there's nothing else to hold against it.
table sneers(style: Style) -> Str {
  :happy    => "is so cheerful that my teeth ache|thinks everything can be fixed|has never known suffering"
  :grim     => "should not be let near a birthday card|smells of lilies|enjoys funerals too much"
  :absurd   => "has been at the cheese again|should lie down in a dark room|couldn't find sense with a map"
  :moral    => "is a sermon in a party hat|wags its finger in time|was never invited anywhere twice"
  :twist    => "has read too many thrillers|is less surprising than it thinks|would betray its own mother"
  :romantic => "would marry off a doorknob|is dripping syrup on the floor|has confetti for brains"
}

// A rival of the critic's own style gets one of these instead. Three rivals may need six.
const jibes = "is only my understudy|has none of my stage presence|needs another week of rehearsal|is playing to the gallery|would do nicely in the chorus|should keep the day job"

fn complaints(fault: Fault) -> Text {
  match fault {
    :drops(thread) => {
      label = thread.label()
      "never mentions {label}|walks straight past {label}|has not a word for {label}|forgets all about {label}"
    }
    :borrows(word) => "pinched {quoted(word)} from line 2|is wearing line 2's {quoted(word)}"
    :drags_in(word) =>
      "drags in {quoted(word)} from nowhere|smuggled in {quoted(word)} just for the rhyme"
    :pads(word) => "stuffs in {quoted(word)} to fill out the beat|is padded with {quoted(word)}"
    :swallows(word) =>
      "has to mumble {quoted(word)} to keep time|rushes past {quoted(word)} to catch the beat"
  }
}

fn one_of(choices: Str, edit rng: Rng) -> Text {
  rng.choice(choices.split('|').list()) else panic("there's something to say")
}

pub fn complain(fault: Fault, edit rng: Rng) -> Text { one_of(complaints(fault), edit rng) }

// Says which word does the tying, if it isn't the poem's own.
fn describe_tie(thread: Thread, ending: Ending) -> Text {
  words = ending.line.words.filter(word => thread.is_picked_up_by(word))
  is_by_name = words.any(word => word.stem == thread.noun?.stem or word.spelling == thread.said)
  if not is_by_name and words.first() is some(word) {
    "{thread.label()} (with {quoted(word.shown())})"
  } else if thread.trouble is not none and thread.noun?.spelling != thread.said {
    "{thread.label()} ({quoted(thread.said)}, line {thread.line + 1})"
  } else {
    thread.label()
  }
}

pub fn describe_ties(ending: Ending, poem: Poem) -> Text {
  listed(ending.ties(poem).map(thread => describe_tie(thread, ending)))
}

// What has been said so far in an audition.
data Points { faults: List<Fault> = [], quips: List<Text> = [] }

fn new_quip(choices: Str, edit made: Points, edit rng: Rng) -> Text {
  unused = choices.split('|').filter(text => not made.quips.has(text))
  chosen: Text = rng.choice(unused) else panic("there are enough quips for a whole audition")
  made.quips.push(chosen)
  chosen
}

// No point is made twice, so a critic with no new fault to find falls back on a quip.
fn criticize(critic: Draft, rival: Draft, poem: Poem, edit made: Points, edit rng: Rng) -> Text {
  claim before complain(fault, _) { is_fair(fault, critic.ending, rival.ending, poem) }

  quips = if rival.style == critic.style { jibes } else { sneers(rival.style) }
  fault = faults(critic.ending, rival.ending, poem).first_where(fault => not made.faults.has(fault))
    else return new_quip(quips, edit made, edit rng)
  made.faults.push(fault)
  complain(fault, edit rng)
}

// Each candidate gives its line, says what it ties up and criticizes every rival.
pub fn present(candidates: [Draft], poem: Poem, edit rng: Rng) -> List<Text> {
  // Each speech begins with the number that chooses it, and the very text that was judged.
  claim result.size == candidates.size and every seat, candidate in candidates {
    result[seat].starts_with("{seat + 1}. {candidate.ending.text}\n")
  }

  var speeches = List<Text>(), made = Points {}
  for seat, candidate in candidates {
    invariant speeches.size == seat and every earlier in 0..seat {
      speeches[earlier].starts_with("{earlier + 1}. {candidates[earlier].ending.text}\n")
    }

    ending = candidate.ending
    var sentences: List<Text> = [
      "{capitalized(candidate.style.speaker)}:",
      new_quip(greetings(candidate.style), edit made, edit rng),
      "I tie up {describe_ties(ending, poem)}, and I answer {quoted(poem.lines[0].rhyme_words())} with {quoted(ending.line.rhyme_words())}.",
    ]

    for other_seat, rival in candidates {
      if other_seat == seat { continue }
      sentences.push(
        "No.\u{a0}{other_seat + 1} {criticize(candidate, rival, poem, edit made, edit rng)}."
      )
    }

    speeches.push(
      "{seat + 1}. {ending.text}\n{wrapped(sentences.join(" "), 5).replace("\u{a0}", " ")}"
    )
  }

  speeches
}
