import ./dictionary { Dictionary }
import ./samples { peru, unwrapped }

fn draft(style: Style, text: Str) -> Draft {
  ending = Ending.read(text, samples.poem(peru), Dictionary()) else panic("the ending has words")
  Draft { ending, style, pattern: 0, merit: 0 }
}

fn faults_of(rival: Str, critic: Str) -> List<Fault> {
  faults(draft(:grim, critic).ending, draft(:grim, rival).ending, samples.poem(peru))
}

test "each kind of fault is found" {
  plain = "And he found it was perfectly true"
  expect faults_of("And the fright was entirely new", plain) is [:drops(Thread { said: "man", .. })]
  expect faults_of("So he went off to bed with his shoe", plain) == [:borrows("shoe")]
  expect faults_of("So he went for a ride on a gnu", plain) == [:drags_in("gnu")]
  expect faults_of("And he found the poor tale was quite true", plain).has(:pads("poor"))
  expect faults_of("And he found the whole thing was quite true", plain) == [:swallows("whole")]
}

test "an ending that calls the hero they or it isn't said to forget the hero" {
  (lines, critic, rival) = each(
    (
      "Two owls in the sun/Had a cat/a/a",
      "The owls and the cat had a son",
      "So they treated the cat to a bun",
    ),
    (
      "A dog in the sun/Had a cat/a/a",
      "The dog and the cat had a son",
      "So it treated the cat to a bun",
    ),
  )
  poem = samples.poem(lines)
  [one, other] = [critic, rival].filter_map(text => Ending.read(text, poem, Dictionary()))
    else panic("the endings have words")
  expect faults(one, other, poem).filter(fault => fault is :drops(_)) == []
}

test "a critic doesn't mention a fault that it shares" {
  expect faults_of("So he went for a ride on a gnu", "So he went for a swim in a stew") == []
}

test "each candidate says what it ties up, and has a word about every rival" {
  var rng = random.new(1)
  candidates = [
    draft(:happy, "And the fright was entirely new."),
    draft(:absurd, "So he went for a ride on a gnu."),
    draft(:grim, "And that was the end of his shoe."),
  ]
  speeches = present(candidates, samples.poem(peru), edit rng).map(speech => unwrapped(speech))
  expect speeches[0].starts_with("1. And the fright was entirely new. The Optimist:")
  expect speeches[0].contains(`I tie up the fright, and I answer "Peru" with "new".`)
  expect speeches[1].contains(`I tie up the man (with "he"),`)
  for seat, speech in speeches {
    for rival in 0..3 {
      expect speech.contains("No. {rival + 1} ") == (rival != seat)
    }
  }
}

test "faultless rivals of one sort criticize each other, but not for their sort" {
  style = each(Style.all)
  var rng = random.new(1)
  candidates =
    ["gnu", "ewe", "shrew"].map(beast => draft(style, "So he went for a ride on a {beast}."))
  said = unwrapped(present(candidates, samples.poem(peru), edit rng).join(" "))
  expect [1, 2, 3].all(seat => said.count("No. {seat} ") == 2)
  expect not sneers(style).split('|').any(sneer => said.contains(sneer))
  expect "{jibes}|{greetings(style)}".split('|').all(quip => said.count(quip) <= 1)
}
