import ./samples { nantucket, peru }
import ./word { Word }

fn ending(text: Str, lines: Str) -> Ending {
  Ending.read(text, samples.poem(lines), Dictionary()) else panic("the ending has words")
}

fn is_worthy(text: Str, lines: Str) -> Bool { ending(text, lines).is_worthy(samples.poem(lines)) }

test "an ending that rhymes, scans and picks something up is worthy" {
  expect is_worthy("And he found it was perfectly true.", peru)
  expect is_worthy("So he picked up the bucket to chuck it.", nantucket)
  expect ending("And he put all the fright in a stew", peru)
      .ties(samples.poem(peru))
      .map(thread => thread.said)
    == ["man", "fright"]
}

test "an ending that lacks any of the three isn't" {
  expect not is_worthy("And he found it was perfectly wrong.", peru)
  expect not is_worthy("And he never went back to Peru.", peru)
  expect not is_worthy("And he found it was true.", peru)
  expect not is_worthy("And he found the monkey was so true.", peru)
  expect not is_worthy("And the sky was a beautiful blue.", peru)
  expect not is_worthy("And he found it was zorpily true.", peru)
}

test "the second line decides how the first is said" {
  expect is_worthy(
    "And the actor was hit by a crow",
    "An actor once tied up a bow/And left it outside in the snow/a/b",
  )
  expect is_worthy(
    "And the actor was hit by a cow",
    "An actor who took a deep bow/Fell over, and wondered just how/a/b",
  )
  expect not is_worthy(
    "And the actor was hit by a crow",
    "An actor who took a deep bow/Fell over, and wondered just how/a/b",
  )
}

test "the player's ending is judged by whichever sound rhymes" {
  (first, text) = each(("cow", "with a bow"), ("nose", "quite close"), ("geese", "very nice"))
  lines = "A man, and {first}/a/a/a"
  expect ending(text, lines).rhymes(samples.poem(lines))
}

test "an ending isn't still worthy by a sound that it wasn't written for" {
  (lines, text) = ("An actor once tied up a bow/a/a/a", "And the actor was hit by a sow")
  var dictionary = Dictionary()
  dictionary.learn(Word.marked("bow", "ow", :thing))
  before = samples.poem(lines).reread(dictionary)
  offered = Ending.read(text, before, dictionary) else panic("the ending has words")
  expect offered.if_still_worthy(before, dictionary) == offered

  dictionary.learn(Word.marked("bow", "aw", :thing))
  after = before.reread(dictionary)
  expect Ending.read(text, after, dictionary)?.is_worthy(after) == true
  expect offered.if_still_worthy(after, dictionary) is none
}
