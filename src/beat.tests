import ./dictionary { Dictionary }
import ./line { readings }

fn said(text: Str) -> Line { readings(text, Dictionary())[0] }
fn shown(text: Str, count: BeatCount) -> Text { scan(said(text), count).show(said(text)) }
fn stumbles(text: Str) -> List<Stumble> { scan(said(text), 3).stumbles }

test "the beat is found in long and short lines" {
  expect shown("There once was a man from Nantucket", 3) == "there ONCE was a MAN from nanTUCKet"
  expect shown("Who said, 'It is just as I feared!", 3) == "who SAID it is JUST as i FEARED"
  expect shown("Two owls and a hen,", 2) == "two OWLS and a HEN"
  expect shown("So he picked up the bucket to chuck it", 3)
    == "so he PICKED up the BUCKet to CHUCK it"
}

test "an unknown word goes along with the beat" {
  expect shown("There was an old Person of Chertsey", 3) == "there WAS an old PERson of CHERTsey"
}

test "a stumble says what went wrong" {
  expect stumbles("There once was a man from Peru") == []
  expect stumbles("A cat") == [:too_short]
  expect stumbles("There once was a man from Spain") == [:missing_syllable]
  expect stumbles("There once was a monkey from Peru") == [:extra_syllable]
  expect stumbles("And so I was told that there once was a man from Peru") == [:too_long]
  expect stumbles("The baboon of a dog and a cat") == []
  expect stumbles("A man from Japan and a the") == [:wrong_stress("the")]
}

table Sample | text: Str {
  the        | "the"
  was        | "was"
  cat        | "cat"
  baboon     | "baboon"
  monkey     | "monkey"
  elephant   | "elephant"
  it         | "it"
}

test "a line fits just when the scan finds no stumble" (first: [Sample; 6], rest: List<Sample>) {
  line = said((first.map(word => word.text) + rest.first_items(3).map(word => word.text)).join(" "))
  tail = line.rhyme?.tail else panic("the samples are known words")
  expect fits_fifth_line(line.stresses(), tail) == scan(line, 3).stumbles.is_empty()
}
