import ./samples { poem }

fn victim(lines: Str) -> Text? {
  read = poem(lines)
  read.victim_of(try read.hanging.first_where(thread => thread.kind == :trouble))?.said
}

test "a trouble befalls its object, or its subject, or the hero" {
  expect victim("A nun with a cat/Had lost her best hat/a/b") == "hat"
  expect victim("A nun had a cat/And the cat fell in a vat/a/b") == "cat"
  expect victim("A nun with a cat/Fell in a vat/a/b") == "nun"
}

test "a poem has four lines, each with a word" {
  expect Poem.read(["a", "b", "c"], Dictionary()) is none
  expect Poem.read(["a", "b", "c", "?"], Dictionary()) is none
}

test "nice with no capital is the city only if its partner rhymes with the city" {
  (partner, sound) =
    each(("geese", "iy s"), ("rice", "ay s"), ("cat", "ay s"), ("zorp", "ay s"), ("Nice", "ay s"))
  (lines, number) = each(("nice/X/a/a", 0), ("X/nice/a/a", 1), ("a/a/nice/X", 2), ("a/a/X/nice", 3))
  expect poem(lines.replace("X", partner)).lines[number].rhyme?.sound == sound
}

test "with a capital and no rhyme to go by, Nice is the city" {
  expect poem("A man from Nice/a/a/a").lines[0].rhyme?.sound == "iy s"
}
