import ./samples { poem }

fn victim(lines: Str) -> Text? {
  read = poem(lines)
  read.victim_of(try read.hanging.first_where(thread => thread.kind == :trouble))?.said
}

test "a trouble befalls its object, or its subject, or the hero" {
  expect victim("A nun with a cat/Had lost her best hat/a/b") == "hat"
  expect victim("A nun had a cat/And the cat fell in a vat/a/b") == "cat"
  expect victim("A nun with a cat/Fell in a vat/a/b") == "nun"
}

test "a poem has four lines, each with a word" {
  expect Poem.read(["a", "b", "c"], Dictionary()) is none
  expect Poem.read(["a", "b", "c", "?"], Dictionary()) is none
}
