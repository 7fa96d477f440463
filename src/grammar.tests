import ./line { readings }

fn sentence(text: Str) -> Sentence { Sentence(readings(text, Dictionary())[0], Dictionary()) }

fn nouns(text: Str) -> Text {
  parsed = sentence(text)
  var found = List<Text>()
  for at in 0..parsed.line.words.size {
    if parsed.noun(at) is some(noun) { found.push("{noun.spelling}:{noun.role}") }
  }

  found.join(" ")
}

test "a word is a noun only where it's used as one" {
  expect nouns("He would duck when he saw a duck") == "duck:beast"
  expect nouns("She can fly with a can and a fly") == "can:thing fly:beast"
  expect nouns("A fair maiden") == "maiden:woman" and nouns("A fair zorp") == "zorp:thing"
  expect nouns("Two owls ate the cat's cold cheese") == "owls:beast cat's:beast cheese:food"
}

test "names are told from things and places" {
  expect nouns("And Bill paid the bill") == "bill:name bill:trouble"
  expect nouns("A girl from Turkey named Rose") == "girl:woman rose:name"
  expect nouns("A lady whose name was Bright") == "lady:woman name:idea bright:name"
}

test "an unknown word's role comes from its place" {
  expect nouns("A podiatrist from Zorbia gave Quentin a flange")
    == "podiatrist:person quentin:name flange:thing"
  expect sentence("A man from Zorbia").likely_role(3) == :place
}

test "a denial reaches the next two words" {
  expect sentence("He was not very sick").is_denied(4)
    and not sentence("No, he was sick").is_denied(3)
}
