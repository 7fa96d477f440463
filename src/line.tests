import ./samples { spellings_in }
import ./vocabulary { built_in }

fn can_rhyme(first: Str, second: Str) -> Bool {
  others = readings(second, Dictionary())
  readings(first, Dictionary()).any(one => others.any(other => one.rhymes_with(other)))
}

test "punctuation, accents and curly quotes don't hide a word" {
  expect spellings_in("“It’s a CAFÉ,” said 'Jo-Jo'—twice!")
    == ["it's", "a", "cafe", "said", "jo", "jo", "twice"]
  expect spellings_in(" ... ' ") == [] and readings("?!", Dictionary()) == []
}

test "a token knows its capital and the pause before it" {
  tokens = tokenize("Oh, poor Sue")
  expect tokens.map(token => token.is_capitalized) == [true, false, true]
  expect tokens.map(token => token.follows_pause) == [true, true, false]
}

test "a token knows whether any punctuation comes before it" {
  mark = each(", ", "-", " - ", " – ", "… ", ` "`, " ‘", "' ", " ' ")
  expect tokenize("it's found{mark}a café  too").map(token => token.follows_punctuation)
    == [false, false, true, false, false]
}

test "a pronoun can lean on the word before it" {
  expect can_rhyme("in a bucket", "to duck it") and can_rhyme("my dinner", "to win her")
  expect can_rhyme("she married me", "by the sea") and not can_rhyme("in a bucket", "on it")
}

test "a pronoun can lean on any word, however short" {
  pronoun = each("it", "him", "them", "her", "us", "me", "you")
  expect built_in.keys().filter(
    spelling => not readings("{spelling} {pronoun}", Dictionary()).any(line => line.rhyme_at == 0)
  ) == []
}

test "me is the rhyme after an unknown word, if the other line rhymes with that" {
  expect can_rhyme("to zorp me", "the sea") and can_rhyme("sat on it", "a bit")
}

test "a word with two sounds rhymes by either" {
  expect can_rhyme("took a bow", "a cow") and can_rhyme("tied a bow", "a crow")
}

fn syllable_count(text: Str) -> Int { readings(text, Dictionary())[0].stresses().size }

test "a word isn't taken for a verb's past after a or his" {
  spelling = each("aged", "learned", "blessed", "moped")
  expect syllable_count("{each("a", "The", "his")} {spelling} cat") == 4
  expect syllable_count("on a {spelling}") == 4
  expect syllable_count("{each("he", "and", "her,")} {spelling} it") == 3
}

test "a longer word that's a noun or a verb is the noun after an article" {
  either = built_in.keys().filter(spelling => {
    words = Dictionary().look_up(spelling)
    words.all(word => word.syllables.size > 1) and words.any(word => word.role.is_noun)
  })

  expect either.filter(
    spelling => readings("a {spelling}", Dictionary())[0].words[1].role is :act | :handle
  ) == []
}

fn is_stressed_first(word: Word) -> Bool { word.syllables[0].stress == :strong }

test "a word with two stresses has the first as a noun, and the second as a verb" {
  (lead, is_noun) = each(
    ("a", true),
    ("his", true),
    ("a strange", true),
    ("the poor old", true),
    ("to", false),
    ("they", false),
    ("would", false),
    ("a man didn't", false),
  )
  var tried = 0, misread = List<Text>()
  for spelling, words in built_in {
    stresses = Set.of(words.filter(word => word.syllables.size == 2).map(is_stressed_first))

    // "A content man" and "the content" are both right.
    if stresses.size < 2 or spelling == "content" { continue }

    tried += 1
    [.., word, _] =
      readings("{lead} {spelling} there", Dictionary())[0].words else panic("it has words")
    if is_stressed_first(word) != is_noun { misread.push(spelling) }
  }

  expect tried > 15
  expect misread == []
}

test "a word doesn't rhyme with itself, and an unknown word rhymes with nothing" {
  expect not can_rhyme("a cat", "the Cat!") and not can_rhyme("a zorp", "a florp")
  expect readings("to zorp it", Dictionary())[0].rhyme is none
}

test "any text can be read" (text: Text) {
  expect readings(text, Dictionary()).is_empty() == tokenize(text).is_empty()
}
