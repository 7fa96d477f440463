import ./dictionary { Dictionary }
import ./samples { all_spellings }
import ./word { capitalized }

// These are written out apart from decency's own list, so that a slip in either one shows.
const words_for_children = "baby babe infant toddler tot tyke child kid kiddie brat waif teen teenager youngster pupil boy girl lad laddie lass son daughter niece nephew"

table plural(word: Str) -> Text {
  "baby"  => "babies"
  "child" => "children"
  "lass"  => "lasses"
  else    => "{word}s"
}

test "each word for a child counts, as a plural, a possessive or joined after grand, step or school" {
  prefix = each("", "grand", "step", "school", "stepgrand", "great-grand", "step-")
  for word in words_for_children.words() {
    for form in [
      "{word}",
      "{word}'s",
      "{word}’d",
      plural(word),
      "{plural(word)}'",
      "{plural(word)}'s",
    ] {
      typed = "{prefix}{form}"
      expect [typed, capitalized(typed), "A \"{typed.upper_ascii()}\", too"].all(mentions_a_child)
    }
  }
}

test "a word that only has a child's letters in it is no child" {
  expect not mentions_a_child(
    "A grand lady, a person, a mason and ladies in school stepped on totes and a glass canteen, kidding"
  )
}

test "any form of a suggestive word is suggestive, whether or not it's known" {
  forms = """
    kiss Kisses kissed kissing kisser kiss's wed weds wedded wedding weddings nude nudes nudest nudity
    love loved loving lovingly lover lovers lover's marry marries married marrying marriage wives
    hugged wooed undressed stripper strippers bared baring nakedness naughtier naughtiest naughtily
    sexiness fingered showering
    """
  expect forms.words().filter(form => not is_suggestive("So they said \"{form}!\"")) == []
}

test "no known form of a listed word is missed" {
  expect all_spellings().filter(spelling => {
    Dictionary().look_up(spelling).any(word => suggestive_words.has(word.stem))
      and not is_suggestive(spelling)
  }) == []
}

test "a word that only looks like such a form is innocent" {
  expect not is_suggestive(
    "Peter barely buttered the weeds in the woods, with a brass hat and bars"
  )
}
