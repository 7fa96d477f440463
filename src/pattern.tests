import ./dictionary { Dictionary }
import ./line { tokenize }
import ./word { word_set }

// "Sue" stands for any thread or hero, and each of the other words for a rhyme of its sort.
fn stand_ins(part: Part) -> List<Text> {
  match part {
    :choice(wordings) => wordings.map(wording => wording.text)
    :agreeing(one, _) => [one]
    :hero(:possessive) => ["her"]
    :hero(_) | :victim | :thread(_, _) => ["Sue"]
    :fresh(roles, forms) => if forms == [:past] and not roles.has(:done) {
      ["danced"]
    } else {
      ["taken"]
    }
  }
}

// Every way to word a pattern, whether it scans or not.
fn sentences(pattern: Pattern) -> List<List<Text>> {
  var texts: List<Text> = [""]
  for part in pattern.parts {
    texts = texts.flat_map(text => stand_ins(part).map(next => text + next))
  }

  texts.map(text => tokenize(text).map(token => token.spelling))
}

const conjunctions = word_set("and but so yet for while till when as")
const adverbs = word_set("then now soon just still all along already later")
const helpers = word_set("is isn't was has had will can did")

// The irregular pasts that the dictionary doesn't mark as `did`.
const other_pasts = word_set("""
  ate became began bit blew broke came felt forgot found gave got held laid led lost made paid put
  said sent sold struck taught thought threw took wed went wore wound wrote
  """)

fn can_stand_alone(verb: Str) -> Bool {
  helpers.has(verb)
    or other_pasts.has(verb)
    or Dictionary().look_up(verb).any(word => word.role == :did or word.suffix is :ed | :s)
}

// The first verb of a sentence that has "Sue" alone for its subject.
fn first_verb(sentence: [Text]) -> Text? {
  words = sentence.filter(word => not adverbs.has(word) and not word.ends_with("ly"))
  start = try words.find_where(word => not conjunctions.has(word))
  ["sue", next, ..] = words[start..] else return none
  if next == "and" { none } else { next }
}

test "however a pattern is worded, its subject has a helping verb or one that needs none" {
  verbs = Set.of(patterns.flat_map(sentences).filter_map(sentence => first_verb(sentence)))
  expect verbs.has("had") and verbs.has("danced")
  expect verbs.keys().filter(verb => not can_stand_alone(verb)) == []
}

test "what has gone on since some date has its had" {
  expect patterns.flat_map(sentences)
      .filter(sentence => sentence.has("since") and not sentence.has("had"))
      .map(sentence => sentence.join(" "))
    == []
}
