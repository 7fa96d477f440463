import ./dictionary { Dictionary }
import ./line { tokenize }
import ./samples { spellings_in }
import ./word { word_set }

// "Sue" stands for any thread or hero, and each of the other words for a rhyme of its sort.
fn stand_ins(part: Part) -> List<Text> {
  match part {
    :choice(wordings) => wordings.map(wording => wording.text)
    :agreeing(one, _) => [one]
    :hero(:possessive) => ["her"]
    :hero(_) | :victim | :thread(_, _) => ["Sue"]
    :fresh(roles, forms) => if forms == [:past] and not roles.has(:done) {
      ["danced"]
    } else {
      ["taken"]
    }
  }
}

// Every way to word a pattern, whether it scans or not.
fn sentences(pattern: Pattern) -> List<List<Text>> {
  var texts: List<Text> = [""]
  for part in pattern.parts {
    texts = texts.flat_map(text => stand_ins(part).map(next => text + next))
  }

  texts.map(text => spellings_in(text))
}

const conjunctions = word_set("and but so yet for while till when as")
const adverbs = word_set("then now soon just still all along already later")
const helpers = word_set("is isn't was has had will can did")

// The irregular pasts that the dictionary doesn't mark as `did`.
const other_pasts = word_set("""
  ate became began bit blew broke came felt forgot found gave got held laid led lost made paid put
  said sent sold struck taught thought threw took wed went wore wound wrote
  """)

fn can_stand_alone(verb: Str) -> Bool {
  helpers.has(verb)
    or other_pasts.has(verb)
    or Dictionary().look_up(verb).any(word => word.role == :did or word.suffix is :ed | :s)
}

// The first verb of a sentence that has "Sue" alone for its subject.
fn first_verb(sentence: [Text]) -> Text? {
  words = sentence.filter(word => not adverbs.has(word) and not word.ends_with("ly"))
  start = try words.find_where(word => not conjunctions.has(word))
  ["sue", next, ..] = words[start..] else return none
  if next == "and" { none } else { next }
}

test "however a pattern is worded, its subject has a helping verb or one that needs none" {
  verbs = Set.of(patterns.flat_map(sentences).filter_map(sentence => first_verb(sentence)))
  expect verbs.has("had") and verbs.has("danced")
  expect verbs.keys().filter(verb => not can_stand_alone(verb)) == []
}

test "what has gone on since some date has its had" {
  expect patterns.flat_map(sentences)
      .filter(sentence => sentence.has("since") and not sentence.has("had"))
      .map(sentence => sentence.join(" "))
    == []
}

// Any sentence stands without these. Add a word here only if that's so wherever it's used.
const asides = adverbs.union(word_set("only merely quite fairly entirely much far well hard"))

// Each of these has been read with and without the words in brackets, and is right both ways.
const right_either_way = """
  fame (out) in, joy (out) in, gold (out) in, found (out) in, made (out) of, built (out) of,
  dancing (off) taken, skipping (off) taken, posted (off) to, mailed (off) to, shipped (off) to,
  paid (off) with, stuffed (up) with, filled (up) with, dressed (up) as, ate (up) with,
  cheered (up) by, hushed (up) with, scrubbed (down) with, taught (how) to, trained (how) to,
  shows (that) can, shows (that) should, shows (that) shouldn't, shows (that) must,
  proves (that) can, proves (that) should, proves (that) shouldn't, proves (that) must,
  learned (that) isn't, out (that) isn't, whispered (back) taken, murmured (back) taken,
  (went and) took, (went and) bit, (had) belonged, (had) arranged, (had) got, (had) left
  """

// The words that say something, in each way to word these parts.
fn gists(parts: [Part], pattern: Pattern) -> List<List<Text>> {
  sentences(Pattern { ..pattern, parts }).map(
    words => words.filter(
      word => word is not ("sue" | "and" | "but" | "yet") and not asides.has(word)
    )
  )
}

// All that a pattern can leave out, apart from asides and its opening "and", with the word on each
// side of it.
fn omissions(pattern: Pattern) -> Set<Text> {
  var found = Set<Text>()
  for at, part in pattern.parts {
    choices = stand_ins(part)
    if not choices.any(choice => choice.is_blank()) { continue }
    befores = Set.of(gists(pattern.parts[..at], pattern).map(words => words.last() else ""))
    afters = Set.of(gists(pattern.parts[at + 1..], pattern).map(words => words.first() else ""))
    for choice in choices {
      if at == 0 and conjunctions.has(choice.lower_ascii()) { continue }
      if tokenize(choice).all(token => asides.has(token.spelling)) { continue }
      for before in befores {
        for after in afters { found.add("{before} ({choice}) {after}".trim()) }
      }
    }
  }

  found
}

test "a pattern leaves out only what its sentence can do without" {
  omitted = Set.of(patterns.flat_map(pattern => omissions(pattern).keys()))
  allowed = Set.of(right_either_way.split(',').map(entry => "{entry.trim()}"))
  expect omitted.difference(allowed).keys() == []
  expect allowed.difference(omitted).keys() == []
}

// The wordings that have one of `phrases`, with none of `needed` before it.
fn lacking(needed: Set<Text>, phrases: [Str]) -> List<Text> {
  var texts = patterns.flat_map(sentences).map(words => " {words.join(" ")} ")
  texts.retain(text => phrases.any(phrase => {
    (before, after) = text.cut_text(" {phrase} ")
    after is not none and not before.words().any(word => needed.has(word))
  }))

  texts
}

test "what needs a not has one" {
  expect lacking(word_set("not never don't"), [
    "was ever", "anywhere", "anymore", "at all", "found to this day",
  ]) == []
}

test "what needs a the has one" {
  expect lacking(word_set("a an the"), ["new mayor", "brand new taken", "job", "chunk"]) == []
}

test "a verb and its particle belong together" {
  texts = patterns.flat_map(sentences).map(words => words.join(" "))
  misfit = each("treated sue out", "comes for", "you get of", "rolled up sue up")
  expect texts.filter(text => text.contains(misfit)) == []
}

// The pattern as it's worded for "the debts", or for a hero who is "they".
fn in_plural(pattern: Pattern) -> Pattern {
  Pattern {
    ..pattern,
    parts: pattern.parts.map(part => if part is :agreeing(_, many) {
      Part.agreeing(many, many)
    } else {
      part
    }),
  }
}

test "however a pattern is worded, a plural subject has a plural verb" {
  verbs = patterns.map(in_plural).flat_map(sentences).filter_map(sentence => first_verb(sentence))
  expect verbs.has("were")
  expect Set.of(verbs.filter(verb => verb is "is" | "isn't" | "was" | "has" | "needs")).keys() == []
}

test "however a pattern is worded, it doesn't say now or then twice" {
  repeats = patterns.flat_map(sentences)
    .filter(words => adverbs.any(adverb => words.count(word => word == adverb) > 1))
  expect repeats.map(words => words.join(" ")) == []
}

// A bare noun may be "mice" or "ice", and a number may be "one".
test "a slot whose words differ in number has no word before it that needs one number" {
  var misfits = Set<Text>()
  for pattern in patterns {
    some(:fresh(roles, forms)) = pattern.parts.last() else continue
    if not forms.has(:bare) or roles == Role.all { continue }
    for words in sentences(pattern) {
      lead = words[..words.size - 1].last_items(3)
      is_counted = lead.any(word => word is "a" | "an" | "another")
      if (is_counted and roles.any(role => role.is_noun and role != :name))
          or (roles.has(:number) and lead.last() is some("is" | "are")) {
        misfits.add(lead.join(" "))
      }
    }
  }

  expect misfits.keys() == []
}
