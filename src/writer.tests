import ./line { tokenize }
import ./pattern { parse_pattern }
import ./vocabulary { data_lines }
import ./word { Word }
import ./samples { beard, nantucket, peru, poem }

const pattern_file: [u8] = embed "patterns.txt"

fn drafts_for(lines: Str) -> List<Draft> {
  var rng = random.new(1)
  write_drafts(poem(lines), Dictionary(), edit rng)
}

test "the classics get endings of every style" {
  drafts = drafts_for(each(nantucket, beard, peru))
  expect Style.all.all(style => drafts.any(draft => draft.style == style))
}

test "there are no endings without a known rhyme, or without anything to pick up" {
  expect drafts_for("There once was a man from Zorbia/a/b/c") == []
  expect drafts_for("It is so very blue/and true/and/so") == []
}

test "a verb agrees with its subject" {
  texts = drafts_for(beard).map(draft => draft.ending.text)
  expect not texts.any(text => text.contains("hen were"))
  expect texts
    .filter(text => text.contains("owls was"))
    .all(text => text.contains("the name") or text.contains("password"))
  expect texts.any(text => text.contains(" were "))
}

test "every word of every pattern is in the dictionary" {
  texts = patterns.flat_map(pattern => pattern.parts.flat_map(part => match part {
    :choice(choices) => choices
    :agreeing(one, many) => [one, many]
    else => []
  }))

  spellings = texts.flat_map(text => tokenize(text).map(token => token.spelling))
  expect Set.of(spellings.filter(spelling => Dictionary().look_up(spelling).is_empty())).keys()
    == []
}

// A hero, and a thread for every role.
const full_cast =
  "A king and a duke/and a nun and a cat/had a pie and a hat and a box/and a nose in a shed"

fn rhyme_of(spelling: Str) -> Rhyme? { Dictionary().look_up(spelling).first()?.rhyme }

fn can_be_filled(pattern: Pattern, stocks: [Stock], edit rng: Rng) -> Bool {
  for stock in stocks {
    var tried = stock
    trouble = Thread {
      kind: :trouble,
      said: "debt",
      line: 0,
      noun: Word.marked("debt", "eh t", :trouble),
      trouble: pattern.needs,
    }

    tried.cast.push(Actor {
      thread: trouble,
      definite: mentions(trouble, false, Dictionary()),
      indefinite: [],
    })

    if pattern.parts.last() is some(:choice(texts)) {
      tried.rhyme = Phrase.of(texts[0], Dictionary())?.rhymes.first() else return false
    }

    if not propose(tried, pattern, Dictionary(), edit rng).is_empty() { return true }
  }

  false
}

test "no pattern is dead wood" {
  cast = poem(full_cast)
  var rng = random.new(1), stocks = List<Stock>()
  for spelling in [
    "day", "sea", "blue", "red", "beard", "dancing", "bucket", "sister", "bottom", "nose", "socks",
    "night", "ring", "plain", "june", "french", "cheese",
  ] {
    var stock = gather(cast, Dictionary(), edit rng) else panic("the cast's first line is known")
    stock.rhyme = rhyme_of(spelling) else panic("the rhyme is known")
    stock.rhymers = rhymers(stock.rhyme, "his", Dictionary())
    stocks.push(stock)
  }

  var dead = List<Text>()
  for line in data_lines(pattern_file) {
    if not can_be_filled(parse_pattern(line), stocks, edit rng) { dead.push(line) }
  }

  expect dead == []
}
