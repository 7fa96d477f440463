import ./decency { is_suggestive }
import ./fluke { is_fluke }
import ./judge { Ending }
import ./lesson { Lesson }
import ./pattern { Part, parse_pattern }
import ./phrase { rhymers }
import ./samples {
  all_spellings, beard, directed, knowing, nantucket, peru, poem, rhymes_of, spellings_in, train,
  two_sounded,
}
import ./singulars { Singulars }
import ./stock { Actor, has_rhymes }
import ./style { Style }
import ./threads { Thread }
import ./vocabulary { built_in, data_lines }
import ./word { Rhyme, Role, Stress, Word, parse_syllables }

// All that's written for the poem in this many auditions, with no directions.
pub fn drafts_for(
  lines: Str,
  dictionary: Dictionary = Dictionary(),
  auditions: Int = 1,
) -> List<Draft> {
  read = poem(lines, dictionary)
  var rng = random.new(1), drafts = List<Draft>()
  for _ in 0..auditions { drafts.append(write_drafts(read, dictionary, edit rng)) }
  drafts
}

fn texts_for(lines: Str, dictionary: Dictionary = Dictionary(), auditions: Int = 1) -> List<Text> {
  drafts_for(lines, dictionary, auditions).map(draft => draft.ending.text)
}

test "the classics get endings of every style" {
  drafts = drafts_for(each(nantucket.replace("daughter", "sister"), beard, peru))
  expect Style.all.all(style => drafts.any(draft => draft.style == style))
}

test "the one with a daughter gets every style but romantic" {
  drafts = drafts_for(nantucket)
  expect Style.all.filter(style => not drafts.any(draft => draft.style == style)) == [:romantic]
}

test "there are no endings without a known rhyme, or without anything to pick up" {
  expect drafts_for("There once was a man from Zorbia/a/b/c") == []
  expect drafts_for("It is so very blue/and true/and/so") == []
}

test "a verb agrees with its subject" {
  texts = texts_for(beard)
  expect not texts.any(text => text.contains("hen were"))
  expect texts
    .filter(text => text.contains("owls was"))
    .all(text => text.contains("the name") or text.contains("password"))
  expect texts.any(text => text.contains(" were "))
}

test "a trouble's verb agrees with it too" {
  texts = texts_for("A cat in a hat/Had debts/a/a")
  expect texts.any(text => text.contains("the debts were"))
  expect texts.filter(
    text => text.contains("nd the debts was") or text.contains("ut the debts was")
  ) == []
}

test "no ending says now twice, there are one, or a second feet" {
  (first, blunder) = each(
    ("bench", "Now the cat will now "),
    ("sun", "there are one"),
    ("street", "second feet"),
    ("rice", "new mice"),
  )
  texts = texts_for("A cat, and a {first}/Had a hat/a/a", auditions: 20)
  expect texts.filter(text => text.contains(blunder)) == []
}

test "every word of every pattern is in the dictionary" {
  texts = patterns.flat_map(pattern => pattern.parts.flat_map(part => match part {
    :choice(choices) => choices.map(choice => choice.text)
    :agreeing(one, many) => [one, many]
    else => []
  }))

  spellings = texts.flat_map(text => spellings_in(text))
  expect Set.of(spellings.filter(spelling => Dictionary().look_up(spelling).is_empty())).keys()
    == []
}

// Each has a hero and a thread for every role, with one syllable or with two.
const casts: List<Text> = [
  "A king and a duke/and a nun and a cat/had a pie and a hat and a box/and a nose in a shed",
  "A bishop and uncle and king/and a lady and a monkey/had an apple, a jacket, a bucket/and a finger in a garden",
]

fn rhyme_of(spelling: Str) -> Rhyme? { Dictionary().look_up(spelling).first()?.rhyme }

// A pattern that spells its ends out stands for one pattern for each.
fn with_each_end(pattern: Pattern) -> List<Pattern> {
  some(:choice(ends)) = pattern.parts.last() else return [pattern]
  ends.map(end => Pattern {
    ..pattern,
    parts: pattern.parts[..pattern.parts.size - 1] + [Part.choice([end])],
  })
}

fn can_be_filled(pattern: Pattern, stocks: [Stock], edit rng: Rng) -> Bool {
  debt = Word.marked("debt", "eh t", :trouble)
  trouble = Thread { kind: :trouble, said: "debt", line: 0, noun: debt, trouble: pattern.needs }
  for stock in stocks {
    var tried = stock
    if pattern.needs is some(needed) { tried.victims[needed] = stock.cast[0] }
    tried.cast.push(Actor(trouble, stock.poem, Dictionary()))
    if pattern.parts.last() is some(:choice([end])) {
      tried.rhyme = Phrase.as_meant(end, Dictionary())?.rhymes.first() else return false
    }

    if not draw_lines(tried, pattern, Dictionary(), edit rng).is_empty() { return true }
  }

  false
}

const pattern_file: [u8] = embed "patterns.txt"

test "no pattern is dead wood" {
  var rng = random.new(1), stocks = List<Stock>()
  for spelling in [
    "day", "sea", "blue", "red", "beard", "dancing", "bucket", "sister", "bottom", "nose", "socks",
    "night", "ring", "plain", "june", "french", "cheese",
  ] {
    for cast in casts {
      var stock =
        gather(poem(cast), Dictionary(), edit rng) else panic("the cast's first line is known")
      stock.rhyme = rhyme_of(spelling) else panic("the rhyme is known")
      stock.rhymers = rhymers(stock.rhyme, "his", Singulars([], Dictionary()), Dictionary())
      stocks.push(stock)
    }
  }

  var dead = List<Text>()
  for line in data_lines(pattern_file) {
    for pattern in with_each_end(parse_pattern(line)) {
      if can_be_filled(pattern, stocks, edit rng) { continue }
      dead.push(if pattern.parts.last() is some(:choice([end])) { end.text } else { line })
    }
  }

  expect dead == []
}

test "a remedy goes to whatever was in trouble" {
  texts = texts_for("A lady who lived with a cat/Once lost her best hat/a/b")
  finds = texts.filter(text => text.contains(" found in "))
  expect not finds.is_empty() and finds.all(text => text.contains("hat was"))
}

test "a trouble with only a false remedy gets endings that put it right" {
  (rest, remedy) = each(
    ("Fell in/He soon caught a cold", " caught by "),
    ("Lost his hat/He found nothing at all", " found in "),
  )
  expect texts_for("A man with a cat/{rest}/a").any(text => text.contains(remedy))
}

// One word for each rhyme in the vocabulary.
fn rhyme_words() -> List<Text> {
  var by_sound = Map<Text, Text>()
  for spelling, words in built_in { by_sound[words[0].rhyme?.sound else ""] = spelling }
  by_sound.values()
}

// Those that have rhymes, and yet get no ending when they end the first line.
fn without_endings(spellings: [Text]) -> List<Text> {
  spellings.filter(spelling => {
    lines = "A monkey, and {spelling}/a/a/a"
    has_rhymes(poem(lines), Dictionary()) and drafts_for(lines).is_empty()
  })
}

test "there's an ending for every rhyme that two words share" {
  set_time_limit(120s)
  expect without_endings(rhyme_words()) == []
}

// Two ways to end a line on each rhyme that different words share, by the dictionary alone.
fn rhyming_pairs() -> List<(Text, Text)> {
  var ends = Map<Rhyme, Map<Text, Text>>()
  for spelling in all_spellings() {
    [rhyme] = rhymes_of(spelling) else continue
    ends.get_or_insert(rhyme, Map())[Dictionary().look_up(spelling)[0].stem] = spelling
  }

  pairs = ends.values().filter(by_stem => by_stem.size > 1).map(by_stem => by_stem.values())
  pairs.map(spellings => (spellings[0], spellings[1]))
}

test "a first line has a rhyme whenever the second rhymes with it" {
  set_time_limit(120s)
  pronoun = each("", " me")
  expect rhyming_pairs().filter(((first, second)) => {
    read = poem("A monkey, {first}{pronoun}/{second}{pronoun}/a/a")
    read.lines[0].rhymes_with(read.lines[1]) and not has_rhymes(read, Dictionary())
  }) == []
}

test "a verb like juggle is found as a rhyme, and is said the short way" {
  (first, answer, count) = each(
    ("juggling", "struggling", 2),
    ("trembling", "assembling", 3),
    ("whistling", "bristling", 2),
  )
  var rng = random.new(1)
  stock = gather(poem("A monkey, and {first}/a/a/a"), Dictionary(), edit rng)
    else panic("the first line is known")
  found = stock.rhymers.first_where(rhymer => rhymer.phrase.text == answer)
  expect found?.phrase.stresses.size == count
  expect without_endings([first]) == []
}

test "there's an ending for a noun of every shape" {
  var shapes = Map<List<Stress>, Text>()
  for spelling, words in built_in {
    if words[0].role is :thing | :beast | :site | :trouble | :idea {
      shapes[words[0].syllables.map(syllable => syllable.stress)] = spelling
    }
  }

  expect shapes.values().filter(spelling => drafts_for("A {spelling}, too/a/a/a").is_empty()) == []
}

test "a trouble isn't tied up by a turn of phrase" {
  texts = texts_for("A lady who traveled by train/Lost her hat, and then fell/a/a")
  expect texts.filter(text => text.contains("found")).all(text => text.contains("hat was"))
  expect not texts.any(text => text.contains("fell"))
}

test "a thing isn't tied up by a verb or an adverb that's spelled like it" {
  (first, noun, use) = each(
    ("bench", "can", "cat can "),
    ("shell", "well", "of it well"),
    ("day", "train", " trained "),
  )
  expect texts_for("A cat, and {first}/Had a hat/a/he", auditions: 5)
    .any(text => text.contains(use))
  expect texts_for("A cat, and {first}/Had a {noun}/a/he", auditions: 5)
      .filter(text => text.contains(use) and text.count(" {noun}") == 1)
    == []
}

test "a fellow named Will isn't tied up by will speak French" {
  texts = texts_for("A fellow named Will, and a bench/Had a cat/a/a", auditions: 5)
  expect not texts.is_empty() and texts.filter(text => text.contains("cat will ")) == []
}

test "a pattern's own word never stands for somebody's name" {
  name = each("Will", "Can", "Joy", "Love", "Home", "Gold", "Well", "June", "May")
  (first, intro) = (each("bench", "tide", "day", "shell"), each("A fellow named", "Somebody named"))
  lines = "{intro} {name}, and a {first}/Had a cat/a/a"
  hero = poem(lines).hanging[0]
  for draft in drafts_for(lines) {
    if not draft.ending.ties_up(hero) { continue }

    // The name has to be in a slot: it has its capital, and no "in" or "a" before it.
    var text = " {draft.ending.text}"
    for fixed in ["in", "a"] { text = text.replace(" {fixed} {name}", "") }
    spellings = spellings_in(text)
    expect text.contains(" {name}")
      or spellings.any(spelling => spelling is "fellow" | "somebody" | "he" | "him" | "his" | "her")
      or not patterns[draft.pattern].spells_out(name.lower_ascii())
  }
}

test "the her of a maid doesn't tie up a lady" {
  texts = texts_for("A lady, and a blister/Had a maid/a/a")
  expect not texts.is_empty()
  expect texts.filter(text => text.contains("maid, ") and text.ends_with(" her.")) == []
}

test "a him or her who is somebody else in the ending never stands for the hero" {
  noun = each("king", "nun", "baker", "cat")
  lines = "A {noun}, and {each("blister", "dinner", "bottom")}/Had a maid and a duke/a/a"
  hero = poem(lines).hanging[0]
  for draft in drafts_for(lines) {
    // Within quotation marks, it may well be the hero.
    ending = draft.ending
    if not ending.ties_up(hero) or ending.text.has('"') { continue }

    words = ending.line.words
    if words[words.size - 1].spelling is "him" | "her" {
      expect words[..words.size - 1].any(word => hero.is_picked_up_by(word))
    }
  }
}

test "a noun of the poem ends a line only in its own sound" {
  (first, noun) = each(("stove", "dove"), ("go", "sow"), ("mind", "wind"), ("roped", "moped"))
  texts = texts_for("A man, and {first}/Had a {noun}/a/a")
  expect not texts.is_empty()
  expect texts.filter(
    text => ["the", "a", "old", "poor", "strange"].any(before => text.contains(" {before} {noun}."))
  ) == []
}

test "a noun that the poem has as a possessive keeps its sound too" {
  (first, is_offered) = each(("glove", true), ("stove", false))
  texts = texts_for("A man, and {first}/Had a dove's egg/a/a")
  expect texts.any(text => text.ends_with(" the dove.")) == is_offered
}

test "the ribbon answers snow and not cow, and quite close answers dose and not nose" {
  (first, end, is_offered) = each(
    ("snow", " with a bow.", true),
    ("cow", " with a bow.", false),
    ("dose", " are quite close.", true),
    ("nose", " are quite close.", false),
  )
  texts = texts_for("A man with a {first}/a/He fell on a goat/And was stuck in a boat")
  expect texts.any(text => text.ends_with(end)) == is_offered
}

test "a noun isn't rhymed in one sound when the poem rhymes it in the other" {
  (first, couplet, end, is_offered) = each(
    ("snow", "Took a bow/To a cow", " bow.", false),
    ("snow", "Tied a bow/On a crow", " bow.", true),
    ("beer", "Had a chair/With a tear", " tear.", false),
    ("beer", "Saw a deer/Shed a tear", " tear.", true),
    ("wire", "Saw a liar/Light a fire", " fire.", true),
  )
  texts = texts_for("A man, and {first}/a/{couplet}")
  expect not texts.is_empty() and texts.any(text => text.ends_with(end)) == is_offered
}

test "the bow that a man took doesn't answer snow" {
  texts = texts_for("A man took a bow in the snow/a/a/a", auditions: 5)
  expect not texts.is_empty()
  expect texts.filter(text => text.ends_with(" the bow.")) == []
}

test "a noun that may be either of two ends a line only once a rhyme or a lesson says which" {
  (noun, first, partner) =
    each(("bow", "snow", "crow"), ("tear", "beer", "deer"), ("bass", "glass", "lass"))
  opening = "A man, and {first}"
  for rest in ["Had a {noun} there/a/a", "a/Had a {noun}/And a cat", "a/a/With a {noun} on"] {
    expect texts_for("{opening}/{rest}", auditions: 5).filter(text => text.ends_with(" {noun}."))
      == []
  }

  for rest in ["Had a {noun}/a/a", "a/Had a {noun}/And a {partner}"] {
    expect texts_for("{opening}/{rest}", auditions: 5).any(text => text.ends_with(" {noun}."))
  }

  sense =
    Dictionary().look_up(noun).first_where(word => word.role.is_noun) else panic("it's a noun")
  expect texts_for("{opening}/Had a {noun} there/a/a", knowing(sense))
    .any(text => text.ends_with(" {noun}."))
}

test "there's an ending for whatever rhymes with a word that has two sounds" {
  set_time_limit(120s)
  rhymes = Set.of(two_sounded().flat_map(spelling => rhymes_of(spelling)))
  partners = all_spellings().filter(spelling => rhymes.has(rhymes_of(spelling)[0]))
  expect without_endings(partners) == []
}

test "the farmer had been dead, and had run off" {
  (first, verb) = each(("beer", " been dead for a year"), ("rash", " run off with the cash"))
  texts = texts_for(
    "A farmer with {first}/a/He fell on a goat/And was stuck in a boat",
    auditions: 5,
  ).filter(text => text.contains(verb))
  expect not texts.is_empty()
  expect texts.filter(text => not text.contains(" had{verb}")) == []
}

fn lens(role: Role) -> Word {
  Lesson { spelling: "lens", syllables: parse_syllables("lens"), sound: "eh n z", role }.word()
}

test "a taught noun that a poem has as one gets the endings of a singular, wherever it's used" {
  role = each(Role.person, :beast, :thing, :trouble)
  lines = each(
    "A lens/Had a cat/a/a",
    "A man and his hens/Had a lens/a/a",
    "A man and his hens/a/Had one old lens there/And his lens",
    "A lens's cat/a/a/a",
  )
  expected = texts_for(lines, knowing(Word { ..lens(role), quantity: :one }))
  expect not expected.is_empty() and texts_for(lines, knowing(lens(role))) == expected
}

// A slow model for the directed search: every way to fill every pattern, with no shortcuts. The
// shortest line has 8 syllables: one of lead-in, and seven from the first beat to the last.
fn all_fillings(options: [List<Phrase>], place: Int) -> List<List<Phrase>> {
  last = options.last() else return if place >= 8 { [[]] } else { [] }
  last
    .filter(phrase => keeps_time(phrase, place))
    .flat_map(
      phrase => all_fillings(options[..options.size - 1], place + phrase.stresses.size)
        .filter(start => phrase.about is none or start.all(other => other.about != phrase.about))
        .map(start => start + [phrase])
    )
}

fn all_endings(read: Poem, style: Style) -> List<Ending> {
  var rng = random.new(1), endings = List<Ending>()
  stock = gather(read, Dictionary(), edit rng) else panic("the first line is known")
  for pattern in patterns.filter(pattern => pattern.style == style) {
    if pattern.needs is some(needed) and read.hanging.all(thread => thread.trouble != needed) {
      continue
    }

    options = stock.options_by_part(pattern, Dictionary()) else continue
    for chosen in all_fillings(options, -stock.rhyme.tail) {
      ending = Ending.read(spell_out(pattern, chosen), read, Dictionary()) else continue
      if ending.is_worthy(read) and not is_fluke(ending, pattern, read, Dictionary()) {
        endings.push(ending)
      }
    }
  }

  endings
}

// All that a director gets by asking for more until nobody fits.
fn all_directed(read: Poem, directions: Directions) -> Set<Text> {
  var rng = random.new(1), heard = List<Draft>()
  loop {
    drafts = write_drafts(read, Dictionary(), edit rng, directions, heard)
    if drafts.is_empty() { return Set.of(heard.map(draft => draft.ending.text)) }
    heard.append(drafts)
  }
}

test "a directed search runs out only when it has given all that the slow model has" {
  set_time_limit(120s)

  // These tie threads up by pronouns, remedies, adjectives and rhyme words, and some only by fluke.
  (lines, abouts, end) = each(
    (train, "|hat|lady loss|goat boat|lady hat goat", "drain"),
    (
      "A sick cat on a bench/Had a can and an orange/And an orange hat/a",
      "|can|illness|orange cat",
      "french",
    ),
    ("A fellow named Will on a bench/Lost a cat/And a job/a", "|will|loss|cat fellow", "french"),
    ("A dog that was wishing/Had a fish and a train/And fell/a", "|fish|train|fall dog", "fishing"),
    ("A sick man on a bed/Had a cat that would die/a/a", "|death|man death", "dead"),
    ("A nun with a blister/Had a maid and a duke/a/a", "|nun|nun maid", "assist"),
    ("A man in the snow/Had a crow/Took a bow/To a cow", "|bow|crow man", "bow"),
  )
  (read, style) = (poem(lines), each(Style.all))
  possible = all_endings(read, style).filter(ending => ending.line.rhyme_word() == end)
  for about in abouts.split('|') {
    directions = directed(read, style, about, end)
    expected =
      possible.filter(ending => directions.topics.all(topic => ending.ties(read).has(topic.thread)))
    expect all_directed(read, directions) == Set.of(expected.map(ending => ending.text))
  }
}

test "a boy loses no ending that a king gets, unless it's romantic or suggestive" {
  (style, end) = (each(Style.all), each("shed", "wed", "red"))
  [king, boy] = ["king", "boy"].map(hero => poem("A {hero} and his bread/Had a wife/a/a"))
    else panic("there are two")
  innocent = all_directed(king, directed(king, style, end: end))
    .filter(text => style != :romantic and not is_suggestive(text))

  expect Set.of(
    all_directed(boy, directed(boy, style, end: end)).map(text => text.replace("boy", "king"))
  ) == Set.of(innocent.keys())
}
