import ./word { Suffix, small_words, tail_of, word_set }

fn rhymes(first: Str, second: Str) -> Bool {
  dictionary = Dictionary()
  dictionary.look_up(first)
    .any(one => dictionary.look_up(second).any(other => one.rhyme == other.rhyme))
}

test "rhymes go by sound and not by spelling" {
  expect rhymes("peru", "shoe") and rhymes("through", "blue") and rhymes("bucket", "nantucket")
  expect not rhymes("cough", "dough") and not rhymes("love", "move") and not rhymes("kitten", "hen")
}

test "a regular ending changes the rhyme as it does in speech" {
  expect rhymes("feared", "beard") and rhymes("socks", "fox") and rhymes("cried", "bride")
  expect rhymes("kissed", "wrist") and rhymes("flies", "prize") and rhymes("cat's", "hats")
  expect rhymes("dying", "frying") and rhymes("waited", "hated") and rhymes("noses", "roses")
  expect rhymes("meekly", "weakly") and rhymes("coolly", "cruelly") and rhymes("slimmer", "dimmer")
  expect rhymes("hoped", "moped") and rhymes("hopped", "dropped") and not rhymes("hoped", "hopped")
}

test "an ending is read as a verb's where it can be" {
  expect Dictionary().look_up("breathing").map(word => word.stem) == ["breathe"]
  expect Dictionary().look_up("singing")[0].stem == "sing"
}

fn sounds(spelling: Str) -> List<Text> {
  Set.of(Dictionary().look_up(spelling).filter_map(word => word.rhyme?.sound)).keys()
}

fn is_said_in(spelling: Str, count: Int) -> Bool {
  sounds(spelling).size == 1
    and Dictionary().look_up(spelling).all(word => word.syllables.size == count)
}

// Each looks like a known word with a regular ending. After it come its syllables and a true rhyme.
const look_alikes: List<(Text, Int, Text)> = [
  ("ragged", 2, "jagged"),
  ("abed", 2, "bread"),
  ("sowing", 2, "growing"),
  ("sowed", 1, "road"),
  ("excused", 2, "amused"),
  ("excusing", 3, "amusing"),
  ("housed", 1, "browsed"),
  ("housing", 2, "browsing"),
  ("closes", 2, "noses"),
  ("teething", 2, "breathing"),
  ("wreathed", 1, "breathed"),
  ("winding", 2, "finding"),
  ("winded", 2, "rescinded"),
  ("pasted", 2, "tasted"),
  ("pasting", 2, "tasting"),
  ("singing", 2, "ringing"),
  ("skied", 1, "need"),
  ("reads", 1, "needs"),
  ("leaded", 2, "dreaded"),
  ("doves", 1, "gloves"),
  ("putted", 2, "gutted"),
  ("presented", 3, "invented"),
  ("presenting", 3, "inventing"),
  ("perfected", 3, "collected"),
  ("perfecting", 3, "collecting"),
  ("secreted", 3, "greeted"),
]

// These have no true rhyme to hand, so each has the one that its look suggests.
const false_friends: List<(Text, Int, Text)> = [
  ("crooked", 2, "cooked"),
  ("wretched", 2, "fetched"),
  ("rugged", 2, "hugged"),
  ("dogged", 2, "jogged"),
  ("clothed", 1, "frothed"),
  ("clothing", 2, "frothing"),
  ("mouthed", 1, "southed"),
  ("wounded", 2, "sounded"),
  ("wounding", 2, "sounding"),
  ("wounds", 1, "sounds"),
]

test "a word that only looks regular is said as it is in speech" {
  expect look_alikes.filter(
    ((spelling, count, other)) => not (is_said_in(spelling, count) and rhymes(spelling, other))
  ) == []
  expect false_friends.filter(
    ((spelling, count, other)) => not is_said_in(spelling, count) or rhymes(spelling, other)
  ) == []
  expect ["simpler", "gentler", "humbler", "abler", "littler"].all(word => is_said_in(word, 2))
}

test "a word that's said in two ways has both" {
  expect rhymes("sow", "cow") and rhymes("sow", "go") and rhymes("sows", "grows")
  expect rhymes("houses", "spouses") and rhymes("houses", "browses")
  expect rhymes("excuses", "juices") and rhymes("excuses", "amuses")
  for (spelling, partner) in [
    ("aged", "caged"),
    ("learned", "burned"),
    ("blessed", "dressed"),
    ("legged", "begged"),
    ("moped", "hoped"),
  ] {
    expect rhymes(spelling, partner)
    expect Dictionary().look_up(spelling).any(word => word.syllables.size == 2)
  }
}

test "the nouns keep their own sound, and the pig's comes first" {
  expect sounds("house") == ["aw s"] and sounds("excuse") == ["uw s"] and sounds("sow")[0] == "aw"
}

// Everyday spellings that are two words, with two rhymes. This list doesn't come from words/, and
// some of these aren't there. "Excuse" and "house" are left out, as NOTES.md gives them one sound.
const heteronyms = word_set("""
  abuse ally attribute bass bow buffet close combine compound conduct conflict console content
  contest contract converse convert convict defect desert digest dove entrance export extract import
  incense increase insult invalid lead live minute object perfect permit polish present produce
  progress project protest read reading rebel record refuse reject row sewer sow subject suspect
  tear torment use wind wound
  """)

test "a spelling that's two words has both of their sounds, or is unknown" {
  expect heteronyms.keys().filter(spelling => sounds(spelling).size == 1) == []
}

const said_in_two_ways = word_set("""
  bows rows sows tears winds leads uses routes routed routing poorer poorly fires desires desired
  desiring retires retired retiring expires expired expiring flowers towers showers powers
  consoles converts digests exports extracts increases insults objects permits presents protests
  rebels rejects suspects torments
  """)

const nobody_says = word_set("""
  halled halling aled aling humaned humaning livessed livessing maries maried marying nices niced
  nicing minuted minuting bassing
  """)

// Two stems, or two sounds of one, can give the same spelling, and most such words have only one of
// the sounds. If a new word brings one here, list it in words/ with the sound that it has.
test "an ending gives a word two sounds only if it has both" {
  var suspects = Set<Text>()
  for _, words in built_in {
    for word in words {
      for suffix in Suffix.all.filter(suffix => suffix != :possessive) {
        spelling = suffixes.inflect(word, suffix)?.spelling else continue
        if not built_in.has(spelling) and sounds(spelling).size > 1 { suspects.add(spelling) }
      }
    }
  }

  expect suspects.difference(said_in_two_ways).difference(nobody_says).keys() == []
}

// The English words that are spelled as a small word with -s, -ed or -ing.
const forms_of_small_words = word_set("""
  ands buts hers yours ours theirs being having haves doing does cans canned canning musts wills
  willed willing ins offs offed offing outs outed outing ups upped upping downs downed downing tills
  tilled tilling ifs whiles whiled whiling hows whys noes ones stills stilled stilling wells welled
  welling olds gets getting
  """)

// These are spelled that way too, but come from other words.
const coincidences = word_set("""
  as anned anning thees theed theeing thing butted butting toes toed hiss hissed hissing is wees weed
  weeing wed wing uses used using heed shed its themes themed theming bees beed beeing bed doed canes
  caned caning ass assed assing ates ated ating byes byed inned inning notes noted noting
  """)

fn possible_forms(stem: Str) -> List<Text> {
  bases: List<Text> = ["{stem}", "{stem}{stem.last_bytes(1)}", "{stem.trim_suffix("e")}"]
  ["{stem}s", "{stem}es"] + bases.flat_map(base => ["{base}ed", "{base}ing"])
}

test "a small word's real forms are known, and no others" {
  spellings = Set.of(small_words.keys().flat_map(stem => possible_forms(stem)))
  known = Set.of(spellings.keys().filter(spelling => not sounds(spelling).is_empty()))
  expect forms_of_small_words.difference(known).keys() == []
  expect known.difference(forms_of_small_words).difference(coincidences).keys() == []
}

test "a form takes no second ending" {
  expect ["thes", "haved", "getted", "getses", "gettings", "havinged", "wellsed"].flat_map(sounds)
    == []
}

test "a small word's form sounds like it, and can take a beat" {
  for spelling in forms_of_small_words {
    if spelling is "being" | "doing" | "does" { continue }  // These are light, or irregular.
    stems = small_words.keys().filter(stem => possible_forms(stem).has(spelling))
    for word in Dictionary().look_up(spelling) {
      expect stems.flat_map(sounds).any(sound => word.rhyme?.sound.starts_with("{sound} ") == true)
      expect word.syllables[0].stress is :heavy | :strong
    }
  }

  expect rhymes("one's", "buns") and rhymes("here's", "ears") and rhymes("where's", "chairs")
  expect rhymes("gets", "pets") and rhymes("willing", "filling") and rhymes("wells", "bells")
  expect rhymes("canned", "hand") and rhymes("outed", "shouted") and rhymes("ups", "cups")
}

test "a misspelled or irregular ending is unknown" {
  for spelling in ["runned", "mouses", "hoppped", "flys", "ing", "s", "", "zorp"] {
    expect Dictionary().look_up(spelling) == []
  }
}

test "every form of every word can be looked up, and its syllables spell it" {
  dictionary = Dictionary()
  suffix = each(Suffix.all)
  for _, words in built_in {
    for word in words {
      inflected = suffixes.inflect(word, suffix) else continue
      expect inflected.syllables.map(syllable => syllable.letters).join("") == inflected.spelling
      expect not dictionary.look_up(inflected.spelling).is_empty()
    }
  }
}

// This goes by the spelling and the sound, and not by how the word is divided.
fn is_like_juggle(word: Word) -> Bool {
  word.spelling.bytes is [.., before, 'l', 'e']
    and "bcdfgkpstxz".has(before)
    and word.rhyme?.sound.ends_with(" ax l") == true
}

test "-ing adds a syllable to every word but those like juggle" {
  var miscounted = List<Text>()
  for _, words in built_in {
    for word in words {
      form = suffixes.inflect(word, :ing) else continue
      added = if is_like_juggle(word) { 0 } else { 1 }
      if form.syllables.size != word.syllables.size + added { miscounted.push(form.spelling) }
    }
  }

  expect miscounted == []
}

test "words like juggle rhyme with -ing just if they do without it" {
  words = built_in.values().flat_map(senses => senses.filter(is_like_juggle))
  forms = words.map(word => Dictionary().look_up("{word.spelling.trim_suffix("e")}ing"))
  expect words.size > 100
  for at, word in words {
    expect is_said_in(forms[at][0].spelling, word.syllables.size)
    for other_at, other in words {
      expect (forms[at][0].rhyme == forms[other_at][0].rhyme) == (word.rhyme == other.rhyme)
    }
  }
}

test "a taught word loses a syllable before -ing only if a consonant and le make an unstressed one" {
  (marked, sound, expected) = each(
    ("BUN-dle", "=bundle", "bun-dling"),
    ("BUND-le", "=bundle", "bund-ling"),
    ("dis-SEM-ble", "eh m b ax l", "dis-sem-bling"),
    ("aisle", "ay l", "aisl-ing"),
    ("ga-ZELLE", "eh l", "ga-zell-ing"),
    ("EX-ile", "=exile", "ex-il-ing"),
    ("FREE-style", "=freestyle", "free-styl-ing"),
    ("RAV-el", "ae v ax l", "rav-el-ing"),
  )
  var dictionary = Dictionary()
  dictionary.learn(Word.marked(marked, sound, :other))
  [form] = dictionary.look_up(expected.replace("-", "")) else panic("it has one way to be said")
  expect form.syllables.map(syllable => syllable.letters).join("-") == expected
  expect form.rhyme?.tail == tail_of(form.syllables)
}

test "smiling, traveling and listening keep all of their syllables" {
  expect is_said_in("smiling", 2) and is_said_in("traveling", 3) and is_said_in("listening", 3)
}

test "a taught word is known with its endings, in place of a built-in one" {
  var dictionary = Dictionary()
  dictionary.learn(Word.marked("zorp", "ao r p", :thing))
  dictionary.learn(Word.marked("vase", "aa z", :thing))
  expect dictionary.look_up("zorps")[0].rhyme?.sound == "ao r p s"
  expect dictionary.look_up("vase").map(word => word.rhyme?.sound) == ["aa z"]
}
