import ./lesson { Lesson }
import ./line { readings }
import ./suffixes { inflect }
import ./vocabulary { built_in }
import ./word { Quantity, Suffix, capitalized, parse_syllables, word_set }

fn threads_of(poem: Str) -> List<Thread> {
  find_threads(poem.split('/').map(text => readings(text, Dictionary())[0]), Dictionary())
}

fn hanging(poem: Str) -> Text {
  threads_of(poem)
    .filter(thread => thread.settled_by is none)
    .map(thread => thread.label())
    .join(", ")
}

test "people, creatures and objects are noted once each" {
  expect hanging(
    "There was an old man with a beard/Who said it is just as I feared/Two owls and a hen/Four larks and a hen"
  ) == "the man, his beard, the fear, the owls, the hen, the larks"
}

test "a name belongs to the person before it" {
  threads = threads_of("But his daughter, named Nan/Ran away, and Nan's cat")
  expect threads.map(thread => thread.label()) == ["his daughter", "the cat"]
  expect threads[0].name?.spelling == "nan"
}

test "the hero isn't given somebody else's nose, or the foot of a bed" {
  expect hanging("I once knew a man from Peru/Whose nose was blue")
    == "the narrator, the man, the nose"
  expect hanging("A lady lived with a cat/Whose tail was fat") == "the lady, the cat, the tail"
  expect hanging("A nun sat at the foot of the bed") == "the nun, the foot, the bed"
  expect hanging("A man from Peru/Whose nose was stung on the tip") == "the man, his nose, the pain"
}

fn names(poem: Str) -> List<Text> {
  threads_of(poem).filter_map(thread => "{thread.said} {try thread.name?.spelling}")
}

test "a person isn't given the name of a town, a boat or another creature" {
  expect hanging("A man from a town called Dundee") == "the man, the town"
  expect names("A man from a town called Dundee") == []
  expect names("A girl called May/Whose boat was called Rose") == ["girl may"]
  expect names("A cat met a dog/And the cat was called Tom") == ["cat tom"]
}

const before_places: List<Text> = ["from", "in", "of", "to", "at", "near"]

// Whether a place that began with this word would be somebody instead.
fn is_somebody(spelling: Str) -> Bool {
  Dictionary().look_up(spelling).any(word => word.role is :man | :woman | :person | :name)
}

test "no word hangs as any part of a place, but a name or a person's word begins none" {
  before = each(before_places)
  expect (built_in.keys() + ["zorp", "cods", "cod's"]).filter(spelling => {
    if spelling == "i" or spelling.starts_with("i'") { return false }
    word = capitalized(spelling)
    hanging("A yak {before} Cape {word}") != "the yak"
      or (not is_somebody(spelling) and hanging("A yak {before} {word} Horn") != "the yak")
      or (is_somebody(spelling) and not hanging("A yak {before} {word} Hat").ends_with(" hat"))
  }) == []
}

table Landmark | word: Str {
  thing        | "Cape"
  creature     | "Turkey"
  trouble      | "Fear"
  adjective    | "Great"
  unknown      | "Zorp"
  small        | "The"
  possessive   | "Goat's"
}

type Landmarks = List<Landmark> where 1 <= it.size <= 4

// What may follow a place, and what then hangs.
table Beyond | text: Str     | hangs: Str {
  nothing    | ""            | "the yak"
  lowercase  | " had a cape" | "the yak, the cape"
  limb       | "/Whose nose" | "the yak, its nose"
  named      | " named Bill" | "the yak"
  comma      | ", Jack"      | "the yak, Jack"
  hyphen     | "-Jack"       | "the yak, Jack"
  quotation  | " 'Jack'"     | "the yak, Jack"
  next_line  | "/Jack"       | "the yak, Jack"
  narrator   | " I Lost"     | "the yak, the loss"
  contracted | " I'd Lost"   | "the yak, the loss"
}

test "a place runs on as far as its capitals, punctuation or I" (place: Landmarks, beyond: Beyond) {
  name = place.map(landmark => "{landmark.word}").join(" ")
  for before in before_places {
    expect hanging("A yak {before} {name}{beyond.text}") == beyond.hangs
    expect hanging("{capitalized(before)} {name}, a yak") == "the yak"
  }
}

test "capitals make no place after a mark or another word, or in a line that's all capitals" {
  expect hanging(
    each(
      "A yak of, Cod",
      "A yak of/Cod",
      "A yak with Cod",
      "A yak of cod",
      "A Yak Of Cod",
      "A YAK OF COD",
      "2 Yak Of Cod",
    )
  ) == "the yak, the cod"
}

test "a word that's in no run of capitals may still be a place" {
  (poem, hangs) = each(
    ("A Yak Of Zorbia", "the yak"),
    ("A yak of 'Zorbia'", "the yak"),
    ("A yak with Zorbia", "the yak, Zorbia"),
    ("A yak from Jane", "the yak"),
    ("A yak of Jane", "the yak, Jane"),
    ("A Yak In Fear", "the yak, the fear"),
    ("A boat called Dundee", "the boat"),
    ("A boat called Jane", "the boat, Jane"),
  )
  expect hanging(poem) == hangs
}

test "a place's She isn't somebody" { expect hanging("So off to Cape She") == "" }

test "a place hides no word that the poem has elsewhere, and no pronoun's owner" {
  expect hanging("A man from Cape Cod/Had a cod") == "the man, the cod"
  expect threads_of("A nurse from Great King Street/He met her")[0].pronoun == :he
}

test "a trouble hangs until it's put right" {
  expect hanging("A nun lost her hat") == "the nun, the loss, her hat"
  expect hanging("A nun lost her hat/And found it") == "the nun, her hat"
  expect hanging("A nun lost her hat/And never found it") == "the nun, the loss, her hat"
  expect hanging("A nun found her hat/And lost it") == "the nun, her hat, the loss"
  expect hanging("A nun was not sick") == "the nun"
}

test "trying to find a hat doesn't settle its loss, nor praying for a cure an illness" {
  expect hanging("A nun lost her hat/She tried hard to find it") == "the nun, the loss, her hat"
  expect hanging("A nun was ill/And she prayed for a cure") == "the nun, the illness"
}

test "a remedy settles its trouble only if it has happened" {
  (lead, has_happened) = each(
    ("tried to", false),
    ("longed to be", false),
    ("hoped for a", false),
    ("if she", false),
    ("she might", false),
    ("she must be", false),
    ("she would soon", false),
    ("who will", false),
    ("so she", true),
    ("she was", true),
    ("she managed to", true),
    ("she was able to", true),
    ("she went to it,", true),
    ("she went to it and", true),
  )
  for trouble in Trouble.all {
    for remedy in trouble.remedies.words() {
      sign = trouble.signs.words().list()[0]
      expect (threads_of("{sign}/{lead} {remedy}")[0].settled_by is not none) == has_happened
    }
  }
}

// The last few aren't in the dictionary.
fn all_denials() -> List<Text> {
  built_in.keys().filter(spelling => spelling.ends_with("n't"))
    + "no not never without nor neither nobody none nothing NOT Nobody's cannot haven't needn’t oughtn't".words()
      .map(word => "{word}")
}

// What may come between a denial and a word, and whether the denial then reaches that word.
table Gap  | texts: Str                                     | is_reached: Bool {
  short    | " | yet | really | quite-"                     | true
  alike    | " butter | helpless | stopper | android "      | true
  long     | " yet really | so very much "                  | false
  pause    | ", |. So | yet; |/"                            | false
  joining  | " and | but | But | and so "                   | false
  stopping | " stop | stops | stopped | stopping | Stop "   | false
  helping  | " help | helps | helped | helping | help but " | false
}

test "any denial keeps a trouble from hanging, and a remedy from settling it, as far as it reaches" {
  gap = each(Gap.all)
  var misread = List<Text>()
  for denial in all_denials() {
    for between in gap.texts.split('|') {
      trouble = "so {denial}{between}sneezing"
      if threads_of(trouble).any(thread => thread.trouble == :illness) == gap.is_reached {
        misread.push(trouble)
      }

      remedy = "lost/so {denial}{between}found it"
      if (threads_of(remedy)[0].settled_by is none) != gap.is_reached { misread.push(remedy) }
    }
  }

  expect misread == []
}

test "a word that only looks like a denial denies nothing" {
  word = each("cant", "want", "knot", "nun", "either", "somebody", "something", "notice")
  expect hanging("so {word} sneezing").contains("the sneeze")
}

// Each of a trouble's remedies, in each of its forms.
fn remedies_of(trouble: Trouble) -> List<Text> {
  listed = trouble.remedies.words().list().flat_map(remedy => Dictionary().look_up(remedy))
  forms = listed.flat_map(word => Suffix.all.filter_map(suffix => inflect(word, suffix)))
  Set.of((listed + forms).map(word => word.spelling))
    .keys()
    .filter(spelling => trouble.is_ended_by(Dictionary().look_up(spelling)[0]))
}

// What may follow a remedy, and whether that then settles hunger or thirst, settles a loss as a
// form of "find", and settles anything otherwise.
table Sequel | texts: Str                                    | after_meal: Bool    | after_find: Bool | otherwise: Bool {
  nothing    | " no| none| Nothing at all| nobody"           | false               | false            | false
  another    | " a| An| some| another"                       | true                | false            | false
  discovery  | " that| himself| myself| themselves| hisself" | true                | false            | true
  the_same   | "| it| the| his| something| not| shelves| it a| quite a" | true     | true             | true
  cut_off    | "/a|/nothing|/that|, a|. Nobody|; that| - a|… no| 'himself'" | true | true             | true
}

test "the next word decides whether a remedy settles its trouble" {
  sequel = each(Sequel.all)
  var misjudged = List<Text>()
  for trouble in Trouble.all {
    for remedy in remedies_of(trouble) {
      settles = if trouble is :hunger | :thirst {
        sequel.after_meal
      } else if remedy.starts_with("find") or remedy.starts_with("found") {
        sequel.after_find
      } else {
        sequel.otherwise
      }

      for text in sequel.texts.split('|') {
        poem = "{trouble.signs.words().list()[0]}/so {remedy}{text}"
        if (threads_of(poem)[0].settled_by == remedy) != settles { misjudged.push(poem) }
      }
    }
  }

  expect misjudged == []
}

test "falling in love isn't a fall" {
  expect hanging("A nun fell in love with a cat") == "the nun, the cat"
  expect hanging("A nun fell in a box") == "the nun, the fall, the box"
}

test "no fall is left hanging where to fall is only to become" {
  verb = each("fell", "would fall", "was falling")
  state = each("in love", "madly in love", "asleep", "fast asleep", "ill", "quite sick", "silent")
  expect not hanging("A nun {verb} {state}").contains("fall")
  expect hanging("A nun {verb}, {state}").contains("the fall")
}

test "the hero's pronoun comes from the noun, or else from the poem" {
  expect threads_of("A king kissed her")[0].pronoun == :he
  expect threads_of("A baker had lost her way")[0].pronoun == :she
  expect threads_of("A baker")[0].pronoun == :unstated and threads_of("A cat")[0].pronoun == :it
  expect hanging("I once had a cat in my hat") == "the narrator, the cat, your hat"
}

// The dictionary's only words that say which sex a person is.
const words_for_men = word_set("""
  abbot baron bloke boy brother cad chap count dad daddy dude duke earl father fellow friar geezer gent
  gentleman grandpa groom guy hubby husband king knave lad laddie lord man men mister monk nephew ogre
  pa papa pope postman prince sir son tsar uncle
  """)

const words_for_women = word_set("""
  aunt auntie ballerina bride crone dame daughter duchess gal girl gran grandma granny hag heiress lady
  lass ma madam maid maiden mama minx miss mom mommy mother mum niece nun princess queen sister wench
  widow wife witch wives woman women
  """)

test "any other word for a person takes its pronoun from the poem" {
  (rest, used) = each(("", Pronoun.unstated), ("who lost his hat", :he), ("who lost her hat", :she))
  expect built_in.keys().filter(spelling => {
    hero = threads_of("A {spelling}, {rest}").first() else return false
    if hero.noun?.role is not some(:man | :woman | :person) or hero.noun?.quantity == :many {
      return false
    }

    expected = if words_for_men.has(spelling) {
      Pronoun.he
    } else if words_for_women.has(spelling) {
      :she
    } else {
      used
    }

    hero.pronoun != expected
  }) == []
}

// What may come after the hero: another person, perhaps of a known sex, or a pronoun.
table Mention | text: Str                 | sex: Pronoun? | pronoun: Pronoun? {
  wife        | "a wife"                  | :she          | none
  nuns        | "the nun's cat"           | :she          | none
  king        | "an old king"             | :he           | none
  nurse       | "a nurse"                 | none          | none
  sue         | "Sue"                     | none          | none
  verbs       | "would count, would miss" | none          | none
  narrator    | "I"                       | none          | none
  he          | "he"                      | none          | :he
  his         | "his hat"                 | none          | :he
  she         | "she'd"                   | none          | :she
  her         | "her"                     | none          | :she
}

type Mentions = List<Mention> where it.size <= 6

test "the hero takes the first pronoun that can't be somebody else's, or else the first" (
  mentions: Mentions,
  is_on_one_line: Bool,
) {
  rest =
    mentions.map(mention => "{if is_on_one_line { "," } else { "/" }} so {mention.text}").join("")
  var own = List<Pronoun>()
  for at, mention in mentions {
    pronoun = mention.pronoun else continue
    if not mentions[..at].any(other => other.sex == pronoun) { own.push(pronoun) }
  }

  expected = own.first() else mentions.filter_map(mention => mention.pronoun).first()
  for hero in ["A farmer", "A vicar", "Jack", "A zog who"] {
    expect threads_of("{hero}{rest}")[0].pronoun == (expected else :unstated)
  }

  expect threads_of("A dog{rest}")[0].pronoun == (expected else :it)
  expect threads_of("A man{rest}")[0].pronoun == :he
  expect threads_of("A queen{rest}")[0].pronoun == :she
}

// How many the poem's last noun is, once "lens" has been taught from "hens".
fn last_quantity(poem: Str) -> Quantity? {
  var taught = Dictionary()
  taught.learn(
    Lesson {
      spelling: "lens",
      syllables: parse_syllables("lens"),
      sound: "eh n z",
      role: :thing,
    }.word()
  )
  lines = poem.split('/').map(text => readings(text, taught)[0])
  find_threads(lines, taught).last()?.noun?.quantity
}

test "a taught noun is one after a, an or one, with up to two adjectives between" {
  article = each("a", "An", "with one")
  adjectives = each(
    "",
    "old",
    "bigger",
    "big old",
    "shiny, new",
    "cracked",
    "broken",
    "old cracked",
    "convex",
    "big convex",
  )
  expect last_quantity("{article} {adjectives} lens") == :one
  expect last_quantity("so/{article} {adjectives} lens, his lens/the lens") == :one
}

test "anywhere else it's as many as it looks" {
  lead = each(
    "",
    "his",
    "the old",
    "two",
    "a few",
    "a dozen ripe",
    "a great many",
    "one of his",
    "a box of",
    "a big old red",
    "he had one,",
    "he had one/",
    "he had a cold. Ripe",
    "a farmer grew",
    "a podiatrist picked",
    "no one cleaned",
    "one likes",
    "each one picked",
    "his lens and a",
    "his lens/a",
  )
  expect last_quantity("{lead} {each("lens", "hens")}") == :many
}

test "a built-in plural is several even after a" {
  expect last_quantity("a {each("people", "hens")}") == :many
}

test "so is a taught singular with an -s" {
  var taught = Dictionary()
  taught.learn(Word.marked("zorp", "ao r p", :thing))
  line = readings(each("a zorps", "his zorps and a zorp"), taught)[0]
  expect find_threads([line], taught)[0].noun?.quantity == :many
}

fn picked_up(poem: Str, spelling: Str) -> List<Text> {
  word = Dictionary().look_up(spelling)[0]
  threads_of(poem).filter(thread => thread.is_picked_up_by(word)).map(thread => thread.said)
}

test "a thread is picked up by its word, the hero's pronoun or a remedy" {
  poem = "A nun lost her hat"
  expect picked_up(poem, "hats") == ["hat"] and picked_up(poem, "she") == ["nun"]
  expect picked_up(poem, "found") == ["lost"] and picked_up(poem, "loss") == ["lost"]
  expect picked_up("A baker", "he") == ["baker"] and picked_up("Two bakers", "he") == []
  expect picked_up(poem, "he") == [] and picked_up(poem, "cat") == []
}

test "each word that shows a trouble picks it up, whichever came first" {
  signs = each(Trouble.all).signs.words().list()
  var missed = List<Text>()
  for first in signs {
    for second in signs {
      is_noted_alone = not picked_up("so, {second}", second).is_empty()
      if is_noted_alone and picked_up("so, {first}/so, {second}", second).is_empty() {
        missed.push("{second} after {first}")
      }
    }
  }

  expect missed == []
}

test "a trouble is picked up by any form of its words, but not by a sign that the poem lacks" {
  expect picked_up("A nun vanished", "vanishing") == ["vanished"]
  expect picked_up("A nun was ill/And she sneezed", "sneeze") == ["ill"]
  expect picked_up("A nun was ill/And she sneezed", "rash") == []
}

test "a cough's noise leaves the cough hanging, and not the cough's" {
  expect hanging("A nun heard a cough's noise") == "the nun, the cough, the noise"
}

test "every noun is called the same whether or not the poem has its possessive" {
  nouns = built_in.keys().filter(spelling => {
    not Dictionary().look_up("{spelling}'s").is_empty()
      and built_in[spelling].all(word => word.role.is_noun)
  })

  expect nouns.filter(noun => hanging("the {noun}'s") != hanging("the {noun}")) == []
}

test "a trouble that comes back is hanging again" {
  expect hanging("A nun lost it/And found it, and lost it") == "the nun, the loss"
}

test "an idea counts only if there's nothing more solid" {
  expect hanging("A song and a cat") == "the cat"
    and hanging("A song and a dance") == "the song, the dance"
}

test "where something happened is scenery" {
  expect threads_of("A cat in a box on the floor").map(thread => thread.is_scenery)
    == [false, false, true]
}

table Piece | text: Str {
  man       | "a man"
  nun       | "the nun's"
  named     | "named"
  called    | "called Bill"
  was_named | "whose name was Zorp"
  hats      | "his red hats"
  stranger  | "a zog"
  lost      | "lost"
  denied    | "not sick"
  pronoun   | "she"
  pause     | "and,"
}

test "a person or a thing is only ever called by a word of the poem" (lines: [List<Piece>; 2]) {
  texts = lines.map(pieces => "so {pieces.first_items(6).map(piece => piece.text).join(" ")}")
  typed = texts.flat_map(
    text => text.lower_ascii().replace("'s", "").replace(",", "").words().map(word => "{word}")
  )
  threads = threads_of(texts.join("/"))
  for thread in threads.filter(thread => thread.kind != :trouble) {
    for word in [thread.noun, thread.name].filter_map(word => word) {
      expect typed.has(word.spelling)
    }
  }

  // A pronoun picks up the hero and nobody else.
  expect threads.filter(thread => thread.pronoun is not none)
    == threads.filter(thread => thread.kind == :person).first_items(1)
}

table Owner | text: Str   | noun: Str {
  man       | "a man"     | "man"
  nun       | "a nun"     | "nun"
  cat       | "a cat"     | "cat"
  boat      | "a boat"    | "boat"
  town      | "a town"    | "town"
  stranger  | "a zog who" | "zog"
  narrator  | "me"        | "me"
}

type Owners = List<Owner> where 1 <= it.size <= 4

test "whose and a name go with what was mentioned last, or with nothing" (owners: Owners) {
  opening = owners.map(owner => "{owner.text}").join(" and ")
  last = owners[owners.size - 1].noun

  for thread in threads_of("{opening} was named Sue") {
    expect thread.name is none or thread.said == last
  }

  threads = threads_of("{opening}/whose {each("nose", "hat")} was red")
  hero = threads.first_where(thread => thread.pronoun is not none)
  expect threads[threads.size - 1].determiner == "the" or hero?.said == last
}
