// What the tests share: poems with a slash between lines, ways to take text apart, and word lists.
import ./dictionary { Dictionary }
import ./direction { Directions, LastWord, Topic }
import ./line { tokenize }
import ./poem { Poem }
import ./style { Style }
import ./suffixes { inflect }
import ./vocabulary { built_in }
import ./word { Rhyme, Suffix, Word }

pub const nantucket = "There once was a man from Nantucket/Who kept all his cash in a bucket/But his daughter, named Nan/Ran away with a man"
pub const beard = "There was an old man with a beard/Who said, 'It is just as I feared!/Two owls and a hen/Four larks and a wren"
pub const peru = "There was an old man from Peru/Who dreamed he was eating his shoe/He awoke in the night/With a terrible fright"
pub const train = "A lady who traveled by train/Lost her hat in the wind and the rain/It was seen on a goat/Who was rowing a boat"

// Line 1 ends on a word that the dictionary lacks.
pub const zambrar = "There was an old man from Zambrar/Who kept a small goat in a jar/It ate all his hats/And frightened the cats"

// Nothing rhymes with "orange", so these get no endings, and the seed can't change what's printed.
// The first is only two lines.
pub const orange = "There was an old man with an orange/Who lost his new coat and his hat"
pub const stapler = "{orange}/His stapler one day/Was found in the hay"
pub const peeling = train.replace("who traveled by train", "was peeling an orange")

// Lines 3 and 4 for any poem.
pub const goat = "He climbed on a goat/And he put on his coat"

pub fn poem(lines: Str, dictionary: Dictionary = Dictionary()) -> Poem {
  Poem.read(lines.split('/').map(line => "{line}"), dictionary)
    else panic("a sample has four lines")
}

pub fn knowing(word: Word) -> Dictionary {
  var dictionary = Dictionary()
  dictionary.learn(word)
  dictionary
}

pub fn directed(read: Poem, sort: Style? = none, about: Str = "", end: Str = "") -> Directions {
  topics = about.words().map(word => Topic.named(word, read) else panic("a sample's topic hangs"))
  Directions { sort, topics, last_word: LastWord.read(end, Dictionary()) }
}

pub fn spellings_in(text: Str) -> List<Text> { tokenize(text).map(token => token.spelling) }

// The text on one line, wherever it was wrapped.
pub fn unwrapped(text: Str) -> Text { text.words().list().join(" ") }

pub fn rhymes_of(spelling: Str) -> List<Rhyme> {
  Set.of(Dictionary().look_up(spelling).filter_map(word => word.rhyme)).keys()
}

pub fn sounds(spelling: Str) -> List<Text> {
  Dictionary().look_up(spelling).filter_map(word => word.rhyme?.sound)
}

// Every known word, whether it's listed or has a regular ending.
pub fn all_spellings() -> List<Text> {
  spellings = built_in.values().flat_map(
    words => words.flat_map(
      word => Suffix.all.filter_map(suffix => inflect(word, suffix)?.spelling)
    )
  )
  Set.of(built_in.keys() + spellings).keys()
}

pub fn two_sounded() -> List<Text> {
  all_spellings().filter(spelling => rhymes_of(spelling).size > 1)
}

// "Poor", "houses" and those like "fire" and "flower" are the same word however they're said.
pub fn is_same_either_way(spelling: Str) -> Bool {
  spelling is "poor" | "poorer" | "poorly" | "houses"
    or rhymes_of(spelling)
      .any(rhyme => rhyme.sound.starts_with("ay er") or rhyme.sound.starts_with("aw er"))
}
