import ./pattern { patterns }
import ./samples { is_same_either_way, knowing, peru, poem, rhymes_of, two_sounded }

test "the poem's own noun may come as a new one only if a draw could have left it out" {
  (rest, is_crowded) =
    each(("a/a", false), ("A hat, a pie, a can, a goat/A box, a duke, a boat, a nun", true))
  var rng = random.new(1)
  stock = gather(
    poem("A king on a train/Had a chain/{rest}"),
    Dictionary(),
    edit rng,
    is_directed: true,
  ) else panic("the first line is known")
  ends = stock.rhymes_for([:thing], [:a], patterns[0]).map(phrase => phrase.text)
  expect ends.has("the chain") and ends.has("a chain") == is_crowded
}

// Each pattern, by its number, with each phrase that could end it on this rhyme.
fn possible_ends(rhyme: Rhyme, lines: Str, dictionary: Dictionary) -> Set<(Int, Text)> {
  var rng = random.new(1), ends = Set<(Int, Text)>()
  var stock = gather(poem(lines), dictionary, edit rng) else panic("the first line is known")
  stock.rhyme = rhyme
  stock.rhymers = rhymers(rhyme, "his", Singulars([], dictionary), dictionary)
  for number, pattern in patterns {
    options = stock.options_by_part(pattern, dictionary) else continue
    for phrase in options[options.size - 1] { ends.add((number, phrase.text.lower_ascii())) }
  }

  ends
}

test "the same words in the same place never answer both sounds of a word" {
  var two_faced = Set<Text>()
  for spelling in two_sounded().filter(spelling => not is_same_either_way(spelling)) {
    [one, other] = rhymes_of(spelling)
        .map(rhyme => possible_ends(rhyme, "A man and a cat/Had a {spelling}/a/a", Dictionary()))
      else panic("no word has three sounds")
    two_faced.extend(one.intersection(other).map(((_, end)) => end))
  }

  expect two_faced.keys() == []
}

test "teaching a word one of its sounds doesn't change what a pattern means by it" {
  var changed = List<Text>()
  for spelling in two_sounded() {
    for word in Dictionary().look_up(spelling) {
      rhyme = word.rhyme else panic("the word is known")
      before = possible_ends(rhyme, peru, Dictionary())
      for (number, end) in possible_ends(rhyme, peru, knowing(word)).difference(before) {
        if patterns[number].parts.last() is some(:choice(_)) { changed.push(end) }
      }
    }
  }

  expect changed == []
}
