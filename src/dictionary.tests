import ./word { Suffix }

fn rhymes(first: Str, second: Str) -> Bool {
  dictionary = Dictionary()
  dictionary.look_up(first)
    .any(one => dictionary.look_up(second).any(other => one.rhyme == other.rhyme))
}

test "rhymes go by sound and not by spelling" {
  expect rhymes("peru", "shoe") and rhymes("through", "blue") and rhymes("bucket", "nantucket")
  expect not rhymes("cough", "dough") and not rhymes("love", "move") and not rhymes("kitten", "hen")
}

test "a regular ending changes the rhyme as it does in speech" {
  expect rhymes("feared", "beard") and rhymes("socks", "fox") and rhymes("cried", "bride")
  expect rhymes("kissed", "wrist") and rhymes("flies", "prize") and rhymes("cat's", "hats")
  expect rhymes("dying", "frying") and rhymes("waited", "hated") and rhymes("noses", "roses")
  expect rhymes("meekly", "weakly") and rhymes("coolly", "cruelly") and rhymes("slimmer", "dimmer")
  expect rhymes("hoped", "moped") and rhymes("hopped", "dropped") and not rhymes("hoped", "hopped")
}

test "an ending is read as a verb's where it can be" {
  expect Dictionary().look_up("breathing").map(word => word.stem) == ["breathe"]
  expect Dictionary().look_up("singing")[0].stem == "sing"
}

test "a misspelled or irregular ending is unknown" {
  for spelling in ["runned", "mouses", "hoppped", "flys", "ing", "s", "", "zorp"] {
    expect Dictionary().look_up(spelling) == []
  }
}

test "every form of every word can be looked up, and its syllables spell it" {
  dictionary = Dictionary()
  suffix = each(Suffix.all)
  for _, words in built_in {
    for word in words {
      inflected = suffixes.inflect(word, suffix) else continue
      expect inflected.syllables.map(syllable => syllable.letters).join("") == inflected.spelling
      expect not dictionary.look_up(inflected.spelling).is_empty()
    }
  }
}

test "a taught word is known with its endings, in place of a built-in one" {
  var dictionary = Dictionary()
  dictionary.learn(Word.marked("zorp", "ao r p", :thing))
  dictionary.learn(Word.marked("vase", "aa z", :thing))
  expect dictionary.look_up("zorps")[0].rhyme?.sound == "ao r p s"
  expect dictionary.look_up("vase").map(word => word.rhyme?.sound) == ["aa z"]
}
