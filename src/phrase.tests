import ./samples { nantucket, poem }

fn texts(thread: Thread, is_indefinite: Bool) -> List<Text> {
  mentions(thread, is_indefinite, Dictionary()).map(phrase => phrase.text)
}

fn rhyming(rhyme_word: Str, role: Role, form: Form) -> List<Text> {
  rhyme = Dictionary().look_up(rhyme_word)[0].rhyme else panic("the word is known")
  rhymers(rhyme, "her", Singulars([], Dictionary()), Dictionary())
    .filter(found => found.role == role and found.form == form)
    .map(found => found.phrase.text)
}

test "a thread can be mentioned in several lengths" {
  [man, cash, _, daughter] = poem(nantucket).hanging else panic("four threads")
  expect texts(man, false) == ["the man", "the poor man"]
  expect texts(cash, true) == ["cash", "poor cash"]
  expect texts(daughter, false) == ["Nan", "poor Nan", "his daughter", "his poor daughter"]
}

test "rhymes are found in each form" {
  expect rhyming("towel", :beast, :a).has("an owl") and rhyming("fox", :garb, :several).has("socks")
  expect rhyming("beard", :act, :past).has("disappeared")
    and rhyming("bucket", :handle, :it).has("chuck it")
  expect rhyming("rose", :body, :his) == ["her nose", "her poor nose"]
}

test "a phrase with an unknown word can't be used" {
  expect Phrase.of("the zorp", Dictionary()) is none
}
