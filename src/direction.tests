import ./samples { directed, nantucket, poem, train }
import ./word { Role, Word }

const dave = "A dragon named Dave had an orange/But lost his two owls and a cat's hat/a/a"

fn label_of(lines: Str, word: Str) -> Text? { Topic.named(word, poem(lines))?.thread.label() }

test label_of {
  dave, "hat"                               => "the hat"
  dave, "dragon"                            => "the dragon"
  dave, "dave"                              => "the dragon"
  dave, "loss"                              => "the loss"
  dave, "lost"                              => "the loss"
  dave, "cat"                               => "the cat"
  dave, "owls"                              => "the owls"
  dave, "owl"                               => none
  dave, "he"                                => none
  dave, "found"                             => none
  "I lost my hat/a/a/a", "narrator"         => "the narrator"
  "I lost my hat/a/a/a", "hat"              => "your hat"
  "I lost my hat/a/a/a", "i"                => none
  "She lost a hat/a/a/a", "she"             => `"she"`
  "She lost a hat/And found it/a/a", "loss" => none
}

test "of several matches, the first listed is taken" {
  read = poem("It was lost/By a cat named Loss/a/a")
  expect read.hanging.map(thread => thread.label()) == ["the loss", "the cat"]
  expect Topic.named("loss", read)?.thread.label() == "the cat"
}

fn may_end_on(first_line: Str, text: Str) -> Bool? {
  LastWord.read(text, Dictionary())
    ?.may_rhyme_with(poem("{first_line}/a/a/a").lines[0], Dictionary())
}

test may_end_on {
  "a train", "drain"      => true
  "a train", "cat"        => false
  "a train", "train"      => false
  "a train", "drain it"   => false
  "a train", "the drain"  => none
  "a cow", "bow"          => true
  "the snow", "bow"       => true
  "a bucket", "chuck"     => true
  "a bucket", "chuck it"  => true
  "a bucket", "chuck him" => false
  "a bucket", "it"        => false
  "chuck it", "chuck"     => false
  "the sea", "chuck"      => false
}

test "what's wanted is said in the order typed, and each thing once" {
  read = poem(train)
  expect directed(read, :grim, "goat hat lost loss hat", "DRAIN").describe(read)
    == `grim, about the goat, her hat and the loss, ending on "drain"`
  expect directed(read, end: "Spain").describe(read) == `ending on "Spain"`
  expect directed(read).describe(read) == "any ending"
}

fn is_allowed(lines: Str, about: Str, end: Str, text: Str) -> Bool {
  read = poem(lines)
  ending = Ending.read(text, read, Dictionary()) else panic("the ending has words")
  directed(read, :grim, about, end).allow(ending, :grim, read)
}

test is_allowed {
  train, "lady loss hat", "grain", "But her hat was soon found in the grain"                => true
  train, "hat goat", "", "But her hat was soon found in the grain"                          => false
  train, "", "rain", "But her hat was soon found in the grain"                              => false
  train, "", "plane", "But her hat was soon found on the plain"                             => false
  nantucket, "", "chuck", "So he picked up the cash just to chuck it"                       => true
  nantucket, "", "chuck it", "So he picked up the cash just to chuck it"                    => true
  "A man at the bottom/a/a/a", "", "spot them", "If you meet a strange man, never spot him" => false
}

test "a topic follows its thread through a lesson, and keeps its name if that's gone" {
  (word, taught, role, label, hangs) = each(
    ("loss", "lost", Role.trouble, "the lost", true),
    ("dave", "dragon", Role.other, "Dave", true),
    ("hat", "hat", Role.other, "the hat", false),
  )
  directions = directed(poem(dave), about: word)
  var dictionary = Dictionary()
  dictionary.learn(Word.marked(taught, "ae t", role))
  later = poem(dave).reread(dictionary)
  expect directions.describe(later) == "about {label}"
  expect (directions.thread_for(directions.topics[0], later) is not none) == hangs
}

test "a topic follows its noun through a changed line, but doesn't become another thing" {
  (word, first, label, hangs) = each(
    ("dave", "A dragon's orange", "the dragon", true),
    ("ill", "A dragon was sick", "the illness", true),
    ("ill", "A dragon had a cough", "the illness", false),
    ("rain", "A dragon in the storm", "the rain", false),
  )
  before = poem("A dragon named Dave was ill in the rain/a/a/a")
  directions = Directions { ..directed(before, about: word), topics_follow_nouns: true }
  later = before.with_line(0, first, Dictionary()).reread(Dictionary())
  expect directions.describe(later) == "about {label}"
  expect (directions.thread_for(directions.topics[0], later) is not none) == hangs
}
