import ./dictionary { Dictionary }
import ./samples { peru, unwrapped }

fn ending(text: Str) -> Ending {
  Ending.read(text, samples.poem(peru), Dictionary()) else panic("the ending has words")
}

fn reviewed(text: Str) -> Text { unwrapped(review(ending(text), samples.poem(peru))) }

test "a review says what an ending has and lacks" {
  expect reviewed("And he found it was perfectly true")
    == `and he FOUND it was PERfectly TRUE "Peru" rhymes with "true". It ties up the man (with "he"). That settles all three. I'd call it happy.`
  expect reviewed("The end").ends_with("It still needs a rhyme, the beat and something to tie up.")
}

test "the player may use a word that the dictionary lacks" {
  expect passes(ending("And he found it was zorpily true"), samples.poem(peru))
}

test "an ending's style comes from the words that it adds" {
  poem = samples.poem(peru)
  expect style_of(ending("And he choked, and he died, turning blue"), poem) == :grim
  expect style_of(ending("So he married a cobbler named Sue"), poem) == :romantic
  expect style_of(ending("Never trust an old man with a stew"), poem) == :moral
  expect style_of(ending("So he danced on the roof with a gnu"), poem) == :absurd
}

test "an ending can pick up the cough of a lady who is ill" {
  poem = samples.poem("A lady was terribly ill/With a cough that was dreadfully shrill/a/a")
  own = Ending.read("But the cough was undone by a pill", poem, Dictionary())
    else panic("the ending has words")
  expect passes(own, poem)
}

test "to present it, a young rebel and a torment are on the beat" {
  text = each(
    "So he went to present it to Sue",
    "And he met a young rebel or two",
    "And he thought it a torment to chew",
  )
  expect passes(ending(text), samples.poem(peru))
}
