import ./beat { scan }
import ./dictionary { Dictionary }
import ./poem { Poem }
import ./writer { write_drafts }

fn is_sound(poem: Poem) -> Bool {
  [first, second, third, fourth] = poem.lines else return false
  first.rhymes_with(second)
    and third.rhymes_with(fourth)
    and [first, second].all(line => scan(line, 3).stumbles.is_empty())
    and [third, fourth].all(line => scan(line, 2).stumbles.is_empty())
    and poem.lines.all(line => line.words.all(word => word.is_known()))
    and poem.hanging.size >= 3
}

test "every opening rhymes, scans and leaves plenty hanging" {
  var rng = random.new(1), unsound = Set<Text>()
  for opening in openings {
    for _ in 0..20 {
      texts = fill(opening, edit rng)
      poem = Poem.read(texts, Dictionary()) else panic("an opening has four lines")
      if not is_sound(poem) { unsound.add(opening) }
    }
  }

  expect unsound.keys() == []
}

test "the deck deals each opening once, and the program can finish each" {
  var rng = random.new(1), deck = Deck(), dealt = Set<Text>()
  for _ in openings {
    texts = deck.deal(edit rng)
    dealt.add(texts[3])
    poem = Poem.read(texts, Dictionary()) else panic("an opening has four lines")
    expect write_drafts(poem, Dictionary(), edit rng).size >= 20
  }

  expect dealt.size == openings.size and deck.deal(edit rng).size == 4
}
