// The program's own first four lines, for when the roles are reversed.
import random { Rng }
import ./pattern { parse_parts }
import ./vocabulary { data_lines }

const file: [u8] = embed "openings.txt"
const openings = data_lines(file)

fn fill(opening: Str, edit rng: Rng) -> List<Text> {
  var text = ""
  for part in parse_parts(opening) {
    :choice(choices) = part else panic("an opening has no slots")
    text += rng.choice(choices)?.text else panic("a choice isn't empty")
  }

  text.split('/').map(line => "{line.trim()}")
}

// Deals every opening once before it deals any again.
pub type Deck { remaining: List<Text> = [] }

pub fn Deck.new() -> Deck { Deck {} }

pub fn Deck.deal(edit self, edit rng: Rng) -> List<Text> {
  if @remaining.is_empty() {
    @remaining = openings
    rng.shuffle(edit @remaining)
  }

  fill(@remaining.pop() else panic("there are openings"), edit rng)
}
