// Writes endings. It fills each pattern, at random or by a search if there are directions, and then
// vets and scores each line. All that it returns may be offered.
import random { Rng }
import ./dictionary { Dictionary }
import ./direction { Directions, obeys }
import ./draft { Draft, merit_of, vet }
import ./filling { is_long_enough, is_repeat, keeps_time, spell_out }
import ./judge { is_decent, may_be_offered }
import ./pattern { Pattern, patterns }
import ./phrase { Phrase }
import ./poem { Poem }
import ./search { Search }
import ./stock { Stock, gather }

const tries_per_pattern = 4

// Chooses a phrase for each part, from the last to the first, and returns whether the line scans.
fn take_first_that_fit(options: [List<Phrase>], place: Int, edit chosen: List<Phrase>) -> Bool {
  last = options.last() else return is_long_enough(place)
  earlier = options[..options.size - 1]
  for phrase in last {
    if not keeps_time(phrase, place) or is_repeat(phrase, chosen) { continue }
    chosen.insert(0, phrase)
    if take_first_that_fit(earlier, place + phrase.stresses.size, edit chosen) { return true }
    _ = chosen.remove(0)
  }

  false
}

// Returns a few of the pattern's lines, drawn at random.
fn draw_lines(stock: Stock, pattern: Pattern, dictionary: Dictionary, edit rng: Rng) -> List<Text> {
  var options = stock.options_by_part(pattern, dictionary) else return []
  var texts = List<Text>()
  for _ in 0..tries_per_pattern {
    for edit phrases in options { rng.shuffle(edit phrases) }
    var chosen = List<Phrase>()
    if not take_first_that_fit(options, -stock.rhyme.tail, edit chosen) { break }
    texts.push_unique(spell_out(pattern, chosen))
  }

  texts
}

// Returns every ending that it finds, in no order. With directions, it looks for ones that haven't
// been heard, and finds some for each pattern that has any.
pub fn write_drafts(
  poem: Poem,
  dictionary: Dictionary,
  edit rng: Rng,
  directions: Directions = Directions {},
  heard: [Draft] = [],
) -> List<Draft> {
  proved require poem.is_said_as_in(dictionary)
  claim every draft in result { may_be_offered(draft.ending, poem, dictionary) }
  claim every draft in result { obeys(draft.ending, draft.style, directions, poem) }
  claim every draft in result { is_decent(draft.ending, draft.style, poem) }

  is_directed = not directions.is_empty()
  stock = gather(poem, dictionary, edit rng, is_directed) else return []
  var search = Search.begin(poem, dictionary, directions, heard) else return []
  var drafts = List<Draft>()
  for index, pattern in patterns {
    if not poem.allows_sort(pattern.style) { continue }
    if directions.sort is some(sort) and sort != pattern.style { continue }
    if pattern.needs is not none
        and not poem.hanging.any(thread => thread.trouble == pattern.needs) {
      continue
    }

    texts = if is_directed {
      search.find_lines(pattern, stock.options_by_part(pattern, dictionary) else continue, edit rng)
    } else {
      draw_lines(stock, pattern, dictionary, edit rng)
    }

    for text in texts {
      ending = vet(text, pattern, poem, dictionary, directions) else continue

      // A little luck keeps the same poem from always getting the same endings.
      points = merit_of(ending, pattern, poem) + rng.below(4)
      drafts.push(Draft { ending, style: pattern.style, pattern: index, merit: points })
    }
  }

  drafts
}
