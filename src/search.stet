// Fills a pattern for a directed audition. A few random tries could miss the only ending that fits,
// so this keeps looking until it has enough, or there are no more.
import random { Rng }
import ./audition { seats }
import ./dictionary { Dictionary }
import ./direction { Directions }
import ./draft { Draft, vet }
import ./filling { is_long_enough, is_repeat, keeps_time, spell_out }
import ./fluke { is_bound_to_be_fluke }
import ./judge { Ending }
import ./line { readings, tokenize }
import ./pattern { Part, Pattern }
import ./phrase { Phrase }
import ./poem { Poem }

// Here a thread is known by its place in `poem.hanging`.
pub type Search {
  poem: read Poem,
  dictionary: read Dictionary,
  directions: read Directions,
  wanted: List<Int>,
  heard: Set<Text>,
  ties_by_word: Map<Text, List<Int>> = Map(),
}

// Returns none if something that's wanted no longer hangs.
pub fn Search.begin(
  poem: Poem,
  dictionary: Dictionary,
  directions: Directions,
  heard: [Draft],
) -> Search? {
  var wanted = List<Int>()
  for topic in directions.topics {
    wanted.push_unique(try poem.hanging.find(try directions.thread_for(topic, poem)))
  }

  Search {
    poem,
    dictionary,
    directions,
    wanted,
    heard: Set.of(heard.map(draft => draft.ending.text)),
  }
}

// The threads that a word picks up, in any of its senses.
fn Search.ties_of(edit self, spelling: Str) -> List<Int> {
  if @ties_by_word.get(spelling) is some(known) { return known }

  senses = @dictionary.look_up(spelling)
  var ties = List<Int>()
  for place, thread in @poem.hanging {
    if senses.any(sense => thread.is_picked_up_by(sense)) { ties.push(place) }
  }

  @ties_by_word[spelling] = ties
  ties
}

// A phrase, and the wanted threads that it may pick up.
data Option { phrase: Phrase, ties: List<Int> }

// The options for one part of a pattern, none of which has more than `most_ties`.
data Slot { options: List<Option>, most_ties: Size }

fn Search.option(edit self, phrase: Phrase, part: Part) -> Option {
  text = if part is :agreeing(one, many) { "{one} {many}" } else { phrase.text }
  var ties = List<Int>()
  for token in tokenize(text) { ties.append(@ties_of(token.spelling)) }
  Option { phrase, ties: @wanted.filter(thread => ties.has(thread)) }
}

fn Search.may_end_with(self, phrase: Phrase) -> Bool {
  last_word = @directions.last_word else return true
  readings(phrase.text, @dictionary).any(line => last_word.ends(line))
}

fn Search.slots(edit self, pattern: Pattern, phrases_by_part: [List<Phrase>]) -> List<Slot> {
  var slots = List<Slot>()
  for at, phrases in phrases_by_part {
    var options = List<Option>()
    for phrase in phrases {
      if at < phrases_by_part.size - 1 or @may_end_with(phrase) {
        options.push(@option(phrase, pattern.parts[at]))
      }
    }

    slots.push(Slot { most_ties: options.map(option => option.ties.size).max() else 0, options })
  }

  slots
}

fn Slot.has_stem(self, stem: Str, dictionary: Dictionary) -> Bool {
  @options.any(
    option => tokenize(option.phrase.text)
      .any(token => dictionary.look_up(token.spelling).any(sense => sense.stem == stem))
  )
}

// Whether no line can end on this phrase. A crowded poem may have millions of ways to begin one.
fn Search.is_dead_end(self, phrase: Phrase, earlier: [Slot], pattern: Pattern) -> Bool {
  end = Ending.read(phrase.text, @poem, @dictionary) else panic("a phrase that rhymes has a word")
  not end.rhymes(@poem)
    or is_bound_to_be_fluke(
      end,
      pattern,
      @poem,
      @dictionary,
      stem => earlier.any(slot => slot.has_stem(stem, @dictionary)),
    )
}

// One pattern's line so far, from some part to its end, and the endings that it has given already.
data Attempt { pattern: read Pattern, chosen: List<Phrase> = [], found: List<Text> = [] }

// Chooses a phrase for each slot, from the last to the first, and returns whether that made a new
// ending. `missing` is what these slots still have to tie up.
fn Search.complete(self, slots: [Slot], place: Int, missing: [Int], edit attempt: Attempt) -> Bool {
  if missing.size > slots.sum(slot => slot.most_ties) { return false }
  last = slots.last() else return is_long_enough(place) and @keep_if_offerable(edit attempt)

  earlier = slots[..slots.size - 1]
  for option in last.options {
    phrase = option.phrase
    if not keeps_time(phrase, place) or is_repeat(phrase, attempt.chosen) { continue }
    if attempt.chosen.is_empty() and @is_dead_end(phrase, earlier, attempt.pattern) { continue }

    still_missing = missing.filter(thread => not option.ties.has(thread))
    attempt.chosen.insert(0, phrase)
    is_found = @complete(earlier, place + phrase.stresses.size, still_missing, edit attempt)
    _ = attempt.chosen.remove(0)
    if is_found { return true }
  }

  false
}

fn Search.keep_if_offerable(self, edit attempt: Attempt) -> Bool {
  text = spell_out(attempt.pattern, attempt.chosen)
  if @heard.has(text) or attempt.found.has(text) { return false }
  if vet(text, attempt.pattern, @poem, @dictionary, @directions) is none { return false }
  attempt.found.push(text)
  true
}

// Returns enough new endings to fill every seat, or else all that the pattern has.
pub fn Search.find_lines(
  edit self,
  pattern: Pattern,
  phrases_by_part: [List<Phrase>],
  edit rng: Rng,
) -> List<Text> {
  rhyme = @poem.lines[0].rhyme else return []
  var slots = @slots(pattern, phrases_by_part), attempt = Attempt { pattern }
  for _ in 0..seats {
    for edit slot in slots { rng.shuffle(edit slot.options) }
    if not @complete(slots, -rhyme.tail, @wanted, edit attempt) { break }
  }

  attempt.found
}
