// Just enough grammar to tell "a duck" from "to duck", and "Bill" from "the bill".
import ./dictionary { Dictionary }
import ./line { Line, Token, before_verbs, spelling_before }
import ./place { find_place_names, makes_known_word_a_place, makes_unknown_word_a_place }
import ./word { Role, Word, is_small, word_set }

pub const possessives = word_set("his her my your our their its")
const articles = word_set("a an the this these those some no each every another whose")
const before_singulars = word_set("a an one")
const prepositions = word_set("of with in on for from by at like into under upon without")
const prepositions_of_place = word_set("on in at by to into under over through")
const hedges = word_set("to for if would could should will must might may can")
const successes = word_set("managed able happened")
const states = word_set("asleep ill sick silent")
const denials = word_set("no not never without nor cannot neither nobody none nothing")

// A denial doesn't reach past these, as in "said nothing and found it" and "couldn't help
// sneezing".
const denial_stoppers = word_set("and but stop stops stopped stopping help helps helped helping")

// A line with all of the senses of each word, and the positions of the words that name places.
pub type Sentence { pub readonly line: Line, senses: List<List<Word>>, places: Set<Int> }

pub fn Sentence.new(line: Line, dictionary: Dictionary) -> Sentence {
  senses = line.words.map(word => dictionary.look_up(word.spelling))
  Sentence { line, senses, places: find_place_names(line.tokens, senses) }
}

pub fn Sentence.is_in_a_place_name(self, at: Int) -> Bool { @places.has(at) }

fn Sentence.before(self, at: Int) -> Str { spelling_before(@line.tokens, at) }

// The word just after this one, or "" if punctuation or the line's end comes first.
pub fn Sentence.after(self, at: Int) -> Str {
  next = @line.tokens.get(at + 1) else return ""
  if next.follows_punctuation { "" } else { next.spelling }
}

fn is_adjective(word: Word) -> Bool { word.role.is_adjective() and word.suffix is :bare | :er }

fn Sentence.may_describe(self, at: Int) -> Bool {
  @senses[at].is_empty() or @senses[at].any(word => is_adjective(word) or word.suffix is :ed | :ing)
}

// Where the words that describe this one begin.
fn Sentence.phrase_start(self, at: Int) -> Int {
  var start = at
  while start > at - 3 and @before(start) != "" and @may_describe(start - 1) { start -= 1 }
  start
}

// The word that introduces this one's phrase, as "his" does in "his big red hat".
pub fn Sentence.introducer(self, at: Int) -> Str { @before(@phrase_start(at)) }

// Whether this only says where something happened, as in "on the floor".
pub fn Sentence.is_scenery(self, at: Int) -> Bool {
  @introducer(at) == "the" and prepositions_of_place.has(@before(@phrase_start(at) - 1))
}

fn Sentence.has_determiner(self, at: Int) -> Bool {
  introducer = @introducer(at)
  articles.has(introducer)
    or possessives.has(introducer)
    or (introducer != ""
      and @senses[@phrase_start(at) - 1].any(
        word => word.role == :number or word.suffix == :possessive
      ))
}

pub fn Sentence.adjective(self, at: Int) -> Word? {
  if @before(at) == "" { none } else { @senses[at - 1].first_where(is_adjective) }
}

// Whether a phrase could end on this word, as in "a farmer" and "no one", but not "with one".
fn Sentence.may_end_a_phrase(self, at: Int) -> Bool {
  if @line.words[at].spelling == "one" {
    return not prepositions.has(@before(at)) and @before(at) is not ("had" | "has" | "have")
  }

  @senses[at].is_empty() or @senses[at].any(word => word.is_noun())
}

// "Cracked", "broken" and an unknown word count, except where they could be a verb with a subject.
fn Sentence.serves_as_adjective(self, at: Int) -> Bool {
  if @senses[at].any(is_adjective) { return true }
  (@may_describe(at) or @senses[at].any(word => word.role == :done))
    and not @may_end_a_phrase(at - 1)
}

// Whether this follows "a", "an" or "one", with up to two adjectives between.
pub fn Sentence.is_counted_as_one(self, at: Int) -> Bool {
  if before_singulars.has(@before(at)) { return true }
  if at < 2 or @before(at) == "" or not @serves_as_adjective(at - 1) { return false }
  if before_singulars.has(@before(at - 1)) { return true }

  // A pause may come between two adjectives, as in "a shiny, new lens".
  before_singulars.has(@before(at - 2))
    and @serves_as_adjective(at - 2)
    and (@before(at - 1) != "" or not @may_end_a_phrase(at - 2))
}

fn Sentence.describes_next(self, at: Int) -> Bool {
  next = at + 1
  if next == @senses.size or @before(next) == "" or not @may_describe(at) { return false }
  if @senses[next].is_empty() { return @senses[at].any(is_adjective) }
  @senses[next].any(word => is_adjective(word) or (word.is_noun() and not is_small(word.spelling)))
}

pub fn Sentence.is_being_named(self, at: Int) -> Bool {
  is_capitalized = @line.tokens[at].is_capitalized
  match @before(at) {
    "named" => is_capitalized or not is_small(@line.words[at].spelling)
    "called" => is_capitalized
    "was" | "is" => is_capitalized and @before(at - 1) == "name"
    else => false
  }
}

fn is_denial(spelling: Str) -> Bool {
  spelling.ends_with("n't") or denials.has(spelling.trim_suffix("'s"))
}

pub fn Sentence.is_denied(self, at: Int) -> Bool {
  before = @before(at)
  if before == "" or denial_stoppers.has(before) { return false }
  is_denial(before) or is_denial(@before(at - 1))
}

// Whether this is only wished for or supposed, as in "tried to find" and "if she found".
pub fn Sentence.is_hedged(self, at: Int) -> Bool {
  if @before(at) == "" { return false }
  if @before(at) == "to" { return not successes.has(@before(at - 1)) }
  hedges.has(@before(at)) or hedges.has(@before(at - 1))
}

// Whether a state comes next, or after one word, as in "fell asleep" and "fell madly in love".
pub fn Sentence.leads_into_a_state(self, at: Int) -> Bool {
  var next = List<Text>()
  for token in @line.tokens[at + 1..].first_items(3) {
    if token.follows_pause { break }
    next.push(token.spelling)
  }

  next is ["in", "love", ..] | [_, "in", "love"]
    or next.first_items(2).any(word => states.has(word))
}

// What an unknown word seems to be, from its place in the line.
pub fn Sentence.likely_role(self, at: Int) -> Role {
  token = @line.tokens[at]
  next = @line.tokens.get(at + 1)?.spelling else ""
  if @is_in_a_place_name(at) { return :place }
  if @is_being_named(at) { return :name }
  if @has_determiner(at) and not @describes_next(at) {
    return if next is "from" | "named" | "called" | "who" { :person } else { :thing }
  }

  if not token.is_capitalized or token.follows_pause or @describes_next(at) { return :other }
  if makes_unknown_word_a_place(@before(at)) { :place } else { :name }
}

// Returns this word as a noun, if that's how it's used.
pub fn Sentence.noun(self, at: Int) -> Word? {
  senses = @senses[at]
  token = @line.tokens[at]
  if @is_in_a_place_name(at) { return none }
  if @is_being_named(at) {
    return Word { ..@line.words[at], role: :name, quantity: :one }
  }

  if senses.is_empty() {
    role = @likely_role(at)
    return if role.is_noun { Word { ..@line.words[at], role } } else { none }
  }

  is_proper = token.is_capitalized and not @has_determiner(at)
  if is_proper and makes_known_word_a_place(@before(at)) { return none }

  if senses.first_where(word => word.role == :name and word.is_noun()) is some(name) {
    if senses.size == 1 or (is_proper and not token.follows_pause) { return name }
  }

  noun = try senses.first_where(word => word.is_noun() and word.role != :name)
  if @describes_next(at) { return none }
  if @has_determiner(at) { return noun }
  if is_small(noun.spelling) or before_verbs.has(@before(at)) { return none }
  if senses.all(word => word.is_noun()) or prepositions.has(@introducer(at)) { noun } else { none }
}
