// Gathers the phrases that each part of a pattern can be filled with, for one poem.
import random { Rng }
import ./dictionary { Dictionary }
import ./pattern { Form, Part, Pattern, Wording }
import ./phrase { Phrase, Rhymer, mentions, quoted_rhyme, rhymers }
import ./poem { Poem }
import ./singulars { Singulars }
import ./threads { Pronoun, Thread }
import ./trouble { Trouble }
import ./word { Rhyme, Role }

// A poem with more threads than this has some drawn at random, which keeps the search short. A
// directed audition has them all.
const largest_cast = 10

pub data Actor { thread: Thread, definite: List<Phrase>, indefinite: List<Phrase> }

pub fn Actor.new(thread: Thread, poem: Poem, dictionary: Dictionary) -> Actor {
  Actor {
    thread,
    definite: mentions(thread, false, dictionary).filter(phrase => poem.allows_words(phrase.text)),
    indefinite: mentions(thread, true, dictionary).filter(phrase => poem.allows_words(phrase.text)),
  }
}

// This leaves out the words that the poem doesn't allow, since a search would try every line that
// has them, only for `vet` to refuse it.
pub data Stock {
  poem: Poem,
  rhyme: Rhyme,
  hero: Pronoun?,
  cast: List<Actor>,
  stands_for_every_draw: Bool,  // With no directions, only some of this cast would be drawn.
  victims: Map<Trouble, Actor>,
  rhymers: List<Rhymer>,
}

fn rhymers_for(poem: Poem, hero: Pronoun?, dictionary: Dictionary) -> List<Rhymer> {
  first = poem.lines[0]
  rhyme = first.rhyme else return []
  var found = rhymers(rhyme, hero?.possessive, Singulars(poem.lines, dictionary), dictionary)

  // Line 2's rhyme can be borrowed, even if the writer wouldn't have thought of it.
  if poem.lines[1].rhymes_with(first)
      and quoted_rhyme(poem.lines[1], dictionary) is some(borrowed)
      and not found.any(known => known.phrase.about == borrowed.phrase.about) {
    found.push(borrowed)
  }

  found.filter(
    rhymer => rhymer.phrase.about != first.words[first.rhyme_at].stem
      and poem.allows_words(rhymer.phrase.text)
  )
}

pub fn has_rhymes(poem: Poem, dictionary: Dictionary) -> Bool {
  not rhymers_for(poem, none, dictionary).is_empty()
}

pub fn gather(
  poem: Poem,
  dictionary: Dictionary,
  edit rng: Rng,
  is_directed: Bool = false,
) -> Stock? {
  rhyme = try poem.lines[0].rhyme
  hero = poem.hanging.filter_map(thread => thread.pronoun).first()
  var nameable = poem.hanging.filter(thread => thread.noun is some(noun) and noun.is_known())
  rng.shuffle(edit nameable)
  stands_for_every_draw = is_directed and nameable.size > largest_cast
  if not is_directed { nameable.truncate(largest_cast) }
  cast = nameable.map(thread => Actor(thread, poem, dictionary))

  var victims = Map<Trouble, Actor>()
  for thread in poem.hanging {
    trouble = thread.trouble else continue
    if not victims.has(trouble) and poem.victim_of(thread) is some(victim) {
      victims[trouble] = Actor(victim, poem, dictionary)
    }
  }

  Stock {
    poem,
    rhyme,
    hero,
    cast,
    stands_for_every_draw,
    victims,
    rhymers: rhymers_for(poem, hero, dictionary),
  }
}

fn Stock.threads_for(self, roles: [Role], is_indefinite: Bool, pattern: Pattern) -> List<Phrase> {
  // In "he married the man", they'd be two people.
  has_pronoun = pattern.parts.any(part => part is :hero(:subject | :object))
  @cast.flat_map(actor => {
    thread = actor.thread
    is_cast = thread.noun is some(noun)
      and roles.has(noun.role)
      and not (has_pronoun and thread.pronoun is not none)
      and (pattern.needs is none or thread.trouble is none or thread.trouble == pattern.needs)
    if not is_cast {
      List<Phrase>()
    } else if is_indefinite {
      actor.indefinite
    } else {
      actor.definite
    }
  })
}

// What the poem has already met is "the bucket", and not "a bucket". But a drawn cast may leave
// the bucket out, so one that stands for every draw has it both ways.
fn Stock.rhymes_for(self, roles: [Role], forms: [Form], pattern: Pattern) -> List<Phrase> {
  gives_context = roles != Role.all  // A slot that takes any word only quotes it.
  fitting = @rhymers
    .filter(
      found => roles.has(found.role)
        and forms.has(found.form)
        and (gives_context or not found.needs_context)
    )
    .map(found => found.phrase)
  if not forms.any(form => form is :a | :the) { return fitting }
  if @stands_for_every_draw { return fitting + @threads_for(roles, false, pattern) }
  fitting.filter(phrase => not @cast.any(actor => actor.thread.noun?.stem == phrase.about))
    + @threads_for(roles, false, pattern)
}

fn Stock.options(self, part: Part, pattern: Pattern, dictionary: Dictionary) -> List<Phrase> {
  wordings: List<Wording> = match part {
    :thread(roles, is_indefinite) => return @threads_for(roles, is_indefinite, pattern)
    :fresh(roles, forms) => return @rhymes_for(roles, forms, pattern)
    :victim =>
      return @victims.get(pattern.needs else panic("a victim has a trouble"))?.definite else []
    :choice(choices) => choices
    :agreeing(one, _) => [Wording { text: one }]  // Both forms have the same beat.
    :hero(case) => {
      pronoun = @hero else return []
      match case {
        :subject => [Wording { text: pronoun.subject }]
        :object => [Wording { text: pronoun.object }]
        :possessive => [Wording { text: pronoun.possessive }]
      }
    }
  }

  wordings
    .filter(wording => @poem.allows_words(wording.text))
    .filter_map(wording => Phrase.as_meant(wording, dictionary))
}

// Returns the options for each part, or none if the pattern can't end on the rhyme.
pub fn Stock.options_by_part(
  self,
  pattern: Pattern,
  dictionary: Dictionary,
) -> List<List<Phrase>>? {
  last = try pattern.parts.last()
  earlier = pattern.parts[..pattern.parts.size - 1]
  ends = @options(last, pattern, dictionary).filter(phrase => phrase.rhymes.has(@rhyme))
  if ends.is_empty() { return none }
  earlier.map(part => @options(part, pattern, dictionary)) + [ends]
}
