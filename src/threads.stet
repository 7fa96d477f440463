// Finds a poem's unfinished business: the people, objects and troubles that it has left hanging.
import ./dictionary { Dictionary }
import ./grammar { Sentence, possessives }
import ./line { Line }
import ./place { is_only_a_place }
import ./singulars { Singulars }
import ./trouble { Trouble, trouble_shown_by }
import ./word { Role, Word }

pub type Kind = person | object | trouble

// `handles` are the words that are taken to mean the hero, in an ending. If the poem doesn't say
// which the hero is, the player may choose.
pub table Pronoun | subject: Str | object: Str | possessive: Str | handles: [Str] {
  he              | "he"         | "him"       | "his"           | ["he", "him", "his", "he'd", "he's", "he'll"]
  she             | "she"        | "her"       | "her"           | ["she", "her", "she'd", "she's", "she'll"]
  i               | "I"          | "me"        | "my"            | ["i", "me", "my", "i'd", "i'm", "i'll", "i've"]
  it              | "it"         | "it"        | "its"           | ["he", "him", "his", "she", "her"]
  unstated        | "they"       | "them"      | "their"         | ["he", "him", "his", "she", "her"]
  they            | "they"       | "them"      | "their"         | []
}

pub data Thread {
  kind: Kind,
  said: Text,   // the word of the poem that starts the thread
  line: Size,   // the first line that has it, from 0
  noun: Word?,  // what an ending may call it. A hero who is only "he" has none.
  determiner: Text = "the",
  takes_heros_pronoun: Bool = false,  // as in "a man whose nose", which is then "his nose"
  adjective: Word? = none,
  name: Word? = none,        // as in "a daughter named Nan"
  pronoun: Pronoun? = none,  // Only the hero has one.
  trouble: Trouble? = none,
  signs: List<Text> = [],  // the stems of all the words that show the trouble, as "ill" and "cough"
  settled_by: Text? = none,
  is_scenery: Bool = false,
}

pub fn Thread.is_narrator(self) -> Bool { @noun is none and @said is "i" | "me" }

pub fn Thread.label(self) -> Text {
  noun = @noun else return if @is_narrator() { "the narrator" } else { "\"{@said}\"" }
  if noun.role == :name {
    noun.shown()
  } else {
    "{if @determiner == "my" or @determiner == "our" { "your" } else { @determiner[..] }} {noun.shown()}"
  }
}

pub fn Thread.has_the_name(self, word: Word) -> Bool {
  @name?.stem == word.stem or (@noun?.role == :name and @noun?.stem == word.stem)
}

// The three ways to pick a thread up, which the claims use in place of the code below.
pub spec fn is_named_by(thread: Thread, word: Word) -> Bool {
  word.spelling == thread.said
    or thread.noun?.stem == word.stem
    or thread.name?.stem == word.stem
    or thread.signs.has(word.stem)
}

pub spec fn is_meant_by(thread: Thread, word: Word) -> Bool {
  match thread.pronoun {
    some(:he) => word.spelling is "he" | "him" | "his" | "he'd" | "he's" | "he'll"
    some(:she) => word.spelling is "she" | "her" | "she'd" | "she's" | "she'll"
    some(:i) => word.spelling is "i" | "me" | "my" | "i'd" | "i'm" | "i'll" | "i've"
    some(:it | :unstated) => word.spelling is "he" | "him" | "his" | "she" | "her"
    some(:they) | none => false
  }
}

pub spec fn is_remedied_by(thread: Thread, word: Word) -> Bool {
  thread.trouble is some(trouble)
    and (trouble.remedies.words().has(word.spelling) or trouble.remedies.words().has(word.stem))
}

// Whether an ending that has this word picks the thread up.
pub fn Thread.is_picked_up_by(self, word: Word) -> Bool {
  claim result == (is_named_by(self, word) or is_meant_by(self, word) or is_remedied_by(self, word))

  word.spelling == @said
    or (@noun is some(noun) and word.stem == noun.stem)
    or (@name is some(name) and word.stem == name.stem)
    or @signs.has(word.stem)
    or (@pronoun is some(pronoun) and pronoun.handles.has(word.spelling))
    or (@trouble is some(trouble) and trouble.is_ended_by(word))
}

fn pronoun_of(spelling: Str) -> Pronoun? {
  Pronoun.all.first_where(pronoun => pronoun.handles.has(spelling))
}

fn trouble_noun(spelling: Str, dictionary: Dictionary) -> Word? {
  dictionary.look_up(spelling).first_where(word => word.role == :trouble)
}

// The word as a noun, without any 's.
fn plain_noun(sentence: Sentence, at: Int, dictionary: Dictionary) -> Word? {
  noun = try sentence.noun(at)
  if noun.suffix != :possessive { return noun }
  owners = dictionary.look_up(noun.stem)
  owner = try owners.get(owners.find_where(word => word.role == noun.role) else 0)
  Word { ..owner, role: noun.role }
}

spec fn starts_from(thread: Thread, word: Word, line: Size) -> Bool {
  thread.said == word.spelling
    and thread.line == line
    and every sign in thread.signs { sign == word.stem }
}

fn trouble_at(sentence: Sentence, at: Int, line: Size, dictionary: Dictionary) -> Thread? {
  claim if result is some(thread) { starts_from(thread, sentence.line.words[at], line) }

  word = sentence.line.words[at]
  noun = plain_noun(sentence, at, dictionary)
  if noun is some(other) and other.role != :trouble { return none }

  trouble = trouble_shown_by(word) else if noun is none { return none } else { Trouble.bother }
  if word.stem is "fall" | "fell" and sentence.leads_into_a_state(at) { return none }
  Thread {
    kind: :trouble,
    said: word.spelling,
    line,
    noun: noun else trouble_noun(word.stem, dictionary) else trouble_noun(trouble.noun, dictionary),
    trouble,
    signs: [word.stem],
  }
}

fn noun_at(sentence: Sentence, at: Int, line: Size, dictionary: Dictionary) -> Thread? {
  claim if result is some(thread) { starts_from(thread, sentence.line.words[at], line) }

  noun = try plain_noun(sentence, at, dictionary)
  introducer = sentence.introducer(at)
  Thread {
    kind: if noun.role is :man | :woman | :person | :name | :beast { :person } else { :object },
    said: sentence.line.words[at].spelling,
    line,
    noun,
    is_scenery: sentence.is_scenery(at),
    determiner: if possessives.has(introducer) { introducer } else { "the" },
    adjective: sentence.adjective(at),
  }
}

// A poem may be about someone who is only ever "I" or "she".
fn pronoun_at(sentence: Sentence, at: Int, line: Size) -> Thread? {
  said = sentence.line.words[at].spelling
  if said is not ("i" | "me" | "he" | "she") { return none }
  Thread { kind: :person, said, line, noun: none, pronoun: pronoun_of(said) }
}

// Returns the thread's position, which is that of an earlier one if this only mentions it again.
fn add(edit threads: List<Thread>, take thread: Thread) -> Size {
  claim every lines: List<Line> {
    if are_mentioned(old threads, lines) and is_mentioned(thread, lines) {
      are_mentioned(threads, lines)
    }
  }

  claim every lines: List<Line> {
    if none_falsely_settled(old threads, lines) and thread.settled_by is none {
      none_falsely_settled(threads, lines)
    }
  }

  earlier = threads.find_where(known => {
    if known.settled_by is not none { return false }
    known.said == thread.said
      or (thread.noun is some(noun)
        and (known.noun?.stem == noun.stem or known.name?.stem == noun.stem))
      or (thread.trouble is some(trouble) and trouble != :bother and known.trouble == trouble)
  })

  if earlier is some(position) {
    threads[position].signs.extend(thread.signs)
    return position
  }

  threads.push(thread)
  threads.size - 1
}

fn Thread.lacks_a_name(self) -> Bool {
  @kind == :person and @name is none and @noun is some(noun) and noun.role != :name
}

// The hero is the first person in the poem.
fn find_hero(threads: [Thread]) -> Size? { threads.find_where(thread => thread.kind == :person) }

table pronoun_for(role: Role) -> Pronoun? {
  :man   => :he
  :woman => :she
  else   => none
}

// The first "he" or "she" that comes after nobody of that sex, or else the first.
fn pronoun_in_use(lines: [Line], dictionary: Dictionary) -> Pronoun? {
  var first: Pronoun? = none, taken = List<Pronoun>()
  for line in lines {
    sentence = Sentence(line, dictionary)
    for at, word in line.words {
      if pronoun_of(word.spelling) is some(used) and used != :i {
        if not taken.has(used) { return used }
        first = first else used
      } else if sentence.noun(at) is some(noun) and pronoun_for(noun.role) is some(theirs) {
        taken.push_unique(theirs)
      }
    }
  }

  first
}

fn hero_pronoun(hero: Word, lines: [Line], dictionary: Dictionary) -> Pronoun {
  if hero.quantity == :many { return :they }
  pronoun_for(hero.role)
    else pronoun_in_use(lines, dictionary)
    else if hero.role == :beast { :it } else { :unstated }
}

// This is done last, since any line may show which pronoun it is.
fn give_hero_a_pronoun(edit threads: List<Thread>, lines: [Line], dictionary: Dictionary) {
  proved require are_mentioned(threads, lines) and none_falsely_settled(threads, lines)
  claim are_mentioned(threads, lines)
  claim none_falsely_settled(threads, lines)

  edit hero = threads[find_hero(threads) else return]
  pronoun = hero.pronoun
    else hero_pronoun(hero.noun else panic("a person has a noun or a pronoun"), lines, dictionary)
  hero.pronoun = pronoun

  for edit thread in threads {
    if thread.takes_heros_pronoun { thread.determiner = pronoun.possessive }
  }
}

spec fn has_stem(lines: [Line], stem: Text) -> Bool {
  any line in lines {
    any word in line.words { word.stem == stem }
  }
}

pub spec fn is_mentioned(thread: Thread, lines: [Line]) -> Bool {
  thread.line < lines.size
    and any word in lines[thread.line].words { word.spelling == thread.said }
    and every sign in thread.signs { has_stem(lines, sign) }
}

spec fn are_mentioned(threads: [Thread], lines: [Line]) -> Bool {
  every thread in threads { is_mentioned(thread, lines) }
}

// Whether the next word shows that a remedy is applied to nothing, or to something else.
spec fn is_set_aside(line: Line, at: Int, trouble: Trouble) -> Bool {
  next = line.tokens.get(at + 1) else return false
  is_discovery =
    next.spelling == "that" or next.spelling.ends_with("self") or next.spelling.ends_with("selves")
  not next.follows_punctuation
    and (next.spelling is "no" | "none" | "nothing" | "nobody"
      or (next.spelling is "a" | "an" | "some" | "another"
        and trouble != :hunger
        and trouble != :thirst)
      or (line.words[at].stem is "find" | "found" and is_discovery))
}

spec fn has_remedy(lines: [Line], trouble: Trouble, remedy: Text) -> Bool {
  any line in lines {
    any at, word in line.words {
      word.spelling == remedy and trouble.is_ended_by(word) and not is_set_aside(line, at, trouble)
    }
  }
}

// A thread is settled only by a word of the poem that remedies it, and that isn't set aside.
pub spec fn is_truly_settled(thread: Thread, lines: [Line]) -> Bool {
  thread.trouble is some(trouble)
    and thread.settled_by is some(remedy)
    and has_remedy(lines, trouble, remedy)
}

spec fn none_falsely_settled(threads: [Thread], lines: [Line]) -> Bool {
  every thread in threads { thread.settled_by is none or is_truly_settled(thread, lines) }
}

// Whether a noun is somebody's, with no word such as "his" to say whose. A limb is, unless it's as
// in "the foot of the bed".
fn needs_an_owner(thread: Thread, sentence: Sentence, at: Int) -> Bool {
  introducer = sentence.introducer(at)
  is_limb = thread.noun?.role == :body and sentence.line.tokens.get(at + 1)?.spelling != "of"
  introducer == "whose" or (is_limb and not possessives.has(introducer))
}

// The threads so far. `latest` is the position of whoever or whatever was mentioned last, which is
// all that a name, a limb or a "whose" can go with.
type Notes { threads: List<Thread> = [], latest: Size? = none }

fn Notes.add_noun(
  edit self,
  take thread: Thread,
  sentence: Sentence,
  at: Int,
  dictionary: Dictionary,
) {
  if sentence.is_being_named(at) {
    if @latest is some(bearer) and @threads[bearer].lacks_a_name() {
      @threads[bearer].name = thread.noun
      return
    }

    if is_only_a_place(dictionary.look_up(thread.said)) { return }
  }

  thread.takes_heros_pronoun =
    needs_an_owner(thread, sentence, at) and @latest is not none and @latest == find_hero(@threads)
  position = add(edit @threads, thread)

  // In "a lady whose name was Bright", the name is still the lady's to take.
  if sentence.line.words[at].spelling != "name" { @latest = position }
}

// A pronoun starts a thread only if there's no hero yet.
fn Notes.add_pronoun(edit self, take thread: Thread) {
  if find_hero(@threads) is none {
    @latest = add(edit @threads, thread)
  } else if thread.pronoun == :i {
    @latest = @threads.find_where(known => known.pronoun == :i)
  }
}

fn Notes.add_word(edit self, sentence: Sentence, at: Int, line: Size, dictionary: Dictionary) {
  if sentence.is_in_a_place_name(at) { return }
  if trouble_at(sentence, at, line, dictionary) is some(thread) {
    if not sentence.is_denied(at) { _ = add(edit @threads, thread) }
  } else if noun_at(sentence, at, line, dictionary) is some(thread) {
    @add_noun(thread, sentence, at, dictionary)
  } else if pronoun_at(sentence, at, line) is some(thread) {
    @add_pronoun(thread)
  }
}

// Settles each trouble that this word puts right, even if it's a part of a place's name.
fn settle_troubles(edit threads: List<Thread>, sentence: Sentence, at: Int) {
  claim every lines: List<Line> {
    if none_falsely_settled(old threads, lines) and lines.has(sentence.line) {
      none_falsely_settled(threads, lines)
    }
  }

  if sentence.is_denied(at) or sentence.is_hedged(at) { return }

  word = sentence.line.words[at]
  for edit thread in threads {
    if thread.settled_by is none
        and thread.trouble is some(trouble)
        and trouble.is_settled_by(word, sentence.after(at)) {
      prove not is_set_aside(sentence.line, at, trouble)
      thread.settled_by = word.spelling
    }
  }
}

// A song or a plan is only worth picking up in a poem that has nothing more solid.
fn drop_needless_ideas(edit threads: List<Thread>) {
  has_something_solid = threads.any(
    thread => thread.noun is some(noun)
      and noun.is_known()
      and noun.role != :idea
      and thread.settled_by is none
  )
  if has_something_solid { threads.retain(thread => thread.noun?.role != :idea) }
}

fn recount_plurals(edit threads: List<Thread>, singulars: Singulars) {
  for edit thread in threads {
    if thread.noun is some(noun) { thread.noun = singulars.recount(noun) }
  }
}

// Returns the threads in the order that the poem mentions them.
pub fn find_threads(lines: [Line], dictionary: Dictionary) -> List<Thread> {
  claim every thread in result { is_mentioned(thread, lines) }
  claim none_falsely_settled(result, lines)

  var notes = Notes {}
  for number, line in lines {
    invariant are_mentioned(notes.threads, lines) and none_falsely_settled(notes.threads, lines)

    sentence = Sentence(line, dictionary)
    for at in 0..line.words.size {
      invariant are_mentioned(notes.threads, lines) and none_falsely_settled(notes.threads, lines)

      settle_troubles(edit notes.threads, sentence, at)
      notes.add_word(sentence, at, number, dictionary)
    }
  }

  var threads = take notes.threads
  drop_needless_ideas(edit threads)
  recount_plurals(edit threads, Singulars(lines, dictionary))
  give_hero_a_pronoun(edit threads, lines, dictionary)
  threads
}
