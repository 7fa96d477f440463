// Finds a poem's unfinished business: the people, objects and troubles that it has left hanging.
import ./dictionary { Dictionary }
import ./grammar { Sentence, possessives }
import ./line { Line }
import ./trouble { Trouble, trouble_shown_by }
import ./word { Word }

pub type Kind = person | object | trouble

// `handles` are the words that are taken to mean the hero, in an ending. If the poem doesn't say
// which the hero is, the player may choose.
pub table Pronoun | subject: Str | object: Str | possessive: Str | handles: [Str] {
  he              | "he"         | "him"       | "his"           | ["he", "him", "his", "he'd", "he's", "he'll"]
  she             | "she"        | "her"       | "her"           | ["she", "her", "she'd", "she's", "she'll"]
  i               | "I"          | "me"        | "my"            | ["i", "me", "my", "i'd", "i'm", "i'll", "i've"]
  it              | "it"         | "it"        | "its"           | ["he", "him", "his", "she", "her"]
  unstated        | "they"       | "them"      | "their"         | ["he", "him", "his", "she", "her"]
  they            | "they"       | "them"      | "their"         | []
}

pub data Thread {
  kind: Kind,
  said: Text,   // the word of the poem that starts the thread
  line: Size,   // the first line that has it, from 0
  noun: Word?,  // what an ending may call it. A hero who is only "he" has none.
  determiner: Text = "the",
  adjective: Word? = none,
  name: Word? = none,        // as in "a daughter named Nan"
  pronoun: Pronoun? = none,  // Only the hero has one.
  trouble: Trouble? = none,
  settled_by: Text? = none,
  is_scenery: Bool = false,
}

pub fn Thread.label(self) -> Text {
  noun = @noun else return if @said is "i" | "me" { "the narrator" } else { "\"{@said}\"" }
  if noun.role == :name {
    noun.shown()
  } else {
    "{if @determiner == "my" or @determiner == "our" { "your" } else { @determiner[..] }} {noun.shown()}"
  }
}

// The three ways to pick a thread up, which the claims use in place of the code below.
pub spec fn is_named_by(thread: Thread, word: Word) -> Bool {
  word.spelling == thread.said or thread.noun?.stem == word.stem or thread.name?.stem == word.stem
}

pub spec fn is_meant_by(thread: Thread, word: Word) -> Bool {
  match thread.pronoun {
    some(:he) => word.spelling is "he" | "him" | "his" | "he'd" | "he's" | "he'll"
    some(:she) => word.spelling is "she" | "her" | "she'd" | "she's" | "she'll"
    some(:i) => word.spelling is "i" | "me" | "my" | "i'd" | "i'm" | "i'll" | "i've"
    some(:it | :unstated) => word.spelling is "he" | "him" | "his" | "she" | "her"
    some(:they) | none => false
  }
}

pub spec fn is_remedied_by(thread: Thread, word: Word) -> Bool {
  thread.trouble is some(trouble)
    and (trouble.remedies.words().has(word.spelling) or trouble.remedies.words().has(word.stem))
}

// Whether an ending that has this word picks the thread up.
pub fn Thread.is_picked_up_by(self, word: Word) -> Bool {
  claim result == (is_named_by(self, word) or is_meant_by(self, word) or is_remedied_by(self, word))

  word.spelling == @said
    or (@noun is some(noun) and word.stem == noun.stem)
    or (@name is some(name) and word.stem == name.stem)
    or (@pronoun is some(pronoun) and pronoun.handles.has(word.spelling))
    or (@trouble is some(trouble) and trouble.is_ended_by(word))
}

fn pronoun_of(spelling: Str) -> Pronoun? {
  Pronoun.all.first_where(pronoun => pronoun.handles.has(spelling))
}

fn trouble_noun(spelling: Str, dictionary: Dictionary) -> Word? {
  dictionary.look_up(spelling).first_where(word => word.role == :trouble)
}

fn trouble_at(sentence: Sentence, at: Int, line: Size, dictionary: Dictionary) -> Thread? {
  word = sentence.line.words[at]
  noun = sentence.noun(at)
  if noun is some(other) and other.role != :trouble { return none }

  trouble = trouble_shown_by(word) else if noun is none { return none } else { Trouble.bother }
  Thread {
    kind: :trouble,
    said: word.spelling,
    line,
    noun: noun else trouble_noun(word.stem, dictionary) else trouble_noun(trouble.noun, dictionary),
    trouble,
  }
}

fn noun_at(sentence: Sentence, at: Int, line: Size, dictionary: Dictionary) -> Thread? {
  var noun = try sentence.noun(at)
  if noun.suffix == :possessive {
    owners = dictionary.look_up(noun.stem)
    owner = try owners.get(owners.find_where(word => word.role == noun.role) else 0)
    noun = Word { ..owner, role: noun.role }
  }

  introducer = sentence.introducer(at)
  Thread {
    kind: if noun.role is :man | :woman | :person | :name | :beast { :person } else { :object },
    said: sentence.line.words[at].spelling,
    line,
    noun,
    is_scenery: sentence.is_scenery(at),
    determiner: if possessives.has(introducer) {
      introducer
    } else if introducer == "whose" {
      "whose"
    } else {
      "the"
    },
    adjective: sentence.adjective(at),
  }
}

// A poem may be about someone who is only ever "I" or "she".
fn pronoun_at(sentence: Sentence, at: Int, line: Size) -> Thread? {
  said = sentence.line.words[at].spelling
  if said is not ("i" | "me" | "he" | "she") { return none }
  Thread { kind: :person, said, line, noun: none, pronoun: pronoun_of(said) }
}

fn add(edit threads: List<Thread>, take thread: Thread, is_being_named: Bool) {
  if is_being_named
      and threads.find_last_where(known => known.kind == :person and known.noun is not none)
        is some(owner) {
    threads[owner].name = thread.noun
    return
  }

  is_repeat = threads.any(known => {
    if known.settled_by is not none { return false }
    known.said == thread.said
      or (thread.noun is some(noun)
        and (known.noun?.stem == noun.stem or known.name?.stem == noun.stem))
      or (thread.trouble is some(trouble) and trouble != :bother and known.trouble == trouble)
  })

  if not is_repeat { threads.push(thread) }
}

fn hero_pronoun(hero: Word, lines: [Line]) -> Pronoun {
  if hero.quantity == :many { return :they }
  if hero.role == :man { return :he }
  if hero.role == :woman { return :she }
  used = lines.flat_map(line => line.words.filter_map(word => pronoun_of(word.spelling)))
  used.first_where(pronoun => pronoun != :i) else if hero.role == :beast { :it } else { :unstated }
}

// The hero is the first person in the poem, and owns what comes after "whose", and any limbs.
fn crown_hero(edit threads: List<Thread>, lines: [Line]) {
  var owner = "the"
  if edit threads.first_where(thread => thread.kind == :person) is some(hero) {
    pronoun = hero.pronoun
      else hero_pronoun(hero.noun else panic("a person has a noun or a pronoun"), lines)
    hero.pronoun = pronoun
    if hero.determiner == "whose" { hero.determiner = "the" }
    owner = "{pronoun.possessive}"
  }

  for edit thread in threads {
    is_limb = thread.noun?.role == :body and thread.determiner == "the"
    if thread.determiner == "whose" or is_limb { thread.determiner = owner }
  }
}

pub spec fn is_mentioned(thread: Thread, lines: [Line]) -> Bool {
  thread.line < lines.size and any word in lines[thread.line].words { word.spelling == thread.said }
}

// Returns the threads in the order that the poem mentions them.
pub fn find_threads(lines: [Line], dictionary: Dictionary) -> List<Thread> {
  claim every thread in result { is_mentioned(thread, lines) }

  var threads = List<Thread>()
  for number, line in lines {
    sentence = Sentence(line, dictionary)
    for at, word in line.words {
      is_denied = sentence.is_denied(at)
      for edit thread in threads {
        if not is_denied
            and thread.settled_by is none
            and thread.trouble is some(trouble)
            and trouble.is_ended_by(word) {
          thread.settled_by = word.spelling
        }
      }

      if trouble_at(sentence, at, number, dictionary) is some(thread) {
        if not is_denied { add(edit threads, thread, false) }
      } else if noun_at(sentence, at, number, dictionary) is some(thread) {
        add(edit threads, thread, sentence.is_being_named(at))
      } else if pronoun_at(sentence, at, number) is some(thread) {
        if not threads.any(known => known.kind == :person) { threads.push(thread) }
      }
    }
  }

  // A song or a plan is only worth picking up in a poem that has nothing more solid.
  if threads.any(
    thread => thread.noun is some(noun)
      and noun.is_known()
      and noun.role != :idea
      and thread.settled_by is none
  ) {
    threads.retain(thread => thread.noun?.role != :idea)
  }

  crown_hero(edit threads, lines)
  threads
}
