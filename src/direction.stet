// What the player wants of an ending: its sort, what it ties up, and the word that it ends on.
import ./dictionary { Dictionary }
import ./grammar { possessives }
import ./judge { Ending, picks_up }
import ./line { Line, leaning_pronouns, likeliest, readings }
import ./poem { Poem }
import ./prose { listed, quoted }
import ./style { Style }
import ./threads { Thread }

// Something to tie up: the player's word for it, and the thread that this named at the time.
pub data Topic { word: Text, thread: Thread }

pub fn is_filler(word: Str) -> Bool { word is "the" | "and" or possessives.has(word) }

// Whether "Left hanging" shows the thread by this word.
fn is_shown_as(thread: Thread, word: Str) -> Bool {
  noun = thread.noun
    else return word == if thread.is_narrator() { "narrator" } else { thread.said[..] }
  word == noun.spelling
    or thread.name?.spelling == word
    or (thread.kind == :trouble and word == thread.said)
}

// If several threads match, this takes the first listed. They're listed by kind.
pub fn Topic.named(word: Str, poem: Poem) -> Topic? {
  matches = poem.hanging.filter(thread => is_shown_as(thread, word))
  Topic { word, thread: try matches.min_by(thread => Int(thread.kind)) }
}

// Whether the word is an unknown one of the poem's. "Narrator" is only what a thread is called.
pub fn Topic.needs_a_lesson(self) -> Bool {
  [@thread.noun, @thread.name].any(
    own => own is some(word) and word.spelling == @word and not word.is_known()
  )
}

// A word to end on. If `pronoun` is none, any pronoun may lean on it.
pub data LastWord { spelling: Text, pronoun: Text?, shown: Text }

// Returns none unless the text is one word, perhaps with a pronoun leaning on it.
pub fn LastWord.read(text: Str, dictionary: Dictionary) -> LastWord? {
  line = try likeliest(readings(text, dictionary).filter(line => line.rhyme_at == 0), dictionary)
  word = line.words[0]
  pronoun = line.leaning_pronoun()
  LastWord { spelling: word.spelling, pronoun, shown: "{word.shown()} {pronoun else ""}".trim() }
}

// Whether there's any way to say it that rhymes with the line.
pub fn LastWord.may_rhyme_with(self, line: Line, dictionary: Dictionary) -> Bool {
  pronouns: List<Text> = if @pronoun is some(given) { [given] } else { leaning_pronouns + [""] }
  pronouns.any(
    pronoun => readings("{@spelling} {pronoun}", dictionary)
      .any(reading => reading.rhyme_at == 0 and reading.rhymes_with(line))
  )
}

pub fn LastWord.ends(self, line: Line) -> Bool {
  line.rhyme_word() == @spelling and (@pronoun is none or @pronoun == line.leaning_pronoun())
}

pub data Directions {
  sort: Style? = none,
  topics: List<Topic> = [],
  last_word: LastWord? = none,

  // This is set for the rest of the poem once a line is changed, as a new line can bring the same
  // noun in by another word, such as "losing" for "lost".
  topics_follow_nouns: Bool = false,
}

pub fn Directions.is_empty(self) -> Bool {
  @sort is none and @topics.is_empty() and @last_word is none
}

pub fn Directions.drop_all(edit self) {
  @sort = none
  @topics = []
  @last_word = none
}

// What a topic now means. A lesson or a new line may have changed its thread or what that's called,
// or left it hanging no longer.
pub fn Directions.thread_for(self, topic: Topic, poem: Poem) -> Thread? {
  claim if result is some(thread) { poem.hanging.has(thread) }

  Topic.named(topic.word, poem)?.thread
    else poem.hanging.first_where(thread => thread.said == topic.thread.said)
    else if @topics_follow_nouns {
      Topic.named(try topic.thread.noun?.spelling, poem)?.thread
    } else {
      none
    }
}

spec fn ends_on(line: Line, wanted: LastWord) -> Bool {
  line.words[line.rhyme_at].spelling == wanted.spelling
    and if wanted.pronoun is some(pronoun) {
      line.tokens.get(line.rhyme_at + 1)?.spelling == pronoun
    }
}

// Rule 11.
pub spec fn obeys(ending: Ending, style: Style, directions: Directions, poem: Poem) -> Bool {
  (directions.sort is none or directions.sort == style)
    and (if directions.last_word is some(wanted) { ends_on(ending.line, wanted) })
    and every topic in directions.topics {
      directions.thread_for(topic, poem) is some(thread) and picks_up(ending, thread)
    }
}

pub fn Directions.allow(self, ending: Ending, style: Style, poem: Poem) -> Bool {
  claim result == obeys(ending, style, self, poem)

  if @sort is some(sort) and sort != style { return false }
  if @last_word is some(wanted) and not wanted.ends(ending.line) { return false }
  @topics.all(topic => @thread_for(topic, poem) is some(thread) and ending.ties_up(thread))
}

// As in `grim, about her hat and the goat, ending on "drain"`.
pub fn Directions.describe(self, poem: Poem) -> Text {
  var threads = List<Thread>(), parts = List<Text>()
  for topic in @topics {
    threads.push_unique(@thread_for(topic, poem) else topic.thread)
  }

  if @sort is some(sort) { parts.push(sort.name) }
  if not threads.is_empty() {
    parts.push("about {listed(threads.map(thread => thread.label()))}")
  }

  if @last_word is some(wanted) { parts.push("ending on {quoted(wanted.shown)}") }
  if parts.is_empty() { "any ending" } else { parts.join(", ") }
}
