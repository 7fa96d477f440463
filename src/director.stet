// Takes the commands that direct an audition.
import ./command { Direction }
import ./direction { Directions, LastWord, Topic, is_filler }
import ./line { Line, Token }
import ./poem { Poem }
import ./prose { listed, quoted }
import ./session { Session, list_commands, say }
import ./style { Style }
import ./teaching { Query, teach }

// The player has been told why, if there's anything to tell.
type Refused {}

fn choose_sort(words: [Text], poem: Poem) -> Style? {
  if words.is_empty() { return none }

  wanted = Style.from_name(words.join(" ")) else {
    say("The sorts are {listed(Style.all.map(style => "{style.name}"))}.")
    fail Refused {}
  }

  if poem.allows_sort(wanted) { return wanted }

  say("A poem with a child in it gets no romantic endings.")
  fail Refused {}
}

fn learn(edit session: Session, spelling: Str, edit poem: Poem) {
  if not teach(edit session, Query { spelling }) { fail Refused {} }
  poem = poem.reread(session.dictionary)
}

// A lesson can change what any of the words names, so none is judged until all are known.
fn choose_topics(edit session: Session, typed: [Text], edit poem: Poem) -> List<Topic> {
  words = Set.of(typed.filter(word => not is_filler(word)))
  for word in words {
    if Topic.named(word, poem)?.needs_a_lesson() == true { learn(edit session, word, edit poem) }
  }

  var topics = List<Topic>()
  for word in words {
    topic = Topic.named(word, poem) else {
      say("{quoted(word)} isn't left hanging.")
      fail Refused {}
    }

    if not topics.any(earlier => earlier.thread == topic.thread) { topics.push(topic) }
  }

  topics
}

pub fn unknown_rhyme_excuse(first: Line) -> Text {
  "I can't offer an ending until I know what {quoted(first.rhyme_words())} sounds like. Try /teach {first.rhyme_word()}."
}

fn read_last_word(text: Str, session: Session) -> LastWord {
  LastWord.read(text, session.dictionary) else {
    list_commands()
    fail Refused {}
  }
}

fn choose_last_word(edit session: Session, tokens: [Token], edit poem: Poem) -> LastWord? {
  if tokens.is_empty() { return none }

  text = tokens.map(token => token.as_typed()).join(" ")
  spelling = read_last_word(text, session).spelling
  if session.dictionary.look_up(spelling).is_empty() { learn(edit session, spelling, edit poem) }

  wanted = read_last_word(text, session)
  first = poem.lines[0]
  if wanted.may_rhyme_with(first, session.dictionary) { return wanted }

  if first.rhyme is none {
    say(unknown_rhyme_excuse(first))
  } else {
    say("{quoted(wanted.shown)} doesn't rhyme with {quoted(first.rhyme_words())}.")
  }

  fail Refused {}
}

fn amend(
  edit session: Session,
  direction: Direction?,
  edit directions: Directions,
  edit poem: Poem,
) {
  proved require poem.is_said_as_in(session.dictionary)
  claim poem.texts == (old poem).texts
  claim if succeeds { poem.is_said_as_in(session.dictionary) } else { directions == old directions }

  match direction {
    some(:about(words)) => directions.topics = choose_topics(edit session, words, edit poem)
    some(:sort(words)) => directions.sort = choose_sort(words, poem)
    some(:end(tokens)) => directions.last_word = choose_last_word(edit session, tokens, edit poem)
    some(:drop_all) => directions.drop_all()
    none => {
      list_commands()
      fail Refused {}
    }
  }
}

pub fn announce(directions: Directions, poem: Poem) { say("Wanted: {directions.describe(poem)}.") }

// Returns whether the command was accepted. If it takes a lesson, the poem is read again.
pub fn direct(
  edit session: Session,
  direction: Direction?,
  edit directions: Directions,
  edit poem: Poem,
) -> Bool {
  proved require poem.is_said_as_in(session.dictionary)
  claim poem.texts == (old poem).texts
  claim if succeeds and result { poem.is_said_as_in(session.dictionary) }

  // The directions are the ones that it has just announced, or else they haven't changed.
  claim if succeeds {
    if result {
      last announce(wanted, _) returned _ and wanted == directions
    } else {
      announce never called and directions == old directions
    }
  }

  amend(edit session, direction, edit directions, edit poem) catch Refused(_) { return false }
  announce(directions, poem)
  true
}
