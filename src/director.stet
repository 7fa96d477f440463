// Takes the commands that direct an audition.
import ./direction { Directions, Topic, is_filler }
import ./poem { Poem }
import ./prose { listed, quoted }
import ./session { Session, list_commands, say, words_of }
import ./style { Style }
import ./teaching { Query, teach }

// The player has been told why, if there's anything to tell.
type Refused {}

fn choose_sort(words: [Text]) -> Style? {
  if words.is_empty() { return none }
  if Style.from_name(words.join(" ")) is some(style) { return style }

  say("The sorts are {listed(Style.all.map(style => "{style.name}"))}.")
  fail Refused {}
}

fn learn(edit session: Session, spelling: Str, edit poem: Poem) {
  if not teach(edit session, Query { spelling }) { fail Refused {} }
  poem = poem.reread(session.dictionary)
}

// A lesson can change what any of the words names, so none is judged until all are known.
fn choose_topics(edit session: Session, typed: [Text], edit poem: Poem) -> List<Topic> {
  words = Set.of(typed.filter(word => not is_filler(word)))
  for word in words {
    if Topic.named(word, poem)?.needs_a_lesson() == true { learn(edit session, word, edit poem) }
  }

  var topics = List<Topic>()
  for word in words {
    topic = Topic.named(word, poem) else {
      say("{quoted(word)} isn't left hanging.")
      fail Refused {}
    }

    if not topics.any(earlier => earlier.thread == topic.thread) { topics.push(topic) }
  }

  topics
}

fn amend(edit session: Session, command: Str, edit directions: Directions, edit poem: Poem) {
  words = words_of(command)
  match words {
    ["about", ..] => directions.topics = choose_topics(edit session, words[1..], edit poem)
    ["sort", ..] => directions.sort = choose_sort(words[1..])
    ["any"] => directions = Directions {}
    else => {
      list_commands()
      fail Refused {}
    }
  }
}

// Returns whether the command was accepted. If it takes a lesson, the poem is read again.
pub fn direct(
  edit session: Session,
  command: Str,
  edit directions: Directions,
  edit poem: Poem,
) -> Bool {
  amend(edit session, command, edit directions, edit poem) catch Refused(_) { return false }
  say("Wanted: {directions.describe(poem)}.")
  true
}
