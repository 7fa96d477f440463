// The usual way round: the player writes four lines, and the program auditions endings.
import ./audition { is_unheard, line_up, seats }
import ./command { Command, Direction, Revision }
import ./dictionary { Dictionary }
import ./direction { Directions, obeys }
import ./director { announce, direct, unknown_rhyme_excuse }
import ./draft { Draft }
import ./judge { Ending, is_decent }
import ./line { tokenize }
import ./phrase { is_ever_rhymed }
import ./poem { Poem }
import ./prose { quoted }
import ./reading
import ./review { style_of }
import ./revision { are_as_last_given, change_line, was_every_revision_made }
import ./session { Session, say, show }
import ./speech
import ./stock { has_rhymes }
import ./style { Style }
import ./taste { favorite, running_order }
import ./teaching { teach_rhyme }
import ./tryout { try_out }
import ./writer { write_drafts }

fn hear_four_lines(edit session: Session) -> List<Text> {
  var texts = List<Text>()
  while texts.size < 4 {
    typed = session.listen()
    if tokenize(typed).is_empty() {
      say("That has no words in it. What's line {texts.size + 1}?")
    } else {
      texts.push(typed)
    }
  }

  texts
}

fn read_poem(texts: [Text], session: Session) -> Poem {
  Poem.read(texts, session.dictionary) else panic("each of the four lines has a word")
}

// Each answer may settle a later line too, so the poem is read again after each.
fn ask_about_rhymes(edit session: Session, texts: [Text]) {
  var asked = List<Text>()
  for number in 0..4 {
    poem = read_poem(texts, session)
    line = poem.lines[number]
    if line.rhyme is none and not asked.has(line.rhyme_word()) {
      asked.push(line.rhyme_word())
      teach_rhyme(edit session, line, poem.partner_of(number))
    }
  }
}

fn excuse(poem: Poem, session: Session, directions: Directions, heard: [Draft]) -> Text {
  if poem.lines[0].rhyme is none { return unknown_rhyme_excuse(poem.lines[0]) }

  word = quoted(poem.lines[0].rhyme_words())
  if not has_rhymes(poem, session.dictionary) {
    return if is_ever_rhymed(poem.lines[0], session.dictionary) {
      "I can't think of a rhyme for {word} that I could use. If you know one, /teach it to me."
    } else {
      "Nothing in my dictionary rhymes with {word}. If you know a word that does, /teach it to me."
    }
  }

  if not directions.is_empty() { return "Nobody fits that. Type /any to drop the directions." }
  if not heard.is_empty() { return "Nobody else has turned up." }
  "I can't find a person, an object or a trouble here that I can fit into a line. You could /teach me one of the poem's words."
}

spec fn were_last_shown(candidates: [Draft]) -> Bool {
  last speech.present(shown, _, _) returned _ and shown == candidates
}

// Presents endings that haven't been heard yet, and returns them.
fn hold_audition(
  edit session: Session,
  poem: Poem,
  directions: Directions,
  heard: [Draft],
) -> List<Draft> {
  proved require poem.is_said_as_in(session.dictionary)

  // Nothing is presented unless it rhymes, scans and picks something up.
  claim before speech.present(candidates, read, _) {
    read == poem and every candidate in candidates {
      judge.may_be_offered(candidate.ending, poem, old session.dictionary)
    }
  }

  claim before speech.present(candidates, _, _) {
    every candidate in candidates { obeys(candidate.ending, candidate.style, directions, poem) }
  }

  claim before speech.present(candidates, _, _) {
    every candidate in candidates { is_decent(candidate.ending, candidate.style, poem) }
  }

  claim before show(block) {
    last speech.present returned speeches and block == speeches.join("\n\n")
  }

  claim if result.is_empty() { speech.present never called } else { were_last_shown(result) }

  // Unless a sort is directed, the one that has been winning is shown first, if the writer has a
  // new ending of that sort.
  claim last write_drafts returned drafts
    and if directions.sort is none
        and favorite(old session.notebook.winners) is some(best)
        and drafts.any(draft => draft.style == best and is_unheard(draft, heard)) {
          result.first()?.style == best
        }

  drafts = write_drafts(poem, session.dictionary, edit session.rng, directions, heard)
  order = if directions.sort is some(sort) {
    List.filled(seats, sort)
  } else {
    running_order(session.notebook.winners, edit session.rng)
  }

  candidates = line_up(drafts, order, heard)
  if candidates.is_empty() {
    say(excuse(poem, session, directions, heard))
  } else {
    show(speech.present(candidates, poem, edit session.rng).join("\n\n"))
  }

  candidates
}

// The search for one poem's ending, which may take several rounds.
type Audition {
  poem: Poem,
  directions: Directions = Directions {},
  heard: List<Draft> = [],       // every ending that has been shown
  candidates: List<Draft> = [],  // those last shown, which a number chooses from
  shown_for: Poem,               // the poem as it was then
}

fn Audition.new(poem: Poem) -> Audition { Audition { poem, shown_for: poem } }

// If nobody turns up, the last candidates keep their numbers.
fn Audition.hold_round(edit self, edit session: Session) {
  proved require @poem.is_said_as_in(session.dictionary)

  newcomers = hold_audition(edit session, @poem, @directions, @heard)
  if newcomers.is_empty() { return }

  @heard.extend(newcomers)
  @candidates = newcomers
  @shown_for = @poem
}

fn Audition.question(self) -> Text {
  if @candidates.is_empty() {
    return `Type "more" to try again, "none", or an ending of your own.`
  }

  `Who gets the part? Type a number, "more", "none", or an ending of your own.`
}

// The candidate's ending as it's now said, unless a lesson or a changed line has spoiled it.
fn Audition.judge_again(self, candidate: Draft, dictionary: Dictionary) -> Ending? {
  ending = try candidate.ending.if_still_worthy(@poem, dictionary)
  if ending.suits(candidate.style, @poem) { ending } else { none }
}

// A changed line is blamed only if the ending would still fit the lines that it was shown for.
fn Audition.what_spoiled(self, candidate: Draft, dictionary: Dictionary) -> Text {
  if candidate.ending.if_still_worthy(@shown_for.reread(dictionary), dictionary) is none {
    "a word has been taught or forgotten"
  } else {
    "a line has been changed"
  }
}

type Answer =
  | choice(number: Int)
  | own_ending
  | nobody
  | more
  | direct(Direction?)
  | revise(Revision?)
  | unclear

// Anything shorter is likelier to be a mistyped answer, such as "No. 2" or "More!", than an ending
// that should get a review and perhaps a lesson.
const fewest_words_in_an_ending = 3

fn Answer.read(typed: Str, candidate_count: Size) -> Answer {
  command = Command.read(typed)
  if command is some(:direct(direction)) { return :direct(direction) }
  if command is some(:revise(revision)) { return :revise(revision) }
  if typed.to_int() is some(number) and 1 <= number <= candidate_count { return :choice(number) }

  match typed.lower_ascii() {
    "none" => :nobody
    "more" => :more
    else => if tokenize(typed).size >= fewest_words_in_an_ending { :own_ending } else { :unclear }
  }
}

// Whether the player's last answer was the number that this ending was last shown with.
spec fn was_chosen(ending: Ending, style: Style) -> Bool {
  last Session.listen returned answer
    and answer.to_int() is some(number)
    and last speech.present(shown, _, _) returned _
    and 1 <= number <= shown.size
    and shown[number - 1].ending.text == ending.text
    and shown[number - 1].style == style
}

// Whether these are the directions that were last announced for this poem. It starts with none.
spec fn are_in_force(directions: Directions) -> Bool {
  (announce never called
      and directions is Directions { sort: none, topics: [], last_word: none, .. })
    or (last announce(wanted, _) returned _
      and wanted.sort == directions.sort
      and wanted.topics == directions.topics
      and wanted.last_word == directions.last_word)
}

pub fn finish_poem(edit session: Session) {
  // What's crowned finishes the lines as last given, and is what the player chose or tried out.
  // What's chosen by its number is decent for those lines, whichever it was shown for.
  claim before Session.crown(_, poem, ending, style) {
    last hear_four_lines returned texts
      and are_as_last_given(poem.texts, texts)
      and ((was_chosen(ending, style) and is_decent(ending, style, poem))
        or (last try_out returned some(own) and own == ending))
  }

  // A line changes only as the player's last command said.
  claim before change_line(_, number, text, _) {
    last Session.listen returned typed
      and Revision.read(typed) is some(asked)
      and asked.number == number
      and asked.text == text
  }

  // And no such command is passed over.
  claim before Session.crown(_, _, _, _) { was_every_revision_made() }

  claim before hold_audition(_, _, given, _) { are_in_force(given) }

  say("Type the first four lines of a limerick.")
  texts = hear_four_lines(edit session)
  ask_about_rhymes(edit session, texts)
  var audition = Audition(read_poem(texts, session))
  show("\n{reading.report(audition.poem)}")
  audition.hold_round(edit session)

  loop {
    invariant are_as_last_given(audition.poem.texts, texts)
    invariant audition.candidates.is_empty() or were_last_shown(audition.candidates)
    invariant was_every_revision_made()
    invariant are_in_force(audition.directions)

    say(audition.question())
    typed = session.listen(:audition)

    // A word may have been taught meanwhile.
    audition.poem = audition.poem.reread(session.dictionary)

    match Answer.read(typed, audition.candidates.size) {
      :choice(number) => {
        chosen = audition.candidates[number - 1]
        if audition.judge_again(chosen, session.dictionary) is some(winner) {
          return session.crown(audition.poem, winner, chosen.style)
        }

        cause = audition.what_spoiled(chosen, session.dictionary)
        say("No. {number} no longer fits the poem, since {cause}.")
      }
      :own_ending => if try_out(edit session, typed, edit audition.poem) is some(own) {
        return session.crown(audition.poem, own, style_of(own, audition.poem))
      }
      :nobody => return say("They file out, muttering.")
      :more => audition.hold_round(edit session)
      :direct(direction) => if direct(
        edit session,
        direction,
        edit audition.directions,
        edit audition.poem,
      ) {
        audition.hold_round(edit session)
      }
      :revise(some(asked)) => {
        change_line(edit session, asked.number, asked.text, edit audition.poem)
        audition.directions.topics_follow_nouns = true
      }
      :revise(none) => say("Type /line, a number from 1 to 4, and the new line.")
      :unclear => {}
    }
  }
}
