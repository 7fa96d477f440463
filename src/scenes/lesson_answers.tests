// What each answer means at a lesson's three questions.
import json
import server/scenarios { read_file, write_file }
import ../lesson { Lesson, marked }
import ../main { play, saved_sound, with_tool }
import ../notebook { Notebook }
import ../samples { orange, zambrar }
import ../word { Role, capitalized, parse_syllables }
import ./wording {
  greeting, no_rhyme_for_orange, role_question, sound_question, syllables_question,
}

const tyrone = "{orange}/He went with Tyrone/To look for a phone"

fn tyrone_reading(rhyme: Str) -> Text {
  """
    The beat:
      there WAS an old MAN with an ORange
      who LOST his new COAT and his HAT
        he WENT with tyRONE
        to LOOK for a PHONE
    The rhymes: "orange" doesn't rhyme with "hat" in my dictionary, and {rhyme} with "phone".
    Left hanging:
      People and creatures: the man (line 1), Tyrone (line 3)
      Objects: the orange (line 1), his coat (line 2), his hat (line 2), the phone
      (line 4)
      Troubles: the loss ("lost", line 2)
    """
}

test "yes takes what each question offers" with scenarios {
  with_tool(() => {
    reading = "{tyrone_reading("\"Tyrone\"\nrhymes")}\n\n{no_rhyme_for_orange}"
    expect play("{tyrone}/yes/Y/Yes.") == """
      {greeting}
      I don't know the word "tyrone".
      {sound_question("tyrone")} Press Enter if it rhymes with "phone".
      {syllables_question("ty-RONE")}
      {role_question(:name)}
      Noted: ty-RONE.

      {reading}

      """
    expect play(tyrone) == "{greeting}\n\n{reading}\n"
  })
}

test "no brings the same question again, and skip drops the lesson" with scenarios {
  with_tool(() => {
    expect play("{tyrone}/no/stone/No/skip/!forget tyrone") == """
      {greeting}
      I don't know the word "tyrone".
      {sound_question("tyrone")} Press Enter if it rhymes with "phone".
      Give me some other word that rhymes with it.
      {sound_question("tyrone")} Press Enter if it rhymes with "phone".
      {syllables_question("ty-RONE")}
      {syllables_question("ty-RONE")}

      {tyrone_reading("I can't\ntell whether \"Tyrone\" rhymes")}
      I guessed the beat of "tyrone", and I won't use a word that I don't know.

      {no_rhyme_for_orange}
      You never taught me "tyrone".

      """
  })
}

test "yes is no answer where nothing is offered, and the last question can be skipped"
    with scenarios {
  with_tool(() => {
    expect play("/!teach tyrone/yes/bone//SKIP/!forget tyrone") == """
      {greeting}
      {sound_question("tyrone")}
      Give me some other word that rhymes with it.
      {sound_question("tyrone")}
      {syllables_question("ty-RONE")}
      {role_question(:other)}
      You never taught me "tyrone".

      """
  })
}

test "nothing isn't taken for the rhyming word, however it's punctuated" with scenarios {
  with_tool(() => {
    output = play("/!teach tyrone/{each("Nothing.", `"nothing"`)}///A man named Tyrone/a/a/a")
    expect output.contains(`Nothing in my dictionary rhymes with "Tyrone".`)
  })
}

test "a remark isn't taken for the rhyming word, and punctuation isn't taken for a yes"
    with scenarios {
  with_tool(() => {
    (answer, nudge) = each(
      ("yes please", true),
      ("Oh, yes!", true),
      ("no-no", true),
      ("skip it", true),
      ("nothing does", true),
      ("I don’t know", true),
      ("not bone", true),
      ("???", false),
      ("'", false),
    )
    question = `Press Enter if it rhymes with "phone".`
    between = if nudge { "Please answer with one word.\n" } else { "" }
    output = play("{tyrone}/{answer}/skip/!forget tyrone")
    expect output.contains(
      "{question}\n{between}{sound_question("tyrone")} {question}\n\nThe beat:"
    )
    expect output.contains(`You never taught me "tyrone".`)
  })
}

test "none, okay and a sentence aren't taken for the rhyming word" with scenarios {
  with_tool(() => {
    answer = each("none", "Okay!", "sure", "nope", "that's right", "I can't think of one", "do it")
    expect saved_sound("/!teach zorpalorpa/{answer}") is none
  })
}

test "an example may be introduced, and may have a pronoun after it" with scenarios {
  with_tool(() => {
    (answer, sound) = each(
      ("like bone", "ow n"),
      ("Rhymes with bone.", "ow n"),
      ("sounds like duck it", "ah k ax t"),
      ("not", "aa t"),
      ("duck it", "ah k ax t"),
    )
    expect saved_sound("/!teach zorpalorpa/{answer}") == sound
  })
}

test "both words of an answer such as show me give its sound" with scenarios {
  with_tool(() => {
    expect saved_sound("/!teach zorpalorpa/show me") == "ow m iy"
  })
}

test "a word can be spelled by its sound, even if that begins like a plain answer" with scenarios {
  with_tool(() => {
    (rhyme, syllables) = each(("jester", "LES-ter"), ("skipper", "SKIP-per"), ("zero", "NO-ro"))
    expect play("/!teach zorp/{rhyme}/{syllables}/").contains("Noted: {syllables}.")
  })
}

test "a stress that can't rhyme as taught is asked for again" with scenarios {
  with_tool(() => {
    output = play("{zambrar}/car/ZAM-brar/zam-BRAR/pudding/place")
    expect output.contains("it needs 0 syllables after the stress")
      and output.contains("Noted: zam-BRAR.")
  })
}

test "a remark isn't taken for the syllables" with scenarios {
  with_tool(() => {
    answer = each("yes please", "no THANKS", "skip it", "I don't know", "???")
    output = play("{tyrone}/yes/{answer}//")
    expect output.count("into syllables?") == 2 and output.contains("Noted: ty-RONE.")
  })
}

test "ok, a count and a word that isn't divided aren't taken for the syllables" with scenarios {
  with_tool(() => {
    answer = each("ok", "OK", "Yeah", "2", "looks good", "tyRONE")
    output = play("{tyrone}/yes/{answer}//")
    expect output.count("into syllables?") == 2 and output.contains("Noted: ty-RONE.")
  })
}

// How a lesson can begin, and what each of its three questions then offers for Enter.
table Occasion | typed: Str           | spelling: Str | sound: Str? | syllables: Str? | role: Role {
  in_poem      | "Of Zambrar/jar/a/a" | "zambrar"     | "aa r"      | "zamb-RAR"      | :place
  by_command   | "/!teach zambrar"    | "zambrar"     | none        | "zamb-RAR"      | :other
  unsayable    | "/!teach b52"        | "b52"         | none        | none            | :other
}

// A full answer is one of the sort that the question asks for.
type Reply = yes | y | no | n | skip | enter | full | puzzled

type Dress = plain | shouted | sentence | in_quotes | dotted | polite | sighed
type Replies = List<(Reply, Dress)> where it.size <= 8

fn dressed(answer: Str, dress: Dress) -> Text {
  match dress {
    :plain => "{answer}"
    :shouted => "{answer.upper_ascii()}!"
    :sentence => "{capitalized(answer)}."
    :in_quotes => " '{answer}' "
    :dotted => answer.char_list().map(letter => "{letter}.").join("")
    :polite => "{answer} please"
    :sighed => "oh, {answer}"
  }
}

fn summary(lesson: Lesson) -> Text {
  "{lesson.spelling}: {lesson.sound}, {marked(lesson.syllables)}, {lesson.role}"
}

test "a lesson holds only what the player typed in full or agreed to" (
  occasion: Occasion,
  replies: Replies,
) with scenarios {
  questions = ["sound like?", "into syllables?", "And what is it"]
  offers = [occasion.sound, occasion.syllables, occasion.role.name]
  full_answers = [("blue", "uw"), ("pe-RU", "pe-RU"), ("creature", "beast")]

  // Full answers follow the drawn ones, so that every lesson comes to an end.
  var typed = "{occasion.typed}", asked = List<Text>(), agreed = List<Text>(), nudges = 0
  for (reply, dress) in replies + List.filled(3, (Reply.full, Dress.plain)) {
    at = agreed.size
    if at == 3 { break }
    asked.push(questions[at])
    typed += match reply {
      :enter => "/"
      :full => "/{full_answers[at].0}"
      :puzzled => "/???"
      else => "/{dressed(reply.name, dress)}"
    }

    is_remark = dress is :polite | :sighed and reply is not (:enter | :full)
    if is_remark or reply == :puzzled { continue }
    if reply == :skip { break }
    if reply == :full {
      agreed.push(full_answers[at].1)
    } else if reply is :yes | :y | :enter and offers[at] is some(offer) {
      agreed.push(offer)
    } else if at == 0 and reply != :enter {
      nudges += 1
    }
  }

  // A poem doesn't ask about a word that has been taught, so there the old lesson is on another.
  earlier = Lesson {
    spelling: if occasion == :in_poem { "zorp" } else { occasion.spelling },
    syllables: parse_syllables("zorp"),
    sound: "ao r p",
    role: :thing,
  }

  var expected: List<Text> = [summary(earlier)]
  if agreed.size == 3 {
    if earlier.spelling == occasion.spelling { expected.clear() }
    expected.push("{occasion.spelling}: {agreed.join(", ")}")
  }

  with_tool(() => {
    write_file("book", json.encode(Notebook { winners: [:grim], lessons: [earlier] }))
    output = play(typed, "--notebook book --seed 1")
    saved = json.decode<Notebook>(read_file("book") else panic("the notebook is still there"))
    expect saved.lessons.map(summary) == expected and saved.winners == [:grim]
    expect output.lines()
        .filter_map(row => "{try questions.first_where(words => row.contains(words))}")
      == asked
    expect output.count("Give me some other word that rhymes with it.\nWhat does") == nudges
  })
}

table Chat | text: Str {
  fine     | "fine"
  thats    | "that's"
  good     | "good"
  two      | "two"
  digit    | "3"
  think    | "I think"
  the_word | "tyrone"
  as_beat  | "tyRONE"
}

test "talk at the question about syllables never changes how many a word has" (
  first: Chat,
  rest: List<Chat>,
  is_sentence: Bool,
) with scenarios {
  talk = (List.filled(1, first) + rest.first_items(3)).map(chat => "{chat.text}").join(" ")
  if talk == "tyrone" { return }  // That's an answer, which says that it has one syllable.
  with_tool(() => {
    answer = if is_sentence { dressed(talk, :sentence) } else { talk }
    expect play("/!teach tyrone/bone/{answer}//").contains("Noted: ty-RONE.")
  })
}
