// Words such as "read" and "bow", in poems and in lessons.
import server/scenarios
import ../main { offered, play, saved_sound, with_tool }
import ../samples { is_same_either_way, orange, rhymes_of, sounds, spellings_in, two_sounded }
import ../word { capitalized, is_small }
import ./wording {
  greeting, lesson_after_sound, no_rhyme_for_orange, orange_output, sound_question,
}

// What's printed for the orange poem, when its third line is "He went out with" a name.
fn outing(name: Str, fourth: Str, rhyme: Str, more_objects: Str = "") -> Text {
  """
    The beat:
      there WAS an old MAN with an ORange
      who LOST his new COAT and his HAT
        he WENT out with {name.upper_ascii()}
        {fourth}
    The rhymes: "orange" doesn't rhyme with "hat" in my dictionary, and "{name}"
    rhymes with "{rhyme}".
    Left hanging:
      People and creatures: the man (line 1), {name} (line 3)
      Objects: the orange (line 1), his coat (line 2), his hat (line 2){more_objects}
      Troubles: the loss ("lost", line 2)

    {no_rhyme_for_orange}

    """
}

const bryce_and_rice = "{orange}/He went out with Bryce/To look for some rice"
const rice_reading = outing("Bryce", "to LOOK for some RICE", "rice", ", the rice\n  (line 4)")

test "a word that rhymes with nice rhymes with rice" with scenarios {
  with_tool(() => {
    expect play("{orange}/He went out with Bryce/Who wasn't so nice/yes//") == """
      {greeting}
      I don't know the word "bryce".
      {sound_question("bryce")} Press Enter if it rhymes with "nice".
      {lesson_after_sound("BRYCE", :name)}

      {outing("Bryce", "who WASn't so NICE", "nice")}
      """
    expect play(bryce_and_rice) == "{greeting}\n\n{rice_reading}"
  })
}

fn refusal(spelling: Str) -> Text { "\"{spelling}\" can be said in two ways. Try another word." }

test "nice has two sounds if it has a capital" with scenarios {
  with_tool(() => {
    expect play("/!teach bryce/Nice/nice//name/{bryce_and_rice}") == """
      {greeting}
      {sound_question("bryce")}
      {refusal("nice")}
      {sound_question("bryce")}
      {lesson_after_sound("BRYCE", :other)}

      {rice_reading}
      """
  })
}

test "nice is the city if its partner rhymes with the city" with scenarios {
  with_tool(() => {
    expect play("{orange}/he went off to nice/to look for some geese") == orange_output("""
        there WAS an old MAN with an ORange
        who LOST his new COAT and his HAT
          he WENT off to NICE
          to LOOK for some GEESE
      The rhymes: "orange" doesn't rhyme with "hat" in my dictionary, and "nice"
      rhymes with "geese".
      Left hanging:
        People and creatures: the man (line 1), the geese (line 4)
        Objects: the orange (line 1), his coat (line 2), his hat (line 2)
        Troubles: the loss ("lost", line 2)
      """)
  })
}

test "read isn't offered as a word's sound, or taken for one" with scenarios {
  with_tool(() => {
    expect play("{orange}/He went out with Snead/Who wanted to read/yes/read/seed//") == """
      {greeting}
      I don't know the word "snead".
      {sound_question("snead")}
      Give me some other word that rhymes with it.
      {sound_question("snead")}
      "read" can be said in two ways. Try another word.
      {sound_question("snead")}
      {lesson_after_sound("SNEAD", :name)}

      {outing("Snead", "who WANTed to READ", "read")}
      """
  })
}

test "a word with two sounds is named alone and in small letters" with scenarios {
  with_tool(() => {
    question = sound_question("munro")
    refusals = ["bow", "wind", "tears", "read"].map(word => "{refusal(word)}\n{question}")
    expect play("/!teach munro/bow/Wind!/tears/read it/skip/!forget munro") == """
      {greeting}
      {question}
      {refusals.join("\n")}
      You never taught me "munro".

      """
  })
}

test "bass rhymes with face, and neither it nor refuse can teach a sound" with scenarios {
  with_tool(() => {
    expect play("A man who played bass/Had a look on his face/a/a")
      .contains(`"bass" rhymes with "face"`)
    spelling = each("bass", "refuse")
    expect play("/!teach zorp/{spelling}").contains(refusal(spelling))
  })
}

test "fire and poor can teach a sound" with scenarios {
  with_tool(() => {
    expect play("/!teach smire/fire///!teach bloor/poor//") == """
      {greeting}
      {sound_question("smire")}
      {lesson_after_sound("SMIRE", :other)}
      {sound_question("bloor")}
      {lesson_after_sound("BLOOR", :other)}

      """
  })
}

// Each way for a word to come up as the model in a lesson, with no rhyme to settle its sound.
table Meeting | typed: Str {
  as_answer   | "/!teach zorpalorpa/MODEL"
  line_before | "so MODEL/so zorpalorpa/so/so"
  line_after  | "so orange/so/so zorpalorpa/so MODEL"
  own_ending  | "so MODEL/so orange/so/so/and so zorpalorpa"
}

test "a word with two sounds teaches one only if it's the same word in both" with scenarios {
  set_time_limit(120s)
  meeting = each(Meeting.all)
  (pronoun, pronoun_sound) = each(("", ""), (" it", " ax t"))
  with_tool(() => {
    wrong = two_sounded().filter(spelling => {
      // A line that ends in "poor it" rhymes on "it", and as an answer that's no example.
      usual: Text? = if is_small(spelling) and pronoun != "" {
        if meeting == :as_answer { none } else { "ih t" }
      } else {
        "{rhymes_of(spelling)[0].sound}{pronoun_sound}"
      }

      saved = saved_sound(meeting.typed.replace("MODEL", "{capitalized(spelling)}{pronoun}"))
      if is_same_either_way(spelling) { saved != usual } else { saved is not none }
    })

    expect wrong == []
  })
}

test "no pronoun lets a word with two sounds teach one" with scenarios {
  with_tool(() => {
    pronoun = each("it", "him", "them", "'em", "her", "us", "me", "you")
    expect play("/!teach zorp/to Lead {pronoun}").contains(refusal("lead"))
    expect saved_sound("/!teach zorpalorpa/to feed {pronoun}") is not none
  })
}

test "nice with no capital teaches the sound of rice" with scenarios {
  with_tool(() => {
    expect saved_sound(each(Meeting.all).typed.replace("MODEL", "nice")) == "ay s"
  })
}

test "line 1's word is offered for an ending if line 2 has settled its sound" with scenarios {
  with_tool(() => {
    (couplet, sound) = each(
      ("read/seed", "iy d"),
      ("read/bed", "eh d"),
      ("read it/need it", "iy d ax t"),
      ("bow/cow", "aw"),
      ("Nice/rice", "ay s"),
      ("nice/geese", "iy s"),
    )
    expect saved_sound("{couplet}/so/so/and so zorpalorpa") == sound
  })
}

test "a line 2 that goes with both of line 1's sounds settles nothing" with scenarios {
  with_tool(() => {
    couplet = each("bow/row", "read/lead", "read/read")
    expect saved_sound("{couplet}/so/so/and so zorpalorpa") is none
  })
}

test "teaching puts right a first line that was said in the wrong way" with scenarios {
  with_tool(() => {
    output = play("A man who was learning to read/a/a/a/!teach read/seed///more")
    rhymes = offered(output, 1).map(ending => sounds(spellings_in(ending).last() else ""))
    expect rhymes == [["eh d"], ["iy d"]]
  })
}

test "a word that has been taught has one sound, and can pass it on" with scenarios {
  with_tool(() => {
    (lesson, sound) = each(("read/seed//other", "iy d"), ("nice/geese//place", "iy s"))
    expect saved_sound("/!teach {lesson}/!teach zorpalorpa/{lesson.cut('/').0}") == sound
  })
}
