// Changing one of the four lines with /line.
import server/scenarios
import ../main { all_offered, offered, play, reply, with_tool }
import ../samples { peeling, train }
import ./wording {
  lesson_after_sound, no_line, nobody_fits, sound_question, try_again, wanted_for_orange,
  who_gets_it,
}

test "a changed line brings the whole reading, and no audition" with scenarios {
  stumbling = peeling.replace("rowing a boat", "slowly rowing a very small boat")
  with_tool(() => {
    expect reply(stumbling, "!help").contains("/line N TEXT")
    expect reply(stumbling, "!line 4 Who was wearing a coat") == """

      The beat:
        a LAdy was PEELing an ORange
        lost her HAT in the WIND and the RAIN
          it was SEEN on a GOAT
          who was WEARing a COAT
      The rhymes: "orange" doesn't rhyme with "rain" in my dictionary, and "goat"
      rhymes with "coat".
      Left hanging:
        People and creatures: the lady (line 1), the goat (line 3)
        Objects: the orange (line 1), her hat (line 2), the wind (line 2), the coat
        (line 4)
        Troubles: the loss ("lost", line 2), the rain (line 2)

      {try_again}

      """
  })
}

// The reading that these lines get if they're typed to begin with, between its blank lines.
fn first_reading(lines: Str) -> Text {
  (_, some(rest)) = play(lines).cut_text("\nThe beat:") else panic("four lines get a reading")
  "\nThe beat:{rest.cut_text("\n\n").0}\n\n"
}

test "the finished limerick has the new lines as they were typed" with scenarios {
  changes = `!LINE 1   A Lady, who traveled by train,  /!line 3 "It was seen on a goat!"`
  with_tool(() => {
    reading = "{first_reading(train)}{try_again}"
    expect reply(peeling, "{changes}/And the goat wore her hat into Spain") == """
      {reading}
      {reading}
        and the GOAT wore her HAT into SPAIN
        "train" rhymes with "Spain". It ties up the lady (with "her"), her hat and
        the goat. That settles all three. I'd call it absurd.


          A Lady, who traveled by train,
          Lost her hat in the wind and the rain
            "It was seen on a goat!"
            Who was rowing a boat
          And the goat wore her hat into Spain

      Recent wins: absurd 1. Next time the Surrealist goes first.

      Type the first four lines of a limerick.

      """
  })
}

const line_usage = "Type /line, a number from 1 to 4, and the new line."

test "a line with a wrong number or no words changes nothing" with scenarios {
  refused = "!line/!line 5 And that was the end/!line 0 A cat/!line two A cat/!line 2/!line 3 ..."
  with_tool(() => {
    expect reply(peeling, "{refused}/!line 2 Found her hat in the wind and the rain")
      == "{line_usage}\n{try_again}\n".repeat(6)
        + "{first_reading(peeling.replace("Lost", "Found"))}{try_again}\n"
    expect reply(train, "{refused}/more")
      == "{line_usage}\n{who_gets_it}\n".repeat(6) + reply(train, "more")
  })
}

test "a new line's unknown rhyme word gets a lesson, in which no line can change" with scenarios {
  question = "{sound_question("zoat")} Press Enter if it rhymes with \"goat\"."
  with_tool(() => {
    output = reply(peeling, "!line 4 Who was rowing a zoat/!line 4 Who was wearing a coat///")
    expect output == """
      I don't know the word "zoat".
      {question}
      {no_line}
      {question}
      {lesson_after_sound("ZOAT", :thing)}
      {first_reading(peeling.replace("boat", "zoat"))}{try_again}

      """
  })
}

test "each new line is offered its own partner's sound" with scenarios {
  (number, partner) = each((1, "rain"), (2, "train"), (3, "boat"), (4, "goat"))
  with_tool(() => {
    expect reply(train, "!line {number} A zorp").ends_with("if it rhymes with \"{partner}\".\n")
  })
}

test "a skip still changes the line, and only the new line is asked about" with scenarios {
  zoat = "{peeling.replace("boat", "zoat")}/skip"
  change = "!line 4 Who was rowing a zoat/skip"
  with_tool(() => {
    expect reply(peeling, "{change}/!line 2 Lost her shoe in the wind and the rain") == """
      I don't know the word "zoat".
      {sound_question("zoat")} Press Enter if it rhymes with "goat".
      {first_reading(zoat)}{try_again}
      {first_reading(zoat.replace("hat", "shoe"))}{try_again}

      """
    expect reply(zoat, change) == reply(peeling, change)
  })
}

test "the endings last shown keep their numbers when a line changes" with scenarios {
  seat = each(1..=3)
  sailing = train.replace("rowing", "sailing")
  with_tool(() => {
    reading = first_reading(sailing)
    chosen = offered(reply(train, "more"), seat)[0]
    output = reply("{train}/more", "!line 4 Who was sailing a boat/{seat}")
    expect output.starts_with("{reading}{who_gets_it}\n\n    A lady")
    expect output.contains("      Who was sailing a boat\n    {chosen}\n")
  })
}

test "a line that's changed and put back leaves the next audition as it was" with scenarios {
  opening = each(train, "{train}/!sort grim/!about hat")
  with_tool(() => {
    expect reply("{opening}/!line 1 A cat/!line 1 A lady who traveled by train", "more")
      == reply(opening, "more")
  })
}

test "directions stay when a line changes" with scenarios {
  with_tool(() => {
    expect reply(
      "{peeling}/!sort grim/!about goat/!line 4 Who was wearing a coat",
      "!end/!about coat",
    ) == wanted_for_orange("grim, about the goat") + wanted_for_orange("grim, about the coat")
  })
}

test "a direction stays when a new line makes it impossible" with scenarios {
  (direction, wanted) = each(("about train", "about the train"), ("end drain", `ending on "drain"`))
  with_tool(() => {
    opening = "{train}/!{direction}/!line 1 A lady who traveled by bus"
    expect reply(opening, "!sort") == "Wanted: {wanted}.\n{nobody_fits}\n{who_gets_it}\n"
    expect all_offered(reply(opening, "!line 1 A lady, by train/more")).size == 3
  })
}

test "what's wanted is still found when a new line shows it by another word" with scenarios {
  change = each("2 Kept losing her hat in the rain", "1 A lady was losing her train")
  with_tool(() => {
    expect reply("{train}/!about lost/!line {change}", "!sort")
      .starts_with("Wanted: about the loss.\n1. ")
  })
}

test "what's wanted follows its noun through a lesson only once a line has been changed"
    with scenarios {
  (earlier, is_found) = each(
    ("more", false),
    ("!line 4", false),
    ("!line 4 In a boat", true),
    ("!line 4 In a boat/!any", true),
  )
  losing = train.replace("Lost", "Kept losing").replace("seen", "lost")
  with_tool(() => {
    output = reply("{losing}/{earlier}/!about losing", "!teach losing/choosing//other/more")
    expect output.contains(nobody_fits) != is_found and all_offered(output).is_empty() != is_found
  })
}

table Rewrite | number: Int | text: Str {
  plane       | 1           | "A Lady,  who went by plane"
  bus         | 1           | "A lady who traveled by bus"
  shoe        | 2           | "LOST her shoe in the rain;"
  stoat       | 3           | `"It was seen on a stoat!"`
  coat        | 4           | "3 men in a coat"
}

type Move = rewrite(Rewrite) | refused(Rewrite) | more | grim
type Moves = List<Move> where it.size <= 8

test "after any changes, no ending comes twice, and the limerick has the lines last given" (
  seed: u8,
  moves: Moves,
) with scenarios {
  set_time_limit(120s)
  var lines = train.split('/').map(line => "{line}"), typed = "{train}"
  for move in moves {
    match move {
      :rewrite(rewrite) => {
        typed += "/!line {rewrite.number}  {rewrite.text} "
        lines[rewrite.number - 1] = rewrite.text
      }
      :refused(rewrite) => typed += "/!line -{rewrite.number} {rewrite.text}"
      :more => typed += "/more"
      :grim => typed += "/!sort grim"
    }
  }

  with_tool(() => {
    output = play("{typed}/more/1", "--seed {seed}")
    firsts = offered(output, 1)
    expect firsts.size == 2 + moves.count(move => move is :more | :grim)
    expect Set.of(all_offered(output)).size == all_offered(output).size
    expect output.contains(
      "\n    {lines[0]}\n    {lines[1]}\n      {lines[2]}\n      {lines[3]}\n    {firsts[firsts.size - 1]}\n"
    )
  })
}
