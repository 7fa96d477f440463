// An audition: what's offered, what the endings say, and who wins.
import server/scenarios { read_file }
import ../dictionary { Dictionary }
import ../main { all_offered, offered, play, reply, speakers, with_tool }
import ../samples { peru, sounds, spellings_in, unwrapped, zambrar }
import ../word { is_small }
import ./speeches { crane, expect_true_speeches }
import ./wording { who_gets_it }

test "the chosen ending completes the limerick" with scenarios {
  with_tool(() => {
    output = play("{peru}/2")
    expect output.contains("there WAS an old MAN from peRU")
    expect output.contains("      With a terrible fright\n    {offered(output, 2)[0]}\n")
  })
}

test "more brings new endings, and none brings no winner" with scenarios {
  with_tool(() => {
    output = play("{peru}/more/MORE/none/!taste")
    expect Set.of(all_offered(output)).size == 9
    expect output.contains("Nobody has won yet")
  })
}

test "a wrong answer is asked again, and blank lines are passed over" with scenarios {
  with_tool(() => {
    output = play("/?!/{peru.replace("/", "//")}/0/4/-9223372036854775808/!what/1")
    expect output.contains("That has no words in it. What's line 1?")
    expect output.count("Who gets the part?") == 4 and output.count("Recent wins") == 1
    expect output.contains("The commands are:")
  })
}

test "an answer is taken for an ending only if it has three words" with scenarios {
  with_tool(() => {
    expect reply(peru, each("2.", "No. 2", "More!", "his zorp")) == "{who_gets_it}\n"
    expect unwrapped(reply(peru, "And he died")).contains("It still needs")
  })
}

test "the player's own ending wins if it settles all three" with scenarios {
  with_tool(() => {
    output = play("{peru}/And he died/So he married a lady named Sue/{peru}")
    expect unwrapped(output).contains("It still needs a rhyme and the beat.")
    expect output.contains("      With a terrible fright\n    So he married a lady named Sue\n")
    expect speakers(output, 1)[1] == "The Matchmaker"
  })
}

test "the winner's style goes first next time" with scenarios {
  with_tool(() => {
    output = play("{peru}/3/{peru}", "--seed {each(1..4)}")
    expect speakers(output, 1)[1] == speakers(output, 3)[0]
  })
}

test "the winner's style goes first in the next run too" with scenarios {
  with_tool(() => {
    winner = speakers(play("{peru}/3"), 3)[0]
    expect speakers(play(peru, "--seed {each(2..5)}"), 1) == [winner]
    expect read_file("/home/ann/.local/state/fifth-line/notebook.json") is not none
    expect play("/!taste", "--notebook other").contains("Nobody has won yet")
  })
}

test "it says why it has no ending" with scenarios {
  with_tool(() => {
    expect play("A man ate an orange/a/a/a")
      .contains(`Nothing in my dictionary rhymes with "orange".`)
    expect play("It is so very blue/and true/and/so").contains("I can't find a person")
  })
}

test "more gives the real reason once the rhyme has been forgotten" with scenarios {
  with_tool(() => {
    expect play("{zambrar}/car///!forget zambrar/more").contains("until I know what")
  })
}

test "meekly and tell me get endings when line 2 rhymes with them" with scenarios {
  with_tool(() => {
    (first, second) = each(("meekly", "weakly"), ("tell me", "sell me"))
    expect offered(play("A man, {first}/A hat, {second}/a/a"), 1).size == 1
  })
}

test "it never says that nothing rhymes with a word that it can rhyme" with scenarios {
  // There's a pair for each regular ending and each pronoun, with words of any role.
  (first, other) = each(
    ("meekly", "weakly"),
    ("slimmer", "dimmer"),
    ("bearded", "weirded"),
    ("chuckling", "buckling"),
    ("forgetting it", "getting it"),
    ("juggling it", "smuggling it"),
    ("Ross's", "boss's"),
    ("tell me", "sell me"),
    ("told you", "sold you"),
    ("fetch us", "stretch us"),
    ("tempt them", "attempt them"),
  )
  with_tool(() => {
    output = play("A man, {first}/{other}/a/a") + play("A man, {first}/{first}/a/a")
    expect unwrapped(output).contains("\"{first}\" rhymes with \"{other}\"")
    expect not output.contains("Nothing in my dictionary")
  })
}

test "what's lost for good keeps its not" with scenarios {
  with_tool(() => {
    poem = "A farmer who lived by the bay/Had lost his umbrella today/He looked high and low/But where did it go"
    output = play("{poem}/more/more", "--seed {each(1..4)}")
    endings = all_offered(output)
    expect endings.size == 9
    expect endings.filter(text => text.contains("to this day") and not text.contains(" not ")) == []
  })
}

table Subject | text: Str {
  man         | "an old man"
  nun         | "a young nun"
  owls        | "two owls"
  named       | "a girl named Sue"
  stranger    | "a zorp"
}

table Deed | text: Str {
  lost     | "lost his hat"
  fell     | "fell in a bucket"
  sneezed  | "sneezed at an elephant"
  nothing  | "was so very"
}

// The syllables as 1 for a stress that needs the beat, 0 for one that can't take it, and x
// otherwise.
fn stress_marks(spellings: [Text]) -> List<u8> {
  spellings.flat_map(
    spelling => Dictionary().look_up(spelling)[0].syllables.map(syllable => match syllable.stress {
      :strong => u8('1')
      :weak => '0'
      else => 'x'
    })
  )
}

fn is_limerick_line(spellings: [Text]) -> Bool {
  marks = stress_marks(spellings)
  ["01001001", "010010010", "0100100100", "001001001", "0010010010", "00100100100"].any(meter => {
    meter.size == marks.size
      and every at in 0..marks.size { marks[at] == 'x' or marks[at] == meter[at] }
  })
}

table Last | word: Str {
  peru     | "peru"
  cat      | "cat"
  beard    | "beard"
  night    | "night"
  socks    | "socks"
  dancing  | "dancing"
  money    | "money"
  juggling | "juggling"
}

// This reads what's printed from scratch, and calls nothing of the judge's.
test "what's printed rhymes, scans and picks something up" (
  subject: Subject,
  deed: Deed,
  last: Last,
  seed: u8,
) with scenarios {
  with_tool(() => {
    poem = "There was {subject.text}, {last.word}/Who {deed.text} cold/a/a"
    output = play("{poem}/more", "--seed {seed}")
    endings = all_offered(output)
    expect not endings.is_empty() or (subject == :stranger and deed == :nothing)

    var own_words = Set.of(spellings_in(poem))
    own_words.retain(spelling => not is_small(spelling))
    own_words.extend(["he", "him", "his", "she", "her", "loss", "fall", "sneeze"])
    for ending in endings {
      spellings = spellings_in(ending)
      rhyme_word = spellings[spellings.size - 1]
      expect rhyme_word != last.word
        and sounds(rhyme_word).any(sound => sounds(last.word).has(sound))
      expect is_limerick_line(spellings)
      expect spellings.any(spelling => own_words.has(spelling))
    }
  })
}

test "what's printed about each ending and its rivals is true" (seed: u8) with scenarios {
  with_tool(() => {
    output = play(crane, "--seed {seed}")
    expect all_offered(output).size == 3
    expect_true_speeches(output)
  })
}
