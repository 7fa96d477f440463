// When a word is asked about, and what becomes of it once it's taught.
import server/scenarios
import ../main { all_offered, offered, play, with_tool }
import ../samples { zambrar }
import ./wording { greeting, lesson_after_sound, no_rhyme_for_orange, sound_question }

test "an unknown rhyme word is asked about before anything is offered" with scenarios {
  with_tool(() => {
    expect play(zambrar).contains(`What does "zambrar" sound like?`)
      and offered(play(zambrar), 1) == []
    skipped = play("{zambrar}/skip")
    expect offered(skipped, 1) == [] and skipped.contains("until I know what")
  })
}

test "a taught word is used, remembered and can be forgotten" with scenarios {
  with_tool(() => {
    output = play("{zambrar}/{each("", "guitar", "zorp/car")}//")
    expect output.contains("Noted: zamb-RAR.") and output.contains(`"Zambrar" rhymes with "jar"`)
    expect offered(output, 3).size == 1
    expect not play(zambrar).contains("sound like")
    expect play("/!forget Zambrar/{zambrar}").contains("sound like")
  })
}

test "every line's rhyme word is asked about, once" with scenarios {
  with_tool(() => {
    output = play("A cat in a hat/a zat/a zog/a zog/skip/skip")
    expect output.count("I don't know the word") == 2 and offered(output, 1).size == 1
  })
}

test "dissect is asked about when a line rhymes on dissect you" with scenarios {
  with_tool(() => {
    output =
      play("A doctor who came to inspect you/Would take out a knife and dissect you/a/a/effect//")
    expect output.contains(`"inspect you" rhymes with "dissect you"`)
  })
}

test "an unknown word is asked about wherever a pronoun leans on it for a rhyme" with scenarios {
  (pronoun, one_word) = each(
    ("it", "bucket"),
    ("him", "bottom"),
    ("them", "bottom"),
    ("'em", "bottom"),
    ("her", "dinner"),
    ("us", "Venice"),
    ("me", "tummy"),
    ("you", "nephew"),
  )
  partner = each("{one_word}", "kick {pronoun}", "zog {pronoun}")
  lines = each("X/Y/a/a", "Y/X/a/a", "a/a/X/Y", "a/a/Y/X", "Y/zog P/a/a/skip/skip/a cat will X")
  with_tool(() => {
    output =
      play(lines.replace("X", "zorp P").replace("Y", partner).replace("P", pronoun) + "/skip/skip")
    expect output.contains(`What does "zorp" sound like?`)
  })
}

test "the lesson on the last word of a place offers it as a place" with scenarios {
  with_tool(() => {
    expect play("A man from New Zorp/a/a/a/harp/").contains("Enter for place.")
  })
}

test "two words that rhyme only with each other are enough for an ending" with scenarios {
  with_tool(() => {
    output = play("A man who once lived in Glorvix/Was fond of a very old norvix/a/a/nothing//////")
    expect offered(output, 1)[0].lower_ascii().contains("norvix")
  })
}

test "a rhyme can be taught when the dictionary has none" with scenarios {
  with_tool(() => {
    output = play("A man ate an orange/a/a/a/!teach Blorenge/orange/BLOR-enge/place/more")
    expect offered(output, 1)[0].lower_ascii().contains("blorenge")
  })
}

test "potatoes and tomatoes that were taught are plural" with scenarios {
  with_tool(() => {
    poem = "A farmer who grew some potatoes/Was pelted all day with tomatoes/a/a"
    output = play("{poem}/nothing//thing///thing{"/more".repeat(8)}")
    endings = all_offered(output)
    expect not endings.is_empty()
    expect endings.filter(text => text.contains(" a tomatoes") or text.contains("atoes is ")) == []
  })
}

test "a lens that was taught is one thing" with scenarios {
  with_tool(() => {
    poem = "There was an old man with a lens/Who kept it to look at his hens/He dropped it one day/In a bundle of hay"
    output = play("/!teach lens/hens//thing/{poem}{"/more".repeat(8)}")
    endings = all_offered(output)
    expect endings.filter(text => text.contains("lens are no") or text.contains("lens were")) == []
    expect endings.any(text => text.contains(" a lens "))
  })
}

test "duckling can be taught from chuckling" with scenarios {
  with_tool(() => {
    poem = "There was an old man with an orange/Who sat on a wall in a hat/He soon started chuckling/And so did his duckling"
    expect play("/!teach duckling/chuckling/DUCK-ling/creature/{poem}") == """
      {greeting}
      {sound_question("duckling")}
      {lesson_after_sound("DUCK-ling", :other)}

      The beat:
        there WAS an old MAN with an ORange
        who SAT on a WALL in a HAT
          he SOON started CHUCKling
          and SO did his DUCKling
      The rhymes: "orange" doesn't rhyme with "hat" in my dictionary, and
      "chuckling" rhymes with "duckling".
      Left hanging:
        People and creatures: the man (line 1), his duckling (line 4)
        Objects: the orange (line 1), the wall (line 2), the hat (line 2)

      {no_rhyme_for_orange}

      """
  })
}
