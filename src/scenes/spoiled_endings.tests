// Endings that no longer fit, after a lesson or a changed line.
import server/scenarios
import ../main { offered, play, reply, with_tool }
import ../samples { peru, sounds, spellings_in, train, unwrapped, zambrar }
import ./wording { spoiled_by_line, who_gets_it }

const no_longer_fits = "no longer fits the poem, since a word has been taught or forgotten."

test "an ending that a lesson has spoiled isn't crowned" with scenarios {
  with_tool(() => {
    output = play("{peru}/!teach peru/cat//place/1/more/1")
    [stale, fresh] = offered(output, 1) else panic("there were two auditions")
    expect unwrapped(output).contains("No. 1 {no_longer_fits} Who gets the part?")
    expect not output.contains("fright\n    {stale}\n") and output.contains("fright\n    {fresh}\n")
    expect output.count("Recent wins") == 1
  })
}

test "an ending isn't crowned once its rhyme has been forgotten" with scenarios {
  with_tool(() => {
    output = play("{zambrar}/car///!forget zambrar/1")
    expect unwrapped(output).contains("No. 1 {no_longer_fits}")
      and not output.contains("Recent wins")
  })
}

test "an ending is crowned after a lesson that doesn't spoil it" with scenarios {
  with_tool(() => {
    lessons = each("!teach zorp/cat//", "!teach peru/shoe//", "!teach peru/cat///!forget peru")
    output = play("{peru}/{lessons}/1")
    expect output.contains("fright\n    {offered(output, 1)[0]}\n")
  })
}

test "the player's ending is judged by the poem as it's said after that ending's lesson"
    with scenarios {
  with_tool(() => {
    output = play("{zambrar}/car///And he found it was perfectly zorp/!forget zambrar/car//")
    expect output.contains("Noted: ZORP.") and not output.contains("Recent wins")
  })
}

test "with the roles reversed, an ending that a lesson has spoiled can't win" with scenarios {
  with_tool(() => {
    (spoiled, fresh) = ("So he sat in the corner to sing", "So he sat on the crown and the cat")
    output = play("/!swap/{spoiled}/!teach king/cat///{fresh}/done")
    expect output.count("That settles") == 2
    expect unwrapped(output).contains("\"{spoiled}\" {no_longer_fits}")
    expect output.contains("wept at the sight,\n    {fresh}\n")

    own = output.cut_text("would have said:\n").1?.lines()[0] else panic("it has an ending too")
    expect sounds(spellings_in(own).last() else "").has("ae t")
  })
}

test "an ending can't win once a new line has taken its rhyme, or all that it picked up"
    with scenarios {
  changes = each(
    "!line 1 A lady who traveled by bus",
    "!line 1 A lady who traveled by zorp/skip",
    "!line 1 It was all in vain/!line 2 a/!line 3 a/!line 4 a",
  )
  with_tool(() => {
    expect reply("{train}/{changes}", "1/2/3")
      == [1, 2, 3].map(seat => "No. {seat} {spoiled_by_line}\n{who_gets_it}\n").join("")
  })
}

test "an ending that a new line spoiled can win once the line is put back" with scenarios {
  with_tool(() => {
    output = play("{train}/!line 1 A lady who traveled by bus/2/!line 1 A lady, by train/2")
    expect output.count(spoiled_by_line) == 1
    expect output.contains("a boat\n    {offered(output, 2)[0]}\n")
  })
}

test "a changed line isn't blamed for what a lesson spoiled" with scenarios {
  typed =
    each("!line 4 In a boat/!teach train", "!line 1 A lady who wore a new shoe/more/!teach shoe")
  with_tool(() => {
    expect unwrapped(play("{train}/{typed}/cat//thing/1")).contains("No. 1 {no_longer_fits}")
  })
}
