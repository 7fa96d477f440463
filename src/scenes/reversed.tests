// The roles reversed, when the program sets the poem.
import server/scenarios
import ../main { play, speakers, with_tool }
import ../samples { peru }

// With this seed, the first opening is about a robot who longed to be king.
test "with the roles reversed, the best of the player's endings wins" with scenarios {
  with_tool(() => {
    endings = "So he sat in the corner to sing/The end/So he buried the crown in the spring"
    output = play("/!swap/{endings}/done/!swap/{peru}")
    expect output.contains("who longed to be king")
    expect output.contains("wept at the sight,\n    So he buried the crown in the spring\n")
    expect output.contains(`"So he sat in the corner to sing" `)
      and not output.contains(`"The end" `)
    expect speakers(output, 1) == ["The Undertaker"]
  })
}

test "with the roles reversed, an unknown rhyme is asked about, and a bad ending can't win"
    with scenarios {
  with_tool(() => {
    output = play("/!swap/So he sat in the corner to zorp/skip/done/!taste")
    expect output.contains(`What does "zorp" sound like?`) and output.contains("Nobody has won yet")
  })
}
