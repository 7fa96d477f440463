test "a yes, a no or a skip counts only as the whole reply" {
  expect Reply.read("") == :enter and Reply.read("Y.") == :yes and Reply.read("NO!") == :no
  expect Reply.read("Skip") fails Skipped {}

  answer = each("yes please", "skip it", "???")
  expect Reply.read(answer) == :other(answer)
}

fn sorted_out(answer: Str) -> SoundAnswer { SoundAnswer.read(answer, Dictionary()) }

test sorted_out {
  "like bone"    => :rhymes_with(Rhyme { sound: "ow n", tail: 0 })
  "Nothing."     => :nothing_rhymes
  "???"          => :no_word
  "nothing does" => :talk
  "that's right" => :talk
  "read it"      => :two_sounds("read")
  "okay"         => :likely_reply
  "Zorp"         => :unknown("zorp")
}
