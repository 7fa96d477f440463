import ./suffixes { inflect }
import ./vocabulary { built_in }

fn reread(answer: Str, rhyme_tail: Size?) -> Text? {
  marked(try read_syllables(answer, rhyme_tail))
}

test "the stress comes from the capitals or from the rhyme, and they have to agree" {
  expect reread("zan-zi-BAR", none) == "zan-zi-BAR" and reread("Paw tuck et", 1) == "paw-TUCK-et"
  expect reread("zorp", none) == "ZORP" and reread("ZAN-zi-BAR", 0) == "zan-zi-BAR"
  expect reread("ZAN-zi-bar", 0) is none and reread("zan-zi-bar", none) is none
  expect reread("zorp", 1) is none and reread("?-!", 0) is none and reread("-", 0) is none
}

test "any answer that's accepted makes a word with the rhyme's tail" (answer: Text, tail: u8) {
  syllables = read_syllables(answer, tail % 3) else return
  expect Lesson { spelling: "zorp", syllables, sound: "ao r p", role: :other }.word().rhyme?.tail
    == Int(tail % 3)
}

fn as_taught(word: Word) -> Word {
  sound = word.rhyme?.sound else panic("the word is known")
  Lesson { spelling: word.spelling, syllables: word.syllables, sound, role: word.role }.word()
}

test "a taught noun is plural just where the dictionary's own would be" {
  singulars = built_in.values()
    .flat_map(words => words.filter(word => word.role.is_noun and word.quantity == :one))
  plurals = singulars.filter(word => word.role != :name).filter_map(word => inflect(word, :s))
  expect (singulars + plurals)
      .filter(word => as_taught(word).quantity != word.quantity)
      .map(word => word.spelling)
    == []
}
