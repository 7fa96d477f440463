// The built-in words, which are read from words/ when the program is built.
//
// Each line there holds the words of one rhyme, by role:
//
//     ah k ax t = thing: BUCK-et; place: nan-TUCK-et
//
// The rhyme is in ARPAbet, with "ax" for a reduced vowel. After a word, + marks a plural, ~ a
// mass noun, and * a noun or a verb whose plural or past is irregular. A word with several roles or
// sounds is listed once for each, and its first listing gives its beat in the middle of a line.
//
// A form that the regular endings don't give has its stem last, as in "HOUS-es+<house".
import ./suffixes { possible_stems }
import ./word { Role, Word }

const files = embed "words/"
const word_marks = ascii_set("+~*")

// The lines of a built-in file, without blank ones and comments.
pub fn data_lines(file: [u8]) -> List<Text> {
  text = file.utf8() else panic("a built-in file is UTF-8")
  text.lines()
    .filter(line => not line.is_blank() and not line.starts_with("#"))
    .map(line => "{line}")
}

fn parse_word(entry: Str, sound: Str, role: Role) -> Word {
  (listed, given_stem) = entry.cut('<')
  var word = Word.marked(listed.trim_chars(word_marks), sound, role)
  if listed.ends_with("+") { word.quantity = :many }
  if listed.ends_with("~") { word.quantity = :mass }
  word.is_irregular = listed.ends_with("*")
  if given_stem is some(stem) {
    (_, suffix) = possible_stems(word.spelling).first_where(((possible, _)) => possible == stem)
      else panic("a form is its stem and an ending")
    word.stem = stem
    word.suffix = suffix
  }

  word
}

fn parse(lines: [Text]) -> Map<Text, List<Word>> {
  var words = Map<Text, List<Word>>()
  for line in lines {
    (sound, some(groups)) = line.cut('=') else panic("a line of words begins with its rhyme")
    for group in groups.split(';') {
      (label, some(listed)) = group.cut(':') else panic("a group of words begins with its role")
      role = Role.from_name(label.trim()) else panic("a group's label is a role")
      for each_listed in listed.words() {
        word = parse_word(each_listed, sound.trim(), role)
        words.get_or_insert(word.spelling, []).push(word)
      }
    }
  }

  words
}

// Each word is filed under its spelling, and has a sound. The build checks that.
pub type Vocabulary = Map<Text, List<Word>>
  where it.all(
    (spelling, senses) => senses.all(word => word.spelling == spelling and word.is_known())
  )

pub const built_in: Vocabulary = parse(files.flat_map(((_, file)) => data_lines(file)))
