// Reads a line of verse into words, and finds what it rhymes on.
import unicode
import ./dictionary { Dictionary }
import ./guess
import ./word {
  Rhyme, Stress, Word, capitalized, is_said_either_way, is_small, sound_depends_on_sense, word_set,
}

pub data Token {
  spelling: Text,
  is_capitalized: Bool,
  follows_pause: Bool,
  follows_punctuation: Bool,  // any mark at all, even a hyphen or a quotation mark
}

pub fn Token.as_typed(self) -> Text {
  if @is_capitalized { capitalized(@spelling) } else { @spelling }
}

// One way to say a line. It has a word for each token, and `rhyme_at` is the one that the rhyme
// starts in. The rhyme is none if that word is unknown.
pub data Line { tokens: List<Token>, words: List<Word>, rhyme_at: Size, rhyme: Rhyme? }
  where rhyme_at < words.size and tokens.size == words.size

fn is_in_word(letter: Char) -> Bool {
  unicode.is_letter(letter) or unicode.is_digit(letter) or letter == '\''
}

// Drops accents, and makes every apostrophe a plain one.
fn plain_letters(text: Str) -> Text {
  var plain = ""
  for letter in unicode.nfd(text).chars {
    if letter is '‘' | '’' {
      plain.push('\'')
    } else if letter is not '\u{300}'..='\u{36f}' {
      plain.push_char(letter)
    }
  }

  plain
}

pub fn tokenize(text: Str) -> List<Token> {
  var tokens = List<Token>(), current = "", follows_pause = true, follows_punctuation = false
  for letter in "{plain_letters(text)} ".chars {
    if is_in_word(letter) {
      current.push_char(letter)
      continue
    }

    // An apostrophe at either end is a quotation mark, a plural's possessive or as in "'twas".
    typed = current.trim_chars("'")
    if current.starts_with("'") { follows_punctuation = true }
    if typed.chars.first() is some(first) {
      is_capitalized = unicode.is_upper(first)
      tokens.push(Token {
        spelling: unicode.lower(typed),
        is_capitalized,
        follows_pause,
        follows_punctuation,
      })

      follows_pause = false
      follows_punctuation = current.ends_with("'")
    }

    current.clear()
    if letter is ',' | '.' | ';' | ':' | '!' | '?' | '(' | ')' | '—' { follows_pause = true }
    if unicode.is_punctuation_or_symbol(letter) { follows_punctuation = true }
  }

  tokens
}

// How a pronoun sounds when it leans on the word before, so that "duck it" rhymes with "bucket".
table leaning_sound(spelling: Str) -> Str? {
  "it"                    => "ax t"
  "him" or "them" or "em" => "ax m"
  "her"                   => "er"
  "us"                    => "ax s"
  "me"                    => "m iy"
  "you"                   => "y uw"
  else                    => none
}

// One for each of those sounds.
pub const leaning_pronouns: List<Text> = ["it", "him", "her", "us", "me", "you"]

pub fn leaning_rhyme(rhyme: Rhyme, pronoun: Str) -> Rhyme? {
  Rhyme { sound: "{rhyme.sound} {try leaning_sound(pronoun)}", tail: rhyme.tail + 1 }
}

const before_nouns = word_set("a an the his her its my your our their")

pub const before_verbs =
  word_set("i he she we they you who would could should will must might can did didn't")

// A word has a sound only if the dictionary gives it that one.
pub spec fn is_sense_of(word: Word, spelling: Str, dictionary: Dictionary) -> Bool {
  word.spelling == spelling
    and if word.rhyme is none {
      dictionary.look_up(spelling).is_empty()
    } else {
      dictionary.look_up(spelling).has(word)
    }
}

// A line rhymes on its last word, or on the one before if a pronoun leans on that.
pub spec fn rhymes_at_its_end(line: Line) -> Bool {
  own = line.words[line.rhyme_at].rhyme
  if line.rhyme_at == line.words.size - 1 {
    line.rhyme == own
  } else {
    line.rhyme_at == line.words.size - 2
      and line.rhyme
        == if own is some(rhyme) {
          leaning_rhyme(rhyme, line.tokens[line.rhyme_at + 1].spelling)
        } else {
          none
        }
  }
}

// Whether the line has this text's words, all of them and in order, as the dictionary says them.
pub spec fn is_reading_of(line: Line, text: Str, dictionary: Dictionary) -> Bool {
  line.tokens == tokenize(text) and rhymes_at_its_end(line) and every at in 0..line.words.size {
    is_sense_of(line.words[at], line.tokens[at].spelling, dictionary)
  }
}

// As in "OB-ject" and "PRES-ent".
fn has_noun_stress(word: Word) -> Bool { word.syllables is [first, _] and first.stress == :strong }

// "An aged man" and "a moped" don't have the verb's past, and "an object" doesn't have its stress.
fn is_unlikely_after_article(word: Word) -> Bool {
  match word.role {
    :did | :done => true
    :act | :handle => word.syllables.size > 1
    :other => word.syllables.size > 1 and not has_noun_stress(word)
    else => false
  }
}

// The word just before this one, or "" after a pause.
pub fn spelling_before(tokens: [Token], at: Int) -> Str {
  if at == 0 or tokens[at].follows_pause { "" } else { tokens[at - 1].spelling }
}

// As "rebel" does in "a rebel" and "a bold young rebel".
fn follows_article(tokens: [Token], at: Size, dictionary: Dictionary) -> Bool {
  for start in reverse max(at - 2, 0)..=at {
    before = spelling_before(tokens, start)
    if before_nouns.has(before) { return true }
    if not dictionary.look_up(before).any(word => word.role.is_adjective()) { break }
  }

  false
}

// The likeliest comes first.
fn senses(tokens: [Token], at: Size, dictionary: Dictionary) -> List<Word> {
  claim every word in result { is_sense_of(word, tokens[at].spelling, dictionary) }

  token = tokens[at]
  var found = dictionary.look_up(token.spelling)
  if found.is_empty() { return [guess.unknown_word(token.spelling)] }
  if found.size == 1 { return found }

  before = spelling_before(tokens, at)
  if before == "to" or before_verbs.has(before) {
    found.sort_by(has_noun_stress)
  } else if follows_article(tokens, at, dictionary) {
    found.sort_by(is_unlikely_after_article)
  }

  found
}

// Returns each way to say the line's end, the likeliest first, and nothing if it has no words.
pub fn readings(text: Str, dictionary: Dictionary) -> List<Line> {
  claim every line in result { is_reading_of(line, text, dictionary) }
  claim result.is_empty() == tokenize(text).is_empty()

  tokens = tokenize(text)
  last = tokens.last() else return []
  usual = List.filled_by(tokens.size, at => senses(tokens, at, dictionary)[0])

  var places: List<Size> = [tokens.size - 1]
  if tokens is [.., before, _] and leaning_sound(last.spelling) is not none {
    is_stressed = last.spelling is "me" | "you" or is_small(before.spelling)
    places.insert(if is_stressed { 1 } else { 0 }, tokens.size - 2)
  }

  var lines = List<Line>()
  for rhyme_at in places {
    for sense in senses(tokens, rhyme_at, dictionary) {
      var words = usual, rhyme = sense.rhyme
      words[rhyme_at] = sense
      if rhyme_at < tokens.size - 1 and sense.rhyme is some(own) {
        rhyme = leaning_rhyme(own, last.spelling)
      }

      lines.push(Line { tokens, words, rhyme_at, rhyme })
    }
  }

  lines
}

pub fn Line.rhyme_word(self) -> Str { @words[@rhyme_at].spelling }

// What the rhyme word may mean, with no rhyme to go by. Without a capital, "nice" isn't the city.
fn Line.senses_as_typed(self, dictionary: Dictionary) -> List<Word> {
  found = dictionary.look_up(@rhyme_word())
  common = found.filter(word => not word.role.is_capitalized)
  if @tokens[@rhyme_at].is_capitalized or common.is_empty() { found } else { common }
}

// Whether the player may have meant this by the rhyme word. A name needs its capital, unless the
// word is nothing else.
pub spec fn Line.may_mean(self, sense: Word, dictionary: Dictionary) -> Bool {
  senses = dictionary.look_up(@words[@rhyme_at].spelling)
  senses.has(sense)
    and (@tokens[@rhyme_at].is_capitalized
      or not sense.role.is_capitalized
      or every other in senses { other.role.is_capitalized })
}

// Whether all that the rhyme word may mean has one sound, or is one word that's said either way.
pub spec fn Line.needs_no_guess(self, dictionary: Dictionary) -> Bool {
  meant =
    dictionary.look_up(@words[@rhyme_at].spelling).filter(sense => @may_mean(sense, dictionary))
  meant.all(sense => is_said_either_way(sense)) or every one in meant {
    every other in meant { one.rhyme == other.rhyme }
  }
}

// Whether it would take a rhyme to tell which of two words the rhyme word is.
pub fn Line.is_ambiguous(self, dictionary: Dictionary) -> Bool {
  claim result == not @needs_no_guess(dictionary)

  sound_depends_on_sense(@senses_as_typed(dictionary))
}

// Which of a line's readings to take, with no rhyme to go by.
pub fn likeliest(lines: [Line], dictionary: Dictionary) -> Line? {
  claim if result is some(line) {
    lines.has(line) and (line.rhyme is none or line.may_mean(line.words[line.rhyme_at], dictionary))
  }

  lines.first_where(
    line => line.rhyme is none or line.senses_as_typed(dictionary).has(line.words[line.rhyme_at])
  )
}

// Two lines rhyme if they end in the same known sound, but not in the same word.
pub fn Line.rhymes_with(self, other: Line) -> Bool {
  @rhyme is not none and @rhyme == other.rhyme and @rhyme_word() != other.rhyme_word()
}

pub fn Line.leaning_pronoun(self) -> Str? { @tokens.get(@rhyme_at + 1)?.spelling }

// Whether the lines might rhyme if the word that this one's pronoun leans on were known, as
// "dissect you" might with "inspect you".
pub fn Line.might_rhyme_with(self, other: Line) -> Bool {
  if @rhyme is not none { return false }
  pronoun = @leaning_pronoun() else return false
  sound = leaning_sound(pronoun) else panic("only a pronoun leans")
  other.leaning_pronoun() == pronoun or other.rhyme?.sound.ends_with(" {sound}") == true
}

pub fn Line.stresses(self) -> List<Stress> {
  @words.flat_map(word => word.syllables.map(syllable => syllable.stress))
}

// The rhyme word with any pronoun that leans on it, and with its capital if it was typed with one.
pub fn Line.rhyme_words(self) -> Text {
  @tokens[@rhyme_at..].map(token => token.as_typed()).join(" ")
}
