// Sorts out what the player types at a question about a word.
import ./dictionary { Dictionary }
import ./line { Line, likeliest, readings, tokenize }
import ./word { Rhyme, is_small }

pub fn without_punctuation(answer: Str) -> Text {
  tokenize(answer).map(token => token.spelling.replace("'", "")).join("")
}

pub type Reply = enter | yes | no | other(answer: Text)
pub data Skipped {}

// A yes, a no or a skip counts with any capitals and punctuation, but only as the whole reply.
pub fn Reply.read(typed: Str) -> Reply {
  match without_punctuation(typed) {
    "skip" => fail Skipped {}
    "yes" | "y" => :yes
    "no" | "n" => :no
    else => if typed.is_empty() { :enter } else { :other(typed) }
  }
}

// What any other answer comes to, at the question about a word's sound.
pub type SoundAnswer =
  | rhymes_with(Rhyme)
  | nothing_rhymes
  | no_word  // as in "???"
  | talk     // as in "I don't know" and "that's right"
  | two_sounds(word: Text)
  | likely_reply  // as in "okay"
  | unknown(word: Text)

// "Yes please" and "I don't know" are replies to the question, and not examples of a sound.
fn is_remark(answer: Str) -> Bool {
  tokens = tokenize(answer)
  tokens.any(token => token.spelling is "yes" | "y" | "no" | "n" | "skip")
    or (tokens.size > 1
      and tokens.any(token => token.spelling is "nothing" | "not" | "don't" | "doesn't"))
}

// Any of these could be a rhyming word, but it's likelier to be a reply to the question.
fn is_likely_reply(spelling: Str) -> Bool {
  spelling is "none" | "ok" | "okay" | "sure" | "yeah" | "yep" | "nope" | "thank" | "thanks"
    | "help" | "quit"
}

// As "bone", "duck it" and "rhymes with bone" are. "That's right" and "got it" are only talk.
fn is_example(line: Line) -> Bool {
  if line.rhyme_at < line.words.size - 1 and is_small(line.rhyme_word()) { return false }
  match line.tokens[..line.rhyme_at] {
    [] => true
    [only] => only.spelling is "like" | "to"
    [first, second] => (first.spelling, second.spelling) is ("rhymes", "with") | ("sounds", "like")
    else => false
  }
}

pub fn SoundAnswer.read(answer: Str, dictionary: Dictionary) -> SoundAnswer {
  letters = without_punctuation(answer)
  if letters == "nothing" { return :nothing_rhymes }
  if letters.is_empty() { return :no_word }

  examples = readings(answer, dictionary).filter(is_example)
  if is_remark(answer) or examples.is_empty() { return :talk }
  if examples.first_where(line => line.is_ambiguous(dictionary)) is some(ambiguous) {
    return :two_sounds(ambiguous.rhyme_word())
  }

  example = likeliest(examples, dictionary) else return :no_word
  if is_likely_reply(example.rhyme_word()) { return :likely_reply }
  if example.rhyme is some(rhyme) { :rhymes_with(rhyme) } else { :unknown(example.rhyme_word()) }
}

// As in "tyRONE" and "TYrone", where a hyphen has been left out.
fn changes_case_midway(answer: Str) -> Bool {
  var rest = answer.bytes[..]
  while not rest.is_empty() {
    if rest is ['a'..='z', 'A'..='Z', ..] | ['A'..='Z', 'A'..='Z', 'a'..='z', ..] { return true }
    rest = rest[1..]
  }

  false
}

// The answer has the word's own letters, or is plainly a spelling by sound, as "LES-ter" and "TEMZ"
// are. "Ok", "2" and "looks good" are neither.
pub fn gives_syllables(answer: Str, spelling: Str) -> Bool {
  if changes_case_midway(answer) { return false }
  letters = without_punctuation(answer)
  if letters == without_punctuation(spelling) { return true }

  is_in_capitals = answer == answer.upper_ascii() and answer != answer.lower_ascii()
  (answer.has('-') or is_in_capitals) and not answer.has(' ') and not is_likely_reply(letters)
}
