// Checks what the endings say of themselves and their rivals, for one poem.
import ../main { all_offered }
import ../samples { spellings_in, unwrapped }

pub const crane =
  "A lady who traveled by train/Lost her hat to a crane/It was seen on a goat/By a boat"

const labels: List<Text> = [
  "the lady", "the train", "the loss", "her hat", "the crane", "the goat", "the boat",
]

// Every word that picks up each thing in the poem below, written out by hand.
table picked_up_by(label: Str) -> Str? {
  "the lady"  => "lady she her"
  "the train" => "train trains"
  "the loss"  => "loss lost found find"
  "her hat"   => "hat hats"
  "the crane" => "crane cranes"
  "the goat"  => "goat goats"
  "the boat"  => "boat boats"
  else        => none
}

pub fn picks(ending: Str, label: Str) -> Bool {
  words = picked_up_by(label) else panic("the poem has no {label}")
  spellings_in(ending).any(spelling => words.words().has(spelling))
}

// The words in quotation marks.
fn quotations(text: Str) -> List<Text> {
  parts = text.split('"').list()
  List.filled_by(parts.size / 2, at => parts[2 * at + 1].lower_ascii())
}

// Whether what one ending has printed about another is so. A sneer states no fact.
fn is_true_of(rival: Str, remark: Str, poem: Str) -> Bool {
  if labels.first_where(label => remark.ends_with(" {label}")) is some(label) {
    return not picks(rival, label)
  }

  word = quotations(remark).first() else return true
  if remark.contains("line 2") {
    return word == "crane" and spellings_in(rival).last() == word
  }

  spellings_in(rival).has(word)
    and (remark.contains("mumble") or remark.contains("rushes") or not spellings_in(poem).has(word))
}

// This reads what's printed from scratch, and calls nothing of the judge's.
pub fn expect_true_speeches(output: Str) {
  endings = all_offered(output)
  for seat, ending in endings {
    after = output.cut_text("{seat + 1}. {ending}\n").1 else panic("the ending was printed")
    speech = unwrapped(after.cut_text("\n\n").0)
    (ties, some(rest)) = speech.cut_text(", and I answer ") else panic("it names its rhyme")
    expect labels.filter(label => ties.contains(label))
      == labels.filter(label => picks(ending, label))

    sentences = rest.split_text(" No. ").list()
    (answer, remarks) = (sentences[0], sentences[1..])
    expect quotations(answer) == ["train", spellings_in(ending).last() else ""]
    expect remarks.size == endings.size - 1
    for remark in remarks {
      rival = remark.cut(' ').0.to_int() else panic("a rival has a number")
      expect rival != seat + 1 and is_true_of(endings[rival - 1], remark.trim_suffix("."), crane)
    }
  }
}
