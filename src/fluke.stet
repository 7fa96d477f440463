// The judge goes by spelling, so it can pass an ending that doesn't mean what it gets credit for.
import ./dictionary { Dictionary }
import ./grammar { Sentence }
import ./judge { Ending }
import ./pattern { Pattern }
import ./poem { Poem }
import ./threads { Thread }
import ./word { sound_depends_on_sense, word_set }

// "Found a job" would take the credit for a loss, and "fell in love" for a fall.
fn accidental_ties(ending: Ending, pattern: Pattern, poem: Poem) -> List<Thread> {
  ending.ties(poem).filter(thread => {
    thread.trouble is not none
      and thread.trouble != pattern.needs
      and not ending.line.words.any(word => word.stem == thread.noun?.stem)
  })
}

// "The cat can speak" would take the credit for a tin can, "he trained it" for a train, and "a
// June bride" for a girl named June.
fn ties_by_pun(ending: Ending, pattern: Pattern, poem: Poem, dictionary: Dictionary) -> Bool {
  words = ending.line.words
  ending.ties(poem).any(thread => {
    thread.kind != :trouble and every at, word in words {
      not thread.is_picked_up_by(word)
        or (pattern.spells_out(word.spelling)
          and (thread.has_the_name(word)
            or (word.stem == thread.noun?.stem
              and Sentence(ending.line, dictionary).noun(at) is none)))
    }
  })
}

// "If you meet a maid, don't assist her" would take the credit for a hero who isn't the maid.
fn ties_by_anothers_pronoun(ending: Ending, pattern: Pattern, poem: Poem) -> Bool {
  words = ending.line.words
  pattern.parts.last() is some(:fresh(_, [:him | :her]))
    and ending.ties(poem)
      .any(thread => not words[..words.size - 1].any(word => thread.is_picked_up_by(word)))
}

// If lines 3 and 4 rhyme "a bow" with "cow", then that bow can't answer "snow".
fn mispronounces_thread(ending: Ending, poem: Poem) -> Bool {
  word = ending.line.words[ending.line.rhyme_at]
  line = poem.lines[2..].first_where(short => short.rhyme_word() == word.spelling) else return false
  poem.lines[2].rhymes_with(poem.lines[3])
    and poem.hanging.any(thread => thread.said == word.spelling)
    and sound_depends_on_sense([word, line.words[line.rhyme_at]])
}

// Each of these is a noun in both of its sounds.
const twin_nouns = word_set("bow tear bass lead")

// Only a rhyme or a lesson can show whether the poem's "bow" was tied or taken.
fn guesses_at_thread(ending: Ending, poem: Poem, dictionary: Dictionary) -> Bool {
  word = ending.line.words[ending.line.rhyme_at]
  is_rhymed = [(0, 1), (1, 0), (2, 3), (3, 2)].any(((number, partner)) => {
    line = poem.lines[number]
    line.rhyme_word() == word.spelling and line.rhymes_with(poem.lines[partner])
  })

  twin_nouns.has(word.stem)
    and poem.hanging.any(thread => thread.noun?.stem == word.stem)
    and sound_depends_on_sense(dictionary.look_up(word.spelling))
    and not is_rhymed
}

// Whether an ending from this pattern only seems to rhyme, or to tie something up.
pub fn is_fluke(ending: Ending, pattern: Pattern, poem: Poem, dictionary: Dictionary) -> Bool {
  not accidental_ties(ending, pattern, poem).is_empty()
    or ties_by_pun(ending, pattern, poem, dictionary)
    or ties_by_anothers_pronoun(ending, pattern, poem)
    or mispronounces_thread(ending, poem)
    or guesses_at_thread(ending, poem, dictionary)
}

// Whether a line's last phrase makes it a fluke whatever comes first. `may_precede` says whether an
// earlier word could have a stem, since naming a trouble makes its tie no accident.
pub fn is_bound_to_be_fluke(
  end: Ending,
  pattern: Pattern,
  poem: Poem,
  dictionary: Dictionary,
  may_precede: fn(Str) -> Bool,
) -> Bool {
  mispronounces_thread(end, poem)
    or guesses_at_thread(end, poem, dictionary)
    or not accidental_ties(end, pattern, poem)
      .all(thread => thread.noun is some(noun) and may_precede(noun.stem))
}
