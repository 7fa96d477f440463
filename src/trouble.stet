// The sorts of trouble that a poem can get into: the noun that names each, the words that give it
// away, and those that put an end to it.
import ./dictionary { Dictionary }
import ./word { Word }

pub table Trouble | noun: Str | signs: Str                             | remedies: Str {
  illness         | "illness" | "ill sick unwell queasy flu cough sneeze fever rash pox gout plague disease itch wheeze hiccup infection indigestion" | "cure heal recover"
  injury          | "pain"    | "hurt ache pain bruise sprain bleed bled bitten stung sore blister swollen" | "cure heal recover soothe"
  fall            | "fall"    | "fall fell tumble stumble slip tripped toppled" | "caught land"
  fear            | "fright"  | "fear afraid scare frighten fright terror dread panic worry nervous" | "brave calm"
  debt            | "debt"    | "debt owe bankrupt penniless tax loan" | "paid pay repaid rich"
  loss            | "loss"    | "lost lose loss mislaid misplace vanish disappear missing" | "found find reappear return"
  theft           | "theft"   | "stole stolen steal theft robbed"      | "caught arrest return"
  escape          | "escape"  | "escape fled bolted"                   | "caught return"
  stuck           | "plight"  | "stuck trapped jammed wedged tangled locked" | "free freed loose unstuck rescue"
  hunger          | "hunger"  | "hunger hungry starve"                 | "ate fed dine feast"
  thirst          | "thirst"  | "thirst thirsty"                       | "drank"
  fire            | "fire"    | "fire burn burnt blaze flame ignite scorch" | "douse"
  blast           | "blast"   | "explode burst blast bang erupt"       | "mend repair rebuilt"
  water           | "soaking" | "wet soak drench drown flood leak sank sunk" | "dry rescue"
  damage          | "damage"  | "broke broken smash crack shatter tore torn ripped wreck crash collapse" | "mend fixed repair glued rebuilt"
  quarrel         | "quarrel" | "quarrel argue fight fought feud brawl angry furious rage squabble" | "forgave forgiven truce peace"
  sorrow          | "sorrow"  | "sad wept weep sob lonely unhappy gloom grief sorrow despair woe forlorn" | "cheer happy glad smile"
  smell           | "smell"   | "smell smelly stink stank stench reek" | "wash bathe scrub"
  noise           | "noise"   | "noise noisy din racket snore screech howl shriek" | "hush quiet silence"
  death           | "death"   | "die dead death kill expire slain"     | "revive alive"
  bother          | "trouble" | ""                                     | ""
}

fn is_among(words: Str, word: Word) -> Bool {
  words.words().any(listed => listed == word.spelling or listed == word.stem)
}

pub fn trouble_shown_by(word: Word) -> Trouble? {
  Trouble.all.first_where(trouble => is_among(trouble.signs, word))
}

pub fn Trouble.is_ended_by(self, word: Word) -> Bool {
  claim result == (@remedies.words().has(word.spelling) or @remedies.words().has(word.stem))

  is_among(@remedies, word)
}

// Whether this word of a poem ends the trouble, going by the word after it. "Caught a cold" doesn't
// end a fall, nor "found himself cold" a loss, but any pie will do for hunger.
pub fn Trouble.is_settled_by(self, word: Word, next: Str) -> Bool {
  if not @is_ended_by(word) or next is "no" | "none" | "nothing" | "nobody" { return false }
  if next is "a" | "an" | "some" | "another" { return self is :hunger | :thirst }
  is_discovery = next == "that" or next.ends_with("self") or next.ends_with("selves")
  not (word.stem is "find" | "found" and is_discovery)
}

test "every trouble has a noun that can be scanned" {
  expect Trouble.all.filter(
    trouble => not Dictionary().look_up(trouble.noun).any(word => word.role == :trouble)
  ) == []
}

test "every sign and remedy is in the dictionary, so that its endings are too" {
  words = Trouble.all.flat_map(
    trouble => "{trouble.signs} {trouble.remedies}".words().map(word => "{word}")
  )
  expect words.filter(word => Dictionary().look_up(word).is_empty()) == []
}
