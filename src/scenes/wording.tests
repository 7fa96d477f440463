// What the program prints, where several files of scenes expect it.
import ../word { Role }

pub const greeting = """
  Wanted, a Fifth Line. Type /swap to reverse the roles, or /help for more.

  Type the first four lines of a limerick.
  """

pub const who_gets_it =
  `Who gets the part? Type a number, "more", "none", or an ending of your own.`

pub const try_again = `Type "more" to try again, "none", or an ending of your own.`
pub const nobody_fits = "Nobody fits that. Type /any to drop the directions."
pub const no_line = "There's no line to change just now."
pub const spoiled_by_line = "no longer fits the poem, since a line has been changed."

pub const no_rhyme_for_orange = """
  Nothing in my dictionary rhymes with "orange". If you know a word that does,
  /teach it to me.
  Type "more" to try again, "none", or an ending of your own.
  """

// All that's printed for a poem whose first line ends on "orange".
pub fn orange_output(reading: Str) -> Text {
  "{greeting}\n\nThe beat:\n{reading}\n\n{no_rhyme_for_orange}\n"
}

// The reply to an accepted direction, in a poem that ends its first line on "orange".
pub fn wanted_for_orange(wanted: Str) -> Text { "Wanted: {wanted}.\n{no_rhyme_for_orange}\n" }

pub fn sound_question(spelling: Str) -> Text {
  """
    What does "{spelling}" sound like? Type a word that rhymes with it, "nothing" if
    none does, or "skip".
    """
}

pub fn syllables_question(offer: Str) -> Text {
  """
    How does it divide into syllables? Put the stressed one in capitals, as in
    ba-NAN-a. Press Enter for {offer}.
    """
}

pub fn role_question(offer: Role) -> Text {
  """
    And what is it: person, name, creature, thing, trouble, place, other? Press
    Enter for {offer}.
    """
}

// The rest of a lesson once the sound is given, if the player agrees to the syllables on offer.
pub fn lesson_after_sound(syllables: Str, role: Role) -> Text {
  """
    {syllables_question(syllables)}
    {role_question(role)}
    Noted: {syllables}.
    """
}
