// The sorts of ending, and the character who speaks for each.
pub table Style | speaker: Str {
  happy         | "the Optimist"
  grim          | "the Undertaker"
  absurd        | "the Surrealist"
  moral         | "the Moralist"
  twist         | "the Turncoat"
  romantic      | "the Matchmaker"
}
