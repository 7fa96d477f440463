# Notes

## Open questions about the spec
- **Whose accent?** The spec says "according to the dictionary". Ours sounds every r, and keeps "cot"
  apart from "caught".
- **May an ending repeat the first line's last word,** as Edward Lear's do? We say no: a word doesn't
  rhyme with itself. It may borrow the second line's.
- **What does reversing the roles mean?** We take it that the program writes four lines, the player
  auditions endings, and the program picks the winner.
- **Is "next time" the next poem or the next run?** Both: the winners are saved.

## Rules that must always hold
1. Every ending that I'm offered rhymes with my first line.
2. Every ending that I'm offered fits a limerick's beat, and the dictionary knows all of its words.
3. Every ending that I'm offered picks up something that my poem really mentions.
4. The program never guesses how a rhyme word sounds. It asks me.
5. What an ending says about itself and its rivals is true.
6. The sort of ending that I've been choosing is the first that I'm offered next time.
7. My winners and the words that I taught aren't lost, by a crash or by a second session.
