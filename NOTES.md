# Notes

## Open questions about the spec
None.

## Rules that must always hold
1. A review counts once for a term, however often it repeats it.
2. A word that's absorbed into a phrase isn't counted again for that occurrence.
3. A term is never on the side of the group that uses it less, and a few reviews can't put it far out.
4. No term overlaps another, or runs off the poster.
5. Every term is either drawn or listed as not fitting.
6. A term that more reviews use is never drawn in smaller type.
7. The reviews are never overwritten by the output, unless the shell redirects it there.
8. An occurrence that a negation reaches counts for the negated term, and never for the plain one.
9. A review counts once for a negated term, in however many ways it words it. A wording that
   hides the negation or a small word in a hyphenated word is another term, as the rules below say.
10. Leaving the apostrophe out of "wasn't", or another negation on the list below, changes nothing in
    the table or the poster.
11. A number straight after "out of" never begins a term.
12. Every `--ignore` either matches a term or is reported, and never both.

## Other rules that a user would notice
- The shop puts each review in a group. The program doesn't guess who is an admirer.
- A term's side goes by its middle, so a wide term that barely leans may lie across the center line.
- Any words are counted, but the variants, the filler words and the negations are English.
- Cells may be separated by commas, semicolons, tabs or bars. Columns and groups are matched whatever
  their case. If two columns' names differ only in case, the first is read.
- The groups take their sides in alphabetical order, with accented letters after z, unless `--left` or
  `--right` says otherwise.
- A row with a blank review is skipped, and doesn't add to its group's size. A review with no group
  is an error, unless both groups are named. Skipped rows are counted on standard error.
- The variants that are folded are case, Latin accents, hyphens, possessives, plurals, -ed and -ing.
  -ly, -er and irregular verbs aren't. Folding goes by spelling, with no dictionary, so it misses a few
  ("menus", "wolves", "freed"), and joins a few that differ ("past" and "paste", "Mary" and "Marie").
- A curly quote, a prime, ´ or ` is read as an apostrophe.
- A term is shown in lower case, in the spelling that the most reviews use. A tie goes to the shorter.
- Filler words, negations, numbers and single ASCII letters aren't terms by themselves.
- A number is one word, even with a point, a comma, a slash or a fraction, as in "2.5", "1/5" or "4½".
- A phrase has two to four words, and doesn't cross punctuation or a line break. The reviews that use
  it, less one, have to be at least a third of the average for its words. Words that any reviewer
  hyphenated are a phrase too, except where that would take a negation from a term that it reaches, or
  where all of them are small words: "one-off" is a term, but "one off" doesn't count for it.
- A number straight after "out of", with no punctuation or line break between, neither begins a phrase
  nor adds to a phrase's reviews. It may be in figures, or a word from "one" to "ten". The words after
  it count as usual. A hyphenated word, such as "5-star", "4-5" or "out-of", is outside this rule.
- Of two phrases that overlap, the longer wins, then the more used, and then the earlier.
- The negations are "not", "no", "never", "cannot", "neither", "nor", "hardly" and any word that ends
  in "n't". Each joins one term, and never crosses punctuation or a line break.
- These whole words, in any case of letters, are read, counted and shown with their apostrophe, in
  `--ignore` too: aint, arent, cant, couldnt, didnt, doesnt, dont, hadnt, hasnt, havent, isnt, mustnt,
  neednt, shant, shouldnt, wasnt, werent, wont, wouldnt. No other word is, nor part of a hyphenated one.
- On the way to its term, a negation passes any number of these, in any order: a, all, an, any, as,
  at, even, feel, much, my, particularly, quite, really, seem, so, that, the, too, very, and a pair of
  "find" or "found" followed by "it", "this" or "them". Any other word stops it, even "felt" or "seems".
- A hyphenated word is one word. There's no negation inside it, and a negation doesn't pass part of it.
  So "never-ending" is apart from "never ending", "not feel-good" from "didn't feel good", and "not
  too-long" from "not too long". Only "not-funny", with "not" right before the term, is folded with
  "not funny".
- `--ignore` drops a term and its variants, but not the longer phrases that have it.
- Each `--ignore` that matches no term gets one line on standard error, in the order given, even if it
  repeats another or has no words. A term is still a match if it's too rare for `--min-reviews`, or if
  another `--ignore` drops it too. The warning changes neither the output nor the exit code.
- The type shrinks until every term fits, but the most used term stays at 32 pixels or more, even if
  smaller type would show more terms. If no size fits them all, it takes the one that shows the most,
  weighted by reviews.
- A term that would be smaller than 12 pixels is listed as not fitting. That isn't an error.
- In a table, a term that's wider than 60 characters sticks out of its column.
- If no term has enough reviews, no poster is written, and the exit code is 1.
- `--out` replaces an existing file, all or nothing. If the reviews come through a pipe, it replaces
  only an earlier poster or table, or an empty file, since any other may have fed the pipe.
