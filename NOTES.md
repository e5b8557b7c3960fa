# Notes

## Rules that must always hold
1. A review counts once for a term, however often it repeats it.
2. A word that's absorbed into a phrase isn't counted again for that occurrence.
3. A term is never on the side of the group that uses it less, and a few reviews can't put it far out.
4. No term overlaps another, or runs off the poster.
5. Every term is either drawn or listed as not fitting.
6. A term that more reviews use is never drawn in smaller type.
7. The reviews and the list are never overwritten by the output, however they reached the run, unless
   the shell redirects it there. That goes for the CSV beside a poster too.
8. An occurrence that a negation reaches counts for the negated term, or for the line of the list that
   has that negation as a wording, and never for the plain term.
9. A review counts once for a negated term, in however many ways it words it. A wording that
   hides the negation or a small word in a hyphenated word is another term, as the rules below say.
10. Leaving the apostrophe out of "wasn't", or another negation on the list below, changes nothing in
    the table or the poster. But a list's first wording is shown as it's typed, even "Couldnt put it down".
11. A number straight after "out of" never begins a term.
12. Every `--ignore` either matches a term or is reported, and never both.
13. A review counts once for a listed term, however many of its wordings it uses, and those words
    count for no other term.
14. Reordering the list's lines changes nothing in the table or the poster.
15. The CSV has just the terms, order and numbers that `--table` alone prints for the same reviews and
    options.
16. The poster is the same with `--csv` as without.
17. Swapping a hyphen for a space changes no count, while some review still has the hyphen. The
    exceptions are those below, for overlaps, negations, small words, ratings and listed wordings.
18. The table's first term is drawn whenever some size of type, from 32 pixels up, would draw it.

## Other rules that a user would notice
- The shop puts each review in a group. The program doesn't guess who is an admirer.
- A term's side goes by its middle, so a wide term that barely leans may lie across the center line.
- Any words are counted, but the variants, the filler words and the negations are English.
- Cells may be separated by commas, semicolons, tabs or bars. If just one of those gives the first row
  both of the wanted columns, it's the separator. Otherwise that's guessed from the first 20 rows.
- Columns and groups are matched whatever their case. If two columns' names differ only in case, the
  first is read.
- The groups take their sides in alphabetical order, with accented letters after z, unless `--left` or
  `--right` says otherwise.
- A row with a blank review is skipped, and doesn't add to its group's size. A review with no group
  is an error, unless both groups are named. Skipped rows are counted on standard error.
- The variants that are folded are case, Latin accents, hyphens, possessives, plurals, -ed and -ing.
  -ly, -er and irregular verbs aren't. Folding goes by spelling, with no dictionary, so it misses a few
  ("menus", "wolves", "freed"), and joins a few that differ ("past" and "paste", "Mary" and "Marie").
- A curly quote, a prime, ´ or ` is read as an apostrophe.
- An apostrophe straight after a word's final s, and followed by spaces and another word on the same
  line, is a possessive and not punctuation, in reviews, wordings and `--ignore`. It's shown inside a
  term, as in "sisters' secret", but not at its end.
- A term that isn't listed is shown in lower case, in the spelling that the most reviews use. A tie
  goes to the shorter.
- Filler words, negations, numbers and single ASCII letters aren't terms by themselves.
- A number is one word, even with a point, a comma, a slash or a fraction, as in "2.5", "1/5" or "4½".
- A detected phrase has two to four words, and doesn't cross punctuation or a line break. The reviews
  that use it, less one, have to be at least a third of the average for its words.
- Once any review hyphenates some words, however many, those words or their variants with spaces count
  as that one word: alone, in a longer phrase, and toward making that a phrase. They don't where that
  would take a negation from a term that it reaches, or where all of them are small words: "one-off" is
  a term, but "one off" doesn't count for it.
- Of two such sets of spaced words that overlap, the one with more words wins, then the one that more
  reviews use, with hyphens or without, and then the earlier. A word that's typed with hyphens is never
  split.
- Where such a set has a negation that reaches "too", "well", "nothing" or a number from "one" to "ten",
  it can only count alone, since that word may begin the negation's term.
- A number straight after "out of", with no punctuation or line break between, neither begins a phrase
  nor adds to a phrase's reviews. It may be in figures, or a word from "one" to "ten". The words after
  it count as usual. A hyphenated word, such as "5-star", "4-5" or "out-of", is outside this rule.
- Of two detected phrases that overlap, the longer wins, then the more used, and then the earlier.
- The negations are "not", "no", "never", "cannot", "neither", "nor", "hardly" and any word that ends
  in "n't". Each joins one term, and never crosses punctuation or a line break.
- These whole words, in any case of letters, are read, counted and shown with their apostrophe, in
  `--ignore` too: aint, arent, cant, couldnt, didnt, doesnt, dont, hadnt, hasnt, havent, isnt, mustnt,
  neednt, shant, shouldnt, wasnt, werent, wont, wouldnt. No other word is, nor part of a hyphenated one.
- On the way to its term, a negation passes any number of these, in any order: a, all, an, any, as,
  at, even, feel, much, my, particularly, quite, really, seem, so, that, the, too, very, and a pair of
  "find" or "found" followed by "it", "this" or "them". Any other word stops it, even "felt" or "seems".
- A hyphenated word is one word. There's no negation inside it, and a negation doesn't pass part of it.
  So "never-ending" is apart from "never ending", "not feel-good" from "didn't feel good", and "not
  too-long" from "not too long". Only "not-funny", with "not" right before the term, is folded with
  "not funny".
- "Never before seen" is apart from "never-before-seen", though its negation reaches no term. "Not to be
  missed" does count for "not-to-be-missed".
- `--ignore` drops a term and its variants, but not the longer phrases that have it.
- Each `--ignore` that matches no term gets one line on standard error, in the order given, even if it
  repeats another or has no words. A term is still a match if it's too rare for `--min-reviews`, or if
  another `--ignore` drops it too. The warning changes neither the output nor the exit code.
- The type shrinks until every term fits, but the most used term stays at 32 pixels or more, even if
  smaller type would show more terms. If no size fits them all, it takes the one that shows the most,
  weighted by reviews, of those that draw the table's first term, or of all if none does.
- It shrinks by a sixteenth at a time. Only if none of those sizes draws the first term does it try
  every other size, down to 32 pixels.
- A term that would be smaller than 12 pixels is listed as not fitting. That isn't an error.
- In a table, a term that's wider than 60 characters sticks out of its column.
- If no term has enough reviews, no poster is written, and the exit code is 1.
- A run replaces only an empty file, an earlier poster or table, or with `--csv` an earlier CSV of
  counts, and does so all or nothing. For any other file, at `--out` or beside it, it exits with 2 and
  writes neither file. If it can't read the file to tell, the exit code is 3.
- A table or a CSV with other rows added doesn't count as an earlier one. Nor does an output that can be
  read as reviews of the run's two groups, or has a line that's a wording of the run's list (rule 7).
- Devices and pipes are written to. So are `/dev/stdout` and `/dev/stderr` when the shell has sent them
  to a file, though if the reviews are piped, that file has to be one that could be replaced.

### The CSV that `--csv` writes
- It's UTF-8 with no byte order mark, and each row ends with a line feed. A cell is quoted only if it
  has a comma, a double quote, a line feed or a carriage return. A group's name is written as it is,
  even with a line break or another character that the table can't show.
- A cell that a spreadsheet would run as a formula or turn into a date, such as "=1+1", stays as it is.
- With `--table` and no terms, it has just its first row. With a poster and no terms, neither file is
  written.
- A dot that begins the poster's name isn't an ending, so `.may` gets `.may.csv`. If `--out` is a link,
  the CSV is beside the link.
- The poster is saved first, and the terms that didn't fit are listed. If the CSV then can't be written,
  or a link makes it the same file as the poster, the new poster stays and the exit code is 3.

### The list that `--terms` names
- Each line is one term, with its wordings between bars. Blank lines are skipped, and so are those that
  begin with `#`, even after spaces. A line ends at any kind of line break.
- The term is shown as its first wording is typed, even if no review uses that one, and is sorted as
  if in lower case. `--min-reviews` goes by the joined count.
- A wording matches whole words and their variants. It may have any length, and small words anywhere.
- Between two of its words, a review may have the wording's own punctuation, all of it, or none. Spaces
  and the punctuation at a wording's ends make no difference. No wording crosses a line break.
- A wording of several words, hyphenated or not, is kept whole wherever it matches, and beats a
  detected phrase, or spaced words that a review hyphenates. Of two that overlap, the one with more
  words wins, and then the earlier in the review. The parts of a hyphenated word count as words there.
  Phrases are detected as without the list.
- A wording of one word takes nothing out of a phrase.
- A hyphenated wording has the limits of a hyphenated word: "one-off" doesn't match "one off", and
  "never-ending" doesn't match "never ending". "Not-funny" is the wording "not funny".
- The negations of a line's wordings are one negated term, shown as the most reviews word it, in lower
  case and with no punctuation. If "too long" is listed, "not too long" is its negation, and so is
  apart from "not long".
- A wording that begins with a negation matches every way of negating the same words, and those count
  for its own line. Where a review negates them, the words that it reaches are kept whole if they're
  several. They alone give its length and its place, when it overlaps another.
- `--ignore` with any of a line's wordings drops its term, and with the negation of any, its negated
  term. Neither drops the other.
- Each wording that's never counted, plain or negated, gets one line on standard error, in the list's
  order, before those for `--ignore`. One that's typed twice alike on its line is reported once.
  `--min-reviews` and `--ignore` make no difference to that.
- A list is refused, with exit code 2 and its first line at fault, for a wording that's empty, has no
  word that could be a term, has a negation after its start, or is a variant of one on an earlier line,
  whatever their punctuation. So is a line with a wording and any way of negating it, even
  `very funny | not funny`. The list is checked before the reviews are read.
