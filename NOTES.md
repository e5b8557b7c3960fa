# Notes

## Rules that must always hold
1. A review counts once for a term, however often it repeats it, and however many of its variants, its
   ways of negating or its listed wordings it uses.
2. A word that's absorbed into a phrase, or that counts for a listed term, isn't counted again for that
   occurrence.
3. An occurrence that a negation reaches counts for the negated term, or for the line of the list that
   has that negation as a wording, and never for the plain term.
4. Leaving the apostrophe out of a negation that's named under "Negations" changes nothing in the table
   or the poster, except in a list's first wording, which is shown as it's typed.
5. Swapping a hyphen for a space changes no count while some review still has the hyphen, but for the
   exceptions under "Hyphens".
6. A number straight after "out of" never begins a term.
7. Every `--ignore` either matches a term or is reported, and never both.
8. Reordering the list's lines changes nothing in the table or the poster.
9. A term is never on the side of the group that uses it less, and a few reviews can't put it far out.
10. No term overlaps another, or runs off the poster.
11. A term that more reviews use is never drawn in smaller type.
12. Every term is either drawn or listed as not fitting. The table's first term is drawn whenever some
    size of type, from 32 pixels up, would draw it.
13. `--csv` leaves the poster the same, and the CSV has just the terms, order and numbers that `--table`
    alone prints for the same reviews and options.
14. No output overwrites the reviews or the list, however they reached the run, unless the shell
    redirects it there.

## Other rules that a user would notice

### The file of reviews
- Cells may be separated by commas, semicolons, tabs or bars. If just one of those gives the first row
  both of the wanted columns, it's the separator. Otherwise that's guessed from the first 20 rows.
- Columns and groups are matched whatever their case. If two columns' names differ only in case, the
  first is read.
- The groups take their sides in alphabetical order, with accented letters after z, unless `--left` or
  `--right` says otherwise.
- A row with a blank review is skipped, and doesn't add to its group's size. A review with no group
  is an error, unless both groups are named. Skipped rows are counted on standard error.

### Words and phrases
- Any words are counted, but the variants, the filler words and the negations are English.
- The variants that are folded are case, Latin accents, possessives, plurals, -ed and -ing. -ly, -er and
  irregular verbs aren't. Folding goes by spelling, with no dictionary, so it misses a few ("menus",
  "wolves", "freed"), and joins a few that differ ("past" and "paste", "Mary" and "Marie").
- A curly quote, a prime, ´ or ` is read as an apostrophe.
- An apostrophe straight after a word's final s, and followed by spaces and another word on the same
  line, is a possessive and not punctuation, in reviews, wordings and `--ignore`. So "James' prose" is
  "James's prose". It's shown inside a term, as in "sisters' secret", but not at its end.
- A term that isn't listed is shown in lower case, in the spelling that the most reviews use. A tie
  goes to the one with fewer bytes of UTF-8, and then to the first in the order of those bytes.
- Filler words, negations, numbers and single ASCII letters aren't terms by themselves.
- A number is one word, even with a point, a comma, a slash or a fraction, as in "2.5", "1/5" or "4½".
- A detected phrase has two to four words, and doesn't cross punctuation or a line break. The reviews
  that use it, less one, have to be at least a third of the average for its words.
- Of two detected phrases that overlap, the longer wins, then the more used, and then the earlier.
- The number of rule 6 is in figures, or is a word from "one" to "ten", with no punctuation or line break
  since "out". It doesn't add to a phrase's reviews either.

### Negations
- The negations are "not", "no", "never", "cannot", "neither", "nor", "hardly" and any word that ends
  in "n't". Each joins one term, and never crosses punctuation or a line break.
- These whole words, in any case of letters, are read, counted and shown with their apostrophe, in
  `--ignore` too: aint, arent, cant, couldnt, didnt, doesnt, dont, hadnt, hasnt, havent, isnt, mustnt,
  neednt, shant, shouldnt, wasnt, werent, wont, wouldnt. That's so even where the rare noun "cant" or
  "wont" was meant. No other word gains one, and nor does part of a hyphenated word.
- On the way to its term, a negation passes any number of these, in any order: a, all, an, any, as,
  at, even, feel, much, my, particularly, quite, really, seem, so, that, the, too, very, and a pair of
  "find" or "found" followed by "it", "this" or "them". Any other word stops it, even "felt" or "seems".

### Hyphens
Once any review hyphenates some words, however many, those words or their variants with spaces count as
that one word: alone, in a longer phrase, and toward making that a phrase. The exceptions are these:
- **Overlaps.** A word that's typed with hyphens is never split. Of two sets of spaced words that
  overlap, the one with more words wins, then the one that more reviews use, with hyphens or without,
  and then the earlier. A listed wording of several words beats any set.
- **Small words.** Spaced words that are all small don't count: "one-off" is a term, but "one off" isn't.
- **Ratings.** Spaced words don't count where that would break rule 6. A hyphenated word, such as
  "5-star", "4-5" or "out-of", is outside that rule.
- **A hyphenated word hides its parts from negations.** None of its parts is one, though the whole word
  is if it ends in "n't", as "boring-didn't" does. Nor does a negation pass part of it. So
  "never-ending" is apart from "never ending", "not feel-good" from "didn't feel good", and "not
  too-long" from "not too long". Only "not-funny", with "not" right before the term, is "not funny".
- **Spaced words with a negation** don't count where that would take the negation from a term that it
  reaches. Where it reaches "too", "well", "nothing" or a number from "one" to "ten", they can count
  alone, but not in a longer phrase. "Not to be missed" counts for "not-to-be-missed", but "never
  before seen" is apart from "never-before-seen".

A hyphenated wording in the list has the same limits, so "one-off" doesn't match "one off".

### `--ignore`
- It drops a term and its variants, but not the longer phrases that have it. Any way of negating a term
  drops the negated term, and not the plain one. That goes for the negation of any of a line's wordings.
- Each one that matches no term gets one line on standard error, in the order given, even if it repeats
  another or has no words. A term is still a match if it's too rare for `--min-reviews`, or if another
  `--ignore` drops it too.

### The list that `--terms` names
- Blank lines are skipped, and so are those that begin with `#`, even after spaces. A line ends at any
  kind of line break.
- A term is shown as its first wording even if no review uses that one, and is sorted as if in lower
  case. `--min-reviews` goes by the joined count.
- A wording matches whole words. It may have any length, and small words anywhere.
- Between two of its words, a review may have the wording's own punctuation, all of it, or none. Spaces
  and the punctuation at a wording's ends make no difference. No wording crosses a line break.
- A wording of several words beats a detected phrase, though its words still help to make that a phrase
  elsewhere. Of two wordings that overlap, the one with more words wins, and then the earlier in the
  review. The parts of a hyphenated word count as words there.
- A line's negated term is shown as the most reviews word it, in lower case and with no punctuation. If
  "too long" is listed, "not too long" is its negation, and so is apart from "not long".
- A wording that begins with a negation matches every way of negating the same words. Where a review
  negates them, the words that it reaches are kept whole if they're several. They alone give its length
  and its place, when it overlaps another.
- Each wording that's never counted, plain or negated, gets one line on standard error, in the list's
  order, before those for `--ignore`. One that's typed twice alike on its line is reported once.
  `--min-reviews` and `--ignore` make no difference to that.
- A list is refused for a wording that's empty, has no word that could be a term, has a negation after
  its start, or is a variant of one on an earlier line, whatever their punctuation. So is a line with a
  wording and any way of negating it, even `very funny | not funny`. The list is checked before the
  reviews are read.

### The poster and the table
- A term's side goes by its middle, so a wide term that barely leans may lie across the center line.
  Moving it to make room never puts more of it across.
- A term that n reviews use leans by n / (n + 2) at most, rounded up to a thousandth.
- The type shrinks by a sixteenth at a time until every term fits, but the most used term stays at 32
  pixels or more. Only if none of those sizes draws that term is every other size tried. If no size
  fits them all, it takes the one that shows the most, weighted by reviews, of those that draw that
  term, or of the sixteenths if none does.
- A term that would be smaller than 12 pixels is listed as not fitting. That isn't an error.
- If no term has enough reviews, neither a poster nor its CSV is written, and the exit code is 1.
- In a table, a term that's wider than 60 characters sticks out of its column.

### The CSV that `--csv` writes
- It's UTF-8 with no byte order mark, and each row ends with a line feed. A cell is quoted only if it
  has a comma, a double quote, a line feed or a carriage return. A group's name is written as it is,
  even with a line break or another character that the table can't show.
- With `--table` and no terms, it has just its first row.
- A dot that begins the poster's name isn't an ending, so `.may` gets `.may.csv`. If `--out` is a link,
  the CSV is beside the link.
- The poster is saved first, and the terms that didn't fit are listed. If the CSV then can't be written,
  or a link makes it the same file as the poster, the new poster stays and the exit code is 3.

### Replacing files
- A file is replaced all or nothing. If it can't be read, to tell whether it may be replaced, the exit
  code is 3.
- A table or a CSV with other rows added doesn't count as an earlier output. Nor does any output that can
  be read as reviews of the run's two groups, or has a line that's a wording of the run's list (rule 14).
- Devices and pipes are written to. So are `/dev/stdout` and `/dev/stderr` when the shell has sent them
  to a file, though if the reviews are piped, that file has to be one that could be replaced.
