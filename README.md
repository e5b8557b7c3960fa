# diffcloud

Draws a poster of what two groups of readers said about a book. A term's size shows how many reviews
use it, and its place from left to right shows which group favors it.

Build it with `stet release -o out/diffcloud`, and try it on the sample:

    out/diffcloud examples/reviews.csv --title "The Salt Lantern" -o poster.svg
    out/diffcloud examples/reviews.csv --left doubters --ignore book --min-reviews 3 -o poster.svg
    out/diffcloud examples/reviews.csv --table
    out/diffcloud examples/reviews.csv --terms examples/terms.txt -o poster.svg
    out/diffcloud examples/reviews.csv -o poster.svg --csv

The reviews are a CSV file in UTF-8, with a `group` column and a `review` column:

    group,review
    admirers,"A slow burn, and worth every page."
    doubters,Too long and too slow.

If it has more than two groups, choose with `--left` and `--right`. Terms that don't fit are listed
on standard error, and the first of them at the foot of the poster. A larger `--width` and `--height`
make room for more. `--help` has all the options. The exit code is 1 for a problem in the reviews, 2
for a wrong option, a wrong list or an unreadable file, and 3 if the output can't be written.

A run replaces only an empty file, an earlier poster or table, or with `--csv` an earlier CSV of
counts. Any other file may be your reviews or your list, so the run exits with 2 and writes nothing.
Remove the file, or choose another name.

An `--ignore` that matches no term is reported on standard error, and the run goes on. Give the term
as `--table` shows it: `--ignore "salt lantern"`, and not `--ignore "The Salt Lantern"`.

## Counts for a spreadsheet
`--table --csv` writes the table as CSV, to standard output or to `--out`:

    term,reviews,admirers,doubters,lean
    ending,10,7,3,-0.187
    characters,9,6,3,-0.132

With a poster, `--csv` saves that beside it, with a row for every term, even those that didn't fit.
So `-o window/may.svg --csv` saves window/may.svg and window/may.csv, and the same command later
replaces both. It needs an `--out` that doesn't end in `.csv`.

Name the poster differently from the reviews. `may.csv -o may.svg --csv` is refused, with nothing
written, since the counts would replace the reviews. A CSV of counts is still replaced if you've only
changed its numbers or its order, so keep a spreadsheet that you've edited under another name.

## Correcting the terms
`--terms FILE` names a list in UTF-8. Each line is one term, with `|` between the wordings that count
for it. This one, examples/terms.txt, is for the sample:

    # Terms for The Salt Lantern. Each is shown as its first wording.
    Marit
    beautiful | beautifully written | gorgeous
    Unputdownable | couldn't put it down | didn't want it to end
    dull | boring | tedious | not funny
    a waste of time

- A term is shown as its first wording is typed. A wording matches its variants too.
- A wording of several words is kept whole, even in one review. "Mrs. Okafor" also matches "mrs okafor".
- A wording of one word takes nothing out of a phrase. That's why this list has "beautifully written":
  the sample never uses "beautifully" by itself.
- "Not beautiful" and "hardly gorgeous" are one negated term, apart from "beautiful". A wording that
  begins with a negation counts for its own line, so here "wasn't funny" counts for "dull".
- `--ignore` with any of a line's wordings drops the whole term, but not its negated term.
- A wording that's never counted is reported on standard error, as "Unputdownable" is here, and the
  run goes on. A wrong list is refused, with its first line at fault. NOTES.md has all the rules.

## How to read the poster
- **Terms** are words and phrases. "Bored" and "boring" are one term, "slow burn" isn't also counted
  as "slow", and "not funny" isn't counted as "funny". By default, a term needs two reviews.
- **Hyphens.** Once any review has "feel-good", "feel good" counts as that word, even in a longer
  phrase. But "never-ending" is apart from "never ending", and NOTES.md has a few more exceptions.
- **Negations.** "Not funny", "hardly funny" and "didn't find it funny" are one term, for `--ignore`
  too, shown in the wording that the most reviews use. But a negation joins only one term, and reaches
  it only past a few small words, which NOTES.md lists. So "I don't think it's good" still counts for
  "good", and "not funny or moving" for "moving". **Look over the `--table` before you print.**
- **Missing apostrophes.** "Wasnt", "didnt" and the others that NOTES.md lists are read and shown as
  "wasn't" and "didn't". "Cant" and "wont" are always read so, even where the rare noun was meant.
- **Possessives.** "James' prose" is the same as "James's prose". A closing single quote after an s is
  read the same way, and not as punctuation, so `the 'twists' disappointed` may count for a phrase
  that's shown as "twists' disappointed".
- **Ratings.** A number straight after "out of" never begins a term, so "two out of five stars" counts
  for plain "stars", and so does "five out of five stars". Ratings are understood no further than this.
- **Size.** A letter's area is in proportion to the number of reviews that use the term. The type
  shrinks, as far as 32 pixels, until the most used term is drawn, even if rare terms then don't fit.
- **Position** compares the shares of each group's reviews that use the term. To temper small counts,
  both shares are first raised by the weight of one review from each group. So with groups of equal
  size, 2 reviews against 0 stand at 2×, and 18 against 0 at 10×. The table's `lean` is the
  difference of those shares over their sum. Packing may move a term along the axis by up to a
  twelfth of the axis's length.

## What's proved
The proofs start from each review's words, and end at the point where each term is drawn. They cover
the runs that finish, and don't rule out a crash.

A review is cut into *pieces*, each a phrase or a single word. Which words are variants, small words or
negations, and which make a phrase, is only tested. So it isn't proved that two reviews which say the
same thing count for the same terms.

- **Counts.** Each word is in exactly one piece, and only a whole piece is counted. A review counts once
  for a term, however many of its pieces are that term. Every piece that isn't all small words is a
  term, and no term appears twice. Only `--min-reviews` and `--ignore` drop one.
- **The list.** A piece that matches a line of the list counts for that line, and for no other term. A
  wording of several words is kept whole: no detected phrase splits it or adds to it, though a negation
  may come before it. That isn't proved for a wording that overlaps another, has a negation in it, or
  starts at a number straight after "out of". Finding the wordings, and which line a piece matches, are
  only tested.
- **Negations.** A word that a negation reaches is in the same piece as that negation, unless it's a
  small word such as "only". The piece counts for the negated term, however the negation is worded,
  unless it matches a line of the list. No plain term starts where a negation reaches, not even a
  phrase such as "well written". A hyphenated word is one word here.
- **Ratings.** No term starts at a number straight after "out of". Recognizing those numbers is only
  tested.
- **`--ignore`.** An `--ignore` is picked for a warning if it matches no term, however rare, and only
  then. Printing the warning is only tested.
- **Sides.** A term leans toward the group in which a larger share of reviews use it, and is even only
  if the shares are equal. A term that n reviews use leans by at most n / (n + 2), rounded up to a
  thousandth. Its middle is on the side that it leans to, though a wide term may lie across the center
  line. An even term is centered on that line. Packing moves a term by a twelfth of the axis at most,
  and never puts more of it across the line.
- **Sizes.** A letter's area is in proportion to the term's reviews, with the size rounded down. So a
  term that more reviews use never gets smaller type. None is drawn smaller than 12 pixels.
- **No overlap.** As measured, no two terms' letters overlap on the page, and all are between the
  margins, below the space for the headings and above the axis.
- **What's left out.** Every term gets a place, or is among those that didn't fit. A term is left out
  only if its type would be under 12 pixels, if the terms before it leave no room above or below its
  place on the axis, or if it's over half as wide as the cloud. The most used term is drawn if any size
  of type, from 32 pixels to the page's largest, would draw it. A size does, unless the term is then
  about that wide, or about as tall as the cloud.
- **Files.** A run saves no file but `--out` and, for a poster with `--csv`, one file for the counts.
  That file's name is only tested.

## What's only tested
- Reading the CSV, splitting words, and folding variants, which decides what counts as the same term,
  for `--ignore` too.
- Which words are small words, negations or passed by one. The tests draw reviews from every negation
  and every word that it passes. They also check that a negation joins nothing that it doesn't reach.
- That a negation reads the same with no apostrophe. The tests draw reviews with each word on the list.
- Which runs of words are phrases, and so where a negated term ends, and that a number after "out of"
  doesn't help to make one. The tests compare those with a plain model.
- That spaced words count as their hyphenated word does, and which of two such sets wins. The tests draw
  reviews with hyphens anywhere, and compare them with the same reviews fully hyphenated.
- Reading and refusing a list, where its wordings match, which of two wins, what a negated one counts
  for, and which are reported. The tests compare those with the same model on drawn lists, and check
  that shuffling the lines changes nothing. test/large.py tries a list of 750 lines.
- Which spelling is shown, and the exact lean.
- That the packer finds room beside a term's own place, and that the best size of type is chosen.
- That the command hands each step's result to the next, and that the SVG, its scales, the table and
  both lists of what didn't fit show what was decided. test/large.py checks those against its own
  counts, for 10,000 reviews with phrases, variants and negations, on six sizes of page.
- That the CSV has just the table's terms, order and numbers, that its cells are quoted rightly, and
  that `--csv` leaves the poster the same. The tests compare those on drawn reviews, and test/large.py
  does on 10,000.
- The sizes of the letters. They're those of bold Helvetica, and are estimates for all but ASCII
  letters and their accented forms. Only the plain ASCII ones are compared with a real font's. The SVG
  holds each term and heading to its measured width in any font, but not to its height.

## What's checked on each run
Before it saves, a run checks that neither `--out` nor the CSV beside it is the file of reviews or the
list of terms. It also checks that each is new, empty, or an earlier poster or table, or with `--csv`
an earlier CSV of counts. It's proved that no file is saved until these checks have passed for it. The
checks themselves are only tested, and they don't protect:
- a file that's put there between the check and the save, while the poster is laid out
- a file that the shell redirects to: `diffcloud r.csv > r.csv` empties the reviews before the program
  starts.

100,000 reviews of 30 words take about 9 seconds and 1.1 GB of memory.
