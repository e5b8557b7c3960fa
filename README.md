# diffcloud

Draws a poster of what two groups of readers said about a book. A term's size shows how many reviews
use it, and its place from left to right shows which group favors it.

Build it with `stet release -o out/diffcloud`, and try it on the sample:

    out/diffcloud examples/reviews.csv --title "The Salt Lantern" -o poster.svg
    out/diffcloud examples/reviews.csv --left doubters --ignore book --min-reviews 3 -o poster.svg
    out/diffcloud examples/reviews.csv --table

The reviews are a CSV file in UTF-8, with a `group` column and a `review` column:

    group,review
    admirers,"A slow burn, and worth every page."
    doubters,Too long and too slow.

If it has more than two groups, choose with `--left` and `--right`. Terms that don't fit are listed
on standard error, and the first of them at the foot of the poster. A larger `--width` and `--height`
make room for more. `--help` has all the options. The exit code is 1 for a problem in the reviews, 2
for a wrong option or an unreadable file, and 3 if the output can't be written.

## How to read the poster
- **Terms** are words and phrases. "Bored" and "boring" are one term, "slow burn" isn't also counted
  as "slow", and "not funny" isn't counted as "funny". By default, a term needs two reviews.
- **Negations.** "Not funny", "hardly funny" and "didn't find it funny" are one term, for `--ignore`
  too, shown in the wording that the most reviews use. But a negation joins only one term, and reaches
  it only past a few small words, which NOTES.md lists. So "I don't think it's good" still counts for
  "good", and "not funny or moving" for "moving". **Look over the `--table` before you print.**
- **Size.** A letter's area is in proportion to the number of reviews that use the term.
- **Position** compares the shares of each group's reviews that use the term. To temper small counts,
  both shares are first raised by the weight of one review from each group. So with groups of equal
  size, 2 reviews against 0 stand at 2×, and 18 against 0 at 10×. The table's `lean` is the
  difference of those shares over their sum. Packing may move a term along the axis by up to a
  twelfth of the axis's length.

## What's proved
- Adding a review to the counts adds exactly one for each term that's found in it, however often it
  repeats.
- When a clause is cut into phrases and single words, each word lands in exactly one piece.
- Given its counts, a term leans toward the group with the larger share, and is even only if the
  shares are equal. A term that n reviews use leans by at most n / (n + 2), rounded up to a thousandth.
- In the layout, no two terms' boxes overlap or leave the cloud's area. A term's middle is on the side
  that it leans to, and an even term is centered on the line. The packer never moves more of a box
  across the line than was there to begin with.
- The layout gives every term a place or reports that it didn't fit, and a term that more reviews use
  never gets smaller type.

## What's only tested
- Reading the CSV, splitting words, folding variants, choosing phrases, and passing those on to be
  counted.
- Which term a negation reaches, and that all its wordings are one term. The tests draw reviews from
  every negation and every word that it passes.
- That the packer finds room where there is some.
- That the SVG and the list show what the layout decided. test/large.py checks both against its own
  counts, for 10,000 reviews.
- The sizes of the letters. They're those of bold Helvetica, and are estimates outside the Latin
  alphabet. The SVG holds each term to its measured width in any font, but not to its height.

## What's checked on each run
Before it saves, a run checks that `--out` isn't the file of reviews. If they came through a pipe, it
checks that `--out` doesn't have their columns. It's proved that no file is changed unless that check
has passed, and the check itself is tested. It can't see two cases:
- The shell writes over the reviews, as in `diffcloud r.csv > r.csv`.
- The piped file gets its columns only on the way, as in `xlsx2csv r.xlsx | diffcloud -o r.xlsx`.

100,000 reviews of 30 words take about 9 seconds and 1.1 GB of memory.
