# diffcloud

diffcloud draws a poster of what two groups of readers said about a book. Each word or phrase on it is
called a term. A term's size shows how many reviews use it, and its place from left to right shows which
group favors it.

Build the program with `stet release -o out/diffcloud`, and then draw the sample reviews:

    $ out/diffcloud examples/reviews.csv --title "The Salt Lantern" -o poster.svg
    Drew 105 of 105 terms.

That saves the poster as poster.svg, which any web browser can open and print.

## Making your own poster
Put the reviews in a CSV file in UTF-8, with a `group` column and a `review` column:

    group,review
    admirers,"A slow burn, and worth every page."
    doubters,Too long and too slow.

The program can misread a review, so **look over the terms with `--table` before you print.** A negative
`lean` means that the left group favors the term.

    $ out/diffcloud examples/reviews.csv --table --min-reviews 7
    term        reviews  admirers  doubters    lean
    ending           10         7         3  -0.187
    characters        9         6         3  -0.132
    loved             7         6         1  -0.386
    story             7         5         2  -0.185

- A term needs two reviews, unless `--min-reviews` says otherwise.
- If the file has more than two groups, choose two with `--left` and `--right`.
- `--ignore` leaves a term out. Give it as the table shows it: `--ignore "salt lantern"`, and not
  `--ignore "The Salt Lantern"`. One that matches no term is reported, and the run goes on.
- Terms that don't fit are listed on standard error, and the first of them at the foot of the poster. A
  larger `--width` and `--height` make room for more.

`--help` lists all the options. The exit code is 1 for a problem in the reviews, 2 for a wrong option, a
wrong list or an unreadable file, and 3 if the output can't be written.

### Correcting the terms
`--terms FILE` names a list in UTF-8. Each line is one term, with `|` between the wordings that count
for it. This one, examples/terms.txt, is for the sample:

    # Terms for The Salt Lantern. Each is shown as its first wording.
    Marit
    beautiful | beautifully written | gorgeous
    Unputdownable | couldn't put it down | didn't want it to end
    dull | boring | tedious | not funny
    a waste of time

- A term is shown as its first wording is typed. A wording matches its variants too, such as its plural.
- A wording of several words is kept whole, even in one review. "Mrs. Okafor" also matches "mrs okafor".
- A wording of one word takes nothing out of a phrase. That's why this list has "beautifully written":
  the sample never uses "beautifully" by itself.
- "Not beautiful" and "hardly gorgeous" are one negated term, apart from "beautiful". A wording that
  begins with a negation counts for its own line, so here "wasn't funny" counts for "dull".
- `--ignore` with any of a line's wordings drops the whole term, but not its negated term.
- A wording that's never counted is reported on standard error, as "Unputdownable" is here, and the
  run goes on. A wrong list is refused, with its first line at fault.

### Counts for a spreadsheet
`--table --csv` writes the table as CSV, to standard output or to `--out`. With a poster, `--csv` saves
that CSV beside it, with a row for every term, even those that didn't fit. So `-o window/may.svg --csv`
saves window/may.svg and window/may.csv. The poster then needs an `--out` that doesn't end in `.csv`.

### Which files are replaced
A run replaces only an empty file, an earlier poster or table, or with `--csv` an earlier CSV of counts.
Any other file may be your reviews or your list, so the run exits with 2 and writes nothing. Remove that
file, or choose another name. For example, `may.csv -o may.svg --csv` is refused, since the counts would
replace the reviews. Three things aren't protected:
- A CSV of counts is still replaced if you've only changed its numbers or its order.
- A file is replaced if it's put there after the check, while the poster is being laid out.
- `diffcloud r.csv > r.csv` loses the reviews, since the shell empties the file before the program starts.

## How to read the poster
- **Terms.** "Bored" and "boring" are one term, and "slow burn" isn't also counted as "slow". Once any
  review has "feel-good", "feel good" counts as that word too.
- **Negations.** "Not funny", "hardly funny", "wasnt funny" and "didn't find it funny" are one term,
  apart from "funny". It's shown in the wording that the most reviews use.
- **Ratings.** "Two out of five stars" counts for plain "stars", and so does "five out of five stars".
  Ratings are understood no further than this.
- **Size.** A letter's area is in proportion to the number of reviews that use the term. The type
  shrinks, as far as 32 pixels, until the most used term is drawn, even if rare terms then don't fit.
- **Position** compares the shares of each group's reviews that use the term. To temper small counts,
  both shares are first raised by the weight of one review from each group. So with groups of equal
  size, 2 reviews against 0 stand at 2×, and 18 against 0 at 10×. The table's `lean` is the
  difference of those shares over their sum. A term may be moved a little to make room.

NOTES.md has the finer rules.

## What's proved
The compiler proves these for every run that finishes, though it doesn't rule out a crash. The proofs
start once a review is split into words, and end once each term has its size and place.

- A review counts once for a term, and a word in a phrase isn't counted again. No term appears twice,
  and only `--min-reviews` and `--ignore` drop one.
- A term counts as negated if it follows a negation directly, or with only certain small words between,
  as in "not very funny". The exception is where those words match a line of your list.
- No term starts at a number straight after "out of".
- A word or phrase that matches a line of your list counts for that line alone. No detected phrase splits
  a wording of several words, or adds to it. That last part isn't proved for a wording that overlaps
  another, has a negation in it, or starts at a number after "out of".
- An `--ignore` is picked for a warning if it matches no term, and only then.
- A term's middle is on the side of the group that uses it in a larger share of its reviews, or on the
  center line if the shares are equal. A few reviews can't put it far out, and making room moves it by a
  twelfth of the axis at most.
- A letter's area follows the term's count, so a term that more reviews use never gets smaller type.
- By the program's own letter sizes, no two terms overlap, and all stay between the margins, the
  headings and the axis.
- A term is left out only if its type would be under 12 pixels, if it's over half as wide as the cloud,
  or if there's no room above or below its place. The most used term is drawn if any size of type, from
  32 pixels to the page's largest, would draw it.
- A run saves no file but `--out` and the one CSV beside a poster. Neither is saved until it has passed
  a check, made on every run, that it isn't one of your own files.

## What's only tested
- Reading the reviews and the list is only tested, and so is finding the list's wordings in a review.
- So is everything about English: which words are variants, numbers, filler or negations, which words a
  negation carries past, and which make a phrase. So it isn't proved that two reviews which say the same
  thing count for the same terms. The tests compare phrases, hyphens and lists with a slow, plain model.
- So are the spelling that's shown, the exact lean, finding room beside a term's place, and choosing the
  best size of type.
- So is what's written out: that the SVG, the table, the CSV and the messages show what was decided.
  test/large.py checks the posters, tables and CSVs for 10,000 reviews against counts of its own.
- So are the CSV's name, and the check that tells your own files from an earlier output.
- The letter sizes are those of bold Helvetica, and only the plain ASCII letters are compared with a real
  font. Other scripts are estimated. The SVG holds a term to its width in any font, but not to its height.

## Known limits
- **Complaints can count as praise.** "Wasn't remotely funny", "far from funny" and "not \*funny\*" count
  for "funny", "not funny or moving" for "moving", and "I don't think it's good" for "good". With a
  mangled apostrophe, "did'nt like it" and `didn&#39;t like it` count for "like".
- **Praise can count as a complaint.** "Can't recommend it enough" is one term with "wouldn't
  recommend it".
- **Ratings can mislead.** "5 stars" and "1 star" are both just "star". Once any review has "5-star",
  "2 of 5 stars" and ".5 stars" count for that.
- **One review's hyphen changes every review.** A single "good-but slow" makes "good but" a phrase in all
  of them. But "heartwarming" is apart from "heart-warming", unless your list joins them.
- **"Boring-didn't" is taken for a negation,** as is any word that ends in "n't". So "boring-didn't
  finish" and "didn't finish" are one term, which may be shown with a "boring" that some reviews lack.
- **Some terms are words that nobody meant.** "Kindle™" counts for "kindletm", a zero-width space joins
  two words, and "thats", "im" and "ive" are terms. A closing quote after an s is read as a possessive, so
  `the 'twists' disappointed` may be shown as "twists' disappointed".
- **A tie between spellings goes by bytes,** so "cliches" beats "cliché".
- **Some things can't be terms, even in your list,** such as "not for me", a character named Will, and
  "All the Light We Cannot See".
- **Some exports are refused,** with exit code 1: those with a double quote in an unquoted review, even
  between tabs, lines that end in a carriage return alone, a last line of just a space, a first line of
  `sep=;`, or two columns of the same name.
- **The CSV doesn't guard against a spreadsheet,** which may run a group named "=1+1" as a formula, or
  turn "4-5" into a date.
- **Naming one group with both `--left` and `--right`** exits with 1, though it's a wrong option.

100,000 reviews of 30 words take about 9 seconds and 1.1 GB of memory.
