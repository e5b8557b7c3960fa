# Reviews

## 2027-01-09, at 806a127
Tried on the built program:
- Hyphens, negations, ratings, possessives and other scripts, with and without a list.
- About 25,000 drawn sets of reviews, some 5,500 of them with a list that was accepted. None panicked or
  repeated a term, reordering the reviews and the list changed nothing, and `--ignore` with a term as
  the table shows it dropped just that term.
- `--csv` with 29 odd names for `--out`, a folder in the CSV's place, piped reviews twice over, the
  program piped into itself, and reviews that were doubled, cut short or replaced during the run.
- Markup and control characters in the title and the list. The SVG stayed well formed.
- 100,000 reviews with 50,000 terms (13 s, or 19 s with a list of 15,000 lines), a review of 100,000
  words, and a word of a million letters. Every term that didn't fit had its row.

### Bugs, worst first
**1. A hyphen splits the same words into different terms, which can land on opposite sides.**
Four admirers write `A feel-good story.` and four doubters write `A feel good story.` With `--table`:

    term             reviews  admirers  doubters    lean
    feel good              4         0         4   0.500
    feel-good story        4         4         0  -0.500
    story                  4         0         4   0.500

All eight say the same, and NOTES.md says that hyphens are folded and that words which a review
hyphenated are a phrase too. So every term should be 4 against 4, with a lean of 0, as it is when all
eight have the hyphen or none does. Instead the poster says, with no warning, that only doubters used
"feel good" and "story". `Laugh-out-loud funny.` against `Laugh out loud funny.`, twice each, does the
same, and gives "funny" to the doubters alone. So does `Blink-and-you-miss-it.` against its five words.

A term can also vanish. Two admirers write `A slow-burn romance.` and `A slow burn romance.`, and six
doubters write `Slow.` The table has only "slow". Both admirers should count for the same terms, but
"slow-burn romance", "slow burn" and "romance" get one review each, so all three are dropped. With five
doubters it's right: "slow burn romance", 2.

**2. The reviews are overwritten if they're saved again during the run.** Let may.csv be the sample's
rows 2,000 times over, so that the run takes more than a second.

    (sleep 1; sed -i 's/Marit/Marit/' may.csv) & diffcloud may.csv -o may.svg --csv

It should exit with 2 and write nothing, as it does without the `sed` (NOTES.md, rule 7). It exited
with 0, and may.csv held the counts, with the reviews gone. `may.csv --table -o may.csv` loses them in
the same way. This takes both the wrong name and a save that replaces the file, as many editors' do.

**3. The reviews are overwritten if they come by a large here-string.** Let may.csv be the sample's rows
20 times over (107 KB). In bash 5.2:

    diffcloud -o may.svg --csv <<< "$(cat may.csv)"

It should be refused (rule 7), as the same command is for the 5 KB sample. It exited with 0, and may.csv
held the counts.

**4. A possessive that ends in an apostrophe doesn't match a wording.** The list is `James's prose`, and a
review is `James' prose.` A wording matches its variants, and possessives are variants, so that should
count. It counted for "james" and "prose", and the wording was reported as matching no review. Likewise
`sister's secret` misses `the sisters' secret`, with no warning if another review matches.

**5. Two small ones.**
- `--left admirers --right Admirers` exits with 1. That's wrong whatever the reviews say, and README.md
  gives 2 for a wrong option.
- `Cliché.` and `Cliches.`, in one review each, are shown as "cliches". NOTES.md gives a tie to the
  shorter, which is "cliché".

### For the owner to decide
Each of these was seen, and is allowed by README.md or NOTES.md, or left open there.
- **`--csv` replaces a file that the user never named, even one of reviews.** The program refuses reviews
  that aren't UTF-8, so a shop may convert may.csv to may-utf8.csv. Then `may-utf8.csv -o may.svg --csv`
  replaces the original with counts, and says nothing. Should it replace only an earlier CSV of counts?
- **A piped list can be lost.** `cat terms.txt | diffcloud r.csv --terms /dev/stdin --table -o terms.txt`
  replaces it, and so does `--terms <(cat may.csv) -o may.svg --csv`. Piped reviews are protected.
- **Common complaints count as praise.** "Wasn't remotely funny", "isn't exactly funny", "not nearly as
  funny", "far from funny" and "not \*funny\*" all count for "funny". "Never felt real" counts for "real",
  and "not funny or moving" for "moving".
- **Low ratings can count as high ones.** Once any review has "5-star", the ratings "2 of 5 stars",
  "2 / 5 stars" and ".5 stars" all count for that term.
- **"Heartwarming" is apart from "heart-warming",** and "reread" from "re-read". NOTES.md says only that
  hyphens are folded. A line of the list can join them.
- **A group named `=1+1` or `4-5`** is written to the CSV as it is. That's the open question in NOTES.md.
- **Some exports are refused,** with exit code 1 and the line: a tab-separated file with an unquoted
  review such as `The "twist" was obvious`, and a file whose lines end in a carriage return alone.

## 2027-01-09, a second look, at 74f472e
The code is as it was above, so those bugs are still open. Tried on the built program:
- 300 drawn posters, on pages from the smallest to the largest, with groups as uneven as 1 against 100,
  several scripts, and long titles and group names. By Chromium's measure of the letters, no text
  overlapped another or left the page. Each drawn term's lean and place agreed with its counts and the axis.
- 14,000 drawn files of reviews, with each separator, either style of quoting, extra columns and reviews
  of several lines. That found bug 1. Also some 20 malformed files and odd options.
- About 200 families of variants, odd spaces and apostrophes, and a hyphen that's typed for a dash.
- Crowded posters, with up to 20,000 terms on the largest page (11 s).
- A full or closed output, the reviews or the list as `/dev/stdin`, and six runs saving the same files at
  once. Nothing was lost.

### Bugs, worst first
**1. A valid file is refused if a review has several lines with commas.** Separated by semicolons, as
many spreadsheets save it:

    group;review
    admirers;Warm, and funny.
    doubters;"Slow, and too long.
    Flat characters, too.
    Sorry, not for me."

It should be read, since NOTES.md allows semicolons, and it is read without the comma after "Warm". The
program exits with 1 and says `the first row has no column named "group"`, which is false and gives no
hint of what to change. Tabs fail in the same way, and so can a comma file whose reviews have semicolons.
It was seen only in small files: the sample's first 12 rows fail with a first review of 15 paragraphs,
and its first 20 didn't with 25.

**2. Of two phrases that overlap, the less used can win.** Among the admirers, one writes `Feel-good.`,
eight `Feel good.` and two `A feel good story.` Two doubters write `Good story.` With `--table`:

    term        reviews  admirers  doubters    lean
    feel good         9         9         0  -0.410
    good story        4         2         2   0.347

Both are phrases of two words, and 11 reviews use "feel good" against 4 for "good story". NOTES.md gives
the overlap to the more used, and then the earlier, so it should be "feel good" 11, "good story" 2 and
"story" 2. Those are the counts if the eight have the hyphen too. "Must read" loses to "read aloud" in
the same way. Unlike the first bug above, the reviews that are miscounted have no hyphen to be split by.

**3. A hyphenated word that ends in "n't" is taken for a negation.** An admirer writes `Funny.`, two
doubters `Boring-didn't finish.` and a third `Didn't finish.` The table has "boring-didn't finish" for 3
reviews, though the third never said "boring". NOTES.md says that there's no negation inside a hyphenated
word, so it should be 2, as it is for `Boring-never finished.` Another line there calls any word that
ends in "n't" a negation, but under neither should the poster credit a review with a word that it lacks.

**4. A small one: words that nobody wrote.** `Kindle™` counts for "kindletm" and not "kindle". `Slow` and
`dull` with a zero-width space between them count for "slowdull". Each should count for its own words.

### For the owner to decide
Each of these was seen, and is allowed by README.md or NOTES.md, or left open there.
- **The most used term can be the only one left off the poster.** Add 80 rows of
  `admirers,Couldn't put it down.` to the sample. That phrase has 83 reviews and the next term 10, but the
  default poster draws the other 104 terms and lists it as not fitting. With `--width 1000 --height 1400`,
  25 rows do it. Should the top term come before the terms of two reviews?
- **Common praise counts as a complaint.** "Can't recommend it enough" and "couldn't recommend it more"
  are one term with "wouldn't recommend it", so admirers are shown saying "can't recommend".
- **Ratings in figures cancel out.** Four of `5 stars.` against four of `1 star.` give only "star", even.
  `Five stars.` against `One star.` gives a term to each side.
- **One review's hyphen changes everyone's terms.** A single `Good-but slow.` makes "good but" a phrase
  in every review, and a single "to-read list" turns "lovely to read" into a count for "to read".
- **Some things can't be terms, even by the list:** "not for me", a character named Will, and the title
  "All the Light We Cannot See".
- **A mangled apostrophe turns a complaint into praise.** `Did'nt like it`, `didn&#39;t like it` and
  `didnâ€™t like it` all count for "like", with no warning. "Thats", "im" and "ive" are terms.
- **More exports are refused,** with exit code 1: a last line of just a space, a first line of `sep=;`,
  and two columns of the same name, even if neither is read.
