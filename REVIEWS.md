# Reviews

## 2027-01-09, at 806a127
Tried on the built program:
- Hyphens, negations, ratings, possessives and other scripts, with and without a list.
- About 25,000 drawn sets of reviews, some 5,500 of them with a list that was accepted. None panicked or
  repeated a term, reordering the reviews and the list changed nothing, and `--ignore` with a term as
  the table shows it dropped just that term.
- `--csv` with 29 odd names for `--out`, a folder in the CSV's place, piped reviews twice over, the
  program piped into itself, and reviews that were doubled, cut short or replaced during the run.
- Markup and control characters in the title and the list. The SVG stayed well formed.
- 100,000 reviews with 50,000 terms (13 s, or 19 s with a list of 15,000 lines), a review of 100,000
  words, and a word of a million letters. Every term that didn't fit had its row.

### Bugs, worst first
**1. A hyphen splits the same words into different terms, which can land on opposite sides.**
Four admirers write `A feel-good story.` and four doubters write `A feel good story.` With `--table`:

    term             reviews  admirers  doubters    lean
    feel good              4         0         4   0.500
    feel-good story        4         4         0  -0.500
    story                  4         0         4   0.500

All eight say the same, and NOTES.md says that hyphens are folded and that words which a review
hyphenated are a phrase too. So every term should be 4 against 4, with a lean of 0, as it is when all
eight have the hyphen or none does. Instead the poster says, with no warning, that only doubters used
"feel good" and "story". `Laugh-out-loud funny.` against `Laugh out loud funny.`, twice each, does the
same, and gives "funny" to the doubters alone. So does `Blink-and-you-miss-it.` against its five words.

A term can also vanish. Two admirers write `A slow-burn romance.` and `A slow burn romance.`, and six
doubters write `Slow.` The table has only "slow". Both admirers should count for the same terms, but
"slow-burn romance", "slow burn" and "romance" get one review each, so all three are dropped. With five
doubters it's right: "slow burn romance", 2.

**2. The reviews are overwritten if they're saved again during the run.** Let may.csv be the sample's
rows 2,000 times over, so that the run takes more than a second.

    (sleep 1; sed -i 's/Marit/Marit/' may.csv) & diffcloud may.csv -o may.svg --csv

It should exit with 2 and write nothing, as it does without the `sed` (NOTES.md, rule 7). It exited
with 0, and may.csv held the counts, with the reviews gone. `may.csv --table -o may.csv` loses them in
the same way. This takes both the wrong name and a save that replaces the file, as many editors' do.

**3. The reviews are overwritten if they come by a large here-string.** Let may.csv be the sample's rows
20 times over (107 KB). In bash 5.2:

    diffcloud -o may.svg --csv <<< "$(cat may.csv)"

It should be refused (rule 7), as the same command is for the 5 KB sample. It exited with 0, and may.csv
held the counts.

**4. A possessive that ends in an apostrophe doesn't match a wording.** The list is `James's prose`, and a
review is `James' prose.` A wording matches its variants, and possessives are variants, so that should
count. It counted for "james" and "prose", and the wording was reported as matching no review. Likewise
`sister's secret` misses `the sisters' secret`, with no warning if another review matches.

**5. Two small ones.**
- `--left admirers --right Admirers` exits with 1. That's wrong whatever the reviews say, and README.md
  gives 2 for a wrong option.
- `Cliché.` and `Cliches.`, in one review each, are shown as "cliches". NOTES.md gives a tie to the
  shorter, which is "cliché".

### For the owner to decide
Each of these was seen, and is allowed by README.md or NOTES.md, or left open there.
- **`--csv` replaces a file that the user never named, even one of reviews.** The program refuses reviews
  that aren't UTF-8, so a shop may convert may.csv to may-utf8.csv. Then `may-utf8.csv -o may.svg --csv`
  replaces the original with counts, and says nothing. Should it replace only an earlier CSV of counts?
- **A piped list can be lost.** `cat terms.txt | diffcloud r.csv --terms /dev/stdin --table -o terms.txt`
  replaces it, and so does `--terms <(cat may.csv) -o may.svg --csv`. Piped reviews are protected.
- **Common complaints count as praise.** "Wasn't remotely funny", "isn't exactly funny", "not nearly as
  funny", "far from funny" and "not \*funny\*" all count for "funny". "Never felt real" counts for "real",
  and "not funny or moving" for "moving".
- **Low ratings can count as high ones.** Once any review has "5-star", the ratings "2 of 5 stars",
  "2 / 5 stars" and ".5 stars" all count for that term.
- **"Heartwarming" is apart from "heart-warming",** and "reread" from "re-read". NOTES.md says only that
  hyphens are folded. A line of the list can join them.
- **A group named `=1+1` or `4-5`** is written to the CSV as it is. That's the open question in NOTES.md.
- **Some exports are refused,** with exit code 1 and the line: a tab-separated file with an unquoted
  review such as `The "twist" was obvious`, and a file whose lines end in a carriage return alone.
