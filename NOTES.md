# Notes

## Open questions about the spec
- **How do the reviews arrive?** It doesn't say. They're read from a CSV file, in which the shop has
  already put each review in a group. The program doesn't guess who is an admirer.
- **When is a term on a side of the center line?** A term is read by its middle, so a wide term that
  barely leans may lie across the line. Moving it clear would overstate its lean. Packing never adds
  to the part that's across, and a term that neither group favors stays centered on the line.
- **What does "favors" mean if the groups differ in size?** The group in which the larger *share* of
  reviews uses the term, and not the one with the larger count.
- **Which language?** Any words are counted, but the variants and the filler words are English.

## Rules that must always hold
1. A review counts once for a term, however often it repeats it.
2. A word that's absorbed into a phrase isn't counted again for that occurrence.
3. A term is never on the side of the group that uses it less, and a few reviews can't put it far out.
4. No term overlaps another, or runs off the poster.
5. Every term is either drawn or listed as not fitting.
6. A term that more reviews use is never drawn in smaller type.
7. The reviews are never overwritten by the output.
