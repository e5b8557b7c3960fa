#!/usr/bin/env python3
"""Runs the built program on 10,000 reviews, and checks its SVG against counts that are made here."""
import itertools
import os
import random
import subprocess
from collections import Counter
from xml.etree import ElementTree

SVG = "{http://www.w3.org/2000/svg}"
SIZES = {"admirers": 6000, "doubters": 4000}

# None of these words is a filler or a variant of another. Full stops keep them out of phrases.
rng = random.Random(1)
vocabulary = ["".join(letters) + "k" for letters in itertools.product("bgmt", "aiou", repeat=3)]
rng.shuffle(vocabulary)

counts = {group: Counter() for group in SIZES}
with open("reviews.csv", "w") as reviews:
    reviews.write("group,review\n")
    for group, size in SIZES.items():
        weights = (rng.lognormvariate(0, 0.6) / (rank + 5) for rank in range(len(vocabulary)))
        totals = list(itertools.accumulate(weights))
        for number in range(size):
            words = rng.choices(vocabulary, cum_weights=totals, k=20)
            if number < size // 4:
                words.append("balance")  # Both groups use this equally.
            counts[group].update(set(words))
            reviews.write(f"{group},{'. '.join(words)}\n")

left, right = counts.values()
command = [os.environ["PROGRAM"], "reviews.csv"]
run = subprocess.run(command, capture_output=True, encoding="utf-8", check=True)
poster = ElementTree.fromstring(run.stdout)
width = int(poster.get("width"))

drawn, boxes, sizes = [], [], []
for title, text in poster.find(f"{SVG}g[@id='terms']"):
    word = text.text
    x, y, size, length = (int(text.get(name)) for name in ("x", "y", "font-size", "textLength"))
    assert title.text == f"admirers: {left[word]} of 6000, doubters: {right[word]} of 4000", word

    favor = right[word] * SIZES["admirers"] - left[word] * SIZES["doubters"]
    assert (x > width / 2, x < width / 2) == (favor > 0, favor < 0), f"{word} is on the wrong side"
    assert length / 2 <= x <= width - length / 2, f"{word} runs off the page"

    # Every word here has a tall letter, and only a g reaches below the baseline.
    bottom = y + (0.21 * size if "g" in word else 0)
    boxes.append((word, x - length / 2, x + length / 2, y - 0.73 * size, bottom))
    sizes.append((left[word] + right[word], size))
    drawn.append(word)

for a, b in itertools.combinations(boxes, 2):
    assert a[2] <= b[1] or b[2] <= a[1] or a[4] <= b[3] or b[4] <= a[3], f"{a} overlaps {b}"

assert [size for _, size in sorted(sizes)] == sorted(size for _, size in sizes)
assert len(drawn) >= 150 and "balance" in drawn, len(drawn)

listed = [line.split()[0] for line in run.stderr.splitlines()[2:]]
expected = [word for word, reviews in (left + right).items() if reviews >= 2]
assert listed and sorted(drawn + listed) == sorted(expected)
