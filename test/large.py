#!/usr/bin/env python3
"""Runs the built program on 10,000 reviews, and checks all that it draws and lists against counts
that are made here. Each review is written from known meanings, so nothing here has to parse one."""
import csv
import itertools
import math
import os
import random
import re
import subprocess
from collections import Counter, defaultdict, namedtuple
from fractions import Fraction
from pathlib import Path
from xml.etree import ElementTree

SVG = "{http://www.w3.org/2000/svg}"
SIZES = {"admirers": 6000, "doubters": 4000}
ENDINGS = ["", "", "", "s", "'s", "ed", "ing"]
NEGATIONS = ["not", "never", "hardly a", "wasn't really all that", "didn't find it very"]
BREAKS = [". ", ", ", "\n", " but "]  # Neither a phrase nor a negation crosses these.
RATIOS = {"1.5×": Fraction(3, 2), "2×": 2, "3×": 3, "5×": 5, "10×": 10}

Term = namedtuple("Term", "label reviews left right lean")
rng = random.Random(1)


def invent_words():
    """None of these is a filler, or a variant of another."""
    words = ["".join(letters) + "k" for letters in itertools.product("bgmt", "aiou", repeat=3)]
    rng.shuffle(words)
    return words


def invent_subjects():
    """Returns words and phrases, the commonest first."""
    words = invent_words()
    subjects = []
    for shape in ["{} {}", "{} of {}", "{} {} {}", "too {}"] * 10:
        parts = [words.pop() for _ in range(shape.count("{}"))]
        subjects += [shape.format(*parts), words.pop()]
        words.insert(200, parts[-1])  # A phrase's last word is also used by itself, less often.
    return subjects + words


def plain_remark(subject):
    """Returns a meaning, which is a subject and whether it's negated, and a way to write it."""
    return (subject, False), subject


def varied_remark(subject):
    wording = subject + rng.choice(ENDINGS)
    if subject.startswith("too "):
        return (subject, False), wording  # A negation would pass its first word.
    if " of " in subject and rng.random() < 0.2:
        wording = wording.replace(" ", "-")
    if rng.random() < 0.15:
        return (subject, True), f"{rng.choice(NEGATIONS)} {wording}"
    return (subject, False), wording


def typed(wording):
    """Returns one of the ways to type a wording, none of which makes it another."""
    return rng.choice([wording, wording.capitalize(), wording.replace("n't ", "nt ")])


def write_reviews(subjects, remark):
    """Returns how many of each group's reviews have each meaning, and each wording of it."""
    counts = {group: Counter() for group in SIZES}
    wordings = defaultdict(Counter)
    with open("reviews.csv", "w", newline="") as file:
        rows = csv.writer(file)
        rows.writerow(["group", "review"])
        for group, size in SIZES.items():
            weights = (rng.lognormvariate(0, 0.6) / (rank + 5) for rank in range(len(subjects)))
            totals = list(itertools.accumulate(weights))
            for number in range(size):
                remarks = [remark(s) for s in rng.choices(subjects, cum_weights=totals, k=20)]
                if number < size // 4:
                    remarks.append(plain_remark("balance"))  # Both groups use it equally.
                counts[group].update({meaning for meaning, _ in remarks})
                for meaning, wording in set(remarks):
                    wordings[meaning][wording] += 1
                texts = (typed(text) + rng.choice(BREAKS) for _, text in remarks)
                rows.writerow([group, "".join(texts)])
    return counts, wordings


def lean_of(left_share, right_share):
    """Returns the lean in thousandths, rounded away from 0."""
    lean = 1000 * Fraction(right_share - left_share) / (right_share + left_share)
    return math.ceil(lean) if lean > 0 else math.floor(lean)


def expected_terms(counts, wordings, sides, min_reviews):
    tempering = sum(Fraction(1, size) for size in SIZES.values())
    terms = []
    for meaning, used in wordings.items():
        label = min(used, key=lambda wording: (-used[wording], len(wording), wording))
        left, right = (counts[group][meaning] for group in sides)
        shares = (Fraction(counts[group][meaning], SIZES[group]) + tempering for group in sides)
        if left + right >= min_reviews:
            terms.append(Term(label, left + right, left, right, lean_of(*shares)))
    return sorted(terms, key=lambda term: (-term.reviews, term.label.lower()))


def read_table(lines, sides):
    assert lines[0].split() == ["term", "reviews", *sides, "lean"], lines[0]
    rows = (line.rsplit(maxsplit=4) for line in lines[1:])
    return [Term(label, *(int(cell.replace(".", "")) for cell in cells)) for label, *cells in rows]


def check_csv(terms, sides, poster, *options):
    """With --csv, the poster and the messages are the same, and the CSV has every term."""
    rows = [["term", "reviews", *sides, "lean"]]
    rows += [[*map(str, term[:4]), f"{term.lean / 1000:.3f}"] for term in terms]
    done = run(*options, "--csv", "--out", "poster.svg")
    assert (done.stdout, done.stderr) == ("", poster.stderr)
    assert Path("poster.svg").read_bytes() == poster.stdout.encode()
    assert Path("poster.csv").read_bytes() == "".join(",".join(r) + "\n" for r in rows).encode()


def number(element, name):
    return int(element.get(name))


def check_boxes(texts, width, top, bottom):
    boxes = []
    for text in texts:
        x, y, size, length = (number(text, name) for name in ("x", "y", "font-size", "textLength"))
        assert text.get("text-anchor") == "middle"

        # Every term here has a tall letter.
        descent = 0.21 * size if set(text.text) & set("gjpqy") else 0
        box = (text.text, x - length / 2, x + length / 2, y - 0.73 * size, y + descent)
        assert 0 <= box[1] and box[2] <= width and top <= box[3] and box[4] <= bottom, box
        boxes.append(box)

    for a, b in itertools.combinations(boxes, 2):
        assert a[2] <= b[1] or b[2] <= a[1] or a[4] <= b[3] or b[4] <= a[3], f"{a} overlaps {b}"


def check_axis(drawn, captions, center, half_length):
    """Works out the axis's scale from its ticks, and checks the terms against that."""

    def place(lean, reach):
        distance = math.ceil(Fraction(abs(lean) * reach, 1000))
        return distance if lean > 0 else -distance

    def ticks_at(reach):
        ticks = [("even", 0)]
        for label, ratio in RATIOS.items():
            ticks += [(label, place(lean_of(*pair), reach)) for pair in [(ratio, 1), (1, ratio)]]
        return sorted(tick for tick in ticks if abs(tick[1]) <= half_length)

    labels = [caption for caption in captions if caption.text == "even" or "×" in caption.text]
    ticks = sorted((label.text, number(label, "x") - center) for label in labels)
    reaches = [reach for reach in range(1, 3 * half_length) if ticks_at(reach) == ticks]
    assert reaches and len(ticks) >= 3, f"these ticks aren't to scale: {ticks}"

    for term, text in drawn:
        x = number(text, "x") - center
        assert (x > 0, x < 0) == (term.lean > 0, term.lean < 0), f"{term} is on the wrong side"
        drift = min(abs(x - place(term.lean, reach)) for reach in reaches)
        assert drift <= 2 * half_length / 12, f"{term} is {drift} pixels from its place"


def check_sizes(drawn, captions):
    """The terms and the scale's samples all have an area in proportion to their counts."""
    sizes = [(term.reviews, number(text, "font-size")) for term, text in drawn]
    samples = [(int(c.text), number(c, "font-size")) for c in captions if c.text.isdigit()]
    assert len(samples) == 3 and (samples[0], samples[-1]) == (min(sizes), max(sizes)), samples

    most, largest = max(sizes)
    for reviews, size in sizes + samples:
        assert 12 <= size == math.isqrt(largest**2 * reviews // most), (reviews, size)


def check_lists(unplaced, total, captions, summary, sides):
    """Standard error lists every term that didn't fit, and the poster names or counts each."""
    drew = f"Drew {total - len(unplaced):,} of {total:,} terms."
    feet = [caption.text for caption in captions if caption.text.startswith("Didn't fit")]
    if not unplaced:
        assert (summary, feet) == ([drew], [])
        return

    assert summary[0] == f"{drew} These didn't fit:", summary[0]
    assert read_table(summary[1:], sides) == unplaced

    [foot] = feet
    names, more = re.fullmatch(r"Didn't fit: (.*?)(?:, and ([\d,]+) more)?", foot).groups("0")
    named = names.split(", ")
    assert named == [term.label for term in unplaced[: len(named)]], foot
    assert len(named) + int(more.replace(",", "")) == len(unplaced), foot


def run(*options):
    command = [os.environ["PROGRAM"], "reviews.csv", *map(str, options)]
    return subprocess.run(command, capture_output=True, encoding="utf-8", check=True)


def check_poster(counts, wordings, width, height, sides=tuple(SIZES), min_reviews=2):
    """Returns the labels of the terms that were drawn, and of those that weren't."""
    terms = expected_terms(counts, wordings, sides, min_reviews)
    options = ["--width", width, "--height", height, "--left", sides[0], "--min-reviews", min_reviews]
    done = run(*options)
    check_csv(terms, sides, done, *options)
    poster = ElementTree.fromstring(done.stdout)
    assert poster.get("viewBox") == f"0 0 {width} {height}"

    left_out = {term.label: term for term in terms}
    drawn = []
    for title, text in poster.find(f"{SVG}g[@id='terms']"):
        term = left_out.pop(text.text)
        shares = zip(sides, (term.left, term.right))
        assert title.text == ", ".join(f"{g}: {used} of {SIZES[g]}" for g, used in shares), term
        drawn.append((term, text))

    # The first line is the center line, and the next two are the halves of the axis.
    center_line, left_half, right_half = poster.findall(f"{SVG}line")[:3]
    center = number(center_line, "x1")
    half_length = number(right_half, "x2") - center
    assert center == width // 2 == number(left_half, "x1") + half_length

    captions = poster.findall(f"{SVG}text")
    headings = captions[1:3]
    left, right = (f"{group} ({SIZES[group]:,} reviews)" for group in sides)
    assert [heading.text for heading in headings] == [f"← {left}", f"{right} →"]
    assert number(headings[0], "x") < center < number(headings[1], "x")

    top, bottom = number(headings[0], "y"), number(left_half, "y1")
    check_boxes([text for _, text in drawn], width, top, bottom)
    check_axis(drawn, captions, center, half_length)
    check_sizes(drawn, captions)
    check_lists(list(left_out.values()), len(terms), captions, done.stderr.splitlines(), sides)
    return [term.label for term, _ in drawn], list(left_out)


def check_list_of_terms():
    """Joins the subjects in twos, with a third's negation. Some would never be detected."""
    subjects = invent_subjects()
    for at in range(0, 300, 4):
        if " " not in subjects[at]:
            shape = rng.choice(["{0}a{0}. {0}o{0}", "{0}a{0} was in my {0}i{0} too {0}u{0}"])
            subjects[at] = shape.format(subjects[at])

    lines, labels = [], {}
    for at in range(0, 3000, 4):
        first, second, third = subjects[at : at + 3]
        label = f"The {first.upper()}!" if " " not in first else first.title()
        lines.append(f"{label} | {first} | {second}")
        labels[first, False] = labels[second, False] = label
        if not third.startswith("too "):
            lines[-1] += f" | hardly {third}"
            labels[third, True] = label

    def remark(subject):
        meaning, wording = varied_remark(subject)
        if meaning in labels:
            return (labels[meaning], False), wording
        return (labels.get((subject, False), subject), meaning[1]), wording

    counts, written = write_reviews(subjects, remark)
    wordings = {
        meaning: Counter({wording.replace(".", ""): n for wording, n in used.items()})
        for meaning, used in written.items()
    }
    wordings.update({(label, False): Counter([label]) for label in labels.values()})

    outputs = []
    for _ in range(2):
        rng.shuffle(lines)
        with open("terms.txt", "w") as file:
            file.write("\n".join(lines))
        table = run("--terms", "terms.txt", "--table").stdout
        assert read_table(table.splitlines(), SIZES) == expected_terms(counts, wordings, SIZES, 2)
        outputs.append(run("--terms", "terms.txt").stdout)
    assert outputs[0] == outputs[1] and ">The " in outputs[0]


def main():
    counts, wordings = write_reviews(invent_words(), plain_remark)
    drawn, unplaced = check_poster(counts, wordings, 1600, 1100)
    assert len(drawn) >= 150 and "balance" in drawn and unplaced, len(drawn)

    counts, wordings = write_reviews(invent_subjects(), varied_remark)
    table = run("--table", "--min-reviews", 1).stdout.splitlines()
    assert read_table(table, SIZES) == expected_terms(counts, wordings, SIZES, 1)

    # Phrases are wider than words, so fewer of these fit.
    drawn, unplaced = check_poster(counts, wordings, 1600, 1100)
    assert len(drawn) >= 100 and "balance" in drawn and unplaced, len(drawn)
    assert any(" of " in label for label in drawn)
    assert any(label.startswith(tuple(NEGATIONS)) for label in drawn)

    # These are the extremes, and an odd size that has no middle pixel.
    for width, height in [(1000, 700), (2400, 700), (1000, 2400), (2400, 2400), (1333, 999)]:
        drawn, unplaced = check_poster(counts, wordings, width, height, ("doubters", "admirers"))
        assert len(drawn) >= width * height / 20_000 and unplaced, (width, height, len(drawn))

    drawn, unplaced = check_poster(counts, wordings, 2400, 2400, min_reviews=500)
    assert len(drawn) >= 20 and not unplaced, unplaced

    check_list_of_terms()


main()
