#!/usr/bin/env python3
"""Breaks up a known herd, and enters its 15,000 fragments over ten summers with the built program.

The minimum must never pass the true number of animals, must end up close to it, and must come with
specimens that really are from different animals. The same sheets go into a second quarry with a
place for every find, which must have the same count, and skeletons that mix fewer animals.
"""
import collections
import os
import random
import re
import subprocess

SPECIES = {"Allosaurus": 46, "Camarasaurus": 5, "Stegosaurus": 4, "Ceratosaurus": 2}
PAIRED = "dentary maxilla scapula humerus ulna radius ilium pubis ischium femur tibia fibula".split()
SUMMERS, FINDS_PER_SUMMER = 10, 1500

rng = random.Random(1)


def dinos(*arguments, sheet=None):
    command = [os.environ["PROGRAM"], *arguments]
    return subprocess.run(command, input=sheet, text=True, stdout=subprocess.PIPE, check=True).stdout


def fragments_of(herd):
    """Yields each fragment's animal, its bone, and its line on a sheet."""
    for animal, (species, length) in enumerate(herd):
        for place, bone in enumerate(PAIRED + ["rib"] * 60):
            for side in ["left", "right"]:
                breaks = sorted([0, 5] + rng.sample(range(1, 5), rng.randint(0, 2)))
                for start, end in zip(breaks, breaks[1:]):
                    name = species if rng.random() < 0.9 else rng.choice(list(SPECIES)) + "?"
                    size = f"{length - rng.uniform(0.2, 2):.1f}-{length + rng.uniform(0.2, 2):.1f}m"
                    yield animal, (animal, place, side), f"{name} {bone} {side} {size} {start + 1}-{end}"


herd = [(name, rng.uniform(3, 12)) for name, count in SPECIES.items() for _ in range(count)]
fragments = rng.sample(list(fragments_of(herd)), SUMMERS * FINDS_PER_SUMMER)
first_piece = {}

MAPPED = ("--quarry", "mapped.json")
drift = random.Random(2)
graves = [(drift.uniform(-60, 60), drift.uniform(-60, 60)) for _ in herd]
places = [[round(100 * (metres + drift.uniform(-2, 2))) for metres in graves[animal]] for animal, _, _ in fragments]


def with_place(line):
    if not line.startswith("find"):
        return line
    east, north = places[int(line.split()[1][1:])]
    return f"{line} at={east / 100:.2f},{north / 100:.2f}"


def check_listing(listing):
    """Each find is listed once, and then the uncertain pieces of the skeletons' bones again, in order."""
    grouping, fitted = listing.split("\nFitted but uncertain, so left out of the grouping:\n")
    assert sorted(map(int, re.findall(r"Q(\d+)", grouping))) == list(range(len(fragments)))
    grouped = map(int, re.findall(r"Q(\d+)", grouping.split("\nUncertain, so in no skeleton:\n")[0]))
    doubtful = sorted(number for number in grouped if "?" in fragments[number][2])
    assert list(map(int, re.findall(r"Q(\d+)", fitted))) == doubtful


def unmixed_share(listing):
    """The share of the skeletons' bones that are from their skeleton's commonest animal."""
    skeletons = [re.findall(r"^  Q(\d+)", text, re.M) for text in listing.split("\n\n") if text.startswith("S")]
    tallies = [collections.Counter(fragments[int(number)][0] for number in bones) for bones in skeletons]
    return sum(max(tally.values()) for tally in tallies) / sum(map(len, skeletons))


dinos("new")
dinos(*MAPPED, "new")
for summer in range(SUMMERS):
    lines = [f"date {2017 + summer}-07-01"] + [f"species {name}" for name in SPECIES]
    for number in range(summer * FINDS_PER_SUMMER, (summer + 1) * FINDS_PER_SUMMER):
        _, bone, description = fragments[number]
        lines.append(f"find Q{number} {description}")
        other = first_piece.setdefault(bone, number)
        if other != number and rng.random() < 0.3:
            lines.append(f"fit Q{other} Q{number}")

    dinos("add", "-", sheet="\n".join(lines))
    count = dinos("count")
    dinos(*MAPPED, "add", "-", sheet="\n".join(map(with_place, lines)))
    assert dinos(*MAPPED, "count") == count
    minimum = int(re.match(r"At least (\d+) animals", count)[1])
    owners = [fragments[int(number)][0] for number in re.findall(r"^  Q(\d+)", count, re.M)]
    assert len(owners) == len(set(owners)) == minimum <= len(herd), count

assert minimum >= 0.9 * len(herd), count
check_listing(dinos("skeletons"))

mapped = dinos(*MAPPED, "skeletons")
check_listing(mapped)
shares = unmixed_share(dinos("skeletons")), unmixed_share(mapped)
assert shares[0] < 0.8 < shares[1], shares

# The longest reach takes in the whole quarry.
dinos(*MAPPED, "add", "-", sheet="date 2027-07-01\nreach 1000m")
assert dinos(*MAPPED, "skeletons") == mapped
near = dinos(*MAPPED, "near", "Q0")
assert sorted(map(int, re.findall(r"Q(\d+)", near))) == list(range(len(fragments)))
distances = [float(metres) for metres in re.findall(r"([\d.]+)m away$", near, re.M)]
assert distances == sorted(distances) and len(distances) == near.count("\n") - 1

# Every find is renumbered on one sheet, which changes nothing but the numbers.
listings = [dinos(*MAPPED, command) for command in ["count", "skeletons"]]
lines = [f"renumber Q{number} R{number}" for number in rng.sample(range(len(fragments)), len(fragments))]
report = dinos(*MAPPED, "add", "-", sheet="\n".join(["date 2027-07-02", *lines]))
assert "The count is unchanged." in report and "skeletons" not in report and "might join" not in report
assert report.count(" is now ") == len(fragments)
assert [dinos(*MAPPED, command) for command in ["count", "skeletons"]] == [text.replace("Q", "R") for text in listings]
assert dinos(*MAPPED, "near", "R0") == near.replace("Q", "R")
assert "Earlier numbers:\n  Q0  until 2027-07-02\n" in dinos(*MAPPED, "show", "R0")

# One sheet changes all 2,000 specimens that show the count, and one new find raises it.
FEMURS = ("--quarry", "femurs.json")
dinos(*FEMURS, "new")
pieces = [("A", "1-2"), ("B", "3"), ("C", "4-5")]
lines = [f"find {name}{bone} Allosaurus femur left 7-9m {parts}" for bone in range(2000) for name, parts in pieces]
dinos(*FEMURS, "add", "-", sheet="\n".join(["date 2027-07-03", "species Allosaurus", *lines]))
lines = [f"fit A{bone} {name}{bone}" for bone in range(2000) for name in "BC"]
report = dinos(*FEMURS, "add", "-", sheet="\n".join(["date 2027-07-04", *lines, "find N Allosaurus femur left 7-9m 3"]))
assert "  Allosaurus  2000 to 2001  by N\n" in report
