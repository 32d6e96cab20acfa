#!/usr/bin/env python3
"""Breaks up a known herd, and enters its 15,000 fragments over ten summers with the built program.

The minimum must never pass the true number of animals, must end up close to it, and must come with
specimens that really are from different animals.
"""
import os
import random
import re
import subprocess

SPECIES = {"Allosaurus": 46, "Camarasaurus": 5, "Stegosaurus": 4, "Ceratosaurus": 2}
PAIRED = "dentary maxilla scapula humerus ulna radius ilium pubis ischium femur tibia fibula".split()
SUMMERS, FINDS_PER_SUMMER = 10, 1500

rng = random.Random(1)


def dinos(*arguments, sheet=None):
    command = [os.environ["PROGRAM"], *arguments]
    return subprocess.run(command, input=sheet, text=True, stdout=subprocess.PIPE, check=True).stdout


def fragments_of(herd):
    """Yields each fragment's animal, its bone, and its line on a sheet."""
    for animal, (species, length) in enumerate(herd):
        for place, bone in enumerate(PAIRED + ["rib"] * 60):
            for side in ["left", "right"]:
                breaks = sorted([0, 5] + rng.sample(range(1, 5), rng.randint(0, 2)))
                for start, end in zip(breaks, breaks[1:]):
                    name = species if rng.random() < 0.9 else rng.choice(list(SPECIES)) + "?"
                    size = f"{length - rng.uniform(0.2, 2):.1f}-{length + rng.uniform(0.2, 2):.1f}m"
                    yield animal, (animal, place, side), f"{name} {bone} {side} {size} {start + 1}-{end}"


herd = [(name, rng.uniform(3, 12)) for name, count in SPECIES.items() for _ in range(count)]
fragments = rng.sample(list(fragments_of(herd)), SUMMERS * FINDS_PER_SUMMER)
first_piece = {}

dinos("new")
for summer in range(SUMMERS):
    lines = [f"date {2017 + summer}-07-01"] + [f"species {name}" for name in SPECIES]
    for number in range(summer * FINDS_PER_SUMMER, (summer + 1) * FINDS_PER_SUMMER):
        _, bone, description = fragments[number]
        lines.append(f"find Q{number} {description}")
        other = first_piece.setdefault(bone, number)
        if other != number and rng.random() < 0.3:
            lines.append(f"fit Q{other} Q{number}")

    dinos("add", "-", sheet="\n".join(lines))
    count = dinos("count")
    minimum = int(re.match(r"At least (\d+) animals", count)[1])
    owners = [fragments[int(number)][0] for number in re.findall(r"^  Q(\d+)", count, re.M)]
    assert len(owners) == len(set(owners)) == minimum <= len(herd), count

assert minimum >= 0.9 * len(herd), count
listed = re.findall(r"Q(\d+)", dinos("skeletons"))
assert sorted(map(int, listed)) == list(range(len(fragments)))
