#!/usr/bin/env python3
"""Runs --prune on large studies, and checks its rounds and places against sets worked out here.

usage: prune.py [VARIETIES TREES]
"""
import random
import re
import sys
from collections import Counter
from itertools import groupby

from divisions import consensus, cuts_of
from studies import balanced, ladder, run, write_trees

SHAPES = {
    "balanced": lambda tips, rng: balanced(tips, rng, noise=0.02),
    "noisy": lambda tips, rng: balanced(tips, rng, noise=0.3),
    "ladder": lambda tips, _rng: ladder(tips),
}

# Ten wanderers, of which five move with their sisters.
WANDERERS = [0, 1, 2, 3, 4, [5, 6], [[7, 8], 9]]


def grow(shape, variety_count, rng):
    tips = list(range(10, variety_count))
    for lot in WANDERERS:
        at = rng.randrange(len(tips))
        tips[at] = [tips[at], lot]
    return SHAPES[shape](tips, rng)


def name(variety):
    return f"V{variety:05}"


def members(mask):
    return [variety for variety in range(mask.bit_length()) if mask >> variety & 1]


def total(cuts, kept):
    return sum(consensus(cuts, kept).values())


def order(group):
    return group.bit_count(), members(group)


def best_candidate(cuts, kept):
    sides = [side for lesser in consensus(cuts, kept) for side in (lesser, kept - lesser)]
    groups = [1 << variety for variety in members(kept)] + [side for side in sides if side.bit_count() <= 5]
    best = min(groups, key=lambda group: (-total(cuts, kept - group), order(group)))
    return best if total(cuts, kept - best) > total(cuts, kept) else None


def place_lines(cuts, kept, variety):
    places = Counter()
    for masks in cuts:
        sides = {(mask if mask >> variety & 1 else ~mask) & kept for mask in masks} - {0}
        least = min(side.bit_count() for side in sides)
        places[min((side for side in sides if side.bit_count() == least), key=order)] += 1

    lines = ""
    for place in sorted(places, key=lambda place: (-places[place], order(place)))[:3]:
        more = f" and {place.bit_count() - 4} more" if place.bit_count() > 4 else ""
        lines += f"  {places[place]}/{len(cuts)} {', '.join(map(name, members(place)[:4]))}{more}\n"
    return lines


def check(shape, variety_count, tree_count, tries_every_candidate=False):
    rng, kept = random.Random(variety_count), (1 << variety_count) - 1
    trees = [grow(shape, variety_count, rng) for _ in range(tree_count)]
    cuts = [cuts_of(tree) for tree in trees]
    write_trees(trees, name)
    report, seconds = run("--prune")
    entries = re.findall(r"^V(\d+) \(round (\d+), gain (\d+)\)\n((?:  .*\n)+)", report, re.MULTILINE)
    print(f"{tree_count} {shape} trees of {variety_count}: {len(entries)} set aside in {seconds:.1f} s")
    assert entries

    support = total(cuts, kept)
    for number, ((shown, gain), lot) in enumerate(groupby(entries, lambda entry: entry[1:3]), 1):
        group = sum(1 << int(entry[0]) for entry in lot)
        assert int(shown) == number and group & kept == group
        support += int(gain)
        assert int(gain) > 0 and total(cuts, kept - group) == support
        assert not tries_every_candidate or group == best_candidate(cuts, kept)
        kept -= group

    if tries_every_candidate:
        assert best_candidate(cuts, kept) is None
    else:
        assert members(kept)[0] >= 10, "a wanderer remains"

    for variety, _, _, lines in entries:
        assert lines == place_lines(cuts, kept, int(variety)), variety

    write_trees(trees, lambda variety: name(variety) if kept >> variety & 1 else None)
    assert re.sub(r"Set aside, .*\n(.+\n)+\n", "", report) == run()[0]
    return seconds


if len(sys.argv) == 3:
    check("balanced", int(sys.argv[1]), int(sys.argv[2]))
else:
    for shape in SHAPES:
        # Pruning takes these across the end of a machine word.
        check(shape, 68, 8, tries_every_candidate=True)
        check(shape, 131, 5, tries_every_candidate=True)
        assert check(shape, 500, 100) < 60, "this should take seconds"
