#!/usr/bin/env python3
"""Checks that --prune takes seconds on studies that need many rounds. prune.py checks the rounds themselves."""
import os
import random
import re
import subprocess
import sys
import time

sys.setrecursionlimit(100_000)


def pedigree(names, rng):
    if len(names) == 1:
        return names[0]
    cut = rng.randint(1, len(names) - 1)
    return pedigree(names[:cut], rng), pedigree(names[cut:], rng)


def relatives_swapped(tree, rng):
    """Writes the tree with some of its branches exchanged for their neighbors."""
    if isinstance(tree, str):
        return f"<clade><name>{tree}</name></clade>"
    a, b = tree
    if not isinstance(a, str) and rng.random() < 0.6:
        a, b = rng.choice([(a[0], (a[1], b)), (a[1], (a[0], b))])
    return f"<clade>{relatives_swapped(a, rng)}{relatives_swapped(b, rng)}</clade>"


def close_relatives(names, tree_count, rng):
    base = pedigree(names, rng)
    return [relatives_swapped(base, rng) for _ in range(tree_count)]


def run(*options, timeout=None):
    """Returns the report, the sum of its support counts and the seconds that it took."""
    started = time.monotonic()
    command = [os.environ["PROGRAM"], "trees.xml", *options]
    report = subprocess.run(command, check=True, stdout=subprocess.PIPE, encoding="utf-8", timeout=timeout).stdout
    return report, sum(map(int, re.findall(r"─ (\d+)/", report))), time.monotonic() - started


def check(study, variety_count, tree_count, set_aside):
    trees = study([f"Line {number}" for number in range(variety_count)], tree_count, random.Random(1))
    with open("trees.xml", "w") as out:
        out.write("<phyloxml>" + "".join(f"<phylogeny>{tree}</phylogeny>" for tree in trees) + "</phyloxml>")

    _, before, plain_seconds = run()
    report, after, seconds = run("--prune", timeout=20 + 3 * plain_seconds)
    entries = re.findall(r" \(round (\d+), gain (\d+)\)\n", report)
    print(f"{study.__name__}, {tree_count} trees of {variety_count}: {seconds:.1f} s, or {plain_seconds:.1f} s unpruned")
    assert len(entries) == set_aside, len(entries)
    assert after == before + sum(int(gain) for _, gain in set(entries))


check(close_relatives, 3000, 5, set_aside=172)
