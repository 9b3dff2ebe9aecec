#!/usr/bin/env python3
"""Checks that --prune takes seconds on studies that need many rounds. prune.py checks the rounds themselves."""
import random
import re

from studies import run, write_trees


def pedigree(names, rng):
    if len(names) == 1:
        return names[0]
    cut = rng.randint(1, len(names) - 1)
    return [pedigree(names[:cut], rng), pedigree(names[cut:], rng)]


def relatives_swapped(tree, rng):
    """Returns the tree with some of its branches exchanged for their neighbors."""
    if isinstance(tree, str):
        return tree
    a, b = tree
    if not isinstance(a, str) and rng.random() < 0.6:
        a, b = rng.choice([(a[0], [a[1], b]), (a[1], [a[0], b])])
    return [relatives_swapped(a, rng), relatives_swapped(b, rng)]


def close_relatives(names, tree_count, rng):
    base = pedigree(names, rng)
    return [relatives_swapped(base, rng) for _ in range(tree_count)]


def bootstraps(names, tree_count, rng):
    """A third of the varieties are crosses, which half of the trees put some way from home."""
    base, crosses = pedigree(names, rng), range(0, len(names), 3)
    trees = []
    for _ in range(tree_count):
        moved = {names[at]: names[(at + rng.randint(1, 200)) % len(names)] for at in crosses if rng.random() < 0.5}
        guests = {host: cross for cross, host in moved.items() if host not in moved}
        trees.append(with_guests(base, guests, set(guests.values())))
    return trees


def with_guests(tree, guests, away):
    if not isinstance(tree, str):
        return [with_guests(child, guests, away) for child in tree]
    tip = [] if tree in away else tree
    return [tip, guests[tree]] if tree in guests else tip


def ladders(names, tree_count, rng):
    """Each variety is on the smaller side of a great many divisions. Every 40th is out of place."""
    trees = []
    for _ in range(tree_count):
        order = sorted(range(len(names)), key=lambda at: at + (rng.uniform(-9, 9) if at % 40 == 0 else 0))
        tree = []
        for at in reversed(order):
            tree = [names[at], tree]
        trees.append(tree)
    return trees


def total_support(report):
    return sum(map(int, re.findall(r"─ (\d+)/", report)))


def check(study, variety_count, tree_count, set_aside):
    write_trees(study([f"Line {number}" for number in range(variety_count)], tree_count, random.Random(1)))
    plain, plain_seconds = run()
    report, seconds = run("--prune", timeout=30 + 5 * plain_seconds)
    entries = re.findall(r" \(round (\d+), gain (\d+)\)\n", report)
    print(f"{study.__name__}, {tree_count} trees of {variety_count}: {seconds:.1f} s, or {plain_seconds:.1f} s unpruned")
    assert len(entries) == set_aside, len(entries)
    assert total_support(report) == total_support(plain) + sum(int(gain) for _, gain in set(entries))


check(close_relatives, 3000, 5, set_aside=172)
check(bootstraps, 500, 1000, set_aside=167)
check(ladders, 3500, 5, set_aside=87)
