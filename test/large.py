#!/usr/bin/env python3
"""Runs the built program on large studies, and checks what it writes against sets worked out here.

usage: large.py [VARIETIES TREES]
"""
import csv
import os
import random
import subprocess
import sys
import time
import xml.etree.ElementTree as ElementTree
from collections import Counter

NAMESPACE = "{http://www.phyloxml.org}"
sys.setrecursionlimit(100_000)


def balanced(names, rng):
    """Splits the names in the middle, or now and then just beside it."""
    if len(names) == 1:
        return names[0]
    middle = len(names) // 2 + (len(names) > 3 and rng.random() < 0.05)
    return [balanced(names[:middle], rng), balanced(names[middle:], rng)]


def ladder(names, _rng):
    tree = names[0]
    for name in names[1:]:
        tree = [tree, name]
    return tree


def with_wanderer(tree, rng):
    """Puts variety 0 beside a random tip."""
    parent, side = tree, rng.randrange(2)
    while isinstance(parent[side], list):
        parent, side = parent[side], rng.randrange(2)
    parent[side] = [parent[side], 0]
    return tree


def write(tree, out):
    if isinstance(tree, int):
        out.write(f"<clade><name>V{tree}</name><branch_length>0.1</branch_length></clade>")
        return
    out.write("<clade>")
    for child in tree:
        write(child, out)
    out.write("</clade>")


def clades(tree, found):
    """Adds each clade to `found` as a mask of its varieties, and returns the whole tree's."""
    mask = 1 << tree if isinstance(tree, int) else sum([clades(child, found) for child in tree])
    found.append(mask)
    return mask


def sides(masks, everyone):
    """Returns the divisions of those varieties, each as the lesser mask of its two sides."""
    lesser = {min(mask & everyone, ~mask & everyone) for mask in masks}
    return {side for side in lesser if 2 <= side.bit_count() <= everyone.bit_count() - 2}


def disputes(trees, everyone):
    counts = Counter(side for masks in trees for side in sides(masks, everyone))
    return sum(count for count in counts.values() if 2 * count <= len(trees))


def read_back(clade, everyone, tips, supports):
    if name := clade.findtext(NAMESPACE + "name"):
        tips.append(int(name[1:]))
        return 1 << tips[-1]
    mask = sum([read_back(child, everyone, tips, supports) for child in clade.findall(NAMESPACE + "clade")])
    if support := clade.findtext(NAMESPACE + "confidence"):
        supports[min(mask, everyone - mask)] = int(support)
    return mask


def check(shape, variety_count, tree_count):
    rng, everyone, trees = random.Random(1), (1 << variety_count) - 1, []
    with open("trees.xml", "w") as out:
        out.write("<phyloxml>")
        for _ in range(tree_count):
            tree = with_wanderer(shape(range(1, variety_count), rng), rng)
            trees.append([])
            clades(tree, trees[-1])
            out.write("<phylogeny>")
            write(tree, out)
            out.write("</phylogeny>")
        out.write("</phyloxml>")

    started = time.monotonic()
    command = [os.environ["PROGRAM"], "trees.xml", "--out", "consensus.xml", "--ranking", "ranking.csv"]
    report = subprocess.run(command, check=True, stdout=subprocess.PIPE, encoding="utf-8").stdout
    print(f"{tree_count} {shape.__name__} trees of {variety_count}: {time.monotonic() - started:.1f} s")

    tips, supports = [], {}
    root = ElementTree.parse("consensus.xml").find(f"{NAMESPACE}phylogeny/{NAMESPACE}clade")
    read_back(root, everyone, tips, supports)
    counts = Counter(side for masks in trees for side in sides(masks, everyone))
    assert sorted(tips) == list(range(variety_count))
    assert supports == {side: count for side, count in counts.items() if 2 * count > tree_count}

    ranking = [line.split() for line in report.splitlines()[-variety_count:]]
    assert ranking[0][1] == "V0", ranking[0]
    for _, name, _, left in [ranking[0], ranking[1], ranking[-1]]:
        assert int(left) == disputes(trees, everyone - (1 << int(name[1:]))), name

    with open("ranking.csv", encoding="utf-8-sig", newline="") as saved:
        assert list(csv.reader(saved)) == [["Rank", "Variety", "Disputes settled", "Disputes left"]] + ranking


if len(sys.argv) == 3:
    check(balanced, int(sys.argv[1]), int(sys.argv[2]))
else:
    check(balanced, 1000, 200)
    check(ladder, 2001, 10)
