#!/usr/bin/env python3
"""Runs the built program on large studies, and checks what it writes against sets worked out here.

usage: large.py [VARIETIES TREES]
"""
import csv
import random
import sys
import xml.etree.ElementTree as ElementTree

from divisions import consensus, cuts_of, disputes
from studies import NAMESPACE, balanced, ladder, run, write_trees

SHAPES = {"balanced": lambda tips, rng: balanced(tips, rng, noise=0.05), "ladder": lambda tips, _rng: ladder(tips)}


def with_wanderer(tree, rng):
    """Puts variety 0 beside a random tip."""
    parent, side = tree, rng.randrange(2)
    while isinstance(parent[side], list):
        parent, side = parent[side], rng.randrange(2)
    parent[side] = [parent[side], 0]
    return tree


def read_back(clade, everyone, tips, supports):
    if name := clade.findtext(NAMESPACE + "name"):
        tips.append(int(name[1:]))
        return 1 << tips[-1]
    mask = sum([read_back(child, everyone, tips, supports) for child in clade.findall(NAMESPACE + "clade")])
    if support := clade.findtext(NAMESPACE + "confidence"):
        supports[min(mask, everyone - mask)] = int(support)
    return mask


def check(shape, variety_count, tree_count):
    rng, everyone = random.Random(1), (1 << variety_count) - 1
    trees = [with_wanderer(SHAPES[shape](range(1, variety_count), rng), rng) for _ in range(tree_count)]
    cuts = [cuts_of(tree) for tree in trees]
    write_trees(trees, lambda variety: f"V{variety}", tip_fields="<branch_length>0.1</branch_length>")
    report, seconds = run("--out", "consensus.xml", "--ranking", "ranking.csv")
    print(f"{tree_count} {shape} trees of {variety_count}: {seconds:.1f} s")

    tips, supports = [], {}
    root = ElementTree.parse("consensus.xml").find(f"{NAMESPACE}phylogeny/{NAMESPACE}clade")
    read_back(root, everyone, tips, supports)
    assert sorted(tips) == list(range(variety_count))
    assert supports == consensus(cuts, everyone)

    ranking = [line.split() for line in report.splitlines()[-variety_count:]]
    assert ranking[0][1] == "V0", ranking[0]
    for _, name, _, left in [ranking[0], ranking[1], ranking[-1]]:
        assert int(left) == disputes(cuts, everyone - (1 << int(name[1:]))), name

    with open("ranking.csv", encoding="utf-8-sig", newline="") as saved:
        assert list(csv.reader(saved)) == [["Rank", "Variety", "Disputes settled", "Disputes left"]] + ranking


if len(sys.argv) == 3:
    check("balanced", int(sys.argv[1]), int(sys.argv[2]))
else:
    check("balanced", 1000, 200)
    check("ladder", 2001, 10)
