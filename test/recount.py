#!/usr/bin/env python3
"""Checks every count and score that the built program gives, against sets worked out here.

The studies aim at what small ones can't reach: more varieties than fit in one machine word, and
trees that disagree about a branch with nearly half of the varieties on each side.
"""
import random
import xml.etree.ElementTree as ElementTree
from collections import defaultdict

from divisions import consensus, counts, disputes
from studies import NAMESPACE, run, write_trees

VARIETY_COUNTS = [4, 5, 6, 7, 15, 16, 17, 63, 64, 65, 66, 127, 128, 129, 130, 193]


def unrooted_ladder(order, rng):
    """Returns each node's neighbors. Tips are names and forks are numbers, and some forks have several tips."""
    neighbors, fork = defaultdict(list), 0
    for tip in order:
        if rng.random() < 0.85 and neighbors:
            neighbors[fork].append(fork + 1)
            neighbors[fork + 1].append(fork)
            fork += 1
        neighbors[fork].append(tip)
        neighbors[tip].append(fork)
    return neighbors


def study(names, middle_name, rng):
    """Returns ladders that differ in the order of the tips around `middle_name`, and here and there elsewhere."""
    order = [name for name in rng.sample(names, len(names)) if name != middle_name]
    middle = len(names) // 2
    order.insert(middle, middle_name)
    trees = []
    for number in range(rng.randint(2, 7)):
        moved = list(order)
        for at in (middle + rng.randint(-2, 1), middle + rng.randint(-2, 1), rng.randrange(len(names))):
            moved.insert(at + rng.randint(-2, 2), moved.pop(at))
        # The first tree has no stray, so strays are never shared.
        for stray in range(rng.randrange(3) if number else 0):
            moved.insert(rng.randrange(len(moved)), f"stray{stray}")
        trees.append(unrooted_ladder(moved, rng))
    return trees


def tree_below(tree, node, parent, rng):
    if isinstance(node, str):
        return node
    children = [child for child in tree[node] if child != parent]
    rng.shuffle(children)
    return [tree_below(tree, child, node, rng) for child in children]


def rooted(tree, rng):
    """Roots the tree at any fork, with its branches in any order."""
    root = rng.choice([node for node in tree if isinstance(node, int)])
    return tree_below(tree, root, None, rng)


def ladder_cuts(tree, bits):
    """Returns the varieties on one side of each branch of a ladder, as masks."""
    masks = [0]
    for fork in sorted(node for node in tree if isinstance(node, int)):
        masks.append(masks[-1] + sum(bits.get(node, 0) for node in tree[fork]))
    return masks


def read_drawing(report, bits):
    """Returns the tips, and each grouping's mask and support."""
    lines = report.split("support each grouping\n")[1].split("\n\n")[0].splitlines()
    tips, groupings, path = [], [], []
    for line in lines:
        margin, label = line.split("─ ")
        del path[len(margin) // 3:]
        if label in bits:
            tips.append(label)
            for grouping in path:
                grouping[0] += bits[label]
        else:
            groupings.append([0, int(label.split("/")[0])])
            path.append(groupings[-1])
    return tips, groupings


def read_saved(bits):
    tips, groupings = [], []
    for clade in ElementTree.parse("saved.xml").iter(NAMESPACE + "clade"):
        if name := clade.findtext(NAMESPACE + "name"):
            tips.append(name)
        if support := clade.findtext(NAMESPACE + "confidence"):
            groupings.append([sum(bits[name.text] for name in clade.iter(NAMESPACE + "name")), int(support)])
    return tips, groupings


def check(variety_count, middle_variety):
    rng = random.Random(f"{variety_count} {middle_variety}")
    names = [f"V{number:03}" for number in range(variety_count)]
    bits, everyone = {name: 1 << at for at, name in enumerate(names)}, (1 << variety_count) - 1
    ladders = study(names, names[middle_variety], rng)
    write_trees([rooted(tree, rng) for tree in ladders])
    report, _ = run("--out", "saved.xml")

    cuts = [ladder_cuts(tree, bits) for tree in ladders]
    majority = sorted(consensus(cuts, everyone).items())
    for tips, groupings in (read_drawing(report, bits), read_saved(bits)):
        assert sorted(tips) == names
        assert sorted((min(mask, everyone - mask), count) for mask, count in groupings) == majority

    before = disputes(cuts, everyone)
    assert f"Disputed divisions: {before} of the trees' {sum(counts(cuts, everyone).values())}\n" in report
    left = {name: disputes(cuts, everyone - bits[name]) for name in names}
    assert [line.split() for line in report.splitlines()[-variety_count:]] == [
        [str(1 + sum(other < left[name] for other in left.values())), name, str(before - left[name]), str(left[name])]
        for name in sorted(names, key=left.get)
    ]


for variety_count in VARIETY_COUNTS:
    # The first two varieties break ties between sides of equal size.
    for middle_variety in (0, 1, variety_count - 1):
        print(f"{variety_count} varieties, with variety {middle_variety} in the middle")
        check(variety_count, middle_variety)
