"""Counts divisions for the scripts here. Nothing here comes from the program's own code.

A set of varieties is a mask. `cuts` has a list for each tree, with the set on one side of each of its branches.
"""
from collections import Counter


def cuts_of(tree):
    """Takes a tree whose tips are the varieties' numbers."""
    masks = []

    def add(clade):
        mask = 1 << clade if isinstance(clade, int) else sum([add(child) for child in clade])
        masks.append(mask)
        return mask

    add(tree)
    return masks


def counts(cuts, kept):
    """Maps each division of the varieties in `kept`, as the lesser of its two sides, to the number of trees with it."""
    found = Counter()
    for masks in cuts:
        found.update({min(mask & kept, ~mask & kept) for mask in masks if mask.bit_count() > 1})
    return {side: count for side, count in found.items() if 2 <= side.bit_count() <= kept.bit_count() - 2}


def consensus(cuts, kept):
    return {side: count for side, count in counts(cuts, kept).items() if 2 * count > len(cuts)}


def disputes(cuts, kept):
    return sum(count for count in counts(cuts, kept).values() if 2 * count <= len(cuts))
