"""Grows trees for the scripts here, writes them as phyloXML and runs the built program on them.

A tree is a tip or a list of trees. Nothing here comes from the program's own code.
"""
import os
import subprocess
import sys
import time

NAMESPACE = "{http://www.phyloxml.org}"

# A ladder is as deep as it has tips.
sys.setrecursionlimit(100_000)


def balanced(tips, rng, noise):
    """Splits the tips in the middle, or with a chance of `noise`, just beside it."""
    if len(tips) == 1:
        return tips[0]
    middle = len(tips) // 2 + (len(tips) > 3 and rng.random() < noise)
    return [balanced(tips[:middle], rng, noise), balanced(tips[middle:], rng, noise)]


def ladder(tips):
    tree = tips[0]
    for tip in tips[1:]:
        tree = [tree, tip]
    return tree


def xml_of(tree, name_of, tip_fields):
    if isinstance(tree, list):
        children = "".join([xml_of(child, name_of, tip_fields) for child in tree])
        return children and f"<clade>{children}</clade>"
    name = name_of(tree)
    return f"<clade><name>{name}</name>{tip_fields}</clade>" if name else ""


def write_trees(trees, name_of=str, tip_fields=""):
    """Writes trees.xml. It leaves out each tip that `name_of` gives no name, and each branch that has no tips."""
    with open("trees.xml", "w") as out:
        out.write("<phyloxml>")
        for tree in trees:
            out.write(f"<phylogeny>{xml_of(tree, name_of, tip_fields)}</phylogeny>")
        out.write("</phyloxml>")


def run(*options, timeout=None):
    """Returns the report on trees.xml, and the seconds that it took."""
    started = time.monotonic()
    command = [os.environ["PROGRAM"], "trees.xml", *options]
    report = subprocess.run(command, check=True, stdout=subprocess.PIPE, encoding="utf-8", timeout=timeout).stdout
    return report, time.monotonic() - started
