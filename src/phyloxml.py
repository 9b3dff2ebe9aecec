"""The Python side of phyloxml.stet."""
import io
import re
import xml.etree.ElementTree as ElementTree
from collections import defaultdict

from stet import InvalidDocument, NamedRoot, Phylogeny, Span

NAMESPACE = "{http://www.phyloxml.org}"
INCLUDE = "{http://www.w3.org/2001/XInclude}include"

# The elements that make up the trees, and what each may be directly inside.
PARENTS = {"phyloxml": [], "phylogeny": ["phyloxml"], "clade": ["clade", "phylogeny"]}

# A tree, a branch or a tip would be lost with any of these.
TREE_PARTS = {"phylogeny", "clade", "name", "taxonomy"}

# Every element of phyloXML 1.10 and 1.20.
DEFINED = set("""
    absent accession alpha alt annotation authority bc binary_characters blue branch_length clade clade_relation code
    color common_name confidence cross_references date desc description distribution domain domain_architecture
    duplications events gained gene_name green id lat location long losses lost maximum minimum mol_seq name node_id
    phylogeny phyloxml point polygon present property rank red reference scientific_name sequence sequence_relation
    speciations symbol synonym taxonomy type uri value width
""".split())

# Where a tip's name may be, best first.
OWN_PATHS = ["name"]
SPECIES_PATHS = ["taxonomy/scientific_name"]
VARIETY_PATHS = ["taxonomy/common_name", "taxonomy/code"]
NAME_PATHS = OWN_PATHS + SPECIES_PATHS + VARIETY_PATHS

# These are no part of a name. names.stet removes the same ones from synonyms.
INVISIBLE = re.compile("[\u00ad\u200b\u200e\u200f\u2060\ufeff]")


def read(document: bytes, named_root: NamedRoot) -> list[Phylogeny]:
    phylogenies = []
    for element in top_level_elements(document):
        if element.tag == "phylogeny":
            phylogenies.append(flatten(element, len(phylogenies) + 1, named_root))
        # A file may hold thousands of trees, so only one is kept as XML at a time.
        element.clear()

    if not phylogenies:
        raise InvalidDocument("it has no <phylogeny>")
    return phylogenies


def top_level_elements(document):
    """Yields each child of <phyloxml> as it ends. Files differ in whether they use the namespace, so it's removed."""
    open_tags = []
    try:
        for event, element in ElementTree.iterparse(io.BytesIO(document), ("start", "end")):
            if event == "start":
                element.tag = element.tag.removeprefix(NAMESPACE)
                check_place(element.tag, open_tags)
                open_tags.append(element.tag)
            else:
                if open_tags.pop() not in DEFINED and open_tags[-1] in PARENTS:
                    check_unknown(element)
                if len(open_tags) == 1:
                    yield element
    # The last two are how the parser refuses an encoding.
    except (ElementTree.ParseError, LookupError, ValueError) as error:
        raise InvalidDocument(f"it can't be read as XML: {error}") from error


def check_place(tag, ancestors):
    """Unknown elements are passed over, so this refuses a tree, a branch or a tip that would go with them."""
    if not ancestors:
        if tag != "phyloxml":
            raise InvalidDocument(f"it starts with <{tag}>, and not with <phyloxml>")
    elif is_misplaced(tag, ancestors):
        raise InvalidDocument(f"it has <{tag}> inside <{ancestors[-1]}>")
    elif tag == INCLUDE:
        raise InvalidDocument("it includes another file, which can't be read from here")
    elif "phyloxml.org" in tag.lower():
        raise InvalidDocument(f"it has <{tag}>, but phyloXML's namespace is {NAMESPACE}")


def is_misplaced(tag, ancestors):
    parent = ancestors[-1]
    if tag in PARENTS:
        return parent not in PARENTS[tag]
    # What has a name and stands where a clade could is a misspelt tip, unless it has a namespace of its own.
    if tag in ("name", "taxonomy") and parent not in ("clade", "sequence", "taxonomy"):
        return len(ancestors) > 1 and ancestors[-2] in PARENTS["clade"] and not parent.startswith("{")
    return False


def check_unknown(element):
    """Refuses an element that phyloXML doesn't define, if it is or holds part of a tree and isn't another program's."""
    if element.tag.startswith("{"):
        return
    for part in element.iter():
        if part.tag.lower() in TREE_PARTS:
            found = f"<{part.tag}>" if part is element else f"<{part.tag}> inside <{element.tag}>"
            raise InvalidDocument(f"it has {found}, which phyloXML doesn't define")


def flatten(phylogeny, number, named_root):
    """Walks the clades with a stack, since a ladder-like tree is deeper than Python can recurse."""
    roots = phylogeny.findall("clade")
    if len(roots) != 1:
        raise InvalidDocument(f"tree {number} has {len(roots)} root clades, and needs one")

    tips, clades = [], []
    root = roots[0]

    # This is how a tree is written when it's rooted at one of its tips.
    may_be_tip = named_root == NamedRoot.variety and len(root.findall("clade")) == 1
    root_name = name_of(root, number) if may_be_tip else None
    if root_name:
        tips.append(root)

    # Each entry is a clade to enter, or the start of one whose children have all been visited.
    pending = [root]
    while pending:
        entry = pending.pop()
        if isinstance(entry, int):
            clades.append(Span(entry, len(tips)))
        elif children := entry.findall("clade"):
            pending.append(len(tips))
            pending.extend(reversed(children))
        else:
            tips.append(entry)

    check_species(tips, number)
    return Phylogeny([name_of(tip, number) for tip in tips], clades, title_of(phylogeny), root_name)


def title_of(phylogeny):
    """No count depends on a tree's own name, so one that would have to be guessed is dropped, and not refused."""
    names = phylogeny.findall("name")
    return text_of(names[0]) if len(names) == 1 and not len(names[0]) else None


def check_species(tips, number):
    """Refuses tips that would share their species' name, though the file says that they're different varieties."""
    by_species = defaultdict(list)
    for tip in tips:
        if tip.find("taxonomy") is None or name_of(tip, number, OWN_PATHS):
            continue
        if species := name_of(tip, number, SPECIES_PATHS):
            by_species[words(species)].append(tip)

    for namesakes in by_species.values():
        if len(namesakes) == 1:
            continue
        varieties = [name for tip in namesakes if (name := name_of(tip, number, VARIETY_PATHS))]
        for other in varieties[1:]:
            if words(other) != words(varieties[0]):
                species = name_of(namesakes[0], number)
                raise InvalidDocument(
                    f"tree {number} would read both {varieties[0]} and {other} as {species}, so each needs a <name>"
                )


def words(name):
    return tuple(name.replace("_", " ").casefold().split())


def name_of(clade, number, paths=NAME_PATHS):
    for path in paths:
        found = None
        for element in clade.findall(path):
            # Reading up to the markup would make IR<sub>8</sub> and IR<sub>64</sub> one variety.
            if len(element):
                raise InvalidDocument(f"tree {number} has <{element[0].tag}> inside a tip's name")
            name = text_of(element)
            if not name.strip("_ "):
                continue
            if found and name != found:
                raise InvalidDocument(f"tree {number} has a tip with two names, {found} and {name}")
            found = name
        if found:
            return found
    return None


def text_of(element):
    return " ".join(INVISIBLE.sub("", element.text or "").split())
