"""The Python side of phyloxml.stet."""
import io
import re
import xml.etree.ElementTree as ElementTree

from stet import Cultivar, InvalidDocument, NamedRoot, Phylogeny, Span, SpeciesTip

NAMESPACE = "{http://www.phyloxml.org}"
INCLUDE = "{http://www.w3.org/2001/XInclude}include"

# The elements that make up the trees, and what each may be directly inside.
PARENTS = {"phyloxml": [], "phylogeny": ["phyloxml"], "clade": ["clade", "phylogeny"]}

# A tree, a branch or a tip would be lost with any of these.
TREE_PARTS = {"phylogeny", "clade", "name", "taxonomy"}

# Every element of phyloXML 1.10 and 1.20.
DEFINED = set("""
    absent accession alpha alt annotation authority bc binary_characters blue branch_length clade clade_relation code
    color common_name confidence cross_references date desc description distribution domain domain_architecture
    duplications events gained gene_name green id lat location long losses lost maximum minimum mol_seq name node_id
    phylogeny phyloxml point polygon present property rank red reference scientific_name sequence sequence_relation
    speciations symbol synonym taxonomy type uri value width
""".split())

# These are no part of a name. names.stet removes the same ones from synonyms.
INVISIBLE = re.compile("[\u00ad\u200b\u200e\u200f\u2060\ufeff]")


def read(document: bytes, named_root: NamedRoot) -> list[Phylogeny]:
    phylogenies = []
    for element in top_level_elements(document):
        if element.tag == "phylogeny":
            phylogenies.append(flatten(element, len(phylogenies) + 1, named_root))
        # A file may hold thousands of trees, so only one is kept as XML at a time.
        element.clear()

    if not phylogenies:
        raise InvalidDocument("it has no <phylogeny>")
    return phylogenies


def top_level_elements(document):
    """Yields each child of <phyloxml> as it ends. Files differ in whether they use the namespace, so it's removed."""
    ancestors = []
    try:
        for event, element in ElementTree.iterparse(io.BytesIO(document), ("start", "end")):
            if event == "start":
                element.tag = element.tag.removeprefix(NAMESPACE)
                check_nothing_is_skipped(event, element, ancestors)
                ancestors.append(element.tag)
            else:
                ancestors.pop()
                check_nothing_is_skipped(event, element, ancestors)
                if len(ancestors) == 1:
                    yield element
    # The last two are how the parser refuses an encoding.
    except (ElementTree.ParseError, LookupError, ValueError) as error:
        raise InvalidDocument(f"it can't be read as XML: {error}") from error


def check_nothing_is_skipped(event, element, ancestors):
    """The reader passes over what it doesn't know, so this refuses a tree, a branch or a tip that would go with it.

    It sees each element twice: at its start to judge its tag and its place, and at its end to judge what it holds.
    `ancestors` has the tags of the elements around it. A tag that starts with "{" is in another namespace.
    """
    tag = element.tag
    if event == "end":
        if tag not in DEFINED and ancestors[-1] in PARENTS and not tag.startswith("{"):
            for part in element.iter():
                if part.tag.lower() in TREE_PARTS:
                    found = f"<{part.tag}>" if part is element else f"<{part.tag}> inside <{tag}>"
                    raise InvalidDocument(f"it has {found}, which phyloXML doesn't define")
    elif not ancestors:
        if tag != "phyloxml":
            raise InvalidDocument(f"it starts with <{tag}>, and not with <phyloxml>")
    elif tag in PARENTS:
        if ancestors[-1] not in PARENTS[tag]:
            raise InvalidDocument(f"it has <{tag}> inside <{ancestors[-1]}>")
    elif tag in ("name", "taxonomy") and ancestors[-1] not in ("clade", "sequence", "taxonomy"):
        # What has a name and stands where a clade could is a misspelt tip, unless it has a namespace of its own.
        if len(ancestors) > 1 and ancestors[-2] in PARENTS["clade"] and not ancestors[-1].startswith("{"):
            raise InvalidDocument(f"it has <{tag}> inside <{ancestors[-1]}>")
    elif tag not in DEFINED:
        if tag == INCLUDE:
            raise InvalidDocument("it includes another file, which can't be read from here")
        if "phyloxml.org" in tag.lower():
            raise InvalidDocument(f"it has <{tag}>, but phyloXML's namespace is {NAMESPACE}")


def flatten(phylogeny, number, named_root):
    """Walks the clades with a stack, since a ladder-like tree is deeper than Python can recurse."""
    roots = phylogeny.findall("clade")
    if len(roots) != 1:
        raise InvalidDocument(f"tree {number} has {len(roots)} root clades, and needs one")

    tips, clades, species_tips = [], [], []
    root = roots[0]

    # This is how a tree is written when it's rooted at one of its tips.
    may_be_tip = named_root == NamedRoot.variety and len(root.findall("clade")) == 1
    root_name, root_species = read_tip(root, number) if may_be_tip else (None, None)
    if root_name:
        tips.append(root_name)
    if root_species:
        species_tips.append(root_species)

    # Each entry is a clade to enter, or the start of one whose children have all been visited.
    pending = [root]
    while pending:
        entry = pending.pop()
        if isinstance(entry, int):
            clades.append(Span(entry, len(tips)))
        elif children := entry.findall("clade"):
            pending.append(len(tips))
            pending.extend(reversed(children))
        else:
            name, species = read_tip(entry, number)
            tips.append(name)
            if species:
                species_tips.append(species)

    return Phylogeny(tips, clades, title_of(phylogeny), root_name, species_tips)


def title_of(phylogeny):
    """No count depends on a tree's own name, so one that would have to be guessed is dropped, and not refused."""
    names = phylogeny.findall("name")
    return text_of(names[0]) if len(names) == 1 and not len(names[0]) else None


def read_tip(clade, number):
    """Returns the clade's name as a tip, and a SpeciesTip if that's its species' name. Either may be None."""
    if name := only_name([clade], "name", number):
        return name, None
    taxonomies = clade.findall("taxonomy")
    if species := names_in(taxonomies, "scientific_name", number):
        return species[0], SpeciesTip(species[0], species[1:], cultivar_in(taxonomies, number))
    return cultivar_name_in(taxonomies, number), None


def cultivar_name_in(taxonomies, number):
    return only_name(taxonomies, "common_name", number) or only_name(taxonomies, "code", number)


def cultivar_in(taxonomies, number):
    """One that would have to be guessed only matters if another tip has the same species."""
    try:
        name = cultivar_name_in(taxonomies, number)
    except InvalidDocument as refusal:
        return Cultivar.unclear(refusal.reason)
    return Cultivar.named(name) if name else Cultivar.missing


def only_name(parents, tag, number):
    names = names_in(parents, tag, number)
    if len(names) > 1:
        raise InvalidDocument(f"tree {number} has a tip with two names, {names[0]} and {names[1]}")
    return names[0] if names else None


def names_in(parents, tag, number):
    """Leaves out blanks and repeats."""
    names = []
    for parent in parents:
        for element in parent.findall(tag):
            # Reading up to the markup would make IR<sub>8</sub> and IR<sub>64</sub> one variety.
            if len(element):
                raise InvalidDocument(f"tree {number} has <{element[0].tag}> inside a tip's name")
            name = text_of(element)
            if name.strip("_ ") and name not in names:
                names.append(name)
    return names


def text_of(element):
    return " ".join(INVISIBLE.sub("", element.text or "").split())
