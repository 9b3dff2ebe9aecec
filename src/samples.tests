// Trees for tests.
import random
import ./division { Division }
import ./group { Group, Variety }
import ./tally { Tally }
import ./tree { Span, Tree }

// Reads a tree such as "((ab)(cd)e)", where a is variety 0.
pub fn tree_of(text: Str) -> Tree {
  var tips = List<Variety>(), clades = List<Span>(), starts = List<Size>()
  for letter in text.bytes {
    match letter {
      '(' => starts.push(tips.size)
      ')' => clades.push(Span { start: starts.pop() else panic("unbalanced"), end: tips.size })
      else => tips.push(Int(letter - 'a'))
    }
  }

  Tree.new(tips, clades)
}

pub fn group_of(members: [Variety], variety_count: Size) -> Group {
  var group = Group.empty(variety_count)
  for variety in Set.of(members) { group.toggle(variety) }
  group
}

pub fn tally_of(texts: [Text]) -> Tally {
  trees = texts.map(text => tree_of(text))
  Tally.of(trees, trees.first()?.tips.size else 0)
}

pub fn letters(varieties: [Variety]) -> Text {
  varieties.map(variety => "{Char(u8(variety) + 'a')}").join("")
}

// Keeps the letters that the mask has a bit for, where a is bit 0.
pub fn chosen(varieties: Str, mask: u16) -> Text {
  numbers = varieties.bytes.map(letter => Size(letter - 'a'))
  letters(numbers.filter(variety => (mask >> variety) & 1 == 1))
}

// Spells each division's smaller group, in alphabetical order.
pub fn spell(divisions: [Division]) -> Text {
  divisions.map(division => letters(division.group.members())).sorted().join(" ")
}

// A tree with no root, as a graph. The first `tip_count` nodes are the varieties.
pub data Unrooted { tip_count: Size, branches: List<(Size, Size)> }

// Grows a tree by joining each variety to a fork, or to the middle of a branch. Trees from one
// `shape` seed are alike, apart from a few varieties that `noise` puts elsewhere.
pub fn Unrooted.grow(tip_count: Size, shape: Int, edit noise: random.Rng) -> Unrooted {
  var rng = random.new(shape), last_fork = tip_count
  var branches: List<(Size, Size)> = [(0, last_fork)]
  for tip in 1..tip_count {
    var at = rng.below(branches.size)
    if noise.chance(0.2) { at = noise.below(branches.size) }
    (near, fork) = branches[at]
    if rng.chance(0.15) {
      branches.push((tip, fork))
    } else {
      last_fork += 1
      branches[at] = (near, last_fork)
      branches.extend([(last_fork, fork), (tip, last_fork)])
    }
  }

  Unrooted { tip_count, branches }
}

fn Unrooted.neighbors(self, node: Size) -> List<Size> {
  @branches.filter_map(((a, b)) => if a == node { b } else if b == node { a } else { none })
}

fn Unrooted.text_below(self, node: Size, parent: Size?, edit rng: random.Rng) -> Text {
  if node < @tip_count { return letters([node]) }
  var children = @neighbors(node).filter(other => other != parent)
  rng.shuffle(edit children)
  "(" + children.map(child => @text_below(child, node, edit rng)).join("") + ")"
}

// Writes the tree for `tree_of`, with its root on any branch or fork, and its branches in any
// order.
pub fn Unrooted.text(self, edit rng: random.Rng) -> Text {
  (near, fork) = @branches[rng.below(@branches.size)]
  if rng.chance(0.5) { return @text_below(fork, none, edit rng) }
  "({@text_below(near, fork, edit rng)}{@text_below(fork, near, edit rng)})"
}

pub type TipCount = Int where 1 <= it <= 14
pub type TreeCount = Int where 1 <= it <= 8

// Trees that mostly agree, as the results of different analyses do.
pub data Study { tips: TipCount, trees: TreeCount, seed: Int }

// `layout` chooses only the roots and the order of branches.
pub fn Study.texts(self, layout: Int = 0) -> List<Text> {
  var noise = random.stream(@seed, 1), rng = random.stream(layout, 2)
  List.filled_by(@trees, _ => Unrooted.grow(@tips, @seed, edit noise).text(edit rng))
}

// Adds wanderers that few trees put in the same place: o, and the sisters p, q and r, who are now
// and then parted.
pub fn Study.texts_with_wanderers(self, layout: Int = 0) -> List<Text> {
  var rng = random.stream(@seed, 3), trees = @texts(layout)
  for edit tree in trees {
    lots: List<Text> = if rng.chance(0.8) { ["o", "((pq)r)"] } else { ["o", "p", "(qr)"] }
    for lot in lots {
      host = letters([rng.below(@tips)])
      tree = tree.replace(host, "({host}{lot})")
    }
  }

  trees
}

// Writes trees such as "((ab)cd)" as one phyloXML file, with a tip for each letter.
pub fn document_of(trees: [Text]) -> Text {
  var document = `<phyloxml xmlns="http://www.phyloxml.org">`
  for tree in trees { document.add("<phylogeny>{clades_of(tree)}</phylogeny>") }
  document + "</phyloxml>"
}

// Does the same for trees with longer names, such as "((Syrah,Durif),Pinot Noir)".
pub fn document_of_newick(trees: [Text]) -> Text {
  phylogenies = trees.map(tree => {
    clades = "<clade><name>{tree}</name></clade>"
      .replace(",", "</name></clade><clade><name>")
      .replace("(", "</name><clade><name>")
      .replace(")", "</name></clade><name>")
      .replace("<name></name>", "")
    "<phylogeny>{clades}</phylogeny>"
  })

  "<phyloxml>{phylogenies.join("")}</phyloxml>"
}

pub fn clades_of(tree: Str) -> Text {
  var clades = ""
  for symbol in tree.chars {
    clades.add(match symbol {
      '(' => "<clade>"
      ')' => "</clade>"
      else => "<clade><name>{symbol}</name></clade>"
    })
  }

  clades
}

pub fn taxonomy(species: Str, cultivar: Str) -> Text {
  "<taxonomy><scientific_name>{species}</scientific_name>"
    + "<common_name>{cultivar}</common_name></taxonomy>"
}
