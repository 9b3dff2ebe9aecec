// The spec's rules, worked out slowly on text such as "((ab)(cd)e)". It calls none of the program.

pub fn varieties(tree: Str) -> Text { sorted_letters(tree, letter => letter.is_letter()) }

fn sorted_letters(text: Str, keep: fn(u8) -> Bool) -> Text {
  Set.of(text.bytes.filter(keep)).keys().sorted().into_text() else panic("letters are ASCII")
}

// Lists a tree's divisions into two groups of two or more, each as in "ab|cde".
pub fn divisions(tree: Str) -> List<Text> {
  var found = List<Text>(), starts = List<Size>()
  for at, symbol in tree.bytes {
    if symbol == '(' { starts.push(at) }
    if symbol != ')' { continue }
    inside = varieties(tree[(starts.pop() else panic("unbalanced"))..at])
    outside = sorted_letters(varieties(tree), letter => not inside.bytes.has(letter))
    if inside.size >= 2 and outside.size >= 2 {
      found.push_unique([inside, outside].sorted().join("|"))
    }
  }

  found
}

// Maps each division to the number of trees that contain it.
pub fn counts(trees: [Text]) -> Map<Text, Int> {
  all = trees.flat_map(tree => divisions(tree))
  Map.of(all, division => (division, Int(all.count(other => other == division))))
}

pub fn majority(trees: [Text]) -> Map<Text, Int> {
  var kept = counts(trees)
  kept.retain((_, count) => 2 * count > trees.size)
  kept
}

// Counts the times that a tree has a division which no majority has.
pub fn disputes(trees: [Text]) -> Int {
  counts(trees).values().sum() - majority(trees).values().sum()
}

// Removes the variety from every tree, and counts again.
pub fn settled_without(trees: [Text], variety: Str) -> Int {
  disputes(trees) - disputes(trees.map(tree => tree.replace(variety, "")))
}

// Deletes these varieties, and any branches that have no tips.
pub fn deleting(tree: Str, group: Str) -> Text {
  var left: Text = tree
  for variety in group.chars { left = left.replace("{variety}", "") }
  while left.contains("()") { left = left.replace("()", "") }
  left
}

// Lists the text on each side of each branch.
fn sides(tree: Str) -> List<Text> {
  var found = List<Text>(), starts = List<Size>()
  for at, symbol in tree.bytes {
    if symbol == '(' {
      starts.push(at)
      continue
    }

    start = if symbol == ')' { starts.pop() else panic("unbalanced") } else { at }
    found.push(tree[start..at + 1])
    found.push(tree[..start] + tree[at + 1..])
  }

  found
}

fn place(tree: Str, variety: Str, aside: Str) -> Text {
  groups = sides(tree)
    .filter(side => side.contains(variety))
    .map(side => varieties(deleting(side, aside)))
    .filter(group => group != "")
  groups.min_by(group => (group.size, group[..])) else panic("some variety remains")
}

// Lists a set-aside variety's places, each with its number of trees, with the commonest first.
pub fn places(trees: [Text], variety: Str, aside: Str) -> List<(Text, Int)> {
  all = trees.map(tree => place(tree, variety, aside))
  Set.of(all)
    .map(group => (group, Int(all.count(other => other == group))))
    .sorted_by(entry => (-entry.1, entry.0.size, entry.0[..]))
}

pub fn total_support(trees: [Text]) -> Int { majority(trees).values().sum() }

pub fn candidates(trees: [Text]) -> List<Text> {
  groups = majority(trees).keys().flat_map(division => division.split('|').map(side => "{side}"))
  varieties(trees[0]).char_list().map(variety => "{variety}")
    + groups.filter(group => 2 <= group.size <= 5)
}

// Returns the group that the next round sets aside, and its gain.
pub fn next_round(trees: [Text]) -> (Text, Int)? {
  before = total_support(trees)
  gains = candidates(trees)
    .map(group => (group, total_support(trees.map(tree => deleting(tree, group))) - before))
  best = try gains.min_by(entry => (-entry.1, entry.0.size, entry.0[..]))
  if best.1 > 0 { best } else { none }
}

// Writes the entries of the report's section on what --without and then --prune set aside. Returns
// those varieties too, in the same order.
pub fn pruning(trees: [Text], asked: Str) -> (Text, Text) {
  var aside: Text = asked, reasons = List<Text>(), round = 0
  reasons.grow_to(aside.size, "as asked")
  while next_round(trees.map(tree => deleting(tree, aside))) is some((group, gain)) {
    round += 1
    aside += group
    reasons.grow_to(aside.size, "round {round}, gain {gain}")
  }

  var entries = ""
  for at, variety in aside.char_list() {
    entries.add("{variety} ({reasons[at]})\n")
    for (group, count) in places(trees, "{variety}", aside).first_items(3) {
      names = group.first_bytes(4).char_list().map(name => "{name}").join(", ")
      entries.add("  {count}/{trees.size} {names}")
      entries.add(if group.size > 4 { " and {group.size - 4} more\n" } else { "\n" })
    }
  }

  (entries, aside)
}
