// Decides which names mean the same variety.
import csv
import unicode

// Two names are the same if they differ only in case, in spacing, or in underscores for spaces,
// which is how trees that came from Newick files spell them.
fn spelling_key(name: Str) -> Text { unicode.name_key(tidy(name.replace("_", " "))) }

fn tidy(name: Str) -> Text { unicode.words(name).join(" ") }

// These are no part of a name. phyloxml.py removes the same ones from trees.
pub fn without_invisibles(text: Str) -> Text {
  var visible = ""
  for c in text.chars {
    if c is not '\u{ad}' | '\u{200b}' | '\u{200e}' | '\u{200f}' | '\u{2060}' | '\u{feff}' {
      visible.push_char(c)
    }
  }

  visible
}

// Maps the spelling key of each listed name to its variety's preferred name.
pub type Synonyms { preferred: Map<Text, Text> = Map() }

pub data InvalidSynonyms { reason: Text }

pub fn Synonyms.new() -> Synonyms { Synonyms {} }

// Reads CSV in which each row has a variety's preferred name, and then its other names.
pub fn Synonyms.parse(contents: [u8]) -> Synonyms {
  text = contents.utf8() else fail InvalidSynonyms { reason: "it isn't UTF-8" }

  // This comes before the CSV is read, since one in front of a quote would make that invalid.
  visible = without_invisibles(text)
  var synonyms = Synonyms {}, reader = csv.reader(visible, ','), has_synonyms = false
  while (reader.next() catch e { fail InvalidSynonyms { reason: "{e}" } }) {
    for cell in reader.row {
      if separator_in(cell) is some(separator) {
        fail InvalidSynonyms { reason: "line {reader.line}: a name has {separator} in it" }
      }
    }

    row = reader.row.map(cell => if spelling_key(cell).is_empty() { "" } else { tidy(cell) })
    synonyms.add_row(row) catch e {
      fail InvalidSynonyms { reason: "line {reader.line}: {e.reason}" }
    }

    if row.count(name => not name.is_empty()) > 1 { has_synonyms = true }
  }

  // A file that was saved with some other separator would otherwise silently do nothing.
  if not has_synonyms {
    fail InvalidSynonyms { reason: "no line has two names with a comma between" }
  }

  synonyms
}

// One of these inside a name is a sign that several names have run together.
fn separator_in(name: Str) -> Text? {
  for c in unicode.trim(name).chars {
    match c {
      ';' => return "a semicolon"
      '\t' => return "a tab"
      '\n' | '\r' | '\u{b}' | '\u{c}' | '\u{85}' | '\u{2028}' | '\u{2029}' => return "a line break"
      else => {}
    }
  }

  none
}

fn Synonyms.add_row(edit self, row: [Text]) {
  if row.all(name => name.is_empty()) { return }
  if row[0].is_empty() {
    fail InvalidSynonyms { reason: "the preferred name is missing" }
  }

  // Such a name can't be saved or be in any tree, so it's a sign of damage.
  for column, name in row {
    if name.chars.any(c => c < ' ' or c is '\u{fffe}' | '\u{ffff}') {
      role = if column == 0 { "the preferred name" } else { "a synonym" }
      fail InvalidSynonyms { reason: "{role} has a character that XML can't hold" }
    }
  }

  // A variety may have several rows, and the first decides how its name is spelled.
  preferred = @preferred_name(row[0]) else row[0]
  for name in row.filter(cell => not cell.is_empty()) {
    listed = @preferred.get_or_insert(spelling_key(name), preferred)
    if spelling_key(listed) != spelling_key(row[0]) {
      fail InvalidSynonyms { reason: "{name} is listed under both {listed} and {row[0]}" }
    }
  }
}

pub fn Synonyms.preferred_name(self, name: Str) -> Text? { @preferred.get(spelling_key(name)) }

// Two names have the same key exactly when they mean the same variety. Keys sort alphabetically.
pub fn Synonyms.key(self, name: Str) -> Text {
  spelling = spelling_key(@preferred_name(name) else name)
  letters = without_accents(spelling)

  // Accents only break ties. No spelling has a tab, and it sorts before a space.
  if letters == spelling { letters } else { "{letters}\t{spelling}" }
}

fn without_accents(name: Str) -> Text {
  var letters = ""
  for c in unicode.nfd(name).chars {
    if unicode.category(c) is not :nonspacing_mark { letters.push_char(c) }
  }

  letters
}
