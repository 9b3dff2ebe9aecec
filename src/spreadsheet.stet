// Writes a table as CSV for a spreadsheet. csv's `for_people` would mark and quote more cells.
import csv

// Without this, a spreadsheet may not read the file as UTF-8.
const byte_order_mark = "\u{feff}"

// No cell is taken for a formula, so a negative number would become text. The ranking has none.
pub fn document(rows: [List<Text>]) -> Text {
  var text: Text = byte_order_mark
  for row in rows {
    csv.add_exact_row(edit text, row.map(cell => escape_formula(cell)), ',', :lf)
  }

  text
}

fn escape_formula(cell: Str) -> Text {
  if cell.get(0) is some('=' | '+' | '-' | '@') { "'{cell}" } else { cell }
}
