// Writes a table as CSV for a spreadsheet. csv's `for_people` would mark and quote more cells.
import csv

// Without this, a spreadsheet may not read the file as UTF-8.
const byte_order_mark = "\u{feff}"

// No cell is taken for a formula, so a negative number would become text. The ranking has none.
pub fn document(rows: [List<Text>]) -> Text {
  // Each row has one line, in order.
  claim result.bytes == byte_order_mark.bytes + rows.flat_map(row => line_of(row))

  var text: Text = byte_order_mark
  for row in rows {
    csv.add_exact_row(edit text, row.map(cell => escape_formula(cell)), ',', :lf)
  }

  text
}

spec fn line_of(row: [Text]) -> List<u8> {
  csv.format_row(row.map(cell => escape_formula(cell)), row.size, ',') + "\n".bytes
}

fn escape_formula(cell: Str) -> Text {
  // Nothing of the cell is lost, and a spreadsheet won't run it.
  claim result == cell or result == "'{cell}"
  claim ["=", "+", "-", "@"].all(sign => not result.starts_with(sign))

  if cell.get(0) is some('=' | '+' | '-' | '@') { "'{cell}" } else { cell }
}
