// Reads rows that were pasted from a spreadsheet, or typed with commas.
import csv
import unicode

// `number` is that of the line where the row begins. It has no cells if its quotes can't be read.
pub data Row { number: Int, cells: List<Text>? }

const leniency = csv.Leniency { quotes: :allow_stray, trim_around_quotes: true }

// Blank rows are left out, and so are the spaces around each cell.
pub fn rows_in(text: Str) -> List<Row> {
  lines = text.lines()
  var rows = List<Row>(), at = 0
  while at < lines.size {
    (cells, line_count) = first_row(lines[at..])
    if cells?.all(cell => cell.is_empty()) != true { rows.push(Row { number: at + 1, cells }) }
    at += line_count
  }

  rows
}

// A quoted cell may go on over several lines. A quote that isn't closed spoils only its own line.
fn first_row(lines: [Str]) -> (List<Text>?, Int) {
  if cells_in(lines[0]) is some(cells) { return (cells, 1) }
  var quotes = 0
  for at, line in lines {
    quotes += line.bytes.count(byte => byte == '"')
    if quotes % 2 == 1 { continue }
    return (cells_in(lines[..at + 1].join("\n")) else break, at + 1)
  }

  (none, 1)
}

fn cells_in(row: Str) -> List<Text>? {
  separator: csv.Separator = if row.has('\t') { '\t' } else { ',' }
  found = csv.rows(csv.repair(row, separator, leniency), separator) catch _ { return none }
  if found.size > 1 { return none }
  found.flat_map(cells => cells.map(cell => Text(unicode.trim(cell))))
}
