// Splits HR's list, as CSV or as a spreadsheet pastes it, into rows whose cells are found by
// column.
import csv
import text_search
import unicode

pub table Column | label: Str {
  action         | "Action"
  number         | "Number"
  name           | "Name"
  department     | "Department"
  manager        | "Manager"
  family         | "Family"
  level          | "Level"
  office         | "Office"
  employment     | "Employment"
}

// The header is line 1. A row has only the cells that aren't blank, and a `flaw` says why it may
// have been split wrongly.
pub data Row { line: Int, cells: Map<Column, Text> = Map(), flaw: Text? = none }

pub data Spreadsheet {
  rows: List<Row> = [],
  ignored: List<Text> = [],
  header_flaws: List<Text> = [],
}

data Record { line: Int, cells: List<Text> = [], flaw: Text? = none }

pub fn Spreadsheet.of(typed: Str) -> Spreadsheet {
  lines = typed.replace("\u{feff}", "").replace("\r\n", "\n").replace("\r", "\n").lines()
  all = records(lines, separator_of(lines))
  header = all.first() else return Spreadsheet {}
  if header.flaw is some(flaw) { return Spreadsheet { header_flaws: [flaw] } }
  columns = header.cells.map(column_called)
  var parsed = Spreadsheet { header_flaws: flaws_in(header) }
  for at, name in header.cells {
    if columns[at] is not none { continue }
    if not name.is_empty() {
      parsed.ignored.push(name)
    } else if all.any(record => at < record.cells.size and not record.cells[at].is_empty()) {
      parsed.ignored.push("Column {at + 1}")
    }
  }

  for record in all[1..] {
    var row = Row { line: record.line - header.line + 1, flaw: record.flaw }
    for at, cell in record.cells {
      if cell.is_empty() { continue }

      // That's often the only sign that a name was split at its comma.
      if at >= columns.size {
        row.flaw = record.flaw else "It has more cells than the header."
      } else if columns[at] is some(column) {
        row.cells[column] = cell
      }
    }

    parsed.rows.push(row)
  }

  parsed
}

fn column_called(name: Str) -> Column? {
  Column.all.first_where(column => text_search.equals_no_case(column.label, name))
}

fn flaws_in(header: Record) -> List<Text> {
  columns = header.cells.filter_map(column_called)
  var flaws = List<Text>()
  if not columns.has(:action) { flaws.push("The header has no Action column.") }
  for column in Column.all {
    if columns.count(it => it == column) > 1 {
      flaws.push("The header has more than one {column.label} column.")
    }
  }

  flaws
}

// A header may have both, so the one that finds more of its columns wins. A heading that runs over
// may have cut them all off, and then only the right one finds its flaw.
fn separator_of(lines: [Str]) -> csv.Separator {
  header =
    lines.first_where(line => line.chars.any(c => c != ',' and not c.is_space())) else return ','
  if fit(header, '\t') > fit(header, ',') { '\t' } else { ',' }
}

fn fit(header: Str, separator: csv.Separator) -> (Int, Bool) {
  record = Record.of(1, header, separator)
  (record.cells.count(name => column_called(name) is not none), record.flaw is not none)
}

// Each line is read by itself, so that no cell can take in the rows below it. Blank rows are left
// out.
fn records(lines: [Str], separator: csv.Separator) -> List<Record> {
  var found = List<Record>()
  for at, text in lines {
    record = Record.of(at + 1, text, separator)
    if record.flaw is not none or record.cells.any(cell => not cell.is_empty()) {
      found.push(record)
    }
  }

  found
}

const runs_over = "A quoted cell doesn't close on this line, and a cell can't run over several lines. Remove the quotation mark, or close it and keep the cell on one line."

// A line that runs over keeps its cells, so that it doesn't spoil the rows that name its hire.
fn Record.of(line: Int, text: Str, separator: csv.Separator) -> Record {
  if cells_in(text, separator) is some(cells) { return Record { line, cells } }

  // The reader only says that it failed. If one more quotation mark at the end mends the line, its
  // only fault is that its last cell is left open.
  if cells_in("{text}\"", separator) is some(cells) {
    return Record { line, cells, flaw: runs_over }
  }

  Record { line, flaw: "Its quotation marks don't pair up." }
}

const leniency = csv.Leniency { quotes: :allow_stray, trim_around_quotes: true }

fn cells_in(line: Str, separator: csv.Separator) -> List<Text>? {
  repaired = csv.repair(line, separator, leniency)
  var reader = csv.reader_with_blank_lines(repaired, separator)
  has_row = reader.next() catch _ { return none }
  if has_row { reader.row.map(cell => Text(unicode.trim(cell))) } else { [] }
}
