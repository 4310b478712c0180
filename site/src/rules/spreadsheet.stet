// Splits HR's list, as CSV or as a spreadsheet pastes it, into rows whose cells are found by
// column.
import csv
import text_search
import unicode

pub table Column | label: Str {
  action         | "Action"
  number         | "Number"
  name           | "Name"
  department     | "Department"
  manager        | "Manager"
  family         | "Family"
  level          | "Level"
  office         | "Office"
  employment     | "Employment"
}

// The header is line 1. A row has only the cells that aren't blank, and a `flaw` says why it may
// have been split wrongly.
pub data Row { line: Int, cells: Map<Column, Text> = Map(), flaw: Text? = none }

pub data Sheet { rows: List<Row> = [], ignored: List<Text> = [], header_flaws: List<Text> = [] }

data Record { line: Int, cells: List<Text> = [], flaw: Text? = none }

pub fn Sheet.of(typed: Str) -> Sheet {
  text = typed.replace("\u{feff}", "")
  all = records(text, separator_of(text))
  header = all.first() else return Sheet {}
  columns = header.cells.map(column_called)
  var sheet = Sheet { header_flaws: flaws_in(header) }
  for at, name in header.cells {
    if columns[at] is not none { continue }
    if not name.is_empty() {
      sheet.ignored.push(name)
    } else if all.any(record => at < record.cells.size and not record.cells[at].is_empty()) {
      sheet.ignored.push("Column {at + 1}")
    }
  }

  for record in all[1..] {
    var row = Row { line: record.line - header.line + 1, flaw: record.flaw }
    for at, cell in record.cells {
      if cell.is_empty() { continue }

      // That's often the only sign that a name was split at its comma.
      if at >= columns.size {
        row.flaw = "It has more cells than the header."
      } else if columns[at] is some(column) {
        row.cells[column] = cell
      }
    }

    sheet.rows.push(row)
  }

  sheet
}

fn column_called(name: Str) -> Column? {
  Column.all.first_where(column => text_search.equals_no_case(column.label, name))
}

fn flaws_in(header: Record) -> List<Text> {
  if header.flaw is some(flaw) { return [flaw] }
  columns = header.cells.filter_map(column_called)
  var flaws = List<Text>()
  if not columns.has(:action) { flaws.push("The header has no Action column.") }
  for column in Column.all {
    if columns.count(it => it == column) > 1 {
      flaws.push("The header has more than one {column.label} column.")
    }
  }

  flaws
}

// A header may have both, so the one that finds more of its columns wins.
fn separator_of(text: Str) -> csv.Separator {
  header = text.lines().first_where(line => line.chars.any(c => c != ',' and not c.is_space()))
    else return ','
  if known_columns(header, '\t') > known_columns(header, ',') { '\t' } else { ',' }
}

fn known_columns(header: Str, separator: csv.Separator) -> Int {
  records(header, separator).sum(it => it.cells.count(name => column_called(name) is not none))
}

const leniency = csv.Leniency { quotes: :allow_stray, trim_around_quotes: true }

// Blank rows are left out. After a row that can't be read, there's no telling what's inside quotes,
// so each later line is read by itself.
fn records(typed: Str, separator: csv.Separator) -> List<Record> {
  text = typed.replace("\r\n", "\n").replace("\r", "\n")
  var found = List<Record>()
  bad_line = read_records(text, separator, 0, edit found) else return found
  for at, line in text.lines() {
    if at + 1 == bad_line
        or (at + 1 > bad_line and read_records(line, separator, at, edit found) is not none) {
      found.push(Record { line: at + 1, flaw: "Its quotation marks don't pair up." })
    }
  }

  found
}

// If there's a row that it can't read, it returns the line where that begins. The reader's own
// failure says where it gave up, which may be many rows later.
fn read_records(
  text: Str,
  separator: csv.Separator,
  lines_before: Int,
  edit found: List<Record>,
) -> Int? {
  repaired = csv.repair(text, separator, leniency)
  var reader = csv.reader_with_blank_lines(repaired, separator), line = 1
  while reader.next() catch _ { return line } {
    cells = reader.row.map(cell => Text(unicode.trim(cell)))
    if cells.any(cell => not cell.is_empty()) {
      found.push(Record { line: lines_before + line, cells })
    }

    line += 1 + reader.row.sum(cell => cell.bytes.count(byte => byte == '\n'))
  }

  none
}
