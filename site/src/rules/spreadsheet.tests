// Each row as its line, its cells in the usual order, and its flaw.
fn shown(text: Str) -> List<Text> {
  Spreadsheet.of(text).rows.map(row => {
    cells = Column.all.filter_map(column => row.cells.get(column).map(it => "{column.name}={it}"))
    (["{row.line}"] + cells + [row.flaw].filter_map(it => it)).join("|")
  })
}

test "the separator, the order, case, spaces, line endings and a byte-order mark don't matter" {
  (separator, ending) = (each(",", "\t"), each("\n", "\r\n", "\r"))
  lines: List<Text> = [
    "\u{feff} NUMBER |action\u{a0}|Name",
    " 7 | leave | \"Lee, Sam\" ",
    "8||\"Bo\"",
  ]
  expect shown(lines.join(ending).replace("|", separator))
    == ["2|action=leave|number=7|name=Lee, Sam", "3|number=8|name=Bo"]
}

test "blank lines and rows are skipped, and lines are counted from the header" {
  expect shown("\n , \nAction,Name\n\n , \na,\"one line\"\n\"\"\n \nb")
    == ["4|action=a|name=one line", "7|action=b"]
}

test "a paste may have commas and quotes in its cells" {
  expect shown("Action\tCost, total, net\tName\na\t1,2\tBo \"B\" Lee, Jr\nb\t\t\"Al\" Lee")
    == [`2|action=a|name=Bo "B" Lee, Jr`, `3|action=b|name="Al" Lee`]
}

test "other columns are named, and so is one with no name if it has anything in it" {
  expect Spreadsheet.of("Action,Cost centre,,Name,\na,b,c,d,").ignored
    == ["Cost centre", "Column 3"]
}

test "a row with too many cells, or an open quote, is flawed, and the rest are still read" {
  expect shown("Action,Name\na,Lee, Sam\nb,Bo,,\nc,\"Al\nd,Di\ne,\"A\"\"l\" Lee") == [
    "2|action=a|name=Lee|It has more cells than the header.",
    "3|action=b|name=Bo",
    "4|action=c|name=Al|{runs_over}",
    "5|action=d|name=Di",
    "6|Its quotation marks don't pair up.",
  ]
}

test "an open quote doesn't swallow the rows up to the next quoted cell" {
  expect shown("Action,Name\na,\"Al\nb,Bo\nc,\"Lee, Sam\"\nd,Di") == [
    "2|action=a|name=Al|{runs_over}",
    "3|action=b|name=Bo",
    "4|action=c|name=Lee, Sam",
    "5|action=d|name=Di",
  ]
}

expect Spreadsheet.of("") == Spreadsheet {} and Spreadsheet.of(" \n,,\n") == Spreadsheet {}
expect Spreadsheet.of("leave,4").header_flaws == ["The header has no Action column."]

expect Spreadsheet.of("Action,Name,name").header_flaws
  == ["The header has more than one Name column."]

test "any text is split into rows whose lines go up" (pieces: List<u8>) {
  alphabet: List<Text> = ["Action", "Name", ",", "\t", "\n", "\r", "\"", " ", "é"]
  rows = Spreadsheet.of(pieces.map(it => alphabet[it % 9]).join("")).rows
  var last = 1
  for row in rows {
    expect row.line > last
    last = row.line
  }
}
