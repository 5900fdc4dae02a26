// Reads a measured boiling curve from CSV. Its columns x and y hold the liquid and the vapor, and
// any others, such as a temperature, are ignored.
import csv
import ./curve { Curve, Fraction, Point }

pub type BadFile =
  | utf16
  | missing_column
  | repeated_column(Text)
  | bad_cell(line: Int, column: Text)
  | swallowed_rows(line: Int)

BadFile is Shown {
  fn text(self) -> Text {
    match self {
      :utf16 => "it's UTF-16 text; save it as UTF-8"
      :missing_column => "the first line has to name the columns x and y"
      :repeated_column(column) => "two columns are named {column}"
      :bad_cell(line, column) => "line {line}: {column} must be a mole fraction from 0 to 1"
      :swallowed_rows(line) =>
        "line {line}: a quote may have swallowed rows; remove any ditto marks, "
          + "and keep a cell that has a comma on one line"
    }
  }
}

pub fn parse(file: [u8]) -> Curve {
  if file is [0xff, 0xfe, ..] | [0xfe, 0xff, ..] { fail BadFile.utf16 }

  // The other columns may be in a spreadsheet's own encoding, and may share a name, which
  // `csv.named_reader` would refuse.
  text = file.utf8_lossy()
  var rows = csv.reader(text, ',')
  if not next_filled(edit rows) { fail BadFile.missing_column }
  names = rows.row.map(name => name.trim().lower_ascii())
  (x, y) = (find_column(names, "x"), find_column(names, "y"))

  var points = List<Point>()
  while next_filled(edit rows) {
    // A stray comma, such as a decimal one, would move the cells after it.
    if rows.row.size != names.size {
      fail csv.ParseError { line: rows.line, kind: :wrong_cell_count }
    }

    if rows.row[x].is_blank() and rows.row[y].is_blank() { continue }

    liquid = fraction_in(rows.row[x]) else fail BadFile.bad_cell(rows.line, "x")
    vapor = fraction_in(rows.row[y]) else fail BadFile.bad_cell(rows.line, "y")
    points.push(Point { liquid, vapor })
  }

  Curve.fit(points)
}

// Moves to the next row that has something in it. A spreadsheet saves a blank row as its commas.
fn next_filled(edit rows: csv.Reader) -> Bool {
  while rows.next() {
    if may_hide_rows(rows.row) { fail BadFile.swallowed_rows(rows.line) }
    if not rows.row.all(cell => cell.is_blank()) { return true }
  }

  false
}

// Two stray quotes, such as ditto marks, make one valid cell of all that lies between them.
fn may_hide_rows(row: [Text]) -> Bool {
  if not row.any(cell => cell.has(',')) { return false }
  if row.any(cell => cell.has(',') and (cell.has('\n') or cell.has('\r'))) { return true }

  // With several on a line, the line break and the commas can end up in different cells. Two whole
  // rows may then make one that has just the right width.
  row.join(",").lines().count(line => line.count(",") == row.size - 1) > 1
}

fn find_column(names: [Text], wanted: Str) -> Int {
  if names.count(name => name == wanted) > 1 { fail BadFile.repeated_column(wanted) }
  names.find_where(name => name == wanted) else fail BadFile.missing_column
}

fn fraction_in(cell: Str) -> Fraction? { Fraction.of(try cell.trim().to_float()) }
