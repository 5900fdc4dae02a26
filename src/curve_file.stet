// Reads a measured boiling curve from CSV. Its columns x and y hold the liquid and the vapor, and
// any others, such as a temperature, are ignored.
import csv
import ./curve { Curve, Fraction, Point }

pub type BadFile = missing_column | bad_cell(line: Int, column: Text)

BadFile is Shown {
  fn text(self) -> Text {
    match self {
      :missing_column => "the first line has to name the columns x and y"
      :bad_cell(line, column) => "line {line}: {column} must be a mole fraction from 0 to 1"
    }
  }
}

pub fn parse(text: Str) -> Curve {
  var rows = csv.named_reader(text, ',')
  rows.rename_columns(name => name.trim().lower_ascii())
  if not rows.names.has("x") or not rows.names.has("y") { fail BadFile.missing_column }

  var points = List<Point>()
  while rows.next() {
    points.push(Point { liquid: fraction_in(rows, "x"), vapor: fraction_in(rows, "y") })
  }

  Curve.fit(points)
}

fn fraction_in(rows: csv.Reader, column: Str) -> Fraction {
  cell = rows.get(column) else panic("a row has a cell for each column")
  number = cell.trim().to_float() else fail BadFile.bad_cell(rows.line, column)
  Fraction.of(number) else fail BadFile.bad_cell(rows.line, column)
}

test "columns are found by name, as a spreadsheet writes them" {
  expect parse("\u{feff}T, Y ,X\r\n90, 0.7 ,0.4\r\n\r\n").vapor_over(0.4) == 0.7
}

test "a bad cell is named by its line and column" {
  expect parse("x,y\n0.1,0.3\n40,70\n") fails BadFile.bad_cell(3, "x")
  expect parse("x,y\n0.1,{each("", "nan", "-0.1", "high")}\n") fails BadFile.bad_cell(2, "y")
}

expect parse("0.1,0.3\n0.4,0.7\n") fails BadFile.missing_column
expect parse("") fails _
expect parse("x,y\n0.4\n") fails csv.ParseError { line: 2, .. }
