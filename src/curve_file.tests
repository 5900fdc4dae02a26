// How the curve's file is read, both by `parse` alone and by the whole command.
import server/scenarios { CommandResult, run_command, write_file }
import ./main { ethanol_water, job, refusal, with_tool }

const blank_rows_report: Str = embed "../test/blank-rows.out"
const shuffled_rows_report: Str = embed "../test/shuffled-rows.out"
const quoted_notes_report: Str = embed "../test/quoted-notes.out"

// How many of x and y come before another column.
type Place = Int where 0 <= it <= 2

// A file with a header, and a row for each mixture. `other` gives a cell of another column just as
// it's typed, by its row and its index in `places`. The header is row 0.
fn csv_file(
  mixtures: [(Text, Text)],
  places: [Place],
  ending: Str,
  other: fn(Int, Int) -> List<u8>,
) -> List<u8> {
  var file = List<u8>()
  header: List<(Text, Text)> = [("x", "y")]
  for row, (liquid, vapor) in header + mixtures {
    var cells = List<List<u8>>()
    for place in 0..=2 {
      for index, other_place in places {
        if other_place == place { cells.push(other(row, index)) }
      }

      if place < 2 {
        cells.push(concat([if place == 0 { liquid } else { vapor }]))
      }
    }

    file.append(concat([cells.join(","), ending]))
  }

  file
}

// Files that can't be used

test "a bad cell is named by its line and column" {
  expect parse("x,y\n0.1,0.3\n40,70\n") fails BadFile.bad_cell(3, "x")
  expect parse("x,y\n0.1,{each("", "nan", "-0.1", "high")}\n") fails BadFile.bad_cell(2, "y")
}

expect parse("0.1,0.3\n0.4,0.7\n") fails BadFile.missing_column
expect parse("") fails _
expect parse(",,\n , \n") fails BadFile.missing_column
expect parse("x,y\n0.4\n") fails csv.ParseError { line: 2, .. }
expect parse("x,y\n0,4,0,7\n") fails csv.ParseError { line: 2, kind: :wrong_cell_count }
expect parse("x,y,X\n0.4,0.7,0.67\n") fails BadFile.repeated_column("x")
expect parse([0xff, 0xfe, 'x', 0]) fails BadFile.utf16

test "a curve that can't be used is explained" with scenarios {
  with_tool(() => {
    write_file("percent.csv", "x,y\n40,70\n")
    write_file("falls.csv", "x,y\n0.4,0.7\n0.5,0.6\n")
    write_file("short.csv", "x,y\n0.4\n")
    expect run_command("missing.csv {job}") == refusal(2, "missing.csv: no such file or folder")
    expect run_command("percent.csv {job}")
      == refusal(2, "percent.csv: line 2: x must be a mole fraction from 0 to 1")
    expect run_command("falls.csv {job}") == refusal(
      2,
      "falls.csv: y can't fall as x rises, but it does from (x 0.4, y 0.7) to (x 0.5, y 0.6)",
    )
    expect run_command("short.csv {job}")
      == refusal(2, "short.csv: a row has a different number of cells than the header, on line 2")
  })
}

test "a curve that falls is refused, however little it falls" with scenarios {
  with_tool(() => {
    write_file("curve.csv", "x,y\n0.2,0.4\n0.5,0.7\n0.6,0.69\n")
    expect run_command("curve.csv -f 100,0.5 -d 0.8 -b 0.2") == refusal(
      2,
      "curve.csv: y can't fall as x rises, but it does from (x 0.5, y 0.7) to (x 0.6, y 0.69)",
    )
  })
}

test "measurements that can't be fitted are named" with scenarios {
  with_tool(() => {
    for (text, message) in [
      ("0.4,0.7\n", "the first line has to name the columns x and y"),
      ("x,y\n1,1\n", "the curve needs a point with x between 0 and 1"),
      ("x,y\n0,0.1\n", "a pure liquid boils to a pure vapor, but (x 0, y 0.1) doesn't"),
      (
        "x,y\n0.4,0.6\n0.4,0.7\n",
        "(x 0.4, y 0.6) and (x 0.4, y 0.7) give one liquid two vapors; average them",
      ),
      (
        "x,y\n1e-320,0.5\n",
        "(x 0, y 0) and (x 1e-320, y 0.5) are too close together to fit a curve through",
      ),
    ] {
      write_file("bad.csv", text)
      expect run_command("bad.csv {job}") == refusal(2, "bad.csv: {message}")
    }
  })
}

// The header and the other columns

test "columns are found by name, as a spreadsheet writes them" {
  expect parse("\u{feff}T, Y ,X\r\n90, 0.7 ,0.4\r\n\r\n").vapor_over(0.4) == 0.7
}

test "rows and columns may be in any order, and a repeated row counts once" with scenarios {
  with_tool(() => {
    write_file("curve.csv", "Y,X\n0.9,0.8\n0.4,0.2\n0.7,0.5\n0.4,0.2\n1,1\n")
    expect run_command("curve.csv -f 100,0.5 -d 0.8 -b 0.2 -r 2x -r 0.6 -r 1")
      == CommandResult { stdout: shuffled_rows_report }
  })
}

test "other columns are ignored, even if they share a name or aren't UTF-8" with scenarios {
  with_tool(() => {
    write_file("plain.csv", "x,y\n0.2,0.5\n0.6,0.8\n")
    write_file("errors.csv", "x,error,y,error\n0.2,0.01,0.5,0.02\n0.6,0.01,0.8,0.02\n")

    // Excel on Windows saves the degree sign as this one byte.
    write_file("excel.csv", concat(["x,y,T ", [0xb0], "C\r\n0.2,0.5,83\r\n0.6,0.8,79\r\n"]))
    plain = run_command("plain.csv {job}")
    expect plain.exit_code == 0
    expect run_command("{each("errors", "excel")}.csv {job}") == plain
  })
}

test "a row that starts with # isn't a comment" {
  expect parse("T,x,y\n80,0.2,0.5\n#81,0.5,0.6\n").vapor_over(0.5) == 0.6
  expect parse("x,y\n0.2,0.5\n#0.5,0.6\n") fails BadFile.bad_cell(3, "x")
}

data OtherColumn { place: Place, name: List<u8>, cell: List<u8> }

fn has_break_and_comma(cell: [u8]) -> Bool {
  cell.has(',') and cell.any(byte => byte is '\n' | '\r')
}

test "no other column changes the report, unless a cell has a line break and a comma" (
  columns: List<OtherColumn>,
) with scenarios {
  others = columns.filter(column => column.name.trim().lower_ascii() is not ['x'] | ['y'])
  wide = csv_file([("0.4", "0.7")], others.map(column => column.place), "\n", (row, index) => {
    cell = if row == 0 { others[index].name } else { others[index].cell }
    concat([`"`, cell.replace(`"`, `""`), `"`])
  })

  with_tool(() => {
    write_file("plain.csv", "x,y\n0.4,0.7\n")
    write_file("wide.csv", wide)
    plain = run_command("plain.csv {job} -r 3")
    due = if others.any(column => has_break_and_comma(column.name)) {
      swallowed("wide.csv", 1)
    } else if others.any(column => has_break_and_comma(column.cell)) {
      swallowed("wide.csv", 2 + others.sum(column => column.name.count(byte => byte == '\n')))
    } else {
      plain
    }

    expect plain.exit_code == 0 and run_command("wide.csv {job} -r 3") == due
  })
}

// Quotes

fn swallowed(file: Str, line: Int) -> CommandResult {
  refusal(
    2,
    "{file}: line {line}: a quote may have swallowed rows; remove any ditto marks, "
      + "and keep a cell that has a comma on one line",
  )
}

test "ditto marks that would swallow rows are refused" with scenarios {
  with_tool(() => {
    write_file("curve.csv", "x,y,source\n0.2,0.4,lab\n0.5,0.7,\"\n0.65,0.72,\"\n0.8,0.9,book\n")
    expect run_command("curve.csv -f 100,0.5 -d 0.8 -b 0.2") == swallowed("curve.csv", 3)

    // These are on the six rows from x = 0.5079 to the azeotrope.
    var marked = ""
    for at, line in ethanol_water.lines() {
      marked.add("{line},{if 11 <= at <= 16 { `"` } else { "source" }}\n")
    }

    write_file("marked.csv", marked)
    for options in ["-f 100,0.52 -d 0.74 -b 0.02 -r 0.6", "-f 100,0.3 -d 0.9 -b 0.02"] {
      expect run_command("marked.csv {options}") == swallowed("marked.csv", 12)
    }
  })
}

test "ditto marks that would make one measurement of two are refused" with scenarios {
  with_tool(() => {
    // No one cell has a line break and a comma, and as CSV this has the mixture (0.4, 0.5).
    write_file("curve.csv", "run,x,error,y,source\n\",0.2,\",0.4,\"\n\",0.5,\",0.7,\"\n")
    expect run_command("curve.csv {job}") == swallowed("curve.csv", 2)
  })
}

test "a cell with a line break and a comma is refused at the start of any row" with scenarios {
  with_tool(() => {
    for (text, line) in [
      ("\nx,y,\"source,\nif any\"\n0.4,0.7,lab\n", 2),
      ("x,y,source\n0.4,0.7,lab\n,,\"at 1 bar,\nby hand\"\n", 3),
      ("x,y,a,b\n0.2,0.4,\"run\n1\",\n0.4,0.7,\"run\n2\",\"lab,\nbook\"\n", 4),
      ("x,y,source\n0.4,0.7,lab\n\"too,\nshort\"\n", 3),
      ("x,y,source\r\n0.4,0.7,\"lab,\r\nbook\"\r\n", 2),
      ("x,y,source\n0.4,0.7,\"lab,\rbook\"\n", 2),
    ] {
      write_file("curve.csv", text)
      expect run_command("curve.csv {job}") == swallowed("curve.csv", line)
    }
  })
}

test "a cell with only a line break or only a comma is read" with scenarios {
  with_tool(() => {
    for text in [
      "x,y,\"source\nof the figure\"\n0.2,0.4,\"lab, run 2\"\n0.5,0.7,\"lab\nrun 3\"\n0.8,0.9,book\n",
      "a,x,y,b\n\"lab\nrun 2\",0.2,0.4,\"book, page 3\"\n\"a, b\",0.5,0.7,\"c\nd\"\n,0.8,0.9,\n",
    ] {
      write_file("curve.csv", text)
      expect run_command("curve.csv -f 100,0.5 -d 0.8 -b 0.2 -r 1")
        == CommandResult { stdout: quoted_notes_report }
    }
  })
}

const measured: List<(Text, Text)> = [("0.2", "0.4"), ("0.5", "0.7"), ("0.8", "0.9")]

// The measurements in a file of this many columns, with x before y. `note` gives each other cell
// under the header, by its mixture and its place among them.
fn noted_file(width: Int, x: Int, y: Int, ending: Str, note: fn(Int, Int) -> Text) -> List<u8> {
  places: List<Place> = List.filled_by(width - 2, index => {
    Place(if index < x { 0 } else if index < y - 1 { 1 } else { 2 })
  })

  csv_file(measured, places, ending, (row, index) => {
    if row == 0 { concat(["note"]) } else { concat([note(row - 1, index)]) }
  })
}

fn check_whole_or_refused(file: [u8]) {
  curve = parse(file) catch _ { return }
  ends = curve.segments.map(segment => ("{segment.end.liquid}", "{segment.end.vapor}"))
  expect ends == measured + [("1", "1")]
}

test "wherever two rows have ditto marks, each measurement is read or the file is refused" {
  width = each(3..=7)
  for y in 1..width {
    for x in 0..y {
      for marks in 0..(1 << (2 * (width - 2))) {
        check_whole_or_refused(noted_file(width, x, y, "\n", (row, place) => {
          if ((marks >> (row * (width - 2) + place)) & 1) == 1 { `"` } else { "0.6" }
        }))
      }
    }
  }
}

table Note | cell: Str {
  word     | "lab"
  number   | "0.6"
  empty    | ""
  ditto    | `"`
  doubled  | `""`
  opened   | `"lab`
  inches   | `2"`
}

type Width = Int where 3 <= it <= 6

test "whatever quotes the notes have, each measurement is read or the file is refused" (
  width: Width,
  notes: [[Note; 4]; 3],
) {
  ending = each("\n", "\r\n", "\n\n")
  for y in 1..width {
    for x in 0..y {
      check_whole_or_refused(
        noted_file(width, x, y, ending, (row, place) => notes[row][place].cell)
      )
    }
  }
}

// Blank rows

test "a spreadsheet's blank rows are skipped, but count as lines" with scenarios {
  with_tool(() => {
    options = "-f 100,0.5 -d 0.8 -b 0.2"
    write_file("blanks.csv", ",,\nx,y,T\n0.2,0.4,90\n , \n0.5,0.7,80\n0.8,0.9,70\n,,\n,,at 1 bar\n")
    expect run_command("blanks.csv {options} -r 1 -r 2")
      == CommandResult { stdout: blank_rows_report }

    write_file("half.csv", "x,y,T\n0.2,0.4,90\n,,\n0.5,,80\n0.8,0.9,70\n")
    expect run_command("half.csv {options}")
      == refusal(2, "half.csv: line 4: y must be a mole fraction from 0 to 1")
  })
}

test "a row of no-break spaces is blank only in UTF-8" {
  expect parse("x,y\n0.4,0.7\n\u{a0},\u{a0}\n") succeeds
  expect parse(concat(["x,y\n0.4,0.7\n", [0xa0, ',', 0xa0]])) fails BadFile.bad_cell(3, "x")
}

table Blank      | cell: Str {
  empty          | ""
  spaces         | "  "
  tab            | "\t"
  no_break_space | "\u{a0}"
  quoted         | `" "`
}

// A row for a file whose columns are T, x and y. A note has text only under T.
type BlankRow = cells(List<Blank>) | note(x: Blank, y: Blank)

// Puts each blank row above the line with its index, or at the end. A note stays below the header.
fn with_blank_rows(lines: [Str], blanks: [(LineIndex, BlankRow)]) -> List<Text> {
  var all_lines = List<Text>()
  for at in 0..=lines.size {
    for (index, row) in blanks {
      if index != at { continue }
      match row {
        :cells(cells) => all_lines.push(cells.map(blank => blank.cell).join(","))
        :note(x, y) => if at > 0 { all_lines.push("at 1 bar,{x.cell},{y.cell}") }
      }
    }

    if at < lines.size { all_lines.push(lines[at]) }
  }

  all_lines
}

type LineIndex = Int where 0 <= it <= 3

test "blank rows change no report, and only move a bad row's line number" (
  blanks: List<(LineIndex, BlankRow)>,
) with scenarios {
  good: [Str] = ["T,x,y", "83,0.2,0.5", "79,0.6,0.8"]
  with_tool(() => {
    write_file("plain.csv", good.join("\n"))
    write_file("gaps.csv", with_blank_rows(good, blanks).join(each("\n", "\r\n")))
    plain = run_command("plain.csv {job} -r 3")
    expect plain.exit_code == 0 and run_command("gaps.csv {job} -r 3") == plain

    for bad in ["79,0.6,", ", ,0.8", "note,", "note,,,", ",,,note", `,,"`, `, "",`] {
      lines = with_blank_rows([good[0], good[1], bad], blanks)
      number = 1 + (lines.find_where(line => line == bad) else panic("it's kept"))
      write_file("bad.csv", "{good[0]}\n{good[1]}\n{bad}")
      message = run_command("bad.csv {job}").stderr
      expect message.contains("line 3")

      write_file("bad.csv", lines[..number].join("\n"))
      expect run_command("bad.csv {job}")
        == CommandResult { exit_code: 2, stderr: message.replace("line 3", "line {number}") }
    }
  })
}
