// These tests put quotes in the other columns of a file that's typed by hand, a row to a line.

const measured: List<(Text, Text)> = [("0.2", "0.4"), ("0.5", "0.7"), ("0.8", "0.9")]

// A file of this many columns. `note` gives each other cell, by its row and its place among them.
fn typed_file(width: Int, x: Int, y: Int, ending: Str, note: fn(Int, Int) -> Text) -> Text {
  var header: List<Text> = List.filled(width - 2, "note")
  header.insert(x, "x")
  header.insert(y, "y")

  var file = header.join(",") + ending
  for row, (liquid, vapor) in measured {
    var cells = List.filled_by(width - 2, place => note(row, place))
    cells.insert(x, liquid)
    cells.insert(y, vapor)
    file.add(cells.join(",") + ending)
  }

  file
}

fn check_whole_or_refused(file: Str) {
  curve = parse(file) catch _ { return }
  ends = curve.segments.map(segment => ("{segment.end.liquid}", "{segment.end.vapor}"))
  expect ends == measured + [("1", "1")]
}

test "wherever two rows have ditto marks, each measurement is read or the file is refused" {
  width = each(3..=7)
  for y in 1..width {
    for x in 0..y {
      for marks in 0..(1 << (2 * (width - 2))) {
        check_whole_or_refused(typed_file(width, x, y, "\n", (row, place) => {
          if ((marks >> (row * (width - 2) + place)) & 1) == 1 { `"` } else { "0.6" }
        }))
      }
    }
  }
}

table Note | cell: Str {
  word     | "lab"
  number   | "0.6"
  empty    | ""
  ditto    | `"`
  doubled  | `""`
  opened   | `"lab`
  inches   | `2"`
}

type Width = Int where 3 <= it <= 6

test "whatever quotes the notes have, each measurement is read or the file is refused" (
  width: Width,
  notes: [[Note; 4]; 3],
) {
  ending = each("\n", "\r\n", "\n\n")
  for y in 1..width {
    for x in 0..y {
      check_whole_or_refused(
        typed_file(width, x, y, ending, (row, place) => notes[row][place].cell)
      )
    }
  }
}
