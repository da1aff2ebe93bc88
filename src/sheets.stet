// The sheets to take to the table: a list of mounts to build from, and the positions of a scan.
import csv
import ./grid
import ./layout { Layout }
import ./lengths
import ./scan { Scan }

const hole_headings: List<Text> = [
  "name", "kind", "column", "row", "x_mm", "y_mm", "facing_degrees", "screw_holes", "settings",
]

const scan_headings: List<Text> = ["position_mm", "b_later_ps"]

pub table Sheet | description: Str {
  holes         | "an earlier export"
  scan          | "an earlier scan"
}

// How every export of that kind begins.
pub fn Sheet.first_row(self) -> Text {
  match self {
    :holes => hole_headings.join(",")
    :scan => scan_headings.join(",")
  }
}

// Whether the text is this kind's headings, and then only rows of its own cells, from any layout.
pub fn Sheet.is_form_of(self, text: Str) -> Bool {
  lines = text.lines()
  lines.first() == @first_row() and lines[1..].all(line => @is_own_row(line))
}

fn Sheet.is_own_row(self, line: Str) -> Bool {
  [cells] = (csv.rows(line, ',') catch _ { return false }) else return false
  match self {
    // A spreadsheet pads a line of notes to nine cells, so a row also has to give a hole.
    :holes => cells.size == hole_headings.size and is_digits(cells[2]) and is_digits(cells[3])
    :scan => cells.size == scan_headings.size and cells.all(cell => has_three_decimals(cell))
  }
}

fn is_digits(text: Str) -> Bool {
  not text.is_empty() and text.bytes.all(byte => byte.is_digit())
}

fn has_three_decimals(cell: Str) -> Bool {
  (whole, some(decimals)) = cell.trim_prefix("-").cut('.') else return false
  is_digits(whole) and is_digits(decimals) and decimals.size == 3
}

// Millimeters are measured from hole 1,1.
pub fn holes_to_csv(layout: Layout) -> Text {
  var sheet = csv.Writer.for_people(',')
  sheet.write_row(hole_headings)
  for mount in layout.mounts {
    sheet.write_row([
      "{mount.name}",
      "{mount.part.kind().name}",
      "{mount.hole.column}",
      "{mount.hole.row}",
      "{(mount.hole.column - 1) * grid.pitch_mm}",
      "{(mount.hole.row - 1) * grid.pitch_mm}",
      grid.degrees(mount.angle),
      mount.screws().map(((column, row)) => "({column},{row})").join(" "),
      mount.part.settings(),
    ])
  }

  sheet.take_text()
}

// A Decimal, since a float that's just under 0 would be written as -0.000.
type Picoseconds = Decimal(3)

pub fn scan_to_csv(scan: Scan) -> Text {
  // Every cell is a number, and a sheet for people would quote the rows that have a minus sign.
  var sheet = csv.Writer.for_programs(',')
  sheet.write_row(scan_headings)
  for index in 0..scan.sweep.count() {
    position = scan.sweep.position(index)
    delay = Picoseconds.from_float(lengths.in_picoseconds(scan.gap_at(position)), :half_even)
      else panic("a scan's delays are under a nanosecond")
    sheet.write_row(["{position}", "{delay}"])
  }

  sheet.take_text()
}
