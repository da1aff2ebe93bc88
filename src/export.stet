// The layout as a list to build from, with a row for each mount.
import csv
import ./grid
import ./layout { Layout }

const headings: List<Text> = [
  "name", "kind", "column", "row", "x_mm", "y_mm", "facing_degrees", "screw_holes", "settings",
]

// How every export begins.
pub const first_row: Text = headings.join(",")

// Millimeters are measured from hole 1,1.
pub fn to_csv(layout: Layout) -> Text {
  var sheet = csv.Writer.for_people(',')
  sheet.write_row(headings)
  for mount in layout.mounts {
    sheet.write_row([
      "{mount.name}",
      "{mount.part.kind().name}",
      "{mount.hole.column}",
      "{mount.hole.row}",
      "{(mount.hole.column - 1) * grid.pitch_mm}",
      "{(mount.hole.row - 1) * grid.pitch_mm}",
      grid.degrees(mount.angle),
      mount.screws().map(((column, row)) => "({column},{row})").join(" "),
      mount.part.settings(),
    ])
  }

  sheet.take_text()
}
