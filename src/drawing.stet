// Draws the table from above: its holes, beams, mounts, names and flags.
import extra/tui { Frame, Style }
import ./glyphs
import ./grid { Area, Hole, TableSize }
import ./light { Light }
import ./mounts { Color, Mount }

const ruler_width = 3

// Where the table is on the screen. Neighboring holes are `zoom` rows apart, and twice as many
// columns. `x` and `y` are where the back left corner of its border would be.
data Camera { size: TableSize, zoom: Int, x: Int, y: Int }

fn Camera.x_of(self, column: Int) -> Int { @x + 2 + 2 * @zoom * (column - 1) }
fn Camera.y_of(self, row: Int) -> Int { @y + 1 + @zoom * (@size.rows - row) }

// The columns and rows that the table and its border take.
fn extent(size: TableSize, zoom: Int) -> (Int, Int) {
  (2 * zoom * (size.columns - 1) + 5, zoom * (size.rows - 1) + 3)
}

// The table is drawn large if all of it fits. If it doesn't even fit small, it scrolls.
fn aim(size: TableSize, cursor: Hole, columns: Int, rows: Int) -> Camera {
  (large_width, large_height) = extent(size, 2)
  zoom = if large_width <= columns and large_height <= rows { 2 } else { 1 }
  (width, height) = extent(size, zoom)
  whole = Camera { size, zoom, x: 0, y: 0 }
  Camera {
    ..whole,
    x: -(whole.x_of(cursor.column) - columns / 2).clamp(0, max(width - columns, 0)),
    y: -(whole.y_of(cursor.row) - rows / 2).clamp(0, max(height - rows, 0)),
  }
}

// What has been drawn in one character. `color` is none where colors mix.
type Cell {
  headings: Int = 0,
  color: Color? = none,
  is_heavy: Bool = false,
  is_taken: Bool = false,
}

type Picture { camera: Camera, frame: Frame, cells: List<Cell> }

fn Picture.cell_index(self, x: Int, y: Int) -> Int? {
  if 0 <= x < @frame.columns and 0 <= y < @frame.rows { y * @frame.columns + x } else { none }
}

// Draws text that no name may cover.
fn Picture.put(edit self, x: Int, y: Int, text: Str, style: Style) {
  @frame.put(x, y, text, style)
  @reserve(x, y, text.char_count())
}

fn Picture.reserve(edit self, x: Int, y: Int, width: Int) {
  for offset in 0..width {
    if @cell_index(x + offset, y) is some(index) { @cells[index].is_taken = true }
  }
}

// What's shown on top of the layout. `heavy_beams` and `meeting` are indexes in the Light.
pub data Marks {
  cursor: Hole,
  heavy_beams: Set<Size> = Set(),
  meeting: Size? = none,
  misfit: Mount? = none,
}

pub fn draw(edit frame: Frame, light: Light, marks: Marks) {
  (columns, rows) = (max(frame.columns - ruler_width, 0), max(frame.rows - 1, 0))
  camera = aim(light.layout.size, marks.cursor, columns, rows)
  var picture = Picture {
    camera,
    frame: Frame.new((columns, rows)),
    cells: List.filled(columns * rows, Cell {}),
  }

  picture.draw_table()
  for index in 0..light.beams.size {
    picture.draw_beam(light, index, marks.heavy_beams.has(index))
  }

  for index, mount in light.layout.mounts {
    picture.draw_mount(
      mount,
      marks.cursor,
      if marks.meeting == index { meeting_style } else { none },
    )
  }

  for index in 0..light.beams.size { picture.draw_flag(light, index) }
  if marks.misfit is some(mount) { picture.draw_mount(mount, marks.cursor, glyphs.flag) }
  if light.layout.find_at(marks.cursor) is none and marks.misfit is none {
    picture.put(camera.x_of(marks.cursor.column), camera.y_of(marks.cursor.row), "+", Style {
      reverse: true,
    })
  }

  for mount in light.layout.mounts { picture.draw_name(mount) }
  frame.put_frame(ruler_width, 1, picture.frame)
  draw_rulers(edit frame, camera, marks.cursor)
}

const meeting_style = Style { color: :numbered(16), background: :numbered(220) }

fn Picture.draw_table(edit self) {
  Camera { size, zoom, x, y } = @camera
  (width, height) = extent(size, zoom)
  @put(x, y, "┌{"─".repeat(width - 2)}┐", glyphs.faint)
  @put(x, y + height - 1, "└{"─".repeat(width - 2)}┘", glyphs.faint)
  for down in 1..height - 1 {
    @put(x, y + down, "│", glyphs.faint)
    @put(x + width - 1, y + down, "│", glyphs.faint)
  }

  holes = "·".pad_end(2 * zoom).repeat(size.columns)
  for row in 1..=size.rows {
    @frame.put(x + 2, @camera.y_of(row), holes.trim_end(), glyphs.faint)
  }
}

fn Picture.draw_beam(edit self, light: Light, index: Size, is_heavy: Bool) {
  beam = light.beams[index]
  heading = beam.ray.heading

  // A level beam is drawn in every column, and any other once in each row.
  per_row = if heading.up == 0 { 2 } else { 1 }
  length =
    per_row * (beam.flight.steps * @camera.zoom + if beam.flight.hit is none { 1 } else { 0 })
  for step in 1..length {
    x = @camera.x_of(beam.ray.hole.column) + step * heading.across * 2 / per_row
    y = @camera.y_of(beam.ray.hole.row) - step * heading.up
    edit cell = @cells[@cell_index(x, y) else continue]
    is_first = cell.headings == 0
    cell = Cell {
      headings: cell.headings | glyphs.heading_bit(heading),
      color: if is_first or cell.color == beam.ray.color { beam.ray.color } else { none },
      is_heavy: cell.is_heavy or is_heavy,
      is_taken: true,
    }

    has_arrow = is_first and step == length / 2 and length >= 3 * per_row
    glyph = if has_arrow { heading.arrow } else { glyphs.beam(cell.headings, cell.is_heavy) }
    ink = cell.color.map(color => glyphs.ink(color)) else :usual
    @frame.put(x, y, glyph, Style { color: ink, bold: cell.is_heavy })
  }
}

fn Picture.draw_mount(edit self, mount: Mount, cursor: Hole, highlight: Style?) {
  Area { left, right, front, back } = mount.area()
  for y in @camera.y_of(back)..=@camera.y_of(front) {
    @put(
      @camera.x_of(left),
      y,
      " ".repeat(@camera.x_of(right) - @camera.x_of(left) + 2),
      highlight else glyphs.body,
    )
  }

  facing = mount.facing()
  for column in left..=right {
    for row in front..=back {
      (across, up) = (column - mount.hole.column, row - mount.hole.row)
      depth = -(across * facing.across + up * facing.up)
      (text, style) =
        glyphs.mount_at(mount, depth, is_left: across * facing.up == up * facing.across)
      has_cursor = (column, row) == (cursor.column, cursor.row)
      @put(@camera.x_of(column), @camera.y_of(row), text, Style {
        ..(highlight else style),
        reverse: has_cursor,
      })
    }
  }
}

fn Picture.draw_flag(edit self, light: Light, index: Size) {
  beam = light.beams[index]
  (x, y) = (@camera.x_of(beam.flight.last.column), @camera.y_of(beam.flight.last.row))
  match light.end(index) {
    :edge => @put(x + 2 * beam.ray.heading.across, y - beam.ray.heading.up, "!", glyphs.flag)
    :closes_loop(_) => @put(x + 1, y, "∞", glyphs.flag)
    :reaches(_, _) => {}
  }
}

// A name goes in the first place beside its mount where it hides nothing but holes.
fn Picture.draw_name(edit self, mount: Mount) {
  area = mount.area()
  (left, right) = (@camera.x_of(area.left), @camera.x_of(area.right) + 2)
  (top, bottom) = (@camera.y_of(area.back), @camera.y_of(area.front))
  size = mount.name.size
  places = [
    (left, top - 1),
    (left, bottom + 1),
    (right, top),
    (left - size, top),
    (right - 1, top - 1),
    (right - 1, bottom + 1),
    (left - size, top - 1),
    (left - size, bottom + 1),
  ]
  (x, y) = places.first_where(((x, y)) => @is_free(x, y, size)) else return
  @frame.put(x, y, mount.name, Style {})
  @reserve(x - 1, y, size + 2)  // Two names that touched would read as one.
}

fn Picture.is_free(self, x: Int, y: Int, size: Int) -> Bool {
  for offset in 0..size {
    if @cells[@cell_index(x + offset, y) else return false].is_taken { return false }
  }

  true
}

fn draw_rulers(edit frame: Frame, camera: Camera, cursor: Hole) {
  for column in 1..=camera.size.columns {
    (x, number) = (ruler_width + camera.x_of(column), "{column}")
    is_round = (column == 1 or column % 5 == 0) and (column - cursor.column).abs() > 1

    // Part of a number would read as another.
    is_whole = ruler_width <= x <= frame.columns - number.size
    if is_whole and (is_round or column == cursor.column) {
      frame.put(x, 0, number, if is_round { glyphs.faint } else { Style { bold: true } })
    }
  }

  for row in 1..=camera.size.rows {
    y = camera.y_of(row)
    style = if row == cursor.row { Style { bold: true } } else { glyphs.faint }
    if y >= 0 { frame.put(0, y + 1, "{row}".pad_start(2), style) }
  }
}
