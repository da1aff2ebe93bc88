// How light and mounts look. A hole is two characters wide, which makes it about square.
import extra/tui { Style }
import ./grid { Angle, Heading }
import ./mounts { Color, Mount }

// The two invisible colors get false ones.
pub table ink(color: Color) -> tui.Color {
  :violet   => :numbered(135)
  :green    => :numbered(40)
  :red      => :numbered(196)
  :infrared => :numbered(208)
  :telecom  => :numbered(39)
}

pub const faint = Style { dim: true }
pub const flag = Style { color: :numbered(231), background: :numbered(160), bold: true }
pub const body = Style { color: :numbered(255), background: :numbered(239) }

const rising: Str = "\u{2571}"
const falling: Str = "\u{2572}"

// The beams that cross one character, as a set of bits: one for each heading.
pub fn heading_bit(heading: Heading) -> Int { 1 << Int(heading) }

pub fn beam(headings: Int, is_heavy: Bool) -> Str {
  match (headings | (headings >> 4)) & 0b1111 {
    0b0001 => if is_heavy { "━" } else { "─" }
    0b0100 => if is_heavy { "┃" } else { "│" }
    0b0101 => if is_heavy { "╋" } else { "┼" }
    0b0010 => rising
    0b1000 => falling
    0b1010 => "\u{2573}"
    else => "*"
  }
}

// A mirror's back is solid. Between the eight main angles it's hollow, with a stroke that says
// whether its face is nearer level or upright.
const mirror_faces: [Str; 16] = [
  "▌ ", "◺|", "◣ ", "◺-", "▄ ", "◿-", "◢ ", "◿|", "▐ ", "◹|", "◥ ", "◹-", "▀ ", "◸-", "◤ ", "◸|",
]

// The line of a surface that faces at this angle.
fn surface(angle: Angle) -> Str { ["│", falling, "─", rising][angle / 2 % 4] }

// The two characters for the hole that's `depth` behind a mount's front. `is_left` tells the two
// sides of a source or a slide apart.
pub fn mount_at(mount: Mount, depth: Int, is_left: Bool) -> (Text, Style) {
  arrow = mount.facing().arrow
  match mount.part {
    :mirror => (mirror_faces[mount.angle], body)
    :splitter(_) => ("{surface(mount.angle)} ", Style { ..body, background: :numbered(25) })
    :glass(_) => ("{surface(mount.angle)}G", Style { ..body, background: :numbered(30) })
    :filter(filter) => ("{surface(mount.angle)}F", Style { ..body, color: ink(filter.passes) })
    :detector => ("D{arrow}", body)
    :block => ("▓▓", body)
    :source(_) if depth > 0 => ("░░", body)
    :source(source) => if is_left {
      ("A{arrow}", Style { ..body, color: ink(source.a), bold: true })
    } else {
      ("B{arrow}", Style { ..body, color: ink(source.b), bold: true })
    }
    :slide(slide) => {
      pitch = grid.pitch_mm * 1000
      if depth == (slide.position.units + pitch / 2) / pitch {
        // The stage's two mirrors face forward, and toward each other.
        (mirror_faces[(mount.angle + if is_left { 14 } else { 2 }) % 16], body)
      } else {
        (if mount.facing().up == 0 { "══" } else { "║ " }, Style { ..body, color: :numbered(246) })
      }
    }
  }
}
