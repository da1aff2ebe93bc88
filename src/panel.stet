// The panel beside the table: the two paths, the slide's verdict, and the flags.
import extra/term_ui as ui
import extra/tui { Style }
import ./comparison { Comparison, Paths }
import ./glyphs
import ./layout { Layout }
import ./lengths
import ./light { Light }
import ./matching { Verdict }
import ./mounts { Mm, Slide }
import ./optics { Parting }
import ./routes { Found }

pub const width = 25

const bold = Style { bold: true }
const good = Style { color: :green, bold: true }
const bad = Style { color: :red, bold: true }

pub fn show(light: Light, comparison: Comparison) {
  ui.column(width: :fixed(width), gap: 1, () => {
    match comparison {
      :no_source => ui.text("Press p to place a source of photon pairs.")
      :no_meeting => ui.text("Press * on a splitter or a detector to make it the meeting point.")
      :paths(paths) => show_paths(light.layout, paths)
    }

    ui.column(() => show_flags(light))
  })
}

fn show_paths(layout: Layout, paths: Paths) {
  meeting = layout.mounts[paths.meeting].name
  ui.column(() => {
    ui.text("{layout.mounts[paths.source].name} to {meeting}, in mm", style: bold)
    ui.label(columns("", "A", "B"), style: glyphs.faint)
    length_row("route", paths, found => "{found.number}{if found.has_more { "+" } else { "" }}")
    length_row("air", paths, found => "{lengths.in_mm(found.route.air())}")
    length_row("glass", paths, found => "{lengths.in_mm(found.route.glass())}")
    length_row("total", paths, found => "{lengths.in_mm(found.route.length())}")
  })

  (some(a), some(b), some(verdict)) = (paths.a, paths.b, paths.verdict) else {
    who = if paths.a is not none {
      "Photon B doesn't reach"
    } else if paths.b is not none {
      "Photon A doesn't reach"
    } else {
      "Neither photon reaches"
    }

    return ui.text("{who} {meeting}.", style: bad)
  }

  gap = b.route.length() - a.route.length()
  ui.text(describe_gap(gap))
  ui.column(() => {
    show_verdict(layout, verdict)
    if paths.parting is some(parting) { ui.text(describe_parting(parting, meeting), style: bad) }
  })
}

fn describe_parting(parting: Parting, splitter: Str) -> Text {
  match parting {
    :head_on => "A and B enter {splitter} head on, and leave it apart."
    :needs_quarter_turn => "A and B leave {splitter} apart. Turn it by 90°."
  }
}

fn columns(title: Str, a: Str, b: Str) -> Text {
  "{title.pad_end(5)} {a.pad_start(9)} {b.pad_start(9)}"
}

// It wraps, so that no digit of a very long path is cut off.
fn length_row(title: Str, paths: Paths, cell: fn(Found) -> Text) {
  ui.text(
    columns(
      title,
      paths.a.map(found => cell(found)) else "-",
      paths.b.map(found => cell(found)) else "-",
    )
  )
}

fn describe_gap(gap: Int) -> Text {
  if gap == 0 { return "The paths are equal." }
  later = if gap > 0 { "B" } else { "A" }
  delay = lengths.in_picoseconds(gap.abs()).to_fixed(3)
  amount = if gap.abs() < 1000 { "{gap.abs()} nm" } else { "{lengths.in_mm(gap.abs())} mm" }
  "{later} is {amount} longer,\nso {delay} ps later."
}

fn show_verdict(layout: Layout, verdict: Verdict) {
  match verdict {
    :matchable(move) => {
      name = layout.mounts[move.slide].name
      if move.travel == 0 {
        ui.label("MATCHED", style: good)
        ui.text("Leave {name} at {move.to} mm.")
      } else {
        ui.label("MATCHABLE (press =)", style: good)
        ui.text("Slide {name} {describe_travel(move.travel)}, to {move.to} mm.")
      }

      ui.label(gauge(slide_at(layout, move.slide), move.to))
    }
    :out_of_range(shortfall) => {
      name = layout.mounts[shortfall.slide].name
      ui.label("OUT OF RANGE", style: bad)
      ui.text(
        "{name} would have to go {describe_travel(shortfall.travel)}: {shortfall.excess} mm past its stop."
      )
    }
    :no_slide => {
      ui.label("NO SLIDE", style: bold)
      ui.text("No slide changes one path against the other.")
    }
  }
}

fn slide_at(layout: Layout, index: Size) -> Slide {
  :slide(slide) = layout.mounts[index].part else panic("a verdict names a slide")
  slide
}

// A slide's position grows as its mirrors back away from the beam.
fn describe_travel(travel: Mm) -> Text {
  "{travel.abs()} mm {if travel > 0 { "back" } else { "forward" }}"
}

// The slide's travel, with ● where it stands and ○ where it should.
fn gauge(slide: Slide, target: Mm) -> Text {
  last = width - 3
  marks = List.filled_by(last + 1, at => {
    if at == slide.position.units * last / slide.travel.units {
      "●"
    } else if at == target.units * last / slide.travel.units {
      "○"
    } else {
      "─"
    }
  })

  "├{marks.join("")}┤"
}

fn show_flags(light: Light) {
  ends = List.filled_by(light.beams.size, index => light.end(index))
  edges = ends.count(end => end is :edge)
  loops = ends.count(end => end is :closes_loop(_))
  if edges > 0 {
    ui.text("! {edges.with_noun("beam", "beams")} off the table", style: bad)
  }

  if loops > 0 {
    ui.text("∞ {loops.with_noun("beam", "beams")} in a loop", style: bad)
  }

  if edges + loops == 0 and not ends.is_empty() { ui.text("No stray beams.", style: glyphs.faint) }
}
