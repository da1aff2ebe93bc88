// The panel beside the table: the two paths, the slide's verdict, and the flags.
import extra/term_ui as ui
import extra/tui { Run, Style }
import ./comparison { Comparison, Paths }
import ./glyphs
import ./layout { Layout }
import ./lengths
import ./light { Light }
import ./matching { Verdict }
import ./mounts { Mm, Slide }
import ./optics { Parting }
import ./routes { Found }

pub const width = 25

const bold = Style { bold: true }
const good = Style { color: :green, bold: true }
const bad = Style { color: :red, bold: true }

// Paragraphs with no blank row between them.
type Section = List<Run>

pub fn show(light: Light, comparison: Comparison) {
  sections: List<Section> = match comparison {
    :no_source => [[Run { text: "Press p to place a source of photon pairs." }]]
    :no_meeting => [
      [Run { text: "Press * on a splitter or a detector to make it the meeting point." }],
    ]
    :paths(paths) => describe_paths(light.layout, paths)
  }

  ui.with_size(width: :fixed(width), (_, rows) => show_sections(sections + [flags(light)], rows))
}

// Where they don't fit, the blank rows go first, and then the end of the first section. So the
// lengths give way to the verdict, the warning and the flags.
fn show_sections(sections: [Section], rows: Size) {
  heights = sections.map(section => section.sum(run => tui.wrap([run], width).size))
  spare = rows - heights.sum()
  ui.column(
    gap: if spare >= sections.size - 1 { 1 } else { 0 },
    () => for index, section in sections {
      height = if index == 0 and spare < 0 { max(heights[0] + spare, 0) } else { heights[index] }
      ui.column(
        height: :fixed(height),
        () => for run in section { ui.text(run.text, style: run.style) },
      )
    },
  )
}

fn describe_paths(layout: Layout, paths: Paths) -> List<Section> {
  meeting = layout.mounts[paths.meeting].name
  totals: Section = [
    Run { text: "{layout.mounts[paths.source].name} to {meeting}, in mm", style: bold },
    Run { text: columns("", "A", "B"), style: glyphs.faint },
    length_row("route", paths, found => "{found.number}{if found.has_more { "+" } else { "" }}"),
    length_row("air", paths, found => "{lengths.in_mm(found.route.air())}"),
    length_row("glass", paths, found => "{lengths.in_mm(found.route.glass())}"),
    length_row("total", paths, found => "{lengths.in_mm(found.route.length())}"),
  ]

  (some(a), some(b), some(verdict)) = (paths.a, paths.b, paths.verdict) else {
    who = if paths.a is not none {
      "Photon B doesn't reach"
    } else if paths.b is not none {
      "Photon A doesn't reach"
    } else {
      "Neither photon reaches"
    }

    return [totals, [Run { text: "{who} {meeting}.", style: bad }]]
  }

  var advice = describe_verdict(layout, verdict)
  if paths.parting is some(parting) {
    advice.push(Run { text: describe_parting(parting, meeting), style: bad })
  }

  [totals, [Run { text: describe_gap(b.route.length() - a.route.length()) }], advice]
}

fn describe_parting(parting: Parting, splitter: Str) -> Text {
  match parting {
    :head_on => "A and B enter {splitter} head on, and leave it apart."
    :needs_quarter_turn => "A and B leave {splitter} apart. Turn it by 90°."
  }
}

fn columns(title: Str, a: Str, b: Str) -> Text {
  "{title.pad_end(5)} {a.pad_start(9)} {b.pad_start(9)}"
}

// It wraps, so that no digit of a very long path is cut off.
fn length_row(title: Str, paths: Paths, cell: fn(Found) -> Text) -> Run {
  Run {
    text: columns(
      title,
      paths.a.map(found => cell(found)) else "-",
      paths.b.map(found => cell(found)) else "-",
    ),
  }
}

fn describe_gap(gap: Int) -> Text {
  if gap == 0 { return "The paths are equal." }
  later = if gap > 0 { "B" } else { "A" }
  delay = lengths.in_picoseconds(gap.abs()).to_fixed(3)
  amount = if gap.abs() < 1000 { "{gap.abs()} nm" } else { "{lengths.in_mm(gap.abs())} mm" }
  "{later} is {amount} longer,\nso {delay} ps later."
}

fn describe_verdict(layout: Layout, verdict: Verdict) -> Section {
  match verdict {
    :matchable(move) => {
      name = layout.mounts[move.slide].name
      (title, advice) = if move.travel == 0 {
        ("MATCHED", "Leave {name} at {move.to} mm.")
      } else {
        ("MATCHABLE (press =)", "Slide {name} {describe_travel(move.travel)}, to {move.to} mm.")
      }

      [
        Run { text: title, style: good },
        Run { text: advice },
        Run { text: gauge(move.slide_in(layout), move.to) },
      ]
    }
    :out_of_range(shortfall) => {
      name = layout.mounts[shortfall.slide].name
      travel = describe_travel(shortfall.travel)
      [
        Run { text: "OUT OF RANGE", style: bad },
        Run { text: "{name} would have to go {travel}: {shortfall.excess} mm past its stop." },
      ]
    }
    :no_slide => [
      Run { text: "NO SLIDE", style: bold },
      Run { text: "No slide changes one path against the other." },
    ]
  }
}

// A slide's position grows as its mirrors back away from the beam.
fn describe_travel(travel: Mm) -> Text {
  "{travel.abs()} mm {if travel > 0 { "back" } else { "forward" }}"
}

// The slide's travel, with ● where it stands and ○ where it should.
fn gauge(slide: Slide, target: Mm) -> Text {
  last = width - 3
  marks = List.filled_by(last + 1, at => {
    if at == slide.position.units * last / slide.travel.units {
      "●"
    } else if at == target.units * last / slide.travel.units {
      "○"
    } else {
      "─"
    }
  })

  "├{marks.join("")}┤"
}

fn flags(light: Light) -> Section {
  ends = List.filled_by(light.beams.size, index => light.end(index))
  edges = ends.count(end => end is :edge)
  loops = ends.count(end => end is :closes_loop(_))
  var section = Section()
  if edges > 0 {
    section.push(Run { text: "! {edges.with_noun("beam", "beams")} off the table", style: bad })
  }

  if loops > 0 {
    section.push(Run { text: "∞ {loops.with_noun("beam", "beams")} in a loop", style: bad })
  }

  if edges + loops == 0 and not ends.is_empty() {
    section.push(Run { text: "No stray beams.", style: glyphs.faint })
  }

  section
}
