import random
import ./adjusting
import ./app { App }
import ./beams { Beam }
import ./bench
import ./comparison { Paths }
import ./mounts { Color, Filter, Glass, Nm, Part, Source }
import ./optics { Ray }
import ./plan { Plan }
import ./scan_text
import ./sheets
import ./typing { Desk, right, with_example }

// The lines on the scan's page.
fn Desk.page(edit self) -> List<Text> {
  lines = @press("i")
    .lines()
    .filter_map(
      line => line.split_text("│")
        .list()
        .first_where(part => part.trim().ends_with(".") and part.char_count() > 60)
    )
  @press("\x1b")
  lines.map(line => "{line.trim()}")
}

// The rows that E would write, without the headings.
fn Desk.rows(self) -> List<Text> {
  sheets.scan_to_csv(@app.scan()).lines()[1..].map(line => "{line}")
}

const usual_page: List<Text> = [
  "Count coincidences between D1 and D2.",
  "Bandwidth 10 nm. Tolerance 2 mm.",
  "The dip is 14.4 µm wide in T1's travel.",
  "Scan T1 from 64.102 to 66.160 mm: 687 positions, 3 µm apart.",
]

const page_for_3_nm: List<Text> = [
  "Count coincidences between D1 and D2.",
  "Bandwidth 3 nm. Tolerance 2 mm.",
  "The dip is 48.1 µm wide in T1's travel.",
  "Scan T1 from 64.027 to 66.235 mm: 185 positions, 12 µm apart.",
]

test "i gives the example's scan, moves nothing, and gives the same after =" {
  var desk = with_example()
  before = desk.app.plan
  expect desk.page() == usual_page and desk.app.plan == before
  rows = desk.rows()
  expect rows.size == 687
  expect [rows[0], rows[343], rows[686]] == ["64.102,-6.867", "65.131,-0.002", "66.160,6.863"]
  expect desk.press("=").contains("MATCHED") and desk.page() == usual_page and desk.rows() == rows
}

test "the page takes the keys until Esc or q closes it" {
  var desk = with_example()
  expect desk.press("im").contains("Scan T1")
  expect desk.press(each("\x1b", "q")).contains("Hole 3,9") and not desk.session.has_quit()
}

test "the page's title offers E, except while a mount is carried" {
  var desk = with_example()
  expect desk.press("i").contains("Scan for the dip (E exports, Esc closes)")
  expect desk.press("q\t i").contains("Scan for the dip (Esc closes)")
  expect desk.press("q w").contains("Paths and beams (Esc closes)")
}

test "the narrowest bandwidth counts, in the source, on either route or before either detector" {
  // S1, F1, F2, and a new filter on each route. With one on both, the match stays where it was.
  (column, row) = each((3, 15), (9, 7), (12, 5), (5, 15), (5, 14))
  var desk = with_example()
  for each_row in [15, 14] { desk.press_at(5, each_row, "f") }
  desk.press_at(column, row, "l3\r")
  expect desk.page() == page_for_3_nm
}

test "a filter or a source that the compared light doesn't pass has no effect" {
  var desk = with_example()
  expect desk.press_at(22, 3, each("f", "p") + "l1\r").contains(", 1 nm wide")
  expect desk.page() == usual_page
}

test "a smaller tolerance shortens the scan, until it's undone" {
  var desk = with_example()
  desk.press_at(12, 5, "l3\r")
  expect desk.page() == page_for_3_nm
  desk.press("o0,5\r")
  expect desk.page()[1..] == [
    "Bandwidth 3 nm. Tolerance 0.5 mm.",
    "The dip is 48.1 µm wide in T1's travel.",
    "Scan T1 from 64.783 to 65.479 mm: 59 positions, 12 µm apart.",
  ]

  desk.press("u")
  expect desk.page() == page_for_3_nm
}

test "a scan is cut short at each stop that it would pass, front first" {
  var desk = with_example()
  expect desk.press_at(12, 13, "l65.5\r").contains("MATCHABLE")
  expect desk.page()[3..] == [
    "Scan T1 from 64.102 to 65.500 mm: 467 positions, 3 µm apart.",
    "CUT SHORT by 0.660 mm at the back stop.",
  ]

  desk.press("l50\r")
  expect desk.page() == ["No slide can match the paths."]

  // With 100 mm more in B's path, the match is at 15.131 mm.
  desk.carry((8, 13), (6, 13))
  desk.carry((8, 10), (6, 10))
  desk.press("o100\r")
  expect desk.page()[3..] == [
    "Scan T1 from 0.002 to 50.000 mm: 16667 positions, 3 µm apart.",
    "CUT SHORT by 34.900 mm at the front stop.",
    "CUT SHORT by 15.162 mm at the back stop.",
  ]
}

// B goes through T1, back from M3, and through T1 again.
fn with_double_pass() -> Desk {
  var desk = with_example()
  desk.carry((18, 15), (24, 15))
  desk.carry((18, 7), (24, 7))
  desk.carry((8, 10), (6, 10))
  expect desk.press_at(8, 13, "rr").contains("facing 0°")
  expect desk.press_at(6, 14, "sRRRR").contains("facing 315°, 12.7 mm cube")
  desk
}

test "a slide that's passed twice is scanned over half the travel" {
  var desk = with_double_pass()
  expect desk.press("").contains("16.724 mm")
  expect desk.page()[2..] == [
    "The dip is 7.2 µm wide in T1's travel.",
    "Scan T1 from 16.209 to 17.239 mm: 1031 positions, 1 µm apart.",
  ]

  rows = desk.rows()
  expect rows.size == 1031 and [rows[0], rows[1030]] == ["16.209,-6.870", "17.239,6.873"]
}

const not_met: Str = "A and B must both reach the meeting point."
const not_together: Str = "A and B must enter a splitter by two faces, and leave it together."
const no_detectors: Str = "Each way out of BS1 needs its own detector."

test "with no scan, the page gives the first reason that applies" {
  (column, row, keys, reason) = each(
    (18, 15, "x", not_met),  // M1
    (3, 15, "x", not_met),   // S1
    (12, 7, "x", not_met),   // BS1
    (12, 7, "RR", not_together),
    (12, 3, "*", not_together),  // D2
    (3, 15, "cccc", "A and B differ in color."),
    (9, 7, "cccc", no_detectors),  // F1
    (12, 5, "xs", no_detectors),   // F2
    (12, 5, "xs*", not_together),
  )
  var desk = with_example()
  desk.press(each("", "I5\r", "I1000\r"))

  // Each comes before the reason that the slide is too short.
  if each(false, true) { desk.press_at(12, 13, "l50\r") }
  desk.press_at(column, row, keys)
  expect desk.page() == [reason]
}

test "a step of one micrometer is the least" {
  var desk = with_example()
  holes = [(3, 15), (9, 7), (12, 5)]
  for (column, row) in holes { desk.press_at(column, row, "l36.085\r") }
  expect desk.page()[1..] == [
    "Bandwidth 36.085 nm. Tolerance 2 mm.",
    "The dip is 4.0 µm wide in T1's travel.",
    "Scan T1 from 64.122 to 66.140 mm: 2019 positions, 1 µm apart.",
  ]

  for (column, row) in holes { desk.press_at(column, row, "l36.086\r") }
  expect desk.page() == ["The dip is too narrow to scan. Narrow the bandwidth."]
  desk.press_at(12, 13, "l50\r")
  expect desk.page() == ["No slide can match the paths."]
}

test "a dip that's too narrow has no scan, whatever step is set" {
  var desk = with_example()
  for (column, row) in [(3, 15), (9, 7), (12, 5)] { desk.press_at(column, row, "l36.086\r") }
  desk.press("I{each(1, 5, 1000)}\r")
  expect desk.page() == ["The dip is too narrow to scan. Narrow the bandwidth."]
}

const page_by_5: List<Text> = [
  "Count coincidences between D1 and D2.",
  "Bandwidth 10 nm. Tolerance 2 mm. Step set to 5 µm.",
  "The dip is 14.4 µm wide in T1's travel.",
  "Scan T1 from 64.101 to 66.161 mm: 413 positions, 5 µm apart.",
]

test "the scan goes by the step that's set, and the panel is as before" {
  var desk = with_example()
  before = desk.press("")
  expect desk.press("I5\r") == before and desk.page() == page_by_5
  rows = desk.rows()
  expect rows.size == 413
  expect [rows[0], rows[206], rows[412]] == ["64.101,-6.874", "65.131,-0.002", "66.161,6.869"]
}

test "a step is undone, and 0 leaves it to the program again" {
  var desk = with_example()
  usual_rows = desk.rows()
  desk.press("I5\rI2\r")
  expect desk.page()[3] == "Scan T1 from 64.101 to 66.161 mm: 1031 positions, 2 µm apart."
  desk.press("u")
  expect desk.page() == page_by_5
  desk.press("I0\r")
  expect desk.page() == usual_page and desk.rows() == usual_rows
}

test "a wider dip is scanned by a longer step" {
  var desk = with_example()
  desk.press_at(12, 5, "l3\rI20\r")
  expect desk.page()[3..] == ["Scan T1 from 64.031 to 66.231 mm: 111 positions, 20 µm apart."]
}

test "a scan by a set step is cut short at a stop" {
  var desk = with_example()
  desk.press_at(12, 13, "I5\rl65.5\r")
  expect desk.page()[3..] == [
    "Scan T1 from 64.101 to 65.496 mm: 280 positions, 5 µm apart.",
    "CUT SHORT by 0.661 mm at the back stop.",
  ]
}

test "a step is of the slide's travel, however often that's passed" {
  var desk = with_double_pass()
  desk.press("I2\r")
  expect desk.page()[3..] == ["Scan T1 from 16.208 to 17.240 mm: 517 positions, 2 µm apart."]
  desk.press("I4\r")
  expect desk.page() == ["A step of 4 µm could miss the dip. Set it to 3 µm or less."]
}

test "a step of more than half the dip's width gives no scan, until the dip is wider" {
  var desk = with_example()
  desk.press("I7\r")
  expect desk.page()[3..] == ["Scan T1 from 64.102 to 66.160 mm: 295 positions, 7 µm apart."]
  step = each(8, 20, 1000)
  desk.press("I{step}\r")
  expect desk.page() == ["A step of {step} µm could miss the dip. Set it to 7 µm or less."]
  desk.press_at(12, 5, "l0.1\r")
  if step == 1000 {
    expect desk.page() == ["A step of 1000 µm could miss the dip. Set it to 721 µm or less."]
  } else {
    expect desk.page()[3].ends_with(" {step} µm apart.")
  }
}

// A quarter of the width is 7217 nm of path.
test "any step will do while the advised position is sure to be near enough" {
  var desk = with_example()
  expect 217 < desk.app.scan().gap.abs() <= 1000
  desk.press("I1000\ro0.006\r")
  expect desk.page()[3..] == ["Scan T1 from 64.131 to 66.131 mm: 3 positions, 1000 µm apart."]
  desk.press("o0.007\r")
  expect desk.page() == ["A step of 1000 µm could miss the dip. Set it to 7 µm or less."]
}

test "a step that could miss the dip is refused, though a stop is in the way" {
  (travel, step) = each(("65.5", 8), ("65.5", 20), ("65.5", 100), ("67", 900), ("67", 1000))
  var desk = with_example()
  desk.press_at(12, 13, "l{travel}\rI{step}\r")
  expect desk.page() == ["A step of {step} µm could miss the dip. Set it to 7 µm or less."]
}

test "a scan that's cut short goes by the step that's advised" {
  var desk = with_example()
  desk.press_at(12, 13, "l65.5\rI7\r")
  expect desk.page()[3..] == [
    "Scan T1 from 64.102 to 65.495 mm: 200 positions, 7 µm apart.",
    "CUT SHORT by 0.660 mm at the back stop.",
  ]
}

test "a scan that's cut short goes by a long step while the advised position is near enough" {
  var desk = with_example()
  desk.press_at(12, 13, "l65.2\rI100\ro0.006\r")
  expect desk.page()[3..] == [
    "Scan T1 from 65.031 to 65.131 mm: 2 positions, 100 µm apart.",
    "CUT SHORT by 0.031 mm at the back stop.",
  ]

  desk.press("o0.008\r")
  expect desk.page() == ["A step of 100 µm could miss the dip. Set it to 7 µm or less."]
}

test "while a mount is carried, the page is about the table that's shown" {
  var desk = with_example()
  desk.press_at(18, 15, " {right}")
  expect desk.page() == [not_met]
  desk.press("\x1b")
  expect desk.page() == usual_page
}

// A's path is then 124 nm longer than B's, at the advised position.
test "a delay that rounds to nothing has no sign" {
  var desk = with_example()
  desk.press_at(7, 15, "v9.999\r")
  expect desk.rows()[343] == "65.131,0.000"
}

// Puts the part on a beam, facing it, if there's room.
fn put_on(edit layout: Layout, beam: Beam, part: Part, edit rng: random.Rng) {
  if beam.flight.steps == 0 { return }
  (Ray { hole, heading, .. }, steps) = (beam.ray, 1 + rng.below(beam.flight.steps))
  aslant = if part is :mirror | :splitter(_) { 2 - 4 * rng.below(2) } else { 0 }
  layout.add(
    bench.mount(
      layout.free_name(part.kind()),
      hole.column + steps * heading.across,
      hole.row + steps * heading.up,
      (heading.angle() + 8 + aslant) % 16,
      part,
    )
  ) catch _ {}
}

// A table that has a scan, with the slide in either path, until some mounts are put on its beams.
// Each beam that then leaves the table gets a detector.
fn disturbed_table(seed: Int) -> Layout {
  var rng = random.new(u32(seed))
  var all = bench.hong_ou_mandel(bench.slide(Mm.units(60_000 + rng.below(15_000)), 20))
  color = Color.all[rng.below(5)]
  bandwidth = Nm.units(100 + rng.below(49_901))
  all[0].part =
    :source(Source { a: if rng.below(8) == 0 { :red } else { color }, b: color, bandwidth })
  var layout = bench.table_with(if rng.below(2) == 0 { all } else { bench.mirrored(all) })
  for _ in 0..rng.below(8) {
    part: Part = match rng.below(8) {
      0 => :mirror
      1 => bench.cube
      2 => :glass(Glass { thickness: Mm.units(1 + rng.below(25_000)) })
      else => :filter(Filter {
        passes: color,
        thickness: 3,
        bandwidth: Nm.units(100 + rng.below(49_901)),
      })
    }

    traced = beams.trace_all(layout)
    put_on(edit layout, traced[rng.below(traced.size)], part, edit rng)
  }

  var strays = beams.trace_all(layout).filter(beam => beam.flight.hit is none)
  rng.shuffle(edit strays)
  for beam in strays { put_on(edit layout, beam, :detector, edit rng) }
  layout
}

// Every mount that a ray meets until it's detected, with the detector last.
fn mounts_to_detector(layout: Layout, first: Ray) -> List<Size>? {
  var ray = first, met = List<Size>()
  loop {
    ray.hole = try layout.size.step(ray.hole, ray.heading)
    index = layout.find_at(ray.hole) else continue
    mount = layout.mounts[index]
    met.push(index)
    if mount.part is :splitter(_) { return none }
    if optics.fate(mount, ray) is :detected { return met }
    ray = copy (try optics.onward(mount, ray).first())
  }
}

// A plain version of the rules under "The scan" in NOTES.md, which follows the light hole by hole.
// It returns the first two lines of the page, or the number that NOTES.md gives the reason.
fn by_hand(light: Light, paths: Paths) -> List<Text> {
  (some(a), some(b)) = (paths.a?.route, paths.b?.route) else return ["1"]
  (layout, ray_a, ray_b) = (light.layout, a.arrival(light), b.arrival(light))
  meeting = layout.mounts[paths.meeting]
  if meeting.part is not :splitter(_) or ray_a.heading == ray_b.heading { return ["2"] }
  ways_out = optics.onward(meeting, ray_b)
  if not optics.onward(meeting, ray_a).all(ray => ways_out.any(way => way.heading == ray.heading)) {
    return ["2"]
  }

  if ray_a.color != ray_b.color { return ["3"] }
  [one, other] = ways_out.filter_map(ray => mounts_to_detector(layout, ray)) else return ["4"]
  [first, second] =
    Set.of([one[one.size - 1], other[other.size - 1]]).keys().sorted() else return ["4"]
  some(:matchable(move)) = paths.verdict else return ["5"]
  passed = one + other + [paths.source] + (a.legs + b.legs).map(leg => leg.mount)
  bandwidth = passed.filter_map(index => layout.mounts[index].part.bandwidth()).sorted()[0]
  in_path = 0.44 * F64(ray_a.color.nanometers).powi(2) / F64(bandwidth.units)
  if in_path / F64(2 * (a.passes(move.slide) - b.passes(move.slide)).abs()) < 4.0 { return ["6"] }
  [
    "Count coincidences between {layout.mounts[first].name} and {layout.mounts[second].name}.",
    "Bandwidth {mounts.short(bandwidth)} nm. Tolerance 2 mm.",
  ]
}

table number_of(reason: NoScan) -> Int {
  :not_met          => 1
  :not_together     => 2
  :two_colors       => 3
  :no_detectors(_)  => 4
  :no_slide         => 5
  :too_narrow       => 6
  :too_coarse(_, _) => 7
}

// Moves the slide to a row's position and traces the table again.
fn expect_true_delay(plan: Plan, scan: Scan, row: Str) {
  (position, some(delay)) = row.cut(',') else panic("a row has two cells")
  index = plan.layout.mounts.find_where(one => one.name == scan.slide) else panic("it's there")
  mount = plan.layout.mounts[index]
  var moved = copy plan
  moved.replace(index, adjusting.mount_with_value(mount, :position, position))
  :paths(Paths { a: some(a), b: some(b), .. }) =
    App(moved).comparison.value else panic("both arrive")
  picoseconds = F64(b.route.length() - a.route.length()) / 299_792.458
  expect ((delay.to_float() else panic("it's a number")) - picoseconds).abs() <= 0.0005
}

test "on random tables, the page is as worked out by hand, and tracing again gives each delay" {
  var seen = Map<Text, Int>()
  for seed in 0..1500 {
    var plan = Plan(disturbed_table(seed))
    light = Light(plan.layout)
    for meeting in 1..plan.layout.mounts.size {
      if not plan.mark(meeting) { continue }
      compared = comparison.compare(plan, light)
      :paths(paths) = compared else panic("there's a source and a meeting point")
      scan = find(light, compared, 2, 0) catch reason {
        expect by_hand(light, paths) == ["{number_of(reason)}"]
        seen.increment("{number_of(reason)}")
        continue
      }

      expect by_hand(light, paths) == scan_text.lines(scan)[..2]
      seen.increment("scan")
      sheet = sheets.scan_to_csv(scan)
      expect sheets.Sheet.scan.is_form_of(sheet)
      rows = sheet.lines()[1..].map(row => "{row}")
      (first, last) = (rows[0].cut(',').0, rows[rows.size - 1].cut(',').0)
      expect scan_text.lines(scan)[3].contains("from {first} to {last} mm: {rows.size} positions")
      for at in [0, rows.size / 3, rows.size - 1] { expect_true_delay(plan, scan, rows[at]) }
    }
  }

  // Each of the six reasons came up often, and so did a scan.
  expect seen.size == 7 and seen.all((_, times) => times > 50)
}

// Whether some table that's within the tolerance has its match more than a quarter of the dip's
// width from every position. The worst are at the tolerance's ends, or midway between two
// positions.
fn misses_by_hand(scan: Scan) -> Bool {
  gaps = List.filled_by(scan.sweep.count(), at => scan.gap_at(scan.sweep.position(at)))
  most = scan.tolerance.units * 1000
  midways = List.filled_by(gaps.size - 1, at => -(gaps[at] + gaps[at + 1]) / 2)
  quarter = 110.0 * F64(scan.dip.color.nanometers).powi(2) / F64(scan.dip.bandwidth.units)
  (midways.filter(error => error.abs() <= most) + [-most, most]).any(
    error => gaps.all(gap => F64((gap + error).abs()) > quarter)
  )
}

test "on random tables, a step is refused just when a scan by it could miss the dip" {
  var seen = Map<Text, Int>()
  for seed in 0..1500 {
    var plan = Plan(disturbed_table(seed)), rng = random.new(u32(seed))
    _ = plan.mark(7)
    light = Light(plan.layout)
    compared = comparison.compare(plan, light)
    tolerance = Mm.units(rng.below([4, 30, 500][rng.below(3)]))
    usual = find(light, compared, tolerance, 0) catch reason {
      step = 1 + rng.below(1000)
      _ = find(light, compared, tolerance, step) catch again {
        expect again == reason
        continue
      }

      panic("a step made a scan where there was none")
    }

    some(:slide(slide)) =
      plan.layout.mounts.first_where(one => one.name == usual.slide)?.part else panic("it's there")
    half = 2 * usual.sweep.step
    for step in [1, half, half + 1, half + 2, 1 + rng.below(1000), 1000].filter(
      one => one <= 1000
    ) {
      centered = Slide { ..slide, position: usual.sweep.center }
      wished = Scan {
        ..usual,
        chosen_step: step,
        sweep: sweep.around(centered, usual.gain, usual.dip, tolerance, step)
          else panic("the dip is wide enough"),
      }

      // A stop makes no difference, so the step is judged as if the slide had none.
      (wanted, is_cut) = (wished.sweep.wanted, wished.sweep.is_cut_short())
      whole = Sweep { ..wished.sweep, before: wanted, after: wanted }
      is_harmful = misses_by_hand(Scan { ..wished, sweep: whole })
      scan = find(light, compared, tolerance, step) catch reason {
        :too_coarse(_, widest) = reason else panic("there's a scan by the usual step")
        expect is_harmful and widest < step
        expect find(light, compared, tolerance, widest).sweep.step == widest
        seen.increment(if is_cut { "cut and refused" } else { "refused" })
        continue
      }

      expect not is_harmful and scan == wished
      kind = if step <= half + 1 { "short" } else if is_cut { "cut and near" } else { "near" }

      seen.increment(kind)
    }
  }

  expect seen.size == 5 and seen.all((_, times) => times > 10)
}
