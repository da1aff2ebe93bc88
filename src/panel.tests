import ./bench { hong_ou_mandel, mount, slide }
import ./mounts { Mount, Part, Source }
import ./plan { Plan }
import ./routes { Leg, Route }
import ./typing { Desk, down, left, right, up, with_example }

// Marks the last mount as the meeting point.
fn meeting_at_last(mounts: [Mount]) -> Desk {
  var desk = Desk(mounts)
  desk.press("\x1b[Z*")
  desk
}

// The panel's words after these keys, on one line.
fn Desk.panel(edit self, keys: Str) -> Text {
  rows = @press(keys).lines()[..21].map(line => line.char_list().reversed())
  rows
    .filter(row => row.size > 55)
    .map(row => text_of(row[..row.size - 55].reversed()))
    .join(" ")
    .words()
    .list()
    .join(" ")
}

fn text_of(chars: [Char]) -> Text { chars.map(char => "{char}").join("") }

test "the panel says what's missing before there's anything to compare" {
  var desk = Desk([])
  expect desk.panel("") == "Press p to place a source of photon pairs."
  expect desk.panel("p").ends_with("the meeting point. ! 2 beams off the table")
  expect desk.panel("\x1b[Cd*").contains("total 25.000 - Photon B doesn't reach D1.")
  expect desk.press("=").contains("The paths aren't matchable.")
}

test "it gives both lengths and the slide's travel, and = moves the slide" {
  var desk = meeting_at_last(hong_ou_mandel(slide(75, 20)))
  expect desk.panel("")
    == "S1 to BS1, in mm A B route 1 1 air 450.000 365.000 glass 2.631 2.631 "
      + "total 452.631 367.631 A is 85.000 mm longer, so 283.529 ps later. MATCHABLE (press =) "
      + "Slide T1 42.500 mm back, to 62.500 mm. ├─────●────────────○────┤ ! 2 beams off the table"
  expect desk.panel("=")
    .contains("total 452.631 452.631 The paths are equal. MATCHED Leave T1 at 62.500 mm.")
  expect desk.panel("u").contains("MATCHABLE")
}

test "it says which photon is late, and which way the slide has to go" {
  var desk = meeting_at_last(hong_ou_mandel(slide(75, 70)))
  expect desk.panel("").contains(
    "total 452.631 467.631 B is 15.000 mm longer, so 50.035 ps later. MATCHABLE (press =) "
      + "Slide T1 7.500 mm forward, to 62.500 mm. ├──────────────────○─●──┤"
  )
}

// The photons meet at the coating, behind 5 mm of BS1's glass. That delays 405 nm by 2.910 mm, and
// 810 nm by 2.631 mm.
test "photons of two colors are matched at the splitter's center, and not at its faces" {
  source = mount("S1", 3, 10, 0, :source(Source { a: :violet, b: :infrared }))
  var desk = meeting_at_last([source] + hong_ou_mandel(slide(75, 62.5))[1..])
  expect desk.panel("")
    .contains("A is 0.279 mm longer, so 0.930 ps later. MATCHABLE (press =) Slide T1 0.139 mm back")
}

// Back is away from the beam, and + moves a slide that way.
test "moving the slide by hand, as the panel's words say, matches the paths" {
  position: Mm = each(0.5, 61.5, 63.5, 74.5)
  mounts = hong_ou_mandel(slide(75, position))
  is_in_a = each(false, true)
  var desk = meeting_at_last(if is_in_a { bench.mirrored(mounts) } else { mounts })
  words = desk.panel("").words().list()
  expect desk.panel("").contains(if (position > 62.5) == is_in_a { " A is " } else { " B is " })

  at = words.find("Slide") else panic("there's no advice")
  millimeters = words[at + 2].trim_suffix(".000").to_int() else panic("it's a whole number")
  key = if words[at + 4] == "back," { "+" } else { "-" }
  expect desk.panel("\t\t" + key.repeat(millimeters)).contains("The paths are equal. MATCHED")
}

test "a slide that can't come far enough forward isn't called matchable" {
  var desk = meeting_at_last([
    bench.source(),
    mount("T1", 9, 8, 8, slide(75, 20)),
    mount("M1", 6, 10, 10, :mirror),
    mount("BS1", 6, 8, 6, bench.cube),
  ])
  expect desk.panel("=").contains(
    "total 127.631 292.631 B is 165.000 mm longer, so 550.381 ps later. "
      + "OUT OF RANGE T1 would have to go 82.500 mm forward: 62.500 mm past its stop."
  )
}

test "a slide that's too short isn't called matchable, and = leaves it alone" {
  var desk = meeting_at_last(hong_ou_mandel(slide(50, 20)))
  expect desk.panel("=")
    .contains("OUT OF RANGE T1 would have to go 42.500 mm back: 12.500 mm past its stop.")
  expect desk.app.plan.layout.mounts[1].part == slide(50, 20)
}

test "the advice is about the slide that's in the path, and not one that stands by" {
  spare = [mount("T9", 20, 1, 8, slide(25, 0))]
  (travel, advice): (Mm, Str) = each(
    (75, "Slide T1 42.500 mm back, to 62.500 mm. ├─────●────────────○────┤"),
    (50, "T1 would have to go 42.500 mm back"),
  )
  mounts = hong_ou_mandel(slide(travel, 20))
  var desk = meeting_at_last(mounts[..1] + spare + mounts[1..])
  expect desk.panel("").contains(advice)
  desk.press("=")
  expect desk.app.plan.layout.mounts[1] == spare[0]
}

test "the paths aren't called matched while the slide is a micrometer off" {
  var desk = meeting_at_last(hong_ou_mandel(slide(75, 62.499)))
  expect desk.panel("")
    .contains("A is 0.002 mm longer, so 0.007 ps later. MATCHABLE (press =) Slide T1 0.001 mm back")
}

test "a loop is a stray beam, even if none leaves the table" {
  var desk = Desk(bench.ring() + [mount("K1", 4, 9, 0, :block), mount("K2", 6, 8, 0, :block)])
  expect desk.panel("").ends_with("the meeting point. ∞ 1 beam in a loop")
}

test "a and A go through the laps of a ring" {
  var desk = meeting_at_last(bench.ring() + [mount("D1", 6, 8, 4, :detector)])
  expect desk.panel("").contains("route 1+ - air 125.000 - glass 5.263 - total 130.263")
  expect desk.panel("aa").contains("route 3+ - air 725.000")
    and desk.panel("").contains("∞ 1 beam in a loop")
  expect desk.panel("A").contains("route 2+") and desk.press("AA").contains("no shorter route")
  expect desk.press("b").contains("That photon doesn't arrive.")
}

// Both photons join a ring, and leave it for D1 after any number of laps.
fn ring_for_both() -> List<Mount> {
  [mount("S1", 3, 11, 0, bench.pair), mount("BS2", 6, 11, 2, bench.cube)]
    + bench.ring()[1..]
    + [mount("D1", 6, 8, 4, :detector)]
}

test "each photon's route is chosen by its own keys" {
  var desk = meeting_at_last([mount("K1", 3, 9, 0, :block)] + ring_for_both())
  expect desk.panel("").contains("route 1+ 1+ air 150.000 125.000")
  expect desk.panel("").contains("NO SLIDE No slide changes one path against the other.")
  expect desk.panel("bb").contains("route 1+ 3+ air 150.000 725.000")
  expect desk.panel("a").contains("route 2+ 3+ air 450.000 725.000")
  expect desk.panel("B").contains("route 2+ 2+ air 450.000 425.000")
  expect desk.panel("A").contains("route 1+ 2+ air 150.000 425.000")

  // Another meeting point starts from the shortest routes again.
  expect desk.panel("{up}{up}*").contains("S1 to BS1, in mm A B route 1 1 air 100.000 75.000")
  expect desk.panel("{down}{down}*").contains("S1 to D1, in mm A B route 1+ 1+")
}

test "the chosen routes stay when the meeting point is renamed or moved" {
  var desk = meeting_at_last([mount("K1", 3, 9, 0, :block)] + ring_for_both())
  expect desk.panel("aabnEnd\r").starts_with("S1 to End, in mm A B route 3+ 2+")
  expect desk.panel(" {down} ").starts_with("S1 to End, in mm A B route 3+ 2+ air 775.000")
}

test "choosing a route is no step for undo, and neither undo nor redo changes the choice" {
  var desk = meeting_at_last([mount("K1", 3, 9, 0, :block)] + ring_for_both())
  expect desk.panel("anEnd\rab").starts_with("S1 to End, in mm A B route 3+ 2+")
  expect desk.panel("u").starts_with("S1 to D1, in mm A B route 3+ 2+")
  expect desk.panel("bU").starts_with("S1 to End, in mm A B route 3+ 3+")
}

test "a and b stop at route 99, and say so" {
  var desk = meeting_at_last([mount("K1", 3, 9, 0, :block)] + ring_for_both())
  (key, row) = each(("a", "route 99+ 1+"), ("b", "route 1+ 99+"))
  expect not desk.press(key.repeat(98)).contains("up to 99") and desk.panel("").contains(row)
  expect desk.press(key).contains("Routes are only numbered up to 99.")
  expect desk.panel("").contains(row)
}

test "undoing a mark doesn't carry the chosen routes over to the earlier meeting point" {
  exit = [mount("BS3", 6, 8, 2, bench.cube), mount("D1", 6, 6, 4, :detector)]
  var desk = meeting_at_last([mount("K1", 3, 9, 0, :block)] + ring_for_both()[..6] + exit)
  expect desk.panel("{up}{up}*aab").starts_with("S1 to BS3, in mm A B route 3+ 2+")
  expect desk.panel("u").starts_with("S1 to D1, in mm A B route 1+ 1+")
}

test "the first source is compared until another is marked" {
  var desk = meeting_at_last([
    bench.source(),
    mount("S2", 12, 9, 8, bench.pair),
    mount("BS1", 6, 10, 2, bench.cube),
  ])
  expect desk.panel("").starts_with("S1 to BS1, in mm A B route 1 - air 75.000 -")
  expect desk.panel("\x1b[Z*").starts_with("S2 to BS1, in mm A B route - 1 air - 150.000")
  expect desk.panel("").contains("Photon A doesn't reach BS1.")
  expect desk.panel("R").contains("Neither photon reaches BS1.")
  expect desk.panel("x").starts_with("S1 to BS1")
}

test "the compared routes are drawn heavy" {
  var desk = meeting_at_last(hong_ou_mandel(slide(75, 20)))
  screen = desk.press("")
  expect screen.contains("A→━━") and screen.contains("!───")
}

test "the example is matched as the README says" {
  var desk = with_example()
  expect desk.panel("").contains("Slide T1 40.131 mm back, to 65.131 mm.")
  expect desk.panel("=").contains("A is 650 nm longer, so 0.002 ps later. MATCHED")
  expect desk.panel("").ends_with("No stray beams.")
}

// The photons only interfere if they leave the splitter by the same two ways.
test "in the example each detector sees both photons, and no light goes anywhere else" {
  var desk = with_example()
  light = desk.app.light
  ends = List
    .filled_by(light.beams.size, index => light.end(index))
    .filter(end => end is not :reaches(_, :goes_on))
  expect ends.size == 2 and ends.all(end => end is :reaches(_, :detected))

  (detector, from_last) = each(("D2", 1), ("D1", 3))
  desk.press("\t" + "\x1b[Z".repeat(from_last) + "*")
  expect desk.panel("").starts_with("S1 to {detector}, in mm A B route 1 1 ")
}

test "it warns of a meeting splitter that's turned the wrong way, and the verdict stays" {
  warning = "A and B leave BS1 apart. Turn it by 90°."
  var desk = with_example()
  expect not desk.panel("").contains("apart")
  expect desk.press_at(12, 7, "RR").contains("facing 45°")
  expect desk.panel("").ends_with(
    "MATCHABLE (press =) Slide T1 40.131 mm back, to 65.131 mm. ├─────●────────○────────┤ "
      + "{warning} No stray beams."
  )
  expect desk.panel("=").contains("MATCHED") and desk.panel("").contains(warning)
  expect desk.press("RR").contains("facing 315°") and not desk.panel("").contains("apart")
}

test "it warns of photons that enter the meeting splitter head on, however that's turned" {
  var desk = with_example()
  for column in [9, 6] { desk.press_at(column, 7, "x") }
  desk.carry((8, 10), (8, 7))
  desk.press_at(12, 7, each("", "RR"))
  panel = desk.panel("")
  expect panel.contains("total 733.604 653.342")
  expect panel.contains("A and B enter BS1 head on, and leave it apart.")
}

test "there's no warning for photons that enter by one face, at a detector, or if one is missing" {
  var desk = with_example()
  desk.press_at(12, 5, "xs*")
  expect desk.panel("").starts_with("S1 to BS2, in mm A B route 1 1 ")
  expect not desk.panel("").contains("apart")
  expect desk.panel("{down}{down}*").starts_with("S1 to D2, in mm A B route 1 1 ")
  expect not desk.panel("").contains("apart")

  desk.press_at(12, 7, "*RR")
  expect desk.panel("").contains("apart")
  expect desk.panel("{up}k").contains("B doesn't reach") and not desk.panel("").contains("apart")
}

// Compares the traced beams that go on from each route's last one.
test "on any table and for any routes, it warns exactly when no beams leave the splitter together" {
  var warned = 0, unwarned = 0
  for seed in 0..300 {
    layout = bench.random_table(seed)
    var plan = Plan(layout)
    _ = plan.mark(layout.mounts.find_last_where(one => one.part is :splitter(_)) else continue)
    var desk = Desk.showing(plan)
    for key in ["", "a", "b", "a"] {
      is_warned = desk.press(key).contains("apart")
      :paths(paths) = desk.app.comparison.value else panic("both are marked")
      (some(a), some(b)) = (paths.a, paths.b) else {
        expect not is_warned
        break
      }

      expect is_warned
        == not ways_out(desk.app.light.value, a).has_any(ways_out(desk.app.light.value, b))
      if is_warned { warned += 1 } else { unwarned += 1 }
    }
  }

  expect warned > 20 and unwarned > 20
}

fn ways_out(light: Light, found: Found) -> Set<Text> {
  last = found.route.legs.last() else panic("a route has legs")
  Set.of(light.beams[last.beam].next.map(next => "{light.beams[next].ray.heading.arrow}"))
}

// The photons leave the last mount apart and go off the table, and another source's light loops.
fn with_all_troubles(stage: Part, has_long_names: Bool) -> List<Mount> {
  far_ring = bench.ring().map(one => {
    mount("X{one.name}", one.hole.column + 12, one.hole.row + 4, one.angle, one.part)
  })

  all = bench.hong_ou_mandel(stage)[..7] + far_ring + [mount("BS1", 9, 6, 2, bench.cube)]
  if not has_long_names { return all }
  all.map(one => Mount { ..one, name: "{one.name}-delay_arm_2".first_bytes(12) })
}

fn expect_all_shown(panel: Str, verdict: Str) {
  expect panel.contains(verdict) and panel.contains("apart. Turn it by 90°.")
  expect panel.contains("beams off the table ∞ 1 beam in a loop")
}

test "the warning, any verdict and both kinds of flag fit at 80 by 24, under all the lengths" {
  (stage, verdict) = each(
    (slide(75, 70), "to 62.500 mm. ├──────────────────○─●──┤"),
    (slide(75, 62.5), "62.500 mm. ├──────────────────●────┤"),
    (slide(50, 20), "12.500 mm past its stop."),
  )
  var desk = meeting_at_last(with_all_troubles(stage, has_long_names: each(false, true)))

  // This takes a second row from the table and the panel.
  desk.app.save_problem = each(none, some("a long reason ".repeat(8)))
  panel = desk.panel("")
  expect_all_shown(panel, verdict)
  expect panel.contains("total 452.631") and not panel.contains("…")
}

test "they fit with paths of kilometers too, whose lengths wrap" {
  var desk = meeting_at_last(with_all_troubles(slide(75, 20), has_long_names: true))
  :paths(real) = desk.app.comparison.value else panic("both are marked")
  (some(a), some(b)) = (real.a, real.b) else panic("both arrive")
  detour = Leg { beam: 0, mount: 2, air: 9_000_000_000_000, glass: 900_000_000_000 }
  long = Route { legs: [detour] + a.route.legs }
  (verdict, words) = each(
    (matching.judge(desk.app.light.layout, long, b.route), "mm past its stop."),
    (Verdict.no_slide, "against the other."),
  )
  paths = Paths { ..real, a: Found { ..a, route: long }, verdict }

  var session = ui.Session.new((width, 21))
  frame = session.render((edit provider) => with ui.View = edit provider {
    show(desk.app.light.value, :paths(paths))
  })

  expect_all_shown(frame.text().words().list().join(" "), words)
}
