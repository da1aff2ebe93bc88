import ./app { App }
import ./bench { hong_ou_mandel, mount, slide }
import ./mounts { Mount }
import ./plan { Plan }
import ./typing { Desk }

// Marks the last mount as the meeting point.
fn meeting_at_last(mounts: [Mount]) -> Desk {
  var desk = Desk(mounts)
  desk.press("\x1b[Z*")
  desk
}

// The panel's words after these keys, on one line.
fn Desk.panel(edit self, keys: Str) -> Text {
  rows = @press(keys).lines()[..21].map(line => line.char_list().reversed())
  rows
    .filter(row => row.size > 55)
    .map(row => text_of(row[..row.size - 55].reversed()))
    .join(" ")
    .words()
    .list()
    .join(" ")
}

fn text_of(chars: [Char]) -> Text { chars.map(char => "{char}").join("") }

test "the panel says what's missing before there's anything to compare" {
  var desk = Desk([])
  expect desk.panel("") == "Press p to place a source of photon pairs."
  expect desk.panel("p").ends_with("the meeting point. ! 2 beams off the table")
  expect desk.panel("\x1b[Cd*").contains("total 25.000 - Photon B doesn't reach D1.")
  expect desk.press("=").contains("The paths aren't matchable.")
}

test "it gives both lengths and the slide's travel, and = moves the slide" {
  var desk = meeting_at_last(hong_ou_mandel(slide(75, 20)))
  expect desk.panel("")
    == "S1 to BS1, in mm A B route 1 1 air 450.000 365.000 glass 0.000 0.000 "
      + "total 450.000 365.000 A is 85.000 mm longer, so 283.529 ps later. MATCHABLE (press =) "
      + "Slide T1 42.500 mm back, to 62.500 mm. ├─────●────────────○────┤ ! 2 beams off the table"
  expect desk.panel("=")
    .contains("total 450.000 450.000 The paths are equal. MATCHED Leave T1 at 62.500 mm.")
  expect desk.panel("u").contains("MATCHABLE")
}

test "a slide that's too short isn't called matchable, and = leaves it alone" {
  var desk = meeting_at_last(hong_ou_mandel(slide(50, 20)))
  expect desk.panel("=")
    .contains("OUT OF RANGE T1 would have to go 42.500 mm back: 12.500 mm past its stop.")
  expect desk.app.plan.layout.mounts[1].part == slide(50, 20)
}

test "a and A go through the laps of a ring" {
  var desk = meeting_at_last(bench.ring() + [mount("D1", 6, 8, 4, :detector)])
  expect desk.panel("").contains("route 1+ - air 125.000 - glass 5.263 - total 130.263")
  expect desk.panel("aa").contains("route 3+ - air 725.000")
    and desk.panel("").contains("∞ 1 beam in a loop")
  expect desk.panel("A").contains("route 2+") and desk.press("AA").contains("no shorter route")
  expect desk.press("b").contains("That photon doesn't arrive.")
}

test "the compared routes are drawn heavy" {
  var desk = meeting_at_last(hong_ou_mandel(slide(75, 20)))
  screen = desk.press("")
  expect screen.contains("A→━━") and screen.contains("!───")
}

const example: Str = embed "../examples/hong-ou-mandel.json"
const readme: Str = embed "../README.md"

fn with_example() -> Desk {
  var desk = Desk([])
  desk.app = App(Plan.from_json(example) catch invalid { panic("{invalid.reason}") })
  desk
}

test "the example is matched as the README says" {
  var desk = with_example()
  expect desk.panel("").contains("Slide T1 40.131 mm back, to 65.131 mm.")
  expect desk.panel("=").contains("A is 650 nm longer, so 0.002 ps later. MATCHED")
  expect desk.panel("").ends_with("No stray beams.")
}

test "the README shows the example's own screen" {
  var desk = with_example()
  lines = desk.press("").lines()[..21].map(line => "    {line.trim_end()}\n")
  expect readme.contains(lines.join(""))
}

// The photons only interfere if they leave the splitter by the same two ways.
test "in the example each detector sees both photons, and no light goes anywhere else" {
  var desk = with_example()
  light = desk.app.light
  ends = List
    .filled_by(light.beams.size, index => light.end(index))
    .filter(end => end is not :reaches(_, :goes_on))
  expect ends.size == 2 and ends.all(end => end is :reaches(_, :detected))

  (detector, from_last) = each(("D2", 1), ("D1", 3))
  desk.press("\t" + "\x1b[Z".repeat(from_last) + "*")
  expect desk.panel("").starts_with("S1 to {detector}, in mm A B route 1 1 ")
}
