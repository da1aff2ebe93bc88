import extra/tui
import ./bench { cube_of, mount }
import ./grid { Hole }
import ./typing { Desk, down, left, right, up, with_example }

test "a mount that's put on a beam is turned to meet it" {
  var desk = Desk([])
  expect desk.press("p").contains("S1: source on hole 3,9, facing 0°, A 810 nm, B 810 nm")
  expect desk.press("{right}{right}m").contains("M1: mirror on hole 5,9, facing 135°")
  expect desk.press("{up}{up}d").contains("D1: detector on hole 5,11, facing 270°")
  expect desk.app.light.describe(2) == "810 nm from 5,9 ↑ is detected by D1"
}

test "turning a mirror moves its beam" {
  var desk = Desk([])
  expect desk.press("p{right}mR").contains("facing 112.5°")
  expect desk.app.light.describe(2) == "810 nm from 4,9 ↗ LEAVES THE TABLE at 13,18"
  expect desk.press("rr").contains("facing 157.5°")
}

test "a taken hole is refused, and the notice lasts until the next key" {
  var desk = Desk([bench.source()])
  expect desk.press("m").contains("It doesn't fit here: it would overlap S1.")
  expect desk.press(down).contains("Carrying M1 over hole 3,8: it fits")
  expect desk.app.plan.layout.mounts.size == 1
    and desk.press(" ").contains("M1: mirror on hole 3,8")
}

test "a large mount isn't turned into its neighbor" {
  var desk = Desk([bench.source(), mount("M1", 4, 10, 0, :mirror)])
  expect desk.press("r").contains("S1 stays as it is: it would overlap M1.")
  expect desk.press("R").contains("S1: source on hole 3,10, facing 270°")
}

test "undo and redo go through the changes, and a new change ends redo" {
  var desk = Desk([])
  expect desk.press("mrx").contains("Hole 3,9")
  expect desk.press("u").contains("157.5°") and desk.press("u").contains("135°")
  expect desk.press("uu").contains("nothing to undo") and desk.press("U").contains("135°")
  expect desk.press("RU").contains("nothing to redo")
}

test "the cursor stops at the edges, and Tab goes from mount to mount" {
  var desk = Desk(bench.ring())
  desk.press(left.repeat(9) + "\x1b[1;2A".repeat(3))
  expect desk.app.cursor == Hole { column: 1, row: 18 }
  expect desk.press("\t").contains("S1: source") and desk.press("\t").contains("BS1: splitter")
  expect desk.press("\x1b[Z\x1b[Z").contains("M3: mirror")
}

test "the beams follow a carried mount, and the whole move is one change" {
  var desk = Desk([bench.source(), mount("M1", 6, 11, 6, :mirror)])
  desk.press("\t {down}{right}")
  expect desk.app.light.describe(0) == "810 nm from 3,10 → goes on from M1"
  expect desk.app.plan.layout.mounts[1].hole == Hole { column: 6, row: 11 }
  expect desk.press("r ").contains("M1: mirror on hole 7,10, facing 157.5°")
  desk.press("u")
  expect desk.app.plan.layout.mounts[1] == mount("M1", 6, 11, 6, :mirror)
}

test "a carried mount can't be put on another, and Esc puts it back" {
  var desk = Desk([bench.source(), mount("M1", 4, 10, 6, :mirror)])
  expect desk.press("\t {left}").contains("Carrying M1 over hole 3,10: it would overlap S1")
  expect desk.press("xu ").contains("It doesn't fit here")
  expect desk.press("\x1b").contains("M1: mirror on hole 4,10")
  expect desk.press("u").contains("nothing to undo")
}

test "Enter carries a mount as Space does, and Delete removes it" {
  var desk = with_example()
  expect desk.press_at(7, 15, "\r").contains("Carrying G1 over hole 7,15: it fits")
  expect desk.press("{right}\r").contains("G1: glass on hole 8,15")
  screen = desk.press("\x1b[3~")
  for text in ["total   728.342   653.342", "Slide T1 37.500 mm back,", "to 62.500 mm."] {
    expect screen.contains(text)
  }
}

test "a key that needs a mount says so on an empty hole" {
  var desk = with_example()
  expect desk.press(each("x", "r", " ", "n", "*", "c", "+")).contains("There's no mount here.")
}

test "a and * say why they can do nothing" {
  (column, row, keys, reason) = each(
    (3, 9, "a", "That photon has no longer route."),
    (18, 15, "*", "Only a source, a splitter or a detector can be marked."),  // M1
    (12, 7, "xa", "No paths are being compared."),                            // BS1
  )
  var desk = with_example()
  expect desk.press_at(column, row, keys).contains(reason)
}

test "each kind of mount is placed by the key that the README gives" {
  (key, placed) = each(
    ("p", "S1: source"),
    ("m", "M1: mirror"),
    ("s", "BS1: splitter"),
    ("t", "T1: slide"),
    ("f", "F1: filter"),
    ("g", "G1: glass"),
    ("d", "D1: detector"),
    ("k", "K1: block"),
  )
  var desk = Desk([])
  expect desk.press("\x1b[1;2C" + key).contains("{placed} on hole 8,9")
}

// What's drawn on this background.
fn Desk.highlighted(edit self, background: tui.Color) -> Text {
  runs = @frame().runs().flat_map(line => line.filter(run => run.style.background == background))
  runs.map(run => run.text).join("").trim()
}

test "the meeting point stands out, and so does a carried mount that doesn't fit" {
  var desk = Desk([bench.source(), mount("K1", 4, 9, 0, :block), mount("D1", 4, 10, 8, :detector)])
  (yellow, red) = (tui.Color.numbered(220), glyphs.flag.background)
  desk.press("{up}{right}*")
  expect desk.highlighted(yellow) == "D←" and desk.highlighted(red) == ""
  desk.press(" {right}")
  expect desk.highlighted(yellow) == "D←" and desk.highlighted(red) == ""
  desk.press("{left}{down}")
  expect desk.highlighted(red) == "D←"
}

// Each choice is one of the keys that the screen listens for.
test "whatever is pressed, the screen shows the plan, and undo leads back to the start" (
  seed: u16,
  choices: List<u8>,
) {
  var desk = Desk(bench.random_table(seed).mounts)
  start = desk.app.plan
  desk.press("")
  for choice in choices.first_items(60) {
    events = desk.session.active_events().filter(event => event is not :key(:char('q'), _))
    desk.session.send_event(events[choice % events.size])
    desk.press("")
    expect desk.app.held is not none or desk.app.light.layout == desk.app.plan.layout
  }

  // One Esc may close a page, and another put a mount back.
  for _ in 0..2 { desk.press("\x1b") }
  desk.press("u".repeat(min(choices.size, 60)))
  expect desk.app.plan == start
}

test "two large cubes for diagonal beams can't stand on neighboring holes" {
  var desk = Desk([])
  desk.press("sr{right}sr")
  expect desk.press("v25\r").contains("BS2 stays as it is: it would overlap BS1.")
  expect desk.press("{left}v25\r").contains("BS1 stays as it is: it would overlap BS2.")
}

test "the holes beside a large cube take no mount, but two such cubes may share one" {
  var desk = Desk([mount("BS1", 3, 9, 8, cube_of(25))])
  expect desk.press("{right}m").contains("It doesn't fit here: it would overlap BS1.")
  expect desk.app.held is not none and desk.press("{up} ").contains("M1: mirror on hole 4,10")
  expect desk.press("{left}{down}{down}{down}srv25\r")
    .contains("BS2: splitter on hole 3,7, facing 180°, 25 mm cube")
}

test "a cube isn't enlarged or turned so that its corner is in a neighbor, or past the edge" {
  var desk = Desk([mount("M1", 4, 9, 0, :mirror), mount("BS1", 3, 9, 8, cube_of(12.7))])
  expect desk.press("v17.677\r").contains("facing 180°, 17.677 mm cube")
  expect desk.press("v17.678\r").contains("BS1 stays as it is: it would overlap M1.")
  expect desk.press("Rv25\r").contains("facing 135°, 25 mm cube")
  expect desk.press("r").contains("BS1 stays as it is: it would overlap M1.")

  desk = Desk([])
  expect desk.press("{left}{left}sv25\r").contains("on hole 1,9, facing 135°, 25 mm cube")
  expect desk.press("r").contains("BS1 stays as it is: it would hang over the table's edge.")
}

test "a large cube with a neighbor makes a quarter turn only while it's carried" {
  var desk = Desk([mount("M1", 4, 9, 0, :mirror), mount("BS1", 3, 9, 2, cube_of(25))])
  expect desk.press(each("r", "R")).contains("BS1 stays as it is: it would overlap M1.")
  expect desk.press(" rr ").contains("BS1: splitter on hole 3,9, facing 135°")
}

test "a beam crosses a hole beside a large cube, and the cube has one screw" {
  var desk = Desk([bench.source(), mount("BS1", 6, 11, 8, cube_of(25))])
  expect desk.app.light.describe(0) == "810 nm from 3,10 → LEAVES THE TABLE at 24,10"
  expect desk.app.plan.layout.mounts[1].screws() == [(6, 11)]
}

test "the hints give each key in full, at 80 columns" {
  var desk = Desk([])
  expect desk.press("").contains("i scan  o tol.  u undo  e E export  q quit")
  expect desk.press("p").contains("l bandwidth  * use its pair")
}
