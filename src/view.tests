import ./bench { mount }
import ./grid { Hole }
import ./typing { Desk, down, left, right, up }

test "a mount that's put on a beam is turned to meet it" {
  var desk = Desk([])
  expect desk.press("p").contains("S1: source on hole 3,9, facing 0°, A 810 nm, B 810 nm")
  expect desk.press("{right}{right}m").contains("M1: mirror on hole 5,9, facing 135°")
  expect desk.press("{up}{up}d").contains("D1: detector on hole 5,11, facing 270°")
  expect desk.app.light.describe(2) == "810 nm from 5,9 ↑ is detected by D1"
}

test "turning a mirror moves its beam" {
  var desk = Desk([])
  expect desk.press("p{right}mR").contains("facing 112.5°")
  expect desk.app.light.describe(2) == "810 nm from 4,9 ↗ LEAVES THE TABLE at 13,18"
  expect desk.press("rr").contains("facing 157.5°")
}

test "a taken hole is refused, and the notice lasts until the next key" {
  var desk = Desk([bench.source()])
  expect desk.press("m").contains("No mirror fits here: it would overlap S1.")
  expect desk.press(down).contains("Hole 3,8") and desk.app.plan.layout.mounts.size == 1
}

test "a large mount isn't turned into its neighbor" {
  var desk = Desk([bench.source(), mount("M1", 4, 10, 0, :mirror)])
  expect desk.press("r").contains("S1 stays as it is: it would overlap M1.")
  expect desk.press("R").contains("S1: source on hole 3,10, facing 270°")
}

test "undo and redo go through the changes, and a new change ends redo" {
  var desk = Desk([])
  expect desk.press("mrx").contains("Hole 3,9")
  expect desk.press("u").contains("157.5°") and desk.press("u").contains("135°")
  expect desk.press("uu").contains("nothing to undo") and desk.press("U").contains("135°")
  expect desk.press("RU").contains("nothing to redo")
}

test "the cursor stops at the edges, and Tab goes from mount to mount" {
  var desk = Desk(bench.ring())
  desk.press(left.repeat(9) + "\x1b[1;2A".repeat(3))
  expect desk.app.cursor == Hole { column: 1, row: 18 }
  expect desk.press("\t").contains("S1: source") and desk.press("\t").contains("BS1: splitter")
  expect desk.press("\x1b[Z\x1b[Z").contains("M3: mirror")
}
