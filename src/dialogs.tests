import ./bench { mount }
import ./typing { Desk, right }

test "a mount is renamed, and what's typed isn't taken for commands" {
  var desk = Desk([mount("M1", 9, 9, 0, :mirror)])
  expect desk.press("dn").contains("Name, now D1:")
  expect desk.press("quix\r").contains("quix: detector") and not desk.session.has_quit()
  expect desk.press("nM1\r").contains("quix stays as it is: another mount is called M1.")
  expect desk.press("n=1\r").contains("Use a letter")
  expect desk.press("\x1b").contains("quix: detector") and desk.app.prompt is none
}

test "a prompt is titled by its mount, or by the layout wherever the cursor is" {
  (key, title) = each(("n", "T1"), ("v", "T1"), ("l", "T1"), ("o", "Layout"), ("I", "Layout"))
  var desk = Desk([])
  expect desk.press("t" + key).contains("╭ {title} ─")
}

test "a thickness takes a point or a comma, and an empty answer keeps it" {
  var desk = Desk([])
  desk.press(each("s", "f", "g"))
  expect desk.press("v{each("6.35", " 6,350")}\r").contains("6.35 mm")
  expect desk.press("v\r").contains("6.35 mm") and desk.app.prompt is none
}

test "a number that's out of range leaves the question open" {
  (keys, complaint) = each(
    ("gv0", "Glass is more than 0"),
    ("gv25.001", "at most 25 mm"),
    ("gv1.0001", "up to 3 decimals"),
    ("gv99999999999999999999", "Type a number"),
    ("tv-1", "Its stops are at 0 and 50 mm."),
    ("tv50.001", "Its stops are at 0 and 50 mm."),
    ("tl24", "It stands at 25 mm."),
    ("tl601", "at most 600 mm"),
    ("pl0.099", "A bandwidth is 0.1 to 50 nm."),
    ("fl50.001", "A bandwidth is 0.1 to 50 nm."),
    ("fl1.0001", "up to 3 decimals"),
    ("o100.001", "A tolerance is 0 to 100 mm."),
    ("o-0.001", "A tolerance is 0 to 100 mm."),
    ("I1001", "A step is a whole number from 0 to 1000 µm."),
    ("I-1", "A step is a whole number from 0 to 1000 µm."),
    ("I2.5", "A step is a whole number from 0 to 1000 µm."),
    ("I2,5", "A step is a whole number from 0 to 1000 µm."),
    ("I99999999999999999999", "A step is a whole number from 0 to 1000 µm."),
  )
  var desk = Desk([])
  expect desk.press(keys + "\r").contains(complaint) and desk.app.prompt is not none
}

test "l sets the bandwidth of a source or a filter, which is undone like any edit" {
  (key, settings) = each(("p", "A 810 nm, B 810 nm"), ("f", "810 nm, 3 mm thick"))
  (typed, shown) = each(("0.1", "0.1"), ("36,085", "36.085"), ("50", "50"))
  var desk = Desk([])
  screen = desk.press(key)
  expect screen.contains("{settings}, 10 nm wide") and screen.contains("l bandwidth")
  expect desk.press("l").contains("Bandwidth in nm, now 10:")
  expect desk.press("{typed}\r").contains("{settings}, {shown} nm wide")
  expect desk.press("u").contains(", 10 nm wide") and desk.press("U").contains(", {shown} nm wide")
}

test "a bandwidth outlasts other edits, and is shown however long the line gets" {
  var desk = Desk([])
  screen = desk.press("fl12.345\rcv12.345\rnLongest_name\r")
  expect screen.words().list().join(" ").contains("1550 nm, 12.345 mm thick, 12.345 nm wide")
  expect desk.press("xpl3\rcC").contains("A 1550 nm, B 1550 nm, 3 nm wide")
}

test "o sets the tolerance wherever the cursor is, and it's undone like any edit" {
  (typed, shown) = each(("0", "0"), ("0,5", "0.5"), ("100", "100"))
  var desk = Desk([])
  expect desk.press(each("o", "mo")).contains("Tolerance in mm, now 2:")
  expect desk.press("{typed}\ro").contains("now {shown}:")
  expect desk.press("\ruo").contains("now 2:") and desk.press("\rUo").contains("now {shown}:")
}

test "o does nothing while a mount is carried" {
  var desk = Desk([])
  expect desk.press("m o5\r").contains("M1: mirror") and desk.app.plan.tolerance == 2
}

test "I sets the step wherever the cursor is, and it's undone like any edit" {
  step = each(1, 5, 1000)
  var desk = Desk([])
  expect desk.press(each("I", "mI")).contains("Step in µm (0 for automatic), now 0:")
  expect desk.press(" {step} \rI").contains("now {step}:")
  expect desk.press("\ruI").contains("now 0:") and desk.press("\rUI").contains("now {step}:")
  expect desk.press("0\rI").contains("now 0:")
}

test "I does nothing while a mount is carried" {
  var desk = Desk([])
  expect desk.press("m I5\r").contains("M1: mirror") and desk.app.plan.chosen_step == 0
}

test "a slide only grows where there's room" {
  var desk = Desk([mount("M1", 7, 10, 0, :mirror)])
  expect desk.press("t{right}{right}l75\r").contains("at 25.000 of 75 mm")
  expect desk.press("l75.001\r").contains("T1 stays as it is: it would overlap M1.")
}

test "+ and - move a slide, as far as its stops" {
  var desk = Desk([])
  expect desk.press("t++-").contains("at 26.000 of 50 mm")
  expect desk.press("v49.5\r+").contains("at 50.000 of")
    and desk.press("v0.2\r-").contains("at 0.000 of")
}

test "c and C change colors, and a new filter passes the beam that it's on" {
  var desk = Desk([])
  expect desk.press("pcCC").contains("A 1550 nm, B 405 nm")
  expect desk.press("{right}f").contains("1550 nm, 3 mm thick")
  desk.press("c")
  expect desk.app.light.describe(0) == "1550 nm from 3,9 → is filtered out by F1"
}

test "a key for a setting that the mount lacks says so" {
  var desk = Desk([])
  expect desk.press("m" + each("v", "l")).contains("M1 has no such setting.")
  expect desk.press("c").contains("M1 has no color.")
    and desk.press("+").contains("M1 isn't a slide.")
}

test "w lists a route's legs, and then the beams with the flagged ones first" {
  var desk = Desk(bench.ring() + [mount("D1", 6, 8, 4, :detector)])
  lines = desk.press("\x1b[Z*w")
    .lines()
    .filter_map(
      line => line.split_text("│")
        .list()
        .first_where(part => part.contains(" mm") or part.contains(" nm"))
    )
  expect lines.map(line => line.words().list().join(" "))[..6] == [
    "Photon A, route 1: 130.263 mm",
    "BS1 75.000 mm, and 5.263 mm more for its glass",
    "D1 50.000 mm",
    "810 nm from 3,9 → LEAVES THE TABLE at 24,9",
    "810 nm from 6,13 ↓ CLOSES A LOOP at BS1",
    "810 nm from 3,10 → goes on from BS1",
  ]
}

test "w gives each photon's route under its own letter" {
  var desk = Desk(bench.hong_ou_mandel(bench.slide(75, 20)))
  screen = desk.press("\x1b[Z*w")
  expect screen.contains("Photon A, route 1: 452.631 mm")
  expect screen.contains("Photon B, route 1: 367.631 mm")
    and screen.contains("T1            215.000 mm")
}

test "the help fits the screen, and takes the keys until it's closed" {
  var desk = Desk([])
  screen = desk.press("?m")
  for line in help.lines() { expect screen.contains(line) }
  expect desk.press(each("\x1b", "q")).contains("Hole 3,9") and not desk.session.has_quit()
}
