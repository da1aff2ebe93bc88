fn at_5_5(part: Part, angle: Angle) -> Mount {
  Mount { name: "X", hole: Hole { column: 5, row: 5 }, angle, part }
}

fn slide_of(travel: Travel) -> Part { :slide(Slide { travel, position: 0 }) }

test "a small mount has one screw, however it's turned" {
  expect at_5_5(:mirror, each(0..16)).screws() == [(5, 5)]
}

test "a slide lies behind and to the right of its hole" {
  expect at_5_5(slide_of(50), 0).screws() == [(3, 4), (5, 4), (3, 5), (5, 5)]
  expect at_5_5(slide_of(50), 4).screws() == [(5, 3), (6, 3), (5, 5), (6, 5)]
  expect at_5_5(slide_of(50), 8).screws() == [(5, 5), (7, 5), (5, 6), (7, 6)]
  expect at_5_5(slide_of(50), 12).screws() == [(4, 5), (5, 5), (4, 7), (5, 7)]
}

test "a slide has room for all of its travel" {
  expect at_5_5(slide_of(0.001), 8).area().right == 6
  expect at_5_5(slide_of(25), 8).area().right == 6
  expect at_5_5(slide_of(25.001), 8).area().right == 7
}

test "turning back undoes a turn" (mount: Mount) {
  expect mount.turned(true) != mount and mount.turned(true).turned(false) == mount
}

expect is_name("BS1") and is_name("Delay_arm-12")
expect not is_name(each("", "1A", "=A1", "a b", "Thirteen_long", "é"))
