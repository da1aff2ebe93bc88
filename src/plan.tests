import ./bench { example, mount, pair, slide, table_with }

fn marked() -> Plan {
  var plan = Plan(table_with(bench.hong_ou_mandel(slide(75, 20)) + [mount("S2", 3, 3, 0, pair)]))
  expect plan.source_index() == 0 and plan.meeting_index() is none
  expect plan.mark(7) and plan.mark(8) and not plan.mark(2)
  plan
}

test "a mark follows its mount when that's renamed, or another is removed" {
  var plan = marked()
  plan.replace(7, Mount { ..plan.layout.mounts[7], name: "Meet" })
  plan.replace(8, Mount { ..plan.layout.mounts[8], name: "Spare" })
  plan.remove(1)
  expect plan.meeting_index() == 6 and plan.source_index() == 7
}

test "a new mount doesn't inherit the mark of a removed one with its name" {
  var plan = marked()
  splitter = plan.layout.mounts[7]
  plan.remove(8)
  plan.remove(7)
  plan.add(splitter)
  expect plan.meeting_index() is none and plan.source_index() == 0
}

test "a plan reads back as it was saved" (
  seed: u16,
  numbers: RouteNumbers,
  tolerance: Tolerance,
  step: ChosenStep,
) {
  var plan = Plan(bench.random_table(seed))
  plan.route_numbers = numbers
  plan.tolerance = tolerance
  plan.chosen_step = step
  _ = plan.mark(seed % plan.layout.mounts.size)
  expect Plan.from_json(plan.to_json()) == plan
}

test "a bandwidth is saved" (bandwidth: mounts.Bandwidth) {
  source = mount("S1", 3, 3, 0, :source(mounts.Source { a: :red, b: :red, bandwidth }))
  plan = Plan(table_with([source, mount("F1", 5, 5, 0, bench.filter_of(bandwidth))]))
  expect Plan.from_json(plan.to_json()) == plan
}

test "an older file, such as the example, gets the usual values" {
  expect not example.contains("bandwidth") and not example.contains("tolerance")
  expect not example.contains("step")
  plan = Plan.from_json(example)
  expect plan.layout.mounts.filter_map(one => one.part.bandwidth()) == [10, 10, 10]
  expect plan.tolerance == 2 and plan.chosen_step == 0
}

fn complaint(from: Str, to: Str) -> Text {
  text = marked().to_json()
  expect text.contains(from)
  _ = Plan.from_json(text.replace(from, to)) catch invalid { return invalid.reason }
  "accepted"
}

test "a file that breaks a rule is refused, with the reason" {
  expect complaint(`"column": 13`, `"column": 9`) == "BS1 can't be placed: it would overlap M5"
  expect complaint(`"rows": 18`, `"rows": 9`)
    == "S1 can't be placed: it would hang over the table's edge"
  expect complaint(`"M2"`, `"M1"`) == "M1 can't be placed: another mount is called M1"
  expect complaint(`"meeting": "BS1"`, `"meeting": "M1"`) == "no splitter or detector is called M1"
  expect complaint(`"source": "S2"`, `"source": "S3"`) == "no source is called S3"
  expect complaint(`"position": 20.000`, `"position": 75.001`).contains("past the end")
  expect complaint(`turn": 8`, `turn": 9`).contains("can't face that way")
  expect complaint(`"a": 1`, `"a": 0`).contains("must be 1 to 99")
  expect complaint(`"b": 1`, `"b": 100`).contains("must be 1 to 99")
  for bandwidth in ["0.099", "50.001"] {
    expect complaint(`"bandwidth": 10.000`, `"bandwidth": ` + bandwidth).contains("0.1")
  }

  for tolerance in ["-0.001", "100.001"] {
    expect complaint(`"tolerance": 2.000`, `"tolerance": ` + tolerance).contains("100")
  }

  expect complaint(`"rows"`, `"height": 1, "rows"`).contains("isn't known")
}
