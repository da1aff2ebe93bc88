import ./bench { mount, table_with }
import ./mounts { Mount }

fn report(mounts: [Mount]) -> List<Text> {
  light = Light(table_with(mounts))
  List.filled_by(light.beams.size, index => light.describe(index))
}

test "a ring is flagged where the light comes back" {
  expect report(bench.ring()) == [
    "810 nm from 3,10 → goes on from BS1",
    "810 nm from 3,9 → LEAVES THE TABLE at 24,9",
    "810 nm from 6,10 → goes on from M1",
    "810 nm from 6,10 ↓ LEAVES THE TABLE at 6,1",
    "810 nm from 9,10 ↑ goes on from M2",
    "810 nm from 9,13 ← goes on from M3",
    "810 nm from 6,13 ↓ CLOSES A LOOP at BS1",
  ]
}

test "routes that join again aren't a loop" {
  expect not report(bench.mach_zehnder()).any(line => line.contains("LOOP"))
}

test "a beam's end names the mount, and says why it's the end" {
  expect report([bench.source(), mount("D1", 8, 10, 8, :detector), mount("M1", 8, 9, 0, :mirror)])
    == ["810 nm from 3,10 → is detected by D1", "810 nm from 3,9 → hits the housing of M1"]
  expect report([bench.source(), mount("K1", 8, 10, 0, :block)])[0]
    == "810 nm from 3,10 → is stopped by K1"
}

fn can_return(light: Light, start: Size) -> Bool {
  var reached = Set.of(light.beams[start].next)
  loop {
    before = reached.size
    for index in reached.keys() { reached.extend(light.beams[index].next) }
    if reached.size == before { return reached.has(start) }
  }
}

test "only a beam that light can come back to is flagged as a loop" {
  var flagged = 0
  for seed in 0..400 {
    light = Light(bench.random_table(seed))
    for index in 0..light.beams.size {
      if light.end(index) is :closes_loop(_) {
        expect can_return(light, index)
        flagged += 1
      }
    }
  }

  expect flagged > 100
}
