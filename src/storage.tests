import sim
import system { FakeDisk }
import ./bench

with Fs, Disk, FileInfo, FileControl = FakeDisk.new()

const size = TableSize { columns: 24, rows: 18 }

fn version(mounts: Size) -> Frozen<Plan> {
  Frozen.of(Plan(bench.table_with(bench.ring()[..mounts])))
}

test "failed saves leave a whole layout, and don't stand in the way of the next" {
  var file = open("lab.json", size).1
  file.save("lab.json", version(1))
  simulate(() => {
    for mounts in 2..=4 {
      file.save("lab.json", version(mounts)) catch _ {}
    }
  })

  left = open("lab.json", size).0
  expect [1, 2, 3, 4].any(mounts => left == version(mounts).value)

  // As after an undo.
  file.save("lab.json", version(1))
  Disk.restart(Sim.below(9))
  expect open("lab.json", size).0 == version(1).value
}

test "a file that something else has put back to an earlier version is left alone" {
  var file = open("lab.json", size).1
  for mounts in 1..=2 { file.save("lab.json", version(mounts)) }
  io.save("lab.json", version(1).value.to_json())
  expect file.save("lab.json", version(3)) fails FileProblem {
    reason: "something else has changed the file",
  }

  expect open("lab.json", size).0 == version(1).value
}

test "a copy that's said to be saved is whole and lasts, and replaces no earlier one" {
  io.save("lab.json.unsaved", "earlier")
  var name: Path? = none
  simulate(() => {
    name = save_copy("lab.json", version(2).value) catch _ { return }
  })

  Disk.restart(Sim.below(9))
  expect io.read_text("lab.json.unsaved") == "earlier"
  if name is some(path) { expect open(path, size).0 == version(2).value }
}

test "a file that can't be read isn't taken for a new one" {
  io.make_folders("lab.json")
  expect open("lab.json", size) fails FileProblem { .. }
}
