// Where the work is once the program has ended.
import tasks
import server/scenarios { HostProcess, read_file, set_disk_fault, write_file }
import ./bench { example }
import ./machine { all_files, names_in, press, start }
import ./main { on_machine }
import ./plan { Plan }

// Opens the example, thins G1 in an editor, and matches the paths. Returns what the editor left.
fn start_with_unsaved_match() -> (HostProcess, Text) {
  write_file("lab.json", example)
  process = start()
  by_hand = example.replace(`"thickness": 10`, `"thickness": 5`)
  write_file("lab.json", by_hand)
  press(process, "=", "NOT SAVED")
  (process, by_hand)
}

const copy_names: List<Text> = [
  "lab.json.unsaved", "lab.json.unsaved-2", "lab.json.unsaved-3", "lab.json.unsaved-4",
]

// Leaves in one of the ways that there are, and returns the exit code if all is saved, and if not.
fn leave(process: HostProcess) -> (Int, Int) {
  match each(0..7) {
    0 => {
      process.type_text("q")
      (0, 1)
    }
    1 => {
      process.type_text("\x03")
      (130, 1)
    }
    2 => {
      process.close_input()
      (130, 1)
    }
    3 => {
      process.signal(:hup)
      (129, 129)
    }
    4 => {
      process.signal(:int)
      (130, 130)
    }
    5 => {
      process.signal(:quit)
      (131, 131)
    }
    else => {
      process.signal(:term)
      (143, 143)
    }
  }
}

// What stands in the way of a save.
type Trouble = nothing | edited | forbidden | disk_full

test "the last change is saved however the program is stopped, and is there next time"
    with scenarios {
  (keys, exit_code) = each(("q", 0), ("\x03", 130), ("", 143))
  on_machine(() => {
    process = start("lab.json --columns 10 --rows 6")
    press(process, "m", "M1: mirror")
    if keys.is_empty() { process.signal(:term) } else { process.type_text(keys) }
    expect process.wait_for_exit(10s) == exit_code

    again = start()
    press(again, "", "M1: mirror on hole 3,3")
    press(again, "q", "")
  })
}

test "work that can't be saved is left beside the file, after q or a hangup" with scenarios {
  on_machine(() => {
    (first, by_hand) = start_with_unsaved_match()
    first.type_text("q")
    expect first.wait_for_exit(10s) == 1 and read_file("lab.json") == by_hand
    copied = read_file("lab.json.unsaved")
    expect copied is not none and not first.terminal_output().contains(`"mounts"`)
    expect first.stderr()
      == "optical-table: the layout is in lab.json.unsaved, since it can't be saved: "
        + "something else has changed the file\n"

    (second, _) = start_with_unsaved_match()
    press(second, "m", "M6: mirror")
    second.signal(:hup)
    expect second.wait_for_exit(10s) == 129 and read_file("lab.json") == by_hand
    expect read_file("lab.json.unsaved") == copied and read_file("lab.json.unsaved-2") != copied

    for name in ["lab.json.unsaved", "lab.json.unsaved-2"] {
      again = start(name)
      press(again, "\t\t", "G1: glass on hole 7,15, facing 180°, 10 mm thick")
      press(again, "\t\t\t", "T1: slide on hole 12,13, facing 180°, at 65.131 of 100 mm")
      press(again, "q", "")
    }
  })
}

test "however she leaves, her work is saved, or in a copy that replaced nothing, or else printed"
    with scenarios {
  (trouble, taken) = (each(Trouble.all), each(0..8))
  on_machine(() => {
    write_file("lab.json", Plan(bench.table_with([])).to_json())
    for bit, name in copy_names[..3] {
      if ((taken >> bit) & 1) == 1 { write_file(name, "x".repeat(bit)) }
    }

    process = start()
    if trouble is :edited { write_file("lab.json", example) }
    var expected = all_files()
    if trouble is :forbidden {
      scenarios.main_host().edit_disk(disk => disk.denied = ["lab.json"])
    }

    if trouble is :disk_full { set_disk_fault(:full) }
    press(process, "m", "M1: mirror")
    (if_saved, if_not) = leave(process)
    expect process.wait_for_exit(10s) == if trouble is :nothing { if_saved } else { if_not }

    work = Plan(bench.table_with([bench.mount("M1", 3, 9, 6, :mirror)])).to_json()
    free = copy_names.first_where(name => not expected.has(name)) else panic("the last is free")
    match trouble {
      :nothing => expected["lab.json"] = copy work.bytes
      :edited | :forbidden => expected[free] = copy work.bytes
      :disk_full => {}
    }

    expect all_files() == expected
    expect process.stderr().contains("is in {free},") == (trouble is :edited | :forbidden)
    expect process.terminal_output().replace("\r", "").contains(work) == (trouble is :disk_full)
  })
}

test "if the layout's folder is gone, the work is printed, with both reasons" with scenarios {
  on_machine(() => {
    write_file("tables/lab.json", example)
    process = start("tables/lab.json")
    scenarios.main_host().edit_disk(disk => {
      disk.files.retain((name, _) => name != "tables/lab.json")
      disk.folders.retain((name, _) => name != "tables")
      disk.files["renamed/lab.json"] = copy example.bytes
    })

    press(process, "=", "NOT SAVED")
    process.type_text("q")
    expect process.wait_for_exit(10s) == 1

    matched = bench.read_plan(example.replace(`"position": 25`, `"position": 65.131`))
    expect process.terminal_output().replace("\r", "").contains(matched.to_json())
    expect process.stderr()
      == "optical-table: the layout is printed above, since it can't be saved: "
        + "tables/lab.json: no such file or folder\n"
        + "optical-table: a copy can't be saved either: "
        + "tables/lab.json.unsaved: no such file or folder\n"
  })
}

test "two windows that close at once each leave a copy of their own" with scenarios {
  on_machine(() => {
    (first, second) = (start(), start())
    write_file("lab.json", example)
    press(first, "m", "NOT SAVED")
    press(second, "d", "NOT SAVED")
    for process in [first, second] { process.signal(:hup) }
    for process in [first, second] { expect process.wait_for_exit(10s) == 129 }
    copies = copy_names.filter_map(name => read_file(name))
    expect copies.flat_map(text => names_in(text)).sorted() == ["D1", "M1"]
  })
}

test "a signal that comes during the last save doesn't cut it short" with scenarios {
  on_machine(() => {
    (process, _) = start_with_unsaved_match()
    set_disk_fault(:slow(500ms))
    process.type_text("q")
    _ = tasks.sleep(100ms)
    process.signal(:hup)
    expect process.wait_for_exit(10s) == 129 and read_file("lab.json.unsaved") is not none
  })
}
