// These tests run the real main on a simulated machine.
import tasks
import extra/tui
import server/scenarios {
  DiskFault, HostProcess, becomes_true, power_loss, read_file, run_command, set_disk_fault,
  start_command, write_file,
}
import ./bench { example, example_with_detour, read_plan }
import ./plan { Plan }
import ./typing { right }

fn screen(process: HostProcess) -> Text {
  var pane = tui.Pane.new(80, 24, 0)
  _ = pane.push(process.terminal_output().bytes)
  pane.frame(0).text()
}

// Types the keys, and waits for the screen to show the text.
fn press(process: HostProcess, keys: Str, expected: Str) {
  process.type_text(keys)
  expect becomes_true(5s, () => screen(process).contains(expected))
}

fn start(arguments: Str = "lab.json") -> HostProcess {
  process = start_command(arguments, has_terminal: true)
  press(process, "", "quit")
  process
}

fn names_in(text: Str) -> List<Text> { read_plan(text).layout.mounts.map(mount => "{mount.name}") }

fn saved_names() -> List<Text> { names_in(read_file("lab.json") else return []) }

fn on_machine(scene: fn()) { scenarios.run(main, autostart: false, scene) }

test "the last change is saved however the program is stopped, and is there next time"
    with scenarios {
  (keys, exit_code) = each(("q", 0), ("\x03", 130), ("", 143))
  on_machine(() => {
    process = start("lab.json --columns 10 --rows 6")
    press(process, "m", "M1: mirror")
    if keys.is_empty() { process.signal(:term) } else { process.type_text(keys) }
    expect process.wait_for_exit(10s) == exit_code

    again = start()
    press(again, "", "M1: mirror on hole 3,3")
    press(again, "q", "")
  })
}

test "a change is saved within a moment, so it survives a kill" with scenarios {
  on_machine(() => {
    process = start()
    press(process, "m", "M1: mirror")
    _ = tasks.sleep(1s)
    process.signal(:kill)
    expect saved_names() == ["M1"]
  })
}

test "a change is saved while keys keep coming, a dialog is open or a mount is carried"
    with scenarios {
  on_machine(() => {
    process = start()
    process.type_text("m" + each("", "?", "n", " "))
    for _ in 0..6 {
      _ = tasks.sleep(50ms)
      process.type_text(right)
    }

    expect saved_names() == ["M1"]
    process.signal(:kill)
  })
}

test "a kill, a power cut or a bad disk during a save leaves the old layout or the new"
    with scenarios {
  on_machine(() => {
    process = start()
    press(process, "m", "M1: mirror")
    _ = tasks.sleep(1s)
    simulate(() => {
      process.type_text("{right}de")
      _ = tasks.sleep(1s)
    })

    expect saved_names() == ["M1"] or saved_names() == ["M1", "D1"]
  })
}

test "a save that fails is shown, and tried again until it works" with scenarios {
  on_machine(() => {
    process = start()
    set_disk_fault(each(DiskFault.full, :error))
    press(process, "m", "NOT SAVED")
    set_disk_fault(:ok)
    press(process, "", "q quit")
    power_loss()
    expect saved_names() == ["M1"]
  })
}

test "an edit by hand isn't overwritten, even once an undo has gone back to the saved layout"
    with scenarios {
  on_machine(() => {
    process = start()
    press(process, "m", "M1: mirror")
    _ = tasks.sleep(1s)
    by_hand = (read_file("lab.json") else "").replace("M1", "Mine")
    write_file("lab.json", by_hand)
    press(process, "r", "NOT SAVED: something else has changed the file")
    process.type_text("uq")
    expect process.wait_for_exit(10s) == 1 and read_file("lab.json") == by_hand
  })
}

test "a second window doesn't overwrite the first, and hands back its own layout" with scenarios {
  on_machine(() => {
    (first, second) = (start(), start())
    first.type_text("m")
    second.type_text("d")
    _ = tasks.sleep(3s)
    (winner, loser) = if saved_names() == ["M1"] { ("M1", second) } else { ("D1", first) }
    press(loser, "", "NOT SAVED: something else has changed the file")
    first.type_text("q")
    second.type_text("q")
    expect loser.wait_for_exit(10s) == 1 and saved_names() == [winner]
    expect names_in(read_file("lab.json.unsaved") else panic("there's no copy"))
      == if winner == "M1" { ["D1"] } else { ["M1"] }
  })
}

fn expect_refusal(contents: Str, reason: Str) {
  write_file("lab.json", contents)
  result = run_command("lab.json")
  expect result.exit_code == 1 and result.stderr.contains("that isn't a valid layout: {reason}")
  expect read_file("lab.json") == contents
}

test "a damaged file is refused, and left as it is" with scenarios {
  on_machine(() => expect_refusal("\{", ""))
}

test "a file with two cubes that collide is refused, and left as it is" with scenarios {
  cubes = [bench.mount("BS1", 3, 9, 8, bench.cube), bench.mount("BS2", 4, 9, 8, bench.cube)]
  contents = Plan(bench.table_with(cubes)).to_json().replace("10.000", "25")
  on_machine(() => expect_refusal(contents, "BS2 can't be placed: it would overlap BS1"))
}

test "it says so if there's no terminal, or the table's size is out of range" with scenarios {
  on_machine(() => {
    result = run_command("lab.json")
    expect result.exit_code == 1 and result.stderr.contains("can't use the terminal")
    expect run_command("lab.json {each("--rows 0", "--columns 241")}").exit_code == 2
    expect read_file("lab.json") is none
  })
}

test "e exports the holes that are on the screen" with scenarios {
  (arguments, name) = each(("", "holes.csv"), (" --export build.csv", "build.csv"))
  on_machine(() => {
    process = start("lab.json" + arguments)
    press(process, "me", "Exported 1 mount to {name}.")
    exported = read_file(name) else panic("it wasn't written")
    expect exported.lines()[1].replace("\"", "") == "M1,mirror,3,9,50,200,135,(3,9),"
  })
}

test "e waits until a carried mount is put down, and then exports where it is" with scenarios {
  on_machine(() => {
    process = start()
    press(process, "m {right}", "Carrying M1 over hole 4,9")
    press(process, "e{right}", "Carrying M1 over hole 5,9")
    expect read_file("holes.csv") is none
    press(process, " e", "Exported 1 mount")
    expect (read_file("holes.csv") else "").contains("(5,9)")

    // An export replaces the one before it.
    press(process, "uue", "Exported 0 mounts")
    expect read_file("holes.csv")?.lines().size == 1
  })
}

test "an export never replaces the layout, and says so if it fails" with scenarios {
  (target, reason) = each(("./lab.json", "would overwrite the layout"), ("no/such.csv", "no such"))
  on_machine(() => {
    process = start("lab.json --export {target}")
    press(process, "e", "Not exported: nothing is saved yet.")
    press(process, "me", reason)
    expect saved_names() == ["M1"]
  })
}

// Opens the example, thins G1 in an editor, and matches the paths. Returns what the editor left.
fn start_with_unsaved_match() -> (HostProcess, Text) {
  write_file("lab.json", example)
  process = start()
  by_hand = example.replace(`"thickness": 10`, `"thickness": 5`)
  write_file("lab.json", by_hand)
  press(process, "=", "NOT SAVED")
  (process, by_hand)
}

test "work that can't be saved is left beside the file, after q or a hangup" with scenarios {
  on_machine(() => {
    (first, by_hand) = start_with_unsaved_match()
    first.type_text("q")
    expect first.wait_for_exit(10s) == 1 and read_file("lab.json") == by_hand
    copied = read_file("lab.json.unsaved")
    expect copied is not none and not first.terminal_output().contains(`"mounts"`)
    expect first.stderr()
      == "optical-table: the layout is in lab.json.unsaved, since it can't be saved: "
        + "something else has changed the file\n"

    (second, _) = start_with_unsaved_match()
    press(second, "m", "M6: mirror")
    second.signal(:hup)
    expect second.wait_for_exit(10s) == 129 and read_file("lab.json") == by_hand
    expect read_file("lab.json.unsaved") == copied and read_file("lab.json.unsaved-2") != copied

    for name in ["lab.json.unsaved", "lab.json.unsaved-2"] {
      again = start(name)
      press(again, "\t\t", "G1: glass on hole 7,15, facing 180°, 10 mm thick")
      press(again, "\t\t\t", "T1: slide on hole 12,13, facing 180°, at 65.131 of 100 mm")
      press(again, "q", "")
    }
  })
}

// Leaves in one of the ways that there are, and returns the exit code if all is saved, and if not.
fn leave(process: HostProcess) -> (Int, Int) {
  match each(0..7) {
    0 => {
      process.type_text("q")
      (0, 1)
    }
    1 => {
      process.type_text("\x03")
      (130, 1)
    }
    2 => {
      process.close_input()
      (130, 1)
    }
    3 => {
      process.signal(:hup)
      (129, 129)
    }
    4 => {
      process.signal(:int)
      (130, 130)
    }
    5 => {
      process.signal(:quit)
      (131, 131)
    }
    else => {
      process.signal(:term)
      (143, 143)
    }
  }
}

const copy_names: List<Text> = [
  "lab.json.unsaved", "lab.json.unsaved-2", "lab.json.unsaved-3", "lab.json.unsaved-4",
]

// Every file on the machine but the hidden ones, by its name.
fn all_files() -> Map<Text, List<u8>> {
  files = scenarios.main_host().edit_disk(disk => copy disk.files)
  Map.of_pairs(files.filter_map((path, bytes) => if path.starts_with(".") {
    none
  } else {
    (path, bytes)
  }))
}

// What stands in the way of a save.
type Trouble = nothing | edited | forbidden | disk_full

test "however she leaves, her work is saved, or in a copy that replaced nothing, or else printed"
    with scenarios {
  (trouble, taken) = (each(Trouble.all), each(0..8))
  on_machine(() => {
    write_file("lab.json", Plan(bench.table_with([])).to_json())
    for bit, name in copy_names[..3] {
      if ((taken >> bit) & 1) == 1 { write_file(name, "x".repeat(bit)) }
    }

    process = start()
    if trouble is :edited { write_file("lab.json", example) }
    var expected = all_files()
    if trouble is :forbidden {
      scenarios.main_host().edit_disk(disk => disk.denied = ["lab.json"])
    }

    if trouble is :disk_full { set_disk_fault(:full) }
    press(process, "m", "M1: mirror")
    (if_saved, if_not) = leave(process)
    expect process.wait_for_exit(10s) == if trouble is :nothing { if_saved } else { if_not }

    work = Plan(bench.table_with([bench.mount("M1", 3, 9, 6, :mirror)])).to_json()
    free = copy_names.first_where(name => not expected.has(name)) else panic("the last is free")
    match trouble {
      :nothing => expected["lab.json"] = copy work.bytes
      :edited | :forbidden => expected[free] = copy work.bytes
      :disk_full => {}
    }

    expect all_files() == expected
    expect process.stderr().contains("is in {free},") == (trouble is :edited | :forbidden)
    expect process.terminal_output().replace("\r", "").contains(work) == (trouble is :disk_full)
  })
}

test "two windows that close at once each leave a copy of their own" with scenarios {
  on_machine(() => {
    (first, second) = (start(), start())
    write_file("lab.json", example)
    press(first, "m", "NOT SAVED")
    press(second, "d", "NOT SAVED")
    for process in [first, second] { process.signal(:hup) }
    for process in [first, second] { expect process.wait_for_exit(10s) == 129 }
    copies = copy_names.filter_map(name => read_file(name))
    expect copies.flat_map(text => names_in(text)).sorted() == ["D1", "M1"]
  })
}

test "a signal that comes during the last save doesn't cut it short" with scenarios {
  on_machine(() => {
    (process, _) = start_with_unsaved_match()
    set_disk_fault(:slow(500ms))
    process.type_text("q")
    _ = tasks.sleep(100ms)
    process.signal(:hup)
    expect process.wait_for_exit(10s) == 129 and read_file("lab.json.unsaved") is not none
  })
}

// A file under the export's name that never was an export.
type Stranger = layout | damaged_layout | notes(Text)

test "an export replaces an empty file, but no layout and no notes" (seed: u8, stranger: Stranger)
    with scenarios {
  layout = Plan(bench.random_table(seed)).to_json()
  contents = match stranger {
    :layout => copy layout
    :damaged_layout => copy layout.first_bytes(seed)
    :notes(text) => copy text
  }

  on_machine(() => {
    write_file("holes.csv", contents)
    process = start()
    if contents.is_empty() {
      press(process, "me", "Exported 1 mount to holes.csv.")
      expect read_file("holes.csv")?.lines().size == 2
    } else {
      press(process, "me", "Not exported: holes.csv isn't an earlier export.")
      expect read_file("holes.csv") == contents
    }
  })
}

test "the reason that a save or an export failed is shown, however long the file's name is"
    with scenarios {
  folder = "documents/quantum-optics/laboratory-course-2027/hong-ou-mandel/second-try"
  (arguments, keys) = each(("{folder}/lab.json", "m"), ("lab.json --export {folder}/a.csv", "me"))
  on_machine(() => press(start(arguments), keys, "no such file or folder"))
}

// Without a terminal it stops once it has traced and compared. A thorough run damages the file.
test "a real layout is read, and opening it leaves it as it is" with scenarios {
  on_machine(() => {
    write_file("lab.json", example)
    expect run_command("lab.json").stderr.contains("can't use the terminal")
    expect read_file("lab.json") == example
  })
}

// The panel's row of route numbers.
fn routes(a: Str, b: Str) -> Text { "route {a.pad_start(9)} {b.pad_start(9)}" }

fn quit(process: HostProcess) {
  process.type_text("q")
  expect process.wait_for_exit(10s) == 0
}

test "a table that was matched on a longer route opens on that route" with scenarios {
  on_machine(() => {
    write_file("lab.json", example_with_detour().to_json())
    first = start()
    press(first, "", "total   746.972")
    press(first, "a=", "MATCHED")
    quit(first)

    second = start()
    for text in [routes("2", "1"), "total   796.972", "MATCHED", "Leave T1 at 96.815 mm."] {
      press(second, "", text)
    }

    press(second, "A", routes("1+", "1"))
    quit(second)

    third = start()
    for text in [routes("1+", "1"), "Slide T1 25.000 mm", "forward, to 71.815 mm."] {
      press(third, "", text)
    }

    quit(third)
  })
}

test "a file with no route numbers opens on route 1, and is left as it is" with scenarios {
  on_machine(() => {
    write_file("lab.json", example)
    process = start()
    press(process, "", routes("1", "1"))
    quit(process)
    expect not example.contains("routes") and read_file("lab.json") == example
  })
}

test "route 99 is saved within a moment, and a file with 100 or 0 is refused" with scenarios {
  layout = bench.table_with(bench.ring() + [bench.mount("D1", 6, 8, 4, :detector)])
  on_machine(() => {
    write_file("lab.json", Plan(layout).to_json())
    process = start()
    press(process, "\x1b[Z*", routes("1+", "-"))
    _ = tasks.sleep(1s)
    press(process, "a".repeat(99), "up to 99")
    _ = tasks.sleep(1s)
    process.signal(:kill)

    again = start()
    press(again, "", routes("99+", "-"))
    quit(again)
    saved = read_file("lab.json") else panic("it was saved")
    for number in ["100", "0"] { expect_refusal(saved.replace("99", number), `"routes.a"`) }
  })
}

fn start_example(arguments: Str = "") -> HostProcess {
  write_file("lab.json", example)
  start("lab.json {arguments}".trim())
}

// Goes from a hole with no mount to the example's mount with this name.
fn tab_to(name: Str) -> Text {
  "\t".repeat(1 + (names_in(example).find(name) else panic("the example has no {name}")))
}

fn contents_of(name: Str) -> Text { read_file(name) else panic("there's no {name}") }

fn rows_in(name: Str) -> List<Text> { contents_of(name).lines().map(line => "{line}") }

test "E writes the scan, and leaves the layout as it is" with scenarios {
  (arguments, name) = each(("", "scan.csv"), ("--scan dip.csv", "dip.csv"))
  on_machine(() => {
    process = start_example(arguments)
    press(process, "E", "Exported 687 positions to {name}.")
    expect not screen(process).contains("CUT SHORT")
    rows = rows_in(name)
    expect rows.size == 688
      and [0, 1, 344, 687].map(at => rows[at])
        == ["position_mm,b_later_ps", "64.102,-6.867", "65.131,-0.002", "66.160,6.863"]
    press(process, tab_to("T1"), "at 25.000 of 100 mm")
    quit(process)
    expect read_file("lab.json") == example and read_file("holes.csv") is none
  })
}

test "a bandwidth and a tolerance are there next time, and in the exports" with scenarios {
  on_machine(() => {
    first = start_example()
    press(first, tab_to("F2") + "l3\ro0,5\re", "Exported 13 mounts")
    holes = rows_in("holes.csv")
    expect holes[1].ends_with(`"A 810 nm, B 810 nm, 10 nm wide"`)
    expect holes[12].ends_with(`"810 nm, 3 mm thick, 3 nm wide"`)
    quit(first)

    second = start()
    press(second, "i", "Scan T1 from 64.783 to 65.479 mm: 59 positions, 12 µm apart.")
    press(second, "qE", "Exported 59 positions")
    expect rows_in("scan.csv").size == 60
    quit(second)
  })
}

test "a file with a bandwidth or a tolerance that's out of range is refused" with scenarios {
  (before, field) = each(
    (`"passes"`, `"bandwidth": 0.099`),
    (`"a"`, `"bandwidth": 50.001`),
    (`"meeting"`, `"tolerance": 100.001`),
  )
  on_machine(() => expect_refusal(example.replace(before, "{field}, {before}"), ""))
}

test "a step is there next time, and E goes by it" with scenarios {
  on_machine(() => {
    first = start_example()
    press(first, "I5\rI2\rE", "Exported 1031 positions")
    press(first, "uE", "Exported 413 positions")
    rows = rows_in("scan.csv")
    expect rows.size == 414
      and [1, 207, 413].map(at => rows[at]) == ["64.101,-6.874", "65.131,-0.002", "66.161,6.869"]
    quit(first)

    second = start()
    press(second, "i", "Scan T1 from 64.101 to 66.161 mm: 413 positions, 5 µm apart.")
    press(second, "qI0\rE", "Exported 687 positions")
    quit(second)
  })
}

test "a file with a step that's out of range, or not whole, is refused" with scenarios {
  field = `"step": ` + each("1001", "-1", "2.5")
  on_machine(() => expect_refusal(example.replace(`"meeting"`, field + `, "meeting"`), `"step"`))
}

test "a scan that's cut short is written, with a warning" with scenarios {
  on_machine(() => {
    process = start_example()
    press(
      process,
      tab_to("T1") + "l65.5\rE",
      "Exported 467 positions to scan.csv. CUT SHORT by 0.660 mm at the back stop.",
    )
    rows = rows_in("scan.csv")
    expect rows.size == 468 and rows[467].starts_with("65.500,")
  })
}

test "with no scan, E gives the reason and leaves an earlier one as it was" with scenarios {
  (name, keys, reason) = each(
    ("M1", "x", "A and B must both reach the meeting point."),
    ("BS1", "RR", "A and B must enter a splitter by two faces, and leave it together."),
    ("D2", "*", "A and B must enter a splitter by two faces, and leave it together."),
    ("S1", "cccc", "A and B differ in color."),
    ("F1", "cccc", "Each way out of BS1 needs its own detector."),
    ("F2", "xs", "Each way out of BS1 needs its own detector."),
    ("F2", "xs*", "A and B must enter a splitter by two faces, and leave it together."),
    ("T1", "l50\r", "No slide can match the paths."),
    ("M1", "I5\rx", "A and B must both reach the meeting point."),
    ("T1", "I8\r", "A step of 8 µm could miss the dip. Set it to 7 µm or less."),
    ("T1", "l65.5\rI8\r", "A step of 8 µm could miss the dip. Set it to 7 µm or less."),
    ("T1", "l65.5\rI100\r", "A step of 100 µm could miss the dip. Set it to 7 µm or less."),
  )
  on_machine(() => {
    process = start_example()
    press(process, "E", "Exported")
    earlier = read_file("scan.csv")
    press(process, tab_to(name) + keys + "E", "Not exported: {reason}")
    expect read_file("scan.csv") == earlier
  })
}

test "a scan never replaces the layout, or a scan with counts added" with scenarios {
  (target, reason) = each(
    ("lab.json", "that would overwrite the layout."),
    ("counts.csv", "counts.csv isn't an earlier scan."),
    ("no/such.csv", "no such"),
  )
  counts = "position_mm,b_later_ps,counts\r\n64.102,-6.867,5120\r\n"
  on_machine(() => {
    write_file("counts.csv", counts)
    press(start_example("--scan {target}"), "E", reason)
    expect read_file("lab.json") == example and read_file("counts.csv") == counts
  })
}

test "each kind of export replaces only its own kind" with scenarios {
  on_machine(() => {
    process = start_example("--export both.csv --scan both.csv")
    press(process, "e", "Exported 13 mounts")
    holes = read_file("both.csv")
    press(process, "E", "Not exported: both.csv isn't an earlier scan.")
    expect read_file("both.csv") == holes

    scenarios.main_host().edit_disk(disk => disk.files.retain((name, _) => name != "both.csv"))
    press(process, "E", "Exported 687 positions")
    press(process, "o0\rE", "Exported 21 positions")
    press(process, "e", "Not exported: both.csv isn't an earlier export.")
    expect rows_in("both.csv").size == 22
  })
}

test "E does nothing while a mount is carried" with scenarios {
  on_machine(() => {
    process = start_example()
    press(process, tab_to("G1") + " E{right}", "Carrying G1 over hole 8,15")
    expect read_file("scan.csv") is none
    press(process, " E", "Exported 687 positions")
  })
}

// As `paste -d,` or `sed` adds a column, after each line's CR.
fn with_pasted_column(sheet: Str, cell: fn(Int) -> Text) -> Text {
  var pasted = ""
  for index, line in sheet.lines() { pasted.add("{line}\r,{cell(index)}\n") }
  pasted
}

test "E leaves a scan alone once counts are in it, wherever they are" with scenarios {
  on_machine(() => {
    process = start_example()
    press(process, "E", "Exported 687 positions")
    sheet = contents_of("scan.csv")
    counted = each(
      with_pasted_column(sheet, row => if row == 0 { "counts" } else { "{5000 + row}" }),
      sheet.replace("66.160,6.863", "66.160,6.863,5120"),
      sheet + "counts\n5120\n",
      sheet.replace("64.102,-6.867", "64.102,5120"),
    )
    write_file("scan.csv", counted)
    press(process, "E", "Not exported: scan.csv isn't an earlier scan. Move it away first.")
    expect read_file("scan.csv") == counted
  })
}

test "e leaves the holes alone once a column, a cell or a note is added" with scenarios {
  on_machine(() => {
    process = start_example()
    press(process, "e", "Exported 13 mounts")
    sheet = contents_of("holes.csv")
    of_m1 = sheet.lines()[3]
    noted = each(
      with_pasted_column(sheet, _ => "built"),
      sheet.replace(of_m1, "{of_m1},built"),
      sheet + "borrow two posts\n",
      sheet + "borrow two posts,,,,,,,,\r\n",  // as a spreadsheet saves that line
    )
    write_file("holes.csv", noted)
    press(process, "e", "Not exported: holes.csv isn't an earlier export. Move it away first.")
    expect read_file("holes.csv") == noted
  })
}

test "exports that are untouched, emptied or given LF line ends are replaced" with scenarios {
  change = each(0..3)
  on_machine(() => {
    process = start_example()
    press(process, "eE", "Exported 687 positions")
    for name in ["holes.csv", "scan.csv"] {
      if change == 1 { write_file(name, contents_of(name).replace("\r\n", "\n")) }
      if change == 2 { write_file(name, "") }
    }

    press(process, "I5\r" + tab_to("F1") + "xE", "Exported 413 positions")
    press(process, "e", "Exported 12 mounts")
    expect rows_in("scan.csv").size == 1 + 413 and rows_in("holes.csv").size == 1 + 12
  })
}

// What she may add to an export. A row is counted from the headings, round and round.
type Addition =
  | column(Text)
  | column_without_heading(Text)
  | pasted_column(Text)
  | first_column(Text)
  | cell(row: u8, Text)
  | note(after_row: u8, Text)
  | note_in_cells(after_row: u8, words: [Word; 9])

type Word = blank | spare | mirror | posts

fn with_addition(sheet: Str, addition: Addition) -> Text {
  var lines = sheet.lines().map(line => "{line}")
  match addition {
    :column(text) => for edit line in lines { line.add(",{text}") }
    :column_without_heading(text) => for edit line in lines[1..] { line.add(",{text}") }
    :pasted_column(text) => return with_pasted_column(sheet, _ => copy text)
    :first_column(text) => lines = lines.map(line => "{text},{line}")
    :cell(row, text) => lines[row % lines.size].add(",{text}")
    :note(row, text) => lines.insert(1 + row % lines.size, text)
    :note_in_cells(row, words) => lines.insert(
      1 + row % lines.size,
      words.map(word => if word is :blank { "" } else { "{word.name}" }).join(","),
    )
  }

  lines.join("\r\n") + "\r\n"
}

// The sheet that she adds to.
type Earlier = own_scan | own_holes | holes_of_another_table(seed: u8)

test "an export replaces an earlier sheet of its kind, but never one with anything added" (
  earlier: Earlier,
  addition: Addition,
  has_lf: Bool,
) with scenarios {
  (key, name, refusal) = if earlier is :own_scan {
    ("E", "scan.csv", "isn't an earlier scan.")
  } else {
    ("e", "holes.csv", "isn't an earlier export.")
  }

  line_end = if has_lf { "\n" } else { "\r\n" }
  on_machine(() => {
    process = start_example()
    press(process, "o0\r{key}", "Exported")
    sheet = match earlier {
      :own_scan | :own_holes => contents_of(name)
      :holes_of_another_table(seed) => export.to_csv(bench.random_table(seed))
    }

    added = with_addition(sheet, addition).replace("\r\n", line_end)
    write_file(name, added)
    press(process, key, "Not exported: {name} {refusal}")
    expect read_file(name) == added

    write_file(name, sheet.replace("\r\n", line_end))
    press(process, "{tab_to("G1")}x{key}", "Exported")
    expect contents_of(name).lines() != sheet.lines()
    expect earlier is :own_scan or rows_in(name).size == 1 + 12
  })
}

test "undoing the loss of the source or the meeting point brings back the matched route"
    with scenarios {
  (name, key) = each(("BS1", "x"), ("S1", "x"), ("D1", "*"))
  on_machine(() => {
    write_file("lab.json", example_with_detour().to_json())
    process = start()
    press(process, "a=", "Leave T1 at 96.815 mm.")
    process.type_text(tab_to(name) + key)
    _ = tasks.sleep(1s)
    expect not screen(process).contains("S1 to BS1")
    press(process, "u", "S1 to BS1")
    if key == "*" {
      press(process, "U", "S1 to D1")
      expect screen(process).contains(routes("1+", "1"))
      press(process, "u", "S1 to BS1")
    }

    for text in [routes("2", "1"), "MATCHED"] { expect screen(process).contains(text) }
    press(process, "i", "Scan T1 from 95.786 to 97.844 mm")
    press(process, "q", "q quit")
    quit(process)
    saved = read_plan(contents_of("lab.json"))
    expect (saved.route_numbers.a, saved.route_numbers.b) == (2, 1)
  })
}

test "E on the scan's page goes back to the table, and exports or says why not" with scenarios {
  on_machine(() => {
    process = start_example()
    press(process, "E", "Exported 687 positions")
    press(process, "I5\ri", "Scan for the dip")
    press(process, "E", "Exported 413 positions to scan.csv.")
    expect not screen(process).contains("Scan for the dip") and rows_in("scan.csv").size == 1 + 413

    earlier = read_file("scan.csv")
    press(
      process,
      "I8\riE",
      "Not exported: A step of 8 µm could miss the dip. Set it to 7 µm or less.",
    )
    expect not screen(process).contains("Scan for the dip") and read_file("scan.csv") == earlier
  })
}

// The screen and the files after the keys, starting from the example.
fn outcome_of(keys: Str, earlier_scan: Str) -> (Text, Map<Text, List<u8>>) {
  write_file("scan.csv", earlier_scan)
  process = start_example()
  process.type_text(keys)
  _ = tasks.sleep(1s)
  outcome = (screen(process), all_files())
  process.signal(:kill)
  _ = process.wait_for_exit(10s)
  outcome
}

// What she may have done before. E then exports, warns or refuses.
table Deed   | mount: Str | keys: Str {
  fine_step  | "T1"       | "I5\r"
  long_step  | "T1"       | "I8\r"
  near_stop  | "T1"       | "l65.5\r"
  matched    | "T1"       | "="
  no_mirror  | "M1"       | "x"
  two_colors | "S1"       | "c"
  undone     | "G1"       | "xu"
}

test "E does on the scan's page just what it does on the table" with scenarios {
  (deed, has_counts) = (each(Deed.all), each(false, true))
  before = tab_to(deed.mount) + deed.keys
  earlier = "position_mm,b_later_ps\r\n64.102,-6.867" + if has_counts { ",5120" } else { "" }
  on_machine(() => {
    on_table = outcome_of(before + "E", earlier)
    expect on_table.0.contains("xported") and outcome_of(before + "iE", earlier) == on_table
  })
}

test "E does nothing on another page or while a mount is carried, and e on no page" with scenarios {
  (before, key) = each(("?", "E"), ("w", "E"), ("\t i", "E"), ("?", "e"), ("w", "e"), ("i", "e"))
  on_machine(() => expect outcome_of(before + key, "") == outcome_of(before, ""))
}
