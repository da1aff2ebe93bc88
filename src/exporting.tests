// What e and E write, and when. The files that they leave alone are in overwriting.tests.
import tasks
import server/scenarios { read_file, write_file }
import ./bench { example }
import ./machine { all_files, press, quit, rows_in, screen, start, start_example, tab_to }
import ./main { on_machine }
import ./typing { right }

// The screen and the files after the keys, starting from the example.
fn outcome_of(keys: Str, earlier_scan: Str) -> (Text, Map<Text, List<u8>>) {
  write_file("scan.csv", earlier_scan)
  process = start_example()
  process.type_text(keys)
  _ = tasks.sleep(1s)
  outcome = (screen(process), all_files())
  process.signal(:kill)
  _ = process.wait_for_exit(10s)
  outcome
}

// What she may have done before. E then exports, warns or refuses.
table Deed   | mount: Str | keys: Str {
  fine_step  | "T1"       | "I5\r"
  long_step  | "T1"       | "I8\r"
  near_stop  | "T1"       | "l65.5\r"
  matched    | "T1"       | "="
  no_mirror  | "M1"       | "x"
  two_colors | "S1"       | "c"
  undone     | "G1"       | "xu"
}

test "e exports the holes that are on the screen" with scenarios {
  (arguments, name) = each(("", "holes.csv"), (" --export build.csv", "build.csv"))
  on_machine(() => {
    process = start("lab.json" + arguments)
    press(process, "me", "Exported 1 mount to {name}.")
    exported = read_file(name) else panic("it wasn't written")
    expect exported.lines()[1].replace("\"", "") == "M1,mirror,3,9,50,200,135,(3,9),"
  })
}

test "e waits until a carried mount is put down, and then exports where it is" with scenarios {
  on_machine(() => {
    process = start()
    press(process, "m {right}", "Carrying M1 over hole 4,9")
    press(process, "e{right}", "Carrying M1 over hole 5,9")
    expect read_file("holes.csv") is none
    press(process, " e", "Exported 1 mount")
    expect (read_file("holes.csv") else "").contains("(5,9)")

    // An export replaces the one before it.
    press(process, "uue", "Exported 0 mounts")
    expect read_file("holes.csv")?.lines().size == 1
  })
}

test "E writes the scan, and leaves the layout as it is" with scenarios {
  (arguments, name) = each(("", "scan.csv"), ("--scan dip.csv", "dip.csv"))
  on_machine(() => {
    process = start_example(arguments)
    press(process, "E", "Exported 687 positions to {name}.")
    expect not screen(process).contains("CUT SHORT")
    rows = rows_in(name)
    expect rows.size == 688
      and [0, 1, 344, 687].map(at => rows[at])
        == ["position_mm,b_later_ps", "64.102,-6.867", "65.131,-0.002", "66.160,6.863"]
    press(process, tab_to("T1"), "at 25.000 of 100 mm")
    quit(process)
    expect read_file("lab.json") == example and read_file("holes.csv") is none
  })
}

test "a scan that's cut short is written, with a warning" with scenarios {
  on_machine(() => {
    process = start_example()
    press(
      process,
      tab_to("T1") + "l65.5\rE",
      "Exported 467 positions to scan.csv. CUT SHORT by 0.660 mm at the back stop.",
    )
    rows = rows_in("scan.csv")
    expect rows.size == 468 and rows[467].starts_with("65.500,")
  })
}

test "with no scan, E gives the reason and leaves an earlier one as it was" with scenarios {
  (name, keys, reason) = each(
    ("M1", "x", "A and B must both reach the meeting point."),
    ("BS1", "RR", "A and B must enter a splitter by two faces, and leave it together."),
    ("D2", "*", "A and B must enter a splitter by two faces, and leave it together."),
    ("S1", "cccc", "A and B differ in color."),
    ("F1", "cccc", "Each way out of BS1 needs its own detector."),
    ("F2", "xs", "Each way out of BS1 needs its own detector."),
    ("F2", "xs*", "A and B must enter a splitter by two faces, and leave it together."),
    ("T1", "l50\r", "No slide can match the paths."),
    ("M1", "I5\rx", "A and B must both reach the meeting point."),
    ("T1", "I8\r", "A step of 8 µm could miss the dip. Set it to 7 µm or less."),
    ("T1", "l65.5\rI8\r", "A step of 8 µm could miss the dip. Set it to 7 µm or less."),
    ("T1", "l65.5\rI100\r", "A step of 100 µm could miss the dip. Set it to 7 µm or less."),
  )
  on_machine(() => {
    process = start_example()
    press(process, "E", "Exported")
    earlier = read_file("scan.csv")
    press(process, tab_to(name) + keys + "E", "Not exported: {reason}")
    expect read_file("scan.csv") == earlier
  })
}

test "a new table has nothing to export until it's changed, and then only headings" with scenarios {
  on_machine(() => {
    process = start("new.json")
    press(process, "\t", "The table is empty.")
    press(process, "E", "Not exported: A and B must both reach the meeting point.")
    press(process, "e", "Not exported: nothing is saved yet.")
    expect all_files().is_empty()
    press(process, "o1\re", "Exported 0 mounts to holes.csv.")
    expect rows_in("holes.csv")
      == ["name,kind,column,row,x_mm,y_mm,facing_degrees,screw_holes,settings"]
  })
}

test "work that's NOT SAVED is still exported" with scenarios {
  on_machine(() => {
    process = start_example()
    write_file("lab.json", example + "\n")
    press(process, "=", "NOT SAVED")
    press(process, "e", "Exported 13 mounts to holes.csv.")
    expect rows_in("holes.csv")[5].contains("at 65.131 of 100 mm")
    press(process, "E", "Exported 687 positions")
    expect rows_in("scan.csv").size == 1 + 687 and screen(process).contains("NOT SAVED")
  })
}

test "e and E in a name export nothing" with scenarios {
  on_machine(() => {
    press(start_example(), tab_to("M1") + "nEe\r", "Ee: mirror")
    expect read_file("holes.csv") is none and read_file("scan.csv") is none
  })
}

test "E does nothing while a mount is carried" with scenarios {
  on_machine(() => {
    process = start_example()
    press(process, tab_to("G1") + " E{right}", "Carrying G1 over hole 8,15")
    expect read_file("scan.csv") is none
    press(process, " E", "Exported 687 positions")
  })
}

test "E on the scan's page goes back to the table, and exports or says why not" with scenarios {
  on_machine(() => {
    process = start_example()
    press(process, "E", "Exported 687 positions")
    press(process, "I5\ri", "Scan for the dip")
    press(process, "E", "Exported 413 positions to scan.csv.")
    expect not screen(process).contains("Scan for the dip") and rows_in("scan.csv").size == 1 + 413

    earlier = read_file("scan.csv")
    press(
      process,
      "I8\riE",
      "Not exported: A step of 8 µm could miss the dip. Set it to 7 µm or less.",
    )
    expect not screen(process).contains("Scan for the dip") and read_file("scan.csv") == earlier
  })
}

test "E does on the scan's page just what it does on the table" with scenarios {
  (deed, has_counts) = (each(Deed.all), each(false, true))
  before = tab_to(deed.mount) + deed.keys
  earlier = "position_mm,b_later_ps\r\n64.102,-6.867" + if has_counts { ",5120" } else { "" }
  on_machine(() => {
    on_table = outcome_of(before + "E", earlier)
    expect on_table.0.contains("xported") and outcome_of(before + "iE", earlier) == on_table
  })
}

test "E does nothing on another page or while a mount is carried, and e on no page" with scenarios {
  (before, key) = each(("?", "E"), ("w", "E"), ("\t i", "E"), ("?", "e"), ("w", "e"), ("i", "e"))
  on_machine(() => expect outcome_of(before + key, "") == outcome_of(before, ""))
}
