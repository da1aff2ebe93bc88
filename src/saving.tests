// Saving while the program runs, and what's there the next time.
import tasks
import server/scenarios { DiskFault, power_loss, read_file, set_disk_fault, write_file }
import ./machine { names_in, press, quit, rows_in, saved_names, start, start_example, tab_to }
import ./main { on_machine }
import ./typing { right }

test "a change is saved within a moment, so it survives a kill" with scenarios {
  on_machine(() => {
    process = start()
    press(process, "m", "M1: mirror")
    _ = tasks.sleep(1s)
    process.signal(:kill)
    expect saved_names() == ["M1"]
  })
}

test "a change is saved while keys keep coming, a dialog is open or a mount is carried"
    with scenarios {
  on_machine(() => {
    process = start()
    process.type_text("m" + each("", "?", "n", " "))
    for _ in 0..6 {
      _ = tasks.sleep(50ms)
      process.type_text(right)
    }

    expect saved_names() == ["M1"]
    process.signal(:kill)
  })
}

test "a kill, a power cut or a bad disk during a save leaves the old layout or the new"
    with scenarios {
  on_machine(() => {
    process = start()
    press(process, "m", "M1: mirror")
    _ = tasks.sleep(1s)
    simulate(() => {
      process.type_text("{right}de")
      _ = tasks.sleep(1s)
    })

    expect saved_names() == ["M1"] or saved_names() == ["M1", "D1"]
  })
}

test "a save that fails is shown, and tried again until it works" with scenarios {
  on_machine(() => {
    process = start()
    set_disk_fault(each(DiskFault.full, :error))
    press(process, "m", "NOT SAVED")
    set_disk_fault(:ok)
    press(process, "", "q quit")
    power_loss()
    expect saved_names() == ["M1"]
  })
}

test "the reason that a save or an export failed is shown, however long the file's name is"
    with scenarios {
  folder = "documents/quantum-optics/laboratory-course-2027/hong-ou-mandel/second-try"
  (arguments, keys) = each(("{folder}/lab.json", "m"), ("lab.json --export {folder}/a.csv", "me"))
  on_machine(() => press(start(arguments), keys, "no such file or folder"))
}

test "an edit by hand isn't overwritten, even once an undo has gone back to the saved layout"
    with scenarios {
  on_machine(() => {
    process = start()
    press(process, "m", "M1: mirror")
    _ = tasks.sleep(1s)
    by_hand = (read_file("lab.json") else "").replace("M1", "Mine")
    write_file("lab.json", by_hand)
    press(process, "r", "NOT SAVED: something else has changed the file")
    process.type_text("uq")
    expect process.wait_for_exit(10s) == 1 and read_file("lab.json") == by_hand
  })
}

test "a second window doesn't overwrite the first, and hands back its own layout" with scenarios {
  on_machine(() => {
    (first, second) = (start(), start())
    first.type_text("m")
    second.type_text("d")
    _ = tasks.sleep(3s)
    (winner, loser) = if saved_names() == ["M1"] { ("M1", second) } else { ("D1", first) }
    press(loser, "", "NOT SAVED: something else has changed the file")
    first.type_text("q")
    second.type_text("q")
    expect loser.wait_for_exit(10s) == 1 and saved_names() == [winner]
    expect names_in(read_file("lab.json.unsaved") else panic("there's no copy"))
      == if winner == "M1" { ["D1"] } else { ["M1"] }
  })
}

test "a bandwidth and a tolerance are there next time, and in the exports" with scenarios {
  on_machine(() => {
    first = start_example()
    press(first, tab_to("F2") + "l3\ro0,5\re", "Exported 13 mounts")
    holes = rows_in("holes.csv")
    expect holes[1].ends_with(`"A 810 nm, B 810 nm, 10 nm wide"`)
    expect holes[12].ends_with(`"810 nm, 3 mm thick, 3 nm wide"`)
    quit(first)

    second = start()
    press(second, "i", "Scan T1 from 64.783 to 65.479 mm: 59 positions, 12 µm apart.")
    press(second, "qE", "Exported 59 positions")
    expect rows_in("scan.csv").size == 60
    quit(second)
  })
}

test "a step is there next time, and E goes by it" with scenarios {
  on_machine(() => {
    first = start_example()
    press(first, "I5\rI2\rE", "Exported 1031 positions")
    press(first, "uE", "Exported 413 positions")
    rows = rows_in("scan.csv")
    expect rows.size == 414
      and [1, 207, 413].map(at => rows[at]) == ["64.101,-6.874", "65.131,-0.002", "66.161,6.869"]
    quit(first)

    second = start()
    press(second, "i", "Scan T1 from 64.101 to 66.161 mm: 413 positions, 5 µm apart.")
    press(second, "qI0\rE", "Exported 687 positions")
    quit(second)
  })
}
