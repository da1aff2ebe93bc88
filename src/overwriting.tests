// Which files an export replaces, and which it leaves alone.
import server/scenarios { read_file, read_file_bytes, write_file }
import ./bench { example }
import ./sheets
import ./machine { contents_of, press, rows_in, saved_names, start, start_example, tab_to }
import ./main { on_machine }
import ./plan { Plan }

// A file under the export's name that never was an export.
type Stranger = layout | damaged_layout | notes(Text)

// The sheet that she adds to.
type Earlier = own_scan | own_holes | holes_of_another_table(seed: u8)

// What she may add to an export. A row is counted from the headings, round and round.
type Addition =
  | column(Text)
  | column_without_heading(Text)
  | pasted_column(Text)
  | first_column(Text)
  | cell(row: u8, Text)
  | note(after_row: u8, Text)
  | note_in_cells(after_row: u8, words: [Word; 9])

type Word = blank | spare | mirror | posts

// As `paste -d,` or `sed` adds a column, after each line's CR.
fn with_pasted_column(sheet: Str, cell: fn(Int) -> Text) -> Text {
  var pasted = ""
  for index, line in sheet.lines() { pasted.add("{line}\r,{cell(index)}\n") }
  pasted
}

fn with_addition(sheet: Str, addition: Addition) -> Text {
  var lines = sheet.lines().map(line => "{line}")
  match addition {
    :column(text) => for edit line in lines { line.add(",{text}") }
    :column_without_heading(text) => for edit line in lines[1..] { line.add(",{text}") }
    :pasted_column(text) => return with_pasted_column(sheet, _ => copy text)
    :first_column(text) => lines = lines.map(line => "{text},{line}")
    :cell(row, text) => lines[row % lines.size].add(",{text}")
    :note(row, text) => lines.insert(1 + row % lines.size, text)
    :note_in_cells(row, words) => lines.insert(
      1 + row % lines.size,
      words.map(word => if word is :blank { "" } else { "{word.name}" }).join(","),
    )
  }

  lines.join("\r\n") + "\r\n"
}

test "an export never replaces the layout, and says so if it fails" with scenarios {
  (target, reason) = each(("./lab.json", "would overwrite the layout"), ("no/such.csv", "no such"))
  on_machine(() => {
    process = start("lab.json --export {target}")
    press(process, "e", "Not exported: nothing is saved yet.")
    press(process, "me", reason)
    expect saved_names() == ["M1"]
  })
}

test "a scan never replaces the layout, or a scan with counts added" with scenarios {
  (target, reason) = each(
    ("lab.json", "that would overwrite the layout."),
    ("counts.csv", "counts.csv isn't an earlier scan."),
    ("no/such.csv", "no such"),
  )
  counts = "position_mm,b_later_ps,counts\r\n64.102,-6.867,5120\r\n"
  on_machine(() => {
    write_file("counts.csv", counts)
    press(start_example("--scan {target}"), "E", reason)
    expect read_file("lab.json") == example and read_file("counts.csv") == counts
  })
}

test "each kind of export replaces only its own kind" with scenarios {
  on_machine(() => {
    process = start_example("--export both.csv --scan both.csv")
    press(process, "e", "Exported 13 mounts")
    holes = read_file("both.csv")
    press(process, "E", "Not exported: both.csv isn't an earlier scan.")
    expect read_file("both.csv") == holes

    scenarios.main_host().edit_disk(disk => disk.files.retain((name, _) => name != "both.csv"))
    press(process, "E", "Exported 687 positions")
    press(process, "o0\rE", "Exported 21 positions")
    press(process, "e", "Not exported: both.csv isn't an earlier export.")
    expect rows_in("both.csv").size == 22
  })
}

test "E leaves a scan alone once counts are in it, wherever they are" with scenarios {
  on_machine(() => {
    process = start_example()
    press(process, "E", "Exported 687 positions")
    sheet = contents_of("scan.csv")
    counted = each(
      with_pasted_column(sheet, row => if row == 0 { "counts" } else { "{5000 + row}" }),
      sheet.replace("66.160,6.863", "66.160,6.863,5120"),
      sheet + "counts\n5120\n",
      sheet.replace("64.102,-6.867", "64.102,5120"),
    )
    write_file("scan.csv", counted)
    press(process, "E", "Not exported: scan.csv isn't an earlier scan. Move it away first.")
    expect read_file("scan.csv") == counted
  })
}

test "e leaves the holes alone once a column, a cell or a note is added" with scenarios {
  on_machine(() => {
    process = start_example()
    press(process, "e", "Exported 13 mounts")
    sheet = contents_of("holes.csv")
    of_m1 = sheet.lines()[3]
    noted = each(
      with_pasted_column(sheet, _ => "built"),
      sheet.replace(of_m1, "{of_m1},built"),
      sheet + "borrow two posts\n",
      sheet + "borrow two posts,,,,,,,,\r\n",  // as a spreadsheet saves that line
    )
    write_file("holes.csv", noted)
    press(process, "e", "Not exported: holes.csv isn't an earlier export. Move it away first.")
    expect read_file("holes.csv") == noted
  })
}

test "exports that are untouched, emptied or given LF line ends are replaced" with scenarios {
  change = each(0..3)
  on_machine(() => {
    process = start_example()
    press(process, "eE", "Exported 687 positions")
    for name in ["holes.csv", "scan.csv"] {
      if change == 1 { write_file(name, contents_of(name).replace("\r\n", "\n")) }
      if change == 2 { write_file(name, "") }
    }

    press(process, "I5\r" + tab_to("F1") + "xE", "Exported 413 positions")
    press(process, "e", "Exported 12 mounts")
    expect rows_in("scan.csv").size == 1 + 413 and rows_in("holes.csv").size == 1 + 12
  })
}

test "a scan of which only the headings are left is replaced" with scenarios {
  on_machine(() => {
    process = start_example()
    press(process, "E", "Exported 687 positions")
    write_file("scan.csv", rows_in("scan.csv")[0] + "\r\n")
    press(process, "\t", "S1: source")
    press(process, "E", "Exported 687 positions")
    expect rows_in("scan.csv").size == 1 + 687
  })
}

test "a scan that's cut off in its headings, or isn't UTF-8, is left alone" with scenarios {
  on_machine(() => {
    process = start_example()
    press(process, "E", "Exported 687 positions")
    sheet = contents_of("scan.csv")
    damaged = each(concat([sheet.first_bytes(10)]), concat([sheet, [0xFF, 0xFE]]))
    write_file("scan.csv", damaged)
    press(process, "E", "Not exported: scan.csv isn't an earlier scan. Move it away first.")
    expect read_file_bytes("scan.csv") == damaged
  })
}

test "an export says so if a folder has taken its name" with scenarios {
  on_machine(() => {
    process = start_example()
    press(process, "E", "Exported 687 positions")
    scenarios.main_host().edit_disk(disk => {
      disk.files.retain((name, _) => name != "scan.csv")
      disk.folders["scan.csv"] = true
    })

    press(process, "E", "Not exported: scan.csv: it's a folder")
  })
}

test "an export replaces an empty file, but no layout and no notes" (seed: u8, stranger: Stranger)
    with scenarios {
  layout = Plan(bench.random_table(seed)).to_json()
  contents = match stranger {
    :layout => copy layout
    :damaged_layout => copy layout.first_bytes(seed)
    :notes(text) => copy text
  }

  on_machine(() => {
    write_file("holes.csv", contents)
    process = start()
    if contents.is_empty() {
      press(process, "me", "Exported 1 mount to holes.csv.")
      expect read_file("holes.csv")?.lines().size == 2
    } else {
      press(process, "me", "Not exported: holes.csv isn't an earlier export.")
      expect read_file("holes.csv") == contents
    }
  })
}

test "an export replaces an earlier sheet of its kind, but never one with anything added" (
  earlier: Earlier,
  addition: Addition,
  has_lf: Bool,
) with scenarios {
  (key, name, refusal) = if earlier is :own_scan {
    ("E", "scan.csv", "isn't an earlier scan.")
  } else {
    ("e", "holes.csv", "isn't an earlier export.")
  }

  line_end = if has_lf { "\n" } else { "\r\n" }
  on_machine(() => {
    process = start_example()
    press(process, "o0\r{key}", "Exported")
    sheet = match earlier {
      :own_scan | :own_holes => contents_of(name)
      :holes_of_another_table(seed) => sheets.holes_to_csv(bench.random_table(seed))
    }

    added = with_addition(sheet, addition).replace("\r\n", line_end)
    write_file(name, added)
    press(process, key, "Not exported: {name} {refusal}")
    expect read_file(name) == added

    write_file(name, sheet.replace("\r\n", line_end))
    press(process, "{tab_to("G1")}x{key}", "Exported")
    expect contents_of(name).lines() != sheet.lines()
    expect earlier is :own_scan or rows_in(name).size == 1 + 12
  })
}
