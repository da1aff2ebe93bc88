// README.md's example runs as it's shown.
import server/scenarios { write_file }
import ./bench { example }
import ./machine { contents_of, press, quit, rows_in, screen, start }
import ./main { on_machine }
import ./typing { with_example }

const readme: Str = embed "../README.md"

fn readme_shows(lines: [Text]) -> Bool {
  readme.contains(lines.map(line => "    {line.trim_end()}\n").join(""))
}

// Both the screen and README.md have these lines.
fn expect_shown(on_screen: Str, lines: [Text]) {
  expect lines.all(line => on_screen.contains(line)) and readme_shows(lines)
}

test "the README shows the example's own screen" {
  var desk = with_example()
  expect readme_shows(desk.press("").lines()[..21].map(line => "{line}"))
}

test "the README's steps lead from the layout to matched paths and both exports" with scenarios {
  on_machine(() => {
    write_file("tmp/lab.json", example)
    process = start("tmp/lab.json")
    press(process, "=", "MATCHED")
    expect_shown(screen(process), ["MATCHED", "Leave T1 at 65.131 mm."])

    press(process, "e", "Exported 13 mounts to holes.csv.")
    expect readme_shows(rows_in("holes.csv")[..3])

    press(process, "i", "Scan for the dip")
    expect_shown(screen(process), [
      "Count coincidences between D1 and D2.",
      "Bandwidth 10 nm. Tolerance 2 mm.",
      "The dip is 14.4 µm wide in T1's travel.",
      "Scan T1 from 64.102 to 66.160 mm: 687 positions, 3 µm apart.",
    ])

    press(process, "E", "Exported 687 positions to scan.csv.")
    expect readme_shows(rows_in("scan.csv")[..3])

    quit(process)
    expect contents_of("tmp/lab.json").contains(`"position": 65.131`)
  })
}
