// The choice of routes, through saving, opening and undo.
import tasks
import server/scenarios { read_file, write_file }
import ./bench { example, example_with_detour, read_plan }
import ./machine { contents_of, expect_refusal, press, quit, screen, start, tab_to }
import ./main { on_machine }
import ./plan { Plan }
import ./typing { Desk, left }

// The panel's row of route numbers.
fn routes(a: Str, b: Str) -> Text { "route {a.pad_start(9)} {b.pad_start(9)}" }

test "a table that was matched on a longer route opens on that route" with scenarios {
  on_machine(() => {
    write_file("lab.json", example_with_detour().to_json())
    first = start()
    press(first, "", "total   746.972")
    press(first, "a=", "MATCHED")
    quit(first)

    second = start()
    for text in [routes("2", "1"), "total   796.972", "MATCHED", "Leave T1 at 96.815 mm."] {
      press(second, "", text)
    }

    press(second, "A", routes("1+", "1"))
    quit(second)

    third = start()
    for text in [routes("1+", "1"), "Slide T1 25.000 mm", "forward, to 71.815 mm."] {
      press(third, "", text)
    }

    quit(third)
  })
}

test "a file with no route numbers opens on route 1, and is left as it is" with scenarios {
  on_machine(() => {
    write_file("lab.json", example)
    process = start()
    press(process, "", routes("1", "1"))
    quit(process)
    expect not example.contains("routes") and read_file("lab.json") == example
  })
}

test "route 99 is saved within a moment, and a file with 100 or 0 is refused" with scenarios {
  layout = bench.table_with(bench.ring() + [bench.mount("D1", 6, 8, 4, :detector)])
  on_machine(() => {
    write_file("lab.json", Plan(layout).to_json())
    process = start()
    press(process, "\x1b[Z*", routes("1+", "-"))
    _ = tasks.sleep(1s)
    press(process, "a".repeat(99), "up to 99")
    _ = tasks.sleep(1s)
    process.signal(:kill)

    again = start()
    press(again, "", routes("99+", "-"))
    quit(again)
    saved = read_file("lab.json") else panic("it was saved")
    for number in ["100", "0"] { expect_refusal(saved.replace("99", number), `"routes.a"`) }
  })
}

test "the matched route stays while the source is renamed and moved, and that's undone" {
  var desk = Desk.showing(example_with_detour())
  desk.press_at(3, 15, "a=")
  for (keys, source, total) in [
    ("nPump\r", "Pump", "796.972"),
    (" {left} ", "Pump", "821.972"),
    ("u", "Pump", "796.972"),
    ("u", "S1", "796.972"),
  ] {
    shown = desk.press(keys)
    expect shown.contains("{source} to BS1") and shown.contains(routes("2", "1"))
    expect shown.contains("MATCHED") and shown.contains("Leave T1 at 96.815 mm.")
    expect shown.contains("total   {total}   {total}")
  }
}

test "undoing the loss of the source or the meeting point brings back the matched route"
    with scenarios {
  (name, key) = each(("BS1", "x"), ("S1", "x"), ("D1", "*"))
  on_machine(() => {
    write_file("lab.json", example_with_detour().to_json())
    process = start()
    press(process, "a=", "Leave T1 at 96.815 mm.")
    process.type_text(tab_to(name) + key)
    _ = tasks.sleep(1s)
    expect not screen(process).contains("S1 to BS1")
    press(process, "u", "S1 to BS1")
    if key == "*" {
      press(process, "U", "S1 to D1")
      expect screen(process).contains(routes("1+", "1"))
      press(process, "u", "S1 to BS1")
    }

    for text in [routes("2", "1"), "MATCHED"] { expect screen(process).contains(text) }
    press(process, "i", "Scan T1 from 95.786 to 97.844 mm")
    press(process, "q", "q quit")
    quit(process)
    saved = read_plan(contents_of("lab.json"))
    expect (saved.route_numbers.a, saved.route_numbers.b) == (2, 1)
  })
}
