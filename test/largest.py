#!/usr/bin/env python3
"""Runs the built program on the largest tables: to edit and export, to scan, and to be hung up on."""
import csv, signal, time
from terminal import Terminal, read_layout, write_layout

COLUMNS, ROWS = 240, 80
COLORS = ["infrared", "infrared", "violet", "green", "red", "telecom"]


def mount(name, column, row, angle, **part):
    hole = {"column": column, "row": row}
    return {"name": name, "hole": hole, "sixteenths_of_a_turn": angle, "part": part}


def full_table():
    """A mount on nearly every hole.

    Sources of every color shine into a field of splitters that's walled in by mirrors, so there are
    loops everywhere and far too many routes to list.
    """
    mounts = [mount("T1", COLUMNS - 1, 40, 8, kind="slide", travel=25, position=5)]
    taken = {(column, row) for column in (COLUMNS - 1, COLUMNS) for row in (40, 41)}
    for i in range(3):
        row = 10 + 20 * i
        mounts.append(mount(f"S{i}", 2, row, 0, kind="source", a=COLORS[2 * i], b=COLORS[2 * i + 1]))
        taken |= {(1, row), (2, row), (1, row - 1), (2, row - 1)}
    for column in range(1, COLUMNS + 1):
        for row in range(1, ROWS + 1):
            if (column, row) in taken:
                continue
            name = f"X{column}_{row}"
            wall = {1: 0, COLUMNS: 8}.get(column, {1: 4, ROWS: 12}.get(row))
            if wall is None:
                angle = 2 + 4 * ((column * row + column // 3) % 2)
                mounts.append(mount(name, column, row, angle, kind="splitter", thickness=10))
            else:
                mounts.append(mount(name, column, row, wall, kind="mirror"))
    return {"size": {"columns": COLUMNS, "rows": ROWS}, "meeting": "X230_75", "mounts": mounts}


def longest_scan():
    """Like the example, with a long slide, the widest tolerance and a step of 1 µm, on a full table."""
    mounts = [
        mount("S1", 3, 15, 0, kind="source", a="infrared", b="infrared", bandwidth=36.085),
        mount("M1", 34, 15, 10, kind="mirror"),
        mount("M2", 34, 7, 6, kind="mirror"),
        mount("T1", 12, 13, 8, kind="slide", travel=500, position=25),
        mount("M3", 4, 13, 14, kind="mirror"),
        mount("M4", 4, 10, 2, kind="mirror"),
        mount("M5", 12, 10, 10, kind="mirror"),
        mount("BS1", 12, 7, 6, kind="splitter", thickness=12.7),
        mount("D1", 6, 7, 0, kind="detector"),
        mount("D2", 12, 3, 4, kind="detector"),
    ]
    for column in range(1, COLUMNS + 1):
        mounts += [mount(f"K{column}_{row}", column, row, 0, kind="block") for row in range(16, ROWS + 1)]
    return {"size": {"columns": COLUMNS, "rows": ROWS}, "meeting": "BS1", "tolerance": 100, "mounts": mounts}


def open_table(layout):
    write_layout("lab.json", layout)
    return Terminal("lab.json", columns=160, rows=50)


def read_rows(path):
    with open(path, newline="") as file:
        return list(csv.DictReader(file))


def expect_scan(first, last, delays):
    """It goes from `first` to `last` µm by 1 µm, with these delays at its ends and its middle."""
    rows = read_rows("scan.csv")
    assert [row["position_mm"] for row in rows] == [f"{at / 1000:.3f}" for at in range(first, last + 1)]
    assert [rows[at]["b_later_ps"] for at in (0, len(rows) // 2, -1)] == delays


def a_full_table_is_edited_saved_and_exported():
    layout = full_table()
    with open_table(layout) as terminal:
        terminal.wait_for("in a loop")
        terminal.press("\x1b[C\x0c", "X4_40: splitter")
        terminal.press("x\x0c", "Hole 4,40")
        terminal.press("a\x0c", " 2+")
        terminal.press("w\x0c", "Photon A, route 2")
        terminal.press("qi\x0c", "Scan for the dip")
        terminal.press("qE", "Not exported")
        terminal.press("e", "Exported")
        terminal.press("\x0c", "Hole 4,40")
        terminal.press("e", "Exported")  # over the first, all of whose rows are now read
        terminal.quit()

    saved = read_layout("lab.json")
    assert len(saved["mounts"]) == len(layout["mounts"]) - 1 and saved["routes"] == {"a": 2, "b": 1}
    holes = [hole for row in read_rows("holes.csv") for hole in row["screw_holes"].split()]
    assert len(holes) == len(set(holes)) == COLUMNS * ROWS - 1 and "(4,40)" not in holes


def the_longest_scan_by_the_programs_own_step_is_exported():
    with open_table(longest_scan()) as terminal:
        terminal.wait_for("MATCHABLE")
        terminal.press("i\x0c", "from 312.491 to 412.509 mm: 100019 positions")
        terminal.press("qE", "Exported 100019 positions")
        terminal.quit()

    expect_scan(312_491, 412_509, ["-333.624", "0.000", "333.624"])


def the_widest_dip_makes_a_longer_scan_still_by_a_step_of_one_micrometer():
    layout = longest_scan()
    layout["mounts"][0]["part"].update(a="telecom", b="telecom", bandwidth=0.1)
    with open_table(layout) as terminal:
        terminal.wait_for("MATCHABLE")
        terminal.press("I1\ri\x0c", "from 301.929 to 423.071 mm: 121143 positions")
        terminal.press("qE", "Exported 121143 positions")
        terminal.press("i\x0c", "E exports")
        terminal.press("E", "Exported 121143 positions")
        terminal.quit()

    expect_scan(301_929, 423_071, ["-404.086", "0.000", "404.086"])


def a_hangup_keeps_unsaved_work_though_keys_have_piled_up():
    """Each turn takes a while on this table, so a key that's held down piles up minutes of work."""
    with open_table(full_table() | {"routes": {"a": 2, "b": 1}}) as terminal:
        terminal.wait_for("in a loop")
        with open("lab.json", "a") as file:
            file.write("edited by hand")
        terminal.press("nMine\r\x0c", "SAVED")
        terminal.type("r" * 500)
        time.sleep(1)
        terminal.program.send_signal(signal.SIGHUP)
        assert terminal.wait_for_exit() == -signal.SIGHUP

    assert any(mount["name"] == "Mine" for mount in read_layout("lab.json.unsaved")["mounts"])


for test in [
    a_full_table_is_edited_saved_and_exported,
    the_longest_scan_by_the_programs_own_step_is_exported,
    the_widest_dip_makes_a_longer_scan_still_by_a_step_of_one_micrometer,
    a_hangup_keeps_unsaved_work_though_keys_have_piled_up,
]:
    start = time.time()
    test()
    print(f"{test.__name__} took {time.time() - start:.2f} s")
