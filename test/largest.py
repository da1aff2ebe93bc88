#!/usr/bin/env python3
"""Runs the built program on the largest table, with a mount on nearly every hole.

Sources of every color shine into a field of splitters that's walled in by mirrors, so there are
loops everywhere and far too many routes to list.
"""
import csv, fcntl, json, os, pty, select, signal, struct, subprocess, termios, time

COLUMNS, ROWS = 240, 80
COLORS = ["infrared", "infrared", "violet", "green", "red", "telecom"]


def mount(name, column, row, angle, **part):
    hole = {"column": column, "row": row}
    return {"name": name, "hole": hole, "sixteenths_of_a_turn": angle, "part": part}


def full_table():
    mounts = [mount("T1", COLUMNS - 1, 40, 8, kind="slide", travel=25, position=5)]
    taken = {(column, row) for column in (COLUMNS - 1, COLUMNS) for row in (40, 41)}
    for i in range(3):
        row = 10 + 20 * i
        mounts.append(mount(f"S{i}", 2, row, 0, kind="source", a=COLORS[2 * i], b=COLORS[2 * i + 1]))
        taken |= {(1, row), (2, row), (1, row - 1), (2, row - 1)}
    for column in range(1, COLUMNS + 1):
        for row in range(1, ROWS + 1):
            if (column, row) in taken:
                continue
            name = f"X{column}_{row}"
            wall = {1: 0, COLUMNS: 8}.get(column, {1: 4, ROWS: 12}.get(row))
            if wall is None:
                angle = 2 + 4 * ((column * row + column // 3) % 2)
                mounts.append(mount(name, column, row, angle, kind="splitter", thickness=10))
            else:
                mounts.append(mount(name, column, row, wall, kind="mirror"))
    return {"size": {"columns": COLUMNS, "rows": ROWS}, "meeting": "X230_75", "mounts": mounts}


def longest_scan():
    """Like the example, with a long slide, the widest tolerance and a step of 1 µm, on a full table."""
    mounts = [
        mount("S1", 3, 15, 0, kind="source", a="infrared", b="infrared", bandwidth=36.085),
        mount("M1", 34, 15, 10, kind="mirror"),
        mount("M2", 34, 7, 6, kind="mirror"),
        mount("T1", 12, 13, 8, kind="slide", travel=500, position=25),
        mount("M3", 4, 13, 14, kind="mirror"),
        mount("M4", 4, 10, 2, kind="mirror"),
        mount("M5", 12, 10, 10, kind="mirror"),
        mount("BS1", 12, 7, 6, kind="splitter", thickness=12.7),
        mount("D1", 6, 7, 0, kind="detector"),
        mount("D2", 12, 3, 4, kind="detector"),
    ]
    for column in range(1, COLUMNS + 1):
        mounts += [mount(f"K{column}_{row}", column, row, 0, kind="block") for row in range(16, ROWS + 1)]
    return {"size": {"columns": COLUMNS, "rows": ROWS}, "meeting": "BS1", "tolerance": 100, "mounts": mounts}


def press(keys, expected):
    """Types the keys, and waits for the text."""
    start, shown = time.time(), b""
    os.write(terminal, keys.encode())
    while expected.encode() not in shown:
        assert select.select([terminal], [], [], 60)[0], f"it didn't show {expected}: {shown[-500:]}"
        shown += os.read(terminal, 1 << 16)
    print(f"{keys!r} took {time.time() - start:.2f} s")


def wait_for_exit():
    deadline = time.time() + 60
    while program.poll() is None and time.time() < deadline:
        if select.select([terminal], [], [], 0.1)[0]:
            os.read(terminal, 1 << 16)
    return program.poll()


layout = full_table()
with open("lab.json", "w") as file:
    json.dump(layout, file)

terminal, its_end = pty.openpty()
fcntl.ioctl(terminal, termios.TIOCSWINSZ, struct.pack("HHHH", 50, 160, 0, 0))
mode_before = termios.tcgetattr(its_end)
program = subprocess.Popen([os.environ["PROGRAM"], "lab.json"], stdin=its_end, stdout=its_end)
try:
    press("", "in a loop")
    # Only the cells that change are sent, so Ctrl-L asks for them all.
    press("\x1b[C\x0c", "X4_40: splitter")
    press("x\x0c", "Hole 4,40")
    press("a\x0c", " 2+")
    press("w\x0c", "Photon A, route 2")
    press("qi\x0c", "Scan for the dip")
    press("qE", "Not exported")
    press("e", "Exported")
    press("\x0c", "Hole 4,40")
    press("e", "Exported")  # over the first, all of whose rows are now read
    os.write(terminal, b"q")
    assert wait_for_exit() == 0
finally:
    program.kill()

assert termios.tcgetattr(its_end) == mode_before, "the terminal wasn't put back"
with open("lab.json") as file:
    saved = json.load(file)
assert len(saved["mounts"]) == len(layout["mounts"]) - 1 and saved["routes"] == {"a": 2, "b": 1}
with open("holes.csv", newline="") as file:
    holes = [hole for row in csv.DictReader(file) for hole in row["screw_holes"].split()]
assert len(holes) == len(set(holes)) == COLUMNS * ROWS - 1 and "(4,40)" not in holes

with open("long.json", "w") as file:
    json.dump(longest_scan(), file)

program = subprocess.Popen([os.environ["PROGRAM"], "long.json"], stdin=its_end, stdout=its_end)
try:
    press("", "MATCHABLE")
    press("i\x0c", "from 312.491 to 412.509 mm: 100019 positions")
    press("qE", "Exported 100019 positions")
    os.write(terminal, b"q")
    assert wait_for_exit() == 0
finally:
    program.kill()

with open("scan.csv", newline="") as file:
    rows = list(csv.DictReader(file))
assert [row["position_mm"] for row in rows] == [f"{at / 1000:.3f}" for at in range(312_491, 412_510)]
assert [rows[at]["b_later_ps"] for at in (0, 50_009, -1)] == ["-333.624", "0.000", "333.624"]

# The widest dip makes a longer scan still, once the step is set to 1 µm.
widest = longest_scan()
widest["mounts"][0]["part"].update(a="telecom", b="telecom", bandwidth=0.1)
with open("wide.json", "w") as file:
    json.dump(widest, file)

program = subprocess.Popen([os.environ["PROGRAM"], "wide.json"], stdin=its_end, stdout=its_end)
try:
    press("", "MATCHABLE")
    press("I1\ri\x0c", "from 301.929 to 423.071 mm: 121143 positions")
    press("qE", "Exported 121143 positions")
    press("i\x0c", "E exports")
    press("E", "Exported 121143 positions")
    os.write(terminal, b"q")
    assert wait_for_exit() == 0
finally:
    program.kill()

with open("scan.csv", newline="") as file:
    rows = list(csv.DictReader(file))
assert [row["position_mm"] for row in rows] == [f"{at / 1000:.3f}" for at in range(301_929, 423_072)]
assert [rows[at]["b_later_ps"] for at in (0, 60_571, -1)] == ["-404.086", "0.000", "404.086"]

# Each turn takes a while on this table, so a key that's held down piles up minutes of work.
program = subprocess.Popen([os.environ["PROGRAM"], "lab.json"], stdin=its_end, stdout=its_end)
try:
    press("", "in a loop")
    with open("lab.json", "a") as file:
        file.write("edited by hand")
    press("nMine\r\x0c", "SAVED")
    os.write(terminal, b"r" * 500)
    time.sleep(1)
    program.send_signal(signal.SIGHUP)
    assert wait_for_exit() == -signal.SIGHUP
finally:
    program.kill()

with open("lab.json.unsaved") as file:
    assert any(mount["name"] == "Mine" for mount in json.load(file)["mounts"])
