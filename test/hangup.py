#!/usr/bin/env python3
"""Closes the built program's real terminal while its work is NOT SAVED.

The layout is outside the working folder, so the limits in package.stet have to allow the copy.
"""
import os, signal
from terminal import Terminal, read_layout, write_layout


def write_table(columns):
    write_layout("tables/lab.json", {"size": {"columns": columns, "rows": 18}, "mounts": []})


def close_terminal_with_unsaved_work():
    write_table(24)
    with Terminal("../tables/lab.json", "elsewhere", is_controlling=True) as terminal:
        terminal.wait_for("quit")
        write_table(30)
        terminal.press("m", "SAVED")
        terminal.close()
        code = terminal.wait_for_exit(is_reading=False)
        assert code == -signal.SIGHUP, code


def summary(name):
    layout = read_layout(f"tables/{name}")
    return layout["size"]["columns"], [mount["name"] for mount in layout["mounts"]]


os.mkdir("tables")
os.mkdir("elsewhere")
close_terminal_with_unsaved_work()
assert summary("lab.json") == (30, []) and summary("lab.json.unsaved") == (24, ["M1"])

# A folder has taken its name too, and so has a link to nothing.
os.mkdir("tables/lab.json.unsaved-2")
os.symlink("../nothing", "tables/lab.json.unsaved-3")
close_terminal_with_unsaved_work()
assert summary("lab.json.unsaved-4") == (24, ["M1"])
assert len(os.listdir("tables")) == 5 and not os.path.exists("nothing")
