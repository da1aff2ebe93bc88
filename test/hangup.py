#!/usr/bin/env python3
"""Closes the built program's real terminal while its work is NOT SAVED.

The layout is outside the working folder, so the limits in package.stet have to allow the copy.
"""
import fcntl, json, os, pty, select, signal, struct, termios

PROGRAM = os.path.abspath(os.environ["PROGRAM"])
os.mkdir("tables")
os.mkdir("elsewhere")


def write_table(columns):
    with open("tables/lab.json", "w") as file:
        json.dump({"size": {"columns": columns, "rows": 18}, "mounts": []}, file)


def close_terminal_with_unsaved_work():
    write_table(24)
    pid, terminal = pty.fork()
    if pid == 0:
        fcntl.ioctl(0, termios.TIOCSWINSZ, struct.pack("HHHH", 24, 80, 0, 0))
        os.chdir("elsewhere")
        os.execv(PROGRAM, [PROGRAM, "../tables/lab.json"])

    def wait_for(text):
        shown = b""
        while text not in shown:
            assert select.select([terminal], [], [], 30)[0], f"it didn't show {text}: {shown[-500:]}"
            shown += os.read(terminal, 1 << 16)

    try:
        wait_for(b"quit")
        write_table(30)
        os.write(terminal, b"m")
        wait_for(b"SAVED")
    finally:
        os.close(terminal)
        status = os.waitpid(pid, 0)[1]
    assert os.waitstatus_to_exitcode(status) == -signal.SIGHUP, status


def summary(name):
    with open(f"tables/{name}") as file:
        layout = json.load(file)
    return layout["size"]["columns"], [mount["name"] for mount in layout["mounts"]]


close_terminal_with_unsaved_work()
assert summary("lab.json") == (30, []) and summary("lab.json.unsaved") == (24, ["M1"])

# A folder has taken its name too, and so has a link to nothing.
os.mkdir("tables/lab.json.unsaved-2")
os.symlink("../nothing", "tables/lab.json.unsaved-3")
close_terminal_with_unsaved_work()
assert summary("lab.json.unsaved-4") == (24, ["M1"])
assert len(os.listdir("tables")) == 5 and not os.path.exists("nothing")
