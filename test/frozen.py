#!/usr/bin/env python3
"""Kills the built program while its terminal is frozen: still open, but taking no output.

The program only ends when its time to stop has run out, so all the cases run at once.
"""
import concurrent.futures, fcntl, itertools, json, os, pathlib, pty, select, signal, struct
import subprocess, tempfile, termios, time

PROGRAM = os.path.abspath(os.environ["PROGRAM"])
EXAMPLE = (pathlib.Path(__file__).parent.parent / "examples/hong-ou-mandel.json").read_text()


def position_of_t1(path):
    mounts = json.loads(path.read_text())["mounts"]
    return next(float(mount["part"]["position"]) for mount in mounts if mount["name"] == "T1")


def wait_for(terminal, text):
    shown = b""
    while text not in shown:
        assert select.select([terminal], [], [], 30)[0], f"it didn't show {text}: {shown[-500:]}"
        shown += os.read(terminal, 1 << 16)


def stopped(terminal, its_end):
    termios.tcflow(its_end, termios.TCOOFF)


def unread(terminal, its_end):
    for _ in range(40):
        os.write(terminal, b"\t")
        time.sleep(0.05)


def kill_while_frozen(freeze, sign):
    folder = pathlib.Path(tempfile.mkdtemp(dir="."))
    layout, copy = folder / "lab.json", folder / "lab.json.unsaved"
    layout.write_text(EXAMPLE)
    terminal, its_end = pty.openpty()
    fcntl.ioctl(terminal, termios.TIOCSWINSZ, struct.pack("HHHH", 24, 80, 0, 0))
    program = subprocess.Popen(
        [PROGRAM, "lab.json"], cwd=folder, stdin=its_end, stdout=its_end, stderr=its_end,
        start_new_session=True,
    )
    try:
        wait_for(terminal, b"quit")
        layout.write_text(EXAMPLE + "\n")
        os.write(terminal, b"=")
        wait_for(terminal, b"SAVED")
        freeze(terminal, its_end)
        program.send_signal(sign)
        assert program.wait(60) == -sign, program.returncode
    finally:
        program.kill()

    assert copy.exists(), "there's no copy"
    assert position_of_t1(copy) == 65.131 and layout.read_text() == EXAMPLE + "\n"


cases = list(itertools.product([stopped, unread], [signal.SIGTERM, signal.SIGHUP]))
with concurrent.futures.ThreadPoolExecutor(len(cases)) as pool:
    runs = [(case, pool.submit(kill_while_frozen, *case)) for case in cases]

failures = [f"{case[0].__name__} {case[1:]}: {run.exception()!r}" for case, run in runs if run.exception()]
assert not failures, f"{len(failures)} of {len(cases)} failed:\n" + "\n".join(failures)
