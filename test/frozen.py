#!/usr/bin/env python3
"""Kills the built program while its terminal is frozen: still open, but taking no output.

The program only ends when its time to stop has run out, so all the cases run at once.
"""
import concurrent.futures, fcntl, itertools, json, os, pathlib, pty, resource, select, signal
import struct, subprocess, tempfile, termios, time

PROGRAM = os.path.abspath(os.environ["PROGRAM"])
EXAMPLE = (pathlib.Path(__file__).parent.parent / "examples/hong-ou-mandel.json").read_text()


def position_of_t1(path):
    mounts = json.loads(path.read_text())["mounts"]
    return next(float(mount["part"]["position"]) for mount in mounts if mount["name"] == "T1")


# It reads to the frame's end, since the program takes no more keys while a frame is half sent.
def wait_for(terminal, text):
    shown = b""
    while text not in shown or not shown.endswith(b"\x1b[?2026l"):
        assert select.select([terminal], [], [], 30)[0], f"it didn't show {text}: {shown[-500:]}"
        shown += os.read(terminal, 1 << 16)


# Each way to freeze returns where T1 stands after the last edit that the program has taken.
def stopped(keys=b"", sign=None):
    def freeze(terminal, its_end, program):
        termios.tcflow(its_end, termios.TCOOFF)
        os.write(terminal, keys)
        if sign:
            program.send_signal(sign)
        time.sleep(3 if keys or sign else 0)
        return 66.131 if b"+" in keys else 65.131

    return f"stopped, then {keys} {sign!r}", freeze


def unread(terminal, its_end, program):
    for _ in range(40):
        os.write(terminal, b"\t")
        time.sleep(0.05)
    return 65.131


def kill_while_frozen(freeze, is_edited, sign):
    folder = pathlib.Path(tempfile.mkdtemp(dir="."))
    layout, copy = folder / "lab.json", folder / "lab.json.unsaved"
    layout.write_text(EXAMPLE)
    terminal, its_end = pty.openpty()
    fcntl.ioctl(terminal, termios.TIOCSWINSZ, struct.pack("HHHH", 24, 80, 0, 0))
    program = subprocess.Popen(
        [PROGRAM, "lab.json"], cwd=folder, stdin=its_end, stdout=its_end, stderr=its_end,
        start_new_session=True,
    )
    try:
        wait_for(terminal, b"quit")
        if is_edited:
            layout.write_text(EXAMPLE + "\n")
        os.write(terminal, b"\t\t\t\t\t=")
        wait_for(terminal, b"SAVED" if is_edited else b"MATCHED")
        position = freeze(terminal, its_end, program)
        program.send_signal(sign)
        assert program.wait(60) == -sign, program.returncode
    finally:
        program.kill()

    names = sorted(os.listdir(folder))
    assert names == ["lab.json"] + ["lab.json.unsaved"] * is_edited, names
    assert position_of_t1(copy if is_edited else layout) == position, "an edit was lost"
    assert not is_edited or layout.read_text() == EXAMPLE + "\n"


# The program mustn't inherit these as ignored, or leave a core after SIGQUIT.
signs = [signal.SIGTERM, signal.SIGHUP, signal.SIGINT, signal.SIGQUIT]
for sign in signs:
    signal.signal(sign, signal.SIG_DFL)
resource.setrlimit(resource.RLIMIT_CORE, (0, 0))

# Before she kills it, she may edit on, try q, Ctrl-C or Ctrl-Z, resize the window or resume the job.
freezes = [("unread", unread)]
freezes += [stopped(keys) for keys in [b"", b"+", b"+q", b"\x03", b"\x1a", b"+\x1a"]]
freezes += [stopped(sign=sign) for sign in [signal.SIGWINCH, signal.SIGCONT]]
cases = list(itertools.product(freezes, [True, False], signs))
with concurrent.futures.ThreadPoolExecutor(len(cases)) as pool:
    runs = {
        f"{name}, edited by hand: {is_edited}, {sign.name}": pool.submit(kill_while_frozen, freeze, is_edited, sign)
        for (name, freeze), is_edited, sign in cases
    }

failures = [f"{case}: {run.exception()!r}" for case, run in runs.items() if run.exception()]
assert not failures, "\n".join(failures + [f"{len(failures)} of {len(cases)} failed"])
