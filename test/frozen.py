#!/usr/bin/env python3
"""Kills the built program while its terminal is frozen: still open, but taking no output.

The program only ends when its time to stop has run out, so all the cases run at once.
"""
import concurrent.futures, itertools, os, pathlib, resource, signal, tempfile, termios, time
from terminal import EXAMPLE, Terminal, position_of_t1


# Each way to freeze returns where T1 stands after the last edit that the program has taken.
def stopped(keys="", sign=None):
    def freeze(terminal):
        termios.tcflow(terminal.its_end, termios.TCOOFF)
        terminal.type(keys)
        if sign:
            terminal.program.send_signal(sign)
        time.sleep(3 if keys or sign else 0)
        return 66.131 if "+" in keys else 65.131

    return f"stopped, then {keys!r} {sign!r}", freeze


def unread(terminal):
    for _ in range(40):
        terminal.type("\t")
        time.sleep(0.05)
    return 65.131


def kill_while_frozen(freeze, is_edited, sign):
    folder = pathlib.Path(tempfile.mkdtemp(dir="."))
    layout, copy = folder / "lab.json", folder / "lab.json.unsaved"
    layout.write_text(EXAMPLE)
    with Terminal("lab.json", folder) as terminal:
        terminal.wait_for("quit")
        if is_edited:
            layout.write_text(EXAMPLE + "\n")
        terminal.press("\t\t\t\t\t=", "SAVED" if is_edited else "MATCHED")
        position = freeze(terminal)
        terminal.program.send_signal(sign)
        code = terminal.wait_for_exit(is_reading=False)
        assert code == -sign, code

    names = sorted(os.listdir(folder))
    assert names == ["lab.json"] + ["lab.json.unsaved"] * is_edited, names
    assert position_of_t1(copy if is_edited else layout) == position, "an edit was lost"
    assert not is_edited or layout.read_text() == EXAMPLE + "\n"


# The program mustn't inherit these as ignored, or leave a core after SIGQUIT.
signs = [signal.SIGTERM, signal.SIGHUP, signal.SIGINT, signal.SIGQUIT]
for sign in signs:
    signal.signal(sign, signal.SIG_DFL)
resource.setrlimit(resource.RLIMIT_CORE, (0, 0))

# Before she kills it, she may edit on, try q, Ctrl-C or Ctrl-Z, resize the window or resume the job.
freezes = [("unread", unread)]
freezes += [stopped(keys) for keys in ["", "+", "+q", "\x03", "\x1a", "+\x1a"]]
freezes += [stopped(sign=sign) for sign in [signal.SIGWINCH, signal.SIGCONT]]
cases = list(itertools.product(freezes, [True, False], signs))
with concurrent.futures.ThreadPoolExecutor(len(cases)) as pool:
    runs = {
        f"{name}, edited by hand: {is_edited}, {sign.name}": pool.submit(kill_while_frozen, freeze, is_edited, sign)
        for (name, freeze), is_edited, sign in cases
    }

failures = [f"{case}: {run.exception()!r}" for case, run in runs.items() if run.exception()]
assert not failures, "\n".join(failures + [f"{len(failures)} of {len(cases)} failed"])
