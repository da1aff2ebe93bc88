#!/usr/bin/env python3
"""Types into the built program while its terminal is frozen, and then lets the terminal go on."""
import pathlib, termios, time
from terminal import EXAMPLE, Terminal, position_of_t1

pathlib.Path("lab.json").write_text(EXAMPLE)
with Terminal("lab.json") as terminal:
    terminal.wait_for("quit")
    termios.tcflow(terminal.its_end, termios.TCOOFF)
    terminal.type("=")
    time.sleep(1)
    terminal.type("\t\t")
    termios.tcflow(terminal.its_end, termios.TCOON)

    terminal.wait_for_screen("G1: glass on hole 7,15")
    assert "MATCHED" in terminal.screen(), terminal.screen()
    deadline = time.time() + 10
    while position_of_t1("lab.json") != 65.131:
        assert time.time() < deadline, "the match wasn't saved"
        terminal.read(0.1)
    terminal.quit()
