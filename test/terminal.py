"""Runs the built program on a pseudo-terminal, for the scripts beside this file."""
import fcntl, json, os, pathlib, pty, re, select, struct, subprocess, termios, time

PROGRAM = os.path.abspath(os.environ["PROGRAM"])
EXAMPLE = (pathlib.Path(__file__).parent.parent / "examples/hong-ou-mandel.json").read_text()
PATIENCE = 60  # seconds
FRAME_END = b"\x1b[?2026l"


def read_layout(path):
    return json.loads(pathlib.Path(path).read_text())


def write_layout(path, layout):
    pathlib.Path(path).write_text(json.dumps(layout))


def position_of_t1(path):
    mounts = read_layout(path)["mounts"]
    return next(float(mount["part"]["position"]) for mount in mounts if mount["name"] == "T1")


class Terminal:
    """A terminal on which the program has opened a layout. Leaving `with` kills the program.

    Only a controlling terminal sends SIGHUP when it's closed. Don't ask for one from a thread.
    """

    def __init__(self, layout, folder=".", columns=80, rows=24, is_controlling=False):
        self.our_end, self.its_end = pty.openpty()
        fcntl.ioctl(self.our_end, termios.TIOCSWINSZ, struct.pack("HHHH", rows, columns, 0, 0))
        self.columns, self.rows, self.output = columns, rows, bytearray()
        self.first_mode = self.mode()
        self.program = subprocess.Popen(
            [PROGRAM, layout], cwd=folder, start_new_session=True,
            stdin=self.its_end, stdout=self.its_end, stderr=self.its_end,
            preexec_fn=(lambda: fcntl.ioctl(0, termios.TIOCSCTTY, 0)) if is_controlling else None,
        )

    def __enter__(self):
        return self

    def __exit__(self, *_):
        self.program.kill()
        self.program.wait()
        self.close()
        os.close(self.its_end)

    def close(self):
        if self.our_end is not None:
            os.close(self.our_end)
            self.our_end = None

    def mode(self):
        return termios.tcgetattr(self.its_end)

    def type(self, keys):
        os.write(self.our_end, keys.encode())

    def read(self, seconds):
        """Returns the next output, which is empty if none comes in time."""
        is_ready = select.select([self.our_end], [], [], seconds)[0]
        more = os.read(self.our_end, 1 << 16) if is_ready else b""
        self.output += more
        return more

    def wait_for(self, text):
        """Waits for the text to be sent. Only the cells that change are, unless Ctrl-L asks for all.

        It reads to the frame's end, since the program takes no more keys while a frame is half sent.
        """
        sent = b""
        while text.encode() not in sent or not sent.endswith(FRAME_END):
            more = self.read(PATIENCE)
            assert more, f"it didn't show {text}: {sent[-500:]}"
            sent += more

    def screen(self):
        """The text that the output so far has left on the screen."""
        cells, row, column = {}, 0, 0
        for numbers, command, char in re.findall(r"\x1b\[([0-9;?]*)([A-Za-z])|(.)", self.output.decode()):
            if char:
                cells[row, column] = char
                column += 1
            elif command == "H":
                row, column = (int(number) - 1 for number in numbers.split(";"))
            elif numbers + command == "2K":
                cells = {cell: char for cell, char in cells.items() if cell[0] != row}
            elif numbers + command == "2J":
                cells = {}
            else:
                assert command in "mhl", f"{numbers}{command} isn't a style or a mode"
        return "\n".join(
            "".join(cells.get((row, column), " ") for column in range(self.columns)) for row in range(self.rows)
        )

    def wait_for_screen(self, text):
        """Waits for the text to be on the screen, however many frames it took to get there."""
        while not self.output.endswith(FRAME_END) or text not in self.screen():
            assert self.read(PATIENCE), f"it didn't show {text}:\n{self.screen()}"

    def press(self, keys, expected):
        self.type(keys)
        self.wait_for(expected)

    def wait_for_exit(self, is_reading=True):
        """Returns the exit code, or the negated number of the signal that ended the program."""
        deadline = time.time() + PATIENCE
        while is_reading and self.program.poll() is None and time.time() < deadline:
            self.read(0.1)
        return self.program.wait(max(deadline - time.time(), 0))

    def quit(self):
        self.type("q")
        code = self.wait_for_exit()
        assert code == 0, code
        assert self.mode() == self.first_mode, "the terminal wasn't put back"
