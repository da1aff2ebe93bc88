// Keeps a frozen terminal from holding up the last save.
//
// Left to itself, the screen finishes a frame that it has begun, and writes the sequences that tidy
// the terminal up, however long that takes and whatever signal comes. So its output goes into a
// backlog instead. One task sends that on, by a wait that a signal does cut short.
import screen_io { ScreenIo }
import tasks
import terminal { Screen }

const changed = tasks.Notify.new()

pub shared port Backlog = Unsent { add, all, is_empty, drop_first }

// It stays small, since no frame is added until the one before it has gone.
pub data Unsent { bytes: List<u8> = [] }

fn Unsent.add(edit self, more: [u8]) {
  @bytes.extend(more)
  changed.wake_all()
}

fn Unsent.all(self) -> List<u8> { @bytes }
fn Unsent.is_empty(self) -> Bool { @bytes.is_empty() }

fn Unsent.drop_first(edit self, count: Size) {
  @bytes.remove_range(0, count)
  changed.wake_all()
}

// Sends the backlog on as it comes, until it's canceled.
pub fn keep_sending() {
  while changed.wait_until(forever, () => not Backlog.is_empty()) {
    bytes = Backlog.all()
    match Stdout.write_unbuffered(bytes, more_ms: 0) {
      // It fails if the terminal has been closed, and then there's nobody to see it.
      :done | :failed(_) | :malformed => Backlog.drop_first(bytes.size)
      :torn(sent) => return Backlog.drop_first(sent)
      :canceled | :timed_out => return
    }
  }
}

// On a frozen terminal, this stops the whole program.
pub fn send_the_rest() { Stdout.write(Backlog.all()) }

// Returns false if the wait was cut short.
fn wait_until_sent() -> Bool { changed.wait_until(forever, () => Backlog.is_empty()) }

// Use it inside the screen's own provider, and beside `keep_sending`.
pub data BackloggedScreen { screen: Screen }

pub BackloggedScreen is ScreenIo {
  forward size, palette, is_full_screen, hold, release, read

  fn write(self, text: Str) { Backlog.add(text) }

  fn draw(self, text: Str) -> ScreenIo.draw {
    if not wait_until_sent() { return :canceled }
    Backlog.add(text)
    _ = wait_until_sent()
    :done
  }

  // After SIGCONT, this writes to the terminal to take it over again.
  fn wait_for_resize(self) -> ScreenIo.wait_for_resize {
    with Stdout = BackloggedOutput {}, ScreenIo = @screen.io() { ScreenIo.wait_for_resize() }
  }

  // This has to write before the program is stopped, so it waits for the terminal to take output.
  fn suspend(self) -> ScreenIo.suspend {
    if wait_until_sent() { ScreenIo.suspend() } else { :canceled }
  }
}

type BackloggedOutput {}

BackloggedOutput is Stdout {
  forward write_unbuffered

  fn write(self, data: [u8]) { Backlog.add(data) }
  fn flush(self) -> Stdout.flush { :done }
}
