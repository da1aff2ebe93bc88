// Short ways for tests to work the program on a simulated machine, inside main.tests' `on_machine`.
import extra/tui
import server/scenarios {
  HostProcess, becomes_true, read_file, run_command, start_command, write_file,
}
import ./bench { example, read_plan }

pub fn screen(process: HostProcess) -> Text {
  var pane = tui.Pane.new(80, 24, 0)
  _ = pane.push(process.terminal_output().bytes)
  pane.frame(0).text()
}

// Types the keys, and waits for the screen to show the text.
pub fn press(process: HostProcess, keys: Str, expected: Str) {
  process.type_text(keys)
  expect becomes_true(5s, () => screen(process).contains(expected))
}

pub fn start(arguments: Str = "lab.json") -> HostProcess {
  process = start_command(arguments, has_terminal: true)
  press(process, "", "quit")
  process
}

pub fn start_example(arguments: Str = "") -> HostProcess {
  write_file("lab.json", example)
  start("lab.json {arguments}".trim())
}

pub fn quit(process: HostProcess) {
  process.type_text("q")
  expect process.wait_for_exit(10s) == 0
}

// Goes from a hole with no mount to the example's mount with this name.
pub fn tab_to(name: Str) -> Text {
  "\t".repeat(1 + (names_in(example).find(name) else panic("the example has no {name}")))
}

pub fn contents_of(name: Str) -> Text { read_file(name) else panic("there's no {name}") }

pub fn rows_in(name: Str) -> List<Text> { contents_of(name).lines().map(line => "{line}") }

// Every file on the machine but the hidden ones, by its name.
pub fn all_files() -> Map<Text, List<u8>> {
  files = scenarios.main_host().edit_disk(disk => copy disk.files)
  Map.of_pairs(files.filter_map((path, bytes) => if path.starts_with(".") {
    none
  } else {
    (path, bytes)
  }))
}

pub fn names_in(text: Str) -> List<Text> {
  read_plan(text).layout.mounts.map(mount => "{mount.name}")
}

pub fn saved_names() -> List<Text> { names_in(read_file("lab.json") else return []) }

pub fn expect_refusal(contents: Str, reason: Str) {
  write_file("lab.json", contents)
  result = run_command("lab.json")
  expect result.exit_code == 1 and result.stderr.contains("that isn't a valid layout: {reason}")
  expect read_file("lab.json") == contents
}
