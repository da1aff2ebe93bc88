// Starting the program: its options, and the files that it opens or refuses.
import server/scenarios { read_file, run_command, write_file }
import ./bench { example }
import ./machine { expect_refusal }
import ./plan { Plan }

// Runs a scene in which the real main can be started, on a simulated machine.
pub fn on_machine(scene: fn()) { scenarios.run(main, autostart: false, scene) }

test "it says so if there's no terminal, or the table's size is out of range" with scenarios {
  on_machine(() => {
    result = run_command("lab.json")
    expect result.exit_code == 1 and result.stderr.contains("can't use the terminal")
    expect run_command("lab.json {each("--rows 0", "--columns 241")}").exit_code == 2
    expect read_file("lab.json") is none
  })
}

// Without a terminal it stops once it has traced and compared. A thorough run damages the file.
test "a real layout is read, and opening it leaves it as it is" with scenarios {
  on_machine(() => {
    write_file("lab.json", example)
    expect run_command("lab.json").stderr.contains("can't use the terminal")
    expect read_file("lab.json") == example
  })
}

test "a damaged file is refused, and left as it is" with scenarios {
  on_machine(() => expect_refusal("\{", ""))
}

test "a file with two cubes that collide is refused, and left as it is" with scenarios {
  cubes = [bench.mount("BS1", 3, 9, 8, bench.cube), bench.mount("BS2", 4, 9, 8, bench.cube)]
  contents = Plan(bench.table_with(cubes)).to_json().replace("10.000", "25")
  on_machine(() => expect_refusal(contents, "BS2 can't be placed: it would overlap BS1"))
}

test "a file with a bandwidth or a tolerance that's out of range is refused" with scenarios {
  (before, field) = each(
    (`"passes"`, `"bandwidth": 0.099`),
    (`"a"`, `"bandwidth": 50.001`),
    (`"meeting"`, `"tolerance": 100.001`),
  )
  on_machine(() => expect_refusal(example.replace(before, "{field}, {before}"), ""))
}

test "a file with a step that's out of range, or not whole, is refused" with scenarios {
  field = `"step": ` + each("1001", "-1", "2.5")
  on_machine(() => expect_refusal(example.replace(`"meeting"`, field + `, "meeting"`), `"step"`))
}
