// Runs README.md's example, so that what a newcomer sees there stays true.
import server/scenarios { run_command, write_file }
import ./main { with_tool }

const readme: [u8] = embed "../README.md"
const farm_file: [u8] = embed "../examples/two_fields.json"
const schedule_file: [u8] = embed "../examples/two_fields.csv"

fn shows(kind: Str, block: Str) -> Bool { readme.contains("```{kind}\n{block}```") }

test "the README's farm and schedule are the example files" {
  expect shows("json", farm_file.utf8_lossy()) and shows("csv", schedule_file.utf8_lossy())
}

test "the README's commands print what it shows" with scenarios {
  (arguments, exit_code) = each<(Str, u8)>(
    ("plan examples/two_fields.json", 0),
    ("check examples/two_fields.json examples/two_fields.csv", 1),
  )
  with_tool(() => {
    write_file("examples/two_fields.json", farm_file)
    write_file("examples/two_fields.csv", schedule_file)
    result = run_command(arguments)
    expect result.exit_code == exit_code
    expect shows("console", "$ tmp/main {arguments}\n{result.stdout}")
  })
}
