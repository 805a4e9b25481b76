// Runs the real main on a simulated machine. This file has the example, bad input and exit codes.
// The main_*.tests files use its helpers, and each has the reports on one subject.
import json
import server/scenarios { CommandResult, run_command, start_command, write_file }
import ./samples { hillside, paddy, sluice, sprayed }
import ./survey { Survey }

const terraces: [u8] = embed "../examples/terraces.json"
const handwritten: [u8] = embed "../examples/handwritten.csv"
const plan_report: [u8] = embed "../examples/plan.txt"
const check_report: [u8] = embed "../examples/check.txt"
const header = "gate,open,close,flow_m3h\n"

pub fn with_tool(scene: fn()) {
  scenarios.run(main, autostart: false, () => {
    write_file("farm", terraces)
    write_file("gates", handwritten)
    scene()
  })
}

// Plans a farm, and compares all that's printed.
pub fn expect_plan(given: Survey, printed: Str, exit_code: u8 = 0) {
  with_tool(() => {
    write_file("farm", json.encode(given))
    expect run_command("plan farm") == CommandResult { exit_code, stdout: printed }
  })
}

// `rows` are the plan's schedule, without its header.
pub fn expect_csv(given: Survey, rows: Str) {
  with_tool(() => {
    write_file("farm", json.encode(given))
    expect run_command("plan farm --csv") == CommandResult { stdout: header + rows }
  })
}

// Checks some rows of a schedule, and compares all that's printed.
pub fn expect_check(given: Survey, rows: Str, printed: Str, exit_code: u8 = 0) {
  with_tool(() => {
    write_file("farm", json.encode(given))
    write_file("gates", header + rows)
    expect run_command("check farm gates") == CommandResult { exit_code, stdout: printed }
  })
}

test "the example's plan" with scenarios {
  with_tool(() => {
    expect run_command("plan farm") == CommandResult { stdout: plan_report.utf8_lossy() }
  })
}

test "a plan's own schedule passes the check, with the same depths" with scenarios {
  with_tool(() => {
    write_file("gates", run_command("plan farm --csv").stdout)
    checked = run_command("check farm gates")
    (holds_and_depths, _) = checked.stdout.cut_text("Shortfalls")
    expect checked.exit_code == 0 and plan_report.contains(holds_and_depths)
  })
}

test "a schedule that floods a held field for its neighbor's sake fails the check" with scenarios {
  with_tool(() => {
    expect run_command("check farm gates")
      == CommandResult { exit_code: 1, stdout: check_report.utf8_lossy() }
  })
}

test "a schedule that opens nothing passes the check" with scenarios {
  with_tool(() => {
    write_file("gates", header)
    result = run_command("check farm gates")
    expect result.exit_code == 0 and result.stdout.contains("No treated water leaves its field.")
    expect result.stdout.contains("west is up to 44 mm (132 m3) short")
  })
}

test "bad input is named, and exits with 2" with scenarios {
  with_tool(() => {
    write_file("typo", terraces.utf8_lossy().replace(`["bottom"]`, `["botom"]`))
    write_file("empty", "")
    for (arguments, message) in [
      ("check x gates", "x: no such file or folder"),
      ("check typo gates", "typo: gate step: there is no place called botom"),
      ("check farm empty", "empty: the first line must name the columns gate,open,close,flow_m3h"),
    ] {
      expect run_command(arguments) == CommandResult { exit_code: 2, stderr: "paddy: {message}\n" }
    }
  })
}

fn one_held_field() -> Survey {
  gates = [sluice("in", "canal", "top", 10)]
  hillside([paddy("top", 100)], gates, [sprayed("top", 0, 240)], inflow: [10], canal_m: 101)
}

test "a misspelled key is refused, so that it can't drop the holds" with scenarios {
  with_tool(() => {
    write_file("farm", json.encode(one_held_field()).replace(`"treatments"`, `"treatment"`))
    result = run_command("plan farm")
    expect result.exit_code == 2 and result.stdout == "" and result.stderr.contains("treatment")
  })
}

test "a schedule that opens a gate twice at once is refused" with scenarios {
  rows = """
    in,2027-05-01 06:00,2027-05-01 10:00,1
    in,2027-05-01 09:00,2027-05-01 12:00,2
    """
  with_tool(() => {
    write_file("farm", json.encode(one_held_field()))
    write_file("gates", header + rows)
    stderr = "paddy: gates: line 3: gate in is already open for some of that time\n"
    expect run_command("check farm gates") == CommandResult { exit_code: 2, stderr }
  })
}

test "a reader that goes away ends the tool with 141" with scenarios {
  with_tool(() => {
    process = start_command("check farm gates")
    process.close_output()
    expect process.wait_for_exit(1m) == 141
  })
}
