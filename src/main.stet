// The command. It only reads files and prints, and the other modules are the library.
import cli
import io
import system
import ./farm { Farm }
import ./planner
import ./report
import ./schedule { Schedule }
import ./simulation
import ./survey

// Plans and checks gate openings for terraced rice paddies.
type Command =
  | plan(farm: cli.File, PlanOptions)          // plan the gate openings, and predict the depths
  | check(farm: cli.File, schedule: cli.File)  // simulate a schedule, and check its holding periods

data PlanOptions {
  csv: Bool,  // print just the schedule, in the form that check reads
}

Command is cli.Cli

type BadInput { message: Text }
type Answer { output: Text, exit_code: u8 = 0, complaint: Text? = none }

fn read_text(file: cli.File) -> Text {
  io.read_text(file.path()) catch e { fail BadInput { message: e.unquoted() } }
}

fn read_farm(file: cli.File) -> Farm {
  text = read_text(file)
  Farm.new(survey.parse(text)) catch e { fail BadInput { message: "{file}: {e}" } }
}

fn read_schedule(file: cli.File, farm: Farm) -> Schedule {
  text = read_text(file)
  schedule.parse(text, farm) catch e { fail BadInput { message: "{file}: {e}" } }
}

fn run(command: Command) -> Answer {
  match command {
    :plan(farm_file, options) => {
      farm = read_farm(farm_file)
      plan = planner.plan(farm) catch failure {
        if options.csv {
          return Answer { output: "", exit_code: 1, complaint: "{failure}" }
        }

        return Answer { output: report.of_no_safe_plan(farm, failure), exit_code: 1 }
      }

      Answer {
        output: if options.csv { plan.schedule.to_csv(farm) } else { report.of_plan(farm, plan) },
      }
    }
    :check(farm_file, schedule_file) => {
      farm = read_farm(farm_file)
      forecast = simulation.forecast(farm, read_schedule(schedule_file, farm))
      exit_code: u8 = if forecast.keeps_holds() { 0 } else { 1 }
      Answer { output: report.of_check(farm, forecast), exit_code }
    }
  }
}

fn main() -> u8 {
  command = cli.read<Command>("paddy") catch e { return cli.report(e) }
  answer = run(command) catch e {
    return io.report(2, "paddy: {system.unquoted_line(e.message)}")
  }

  if answer.complaint is some(line) {
    return io.report(answer.exit_code, "{system.unquoted_line(line)}")
  }

  io.with_stdout(add => add(answer.output)) catch e {
    return io.report(3, "paddy: the output is incomplete: {e}")
  }

  answer.exit_code
}
