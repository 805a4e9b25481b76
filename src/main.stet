// The command. It only reads files and prints, and the other modules are the library.
import cli
import io
import system
import ./farm { Farm }
import ./report
import ./schedule { Schedule }
import ./simulation
import ./survey

// Plans and checks gate openings for terraced rice paddies.
type Command =
  | check(farm: cli.File, schedule: cli.File)  // simulate a schedule, and check its holding periods

Command is cli.Cli

type BadInput { message: Text }
type Answer { output: Text, exit_code: u8 = 0 }

fn read_text(file: cli.File) -> Text {
  io.read_text(file.path()) catch e { fail BadInput { message: e.unquoted() } }
}

fn read_farm(file: cli.File) -> Farm {
  text = read_text(file)
  Farm.new(survey.parse(text)) catch e { fail BadInput { message: "{file}: {e}" } }
}

fn read_schedule(file: cli.File, farm: Farm) -> Schedule {
  text = read_text(file)
  schedule.parse(text, farm) catch e { fail BadInput { message: "{file}: {e}" } }
}

fn run(command: Command) -> Answer {
  match command {
    :check(farm_file, schedule_file) => {
      farm = read_farm(farm_file)
      forecast = simulation.forecast(farm, read_schedule(schedule_file, farm))
      exit_code: u8 = if forecast.keeps_holds() { 0 } else { 1 }
      Answer { output: report.of_check(farm, forecast), exit_code }
    }
  }
}

fn main() -> u8 {
  command = cli.read<Command>("paddy") catch e { return cli.report(e) }
  answer = run(command) catch e {
    return io.report(2, "paddy: {system.unquoted_line(e.message)}")
  }

  io.with_stdout(add => add(answer.output)) catch e {
    return io.report(3, "paddy: the output is incomplete: {e}")
  }

  answer.exit_code
}
