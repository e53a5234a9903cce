import cli
import io
import system
import ./camps
import ./comparison
import ./report
import ./simulation { Days, Period, Simulation, StepMinutes, WarmUpDays }

// Compares valve timetables for a camp's water network, by how well the worst-served blocks do.
data Options {
  camp: cli.FileOrDash,     // the camp's file, or - for standard input
  days: Days = 3,           // days to report on
  warm_up: WarmUpDays = 4,  // days to run before those, from empty tanks
  step: StepMinutes = 5,    // minutes between solutions of the flows
}

Options is cli.Cli { camp as "CAMP" }

// Prints the message on standard error, with any control characters escaped, and returns the code.
fn complain(exit_code: u8, message: Str) -> u8 {
  io.report(exit_code, "fair-hours: {system.unquoted_line(message)}")
}

fn main() -> u8 {
  options = cli.read<Options>("fair-hours") catch e { return cli.report(e) }
  bytes = io.reader_or_stdin(options.camp.path()).read_all() catch e { return complain(2, "{e}") }
  text = bytes.utf8() else return complain(1, "the camp's file isn't UTF-8 text")
  camp = camps.parse(text) catch mistake {
    place = if mistake.line is some(line) { "line {line}: " } else { "" }
    return complain(1, "{place}{mistake.message}")
  }

  period = Period { warm_up: options.warm_up, days: options.days, step: options.step }
  ranked = comparison.compare(Simulation(camp, period)) catch _ {
    return complain(4, "the network's flows couldn't be solved")
  }

  io.write_stdout(report.text(camp, period, ranked)) catch e {
    return complain(3, "the report is incomplete: {e}")
  }

  0
}
