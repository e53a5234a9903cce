import cli
import io
import system
import ./camps
import ./comparison
import ./long_run
import ./network
import ./report
import ./simulation { Days, Period, Simulation }
import ./steps { StepMinutes }

type Tries = Int where 0 <= it <= 1_000_000

// Compares valve timetables for a camp's water network, by how well the worst-served blocks do.
data Options {
  camp: cli.FileOrDash,   // the camp's file, or - for standard input
  from_empty: Days?,      // report on the first N days from empty tanks, and not on the long run
  step: StepMinutes = 5,  // minutes between solutions of the flows
  tries: Tries = 1000,    // timetables to try in search of a fairer one
}

Options is cli.Cli { camp as "CAMP" }

// Prints the message on standard error, with any control characters escaped, and returns the code.
fn complain(exit_code: u8, message: Str) -> u8 {
  io.report(exit_code, "fair-hours: {system.unquoted_line(message)}")
}

fn main() -> u8 {
  // The report is made from the whole comparison, in its order, and for the same camp and days.
  claim before report.text(shown_camp, shown_period, shown) {
    last comparison.compare(run, _) returned all
      and all == shown
      and identical(run.camp, shown_camp)
      and run.period == shown_period
  }

  options = cli.read<Options>("fair-hours") catch e { return cli.report(e) }
  bytes = io.reader_or_stdin(options.camp.path()).read_all() catch e { return complain(2, "{e}") }
  text = bytes.utf8() else return complain(1, "the camp's file isn't UTF-8 text")
  camp = camps.parse(text) catch mistake {
    place = if mistake.line is some(line) { "line {line}: " } else { "" }
    return complain(1, "{place}{mistake.message}")
  }

  period: Period = if options.from_empty is some(days) { :first_days(days) } else { :settled }
  ranked = comparison.compare(Simulation(camp, period, options.step), options.tries) catch e {
    return complain(4, match e {
      network.Unsettled(_) | long_run.NotFound(_) => "the simulation didn't settle on an answer"
      simulation.Unbalanced(_) => "the water pumped doesn't match the tanks' books, which is a bug"
    })
  }

  io.write_stdout(report.text(camp, period, ranked)) catch e {
    return complain(3, "the report is incomplete: {e}")
  }

  0
}
