// These tests run the real main on a simulated machine.
import server/scenarios { CommandResult, run_command }
import ./helpers { hillside }
import ./statements

fn with_tool(scene: fn()) {
  scenarios.run(main, autostart: false, files: [("camp", hillside)], scene)
}

test "a camp is read from a file or from standard input" with scenarios {
  with_tool(() => {
    printed = run_command("camp")
    expect printed.exit_code == 0 and printed.stderr == ""
    expect printed.stdout.contains("a day in the long run")
    expect run_command("-", input: hillside) == printed
  })
}

test "the options set the period" with scenarios {
  with_tool(() => {
    expect run_command("camp --from-empty 7").stdout.contains("the first 7 days from empty")
    expect run_command("camp --step 60").stdout != run_command("camp").stdout
    for wrong in ["", "camp --from-empty 0", "camp --from-empty 367", "camp --step 61"] {
      expect run_command(wrong).exit_code == 2
    }
  })
}

test "a failure prints one line, and no report" with scenarios {
  with_tool(() => {
    expect run_command("x")
      == CommandResult { exit_code: 2, stderr: "fair-hours: \"x\": no such file or folder\n" }
    expect run_command("-", input: "")
      == CommandResult { exit_code: 1, stderr: "fair-hours: there's no \"source\" line\n" }
    expect run_command("-", input: "{hillside}\njunction j")
      == CommandResult { exit_code: 1, stderr: "fair-hours: line 7: from= is missing\n" }

    scenarios.write_file("binary", [u8(0xff)])
    expect run_command("binary")
      == CommandResult { exit_code: 1, stderr: "fair-hours: the camp's file isn't UTF-8 text\n" }
  })
}

// Changes one byte of a valid file, or cuts the file off there.
test "a damaged file is refused or reported on" (position: u16, new_byte: u8?) {
  var bytes = concat([hillside, "\ntimetable t low=06:00-07:00 high=07:00-10:00"])
  at = Int(position) % bytes.size
  if new_byte is some(byte) { bytes[at] = byte } else { bytes.truncate(at) }

  camp = camps.parse(bytes.utf8_lossy()) catch statements.Mistake(_) { return }
  period = Period.settled
  expect report.text(camp, period, comparison.compare(Simulation(camp, period, 60), tries: 4))
    .contains("Water balance")
}

test "the search's timetable is listed only if it's the fairest" with scenarios {
  with_tool(() => {
    expect run_command("camp").stdout.contains("1. best found")
    expect not run_command("camp --tries 0").stdout.contains("best found")
  })
}
