// These tests run the real main on a simulated machine.
import server/scenarios { CommandResult, run_command }
import ./helpers { hillside }
import ./statements

fn with_tool(scene: fn()) {
  scenarios.run(main, autostart: false, files: [("camp", hillside)], scene)
}

test "a camp is read from a file or from standard input" with scenarios {
  with_tool(() => {
    printed = run_command("camp")
    expect printed.exit_code == 0 and printed.stderr == ""
    expect printed.stdout.contains("over 3 days, after 4 days of warm-up")
    expect run_command("-", input: hillside) == printed
  })
}

test "the options set the period" with scenarios {
  with_tool(() => {
    expect run_command("camp --days 1 --warm-up 0").stdout.contains("over 1 day, after 0 days")
    expect run_command("camp --step 60").stdout != run_command("camp").stdout
    for wrong in ["", "camp --days 0", "camp --warm-up -1", "camp --step 61"] {
      expect run_command(wrong).exit_code == 2
    }
  })
}

test "a failure prints one line, and no report" with scenarios {
  with_tool(() => {
    expect run_command("x")
      == CommandResult { exit_code: 2, stderr: "fair-hours: \"x\": no such file or folder\n" }
    expect run_command("-", input: "")
      == CommandResult { exit_code: 1, stderr: "fair-hours: there's no \"source\" line\n" }
    expect run_command("-", input: "{hillside}\njunction j")
      == CommandResult { exit_code: 1, stderr: "fair-hours: line 7: from= is missing\n" }

    scenarios.write_file("binary", [u8(0xff)])
    expect run_command("binary")
      == CommandResult { exit_code: 1, stderr: "fair-hours: the camp's file isn't UTF-8 text\n" }
  })
}

// Changes one byte of a valid file, or cuts the file off there.
test "a damaged file is refused or reported on" (position: u16, new_byte: u8?) {
  var bytes = concat([hillside, "\ntimetable t low=06:00-07:00 high=07:00-10:00"])
  at = Int(position) % bytes.size
  if new_byte is some(byte) { bytes[at] = byte } else { bytes.truncate(at) }

  camp = camps.parse(bytes.utf8_lossy()) catch statements.Mistake(_) { return }
  period = Period { warm_up: 0, days: 1, step: 60 }
  expect report.text(camp, period, comparison.compare(Simulation(camp, period)))
    .contains("Water balance")
}
