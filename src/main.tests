// These tests run the real main on a simulated machine.
import server/scenarios { CommandResult, run_command }
import ./sample_camps { valley_and_ridge }
import ./statements

fn with_tool(scene: fn()) {
  scenarios.run(main, autostart: false, files: [("camp", valley_and_ridge)], scene)
}

const small_pump = """
  pumping 06:00-08:00
  source S head=50 max_flow=0.5
  usage 1,1,1,1,1,1,1,1,1,1,1,1,1,1,1,1,1,1,1,1,1,1,1,1
  default from=S length=10 diameter=100 households=10 tank=1000 need=24 zone=z
  """

fn expect_printed(options: Str, camp: Str, report_text: Str) {
  with_tool(() => {
    expect run_command("- {options}", input: "{camp}\n")
      == CommandResult { exit_code: 0, stdout: "{report_text}\n" }
  })
}

fn expect_report(options: Str, lines: Str, report_text: Str) {
  expect_printed(options, "{small_pump}\n{lines}", report_text)
}

// The command line

test "a camp is read from a file or from standard input" with scenarios {
  with_tool(() => {
    printed = run_command("camp")
    expect printed.exit_code == 0 and printed.stderr == ""
    expect printed.stdout.contains("a day in the long run")
    expect run_command("-", input: valley_and_ridge) == printed
  })
}

test "the options set the period" with scenarios {
  with_tool(() => {
    expect run_command("camp --from-empty 7").stdout.contains("the first 7 days from empty")
    expect run_command("camp --step 60").stdout != run_command("camp").stdout
    for wrong in ["", "camp --from-empty 0", "camp --from-empty 367", "camp --step 61"] {
      expect run_command(wrong).exit_code == 2
    }
  })
}

test "the search's timetable is listed only if it's the fairest" with scenarios {
  with_tool(() => {
    expect run_command("camp").stdout.contains("1. best found")
    expect not run_command("camp --tries 0").stdout.contains("best found")
  })
}

// Mistakes

test "a failure prints one line, and no report" with scenarios {
  with_tool(() => {
    expect run_command("x")
      == CommandResult { exit_code: 2, stderr: "fair-hours: \"x\": no such file or folder\n" }
    expect run_command("-", input: "")
      == CommandResult { exit_code: 1, stderr: "fair-hours: there's no \"source\" line\n" }
    expect run_command("-", input: "{valley_and_ridge}\njunction j")
      == CommandResult { exit_code: 1, stderr: "fair-hours: line 7: from= is missing\n" }

    scenarios.write_file("binary", [u8(0xff)])
    expect run_command("binary")
      == CommandResult { exit_code: 1, stderr: "fair-hours: the camp's file isn't UTF-8 text\n" }
  })
}

// Changes one byte of a valid file, or cuts the file off there.
test "a damaged file is refused or reported on" (position: u16, new_byte: u8?) {
  var bytes = concat([valley_and_ridge, "\ntimetable t low=06:00-07:00 high=07:00-10:00"])
  at = Int(position) % bytes.size
  if new_byte is some(byte) { bytes[at] = byte } else { bytes.truncate(at) }

  camp = camps.parse(bytes.utf8_lossy()) catch statements.Mistake(_) { return }
  period = Period.settled
  expect report.text(camp, period, comparison.compare(Simulation(camp, period, 60), tries: 4))
    .contains("Water balance")
}

test "a step that's too long is refused" with scenarios {
  with_tool(() => {
    expect run_command("- --step 61", input: "{small_pump}\nblock A elevation=0 people=50\n")
      == CommandResult { exit_code: 2, stderr: "fair-hours: --step must be 1 to 60 (see --help)\n" }
  })
}

test "a timetable with half a slot is refused" with scenarios {
  lines = """
    block L zone=low elevation=0 people=50
    block H zone=high elevation=20 people=100
    timetable mine low=06:00-06:30 high=07:00-08:00
    """

  with_tool(() => {
    expect run_command("-", input: "{small_pump}\n{lines}\n") == CommandResult {
      exit_code: 1,
      stderr: "fair-hours: line 7: 06:00-06:30 isn't made of whole 60-minute slots\n",
    }
  })
}

test "a mistake in the tankers line is reported with its line" with scenarios {
  with_tool(() => {
    lines = "block A elevation=0 people=50\ntankers loads=2 size=1000 at=24:00\n"
    expect run_command("-", input: "{small_pump}\n{lines}") == CommandResult {
      exit_code: 1,
      stderr: "fair-hours: line 6: at must be a time from 00:00 to 23:59, not \"24:00\"\n",
    }
  })
}

test "an unknown place for the rest of a load is reported with its line" with scenarios {
  lines = """
    tankers loads=1 size=3000 at=15:00 rest=camp
    block B elevation=60 people=50
    block C elevation=60 people=100
    """

  with_tool(() => {
    expect run_command("- --tries 0", input: "{small_pump}\n{lines}\n") == CommandResult {
      exit_code: 1,
      stderr: "fair-hours: line 5: rest must be zone or return, not \"camp\"\n",
    }
  })
}

// Pipes and timetables

test "turns go through the pumping hours as they're written, even past midnight" with scenarios {
  camp = """
    pumping 23:00-01:00,12:00-13:00 slot=30
    source S head=50 max_flow=0.5
    usage 1,1,1,1,1,1,1,1,1,1,1,1,1,1,1,1,1,1,1,1,1,1,1,1
    default from=S length=10 diameter=100 households=10 tank=1000 need=24 zone=z
    block L zone=low elevation=0 people=200
    block H zone=high elevation=20 people=100
    """

  expect_printed("--tries 0", camp, """
    300 people in 2 blocks and 2 zones.
    The pump runs 23:00-01:00,12:00-13:00, in slots of 30 minutes.
    Figures are for a day in the long run, once the tanks have settled.

    Timetables, fairest first
                      Worst block  Worst block  Worst block  Blocks  Whole camp
    Timetable            need met     L/person    dry hours   short    L/person
    1. turns by need        75.0%         18.0          6.0       2        18.0
    2. equal turns          56.2%         13.5         10.5       1        17.0
    3. all open             25.0%          6.0         18.0       1        18.0

    Valve hours
    Zone  1. turns by need  2. equal turns           3. all open
    low   23:00-01:00       23:00-00:30              23:00-01:00,12:00-13:00
    high  12:00-13:00       00:30-01:00,12:00-13:00  23:00-01:00,12:00-13:00

    Liters per person and dry hours (* marks the worst served, if it goes short)
                         Need  1. turns by need  2. equal turns    3. all open
    Block  Zone  People   L/p        L/p  dry h      L/p  dry h     L/p  dry h
    L      low      200  24.0       18.0*   6.0     13.5*  10.5    24.0    0.0
    H      high     100  24.0       18.0*   6.0     24.0    0.0     6.0*  18.0

    Water balance, in liters over 1 day
    Timetable            Pumped       Used  Added to tanks  Rounding
    1. turns by need  5,400.000  5,400.000           0.000     0.000
    2. equal turns    5,100.000  5,100.000           0.000     0.000
    3. all open       5,400.000  5,400.000           0.000     0.000
    """)
}

test "a rise, a high inlet and a lack of tanks each leave a block short" with scenarios {
  lines = """
    junction ridge elevation=50
    block behind from=ridge elevation=0 people=50
    block roof elevation=48 height=2 people=50
    block taps elevation=0 tank=0 people=100
    block tanks from=taps elevation=0 people=50
    """

  expect_report("--tries 0", lines, """
    250 people in 4 blocks and 1 zone.
    The pump runs 06:00-08:00, in slots of 60 minutes.
    Figures are for a day in the long run, once the tanks have settled.

    Timetables, fairest first
                 Worst block  Worst block  Worst block  Blocks  Whole camp
    Timetable       need met     L/person    dry hours   short    L/person
    1. all open         0.0%          0.0         24.0       3         5.6

    Valve hours
    Zone  1. all open
    z     06:00-08:00

    Liters per person and dry hours (* marks the worst served, if it goes short)
                          Need    1. all open
    Block   Zone  People   L/p     L/p  dry h
    behind  z         50  24.0     0.0*  24.0  source too low
    roof    z         50  24.0     0.0*  24.0  source too low
    taps    z        100  24.0     2.0   22.0
    tanks   z         50  24.0    24.0    0.0

    Water balance, in liters over 1 day
    Timetable       Pumped       Used  Added to tanks  Rounding
    1. all open  1,400.000  1,400.000           0.000     0.000
    """)
}

test "zones share slots when there are more zones than slots" with scenarios {
  lines = """
    block A zone=a elevation=0 people=50
    block B zone=b elevation=15 people=50
    block C zone=c elevation=30 people=100
    """

  expect_report("--tries 0", lines, """
    200 people in 3 blocks and 3 zones.
    The pump runs 06:00-08:00, in slots of 60 minutes.
    Figures are for a day in the long run, once the tanks have settled.

    Timetables, fairest first
                    Worst block  Worst block  Worst block  Blocks  Whole camp
    Timetable          need met     L/person    dry hours   short    L/person
    1. all open           50.0%         12.0         12.0       1        18.0
    2. equal turns        50.0%         12.0         12.0       2        18.0

    Valve hours
    Zone  1. all open  2. equal turns
    a     06:00-08:00  06:00-07:00
    b     06:00-08:00  06:00-07:00
    c     06:00-08:00  07:00-08:00

    Liters per person and dry hours (* marks the worst served, if it goes short)
                         Need    1. all open  2. equal turns
    Block  Zone  People   L/p     L/p  dry h      L/p  dry h
    A      a         50  24.0    24.0    0.0     24.0    0.0
    B      b         50  24.0    24.0    0.0     12.0*  12.0
    C      c        100  24.0    12.0*  12.0     18.0    6.0

    Water balance, in liters over 1 day
    Timetable          Pumped       Used  Added to tanks  Rounding
    1. all open     3,600.000  3,600.000           0.000     0.000
    2. equal turns  3,600.000  3,600.000           0.000     0.000
    """)
}

test "the search finds the one fairest timetable" with scenarios {
  camp = """
    pumping 06:00-08:00,18:00-19:00
    source S head=50 max_flow=0.5
    usage 1,1,1,1,1,1,1,1,1,1,1,1,1,1,1,1,1,1,1,1,1,1,1,1
    default from=S length=10 diameter=100 households=10 tank=1000 need=24 zone=z
    block L zone=low elevation=0 people=100 tank=150
    block H zone=high elevation=20 people=200
    """

  expect_printed("", camp, """
    300 people in 2 blocks and 2 zones.
    The pump runs 06:00-08:00,18:00-19:00, in slots of 60 minutes.
    Figures are for a day in the long run, once the tanks have settled.

    Timetables, fairest first
                      Worst block  Worst block  Worst block  Blocks  Whole camp
    Timetable            need met     L/person    dry hours   short    L/person
    1. best found           70.8%         17.0          7.0       2        18.0
    2. turns by need        66.6%         16.0          8.0       2        17.3
    3. all open             62.5%         15.0          9.0       1        18.0
    4. equal turns          37.5%          9.0         15.0       2        11.7

    Valve hours
    Zone  1. best found            2. turns by need         3. all open              4. equal turns
    low   06:00-08:00              06:00-07:00              06:00-08:00,18:00-19:00  06:00-08:00
    high  06:00-08:00,18:00-19:00  07:00-08:00,18:00-19:00  06:00-08:00,18:00-19:00  18:00-19:00

    Liters per person and dry hours (* marks the worst served, if it goes short)
                         Need  1. best found  2. turns by need    3. all open  4. equal turns
    Block  Zone  People   L/p     L/p  dry h        L/p  dry h     L/p  dry h      L/p  dry h
    L      low      100  24.0    17.0*   7.0       16.0*   8.0    24.0    0.0     17.0    7.0
    H      high     200  24.0    18.5    5.5       18.0    6.0    15.0*   9.0      9.0*  15.0

    Water balance, in liters over 1 day
    Timetable            Pumped       Used  Added to tanks  Rounding
    1. best found     5,400.000  5,400.000           0.000     0.000
    2. turns by need  5,200.000  5,200.000           0.000     0.000
    3. all open       5,400.000  5,400.000           0.000     0.000
    4. equal turns    3,500.000  3,500.000           0.000     0.000
    """)
}

// Tankers

test "blocks that the pipes can't reach share the loads" with scenarios {
  lines = """
    tankers loads=3 size=1000 at=12:00
    block A elevation=0 people=50
    block B elevation=60 people=50
    block C elevation=60 people=100
    """

  expect_report("--tries 0", lines, """
    200 people in 3 blocks and 1 zone.
    The pump runs 06:00-08:00, in slots of 60 minutes.
    Tankers bring up to 3 loads of 1,000 L at 12:00.
    Figures are for a day in the long run, once the tanks have settled.

    Timetables, fairest first
                 Worst block  Worst block  Worst block  Blocks  Whole camp  Loads   Loads
    Timetable       need met     L/person    dry hours   short    L/person   sent  wanted
    1. all open        83.3%         20.0          4.0       2        21.0      3       5

    Valve hours
    Zone  1. all open
    z     06:00-08:00

    Liters per person and dry hours (* marks the worst served, if it goes short)
                         Need           1. all open
    Block  Zone  People   L/p     L/p  dry h  loads
    A      z         50  24.0    24.0    0.0      0
    B      z         50  24.0    20.0*   4.0      1  source too low
    C      z        100  24.0    20.0*   4.0      2  source too low

    Water balance, in liters over 1 day
    Timetable       Pumped    Trucked  Returned       Used  Added to tanks  Rounding
    1. all open  1,200.000  3,000.000     0.000  4,200.000           0.000     0.000
    """)
}

test "what doesn't fit is returned, and a fuller tank takes less from the pipes" with scenarios {
  lines = """
    tankers loads=10 size=2000 at=15:00
    block A elevation=0 people=200
    block B elevation=60 people=100
    """

  expect_report("--tries 0 --step 60", lines, """
    300 people in 2 blocks and 1 zone.
    The pump runs 06:00-08:00, in slots of 60 minutes.
    Tankers bring up to 10 loads of 2,000 L at 15:00.
    Figures are for a day in the long run, once the tanks have settled.

    Timetables, fairest first
                 Worst block  Worst block  Worst block  Blocks  Whole camp  Loads   Loads
    Timetable       need met     L/person    dry hours   short    L/person   sent  wanted
    1. all open       100.0%         24.0          0.0       0        24.0      3       3

    Valve hours
    Zone  1. all open
    z     06:00-08:00

    Liters per person and dry hours (* marks the worst served, if it goes short)
                         Need           1. all open
    Block  Zone  People   L/p     L/p  dry h  loads
    A      z        200  24.0    24.0    0.0      1
    B      z        100  24.0    24.0    0.0      2  source too low

    Water balance, in liters over 1 day
    Timetable       Pumped    Trucked   Returned       Used  Added to tanks  Rounding
    1. all open  3,400.000  6,000.000  2,200.000  7,200.000           0.000     0.000
    """)
}

test "a block needs a road and tanks to get loads" with scenarios {
  lines = """
    tankers loads=9 size=500 at=00:00
    default elevation=60 people=100 road=no
    block A
    block B road=yes tank=0
    block C road=yes tank=80
    block D road=yes people=25
    """

  expect_report("--tries 0 --step 60", lines, """
    325 people in 4 blocks and 1 zone.
    The pump runs 06:00-08:00, in slots of 60 minutes.
    Tankers bring up to 9 loads of 500 L at 00:00.
    Figures are for a day in the long run, once the tanks have settled.

    Timetables, fairest first
                 Worst block  Worst block  Worst block  Blocks  Whole camp  Loads   Loads
    Timetable       need met     L/person    dry hours   short    L/person   sent  wanted
    1. all open         0.0%          0.0         24.0       3         4.3      4       4

    Valve hours
    Zone  1. all open
    z     06:00-08:00

    Liters per person and dry hours (* marks the worst served, if it goes short)
                         Need           1. all open
    Block  Zone  People   L/p     L/p  dry h  loads
    A      z        100  24.0     0.0*  24.0      0  source too low
    B      z        100  24.0     0.0*  24.0      0  source too low
    C      z        100  24.0     8.0   16.0      2  source too low
    D      z         25  24.0    24.0    0.0      2  source too low

    Water balance, in liters over 1 day
    Timetable    Pumped    Trucked  Returned       Used  Added to tanks  Rounding
    1. all open   0.000  2,000.000   600.000  1,400.000           0.000     0.000
    """)
}

test "each timetable has its own plan" with scenarios {
  lines = """
    block L zone=low elevation=0 people=150 road=no
    block H zone=high elevation=20 people=100
    tankers loads=2 size=1500 at=12:00
    """

  expect_report("--tries 0 --step 60", lines, """
    250 people in 2 blocks and 2 zones.
    The pump runs 06:00-08:00, in slots of 60 minutes.
    Tankers bring up to 2 loads of 1,500 L at 12:00.
    Figures are for a day in the long run, once the tanks have settled.

    Timetables, fairest first
                    Worst block  Worst block  Worst block  Blocks  Whole camp  Loads   Loads
    Timetable          need met     L/person    dry hours   short    L/person   sent  wanted
    1. all open          100.0%         24.0          0.0       0        24.0      2       2
    2. equal turns        50.0%         12.0         12.0       1        16.8      1       1

    Valve hours
    Zone  1. all open  2. equal turns
    low   06:00-08:00  06:00-07:00
    high  06:00-08:00  07:00-08:00

    Liters per person and dry hours (* marks the worst served, if it goes short)
                         Need           1. all open        2. equal turns
    Block  Zone  People   L/p     L/p  dry h  loads     L/p  dry h  loads
    L      low      150  24.0    24.0    0.0      0    12.0*  12.0      0
    H      high     100  24.0    24.0    0.0      2    24.0    0.0      1

    Water balance, in liters over 1 day
    Timetable          Pumped    Trucked  Returned       Used  Added to tanks  Rounding
    1. all open     3,600.000  3,000.000   600.000  6,000.000           0.000     0.000
    2. equal turns  3,600.000  1,500.000   900.000  4,200.000           0.000     0.000
    """)
}

test "fewer loads rank ahead of the operator's order" with scenarios {
  lines = """
    tankers loads=4 size=1500 at=12:00
    block L zone=low elevation=0 people=50
    block H zone=high elevation=20 people=150
    timetable mine low=06:00-07:00 high=07:00-08:00
    """

  expect_report("--tries 0 --step 60", lines, """
    200 people in 2 blocks and 2 zones.
    The pump runs 06:00-08:00, in slots of 60 minutes.
    Tankers bring up to 4 loads of 1,500 L at 12:00.
    Figures are for a day in the long run, once the tanks have settled.

    Timetables, fairest first
                 Worst block  Worst block  Worst block  Blocks  Whole camp  Loads   Loads
    Timetable       need met     L/person    dry hours   short    L/person   sent  wanted
    1. all open       100.0%         24.0          0.0       0        24.0      1       1
    2. mine           100.0%         24.0          0.0       0        24.0      2       2

    Valve hours
    Zone  1. all open  2. mine
    low   06:00-08:00  06:00-07:00
    high  06:00-08:00  07:00-08:00

    Liters per person and dry hours (* marks the worst served, if it goes short)
                         Need           1. all open               2. mine
    Block  Zone  People   L/p     L/p  dry h  loads     L/p  dry h  loads
    L      low       50  24.0    24.0    0.0      0    24.0    0.0      0
    H      high     150  24.0    24.0    0.0      1    24.0    0.0      2

    Water balance, in liters over 1 day
    Timetable       Pumped    Trucked   Returned       Used  Added to tanks  Rounding
    1. all open  3,600.000  1,500.000    300.000  4,800.000           0.000     0.000
    2. mine      3,000.000  3,000.000  1,200.000  4,800.000           0.000     0.000
    """)
}

test "loads come on the first day from empty tanks too" with scenarios {
  lines = """
    tankers loads=1 size=1700 at=09:20
    default elevation=60
    block A people=50
    block B people=75
    block C people=75
    """

  expect_report("--tries 0 --step 60 --from-empty 2", lines, """
    200 people in 3 blocks and 1 zone.
    The pump runs 06:00-08:00, in slots of 60 minutes.
    Tankers bring up to 1 load of 1,700 L at 09:20.
    Figures are for an average day in the first 2 days from empty tanks.

    Timetables, fairest first
                 Worst block  Worst block  Worst block  Blocks  Whole camp  Loads   Loads
    Timetable       need met     L/person    dry hours   short    L/person   sent  wanted
    1. all open         0.0%          0.0         24.0       3         7.0      1       5

    Valve hours
    Zone  1. all open
    z     06:00-08:00

    Liters per person and dry hours (* marks the worst served, if it goes short)
                         Need           1. all open
    Block  Zone  People   L/p     L/p  dry h  loads
    A      z         50  24.0     0.0*  24.0      0  source too low
    B      z         75  24.0    18.7    5.3      1  source too low
    C      z         75  24.0     0.0*  24.0      0  source too low

    Water balance, in liters over 2 days
    Timetable    Pumped    Trucked  Returned       Used  Added to tanks  Rounding
    1. all open   0.000  3,400.000     0.000  2,800.000         600.000     0.000
    """)
}

test "with no loads to send, the report still says how many are wanted" with scenarios {
  lines = """
    tankers loads=0 size=1000 at=12:00
    block A elevation=0 people=200
    block B elevation=60 people=100
    """

  expect_report("--tries 0 --step 60", lines, """
    300 people in 2 blocks and 1 zone.
    The pump runs 06:00-08:00, in slots of 60 minutes.
    Tankers bring up to 0 loads of 1,000 L at 12:00.
    Figures are for a day in the long run, once the tanks have settled.

    Timetables, fairest first
                 Worst block  Worst block  Worst block  Blocks  Whole camp  Loads   Loads
    Timetable       need met     L/person    dry hours   short    L/person   sent  wanted
    1. all open         0.0%          0.0         24.0       2        12.0      0       5

    Valve hours
    Zone  1. all open
    z     06:00-08:00

    Liters per person and dry hours (* marks the worst served, if it goes short)
                         Need           1. all open
    Block  Zone  People   L/p     L/p  dry h  loads
    A      z        200  24.0    18.0    6.0      0
    B      z        100  24.0     0.0*  24.0      0  source too low

    Water balance, in liters over 1 day
    Timetable       Pumped  Trucked  Returned       Used  Added to tanks  Rounding
    1. all open  3,600.000    0.000     0.000  3,600.000           0.000     0.000
    """)
}

test "loads that come partway through a step of pumping cut it in two" with scenarios {
  lines = """
    block A elevation=0 people=200 tank=100
    block B elevation=60 people=50
    tankers loads=2 size=600 at=06:30
    """

  expect_report("--tries 0 --step 60 --from-empty 1", lines, """
    250 people in 2 blocks and 1 zone.
    The pump runs 06:00-08:00, in slots of 60 minutes.
    Tankers bring up to 2 loads of 600 L at 06:30.
    Figures are for an average day in the first 1 day from empty tanks.

    Timetables, fairest first
                 Worst block  Worst block  Worst block  Blocks  Whole camp  Loads   Loads
    Timetable       need met     L/person    dry hours   short    L/person   sent  wanted
    1. all open        29.1%          7.0         17.0       2         8.0      2       4

    Valve hours
    Zone  1. all open
    z     06:00-08:00

    Liters per person and dry hours (* marks the worst served, if it goes short)
                         Need           1. all open
    Block  Zone  People   L/p     L/p  dry h  loads
    A      z        200  24.0     7.0*  17.0      1
    B      z         50  24.0    12.0   12.5      1  source too low

    Water balance, in liters over 1 day
    Timetable       Pumped    Trucked  Returned       Used  Added to tanks  Rounding
    1. all open  1,200.000  1,200.000   400.000  2,000.000           0.000     0.000
    """)
}

test "a step stays whole if cutting it for the loads would cost a block water" with scenarios {
  camp = """
    pumping 06:00-07:00
    source S head=50 max_flow=0.5
    usage 1,1,1,1,1,1,1,1,1,1,1,1,1,1,1,1,1,1,1,1,1,1,1,1
    default from=S length=10 diameter=100 households=10 tank=1000 need=24 zone=z
    block low elevation=0 people=50 tank=130 road=no
    block taps elevation=20 people=100 tank=0
    block far elevation=60 people=100
    tankers loads=1 size=2000 at=06:30
    """

  expect_printed("--tries 0 --step 60 --from-empty 1", camp, """
    250 people in 3 blocks and 1 zone.
    The pump runs 06:00-07:00, in slots of 60 minutes.
    Tankers bring up to 1 load of 2,000 L at 06:30.
    Figures are for an average day in the first 1 day from empty tanks.

    Timetables, fairest first
                 Worst block  Worst block  Worst block  Blocks  Whole camp  Loads   Loads
    Timetable       need met     L/person    dry hours   short    L/person   sent  wanted
    1. all open         4.1%          1.0         23.0       3        11.2      1       2

    Valve hours
    Zone  1. all open
    z     06:00-07:00

    Liters per person and dry hours (* marks the worst served, if it goes short)
                         Need           1. all open
    Block  Zone  People   L/p     L/p  dry h  loads
    low    z         50  24.0    18.0    6.0      0
    taps   z        100  24.0     1.0*  23.0      0
    far    z        100  24.0    18.0    6.0      1  source too low

    Water balance, in liters over 1 day
    Timetable       Pumped    Trucked  Returned       Used  Added to tanks  Rounding
    1. all open  1,450.000  2,000.000     0.000  2,800.000         650.000     0.000
    """)
}

// Sending the rest on

test "the rest of a load goes on to a neighbor" with scenarios {
  lines = """
    tankers loads=1 size=3000 at=15:00 rest=zone
    block B elevation=60 people=50
    block C elevation=60 people=100
    """

  expect_report("--tries 0", lines, """
    150 people in 2 blocks and 1 zone.
    The pump runs 06:00-08:00, in slots of 60 minutes.
    Tankers bring up to 1 load of 3,000 L at 15:00.
    What does not fit is sent on within the zone.
    Figures are for a day in the long run, once the tanks have settled.

    Timetables, fairest first
                 Worst block  Worst block  Worst block  Blocks  Whole camp  Loads   Loads
    Timetable       need met     L/person    dry hours   short    L/person   sent  wanted
    1. all open        50.0%         12.0         12.0       1        20.0      1       2

    Valve hours
    Zone  1. all open
    z     06:00-08:00

    Liters per person and dry hours (* marks the worst served, if it goes short)
                         Need           1. all open
    Block  Zone  People   L/p     L/p  dry h  loads
    B      z         50  24.0    12.0*  12.0      0  source too low
    C      z        100  24.0    24.0    0.0      1  source too low

    Water balance, in liters over 1 day
    Timetable    Pumped    Trucked  Returned       Used  Added to tanks  Rounding
    1. all open   0.000  3,000.000     0.000  3,000.000           0.000     0.000
    """)
}

test "with rest=return, the rest of a load goes back" with scenarios {
  lines = """
    tankers loads=1 size=3000 at=15:00 rest=return
    block B elevation=60 people=50
    block C elevation=60 people=100
    """

  expect_report("--tries 0", lines, """
    150 people in 2 blocks and 1 zone.
    The pump runs 06:00-08:00, in slots of 60 minutes.
    Tankers bring up to 1 load of 3,000 L at 15:00.
    Figures are for a day in the long run, once the tanks have settled.

    Timetables, fairest first
                 Worst block  Worst block  Worst block  Blocks  Whole camp  Loads   Loads
    Timetable       need met     L/person    dry hours   short    L/person   sent  wanted
    1. all open         0.0%          0.0         24.0       1        16.0      1       2

    Valve hours
    Zone  1. all open
    z     06:00-08:00

    Liters per person and dry hours (* marks the worst served, if it goes short)
                         Need           1. all open
    Block  Zone  People   L/p     L/p  dry h  loads
    B      z         50  24.0     0.0*  24.0      0  source too low
    C      z        100  24.0    24.0    0.0      1  source too low

    Water balance, in liters over 1 day
    Timetable    Pumped    Trucked  Returned       Used  Added to tanks  Rounding
    1. all open   0.000  3,000.000   600.000  2,400.000           0.000     0.000
    """)
}

test "the rest goes to the smallest share, then the larger need, then the earlier block"
    with scenarios {
  lines = """
    tankers loads=1 size=3000 at=12:00 rest=zone
    block A elevation=0 people=300
    block B elevation=60 people=50 tank=60
    block C elevation=60 people=50 tank=60
    block D elevation=60 people=100 tank=90
    block E elevation=60 people=200 tank=180
    """

  expect_report("--tries 0 --from-empty 1", lines, """
    700 people in 5 blocks and 1 zone.
    The pump runs 06:00-08:00, in slots of 60 minutes.
    Tankers bring up to 1 load of 3,000 L at 12:00.
    What does not fit is sent on within the zone.
    Figures are for an average day in the first 1 day from empty tanks.

    Timetables, fairest first
                 Worst block  Worst block  Worst block  Blocks  Whole camp  Loads   Loads
    Timetable       need met     L/person    dry hours   short    L/person   sent  wanted
    1. all open         0.0%          0.0         24.0       5         9.4      1       6

    Valve hours
    Zone  1. all open
    z     06:00-08:00

    Liters per person and dry hours (* marks the worst served, if it goes short)
                         Need           1. all open
    Block  Zone  People   L/p     L/p  dry h  loads
    A      z        300  24.0    12.0   12.0      0
    B      z         50  24.0     6.0   18.0      0  source too low
    C      z         50  24.0     0.0*  24.0      0  source too low
    D      z        100  24.0     9.0   15.0      0  source too low
    E      z        200  24.0     9.0   15.0      1  source too low

    Water balance, in liters over 1 day
    Timetable       Pumped    Trucked  Returned       Used  Added to tanks  Rounding
    1. all open  3,600.000  3,000.000     0.000  6,600.000           0.000     0.000
    """)
}

test "the rest stays in its zone, and what's still left is returned" with scenarios {
  lines = """
    tankers loads=1 size=5000 at=12:00 rest=zone
    block A elevation=0 people=50 zone=y
    block B elevation=60 people=50 zone=y
    block C elevation=60 people=50
    block D elevation=60 people=100
    """

  expect_report("--tries 0 --step 60", lines, """
    250 people in 4 blocks and 2 zones.
    The pump runs 06:00-08:00, in slots of 60 minutes.
    Tankers bring up to 1 load of 5,000 L at 12:00.
    What does not fit is sent on within the zone.
    Figures are for a day in the long run, once the tanks have settled.

    Timetables, fairest first
                    Worst block  Worst block  Worst block  Blocks  Whole camp  Loads   Loads
    Timetable          need met     L/person    dry hours   short    L/person   sent  wanted
    1. all open            0.0%          0.0         24.0       1        19.2      1       3
    2. equal turns         0.0%          0.0         24.0       1        19.2      1       3

    Valve hours
    Zone  1. all open  2. equal turns
    y     06:00-08:00  06:00-07:00
    z     06:00-08:00  07:00-08:00

    Liters per person and dry hours (* marks the worst served, if it goes short)
                         Need           1. all open        2. equal turns
    Block  Zone  People   L/p     L/p  dry h  loads     L/p  dry h  loads
    A      y         50  24.0    24.0    0.0      0    24.0    0.0      0
    B      y         50  24.0     0.0*  24.0      0     0.0*  24.0      0  source too low
    C      z         50  24.0    24.0    0.0      0    24.0    0.0      0  source too low
    D      z        100  24.0    24.0    0.0      1    24.0    0.0      1  source too low

    Water balance, in liters over 1 day
    Timetable          Pumped    Trucked   Returned       Used  Added to tanks  Rounding
    1. all open     1,200.000  5,000.000  1,400.000  4,800.000           0.000     0.000
    2. equal turns  1,200.000  5,000.000  1,400.000  4,800.000           0.000     0.000
    """)
}

test "the rest goes by the shares with the loads, and also to a block on the pipes" with scenarios {
  lines = """
    tankers loads=2 size=1500 at=15:00 rest=zone
    block A elevation=0 people=200
    block B elevation=60 people=50
    block C elevation=60 people=50 tank=100
    """

  expect_report("--tries 0", lines, """
    300 people in 3 blocks and 1 zone.
    The pump runs 06:00-08:00, in slots of 60 minutes.
    Tankers bring up to 2 loads of 1,500 L at 15:00.
    What does not fit is sent on within the zone.
    Figures are for a day in the long run, once the tanks have settled.

    Timetables, fairest first
                 Worst block  Worst block  Worst block  Blocks  Whole camp  Loads   Loads
    Timetable       need met     L/person    dry hours   short    L/person   sent  wanted
    1. all open        83.3%         20.0          4.0       2        22.0      2       3

    Valve hours
    Zone  1. all open
    z     06:00-08:00

    Liters per person and dry hours (* marks the worst served, if it goes short)
                         Need           1. all open
    Block  Zone  People   L/p     L/p  dry h  loads
    A      z        200  24.0    22.0    2.0      0
    B      z         50  24.0    24.0    0.0      1  source too low
    C      z         50  24.0    20.0*   4.0      1  source too low

    Water balance, in liters over 1 day
    Timetable       Pumped    Trucked  Returned       Used  Added to tanks  Rounding
    1. all open  3,600.000  3,000.000     0.000  6,600.000           0.000     0.000
    """)
}

test "the rest is sent on from the first day, and fills tanks over the days" with scenarios {
  lines = """
    tankers loads=2 size=2000 at=00:00 rest=zone
    block B elevation=60 people=50 tank=120
    block C elevation=60 people=100 tank=300
    """

  expect_report("--tries 0 --from-empty 2", lines, """
    150 people in 2 blocks and 1 zone.
    The pump runs 06:00-08:00, in slots of 60 minutes.
    Tankers bring up to 2 loads of 2,000 L at 00:00.
    What does not fit is sent on within the zone.
    Figures are for an average day in the first 2 days from empty tanks.

    Timetables, fairest first
                 Worst block  Worst block  Worst block  Blocks  Whole camp  Loads   Loads
    Timetable       need met     L/person    dry hours   short    L/person   sent  wanted
    1. all open       100.0%         24.0          0.0       0        24.0      2       3

    Valve hours
    Zone  1. all open
    z     06:00-08:00

    Liters per person and dry hours (* marks the worst served, if it goes short)
                         Need           1. all open
    Block  Zone  People   L/p     L/p  dry h  loads
    B      z         50  24.0    24.0    0.0      1  source too low
    C      z        100  24.0    24.0    0.0      1  source too low

    Water balance, in liters over 2 days
    Timetable    Pumped    Trucked  Returned       Used  Added to tanks  Rounding
    1. all open   0.000  8,000.000   200.000  7,200.000         600.000     0.000
    """)
}

test "a block with no road gets none of what's sent on" with scenarios {
  lines = """
    tankers loads=1 size=3000 at=15:00 rest=zone
    block B elevation=60 people=50 road=no
    block C elevation=60 people=100
    """

  expect_report("--tries 0", lines, """
    150 people in 2 blocks and 1 zone.
    The pump runs 06:00-08:00, in slots of 60 minutes.
    Tankers bring up to 1 load of 3,000 L at 15:00.
    What does not fit is sent on within the zone.
    Figures are for a day in the long run, once the tanks have settled.

    Timetables, fairest first
                 Worst block  Worst block  Worst block  Blocks  Whole camp  Loads   Loads
    Timetable       need met     L/person    dry hours   short    L/person   sent  wanted
    1. all open         0.0%          0.0         24.0       1        16.0      1       1

    Valve hours
    Zone  1. all open
    z     06:00-08:00

    Liters per person and dry hours (* marks the worst served, if it goes short)
                         Need           1. all open
    Block  Zone  People   L/p     L/p  dry h  loads
    B      z         50  24.0     0.0*  24.0      0  source too low
    C      z        100  24.0    24.0    0.0      1  source too low

    Water balance, in liters over 1 day
    Timetable    Pumped    Trucked  Returned       Used  Added to tanks  Rounding
    1. all open   0.000  3,000.000   600.000  2,400.000           0.000     0.000
    """)
}

test "a block that the pipes serve fully takes its turn at what's sent on" with scenarios {
  lines = """
    tankers loads=1 size=3000 at=15:00 rest=zone
    block A elevation=0 people=100
    block C elevation=60 people=100
    """

  expect_report("--tries 0", lines, """
    200 people in 2 blocks and 1 zone.
    The pump runs 06:00-08:00, in slots of 60 minutes.
    Tankers bring up to 1 load of 3,000 L at 15:00.
    What does not fit is sent on within the zone.
    Figures are for a day in the long run, once the tanks have settled.

    Timetables, fairest first
                 Worst block  Worst block  Worst block  Blocks  Whole camp  Loads   Loads
    Timetable       need met     L/person    dry hours   short    L/person   sent  wanted
    1. all open       100.0%         24.0          0.0       0        24.0      1       1

    Valve hours
    Zone  1. all open
    z     06:00-08:00

    Liters per person and dry hours (* marks the worst served, if it goes short)
                         Need           1. all open
    Block  Zone  People   L/p     L/p  dry h  loads
    A      z        100  24.0    24.0    0.0      0
    C      z        100  24.0    24.0    0.0      1  source too low

    Water balance, in liters over 1 day
    Timetable       Pumped    Trucked  Returned       Used  Added to tanks  Rounding
    1. all open  1,800.000  3,000.000     0.000  4,800.000           0.000     0.000
    """)
}

// The long run, with little to spare

test "a camp with a few liters a day to spare meets every need, and returns them" with scenarios {
  (options, max_flow, spare) = each(
    ("", "1.389", "1.600"),
    ("--tries 0 --step 60", "1.3891", "3.040"),
    ("", "1.3889", "0.160"),
  )
  camp = """
    pumping 06:00-10:00
    source tower head=30 max_flow={max_flow}
    default from=tower length=100 diameter=75 zone=z need=35 tank=1000 households=70 people=400
    block low elevation=0
    block high elevation=10
    tankers loads=1 size=8000 at=15:00 rest=zone
    """

  expect_printed(options, camp, """
    800 people in 2 blocks and 1 zone.
    The pump runs 06:00-10:00, in slots of 60 minutes.
    Tankers bring up to 1 load of 8,000 L at 15:00.
    What does not fit is sent on within the zone.
    Figures are for a day in the long run, once the tanks have settled.

    Timetables, fairest first
                 Worst block  Worst block  Worst block  Blocks  Whole camp  Loads   Loads
    Timetable       need met     L/person    dry hours   short    L/person   sent  wanted
    1. all open       100.0%         35.0          0.0       0        35.0      1       1

    Valve hours
    Zone  1. all open
    z     06:00-10:00

    Liters per person and dry hours (* marks the worst served, if it goes short)
                         Need           1. all open
    Block  Zone  People   L/p     L/p  dry h  loads
    low    z        400  35.0    35.0    0.0      0
    high   z        400  35.0    35.0    0.0      1

    Water balance, in liters over 1 day
    Timetable        Pumped    Trucked  Returned        Used  Added to tanks  Rounding
    1. all open  20,00{spare}  8,000.000     {spare}  28,000.000           0.000     0.000
    """)
}

test "a small block gets what a large one has to spare, once that one's tanks are full"
    with scenarios {
  (options, tank) = each(("", "131.28"), ("--tries 0", "131.27"))
  camp = """
    pumping 06:00-12:00
    source tower head=30 max_flow=3.241
    usage 1,1,1,1,1,1,1,1,1,1,1,1,1,1,1,1,1,1,1,1,1,1,1,1
    default from=tower length=10 diameter=100 zone=z need=35
    block large elevation=0 households=400 tank={tank} people=2000
    block small elevation=20 households=1 tank=100 people=1
    """

  expect_printed(options, camp, """
    2,001 people in 2 blocks and 1 zone.
    The pump runs 06:00-12:00, in slots of 60 minutes.
    Figures are for a day in the long run, once the tanks have settled.

    Timetables, fairest first
                 Worst block  Worst block  Worst block  Blocks  Whole camp
    Timetable       need met     L/person    dry hours   short    L/person
    1. all open        16.0%          5.6         20.2       1        35.0

    Valve hours
    Zone  1. all open
    z     06:00-12:00

    Liters per person and dry hours (* marks the worst served, if it goes short)
                         Need    1. all open
    Block  Zone  People   L/p     L/p  dry h
    large  z      2,000  35.0    35.0    0.0
    small  z          1  35.0     5.6*  20.2

    Water balance, in liters over 1 day
    Timetable        Pumped        Used  Added to tanks  Rounding
    1. all open  70,005.600  70,005.600           0.000     0.000
    """)
}

test "a small block gets what a chain of large ones has to spare, and the ranking follows"
    with scenarios {
  camp = """
    pumping 06:00-08:00
    source tower head=60 max_flow=20
    usage 0,0,0,0,0,0,0,0,1,1,1,1,1,1,1,1,1,1,1,1,0,0,0,0
    default from=tower length=10 diameter=200 need=36 households=400 people=2000 tank=180.01
    block A1 zone=a elevation=70
    block A2 zone=a elevation=0
    block B1 zone=b elevation=30
    block B2 zone=b elevation=0
    block small zone=c elevation=20 households=1 people=1 road=no
    timetable mine a=07:00-08:00 b=06:00-08:00 c=06:00-07:00
    tankers loads=2 size=72003 at=14:00 rest=zone
    """

  expect_printed("--tries 0", camp, """
    8,001 people in 5 blocks and 3 zones.
    The pump runs 06:00-08:00, in slots of 60 minutes.
    Tankers bring up to 2 loads of 72,003 L at 14:00.
    What does not fit is sent on within the zone.
    Figures are for a day in the long run, once the tanks have settled.

    Timetables, fairest first
                    Worst block  Worst block  Worst block  Blocks  Whole camp  Loads   Loads
    Timetable          need met     L/person    dry hours   short    L/person   sent  wanted
    1. equal turns        50.0%         18.0         16.0       2        27.0      2       4
    2. mine               16.6%          6.0         20.9       1        36.0      2       2
    3. all open           16.6%          6.0         21.9       1        36.0      2       2

    Valve hours
    Zone  1. equal turns  2. mine      3. all open
    a     06:00-07:00     07:00-08:00  06:00-08:00
    b     06:00-07:00     06:00-08:00  06:00-08:00
    c     07:00-08:00     06:00-07:00  06:00-08:00

    Liters per person and dry hours (* marks the worst served, if it goes short)
                         Need        1. equal turns               2. mine           3. all open
    Block  Zone  People   L/p     L/p  dry h  loads     L/p  dry h  loads     L/p  dry h  loads
    A1     a      2,000  36.0    36.0    0.0      1    36.0    0.0      1    36.0    0.0      1  source too low
    A2     a      2,000  36.0    18.0*  16.0      0    36.0    0.0      0    36.0    0.0      0
    B1     b      2,000  36.0    36.0    0.0      1    36.0    0.0      1    36.0    0.0      1
    B2     b      2,000  36.0    18.0*  16.0      0    36.0    0.0      0    36.0    0.0      0
    small  c          1  36.0    36.0    0.0      0     6.0*  20.9      0     6.0*  21.9      0

    Water balance, in liters over 1 day
    Timetable            Pumped      Trucked  Returned         Used  Added to tanks  Rounding
    1. equal turns   72,036.000  144,006.000     0.000  216,042.000           0.000     0.000
    2. mine         144,000.000  144,006.000     0.000  288,006.000           0.000     0.000
    3. all open     144,000.000  144,006.000     0.000  288,006.000           0.000     0.000
    """)
}
