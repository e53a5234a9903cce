import random
import ./helpers { is_near, one_day, run_camp, simulation_of }
import ./lone_block
import ./sample_camps {
  camp_below, extreme, extreme_camp, one_household, random_camp, rounded_spread, valley_and_ridge,
}

test "a day matches a calculation by hand, even if the slots cut across the steps" {
  // 570 L come in. The tank is dry until 06:03, and again from 15:33.
  tank = run_camp(one_household("06:03-07:00", 1000), one_day).tanks[0]
  expect (tank.received, tank.used, tank.needed) == (570_000, 570_000, 1_440_000)
  expect is_near(tank.dry_minutes, 1440 - 570, 5)
}

test "a full tank takes only what's drawn from it" {
  outcome = run_camp(one_household("06:00-08:00", 100), one_day)
  expect (outcome.pumped, outcome.tanks[0].used) == (220_000, 220_000)
  expect outcome.tanks[0].dry_minutes == 1440 - 220
}

test "each day starts with the water that the last one left" {
  outcome = run_camp(one_household("23:00-24:00", 1000), :first_days(3))
  tank = outcome.tanks[0]
  expect (outcome.pumped, tank.used, tank.level) == (1_800_000, 1_260_000, 540_000)
}

test "a high block gets nothing until the low one has filled" {
  high_block_gets = [5000, 100].map(low_tank => {
    text = """
      source tower head=20
      pumping 06:00-10:00
      default length=10 diameter=50 zone=z households=50 people=100 need=30
      junction fork from=tower length=1000 elevation=0
      block low from=fork elevation=0 tank={low_tank}
      block high from=fork elevation=15 tank=100
      timetable t z=06:00-10:00
      """

    run_camp(text, one_day).tanks[1].received
  })

  expect high_block_gets[0] == 0 and high_block_gets[1] > 5_000_000
}

test "blocks with their own pipes match the model" (seed: u32) {
  var rng = random.new(seed), expected = List<(F64, Int)>(), hours = ""
  var text = """
    source tower head=20
    pumping 04:00-12:00
    usage 1{",1".repeat(23)}
    default from=tower diameter=25 elevation=0 households=5 people=30 need=96
    """

  for at in 0..3 {
    (lift, length, tank) = (rng.between(0, 22), rng.between(1, 3000), rng.between(0, 500))
    opens = rng.between(4, 11)
    shuts = rng.between(opens + 1, 12)
    text += "\nblock b{at} zone=z{at} height={lift} length={length} tank={tank}"
    hours += " z{at}={opens}:00-{shuts}:00"
    expected.push(lone_block.first_day(F64(lift), F64(length), F64(tank), opens, shuts))
  }

  outcome = run_camp("{text}\ntimetable t{hours}", one_day, step: 1)
  for at, (used, dry) in expected {
    // Each of up to 480 steps is rounded to a milliliter, which can tip one minute.
    expect (F64(outcome.tanks[at].used) / 1000.0 - used).abs() <= 0.25
    expect is_near(outcome.tanks[at].dry_minutes, dry, 1)
  }
}

test "in any network, volumes balance and no water runs uphill" (seed: u32, step: StepMinutes) {
  (text, highest) = random_camp(seed)
  for period in [Period.settled, Period.first_days(2)] {
    outcome = run_camp(text, period, step)
    accounted = outcome.tanks.sum(tank => tank.used + tank.level - tank.opening)
    pumping_steps = period.days() * (360 / step + 10)
    expect is_near(outcome.pumped, accounted, highest.size * pumping_steps / 2)
    for at, tank in outcome.tanks {
      expect highest[at] < 30 or (tank.received, tank.dry_minutes) == (0, period.days() * 1440)
    }
  }
}

test "the flows settle when a pipe's is at the very edge of a trickle" {
  text = """
    pumping 06:00-08:00
    source n0 head=9000 max_flow=0.001
    default zone=z elevation=8990 people=300 need=1000 tank=1000 inlet=0.1
    block n1 from=n0 length=100000 diameter=5 households=100000 people=100000
    block n2 from=n0 length=0.1 diameter=100 households=50
    block n3 from=n2 length=100 diameter=5000 households=1 people=1 tank=0 inlet=10 elevation=-1000
    block n4 from=n1 length=0.1 diameter=5 households=100000 need=35 tank=0
    block n5 from=n3 length=100 diameter=5000 households=50 need=0.1 inlet=10000
    timetable t z=06:00-08:00
    """

  expect run_camp(text, one_day, step: 60).tanks.map(tank => tank.received) == [0, 0, 7200, 0, 0]
}

test "the flows settle when a rise is a hair below the source" {
  text = """
    pumping 06:00-08:00
    source n0 head=9000 max_flow=19769.696
    default zone=z elevation=8999 households=1 people=1 need=35 tank=1000
    block n1 from=n0 length=12941.958 diameter=52.356 households=100000 inlet=891.251
    default people=300 elevation=8999.999999999998
    block n2 from=n0 length=0.121 diameter=2648.317 inlet=1023.293
    block n3 from=n2 length=0.134 diameter=190.533 elevation=8998 people=1 tank=0 inlet=30.2
    block n4 from=n3 length=44.259 diameter=396.251 elevation=8999 inlet=0.376
    timetable t z=06:00-08:00
    """

  is_fed = run_camp(text, one_day, step: 60).tanks.map(tank => tank.received > 0)
  expect is_fed == [true, false, false, false]
}

test "the flows settle when a wide pipe crosses a rise just below a high source" {
  text = """
    pumping 07:30-21:00 slot=30
    source n0 head=9000
    default zone=z need=1000
    block n1 from=n0 elevation=8000 length=6000 diameter=600 smoothness=40 households=100000 people=400 need=3.73 tank=1000
    block n2 from=n1 elevation=8999.999998 length=0.4 diameter=5000 households=5000 people=600 tank=100000
    block n3 from=n2 elevation=8990 length=0.2 diameter=5 households=20 people=1 tank=0
    timetable t z=07:30-21:00
    """

  expect run_camp(text, :settled, step: 30).tanks.map(tank => tank.received > 0)
    == [true, false, true]
}

test "a camp settles on the same answer at any height above the sea" (seed: u32) {
  expect run_camp(camp_below(each(-400.0, 672.3, 9000.0), seed), :settled, step: 60)
    == run_camp(camp_below(0.0, seed), :settled, step: 60)
}

test "a run may be off by half a milliliter for each block and step of pumping, and no more" {
  // There are 2 blocks, and 48 steps of pumping on each of 3 days.
  run = simulation_of(valley_and_ridge, :first_days(3))
  sign = each(1, -1)
  expect run.check_balance(run.steps, 1000, 1000 + sign * 144) succeeds
  expect run.check_balance(run.steps, 1000, 1000 + sign * 145) fails Unbalanced {}
}

test "volumes balance at the ends of every range" (seed: u32, period: Period) {
  var rng = random.new(seed)
  expect run_camp(extreme_camp(edit rng), period, step: 60) succeeds
}

test "so they do with tankers, and no block is worse off" (seed: u32, period: Period) {
  var rng = random.new(seed)
  text = extreme_camp(edit rng)
  var line = "\ntankers rest={each("return", "zone")}"
  line += extreme(edit rng, "loads", ["0", "1", "10000"])
  line += extreme(edit rng, "size", ["1", "8000", "100000"])
  line += extreme(edit rng, "at", ["00:00", "06:01", "07:00", "23:59"])
  expect_no_harm(run_camp(text, period, step: 60), run_camp(text + line, period, step: 60))
}

test "a household with no tank isn't dry while water is at its tap" {
  text = one_household("00:00-24:00", 0).replace("usage 1,1,1", "usage 0,0,0")
  expect run_camp(text, :settled).tanks[0].dry_minutes == 0
}

test "with no tank, the dry hours are those without water, whenever it's drawn" (seed: u32) {
  var rng = random.new(seed)
  weights = List.filled_by(23, _ => "{rng.below(2)}").join(",")
  (opens, height) = (rng.between(2, 21), rng.between(8, 11))
  shuts = rng.between(opens + 1, 22)
  text = """
    source tower head=10
    pumping 02:00-22:00
    usage {weights},1
    default from=tower length=1 diameter=500 elevation=0 households=1 people=2 need=35
    block A zone=z tank=0 height={height}
    timetable t z={opens}:00-{shuts}:00
    """

  hours_with_water = if height < 10 { shuts - opens } else { 0 }
  expect run_camp(text, :settled, step: 30).tanks[0].dry_minutes == 60 * (24 - hours_with_water)
}

test "a load goes in at exactly its minute, even on the first day" {
  // The block is out of the pipes' reach, and draws a liter a minute until midnight.
  (time, minute) = each(("00:00", 0), ("09:20", 560), ("23:59", 1439))
  text = "{one_household("06:00-07:00", 2000)}\ntankers loads=1 size=1500 at={time}"
  tank = run_camp(text.replace("head=10", "head=0"), one_day, step: 60).tanks[0]
  expect (tank.trucked, tank.used, tank.dry_minutes) == (1_500_000, (1440 - minute) * 1000, minute)
}

test "a load goes in before that minute's pumping, and shuts the float valve sooner" {
  // The tank has 180 L at 06:20, and stays full from then until 07:00.
  text = "{one_household("06:00-07:00", 500)}\ntankers loads=1 size=400 at=06:20"
  outcome = run_camp(text, one_day, step: 60)
  tank = outcome.tanks[0]
  expect (outcome.pumped, tank.trucked, tank.left_over, tank.used)
    == (240_000, 400_000, 80_000, 560_000)
}

test "the plan is made for the period that's reported on" {
  // The pipes bring 600 L a day, but only 60 L of that is used on the first.
  text = "{one_household("23:00-24:00", 5000)}\ntankers loads=99 size=100 at=12:00"
  expect [one_day, :first_days(2), :settled].map(period => run_camp(text, period).plan.loads)
    == [[14], [12], [9]]
}

// This has its own idea of rounding: a fifth of the finest share that the report shows.
fn expect_no_harm(without: Outcome, trucked: Outcome) {
  for at, tank in without.tanks {
    expect trucked.tanks[at].used >= tank.used - tank.needed / 5000
  }
}

test "cutting a step for the tankers doesn't cost a block its water" {
  // `near` only has pressure while the flow to `low` is spread over the whole hour.
  text = """
    source tower head=30 max_flow=3
    pumping 06:00-07:00
    default zone=z need=35
    block near from=tower elevation=18 length=453 diameter=35 tank=1000 households=10 people=90 road=no
    block top from=near elevation=29 length=22 diameter=34 tank=50 households=25 people=282
    block low from=tower elevation=5 length=854 diameter=74 tank=200 households=51 people=216
    timetable t z=06:00-07:00
    """

  trucked = run_camp("{text}\ntankers loads=2 size=500 at=06:40", :first_days(2), step: 60)
  expect_no_harm(run_camp(text, :first_days(2), step: 60), trucked)
  expect trucked.tanks.map(tank => tank.trucked) == [0, 2_000_000, 0]
}

test "in any network, tankers follow their plan and leave no block worse off" (
  seed: u32,
  step: StepMinutes,
) {
  var rng = random.new(seed)
  text = random_camp(seed).0.replace("zone=z0", each("zone=z0", "zone=z0 road=no"))
  (loads, size) = (rng.below(12), [1, 500, 8000][rng.below(3)])
  time = clock.time_text((22 * 60 + rng.below(8 * 60)) % 1440)
  trucked_text = "{text}\ntankers loads={loads} size={size} at={time} rest={each("return", "zone")}"
  camp = camps.parse(trucked_text)
  tankers = camp.tankers else panic("the line was just added")
  for period in [Period.settled, Period.first_days(2)] {
    (without, trucked) = (run_camp(text, period, step), run_camp(trucked_text, period, step))
    expect_no_harm(without, trucked)
    expect trucked.plan == Plan(tankers, camp.blocks, without.tanks, period.days())
    expect trucked.tanks.map(tank => tank.trucked)
      == trucked.plan.loads.map(count => period.days() * count * size * 1000)
  }
}

test "a run for the search gives the same water as one for the report, if the tankers come between two steps" (
  seed: u32,
) {
  loads = each("loads=9 size=2000", "loads=3 size=20000 rest=zone")
  camp = camps.parse("{random_camp(seed).0}\ntankers {loads} at=23:00")
  for period in [Period.settled, Period.first_days(2)] {
    quick = Simulation(camp, period, 60, purpose: :search).run(camp.timetables[0])
    for at, tank in Simulation(camp, period, 60).run(camp.timetables[0]).tanks {
      expect is_near(quick.tanks[at].used, tank.used, tank.needed / 2000)
    }
  }
}

test "in any network, each zone's trucked water is counted once, and stays off bad roads" (
  seed: u32,
  step: StepMinutes,
) {
  var rng = random.new(seed)
  time = clock.time_text((22 * 60 + rng.below(8 * 60)) % 1440)
  line = "tankers loads={rng.between(1, 6)} size={rng.between(500, 50_000)} at={time} rest=zone"
  text = "{random_camp(seed).0.replace("block n2 ", "block n2 road=no ")}\n{line}"
  blocks = camps.parse(text).blocks
  for period in [Period.settled, Period.first_days(3)] {
    outcome = run_camp(text, period, step)
    var unaccounted = [0, 0]
    for at, tank in outcome.tanks {
      kept = tank.used + tank.level - tank.opening - tank.received
      unaccounted[blocks[at].zone] += tank.trucked - kept
      expect blocks[at].has_road or kept == 0
    }

    expect unaccounted.all(volume => volume >= 0) and unaccounted.sum() == outcome.returned()
  }
}

test "a block that the pipes serve fully takes its turn, and then draws less from them" {
  // A has drawn 120 L from its full tank when the load comes, and B has room for 100 L of that
  // load.
  text = """
    {one_household("00:00-10:00", 1000)}
    block B from=A length=1 diameter=50 elevation=20 zone=z households=1 people=1 need=500 tank=100
    tankers loads=1 size=500 at=12:00 rest=zone
    """

  outcome = run_camp(text, :settled)
  expect outcome.tanks.map(tank => tank.from_neighbors) == [120_000, 0]
  expect (outcome.pumped, outcome.returned()) == (1_320_000, 280_000)
}
