import random
import ./helpers { is_near, one_day, run_camp, simulation_of }
import ./sample_camps { extreme, extreme_camp, one_household, random_camp, valley_and_ridge }

// The water balance

test "in any network, volumes balance and no water runs uphill" (seed: u32, step: StepMinutes) {
  (text, highest) = random_camp(seed)
  for period in [Period.settled, Period.first_days(2)] {
    outcome = run_camp(text, period, step)
    accounted = outcome.tanks.sum(tank => tank.used + tank.level - tank.opening)
    pumping_steps = period.days() * (360 / step + 10)
    expect is_near(outcome.pumped, accounted, highest.size * pumping_steps / 2)
    for at, tank in outcome.tanks {
      expect highest[at] < 30 or (tank.received, tank.dry_minutes) == (0, period.days() * 1440)
    }
  }
}

test "a run may be off by half a milliliter for each block and step of pumping, and no more" {
  // There are 2 blocks, and 48 steps of pumping on each of 3 days.
  run = simulation_of(valley_and_ridge, :first_days(3))
  sign = each(1, -1)
  expect run.check_balance(run.steps, 1000, 1000 + sign * 144) succeeds
  expect run.check_balance(run.steps, 1000, 1000 + sign * 145) fails Unbalanced {}
}

test "volumes balance at the ends of every range" (seed: u32, period: Period) {
  var rng = random.new(seed)
  expect run_camp(extreme_camp(edit rng), period, step: 60) succeeds
}

// Adding the loads

test "the plan is made for the period that's reported on" {
  // The pipes bring 600 L a day, but only 60 L of that is used on the first.
  text = "{one_household("23:00-24:00", 5000)}\ntankers loads=99 size=100 at=12:00"
  expect [one_day, :first_days(2), :settled].map(period => run_camp(text, period).plan.loads)
    == [[14], [12], [9]]
}

test "a load goes in at exactly its minute, even on the first day" {
  // The block is out of the pipes' reach, and draws a liter a minute until midnight.
  (time, minute) = each(("00:00", 0), ("09:20", 560), ("23:59", 1439))
  text = "{one_household("06:00-07:00", 2000)}\ntankers loads=1 size=1500 at={time}"
  tank = run_camp(text.replace("head=10", "head=0"), one_day, step: 60).tanks[0]
  expect (tank.trucked, tank.used, tank.dry_minutes) == (1_500_000, (1440 - minute) * 1000, minute)
}

test "a load goes in before that minute's pumping, and shuts the float valve sooner" {
  // The tank has 180 L at 06:20, and stays full from then until 07:00.
  text = "{one_household("06:00-07:00", 500)}\ntankers loads=1 size=400 at=06:20"
  outcome = run_camp(text, one_day, step: 60)
  tank = outcome.tanks[0]
  expect (outcome.pumped, tank.trucked, tank.left_over, tank.used)
    == (240_000, 400_000, 80_000, 560_000)
}

test "a run for the search gives the same water as one for the report, if the tankers come between two steps" (
  seed: u32,
) {
  loads = each("loads=9 size=2000", "loads=3 size=20000 rest=zone")
  camp = camps.parse("{random_camp(seed).0}\ntankers {loads} at=23:00")
  for period in [Period.settled, Period.first_days(2)] {
    quick = Simulation(camp, period, 60, purpose: :search).run(camp.timetables[0])
    for at, tank in Simulation(camp, period, 60).run(camp.timetables[0]).tanks {
      expect is_near(quick.tanks[at].used, tank.used, tank.needed / 2000)
    }
  }
}

// Tankers do no harm

// This has its own idea of rounding: a fifth of the finest share that the report shows.
fn expect_no_harm(without: Outcome, trucked: Outcome) {
  for at, tank in without.tanks {
    expect trucked.tanks[at].used >= tank.used - tank.needed / 5000
  }
}

test "cutting a step for the tankers doesn't cost a block its water" {
  // `near` only has pressure while the flow to `low` is spread over the whole hour.
  text = """
    source tower head=30 max_flow=3
    pumping 06:00-07:00
    default zone=z need=35
    block near from=tower elevation=18 length=453 diameter=35 tank=1000 households=10 people=90 road=no
    block top from=near elevation=29 length=22 diameter=34 tank=50 households=25 people=282
    block low from=tower elevation=5 length=854 diameter=74 tank=200 households=51 people=216
    timetable t z=06:00-07:00
    """

  trucked = run_camp("{text}\ntankers loads=2 size=500 at=06:40", :first_days(2), step: 60)
  expect_no_harm(run_camp(text, :first_days(2), step: 60), trucked)
  expect trucked.tanks.map(tank => tank.trucked) == [0, 2_000_000, 0]
}

test "in any network, tankers follow their plan and leave no block worse off" (
  seed: u32,
  step: StepMinutes,
) {
  var rng = random.new(seed)
  text = random_camp(seed).0.replace("zone=z0", each("zone=z0", "zone=z0 road=no"))
  (loads, size) = (rng.below(12), [1, 500, 8000][rng.below(3)])
  time = clock.time_text((22 * 60 + rng.below(8 * 60)) % 1440)
  trucked_text = "{text}\ntankers loads={loads} size={size} at={time} rest={each("return", "zone")}"
  camp = camps.parse(trucked_text)
  tankers = camp.tankers else panic("the line was just added")
  for period in [Period.settled, Period.first_days(2)] {
    (without, trucked) = (run_camp(text, period, step), run_camp(trucked_text, period, step))
    expect_no_harm(without, trucked)
    expect trucked.plan == Plan(tankers, camp.blocks, without.tanks, period.days())
    expect trucked.tanks.map(tank => tank.trucked)
      == trucked.plan.loads.map(count => period.days() * count * size * 1000)
  }
}

test "at the ends of every range, volumes balance with tankers and no block is worse off" (
  seed: u32,
  period: Period,
) {
  var rng = random.new(seed)
  text = extreme_camp(edit rng)
  var line = "\ntankers rest={each("return", "zone")}"
  line += extreme(edit rng, "loads", ["0", "1", "10000"])
  line += extreme(edit rng, "size", ["1", "8000", "100000"])
  line += extreme(edit rng, "at", ["00:00", "06:01", "07:00", "23:59"])
  expect_no_harm(run_camp(text, period, step: 60), run_camp(text + line, period, step: 60))
}
