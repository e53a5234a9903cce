import random
import ./helpers { is_near, one_day, run_camp, simulation_of }
import ./lone_block
import ./model { Delivery, Model }
import ./sample_camps {
  camp_below, extreme, extreme_camp, one_household, random_camp, rounded_spread, valley_and_ridge,
}

test "a day matches a calculation by hand, even if the slots cut across the steps" {
  // 570 L come in. The tank is dry until 06:03, and again from 15:33.
  tank = run_camp(one_household("06:03-07:00", 1000), one_day).tanks[0]
  expect (tank.received, tank.used, tank.needed) == (570_000, 570_000, 1_440_000)
  expect is_near(tank.dry_minutes, 1440 - 570, 5)
}

test "a full tank takes only what's drawn from it" {
  outcome = run_camp(one_household("06:00-08:00", 100), one_day)
  expect (outcome.pumped, outcome.tanks[0].used) == (220_000, 220_000)
  expect outcome.tanks[0].dry_minutes == 1440 - 220
}

test "each day starts with the water that the last one left" {
  outcome = run_camp(one_household("23:00-24:00", 1000), :first_days(3))
  tank = outcome.tanks[0]
  expect (outcome.pumped, tank.used, tank.level) == (1_800_000, 1_260_000, 540_000)
}

test "a settled day ends as it began" {
  outcome = run_camp(one_household("23:00-24:00", 1000), :settled)
  tank = outcome.tanks[0]
  expect (outcome.pumped, tank.opening, tank.used, tank.level)
    == (600_000, 540_000, 600_000, 540_000)
}

test "a tank that would take decades to fill is full on the settled day" {
  tank = run_camp(one_household("21:35-24:00", 100_000), :settled).tanks[0]
  expect (tank.level, tank.received, tank.dry_minutes) == (100_000_000, 1_440_000, 0)
}

test "a high block gets nothing until the low one has filled" {
  high_block_gets = [5000, 100].map(low_tank => {
    text = """
      source tower head=20
      pumping 06:00-10:00
      default length=10 diameter=50 zone=z households=50 people=100 need=30
      junction fork from=tower length=1000 elevation=0
      block low from=fork elevation=0 tank={low_tank}
      block high from=fork elevation=15 tank=100
      timetable t z=06:00-10:00
      """

    run_camp(text, one_day).tanks[1].received
  })

  expect high_block_gets[0] == 0 and high_block_gets[1] > 5_000_000
}

test "blocks with their own pipes match the model" (seed: u32) {
  var rng = random.new(seed), expected = List<(F64, Int)>(), hours = ""
  var text = """
    source tower head=20
    pumping 04:00-12:00
    usage 1{",1".repeat(23)}
    default from=tower diameter=25 elevation=0 households=5 people=30 need=96
    """

  for at in 0..3 {
    (lift, length, tank) = (rng.between(0, 22), rng.between(1, 3000), rng.between(0, 500))
    opens = rng.between(4, 11)
    shuts = rng.between(opens + 1, 12)
    text += "\nblock b{at} zone=z{at} height={lift} length={length} tank={tank}"
    hours += " z{at}={opens}:00-{shuts}:00"
    expected.push(lone_block.first_day(F64(lift), F64(length), F64(tank), opens, shuts))
  }

  outcome = run_camp("{text}\ntimetable t{hours}", one_day, step: 1)
  for at, (used, dry) in expected {
    // Each of up to 480 steps is rounded to a milliliter, which can tip one minute.
    expect (F64(outcome.tanks[at].used) / 1000.0 - used).abs() <= 0.25
    expect is_near(outcome.tanks[at].dry_minutes, dry, 1)
  }
}

fn expect_same_as_model(seed: Int) {
  var rng = random.new(seed)
  drawn = Model.drawn(edit rng)
  outcome = run_camp(drawn.file(), :settled, step: 60)
  expect_same_day(outcome, drawn.long_run_day(Delivery { hour: 0, liters: [] }))
}

fn expect_same_day(outcome: Outcome, days: [model.Day]) {
  for at, day in days {
    // This is half of the finest share that the ranking sees.
    tank = outcome.tanks[at]
    slack = tank.needed / 2000
    expect is_near(tank.used, tanks.milliliters(day.used), slack)
    expect is_near(tank.received, tanks.milliliters(day.received), slack)
    expect is_near(tank.left_over, tanks.milliliters(day.left_over), slack)
    expect is_near(tank.from_neighbors, tanks.milliliters(day.from_neighbors), slack)
    expect is_near(tank.level, tanks.milliliters(day.level), slack)
    expect day.fewest_dry_hours * 60 <= tank.dry_minutes <= day.most_dry_hours * 60
  }
}

test "blocks that share pipes match the model on the long-run day" (seed: u32) {
  expect_same_as_model(seed)
}

test "so do a block at the very edge of the pressure, and tanks that fill very slowly" {
  expect_same_as_model(each(4068639870, 2097191))
}

test "blocks that share pipes and get loads match the model too" (seed: u32) {
  var rng = random.new(seed)
  drawn = Model.drawn(edit rng)
  (size, hour) = (rng.between(200, 8000), [0, 1, 9, 15, 23][rng.below(5)])
  text = "{drawn.file()}\ntankers loads={rng.between(1, 9)} size={size} at={hour}:00"
  outcome = run_camp(text, :settled, step: 60)
  liters = outcome.plan.loads.map(loads => loads * size)
  expect_same_day(outcome, drawn.long_run_day(Delivery { hour, liters }))
}

test "so do blocks that send the rest on to their neighbors" (seed: u32) {
  var rng = random.new(seed)
  drawn = Model.drawn(edit rng).in_zones(rng.between(1, 2))
  (size, hour) = (rng.between(200, 20_000), [0, 1, 9, 15, 23][rng.below(5)])
  text = "{drawn.file()}\ntankers loads={rng.between(1, 4)} size={size} at={hour}:00 rest=zone"
  outcome = run_camp(text, :settled, step: 60)
  liters = outcome.plan.loads.map(loads => loads * size)
  expect_same_day(outcome, drawn.long_run_day(Delivery {
    hour,
    liters,
    order: outcome.plan.receivers,
  }))
}

test "in any network, volumes balance and no water runs uphill" (seed: u32, step: StepMinutes) {
  (text, highest) = random_camp(seed)
  for period in [Period.settled, Period.first_days(2)] {
    outcome = run_camp(text, period, step)
    accounted = outcome.tanks.sum(tank => tank.used + tank.level - tank.opening)
    pumping_steps = period.days() * (360 / step + 10)
    expect is_near(outcome.pumped, accounted, highest.size * pumping_steps / 2)
    for at, tank in outcome.tanks {
      expect highest[at] < 30 or (tank.received, tank.dry_minutes) == (0, period.days() * 1440)
    }
  }
}

test "the flows settle when a pipe's is at the very edge of a trickle" {
  text = """
    pumping 06:00-08:00
    source n0 head=9000 max_flow=0.001
    default zone=z elevation=8990 people=300 need=1000 tank=1000 inlet=0.1
    block n1 from=n0 length=100000 diameter=5 households=100000 people=100000
    block n2 from=n0 length=0.1 diameter=100 households=50
    block n3 from=n2 length=100 diameter=5000 households=1 people=1 tank=0 inlet=10 elevation=-1000
    block n4 from=n1 length=0.1 diameter=5 households=100000 need=35 tank=0
    block n5 from=n3 length=100 diameter=5000 households=50 need=0.1 inlet=10000
    timetable t z=06:00-08:00
    """

  expect run_camp(text, one_day, step: 60).tanks.map(tank => tank.received) == [0, 0, 7200, 0, 0]
}

test "the flows settle when a rise is a hair below the source" {
  text = """
    pumping 06:00-08:00
    source n0 head=9000 max_flow=19769.696
    default zone=z elevation=8999 households=1 people=1 need=35 tank=1000
    block n1 from=n0 length=12941.958 diameter=52.356 households=100000 inlet=891.251
    default people=300 elevation=8999.999999999998
    block n2 from=n0 length=0.121 diameter=2648.317 inlet=1023.293
    block n3 from=n2 length=0.134 diameter=190.533 elevation=8998 people=1 tank=0 inlet=30.2
    block n4 from=n3 length=44.259 diameter=396.251 elevation=8999 inlet=0.376
    timetable t z=06:00-08:00
    """

  is_fed = run_camp(text, one_day, step: 60).tanks.map(tank => tank.received > 0)
  expect is_fed == [true, false, false, false]
}

test "the flows settle when a wide pipe crosses a rise just below a high source" {
  text = """
    pumping 07:30-21:00 slot=30
    source n0 head=9000
    default zone=z need=1000
    block n1 from=n0 elevation=8000 length=6000 diameter=600 smoothness=40 households=100000 people=400 need=3.73 tank=1000
    block n2 from=n1 elevation=8999.999998 length=0.4 diameter=5000 households=5000 people=600 tank=100000
    block n3 from=n2 elevation=8990 length=0.2 diameter=5 households=20 people=1 tank=0
    timetable t z=07:30-21:00
    """

  expect run_camp(text, :settled, step: 30).tanks.map(tank => tank.received > 0)
    == [true, false, true]
}

test "a camp settles on the same answer at any height above the sea" (seed: u32) {
  expect run_camp(camp_below(each(-400.0, 672.3, 9000.0), seed), :settled, step: 60)
    == run_camp(camp_below(0.0, seed), :settled, step: 60)
}

test "a run may be off by half a milliliter for each block and step of pumping, and no more" {
  // There are 2 blocks, and 48 steps of pumping on each of 3 days.
  run = simulation_of(valley_and_ridge, :first_days(3))
  sign = each(1, -1)
  expect run.check_balance(run.steps, 1000, 1000 + sign * 144) succeeds
  expect run.check_balance(run.steps, 1000, 1000 + sign * 145) fails Unbalanced {}
}

test "volumes balance at the ends of every range" (seed: u32, period: Period) {
  var rng = random.new(seed)
  expect run_camp(extreme_camp(edit rng), period, step: 60) succeeds
}

test "so they do with tankers, and no block is worse off" (seed: u32, period: Period) {
  var rng = random.new(seed)
  text = extreme_camp(edit rng)
  var line = "\ntankers rest={each("return", "zone")}"
  line += extreme(edit rng, "loads", ["0", "1", "10000"])
  line += extreme(edit rng, "size", ["1", "8000", "100000"])
  line += extreme(edit rng, "at", ["00:00", "06:01", "07:00", "23:59"])
  expect_no_harm(run_camp(text, period, step: 60), run_camp(text + line, period, step: 60))
}

fn expect_same_without_skipping(seed: Int, tankers: Str = "") {
  camp = camps.parse("{random_camp(seed).0}\n{tankers}")
  run = Simulation(camp, :settled, 60)
  settled = run.run(camp.timetables[0])
  var plain = Run(camp, camp.timetables[0], settled.plan, run.steps), before = List<Tank>()
  while before.map(tank => tank.level / 10) != plain.tanks.map(tank => tank.level / 10) {
    before = plain.tanks
    _ = plain.run_day()
  }

  for at, tank in settled.tanks {
    expect is_near(tank.used, plain.tanks[at].used - before[at].used, tank.needed / 1000)
  }
}

test "the settled day is the one that comes if no days are skipped" (seed: u32) {
  expect_same_without_skipping(seed)
}

test "so it is with loads" (seed: u32) {
  expect_same_without_skipping(seed, "tankers loads=9 size=2000 at={each("00:00", "12:00")}")
}

test "and when the rest is sent on" (seed: u32) {
  line = "tankers loads=3 size=20000 at={each("00:00", "12:00")} rest=zone"
  expect_same_without_skipping(seed, line)
}

test "a tank that ran dry before it gained isn't skipped ahead" {
  expect_same_without_skipping(9461)
}

test "a household with no tank isn't dry while water is at its tap" {
  text = one_household("00:00-24:00", 0).replace("usage 1,1,1", "usage 0,0,0")
  expect run_camp(text, :settled).tanks[0].dry_minutes == 0
}

test "with no tank, the dry hours are those without water, whenever it's drawn" (seed: u32) {
  var rng = random.new(seed)
  weights = List.filled_by(23, _ => "{rng.below(2)}").join(",")
  (opens, height) = (rng.between(2, 21), rng.between(8, 11))
  shuts = rng.between(opens + 1, 22)
  text = """
    source tower head=10
    pumping 02:00-22:00
    usage {weights},1
    default from=tower length=1 diameter=500 elevation=0 households=1 people=2 need=35
    block A zone=z tank=0 height={height}
    timetable t z={opens}:00-{shuts}:00
    """

  hours_with_water = if height < 10 { shuts - opens } else { 0 }
  expect run_camp(text, :settled, step: 30).tanks[0].dry_minutes == 60 * (24 - hours_with_water)
}

test "the settled day begins with the last drops that the day before left" {
  // A tenth of a liter is left at midnight, and nobody draws it until 03:00.
  text = one_household("23:00-24:00", 0)
    .replace("tank=0", "tank=0.1")
    .replace("usage 1,1,1", "usage 0,0,0")
  expect run_camp(text, :settled).tanks[0].dry_minutes == 20 * 60
}

test "the days after the settled one have the same dry hours" (seed: u32) {
  var rng = random.new(seed)
  weights = List.filled_by(23, _ => "{rng.below(2)}").join(",")
  text = """
    source tower head=10
    pumping {rng.below(23)}:00-{rng.between(23, 24)}:00
    usage {weights},1
    default from=tower length=1 diameter=500 elevation=0 households=1 need=35
    block A zone=z people={rng.between(1, 50)} tank={F64(10).powi(rng.between(-3, 3))}
    """

  run = Simulation(camps.parse(text), :settled, 60)
  timetable = Timetable("t", [List.filled(run.camp.slots.count(), true)])
  settled = run.run(timetable).tanks[0]
  no_loads = Plan.empty(1)
  var later = Run(run.camp, timetable, no_loads, run.steps)
  later.restart_at([settled.level])
  _ = later.run_days(2)
  expect later.tanks[0].dry_minutes == 2 * settled.dry_minutes
}

// The pump could meet every need, but each block gets nothing until all those below it are full.
fn expect_staircase_fills(block_count: Int, opens: Int) {
  hours = "{opens}:00-{opens + 1}:00"
  var text = """
    source n0 head=900 max_flow={F64(block_count) / 100.0}
    pumping {hours}
    default zone=z length=10 diameter=400 households=1 people=1 need=35 tank=100000 inlet=10000
    """

  for at in 1..=block_count { text += "\nblock n{at} from=n{at / 2} elevation={at}" }

  outcome = run_camp("{text}\ntimetable t z={hours}", :settled, step: 60)
  expect outcome.tanks.all(tank => tank.dry_minutes == 0)
}

test "600 blocks settle, though they fill one after another" { expect_staircase_fills(600, 6) }

test "so does any number of them, whenever the pump runs" {
  expect_staircase_fills(each(1, 30, 800), each(0, 23))
}

test "a load goes in at exactly its minute, even on the first day" {
  // The block is out of the pipes' reach, and draws a liter a minute until midnight.
  (time, minute) = each(("00:00", 0), ("09:20", 560), ("23:59", 1439))
  text = "{one_household("06:00-07:00", 2000)}\ntankers loads=1 size=1500 at={time}"
  tank = run_camp(text.replace("head=10", "head=0"), one_day, step: 60).tanks[0]
  expect (tank.trucked, tank.used, tank.dry_minutes) == (1_500_000, (1440 - minute) * 1000, minute)
}

test "a load goes in before that minute's pumping, and shuts the float valve sooner" {
  // The tank has 180 L at 06:20, and stays full from then until 07:00.
  text = "{one_household("06:00-07:00", 500)}\ntankers loads=1 size=400 at=06:20"
  outcome = run_camp(text, one_day, step: 60)
  tank = outcome.tanks[0]
  expect (outcome.pumped, tank.trucked, tank.left_over, tank.used)
    == (240_000, 400_000, 80_000, 560_000)
}

test "the plan is made for the period that's reported on" {
  // The pipes bring 600 L a day, but only 60 L of that is used on the first.
  text = "{one_household("23:00-24:00", 5000)}\ntankers loads=99 size=100 at=12:00"
  expect [one_day, :first_days(2), :settled].map(period => run_camp(text, period).plan.loads)
    == [[14], [12], [9]]
}

test "a tank that a load would take decades to fill is full on the settled day" {
  text = "{one_household("06:00-07:00", 100_000)}\ntankers loads=1 size=841 at=12:00"
  tank = run_camp(text, :settled).tanks[0]
  expect (tank.level, tank.left_over, tank.dry_minutes) == (99_280_000, 1000, 0)
}

// This has its own idea of rounding: a fifth of the finest share that the report shows.
fn expect_no_harm(without: Outcome, trucked: Outcome) {
  for at, tank in without.tanks {
    expect trucked.tanks[at].used >= tank.used - tank.needed / 5000
  }
}

test "cutting a step for the tankers doesn't cost a block its water" {
  // `near` only has pressure while the flow to `low` is spread over the whole hour.
  text = """
    source tower head=30 max_flow=3
    pumping 06:00-07:00
    default zone=z need=35
    block near from=tower elevation=18 length=453 diameter=35 tank=1000 households=10 people=90 road=no
    block top from=near elevation=29 length=22 diameter=34 tank=50 households=25 people=282
    block low from=tower elevation=5 length=854 diameter=74 tank=200 households=51 people=216
    timetable t z=06:00-07:00
    """

  trucked = run_camp("{text}\ntankers loads=2 size=500 at=06:40", :first_days(2), step: 60)
  expect_no_harm(run_camp(text, :first_days(2), step: 60), trucked)
  expect trucked.tanks.map(tank => tank.trucked) == [0, 2_000_000, 0]
}

test "in any network, tankers follow their plan and leave no block worse off" (
  seed: u32,
  step: StepMinutes,
) {
  var rng = random.new(seed)
  text = random_camp(seed).0.replace("zone=z0", each("zone=z0", "zone=z0 road=no"))
  (loads, size) = (rng.below(12), [1, 500, 8000][rng.below(3)])
  time = clock.time_text((22 * 60 + rng.below(8 * 60)) % 1440)
  trucked_text = "{text}\ntankers loads={loads} size={size} at={time} rest={each("return", "zone")}"
  camp = camps.parse(trucked_text)
  tankers = camp.tankers else panic("the line was just added")
  for period in [Period.settled, Period.first_days(2)] {
    (without, trucked) = (run_camp(text, period, step), run_camp(trucked_text, period, step))
    expect_no_harm(without, trucked)
    expect trucked.plan == Plan(tankers, camp.blocks, without.tanks, period.days())
    expect trucked.tanks.map(tank => tank.trucked)
      == trucked.plan.loads.map(count => period.days() * count * size * 1000)
  }
}

test "a run for the search gives the same water as one for the report, if the tankers come between two steps" (
  seed: u32,
) {
  loads = each("loads=9 size=2000", "loads=3 size=20000 rest=zone")
  camp = camps.parse("{random_camp(seed).0}\ntankers {loads} at=23:00")
  for period in [Period.settled, Period.first_days(2)] {
    quick = Simulation(camp, period, 60, purpose: :search).run(camp.timetables[0])
    for at, tank in Simulation(camp, period, 60).run(camp.timetables[0]).tanks {
      expect is_near(quick.tanks[at].used, tank.used, tank.needed / 2000)
    }
  }
}

test "in any network, each zone's trucked water is counted once, and stays off bad roads" (
  seed: u32,
  step: StepMinutes,
) {
  var rng = random.new(seed)
  time = clock.time_text((22 * 60 + rng.below(8 * 60)) % 1440)
  line = "tankers loads={rng.between(1, 6)} size={rng.between(500, 50_000)} at={time} rest=zone"
  text = "{random_camp(seed).0.replace("block n2 ", "block n2 road=no ")}\n{line}"
  blocks = camps.parse(text).blocks
  for period in [Period.settled, Period.first_days(3)] {
    outcome = run_camp(text, period, step)
    var unaccounted = [0, 0]
    for at, tank in outcome.tanks {
      kept = tank.used + tank.level - tank.opening - tank.received
      unaccounted[blocks[at].zone] += tank.trucked - kept
      expect blocks[at].has_road or kept == 0
    }

    expect unaccounted.all(volume => volume >= 0) and unaccounted.sum() == outcome.returned()
  }
}

test "a block that the pipes serve fully takes its turn, and then draws less from them" {
  // A has drawn 120 L from its full tank when the load comes, and B has room for 100 L of that
  // load.
  text = """
    {one_household("00:00-10:00", 1000)}
    block B from=A length=1 diameter=50 elevation=20 zone=z households=1 people=1 need=500 tank=100
    tankers loads=1 size=500 at=12:00 rest=zone
    """

  outcome = run_camp(text, :settled)
  expect outcome.tanks.map(tank => tank.from_neighbors) == [120_000, 0]
  expect (outcome.pumped, outcome.returned()) == (1_320_000, 280_000)
}

test "the last liters that a large block gains go on to a small one in the long run" {
  // `large` has 5 L a day to spare, and its tanks are just full on the second day.
  text = """
    source tower head=10
    pumping 06:00-08:00
    usage 1{",1".repeat(23)}
    default from=tower length=10 diameter=100 zone=z elevation=20
    block large households=5 tank=20001 people=1000 need=99.995
    block small households=1 tank=100 people=1 need=10
    timetable t z=06:00-08:00
    tankers loads=1 size=100000 at=12:00 rest=zone
    """

  expect run_camp(text, :settled).tanks[1].used == 5000
}

test "blocks settle, though one load fills them one after another" {
  var text = """
    source tower head=10
    pumping 06:00-07:00
    default from=tower zone=z length=10 diameter=50 elevation=20 households=1 people=1 need=30
    tankers loads=1 size=100000 at={each("00:00", "15:00")} rest=zone
    """

  for at in 0..400 { text += "\nblock n{at} tank=100000" }

  outcome = run_camp("{text}\ntimetable t z=06:00-07:00", :settled, step: 60)
  expect outcome.tanks.all(tank => tank.dry_minutes == 0)
  expect outcome.returned() == 88_000_000
}

// Liters a day, from a cupful to a tankful.
fn drawn_spare(edit rng: random.Rng) -> F64 { rounded_spread(edit rng, 0.2, 200.0) }

// Any block can take all of the pump's flow, and its tanks hold several days' need. So while one is
// short, the pump never slows and nothing is returned.
test "a camp whose water only just meets its need, or only just fails to, uses all that it can" (
  seed: u32,
) {
  var rng = random.new(seed), blocks = "", need = 0
  for at in 0..rng.between(2, 8) {
    people = rng.between(100, 600)
    blocks += "\nblock n{at} people={people} elevation={rng.below(20)}"
    blocks += " tank={rounded_spread(edit rng, 1000.0, 1e5)}"
    need += 35 * people
  }

  loads = rng.between(1, 4)
  size = need * rng.between(10, 60) / 100 / loads
  spare = drawn_spare(edit rng) * each(1.0, -1.0)
  hours = ["06:00-10:00", "22:00-02:00", "05:00-07:00,17:00-19:00"][rng.below(3)]
  text = """
    pumping {hours}
    source tower head=60 max_flow={(F64(need - loads * size) + spare) / 14_400.0}
    default from=tower length=100 diameter=100 zone=z need=35 households=70{blocks}
    timetable t z={hours}
    tankers loads={loads} size={size} at={rng.below(24)}:00 rest=zone
    """

  used = run_camp(text, :settled, step: 60).tanks.sum(tank => tank.used)
  expect is_near(used, tanks.milliliters(F64(need) + min(spare, 0.0)), 3500)
}

// Each junction is a rise that passes 20,000 L a day and some to spare, first to a low block and
// then to a high one in the next zone. That sends the rest of its load on to its own zone's low
// block, so the spare water takes a day for each zone to come round.
test "so does one whose spare water goes round a ring of zones" (seed: u32) {
  var rng = random.new(seed), hours = ""
  zones = rng.between(2, 8)
  var text = """
    pumping 06:00-10:00
    source tower head=50
    default length=10 diameter=100 need=35 tank=1000 households=70 people=400
    tankers loads={zones} size=8000 at=15:00 rest=zone
    """

  most_spare = drawn_spare(edit rng)
  for at in 0..zones {
    flow = (20_000.2 + most_spare * rng.float()) / 14_400.0
    length = 20.0 * 0.04.pow(4.87) / (10.67 * (flow / 140_000.0).pow(1.852))
    text += "\njunction j{at} from=tower length={length} diameter=40 elevation=30"
    text += "\nblock low{at} from=j{at} zone=z{at} elevation=0"
    text += "\nblock high{at} from=j{at} zone=z{(at + 1) % zones} elevation=10"
    hours += " z{at}=06:00-10:00"
  }

  outcome = run_camp("{text}\ntimetable t{hours}", :settled, step: 60)
  expect outcome.tanks.all(tank => tank.used == tank.needed)
}

test "a small block settles, though the solver's slack for a vast one is more than it has to spare" {
  text = """
    pumping 06:00-09:00,17:00-19:00
    source n0 head=9000 max_flow=310.498089844
    block n1 from=n0 zone=z elevation=8627.075476 length=0.213019 diameter=60.754462 need=57.221556 tank=1514.708544 inlet=2104.301209 households=1000 people=100000
    block n2 from=n1 zone=z elevation=8995.211943 length=2.820478 diameter=192.733757 need=76.883470 tank=154.150280 inlet=849.120666 households=100000 people=1
    timetable t z=06:00-09:00,17:00-19:00
    """

  expect run_camp(text, :settled, step: 60) succeeds
}

test "in a slow camp, a block that gets exactly its need is still dry until its load comes" {
  // `exact` has drawn its last drop by 13:00 on each day, however large its tanks are.
  text = """
    pumping 06:00-10:00
    source tower head=30 max_flow=1.389
    usage 1,1,1,1,1,1,1,1,1,1,1,1,1,0,0,1,1,1,1,1,1,1,1,1
    default from=tower length=100 diameter=75 zone=z need=35 tank=1000 households=70 people=400
    block low elevation=0
    block high elevation=10
    block exact elevation=40 zone=y need=20
    timetable t z=06:00-10:00 y=06:00-10:00
    tankers loads=2 size=8000 at=15:00 rest=zone
    """

  outcome = run_camp(text, :settled)
  expect outcome.tanks.map(tank => tank.dry_minutes) == [0, 0, 120]
  expect outcome.returned() == 1600
}

// In each zone, a load meets the need of `first` with a little to spare, and a slot of pumping just
// meets that of `second`. What's sent on to `second` frees as much in its slot for the zone before,
// and in the end for `small`. The large tanks are within liters of full all the while.
test "a small block gets all that any chain of larger ones has to spare" (seed: u32) {
  var rng = random.new(seed)
  (zones, people) = (rng.between(1, 5), 10 * rng.between(10, 270))
  spare = rng.between(1, 30 / zones)
  var text = """
    pumping 12:00-{12 + zones}:00
    source tower head=60 max_flow={F64(people) / 100.0}
    usage {"1,".repeat(12)}{"0,".repeat(5)}1{",1".repeat(6)}
    default from=tower length=10 diameter=200 need=36 inlet=1000
    tankers loads={zones} size={36 * people + spare} at=20:00 rest=zone
    block small zone=last elevation=20 households=1 people=1 tank=100 road=no
    default households=100 people={people}
    """

  var hours = "last=12:00-13:00"
  for at in 0..zones {
    tank = (F64(36 * people) + F64(spare) * rounded_spread(edit rng, 0.1, 10.0)) / 100.0
    text += "\nblock first{at} zone=z{at} tank={tank} elevation={if at == zones - 1 { 70 } else { 25 + 5 * at }}"
    text += "\nblock second{at} zone=z{at} tank={tank} elevation={15 - 3 * at}"
    hours += " z{at}={12 + at}:00-{min(14 + at, 12 + zones)}:00"
  }

  outcome = run_camp("{text}\ntimetable t {hours}", :settled, step: 60)
  expect is_near(outcome.tanks[0].used, zones * spare * 1000, 36)
}

test "so it does by pipe alone, however large its neighbor is" (seed: u32) {
  var rng = random.new(seed)
  people = 10.pow(rng.between(1, 5))
  spare = rounded_spread(edit rng, 0.1, 35.0)
  text = """
    pumping 23:00-24:00
    source tower head=60 max_flow={(F64(35 * people) + spare) / 3600.0}
    usage 1{",1".repeat(22)},0
    default from=tower length=10 diameter=1000 zone=z need=35 inlet=10000
    block small elevation=20 households=1 people=1 tank=100
    default tank={(F64(35 * people) + spare * rounded_spread(edit rng, 0.1, 10.0)) / 100.0}
    block large elevation=0 households=100 people={people}
    timetable t z=23:00-24:00
    """

  expect is_near(run_camp(text, :settled).tanks[0].used, tanks.milliliters(spare), 35)
}

test "a vast camp settles, though its tanks never stop wobbling by a few drops" {
  text = """
    pumping 06:00-09:00,17:00-19:00
    source n0 head=9000 max_flow=4.376362432
    block n1 from=n0 zone=z elevation=2155.326958 length=88.140778 diameter=91.875918 need=0.819556 tank=28.395662 inlet=1886.756465 households=1000 people=100000
    block n2 from=n0 zone=z elevation=8947.840023 length=27.619554 diameter=535.067464 need=12.514218 tank=10.693907 inlet=96.322677 households=1 people=100
    block n3 from=n2 zone=z elevation=8999.814155 length=178.918063 diameter=3107.980094 need=0.115137 tank=373.877715 inlet=410.218706 households=100000 people=10000
    timetable t z=06:00-09:00,17:00-19:00
    tankers rest=zone loads=1 size=100 at=19:00
    """

  expect run_camp(text, :settled, step: 60) succeeds
}
