import random
import ./camps
import ./helpers { is_near, run_camp }
import ./model { Delivery, Model }
import ./plans { Plan }
import ./sample_camps { one_household, random_camp, rounded_spread }
import ./simulation { Simulation }
import ./steps { steps_of_day }
import ./tanks { Supply }
import ./timetables { Timetable }

// The settled day

test "a settled day ends as it began" {
  outcome = run_camp(one_household("23:00-24:00", 1000), :settled)
  tank = outcome.tanks[0]
  expect (outcome.pumped, tank.opening, tank.used, tank.level)
    == (600_000, 540_000, 600_000, 540_000)
}

test "the settled day begins with the last drops that the day before left" {
  // A tenth of a liter is left at midnight, and nobody draws it until 03:00.
  text = one_household("23:00-24:00", 0)
    .replace("tank=0", "tank=0.1")
    .replace("usage 1,1,1", "usage 0,0,0")
  expect run_camp(text, :settled).tanks[0].dry_minutes == 20 * 60
}

test "the days after the settled one have the same dry hours" (seed: u32) {
  var rng = random.new(seed)
  weights = List.filled_by(23, _ => "{rng.below(2)}").join(",")
  text = """
    source tower head=10
    pumping {rng.below(23)}:00-{rng.between(23, 24)}:00
    usage {weights},1
    default from=tower length=1 diameter=500 elevation=0 households=1 need=35
    block A zone=z people={rng.between(1, 50)} tank={F64(10).powi(rng.between(-3, 3))}
    """

  run = Simulation(camps.parse(text), :settled, 60)
  timetable = Timetable("t", [List.filled(run.camp.slots.count(), true)])
  settled = run.run(timetable).tanks[0]
  (no_loads, steps) = (Plan.empty(1), steps_of_day(run.camp, 60))
  var later = Run(run.camp, timetable, no_loads, steps)
  later.restart_at([settled.level])
  _ = later.run_days(2)
  expect later.tanks[0].dry_minutes == 2 * settled.dry_minutes
}

test "a vast camp settles, though its tanks never stop wobbling by a few drops" {
  text = """
    pumping 06:00-09:00,17:00-19:00
    source n0 head=9000 max_flow=4.376362432
    block n1 from=n0 zone=z elevation=2155.326958 length=88.140778 diameter=91.875918 need=0.819556 tank=28.395662 inlet=1886.756465 households=1000 people=100000
    block n2 from=n0 zone=z elevation=8947.840023 length=27.619554 diameter=535.067464 need=12.514218 tank=10.693907 inlet=96.322677 households=1 people=100
    block n3 from=n2 zone=z elevation=8999.814155 length=178.918063 diameter=3107.980094 need=0.115137 tank=373.877715 inlet=410.218706 households=100000 people=10000
    timetable t z=06:00-09:00,17:00-19:00
    tankers rest=zone loads=1 size=100 at=19:00
    """

  expect run_camp(text, :settled, step: 60) succeeds
}

// Skipping ahead

test "a tank that's short starts a later day with the water that's there" {
  var tank = Tank(100)
  tank.step(tanks.no_supply, 20, 5)
  tank.step(Supply { volume: 80, pressure: 1.0 }, 10, 5)
  expect later_level(tank) == 70
}

test "a tank that's gaining skips ahead to the day when it fills" {
  var tank = Tank(100)
  tank.step(Supply { volume: 50, pressure: 1.0 }, 10, 5)
  tank.step(tanks.no_supply, 30, 5)
  expect (tank.level, later_level(tank)) == (10, 70)
}

test "a tank that gains by its loads skips ahead to the day when one fills it" {
  var tank = Tank(100)
  _ = tank.unload(40)
  tank.step(tanks.no_supply, 30, 5)
  expect (tank.level, later_level(tank)) == (10, 70)
}

test "a tank that gains by its neighbors' water skips ahead to the day when that fills it" {
  var tank = Tank(100)
  _ = tank.top_up(40)
  tank.step(tanks.no_supply, 30, 5)
  expect (tank.level, later_level(tank)) == (10, 70)
}

test "a tank that would take decades to fill is full on the settled day" {
  tank = run_camp(one_household("21:35-24:00", 100_000), :settled).tanks[0]
  expect (tank.level, tank.received, tank.dry_minutes) == (100_000_000, 1_440_000, 0)
}

test "a tank that a load would take decades to fill is full on the settled day" {
  text = "{one_household("06:00-07:00", 100_000)}\ntankers loads=1 size=841 at=12:00"
  tank = run_camp(text, :settled).tanks[0]
  expect (tank.level, tank.left_over, tank.dry_minutes) == (99_280_000, 1000, 0)
}

fn expect_same_without_skipping(seed: Int, tankers: Str = "") {
  camp = camps.parse("{random_camp(seed).0}\n{tankers}")
  settled = Simulation(camp, :settled, 60).run(camp.timetables[0])
  steps = steps_of_day(camp, 60)
  var plain = Run(camp, camp.timetables[0], settled.plan, steps), before = List<Tank>()
  while before.map(tank => tank.level / 10) != plain.tanks.map(tank => tank.level / 10) {
    before = plain.tanks
    _ = plain.run_day()
  }

  for at, tank in settled.tanks {
    expect is_near(tank.used, plain.tanks[at].used - before[at].used, tank.needed / 1000)
  }
}

test "the settled day is the one that comes if no days are skipped" (seed: u32) {
  expect_same_without_skipping(seed)
}

test "with loads, the settled day is the one that comes if no days are skipped" (seed: u32) {
  expect_same_without_skipping(seed, "tankers loads=9 size=2000 at={each("00:00", "12:00")}")
}

test "with the rest sent on, the settled day is the one that comes if no days are skipped" (
  seed: u32,
) {
  line = "tankers loads=3 size=20000 at={each("00:00", "12:00")} rest=zone"
  expect_same_without_skipping(seed, line)
}

test "a tank that ran dry before it gained isn't skipped ahead" {
  expect_same_without_skipping(9461)
}

// Blocks that fill one after another

// The pump could meet every need, but each block gets nothing until all those below it are full.
fn expect_staircase_fills(block_count: Int, opens: Int) {
  hours = "{opens}:00-{opens + 1}:00"
  var text = """
    source n0 head=900 max_flow={F64(block_count) / 100.0}
    pumping {hours}
    default zone=z length=10 diameter=400 households=1 people=1 need=35 tank=100000 inlet=10000
    """

  for at in 1..=block_count { text += "\nblock n{at} from=n{at / 2} elevation={at}" }

  outcome = run_camp("{text}\ntimetable t z={hours}", :settled, step: 60)
  expect outcome.tanks.all(tank => tank.dry_minutes == 0)
}

test "600 blocks settle, though they fill one after another" { expect_staircase_fills(600, 6) }

test "any number of blocks that fill one after another settle, whenever the pump runs" {
  expect_staircase_fills(each(1, 30, 800), each(0, 23))
}

test "blocks settle, though one load fills them one after another" {
  var text = """
    source tower head=10
    pumping 06:00-07:00
    default from=tower zone=z length=10 diameter=50 elevation=20 households=1 people=1 need=30
    tankers loads=1 size=100000 at={each("00:00", "15:00")} rest=zone
    """

  for at in 0..400 { text += "\nblock n{at} tank=100000" }

  outcome = run_camp("{text}\ntimetable t z=06:00-07:00", :settled, step: 60)
  expect outcome.tanks.all(tank => tank.dry_minutes == 0)
  expect outcome.returned() == 88_000_000
}

// Leaps, in camps with little to spare

const capacity = 1_000_000_000_000

// A day on which the tank is filled, and then drawn down to `level`.
fn day(opening: Milliliters, level: Milliliters) -> Tank {
  var tank = Tank(capacity).starting_at(opening)
  tank.step(Supply { volume: capacity, pressure: 1.0 }, 0, 60)
  tank.step(tanks.no_supply, capacity - level, 60)
  tank
}

test "a milliliter a day soon comes to the lowest level that repeats, and only a trial passes it" (
  goal: u32,
) {
  // Above the goal, the tank loses as slowly as it gained, or all at once.
  loss = each(1, capacity)
  var approach = Approach(1), level: Milliliters = 0
  for _ in 0..5000 {
    expect level <= goal or approach.is_trying_a_leap()
    if level == goal { break }
    next = if level < goal { level + 1 } else { max(level - loss, Int(goal)) }
    level = approach.next_levels([day(level, next)])[0]
  }

  expect level == goal
}

test "a tank that runs dry only leaps if it also fills" {
  (load, leaps) = each((99, false), (100, true))
  var tank = Tank(100)
  tank.step(tanks.no_supply, 0, 60)
  _ = tank.unload(load)
  expect may_leap(tank) == leaps
}

// Liters a day, from a cupful to a tankful.
fn drawn_spare(edit rng: random.Rng) -> F64 { rounded_spread(edit rng, 0.2, 200.0) }

// Any block can take all of the pump's flow, and its tanks hold several days' need. So while one is
// short, the pump never slows and nothing is returned.
test "a camp whose water only just meets its need, or only just fails to, uses all that it can" (
  seed: u32,
) {
  var rng = random.new(seed), blocks = "", need = 0
  for at in 0..rng.between(2, 8) {
    people = rng.between(100, 600)
    blocks += "\nblock n{at} people={people} elevation={rng.below(20)}"
    blocks += " tank={rounded_spread(edit rng, 1000.0, 1e5)}"
    need += 35 * people
  }

  loads = rng.between(1, 4)
  size = need * rng.between(10, 60) / 100 / loads
  spare = drawn_spare(edit rng) * each(1.0, -1.0)
  hours = ["06:00-10:00", "22:00-02:00", "05:00-07:00,17:00-19:00"][rng.below(3)]
  text = """
    pumping {hours}
    source tower head=60 max_flow={(F64(need - loads * size) + spare) / 14_400.0}
    default from=tower length=100 diameter=100 zone=z need=35 households=70{blocks}
    timetable t z={hours}
    tankers loads={loads} size={size} at={rng.below(24)}:00 rest=zone
    """

  used = run_camp(text, :settled, step: 60).tanks.sum(tank => tank.used)
  expect is_near(used, tanks.milliliters(F64(need) + min(spare, 0.0)), 3500)
}

// Each junction is a rise that passes 20,000 L a day and some to spare, first to a low block and
// then to a high one in the next zone. That sends the rest of its load on to its own zone's low
// block, so the spare water takes a day for each zone to come round.
test "a camp whose spare water goes round a ring of zones meets every need" (seed: u32) {
  var rng = random.new(seed), hours = ""
  zones = rng.between(2, 8)
  var text = """
    pumping 06:00-10:00
    source tower head=50
    default length=10 diameter=100 need=35 tank=1000 households=70 people=400
    tankers loads={zones} size=8000 at=15:00 rest=zone
    """

  most_spare = drawn_spare(edit rng)
  for at in 0..zones {
    flow = (20_000.2 + most_spare * rng.float()) / 14_400.0
    length = 20.0 * 0.04.pow(4.87) / (10.67 * (flow / 140_000.0).pow(1.852))
    text += "\njunction j{at} from=tower length={length} diameter=40 elevation=30"
    text += "\nblock low{at} from=j{at} zone=z{at} elevation=0"
    text += "\nblock high{at} from=j{at} zone=z{(at + 1) % zones} elevation=10"
    hours += " z{at}=06:00-10:00"
  }

  outcome = run_camp("{text}\ntimetable t{hours}", :settled, step: 60)
  expect outcome.tanks.all(tank => tank.used == tank.needed)
}

test "a small block settles, though the solver's slack for a vast one is more than it has to spare" {
  text = """
    pumping 06:00-09:00,17:00-19:00
    source n0 head=9000 max_flow=310.498089844
    block n1 from=n0 zone=z elevation=8627.075476 length=0.213019 diameter=60.754462 need=57.221556 tank=1514.708544 inlet=2104.301209 households=1000 people=100000
    block n2 from=n1 zone=z elevation=8995.211943 length=2.820478 diameter=192.733757 need=76.883470 tank=154.150280 inlet=849.120666 households=100000 people=1
    timetable t z=06:00-09:00,17:00-19:00
    """

  expect run_camp(text, :settled, step: 60) succeeds
}

test "in a slow camp, a block that gets exactly its need is still dry until its load comes" {
  // `exact` has drawn its last drop by 13:00 on each day, however large its tanks are.
  text = """
    pumping 06:00-10:00
    source tower head=30 max_flow=1.389
    usage 1,1,1,1,1,1,1,1,1,1,1,1,1,0,0,1,1,1,1,1,1,1,1,1
    default from=tower length=100 diameter=75 zone=z need=35 tank=1000 households=70 people=400
    block low elevation=0
    block high elevation=10
    block exact elevation=40 zone=y need=20
    timetable t z=06:00-10:00 y=06:00-10:00
    tankers loads=2 size=8000 at=15:00 rest=zone
    """

  outcome = run_camp(text, :settled)
  expect outcome.tanks.map(tank => tank.dry_minutes) == [0, 0, 120]
  expect outcome.returned() == 1600
}

// Small blocks beside large ones

test "the last liters that a large block gains go on to a small one in the long run" {
  // `large` has 5 L a day to spare, and its tanks are just full on the second day.
  text = """
    source tower head=10
    pumping 06:00-08:00
    usage 1{",1".repeat(23)}
    default from=tower length=10 diameter=100 zone=z elevation=20
    block large households=5 tank=20001 people=1000 need=99.995
    block small households=1 tank=100 people=1 need=10
    timetable t z=06:00-08:00
    tankers loads=1 size=100000 at=12:00 rest=zone
    """

  expect run_camp(text, :settled).tanks[1].used == 5000
}

// In each zone, a load meets the need of `first` with a little to spare, and a slot of pumping just
// meets that of `second`. What's sent on to `second` frees as much in its slot for the zone before,
// and in the end for `small`. The large tanks are within liters of full all the while.
test "a small block gets all that any chain of larger ones has to spare" (seed: u32) {
  var rng = random.new(seed)
  (zones, people) = (rng.between(1, 5), 10 * rng.between(10, 270))
  spare = rng.between(1, 30 / zones)
  var text = """
    pumping 12:00-{12 + zones}:00
    source tower head=60 max_flow={F64(people) / 100.0}
    usage {"1,".repeat(12)}{"0,".repeat(5)}1{",1".repeat(6)}
    default from=tower length=10 diameter=200 need=36 inlet=1000
    tankers loads={zones} size={36 * people + spare} at=20:00 rest=zone
    block small zone=last elevation=20 households=1 people=1 tank=100 road=no
    default households=100 people={people}
    """

  var hours = "last=12:00-13:00"
  for at in 0..zones {
    tank = (F64(36 * people) + F64(spare) * rounded_spread(edit rng, 0.1, 10.0)) / 100.0
    text += "\nblock first{at} zone=z{at} tank={tank} elevation={if at == zones - 1 { 70 } else { 25 + 5 * at }}"
    text += "\nblock second{at} zone=z{at} tank={tank} elevation={15 - 3 * at}"
    hours += " z{at}={12 + at}:00-{min(14 + at, 12 + zones)}:00"
  }

  outcome = run_camp("{text}\ntimetable t {hours}", :settled, step: 60)
  expect is_near(outcome.tanks[0].used, zones * spare * 1000, 36)
}

test "a small block gets all that its neighbor has to spare by pipe, however large that one is" (
  seed: u32,
) {
  var rng = random.new(seed)
  people = 10.pow(rng.between(1, 5))
  spare = rounded_spread(edit rng, 0.1, 35.0)
  text = """
    pumping 23:00-24:00
    source tower head=60 max_flow={(F64(35 * people) + spare) / 3600.0}
    usage 1{",1".repeat(22)},0
    default from=tower length=10 diameter=1000 zone=z need=35 inlet=10000
    block small elevation=20 households=1 people=1 tank=100
    default tank={(F64(35 * people) + spare * rounded_spread(edit rng, 0.1, 10.0)) / 100.0}
    block large elevation=0 households=100 people={people}
    timetable t z=23:00-24:00
    """

  expect is_near(run_camp(text, :settled).tanks[0].used, tanks.milliliters(spare), 35)
}

// Against the slow model

// A `tankers` line, whose loads come at the start of an hour.
data TankersLine { loads: Int, size: Int, hour: Int, rest: Str }

// The model is given the program's plan, which plans.tests checks against a model of its own.
fn expect_same_as_model(drawn: Model, tankers: TankersLine? = none) {
  var text = drawn.file()
  if tankers is some(line) {
    text += "\ntankers loads={line.loads} size={line.size} at={line.hour}:00 rest={line.rest}"
  }

  outcome = run_camp(text, :settled, step: 60)
  delivery = Delivery {
    hour: tankers?.hour else 0,
    liters: outcome.plan.loads.map(loads => loads * (tankers?.size else 0)),
    order: if tankers?.rest == "zone" { outcome.plan.receivers } else { [] },
  }

  for at, day in drawn.long_run_day(delivery) {
    // This is half of the finest share that the ranking sees.
    tank = outcome.tanks[at]
    slack = tank.needed / 2000
    expect is_near(tank.used, tanks.milliliters(day.used), slack)
    expect is_near(tank.received, tanks.milliliters(day.received), slack)
    expect is_near(tank.left_over, tanks.milliliters(day.left_over), slack)
    expect is_near(tank.from_neighbors, tanks.milliliters(day.from_neighbors), slack)
    expect is_near(tank.level, tanks.milliliters(day.level), slack)
    expect day.fewest_dry_hours * 60 <= tank.dry_minutes <= day.most_dry_hours * 60
  }
}

test "blocks that share pipes match the model on the long-run day" (seed: u32) {
  var rng = random.new(seed)
  expect_same_as_model(Model.drawn(edit rng))
}

test "a block at the very edge of the pressure, and tanks that fill very slowly, match the model" {
  var rng = random.new(each(4068639870, 2097191))
  expect_same_as_model(Model.drawn(edit rng))
}

test "blocks that share pipes and get loads match the model" (seed: u32) {
  var rng = random.new(seed)
  drawn = Model.drawn(edit rng)
  (size, hour) = (rng.between(200, 8000), [0, 1, 9, 15, 23][rng.below(5)])
  expect_same_as_model(drawn, TankersLine { loads: rng.between(1, 9), size, hour, rest: "return" })
}

test "blocks that send the rest on to their neighbors match the model" (seed: u32) {
  var rng = random.new(seed)
  drawn = Model.drawn(edit rng).in_zones(rng.between(1, 2))
  (size, hour) = (rng.between(200, 20_000), [0, 1, 9, 15, 23][rng.below(5)])
  expect_same_as_model(drawn, TankersLine { loads: rng.between(1, 4), size, hour, rest: "zone" })
}
