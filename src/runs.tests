import random
import ./helpers { is_near, one_day, run_camp }
import ./lone_block
import ./sample_camps { one_household }

test "a day matches a calculation by hand, even if the slots cut across the steps" {
  // 570 L come in. The tank is dry until 06:03, and again from 15:33.
  tank = run_camp(one_household("06:03-07:00", 1000), one_day).tanks[0]
  expect (tank.received, tank.used, tank.needed) == (570_000, 570_000, 1_440_000)
  expect is_near(tank.dry_minutes, 1440 - 570, 5)
}

test "a full tank takes only what's drawn from it" {
  outcome = run_camp(one_household("06:00-08:00", 100), one_day)
  expect (outcome.pumped, outcome.tanks[0].used) == (220_000, 220_000)
  expect outcome.tanks[0].dry_minutes == 1440 - 220
}

test "each day starts with the water that the last one left" {
  outcome = run_camp(one_household("23:00-24:00", 1000), :first_days(3))
  tank = outcome.tanks[0]
  expect (outcome.pumped, tank.used, tank.level) == (1_800_000, 1_260_000, 540_000)
}

test "a high block gets nothing until the low one has filled" {
  high_block_gets = [5000, 100].map(low_tank => {
    text = """
      source tower head=20
      pumping 06:00-10:00
      default length=10 diameter=50 zone=z households=50 people=100 need=30
      junction fork from=tower length=1000 elevation=0
      block low from=fork elevation=0 tank={low_tank}
      block high from=fork elevation=15 tank=100
      timetable t z=06:00-10:00
      """

    run_camp(text, one_day).tanks[1].received
  })

  expect high_block_gets[0] == 0 and high_block_gets[1] > 5_000_000
}

test "a household with no tank isn't dry while water is at its tap" {
  text = one_household("00:00-24:00", 0).replace("usage 1,1,1", "usage 0,0,0")
  expect run_camp(text, :settled).tanks[0].dry_minutes == 0
}

test "with no tank, the dry hours are those without water, whenever it's drawn" (seed: u32) {
  var rng = random.new(seed)
  weights = List.filled_by(23, _ => "{rng.below(2)}").join(",")
  (opens, height) = (rng.between(2, 21), rng.between(8, 11))
  shuts = rng.between(opens + 1, 22)
  text = """
    source tower head=10
    pumping 02:00-22:00
    usage {weights},1
    default from=tower length=1 diameter=500 elevation=0 households=1 people=2 need=35
    block A zone=z tank=0 height={height}
    timetable t z={opens}:00-{shuts}:00
    """

  hours_with_water = if height < 10 { shuts - opens } else { 0 }
  expect run_camp(text, :settled, step: 30).tanks[0].dry_minutes == 60 * (24 - hours_with_water)
}

test "blocks with their own pipes match the model" (seed: u32) {
  var rng = random.new(seed), expected = List<(F64, Int)>(), hours = ""
  var text = """
    source tower head=20
    pumping 04:00-12:00
    usage 1{",1".repeat(23)}
    default from=tower diameter=25 elevation=0 households=5 people=30 need=96
    """

  for at in 0..3 {
    (lift, length, tank) = (rng.between(0, 22), rng.between(1, 3000), rng.between(0, 500))
    opens = rng.between(4, 11)
    shuts = rng.between(opens + 1, 12)
    text += "\nblock b{at} zone=z{at} height={lift} length={length} tank={tank}"
    hours += " z{at}={opens}:00-{shuts}:00"
    expected.push(lone_block.first_day(F64(lift), F64(length), F64(tank), opens, shuts))
  }

  outcome = run_camp("{text}\ntimetable t{hours}", one_day, step: 1)
  for at, (used, dry) in expected {
    // Each of up to 480 steps is rounded to a milliliter, which can tip one minute.
    expect (F64(outcome.tanks[at].used) / 1000.0 - used).abs() <= 0.25
    expect is_near(outcome.tanks[at].dry_minutes, dry, 1)
  }
}
