import random
import ./camps
import ./clock
import ./helpers { run_camp }
import ./sample_camps { one_household, random_camp }
import ./simulation { Period }
import ./steps { StepMinutes }

// Unloads 100 L for each load into empty tanks of 150 L, and returns the liters that each then
// holds. The first three blocks are in one zone, and the last is in another.
fn levels_after(loads: [Size], receivers: [Size]) -> List<Int> {
  camp = camps.parse("""
    pumping 06:00-08:00
    source S head=50
    default from=S length=10 diameter=100 elevation=0 households=1 people=5 tank=150 need=24 zone=z
    block A
    block B
    block C
    block D zone=y
    """)

  var all_tanks = camp.blocks.map(block => Tank(block.capacity))
  plan = Plan { loads, loads_sent: loads.sum(), loads_wanted: loads.sum(), receivers }
  unload(camp, plan, 100_000, edit all_tanks)
  all_tanks.map(tank => tank.level / 1000)
}

test "with no receivers, a block's loads go to no other" {
  expect levels_after([4, 0, 1, 0], []) == [150, 0, 100, 0]
}

test "each receiver in turn takes all that fits" {
  expect levels_after([4, 0, 0, 0], [0, 1, 2, 3]) == [150, 150, 100, 0]
  expect levels_after([4, 0, 0, 0], [2, 0, 1, 3]) == [150, 100, 150, 0]
}

test "every block takes its own loads before any is sent on" {
  expect levels_after([3, 0, 1, 0], [2, 1, 0, 3]) == [150, 100, 150, 0]
}

test "what several blocks have left over is added up" {
  expect levels_after([2, 0, 2, 0], [0, 1, 2, 3]) == [150, 100, 150, 0]
}

test "water never leaves its zone" {
  expect levels_after([9, 0, 0, 0], [3, 0, 1, 2]) == [150, 150, 150, 0]
  expect levels_after([0, 0, 0, 9], [3, 0, 1, 2]) == [0, 0, 0, 150]
}

test "a block that the pipes serve fully takes its turn, and then draws less from them" {
  // A has drawn 120 L from its full tank when the load comes, and B has room for 100 L of that
  // load.
  text = """
    {one_household("00:00-10:00", 1000)}
    block B from=A length=1 diameter=50 elevation=20 zone=z households=1 people=1 need=500 tank=100
    tankers loads=1 size=500 at=12:00 rest=zone
    """

  outcome = run_camp(text, :settled)
  expect outcome.tanks.map(tank => tank.from_neighbors) == [120_000, 0]
  expect (outcome.pumped, outcome.returned()) == (1_320_000, 280_000)
}

test "in any network, each zone's trucked water is counted once, and stays off bad roads" (
  seed: u32,
  step: StepMinutes,
) {
  var rng = random.new(seed)
  time = clock.time_text((22 * 60 + rng.below(8 * 60)) % 1440)
  line = "tankers loads={rng.between(1, 6)} size={rng.between(500, 50_000)} at={time} rest=zone"
  text = "{random_camp(seed).0.replace("block n2 ", "block n2 road=no ")}\n{line}"
  blocks = camps.parse(text).blocks
  for period in [Period.settled, Period.first_days(3)] {
    outcome = run_camp(text, period, step)
    var unaccounted = [0, 0]
    for at, tank in outcome.tanks {
      kept = tank.used + tank.level - tank.opening - tank.received
      unaccounted[blocks[at].zone] += tank.trucked - kept
      expect blocks[at].has_road or kept == 0
    }

    expect unaccounted.all(volume => volume >= 0) and unaccounted.sum() == outcome.returned()
  }
}
