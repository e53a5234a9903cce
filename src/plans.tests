import random
import ./camps { Rest }
import ./tanks { Supply }

// What a block needs in a day and what its tanks hold, and what it used in all of the days.
data Given { need: Size, used: Size = 0, capacity: Size = 1_000_000, has_road: Bool = true }

fn plan_for(
  given: [Given],
  loads: Size,
  size: Size,
  days: Size = 1,
  rest: Rest = :returned,
) -> Plan {
  blocks = given.map(it => Block {
    name: "",
    zone: 0,
    people: 1,
    capacity: it.capacity,
    daily_need: it.need,
    has_road: it.has_road,
  })

  piped = given.map(it => {
    var tank = Tank(it.capacity)
    tank.step(Supply { volume: it.used, pressure: 1.0 }, it.need * days, 1)
    tank
  })

  Plan(Tankers { loads, load_size: size, at: 0, rest }, blocks, piped, days)
}

test "each load goes to the block with the smallest share so far" {
  given = [Given { need: 100, used: 45 }, Given { need: 100, used: 20 }]
  expect [0, 3, 4, 99].map(loads => plan_for(given, loads, 10).loads)
    == [[0, 0], [0, 3], [1, 3], [6, 8]]
  expect plan_for(given, each(0, 3, 99), 10).loads_wanted == 14
}

test "a tie in whole thousandths goes to the larger need, and then to the earlier block" {
  given = [Given { need: 5000 }, Given { need: 9000, used: 8 }, Given { need: 9000 }]
  expect [1, 2].map(loads => plan_for(given, loads, 10).loads) == [[0, 1, 0], [0, 1, 1]]
}

test "a block gets none without a road, tanks or a shortage" {
  given = [
    Given { need: 100, has_road: false },
    Given { need: 100, capacity: 0 },
    Given { need: 100, used: 100 },
    Given { need: 100, used: 99 },
  ]

  expect plan_for(given, 9, 10) == Plan { loads: [0, 0, 0, 1], loads_sent: 1, loads_wanted: 1 }
}

test "a block's loads stop once they're as much as its tanks hold" {
  given = [1, 20, 21].map(capacity => Given { need: 100, capacity })
  expect plan_for(given, 99, 10).loads == [1, 2, 3]
}

test "billions of loads wanted are counted without giving them out" {
  given = List.filled(50, Given { need: 100_000_000_000, capacity: 10_000_000_000_000 })
  plan = plan_for(given, 10_000, 1000, days: 366)
  expect (plan.loads_sent, plan.loads_wanted) == (10_000, 5_000_000_000)
}

test "the rest goes first to the smallest share, with loads in full, even above 100%" {
  // The shares end at 140%, 120%, 100% and 90%.
  given = [40, 20, 100, 90].map(used => Given { need: 100, used })
  expect plan_for(given, 2, 100, rest: :sent_on).receivers == [3, 2, 1, 0]
}

test "a tie for the rest goes to the larger need, and then to the earlier block" {
  given = [Given { need: 5000 }, Given { need: 9000, used: 8 }, Given { need: 9000 }]
  expect plan_for(given, 0, 10, rest: :sent_on).receivers == [1, 2, 0]
}

test "the rest isn't sent on to a block without a road" {
  given = [Given { need: 100, has_road: false }, Given { need: 100 }]
  expect plan_for(given, 1, 500, rest: :sent_on).receivers == [1]
}

// The rule as the owner worded it, which looks at every block for every load.
fn model_loads(given: [Given], available: Int, size: Int, days: Int) -> List<Size> {
  var loads: List<Size> = List.filled(given.size, 0)
  for _ in 0..available {
    var chosen: Size? = none, least = 0
    for at, block in given {
      got = block.used + days * loads[at] * size
      if not block.has_road or got >= days * block.need { continue }
      if loads[at] * size >= block.capacity { continue }
      share = got * 1000 / (days * block.need)
      if chosen is not some(other)
          or share < least
          or (share == least and block.need > given[other].need) {
        (chosen, least) = (at, share)
      }
    }

    loads[chosen else break] += 1
  }

  loads
}

// Picks the next block from all of those that haven't had a turn.
fn model_receivers(given: [Given], loads: [Size], size: Int, days: Int) -> List<Size> {
  var order = List<Size>()
  loop {
    var chosen: Size? = none, least = 0
    for at, block in given {
      if not block.has_road or order.has(at) { continue }
      share = (block.used + days * loads[at] * size) * 1000 / (days * block.need)
      if chosen is not some(other)
          or share < least
          or (share == least and block.need > given[other].need) {
        (chosen, least) = (at, share)
      }
    }

    order.push(chosen else return order)
  }
}

test "a plan matches the model" (seed: u32) {
  var rng = random.new(seed)
  (days, size, available) = (rng.between(1, 3), 1 + rng.below(10.pow(rng.below(4))), rng.below(60))
  given = List.filled_by(rng.between(1, 6), _ => {
    need = [7, 100, 3000, 3001][rng.below(4)]
    used = [0, 1, rng.below(need * days), need * days][rng.below(4)]
    Given { need, used, capacity: rng.below(2 * need), has_road: rng.chance(0.8) }
  })

  loads = model_loads(given, available, size, days)
  plan = Plan {
    loads,
    loads_sent: loads.sum(),
    loads_wanted: model_loads(given, 1_000_000, size, days).sum(),
  }

  expect plan_for(given, available, size, days) == plan
  expect plan_for(given, available, size, days, :sent_on)
    == Plan { ..plan, receivers: model_receivers(given, loads, size, days) }
}
