import ./tanks { Supply }

test "a tank that's short starts a later day with the water that's there" {
  var tank = Tank(100)
  tank.step(tanks.no_supply, 20, 5)
  tank.step(Supply { volume: 80, pressure: 1.0 }, 10, 5)
  expect later_level(tank) == 70
}

test "a tank that's gaining skips ahead to the day when it fills" {
  var tank = Tank(100)
  tank.step(Supply { volume: 50, pressure: 1.0 }, 10, 5)
  tank.step(tanks.no_supply, 30, 5)
  expect (tank.level, later_level(tank)) == (10, 70)
}

test "a tank that gains by its loads skips ahead to the day when one fills it" {
  var tank = Tank(100)
  _ = tank.unload(40)
  tank.step(tanks.no_supply, 30, 5)
  expect (tank.level, later_level(tank)) == (10, 70)
}

test "a tank that gains by its neighbors' water skips ahead to the day when that fills it" {
  var tank = Tank(100)
  _ = tank.top_up(40)
  tank.step(tanks.no_supply, 30, 5)
  expect (tank.level, later_level(tank)) == (10, 70)
}

const capacity = 1_000_000_000_000

// A day on which the tank is filled, and then drawn down to `level`.
fn day(opening: Milliliters, level: Milliliters) -> Tank {
  var tank = Tank(capacity).starting_at(opening)
  tank.step(Supply { volume: capacity, pressure: 1.0 }, 0, 60)
  tank.step(tanks.no_supply, capacity - level, 60)
  tank
}

test "a milliliter a day soon comes to the lowest level that repeats, and only a trial passes it" (
  goal: u32,
) {
  // Above the goal, the tank loses as slowly as it gained, or all at once.
  loss = each(1, capacity)
  var approach = Approach(1), level: Milliliters = 0
  for _ in 0..5000 {
    expect level <= goal or approach.is_trying_a_leap()
    if level == goal { break }
    next = if level < goal { level + 1 } else { max(level - loss, Int(goal)) }
    level = approach.next_levels([day(level, next)])[0]
  }

  expect level == goal
}

test "a tank that runs dry only leaps if it also fills" {
  (load, leaps) = each((99, false), (100, true))
  var tank = Tank(100)
  tank.step(tanks.no_supply, 0, 60)
  _ = tank.unload(load)
  expect may_leap(tank) == leaps
}
