fn pressed(volume: Milliliters) -> Supply { Supply { volume, pressure: 1.0 } }

test "a tank fills, shuts off, and then runs dry" {
  var tank = Tank(100)
  tank.step(pressed(80), 10, 5)
  expect (tank.level, tank.room(10)) == (70, 40)

  tank.step(pressed(80), 10, 5)
  expect (tank.level, tank.received) == (100, 120)

  tank.step(no_supply, 100, 5)
  expect (tank.level, tank.dry_minutes) == (0, 0)

  tank.step(pressed(3), 10, 5)
  expect (tank.used, tank.needed, tank.dry_minutes) == (123, 130, 5)
}

test "an empty tank is dry even while nobody wants water" {
  var tank = Tank(100)
  tank.step(no_supply, 0, 5)
  expect tank.dry_minutes == 5
}

test "a household with no tank gets water only while it runs" {
  var tank = Tank(0)
  tank.step(pressed(80), 10, 5)
  tank.step(no_supply, 10, 5)
  expect (tank.received, tank.used, tank.dry_minutes) == (10, 10, 5)
}

test "nothing gets in without pressure" {
  var tank = Tank(100)
  tank.step(Supply { volume: 80, pressure: each(0.0, -1.0, -F64.infinity()) }, 10, 5)
  expect tank.received == 0
}

test "what doesn't fit of a load is left over, and the float valve then shuts" {
  var tank = Tank(100)
  expect tank.unload(70) == 0
  expect (tank.level, tank.trucked, tank.left_over) == (70, 70, 0)

  expect tank.unload(70) == 40
  tank.step(pressed(80), 10, 5)
  expect (tank.level, tank.trucked, tank.left_over, tank.received) == (100, 140, 40, 10)
}

test "a tank takes all that fits of its neighbors' water, and passes on the rest" {
  var tank = Tank(100)
  _ = tank.unload(30)
  expect tank.top_up(50) == 0
  expect tank.top_up(50) == 30
  expect (tank.level, tank.trucked, tank.left_over, tank.from_neighbors) == (100, 30, 0, 70)
}

test "a tank that starts at a level has new counts" {
  var tank = Tank(100)
  tank.step(no_supply, 20, 5)
  tank.step(pressed(80), 10, 5)
  expect tank.starting_at(70) == Tank { capacity: 100, level: 70, opening: 70, peak: 70 }
}
