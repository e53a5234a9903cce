import ./camps

// Unloads 100 L for each load into empty tanks of 150 L, and returns the liters that each then
// holds. The first three blocks are in one zone, and the last is in another.
fn levels_after(loads: [Size], receivers: [Size]) -> List<Int> {
  camp = camps.parse("""
    pumping 06:00-08:00
    source S head=50
    default from=S length=10 diameter=100 elevation=0 households=1 people=5 tank=150 need=24 zone=z
    block A
    block B
    block C
    block D zone=y
    """)

  var all_tanks = camp.blocks.map(block => Tank(block.capacity))
  plan = Plan { loads, sent: loads.sum(), wanted: loads.sum(), receivers }
  unload(camp, plan, 100_000, edit all_tanks)
  all_tanks.map(tank => tank.level / 1000)
}

test "with no receivers, a block's loads go to no other" {
  expect levels_after([4, 0, 1, 0], []) == [150, 0, 100, 0]
}

test "each receiver in turn takes all that fits" {
  expect levels_after([4, 0, 0, 0], [0, 1, 2, 3]) == [150, 150, 100, 0]
  expect levels_after([4, 0, 0, 0], [2, 0, 1, 3]) == [150, 100, 150, 0]
}

test "every block takes its own loads before any is sent on" {
  expect levels_after([3, 0, 1, 0], [2, 1, 0, 3]) == [150, 100, 150, 0]
}

test "what several blocks have left over is added up" {
  expect levels_after([2, 0, 2, 0], [0, 1, 2, 3]) == [150, 100, 150, 0]
}

test "water never leaves its zone" {
  expect levels_after([9, 0, 0, 0], [3, 0, 1, 2]) == [150, 150, 150, 0]
  expect levels_after([0, 0, 0, 9], [3, 0, 1, 2]) == [0, 0, 0, 150]
}
