// What happens at the moment when the tankers come.
import ./camps { Camp }
import ./plans { Plan }
import ./tanks { Milliliters, Tank }

// What a zone's blocks have left over of their loads, less what they've taken from their neighbors.
pub spec fn returned_from(camp: Camp, zone: Int, all_tanks: [Tank]) -> Int {
  range_list(0, camp.blocks.size).sum(at => part_of_return(camp, zone, all_tanks, at))
}

spec fn part_of_return(camp: Camp, zone: Int, all_tanks: [Tank], at: Int) -> Int {
  tank = all_tanks.get(at) else return 0
  if camp.blocks.get(at)?.zone == zone { tank.left_over - tank.from_neighbors } else { 0 }
}

// A change to one tank changes each zone's return by just that tank's part of it.
proof fn one_tank_changes(camp: Camp, before: [Tank], after: [Tank], at: Int) {
  require 0 <= at < camp.blocks.size and before.size == after.size == camp.blocks.size
  require every other, tank in before { other == at or after[other] == tank }
  claim every zone in 0..camp.zones.size {
    returned_from(camp, zone, after) - part_of_return(camp, zone, after, at)
      == returned_from(camp, zone, before) - part_of_return(camp, zone, before, at)
  } by {
    sum_differs_at(
      range_list(0, camp.blocks.size),
      at,
      other => part_of_return(camp, zone, after, other),
      other => part_of_return(camp, zone, before, other),
    )
  }
}

// No zone's blocks have taken more than was left over in that zone, and only receivers took any.
pub spec fn stays_in_zones(camp: Camp, plan: Plan, all_tanks: [Tank]) -> Bool {
  every zone in 0..camp.zones.size { returned_from(camp, zone, all_tanks) >= 0 }
    and every at, tank in all_tanks { tank.from_neighbors == 0 or plan.receivers.has(at) }
}

pub proof fn new_counts_stay_in_zones(camp: Camp, plan: Plan, all_tanks: [Tank]) {
  require every tank in all_tanks { tank.left_over == 0 and tank.from_neighbors == 0 }
  claim stays_in_zones(camp, plan, all_tanks)
}

spec fn is_full(tank: Tank) -> Bool { tank.level == tank.capacity }

// The tank was brought `volume`, and has left over only what didn't fit. If it has any, it's full.
spec fn has_own_loads(before: Tank, after: Tank, volume: Int) -> Bool {
  after.capacity == before.capacity
    and after.opening == before.opening
    and after.received == before.received
    and after.needed == before.needed
    and after.trucked == before.trucked + volume
    and after.left_over == before.left_over + max(before.level + volume - before.capacity, 0)
    and (after.left_over == before.left_over or is_full(after))
}

// Every block takes what fits of its own loads, each of `size`. Then the plan's receivers take what
// their own zones have left over, one after another.
pub fn unload(camp: Camp, plan: Plan, size: Milliliters, edit all_tanks: [Tank]) {
  proved require all_tanks.size == camp.blocks.size and plan.loads.size == camp.blocks.size

  // Each block's own loads come first, so water is only sent on from tanks that are full.
  claim every at, before in old all_tanks {
    has_own_loads(before, all_tanks[at], plan.loads[at] * size)
  }

  // Only receivers take what's sent on, and no more than their own zone has left over just now.
  claim every at, before in old all_tanks {
    all_tanks[at].from_neighbors == before.from_neighbors or plan.receivers.has(at)
  }

  claim every zone in 0..camp.zones.size {
    returned_from(camp, zone, all_tanks) >= returned_from(camp, zone, old all_tanks)
  }

  // If a receiver still has room, its zone returns nothing, and no later block there took any.
  claim every at in plan.receivers {
    zone = camp.blocks[at].zone
    is_full(all_tanks[at])
      or returned_from(camp, zone, all_tanks) == returned_from(camp, zone, old all_tanks)
  }

  claim every turn, at in plan.receivers, other, before in old all_tanks {
    is_full(all_tanks[at])
      or camp.blocks[other].zone != camp.blocks[at].zone
      or plan.receivers[..turn + 1].has(other)
      or all_tanks[other].from_neighbors == before.from_neighbors
  }

  var rest: List<Milliliters> = List.filled(camp.zones.size, 0)
  for at, block in camp.blocks {
    spec earlier = all_tanks
    rest[block.zone] += all_tanks[at].unload(plan.loads[at] * size)
    proof one_tank_changes(camp, earlier, all_tanks, at)
  }

  for turn, at in plan.receivers {
    invariant rest.size == camp.zones.size and every zone in 0..rest.size {
      returned_from(camp, zone, all_tanks) == returned_from(camp, zone, old all_tanks) + rest[zone]
    }

    invariant every done in plan.receivers[..turn] {
      done < all_tanks.size and (is_full(all_tanks[done]) or rest[camp.blocks[done].zone] == 0)
    }

    zone = camp.blocks[at].zone
    spec earlier = all_tanks
    rest[zone] = all_tanks[at].top_up(rest[zone])
    proof one_tank_changes(camp, earlier, all_tanks, at)
  }
}
