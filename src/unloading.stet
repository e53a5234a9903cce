// What happens at the moment when the tankers come.
import ./camps { Camp }
import ./plans { Plan }
import ./tanks { Milliliters, Tank }
import ./whereabouts { may_get_the_rest, one_tank_changes, returned_from, zone_has_loads }

spec fn is_full(tank: Tank) -> Bool { tank.level == tank.capacity }

// The tank was brought `volume`, and has left over only what didn't fit. If it has any, it's full.
spec fn has_own_loads(before: Tank, after: Tank, volume: Int) -> Bool {
  after.capacity == before.capacity
    and after.opening == before.opening
    and after.received == before.received
    and after.needed == before.needed
    and after.trucked == before.trucked + volume
    and after.left_over == before.left_over + max(before.level + volume - before.capacity, 0)
    and (after.left_over == before.left_over or is_full(after))
}

// Every block takes what fits of its own loads, each of `load_size`. Then the plan's receivers take
// what their own zones have left over, one after another.
pub fn unload(camp: Camp, plan: Plan, load_size: Milliliters, edit all_tanks: [Tank]) {
  proved require all_tanks.size == camp.blocks.size and plan.loads.size == camp.blocks.size

  // Each block's own loads come first, so water is only sent on from tanks that are full.
  claim every at, before in old all_tanks {
    has_own_loads(before, all_tanks[at], plan.loads[at] * load_size)
  }

  // Only receivers take what's sent on, and no more than their own zone has left over just now.
  claim every at, before in old all_tanks {
    all_tanks[at].from_neighbors == before.from_neighbors or may_get_the_rest(camp, plan, at)
  }

  claim every zone in 0..camp.zones.size {
    returned_from(camp, zone, all_tanks) >= returned_from(camp, zone, old all_tanks)
  }

  // If a receiver still has room, its zone returns nothing, and no later block there took any.
  claim every at in plan.receivers {
    zone = camp.blocks[at].zone
    is_full(all_tanks[at])
      or returned_from(camp, zone, all_tanks) == returned_from(camp, zone, old all_tanks)
  }

  claim every turn, at in plan.receivers, other, before in old all_tanks {
    is_full(all_tanks[at])
      or camp.blocks[other].zone != camp.blocks[at].zone
      or plan.receivers[..turn + 1].has(other)
      or all_tanks[other].from_neighbors == before.from_neighbors
  }

  var rest: List<Milliliters> = List.filled(camp.zones.size, 0)
  for at, block in camp.blocks {
    spec earlier = all_tanks
    rest[block.zone] += all_tanks[at].unload(plan.loads[at] * load_size)
    proof one_tank_changes(camp, earlier, all_tanks, at)
  }

  for turn, at in plan.receivers {
    invariant rest.size == camp.zones.size and every zone in 0..rest.size {
      returned_from(camp, zone, all_tanks) == returned_from(camp, zone, old all_tanks) + rest[zone]
    }

    invariant every done in plan.receivers[..turn] {
      done < all_tanks.size and (is_full(all_tanks[done]) or rest[camp.blocks[done].zone] == 0)
    }

    invariant every zone, left in rest { left == 0 or zone_has_loads(camp, plan, zone) }

    zone = camp.blocks[at].zone
    spec earlier = all_tanks
    rest[zone] = all_tanks[at].top_up(rest[zone])
    proof one_tank_changes(camp, earlier, all_tanks, at)
  }
}
