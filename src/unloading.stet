// What happens at the moment when the tankers come.
import ./camps { Camp }
import ./plans { Plan }
import ./tanks { Milliliters, Tank }

// Every block takes what fits of its own loads, each of `size`. Then the plan's receivers take what
// their own zones have left over, one after another.
pub fn unload(camp: Camp, plan: Plan, size: Milliliters, edit all_tanks: [Tank]) {
  var rest: List<Milliliters> = List.filled(camp.zones.size, 0)
  for at, edit tank in all_tanks {
    rest[camp.blocks[at].zone] += tank.unload(plan.loads[at] * size)
  }

  for at in plan.receivers {
    zone = camp.blocks[at].zone
    rest[zone] = all_tanks[at].top_up(rest[zone])
  }
}
