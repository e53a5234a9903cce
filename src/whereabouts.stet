// Says where water may be, for the claims. None of this is run.
import ./camps { Camp }
import ./plans { Plan }
import ./tanks { Tank }

// Each block has only had water by a way that's open to it, so one that's cut off has never had a
// drop. And no zone's blocks have taken more than was left over in that zone.
pub spec fn water_is_in_place(camp: Camp, plan: Plan, all_tanks: [Tank]) -> Bool {
  all_tanks.size == camp.blocks.size
    and every at, tank in all_tanks {
      (tank.received == 0 or may_get_piped_water(camp, at))
        and (tank.trucked == 0 or has_loads(plan, at))
        and (tank.from_neighbors == 0 or may_get_the_rest(camp, plan, at))
        and (tank.opening == 0 or not is_cut_off(camp, plan, at))
    }
    and every zone in 0..camp.zones.size { returned_from(camp, zone, all_tanks) >= 0 }
}

pub spec fn is_cut_off(camp: Camp, plan: Plan, block: Int) -> Bool {
  block < camp.blocks.size
    and not (may_get_piped_water(camp, block)
      or has_loads(plan, block)
      or may_get_the_rest(camp, plan, block))
}

spec fn may_get_piped_water(camp: Camp, block: Int) -> Bool {
  camp.network.outlets.get(block) is some(outlet) and camp.network.is_above(outlet)
}

spec fn has_loads(plan: Plan, block: Int) -> Bool { (plan.loads.get(block) else 0) > 0 }

// Being a receiver isn't enough, since a zone with no loads has nothing to send on.
pub spec fn may_get_the_rest(camp: Camp, plan: Plan, block: Int) -> Bool {
  camp.blocks.get(block) is some(receiver)
    and plan.receivers.has(block)
    and zone_has_loads(camp, plan, receiver.zone)
}

pub spec fn zone_has_loads(camp: Camp, plan: Plan, zone: Int) -> Bool {
  any at, block in camp.blocks { block.zone == zone and has_loads(plan, at) }
}

// What a zone's blocks have left over of their loads, less what they've taken from their neighbors.
pub spec fn returned_from(camp: Camp, zone: Int, all_tanks: [Tank]) -> Int {
  range_list(0, camp.blocks.size).sum(at => part_of_return(camp, zone, all_tanks, at))
}

spec fn part_of_return(camp: Camp, zone: Int, all_tanks: [Tank], at: Int) -> Int {
  tank = all_tanks.get(at) else return 0
  if camp.blocks.get(at)?.zone == zone { tank.left_over - tank.from_neighbors } else { 0 }
}

// A change to one tank changes each zone's return by just that tank's part of it.
pub proof fn one_tank_changes(camp: Camp, before: [Tank], after: [Tank], at: Int) {
  require 0 <= at < camp.blocks.size and before.size == after.size == camp.blocks.size
  require every other, tank in before { other == at or after[other] == tank }
  claim every zone in 0..camp.zones.size {
    returned_from(camp, zone, after) - part_of_return(camp, zone, after, at)
      == returned_from(camp, zone, before) - part_of_return(camp, zone, before, at)
  } by {
    sum_differs_at(
      range_list(0, camp.blocks.size),
      at,
      other => part_of_return(camp, zone, after, other),
      other => part_of_return(camp, zone, before, other),
    )
  }
}
