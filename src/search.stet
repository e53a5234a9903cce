// Looks for a fairer timetable by trying small changes to the best one so far. Each zone has one
// unbroken turn in what it tries, since someone has to walk to the valves.
import parallel
import random { Rng }
import ./camps { Camp }
import ./ranking
import ./simulation { Outcome, Simulation }
import ./timetables { Timetable, Turn }

const name = "best found"

// These are fixed, so that a camp gets the same report on every run and every machine.
const seed = 1
const batch_size = 8

// Timetables are tried with long steps, which is several times quicker.
const long_step = 30

type Change = move_start | move_end | slide | swap_turns | move_handover | clear_slot

// Tries up to `tries` timetables, and returns the fairest if it beats `start`.
pub fn improve(simulation: Simulation, start: Outcome, tries: Size) -> Outcome? {
  proved require simulation.camp.can_use(start.timetable)
  claim if succeeds and result is some(found) { ranking.is_better(found, start) }
  claim if succeeds and result is some(found) { simulation.gives(found) }

  if start.tanks.all(tank => tank.dry_minutes == 0) and start.plan.loads_sent == 0 { return none }
  quick = Simulation(simulation.camp, simulation.period, long_step, purpose: :search)
  found = simulation.run(try search(quick, start.timetable.turns(), tries))
  if ranking.is_better(found, start) { found } else { none }
}

fn search(simulation: Simulation, start: List<Turn>, tries: Size) -> Timetable? {
  proved require start.size == simulation.camp.zones.size
  claim if succeeds and result is some(found) { simulation.camp.can_use(found) }

  camp = simulation.camp
  var rng = random.new(seed), tried = Set<List<Turn>>()
  var fairest: Outcome? = none, base: Outcome? = none
  var batch = [start] + by_height(camp)
  loop {
    invariant every turns in batch { turns.size == camp.zones.size }
    invariant if fairest is some(best) { camp.can_use(best.timetable) }
    invariant if base is some(other) { camp.can_use(other.timetable) }

    batch.truncate(tries - tried.size)
    if batch.is_empty() { return fairest?.timetable }

    tried.extend(batch)
    outcomes = parallel.map(
      batch,
      turns => simulation.run(Timetable.of_turns(name, turns, camp.slots.count())),
    )
    for outcome in outcomes {
      if fairest is not some(best) or ranking.is_better(outcome, best) { fairest = outcome }

      if base is not some(other) or hardship(outcome) <= hardship(other) { base = outcome }
    }

    around = (if rng.chance(0.25) { fairest } else { base }) else panic("a batch was run")
    batch = variations(camp, around, tried, edit rng)
  }
}

// The ranking can't tell which of two timetables is closer to helping a block that gets nothing
// under both. This total can, so it steers most of the search. Deep shortages weigh most.
fn hardship(outcome: Outcome) -> F64 {
  outcome.tanks.sum(tank => (1.0 - F64(ranking.share(tank)) / 1000.0).powi(4))
}

// Zones at about the same height share pressure fairly, so these put them in groups that take
// turns.
fn by_height(camp: Camp) -> List<List<Turn>> {
  claim every turns in result { turns.size == camp.zones.size }

  var highest = List.filled(camp.zones.size, -F64.infinity())
  for at, block in camp.blocks {
    highest[block.zone] = max(highest[block.zone], camp.network.outlets[at].elevation)
  }

  order = List.filled_by(highest.size, zone => zone).sorted_by(zone => highest[zone])
  var groupings = List<List<Turn>>()
  for group_count in 2..=min(order.size, camp.slots.count()) {
    var groups = List.filled(order.size, 0), needs = List.filled(group_count, 0)
    for place, zone in order { groups[zone] = place * group_count / order.size }
    for block in camp.blocks { needs[groups[block.zone]] += block.daily_need }

    turns = timetables.take_turns(needs, camp.slots.count())
    groupings.push(groups.map(group => turns[group]))
  }

  groupings
}

// Returns a batch of new timetables near an outcome's. It looks further away as those run out.
fn variations(
  camp: Camp,
  around: Outcome,
  tried: Set<List<Turn>>,
  edit rng: Rng,
) -> List<List<Turn>> {
  claim every turns in result { turns.size == around.timetable.open.size }

  worst_zone = camp.blocks[ranking.worst_block(around)].zone
  var batch = List<List<Turn>>()
  for attempt in 0..100 * batch_size {
    var turns = around.timetable.turns()
    for _ in 0..=rng.below(2 + attempt / batch_size) {
      vary(edit turns, worst_zone, camp.slots.count(), edit rng)
    }

    if not tried.has(turns) { batch.push_unique(turns) }
    if batch.size == batch_size { break }
  }

  batch
}

fn vary(edit turns: [Turn], worst_zone: Size, slot_count: Size, edit rng: Rng) {
  zone = if rng.chance(0.3) { worst_zone } else { rng.below(turns.size) }
  turn = turns[zone]
  distance = 1 + rng.below(1 + rng.below(slot_count.ceil_div(2)))
  shift = if rng.chance(0.5) { distance } else { -distance }
  match Change.all[rng.below(Change.all.size)] {
    :move_start => turns[zone].move_to(turn.first + shift, turn.last, slot_count)
    :move_end => turns[zone].move_to(turn.first, turn.last + shift, slot_count)
    :slide => turns[zone].move_to(turn.first + shift, turn.last + shift, slot_count)
    :swap_turns => turns.swap(zone, rng.below(turns.size))
    :move_handover => for edit other in turns {
      first = if other.first == turn.last + 1 { other.first + shift } else { other.first }
      last = if other.last == turn.last { other.last + shift } else { other.last }
      other.move_to(first, last, slot_count)
    }
    :clear_slot => {
      // A high zone may get nothing at all until several others are shut at once.
      slot = if shift < 0 { turn.first } else { turn.last }
      for at, edit other in turns {
        if at != zone and rng.chance(0.8) { other.give_up(slot) }
      }
    }
  }
}
