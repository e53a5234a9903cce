// Chooses the timetables to compare, and runs them.
import parallel
import ./camps { Camp }
import ./ranking
import ./search
import ./simulation { Outcome, Simulation }
import ./timetables { Timetable, Turn }

// Our own names have a space in them, so they can't clash with the operator's.
data Plan { name: Text, turns: List<Turn> }

fn standard_plans(camp: Camp) -> List<Plan> {
  claim every plan in result { plan.turns.size == camp.zones.size }

  (zones, slots) = (camp.zones.size, camp.slots.count())
  var needs = List.filled(zones, 0)
  for block in camp.blocks { needs[block.zone] += block.daily_need }

  [
    Plan { name: "all open", turns: timetables.all_open(zones, slots) },
    Plan { name: "equal turns", turns: timetables.take_turns(List.filled(zones, 1), slots) },
    Plan { name: "turns by need", turns: timetables.take_turns(needs, slots) },
  ]
}

// Runs the operator's timetables and our own, and returns them with the fairest first. A search
// through `tries` more adds one if it's fairer still.
pub fn compare(simulation: Simulation, tries: Size) -> List<Outcome> {
  claim if succeeds {
    every i in 0..result.size, j in i..result.size {
      ranking.worst_is_no_worse(result[i], result[j])
    }
  }

  claim if succeeds {
    every outcome in result { simulation.camp.can_use(outcome.timetable) }
  }

  camp = simulation.camp
  var candidates = camp.timetables
  for plan in standard_plans(camp) {
    timetable = Timetable.of_turns(plan.name, plan.turns, camp.slots.count())
    if not candidates.any(other => other.open == timetable.open) { candidates.push(timetable) }
  }

  var outcomes = parallel.map(candidates, timetable => simulation.run(timetable))
  prove every outcome in outcomes { camp.can_use(outcome.timetable) }
  fairest = ranking.rank(outcomes)[0]
  prove outcomes.has(fairest)
  if search.improve(simulation, fairest, tries) is some(found) { outcomes.push(found) }
  ranking.rank(outcomes)
}
