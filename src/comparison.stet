// Chooses the timetables to compare, and runs them.
import parallel
import ./camps { Camp }
import ./ranking
import ./search
import ./simulation { Outcome, Simulation }
import ./timetables { Timetable }

// Our own names have a space in them, so they can't clash with the operator's.
fn standard_timetables(camp: Camp) -> List<Timetable> {
  claim result.size == 3 and every timetable in result { camp.can_use(timetable) }

  (zones, slots) = (camp.zones.size, camp.slots.count())
  var needs = List.filled(zones, 0)
  for block in camp.blocks { needs[block.zone] += block.daily_need }

  [
    Timetable.of_turns("all open", timetables.all_open(zones, slots), slots),
    Timetable.of_turns("equal turns", timetables.take_turns(List.filled(zones, 1), slots), slots),
    Timetable.of_turns("turns by need", timetables.take_turns(needs, slots), slots),
  ]
}

// The operator's timetables, and then each standard one whose hours are new.
fn candidates(camp: Camp) -> List<Timetable> {
  claim every timetable in result { camp.can_use(timetable) }
  claim camp.timetables.is_prefix_of(result)
  claim every timetable in standard_timetables(camp) {
    any other in result { other.open == timetable.open }
  }

  var chosen = camp.timetables
  for timetable in standard_timetables(camp) {
    if not chosen.any(other => other.open == timetable.open) { chosen.push(timetable) }
  }

  chosen
}

// Runs the operator's timetables and our own, and returns them with the fairest first. A search
// through `tries` more adds one if it's fairer still.
pub fn compare(simulation: Simulation, tries: Size) -> List<Outcome> {
  claim if succeeds {
    result.size > 0 and every i in 0..result.size, j in i..result.size {
      ranking.worst_is_no_worse(result[i], result[j])
    }
  }

  // Each outcome is what its own timetable gives, in this simulation and not the search's quick
  // one.
  claim if succeeds {
    every outcome in result { simulation.gives(outcome) }
  }

  // All of the operator's timetables are listed, and so are the hours of every standard one.
  claim if succeeds {
    every timetable in simulation.camp.timetables {
      any outcome in result { outcome.timetable == timetable }
    }
  }

  claim if succeeds {
    every timetable in standard_timetables(simulation.camp) {
      any outcome in result { outcome.timetable.open == timetable.open }
    }
  }

  // If the search offers one, it comes first.
  claim if succeeds {
    every search.improve returned offer {
      if offer is some(found) { result[0] == found }
    }
  }

  var outcomes = run_all(simulation, candidates(simulation.camp))
  fairest = ranking.rank(outcomes)[0]
  if search.improve(simulation, fairest, tries) is some(found) {
    prove every outcome in outcomes { ranking.is_better(found, outcome) } by {
      ranking.is_an_order(found, outcome, fairest)
    }

    outcomes.push(found)
  }

  ranking.rank(outcomes)
}

fn run_all(simulation: Simulation, all_timetables: [Timetable]) -> List<Outcome> {
  proved require every timetable in all_timetables { simulation.camp.can_use(timetable) }
  claim if succeeds {
    result.size == all_timetables.size and every at, outcome in result {
      outcome.timetable == all_timetables[at] and simulation.gives(outcome)
    }
  }

  parallel.map(all_timetables, timetable => simulation.run(timetable))
}
