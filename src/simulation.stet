// Steps a camp through some days under one timetable.
import ./camps { Camp }
import ./clock { Minute, minutes_per_day }
import ./network { Flows }
import ./tanks { Milliliters, Supply, Tank }
import ./timetables { Timetable }

pub type Days = Int where 1 <= it <= 366
pub type WarmUpDays = Int where 0 <= it <= 366
pub type StepMinutes = Int where 1 <= it <= 60

// The tanks start empty. The `warm_up` days are run but not counted, and then `days` are counted.
pub data Period { warm_up: WarmUpDays, days: Days, step: StepMinutes }

// There's a tank for each block. `pumped` is measured at the source, apart from the tanks' counts.
pub data Outcome { timetable: Timetable, tanks: List<Tank>, pumped: Milliliters }

// A stretch of the day with one set of flows. `slot` is none while the pump is off.
data Step { slot: Size?, minutes: Size, wanted: List<Milliliters> }

// What all runs on one camp have in common.
pub type Simulation { pub readonly camp: Camp, pub readonly period: Period, steps: List<Step> }

pub fn Simulation.new(take camp: Camp, period: Period) -> Simulation {
  var steps = List<Step>(), start = 0
  for end in 1..=minutes_per_day {
    // A step is cut short where a slot begins or ends.
    slot = camp.slots.at(start)
    if Minute.of(end) is some(next) and next % period.step != 0 and camp.slots.at(next) == slot {
      continue
    }

    wanted = camp.blocks.map(block => camp.usage.wanted(block.daily_need, start, end))
    steps.push(Step { slot, minutes: end - start, wanted })
    start = end
  }

  Simulation { camp, period, steps }
}

pub fn Simulation.run(self, timetable: Timetable) -> Outcome {
  claim if succeeds {
    result.tanks.size == @camp.blocks.size and result.timetable == timetable
  }

  var all_tanks = @camp.blocks.map(block => Tank(block.capacity))
  for _ in 0..@period.warm_up { _ = @run_day(timetable, edit all_tanks) }
  for edit tank in all_tanks { tank.restart_counts() }

  var liters = 0.0
  for _ in 0..@period.days { liters += @run_day(timetable, edit all_tanks) }
  Outcome { timetable, tanks: all_tanks, pumped: tanks.milliliters(liters) }
}

// Returns the liters that left the source.
fn Simulation.run_day(self, timetable: Timetable, edit all_tanks: [Tank]) -> F64 {
  var flows = @camp.network.at_rest(), pumped = 0.0
  for step in @steps {
    slot = step.slot else {
      for at, edit tank in all_tanks { tank.step(tanks.no_supply, step.wanted[at], step.minutes) }
      continue
    }

    // A float valve shuts partway through a step, which is spread over the step as a lower flow.
    seconds = F64(step.minutes * 60)
    limits = List.filled_by(all_tanks.size, at => {
      is_open = timetable.open[@camp.blocks[at].zone][slot]
      if is_open { F64(all_tanks[at].room(step.wanted[at])) / 1000.0 / seconds } else { 0.0 }
    })

    flows = @camp.network.solve(limits, flows)
    pumped += flows.source * seconds
    for at, edit tank in all_tanks {
      tank.step(@supply(at, flows, seconds), step.wanted[at], step.minutes)
    }
  }

  pumped
}

fn Simulation.supply(self, block: Size, flows: Flows, seconds: F64) -> Supply {
  outlet = @camp.network.outlets[block]
  Supply {
    volume: tanks.milliliters(flows.outlets[block] * seconds),
    pressure: flows.heads[outlet.pipe] - outlet.elevation,
  }
}
