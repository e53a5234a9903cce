// Takes a camp's tanks through the steps of a day, as water is pumped, trucked and drawn.
import ./camps { Camp }
import ./network { Flows }
import ./plans { Plan }
import ./steps { Step, are_a_day_in }
import ./tanks { Milliliters, Supply, Tank }
import ./timetables { Timetable }
import ./unloading
import ./whereabouts { is_cut_off, water_is_in_place }

// A tank for each block, with the timetable, plan and steps that every day follows.
pub type Run {
  pub readonly camp: read Camp,
  pub readonly timetable: read Timetable,
  pub readonly plan: read Plan,
  pub readonly steps: [Step],
  pub readonly tanks: List<Tank>,
}
  claim @camp.can_use(@timetable) and are_a_day_in(@camp, @steps)
  claim @tanks.size == @camp.blocks.size and @plan.loads.size == @camp.blocks.size
  claim water_is_in_place(@camp, @plan, @tanks)

// How often each step's flows are solved. Solving again from the first answer all but removes the
// solver's slack.
pub type Solves = once | twice

// Each tank is its own block's. On each of the days it has been asked for that block's whole need,
// and has been brought its loads.
pub spec fn are_books_for(camp: Camp, plan: Plan, days: Int, all_tanks: [Tank]) -> Bool {
  all_tanks.size == camp.blocks.size
    and plan.loads.size == camp.blocks.size
    and every at, block in camp.blocks {
      all_tanks[at].capacity == block.capacity
        and all_tanks[at].needed == days * block.daily_need
        and all_tanks[at].trucked == days * plan.volume(camp, at)
    }
}

pub spec fn Run.has_counted(self, days: Int) -> Bool { are_books_for(@camp, @plan, days, @tanks) }

// Every tank begins empty.
pub fn Run.new(camp: Camp, timetable: Timetable, plan: Plan, steps: [Step]) -> Run {
  proved require camp.can_use(timetable) and are_a_day_in(camp, steps)
  proved require plan.loads.size == camp.blocks.size
  claim result.has_counted(0) and every tank in result.tanks { tank.opening == 0 }

  Run { camp, timetable, plan, steps, tanks: camp.blocks.map(block => Tank(block.capacity)) }
}

// Puts each tank at its level, with new counts.
pub fn Run.restart_at(edit self, levels: [Milliliters]) {
  proved require every at, level in levels { level == 0 or not is_cut_off(@camp, @plan, at) }
  claim every at, tank in old @tanks { is_new(@tanks[at], tank.capacity, levels[at]) }

  @tanks = List.filled_by(@tanks.size, at => @tanks[at].starting_at(levels[at]))
}

spec fn is_new(tank: Tank, capacity: Int, level: Int) -> Bool {
  tank.capacity == capacity
    and tank.opening == tank.level == level
    and tank.received == tank.needed == 0
    and tank.trucked == tank.left_over == tank.from_neighbors == 0
}

// Returns the liters that left the source.
pub fn Run.run_days(edit self, days: Size) -> F64 {
  proved require @has_counted(0)
  claim if succeeds { @has_counted(days) }
  claim if succeeds {
    every at, tank in old @tanks { @tanks[at].opening == tank.opening }
  }

  var liters = 0.0
  for day in 0..days {
    invariant @has_counted(day)

    liters += @run_day()
  }

  liters
}

spec fn is_asked_for(wanted: Int, trucked: Int, before: Tank, after: Tank) -> Bool {
  after.capacity == before.capacity
    and after.opening == before.opening
    and after.needed == before.needed + wanted
    and after.trucked == before.trucked + trucked
}

// Returns the liters that left the source.
pub fn Run.run_day(edit self, solves: Solves = :once) -> F64 {
  claim if succeeds {
    every at, tank in old @tanks {
      is_asked_for(@camp.blocks[at].daily_need, @plan.volume(@camp, at), tank, @tanks[at])
    }
  }

  var flows = @camp.network.at_rest(), pumped = 0.0
  steps = @steps
  for done, step in steps {
    invariant every at, tank in old @tanks {
      now = if done == 0 { 0 } else { steps[done - 1].end }
      wanted = @camp.usage.wanted_before(@camp.blocks[at].daily_need, now)
      has_unloaded = @camp.tankers is some(tankers) and tankers.at < now
      is_asked_for(wanted, if has_unloaded { @plan.volume(@camp, at) } else { 0 }, tank, @tanks[at])
    }

    if @camp.tankers is some(tankers) and step.start <= tankers.at < step.end {
      unloading.unload(@camp, @plan, tankers.load_size, edit @tanks)
    }

    pumped += @run_step(step, edit flows, solves)
  }

  pumped
}

// Returns the liters that left the source. `flows` are those of the last step that pumped.
pub fn Run.run_step(edit self, step: Step, edit flows: Flows, solves: Solves) -> F64 {
  proved require step.is_in(@camp)

  // A block takes in nothing unless the pump runs and its zone is open, for all of the step.
  claim every at, block in @camp.blocks {
    if @tanks[at].received != (old @tanks)[at].received {
      every minute in step.start..step.end {
        @camp.slots.is_covered(minute, @timetable.open[block.zone])
      }
    }
  }

  // Nor unless the head at the end of its pipe is above its inlets.
  claim every at, outlet in @camp.network.outlets {
    if @tanks[at].received != (old @tanks)[at].received {
      @camp.network.runs_downhill(flows.heads)
        and flows.heads[outlet.pipe] > outlet.elevation
        and @camp.network.is_above(outlet)
    }
  }

  claim every at, tank in old @tanks {
    @tanks[at].opening == tank.opening
      and @tanks[at].trucked == tank.trucked
      and @tanks[at].left_over == tank.left_over
      and @tanks[at].from_neighbors == tank.from_neighbors
  }

  claim if succeeds {
    every at, tank in old @tanks { is_asked_for(step.water_wanted[at], 0, tank, @tanks[at]) }
  }

  // A step that's dry counts for its whole length.
  claim before Tank.step(minutes: counted) { counted == step.end - step.start }

  minutes = step.end - step.start
  slot = step.slot else {
    for at, edit tank in @tanks { tank.step(tanks.no_supply, step.water_wanted[at], minutes) }
    return 0.0
  }

  is_open = @camp.blocks.map(block => @timetable.open[block.zone][slot])

  // A float valve shuts partway through a step, which is spread over the step as a lower flow.
  seconds = F64(minutes * 60)
  limits = List.filled_by(@tanks.size, at => {
    if is_open[at] {
      F64(@tanks[at].room(step.water_wanted[at])) / 1000.0 / seconds
    } else {
      0.0
    }
  })

  flows = @camp.network.solve(limits, flows)
  if solves is :twice { flows = @camp.network.solve(limits, flows) }

  for at, edit tank in @tanks {
    // A shut valve leaves the supply no pressure, and so does a head that's too low.
    invariant every other, outlet in @camp.network.outlets {
      @tanks[other].opening == (old @tanks)[other].opening
        and (@tanks[other].received == (old @tanks)[other].received
          or (@timetable.open[@camp.blocks[other].zone][slot]
            and flows.heads[outlet.pipe] > outlet.elevation))
    }

    supply = if is_open[at] { supply_to(@camp, at, flows, seconds) } else { tanks.no_supply }
    tank.step(supply, step.water_wanted[at], minutes)
  }

  flows.source * seconds
}

fn supply_to(camp: Camp, block: Size, flows: Flows, seconds: F64) -> Supply {
  claim if flows.outlets[block] == 0.0 { result.volume == 0 }
  claim if result.pressure > 0.0 {
    flows.heads[camp.network.outlets[block].pipe] > camp.network.outlets[block].elevation
  }

  outlet = camp.network.outlets[block]
  Supply {
    volume: tanks.milliliters(flows.outlets[block] * seconds),
    pressure: flows.heads[outlet.pipe] - outlet.elevation,
  }
}
