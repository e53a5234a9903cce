// Works out what one timetable gives a camp: first by the pipes alone, and then with the loads that
// the tankers plan from that.
import ./camps { Camp, Rest }
import ./clock { minutes_per_day }
import ./long_run { ends_as_it_began, has_no_more_to_come }
import ./plans { Plan }
import ./runs { Run, are_books_for }
import ./steps { Step, StepMinutes, are_a_day_in, are_cut_at, steps_of_day }
import ./tanks { Milliliters, Tank }
import ./timetables { Timetable }
import ./unloading
import ./whereabouts { water_is_in_place }

pub type Days = Int where 1 <= it <= 366

// What's reported on: the day that repeats in the long run, or the first days from empty tanks.
pub type Period = settled | first_days(Days)

pub fn Period.days(self) -> Days {
  match self {
    :settled => 1
    :first_days(days) => days
  }
}

// What the outcomes are for. The search's are never shown, so they save time in two ways: they take
// `add_loads_quickly`'s shortcuts, and accept the long run without waiting for its last drops.
pub type Purpose = report | search

// There's a tank for each block. `pumped` adds up the solver's flows, apart from the tanks' counts.
pub data Outcome { timetable: Timetable, plan: Plan, tanks: List<Tank>, pumped: Milliliters }

// The trucked water that finally went back, since no tank took it.
pub fn Outcome.returned(self) -> Int { @tanks.sum(tank => tank.left_over - tank.from_neighbors) }

// More water appeared or vanished in a run than rounding can explain. Only a bug can cause this.
pub data Unbalanced {}

// What all runs on one camp have in common. `steps` take no account of tankers. If those unload
// partway through one, `cut_steps` are the same with that one cut in two.
pub type Simulation {
  pub readonly camp: Camp,
  pub readonly period: Period,
  purpose: Purpose,
  steps: List<Step>,
  cut_steps: List<Step>?,
}
  claim are_a_day_in(@camp, @steps)
  claim if @cut_steps is some(cut) { are_a_day_in(@camp, cut) }

pub fn Simulation.new(
  take camp: Camp,
  period: Period,
  step_minutes: StepMinutes,
  purpose: Purpose = :report,
) -> Simulation {
  claim identical(result.camp, old camp) and result.period == period
  claim if result.camp.tankers is some(tankers) {
    are_cut_at(tankers.at, result.cut_steps else result.steps)
  }

  steps = steps_of_day(camp, step_minutes)
  var cut_steps: List<Step>? = none
  if camp.tankers is some(tankers) and steps.any(step => step.start < tankers.at < step.end) {
    cut_steps = steps_of_day(camp, step_minutes, cut: tankers.at)
  }

  Simulation { camp, period, purpose, steps, cut_steps }
}

// No block's figures rest on water that was in its tanks from the start, and was never replaced.
spec fn Simulation.has_own_water(self, all_tanks: [Tank]) -> Bool {
  every tank in all_tanks {
    if @period is :settled { ends_as_it_began(tank) } else { tank.opening == 0 }
  }
}

// What was pumped or trucked was used, returned or added to a tank. That's to within a liter a day
// for each block, and a trillionth of the whole.
spec fn Simulation.is_balanced(self, outcome: Outcome) -> Bool {
  piped = outcome.tanks.sum(it => it.used + it.level - it.opening - it.trucked) + outcome.returned()
  (outcome.pumped - piped).abs()
    <= 1000 * @camp.blocks.size * @period.days() + outcome.pumped / 1_000_000_000_000
}

// What's true of every outcome's tanks, whatever its timetable and plan.
spec fn Simulation.is_sound(self, outcome: Outcome) -> Bool {
  are_books_for(@camp, outcome.plan, @period.days(), outcome.tanks)
    and water_is_in_place(@camp, outcome.plan, outcome.tanks)
    and @has_own_water(outcome.tanks)
    and if @period is :settled { has_no_more_to_come(outcome.tanks) }
}

pub fn Simulation.run(self, timetable: Timetable) -> Outcome {
  proved require @camp.can_use(timetable)
  claim if succeeds { @is_sound(result) and result.timetable == timetable }
  claim if succeeds { @is_balanced(result) }

  // No more loads are sent than there are, and only to blocks with a road that the pipes leave
  // short.
  claim if succeeds {
    result.plan.loads.sum() == result.plan.loads_sent <= (@camp.tankers?.loads else 0)
  }

  claim if succeeds {
    @run_without_tankers(timetable) returns without and every at, loads in result.plan.loads {
      loads == 0
        or (@camp.blocks[at].has_road and without.tanks[at].used < without.tanks[at].needed)
    }
  }

  // Water is only sent on if the tankers' line says so, and to blocks with a road.
  claim if succeeds {
    every at, block in @camp.blocks {
      result.plan.receivers.has(at) == (@camp.tankers?.rest == Rest.sent_on and block.has_road)
    }
  }

  claim never uses Tank.top_up except [unloading.unload]

  // Tanks only receive piped water in `run_step`, whose claims say when, and only under this
  // timetable.
  claim never uses Tank.step except [Run.run_step]
  claim before Run.run_step(run, _, _, _) { run.timetable == timetable }

  piped = @run_without_tankers(timetable)
  tankers = @camp.tankers else return piped
  plan = Plan(tankers, @camp.blocks, piped.tanks, @period.days())
  match @purpose {
    :report => @add_loads(piped, plan)
    :search => @add_loads_quickly(piped, plan)
  }
}

fn Simulation.run_without_tankers(self, timetable: Timetable) -> Outcome {
  proved require @camp.can_use(timetable)

  no_loads = Plan.empty(@camp.blocks.size)
  @finish(Run(@camp, timetable, no_loads, @steps))
}

// Runs `piped`'s timetable again from empty tanks, with the loads. Those only ever leave more
// pressure for others, but cutting a step for them changes how a float valve's flow is spread. If
// that costs a block water, the step stays whole, and the loads go in as it begins.
fn Simulation.add_loads(self, piped: Outcome, plan: Plan) -> Outcome {
  proved require @camp.can_use(piped.timetable) and plan.loads.size == @camp.blocks.size

  if @cut_steps is some(cut) {
    on_time = @finish(Run(@camp, piped.timetable, plan, cut))
    if is_none_worse_off(piped, on_time) { return on_time }
  }

  @finish(Run(@camp, piped.timetable, plan, @steps))
}

// No step is cut, and the long run goes on from `piped`'s, since loads only ever make tanks fuller.
fn Simulation.add_loads_quickly(self, piped: Outcome, plan: Plan) -> Outcome {
  proved require @camp.can_use(piped.timetable) and plan.loads.size == @camp.blocks.size
  proved require piped.plan == Plan.empty(@camp.blocks.size) and @is_sound(piped)

  var run = Run(@camp, piped.timetable, plan, @steps)
  if @period is :settled { run.restart_at(long_run.later_levels(piped.tanks)) }
  @finish(run)
}

fn is_none_worse_off(before: Outcome, after: Outcome) -> Bool {
  every at, tank in before.tanks { after.tanks[at].used >= tank.used - harmless_loss(tank) }
}

// A tenth of the finest share that the ranking sees, and 10 mL for rounding.
fn harmless_loss(tank: Tank) -> Milliliters { tank.needed / 10_000 + 10 }

// Takes a run that has just begun through the period that's reported on.
fn Simulation.finish(self, take run: Run) -> Outcome {
  proved require identical(run.camp, @camp) and run.has_counted(0)
  proved require @period is :settled or every tank in run.tanks { tank.opening == 0 }
  claim if succeeds { @is_sound(result) }
  claim if succeeds { @is_balanced(result) }
  claim if succeeds {
    result.timetable == (old run).timetable and result.plan == (old run).plan
  }

  liters = match @period {
    :settled => long_run.settle(edit run, waits_for_last_drops: @purpose is :report)
    :first_days(days) => run.run_days(days)
  }

  pumped = tanks.milliliters(liters)
  @check_balance(run.steps, pumped, run.tanks.sum(tank => tank.received))
  prove every tank in run.tanks {
    tank.received
      == tank.used + tank.left_over + tank.level - tank.opening - tank.trucked - tank.from_neighbors
  }

  Outcome { timetable: run.timetable, plan: run.plan, tanks: run.tanks, pumped }
}

// The outcome is what a run of its own timetable gives.
pub spec fn Simulation.gives(self, outcome: Outcome) -> Bool {
  @camp.can_use(outcome.timetable)
    and are_books_for(@camp, outcome.plan, @period.days(), outcome.tanks)
    and @run(outcome.timetable) returns again
    and again == outcome
}

// Each block's water is rounded to a milliliter in each step of pumping, and so is the total that
// was pumped. That total is also a sum of floats, which loses the last digits of a vast one.
fn Simulation.check_balance(self, steps: [Step], pumped: Milliliters, received: Milliliters) {
  proved require steps.size <= minutes_per_day
  claim if succeeds {
    (pumped - received).abs()
      <= 1000 * @camp.blocks.size * @period.days() + pumped / 1_000_000_000_000
  }

  pumping_steps = steps.count(step => step.slot is not none) * @period.days()
  allowed = (@camp.blocks.size * pumping_steps).ceil_div(2) + pumped / 1_000_000_000_000
  if (pumped - received).abs() > allowed { fail Unbalanced {} }
}
