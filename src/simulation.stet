// Steps a camp through some days under one timetable.
import ./camps { Camp, Rest }
import ./clock { minutes_per_day }
import ./long_run { Approach }
import ./network { Flows }
import ./plans { Plan }
import ./steps { Step, StepMinutes, are_a_day_in, are_cut_at, steps_of_day }
import ./tanks { Milliliters, Supply, Tank }
import ./timetables { Timetable }
import ./unloading { stays_in_zones }

pub type Days = Int where 1 <= it <= 366

const rounding: Milliliters = 10

// What's reported on: the day that repeats in the long run, or the first days from empty tanks.
pub type Period = settled | first_days(Days)

// There's a tank for each block. `pumped` adds up the solver's flows, apart from the tanks' counts.
pub data Outcome { timetable: Timetable, plan: Plan, tanks: List<Tank>, pumped: Milliliters }

// The trucked water that finally went back, since no tank took it.
pub fn Outcome.returned(self) -> Int { @tanks.sum(tank => tank.left_over - tank.from_neighbors) }

// More water appeared or vanished in a run than rounding can explain. Only a bug can cause this.
pub data Unbalanced {}

// What all runs on one camp have in common. `steps` take no account of tankers. If those unload
// partway through one, `cut_steps` are the same with that one cut in two.
pub type Simulation {
  pub readonly camp: Camp,
  pub readonly period: Period,
  steps: List<Step>,
  cut_steps: List<Step>?,
  is_rough: Bool,
}
  claim are_a_day_in(@camp, @steps)
  claim if @cut_steps is some(cut) { are_a_day_in(@camp, cut) }

pub fn Period.days(self) -> Days {
  match self {
    :settled => 1
    :first_days(days) => days
  }
}

pub fn Simulation.new(take camp: Camp, period: Period, step_minutes: StepMinutes) -> Simulation {
  claim identical(result.camp, old camp) and result.period == period
  claim if result.camp.tankers is some(tankers) {
    are_cut_at(tankers.at, result.cut_steps else result.steps)
  }

  steps = steps_of_day(camp, step_minutes)
  var cut_steps: List<Step>? = none
  if camp.tankers is some(tankers) and steps.any(step => step.start < tankers.at < step.end) {
    cut_steps = steps_of_day(camp, step_minutes, cut: tankers.at)
  }

  Simulation { camp, period, steps, cut_steps, is_rough: false }
}

// For runs that aren't reported, which are quicker with tankers. No step is cut for those, and the
// long run with loads goes on from the one without, since loads only ever make tanks fuller.
pub fn Simulation.rough(take camp: Camp, period: Period, step_minutes: StepMinutes) -> Simulation {
  claim identical(result.camp, old camp) and result.period == period

  steps = steps_of_day(camp, step_minutes)
  Simulation { camp, period, steps, cut_steps: none, is_rough: true }
}

// Each tank is its own block's. On each of the days it has been asked for that block's whole need,
// and has been brought its loads.
pub spec fn are_books_for(camp: Camp, plan: Plan, days: Int, all_tanks: [Tank]) -> Bool {
  all_tanks.size == camp.blocks.size
    and plan.loads.size == camp.blocks.size
    and every at, block in camp.blocks {
      all_tanks[at].capacity == block.capacity
        and all_tanks[at].needed == days * block.daily_need
        and all_tanks[at].trucked == days * plan.volume(camp, at)
    }
}

// No block that's out of the source's reach has had a drop, except from its own loads or as one of
// the plan's receivers.
pub spec fn stay_dry(camp: Camp, plan: Plan, all_tanks: [Tank]) -> Bool {
  all_tanks.size == camp.blocks.size and every at, tank in all_tanks {
    camp.network.is_above(camp.network.outlets[at])
      or (tank.received == 0
        and (plan.volume(camp, at) > 0
          or plan.receivers.has(at)
          or tank.opening + tank.trucked + tank.from_neighbors == 0))
  }
}

// The tank ends a day with what it began with, to within a ten-thousandth of its need and 10 mL.
spec fn ends_as_it_began(tank: Tank) -> Bool {
  (tank.level - tank.opening).abs() <= tank.needed / 10_000 + 10
}

// Whatever a tank still gains may go to any other block once it's full. All of that together is too
// little to matter to even the smallest: a thousandth of its need, and 10 mL.
spec fn has_no_more_to_come(all_tanks: [Tank]) -> Bool {
  every tank in all_tanks {
    all_tanks.sum(other => max(other.level - other.opening, 0)) <= tank.needed / 1000 + 10
  }
}

// No block's figures rest on water that was in its tanks from the start, and was never replaced.
spec fn Simulation.has_own_water(self, all_tanks: [Tank]) -> Bool {
  every tank in all_tanks {
    if @period is :settled { ends_as_it_began(tank) } else { tank.opening == 0 }
  }
}

// What was pumped or trucked was used, returned or added to a tank. That's to within a liter a day
// for each block, and a trillionth of the whole.
spec fn Simulation.is_balanced(self, outcome: Outcome) -> Bool {
  piped = outcome.tanks.sum(it => it.used + it.level - it.opening - it.trucked) + outcome.returned()
  (outcome.pumped - piped).abs()
    <= 1000 * @camp.blocks.size * @period.days() + outcome.pumped / 1_000_000_000_000
}

pub fn Simulation.run(self, timetable: Timetable) -> Outcome {
  proved require @camp.can_use(timetable)
  claim if succeeds {
    are_books_for(@camp, result.plan, @period.days(), result.tanks)
      and result.timetable == timetable
  }

  claim if succeeds { stay_dry(@camp, result.plan, result.tanks) }

  claim if succeeds { @has_own_water(result.tanks) and @is_balanced(result) }
  claim if succeeds and @period is :settled { has_no_more_to_come(result.tanks) }

  // No more loads are sent than there are, and only to blocks with a road that the pipes leave
  // short.
  claim if succeeds {
    result.plan.loads.sum() == result.plan.sent <= (@camp.tankers?.loads else 0)
  }

  claim if succeeds {
    @run_without_tankers(timetable) returns without and every at, loads in result.plan.loads {
      loads == 0
        or (@camp.blocks[at].has_road and without.tanks[at].used < without.tanks[at].needed)
    }
  }

  // Water is only sent on if the tankers' line says so, to blocks with a road, and within its zone.
  claim if succeeds {
    every at, block in @camp.blocks {
      result.plan.receivers.has(at) == (@camp.tankers?.rest == Rest.sent_on and block.has_road)
    }
  }

  claim if succeeds { stays_in_zones(@camp, result.plan, result.tanks) }
  claim never uses Tank.top_up except [unloading.unload]

  // Tanks only receive piped water in `run_step`, whose claims say when, and only under this
  // timetable.
  claim never uses Tank.step except [Simulation.run_step]
  claim before Simulation.run_step(timetable: used) { used == timetable }

  piped = @run_without_tankers(timetable)
  tankers = @camp.tankers else return piped
  plan = Plan(tankers, @camp.blocks, piped.tanks, @period.days())
  if @cut_steps is some(cut) {
    // Loads only ever leave more pressure for others, but a cut changes how a float valve's flow is
    // spread. If that costs a block water, the step stays whole, and the loads go in as it begins.
    trucked = @run_plan(timetable, plan, cut, @empty_tanks())
    if is_none_worse_off(piped, trucked) { return trucked }
  }

  goes_on = @is_rough and @period is :settled
  start = if goes_on { piped.tanks.map(tank => tank.days_later()) } else { @empty_tanks() }
  @run_plan(timetable, plan, @steps, start)
}

fn Simulation.run_without_tankers(self, timetable: Timetable) -> Outcome {
  proved require @camp.can_use(timetable)

  @run_plan(timetable, Plan.empty(@camp.blocks.size), @steps, @empty_tanks())
}

fn Simulation.empty_tanks(self) -> List<Tank> { @camp.blocks.map(block => Tank(block.capacity)) }

fn is_none_worse_off(before: Outcome, after: Outcome) -> Bool {
  every at, tank in before.tanks { after.tanks[at].used >= tank.used - slack(tank) }
}

fn Simulation.run_plan(
  self,
  timetable: Timetable,
  plan: Plan,
  steps: [Step],
  take all_tanks: List<Tank>,
) -> Outcome {
  proved require @camp.can_use(timetable) and are_a_day_in(@camp, steps)
  proved require are_books_for(@camp, plan, 0, all_tanks) and stay_dry(@camp, plan, all_tanks)
  proved require stays_in_zones(@camp, plan, all_tanks)
  proved require @period is :settled or every tank in all_tanks { tank.opening == 0 }
  claim if succeeds { result.timetable == timetable and result.plan == plan }
  claim if succeeds {
    are_books_for(@camp, plan, @period.days(), result.tanks) and stay_dry(@camp, plan, result.tanks)
  }

  claim if succeeds { @has_own_water(result.tanks) and @is_balanced(result) }
  claim if succeeds and @period is :settled { has_no_more_to_come(result.tanks) }
  claim if succeeds { stays_in_zones(@camp, plan, result.tanks) }

  liters = match @period {
    :settled => @run_until_settled(timetable, plan, steps, edit all_tanks)
    :first_days(days) => @run_days(timetable, plan, steps, edit all_tanks, days)
  }

  pumped = tanks.milliliters(liters)
  @check_balance(steps, pumped, all_tanks.sum(tank => tank.received))
  prove every tank in all_tanks {
    tank.received
      == tank.used + tank.left_over + tank.level - tank.opening - tank.trucked - tank.from_neighbors
  }

  Outcome { timetable, plan, tanks: all_tanks, pumped }
}

// The outcome is what a run of its own timetable gives.
pub spec fn Simulation.gives(self, outcome: Outcome) -> Bool {
  @camp.can_use(outcome.timetable)
    and are_books_for(@camp, outcome.plan, @period.days(), outcome.tanks)
    and @run(outcome.timetable) returns again
    and again == outcome
}

// Each block's water is rounded to a milliliter in each step of pumping, and so is the total that
// was pumped. That total is also a sum of floats, which loses the last digits of a vast one.
fn Simulation.check_balance(self, steps: [Step], pumped: Milliliters, received: Milliliters) {
  proved require steps.size <= minutes_per_day
  claim if succeeds {
    (pumped - received).abs()
      <= 1000 * @camp.blocks.size * @period.days() + pumped / 1_000_000_000_000
  }

  pumping_steps = steps.count(step => step.slot is not none) * @period.days()
  allowed = (@camp.blocks.size * pumping_steps).ceil_div(2) + pumped / 1_000_000_000_000
  if (pumped - received).abs() > allowed { fail Unbalanced {} }
}

// Leaves the last day's counts in the tanks, and returns its liters.
fn Simulation.run_until_settled(
  self,
  timetable: Timetable,
  plan: Plan,
  steps: [Step],
  edit all_tanks: [Tank],
) -> F64 {
  proved require @camp.can_use(timetable) and are_a_day_in(@camp, steps)
  proved require are_books_for(@camp, plan, 0, all_tanks)
  claim if succeeds { are_books_for(@camp, plan, 1, all_tanks) }
  claim if succeeds {
    has_no_more_to_come(all_tanks) and every tank in all_tanks { ends_as_it_began(tank) }
  }

  claim if stay_dry(@camp, plan, old all_tanks) { stay_dry(@camp, plan, all_tanks) }
  claim if succeeds and stays_in_zones(@camp, plan, old all_tanks) {
    stays_in_zones(@camp, plan, all_tanks)
  }

  // The last drops show in a report's balance and dry hours, so all but a rough run wait for them.
  // They don't wait for ever, since a float's last digits can keep a vast camp's tanks wobbling.
  patience = days_to_settle(all_tanks.size)
  var approach = Approach(all_tanks.size)
  for day in 0..10 * patience {
    invariant if stay_dry(@camp, plan, old all_tanks) {
      stay_dry(@camp, plan, all_tanks) and every at, outlet in @camp.network.outlets {
        @camp.network.is_above(outlet)
          or plan.volume(@camp, at) > 0
          or plan.receivers.has(at)
          or approach.leaves_empty(at)
      }
    }

    invariant if stays_in_zones(@camp, plan, old all_tanks) {
      stays_in_zones(@camp, plan, all_tanks)
    }

    liters = @run_day(timetable, plan, steps, edit all_tanks, approach.needs_fine_flows())
    is_exact = not @is_rough and day < patience
    if not approach.is_trying_a_leap() and is_long_run(all_tanks, is_exact) { return liters }

    levels = approach.next_levels(all_tanks)
    for at, edit tank in all_tanks { tank = tank.starting_at(levels[at]) }
    proof unloading.new_counts_stay_in_zones(@camp, plan, all_tanks)
  }

  fail network.Unsettled {}
}

// Blocks may fill one after another, and each then takes a few days.
fn days_to_settle(block_count: Size) -> Int { 1000 + 10 * block_count }

// A gain that's nothing to a large block may go to a small one in the end, by pipe or by tanker.
// But fuller tanks never draw more from the pump or return less, so no block can come to use more
// than it does today by more than all the tanks gained.
fn is_long_run(all_tanks: [Tank], is_exact: Bool) -> Bool {
  gained = all_tanks.sum(tank => max(tank.level - tank.opening, 0))
  all_tanks.all(tank => {
    has_settled(tank) and gained <= rounding + if is_exact { 0 } else { tank.needed / 1000 }
  })
}

// A tenth of the finest share that the ranking sees, and a little for rounding.
fn slack(tank: Tank) -> Milliliters { tank.needed / 10_000 + rounding }

// A tank that began empty gets no slack, since a few drops keep it from being dry until someone
// draws them.
fn has_settled(tank: Tank) -> Bool {
  if tank.opening == 0 and tank.level > 0 { return false }
  (tank.days_later().level - tank.opening).abs() <= slack(tank)
}

fn Simulation.run_days(
  self,
  timetable: Timetable,
  plan: Plan,
  steps: [Step],
  edit all_tanks: [Tank],
  days: Days,
) -> F64 {
  proved require @camp.can_use(timetable) and are_a_day_in(@camp, steps)
  proved require are_books_for(@camp, plan, 0, all_tanks)
  claim if succeeds { are_books_for(@camp, plan, days, all_tanks) }
  claim if succeeds {
    every at, tank in old all_tanks { all_tanks[at].opening == tank.opening }
  }

  claim if stay_dry(@camp, plan, old all_tanks) { stay_dry(@camp, plan, all_tanks) }
  claim if succeeds and stays_in_zones(@camp, plan, old all_tanks) {
    stays_in_zones(@camp, plan, all_tanks)
  }

  var liters = 0.0
  for day in 0..days {
    invariant are_books_for(@camp, plan, day, all_tanks)

    liters += @run_day(timetable, plan, steps, edit all_tanks)
  }

  liters
}

spec fn is_asked_for(wanted: Int, trucked: Int, before: Tank, after: Tank) -> Bool {
  after.capacity == before.capacity
    and after.opening == before.opening
    and after.needed == before.needed + wanted
    and after.trucked == before.trucked + trucked
}

// Returns the liters that left the source.
fn Simulation.run_day(
  self,
  timetable: Timetable,
  plan: Plan,
  steps: [Step],
  edit all_tanks: [Tank],
  is_fine: Bool = false,
) -> F64 {
  proved require @camp.can_use(timetable) and are_a_day_in(@camp, steps)
  proved require all_tanks.size == @camp.blocks.size and plan.loads.size == @camp.blocks.size
  claim if succeeds {
    every at, tank in old all_tanks {
      is_asked_for(@camp.blocks[at].daily_need, plan.volume(@camp, at), tank, all_tanks[at])
    }
  }

  claim if stay_dry(@camp, plan, old all_tanks) { stay_dry(@camp, plan, all_tanks) }
  claim if succeeds and stays_in_zones(@camp, plan, old all_tanks) {
    stays_in_zones(@camp, plan, all_tanks)
  }

  var flows = @camp.network.at_rest(), pumped = 0.0
  for done, step in steps {
    invariant every at, tank in old all_tanks {
      now = if done == 0 { 0 } else { steps[done - 1].end }
      wanted = @camp.usage.wanted_before(@camp.blocks[at].daily_need, now)
      has_unloaded = @camp.tankers is some(tankers) and tankers.at < now
      is_asked_for(
        wanted,
        if has_unloaded { plan.volume(@camp, at) } else { 0 },
        tank,
        all_tanks[at],
      )
    }

    if @camp.tankers is some(tankers) and step.start <= tankers.at < step.end {
      unloading.unload(@camp, plan, tankers.size, edit all_tanks)
    }

    pumped += @run_step(timetable, step, edit flows, edit all_tanks, is_fine)
  }

  pumped
}

// Returns the liters that left the source. `flows` are those of the last step that pumped.
fn Simulation.run_step(
  self,
  timetable: Timetable,
  step: Step,
  edit flows: Flows,
  edit all_tanks: [Tank],
  is_fine: Bool,
) -> F64 {
  proved require @camp.can_use(timetable)
    and step.is_in(@camp)
    and all_tanks.size == @camp.blocks.size

  // A block takes in nothing unless the pump runs and its zone is open, for all of the step.
  claim every at, block in @camp.blocks {
    if all_tanks[at].received != (old all_tanks)[at].received {
      every minute in step.start..step.end {
        @camp.slots.is_covered(minute, timetable.open[block.zone])
      }
    }
  }

  // Nor unless the head at the end of its pipe is above its inlets.
  claim every at, outlet in @camp.network.outlets {
    if all_tanks[at].received != (old all_tanks)[at].received {
      @camp.network.runs_downhill(flows.heads)
        and flows.heads[outlet.pipe] > outlet.elevation
        and @camp.network.is_above(outlet)
    }
  }

  claim every at, tank in old all_tanks {
    all_tanks[at].opening == tank.opening
      and all_tanks[at].trucked == tank.trucked
      and all_tanks[at].left_over == tank.left_over
      and all_tanks[at].from_neighbors == tank.from_neighbors
  }

  claim if succeeds {
    every at, tank in old all_tanks { is_asked_for(step.wanted[at], 0, tank, all_tanks[at]) }
  }

  // A step that's dry counts for its whole length.
  claim before Tank.step(minutes: counted) { counted == step.end - step.start }

  minutes = step.end - step.start
  slot = step.slot else {
    for at, edit tank in all_tanks { tank.step(tanks.no_supply, step.wanted[at], minutes) }
    return 0.0
  }

  is_open = @camp.blocks.map(block => timetable.open[block.zone][slot])

  // A float valve shuts partway through a step, which is spread over the step as a lower flow.
  seconds = F64(minutes * 60)
  limits = List.filled_by(all_tanks.size, at => {
    if is_open[at] { F64(all_tanks[at].room(step.wanted[at])) / 1000.0 / seconds } else { 0.0 }
  })

  // Solving again from the first answer all but removes the solver's slack.
  flows = @camp.network.solve(limits, flows)
  if is_fine { flows = @camp.network.solve(limits, flows) }

  for at, edit tank in all_tanks {
    // A shut valve leaves the supply no pressure, and so does a head that's too low.
    invariant every other, outlet in @camp.network.outlets {
      all_tanks[other].opening == (old all_tanks)[other].opening
        and (all_tanks[other].received == (old all_tanks)[other].received
          or (timetable.open[@camp.blocks[other].zone][slot]
            and flows.heads[outlet.pipe] > outlet.elevation))
    }

    supply = if is_open[at] { @supply(at, flows, seconds) } else { tanks.no_supply }
    tank.step(supply, step.wanted[at], minutes)
  }

  flows.source * seconds
}

fn Simulation.supply(self, block: Size, flows: Flows, seconds: F64) -> Supply {
  claim if flows.outlets[block] == 0.0 { result.volume == 0 }
  claim if result.pressure > 0.0 {
    flows.heads[@camp.network.outlets[block].pipe] > @camp.network.outlets[block].elevation
  }

  outlet = @camp.network.outlets[block]
  Supply {
    volume: tanks.milliliters(flows.outlets[block] * seconds),
    pressure: flows.heads[outlet.pipe] - outlet.elevation,
  }
}
