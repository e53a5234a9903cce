// Finds the day that repeats in the long run, which may be centuries from empty tanks. `settle`
// runs the days, `is_long_run` says when to stop, and an `Approach` chooses which day to run next.
import ./runs { Run, Solves }
import ./tanks { Milliliters, Tank }
import ./whereabouts { is_cut_off }

// The tanks were still changing after all the days that a camp is given.
pub data NotFound {}

const rounding: Milliliters = 10

// The tank ends a day with what it began with, to within a ten-thousandth of its need and 10 mL.
pub spec fn ends_as_it_began(tank: Tank) -> Bool {
  (tank.level - tank.opening).abs() <= tank.needed / 10_000 + 10
}

// Whatever a tank still gains may go to any other block once it's full. All of that together is too
// little to matter to even the smallest: a thousandth of its need, and 10 mL.
pub spec fn has_no_more_to_come(all_tanks: [Tank]) -> Bool {
  every tank in all_tanks {
    all_tanks.sum(other => max(other.level - other.opening, 0)) <= tank.needed / 1000 + 10
  }
}

// Leaves the long-run day's counts in the tanks, and returns the liters that it pumped. The last
// drops that tanks gain show in a report's balance and dry hours, but take more days to wait for.
pub fn settle(edit run: Run, waits_for_last_drops: Bool) -> F64 {
  proved require run.has_counted(0)
  claim if succeeds { run.has_counted(1) }
  claim if succeeds {
    has_no_more_to_come(run.tanks) and every tank in run.tanks { ends_as_it_began(tank) }
  }

  block_count = run.tanks.size
  var approach = Approach(block_count)
  for day in 0..days_before_giving_up(block_count) {
    invariant run.has_counted(0)
    invariant every at in 0..block_count {
      if is_cut_off(run.camp, run.plan, at) { approach.leaves_empty(at) }
    }

    liters = run.run_day(approach.solves())
    to_last_drop = waits_for_last_drops and day < days_for_last_drops(block_count)
    if not approach.is_trying_a_leap() and is_long_run(run.tanks, to_last_drop) { return liters }

    run.restart_at(approach.next_levels(run.tanks))
  }

  fail NotFound {}
}

// Blocks may fill one after another, and each then takes a few days. The wait is no longer than
// that, since a float's last digits can keep a vast camp's tanks wobbling for ever.
fn days_for_last_drops(block_count: Size) -> Int { 1000 + 10 * block_count }

// This only stops a run that would never end. Nothing bounds the days that a slow camp's leaps
// take, and stopping too soon costs it its report, so this leaves ten times the usual wait as a
// margin.
fn days_before_giving_up(block_count: Size) -> Int { 10 * days_for_last_drops(block_count) }

// A gain that's nothing to a large block may go to a small one in the end, by pipe or by tanker.
// But fuller tanks never draw more from the pump or return less, so no block can come to use more
// than it does today by more than all the tanks gained.
fn is_long_run(today: [Tank], to_last_drop: Bool) -> Bool {
  gained = today.sum(tank => max(tank.level - tank.opening, 0))
  today.all(tank => {
    has_settled(tank) and gained <= rounding + if to_last_drop { 0 } else { tank.needed / 1000 }
  })
}

// A settled tank may drift by a tenth of the finest share that the ranking sees. One that began
// empty may not, since a few drops keep it from being dry until someone draws them.
fn has_settled(tank: Tank) -> Bool {
  if tank.opening == 0 and tank.level > 0 { return false }
  (later_level(tank) - tank.opening).abs() <= tank.needed / 10_000 + rounding
}

// The level at which a later day finds the tank. One that met every need and still gained will go
// on gaining until it's full, so this skips the days that would take.
fn later_level(tank: Tank) -> Milliliters {
  claim tank.level <= result <= tank.capacity
  claim if tank.used < tank.needed
      or tank.received + tank.trucked + tank.from_neighbors - tank.left_over <= tank.needed {
    result == tank.level
  }

  is_gaining = tank.used == tank.needed and tank.level > tank.opening
  if is_gaining { tank.level + (tank.capacity - tank.peak) } else { tank.level }
}

pub fn later_levels(today: [Tank]) -> List<Milliliters> { today.map(tank => later_level(tank)) }

// Most camps settle in the `ordinary` days, where a tank only skips ahead until it's full. But full
// tanks can hand a small surplus round for years: one that begins the day higher shuts sooner, so a
// second gets more, and later leaves that to the first. Such a slow camp takes turns at `watching`
// how its tanks rise, and `trying` a leap further that way.
type Stage = ordinary | watching | trying

// A fuller tank never takes pressure from another, or any of what's sent on. So from empty tanks,
// no tank ever ends a day with less than it began with. A day on which one does has been put too
// far ahead, and a day on which none does is safe to go on from.
//
// `days` have been run in this stage, and `most_filled` is the most tanks that were full on one
// ordinary day. `safe` has the levels that the latest leap was tried from, and `leaps` has each
// tank's part in that leap, until it's kept.
type Approach {
  stage: Stage = :ordinary,
  days: Size = 0,
  days_per_stage: Size = fewest_days_per_stage,
  most_filled: Size = 0,
  safe: List<Milliliters>,
  leaps: List<Milliliters>,
}

const ordinary_days = 60
const fewest_days_per_stage = 2

fn Approach.new(block_count: Size) -> Approach {
  claim every at in 0..block_count { result.leaves_empty(at) }

  Approach { safe: List.filled(block_count, 0), leaps: List.filled(block_count, 0) }
}

// The solver's slack can make a tank seem to gain or lose some milliliters a day, which may be all
// that a slow camp has to spare. So that starts again from empty tanks, and solves twice.
fn Approach.solves(self) -> Solves {
  if @stage is :ordinary { :once } else { :twice }
}

// Until a leap is kept, the tanks may hold water that the camp would never have.
fn Approach.is_trying_a_leap(self) -> Bool { @stage is :trying }

spec fn Approach.leaves_empty(self, block: Int) -> Bool {
  @safe.get(block) == 0 and @leaps.get(block) == 0
}

// Takes the tanks as a day left them, and returns their levels as the next one to run begins.
fn Approach.next_levels(edit self, today: [Tank]) -> List<Milliliters> {
  // No leap puts water in a tank that has never had any.
  claim every at, tank in today {
    if tank.level == 0 and (old self).leaves_empty(at) { result[at] == 0 and @leaves_empty(at) }
  }

  @days += 1
  match @stage {
    :ordinary => @go_on(today)
    :watching => @watch(today)
    :trying if today.all(tank => tank.level >= tank.opening) => {
      @keep_leap()
      @watch(today)
    }
    :trying if @days <= @days_per_stage + 1 => today.map(tank => @trial_level(tank))
    :trying => {
      @shorten_leap()
      @go_back()
    }
  }
}

// Blocks that fill one after another need no leaps, so the count of days begins again with each.
fn Approach.go_on(edit self, today: [Tank]) -> List<Milliliters> {
  filled = today.count(tank => tank.was_full())
  if filled > @most_filled { (@most_filled, @days) = (filled, 0) }
  if @days < ordinary_days { later_levels(today) } else { @go_back() }
}

fn Approach.go_back(edit self) -> List<Milliliters> {
  (@stage, @days) = (:watching, 0)
  @safe
}

// Each tank leaps twice as far as it has come since the last leap began, so leaps soon span years.
fn Approach.watch(edit self, today: [Tank]) -> List<Milliliters> {
  levels = later_levels(today)
  if @days < @days_per_stage { return levels }

  @leaps = List.filled_by(today.size, at => {
    if may_leap(today[at]) { @leaps[at] + 2 * max(levels[at] - @safe[at], 0) } else { 0 }
  })

  (@stage, @days, @safe) = (:trying, 0, levels)
  List.filled_by(today.size, at => min(@safe[at] + @leaps[at], today[at].capacity))
}

// A tank that gets exactly its need would keep what a leap gave it, and so lose its dry hours. It
// needs no leap unless it also fills, since only then does its level matter to the others.
fn may_leap(tank: Tank) -> Bool { tank.dry_minutes == 0 or tank.was_full() }

// Tanks that leapt too far come down by themselves. At first the others may keep what those hand
// on, as it shows where the water goes next. Then none may rise, or it could go round for ever.
fn Approach.trial_level(self, tank: Tank) -> Milliliters {
  may_rise = @days <= @days_per_stage / 2 + 1 and may_leap(tank)
  if may_rise { tank.level } else { min(tank.level, tank.opening) }
}

// Today counts as the first day of watching.
fn Approach.keep_leap(edit self) {
  (@stage, @days) = (:watching, 1)
  @leaps = @leaps.map(_ => 0)
  @days_per_stage = max(@days_per_stage - 1, fewest_days_per_stage)
}

// The leap was too long, or the water takes more days to go round than it had. The two leaps that
// get back to this length take off fewer days than this adds, so in the end there are enough.
fn Approach.shorten_leap(edit self) {
  @leaps = @leaps.map(leap => leap / 4)
  @days_per_stage += 4
}
