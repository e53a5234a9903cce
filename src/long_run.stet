// Chooses the days to run on the way to the long run, which may be centuries from empty tanks.
//
// A fuller tank never takes pressure from another, or any of what's sent on. So from empty tanks,
// no tank ever ends a day with less than it began with. A day on which one does has been put too
// far ahead, and a day on which none does is safe to go on from.
import ./runs { Solves }
import ./tanks { Milliliters, Tank }

// Most camps settle in the `ordinary` days, where a tank only skips ahead until it's full. But full
// tanks can hand a small surplus round for years: one that begins the day higher shuts sooner, so a
// second gets more, and later leaves that to the first. Such a slow camp takes turns at `watching`
// how its tanks rise, and `trying` a leap further that way.
type Stage = ordinary | watching | trying

// `days` have been run in this stage, and `most_filled` is the most tanks that were full on one
// ordinary day. `safe` has the levels that the latest leap was tried from, and `leaps` has each
// tank's part in that leap, until it's kept.
pub type Approach {
  stage: Stage = :ordinary,
  days: Size = 0,
  days_per_stage: Size = fewest_days_per_stage,
  most_filled: Size = 0,
  safe: List<Milliliters>,
  leaps: List<Milliliters>,
}

const ordinary_days = 60
const fewest_days_per_stage = 2

pub fn Approach.new(block_count: Size) -> Approach {
  claim every at in 0..block_count { result.leaves_empty(at) }

  Approach { safe: List.filled(block_count, 0), leaps: List.filled(block_count, 0) }
}

// The solver's slack can make a tank seem to gain or lose some milliliters a day, which may be all
// that a slow camp has to spare. So that starts again from empty tanks, and solves twice.
pub fn Approach.solves(self) -> Solves {
  if @stage is :ordinary { :once } else { :twice }
}

// Until a leap is kept, the tanks may hold water that the camp would never have.
pub fn Approach.is_trying_a_leap(self) -> Bool { @stage is :trying }

pub spec fn Approach.leaves_empty(self, block: Int) -> Bool {
  @safe.get(block) == 0 and @leaps.get(block) == 0
}

// Takes the tanks as a day left them, and returns their levels as the next one to run begins.
pub fn Approach.next_levels(edit self, today: [Tank]) -> List<Milliliters> {
  // No leap puts water in a tank that has never had any.
  claim every at, tank in today {
    if tank.level == 0 and (old self).leaves_empty(at) { result[at] == 0 and @leaves_empty(at) }
  }

  @days += 1
  match @stage {
    :ordinary => @go_on(today)
    :watching => @watch(today)
    :trying if today.all(tank => tank.level >= tank.opening) => {
      @keep_leap()
      @watch(today)
    }
    :trying if @days <= @days_per_stage + 1 => today.map(tank => @trial_level(tank))
    :trying => {
      @shorten_leap()
      @go_back()
    }
  }
}

fn later_levels(today: [Tank]) -> List<Milliliters> { today.map(tank => tank.days_later().level) }

// Blocks that fill one after another need no leaps, so the count of days begins again with each.
fn Approach.go_on(edit self, today: [Tank]) -> List<Milliliters> {
  filled = today.count(tank => tank.was_full())
  if filled > @most_filled { (@most_filled, @days) = (filled, 0) }
  if @days < ordinary_days { later_levels(today) } else { @go_back() }
}

fn Approach.go_back(edit self) -> List<Milliliters> {
  (@stage, @days) = (:watching, 0)
  @safe
}

// Each tank leaps twice as far as it has come since the last leap began, so leaps soon span years.
fn Approach.watch(edit self, today: [Tank]) -> List<Milliliters> {
  levels = later_levels(today)
  if @days < @days_per_stage { return levels }

  @leaps = List.filled_by(today.size, at => {
    if may_leap(today[at]) { @leaps[at] + 2 * max(levels[at] - @safe[at], 0) } else { 0 }
  })

  (@stage, @days, @safe) = (:trying, 0, levels)
  List.filled_by(today.size, at => min(@safe[at] + @leaps[at], today[at].capacity))
}

// A tank that gets exactly its need would keep what a leap gave it, and so lose its dry hours. It
// needs no leap unless it also fills, since only then does its level matter to the others.
fn may_leap(tank: Tank) -> Bool { tank.dry_minutes == 0 or tank.was_full() }

// Tanks that leapt too far come down by themselves. At first the others may keep what those hand
// on, as it shows where the water goes next. Then none may rise, or it could go round for ever.
fn Approach.trial_level(self, tank: Tank) -> Milliliters {
  may_rise = @days <= @days_per_stage / 2 + 1 and may_leap(tank)
  if may_rise { tank.level } else { min(tank.level, tank.opening) }
}

// Today counts as the first day of watching.
fn Approach.keep_leap(edit self) {
  (@stage, @days) = (:watching, 1)
  @leaps = @leaps.map(_ => 0)
  @days_per_stage = max(@days_per_stage - 1, fewest_days_per_stage)
}

// The leap was too long, or the water takes more days to go round than it had. The two leaps that
// get back to this length take off fewer days than this adds, so in the end there are enough.
fn Approach.shorten_leap(edit self) {
  @leaps = @leaps.map(leap => leap / 4)
  @days_per_stage += 4
}
