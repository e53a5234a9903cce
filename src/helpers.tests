import random
import ./camps
import ./simulation { Outcome, Period, Simulation }
import ./steps { StepMinutes }

pub const one_day = Period.first_days(1)

pub fn simulation_of(text: Str, period: Period = :settled) -> Simulation {
  Simulation(camps.parse(text), period, 5)
}

// Runs the camp's first timetable.
pub fn run_camp(text: Str, period: Period, step: StepMinutes = 5) -> Outcome {
  camp = camps.parse(text)
  Simulation(camp, period, step).run(camp.timetables[0])
}

pub fn is_near(found: Int, expected: Int, slack: Int) -> Bool { (found - expected).abs() <= slack }

// A value from anywhere in a range, with each power of ten as likely as another.
pub fn spread(edit rng: random.Rng, low: F64, high: F64) -> F64 {
  low * (high / low).pow(rng.float())
}
