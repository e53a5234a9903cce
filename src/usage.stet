// When in the day households draw their water.
import ./clock { minutes_per_day }
import ./tanks { Milliliters }

pub const max_weight = 1000

// For each minute from one midnight to the next, the weight of all the minutes before it.
pub type Usage { weight_before: List<Int> }
  claim @weight_before.size == minutes_per_day + 1
  claim @weight_before[0] == 0 and @weight_before[minutes_per_day] > 0

// Little at night, with peaks in the morning and the evening. These are percentages.
const usual_weights = [1, 1, 1, 1, 1, 3, 7, 9, 8, 6, 5, 5, 6, 5, 4, 4, 5, 7, 7, 5, 4, 2, 2, 1]

pub fn Usage.usual() -> Usage {
  Usage.of(usual_weights) else panic("the usual weights are valid")
}

// Takes a weight for each hour from midnight. They can't all be zero.
pub fn Usage.of(weights: [Int]) -> Usage? {
  if weights.size != 24 or weights.any(weight => not (0 <= weight <= max_weight)) { return none }
  if weights.sum() == 0 { return none }

  var weight_before: List<Int> = [0]
  for minute in 0..minutes_per_day {
    invariant weight_before.size == minute + 1
      and weight_before[0] == 0
      and weight_before[minute] >= 0
    invariant every hour in 0..24 {
      if hour * 60 < minute { weight_before[minute] >= weights[hour] }
    }

    weight_before.push(weight_before[minute] + weights[minute / 60])
  }

  Usage { weight_before }
}

// How much of a day's need falls before a minute: none at one midnight, and all of it at the next.
pub spec fn Usage.wanted_before(self, daily_need: Int, minute: Int) -> Int {
  require 0 <= minute <= minutes_per_day
  claim if minute == 0 { result == 0 }
  claim if minute == minutes_per_day { result == daily_need }

  daily_need * @weight_before[minute] / @weight_before[minutes_per_day]
}

// The part of a day's need that falls in `start..end`, in minutes after midnight. The running total
// is what's rounded, so the parts of a day add up to exactly its need.
pub fn Usage.wanted(self, daily_need: Milliliters, start: Size, end: Size) -> Milliliters {
  require start <= end <= minutes_per_day
  claim result == @wanted_before(daily_need, end) - @wanted_before(daily_need, start)

  whole = @weight_before[minutes_per_day]
  daily_need * @weight_before[end] / whole - daily_need * @weight_before[start] / whole
}
