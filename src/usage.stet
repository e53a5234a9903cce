// When in the day households draw their water.
import ./clock { minutes_per_day }
import ./tanks { Milliliters }

pub const max_weight = 1000

// For each minute from one midnight to the next, the weight of all the minutes before it.
pub type Usage { weight_before: List<Int> }

// Little at night, with peaks in the morning and the evening. These are percentages.
const usual_weights = [1, 1, 1, 1, 1, 3, 7, 9, 8, 6, 5, 5, 6, 5, 4, 4, 5, 7, 7, 5, 4, 2, 2, 1]

pub fn Usage.usual() -> Usage {
  Usage.of(usual_weights) else panic("the usual weights are valid")
}

// Takes a weight for each hour from midnight. They can't all be zero.
pub fn Usage.of(weights: [Int]) -> Usage? {
  if weights.size != 24 or weights.any(weight => not (0 <= weight <= max_weight)) { return none }
  if weights.sum() == 0 { return none }

  var weight_before: List<Int> = [0]
  for minute in 0..minutes_per_day {
    weight_before.push(weight_before[minute] + weights[minute / 60])
  }

  Usage { weight_before }
}

// The part of a day's need that falls in `start..end`, in minutes after midnight. The running total
// is what's rounded, so the parts of a day add up to exactly its need.
pub fn Usage.wanted(self, daily_need: Milliliters, start: Size, end: Size) -> Milliliters {
  require start <= end <= minutes_per_day

  whole = @weight_before[minutes_per_day]
  daily_need * @weight_before[end] / whole - daily_need * @weight_before[start] / whole
}
