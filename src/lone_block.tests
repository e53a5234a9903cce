// A slow model of a block with its own pipe from the source. It has none of the real code.

// It goes a minute at a time, and returns the liters used and the dry minutes in one day.
pub fn first_day(lift: F64, length: F64, tank: F64, opens: Int, shuts: Int) -> (F64, Int) {
  var low = 0.0, high = 1.0  // In cubic meters a second.
  for _ in 0..60 {
    flow = (low + high) / 2.0
    in_pipe = 10.67 * length * (flow / 140.0).pow(1.852) / 0.025.pow(4.87)
    in_inlets = 10.0 * (flow * 60_000.0 / 5.0 / 10.0).powi(2)
    if lift + in_pipe + in_inlets < 20.0 { low = flow } else { high = flow }
  }

  var level = 0.0, used = 0.0, dry = 0
  for minute in 0..1440 {
    if opens * 60 <= minute < shuts * 60 { level += low * 60_000.0 }
    if level < 2.0 { dry += 1 }
    used += min(level, 2.0)
    level = min(max(level - 2.0, 0.0), 5.0 * tank)
  }

  (used, dry)
}
