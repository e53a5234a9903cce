test "the morning's peak takes its share of the day" {
  expect Usage.usual().wanted(100_000, 7 * 60, 8 * 60) == 9000
  expect Usage.usual().wanted(100_000, 0, 30) == 500
}

test "weights have to describe a day" {
  expect Usage.of([1; 23]) is none
  expect Usage.of([each(0, -1, 1001); 24]) is none
}

test "a day's parts add up to its need" (weights: [u8; 24], need: u32, step: clock.Minutes) {
  usage = Usage.of(weights.map(weight => Int(weight))) else {
    expect weights == [0; 24]
    return
  }

  var total = 0
  for start in 0..1440 by step { total += usage.wanted(need, start, min(start + step, 1440)) }
  expect total == need
}
