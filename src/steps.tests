import ./sample_camps { valley_and_ridge }

// The minutes at which the steps begin, from 05:00 until 08:00.
fn morning_starts(cut: Minute?) -> List<Int> {
  camp = camps.parse(valley_and_ridge.replace("06:00-10:00", "06:10-07:10"))
  steps_of_day(camp, 60, cut).map(step => Int(step.start)).filter(start => 300 <= start < 480)
}

test "steps begin on the clock, at the ends of a slot and at a cut" {
  expect morning_starts(cut: each(none, 0, 360, 370)) == [300, 360, 370, 420, 430]
  expect morning_starts(cut: 400) == [300, 360, 370, 400, 420, 430]
}
