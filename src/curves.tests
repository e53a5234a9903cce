type Small = Int where 0 <= it <= 8
data Branch { low: Small, width: Small, flow: Small }

// A width of zero makes a jump.
fn Branch.curve(self) -> Curve { Curve.ramp(F64(@low), F64(@low + @width), F64(@flow)) }

test "a ramp is read in both directions" {
  ramp = Curve.ramp(10.0, 14.0, 2.0)
  expect [9.0, 10.0, 11.0, 14.0, 99.0].map(head => ramp.flow_at(head)) == [0.0, 0.0, 0.5, 2.0, 2.0]
  expect [0.0, 0.5, 2.0].map(flow => ramp.head_for(flow)) == [10.0, 11.0, F64.infinity()]
  expect Curve.closed().flow_at(99.0) == 0.0
}

test "branches together take what each takes alone" (branches: List<Branch>) {
  var total = Curve.closed()
  for branch in branches { total.add(branch.curve()) }

  for halves in 0..=34 {
    head = F64(halves) / 2.0
    expected = branches.sum(branch => branch.curve().flow_at(head))
    expect (total.flow_at(head) - expected).abs() < 1e-9
  }
}

test "a pipe needs more head for more flow" {
  piped = Curve.ramp(10.0, 14.0, 2.0).behind_pipe(1.0, 3.0)
  expect [0.0, 1.0].map(flow => piped.head_for(flow)) == [11.0, 16.0]
}

test "a rise passes nothing below its top, and changes nothing above" (branch: Branch, top: Small) {
  behind = branch.curve().behind_rise(F64(top))
  for halves in 0..=34 {
    head = F64(halves) / 2.0
    expected = if head <= F64(top) { 0.0 } else { branch.curve().flow_at(head) }
    expect (behind.flow_at(head) - expected).abs() < 1e-9
  }
}
