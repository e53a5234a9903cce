import random
import ./helpers { one_day, run_camp, spread }
import ./sample_camps { camp_below }

fn is_near(found: F64, expected: F64) -> Bool {
  (found - expected).abs() <= 1e-4 * expected.abs() + 1e-5
}

// One kilometer of 100 mm pipe from a head of 30 m, to an outlet that passes 10 L/s under 10 m.
fn one_pipe(end: F64, outlet: F64, max_flow: F64 = F64.infinity()) -> Network {
  var network = Network(30.0, max_flow)
  network.add_pipe(none, end, pipe_friction(1000.0, 100.0, 130.0))
  network.add_outlet(0, outlet, inlet_friction(10.0))
  network
}

fn Network.flow_with(self, limit: F64) -> F64 { @solve([limit], @at_rest()).outlets[0] }

// By Hazen-Williams, 10 L/s loses 19.017 m in that pipe, and 5 L/s loses 5.268 m.
test "one pipe matches a calculation by hand" {
  expect is_near(one_pipe(0.0, 30.0 - 19.017 - 10.0).flow_with(99.0), 10.0)
  expect is_near(one_pipe(0.0, 30.0 - 5.268 - 2.5).flow_with(99.0), 5.0)
}

test "a float valve or a small pump holds the flow back" {
  expect one_pipe(0.0, 0.0).flow_with(0.0) == 0.0
  expect is_near(one_pipe(0.0, 0.0).flow_with(3.0), 3.0)
  expect is_near(one_pipe(0.0, 0.0, max_flow: 4.0).flow_with(99.0), 4.0)
}

test "an outlet at or above the source's head gets nothing" {
  expect one_pipe(0.0, each(30.0, 30.001, 500.0)).flow_with(99.0) == 0.0
}

test "water isn't siphoned over a rise" {
  expect one_pipe(each(30.0, 31.0), 0.0).flow_with(99.0) == 0.0
  expect is_near(one_pipe(30.0 - 5.268, 0.0).flow_with(99.0), 5.0)
}

// The pressure at such inlets is too small for a float to tell apart from none.
test "a thin pipe or a tiny pump can feed enormous inlets" {
  var network = Network(9000.0, each(0.0001, F64.infinity()))
  network.add_pipe(none, 8990.0, pipe_friction(100_000.0, 5.0, 130.0))
  network.add_outlet(0, 8990.0, inlet_friction(1e7))
  flows = network.solve([1e6], network.at_rest())
  expected =
    min(network.max_flow, 130_000.0 * (10.0 * 0.005.pow(4.87) / 1_067_000.0).pow(1.0 / 1.852))
  expect is_near(flows.source / expected, 1.0) and flows.heads[0] > 8990.0
}

test "heads that are a little too high are capped, and none is left beyond a rise" {
  var network = Network(30.0, F64.infinity())
  friction = pipe_friction(1000.0, 100.0, 130.0)
  network.add_pipe(none, 0.0, friction)
  network.add_pipe(0, 0.0, friction)
  network.add_pipe(1, 25.0, friction)
  network.add_pipe(2, 0.0, friction)

  var heads = [30.001, 25.0, 25.001, 20.0]
  network.cap_heads(edit heads)
  expect heads == [30.0, 25.0, -F64.infinity(), -F64.infinity()]
}

data PipeSize { length: F64, diameter: F64 }

// A network with the plain numbers that it was made from.
data Sample { network: Network, sizes: List<PipeSize>, ratings: List<F64> }

// Elevations are whole meters, so that they often tie with each other and with the source.
fn sample(edit rng: random.Rng) -> Sample {
  max_flow = if rng.chance(0.3) { spread(edit rng, 0.01, 100.0) } else { F64.infinity() }
  var network = Network(630.0, max_flow)
  var sizes = List<PipeSize>(), ratings = List<F64>()
  reach = rng.between(1, 20)
  for at in 0..rng.between(1, 40) {
    size = PipeSize {
      length: spread(edit rng, 1.0, 5000.0),
      diameter: spread(edit rng, 15.0, 600.0),
    }

    parent = Size.of(at - rng.between(1, reach))
    elevation = F64(rng.between(600, 631))
    sizes.push(size)
    network.add_pipe(parent, elevation, pipe_friction(size.length, size.diameter, 130.0))

    if rng.chance(0.3) { continue }

    rating = spread(edit rng, 0.05, 200.0)
    ratings.push(rating)
    network.add_outlet(at, elevation + F64(rng.below(4)), inlet_friction(rating))
  }

  Sample { network, sizes, ratings }
}

// States the physics afresh, with none of the solver's code.
fn Sample.expect_physical(self, limits: [F64], flows: Flows) {
  var leaving = List.filled(@sizes.size, 0.0), pumped = 0.0
  for at, outlet in @network.outlets {
    flow = flows.outlets[at]
    pressure = flows.heads[outlet.pipe] - outlet.elevation
    needed = 10.0 * (flow / @ratings[at]).powi(2)
    leaving[outlet.pipe] += flow
    expect 0.0 <= flow <= limits[at] * (1.0 + 1e-12)
    expect flow < 1e-9 or pressure > 0.0
    expect flow == 0.0 or is_near(pressure, needed) or (pressure > needed and flow == limits[at])
    expect flow > 0.0 or limits[at] == 0.0 or pressure <= 1e-9
  }

  for at, pipe in @network.pipes {
    flow = flows.pipes[at]
    if pipe.parent is some(parent) { leaving[parent] += flow } else { pumped += flow }
  }

  expect is_near(flows.source, pumped)
  is_pump_limited = is_near(pumped, @network.max_flow) and @network.max_flow < F64.infinity()
  expect pumped < @network.max_flow or is_pump_limited
  for at, pipe in @network.pipes {
    flow = flows.pipes[at]
    expect is_near(flow, leaving[at])

    upstream = if pipe.parent is some(parent) { flows.heads[parent] } else { @network.head }
    size = @sizes[at]
    loss =
      10.67 * size.length * (flow / 1000.0 / 130.0).pow(1.852) / (size.diameter / 1000.0).pow(4.87)
    arriving = upstream - loss
    expect flow < 1e-9 or arriving > pipe.elevation - 0.01
    expect flows.heads[at] <= arriving + 0.01

    // Only friction takes head away, except at a rise or at a pump that can't keep up.
    expect flows.heads[at] >= arriving - 0.01
      or arriving < pipe.elevation + 0.01
      or (pipe.parent is none and is_pump_limited)
  }
}

test "flows obey the physics as valves open and shut" (seed: u32) {
  var rng = random.new(seed)
  for _ in 0..10 {
    drawn = sample(edit rng)
    var flows = drawn.network.at_rest()
    for _ in 0..5 {
      limits =
        drawn.ratings.map(_ => if rng.chance(0.3) { 0.0 } else { spread(edit rng, 0.001, 1000.0) })
      flows = drawn.network.solve(limits, flows)
      drawn.expect_physical(limits, flows)
    }
  }
}

test "an outlet is within reach if water comes out when it's the only one open" (seed: u32) {
  var rng = random.new(seed)
  drawn = sample(edit rng).network
  for at, outlet in drawn.outlets {
    limits = List.filled_by(drawn.outlets.size, other => if other == at { 1.0 } else { 0.0 })
    expect drawn.can_reach(outlet) == (drawn.solve(limits, drawn.at_rest()).source > 0.0)
  }
}

// Whole camps that are hard on the solver

test "the flows settle when a pipe's is at the very edge of a trickle" {
  text = """
    pumping 06:00-08:00
    source n0 head=9000 max_flow=0.001
    default zone=z elevation=8990 people=300 need=1000 tank=1000 inlet=0.1
    block n1 from=n0 length=100000 diameter=5 households=100000 people=100000
    block n2 from=n0 length=0.1 diameter=100 households=50
    block n3 from=n2 length=100 diameter=5000 households=1 people=1 tank=0 inlet=10 elevation=-1000
    block n4 from=n1 length=0.1 diameter=5 households=100000 need=35 tank=0
    block n5 from=n3 length=100 diameter=5000 households=50 need=0.1 inlet=10000
    timetable t z=06:00-08:00
    """

  expect run_camp(text, one_day, step: 60).tanks.map(tank => tank.received) == [0, 0, 7200, 0, 0]
}

test "the flows settle when a rise is a hair below the source" {
  text = """
    pumping 06:00-08:00
    source n0 head=9000 max_flow=19769.696
    default zone=z elevation=8999 households=1 people=1 need=35 tank=1000
    block n1 from=n0 length=12941.958 diameter=52.356 households=100000 inlet=891.251
    default people=300 elevation=8999.999999999998
    block n2 from=n0 length=0.121 diameter=2648.317 inlet=1023.293
    block n3 from=n2 length=0.134 diameter=190.533 elevation=8998 people=1 tank=0 inlet=30.2
    block n4 from=n3 length=44.259 diameter=396.251 elevation=8999 inlet=0.376
    timetable t z=06:00-08:00
    """

  is_fed = run_camp(text, one_day, step: 60).tanks.map(tank => tank.received > 0)
  expect is_fed == [true, false, false, false]
}

test "the flows settle when a wide pipe crosses a rise just below a high source" {
  text = """
    pumping 07:30-21:00 slot=30
    source n0 head=9000
    default zone=z need=1000
    block n1 from=n0 elevation=8000 length=6000 diameter=600 smoothness=40 households=100000 people=400 need=3.73 tank=1000
    block n2 from=n1 elevation=8999.999998 length=0.4 diameter=5000 households=5000 people=600 tank=100000
    block n3 from=n2 elevation=8990 length=0.2 diameter=5 households=20 people=1 tank=0
    timetable t z=07:30-21:00
    """

  expect run_camp(text, :settled, step: 30).tanks.map(tank => tank.received > 0)
    == [true, false, true]
}

test "a camp settles on the same answer at any height above the sea" (seed: u32) {
  expect run_camp(camp_below(each(-400.0, 672.3, 9000.0), seed), :settled, step: 60)
    == run_camp(camp_below(0.0, seed), :settled, step: 60)
}
