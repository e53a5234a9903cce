// How much water a part of the network takes at each head. A head is the height in meters that the
// water would rise to, and a flow is in liters a second.

data Point { head: F64, flow: F64 }

// Straight lines through points whose heads and flows never fall. The flow is zero up to the first
// point, and stays level after the last. Two points at one head make a jump.
pub type Curve { points: List<Point> }

// Takes nothing at any head.
pub fn Curve.closed() -> Curve { Curve { points: [] } }

// Rises from nothing at `low` to `flow` at `high`.
pub fn Curve.ramp(low: F64, high: F64, flow: F64) -> Curve {
  Curve { points: [Point { head: low, flow: 0.0 }, Point { head: high, flow }] }
}

// At a jump, this is the lower flow.
pub fn Curve.flow_at(self, head: F64) -> F64 {
  @flow_before(@points.partition_point(point => point.head < head), head)
}

// The flow at a head that lies between the point at `next` and the one before it.
fn Curve.flow_before(self, next: Size, head: F64) -> F64 {
  if next == 0 { return 0.0 }
  low = @points[next - 1]
  high = @points.get(next) else return low.flow
  if head <= low.head { return low.flow }
  low.flow + (high.flow - low.flow) * (head - low.head) / (high.head - low.head)
}

// The highest head at which no more than `flow` is taken, or infinity if it never takes more.
pub fn Curve.head_for(self, flow: F64) -> F64 {
  require flow >= 0.0

  next = @points.partition_point(point => point.flow <= flow)
  high = @points.get(next) else return F64.infinity()
  low = @points[next - 1]
  low.head + (high.head - low.head) * (flow - low.flow) / (high.flow - low.flow)
}

// Adds a branch that's fed at the same head.
pub fn Curve.add(edit self, other: Curve) {
  if other.points.is_empty() { return }

  var sum = List<Point>(), mine = 0, theirs = 0
  sum.reserve(@points.size + other.points.size)
  while mine < @points.size or theirs < other.points.size {
    if theirs == other.points.size
        or (mine < @points.size and @points[mine].head <= other.points[theirs].head) {
      point = @points[mine]
      sum.push(Point { ..point, flow: point.flow + other.flow_before(theirs, point.head) })
      mine += 1
    } else {
      point = other.points[theirs]
      sum.push(Point { ..point, flow: point.flow + @flow_before(mine, point.head) })
      theirs += 1
    }
  }

  @points = sum
}

// The same demand, seen from the top of a pipe that loses `offset + slope * flow` of head.
pub fn Curve.behind_pipe(take self, offset: F64, slope: F64) -> Curve {
  for edit point in @points { point.head += offset + slope * point.flow }
  self
}

// The same demand, when the water first has to get over a rise at `elevation`.
pub fn Curve.behind_rise(self, elevation: F64) -> Curve {
  first_above = @points.partition_point(point => point.head < elevation)
  if first_above == 0 { return self }

  var points: List<Point> = [
    Point { head: elevation, flow: 0.0 },
    Point { head: elevation, flow: @flow_before(first_above, elevation) },
  ]

  points.extend(@points[first_above..])
  Curve { points }
}
