// Finds the flows in a branching pipe network at one moment. Heads and elevations are in meters,
// and flows in liters a second.
//
// This is Newton's method. Each round replaces every friction law by its tangent, and then solves
// what's left exactly, float valves and rises included, by adding up curves from the ends of the
// network to its source.
import ./curves { Curve }

// The loss of head in a pipe or a tank's inlet: `resistance * flow ^ exponent`.
pub type Friction { resistance: F64, exponent: F64 }

// A Friction as the solver takes it. Up to a flow of `trickle` the loss is a tiny straight line, so
// that no tangent is too flat to read a flow from. `bottleneck` gives the scale of its flows: it's
// the most that the pump and each pipe on the way can pass for a meter of head.
type Link { friction: Friction, bottleneck: F64, trickle: F64, trickle_slope: F64 }

// A pipe ends at its `elevation`. It starts at the end of an earlier pipe, or else at the source.
pub type Pipe { pub readonly parent: Size?, pub readonly elevation: F64, link: Link }

// An opening at the end of a pipe, which water has to rise to `elevation` to leave by.
pub type Outlet { pub readonly pipe: Size, pub readonly elevation: F64, link: Link }

// `max_flow` is infinite if the source holds its head at any flow.
pub type Network {
  head: F64,
  max_flow: F64,
  pub readonly pipes: List<Pipe> = [],
  pub readonly outlets: List<Outlet> = [],
}
  claim every at, pipe in @pipes {
    if pipe.parent is some(parent) { parent < at }
  }
  claim every outlet in @outlets { outlet.pipe < @pipes.size }

// `heads` has the head at the end of each pipe, which is minus infinity if no water gets there.
pub data Flows { source: F64, pipes: List<F64>, outlets: List<F64>, heads: List<F64> }

pub data Unsettled {}

// A straight line that stands in for a Link near one flow.
data Tangent { offset: F64, slope: F64 }

const trickle_loss = 1e-6
const max_rounds = 200

// The Hazen-Williams formula. `smoothness` is its C.
pub fn pipe_friction(length_m: F64, diameter_mm: F64, smoothness: F64) -> Friction {
  bore = (diameter_mm / 1000.0).pow(4.87)
  Friction {
    resistance: 10.67 * length_m / ((1000.0 * smoothness).pow(1.852) * bore),
    exponent: 1.852,
  }
}

// An orifice, which passes `rated_flow` under 10 m of pressure.
pub fn inlet_friction(rated_flow: F64) -> Friction {
  Friction { resistance: 10.0 / rated_flow.powi(2), exponent: 2.0 }
}

fn Friction.flow_for(self, loss: F64) -> F64 { (loss / @resistance).pow(1.0 / @exponent) }

fn Link.new(friction: Friction, upstream_bottleneck: F64) -> Link {
  bottleneck = min(upstream_bottleneck, friction.flow_for(1.0))
  trickle_slope = trickle_loss / min(bottleneck, friction.flow_for(trickle_loss))
  trickle = (trickle_slope / friction.resistance).pow(1.0 / (friction.exponent - 1.0))
  Link { friction, bottleneck, trickle, trickle_slope }
}

fn Link.tangent(self, flow: F64) -> Tangent {
  if flow <= @trickle { return Tangent { offset: 0.0, slope: @trickle_slope } }
  Friction { resistance, exponent } = @friction
  loss = resistance * flow.pow(exponent)
  Tangent { offset: (1.0 - exponent) * loss, slope: exponent * loss / flow }
}

fn Tangent.loss(self, flow: F64) -> F64 { @offset + @slope * flow }

// Moves the tangent to `flow`, and says whether it already gave the right loss there. At the edge
// of the trickle, the last digit of a head can flip a flow between two tangents for ever, so the
// slack has to cover that.
fn Tangent.move_to(edit self, link: Link, flow: F64) -> Bool {
  assumed = @loss(flow)
  self = link.tangent(flow)
  (@loss(flow) - assumed).abs() <= 1e-5 * @loss(flow) + trickle_loss / 10.0
}

pub fn Network.new(head: F64, max_flow: F64) -> Network { Network { head, max_flow } }

pub fn Network.add_pipe(edit self, parent: Size?, elevation: F64, friction: Friction) {
  bottleneck = if parent is some(at) { @pipes[at].link.bottleneck } else { @max_flow }
  @pipes.push(Pipe { parent, elevation, link: Link(friction, bottleneck) })
}

pub fn Network.add_outlet(edit self, pipe: Size, elevation: F64, friction: Friction) {
  @outlets.push(Outlet { pipe, elevation, link: Link(friction, @pipes[pipe].link.bottleneck) })
}

pub fn Network.at_rest(self) -> Flows {
  Flows {
    source: 0.0,
    pipes: List.filled(@pipes.size, 0.0),
    outlets: List.filled(@outlets.size, 0.0),
    heads: List.filled(@pipes.size, -F64.infinity()),
  }
}

// The source's head is above the ground at the end of this pipe, and of each one on the way to it.
spec fn Network.clears_ground(self, pipe: Size) -> Bool {
  decreases pipe

  pipe < @pipes.size
    and @pipes[pipe].elevation < @head
    and if @pipes[pipe].parent is some(parent) { @clears_ground(parent) }
}

// The source's head is above the outlet, and above all the ground on the way to it.
pub spec fn Network.is_above(self, outlet: Outlet) -> Bool {
  outlet.elevation < @head and @clears_ground(outlet.pipe)
}

// Whether the source is high enough to feed an outlet, even with every other one shut.
pub fn Network.can_reach(self, outlet: Outlet) -> Bool {
  claim result == @is_above(outlet)

  var next: Size? = outlet.pipe
  while next is some(at) {
    invariant @clears_ground(outlet.pipe) == if next is some(pipe) { @clears_ground(pipe) }

    if not (@pipes[at].elevation < @head) { return false }
    next = @pipes[at].parent
  }

  outlet.elevation < @head
}

fn Network.head_before(self, pipe: Pipe, heads: [F64]) -> F64 {
  if pipe.parent is some(parent) { heads[parent] } else { @head }
}

// Water only gets to the end of a pipe if the head at its start is above the ground there, and it
// never gains head on the way.
pub spec fn Network.runs_downhill(self, heads: [F64]) -> Bool {
  heads.size == @pipes.size and every at, pipe in @pipes {
    if heads[at] > -F64.infinity() {
      upstream = if pipe.parent is some(parent) { heads[parent] } else { @head }
      heads[at] <= upstream and pipe.elevation < upstream
    }
  }
}

// Nothing leaves by an outlet whose valves are shut.
pub spec fn is_shut_off(flows: Flows, limits: [F64]) -> Bool {
  flows.outlets.size == limits.size
    and every at, limit in limits { limit > 0.0 or flows.outlets[at] == 0.0 }
}

// `limits` has the most that each outlet's valves let through. A `guess` that's close saves rounds.
pub fn Network.solve(self, limits: [F64], guess: Flows) -> Flows {
  require limits.size == @outlets.size
  claim if succeeds { is_shut_off(result, limits) and @runs_downhill(result.heads) }

  // An inlet only has pressure if the source is above it, and above all the ground on the way.
  claim if succeeds {
    every outlet in @outlets {
      if result.heads[outlet.pipe] > outlet.elevation { @is_above(outlet) }
    }
  }

  var pipes = List.filled_by(@pipes.size, at => @pipes[at].link.tangent(guess.pipes[at]))
  var outlets = List.filled_by(limits.size, at => @outlets[at].link.tangent(guess.outlets[at]))
  for _ in 0..max_rounds {
    var flows = @solve_linear(limits, pipes, outlets)
    var is_settled = true
    for at, pipe in @pipes {
      if not pipes[at].move_to(pipe.link, flows.pipes[at]) { is_settled = false }
    }

    for at, outlet in @outlets {
      if not outlets[at].move_to(outlet.link, flows.outlets[at]) { is_settled = false }
    }

    if is_settled {
      @cap_heads(edit flows.heads)
      return flows
    }
  }

  fail Unsettled {}
}

// A tangent's loss can be below zero, so the rounds alone only keep to these rules within their
// slack. This makes them exact. If it ever cut off a real flow, the run's balance would show that.
fn Network.cap_heads(self, edit heads: [F64]) {
  require heads.size == @pipes.size
  claim @runs_downhill(heads)
  claim every at, head in heads {
    if head > -F64.infinity() { head <= @head and @clears_ground(at) }
  }

  for at, pipe in @pipes {
    invariant every done in 0..at {
      if heads[done] > -F64.infinity() {
        heads[done] <= @head_before(@pipes[done], heads)
          and @pipes[done].elevation < @head_before(@pipes[done], heads)
          and heads[done] <= @head
          and @clears_ground(done)
      }
    }

    upstream = @head_before(pipe, heads)
    heads[at] = if pipe.elevation < upstream { min(heads[at], upstream) } else { -F64.infinity() }
  }
}

fn Network.solve_linear(self, limits: [F64], pipes: [Tangent], outlets: [Tangent]) -> Flows {
  proved require limits.size == @outlets.size
  claim is_shut_off(result, limits)

  // From the ends to the source, work out what each pipe would carry at any head.
  var at_source = Curve.closed(), at_end = List.filled(@pipes.size, Curve.closed())
  var at_start = List.filled(@pipes.size, Curve.closed())
  for at, outlet in @outlets {
    if limits[at] > 0.0 {
      at_end[outlet.pipe].add(outlet.curve(outlets[at], limits[at]))
    }
  }

  for at, pipe in reverse @pipes {
    demand = at_end[at].behind_rise(pipe.elevation).behind_pipe(pipes[at].offset, pipes[at].slope)
    if pipe.parent is some(parent) { at_end[parent].add(demand) } else { at_source.add(demand) }
    at_start[at] = demand
  }

  // From the source to the ends, read off the heads.
  var flows = @at_rest()
  source_head = min(@head, at_source.head_for(@max_flow))
  for at, pipe in @pipes {
    upstream = if pipe.parent is some(parent) { flows.heads[parent] } else { source_head }
    flow = at_start[at].flow_at(upstream)
    flows.heads[at] = pipe.head_at_end(upstream - pipes[at].loss(flow), flow, at_end[at])
  }

  // Each pipe carries the sum of what leaves beyond it.
  for at, outlet in @outlets {
    if not (limits[at] > 0.0) { continue }
    flows.outlets[at] = outlet.curve(outlets[at], limits[at]).flow_at(flows.heads[outlet.pipe])
    flows.pipes[outlet.pipe] += flows.outlets[at]
  }

  for at, pipe in reverse @pipes {
    flow = flows.pipes[at]
    if pipe.parent is some(parent) { flows.pipes[parent] += flow } else { flows.source += flow }
  }

  flows
}

fn Outlet.curve(self, tangent: Tangent, limit: F64) -> Curve {
  Curve.ramp(@elevation + tangent.loss(0.0), @elevation + tangent.loss(limit), limit)
}

// Pipes that drain every day let in air, so they don't siphon. If more is wanted beyond a rise than
// gets over it, the far side runs part full, at the head where it takes just what arrives.
fn Pipe.head_at_end(self, arriving_head: F64, flow: F64, demand: Curve) -> F64 {
  if flow == 0.0 and arriving_head <= @elevation { return -F64.infinity() }
  if flow < demand.flow_at(@elevation) { demand.head_for(flow) } else { arriving_head }
}
