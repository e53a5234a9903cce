// A slow model of a camp whose blocks share pipes. It has none of the real code: it finds each flow
// by halving an interval, and it runs every day until the days repeat. Volumes are in liters, and
// a step is an hour.
import random { Rng }

// Every place is a block, and the first is fed by the source. `hours` are those of its zone.
data Place {
  parent: Size?,
  length: Int,
  diameter: Int,
  ground: Int,
  height: Int,
  households: Int,
  people: Int,
  tank: Int,
  zone: Size,
  hours: List<Int>,
}

pub type Model { places: List<Place>, max_flow: Int, weights: List<Int> }

// The liters that tankers bring to each block, at the start of an hour. What doesn't fit is offered
// to the blocks in `order`.
pub data Delivery { hour: Int, liters: List<Int>, order: List<Size> = [] }

// An hour that's within a few drops of dry counts in `most_dry_hours` alone.
pub data Day {
  level: F64 = 0.0,
  received: F64 = 0.0,
  left_over: F64 = 0.0,
  from_neighbors: F64 = 0.0,
  used: F64 = 0.0,
  fewest_dry_hours: Int = 0,
  most_dry_hours: Int = 0,
}

// The most that each block's valves let in, and what then comes in, in liters a second.
data Solved { limits: List<F64>, inflows: List<F64> }

const source_head = 30.0
const need = 35.0
const pumping_hours = [23, 0, 1, 9]

// Up to five blocks on one main, three pipes deep, some of them behind a rise. Each has its own
// zone.
pub fn Model.drawn(edit rng: Rng) -> Model {
  var places = List<Place>()
  for at in 0..rng.between(2, 5) {
    var hours = pumping_hours.filter(_ => rng.chance(0.7))
    hours.push_unique(pumping_hours[rng.below(4)])
    households = rng.between(5, 60)
    places.push(Place {
      parent: if at == 0 { none } else if at < 3 { 0 } else { rng.below(3) },
      length: rng.between(10, 900),
      diameter: if at == 0 { rng.between(50, 100) } else { rng.between(30, 75) },
      ground: rng.below(if at == 0 { 15 } else { 31 }),
      height: rng.below(3),
      households,
      people: households * rng.between(2, 7),
      tank: rng.between(20, 1000),
      zone: at,
      hours,
    })
  }

  Model {
    places,
    max_flow: rng.between(2, 15),
    weights: List.filled_by(24, _ => rng.between(1, 9)),
  }
}

// Deals the blocks out to the first `count` zones.
pub fn Model.in_zones(self, count: Size) -> Model {
  places = @places.map(place => {
    Place { ..place, zone: place.zone % count, hours: @places[place.zone % count].hours }
  })

  Model { ..self, places }
}

// The same camp as the operator would write it.
pub fn Model.file(self) -> Text {
  var timetable = "timetable t"
  var text = """
    source tower head={source_head} max_flow={@max_flow}
    pumping 23:00-02:00,09:00-10:00
    usage {@weights.map(weight => "{weight}").join(",")}
    default need={need}

    """

  for at, place in @places {
    from = if place.parent is some(parent) { "b{parent}" } else { "tower" }
    text += "block b{at} zone=z{place.zone} from={from} length={place.length} diameter={place.diameter}"
    text += " elevation={place.ground} height={place.height} households={place.households}"
    text += " people={place.people} tank={place.tank}\n"
    if place.zone != at { continue }
    timetable += " z{at}={place.hours.map(hour => "{hour}:00-{hour + 1}:00").join(",")}"
  }

  text + timetable
}

// The greatest number from 0 to `most` that fits, if those below it fit too. It has to be very
// fine, since a micrometer of pressure sends liters an hour into a block.
fn greatest(most: F64, fits: fn(F64) -> Bool) -> F64 {
  if most <= 0.0 or fits(most) { return most }
  var low = 0.0, high = most
  for _ in 0..40 {
    middle = (low + high) / 2.0
    if fits(middle) { low = middle } else { high = middle }
  }

  low
}

// What a block's inlets pass in a second, if no float valve is shut.
fn Place.inflow(self, head: F64) -> F64 {
  F64(@households) * 10.0 / 60.0 * (max(head - F64(@ground + @height), 0.0) / 10.0).sqrt()
}

fn Place.loss(self, flow: F64) -> F64 {
  10.67 * F64(@length) * (flow / 140_000.0).pow(1.852) / (F64(@diameter) / 1000.0).pow(4.87)
}

// What's taken at a place and beyond it, if it has this head.
fn Model.demand(self, at: Size, head: F64, limits: [F64]) -> F64 {
  var total = min(@places[at].inflow(head), limits[at])
  for next, place in @places {
    if place.parent == at { total += @carried(next, head, limits) }
  }

  total
}

// What the pipe to a place carries: all that's wanted there, while the head still reaches the
// ground.
fn Model.carried(self, at: Size, upstream: F64, limits: [F64]) -> F64 {
  place = @places[at]
  if upstream <= F64(place.ground) { return 0.0 }
  greatest(@demand(at, upstream, limits), flow => {
    head = upstream - place.loss(flow)
    head >= F64(place.ground) and @demand(at, head, limits) >= flow
  })
}

// Shares out the flow that arrives at a place, at the head where just that much is taken.
fn Model.share_out(self, at: Size, flow: F64, limits: [F64], edit inflows: [F64]) {
  head = greatest(source_head, tried => @demand(at, tried, limits) <= flow)
  inflows[at] = min(@places[at].inflow(head), limits[at])
  for next, place in @places {
    if place.parent == at {
      @share_out(next, @carried(next, head, limits), limits, edit inflows)
    }
  }
}

fn Model.solve(self, limits: [F64]) -> Solved {
  var inflows = List.filled(limits.size, 0.0)
  flow = min(F64(@max_flow), @carried(0, source_head, limits))
  @share_out(0, flow, limits, edit inflows)
  Solved { limits, inflows }
}

// A valve's limit makes no difference while the flow stays below it.
fn Solved.holds_for(self, limits: [F64]) -> Bool {
  every at, limit in limits {
    limit == @limits[at] or @inflows[at] < min(limit, @limits[at])
  }
}

fn Model.deliver(self, delivery: Delivery, edit days: [Day]) {
  full = @places.map(place => F64(place.households * place.tank))
  for at, liters in delivery.liters {
    days[at].left_over = max(days[at].level + F64(liters) - full[at], 0.0)
    days[at].level = min(days[at].level + F64(liters), full[at])
  }

  for at in delivery.order {
    var on_trucks = 0.0
    for other, day in days {
      if @places[other].zone == @places[at].zone { on_trucks += day.left_over - day.from_neighbors }
    }

    days[at].from_neighbors = max(min(on_trucks, full[at] - days[at].level), 0.0)
    days[at].level += days[at].from_neighbors
  }
}

// `solved` keeps the flows of each hour, since they stay the same for as long as tanks are filling.
fn Model.next_day(self, before: [Day], delivery: Delivery, edit solved: [Solved]) -> List<Day> {
  var days = before.map(day => Day { level: day.level })
  for hour, weight in @weights {
    if hour == delivery.hour { @deliver(delivery, edit days) }

    wanted = @places.map(place => F64(place.people) * need * F64(weight) / F64(@weights.sum()))
    limits = List.filled_by(days.size, at => {
      place = @places[at]
      room = F64(place.households * place.tank) - days[at].level + wanted[at]
      if place.hours.has(hour) { room / 3600.0 } else { 0.0 }
    })

    if not solved[hour].holds_for(limits) { solved[hour] = @solve(limits) }
    inflows = solved[hour].inflows
    for at, edit day in days {
      left = day.level + inflows[at] * 3600.0 - wanted[at]
      day.received += inflows[at] * 3600.0
      day.used += wanted[at] + min(left, 0.0)
      day.level = max(left, 0.0)
      if left < -1.0 { day.fewest_dry_hours += 1 }
      if left < 1.0 { day.most_dry_hours += 1 }
    }
  }

  days
}

// Each block's day, once no tank's level changes by a tenth of a liter from one day to the next.
pub fn Model.long_run_day(self, delivery: Delivery) -> List<Day> {
  var days = List.filled(@places.size, Day {})
  var solved = List.filled(24, @solve(days.map(_ => 0.0)))
  loop {
    next = @next_day(days, delivery, edit solved)
    if every at, day in days { (next[at].level - day.level).abs() < 0.1 } { return next }
    days = next
  }
}
