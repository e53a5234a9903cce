// A camp, and how it's read from the operator's file. README.md describes the format.
import ./clock { Minute, Slots, Span }
import ./network { Network }
import ./statements { Mistake, Statement }
import ./tanks { Milliliters, milliliters }
import ./timetables { Timetable }
import ./usage { Usage }

// `capacity` and `daily_need` are for all of the block's households together.
pub data Block {
  name: Text,
  zone: Size,
  people: Int,
  capacity: Milliliters,
  daily_need: Milliliters,
  has_road: Bool,
}

// Where the part of a load goes that doesn't fit in its own block's tanks.
pub type Rest = returned | sent_on

// Each day they bring at most `loads` loads of `load_size`, and unload them all at the minute `at`.
pub data Tankers { loads: Size, load_size: Milliliters, at: Minute, rest: Rest = :returned }
  where load_size > 0

// Each block is fed by the network's outlet with the same number. The network's heights are
// measured from the source's head, so that the solver spends none of a float's digits on the
// altitude.
pub type Camp {
  pub readonly network: Network,
  pub readonly blocks: List<Block>,
  pub readonly zones: List<Text>,
  pub readonly slots: Slots,
  pub readonly usage: Usage,
  pub readonly timetables: List<Timetable>,
  pub readonly tankers: Tankers?,
}
  claim @blocks.size > 0 and @blocks.size == @network.outlets.size
  claim every block in @blocks { block.zone < @zones.size }
  claim every i in 0..@blocks.size, j in 0..i { @blocks[i].name != @blocks[j].name }
  claim every timetable in @timetables { timetable.fits(@zones.size, @slots.count()) }

// Whether a timetable has this camp's zones and slots, and so gives every zone a slot.
pub spec fn Camp.can_use(self, timetable: Timetable) -> Bool {
  timetable.fits(@zones.size, @slots.count())
}

// The camp as far as it has been read. `pipes` has the pipe that ends at each named place, and none
// for the source.
type Layout {
  source_head: F64,
  network: Network,
  blocks: List<Block> = [],
  zones: List<Text> = [],
  pipes: Map<Text, Size?> = Map(),
  defaults: Map<Text, statements.Field> = Map(),
}
  claim @blocks.size == @network.outlets.size
  claim every block in @blocks { block.zone < @zones.size and @pipes.has(block.name) }
  claim every i in 0..@blocks.size, j in 0..i { @blocks[i].name != @blocks[j].name }

const pipe_fields: List<Text> = ["from", "length", "diameter", "smoothness", "elevation"]

const block_fields: List<Text> =
  pipe_fields + ["zone", "households", "people", "need", "tank", "height", "inlet", "road"]

// The ranges in this file are far wider than any camp. They catch slips, and keep sums in range.
const lowest_elevation = -1000.0
const highest_elevation = 9000.0

// Heights are kept to a micrometer, so that two of them are either equal or clearly apart. As
// floats, 669.3 + 0.8 is below 670.1, and the solver can't settle on so small a gap.
fn to_micrometer(meters: F64) -> F64 { meters.round_to(6) }

pub fn parse(text: Str) -> Camp {
  lines = statements.parse(text)
  var layout = Layout(required_line(lines, "source"))
  for line in lines {
    match line.keyword[..] {
      "default" => layout.set_defaults(line)
      "junction" => layout.add_junction(line)
      "block" => layout.add_block(line)
      "source" | "pumping" | "usage" | "timetable" | "tankers" => {}
      else => fail line.mistake("\"{line.keyword}\" isn't a kind of line")
    }
  }

  if layout.blocks.is_empty() { fail missing("block") }
  slots = read_pumping(required_line(lines, "pumping"))
  usage = if optional_line(lines, "usage") is some(line) { read_usage(line) } else { Usage.usual() }
  given = read_timetables(lines, layout.zones, slots)
  tankers = if optional_line(lines, "tankers") is some(line) { read_tankers(line) } else { none }
  Camp {
    network: layout.network,
    blocks: layout.blocks,
    zones: layout.zones,
    slots,
    usage,
    timetables: given,
    tankers,
  }
}

fn missing(keyword: Str) -> Mistake {
  Mistake { line: none, message: "there's no \"{keyword}\" line" }
}

fn optional_line(lines: [Statement], keyword: Str) -> Statement? {
  found = lines.filter(line => line.keyword == keyword)
  if found.get(1) is some(second) {
    fail second.mistake("there can be only one \"{keyword}\" line")
  }

  found.first()
}

fn required_line(lines: [Statement], keyword: Str) -> Statement {
  optional_line(lines, keyword) else fail missing(keyword)
}

fn Layout.new(source: Statement) -> Layout {
  source.allow_only(["head", "max_flow"])
  head = to_micrometer(source.number("head", lowest_elevation, highest_elevation))
  max_flow = source.number("max_flow", 0.001, 100_000.0, usual: F64.infinity())
  var layout = Layout { source_head: head, network: Network(0.0, max_flow) }
  layout.pipes[source.required_subject("a name")] = none
  layout
}

fn Layout.set_defaults(edit self, line: Statement) {
  line.allow_no_subject()
  line.allow_only(block_fields)
  _ = read_road(line)  // It's checked even if no block takes it up.
  for name, field in line.fields { @defaults[name] = field }
}

fn Layout.with_defaults(self, take line: Statement) -> Statement {
  for name, field in @defaults {
    if not line.fields.has(name) { line.fields[name] = field }
  }

  line
}

// A pipe can only start at a place that's already known, so the network can't have a loop.
fn Layout.add_pipe(edit self, line: Statement) -> Size {
  name = line.required_subject("a name")
  if @pipes.has(name) { fail line.mistake("the name \"{name}\" is already used") }
  from = line.field("from")
  parent = @pipes.get(from.value)
    else fail from.mistake("\"{from.value}\" isn't the source, or an earlier junction or block")
  friction = network.pipe_friction(
    line.number("length", 0.1, 100_000.0),
    line.number("diameter", 5.0, 5000.0),
    line.number("smoothness", 10.0, 200.0, usual: 140.0),
  )

  ground = to_micrometer(line.number("elevation", lowest_elevation, highest_elevation))
  elevation = to_micrometer(ground - @source_head)
  pipe = @network.pipes.size
  @network.add_pipe(parent, elevation, friction)
  @pipes[name] = some(pipe)
  pipe
}

fn Layout.add_junction(edit self, line: Statement) {
  line.allow_only(pipe_fields)
  _ = @add_pipe(@with_defaults(line))
}

fn Layout.add_block(edit self, written: Statement) {
  written.allow_only(block_fields)
  line = @with_defaults(written)
  pipe = @add_pipe(line)
  households = line.whole_number("households", 1, 100_000)
  people = line.whole_number("people", 1, 100_000)
  liters_a_minute = line.number("inlet", 0.1, 10_000.0, usual: 10.0)
  height = line.number("height", 0.0, 100.0, usual: 0.0)
  elevation = to_micrometer(@network.pipes[pipe].elevation + height)
  zone_name = line.field("zone").value
  @zones.push_unique(zone_name)
  @blocks.push(Block {
    name: line.required_subject("a name"),
    zone: @zones.find(zone_name) else panic("the zone was just added"),
    people,
    capacity: households * milliliters(line.number("tank", 0.0, 100_000.0)),
    daily_need: people * milliliters(line.number("need", 0.1, 1000.0)),
    has_road: read_road(line),
  })

  @network.add_outlet(
    pipe,
    elevation,
    network.inlet_friction(F64(households) * liters_a_minute / 60.0),
  )
}

fn read_road(line: Statement) -> Bool {
  field = line.fields.get("road") else return true
  match field.value[..] {
    "yes" => true
    "no" => false
    else => fail field.mistake("road must be yes or no, not \"{field.value}\"")
  }
}

fn read_tankers(line: Statement) -> Tankers {
  line.allow_no_subject()
  line.allow_only(["loads", "size", "at", "rest"])
  loads = line.whole_number("loads", 0, 10_000)
  liters = line.whole_number("size", 1, 100_000)
  time = line.field("at").value
  at = clock.parse_minute(time)
    else fail line.mistake("at must be a time from 00:00 to 23:59, not \"{time}\"")
  Tankers { loads, load_size: liters * 1000, at, rest: read_rest(line) }
}

fn read_rest(line: Statement) -> Rest {
  field = line.fields.get("rest") else return :returned
  match field.value[..] {
    "return" => :returned
    "zone" => :sent_on
    else => fail field.mistake("rest must be zone or return, not \"{field.value}\"")
  }
}

fn read_pumping(line: Statement) -> Slots {
  line.allow_only(["slot"])
  minutes = line.whole_number("slot", 1, clock.minutes_per_day, usual: 60)
  spans = read_spans(line, line.required_subject("its hours"))
  Slots(spans, minutes) catch problem { fail line.mistake(explain(problem, minutes)) }
}

fn read_timetables(lines: [Statement], zones: [Text], slots: Slots) -> List<Timetable> {
  claim if succeeds {
    every timetable in result { timetable.fits(zones.size, slots.count()) }
  }

  var given = List<Timetable>()
  for line in lines {
    if line.keyword != "timetable" { continue }
    timetable = read_timetable(line, zones, slots)
    if given.any(earlier => earlier.name == timetable.name) {
      fail line.mistake("there's already a timetable called \"{timetable.name}\"")
    }

    given.push(timetable)
  }

  given
}

fn read_timetable(line: Statement, zones: [Text], slots: Slots) -> Timetable {
  claim if succeeds { result.fits(zones.size, slots.count()) }

  var open = List.filled(zones.size, List.filled(slots.count(), false))
  for name, field in line.fields {
    zone = zones.find(name) else fail line.mistake("no block is in a zone called \"{name}\"")
    spans = read_spans(line, field.value)
    open[zone] = slots.covered_by(spans) catch problem {
      fail line.mistake(explain(problem, slots.minutes))
    }
  }

  name = line.required_subject("a name")
  Timetable(name, open) catch left_out {
    fail line.mistake("zone \"{zones[left_out.zone]}\" gets no slot")
  }
}

fn read_spans(line: Statement, text: Str) -> List<Span> {
  text.split(',').map(part => {
    Span.parse(part) else fail line.mistake("expected hours such as 06:00-14:00, not \"{part}\"")
  })
}

fn explain(problem: clock.Problem, slot_minutes: Int) -> Text {
  match problem {
    :overlaps(span) => "{span.text()} overlaps other hours"
    :not_pumping(span) => "the pump doesn't run for all of {span.text()}"
    :splits_slot(span) => "{span.text()} isn't made of whole {slot_minutes}-minute slots"
  }
}

fn read_usage(line: Statement) -> Usage {
  line.allow_only([])
  mistake = line.mistake("usage must be 24 whole numbers from 0 to {usage.max_weight}, not all 0")
  weights =
    line.required_subject("24 numbers").split(',').map(part => part.to_int() else fail mistake)
  Usage.of(weights) else fail mistake
}
