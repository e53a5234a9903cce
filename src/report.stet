// Words the comparison for the operator. `ranked` always has the fairest outcome first.
import unicode { Align }
import ./camps { Block, Camp }
import ./clock
import ./ranking
import ./runs
import ./simulation { Outcome, Period }
import ./tanks { Tank }

type Row = List<Text>
type Liters = Decimal(3)

pub fn text(camp: Camp, period: Period, ranked: [Outcome]) -> Text {
  proved require every outcome in ranked {
    camp.can_use(outcome.timetable)
      and runs.are_books_for(camp, outcome.plan, period.days(), outcome.tanks)
  }

  [
    summary(camp, period),
    ranking_table(camp, period, ranked),
    valve_table(camp, ranked),
    block_table(camp, period, ranked),
    balance_table(camp, period, ranked),
  ].join("\n")
}

fn summary(camp: Camp, period: Period) -> Text {
  people = camp.blocks.sum(block => block.people)
  pumping = hours_text(camp, List.filled(camp.slots.count(), true))
  """
    {people.with_noun("person", "people")} in {camp.blocks.size.with_noun("block", "blocks")} and {camp.zones.size.with_noun("zone", "zones")}.
    The pump runs {pumping}, in slots of {camp.slots.minutes.with_noun("minute", "minutes")}.
    {tankers_lines(camp)}Figures are for {period_text(period)}.

    """
}

fn tankers_lines(camp: Camp) -> Text {
  tankers = camp.tankers else return ""
  loads = tankers.loads.with_noun("load", "loads")
  liters = (tankers.load_size / 1000).with_commas()
  rest = match tankers.rest {
    :returned => ""
    :sent_on => "What does not fit is sent on within the zone.\n"
  }

  "Tankers bring up to {loads} of {liters} L at {clock.time_text(tankers.at)}.\n{rest}"
}

// Every table gets its figures for tankers through this, so a camp without them has none.
fn if_tankers(camp: Camp, take cells: Row) -> Row {
  if camp.tankers is none { [] } else { cells }
}

fn period_text(period: Period) -> Text {
  match period {
    :settled => "a day in the long run, once the tanks have settled"
    :first_days(days) => "an average day in the first {days_text(days)} from empty tanks"
  }
}

fn ranking_table(camp: Camp, period: Period, ranked: [Outcome]) -> Text {
  headings: List<Row> = [
    ["", "Worst block", "Worst block", "Worst block", "Blocks", "Whole camp"]
      + if_tankers(camp, ["Loads", "Loads"]),
    ["Timetable", "need met", "L/person", "dry hours", "short", "L/person"]
      + if_tankers(camp, ["sent", "wanted"]),
  ]

  section(
    "Timetables, fairest first",
    headings + ranking_rows(camp, period, ranked),
    left_columns: 1,
  )
}

fn ranking_rows(camp: Camp, period: Period, ranked: [Outcome]) -> List<Row> {
  // Each timetable has one row, in order, with the figures of its own worst-served block.
  claim result.size == ranked.size
  claim every at, outcome in ranked {
    worst = ranking.worst_block(outcome)
    result[at][0] == title(at, outcome)
      and result[at][1] == percent(outcome.tanks[worst])
      and result[at][2]
        == liters_per_person(outcome.tanks[worst].used, camp.blocks[worst].people, period)
      and result[at][3] == dry_hours(outcome.tanks[worst], period)
  }

  claim if camp.tankers is not none {
    every at, outcome in ranked {
      result[at][6] == outcome.plan.loads_sent.with_commas()
        and result[at][7] == outcome.plan.loads_wanted.with_commas()
    }
  }

  people = camp.blocks.sum(block => block.people)
  List.filled_by(ranked.size, at => {
    outcome = ranked[at]
    worst = ranking.worst_block(outcome)
    tank = outcome.tanks[worst]
    [
      title(at, outcome),
      percent(tank),
      liters_per_person(tank.used, camp.blocks[worst].people, period),
      dry_hours(tank, period),
      blocks_short(camp, outcome),
      liters_per_person(outcome.tanks.sum(other => other.used), people, period),
    ]
      + if_tankers(camp, [
        outcome.plan.loads_sent.with_commas(),
        outcome.plan.loads_wanted.with_commas(),
      ])
  })
}

// The difference in commas is meant. A report without tankers has always given this count without
// them, and has to stay as it is.
fn blocks_short(camp: Camp, outcome: Outcome) -> Text {
  count = outcome.tanks.count(tank => tank.used < tank.needed)
  if camp.tankers is none { "{count}" } else { count.with_commas() }
}

fn valve_table(camp: Camp, ranked: [Outcome]) -> Text {
  var rows: List<Row> = [["Zone"] + titles(ranked)]
  for zone, name in camp.zones {
    rows.push([name] + ranked.map(outcome => hours_text(camp, outcome.timetable.open[zone])))
  }

  section("Valve hours", rows, left_columns: rows[0].size)
}

fn block_table(camp: Camp, period: Period, ranked: [Outcome]) -> Text {
  heading = "Liters per person and dry hours (* marks the worst served, if it goes short)"
  section(heading, block_headings(camp, ranked) + block_rows(camp, period, ranked), left_columns: 2)
}

fn block_headings(camp: Camp, ranked: [Outcome]) -> List<Row> {
  claim result.size == 2
  claim every column, outcome in ranked { result[0][4 + column] == title(column, outcome) }

  units = block_cell(camp, line_up("L/p", " ", "dry h"), "loads")
  [
    ["", "", "", "Need"] + titles(ranked),
    ["Block", "Zone", "People", "L/p"] + ranked.map(_ => units),
  ]
}

fn block_rows(camp: Camp, period: Period, ranked: [Outcome]) -> List<Row> {
  // Each block has one row, under its own name, and there are no other rows.
  claim result.size == camp.blocks.size
  claim every at, block in camp.blocks { result[at][0] == block.name }

  // Under each timetable, it has its own cell of that timetable's column.
  claim every at in 0..camp.blocks.size, column, outcome in ranked {
    result[at][4 + column] == block_column(camp, period, outcome)[at]
  }

  columns = ranked.map(outcome => block_column(camp, period, outcome))
  List.filled_by(camp.blocks.size, at => {
    var row = describe(camp, camp.blocks[at]) + columns.map(column => column[at])
    if not camp.network.can_reach(camp.network.outlets[at]) { row.push("source too low") }
    row
  })
}

fn block_column(camp: Camp, period: Period, outcome: Outcome) -> List<Text> {
  // Each block's cell has the figures of its own tank and loads.
  claim result.size == camp.blocks.size
  claim every at, block in camp.blocks {
    worst = outcome.tanks[ranking.worst_block(outcome)]
    water = figures(block, outcome.tanks[at], period, worst)
    result[at] == block_cell(camp, water, outcome.plan.loads[at].with_commas())
  }

  worst = outcome.tanks[ranking.worst_block(outcome)]
  List.filled_by(camp.blocks.size, at => {
    water = figures(camp.blocks[at], outcome.tanks[at], period, worst)
    block_cell(camp, water, outcome.plan.loads[at].with_commas())
  })
}

// Every block that ties with the `worst` is marked, if it goes short.
fn figures(block: Block, tank: Tank, period: Period, worst: Tank) -> Text {
  is_marked = ranking.service(tank) == ranking.service(worst) and tank.used < tank.needed
  liters = liters_per_person(tank.used, block.people, period)
  line_up(liters, if is_marked { "*" } else { " " }, dry_hours(tank, period))
}

fn line_up(liters: Str, mark: Str, hours: Str) -> Text {
  "{liters.pad_start(6)}{mark}{hours.pad_start(6)}"
}

// A timetable's figures for a block share one cell, so that its title can span them.
fn block_cell(camp: Camp, water: Str, loads: Str) -> Text {
  water + if_tankers(camp, [loads.pad_start(7)]).join("")
}

fn describe(camp: Camp, block: Block) -> Row {
  need = F64(block.daily_need) / 1000.0 / F64(block.people)
  [block.name, camp.zones[block.zone], block.people.with_commas(), need.to_fixed(1)]
}

fn balance_table(camp: Camp, period: Period, ranked: [Outcome]) -> Text {
  var rows: List<Row> = [
    ["Timetable", "Pumped"]
      + if_tankers(camp, ["Trucked", "Returned"])
      + ["Used", "Added to tanks", "Rounding"],
  ]
  for at, outcome in ranked {
    trucked = outcome.tanks.sum(tank => tank.trucked)
    returned = outcome.returned()
    used = outcome.tanks.sum(tank => tank.used)
    stored = outcome.tanks.sum(tank => tank.level - tank.opening)
    rounding = outcome.pumped + trucked - returned - used - stored
    rows.push(
      [title(at, outcome), volume_text(outcome.pumped)]
        + if_tankers(camp, [volume_text(trucked), volume_text(returned)])
        + [volume_text(used), volume_text(stored), volume_text(rounding)]
    )
  }

  section("Water balance, in liters over {days_text(period.days())}", rows, left_columns: 1)
}

fn section(heading: Str, rows: [Row], left_columns: Size) -> Text {
  alignments =
    List.filled_by(rows[0].size, at => if at < left_columns { Align.left } else { Align.right })
  lines = unicode.format_table(rows, alignments).lines().map(line => "{line.trim_end()}\n")
  "{heading}\n{lines.join("")}"
}

fn title(at: Size, outcome: Outcome) -> Text { "{at + 1}. {outcome.timetable.name}" }
fn titles(ranked: [Outcome]) -> Row { List.filled_by(ranked.size, at => title(at, ranked[at])) }

fn volume_text(volume: Int) -> Text { Liters.units(volume).text().with_commas() }

fn days_text(days: Int) -> Text { days.with_noun("day", "days") }

fn hours_text(camp: Camp, covered: [Bool]) -> Text {
  camp.slots.spans(covered).map(span => span.text()).join(",")
}

fn percent(tank: Tank) -> Text { "{(F64(ranking.share(tank)) / 10.0).to_fixed(1)}%" }

fn liters_per_person(used: Int, people: Int, period: Period) -> Text {
  (F64(used) / 1000.0 / F64(people * period.days())).to_fixed(1)
}

fn dry_hours(tank: Tank, period: Period) -> Text {
  (F64(tank.dry_minutes) / F64(60 * period.days())).to_fixed(1)
}
