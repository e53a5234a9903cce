import random
import ./comparison
import ./helpers { simulation_of }
import ./model { Model }

// Under 10 m of pressure an inlet passes 10 L a minute, and each household draws 1 L a minute.
const by_hand = """
  source tower head=10
  pumping 00:00-02:00
  usage 1{",1".repeat(23)}
  default from=tower length=1 diameter=500 households=1 people=2 need=720 tank=5000
  block east zone=a elevation=0
  block west zone=b elevation=7.5
  """

fn report_of(camp_text: Str, period: Period = :settled) -> Text {
  run = simulation_of(camp_text, period)
  text(run.camp, run.period, comparison.compare(run, tries: 0))
}

test "the whole report matches a calculation by hand" {
  expect report_of(by_hand, :first_days(2)) == """
    4 people in 2 blocks and 2 zones.
    The pump runs 00:00-02:00, in slots of 60 minutes.
    Figures are for an average day in the first 2 days from empty tanks.

    Timetables, fairest first
                    Worst block  Worst block  Worst block  Blocks  Whole camp
    Timetable          need met     L/person    dry hours   short    L/person
    1. all open           41.6%        300.0         14.0       2       450.0
    2. equal turns        20.8%        150.0         19.0       2       225.0

    Valve hours
    Zone  1. all open  2. equal turns
    a     00:00-02:00  00:00-01:00
    b     00:00-02:00  01:00-02:00

    Liters per person and dry hours (* marks the worst served, if it goes short)
                          Need    1. all open  2. equal turns
    Block  Zone  People    L/p     L/p  dry h      L/p  dry h
    east   a          2  720.0   600.0    4.0    300.0   14.0
    west   b          2  720.0   300.0*  14.0    150.0*  19.0

    Water balance, in liters over 2 days
    Timetable          Pumped       Used  Added to tanks  Rounding
    1. all open     3,600.000  3,600.000           0.000     0.000
    2. equal turns  1,800.000  1,800.000           0.000     0.000

    """
}

test "a block that no timetable can serve is pointed out" {
  lines =
    report_of("{by_hand}\nblock peak zone=b elevation=8 height=2").lines().map(line => copy line)
  expect lines
      .filter(line => line.contains("source too low"))
      .map(line => line.words().list().join(" "))
    == ["peak b 2 720.0 0.0* 24.0 0.0* 24.0 source too low"]
}

test "an inlet that's level with the source is out of reach, however its height adds up" {
  camp_text = by_hand.replace("head=10", "head=670.1") + "\nblock peak zone=b elevation=669.3"
  expect report_of("{camp_text} height=0.8").contains("source too low")
  expect not report_of("{camp_text} height=0.799").contains("source too low")
}

test "no block is marked when all have enough" {
  expect report_of(by_hand.replace("need=720", "need=20")).count("*") == 1
}

test "of two blocks that are dry all day, only the one with less water is marked" {
  camp_text =
    "{by_hand}\nblock drip zone=a elevation=0 inlet=0.5\nblock drop zone=a elevation=0 inlet=0.2"
  marked = report_of(camp_text).lines().filter_map(line => {
    if line.contains("*  24.0") { copy line.cut(' ').0 } else { none }
  })

  expect marked == ["drop"]
}

type Elevations = List<u8> where it.size <= 12  // test/large.sh has a large camp.

test "every block is named exactly once" (elevations: Elevations) {
  var camp_text = copy by_hand
  for at, elevation in elevations {
    camp_text += "\nblock <{at}> zone=z{at % 3} elevation={elevation % 12}"
  }

  report = report_of(camp_text)
  expect every at in 0..elevations.size { report.count("<{at}>") == 1 }
}

type Few = Int where 1 <= it <= 3

// The words of each line below a section's headings.
fn words_in(section_text: Str, heading_lines: Size) -> List<List<Text>> {
  section_text.lines()[heading_lines..]
    .map(line => line.replace("*", " ").words().map(word => copy word))
}

fn is_shown_as(word: Str, exact: F64) -> Bool {
  word.to_float() is some(shown) and (shown - exact).abs() <= 0.05 + 1e-9
}

// This reads the printed page as an operator would, with none of the code that wrote it.
test "the valve hours in each column give the figures in that column" (seed: u32, days: Few?) {
  var rng = random.new(seed)
  file = Model.drawn(edit rng).file()
  period: Period = if days is some(count) { :first_days(count) } else { :settled }
  run = simulation.Simulation(camps.parse(file), period, 20)
  printed = text(run.camp, period, comparison.compare(run, tries: 8))
  [_, ranking_text, valve_text, block_text, balance_text] =
    printed.split_text("\n\n").list() else panic("a report has five sections")
  (valves, blocks) = (words_in(valve_text, 2), words_in(block_text, 3))
  expect blocks.map(row => row[0]) == run.camp.blocks.map(block => block.name)
  expect blocks.all(row => file.contains("block {row[0]} zone={row[1]} "))

  var share_above = 100.0
  for column, summary_row in words_in(ranking_text, 3) {
    hours = valves.map(row => "{row[0]}={row[1 + column]}").join(" ")
    outcome = run.run(camps.parse("{file}\ntimetable again {hours}").timetables[1])
    var least = 100.0
    for at, block in run.camp.blocks {
      (tank, day_count) = (outcome.tanks[at], F64(days else 1))
      liters = F64(tank.used) / 1000.0 / F64(block.people) / day_count
      expect is_shown_as(blocks[at][4 + 2 * column], liters)
      expect is_shown_as(blocks[at][5 + 2 * column], F64(tank.dry_minutes) / 60.0 / day_count)
      least = min(least, 100.0 * liters / 35.0)
    }

    balance = words_in(balance_text, 2)[column].last_items(4).map(word => {
      word.replace(",", "").replace(".", "").to_int() else panic("it's in liters, to three places")
    })

    (used, received) = (outcome.tanks.sum(it => it.used), outcome.tanks.sum(it => it.received))
    expect balance == [outcome.pumped, used, received - used, outcome.pumped - received]

    person_days = run.camp.blocks.sum(block => block.people) * (days else 1)
    [short, whole_camp] = summary_row.last_items(2) else panic("the ranking has more columns")
    expect short.to_int() == outcome.tanks.count(it => it.used != it.needed)
    expect is_shown_as(whole_camp, F64(used) / 1000.0 / F64(person_days))

    // A share is rounded down.
    share = summary_row[summary_row.size - 5].trim_suffix("%")
    expect is_shown_as(share, least - 0.05)
    shown_share = share.to_float() else panic("it was just read")
    expect shown_share <= share_above
    share_above = shown_share
  }
}

test "roads make no difference without tankers" {
  expect report_of("default road=no\n{by_hand}") == report_of(by_hand)
}

test "with tankers, counts have commas" {
  var camp_text = "{by_hand}\ntankers loads=10000 size=1 at=12:00\ndefault zone=a elevation=20"
  for at in 0..1000 { camp_text += "\nblock far{at} road=no" }

  camp_text += "\nblock big people=100 tank=90000"
  sections = report_of(camp_text.replace("zone=b", "zone=a")).split_text("\n\n").map(it => copy it)
  expect sections[0].contains("Tankers bring up to 10,000 loads of 1 L at 12:00.")
  expect words_in(sections[1], 3)[0].last_items(4) == ["1,003", "5.6", "10,000", "73,080"]
  expect sections[3].contains(" 10,000  source too low")
}

test "without tankers, the count of blocks short has no commas" {
  var camp_text = "{by_hand}\ndefault zone=a elevation=20"
  for at in 0..1000 { camp_text += "\nblock far{at}" }

  sections = report_of(camp_text.replace("zone=b", "zone=a")).split_text("\n\n").map(it => copy it)
  expect words_in(sections[1], 3)[0].last_items(2)[0] == "1002"
}
