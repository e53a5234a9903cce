import ./comparison
import ./helpers { simulation_of }

// Under 10 m of pressure an inlet passes 10 L a minute, and each household draws 1 L a minute.
const by_hand = """
  source tower head=10
  pumping 00:00-02:00
  usage 1{",1".repeat(23)}
  default from=tower length=1 diameter=500 households=1 people=2 need=720 tank=5000
  block east zone=a elevation=0
  block west zone=b elevation=7.5
  """

fn report_of(camp_text: Str, period: Period = :settled) -> Text {
  run = simulation_of(camp_text, period)
  text(run.camp, run.period, comparison.compare(run, tries: 0))
}

test "the whole report matches a calculation by hand" {
  expect report_of(by_hand, :first_days(2)) == """
    4 people in 2 blocks and 2 zones.
    The pump runs 00:00-02:00, in slots of 60 minutes.
    Figures are for an average day in the first 2 days from empty tanks.

    Timetables, fairest first
                    Worst block  Worst block  Worst block  Blocks  Whole camp
    Timetable          need met     L/person    dry hours   short    L/person
    1. all open           41.6%        300.0         14.0       2       450.0
    2. equal turns        20.8%        150.0         19.0       2       225.0

    Valve hours
    Zone  1. all open  2. equal turns
    a     00:00-02:00  00:00-01:00
    b     00:00-02:00  01:00-02:00

    Liters per person and dry hours (* marks the worst served, if it goes short)
                          Need    1. all open  2. equal turns
    Block  Zone  People    L/p     L/p  dry h      L/p  dry h
    east   a          2  720.0   600.0    4.0    300.0   14.0
    west   b          2  720.0   300.0*  14.0    150.0*  19.0

    Water balance, in liters over 2 days
    Timetable          Pumped       Used  Added to tanks  Rounding
    1. all open     3,600.000  3,600.000           0.000     0.000
    2. equal turns  1,800.000  1,800.000           0.000     0.000

    """
}

test "a block that no timetable can serve is pointed out" {
  lines =
    report_of("{by_hand}\nblock peak zone=b elevation=8 height=2").lines().map(line => copy line)
  expect lines
      .filter(line => line.contains("source too low"))
      .map(line => line.words().list().join(" "))
    == ["peak b 2 720.0 0.0* 24.0 0.0* 24.0 source too low"]
}

test "no block is marked when all have enough" {
  expect report_of(by_hand.replace("need=720", "need=20")).count("*") == 1
}

type Elevations = List<u8> where it.size <= 12  // test/large.sh has a large camp.

test "every block is named exactly once" (elevations: Elevations) {
  var camp_text = copy by_hand
  for at, elevation in elevations {
    camp_text += "\nblock <{at}> zone=z{at % 3} elevation={elevation % 12}"
  }

  report = report_of(camp_text)
  expect every at in 0..elevations.size { report.count("<{at}>") == 1 }
}
