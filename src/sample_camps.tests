// The files of camps that several modules' tests use, some fixed and some drawn at random.
import random
import ./helpers { spread }

// While the low block's big tanks are filling, no water gets up to the high block.
pub const valley_and_ridge = """
  source tower head=20
  pumping 06:00-10:00
  default length=10 diameter=50 households=50 people=300 need=35 tank=1000
  junction fork from=tower length=1000 elevation=0
  block valley from=fork zone=low elevation=0
  block ridge from=fork zone=high elevation=15 people=200
  """

// Its pipe loses next to nothing, so 10 L a minute come in. The household draws 1 L a minute.
pub fn one_household(hours: Str, tank: Int) -> Text {
  """
    source tower head=10
    pumping {hours} slot=1
    usage 1{",1".repeat(23)}
    block A from=tower length=1 diameter=500 elevation=0 zone=z households=1 people=2 need=720 tank={tank}
    timetable t z={hours}
    """
}

// Returns the file of a camp, and the highest ground on the way to each of its blocks.
pub fn random_camp(seed: Int) -> (Text, List<Int>) {
  var rng = random.new(seed), highest: List<Int> = [0]
  var text = "source n0 head=30 max_flow={rng.between(1, 40)}\npumping 22:00-04:00 slot=45"
  for at in 1..=rng.between(2, 12) {
    (from, elevation) = (rng.below(at), rng.between(0, 32))
    highest.push(max(highest[from], elevation))
    text += "\nblock n{at} from=n{from} zone=z{at % 2} elevation={elevation} need=35"
    text += " length={rng.between(1, 900)} diameter={rng.between(20, 200)}"
    text += " tank={rng.below(900)}"
    text += " households={rng.between(1, 90)} people={rng.between(1, 500)}"
  }

  ("{text}\ntimetable t z0=22:00-01:45 z1=00:15-04:00", copy highest[1..])
}

// The same as `spread`, with no more digits than a camp's file would have.
pub fn rounded_spread(edit rng: random.Rng, low: F64, high: F64) -> F64 {
  spread(edit rng, low, high).round_to(6)
}

// The seed gives the camp's shape, with ground from a micrometer to 100 m below the source.
pub fn camp_below(head: F64, seed: Int) -> Text {
  var rng = random.new(seed), text = "pumping 06:00-18:00\nsource n0 head={head}"
  for at in 1..=rng.between(2, 6) {
    text += "\nblock n{at} from=n{rng.below(at)} zone=z"
    text += " elevation={head - rounded_spread(edit rng, 1e-6, 100.0)}"
    text += " length={rounded_spread(edit rng, 0.1, 1e5)} diameter={rounded_spread(edit rng, 5.0, 5000.0)}"
    text += " need={rounded_spread(edit rng, 0.1, 1000.0)} tank={rounded_spread(edit rng, 0.001, 1e5)}"
    text += " households={10.pow(rng.below(6))} people={10.pow(rng.below(6))}"
  }

  "{text}\ntimetable t z=06:00-18:00"
}

// A value at or near one end of a field's range, or a usual one.
pub fn extreme(edit rng: random.Rng, name: Str, values: [Str]) -> Text {
  " {name}={values[rng.below(values.size)]}"
}

pub fn extreme_camp(edit rng: random.Rng) -> Text {
  var text = "pumping 06:00-08:00\nsource n0 head=9000"
  text += extreme(edit rng, "max_flow", ["0.001", "10", "100000"])
  for at in 1..=rng.between(1, 6) {
    text += "\nblock n{at} from=n{rng.below(at)} zone=z"
    text += extreme(edit rng, "elevation", ["-1000", "8990", "8999.999999", "8999.999999999"])
    text += extreme(edit rng, "length", ["0.1", "100", "100000"])
    text += extreme(edit rng, "diameter", ["5", "100", "5000"])
    text += extreme(edit rng, "households", ["1", "50", "100000"])
    text += extreme(edit rng, "people", ["1", "300", "100000"])
    text += extreme(edit rng, "need", ["0.1", "35", "1000"])
    text += extreme(edit rng, "tank", ["0", "1000", "100000"])
    text += extreme(edit rng, "inlet", ["0.1", "10", "10000"])
  }

  "{text}\ntimetable t z=06:00-08:00"
}
