import ./camps
import ./simulation { Period, Simulation }

// While the low block's big tanks are filling, no water gets up to the high block.
pub const hillside = """
  source tower head=20
  pumping 06:00-10:00
  default length=10 diameter=50 households=50 people=300 need=35 tank=1000
  junction fork from=tower length=1000 elevation=0
  block valley from=fork zone=low elevation=0
  block ridge from=fork zone=high elevation=15 people=200
  """

pub fn simulation_of(text: Str, period: Period = :settled) -> Simulation {
  Simulation(camps.parse(text), period, 5)
}
