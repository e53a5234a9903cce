// Which timetable is fairer. Its worst-served block decides, then its next worst, and so on. If
// they all tie, it's the one that sends fewer loads.
import ./simulation { Outcome }
import ./tanks { Tank }

// A block's share of its need, and then its dry minutes, negated so that more is always better.
pub type Service = (Int, Int)

// The share of its need that a block got, in whole thousandths. It's no finer, so that a few drops
// for the worst block can't outweigh a real gain for the next.
pub fn share(tank: Tank) -> Int {
  claim 0 <= result <= 1000
  claim (result == 1000) == (tank.used == tank.needed)
  claim if tank.needed > 0 {
    result * tank.needed <= 1000 * tank.used < (result + 1) * tank.needed
  }

  if tank.needed == 0 { 1000 } else { Int(i128(tank.used) * 1000 / tank.needed) }
}

pub fn service(tank: Tank) -> Service { (share(tank), -tank.dry_minutes) }

pub fn worst_block(outcome: Outcome) -> Size {
  claim result < outcome.tanks.size
  claim every tank in outcome.tanks { share(outcome.tanks[result]) <= share(tank) }

  outcome.tanks.find_min_by(tank => service(tank)) else panic("a camp has at least one block")
}

// Every block's service, worst first. Of two of these, the greater is the fairer.
pub fn standing(outcome: Outcome) -> List<Service> {
  claim result.size == outcome.tanks.size
  claim every tank in outcome.tanks { result[0].0 <= share(tank) }
  claim if result.size > 0 {
    any tank in outcome.tanks { result[0].0 == share(tank) }
  }

  outcome.tanks.map(tank => service(tank)).sorted()
}

pub fn is_better(a: Outcome, b: Outcome) -> Bool {
  (mine, theirs) = (standing(a), standing(b))
  mine > theirs or (mine == theirs and a.plan.loads_sent < b.plan.loads_sent)
}

// `is_better` is an order that outcomes can be sorted by.
pub proof fn is_an_order(a: Outcome, b: Outcome, c: Outcome) {
  claim not (is_better(a, b) and is_better(b, a))
  claim not is_better(a, c) or is_better(a, b) or is_better(b, c)
}

// Some block under `b` gets no more of its need than the worst-served block under `a`.
pub spec fn worst_is_no_worse(a: Outcome, b: Outcome) -> Bool {
  every tank in a.tanks {
    any other in b.tanks { share(other) <= share(tank) }
  }
}

// Puts the fairest first. Outcomes that tie keep their order.
pub fn rank(outcomes: [Outcome]) -> List<Outcome> {
  require every outcome in outcomes { outcome.tanks.size > 0 }
  claim is_permutation(result, outcomes)
  claim every i in 0..result.size, j in i..result.size { not is_better(result[j], result[i]) }
  claim every i in 0..result.size, j in i..result.size {
    not (standing(result[j]) > standing(result[i]))
  }

  // Where all blocks tie, fewer loads come first.
  claim every i in 0..result.size, j in i..result.size {
    if standing(result[i]) == standing(result[j]) {
      result[i].plan.loads_sent <= result[j].plan.loads_sent
    }
  }

  claim every i in 0..result.size, j in i..result.size { worst_is_no_worse(result[i], result[j]) }

  prove is_strict_weak_order(outcomes, (a, b) => is_better(a, b)) by {
    prove every a in outcomes, b in outcomes, c in outcomes {
      not is_better(a, c) or is_better(a, b) or is_better(b, c)
    } by {
      is_an_order(a, b, c)
    }
  }

  var ranked = copy outcomes
  ranked.sort_with((a, b) => is_better(a, b))

  ranked
}
