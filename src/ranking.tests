import ./plans { Plan }
import ./timetables { Timetable }

type Used = Int where 0 <= it <= 3
data Served { used: Used, dry_minutes: Used }

fn tank(used: Size, needed: Size, dry_minutes: Size = 1) -> Tank {
  var made = Tank(0)
  made.step(tanks.Supply { volume: used, pressure: 1.0 }, needed, dry_minutes)
  made
}

fn outcome(name: Str, blocks: [Tank]) -> Outcome {
  Outcome {
    timetable: Timetable(name, []),
    plan: Plan.empty(blocks.size),
    tanks: blocks,
    pumped: 0,
  }
}

fn fairer(a: [Tank], b: [Tank]) -> Text {
  rank([outcome("a", a), outcome("b", b)])[0].timetable.name
}

test "the worst-served block outweighs all the others" {
  expect fairer(
    [tank(100, 100), tank(100, 100), tank(30, 100)],
    [tank(31, 100), tank(31, 100), tank(31, 100)],
  ) == "b"
}

test "a block is judged against its own need" {
  expect fairer([tank(20, 20), tank(25, 100)], [tank(10, 20), tank(50, 100)]) == "b"
}

test "ties go to less dry time, then to the next worst block, and then to the earlier timetable" {
  expect fairer([tank(5, 10, 60), tank(9, 10)], [tank(5, 10, 55), tank(6, 10)]) == "b"
  expect fairer([tank(0, 10), tank(6, 10)], [tank(7, 10), tank(0, 10)]) == "b"
  expect fairer([tank(5, 10), tank(6, 10)], [tank(6, 10), tank(5, 10)]) == "a"
}

test "fewer loads come first, but only where all blocks tie" {
  fewer = outcome("fewer", [tank(5, 10), tank(9, 10, 2)])
  winners = [tank(9, 10, 2), tank(9, 10, 1), tank(10, 10)].map(second => {
    more = Outcome {
      ..outcome("more", [second, tank(5, 10)]),
      plan: Plan { loads: [0, 1], loads_sent: 1, loads_wanted: 1 },
    }

    rank([more, fewer])[0].timetable.name
  })

  expect winners == ["fewer", "more", "more"]
}

test "a few drops don't decide" {
  expect fairer([tank(500_009, 1_000_000), tank(6, 10)], [tank(500_000, 1_000_000), tank(9, 10)])
    == "b"
}

// Strikes out each side's worst block until the two differ.
fn model_prefers(take a: List<Served>, take b: List<Served>) -> Bool {
  while a.find_min_by(it => it.used * 10 - it.dry_minutes) is some(at) {
    mine = a.remove(at)
    theirs = b.remove(b.find_min_by(it => it.used * 10 - it.dry_minutes) else panic("same size"))
    if mine.used != theirs.used { return mine.used > theirs.used }
    if mine.dry_minutes != theirs.dry_minutes { return mine.dry_minutes < theirs.dry_minutes }
  }

  false
}

test "the whole order matches a model" (entries: List<[Served; 3]>) {
  outcomes = List.filled_by(entries.size, at => {
    outcome("{at}", entries[at].map(served => tank(served.used, 4, served.dry_minutes)))
  })

  order = rank(outcomes).map(ranked => ranked.timetable.name.to_int() else panic("it's a number"))
  for at in 1..order.size {
    (above, below) = (entries[order[at - 1]], entries[order[at]])
    expect not model_prefers(below[..], above[..])
    expect model_prefers(above[..], below[..]) or order[at - 1] < order[at]
  }
}
