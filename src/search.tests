import ./sample_camps { valley_and_ridge }

type Count = Int where 1 <= it <= 6

fn with_long_steps(text: Str) -> Simulation { Simulation(camps.parse(text), :settled, long_step) }

fn with_all_open(run: Simulation) -> Outcome {
  slots = run.camp.slots.count()
  run.run(Timetable.of_turns("all open", timetables.all_open(run.camp.zones.size, slots), slots))
}

test "in a small camp, the search does as well as trying every pair of turns" {
  run = with_long_steps(valley_and_ridge.replace("people=200", each("people=200", "people=900")))
  found = improve(run, with_all_open(run), 1000) else panic("all open leaves the ridge short")
  var turns = List<Turn>()
  for last in 0..4 {
    for first in 0..=last { turns.push(Turn { first, last }) }
  }

  for low in turns {
    for high in turns {
      other = run.run(Timetable.of_turns("other", [low, high], 4))
      expect ranking.standing(found) >= ranking.standing(other)
    }
  }
}

test "nothing is offered without tries, or if there's nothing to gain" {
  run = with_long_steps(valley_and_ridge)
  expect improve(run, with_all_open(run), 0) is none

  other = with_long_steps(
    each(
      valley_and_ridge.replace("need=35", "need=1"),
      valley_and_ridge.replace("head=20", "head=0"),
      valley_and_ridge.replace("06:00-10:00", "06:00-07:00"),
    )
  )
  expect improve(other, with_all_open(other), 100) is none
}

test "zones at about the same height are grouped" {
  camp = camps.parse("{valley_and_ridge}\nblock pond from=fork zone=wet elevation=1")
  expect by_height(camp).map(turns => turns.map(turn => Int(turn.first))) == [[0, 3, 0], [0, 3, 2]]
}

test "every change leaves each zone a turn within the pumping hours" (
  seed: u32,
  zones: Count,
  slots: Count,
) {
  var rng = random.new(seed), turns = timetables.all_open(zones, slots)
  for _ in 0..100 {
    vary(edit turns, rng.below(zones), slots, edit rng)
    expect turns.size == zones and turns.all(turn => turn.last < slots)
  }
}

test "a timetable that only saves loads is offered" {
  run = with_long_steps(
    "{valley_and_ridge.replace("people=200", "people=400")}\ntankers loads=99 size=1000 at=12:00"
  )
  start = with_all_open(run)
  expect start.tanks.all(tank => tank.dry_minutes == 0)

  found = improve(run, start, 1000) else panic("taking turns needs fewer loads")
  expect ranking.standing(found) == ranking.standing(start)
  expect found.plan.loads_sent < start.plan.loads_sent
}
