type Weight = Int where 1 <= it <= 1000
type Weights = List<Weight> where it.size > 0
type SlotCount = Int where 1 <= it <= 30

fn pairs(turns: [Turn]) -> List<(Int, Int)> { turns.map(turn => (Int(turn.first), Int(turn.last))) }

test "a zone with no slot is refused" {
  expect Timetable("t", [[true, false], [false, false]]) fails LeftOut { zone: 1 }
}

test "all zones can be open together" {
  expect Timetable.of_turns("t", all_open(2, 2), 2).open == [[true, true], [true, true]]
}

test "turns are as long as the weights ask" {
  expect pairs(take_turns([1, 1, 1], 8)) == [(0, 2), (3, 5), (6, 7)]
  expect pairs(take_turns([100, 300], 8)) == [(0, 1), (2, 7)]
  expect pairs(take_turns([1, 1000], 3)) == [(0, 0), (1, 2)]
  expect pairs(take_turns([1, 1, 1, 1], 2)) == [(0, 0), (0, 0), (1, 1), (1, 1)]
}

test "turns use every slot, and only share one if they must" (weights: Weights, count: SlotCount) {
  turns = take_turns(weights.map(weight => Int(weight)), count)
  open = Timetable.of_turns("t", turns, count).open
  expect open.size == weights.size
  for slot in 0..count {
    sharing = open.count(slots => slots[slot])
    expect 1 <= sharing <= weights.size.ceil_div(count)
  }
}

test "a turn reaches from a zone's first slot to its last" {
  expect pairs(Timetable("t", [[false, true, false, true], [true, false, false, false]]).turns())
    == [(1, 3), (0, 0)]
}

test "a turn gives up a slot, but never its only one" {
  left = [0, 1, 2, 4, 5].map(slot => {
    var turn = Turn { first: 1, last: 5 }
    turn.give_up(slot)
    turn
  })

  expect pairs(left) == [(1, 5), (2, 5), (3, 5), (1, 3), (1, 4)]
  var only = Turn { first: 2, last: 2 }
  only.give_up(2)
  expect only == Turn { first: 2, last: 2 }
}
