// Which zones' valves are open in which slots. Zones and slots go by their numbers.

pub type Timetable { pub readonly name: Text, pub readonly open: List<List<Bool>> }
  // No zone is left out.
  claim every slots in @open { slots.has(true) }

pub data LeftOut { zone: Size }

// One unbroken run of slots.
pub data Turn { first: Size, last: Size } where first <= last

// `open` has a row for each zone, and in it a Bool for each slot, at least one of them true.
pub spec fn Timetable.fits(self, zone_count: Int, slot_count: Int) -> Bool {
  @open.size == zone_count and every slots in @open { slots.size == slot_count and slots.has(true) }
}

pub fn Timetable.new(name: Str, take open: List<List<Bool>>) -> Timetable {
  claim succeeds == every slots in old open { slots.has(true) }
  claim if succeeds { result.open == old open }

  if open.find_where(slots => not slots.has(true)) is some(zone) { fail LeftOut { zone } }
  Timetable { name, open }
}

pub fn Timetable.of_turns(name: Str, turns: [Turn], slot_count: Size) -> Timetable {
  claim result.fits(turns.size, slot_count)

  open = turns.map(turn => List.filled_by(slot_count, slot => turn.first <= slot <= turn.last))
  Timetable(name, open) catch _ { panic("a turn lies outside the pumping hours") }
}

// For each zone, the turn from its first open slot to its last.
pub fn Timetable.turns(self) -> List<Turn> {
  claim result.size == @open.size

  @open.map(slots => Turn {
    first: slots.find(true) else panic("every zone has a slot"),
    last: slots.find_last_where(is_open => is_open) else panic("every zone has a slot"),
  })
}

// Leaves the turn as it is if the new one would be empty, or outside the pumping hours.
pub fn Turn.move_to(edit self, first: Int, last: Int, slot_count: Size) {
  if 0 <= first <= last < slot_count { self = Turn { first, last } }
}

// Keeps the longer side of the turn, unless `slot` is all that it has.
pub fn Turn.give_up(edit self, slot: Size) {
  if @first == @last or not (@first <= slot <= @last) { return }
  if slot - @first > @last - slot { @last = slot - 1 } else { @first = slot + 1 }
}

// Every zone is open whenever the pump runs.
pub fn all_open(zone_count: Size, slot_count: Size) -> List<Turn> {
  require slot_count > 0
  claim result.size == zone_count

  List.filled(zone_count, Turn { first: 0, last: slot_count - 1 })
}

// The zones follow one another. Each has one slot, and every further slot goes to the zone with the
// most weight for each slot that it has. If the slots are too few for that, neighbors share them.
pub fn take_turns(weights: [Int], slot_count: Size) -> List<Turn> {
  require weights.size > 0 and slot_count > 0
  claim result.size == weights.size

  if weights.size > slot_count {
    return List.filled_by(weights.size, zone => {
      slot = zone * slot_count / weights.size
      Turn { first: slot, last: slot }
    })
  }

  var counts = List.filled(weights.size, 1)
  for _ in weights.size..slot_count {
    var neediest = 0
    for zone, weight in weights {
      if i128(weight) * counts[neediest] > i128(weights[neediest]) * counts[zone] {
        neediest = zone
      }
    }

    counts[neediest] += 1
  }

  var turns = List<Turn>(), first = 0
  for count in counts {
    turns.push(Turn { first, last: first + count - 1 })
    first += count
  }

  turns
}
