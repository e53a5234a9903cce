// Which blocks the tankers' loads go to. `load_size` is always the milliliters in one load, and
// `loads` are those of one day. But the counts in a `piped` tank are for all of the `days`.
import ./camps { Block, Camp, Tankers }
import ./tanks { Tank }

// `loads` has each block's loads a day, and `loads_sent` is their sum. `loads_wanted` is how many
// would be sent if they never ran out. `receivers` are the blocks that the rest of a load may be
// sent on to, in the order of their turns.
pub data Plan {
  loads: List<Size>,
  loads_sent: Size,
  loads_wanted: Size,
  receivers: List<Size> = [],
}

// A block's place in the queue for a load, where the least goes first: its share of its need in
// thousandths, its need negated, and its number.
type Place = (Int, Int, Size)

pub fn Plan.empty(block_count: Size) -> Plan {
  Plan { loads: List.filled(block_count, 0), loads_sent: 0, loads_wanted: 0 }
}

// The milliliters that are trucked to a block each day.
pub spec fn Plan.volume(self, camp: Camp, block: Int) -> Int {
  (@loads.get(block) else 0) * (camp.tankers?.load_size else 0)
}

// Whether a block that has `loads` a day so far can take another.
spec fn can_take(block: Block, piped: Tank, days: Int, load_size: Int, loads: Int) -> Bool {
  block.has_road
    and piped.used + loads * (load_size * days) < piped.needed
    and loads * load_size < piped.capacity
}

// A block's share of its need in whole thousandths, with its `loads` counted in full.
spec fn share_with(piped: Tank, days: Int, load_size: Int, loads: Int) -> Int {
  if piped.needed == 0 {
    0
  } else {
    1000 * (piped.used + loads * (load_size * days)) / piped.needed
  }
}

// Whether block `a` may have its turn before `b`, once each block has its `loads`.
spec fn goes_first(
  a: Int,
  b: Int,
  piped: [Tank],
  days: Int,
  load_size: Int,
  loads: [Size],
) -> Bool {
  mine = share_with(piped[a], days, load_size, loads[a])
  theirs = share_with(piped[b], days, load_size, loads[b])
  mine < theirs
    or (mine == theirs and piped[a].needed > piped[b].needed)
    or (mine == theirs and piped[a].needed == piped[b].needed and a <= b)
}

// Gives out the loads one at a time. `piped` has each block's tank after `days` without tankers.
pub fn Plan.new(tankers: Tankers, blocks: [Block], piped: [Tank], days: Int) -> Plan {
  require days > 0 and piped.size == blocks.size
  claim result.loads.size == blocks.size and result.loads.sum() == result.loads_sent
  claim result.loads_sent == min(tankers.loads, result.loads_wanted)

  // A block could take the last load that it got, and none is kept back while a block can take it.
  claim every at, loads in result.loads {
    loads == 0 or can_take(blocks[at], piped[at], days, tankers.load_size, loads - 1)
  }

  claim result.loads_sent == tankers.loads or every at, loads in result.loads {
    not can_take(blocks[at], piped[at], days, tankers.load_size, loads)
  }

  // If the rest is sent on, every block with a road has a turn, and the neediest go first.
  claim every at in result.receivers { at < blocks.size }
  claim every at, block in blocks {
    result.receivers.has(at) == (tankers.rest is :sent_on and block.has_road)
  }

  claim every j, later in result.receivers, earlier in result.receivers[..j] {
    goes_first(earlier, later, piped, days, tankers.load_size, result.loads)
  }

  load_size = tankers.load_size
  wanted = List.filled_by(blocks.size, at => loads_wanted(blocks[at], piped[at], days, load_size))
  first_places = List.filled_by(blocks.size, at => place(at, piped[at], days, load_size, 0))

  var loads: List<Size> = List.filled(blocks.size, 0), left = tankers.loads
  var queue = Heap.of(first_places, (a, b) => a < b)
  while left > 0 {
    invariant loads.size == blocks.size and left >= 0 and loads.sum() + left == tankers.loads
    invariant every at, count in loads {
      count <= wanted[at]
        and (count == wanted[at] or any waiting in queue.items() { waiting.2 == at })
    }

    (_, _, at) = queue.pop((a, b) => a < b) else break
    if loads[at] == wanted[at] { continue }
    loads[at] += 1
    left -= 1
    queue.push(place(at, piped[at], days, load_size, loads[at]), (a, b) => a < b)
  }

  receivers = match tankers.rest {
    :returned => List<Size>()
    :sent_on => neediest_first(blocks, piped, days, load_size, loads)
  }

  Plan { loads, loads_sent: tankers.loads - left, loads_wanted: wanted.sum(), receivers }
}

// The blocks that tankers can reach, by their places once each has its `loads`.
fn neediest_first(
  blocks: [Block],
  piped: [Tank],
  days: Int,
  load_size: Int,
  loads: [Size],
) -> List<Size> {
  require piped.size == blocks.size and loads.size == blocks.size
  claim every at in result { at < blocks.size }
  claim every at, block in blocks { result.has(at) == block.has_road }
  claim every j, later in result, earlier in result[..j] {
    goes_first(earlier, later, piped, days, load_size, loads)
  }

  List
    .filled_by(blocks.size, at => Size(at))
    .filter(at => blocks[at].has_road)
    .sorted_by(at => place(at, piped[at], days, load_size, loads[at]))
}

// The fewest daily loads that meet a block's need, or else that are as much as its tanks hold.
fn loads_wanted(block: Block, piped: Tank, days: Int, load_size: Int) -> Size {
  require load_size > 0 and days > 0
  claim every loads: Size {
    (loads < result) == can_take(block, piped, days, load_size, loads)
  }

  if not block.has_road { return 0 }
  min((piped.needed - piped.used).ceil_div(load_size * days), piped.capacity.ceil_div(load_size))
}

fn place(block: Size, piped: Tank, days: Int, load_size: Int, loads: Int) -> Place {
  trucked = loads * (load_size * days)
  (1000 * (piped.used + trucked) / piped.needed, -piped.needed, block)
}
