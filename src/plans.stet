// Which blocks the tankers' loads go to.
import ./camps { Block, Tankers }
import ./tanks { Tank }

// `loads` has each block's loads a day. `wanted` is how many would be sent if they never ran out.
pub data Plan { loads: List<Size>, wanted: Size }

// A block's place in the queue for a load, where the least goes first: its share of its need in
// thousandths, its need negated, and its number.
type Place = (Int, Int, Size)

pub fn Plan.empty(block_count: Size) -> Plan {
  Plan { loads: List.filled(block_count, 0), wanted: 0 }
}

pub fn Plan.sent(self) -> Size { @loads.sum() }

// Gives out the loads one at a time. `piped` has each block's tank after `days` without tankers.
pub fn Plan.new(tankers: Tankers, blocks: [Block], piped: [Tank], days: Int) -> Plan {
  require days > 0 and piped.size == blocks.size

  // The tanks' counts are for all of the days, and so is this.
  load = tankers.size * days
  wanted = List.filled_by(blocks.size, at => {
    if blocks[at].has_road { loads_wanted(piped[at], tankers.size, days) } else { 0 }
  })

  var loads: List<Size> = List.filled(blocks.size, 0), left = tankers.loads
  var queue = Heap.of(List.filled_by(blocks.size, at => place(at, piped[at], 0)), (a, b) => a < b)
  while left > 0 {
    (_, _, at) = queue.pop((a, b) => a < b) else break
    if loads[at] == wanted[at] { continue }
    loads[at] += 1
    left -= 1
    queue.push(place(at, piped[at], loads[at] * load), (a, b) => a < b)
  }

  Plan { loads, wanted: wanted.sum() }
}

// The fewest daily loads that meet a block's need, or else that are as much as its tanks hold.
fn loads_wanted(piped: Tank, size: Int, days: Int) -> Size {
  require size > 0 and days > 0

  min((piped.needed - piped.used).ceil_div(size * days), piped.capacity.ceil_div(size))
}

fn place(block: Size, piped: Tank, trucked: Int) -> Place {
  (1000 * (piped.used + trucked) / piped.needed, -piped.needed, block)
}
