// The water in a block's household tanks, which fill and empty together. It's counted in whole
// milliliters, so that the books balance exactly.

pub type Milliliters = Int where it >= 0

// The counts begin when the tank held `opening`, and `peak` is the most that it has held since.
// `received` came by pipe. `trucked` counts its own loads in full, and `left_over` is what didn't
// fit of those. `from_neighbors` is what it took of other blocks' loads.
pub type Tank {
  pub readonly capacity: Milliliters,
  pub readonly level: Milliliters = 0,
  pub readonly opening: Milliliters = 0,
  pub readonly peak: Milliliters = 0,
  pub readonly received: Milliliters = 0,
  pub readonly trucked: Milliliters = 0,
  pub readonly left_over: Milliliters = 0,
  pub readonly from_neighbors: Milliliters = 0,
  pub readonly needed: Milliliters = 0,
  pub readonly used: Milliliters = 0,
  pub readonly dry_minutes: Size = 0,
}
  // No water appears or vanishes.
  claim @opening + @received + @trucked + @from_neighbors == @used + @level + @left_over
  claim @level <= @peak <= @capacity
  claim @used <= @needed and @left_over <= @trucked

// What the network brings to a tank in one step, and its pressure at the tank's inlet, in meters.
pub data Supply { volume: Milliliters, pressure: F64 }

pub const no_supply = Supply { volume: 0, pressure: 0.0 }

pub fn milliliters(liters: F64) -> Milliliters {
  (liters * 1000.0).round().to_int(low: 0) else panic("the camp file's ranges bound every volume")
}

pub fn Tank.new(capacity: Milliliters) -> Tank { Tank { capacity } }

pub fn Tank.was_full(self) -> Bool { @peak == @capacity }

// The most that the float valves let in, during a step in which the households want `wanted`.
pub fn Tank.room(self, wanted: Milliliters) -> Milliliters { @capacity - @level + wanted }

pub fn Tank.step(edit self, supply: Supply, wanted: Milliliters, minutes: Size) {
  claim @opening == old @opening and @capacity == old @capacity
  claim @trucked == old @trucked and @left_over == old @left_over
  claim @from_neighbors == old @from_neighbors

  // No water gets in without pressure. With it, all that's brought gets in until the tank is full.
  claim if not (supply.pressure > 0.0) { @received == old @received }
  claim @received <= old @received + supply.volume
  claim if supply.pressure > 0.0 {
    @received == old @received + supply.volume or @level == @capacity
  }

  // Households only go short if the tank is empty, and that time always counts as dry.
  claim @needed == old @needed + wanted and old @used <= @used <= old @used + wanted
  claim if @used < old @used + wanted { @level == 0 and @dry_minutes == old @dry_minutes + minutes }
  claim if @level > 0 { @dry_minutes == old @dry_minutes }

  // So does time with no water stored and no pressure, even if none is wanted.
  claim if old @level == 0 and not (supply.pressure > 0.0) {
    @dry_minutes == old @dry_minutes + minutes
  }

  inflow = if supply.pressure > 0.0 { min(supply.volume, @room(wanted)) } else { 0 }
  available = @level + inflow
  drawn = min(wanted, available)
  has_water = available > 0 or (@capacity == 0 and supply.pressure > 0.0)
  if not has_water or drawn < wanted { @dry_minutes += minutes }
  @received += inflow
  @needed += wanted
  @used += drawn
  @level = available - drawn
  @peak = max(@peak, @level)
}

// Tankers have their own pumps, so this needs no pressure. Returns what didn't fit.
pub fn Tank.unload(edit self, volume: Milliliters) -> Milliliters {
  claim self
    == Tank { ..old self, level: @level, peak: @peak, trucked: @trucked, left_over: @left_over }

  // Water is only left over if the tank is full.
  claim @trucked == old @trucked + volume and @level >= old @level
  claim @left_over == old @left_over + result and (result == 0 or @level == @capacity)

  taken = min(volume, @capacity - @level)
  @trucked += volume
  @left_over += volume - taken
  @level += taken
  @peak = max(@peak, @level)
  volume - taken
}

// Takes all that fits of what other blocks have left over, and returns what's still left.
pub fn Tank.top_up(edit self, offered: Milliliters) -> Milliliters {
  claim self == Tank { ..old self, level: @level, peak: @peak, from_neighbors: @from_neighbors }
  claim @from_neighbors + result == old @from_neighbors + offered and @level >= old @level
  claim result == 0 or @level == @capacity

  taken = min(offered, @capacity - @level)
  @from_neighbors += taken
  @level += taken
  @peak = max(@peak, @level)
  offered - taken
}

// The same tank holding `level`, with new counts.
pub fn Tank.starting_at(self, level: Milliliters) -> Tank {
  require level <= @capacity

  Tank { capacity: @capacity, level, opening: level, peak: level }
}
