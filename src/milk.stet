// Tanks of milk, on farms and on wheels, and how old that milk is.
import server/store
import ./calendar { Minute, hour }

pub const age_limit = 48 * hour

pub type Tank {
  pub readonly capacity: Int,
  pub readonly liters: Int = 0,
  pub readonly oldest: Minute? = none,  // when the oldest milk in it was milked
}
  claim 0 <= @liters <= @capacity
  claim (@oldest is none) == (@liters == 0)

pub Tank is store.Row
pub Tank is Equal

pub fn Tank.new(capacity: Size) -> Tank { Tank { capacity } }

pub fn Tank.room(self) -> Int { @capacity - @liters }

// The last minute at which this milk is still good, or none if there isn't any.
pub fn Tank.good_until(self) -> Minute? { (try @oldest) + age_limit }

pub fn Tank.is_too_old(self, now: Minute) -> Bool {
  claim result == (@oldest is some(milked) and now - milked > 48 * 60)

  @good_until() is some(last) and now > last
}

// Mixes in as much as fits, and returns how much that was.
pub fn Tank.fill(edit self, liters: Size, milked: Minute) -> Int {
  claim result == min(liters, old @capacity - old @liters)
  claim @liters == old @liters + result and @capacity == old @capacity
  claim @oldest
    == if result == 0 { old @oldest } else { some(min(old @oldest else milked, milked)) }

  added = min(liters, @room())
  if added > 0 {
    @liters += added
    @oldest = min(@oldest else milked, milked)
  }

  added
}

// Pumps as much as fits out of `source`, and returns how much that was. Milk is stirred, so both
// what's taken and what's left behind are as old as the oldest that was there.
pub fn Tank.pump_from(edit self, edit source: Tank) -> Int {
  claim result == min(old source.liters, old @capacity - old @liters)
  claim @liters == old @liters + result and source.liters == old source.liters - result

  // Mixing never makes milk pass for fresher than it is, or spoils it with milk that isn't there.
  claim if old @oldest is some(ours) { @oldest is some(mixed) and mixed <= ours }
  claim if result > 0 and old source.oldest is some(theirs) {
    @oldest is some(mixed) and mixed <= theirs
  }

  claim @oldest == old @oldest or (result > 0 and @oldest == old source.oldest)
  claim if source.liters > 0 { source.oldest == old source.oldest }

  milked = source.oldest else return 0
  pumped = @fill(source.liters, milked)
  source.liters -= pumped
  if source.liters == 0 { source.oldest = none }
  pumped
}

// Empties the tank, and returns how much was in it.
pub fn Tank.drain(edit self) -> Int {
  claim result == old @liters and @liters == 0 and @capacity == old @capacity

  @oldest = none
  replace(edit @liters, 0)
}
