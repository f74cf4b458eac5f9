// One dispatcher's district.
import server/store
import ./farms { Farm }

pub type Seed = Int where 0 <= it <= 999_999_999

pub type District { pub readonly seed: Seed, pub readonly farms: List<Farm> }
pub District is store.Row
pub District is Equal

pub fn District.new(seed: Seed) -> District { District { seed, farms: farms.invent(seed) } }
