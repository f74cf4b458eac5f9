// The tankers.
import ./roster { Roster }

pub const tanker_count = 3

pub type TankerNumber = Int where 1 <= it <= tanker_count

pub data Tanker { number: TankerNumber, roster: Roster = Roster() }

pub fn new_fleet() -> List<Tanker> {
  List.filled_by(tanker_count, index => Tanker { number: index + 1 })
}
