// A tanker as version 1 of District saved it.
part of tankers

import ../roster { RosterV1 }

pub data TankerV1 {
  number: TankerNumber,
  roster: RosterV1 = RosterV1 {},
  load: Tank = Tank(tanker_liters),
  activity: Activity = :parked,
  stops_left: List<FarmNumber> = [],
  loads_until_wash: Size = loads_between_washes,
}

pub fn TankerV1.upgraded(self, saved_at: Minute) -> Tanker {
  Tanker {
    number: @number,
    roster: @roster.upgraded(saved_at),
    load: @load,
    activity: @activity,
    stops_left: @stops_left,
    loads_until_wash: @loads_until_wash,
  }
}
