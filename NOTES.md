# Notes

## Rules that must always hold
1. Every liter is in a tank, processed or recorded as lost.
2. A mixed load is as old as its oldest milk. It's refused once that passes the limit, and never
   before.
3. A dryer that runs empty finishes its cleaning before it restarts.
4. No tank, tanker or silo holds more than fits in it, or less than nothing.
5. What has happened, or has been shown to me, stays as it was. Nothing that I do changes it, and nor
   does a restart, beyond README.md's limits. Looking, asking for a forecast and changing the machine's
   date while the service runs make no difference to my season at all.
6. Nobody else can see, forecast or change my district.
7. An overdue trip is driven exactly once, unless I take it, or its day, out of my routes, or the
   season ends first.
8. A forecast comes true. If I adopt its plan at its `from`, and give no other routes and no order to
   the dryer, I get exactly what it showed.
9. A plan is adopted whole or not at all, even across a crash.
10. If I hold a dryer that's shown as `running`, it draws no milk until I start it, even across a
    restart of the service.
11. An outage or a full disk moves my season on by one real minute at most.

## Other rules
These are the ones that neither SPEC.md nor README.md gives.

### The season and its milk
- A season opens with the milk of "day 0" in the farms' tanks. That milk and the silo's count as milked.
  Milk that's still in a tank when the season ends costs nothing.
- What's shown for a minute is the district as that minute begins, so a route left at 06:00 can
  leave at 06:00. Within a minute the order is milking, arrivals and pickups, unloading, washing,
  departures, and then the dryer.
- Milk that's exactly 48 hours old is still good. What a full tanker leaves behind keeps its age.
- Milk doesn't age in the silo, and a load goes into the silo as its unloading begins.
- The whole queue waits behind a load that doesn't fit. Tankers that join a queue in the same minute go
  in the order of their numbers.
- A tanker that comes home empty doesn't queue, and that trip doesn't count toward its wash.

### Routes and plans
- A route's `days` are shown as they were sent. They may repeat, but there may be 14 at most. Its `km` may
  be any whole number that fits in 64 bits.
- Two of a tanker's routes are the same trip if they have the same time, and the same farms in the
  same order, whatever their days. It's driven once on a day that they share, and isn't queued again
  while it's overdue. `routes` shows both.
- New routes, whether or not they come in a plan, don't change a trip that's under way. They keep an
  overdue trip if one of them is the same trip, and is driven on any day on which it fell due during its
  present wait. Otherwise it's cancelled, and listing it again doesn't bring it back. It never moves to
  another tanker.
- A kept trip keeps its place, and `overdue` shows the route as it was when it first fell due.

### Forecasts
- A forecast's `cancels` go by tanker, and then in the order of its `overdue`, which is earliest first.
- A forecast stops as `until` begins. A trip that would set out in that minute isn't listed, and a
  call, a return or an unloading in that minute hasn't come. A dryer that runs empty at `until` is in
  its `trouble`, and one that did so at `from` isn't, since the log already has that.
- A trip's `due` is when it first fell due during its wait, even if the plan no longer lists that day.
- A farm is in `spoiled_by` if the tanker took some milk there, and the oldest in its tank at that call
  was past the limit when the load was refused.

### The dryer
- The dryer's rate is the district's average yield over the season, rounded down to a liter a minute.
- A hold or a start goes by the dryer and the silo as they're shown for that minute, so before any load
  that's delivered in it.
- A dryer that's been started can be held at once, even if it was waiting for milk. A held one needs no
  cleaning. One that's started on a small load and runs empty is cleaned as usual.
- The log goes by how the dryer was left when a minute is played. So starting a held dryer and holding
  it again in the same minute logs nothing, and doing that to one that was waiting logs `dryer_held`.
  Holding one in the minute that it would restart logs `dryer_held`, and no `dryer_restarted`.

### Requests
- A forecast or an order that's malformed gets 400, even with no district or after the season's end.
- An order that changes nothing, such as a needless hold or a plan that lists no tanker, is still saved.
- A page of the log that starts past its end is empty, and its `next` is the log's end.
- The largest reply that's kept for a retry is 84 KB, so one account's keys can take over 8 GB of memory.
- A dispatcher may have 16 requests open at once.

### Outages and old saves
- An outage counts, with the time since the last save before it, for up to 54 seconds. A start that
  can't listen, or can't save, is part of the same outage.
- An earlier build's data goes by the date at each start, until this build has first saved to it. A
  district that it had left waiting for a clock that was set back opens at the time of its last order,
  and runs on from there at once.
- A district that was saved at version 1 plays by today's rules from its last order on. Its overdue
  trips stay overdue, and count as having fallen due on each of their days whose leaving time was
  before that order. The earliest of those is the trip's `due`, which may be before its wait really
  began. Two that are the same trip become one, in the place of the first.
