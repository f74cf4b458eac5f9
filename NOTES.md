# Notes

## Open questions
SPEC.md doesn't settle these. Each has the answer that the program gives today.
- **Does milk go on aging in the silo?** No. The age limit applies until the plant takes a load.
  A silo that feeds a dryer without a break is never empty, so by the rule for mixed loads all of
  its milk would soon be too old.
- **What happens to milk that passes the limit on the farm?** The farmer dumps it at the next
  milking, and it's recorded as lost. Until then a tanker that calls will take it, and spoil its load.
- **How fast does time pass while a player is away?** At a pace that the player sets. They can also
  stop the clock, or skip ahead.
- **Should a look be saved?** Today only an order is, so two faults can undo what a dispatcher with a
  running clock was shown, against rule 5. One is setting the machine's clock back: at the top pace,
  each second takes back 24 game minutes. The other is a disk that fails so badly that an order is
  answered 503 `unsure` and can't be erased. Looks go on without that order, but after a restart it
  may count from when it was sent. Saving each look would close both. Looks would then wait for the
  disk and fail when it does, and a look while the machine's date is far ahead would end a season
  for good.
- **How much may one dispatcher have kept for retries?** The replies to 100,000 orders a day, in
  memory. The largest is 84 KB, so one account can take over 8 GB. At half of the server's memory,
  everyone's new replies stop being kept, and a retry gets 409 `already_done`. A lower limit would
  refuse a busy script's orders, and keeping only small replies would give that 409 to anyone with
  many routes.

## Rules that must always hold
1. Every liter is in a tank, processed or recorded as lost.
2. A mixed load is as old as its oldest milk. It's refused once that passes the limit, and never
   before.
3. A dryer that runs empty finishes its cleaning before it restarts.
4. No tank, tanker or silo holds more than fits in it, or less than nothing.
5. My season comes out the same however often I look, and nothing I do changes what has already
   happened.
6. Nobody else can see or change my district.
7. An overdue trip is driven exactly once, unless I take it, or its day, out of my routes, or the
   season ends first.

## Other rules
- A season opens at 00:00 on day 1, with the milk of "day 0" in the farms' tanks. That milk and the
  silo's count as milked. It ends at 00:00 on day 15, and orders are refused from then on. Milk
  that's still in a tank then costs nothing.
- The dryer's rate is the district's average yield over the season, rounded down to a liter a minute.
- What's shown for a minute is the district as that minute begins, so a route left at 06:00 can
  leave at 06:00. Within a minute the order is milking, arrivals and pickups, unloading, washing,
  departures, and then the dryer.
- Two of a tanker's routes are the same trip if they have the same time, and the same farms in the
  same order, whatever their days. It's driven once on a day that they share. `routes` shows both.
- A trip that falls due while its tanker is busy is overdue, and is driven as soon as that's free,
  earliest first. It isn't queued again meanwhile, whichever of its routes falls due.
- New routes don't change a trip that's under way. They keep an overdue trip if one of them is the same
  trip, and is driven on any day on which it fell due during its present wait. Otherwise it's
  cancelled, and listing it again doesn't bring it back.
- A kept trip keeps its place, and `overdue` shows the route as it was when it first fell due.
- A district that was saved at version 1 plays by these rules from its last order on. Its overdue
  trips stay overdue, and count as having fallen due on each of their days whose leaving time was
  before that order. Two that are the same trip become one, in the place of the first.
- Milk that's exactly 48 hours old is still good. What a full tanker leaves behind keeps its age.
- A load goes into the silo as its unloading begins. The whole queue waits behind a load that doesn't
  fit. Tankers that join a queue in the same minute go in the order of their numbers.
- A tanker that comes home empty doesn't queue, and that trip doesn't count toward its wash.
- The dryer's stopped time includes both cleaning and waiting for milk.
- A district's time passes while the server is down. If the machine's clock is set back, a district
  goes back with it, but never to before its dispatcher's last order.
- A look or an order waits for any order of that dispatcher's that's still being saved, so that nothing
  is shown and then undone. One that has waited 20 seconds gets 503 `busy`, and changes nothing.
- A dispatcher has one district at a time, and may have 16 requests open at once.
