# Notes

## Open questions
SPEC.md doesn't settle these. Each has the answer that the program gives today.
- **Does milk go on aging in the silo?** No. The age limit applies until the plant takes a load.
  A silo that feeds a dryer without a break is never empty, so by the rule for mixed loads all of
  its milk would soon be too old.
- **What happens to milk that passes the limit on the farm?** The farmer dumps it at the next
  milking, and it's recorded as lost. Until then a tanker that calls will take it, and spoil its load.
- **How fast does time pass while a player is away?** At a pace that the player sets. They can also
  stop the clock, or skip ahead.

## Rules that must always hold
1. Every liter is in a tank, processed or recorded as lost.
2. A mixed load is as old as its oldest milk. It's refused once that passes the limit, and never
   before.
3. A dryer that runs empty finishes its cleaning before it restarts.
4. No tank, tanker or silo holds more than fits in it, or less than nothing.
5. My season comes out the same however often I look, and nothing I do changes what has already
   happened.
6. Nobody else can see or change my district.
