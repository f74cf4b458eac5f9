# Reviews

## 2027-01-09, at 286ef41
**No bug found.**

### What I tried
All on the built server, except the machine's clock, which I moved in a scenario test.
- 150 random seasons against a throwaway model in Python, with 3,962 holds and starts, 1,117 forecasts
  and 36 kills. Milk, costs, the log, run sheets and `cancels` all matched, and adopted plans came true.
- README.md's examples, odd times, days, numbers and nulls, and the largest plan, which took 14 ms.
- A stranger, an account that's deleted and joined again, and keys repeated at once, across a kill and
  by someone else. 200 skips from 12 callers all counted. At the top pace, holds and starts that raced
  with looks undid nothing that was shown.
- Saves by two earlier builds (f9df8c7, b15b9df), which showed and finished the same. Those builds
  refuse a new save, and leave it whole.
- A data folder that's linked, replaced while in use or opened twice. Nothing was lost. A journal
  that's cut short is refused after a clean stop. After a kill, the server starts from what's left.

### For the owner to decide
README.md or NOTES.md allows each of these, but each could hurt a player. The worst is first.
1. **A wrong date on the machine can end a season.** At pace 24, with the machine a day ahead, one
   look showed day 15. With the date put right, stopping the clock got `season_over`. A restart then
   took the district back to day 1. An order given while it was 5 hours ahead saved day 6 for good.
2. **An outage is played, and nobody can stop their clock during it.** A new district 7 at pace 24,
   with the server down for 15 hours, came back finished, at a cost of $2,754,756.
3. **One dispatcher can use up the memory for everyone's retries.** With `STET_MEMORY` at 256 MiB, I
   sent orders with new keys and 84 KB replies. Within 2,000 of them, or 7 seconds, another
   dispatcher's retried skip got 409 `already_done` and not its reply. It wasn't done twice.
4. **A hold is ignored in the minute that a cleaning ends.** In district 7, send tanker 1 at 09:30 to
   farms [11,1], and skip 14 hours. The dryer shows `waiting_for_milk`, though it has 23,785 L and needs
   11,520. A hold gets 200, and the dryer restarts in that same minute. A start and then a hold works.
   A start during the cleaning isn't remembered either, which is NOTES.md's first open question.
5. **A trip from a version 1 save can show a `due` that's days early.** On f9df8c7, give tanker 1 of
   district 7 daily routes at 23:00 to farm 5 and at 23:30 to farm 11, skip 120 hours, and upgrade. A
   forecast has farm 11's trip due on day 1 at 23:30. That one was driven, and this one fell due on
   day 5. It's NOTES.md's second open question.
