# Reviews

## 2027-01-09, at 286ef41
**No bug found.**

### What I tried
All on the built server, except the machine's clock, which I moved in a scenario test.
- 150 random seasons against a throwaway model in Python, with 3,962 holds and starts, 1,117 forecasts
  and 36 kills. Milk, costs, the log, run sheets and `cancels` all matched, and adopted plans came true.
- README.md's examples, odd times, days, numbers and nulls, and the largest plan, which took 14 ms.
- A stranger, an account that's deleted and joined again, and keys repeated at once, across a kill and
  by someone else. 200 skips from 12 callers all counted. At the top pace, holds and starts that raced
  with looks undid nothing that was shown.
- Saves by two earlier builds (f9df8c7, b15b9df), which showed and finished the same. Those builds
  refuse a new save, and leave it whole.
- A data folder that's linked, replaced while in use or opened twice. Nothing was lost. A journal
  that's cut short is refused after a clean stop. After a kill, the server starts from what's left.

### For the owner to decide
README.md or NOTES.md allows each of these, but each could hurt a player. The worst is first.
1. **A wrong date on the machine can end a season.** At pace 24, with the machine a day ahead, one
   look showed day 15. With the date put right, stopping the clock got `season_over`. A restart then
   took the district back to day 1. An order given while it was 5 hours ahead saved day 6 for good.
2. **An outage is played, and nobody can stop their clock during it.** A new district 7 at pace 24,
   with the server down for 15 hours, came back finished, at a cost of $2,754,756.
3. **One dispatcher can use up the memory for everyone's retries.** With `STET_MEMORY` at 256 MiB, I
   sent orders with new keys and 84 KB replies. Within 2,000 of them, or 7 seconds, another
   dispatcher's retried skip got 409 `already_done` and not its reply. It wasn't done twice.
4. **A hold is ignored in the minute that a cleaning ends.** In district 7, send tanker 1 at 09:30 to
   farms [11,1], and skip 14 hours. The dryer shows `waiting_for_milk`, though it has 23,785 L and needs
   11,520. A hold gets 200, and the dryer restarts in that same minute. A start and then a hold works.
   A start during the cleaning isn't remembered either, which is NOTES.md's first open question.
5. **A trip from a version 1 save can show a `due` that's days early.** On f9df8c7, give tanker 1 of
   district 7 daily routes at 23:00 to farm 5 and at 23:30 to farm 11, skip 120 hours, and upgrade. A
   forecast has farm 11's trip due on day 1 at 23:30. That one was driven, and this one fell due on
   day 5. It's NOTES.md's second open question.

## 2027-01-09, at 66e7bfc
**No bug found.** The code is the same as in the review above, so I looked where that one didn't.

### What I tried
All on the built server. I made its disk calls slow or fail with strace and a file size limit, and
didn't fill a real disk.
- A save that took 50 seconds, a caller who hung up during one, failed syncs, a write that was cut
  short, and a full disk, also at startup and for the server's log. No order that got 200 was lost or
  done twice, looks kept working, and nothing that was shown was undone before a restart.
- 60 random districts saved by each of two more builds (838f357, a242658), with the clock stopped, and
  then 40 kills during startup. They showed the same, old keys got their replies, and forecasts came true.
- One account's 100,000 keys, 540 districts with the largest plan, and a restart after each.
- Odd names, keys, queries, paths and bodies, keys from a season that was given up, 60 people joining
  at once, and 200 stalled requests. Those held up only the account that sent them.
- README.md's "under $30,000" for district 7. A search by forecasts reached $27,989.

### For the owner to decide
The five above still stand. Each of these is allowed by the docs or is the server library's way, but
could hurt a player. The worst is first.
1. **A copy of data/ that's made while the server runs may be a bad backup.** README.md says to back
   it up, and not to stop the server first. I made 150 copies with `cp -a` during heavy play. Two
   wouldn't open, and two opened without some orders that had got 200 before the copy began (54 and 15).
2. **A stranger can fill the memory by joining many times.** With `STET_MEMORY` at 256 MiB, 540
   accounts from one address, each with the largest plan played for 330 hours, took 16 seconds. Then
   joining got 503, even after a restart, and another dispatcher's new routes got 507 `memory`. Looks
   and stopping the clock still worked. Nothing but memory limits how many accounts there are.
3. **While the disk is full, the season runs on and nobody can stop it.** `{"pace":0}` and a hold each
   got 507. So did logging in and out, so only someone who already has a token can look.
4. **After 503 `unsure`, checking doesn't tell whether the order was saved.** In district 7 at pace
   1440, with syncs and truncation failing, I removed tanker 1's 02:00 route to farm 1. The reply said
   to check, and the log then showed that trip delivered at 03:00. After a kill and a restart, the
   order had taken effect and the trip was gone. If the disk recovered first, the trip stayed.
5. **An upgrade from version 1 can undo what was shown.** On 838f357, give tanker 1 of district 7 two
   routes at 00:30 to farm 11, for days [1] and [1,2], and run at pace 1440 until 02:48. It showed two
   trips and 52 km, and after the upgrade one and 26 km. NOTES.md allows it, but README.md doesn't
   list it among the times when a restart may undo a look.
6. **Joining ignores `Idempotency-Key`.** README.md says that a repeated write gets its first reply. A
   repeated `POST /join` gets 409 `taken`, so someone whose reply was lost has to know to log in.
