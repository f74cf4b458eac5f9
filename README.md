# The Milk Tanker Rounds

A dispatch game, played over HTTP. You're the new dispatcher at a New Zealand milk powder plant,
with three tankers, sixteen farms and the fourteen days of the spring peak. Leave routes, start the
clock, and come back to see what it cost.

## Running it

    stet build
    tmp/main

It listens on http://127.0.0.1:8080, and keeps its data in data/. `HOST`, `PORT` and `DATA` change
those, and `HOSTS` lists the public names that it answers to. It opens the data of earlier builds, but
they can't open what it saves, and it saves as soon as it starts. So back data/ up before you upgrade.

### Backing up
**Stop the service first,** and wait until it has exited. A copy that's made while it runs may not open,
or may lack orders that had been accepted. Then copy the whole folder to a new one, and start it again.

    cp -a data backup

To restore a backup, stop the service, move data/ aside, copy the backup into its place, and start the
service. Don't copy it over the old files.

    mv data data.old
    cp -a backup data

Accounts and districts are then as they were when the service was stopped for that backup, and the time
since counts as one outage. A backup of an earlier build's data opens at the time that that build would
show, which goes by the date.

## A first day
This uses curl and jq.

```sh
url=http://127.0.0.1:8080
token=$(curl -s $url/join --json '{"name": "ann", "password": "a long password"}' | jq -r .token)
call() { path=$1; shift; curl -s -H "Authorization: Bearer $token" "$url$path" "$@"; }

call /district --json '{"seed": 7}' | jq -c '.plant, .farms[]'
call /district/map

call /district/tankers/1/routes -X PUT --json '{"routes": [
  {"leaves": "06:30", "farms": [11, 1]},
  {"leaves": "10:00", "farms": [12], "days": [1, 3, 5, 7, 9, 11, 13]}
]}' | jq -c '.tankers[0].routes[]'

call /district/skip --json '{"hours": 24}' | jq .now
call /district/log | jq -r '.entries[] | .at + "  " + .text'
call /district/report | jq .season

call /district/clock -X PUT --json '{"pace": 24}' | jq .pace
```

Two routes aren't nearly enough. In district 7, doing nothing costs $2.75 million, and calling at
every farm daily, with the trips spread round the clock, costs about $100,000. It can be done for
under $30,000.

## Trying a plan
A forecast shows what a plan would do before it's driven. Start district 7 again, and try one for 36
hours.

```sh
call /district -X DELETE
call /district --json '{"seed": 7}' | jq .now

plan='[{"number": 1, "routes": [
  {"leaves": "00:00", "farms": [1, 11], "days": [1]},
  {"leaves": "05:00", "farms": [1, 15, 16], "days": [2]}
]}]'
try() { call /district/forecast --json "{\"tankers\": $plan, \"hours\": 36}"; }
summary='{saving, cost: .report.season.cost.total}, (.trips[] | {set_out, outcome, spoiled_by})'

try | jq -c "$summary"
# {"saving":-14413,"cost":130981}
# {"set_out":"day 1 00:00","outcome":"delivered","spoiled_by":null}
# {"set_out":"day 2 05:00","outcome":"rejected","spoiled_by":[15,16]}
```

That's worse than doing nothing. The second load is refused, since the milk from farms 15 and 16 is
too old by the time that it's back. Fetch theirs on day 1 instead, with another tanker.

```sh
plan='[
  {"number": 1, "routes": [{"leaves": "00:00", "farms": [1, 11]}]},
  {"number": 2, "routes": [{"leaves": "00:00", "farms": [15, 16]}]}
]'

try | jq -c "$summary"
# {"saving":38725,"cost":77843}, and four trips that are all delivered
```

Adopt that, and it costs what the forecast said.

```sh
call /district/routes -X PUT --json "{\"tankers\": $plan}" | jq -c '.tankers[].routes'
call /district/skip --json '{"hours": 36}' | jq .now
call /district/report | jq .season.cost.total
# 77843
```

A forecast plays the dryer as you've left it. It comes true if you adopt its plan at its `from`, and
give no other routes and no order to the dryer, so stop the clock while you plan. It has:

| Field | What it is |
|-|-|
| `from`, `until` | The district's present time, and the time reached |
| `district`, `report` | Just as they'd be shown at `until` |
| `saving` | The season's total cost at `until` under your present routes, less that under this plan |
| `trouble` | Each entry that the log would gain under `only_trouble=true` |
| `cancels` | The overdue trips that the plan would cancel, each with its `tanker`, `leaves` and `farms` |
| `trips` | The run sheet: each trip that would set out, in the log's order. One that's already under way is played, but not listed |

A trip has its `tanker` and `farms`, when it first fell `due`, when it `set_out`, and when it got `back`
to the plant. Each of its `stops` has the `farm`, the time it's `at`, the `liters` taken and those
`left_behind`. Its `outcome` is `delivered`, `rejected`, `empty` or `unfinished`, and it `ended` when
unloading began, the load was refused, or it came home empty. A rejected load's `spoiled_by` lists the
farms whose milk in it was too old. A time that hasn't come is left out.

## Holding the dryer
In a new district 7 the silo runs empty at 10:00, and this load isn't in until 10:59. Left alone, the
dryer would be cleaned for 4 hours, and the cost at 15:00 would be $12,132. Hold it for an hour instead.

```sh
call /district -X DELETE
call /district --json '{"seed": 7}' | jq .now
call /district/tankers/1/routes -X PUT --json '{"routes": [{"leaves": "09:30", "farms": [11, 1]}]}' | jq .now

call /district/skip --json '{"hours": 9}' | jq .now
call /district/dryer -X PUT --json '{"run": false}' | jq .plant.dryer
# "held"
call /district/skip --json '{"hours": 1}' | jq .now
call /district/dryer -X PUT --json '{"run": true}' | jq .plant.dryer
# "running"
call /district/skip --json '{"hours": 5}' | jq .now
call /district/report | jq .season.cost.total
# 3132
```

A held dryer draws nothing until you start it, and that costs as stopped time. Tankers unload as usual.
You can also start a dryer that's waiting for milk, on however little there is. A start gets 409
`no_milk` if the silo is empty, or else `still_cleaning` if a cleaning isn't finished, and a refused one
isn't remembered. Holding a dryer that isn't running, or starting one that is, changes nothing. A dryer
that's clean and has 2 hours' milk is `running`, so you can hold it in the minute that its cleaning ends.

The log has `dryer_held` for the first minute of a hold, and `dryer_restarted` for the first in which it
draws again, once that minute has been played. Neither is trouble.

## The game
- **Farms** milk at 06:00 and 16:00. Yields start at 90% of the peak, and are highest on days 7 to
  9. Every tank holds a day's milk, but only some hold two, and what doesn't fit is spilled.
- **Milk** is good for 48 hours, and a mix is as old as its oldest part. A farmer dumps a tank that's
  too old at the next milking. Until then a driver will take it, and spoil the whole load.
- **Tankers** hold 26,000 L, and drive a kilometer a minute on roads that run north-south and
  east-west. Loading or unloading takes 10 minutes, plus one for each 1,000 L or part of that. A
  full tanker leaves the rest behind, and goes home.
- **The plant** unloads one tanker at a time, in the order they came, and only when the silo has
  room for the whole load. Milk ages in that queue, and a load that passes 48 hours is refused.
- **The wash** takes one tanker at a time, for 45 minutes, after every third load or a refused one.
- **The dryer** draws the same amount every minute, from a silo that holds 16 hours' worth and starts
  with 10. If it runs empty it's cleaned for 4 hours, and then restarts once it has 2 hours' milk,
  or when you start it. You can hold it to save a cleaning.
- **Your score** is the cost: $3 a kilometer, $1 a lost liter, and $3,000 an hour for a stopped dryer.

## The API
`POST /join` and `POST /login` take a `name` and a `password`, and return the `token` that the rest
need. `POST /logout` ends a session, and `DELETE /me` deletes an account and its district. Ten
minutes after logging in, that needs the `password` again.

| Request | What it does |
|-|-|
| `POST /district` | Starts your season, with the clock stopped. Send `{}`, or a `seed` to get the same district as someone else |
| `GET /district` | Shows the plant, the tankers and the farms. A tank's `good_until` is when its milk has to be unloaded by, and a farm's `loses_milk_at` is when it will spill or dump if nobody calls |
| `GET /district/map` | Draws the farms, in plain text |
| `PUT /district/tankers/N/routes` | Replaces the `routes` of tanker 1, 2 or 3, up to 112. Each has the time that it `leaves` and its `farms` in order, and is driven daily unless it lists its `days`. A whole-number `km` is ignored, so you can send routes back as they were shown |
| `POST /district/forecast` | Shows what would happen if you adopted a plan's `tankers` now, and then skipped `hours`, from 1 to 336. Without `tankers` it plays your present routes, and without `hours` it runs to the season's end. It changes nothing |
| `PUT /district/routes` | Adopts a plan. It takes `tankers`, as in `[{"number": 1, "routes": […]}]`, and replaces all of their routes at one minute, or none if anything is refused. A tanker that isn't listed keeps its routes |
| `PUT /district/dryer` | Holds a running dryer if `run` is `false`, and starts a standing one if it's `true`, from the present minute |
| `PUT /district/clock` | Sets the `pace`, in game minutes to a real minute, up to 1440. At 24 a day takes an hour, and 0 stops the clock |
| `POST /district/skip` | Plays the next `hours` at once |
| `GET /district/report` | Gives the distance, the milk, the dryer's stopped time and the cost, for the season and for each day |
| `GET /district/log` | Lists what happened, oldest first. It takes `only_trouble=true`, a `limit`, and `from`, which is an earlier reply's `next` |
| `DELETE /district` | Gives up the season, so that you can start another |

A refusal has an `error` code and a `message`. A request's body may have 65,536 bytes at most, and a
larger one gets 413. The largest roster fits if it isn't deeply indented, and a plan with three of them
fits if it isn't indented. A plan that lists a tanker twice gets 400. Once the season has ended, an
order or a forecast gets 409 `season_over`.

A write that repeats an `Idempotency-Key` header gets its first reply again, with the time that that
showed. It isn't done twice, so a skip is safe to retry for a day, by the machine's clock. Each
dispatcher may use 100,000 keys in a day, and after that a new one gets 429 `too_many`. The replies
are kept in memory. Once half of the server's is in use, nobody's new replies are kept unless they're
small, and a retry gets 409 `already_done`. A forecast is only a look, and ignores the header.

## Outages, a full disk and the machine's date
Your clock counts only the real time in which the service is running and able to save. It runs while
you're away, and a crash loses none of that time. Time that wasn't counted costs nothing, and is never
made up.
- **An outage** counts for one real minute at most, and if the date is right, for no more than it
  lasted. Your district then carries on at its pace.
- **While nothing can be saved,** districts stand still after one real minute at most, and looks still
  work. They carry on within a minute of saving working again. A disk with under 256 KiB free counts as
  full, since a large order might not fit.
- **Changing the machine's date** while the service runs makes no difference to any district. Retry keys
  and sign-ins do go by that date.
- **An earlier build's data** opens at the time that that build would show, so a season that's over stays
  over. These rules apply from then on.

While the service keeps running, nothing that you've been shown is undone.

**The limit is a restart.** Looks aren't saved, so they work when the disk is full. But a restart may
undo what was only looked at, if the clock was set back or an order was answered 503 `unsure`.

**A restart goes by the date** to tell how long ago the last save was. Saves are 10 seconds apart, and a
crash that comes between a change of date and the next save may gain or lose up to 54 seconds.

**A nearly full disk may still take a small order,** and each one that's saved lets every district run
for another 54 seconds. A quota or a limit on a file's size is only noticed once the time itself, which
takes some 70 bytes, can't be saved.

## What's proved
**Milk**
- Every liter milked is in a farm's tank, a tanker or the silo, or was processed, spilled, dumped or
  rejected. That holds after every minute, and of the season's figures in the report.
- No tank, tanker or silo holds more than its capacity, or less than nothing.
- A farm's milk is as old as the first milking since its tank was emptied, and a load is as old as the
  oldest milk that went into it.
- The plant never takes a load that's over 48 hours old, and never refuses a younger one. The silo gets
  no milk but its opening stock and those deliveries.
- Every load in the queue that's too old is refused whole. The others wait only while the bay is in
  use, or one of them doesn't fit in the silo.
- At a milking, a farmer dumps the tank if it's too old, and only then. Only a full tank spills.

**The dryer**
- A dryer that empties the silo processes nothing for a full 4 hours, whatever you order. Left to
  itself, it restarts once it's clean and has 2 hours' milk.
- A held dryer processes no milk, and each of its minutes counts as stopped. Neither time nor new routes
  hold a dryer or lift a hold.
- A dryer is shown as `running` just when it would draw milk in that minute with no order and no new
  load. A hold puts such a dryer on hold.
- During the season, a start leaves the dryer running, and is refused just when the silo is empty or a
  cleaning isn't finished.
- A hold or a start that's refused, or isn't needed, changes nothing in the district.

**Routes, plans and forecasts**
- A trip that falls due joins its tanker's overdue trips, moves none of them, and is never among them
  twice. New routes keep it if they list it on a day on which it's recorded as having fallen due.
- Adopting a plan gives each tanker that it lists those routes. No time passes, no other tanker changes,
  and nor does a trip that's under way.
- A forecast's district, report, saving and trouble are those that you'd get by adopting its plan at its
  `from` and skipping ahead. Each overdue trip that the plan would cancel is in its `cancels`.
- Asking for a forecast changes no saved district.

**Time and privacy**
- A district comes out the same whether it's played to a given minute at once or with stops.
- While the service runs, the time that it has counted never goes back, or gains more than has passed
  since it was last read. With no order in between, a look at a later count carries on from an earlier
  one. A time from another season has no effect.
- From the time that was last saved, the count runs for 54 seconds and then stands still. A restart puts
  it a minute past that save at most. It loses nothing unless the date was set back, and if the date is
  right, it gains no more than the outage lasted.
- No request changes a district's past as it was last saved, short of giving it up. Its time doesn't go
  back, its log's entries and finished days stay as they are, no total falls, and nothing is added for
  an earlier time. Every save checks this too.
- Only its owner can read or change a district. Other people's districts make no difference to the
  one that's fetched for you, or to the refusal if you have none.

**Where the proofs stop.** They don't rule out a panic or a slow reply, and they trust the server
library's sign-in and store. The rules about a whole season start from a new district, and aren't
checked again when a saved one is read. These parts of the rules above are only tested:
- **That your order reaches the game.** The proofs say what the game does with routes, a plan, a hold or
  a start. They don't say that your request is read rightly, passed on at the present minute and saved,
  so nor that a hold or a whole plan outlasts a crash. A forecast's request is no different.
- **That a reply describes the district rightly,** apart from the report's balance of liters and
  whether the dryer is running. That includes costs, the run sheet, a refusal's code, and that
  `cancels` lists no other trips.
- **That no work is skipped.** The rules about milking, the queue, restarting and trips that fall due
  are proved for each time that the work is done, but not that it's done whenever it's due.
- **What becomes of an overdue trip:** that it's driven, is cancelled when it should be, and is carried
  over from an old save.
- **That the service keeps its count as it should:** that it saves it every ten seconds and with each
  order, runs on only after a save that worked, and takes each look's and order's time from it. So is
  the time at which an earlier build's district opens.

## What's only tested
- Yields, driving, that a route which falls due is driven once, the order of the queues and of the
  work within a minute, washes and costs. A separate model plays random seasons from the orders
  alone, and the game has to match its log entry for entry. It takes the invented farms as given.
- What's shown. Each field of the district and the report is compared with the model, and so are the
  time and kind of each log entry, and a forecast's run sheet and `cancels`. The log's sentences and the
  map have tests of their own.
- When the log tells of a hold or a start, and that a season with no order to the dryer comes out as
  it did before there were such orders.
- A district's pace, through outages, changes of date, crashes and disk faults, and that simultaneous
  requests are answered as if they had come one at a time.
- That a backup can be restored.
- That no route's reply, including those for joining and logging in, tells an outsider about your
  district.
