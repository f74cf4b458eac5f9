# The Milk Tanker Rounds

This is a game for new dispatchers at a New Zealand milk powder plant. You manage an invented district,
with three tankers and sixteen farms, through the fourteen days of the spring peak. The farms' tanks keep
filling, the milk keeps aging, and the plant's dryer has to be fed without a break. You leave routes for
the tankers, let time pass, and come back to see what it cost.

The game is an HTTP service, which saves each dispatcher's season. This page gives
[the rules](#the-rules-of-the-game), shows [how to play](#how-to-play), lists [the API](#the-api), says how
to [run the service](#running-the-service), and ends with
[what's proved and what's only tested](#whats-proved-and-whats-only-tested).

## The rules of the game
- **A season** runs from 00:00 on day 1 to 00:00 on day 15. Its clock starts out stopped, so that you can
  plan. You can set it running at a pace of your choice, stop it again, or skip ahead.
- **Farms** milk at 06:00 and 16:00. Their yields start at 90% of the peak, and are highest on days 7 to
  9. Every tank holds a day's milk, but only some hold two, and what doesn't fit is spilled.
- **Milk** is good for 48 hours, and a mix is as old as its oldest part. A farmer dumps a tank that's
  too old at the next milking. Until then a driver will take it, and spoil the whole load.
- **Tankers** hold 26,000 L, and drive a kilometer a minute on roads that run north-south and
  east-west. Loading or unloading takes 10 minutes, plus one for each 1,000 L or part of that. A
  full tanker leaves the rest behind, and goes home.
- **A route** sends a tanker from the plant at a time of day, round some farms in order, and back. A trip
  that falls due while its tanker is busy is *overdue*. Overdue trips are driven as soon as the tanker is
  free, earliest first.
- **The plant** unloads one tanker at a time, in the order they came, and only when the silo has
  room for the whole load. Milk ages in that queue, and a load that passes 48 hours is refused.
- **The wash** takes one tanker at a time, for 45 minutes, after every third load or a refused one.
- **The dryer** draws the same amount every minute, from a silo that holds 16 hours' worth and starts
  with 10. If it runs empty it's cleaned for 4 hours, and then restarts once it has 2 hours' milk,
  or when you start it. You can hold it to save a cleaning.
- **Your score** is the season's cost, so lower is better. You pay $3 for each kilometer, $1 for each liter
  that's spilled, dumped or refused, and $3,000 for each hour in which the dryer is stopped, whether it's
  being cleaned, waiting for milk or held.

You play by two kinds of request.
- **A look** shows you something, and changes nothing. You can look at the district, its map, its report,
  its log or a forecast. Looks aren't saved.
- **An order** changes your season from its present minute on. You can leave routes, adopt a plan, hold or
  start the dryer, set the pace or skip ahead. An order is saved before it's answered, and its reply shows
  the district.

## How to play
Build the service and start it. It listens on http://127.0.0.1:8080.

    stet build
    tmp/main

Then run these examples in order, in another terminal. They use curl and jq, and each line that begins
with `#` is what the command above it prints.

### A first day
Join, and keep your token. The function `call` sends it with each request.

```sh
url=http://127.0.0.1:8080
token=$(curl -s $url/join --json '{"name": "ann", "password": "a long password"}' | jq -r .token)
call() { page=$1; shift; curl -s -H "Authorization: Bearer $token" "$url$page" "$@"; }
```

Start a season. Everyone who asks for seed 7 gets the same farms, and we call that district 7. Then look
at two farms that are near the plant.

```sh
call /district --json '{"seed": 7}' | jq -c '{now, dryer: .plant.dryer, runs_empty_at: .plant.runs_empty_at}'
# {"now":"day 1 00:00","dryer":"running","runs_empty_at":"day 1 10:00"}
call /district | jq -c '.farms[0, 10] | {number, name, liters: .tank.liters, loses_milk_at}'
# {"number":1,"name":"Ashgrove","liters":5060,"loses_milk_at":"day 1 16:00"}
# {"number":11,"name":"Kowhai Flat","liters":9680,"loses_milk_at":"day 2 16:00"}
```

If you do nothing, the dryer runs empty at 10:00, and both farms lose milk. So send tanker 1 to them
after the morning milking, skip twelve hours, and read the log.

```sh
call /district/tankers/1/routes -X PUT --json '{"routes": [{"leaves": "06:30", "farms": [11, 1]}]}' |
  jq -c '.tankers[0].routes'
# [{"leaves":"06:30","farms":[11,1],"km":44}]
call /district/skip --json '{"hours": 12}' | jq -r .now
# day 1 12:00
call /district/log | jq -r '.entries[] | .at + "  " + .text'
# day 1 06:30  Tanker 1 set out for Kowhai Flat (11), Ashgrove (1).
# day 1 06:43  Tanker 1 took 15,620 L from Kowhai Flat (11).
# day 1 07:18  Tanker 1 took 8,165 L from Ashgrove (1).
# day 1 07:59  Tanker 1 delivered 23,785 L.
call /district/report | jq -c .season.cost
# {"driving":132,"lost_milk":0,"stopped_dryer":0,"total":132}
```

So far you've only paid for the driving. To let the district run by itself, set a pace. At 24, a day
takes a real hour.

```sh
call /district/clock -X PUT --json '{"pace": 24}' | jq .pace
# 24
```

One route isn't nearly enough, and `call /district/map` will help you to plan more. In district 7, doing
nothing all season costs $2.75 million. Calling at every farm daily, with the trips spread round the
clock, costs about $100,000. It can be done for under $30,000.

### Trying a plan
A *plan* has new routes for one or more tankers, and a *forecast* shows what it would do before it's
driven. Give up that season, start district 7 again, and try a plan for 36 hours.

```sh
call /district -X DELETE
call /district --json '{"seed": 7}' | jq -r .now
# day 1 00:00

plan='[{"number": 1, "routes": [
  {"leaves": "00:00", "farms": [1, 11], "days": [1]},
  {"leaves": "05:00", "farms": [1, 15, 16], "days": [2]}
]}]'
try() { call /district/forecast --json "{\"tankers\": $plan, \"hours\": 36}"; }
summary='{saving, cost: .report.season.cost.total}, (.trips[] | {set_out, outcome, spoiled_by})'

try | jq -c "$summary"
# {"saving":-14413,"cost":130981}
# {"set_out":"day 1 00:00","outcome":"delivered","spoiled_by":null}
# {"set_out":"day 2 05:00","outcome":"rejected","spoiled_by":[15,16]}
```

That's worse than doing nothing. The second load is refused, since the milk from farms 15 and 16 is
too old by the time that it's back. Fetch theirs on day 1 instead, with another tanker.

```sh
plan='[
  {"number": 1, "routes": [{"leaves": "00:00", "farms": [1, 11]}]},
  {"number": 2, "routes": [{"leaves": "00:00", "farms": [15, 16]}]}
]'

try | jq -c "$summary"
# {"saving":38725,"cost":77843}
# {"set_out":"day 1 00:00","outcome":"delivered","spoiled_by":null}
# {"set_out":"day 1 00:00","outcome":"delivered","spoiled_by":null}
# {"set_out":"day 2 00:00","outcome":"delivered","spoiled_by":null}
# {"set_out":"day 2 00:00","outcome":"delivered","spoiled_by":null}
```

Adopt that plan, and it costs what the forecast said.

```sh
call /district/routes -X PUT --json "{\"tankers\": $plan}" | jq -r .now
# day 1 00:00
call /district/skip --json '{"hours": 36}' | jq -r .now
# day 2 12:00
call /district/report | jq .season.cost.total
# 77843
```

A forecast comes true if you adopt its plan at the time that it starts from, and give no other routes and
no order to the dryer. So stop the clock while you plan.

### Holding the dryer
In a new district 7 the silo runs empty at 10:00, and this load isn't in until 10:59. Left alone, the
dryer would be cleaned for 4 hours, and the cost at 15:00 would be $12,132. Hold it for an hour instead.

```sh
call /district -X DELETE
call /district --json '{"seed": 7}' | jq -r .now
# day 1 00:00
call /district/tankers/1/routes -X PUT --json '{"routes": [{"leaves": "09:30", "farms": [11, 1]}]}' |
  jq -r .now
# day 1 00:00

call /district/skip --json '{"hours": 9}' | jq -r .now
# day 1 09:00
call /district/dryer -X PUT --json '{"run": false}' | jq -r .plant.dryer
# held
call /district/skip --json '{"hours": 1}' | jq -r .now
# day 1 10:00
call /district/dryer -X PUT --json '{"run": true}' | jq -r .plant.dryer
# running
call /district/skip --json '{"hours": 5}' | jq -r .now
# day 1 15:00
call /district/report | jq .season.cost.total
# 3132
```

## The API
`POST /join` and `POST /login` take a `name` and a `password`, and return the `token` that the other
requests need. `POST /logout` ends that token's session, and no other. `DELETE /me` deletes your account
and its district, and needs the `password` again once you've been logged in for ten minutes.

| Request | What it does |
|-|-|
| `POST /district` | Starts your season, with the clock stopped. You can have one at a time. Send `{}`, or a `seed` to get the same district as someone else |
| `GET /district` | Shows the plant, the tankers and the farms. A tank's `good_until` is when its milk has to be unloaded by, and a farm's `loses_milk_at` is when it will spill or dump if nobody calls |
| `GET /district/map` | Draws the farms, in plain text |
| `PUT /district/tankers/N/routes` | Replaces the `routes` of tanker 1, 2 or 3, up to 112. Each has the time that it `leaves` and its `farms` in order, and is driven daily unless it lists its `days`. A whole-number `km` is ignored, so you can send routes back as they were shown |
| `POST /district/forecast` | Shows what would happen if you adopted a plan's `tankers` now, and then skipped `hours`, from 1 to 336. Without `tankers` it plays your present routes, and without `hours` it runs to the season's end. It changes nothing |
| `PUT /district/routes` | Adopts a plan. It takes `tankers`, as in `[{"number": 1, "routes": […]}]`, and replaces all of their routes at one minute, or none if anything is refused. A tanker that isn't listed keeps its routes |
| `PUT /district/dryer` | Holds a running dryer if `run` is `false`, and starts a standing one if it's `true`, from the present minute |
| `PUT /district/clock` | Sets the `pace`, in game minutes to a real minute, up to 1440. At 24 a day takes an hour, and 0 stops the clock |
| `POST /district/skip` | Plays the next `hours` at once |
| `GET /district/report` | Gives the distance, the milk, the dryer's stopped time and the cost, for the season and for each day |
| `GET /district/log` | Lists what happened, oldest first. It takes `only_trouble=true`, a `limit` of up to 1,000, and `from`, which is an earlier reply's `next` |
| `DELETE /district` | Gives up the season, so that you can start another |

### Forecasts
A forecast plays the dryer as you've left it, both under the plan and under your present routes. Its
reply has these fields.

| Field | What it is |
|-|-|
| `from`, `until` | The district's present time, and the time reached |
| `district`, `report` | Just as they'd be shown at `until` |
| `saving` | The season's total cost at `until` under your present routes, less that under this plan |
| `trouble` | Each entry that the log would gain under `only_trouble=true` |
| `cancels` | The overdue trips that the plan would cancel, each with its `tanker`, `leaves` and `farms` |
| `trips` | The run sheet: each trip that would set out, in the log's order. One that's already under way is played, but not listed |

A trip has its `tanker` and `farms`, when it first fell `due`, when it `set_out`, and when it got `back`
to the plant. Each of its `stops` has the `farm`, the time it's `at`, the `liters` taken and those
`left_behind`. Its `outcome` is `delivered`, `rejected`, `empty` or `unfinished`, and it `ended` when
unloading began, the load was refused, or it came home empty. A rejected load's `spoiled_by` lists the
farms whose milk in it was too old. A time that hasn't come is left out.

### Orders to the dryer
The dryer is shown as `running`, `cleaning`, `waiting_for_milk` or `held`. One that's clean and has 2
hours' milk is `running`, so you can hold it in the minute that its cleaning ends.

A held dryer draws nothing until you start it, and tankers unload as usual. You can also start a dryer
that's waiting for milk, on however little there is. A start gets 409 `no_milk` if the silo is empty, or
else `still_cleaning` if a cleaning isn't finished, and a refused start isn't remembered. Holding a dryer
that isn't running, or starting one that is, changes nothing.

The log has `dryer_held` for the first minute of a hold, and `dryer_restarted` for the first in which it
draws again, once that minute has been played. Neither is trouble.

### Refusals and retries
A refusal has an `error` code and a `message`. A request's body may have 65,536 bytes at most, and a
larger one gets 413. A tanker's 112 longest routes fit if they aren't deeply indented, and a plan with
three such lists fits if it isn't indented. A plan that lists a tanker twice gets 400. Once the season has
ended, an order or a forecast gets 409 `season_over`.

To make an order safe to retry, send it with an `Idempotency-Key` header that you haven't used before. If
you send the same order again with that key within a day, it isn't done twice. You get a copy of its first
reply, with the time that that showed, even if you've been shown a later one since. Starting a season and
giving one up take a key in the same way. A refused order doesn't use up its key, so you can try it again
later. Joining, logging in and looks ignore the header. So a repeated `POST /join` gets 409 `taken`, and
if you lost the first reply, you should log in.

| Refusal | What it means | What to do |
|-|-|-|
| 409 `key_reused` | You've already used this key for a different request. This one changed nothing. | Send it with a new key. |
| 503 `busy` | Your looks and orders wait for any order of yours that's still being saved, so that nothing is shown and then undone. This request waited for 20 seconds, and changed nothing. | Wait a little, and send it again. |
| 503 `unsure` | Saving failed partway, so the order may or may not have been saved. The message says to check, but **a look doesn't tell you which,** since an order that isn't shown now may still appear after a restart. | Send the same order again with the same key, until it's accepted or the game refuses it. If it had no key, sending a skip again may skip twice. |
| 409 `already_done` | The order was done the first time, but its reply wasn't kept. Replies are kept in memory, and once half of the server's is in use, only small ones are kept, for anyone. | Look at your district. |
| 429 `too_many` | You've used 100,000 keys in a day, and this is a new one. | Wait for the old keys to lapse. |

## Running the service
The service keeps its data in data/. The settings `HOST`, `PORT` and `DATA` change its address and that
folder, and `HOSTS` lists the public names that it answers to. Anyone who can reach it can join, and only
its memory limits the number of accounts.

### Backing up
**Stop the service first,** and wait until it has exited. A copy that's made while it runs may not open,
or may lack orders that had been accepted. Then copy the whole folder to a new one, and start it again.

    cp -a data backup

To restore a backup, stop the service, move data/ aside, copy the backup into its place, and start the
service. Don't copy it over the old files.

    mv data data.old
    cp -a backup data

Accounts and districts are then as they were when the service was stopped for that backup, and the time
since counts as one outage. A backup of an earlier build's data opens at the time that that build would
show, which goes by the date.

### Upgrading
Back data/ up before you upgrade. This build opens the data of earlier builds, but it saves as soon as it
starts, and earlier builds may not be able to open it then. Each district opens at the time that
the earlier build would show, so a season that's over stays over. The rules below apply from then on.

### Outages, a full disk and the machine's date
Your clock counts only the real time in which the service is running and able to save. It runs while
you're away, and a crash loses none of that time, apart from the [limits](#limits) below. Time that wasn't
counted costs nothing, and is never made up.
- **An outage** counts for one real minute at most, and if the date is right, for no more than it
  lasted. Your district then carries on at its pace.
- **While nothing can be saved,** districts stand still after one real minute at most, and looks still
  work. They carry on within a minute of saving working again. A disk with under 256 KiB free counts as
  full, since a large order might not fit.
- **Changing the machine's date** while the service runs makes no difference to any district. Retry keys
  and sign-ins do go by that date.

While the service keeps running, nothing that you've been shown is undone. No restart takes a district
back to before its last order.

### Limits
- **A restart may undo what was only looked at,** since looks aren't saved. That can happen if the
  machine's date was set back, or if an order was answered 503 `unsure`.
- **So may an upgrade from version 1** of the saved district, since the time after its last order is
  played again by today's rules.
- **A restart goes by the date** to tell how long ago the last save was. The service saves its time every
  10 seconds, and a crash that comes between a change of date and the next save may gain or lose up to 54
  seconds.
- **A nearly full disk may still take a small order,** and each one that's saved lets every district run
  for another 54 seconds. A quota or a limit on a file's size is only noticed once the time itself, which
  takes some 70 bytes, can't be saved.
- **A disk that hangs,** and doesn't fail, may hold up looks too.

## What's proved and what's only tested
A rule is *proved* if `stet prove` has shown that the code keeps it for every input. It's *only tested* if
`stet test --scripts` tries it on examples, many of them random, so a rare case could still be wrong.

The proofs are mostly about the game itself, and stop short in these ways.
- **They don't show that your request reaches the game.** They say what the game does with routes, a plan,
  a hold, a start or a forecast. It's only tested that the request is read rightly and passed on at the
  present minute, and that an order is saved. So it's only tested that a hold or a whole plan outlasts a
  crash.
- **They don't show that a reply describes the district rightly,** apart from the report's balance of
  liters and whether the dryer is running. Costs, the run sheet and a refusal's code are only tested.
- **They don't show that no work is skipped.** The rules about milking, the queue, restarting and trips
  that fall due are proved for each time that the work is done. It's only tested that it's done whenever
  it's due.
- **They follow a season from a new district.** The rules about a whole season aren't checked again when a
  saved one is read.
- **They don't rule out a panic or a slow reply,** and they trust the server library's sign-in and store.

### Milk
These rules are proved.
- Every liter milked is in a farm's tank, a tanker or the silo, or was processed, spilled, dumped or
  rejected. That holds after every minute, and of the season's figures in the report.
- No tank, tanker or silo holds more than its capacity, or less than nothing.
- A farm's milk is as old as the first milking since its tank was emptied, and a load is as old as the
  oldest milk that went into it.
- The plant never takes a load that's over 48 hours old, and never refuses a younger one. The silo gets
  no milk but its opening stock and those deliveries.
- Every load in the queue that's too old is refused whole. The others wait only while the bay is in
  use, or one of them doesn't fit in the silo.
- At a milking, a farmer dumps the tank if it's too old, and only then. Only a full tank spills.

Yields, driving, washes, costs, the order of the queues and the order of the work within a minute are only
tested.

### The dryer
These rules are proved.
- A dryer that empties the silo processes nothing for a full 4 hours, whatever you order. Left to
  itself, it restarts once it's clean and has 2 hours' milk.
- A held dryer processes no milk, and each of its minutes counts as stopped. Neither time nor new routes
  hold a dryer or lift a hold.
- A dryer is shown as `running` just when it would draw milk in that minute with no order and no new
  load. A hold puts such a dryer on hold.
- During the season, a start leaves the dryer running, and is refused just when the silo is empty or a
  cleaning isn't finished.
- A hold or a start that's refused, or isn't needed, changes nothing in the district.

The minute at which the log tells of a hold or a start is only tested. It's also only tested that a season
with no order to the dryer comes out as it did before there were such orders.

### Routes, plans and forecasts
These rules are proved.
- A trip that falls due joins its tanker's overdue trips, moves none of them, and is never among them
  twice. New routes keep it if they list it on a day on which it's recorded as having fallen due.
- Adopting a plan gives each tanker that it lists those routes. No time passes, no other tanker changes,
  and nor does a trip that's under way.
- A forecast's district, report, saving and trouble are those that you'd get by adopting its plan at its
  `from` and skipping ahead. Each overdue trip that the plan would cancel is in its `cancels`.
- Asking for a forecast changes no saved district.

It's only tested that a route which falls due is driven once, and that `cancels` lists no other trips. It's
also only tested that an overdue trip is driven, is cancelled when it should be, and is carried over from
an old save.

### Time
The service keeps a count of the real time in which it has run, and every district's clock goes by that
count. These rules are proved.
- A district comes out the same whether it's played to a given minute at once or with stops.
- While the service runs, the count never goes back, and never gains more time than has passed since it
  was last read.
- If there's no order between two looks, the one at the later count carries on from the other. A time
  that was worked out for one season has no effect on another.
- The count runs for 54 seconds from the time that was last saved, and then stands still.
- A restart puts the count a minute past that save at most. It loses nothing unless the date was set back.
  If the date is right, it gains no more than the outage lasted.
- No request changes a district's past as it was last saved, short of giving it up. Its time doesn't go
  back, its log's entries and finished days stay as they are, no total falls, and nothing is added for
  an earlier time. Every save checks this too.

It's only tested that the service keeps its count as it should. It has to save the count every ten
seconds and with each order, run on only after a save that worked, and take each look's and order's time
from it. So a district's pace through outages, changes of date, crashes and disk faults is only tested, as
is the time at which an earlier build's district opens.

### Privacy
These rules are proved.
- Only its owner can read or change a district.
- Other people's districts make no difference to the one that's fetched for you, or to the refusal if you
  have none.

It's only tested that no reply, including those for joining and logging in, tells an outsider about your
district.

### How the rest is tested
- A separate model plays random seasons from the orders alone, and the game has to match its log entry for
  entry. The model takes the invented farms as given.
- Each field of the district and the report is compared with the model. So are the time and kind of each
  log entry, and a forecast's run sheet and `cancels`. The log's sentences and the map have tests of their
  own.
- The tests in src/scenes/ run the whole server on a simulated network, disk and clock. Among other things,
  they try retries, and check that simultaneous requests are answered as if they had come one at a time.
- The scripts in test/ run the built server. They play the largest season, open a version 1 save, and
  restore a backup.
