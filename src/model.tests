// A plain model of the rules in README.md and NOTES.md, which plays a season from the dispatcher's
// orders alone. It takes only the invented farms from the game, and has its own copy of each
// number. Where the game works out a time or an order, the model acts it out: a tank remembers
// every milking that went into it, a tanker moves a kilometer at a time, and a queue is a list.
import random
import ./calendar { Day, TimeOfDay }
import ./district { District, Plan, TankerRoutes }
import ./farms { Farm, FarmNumber }
import ./game { Game }
import ./logbook { Entry, Event, Totals }
import ./roster { Days, Route, Routes, Stops }

pub data Vat { liters: Int = 0, milkings: List<Int> = [] }

pub fn Vat.is_stale(self, now: Int) -> Bool { @milkings.any(milked => now - milked > 2_880) }

pub type Job =
  | parked
  | driving_to(farm: Int)
  | loading_at(farm: Int)
  | driving_home
  | in_bay_queue
  | in_bay
  | in_wash_queue
  | in_wash

// A trip that's waiting for its truck, and each day on which it has fallen due since that began.
pub data Wait { route: Route, days: List<Int> }

// What a driver writes down on a trip. At each call they keep a sample of the farm's milk.
pub data Docket {
  truck: Int,
  wait: Wait,
  left_at: Int,
  calls: List<Call> = [],
  home_at: Int? = none,
  unloaded_at: Int? = none,
  refused_at: Int? = none,
}

pub data Call { farm: Int, at: Int, sample: Vat, left_behind: Int }

pub data Truck {
  number: Int,
  routes: List<Route> = [],
  due: List<Wait> = [],
  stops: List<Int> = [],
  vat: Vat = Vat {},
  at: (Int, Int) = (0, 0),
  job: Job = :parked,
  minutes_left: Int = 0,  // of loading, unloading or washing
  queued_at: Int = 0,
  dirty_loads: Int = 0,
  docket: Int = 0,  // its latest trip's position in `dockets`
}

pub type DryerMinute = drying | on_hold | idle

pub data Model {
  seed: Int,
  farms: List<Farm>,  // as they were invented, so their tanks are always empty
  vats: List<Vat>,
  trucks: List<Truck>,
  draw: Int,
  silo: Int,
  now: Int = 0,
  bay_queue: List<Int> = [],
  wash_queue: List<Int> = [],
  stopped_at: Int? = none,
  is_held: Bool = false,
  last_minute: DryerMinute = :drying,
  totals: Totals,
  midnights: List<Totals> = [],
  entries: List<Entry> = [],
  dockets: List<Docket> = [],
  cancelled: List<(Int, Route)> = [],  // each with its truck's number
}

const percents = [88, 90, 92, 94, 96, 98, 99, 100, 100, 100, 99, 98, 96, 94, 92]

pub fn Model.new(seed: Int) -> Model {
  invented = farms.invent(seed)
  season_liters = invented.sum(farm => {
    percents[1..].sum(percent => farm.cows * 15 * percent / 100 + farm.cows * 10 * percent / 100)
  })

  draw = season_liters / 20_160
  var model = Model {
    seed,
    farms: invented,
    vats: List.filled(16, Vat {}),
    trucks: [Truck { number: 1 }, Truck { number: 2 }, Truck { number: 3 }],
    draw,
    silo: draw * 600,
    now: -1_440,
    totals: Totals { milked: draw * 600 },
  }

  while model.now < 0 {
    model.milk_cows()
    model.now += 1
  }

  model
}

fn days_of(route: Route) -> List<Int> { route.days else List.filled_by(14, index => index + 1) }

// A trip is known by its time and its farms, whatever its days.
fn trip_of(route: Route) -> Text { "{route.leaves} {route.farms}" }

pub fn Model.leave_routes(edit self, tanker: Int, routes: [Route]) {
  edit truck = @trucks[tanker - 1]
  truck.routes = routes
  for wait in replace(edit truck.due, []) {
    listings = routes.filter(route => trip_of(route) == trip_of(wait.route))
    if Set.of(listings.flat_map(route => days_of(route))).has_any(Set.of(wait.days)) {
      truck.due.push(wait)
    } else {
      @cancelled.push((tanker, wait.route))
    }
  }
}

pub fn Model.adopt(edit self, plan: Plan) {
  for number in 1..=3 {
    if plan.first_where(listed => listed.number == number) is some(listed) {
      @leave_routes(number, listed.routes)
    }
  }
}

// Returns the code that the order is refused with, if it is.
pub fn Model.order_dryer(edit self, run: Bool) -> Text? {
  if not run {
    if not @is_idle() { (@stopped_at, @is_held) = (none, true) }
    return none
  }

  if @silo == 0 { return "no_milk" }
  if @is_cleaning() { return "still_cleaning" }
  (@stopped_at, @is_held) = (none, false)
  none
}

pub fn Model.is_cleaning(self) -> Bool { @stopped_at is some(stopped) and @now - stopped < 240 }

// Whether the dryer is being cleaned, or has been and still lacks two hours' milk.
pub fn Model.is_idle(self) -> Bool {
  @is_cleaning() or (@stopped_at is not none and @silo < 120 * @draw)
}

pub fn Model.run_until(edit self, target: Int) {
  while @now < min(target, 20_160) {
    @milk_cows()
    for index in 0..3 { @arrive(index) }
    @work_bay()
    @work_wash()
    for index in 0..3 {
      @depart(index)
      @spend_minute(index)
    }

    @dry()
    @now += 1
    if @now % 1_440 == 0 { @midnights.push(@totals) }
  }
}

fn Model.note(edit self, take event: Event) { @entries.push(Entry { at: @now, event }) }

fn Model.milk_cows(edit self) {
  per_cow = match @now.floor_mod(1_440) {
    360 => 15
    960 => 10
    else => return
  }

  for index in 0..16 {
    if @vats[index].is_stale(@now) {
      @totals.dumped += @vats[index].liters
      @note(:dumped(index + 1, @vats[index].liters))
      @vats[index] = Vat {}
    }

    fresh = @farms[index].cows * per_cow * percents[(@now + 1_440) / 1_440] / 100
    kept = min(fresh, @farms[index].tank.capacity - @vats[index].liters)
    @totals.milked += fresh
    @totals.spilled += fresh - kept
    @vats[index].liters += kept
    if kept > 0 { @vats[index].milkings.push(@now) }
    if kept < fresh { @note(:spilled(index + 1, fresh - kept)) }
  }
}

pub fn Model.place_of(self, farm: Int) -> (Int, Int) {
  (@farms[farm - 1].place.east, @farms[farm - 1].place.north)
}

fn pumping_minutes(liters: Int) -> Int { 10 + (liters + 999) / 1_000 }

fn Model.arrive(edit self, index: Int) {
  match @trucks[index].job {
    :driving_to(farm) if @trucks[index].at == @place_of(farm) => {
      edit truck = @trucks[index]
      edit vat = @vats[farm - 1]
      liters = min(vat.liters, 26_000 - truck.vat.liters)
      left_behind = vat.liters - liters
      sample = Vat { liters, milkings: vat.milkings }
      @dockets[truck.docket].calls.push(Call { farm, at: @now, sample, left_behind })
      truck.vat.liters += liters
      truck.vat.milkings.extend(vat.milkings)
      vat = if left_behind == 0 { Vat {} } else { Vat { ..vat, liters: left_behind } }
      (truck.job, truck.minutes_left) = (:loading_at(farm), pumping_minutes(liters))
      @note(:collected(index + 1, farm, liters, left_behind))
    }
    :loading_at(_) if @trucks[index].minutes_left == 0 => {
      if @trucks[index].vat.liters == 26_000 and not @trucks[index].stops.is_empty() {
        @note(:turned_back(index + 1, @trucks[index].stops))
        @trucks[index].stops = []
      }

      edit truck = @trucks[index]
      truck.job = if truck.stops.is_empty() {
        :driving_home
      } else {
        :driving_to(truck.stops.remove(0))
      }
    }
    :driving_home if @trucks[index].at == (0, 0) => {
      edit truck = @trucks[index]
      (truck.job, truck.queued_at) = (:in_bay_queue, @now)
      @dockets[truck.docket].home_at = @now
      if truck.vat.liters > 0 { @bay_queue.push(index) } else { truck.job = :parked }
    }
    else => {}
  }
}

fn Model.work_bay(edit self) {
  for index in 0..3 {
    edit truck = @trucks[index]
    if truck.job is :in_bay and truck.minutes_left == 0 { truck.job = :parked }
    if truck.job is :in_bay_queue and truck.vat.is_stale(@now) {
      @bay_queue.retain(queued => queued != index)
      @totals.rejected += truck.vat.liters
      @entries.push(Entry { at: @now, event: :rejected(index + 1, truck.vat.liters) })
      @dockets[truck.docket].refused_at = @now
      (truck.job, truck.vat, truck.dirty_loads) = (:parked, Vat {}, 3)
    }

    if truck.job is :parked and truck.dirty_loads == 3 {
      (truck.job, truck.queued_at) = (:in_wash_queue, @now)
      @wash_queue.push(index)
    }
  }

  if @bay_queue.is_empty() or @trucks.any(truck => truck.job is :in_bay) { return }
  liters = @trucks[@bay_queue[0]].vat.liters
  if @silo + liters > @draw * 960 { return }
  @silo += liters
  edit first = @trucks[@bay_queue.remove(0)]
  (first.job, first.minutes_left, first.vat) = (:in_bay, pumping_minutes(liters), Vat {})
  first.dirty_loads += 1
  @dockets[first.docket].unloaded_at = @now
  @note(:delivered(first.number, liters))
}

fn Model.work_wash(edit self) {
  if @trucks.find_where(truck => truck.job is :in_wash) is some(index) {
    if @trucks[index].minutes_left > 0 { return }
    (@trucks[index].job, @trucks[index].dirty_loads) = (:parked, 0)
    @note(:washed(index + 1))
  }

  if @wash_queue.is_empty() { return }
  edit first = @trucks[@wash_queue.remove(0)]
  (first.job, first.minutes_left) = (:in_wash, 45)
}

fn Model.depart(edit self, index: Int) {
  edit truck = @trucks[index]
  today = @now / 1_440 + 1
  for route in truck.routes {
    if route.leaves.minutes != @now % 1_440 or not days_of(route).has(today) { continue }
    match truck.due.find_where(wait => trip_of(wait.route) == trip_of(route)) {
      some(place) => truck.due[place].days.push(today)
      none => truck.due.push(Wait { route, days: [today] })
    }
  }

  if truck.job is not :parked or truck.due.is_empty() { return }
  next = truck.due.remove(0)
  stops: List<Int> = next.route.farms
  (truck.job, truck.stops, truck.docket) = (:driving_to(stops[0]), stops[1..], @dockets.size)
  @dockets.push(Docket { truck: index + 1, wait: next, left_at: @now })
  @note(:set_out(index + 1, stops))
}

fn Model.spend_minute(edit self, index: Int) {
  goal = match @trucks[index].job {
    :driving_to(farm) => @place_of(farm)
    :driving_home => (0, 0)
    :loading_at(_) | :in_bay | :in_wash => {
      @trucks[index].minutes_left -= 1
      return
    }
    :parked | :in_bay_queue | :in_wash_queue => return
  }

  edit at = @trucks[index].at
  if at.0 != goal.0 { at.0 += (goal.0 - at.0).sign() } else { at.1 += (goal.1 - at.1).sign() }
  @totals.km += 1
}

fn Model.dry(edit self) {
  if not @is_idle() { @stopped_at = none }
  spent: DryerMinute = if @is_held {
    :on_hold
  } else if @stopped_at is none {
    :drying
  } else {
    :idle
  }

  if replace(edit @last_minute, spent) != spent {
    if spent is :on_hold { @note(:dryer_held) }
    if spent is :drying { @note(:dryer_restarted) }
  }

  if spent is not :drying {
    @totals.dryer_stopped_minutes += 1
    return
  }

  @totals.processed += min(@draw, @silo)
  @silo = max(@silo - @draw, 0)
  if @silo == 0 {
    @stopped_at = @now + 1
    @entries.push(Entry { at: @now + 1, event: :dryer_ran_empty })
  }
}

// When each farm would first spill or dump milk, if no tanker called again.
pub fn Model.first_losses(self) -> List<Int?> {
  var uncollected = Model { ..self, entries: [] }
  while uncollected.now < 20_160 {
    uncollected.milk_cows()
    uncollected.now += 1
  }

  List.filled_by(16, index => {
    loss = uncollected.entries.first_where(entry => {
      entry.event is :spilled(farm, _) | :dumped(farm, _) and farm == index + 1
    })

    loss?.at
  })
}

// When a running dryer would stop, if no more milk came.
pub fn Model.silo_runs_out(self) -> Int {
  var unfed = Model { ..self, entries: [], stopped_at: none }
  loop {
    if unfed.stopped_at is some(stopped) { return stopped }
    unfed.dry()
    unfed.now += 1
  }
}

// The same route with its days written another way, or one that differs from it in just one thing.
fn lookalike(route: Route, edit rng: random.Rng) -> Route {
  var days: List<Day> = route.days else List.filled_by(14, index => Day(index + 1))
  match rng.below(8) {
    0 | 1 => return route
    2 => return Route { ..route, farms: route.farms.reversed() }
    3 => return Route { ..route, leaves: TimeOfDay { minutes: rng.below(1_440) } }
    4 => days[rng.below(days.size)] = rng.between(1, 14)
    5 if days.size < 14 => days.push(days[0])
    else => rng.shuffle(edit days)
  }

  Route { ..route, days }
}

// A tanker, and new routes for it. They often share a time, and one may be like another of them, or
// like one of the tanker's last orders.
pub fn Model.random_orders(self, edit rng: random.Rng) -> (Int, Routes) {
  tanker = rng.between(1, 3)
  kept = rng.sample(@trucks[tanker - 1].routes, rng.between(0, 2))
  var routes = kept.map(route => lookalike(route, edit rng))
  for _ in 0..rng.between(0, 6) {
    minutes = if rng.below(6) == 0 { 360 } else { rng.below(1_440) }
    stops = rng.sample(List.filled_by(16, index => FarmNumber(index + 1)), rng.between(1, 4))
    days: Days? = match rng.below(4) {
      0 => [1, 3, 5, 7, 9, 11, 13]
      1 => [2, 4, 6, 8, 10, 12, 14]
      else => none
    }

    routes.push(Route { leaves: TimeOfDay { minutes }, farms: stops, days })
    if rng.below(6) == 0 and rng.choice(routes) is some(repeated) {
      routes.push(lookalike(repeated, edit rng))
    }
  }

  (tanker, routes)
}

const backlog_stops: List<Stops> = [[12], [12, 16], [16, 12], [13, 6, 5]]

// More routes than a tanker can drive, so that trips wait for days. Each of sixteen trips is listed
// up to twice, on days around today. Some share their time, and some their farms, in either order.
pub fn Model.random_backlog(self, edit rng: random.Rng) -> Routes {
  today = @now / 1_440 + 1
  nearby = List.filled_by(14, index => Day(index + 1)).filter(day => (day - today).abs() <= 2)
  var routes = List<Route>()
  for minutes in [0, 405, 406, 1_439] {
    for stops in backlog_stops {
      for _ in 0..rng.below(3) {
        days: Days? = if rng.below(4) == 0 { none } else { rng.sample(nearby, rng.between(1, 3)) }
        routes.push(Route { leaves: TimeOfDay { minutes }, farms: stops, days })
      }
    }
  }

  rng.shuffle(edit routes)
  routes
}

// New routes for up to three tankers, in any order. Some are overworked, and one may be sent
// another's routes, so that they race for the same milk.
pub fn Model.random_plan(self, edit rng: random.Rng) -> Plan {
  var plan = List<TankerRoutes>()
  for _ in 0..rng.between(0, 4) {
    (number, usual) = @random_orders(edit rng)
    routes: Routes = match rng.below(6) {
      0 => @random_backlog(edit rng)
      1 => @trucks[rng.below(3)].routes
      else => usual
    }

    if plan.all(listed => listed.number != number) { plan.push(TankerRoutes { number, routes }) }
  }

  plan
}

// How many minutes to play next. What's shown is likeliest to be wrong just as something happens,
// so half of the time this stops short, at the minute of an event or just after it.
pub fn Model.random_minutes(self, least: Size, most: Size, edit rng: random.Rng) -> Size {
  minutes = rng.between(least, most)
  if rng.below(2) == 0 { return minutes }
  var ahead = Model { ..self, entries: [] }
  ahead.run_until(@now + minutes)
  event = rng.choice(ahead.entries) else return minutes
  event.at - @now + rng.below(2)
}

// Gives the dryer up to three orders in one minute, and expects the game to refuse the same ones.
pub fn Model.give_random_dryer_orders(edit self, edit played: Game, edit rng: random.Rng) {
  for _ in 0..rng.between(0, 3) {
    run = rng.below(3) > 0
    var refusal: Text? = none
    played.order_dryer(run) catch why { refusal = why.name }
    expect refusal == @order_dryer(run)
  }
}

// Expects the game to have the same history as the model, and the same milk in each tank.
pub fn Model.audit(self, played: District) {
  for index in 0..max(@entries.size, played.log.entries.size) {
    expect played.log.entries.get(index) == @entries.get(index)
  }

  expect played.now == @now and played.plant.silo == @silo
  expect played.log.totals == @totals and played.log.midnight_totals == @midnights
  expect played.farms.map(farm => (farm.tank.liters, farm.tank.oldest))
    == @vats.map(vat => (vat.liters, vat.milkings.min()))
  expect played.tankers.map(tanker => (tanker.load.liters, tanker.load.oldest))
    == @trucks.map(truck => (truck.vat.liters, truck.vat.milkings.min()))
}
