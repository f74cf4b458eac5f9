import ./roster { route_at }

fn played_until(minute: Int) -> District {
  var played = District(7)
  played.leave_routes(2, [route_at("00:00", [11, 13, 6, 1])])
  played.run_until(minute)
  played
}

test "a trip reads as it happened" {
  expect page(played_until(300), 0, 100, false).entries.map(entry => "{entry.at} {entry.text}") == [
    "day 1 00:00 Tanker 2 set out for Kowhai Flat (11), Matai Downs (13), Fernhill (6), Ashgrove (1).",
    "day 1 00:13 Tanker 2 took 9,680 L from Kowhai Flat (11).",
    "day 1 01:10 Tanker 2 took 10,560 L from Matai Downs (13).",
    "day 1 02:09 Tanker 2 took 5,760 L from Fernhill (6), and had no room for 4,800 L.",
    "day 1 02:25 Tanker 2 was full, and missed Ashgrove (1).",
    "day 1 03:21 Tanker 2 delivered 26,000 L.",
  ]
}

test "each kind of event has its own sentence, which names the right farm and tanker" {
  events: List<Event> = [
    :spilled(2, 1_500),
    :dumped(16, 9_000),
    :rejected(3, 12_345),
    :washed(2),
    :dryer_ran_empty,
    :dryer_restarted,
    :dryer_held,
  ]

  expect events.map(event => describe(event, farms.invent(7)).1) == [
    "The tank at Braeburn (2) overflowed by 1,500 L.",
    "Pukeko Run (16) dumped 9,000 L that had got too old.",
    "Tanker 3's load of 12,345 L was too old, and was refused.",
    "Tanker 2 came out of the wash.",
    "The dryer ran empty, and its cleaning began.",
    "The dryer restarted.",
    "The dryer was put on hold.",
  ]
}

test "the log can be cut down to what went wrong" {
  expect page(played_until(950), 0, 100, true).entries.map(entry => entry.what)
    == ["collected", "turned_back", "dryer_ran_empty"]
}

test "pages leave nothing out, and repeat nothing" {
  (played, only_trouble) = (played_until(5_000), each(false, true))
  var seen = List<EntryView>(), from = 0
  loop {
    next_page = page(played, from, 7, only_trouble)
    seen.extend(next_page.entries)
    from = next_page.next
    if not next_page.has_more { break }
  }

  expect seen.size > 14 and seen == page(played, 0, 10_000, only_trouble).entries
  expect page(played, from, 7, only_trouble).entries.is_empty()
}
