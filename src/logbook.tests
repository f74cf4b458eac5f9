fn totals_of(n: Int) -> Totals {
  Totals {
    milked: n,
    processed: n,
    spilled: n,
    dumped: n,
    rejected: n,
    km: n,
    dryer_stopped_minutes: n,
  }
}

const first_wash = Entry { at: 100, event: :washed(1) }

// This is the log at minute 2,000, and then a day later.
const earlier = Logbook {
  totals: totals_of(20),
  midnight_totals: [totals_of(10)],
  entries: [first_wash],
}

const later = Logbook {
  totals: totals_of(40),
  midnight_totals: [totals_of(10), totals_of(30)],
  entries: [first_wash, Entry { at: 2_000, event: :washed(2) }],
}

test "a log continues itself, and one that it has only added to" {
  expect earlier.continues(earlier, 2_000) and later.continues(earlier, 2_000)
}

test "no entry can be changed, removed or backdated" {
  entries: List<Entry> = each(
    [],
    [Entry { at: 100, event: :washed(2) }],
    [Entry { at: 101, event: :washed(1) }],
    [first_wash, Entry { at: 1_999, event: :washed(2) }],
  )

  expect not Logbook { ..later, entries }.continues(earlier, 2_000)
}

test "a closed day stays as it was, and the next closes between the totals before and after it" {
  closings: List<Int> = each([], [9, 30], [11, 30], [10, 19], [10, 41])
  midnight_totals = closings.map(n => totals_of(n))
  expect not Logbook { ..later, midnight_totals }.continues(earlier, 2_000)
}

test "no total can fall" {
  totals = each(
    Totals { ..earlier.totals, milked: 19 },
    Totals { ..earlier.totals, processed: 19 },
    Totals { ..earlier.totals, spilled: 19 },
    Totals { ..earlier.totals, dumped: 19 },
    Totals { ..earlier.totals, rejected: 19 },
    Totals { ..earlier.totals, km: 19 },
    Totals { ..earlier.totals, dryer_stopped_minutes: 19 },
  )

  expect not Logbook { ..earlier, totals }.continues(earlier, 2_000)
}
