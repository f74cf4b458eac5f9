// The time that each dispatcher was last shown, so that their season can wait there if the
// machine's clock is set back. It's only in memory, since a look has to work without the disk.
must only panic explicitly

import ./game { SeasonTime }

pub locked port LastShown = ShownTimes

// The keys are dispatchers' ids. A season that was given up stays here until the next one is shown.
pub port type ShownTimes { times: Map<Text, SeasonTime> = Map() }

pub fn ShownTimes.new() -> ShownTimes { ShownTimes {} }

pub fn ShownTimes.get(self, dispatcher: Str) -> SeasonTime? { @times.get(dispatcher) }

pub fn ShownTimes.put(edit self, dispatcher: Str, take time: SeasonTime) {
  @times.put(dispatcher, time)
}

pub fn ShownTimes.forget(edit self, dispatcher: Str) { _ = @times.swap_remove(dispatcher) }
