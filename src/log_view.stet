// The logbook's entries, as a dispatcher reads them.
import json { Json }
import ./calendar
import ./district { District }
import ./farms { Farm }
import ./logbook { Event }

// `next` is where to go on from, whether the page was full or the log has yet to grow.
pub data LogPage is Json { entries: List<EntryView>, next: Int, has_more: Bool }

pub data EntryView { at: Text, what: Text, text: Text }

// The entries from position `from` on, oldest first. With no `limit`, that's all of them.
pub fn page(district: District, from: Size, limit: Size?, only_trouble: Bool) -> LogPage {
  var entries = List<EntryView>()
  for position, entry in district.log.entries {
    if position < from or (only_trouble and not is_trouble(entry.event)) { continue }
    if entries.size == limit { return LogPage { entries, next: position, has_more: true } }

    (what, text) = describe(entry.event, district.farms)
    entries.push(EntryView { at: calendar.text(entry.at), what, text })
  }

  LogPage { entries, next: district.log.entries.size, has_more: false }
}

fn is_trouble(event: Event) -> Bool {
  match event {
    :spilled(_, _) | :dumped(_, _) | :rejected(_, _) | :turned_back(_, _) | :dryer_ran_empty => true
    :collected(_, _, _, left_behind) => left_behind > 0
    :set_out(_, _) | :delivered(_, _) | :washed(_) | :dryer_restarted | :dryer_held => false
  }
}

// Returns a word for programs, and a sentence for people.
fn describe(event: Event, all_farms: [Farm]) -> (Text, Text) {
  match event {
    :spilled(farm, liters) =>
      ("spilled", "The tank at {names([farm], all_farms)} overflowed by {amount(liters)}.")
    :dumped(farm, liters) =>
      ("dumped", "{names([farm], all_farms)} dumped {amount(liters)} that had got too old.")
    :set_out(tanker, stops) => ("set_out", "Tanker {tanker} set out for {names(stops, all_farms)}.")
    :collected(tanker, farm, liters, left_behind) => {
      rest = if left_behind > 0 { ", and had no room for {amount(left_behind)}" } else { "" }
      ("collected", "Tanker {tanker} took {amount(liters)} from {names([farm], all_farms)}{rest}.")
    }
    :turned_back(tanker, missed) =>
      ("turned_back", "Tanker {tanker} was full, and missed {names(missed, all_farms)}.")
    :delivered(tanker, liters) => ("delivered", "Tanker {tanker} delivered {amount(liters)}.")
    :rejected(tanker, liters) =>
      ("rejected", "Tanker {tanker}'s load of {amount(liters)} was too old, and was refused.")
    :washed(tanker) => ("washed", "Tanker {tanker} came out of the wash.")
    :dryer_ran_empty => ("dryer_ran_empty", "The dryer ran empty, and its cleaning began.")
    :dryer_restarted => ("dryer_restarted", "The dryer restarted.")
    :dryer_held => ("dryer_held", "The dryer was put on hold.")
  }
}

fn names(numbers: [Int], all_farms: [Farm]) -> Text {
  numbers.map(number => "{all_farms[number - 1].name} ({number})").join(", ")
}

fn amount(liters: Int) -> Text { "{liters.with_commas()} L" }
