// Proves that the dryer does what a dispatcher is shown that it will. Nothing calls this code.
import ./calendar { Minute }
import ./district { District }
import ./logbook { Logbook }
import ./plant { Plant }
import ./views

// A dryer is shown as running just when it would draw milk in this minute, if it got no order and
// no load.
pub fn dryer_does_as_shown(plant: Plant, now: Minute, take log: Logbook) -> Bool {
  claim result

  var left_alone = copy plant
  left_alone.run_dryer(now, edit log)
  (views.of_plant(plant, now).dryer is :running) == (left_alone.silo < plant.silo)
}

// If it's shown as running, a hold holds it, and it draws nothing however long it's left. Any other
// hold changes nothing.
pub fn hold_goes_by_what_is_shown(district: District, until: Minute) -> Bool {
  claim result

  var held = copy district
  held.order_dryer(false) catch _ { return false }
  if views.of_plant(district.plant, district.now).dryer is not :running { return held == district }

  held.run_until(until)
  views.of_plant(held.plant, held.now).dryer is :held
    and held.log.totals.processed == district.log.totals.processed
}
