// Opening an earlier build's data, or a backup.
import server/scenarios {
  day, kill, main_host, move_clock, remove_file, send_sigterm, start, wait, write_file,
}
import ../main
import ./helpers { hold_dryer, leave_free, log_in, minute_shown, set_pace, skip, time_shown }

with scenarios

// A scene wrote this data with the last build whose districts went by the date, and stopped it at
// 09:15. Ann had just set pace 24. Bo had set the top pace at 09:00, so his season was over. Cy, at
// pace 24, had given an order while the date was 5 hours ahead, so her district was waiting at
// day 6.
const data_by_date = embed "../../test/by_date/"

// Plays a scene in which the server hasn't started yet, an hour after that data was written.
fn with_old_data(scenario: fn()) {
  scenarios.run(main.main, autostart: false, () => {
    for (name, bytes) in data_by_date { write_file("data/{name}", bytes) }
    move_clock(Moment.from_ms(1_803_892_500_195) + 1h - Clock.now())
    scenario()
  })
}

test "an earlier build's districts open at the times that it would show, and carry on from there" {
  with_old_data(() => {
    start([])
    clients = ["ann", "bo", "cy"].map(name => log_in(name))
    expect clients.map(client => time_shown(client))
      == ["day 2 00:00", "day 15 00:00", "day 6 00:00"]

    move_clock(each(0s, -day, day))
    wait(5m)
    if each(false, true) {
      kill()
      start([])
    }

    expect clients.map(client => time_shown(client))
      == ["day 2 02:00", "day 15 00:00", "day 6 02:00"]
    for (client, shown) in [(clients[0], "day 2 05:00"), (clients[2], "day 6 05:00")] {
      expect skip(client, 3).text_at("now") == shown
    }

    expect set_pace(clients[2], 12).text_at("now") == "day 6 05:00"
    wait(5m)
    expect clients.map(client => time_shown(client))
      == ["day 2 07:00", "day 15 00:00", "day 6 06:00"]
  })
}

test "an earlier build's data isn't played by the date once an order has been saved" {
  with_old_data(() => {
    leave_free(100_000)  // That's too little for the time to be saved by itself.
    start([])
    wait(10m)
    (ann, cy) = (log_in("ann"), log_in("cy"))
    stood_at = minute_shown(ann)
    expect 1_440 <= stood_at <= 1_464 and hold_dryer(cy).status() == 200

    kill()
    wait(15h)
    start([])
    expect stood_at <= minute_shown(ann) <= stood_at + 24
  })
}

fn data_files() -> List<(Text, List<u8>)> {
  main_host().edit_disk(disk => disk.files.map((path, bytes) => (copy path, copy bytes)))
}

test "a backup that's restored much later opens about where it was made" {
  with_old_data(() => {
    start([])
    ann = log_in("ann")
    expect time_shown(ann) == "day 2 00:00"
    send_sigterm()
    backup = data_files()

    start([])
    expect skip(ann, 100).status() == 200
    send_sigterm()
    wait(15h)

    for (path, _) in data_files() { remove_file(path) }
    for (path, bytes) in backup { write_file(path, bytes) }
    start([])
    expect 1_440 <= minute_shown(log_in("ann")) <= 1_464
  })
}
