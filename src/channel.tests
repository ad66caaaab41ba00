// The flow in each hour is that hour's number, in liters a second, so it's dry after midnight.
fn rising() -> Channel {
  var flow_by_hour: [Flow; 24] = [0; 24]
  for hour in 0..24 { flow_by_hour[hour] = hour * 1000 }
  Channel { days: 2, night: Night { dusk: 20, dawn: 6 }, flow_by_hour }
}

test "the cycle begins at dawn, and the flow follows the clock" {
  expect rising().water_in(59) == 360_000
  expect rising().water_in(60) == 420_000
  expect rising().water_in(minutes_per_day) == 360_000
  expect rising().water_between(58, 61) == 1_140_000
  expect rising().peak_minute() == 1_380_000
}

test "night runs from dusk to dawn, whether or not it spans midnight" {
  expect [839, 840, 1439, 1440].map(minute => rising().is_night(minute))
    == [false, true, true, false]
  expect Channel { ..rising(), night: Night { dusk: 1, dawn: 5 } }.daylight_minutes() == 1200
}

test "the channel flows until its first dry minute" (start: u16, dry_hours: List<Hour>) {
  var channel = Channel { ..rising(), flow_by_hour: [1000; 24] }
  for hour in dry_hours { channel.flow_by_hour[hour] = 0 }

  from = Int(start) % channel.cycle_minutes()
  var end = from
  while end < channel.cycle_minutes() and channel.water_in(end) > 0 { end += 1 }
  expect channel.flows_until(from) == end
}

test "night minutes are the minutes that are night" (night: Night, start: u16, length: u16) {
  channel = Channel { ..rising(), night }
  end = Int(start) + Int(length) % 4000
  var count = 0
  for minute in Int(start)..end {
    if channel.is_night(minute) { count += 1 }
  }

  expect channel.night_minutes_between(Int(start), end) == count
}
