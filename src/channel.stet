// The snow-fed channel through one cycle: how much it carries in each minute, and when it's night.
//
// A cycle begins at dawn, and a time is a count of minutes since then. Water is counted in
// milliliters, so that rounding loses nothing that a farmer could measure.

pub const minutes_per_hour = 60
pub const minutes_per_day = 1440

// These two limits are far beyond any village's, and keep sums of water within an Int.
pub const max_days = 366
pub const max_liters_per_second = 10_000

pub type Days = Int where 1 <= it <= max_days
pub type Hour = Int where 0 <= it < 24
pub type Milliliters = Int where 0 <= it

// Milliliters in one second.
pub type Flow = Int where 0 <= it <= max_liters_per_second * 1000

pub data Night { dusk: Hour, dawn: Hour } where dusk != dawn

pub data Channel {
  days: Days,
  night: Night,
  flow_by_hour: [Flow; 24],  // The first is the hour after midnight.
}

pub fn Channel.cycle_minutes(self) -> Int { @days * minutes_per_day }

pub fn Channel.clock_hour(self, minute: Int) -> Hour {
  (@night.dawn + minute.floor_div(minutes_per_hour)).floor_mod(24)
}

// These three say what the channel does, for use in claims.
pub spec fn Channel.brings(self, minute: Int) -> Int {
  @flow_by_hour[(@night.dawn + minute.floor_div(60)).floor_mod(24)] * 60
}

pub spec fn Channel.brought(self, start: Int, end: Int) -> Int {
  decreases max(end - start, 0)
  claim result >= 0

  if end <= start { 0 } else { @brought(start, end - 1) + @brings(end - 1) }
}

pub spec fn Channel.runs(self, start: Int, end: Int) -> Bool {
  every minute in start..end { @brings(minute) > 0 }
}

// The water that the channel brings in one minute of the cycle.
pub fn Channel.water_in(self, minute: Int) -> Milliliters {
  claim result == @brings(minute)

  @flow_by_hour[@clock_hour(minute)] * 60
}

pub fn Channel.water_between(self, start: Int, end: Int) -> Milliliters {
  claim result == @brought(start, end)

  var total = 0, now = start
  while now < end {
    minutes = min(start_of_next_hour(now), end) - now
    proof flow_is_steady(self, start, now, minutes)
    total += minutes * @water_in(now)
    now += minutes
  }

  total
}

// The flow is the same all through an hour, so its minutes can be taken together.
proof fn flow_is_steady(stream: Channel, start: Int, now: Int, minutes: Int) {
  require start <= now and 0 <= minutes <= 60 - now.floor_mod(60)

  claim stream.brought(start, now + minutes)
    == stream.brought(start, now) + minutes * stream.brings(now)

  if minutes > 0 { flow_is_steady(stream, start, now, minutes - 1) }
}

// The water in one minute of the highest flow.
pub fn Channel.peak_minute(self) -> Milliliters {
  claim every flow in @flow_by_hour { flow * 60 <= result }
  claim any flow in @flow_by_hour { flow * 60 == result }

  (@flow_by_hour.max() else panic("a day has hours")) * 60
}

pub proof fn brings_at_most_the_peak(stream: Channel, start: Int, end: Int) {
  require start <= end
  decreases end - start

  claim stream.brought(start, end) <= (end - start) * stream.peak_minute()

  if start < end { brings_at_most_the_peak(stream, start, end - 1) }
}

pub fn Channel.daylight_minutes(self) -> Int {
  (@night.dusk - @night.dawn).floor_mod(24) * minutes_per_hour
}

// From dusk to dawn, in minutes.
internal fn Channel.night_length(self) -> Int { minutes_per_day - @daylight_minutes() }

// The minute in which this night begins. The cycle's first night is 0.
internal fn Channel.dusk_of(self, night: Int) -> Int {
  night * minutes_per_day + @daylight_minutes()
}

pub fn Channel.is_night(self, minute: Int) -> Bool {
  minute.floor_mod(minutes_per_day) >= @daylight_minutes()
}

pub fn Channel.night_minutes_between(self, start: Size, end: Size) -> Int {
  @night_minutes_before(end) - @night_minutes_before(start)
}

fn Channel.night_minutes_before(self, minute: Size) -> Int {
  whole_nights = minute / minutes_per_day * @night_length()
  whole_nights + max(minute % minutes_per_day - @daylight_minutes(), 0)
}

pub fn start_of_next_hour(minute: Int) -> Int {
  (minute.floor_div(minutes_per_hour) + 1) * minutes_per_hour
}

// The first minute from `start` on in which the channel is dry, or else the end of the cycle.
pub fn Channel.flows_until(self, start: Int) -> Int {
  claim result <= @cycle_minutes()
  claim @runs(start, result)
  claim result == @cycle_minutes() or @brings(result) == 0

  // Every day has the same flows, so a dry hour comes later today, or else it's tomorrow's first.
  now = @clock_hour(start)
  first_dry = @flow_by_hour.find(0) else return @cycle_minutes()
  hours = @flow_by_hour[now..].find(0) else (24 - now + first_dry)
  stops = (start.floor_div(minutes_per_hour) + hours) * minutes_per_hour
  min(max(stops, start), @cycle_minutes())
}
