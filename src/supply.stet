// Counts water, without laying out any turns, to find a worth that's too high for every order. That
// tells the search for a share's worth where it may stop. The count errs only on the hopeful side,
// and the closer it is, the sooner the search ends.
import ./channel { Channel, minutes_per_day, minutes_per_hour }
import ./shares { Level }
import ./village { Village }

// A higher level is either too high to fit, or gives the plots no more, since they have their
// needs.
pub fn ceiling(village: Village) -> Int {
  brought = water_less_weakest(village.channel, 0)
  carried = most_from_one_filling(village)
  plots = village.holdings.map(holding => holding.plot)
  most = shares.most_worth_trying(village)
  var highest = 0, too_high = min(shares.level_that_satisfies(plots) else most, most) + 1
  while highest + 1 < too_high {
    level = (highest + too_high) / 2
    if might_fit(village, level, brought, carried) { highest = level } else { too_high = level }
  }

  highest
}

// Once this is false, it's false for every higher level.
fn might_fit(village: Village, level: Level, brought: Int, carried: [Int]) -> Bool {
  // These are amounts of the channel's water, before any has seeped away.
  var wanted = 0, through = List.filled(village.ditches.size, 0)
  for holding in village.holdings {
    due = max(shares.due(holding.plot, level) - holding.stored, 0)
    water = before_seepage(village, due, holding.route, brought - wanted) else return false
    wanted += water
    for ditch in holding.route { through[ditch] += water }
  }

  // Each filling takes some minutes of the water, less those that drain back.
  var lost_minutes = 0
  for at, ditch in village.ditches {
    if through[at] == 0 { continue }
    if carried[at] == 0 { return false }
    fillings = through[at].ceil_div(carried[at])
    if fillings > village.channel.cycle_minutes() / ditch.fill_minutes { return false }
    lost_minutes += fillings * (ditch.fill_minutes - ditch.drain_minutes)
  }

  wanted <= water_less_weakest(village.channel, lost_minutes)
}

// How much has to enter these ditches for `water` to come out, unless that's more than `limit`.
fn before_seepage(village: Village, water: Int, route: [Size], limit: Int) -> Int? {
  var entering = water
  for ditch in reverse route {
    if entering > limit { return none }
    entering = (entering * 1000).ceil_div(1000 - village.ditches[ditch].seepage)
  }

  if entering > limit { none } else { entering }
}

// For each ditch, the most that the plots below it can have before the channel runs dry and it has
// to be filled again. That's what comes once it's full, and what drains afterward.
fn most_from_one_filling(village: Village) -> List<Int> {
  stream = village.channel
  var most = List.filled(village.ditches.size, 0)

  // Every day has the same flows, so it's enough to look at the spells that begin on the first.
  for start in 0..minutes_per_day by minutes_per_hour {
    if stream.water_in(start) == 0 or (start > 0 and stream.water_in(start - 1) > 0) { continue }
    end = stream.flows_until(start)
    spell = stream.water_between(start, end)
    for holding in village.holdings {
      var full = start, water = spell
      for at in holding.route {
        ditch = village.ditches[at]
        if full + ditch.fill_minutes >= end { break }
        water -= stream.water_between(full, full + ditch.fill_minutes)
        water += ditch.drain_minutes * stream.peak_minute()
        full += ditch.fill_minutes
        most[at] = max(most[at], water)
      }
    }
  }

  most
}

// The cycle's water, without this many of the minutes in which it runs most weakly.
fn water_less_weakest(stream: Channel, minutes: Int) -> Int {
  minutes_each = stream.days * minutes_per_hour
  var water = 0, to_lose = minutes
  for flow in stream.flow_by_hour.filter(flow => flow > 0).sorted() {
    lost = min(to_lose, minutes_each)
    water += (minutes_each - lost) * flow * 60
    to_lose -= lost
  }

  water
}
