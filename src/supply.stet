// Counts water, without laying out any turns, to find a worth that's too high for every order. That
// tells the search for a share's worth where it may stop. The count errs only on the hopeful side,
// and the closer it is, the sooner the search ends.
import ./channel { Channel, minutes_per_day, minutes_per_hour }
import ./reach
import ./shares { Level }
import ./village { Ditch, Village }

// A higher level is either too high to fit, or gives the plots no more, since they have their
// needs.
pub fn ceiling(village: Village) -> Int {
  brought = water_less_weakest(village.channel, 0)
  carried = most_from_one_filling(village)
  plots = village.holdings.map(holding => holding.plot)
  most = shares.most_worth_trying(village)
  var highest = 0, too_high = min(shares.level_that_satisfies(plots) else most, most) + 1
  while highest + 1 < too_high {
    level = (highest + too_high) / 2
    if might_fit(village, level, brought, carried) { highest = level } else { too_high = level }
  }

  highest
}

// Once this is false, it's false for every higher level.
fn might_fit(village: Village, level: Level, brought: Int, carried: [Int]) -> Bool {
  var wanted = List.filled(village.ditches.size + 1, Wanted {})
  all_water = brought + village.holdings.sum(holding => holding.stored)
  hours_running = village.channel.flow_by_hour.count(flow => flow > 0) * village.channel.days
  for holding in village.holdings {
    most_let_out = holding.plot.outflow() * hours_running * minutes_per_hour
    lacking = max(shares.due(holding.plot, level) - holding.stored, -most_let_out)
    edit there = wanted[place_at_end(holding.route)]
    if holding.plot.kind == :pond and lacking > 0 {
      there.by_ponds += lacking
    } else {
      there.by_crops += lacking
    }

    if there.total() > all_water { return false }
  }

  // Each filling takes some minutes of the water, less those that drain back. A branch is listed
  // after its source, so this goes up toward the channel.
  var lost_minutes = 0
  for at, route in reverse village.ditch_routes {
    (ditch, below) = (village.ditches[at], wanted[place_at_end(route)])
    if below.total() == 0 { continue }
    if carried[at] == 0 { return false }
    fillings = below.total().ceil_div(carried[at])
    if fillings > village.channel.cycle_minutes() / ditch.fill_minutes { return false }
    lost_minutes += fillings * (ditch.fill_minutes - ditch.drain_minutes)

    edit above = wanted[place_at_end(route[..route.size - 1])]
    above.by_crops += before_seepage(max(below.by_crops, 0), ditch, all_water) else return false
    above.by_ponds += before_seepage(below.by_ponds, ditch, all_water) else return false
    if above.total() > all_water { return false }
  }

  wanted[place_at_end([])].total() <= water_less_weakest(village.channel, lost_minutes)
}

// What has to come down to a place where plots draw. What the ponds there and below can spare is
// taken off the crops' part, which it can make negative. It never serves another pond.
type Wanted { by_crops: Int = 0, by_ponds: Int = 0 }

fn Wanted.total(self) -> Int { max(@by_crops, 0) + @by_ponds }

// How much has to enter this ditch for `water` to come out, unless that's more than `limit`.
fn before_seepage(water: Int, ditch: Ditch, limit: Int) -> Int? {
  entering = try water.mul_div(1000, 1000 - ditch.seepage, :ceiling)
  if entering > limit { none } else { entering }
}

// Numbers the places where plots draw: the channel, and then each ditch's lower end.
fn place_at_end(route: [Size]) -> Size {
  if route.last() is some(ditch) { ditch + 1 } else { 0 }
}

// For each ditch, the most that can reach its lower end before the channel runs dry and it has to
// be filled again. That's what comes once it's full, from the channel and from every outlet above
// it, and what drains afterward.
fn most_from_one_filling(village: Village) -> List<Int> {
  stream = village.channel
  var most = List.filled(village.ditches.size, 0), outflows = List.filled(most.size + 1, 0)
  for holding in village.holdings {
    outflows[place_at_end(holding.route)] += holding.plot.outflow()
  }

  // Every day has the same flows, so it's enough to look at the spells that begin on the first.
  for start in 0..minutes_per_day by minutes_per_hour {
    if stream.water_in(start) == 0 or (start > 0 and stream.water_in(start - 1) > 0) { continue }
    end = stream.flows_until(start)
    spell = stream.water_between(start, end)
    for at, route in village.ditch_routes {
      full = start + reach.minutes_to_fill(village, route)
      if full >= end { continue }
      draining = route.sum(ditch => village.ditches[ditch].drain_minutes) * stream.peak_minute()
      water = spell - stream.water_between(start, full) + draining
      var let_out = 0
      for depth in 0..route.size {
        entering = let_out + outflows[place_at_end(route[..depth])]
        let_out = village.after_seepage(entering, route[depth..depth + 1])
      }

      most[at] = max(most[at], village.after_seepage(water, route) + let_out * (end - full))
    }
  }

  most
}

// The cycle's water, without this many of the minutes in which it runs most weakly.
fn water_less_weakest(stream: Channel, minutes: Int) -> Int {
  minutes_each = stream.days * minutes_per_hour
  var water = 0, to_lose = minutes
  for flow in stream.flow_by_hour.filter(flow => flow > 0).sorted() {
    lost = min(to_lose, minutes_each)
    water += (minutes_each - lost) * flow * 60
    to_lose -= lost
  }

  water
}
