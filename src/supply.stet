// Counts water, without laying out any turns, to find a worth that's too high for every order. That
// tells the search for a share's worth where it may stop.
import ./shares { Level }
import ./village { Village }

// A higher level is either too high to fit, or gives the plots no more, since they have their
// needs.
pub fn ceiling(village: Village) -> Int {
  brought = village.channel.water_between(0, village.channel.cycle_minutes())
  plots = village.holdings.map(holding => holding.plot)
  var highest = 0, too_high = min(shares.level_that_satisfies(plots) else brought, brought) + 1
  while highest + 1 < too_high {
    level = (highest + too_high) / 2
    if might_fit(village, level, brought) { highest = level } else { too_high = level }
  }

  highest
}

// This errs only on the hopeful side, and once it's false, it's false for every higher level.
fn might_fit(village: Village, level: Level, brought: Int) -> Bool {
  var wanted = 0
  for holding in village.holdings {
    due = shares.due(holding.plot, level)
    wanted += before_seepage(village, due, holding.route, brought - wanted) else return false
  }

  true
}

// How much has to enter these ditches for `water` to come out, unless that's more than `limit`.
fn before_seepage(village: Village, water: Int, route: [Size], limit: Int) -> Int? {
  var entering = water
  for ditch in reverse route {
    if entering > limit { return none }
    entering = (entering * 1000).ceil_div(1000 - village.ditches[ditch].seepage)
  }

  if entering > limit { none } else { entering }
}
