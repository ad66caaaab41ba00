// Turns the agreed shares into amounts of water. Where a plot lies has no part in this.
import ./channel { Milliliters }
import ./village { Plot, Village }

// The milliliters that one share is worth in a cycle. The limit is above any cycle's whole flow.
pub type Level = Int where 1 <= it <= 400_000_000_000_000

pub fn due(plot: Plot, level: Level) -> Milliliters {
  claim result > 0

  entitled = level * plot.share
  if plot.need is some(need) { min(need, entitled) } else { entitled }
}

pub spec fn has_its_need(plot: Plot, level: Int) -> Bool {
  plot.need is some(need) and need <= level * plot.share
}

// The lowest level at which all of these plots have what they need, if there is one.
pub fn level_that_satisfies(plots: [Plot]) -> Level? {
  claim if result is some(level) {
    every plot in plots { has_its_need(plot, level) }
  }

  var level = 1
  for plot in plots { level = max(level, (try plot.need).ceil_div(plot.share)) }
  Level.of(level)
}

// Above this level, every pond with an outlet has to end the cycle full, so it has nothing to
// spare, and no plot can get more than the channel brings. Only needs that are all met allow such a
// level.
pub fn most_worth_trying(village: Village) -> Int {
  claim village.channel.brought(0, village.channel.cycle_minutes()) <= result
  claim every holding in village.holdings { holding.plot.storage() <= result }

  var most = village.channel.water_between(0, village.channel.cycle_minutes())
  for holding in village.holdings { most = max(most, holding.plot.storage()) }
  most
}

// A plot that goes short is due at least as much for each share as any other plot. So two that both
// go short are due the same for each share.
pub proof fn nobody_is_put_before_a_plot_that_goes_short(short: Plot, other: Plot, level: Level) {
  require short.need != due(short, level)

  claim due(other, level) * short.share <= due(short, level) * other.share
}
