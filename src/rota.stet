// Plans a cycle: finds the most that a share can be worth, and the turns that deliver it.
import ./layout { Arrangement, OutOfTime }
import ./shares { Level }
import ./timetable { Timetable }
import ./village { Village }

pub data Rota { level: Level, timetable: Timetable }

// The water doesn't run long enough to fill the ditches and give this plot even a minute's turn.
pub data Unreachable { plot: Text }

Unreachable is Shown {
  fn text(self) -> Text {
    "the water doesn't run long enough to reach {@plot} as well as the rest"
  }
}

pub fn plan(village: Village) -> Rota {
  var order = village.plots_head_to_tail()
  order.sort_by(plot => village.is_pond(plot))
  plan_in_order(village, order) catch OutOfTime(late) {
    fail Unreachable { plot: village.holdings[late.plot].plot.name }
  }
}

// Works as few nights as it takes to give the fields and gardens all that they need, or every night
// if they go short even so.
fn plan_in_order(village: Village, order: [Size]) -> Rota {
  crops = village.holdings.map(holding => holding.plot).filter(plot => plot.kind != :pond)
  if shares.level_that_satisfies(crops) is some(enough) {
    for working_nights in 0..village.channel.days {
      arrangement = Arrangement { order, working_nights }
      return best_from(village, arrangement, enough) catch OutOfTime(_) { continue }
    }
  }

  best_from(village, Arrangement { order, working_nights: village.channel.days }, 1)
}

// Searches by halves for a level that fits in the cycle, where the next one up doesn't. It fails if
// `lowest` doesn't fit.
fn best_from(village: Village, arrangement: Arrangement, lowest: Level) -> Rota {
  var best = at_level(village, arrangement, lowest)

  // No plot can get more than the channel brings, so only needs that are all met allow this level.
  ceiling = village.channel.water_between(0, village.channel.cycle_minutes()) + 1
  var too_high = ceiling + 1, level = ceiling
  while level > best.level {
    { best = at_level(village, arrangement, level) } catch OutOfTime(_) { too_high = level }
    level = (best.level + too_high) / 2
  }

  best
}

fn at_level(village: Village, arrangement: Arrangement, level: Level) -> Rota {
  dues = village.holdings.map(holding => shares.due(holding.plot, level))
  Rota { level, timetable: layout.lay_out(village, dues, arrangement) }
}
