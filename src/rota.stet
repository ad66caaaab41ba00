// Plans a cycle: finds the most that a share can be worth, and the turns that deliver it.
import ./layout { OutOfTime }
import ./shares { Level }
import ./timetable { Timetable }
import ./village { Village }

pub data Rota { level: Level, timetable: Timetable }

// The water doesn't run long enough to fill the ditches and give this plot even a minute's turn.
pub data Unreachable { plot: Text }

Unreachable is Shown {
  fn text(self) -> Text {
    "the water doesn't run long enough to reach {@plot} as well as the rest"
  }
}

pub fn plan(village: Village) -> Rota {
  order = village.plots_head_to_tail()
  least = at_level(village, order, 1) catch OutOfTime(late) {
    fail Unreachable { plot: village.holdings[late.plot].plot.name }
  }

  raise_level(village, order, least)
}

fn at_level(village: Village, order: [Size], level: Level) -> Rota {
  dues = village.holdings.map(holding => shares.due(holding.plot, level))
  Rota { level, timetable: layout.lay_out(village, dues, order) }
}

// Searches by halves for a level that fits in the cycle, where the next one up doesn't.
fn raise_level(village: Village, order: [Size], take fitting: Rota) -> Rota {
  // No plot can get more than the channel brings, so only needs that are all met allow this level.
  ceiling = village.channel.water_between(0, village.channel.cycle_minutes()) + 1

  var best = fitting, too_high = ceiling + 1, level = ceiling
  while level > best.level {
    { best = at_level(village, order, level) } catch OutOfTime(_) { too_high = level }
    level = (best.level + too_high) / 2
  }

  best
}
