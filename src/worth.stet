// Finds the most that a share can be worth, and the fewest nights that it takes, once the order of
// the turns is settled.
import ./layout { Arrangement, OutOfTime }
import ./pond_rules
import ./reach
import ./rota { Rota }
import ./rota_rules { keeps_the_rules }
import ./shares { Level, has_its_need }
import ./supply
import ./village { Village }
import ./water_balance

// Fairness alone would allow a share to be worth almost nothing.
pub spec fn holds_nothing_back(village: Village, rota: Rota) -> Bool {
  is_as_high_as_fits(village, rota)
    and (rota.arrangement.quiet_nights == 0 or every holding in village.holdings {
      holding.plot.kind == :pond or has_its_need(holding.plot, rota.level)
    })
}

// Unless every need is met, a milliliter more for each share wouldn't fit in the cycle.
spec fn is_as_high_as_fits(village: Village, rota: Rota) -> Bool {
  (every holding in village.holdings { has_its_need(holding.plot, rota.level) })
    or (Level.of(rota.level + 1) is some(higher) and runs_out(village, rota.arrangement, higher))
}

// Nor would any whole number of percent more, as far as a count of the water says is worth trying.
pub spec fn no_higher_percent_fits(village: Village, rota: Rota) -> Bool {
  every more: Int {
    if more >= 1 and plus_percent(rota.level, more) <= supply.ceiling(village) {
      is_ruled_out(village, rota, more)
    }
  }
}

spec fn plus_percent(level: Int, more: Int) -> Int { level * (100 + more) / 100 }

// Rounding down can leave a tiny level as it was.
spec fn is_ruled_out(village: Village, rota: Rota, more: Int) -> Bool {
  Level.of(plus_percent(rota.level, more)) is some(higher)
    and (higher == rota.level or runs_out(village, rota.arrangement, higher))
}

spec fn runs_out(village: Village, arrangement: Arrangement, level: Level) -> Bool {
  (every plot in 0..village.holdings.size { arrangement.order.has(plot) })
    and at_level(village, arrangement, level) fails OutOfTime
}

// Works as few nights as it takes to give the fields and gardens all that they need, or every night
// if they go short even so. That settles the quiet and early nights, and the rest is as proposed.
pub fn plan_in_order(village: Village, proposed: Arrangement) -> Rota {
  proved require every plot in 0..village.holdings.size { proposed.order.has(plot) }
  claim if succeeds { keeps_the_rules(village, result) }
  claim if succeeds { holds_nothing_back(village, result) }
  claim if succeeds { result.arrangement.first_crop == proposed.first_crop }
  claim if succeeds { result.arrangement.opens_outlets == proposed.opens_outlets }

  var arrangement = Arrangement {
    ..proposed,
    early_nights: early_nights(village, proposed.first_crop),
  }

  if shares.level_that_satisfies(village.crops()) is some(enough) {
    for quiet_nights in reverse arrangement.early_nights + 1..village.channel.days + 1 {
      arrangement.quiet_nights = quiet_nights
      return best_from(village, arrangement, enough) catch OutOfTime(_) { continue }
    }
  }

  arrangement.quiet_nights = 0
  best_from(village, arrangement, 1)
}

// A first crop begins as soon as the water can reach it, so the nights until then can't be quiet.
fn early_nights(village: Village, first_crop: Size?) -> Size {
  reach.nights_to_reach(village, first_crop else return 0)
}

// About how many turns may be laid out in trying percents for the orders that are compared. If
// nearly every plot has its need, each order has thousands to try, which for hundreds of plots
// would take minutes. The order that's chosen has all of its own tried.
const turns_for_comparing = 10_000_000

// The rota by which this arrangement is compared with others. It fails if `lowest` doesn't fit.
fn best_from(village: Village, arrangement: Arrangement, lowest: Level) -> Rota {
  proved require every plot in 0..village.holdings.size { arrangement.order.has(plot) }
  claim if succeeds { keeps_the_rules(village, result) }
  claim if succeeds { result.arrangement == arrangement and result.level >= lowest }
  claim if succeeds { is_as_high_as_fits(village, result) }

  most_tries = max(turns_for_comparing / max(village.holdings.size, 1).pow(2), 100)
  raised(village, by_halves(village, arrangement, lowest), most_tries)
}

// Raises the level until no whole number of percent more fits. One can fit above some that don't,
// as when a longer turn leaves the evening to a pond, and so saves a filling.
pub fn raised(village: Village, rota: Rota, most_tries: Int?) -> Rota {
  proved require keeps_the_rules(village, rota) and is_as_high_as_fits(village, rota)
  claim keeps_the_rules(village, result) and is_as_high_as_fits(village, result)
  claim result.arrangement == rota.arrangement and result.level >= rota.level
  claim if most_tries is none { no_higher_percent_fits(village, result) }

  ceiling = supply.ceiling(village)
  var best = copy rota, more = 1
  loop {
    invariant best.arrangement == rota.arrangement and best.level >= rota.level and more >= 1
    invariant every tried in 1..more { is_ruled_out(village, best, tried) }

    level = best.level * (100 + more) / 100
    if level > ceiling or (most_tries is some(most) and more > most) { return best }
    more += 1
    if level == best.level { continue }
    best = by_halves(village, rota.arrangement, level) catch OutOfTime(_) { continue }
    more = 1
  }
}

// Searches by halves for a level that fits in the cycle, where the next one up doesn't. It fails if
// `lowest` doesn't fit.
fn by_halves(village: Village, arrangement: Arrangement, lowest: Level) -> Rota {
  proved require every plot in 0..village.holdings.size { arrangement.order.has(plot) }
  claim if succeeds { keeps_the_rules(village, result) }
  claim if succeeds { result.arrangement == arrangement and result.level >= lowest }
  claim if succeeds { is_as_high_as_fits(village, result) }
  claim if fails { runs_out(village, arrangement, lowest) }

  var best = at_level(village, arrangement, lowest)

  ceiling = shares.most_worth_trying(village) + 1
  var too_high = ceiling + 1, level = ceiling
  while level > best.level {
    invariant too_high == ceiling + 1
      or (Level.of(too_high) is some(tried) and runs_out(village, arrangement, tried))
    invariant best.level >= ceiling or (best.level < too_high <= ceiling + 1 and level < too_high)
    invariant best.level >= ceiling or level > best.level or too_high == best.level + 1

    { best = at_level(village, arrangement, level) } catch OutOfTime(_) { too_high = level }
    level = (best.level + too_high) / 2
  }

  prove if best.level >= ceiling {
    every holding in village.holdings { has_its_need(holding.plot, best.level) }
  } by {
    rota_rules.only_needs_that_are_met_allow_it(village, best)
  }

  best
}

fn at_level(village: Village, arrangement: Arrangement, level: Level) -> Rota {
  proved require every plot in 0..village.holdings.size { arrangement.order.has(plot) }
  claim if succeeds { keeps_the_rules(village, result) }
  claim if succeeds { result.arrangement == arrangement and result.level == level }

  dues = village.holdings.map(holding => shares.due(holding.plot, level))
  timetable = layout.lay_out(village, dues, arrangement)
  proof water_balance.nothing_comes_from_nowhere(village, arrangement.opens_outlets, timetable)
  proof pond_rules.no_pond_is_overdrawn(village, arrangement.opens_outlets, timetable.slots)
  Rota { level, arrangement, timetable }
}
