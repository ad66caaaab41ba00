// Compares the orders of the ring. The ring is the fields and gardens from head to tail and round
// again, and a cycle may begin at any place in it.
import parallel
import ./layout { Arrangement, OutOfTime }
import ./night_duty
import ./outcome { Outcome }
import ./rota { Rota, Unreachable }
import ./rota_rules { crop_water, goes_short, keeps_the_rules }
import ./village { Village }
import ./worth { holds_nothing_back }

// What's settled before the orders are compared, and is the same for all of them.
pub data Terms { first_crop: Size?, opens_outlets: Bool }

pub fn terms_of(rota: Rota) -> Terms {
  Terms { first_crop: rota.arrangement.first_crop, opens_outlets: rota.arrangement.opens_outlets }
}

// A place in the ring, and what comes of beginning the cycle there.
pub data Start { place: Size, outcome: Outcome }

// These three say what comes of beginning at a place, for use in claims.
pub spec fn crop_water_from(village: Village, terms: Terms, place: Size) -> Int {
  rota = plan_from(village, terms, place) catch Unreachable(_) { return 0 }
  crop_water(village, rota)
}

pub spec fn goes_short_from(village: Village, terms: Terms, place: Size) -> Bool {
  rota = plan_from(village, terms, place) catch Unreachable(_) { return true }
  goes_short(village, rota)
}

pub spec fn night_work_from(village: Village, terms: Terms, place: Size) -> Int {
  rota = plan_from(village, terms, place) catch Unreachable(_) { return 0 }
  night_duty.minutes_by_household(village, rota.timetable).sum()
}

pub fn ring_size(village: Village) -> Size {
  claim result == village.holdings.count(holding => holding.plot.kind != :pond)

  village.crops().size
}

// The order of a cycle that begins at this place in the ring, once any first crop has had its turn.
fn order_from(village: Village, first_crop: Size?, place: Size) -> List<Size> {
  claim every plot in 0..village.holdings.size { result.has(plot) }

  (crops, ponds) = (village.crops_head_to_tail(), village.ponds_head_to_tail())
  (crops[place..] + crops[..place]).sorted_by(plot => plot != first_crop) + ponds
}

pub fn plan_from(village: Village, terms: Terms, place: Size) -> Rota {
  claim if succeeds { keeps_the_rules(village, result) }
  claim if succeeds { holds_nothing_back(village, result) }
  claim if succeeds { terms_of(result) == terms }

  proposed = Arrangement {
    order: order_from(village, terms.first_crop, place),
    first_crop: terms.first_crop,
    opens_outlets: terms.opens_outlets,
  }

  worth.plan_in_order(village, proposed) catch OutOfTime(late) {
    fail Unreachable { plot: village.holdings[late.plot].plot.name }
  }
}

pub fn starts_that_fit(village: Village, terms: Terms) -> List<Start> {
  claim every start in result {
    start.outcome.due_to_crops == crop_water_from(village, terms, start.place)
  }

  claim every start in result {
    start.place < ring_size(village)
      and start.outcome.night_minutes == night_work_from(village, terms, start.place)
      and (start.outcome.goes_short() or not goes_short_from(village, terms, start.place))
  }

  claim every place in 0..ring_size(village) {
    crop_water_from(village, terms, place) == 0 or any start in result { start.place == place }
  }

  tried = parallel.filled_by(ring_size(village), place => {
    rota = plan_from(village, terms, place) catch Unreachable(_) { return none }
    some(Start { place, outcome: Outcome(village, rota) })
  })

  tried.filter_map(start => start)
}

// A start that meets every need by day is best. Otherwise night work comes first, and where that's
// equal, more water is better. But wasting the night's water would ease the strain too, so a start
// that's outdone is never chosen.
pub fn best_start(starts: [Start]) -> Start? {
  claim if result is some(best) {
    any start in starts { identical(start, best) }
  }

  claim starts.is_empty() or result is not none

  // Nothing outdoes the start with the most water.
  prove if starts.max_by(start => start.outcome.due_to_crops) is some(richest) {
    not starts.any(other => other.outcome.outdoes(richest.outcome))
  }

  worthwhile = starts.filter(start => not starts.any(other => other.outcome.outdoes(start.outcome)))
  worthwhile.min_by(start => {
    (not start.outcome.is_done_by_day(), start.outcome.strain, -start.outcome.level)
  })
}
