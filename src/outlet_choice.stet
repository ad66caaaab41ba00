// Decides whether a cycle uses the ponds' outlets, by planning the ring's orders both ways.
import ./outcome { Outcome }
import ./ring {
  Start, Terms, crop_water_from, goes_short_from, night_work_from, ring_size, starts_that_fit,
}
import ./village { Village }

// In a shortage, the outlets are worth some water only if they save more night work than this.
const minutes_of_sleep_to_save = 60

spec fn with_outlets(first_crop: Size?) -> Terms { Terms { first_crop, opens_outlets: true } }
spec fn without_outlets(first_crop: Size?) -> Terms { Terms { first_crop, opens_outlets: false } }

// Beginning at any plot of the ring, behind any first crop, with the outlets or with all of them
// shut, would make the crops due at most a ninth more than this.
pub spec fn costs_at_most_a_tenth(village: Village, first_crop: Size?, due: Int) -> Bool {
  every place in 0..ring_size(village) {
    10 * due >= 9 * crop_water_from(village, with_outlets(first_crop), place)
      and (village.ponds_with_outlets().is_empty()
        or 10 * due >= 9 * crop_water_from(village, without_outlets(first_crop), place))
  }
}

// In a shortage, the best order with the outlets is set against the best without. They're left shut
// just if using them costs over a tenth of the water, or costs some and saves at most an hour of
// the night.
pub spec fn weighs_water_against_sleep(village: Village, chosen: Terms) -> Bool {
  if village.ponds_with_outlets().is_empty() or not is_shortage(village, chosen.first_crop) {
    return true
  }

  (open, shut) = (with_outlets(chosen.first_crop), without_outlets(chosen.first_crop))
  every best_open in 0..ring_size(village) {
    every best_shut in 0..ring_size(village) {
      if is_best_order(village, open, best_open) and is_best_order(village, shut, best_shut) {
        water = crop_water_from(village, open, best_open)
        water_if_shut = crop_water_from(village, shut, best_shut)
        saved =
          night_work_from(village, shut, best_shut) - night_work_from(village, open, best_open)
        chosen.opens_outlets
          == (water >= water_if_shut or (10 * water >= 9 * water_if_shut and saved > 60))
      }
    }
  }
}

// No order of the ring gives the crops all that they need, with the outlets or without.
spec fn is_shortage(village: Village, first_crop: Size?) -> Bool {
  every place in 0..ring_size(village) {
    goes_short_from(village, with_outlets(first_crop), place)
      and goes_short_from(village, without_outlets(first_crop), place)
  }
}

// This beginning fits, and no other brings the crops more water, or as much with less night work.
spec fn is_best_order(village: Village, terms: Terms, place: Size) -> Bool {
  water = crop_water_from(village, terms, place)
  minutes = night_work_from(village, terms, place)
  water > 0 and every other in 0..ring_size(village) {
    other_water = crop_water_from(village, terms, other)
    other_water < water
      or (other_water == water and night_work_from(village, terms, other) >= minutes)
  }
}

// The way that's chosen, and the starts that fit that way.
pub data OutletChoice {
  terms: Terms,
  starts: List<Start>,

  // The least that the crops may be due. It's nine tenths of the better way's best, even if the
  // other way is chosen.
  least_due: Int,
}

pub fn choose(village: Village, first_crop: Size?) -> OutletChoice {
  claim result.terms.first_crop == first_crop
  claim every start in result.starts {
    start.outcome.due_to_crops == crop_water_from(village, result.terms, start.place)
  }

  claim costs_at_most_a_tenth(village, first_crop, result.least_due)
  claim result.least_due == 0
    or any start in result.starts { start.outcome.due_to_crops >= result.least_due }
  claim weighs_water_against_sleep(village, result.terms)

  open_terms = Terms { first_crop, opens_outlets: true }
  shut_terms = Terms { first_crop, opens_outlets: false }
  open = starts_that_fit(village, open_terms)
  shut = if village.ponds_with_outlets().is_empty() {
    List<Start>()
  } else {
    starts_that_fit(village, shut_terms)
  }

  least_due = (max(most_due(open), most_due(shut)) * 9).ceil_div(10)
  if stay_shut(open, shut, least_due) {
    OutletChoice { terms: shut_terms, starts: shut, least_due }
  } else {
    OutletChoice { terms: open_terms, starts: open, least_due }
  }
}

fn most_due(starts: [Start]) -> Int { best_for_crops(starts)?.due_to_crops else 0 }

// An outlet can do harm, since its pond has to be refilled, so they all stay shut if the best order
// does better without them. But in a shortage, up to a tenth of the water is given up for sleep.
fn stay_shut(open_starts: [Start], shut_starts: [Start], least_due: Int) -> Bool {
  shut = best_for_crops(shut_starts) else return false
  open = best_for_crops(open_starts) else return true
  if open.goes_short() and shut.goes_short() {
    saves_sleep = shut.night_minutes - open.night_minutes > minutes_of_sleep_to_save
    is_worth_it = saves_sleep and open.due_to_crops >= least_due
    return shut.due_to_crops > open.due_to_crops and not is_worth_it
  }

  if open.is_better_for_crops(shut) { return false }
  if shut.is_better_for_crops(open) { return true }

  // A tie goes to the outlets, unless every night can be quiet without them.
  shut_starts.any(start => start.outcome.is_every_night_quiet)
}

// What comes of the start that does best for the crops. Of several, it has the least night work.
fn best_for_crops(starts: [Start]) -> Outcome? {
  claim starts.is_empty() == (result is none)
  claim if result is some(best) {
    any start in starts { identical(start.outcome, best) }
  }

  claim if result is some(best) {
    every start in starts { start.outcome.due_to_crops <= best.due_to_crops }
  }

  claim if result is some(best) and best.goes_short() {
    every start in starts {
      start.outcome.due_to_crops < best.due_to_crops
        or not start.outcome.goes_short()
        or start.outcome.night_minutes >= best.night_minutes
    }
  }

  var best = (try starts.first()).outcome
  for at, start in starts {
    invariant every earlier in starts[..at] { not beats(earlier.outcome, best) }

    if beats(start.outcome, best) { best = start.outcome }
  }

  best
}

fn beats(one: Outcome, other: Outcome) -> Bool {
  if other.is_better_for_crops(one) { return false }
  one.is_better_for_crops(other) or one.night_minutes < other.night_minutes
}
