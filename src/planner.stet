// Plans a cycle, by making these choices in turn:
// - whether the outlets are used, in outlet_choice.stet
// - where in the ring the cycle begins, in ring.stet
// - who is called out at dusk, in call_outs.stet
// - whether a first crop keeps its place, here
//
// For each order that they compare, worth.stet finds the most that a share can be worth, and
// layout.stet lays out the turns.
import ./call_outs
import ./night_duty
import ./outcome { Outcome }
import ./outlet_choice { costs_at_most_a_tenth, weighs_water_against_sleep }
import ./pond_duty
import ./ring { terms_of }
import ./rota { Rota, Unreachable }
import ./rota_rules { crop_water, keeps_the_agreement, keeps_the_rules }
import ./storage
import ./village { Village }
import ./worth { holds_nothing_back, no_higher_percent_fits }

// Plans the village's next cycle.
pub fn plan(village: Village) -> Rota {
  claim if succeeds { keeps_the_rules(village, result) }
  claim if succeeds { holds_nothing_back(village, result) }
  claim if succeeds { no_higher_percent_fits(village, result) }
  claim if succeeds { keeps_the_agreement(village, result) }
  claim if succeeds {
    costs_at_most_a_tenth(village, village.first_crop, crop_water(village, result))
  }

  claim if succeeds {
    costs_at_most_a_tenth(village, result.arrangement.first_crop, crop_water(village, result))
  }

  claim if succeeds { weighs_water_against_sleep(village, terms_of(result)) }
  claim if succeeds {
    storage.are_the_accounts(village, result.timetable, result.pond_accounts)
  }

  agreed = choose(village, village.first_crop)
  chosen = with_first_crop_set_aside(village, agreed.rota, agreed.least_due) else agreed.rota
  rota = worth.raised(village, chosen, most_tries: none)
  proof rota_rules.a_higher_level_brings_no_less(village, chosen, rota)
  Rota {
    ..rota,
    pond_nights: pond_duty.hand_out(village, rota.timetable),
    pond_accounts: storage.accounts(village, rota.timetable),
  }
}

// A rota, and the least that the crops may be due in any that takes its place.
type Choice { rota: Rota, least_due: Int }

// The cycle begins at whichever place in the ring spreads the night work most evenly. If that still
// leaves households well behind with their nights, their turns are moved to dusk. Neither may cost
// the crops more than a tenth of the most that any beginning would bring them, with the outlets or
// without. A first crop stays ahead of all that.
fn choose(village: Village, first_crop: Size?) -> Choice {
  claim if succeeds { keeps_the_rules(village, result.rota) }
  claim if succeeds { holds_nothing_back(village, result.rota) }
  claim if succeeds { result.rota.arrangement.first_crop == first_crop }
  claim if succeeds { crop_water(village, result.rota) >= result.least_due }
  claim if succeeds { costs_at_most_a_tenth(village, first_crop, result.least_due) }
  claim if succeeds { weighs_water_against_sleep(village, terms_of(result.rota)) }

  way = outlet_choice.choose(village, first_crop)
  least_due = way.least_due
  starts = way.starts.filter(start => start.outcome.due_to_crops >= least_due)

  // If no start fits, planning from the head of the ring names a plot that can't be reached.
  rotated = ring.plan_from(village, way.terms, ring.best_start(starts)?.place else 0)
  prove crop_water(village, rotated) >= least_due

  // A call-out shares the nights that have to be worked, so there's none if the days are enough.
  if Outcome(village, rotated).is_done_by_day() { return Choice { rota: rotated, least_due } }
  Choice { rota: call_outs.with_call_outs(village, rotated, starts, least_due), least_due }
}

// A crop that always goes first always has the same hours, which can leave the nights with the same
// households for good. Night work has to go round, so then this is the rota as if no crop had been
// named, if that helps and leaves the crops due at least `least_due`. It doesn't help a holder
// who's behind, and whose turns are too short to keep up even then.
fn with_first_crop_set_aside(village: Village, agreed: Rota, least_due: Int) -> Rota? {
  claim if result is some(rota) { keeps_the_rules(village, rota) }
  claim if result is some(rota) { holds_nothing_back(village, rota) }
  claim if result is some(rota) { crop_water(village, rota) >= least_due }
  claim if result is some(rota) {
    rota.arrangement.first_crop is none and keeps_the_agreement(village, rota)
  }

  claim if result is some(rota) {
    costs_at_most_a_tenth(village, none, crop_water(village, rota))
      and weighs_water_against_sleep(village, terms_of(rota))
  }

  holder = village.holdings[try village.first_crop].household
  if not night_duty.is_stuck(village, holder, agreed.timetable, duty_in(village, agreed)) {
    return none
  }

  rota = choose(village, none).rota catch Unreachable(_) { return none }
  if night_duty.falls_further_behind(village, holder, duty_in(village, rota)) { return none }
  outcome = Outcome(village, rota)
  helps = outcome.unevenness < night_duty.unevenness(village, agreed.timetable)
  if helps and outcome.due_to_crops >= least_due { rota } else { none }
}

// What this rota would add to each household's `worked` lines, once its pond nights were handed
// out.
fn duty_in(village: Village, rota: Rota) -> List<Size> {
  pond_duty.total_minutes(village, rota.timetable, pond_duty.hand_out(village, rota.timetable))
}
