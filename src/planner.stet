// Plans a cycle: chooses who goes first.
import parallel
import ./channel { minutes_per_hour }
import ./layout { Arrangement, OutOfTime }
import ./night_duty
import ./outcome { Outcome }
import ./outlet_choice { OutletChoice, costs_at_most_a_tenth, weighs_water_against_sleep }
import ./pond_duty
import ./ring { Start, best_start, crop_water_from, plan_from, terms_of }
import ./rota { Rota, Unreachable }
import ./rota_rules { crop_water, keeps_the_agreement, keeps_the_rules }
import ./storage
import ./village { Village }
import ./worth { holds_nothing_back, no_higher_percent_fits }

// Plans the village's next cycle.
pub fn plan(village: Village) -> Rota {
  claim if succeeds { keeps_the_rules(village, result) }
  claim if succeeds { holds_nothing_back(village, result) }
  claim if succeeds { no_higher_percent_fits(village, result) }
  claim if succeeds { keeps_the_agreement(village, result) }
  claim if succeeds {
    costs_at_most_a_tenth(village, village.first_crop, crop_water(village, result))
  }

  claim if succeeds {
    costs_at_most_a_tenth(village, result.arrangement.first_crop, crop_water(village, result))
  }

  claim if succeeds { weighs_water_against_sleep(village, terms_of(result)) }
  claim if succeeds {
    storage.are_the_accounts(village, result.timetable, result.pond_accounts)
  }

  (agreed, least_due) = choose(village, village.first_crop)
  chosen = with_first_crop_set_aside(village, agreed, least_due) else agreed
  rota = worth.raised(village, chosen, most_tries: none)
  proof rota_rules.a_higher_level_brings_no_less(village, chosen, rota)
  Rota {
    ..rota,
    pond_nights: pond_duty.hand_out(village, rota.timetable),
    pond_accounts: storage.accounts(village, rota.timetable),
  }
}

// A crop that always goes first always has the same hours, which can leave the nights with the same
// households for good. Night work has to go round, so then this is the rota as if no crop had been
// named, if that helps and leaves the crops due at least `least_due`. It doesn't help a holder
// who's behind, and whose turns are too short to keep up even then.
fn with_first_crop_set_aside(village: Village, agreed: Rota, least_due: Int) -> Rota? {
  claim if result is some(rota) { keeps_the_rules(village, rota) }
  claim if result is some(rota) { holds_nothing_back(village, rota) }
  claim if result is some(rota) { crop_water(village, rota) >= least_due }
  claim if result is some(rota) {
    rota.arrangement.first_crop is none and keeps_the_agreement(village, rota)
  }

  claim if result is some(rota) {
    costs_at_most_a_tenth(village, none, crop_water(village, rota))
      and weighs_water_against_sleep(village, terms_of(rota))
  }

  holder = village.holdings[try village.first_crop].household
  if not night_duty.is_stuck(village, holder, agreed.timetable, duty_in(village, agreed)) {
    return none
  }

  (rota, _) = choose(village, none) catch Unreachable(_) { return none }
  if night_duty.falls_further_behind(village, holder, duty_in(village, rota)) { return none }
  outcome = Outcome(village, rota)
  helps = outcome.unevenness < night_duty.unevenness(village, agreed.timetable)
  if helps and outcome.due_to_crops >= least_due { rota } else { none }
}

// What this rota would add to each household's `worked` lines, once its pond nights were handed
// out.
fn duty_in(village: Village, rota: Rota) -> List<Size> {
  pond_duty.total_minutes(village, rota.timetable, pond_duty.hand_out(village, rota.timetable))
}

// The plots keep their order from head to tail, as a ring, and the cycle begins at whichever of
// them spreads the night work most evenly. If that still leaves households well behind with their
// nights, their turns are moved to dusk. Neither may cost the crops more than a tenth of the most
// that any beginning would bring them, with the outlets or without. A first crop stays ahead of all
// that.
//
// Returns the rota, and the least that the crops may be due.
fn choose(village: Village, first_crop: Size?) -> (Rota, Int) {
  claim if succeeds { keeps_the_rules(village, result.0) }
  claim if succeeds { holds_nothing_back(village, result.0) }
  claim if succeeds { result.0.arrangement.first_crop == first_crop }
  claim if succeeds { crop_water(village, result.0) >= result.1 }
  claim if succeeds { costs_at_most_a_tenth(village, first_crop, result.1) }
  claim if succeeds { weighs_water_against_sleep(village, terms_of(result.0)) }

  OutletChoice { terms, starts: all_starts, least_due } = outlet_choice.choose(village, first_crop)
  starts = all_starts.filter(start => start.outcome.due_to_crops >= least_due)

  prove all_starts.is_empty() or not starts.is_empty()
  rotated = plan_from(village, terms, best_start(starts)?.place else 0)
  prove crop_water(village, rotated) >= least_due

  // A call-out shares the nights that have to be worked, so there's none if the days are enough.
  if Outcome(village, rotated).is_done_by_day() { return (rotated, least_due) }
  (with_call_outs(village, rotated, starts, least_due), least_due)
}

// Calls the overdue plots out together. That may cost too much, or not reach them all, so a
// household that's left with under an hour of the night then has each of its plots tried alone.
fn with_call_outs(village: Village, rotated: Rota, starts: [Start], least_due: Int) -> Rota {
  proved require may_replace(village, rotated, rotated, least_due)
  proved require are_affordable(village, rotated, starts, least_due)
  claim if succeeds { may_replace(village, result, rotated, least_due) }

  first_crop = rotated.arrangement.first_crop
  overdue = night_duty.overdue_plots(village, rotated.timetable, first_crop)
  var best = copy rotated
  if with_call_out(village, rotated, overdue, least_due, to_beat: rotated) is some(moved) {
    best = unless_outdone(village, moved, starts)
  }

  // Calling one household out can spare another, so this goes on until none is left to try.
  var untried = night_duty.plots_behind(village, first_crop)
  loop {
    invariant may_replace(village, best, rotated, least_due)

    spared = untried.filter(plot => minutes_out(village, best, plot) < minutes_per_hour)
    untried.retain(plot => not spared.has(plot))
    tried = parallel.map(spared, plot => {
      moved = try with_call_out(village, rotated, [plot], least_due, to_beat: best)
      is_out = minutes_out(village, moved, plot) > minutes_out(village, best, plot)
      if is_out { some(moved) } else { none }
    })

    better = tried.filter_map(moved => moved)
    evenest = better.min_by(moved => night_duty.unevenness(village, moved.timetable)) else break
    best = unless_outdone(village, evenest, starts)
  }

  best
}

// The rota keeps every rule, with the same first crop and outlets as `rotated`.
spec fn may_replace(village: Village, rota: Rota, rotated: Rota, least_due: Int) -> Bool {
  keeps_the_rules(village, rota)
    and holds_nothing_back(village, rota)
    and crop_water(village, rota) >= least_due
    and terms_of(rota) == terms_of(rotated)
}

// With this rota's first crop and outlets, each start makes the crops due at least `least_due`.
spec fn are_affordable(village: Village, rota: Rota, starts: [Start], least_due: Int) -> Bool {
  every start in starts {
    crop_water_from(village, terms_of(rota), start.place) >= least_due
  }
}

// Beginning at another plot may even the nights out as well as a call-out, and cost less water.
fn unless_outdone(village: Village, moved: Rota, starts: [Start]) -> Rota {
  proved require keeps_the_rules(village, moved) and holds_nothing_back(village, moved)
  claim if succeeds {
    every least_due: Int {
      if crop_water(village, moved) >= least_due
          and are_affordable(village, moved, starts, least_due) {
        may_replace(village, result, moved, least_due)
      }
    }
  }

  by_moving = Outcome(village, moved)
  cheaper = starts.filter(start => start.outcome.outdoes(by_moving))
  instead = best_start(cheaper) else return moved
  plan_from(village, terms_of(moved), instead.place)
}

// The night work on crops that a rota gives to this plot's holder.
fn minutes_out(village: Village, rota: Rota, plot: Size) -> Size {
  night_duty.minutes_by_household(village, rota.timetable)[village.holdings[plot].household]
}

// The rota with these plots' turns moved to dusk, if that makes the nights more even than in
// `to_beat` and leaves the crops due at least `least_due`.
fn with_call_out(
  village: Village,
  rotated: Rota,
  from_dusk: [Size],
  least_due: Int,
  to_beat: Rota,
) -> Rota? {
  proved require every plot in 0..village.holdings.size { rotated.arrangement.order.has(plot) }
  claim if result is some(rota) { may_replace(village, rota, rotated, least_due) }

  first_out = try from_dusk.first()
  unevenness = night_duty.unevenness(village, to_beat.timetable)

  // They wait behind the other crops, so that they don't have their water before dusk.
  order = rotated.arrangement.order.sorted_by(plot => (village.is_pond(plot), from_dusk.has(plot)))

  // How early is early enough depends on which ditches are wet by then.
  var best: Rota? = none
  for hours_early in 0..=night_duty.most_hours_early(village, first_out) {
    proposed = Arrangement { ..rotated.arrangement, order, from_dusk: copy from_dusk, hours_early }
    moved = worth.plan_in_order(village, proposed) catch OutOfTime(_) { continue }
    outcome = Outcome(village, moved)
    if outcome.due_to_crops < least_due or outcome.unevenness >= unevenness { continue }
    if minutes_out(village, moved, first_out) > minutes_out(village, to_beat, first_out) {
      return moved
    }

    best = best else moved
  }

  best
}
