// Moves the turns of households that are behind with their nights to dusk. `rotated` is the rota
// for the best order of the ring, which every call-out begins from.
import parallel
import ./layout { Arrangement, OutOfTime }
import ./night_duty
import ./outcome { Outcome }
import ./reach
import ./ring { Start, best_start, crop_water_from, plan_from, terms_of }
import ./rota { Rota }
import ./rota_rules { crop_water, keeps_the_rules }
import ./village { Village }
import ./worth { holds_nothing_back }

// The rota keeps every rule, with the same first crop and outlets as `rotated`.
spec fn may_replace(village: Village, rota: Rota, rotated: Rota, least_due: Int) -> Bool {
  keeps_the_rules(village, rota)
    and holds_nothing_back(village, rota)
    and crop_water(village, rota) >= least_due
    and terms_of(rota) == terms_of(rotated)
}

// With this rota's first crop and outlets, each start makes the crops due at least `least_due`.
spec fn are_affordable(village: Village, rota: Rota, starts: [Start], least_due: Int) -> Bool {
  every start in starts {
    crop_water_from(village, terms_of(rota), start.place) >= least_due
  }
}

// Calls the overdue plots out together. That may cost too much, or not reach them all, so a
// household that's left with under an hour of the night then has each of its plots tried alone.
pub fn with_call_outs(village: Village, rotated: Rota, starts: [Start], least_due: Int) -> Rota {
  proved require may_replace(village, rotated, rotated, least_due)
  proved require are_affordable(village, rotated, starts, least_due)
  claim if succeeds { may_replace(village, result, rotated, least_due) }

  first_crop = rotated.arrangement.first_crop
  overdue = night_duty.overdue_plots(village, rotated.timetable, first_crop)
  var best = copy rotated
  if with_call_out(village, rotated, overdue, least_due, to_beat: rotated) is some(moved) {
    best = unless_outdone(village, moved, starts)
  }

  // Calling one household out can spare another, so this goes on until none is left to try.
  var untried = night_duty.plots_behind(village, first_crop)
  loop {
    invariant may_replace(village, best, rotated, least_due)

    spared = untried.filter(plot => minutes_out(village, best, plot) < night_duty.enough_minutes)
    untried.retain(plot => not spared.has(plot))
    tried = parallel.map(spared, plot => {
      moved = try with_call_out(village, rotated, [plot], least_due, to_beat: best)
      is_out = minutes_out(village, moved, plot) > minutes_out(village, best, plot)
      if is_out { some(moved) } else { none }
    })

    better = tried.filter_map(moved => moved)
    evenest = better.min_by(moved => night_duty.unevenness(village, moved.timetable)) else break
    best = unless_outdone(village, evenest, starts)
  }

  best
}

// The rota with these plots' turns moved to dusk, if that makes the nights more even than in
// `to_beat` and leaves the crops due at least `least_due`.
fn with_call_out(
  village: Village,
  rotated: Rota,
  from_dusk: [Size],
  least_due: Int,
  to_beat: Rota,
) -> Rota? {
  proved require every plot in 0..village.holdings.size { rotated.arrangement.order.has(plot) }
  claim if result is some(rota) { may_replace(village, rota, rotated, least_due) }

  first_out = try from_dusk.first()
  unevenness = night_duty.unevenness(village, to_beat.timetable)

  // They wait behind the other crops, so that they don't have their water before dusk.
  order = rotated.arrangement.order.sorted_by(plot => (village.is_pond(plot), from_dusk.has(plot)))
  var proposed = Arrangement { ..rotated.arrangement, order, from_dusk: copy from_dusk }

  // How early is early enough depends on which ditches are wet by then.
  var best: Rota? = none
  for hours_early in 0..=reach.most_hours_early(village, first_out) {
    proposed.hours_early = hours_early
    moved = worth.plan_in_order(village, proposed) catch OutOfTime(_) { continue }
    outcome = Outcome(village, moved)
    if outcome.due_to_crops < least_due or outcome.unevenness >= unevenness { continue }
    if minutes_out(village, moved, first_out) > minutes_out(village, to_beat, first_out) {
      return moved
    }

    best = best else moved
  }

  best
}

// Beginning at another plot may even the nights out as well as a call-out, and cost less water.
fn unless_outdone(village: Village, moved: Rota, starts: [Start]) -> Rota {
  proved require keeps_the_rules(village, moved) and holds_nothing_back(village, moved)
  claim if succeeds {
    every least_due: Int {
      if crop_water(village, moved) >= least_due
          and are_affordable(village, moved, starts, least_due) {
        may_replace(village, result, moved, least_due)
      }
    }
  }

  by_moving = Outcome(village, moved)
  cheaper = starts.filter(start => start.outcome.outdoes(by_moving))
  instead = best_start(cheaper) else return moved
  plan_from(village, terms_of(moved), instead.place)
}

// The night work on crops that a rota gives to this plot's holder.
fn minutes_out(village: Village, rota: Rota, plot: Size) -> Size {
  night_duty.minutes_by_household(village, rota.timetable)[village.holdings[plot].household]
}
