// Giving everybody almost nothing would be fair too, and so would refusing to plan. These tests say
// that the water is used, whatever the flow does and whether or not the nights are quiet.
import ./ground { brought, is_dark }
import ./layout { Arrangement }
import ./planner
import ./rota { Rota }
import ./samples { PlotSketch, Sketch, Spell }
import ./tally { due, held_after, minutes_to_reach }
import ./village { Holding, Village }

fn is_quiet(place: Village, plan: Arrangement, minute: Int) -> Bool {
  is_dark(place, minute) and plan.early_nights <= minute / 1440 < plan.quiet_nights
}

// The cycle, cut wherever a turn may have to stop: at a dry hour, at each end of a quiet night, and
// when somebody is called out. It leaves out the dry hours.
fn stretches(place: Village, plan: Arrangement) -> List<(Int, Int)> {
  var all = List<(Int, Int)>()
  for start in 0..place.channel.days * 1440 by 60 {
    if brought(place, start) == 0 { continue }
    if edit all.last() is some(last) and last.1 == start {
      due_out = start + plan.hours_early * 60
      is_dusk = is_dark(place, due_out) and not is_dark(place, due_out - 1)
      is_the_day = start / 1440 == plan.quiet_nights
        or (start / 1440 > plan.quiet_nights and plan.first_crop is not none)
      is_call_out = is_dusk and is_the_day and not plan.from_dusk.is_empty()
      if not is_call_out and is_quiet(place, plan, start) == is_quiet(place, plan, start - 1) {
        last.1 += 60
        continue
      }
    }

    all.push((start, start + 60))
  }

  all
}

// The plan of a later cycle, in which one household has been out far more than the rest.
fn with_history(take place: Village, has_history: Bool) -> Village {
  if has_history and not place.households.is_empty() { place.add_night_minutes(0, 100_000_000) }
  place
}

test "while a plot waits, water is idle only if there's no time to fill its ditches" (
  sketch: Sketch,
  has_history: Bool,
) {
  set_time_limit(120s)
  place = with_history(sketch.village(), has_history)
  planned = planner.plan(place) catch rota.Unreachable(_) { return }
  slots = planned.timetable.slots
  for (start, end) in stretches(place, planned.arrangement) {
    for at, idle in slots {
      from = max(idle.start, start)
      if idle.use != :idle or from >= min(idle.end, end) { continue }
      waiting = slots.filter_map(slot => {
        if slot.start > from and slot.use is :watering(turn) { some(turn.plot) } else { none }
      })

      // Crops keep their order, and so do ponds, so one that can't begin holds up its own kind.
      // One with an outlet may have its due for now, and its later turn only because it lets out.
      held = held_after(place, slots[..at])
      ponds = waiting.filter(
        plot => place.is_pond(plot) and held[plot] < due(place.holdings[plot].plot, planned.level)
      )
      is_quiet_now = is_quiet(place, planned.arrangement, from)
      crops = waiting.filter(plot => not place.is_pond(plot) and not is_quiet_now)
      for line in [crops, ponds] {
        longest = line.map(plot => minutes_to_reach(place, plot)).max() else continue
        expect longest >= end - from
      }
    }
  }
}

test "spare water is idle only if no pond with an outlet has room and can be reached" (
  sketch: Sketch,
) {
  set_time_limit(120s)
  useful = sketch.with_useful_ponds()
  place = each(sketch, useful, in_drought(useful)).village()
  planned = planner.plan(place) catch rota.Unreachable(_) { return }
  slots = planned.timetable.slots
  for at, slot in slots {
    if slot.use != :idle { continue }
    held = held_after(place, slots[..at])
    crops_wait =
      slots[at..].any(later => later.use is :watering(turn) and not place.is_pond(turn.plot))
    for (start, end) in stretches(place, planned.arrangement) {
      from = max(slot.start, start)
      if from >= min(slot.end, end) { continue }
      if not crops_wait and not is_quiet(place, planned.arrangement, from) { continue }
      for pond, holding in place.holdings {
        if holding.plot.outlet is none or holding.plot.need == held[pond] { continue }
        expect minutes_to_reach(place, pond) >= end - from
      }
    }
  }
}

// Whether the channel is sure to bring every plot its due at this level, by counting water alone.
// It allows for the longest filling at both ends of each stretch, and for each plot's own filling
// and last minute at the peak flow. With no ditches, that's only a minute for each plot.
fn is_sure_to_fit(place: Village, open: [(Int, Int)], level: Int) -> Bool {
  longest = List.filled_by(place.holdings.size, plot => minutes_to_reach(place, plot)).max() else 0
  var usable = 0
  for (start, end) in open {
    for minute in start + longest..end - longest { usable += brought(place, minute) }
  }

  flows = place.channel.flow_by_hour.filter(flow => flow > 0).map(flow => flow * 60)
  peak = flows.max() else return false
  var wanted = 0.0
  for plot, holding in place.holdings {
    arriving = flows.map(flow => F64(place.after_seepage(flow, holding.route)) / F64(flow))
    wanted += F64(due(holding.plot, level)) / (arriving.min_by(part => part) else 0.0)
    wanted += F64(peak * (minutes_to_reach(place, plot) + 1))
  }

  wanted <= F64(usable)
}

// The channel is dry but for a spell or two, so that some villages are refused.
fn in_drought(sketch: Sketch) -> Sketch {
  dry = [0, 8, 16].map(hour => Spell { hour, hours: 7, strength: 0 })
  Sketch { ..sketch, spells: dry + copy sketch.spells.first_items(2) }
}

fn goes_short(planned: Rota, plot: Size, holding: Holding) -> Bool {
  has = planned.pond_accounts.first_where(account => account.pond == plot)?.ends_with()
    else planned.timetable.received_by(plot)
  has < (holding.plot.need else Int.max_value())
}

test "a plot goes short, or a village is refused, only if the water isn't there" (
  sketch: Sketch,
  has_history: Bool,
) {
  set_time_limit(120s)
  drawn = each(sketch, Sketch { ..sketch, ditches: [] }, in_drought(sketch))
  place = with_history(drawn.village(), has_history)
  planned = planner.plan(place) catch rota.Unreachable(_) {
    every_night = Arrangement { order: [], quiet_nights: 0 }
    expect not is_sure_to_fit(place, stretches(place, every_night), level: 1)
    return
  }

  for plot, holding in place.holdings {
    if not goes_short(planned, plot, holding) { continue }
    expect not is_sure_to_fit(place, stretches(place, planned.arrangement), planned.level + 1)
    expect place.is_pond(plot) or planned.arrangement.quiet_nights == 0
  }
}

test "a night is worked only if the crops couldn't do without it" (sketch: Sketch) {
  set_time_limit(120s)
  crops = sketch.plots.map(drawn => PlotSketch { ..drawn, kind: :field })
  place = Sketch { ..sketch, plots: crops }.village()
  planned = planner.plan(place) catch rota.Unreachable(_) { return }

  // The nights that it takes to reach a first crop are always worked.
  worked_from = max(planned.arrangement.quiet_nights, planned.arrangement.early_nights)
  if worked_from >= place.channel.days { return }

  fewer = Arrangement { ..planned.arrangement, quiet_nights: worked_from + 1 }
  open = stretches(place, fewer).filter(((start, _)) => not is_quiet(place, fewer, start))

  // No need is above this level, and a plot with no need would take more than the channel brings.
  expect not is_sure_to_fit(place, open, level: 100_000_000_000)
}

// The claims on a whole rota let a plot's gate be shut at any time during its drainage.
test "drainage is let go only by a plot that has its due" (sketch: Sketch, has_history: Bool) {
  set_time_limit(120s)
  place = with_history(each(sketch, sketch.on_afternoon_water()).village(), has_history)
  planned = planner.plan(place) catch rota.Unreachable(_) { return }
  slots = planned.timetable.slots
  for at, slot in slots {
    :watering(turn) = slot.use else continue
    held = held_after(place, slots[..at + 1])[turn.plot]
    plot = place.holdings[turn.plot].plot
    draining_time = turn.drainage.ditches.sum(ditch => place.ditches[ditch].drain_minutes)
    expect turn.drainage.minutes == draining_time or held >= due(plot, planned.level)
  }
}
