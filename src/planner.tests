import ./channel { Channel }
import ./ground
import ./plans { best_of, liters, ring_rotas, spans, spans_in }
import ./rota { carry_forward }
import ./samples { Sketch, afternoon_channel, ditch, field, pond, pond_with_outlet, steady_channel }
import ./tally { crops_have_their_needs, dark_minutes, due_to_crops, nights_out, spread_after }
import ./village { Share }

test "a shortage is shared by the weights" {
  var place = Village(steady_channel())
  place.add_plot(field("Peas", share: 1), "Dolma")
  place.add_plot(field("Barley", share: 3), "Tashi")
  expect liters(place) == [216_000, 648_000]
}

test "the whole village bears the filling and seepage of a far ditch" {
  var place = Village(steady_channel())
  place.add_ditch(ditch("Long", 240, seepage: 500))
  place.add_plot(field("Near"), "Dolma")
  place.add_plot(field("Far"), "Tashi", "Long")

  // Of the 1,200 minutes that are left, the far plot needs two for each of the near one's.
  expect liters(place) == [240_000, 240_000]
}

test "what one plot doesn't need goes to the others" {
  var place = Village(steady_channel())
  place.add_plot(field("Herbs", share: 5, liters: 54_000), "Nunnery")
  place.add_plot(field("Peas", share: 1), "Dolma")
  place.add_plot(field("Barley", share: 2), "Tashi")
  expect liters(place) == [54_000, 270_000, 540_000]
}

test "when every need is met, the rest of the cycle is idle" {
  var place = Village(steady_channel())
  place.add_plot(field("Herbs", liters: 6000), "Nunnery")
  expect liters(place) == [6000]
  expect plan(place).timetable.slots.last()?.use == :idle
}

test "a village with no plots is idle throughout" {
  expect plan(Village(steady_channel())).timetable.slots.map(slot => (slot.end, slot.use))
    == [(1440, :idle)]
}

test "a plot that the water can't reach is named, and not left out" {
  var place = Village(steady_channel())
  place.add_ditch(ditch("Long", 1440))
  place.add_plot(field("Near"), "Dolma")
  place.add_plot(field("Far"), "Tashi", "Long")
  expect plan(place) fails Unreachable { plot: "Far" }
}

test "every plot gets its due to within a minute's flow, out of water that came" (sketch: Sketch) {
  set_time_limit(120s)
  place = each(sketch, sketch.with_useful_ponds()).village()
  rota = plan(place) catch Unreachable(_) { return }
  minute_at_peak = ground.minute_at_peak(place)
  var total = 0
  for at, holding in place.holdings {
    due = tally.due(holding.plot, rota.level)
    if rota.pond_accounts.first_where(account => account.pond == at) is some(account) {
      expect due <= account.ends_with() <= (holding.plot.need else never)
      total += account.ends_with() + account.spills - holding.stored
    } else {
      expect due <= rota.timetable.received_by(at) <= due + minute_at_peak
      total += rota.timetable.received_by(at)
    }
  }

  expect total <= place.channel.flow_by_hour.sum() * 3600 * place.channel.days
}

test "a channel that never runs is reported" {
  var place = Village(Channel { ..steady_channel(), flow_by_hour: [0; 24] })
  place.add_plot(field("Peas"), "Dolma")
  expect plan(place) fails Unreachable { plot: "Peas" }
}

type HoursAfterDusk = Int where 1 <= it <= 4
type HalfOfFilling = Int where 1 <= it <= 120

test "a household far behind is out at night, however long its ditches, if the water allows" (
  hours: HoursAfterDusk,
  upper: HalfOfFilling,
  spur: HalfOfFilling,
) {
  var stream = afternoon_channel(days: each(3..6))
  for hour in 20..20 + hours { stream.flow_by_hour[hour] = 10_000 }

  var place = Village(stream)
  place.add_ditch(ditch("Upper", upper))
  place.add_ditch(ditch("Spur", spur), "Upper")
  place.add_plot(field("Barley", share: 6), "Dolma")
  share: Share = each(3, 6)
  place.add_plot(field("Oats", share), "Padma")
  place.add_plot(field("Peas"), "Tashi", "Spur")
  place.add_plot(pond("Zing", share: 3), "Nunnery")
  place.add_night_minutes(0, 6000)
  place.add_night_minutes(1, 1000 * share)
  if night_duty.minutes_by_household(place, plan(place).timetable)[2] > 0 { return }

  // It stays in only if there's a way to call it out, and each way costs over a tenth of the water.
  orders: List<List<Size>> = [[0, 1, 2, 3], [1, 2, 0, 3], [2, 0, 1, 3]]
  most = orders
      .map(order => due_to_crops(place, worth.plan_in_order(place, Arrangement { order })))
      .max()
    else never
  order = plan(place).arrangement.order.sorted_by(plot => (plot == 3, plot == 2))
  var ways = 0
  for hours_early in 0..=night_duty.most_hours_early(place, 2) {
    moved = worth.plan_in_order(place, Arrangement { order, from_dusk: [2], hours_early })
    if night_duty.minutes_by_household(place, moved.timetable)[2] == 0 { continue }
    expect 10 * due_to_crops(place, moved) < 9 * most
    ways += 1
  }

  expect ways > 0
}

test "the other crops follow the first as a ring, and take the nights in turn" {
  var place = Village(steady_channel())
  for name in ["Barley", "Herbs", "Peas", "Oats"] { place.add_plot(field(name), "{name}'s holder") }
  place.set_first_crop("Herbs")
  for expected in [[1, 0, 2, 3], [1, 2, 3, 0], [1, 3, 0, 2]] {
    rota = plan(place)
    expect spans(place).map(span => span.0) == expected
    carry_forward(edit place, rota)
  }
}

// Herbs has the whole of the first night, and in the ring's orders Barley has the second.
test "a household that's called out waits for the first crop, and has the next night" {
  var place = Village(steady_channel(days: 3))
  place.add_plot(field("Barley", share: 7), "Dolma")
  place.add_plot(field("Peas", share: 1), "Tashi")
  place.add_plot(field("Herbs", share: 7), "Nunnery")
  place.add_plot(pond("Zing", share: 3), "Nunnery")
  place.set_first_crop("Herbs")
  place.add_night_minutes(0, 6000)
  place.add_night_minutes(2, 5600)
  expect spans(place)
    == [(2, 0, 1680), (0, 1680, 2280), (1, 2280, 2520), (0, 2520, 3600), (3, 3600, 4320)]
}

// The water runs for three hours and then for one, and only the three can fill Long.
test "there's no rota if the plots can't all be reached behind the first crop" {
  var stream = Channel { ..steady_channel(), flow_by_hour: [0; 24] }
  for hour in [6, 7, 8, 12] { stream.flow_by_hour[hour] = 10_000 }
  var place = Village(stream)
  place.add_ditch(ditch("Long", 170))
  place.add_ditch(ditch("Short", 20))
  place.add_plot(field("Barley"), "Dolma", "Long")
  place.add_plot(field("Herbs"), "Nunnery", "Short")
  expect liters(place) == [6000, 6000]

  place.set_first_crop("Herbs")
  expect plan(place) fails Unreachable { plot: "Barley" }
}

// The water runs from 18:00 to 02:00, and Long is full at 20:30 at the earliest.
test "the first crop doesn't wait out a quiet night to begin, and the nights after it are quiet" {
  var stream = Channel { ..steady_channel(days: 3), flow_by_hour: [0; 24] }
  for hour in 18..26 { stream.flow_by_hour[hour % 24] = 10_000 }
  var place = Village(stream)
  place.add_ditch(ditch("Long", 150))
  place.add_plot(field("Barley", liters: 450 * 600), "Dolma")
  place.add_plot(field("Herbs", liters: 60 * 600), "Nunnery", "Long")
  place.set_first_crop("Herbs")
  expect spans(place) == [(1, 870, 930), (0, 930, 1200), (0, 2160, 2280), (0, 3600, 3660)]
}

// The first minute in which the plot can be watered, found a minute at a time.
fn soonest_water(place: Village, plot: Size) -> Int? {
  filling = tally.minutes_to_reach(place, plot)
  var running = 0
  for minute in 0..place.channel.days * 1440 {
    running = if ground.brought(place, minute) > 0 { running + 1 } else { 0 }
    if running > filling { return minute }
  }

  none
}

test "the first crop begins as soon as it can, and is done before any other crop" (
  drawn: Sketch,
  choice: samples.Small,
) {
  set_time_limit(120s)
  sketch = Sketch { ..drawn, first_crop: choice }
  var place = each(sketch, sketch.on_afternoon_water(), sketch.with_useful_ponds()).village()
  first = place.first_crop else return
  holder = place.holdings[first].household
  if place.households.size > 1 {
    place.add_night_minutes((holder + 1) % place.households.size, each(0, 6000))
  }

  rota = plan(place) catch Unreachable(_) { return }
  if rota.arrangement.first_crop is none {
    // It's set aside only after some night work, and for nights that are more even.
    expect place.households.any(household => household.night_minutes > 0)
    expect spread_after(place, rota) < spread_after(place, choose(place, first).0) + 1e-6
    return
  }

  turns = spans_in(rota).filter(span => not place.is_pond(span.0))
  expect turns[0].0 == first and turns[0].1 == soonest_water(place, first)
  expect turns.map(span => span.0 != first).is_sorted()
  dusks = List.filled_by(place.channel.days, day => day * 1440 + place.channel.daylight_minutes())
  expect rota.arrangement.early_nights == dusks.count(dusk => dusk <= turns[0].1)

  // Apart from any that are called out, the rest go once round the ring from head to tail.
  ring = place.plots_head_to_tail().filter(plot => plot != first and not place.is_pond(plot))
  if not rota.arrangement.from_dusk.is_empty() or ring.is_empty() { return }
  var followed = turns.filter_map(span => ring.find(span.0))
  followed.dedup()
  expect followed == List.filled_by(ring.size, at => (followed[0] + at) % ring.size)
}

// The crops of households that are over a night behind the busiest, share for share.
fn crops_far_behind(place: Village) -> List<Size> {
  held = tally.crop_shares(place)
  night = 1440 - place.channel.daylight_minutes()
  List.filled_by(place.holdings.size, plot => Size(plot)).filter(plot => {
    ours = place.holdings[plot].household
    not place.is_pond(plot) and any other, household in place.households {
      held[other] > 0
        and household.night_minutes * held[ours]
          > (place.households[ours].night_minutes + night) * held[other]
    }
  })
}

test "a household far behind isn't spared if calling out one of its plots would do better" {
  set_time_limit(120s)
  var place = samples.everyday_village(each(0..500))
  for _ in 0..4 {
    chosen = plan(place) catch Unreachable(_) { return }
    if crops_have_their_needs(place, chosen) and nights_out(place, chosen) == 0 { return }
    (first_crop, opens_outlets) = (chosen.arrangement.first_crop, chosen.arrangement.opens_outlets)
    minutes = night_duty.minutes_by_household(place, chosen.timetable)

    // Call-outs are made from the best order of the ring, and the tenth is of the better way.
    ring = ring_rotas(place, first_crop, opens_outlets)
    most = best_of(place, ring_rotas(place, first_crop, not opens_outlets) + copy ring).0
    affordable = ring.filter(rota => 10 * due_to_crops(place, rota) >= 9 * most)
    starts = List.filled_by(affordable.size, at => {
      Start { place: at, outcome: Outcome(place, affordable[at]) }
    })

    usual = affordable[best_start(starts)?.place else never].arrangement.order
    for plot in crops_far_behind(place) {
      household = place.holdings[plot].household
      if plot == first_crop or minutes[household] >= 60 { continue }
      order = usual.sorted_by(other => (place.is_pond(other), other == plot))
      for hours_early in 0..=night_duty.most_hours_early(place, plot) {
        proposed = Arrangement { order, first_crop, from_dusk: [plot], hours_early, opens_outlets }
        moved = worth.plan_in_order(place, proposed) catch OutOfTime(_) { continue }
        if night_duty.minutes_by_household(place, moved.timetable)[household] > minutes[household] {
          expect 10 * due_to_crops(place, moved) < 9 * most
            or spread_after(place, chosen) < spread_after(place, moved) + 1e-6
        }
      }
    }

    carry_forward(edit place, chosen)
  }
}
