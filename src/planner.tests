import ./channel { Channel }
import ./ground
import ./plans { liters, spans, spans_in }
import ./rota { carry_forward }
import ./samples { Sketch, ditch, field, steady_channel }
import ./tally { spread_after }

test "a shortage is shared by the weights" {
  var place = Village(steady_channel())
  place.add_plot(field("Peas", share: 1), "Dolma")
  place.add_plot(field("Barley", share: 3), "Tashi")
  expect liters(place) == [216_000, 648_000]
}

test "the whole village bears the filling and seepage of a far ditch" {
  var place = Village(steady_channel())
  place.add_ditch(ditch("Long", 240, seepage: 500))
  place.add_plot(field("Near"), "Dolma")
  place.add_plot(field("Far"), "Tashi", "Long")

  // Of the 1,200 minutes that are left, the far plot needs two for each of the near one's.
  expect liters(place) == [240_000, 240_000]
}

test "what one plot doesn't need goes to the others" {
  var place = Village(steady_channel())
  place.add_plot(field("Herbs", share: 5, liters: 54_000), "Nunnery")
  place.add_plot(field("Peas", share: 1), "Dolma")
  place.add_plot(field("Barley", share: 2), "Tashi")
  expect liters(place) == [54_000, 270_000, 540_000]
}

test "when every need is met, the rest of the cycle is idle" {
  var place = Village(steady_channel())
  place.add_plot(field("Herbs", liters: 6000), "Nunnery")
  expect liters(place) == [6000]
  expect plan(place).timetable.slots.last()?.use == :idle
}

test "a village with no plots is idle throughout" {
  expect plan(Village(steady_channel())).timetable.slots.map(slot => (slot.end, slot.use))
    == [(1440, :idle)]
}

test "a plot that the water can't reach is named, and not left out" {
  var place = Village(steady_channel())
  place.add_ditch(ditch("Long", 1440))
  place.add_plot(field("Near"), "Dolma")
  place.add_plot(field("Far"), "Tashi", "Long")
  expect plan(place) fails Unreachable { plot: "Far" }
}

test "every plot gets its due to within a minute's flow, out of water that came" (sketch: Sketch) {
  set_time_limit(120s)
  place = each(sketch, sketch.with_useful_ponds()).village()
  rota = plan(place) catch Unreachable(_) { return }
  minute_at_peak = ground.minute_at_peak(place)
  var total = 0
  for at, holding in place.holdings {
    due = tally.due(holding.plot, rota.level)
    if rota.pond_accounts.first_where(account => account.pond == at) is some(account) {
      expect due <= account.ends_with() <= (holding.plot.need else never)
      total += account.ends_with() + account.spills - holding.stored
    } else {
      expect due <= rota.timetable.received_by(at) <= due + minute_at_peak
      total += rota.timetable.received_by(at)
    }
  }

  expect total <= place.channel.flow_by_hour.sum() * 3600 * place.channel.days
}

test "a channel that never runs is reported" {
  var place = Village(Channel { ..steady_channel(), flow_by_hour: [0; 24] })
  place.add_plot(field("Peas"), "Dolma")
  expect plan(place) fails Unreachable { plot: "Peas" }
}

test "the other crops follow the first as a ring, and take the nights in turn" {
  var place = Village(steady_channel())
  for name in ["Barley", "Herbs", "Peas", "Oats"] { place.add_plot(field(name), "{name}'s holder") }
  place.set_first_crop("Herbs")
  for expected in [[1, 0, 2, 3], [1, 2, 3, 0], [1, 3, 0, 2]] {
    rota = plan(place)
    expect spans(place).map(span => span.0) == expected
    carry_forward(edit place, rota)
  }
}

// The water runs for three hours and then for one, and only the three can fill Long.
test "there's no rota if the plots can't all be reached behind the first crop" {
  var stream = Channel { ..steady_channel(), flow_by_hour: [0; 24] }
  for hour in [6, 7, 8, 12] { stream.flow_by_hour[hour] = 10_000 }
  var place = Village(stream)
  place.add_ditch(ditch("Long", 170))
  place.add_ditch(ditch("Short", 20))
  place.add_plot(field("Barley"), "Dolma", "Long")
  place.add_plot(field("Herbs"), "Nunnery", "Short")
  expect liters(place) == [6000, 6000]

  place.set_first_crop("Herbs")
  expect plan(place) fails Unreachable { plot: "Barley" }
}

// The water runs from 18:00 to 02:00, and Long is full at 20:30 at the earliest.
test "the first crop doesn't wait out a quiet night to begin, and the nights after it are quiet" {
  var stream = Channel { ..steady_channel(days: 3), flow_by_hour: [0; 24] }
  for hour in 18..26 { stream.flow_by_hour[hour % 24] = 10_000 }
  var place = Village(stream)
  place.add_ditch(ditch("Long", 150))
  place.add_plot(field("Barley", liters: 450 * 600), "Dolma")
  place.add_plot(field("Herbs", liters: 60 * 600), "Nunnery", "Long")
  place.set_first_crop("Herbs")
  expect spans(place) == [(1, 870, 930), (0, 930, 1200), (0, 2160, 2280), (0, 3600, 3660)]
}

// The first minute in which the plot can be watered, found a minute at a time.
fn soonest_water(place: Village, plot: Size) -> Int? {
  filling = tally.minutes_to_reach(place, plot)
  var running = 0
  for minute in 0..place.channel.days * 1440 {
    running = if ground.brought(place, minute) > 0 { running + 1 } else { 0 }
    if running > filling { return minute }
  }

  none
}

test "the first crop begins as soon as it can, and is done before any other crop" (
  drawn: Sketch,
  choice: samples.Small,
) {
  set_time_limit(120s)
  sketch = Sketch { ..drawn, first_crop: choice }
  var place = each(sketch, sketch.on_afternoon_water(), sketch.with_useful_ponds()).village()
  first = place.first_crop else return
  holder = place.holdings[first].household
  if place.households.size > 1 {
    place.add_night_minutes((holder + 1) % place.households.size, each(0, 6000))
  }

  rota = plan(place) catch Unreachable(_) { return }
  if rota.arrangement.first_crop is none {
    // It's set aside only after some night work, and for nights that are more even.
    expect place.households.any(household => household.night_minutes > 0)
    expect spread_after(place, rota) < spread_after(place, choose(place, first).rota) + 1e-6
    return
  }

  turns = spans_in(rota).filter(span => not place.is_pond(span.0))
  expect turns[0].0 == first and turns[0].1 == soonest_water(place, first)
  expect turns.map(span => span.0 != first).is_sorted()
  dusks = List.filled_by(place.channel.days, day => day * 1440 + place.channel.daylight_minutes())
  expect rota.arrangement.early_nights == dusks.count(dusk => dusk <= turns[0].1)

  // Apart from any that are called out, the rest go once round the ring from head to tail.
  others = tally.ring_of(place).filter(plot => plot != first)
  if not rota.arrangement.from_dusk.is_empty() or others.is_empty() { return }
  var followed = turns.filter_map(span => others.find(span.0))
  followed.dedup()
  expect followed == List.filled_by(others.size, at => (followed[0] + at) % others.size)
}
