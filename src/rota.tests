import ./samples { Sketch, ditch, field, steady_channel }

// What each plot receives in the village's next rota.
fn liters(place: Village) -> List<Int> {
  rota = plan(place)
  List.filled_by(place.holdings.size, plot => rota.timetable.received_by(plot) / 1000)
}

test "a shortage is shared by the weights" {
  var place = Village(steady_channel())
  place.add_plot(field("Peas", share: 1), "Dolma")
  place.add_plot(field("Barley", share: 3), "Tashi")
  expect liters(place) == [216_000, 648_000]
}

test "the whole village bears the filling and seepage of a far ditch" {
  var place = Village(steady_channel())
  place.add_ditch(ditch("Long", 240, seepage: 500))
  place.add_plot(field("Near"), "Dolma")
  place.add_plot(field("Far"), "Tashi", "Long")

  // Of the 1,200 minutes that are left, the far plot needs two for each of the near one's.
  expect liters(place) == [240_000, 240_000]
}

test "what one plot doesn't need goes to the others" {
  var place = Village(steady_channel())
  place.add_plot(field("Herbs", share: 5, liters: 54_000), "Nunnery")
  place.add_plot(field("Peas", share: 1), "Dolma")
  place.add_plot(field("Barley", share: 2), "Tashi")
  expect liters(place) == [54_000, 270_000, 540_000]
}

test "when every need is met, the rest of the cycle is idle" {
  var place = Village(steady_channel())
  place.add_plot(field("Herbs", liters: 6000), "Nunnery")
  expect liters(place) == [6000]
  expect plan(place).timetable.slots.last()?.use == :idle
}

test "a village with no plots is idle throughout" {
  expect plan(Village(steady_channel())).timetable.slots.map(slot => (slot.end, slot.use))
    == [(1440, :idle)]
}

test "a plot that the water can't reach is named, and not left out" {
  var place = Village(steady_channel())
  place.add_ditch(ditch("Long", 1440))
  place.add_plot(field("Near"), "Dolma")
  place.add_plot(field("Far"), "Tashi", "Long")
  expect plan(place) fails Unreachable { plot: "Far" }
}

test "every plot gets its due to within a minute's flow, out of water that came" (sketch: Sketch) {
  set_time_limit(120s)
  place = sketch.village()
  rota = plan(place) catch Unreachable(_) { return }
  minute_at_peak = (place.channel.flow_by_hour.max() else 0) * 60
  var total = 0
  for at, holding in place.holdings {
    due = min(rota.level * holding.plot.share, holding.plot.need else Int.max_value())
    expect due <= rota.timetable.received_by(at) <= due + minute_at_peak
    total += rota.timetable.received_by(at)
  }

  expect total <= place.channel.flow_by_hour.sum() * 3600 * place.channel.days
}
