import ./layout { Arrangement, OutOfTime }
import ./samples { Sketch, afternoon_channel, ditch, field, pond_with_outlet, steady_channel }
import ./tally

test "the ceiling allows for seepage" {
  var place = Village(steady_channel())
  place.add_ditch(ditch("Leaky", 60, drain: 60, seepage: 500))
  place.add_plot(field("Near"), "Dolma")
  place.add_plot(field("Far"), "Tashi", "Leaky")
  expect ceiling(place) == 288_000_000
}

test "the ceiling allows for filling a ditch each day, less what drains from it" {
  var place = Village(afternoon_channel(days: 3))
  place.add_ditch(ditch("Long", 500, drain: 50))
  place.add_plot(field("Peas"), "Dolma", "Long")
  expect ceiling(place) == 3 * 150 * 600_000
}

test "the ceiling leaves out a flood that's over before the ditch is full" {
  var stream = afternoon_channel()
  stream.flow_by_hour[11] = 10_000_000
  var place = Village(stream)
  place.add_ditch(ditch("Long", 60))
  place.add_plot(field("Peas"), "Dolma", "Long")

  // The count allows for a filling in each of the nine weak hours, and still falls far short of it.
  expect ceiling(place) == 9 * 540 * 600_000
}

test "the ceiling is no higher than it takes to meet every need" {
  var place = Village(steady_channel())
  place.add_plot(field("Herbs", share: 2, liters: 600), "Nunnery")
  expect ceiling(place) == 300_000
}

test "the ceiling counts what a pond can spare, as far as its outlet and its crops allow" {
  for (outflow, source, liters) in [
    (10, "Upper", 864_000),
    (1, "Upper", 475_200),
    (10, "Lower", 432_000),
  ] {
    var place = Village(steady_channel())
    place.add_ditch(ditch("Upper", 1, drain: 1))
    place.add_ditch(ditch("Lower", 1, drain: 1))
    place.add_plot(field("Barley"), "Dolma")
    place.add_plot(field("Peas"), "Tashi", "Upper")
    place.add_plot(pond_with_outlet("Zing", room: 9_000_000, outflow), "Nunnery", source)
    place.set_stored(2, 9_000_000_000)
    expect ceiling(place) == liters * 1000
  }
}

test "the ceiling allows for a ditch carrying the water of an outlet above it" {
  var place = Village(afternoon_channel())
  place.add_ditch(ditch("Long", 300, drain: 0, seepage: 500))
  place.add_plot(field("Peas"), "Dolma", "Long")
  place.add_plot(pond_with_outlet("Zing", room: 9_000_000, outflow: 30), "Nunnery")
  place.set_stored(1, 9_000_000_000)

  // One filling carries 300 minutes of 1,200 L. The count allows for a second, which leaves none of
  // the channel's water, and for the outlet's 900 L in each minute that the channel runs.
  expect ceiling(place) == 600 * 900_000
}

test "the ceiling doesn't count one pond's water toward another" {
  var place = Village(steady_channel())
  place.add_plot(pond_with_outlet("Zing", room: 100_000_000_000, outflow: 10_000), "Nunnery")
  place.add_plot(pond_with_outlet("Tso", room: 100_000_000_000), "Nunnery")
  place.set_stored(0, 100_000_000_000_000)
  expect ceiling(place) == 864_000_000
}

type Nudge = Int where 0 <= it <= 100

test "nothing above the ceiling fits, in any order, unless it only meets every need" (
  sketch: Sketch,
  first: samples.Small,
  quiet_nights: samples.Small,
  percent: Nudge,
) {
  set_time_limit(120s)
  place = each(sketch, sketch.on_afternoon_water(), sketch.with_useful_ponds()).village()
  highest = ceiling(place)
  if place.holdings.all(holding => tally.has_its_need(holding.plot, highest)) { return }

  plots = place.plots_head_to_tail()
  order = plots[first % plots.size..] + plots[..first % plots.size]
  arrangement = Arrangement { order, quiet_nights: each(0, quiet_nights) }
  level = highest + 1 + each(0, highest * percent / 100)
  dues = place.holdings.map(holding => shares.due(holding.plot, level))
  expect layout.lay_out(place, dues, arrangement) fails OutOfTime { .. }
}
