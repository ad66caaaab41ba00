import ./layout { Arrangement, OutOfTime }
import ./samples { Sketch, afternoon_channel, ditch, field, steady_channel }

test "the ceiling allows for seepage" {
  var place = Village(steady_channel())
  place.add_ditch(ditch("Leaky", 60, drain: 60, seepage: 500))
  place.add_plot(field("Near"), "Dolma")
  place.add_plot(field("Far"), "Tashi", "Leaky")
  expect ceiling(place) == 288_000_000
}

test "the ceiling allows for filling a ditch each day, less what drains from it" {
  var place = Village(afternoon_channel(days: 3))
  place.add_ditch(ditch("Long", 500, drain: 50))
  place.add_plot(field("Peas"), "Dolma", "Long")
  expect ceiling(place) == 3 * 150 * 600_000
}

test "the ceiling leaves out a flood that's over before the ditch is full" {
  var stream = afternoon_channel()
  stream.flow_by_hour[11] = 10_000_000
  var place = Village(stream)
  place.add_ditch(ditch("Long", 60))
  place.add_plot(field("Peas"), "Dolma", "Long")

  // The count allows for a filling in each of the nine weak hours, and still falls far short of it.
  expect ceiling(place) == 9 * 540 * 600_000
}

test "the ceiling is no higher than it takes to meet every need" {
  var place = Village(steady_channel())
  place.add_plot(field("Herbs", share: 2, liters: 600), "Nunnery")
  expect ceiling(place) == 300_000
}

type Nudge = Int where 0 <= it <= 100

test "nothing above the ceiling fits, in any order, unless it only meets every need" (
  sketch: Sketch,
  first: samples.Small,
  quiet_nights: samples.Small,
  percent: Nudge,
) {
  set_time_limit(120s)
  place = each(sketch, sketch.on_afternoon_water()).village()
  highest = ceiling(place)
  if place.holdings.all(
    holding => holding.plot.need is some(need) and need <= highest * holding.plot.share
  ) {
    return
  }

  plots = place.plots_head_to_tail()
  order = plots[first % plots.size..] + plots[..first % plots.size]
  arrangement = Arrangement { order, quiet_nights: each(0, quiet_nights) }
  level = highest + 1 + each(0, highest * percent / 100)
  dues = place.holdings.map(holding => shares.due(holding.plot, level))
  expect layout.lay_out(place, dues, arrangement) fails OutOfTime { .. }
}
