// How long the water takes to get through the dry ditches to a plot.
import ./channel { minutes_per_day, minutes_per_hour }
import ./village { Village }

pub fn minutes_to_fill(village: Village, ditches: [Size]) -> Int {
  ditches.sum(ditch => village.ditches[ditch].fill_minutes)
}

// How many nights have begun by the first minute in which the water can reach this plot.
pub fn nights_to_reach(village: Village, plot: Size) -> Size {
  filling = minutes_to_fill(village, village.holdings[plot].route)

  // Every day has the same flows, so a plot that can't be begun on the first is never reached.
  for start in 0..minutes_per_day by minutes_per_hour {
    if start + filling >= village.channel.flows_until(start) { continue }
    return (start + filling - village.channel.daylight_minutes()).floor_div(minutes_per_day) + 1
  }

  0
}

// How long before dusk this plot may have to be called out, if the water would stop before its
// ditches were full. Even if all are dry, that fills them within the night's first hour.
pub fn most_hours_early(village: Village, plot: Size) -> Size {
  dusk = village.channel.daylight_minutes()
  filling = minutes_to_fill(village, village.holdings[plot].route)
  stops_too_soon = dusk < village.channel.flows_until(dusk) <= dusk + filling
  if stops_too_soon { min(filling, dusk) / minutes_per_hour } else { 0 }
}
