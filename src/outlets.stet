// What the ponds' outlets add to one crop's turn. No pond is filled during that turn, so each
// outlet is open from its first minute, until the turn ends or the pond hasn't a minute's outflow
// left.
import ./channel { Milliliters }
import ./timetable { Release }
import ./village { Village }

// An outlet that can run for `minutes`, and what reaches the crop from it in each of them.
pub data Feed { pond: Size, minutes: Size, arriving: Milliliters }

// How many whole minutes this pond's outlet can run for this plot, when the pond has `held`.
pub fn minutes_available(village: Village, pond: Size, held: Milliliters, plot: Size) -> Size {
  outflow = village.holdings[pond].plot.outflow()
  if held >= outflow and village.serves(pond, plot) { held / outflow } else { 0 }
}

// The outlets of these ponds that open for this plot. `held` has an amount for each plot.
pub fn feeds(village: Village, ponds: [Size], held: [Milliliters], plot: Size) -> List<Feed> {
  var all = List<Feed>()
  if village.is_pond(plot) { return all }
  for pond in ponds {
    minutes = minutes_available(village, pond, held[pond], plot)
    if minutes == 0 { continue }
    below = village.holdings[plot].route[village.holdings[pond].route.size..]
    arriving = village.after_seepage(village.holdings[pond].plot.outflow(), below)
    all.push(Feed { pond, minutes, arriving })
  }

  all
}

// What leaves the pond in a turn of this many minutes.
pub fn Feed.release(self, village: Village, turn_minutes: Size) -> Release {
  minutes = min(@minutes, turn_minutes)
  Release { pond: @pond, minutes, water: minutes * village.holdings[@pond].plot.outflow() }
}
