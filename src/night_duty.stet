// Counts who is out at night, and measures how evenly that falls.
import ./timetable { Timetable }
import ./village { Village }

// Each household's minutes of filling and watering between dusk and dawn. A pond fills unattended,
// so its turns aren't counted.
pub fn minutes_by_household(village: Village, timetable: Timetable) -> List<Size> {
  var minutes = List.filled(village.households.size, Size(0))
  for slot in timetable.slots {
    plot = match slot.use {
      :idle => continue
      :filling(plot, _) => plot
      :watering(turn) => turn.plot
    }

    if village.is_pond(plot) { continue }
    household = village.holdings[plot].household
    minutes[household] += village.channel.night_minutes_between(slot.start, slot.end)
  }

  minutes
}

// How hard the nights would have fallen on the village if these minutes were added to those already
// worked. Squaring makes a minute weigh more for a household that has had many, so this is least
// when the nights are few, and are divided in proportion to the shares.
pub fn strain(village: Village, minutes: [Size]) -> F64 {
  var shares = List.filled(village.households.size, 0)
  for plot, holding in village.holdings {
    if not village.is_pond(plot) { shares[holding.household] += holding.plot.share }
  }

  var total = 0.0
  for at, household in village.households {
    worked = F64(household.night_minutes + minutes[at])
    if shares[at] > 0 { total += worked * worked / F64(shares[at]) }
  }

  total
}
