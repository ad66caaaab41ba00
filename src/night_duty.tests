import ./rota
import ./samples { ditch, field, pond, steady_channel }
import ./village { Share }

// Plans one cycle and records it. Returns the night minutes that it gave to each household.
fn work_a_cycle(edit place: Village) -> List<Size> {
  planned = rota.plan(place)
  rota.carry_forward(edit place, planned)
  minutes_by_household(place, planned.timetable)
}

test "two neighbors take the night in turn" {
  var place = Village(steady_channel())
  place.add_plot(field("Peas"), "Dolma")
  place.add_plot(field("Barley"), "Tashi")
  for expected in [[0, 600], [600, 0], [0, 600], [600, 0]] {
    expect work_a_cycle(edit place) == expected
  }
}

test "nights that were worked before are made up for" {
  var place = Village(steady_channel())
  place.add_plot(field("Peas"), "Dolma")
  place.add_plot(field("Barley"), "Tashi")
  place.add_night_minutes(1, 1200)
  for expected in [[600, 0], [600, 0], [0, 600]] { expect work_a_cycle(edit place) == expected }
}

test "filling a ditch at night is night duty, and filling the pond isn't" {
  var place = Village(steady_channel())
  place.add_ditch(ditch("Long", 900))
  place.add_plot(field("Peas"), "Dolma", "Long")
  place.add_plot(pond("Zing"), "Nunnery", "Long")
  expect work_a_cycle(edit place) == [60 + 270, 0]
}

type Neighbors = Int where 2 <= it <= 7

test "equal neighbors are never more than one night apart" (count: Neighbors) {
  var place = Village(steady_channel())
  for at in 0..count { place.add_plot(field("plot {at}"), "house {at}") }
  for _ in 0..20 {
    _ = work_a_cycle(edit place)
    worked = place.households.map(household => household.night_minutes).sorted()
    expect worked[count - 1] - worked[0] <= 600
  }
}

test "over a season, night work follows the shares" {
  var place = Village(steady_channel(days: 2))
  shares: List<Share> = [1, 2, 3, 4]
  for share in shares {
    place.add_plot(field("plot {share}", share), "house {share}")
  }

  for _ in 0..40 { _ = work_a_cycle(edit place) }

  // There are 80 nights of 600 minutes, and 10 shares.
  for at, share in shares {
    expect (place.households[at].night_minutes - 4800 * share).abs() <= 600
  }
}

// The days are two hours too short for the two of them.
test "a long turn doesn't keep the only night that's worked" {
  var place = Village(steady_channel(days: 2))
  place.add_plot(field("Barley", liters: 900_000), "Dolma")
  place.add_plot(field("Peas", liters: 180_000), "Tashi")
  for _ in 0..10 {
    expect work_a_cycle(edit place) == [0, 120]
    expect work_a_cycle(edit place) == [120, 0]
  }
}
