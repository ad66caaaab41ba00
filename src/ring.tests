import ./planner { plan }
import ./plans { liters, ring_rotas }
import ./rota { carry_forward }
import ./samples { Sketch, afternoon_channel, ditch, field, pond }
import ./tally { crops_have_their_needs, due_to_crops, nights_out, spread_after }

// Another order fills a ditch once more, and leaves Tashi's hour after dusk idle.
test "the crops don't lose water so that one household can have all the nights" {
  var place = Village(afternoon_channel(days: 2))
  place.add_ditch(ditch("Long", 120))
  place.add_ditch(ditch("Spur", 120), "Long")
  place.add_plot(field("Barley"), "Dolma")
  place.add_plot(field("Peas", share: 2), "Tashi", "Long")
  place.add_plot(field("Oats"), "Dolma", "Spur")
  expect liters(place) == [126_000, 252_000, 126_000]
  expect night_duty.minutes_by_household(place, plan(place).timetable) == [60, 60]
}

// Beginning at Oats keeps everybody in, but fills both ditches twice.
test "two thirds of the water isn't given up to save six minutes after dusk" {
  var place = samples.with_long_spur()
  place.add_plot(field("Barley"), "Dolma", "Spur")
  place.add_plot(field("Peas", share: 2), "Tashi")
  place.add_plot(field("Oats", share: 3), "Padma")
  place.add_plot(pond("Zing", liters: 600_000), "Nunnery", "Spur")
  expect plan(place).level == 30_600_000
  expect night_duty.minutes_by_household(place, plan(place).timetable) == [6, 0, 0, 0]
}

// Tashi's turn comes last only if the cycle begins at Oats, which fills both ditches twice.
fn three_neighbors() -> Village {
  var place = samples.with_long_spur()
  place.add_plot(field("Barley"), "Dolma")
  place.add_plot(field("Peas"), "Tashi", "Spur")
  place.add_plot(field("Oats"), "Padma", "Spur")
  place
}

test "two thirds of the water isn't given up to put the next household out" {
  var place = three_neighbors()
  place.add_night_minutes(0, 60)
  place.add_night_minutes(2, 60)
  expect liters(place) == [72_000, 72_000, 72_000]
}

test "over a season, the nights go round without costing a tenth of the water" {
  var place = three_neighbors()
  for _ in 0..60 {
    rota = plan(place)
    expect rota.level >= 64_800_000
    carry_forward(edit place, rota)
  }

  expect place.households.all(household => household.night_minutes > 0)
}

test "more water is passed over only for more even nights, and never over a tenth of it" (
  sketch: Sketch,
) {
  set_time_limit(120s)
  var place = each(sketch, sketch.on_afternoon_water()).village()
  crops = tally.ring_of(place)
  rounding = 1e-6

  // If one household has been out far more than the rest, some of them are called out at dusk.
  if not crops.is_empty() {
    place.add_night_minutes(place.holdings[crops[0]].household, each(0, 6000))
  }

  for _ in 0..3 {
    chosen = plan(place) catch Unreachable(_) { return }
    for other in ring_rotas(
      place, chosen.arrangement.first_crop, chosen.arrangement.opens_outlets,
    ) {
      expect 10 * due_to_crops(place, chosen) >= 9 * due_to_crops(place, other)
      expect due_to_crops(place, chosen) >= due_to_crops(place, other)
        or spread_after(place, chosen) < spread_after(place, other) + rounding
    }

    carry_forward(edit place, chosen)
  }
}

test "if any order meets every need by day, nobody waters at night" {
  set_time_limit(120s)
  place = samples.everyday_village(each(0..1500))
  others = ring_rotas(place, place.first_crop, true) + ring_rotas(place, place.first_crop, false)
  if others.any(other => crops_have_their_needs(place, other) and nights_out(place, other) == 0) {
    expect crops_have_their_needs(place, plan(place)) and nights_out(place, plan(place)) == 0
  }
}
