import ./night_duty
import ./planner { plan }
import ./plans { best_of, ring_rotas }
import ./rota { Rota, Unreachable }
import ./samples { Sketch, ditch, field, pond, pond_with_outlet, steady_channel }
import ./tally { crops_have_their_needs, dark_minutes, due_to_crops, nights_out }

fn lets_out(place: Village) -> Int { plan(place).pond_accounts.sum(account => account.lets_out) }

// The day has just enough water if the cycle begins at Barley. From Oats, it fills Long twice.
test "no outlet is opened if any order can do without, and it is if a liter more is needed" {
  for (need, is_opened) in [(312_000, false), (312_001, true)] {
    var place = Village(steady_channel())
    place.add_ditch(ditch("Long", 120))
    place.add_plot(field("Barley", liters: need), "Dolma")
    place.add_plot(field("Peas", liters: 60_000), "Tashi", "Long")
    place.add_plot(field("Oats", liters: 60_000), "Padma", "Long")
    place.add_plot(pond_with_outlet("Zing", room: 300_000), "Nunnery")
    place.set_stored(3, 300_000_000)
    place.add_night_minutes(each(0..3), 6000)
    expect (lets_out(place) > 0) == is_opened
    expect night_duty.minutes_by_household(place, plan(place).timetable).sum() == 0
  }
}

test "an outlet has to save more than 60 minutes of the night to be worth any water" {
  var stream = samples.melting_channel(days: 1)
  stream.flow_by_hour[6] = 4000
  var place = Village(stream)
  place.add_plot(field("Barley"), "Dolma")
  place.add_plot(field("Peas"), "Tashi")
  place.add_plot(pond_with_outlet("Zing", room: 18_000), "Nunnery")
  place.set_stored(2, 18_000_000)
  for (opens_outlets, level, minutes) in [(true, 532_080_000, 536), (false, 532_200_000, 596)] {
    expect ring_rotas(place, none, opens_outlets)
        .map(rota => (Int(rota.level), Int(dark_minutes(place, rota).size)))
      == [(level, minutes); 2]
  }

  expect not plan(place).arrangement.opens_outlets
}

// The water runs from 04:00 to 08:00 and from 10:00 to 20:00. Far can be filled only across dawn,
// which a pond may not do in a quiet night while a crop waits.
test "a tie goes to the outlets if the crops are done by day, but not with every night quiet" {
  var stream = steady_channel(days: 2)
  for hour in [0, 1, 2, 3, 8, 9, 20, 21, 22, 23] { stream.flow_by_hour[hour] = 0 }
  var place = Village(stream)
  place.add_ditch(ditch("Long", 300))
  place.add_ditch(ditch("Far", 180))
  place.add_plot(field("Barley", liters: 360_000), "Dolma", "Long")
  place.add_plot(pond("Tank", liters: 6000), "Dolma", "Far")
  place.add_plot(pond_with_outlet("Zing", room: 6000), "Nunnery")
  [shut] = ring_rotas(place, none, opens_outlets: false) else panic("there's one order")
  expect crops_have_their_needs(place, shut) and nights_out(place, shut) == 0
  expect shut.arrangement.quiet_nights == 0
  expect lets_out(place) == 12_000_000
}

// Whether the crops go short both ways, and the best order with the outlets has nine tenths of the
// water of the best without, and over an hour less of the night.
fn outlets_save_sleep(place: Village, open: [Rota], shut: [Rota]) -> Bool {
  if open.is_empty() or shut.is_empty() { return false }
  if open.any(rota => crops_have_their_needs(place, rota)) { return false }
  if shut.any(rota => crops_have_their_needs(place, rota)) { return false }

  (water, water_if_shut) = (best_of(place, open).0, best_of(place, shut).0)
  10 * water >= 9 * water_if_shut
    and fewest_minutes(place, shut, water_if_shut) > fewest_minutes(place, open, water) + 60
}

// The least night work among the rotas that bring the crops this much water.
fn fewest_minutes(place: Village, rotas: [Rota], water: Int) -> Size {
  tied = rotas.filter(rota => due_to_crops(place, rota) == water)
  tied.map(rota => dark_minutes(place, rota).size).min() else never
}

test "the outlets are left shut just when that's better for the crops, and doesn't cost sleep" {
  set_time_limit(120s)
  expect_the_better_use_of_outlets(samples.everyday_village(each(0..4000)))
}

test "in villages of any size, the outlets are left shut just when that's the better use" (
  sketch: Sketch,
) {
  set_time_limit(120s)
  expect_the_better_use_of_outlets(each(sketch, sketch.with_useful_ponds()).village())
}

fn expect_the_better_use_of_outlets(place: Village) {
  if place.ponds_with_outlets().is_empty() { return }
  chosen = plan(place) catch Unreachable(_) {
    expect ring_rotas(place, place.first_crop, opens_outlets: false).is_empty()
    return
  }

  open = ring_rotas(place, chosen.arrangement.first_crop, opens_outlets: true)
  shut = ring_rotas(place, chosen.arrangement.first_crop, opens_outlets: false)
  days_are_enough = shut.any(rota => {
    rota.arrangement.quiet_nights == place.channel.days and rota.arrangement.early_nights == 0
  })

  is_better_shut =
    best_of(place, shut) > best_of(place, open) and not outlets_save_sleep(place, open, shut)
  expect chosen.arrangement.opens_outlets == not (is_better_shut or days_are_enough)
  expect 10 * due_to_crops(place, chosen) >= 9 * best_of(place, open + shut).0
}
