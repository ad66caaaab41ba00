import ./planner { plan }
import ./plans { best_of, ring_rotas, spans }
import ./rota { Unreachable, carry_forward }
import ./samples { afternoon_channel, ditch, field, pond, steady_channel }
import ./tally { crops_have_their_needs, due_to_crops, nights_out, spread_after }
import ./village { Share }

type HoursAfterDusk = Int where 1 <= it <= 4
type HalfOfFilling = Int where 1 <= it <= 120

test "a household far behind is out at night, however long its ditches, if the water allows" (
  hours: HoursAfterDusk,
  upper: HalfOfFilling,
  spur: HalfOfFilling,
) {
  var stream = afternoon_channel(days: each(3..6))
  for hour in 20..20 + hours { stream.flow_by_hour[hour] = 10_000 }

  var place = Village(stream)
  place.add_ditch(ditch("Upper", upper))
  place.add_ditch(ditch("Spur", spur), "Upper")
  place.add_plot(field("Barley", share: 6), "Dolma")
  share: Share = each(3, 6)
  place.add_plot(field("Oats", share), "Padma")
  place.add_plot(field("Peas"), "Tashi", "Spur")
  place.add_plot(pond("Zing", share: 3), "Nunnery")
  place.add_night_minutes(0, 6000)
  place.add_night_minutes(1, 1000 * share)
  if night_duty.minutes_by_household(place, plan(place).timetable)[2] > 0 { return }

  // It stays in only if there's a way to call it out, and each way costs over a tenth of the water.
  orders: List<List<Size>> = [[0, 1, 2, 3], [1, 2, 0, 3], [2, 0, 1, 3]]
  most = orders
      .map(order => due_to_crops(place, worth.plan_in_order(place, Arrangement { order })))
      .max()
    else never
  order = plan(place).arrangement.order.sorted_by(plot => (plot == 3, plot == 2))
  var ways = 0
  for hours_early in 0..=reach.most_hours_early(place, 2) {
    moved = worth.plan_in_order(place, Arrangement { order, from_dusk: [2], hours_early })
    if night_duty.minutes_by_household(place, moved.timetable)[2] == 0 { continue }
    expect 10 * due_to_crops(place, moved) < 9 * most
    ways += 1
  }

  expect ways > 0
}

// Herbs has the whole of the first night, and in the ring's orders Barley has the second.
test "a household that's called out waits for the first crop, and has the next night" {
  var place = Village(steady_channel(days: 3))
  place.add_plot(field("Barley", share: 7), "Dolma")
  place.add_plot(field("Peas", share: 1), "Tashi")
  place.add_plot(field("Herbs", share: 7), "Nunnery")
  place.add_plot(pond("Zing", share: 3), "Nunnery")
  place.set_first_crop("Herbs")
  place.add_night_minutes(0, 6000)
  place.add_night_minutes(2, 5600)
  expect spans(place)
    == [(2, 0, 1680), (0, 1680, 2280), (1, 2280, 2520), (0, 2520, 3600), (3, 3600, 4320)]
}

// The crops of households that are over a night behind the busiest, share for share.
fn crops_far_behind(place: Village) -> List<Size> {
  held = tally.crop_shares(place)
  night = 1440 - place.channel.daylight_minutes()
  List.filled_by(place.holdings.size, plot => Size(plot)).filter(plot => {
    ours = place.holdings[plot].household
    not place.is_pond(plot) and any other, household in place.households {
      held[other] > 0
        and household.night_minutes * held[ours]
          > (place.households[ours].night_minutes + night) * held[other]
    }
  })
}

test "a household far behind isn't spared if calling out one of its plots would do better" {
  set_time_limit(120s)
  var place = samples.everyday_village(each(0..500))
  for _ in 0..4 {
    chosen = plan(place) catch Unreachable(_) { return }
    if crops_have_their_needs(place, chosen) and nights_out(place, chosen) == 0 { return }
    (first_crop, opens_outlets) = (chosen.arrangement.first_crop, chosen.arrangement.opens_outlets)
    minutes = night_duty.minutes_by_household(place, chosen.timetable)

    // Call-outs are made from the best order of the ring, and the tenth is of the better way.
    ring = ring_rotas(place, first_crop, opens_outlets)
    most = best_of(place, ring_rotas(place, first_crop, not opens_outlets) + copy ring).0
    affordable = ring.filter(rota => 10 * due_to_crops(place, rota) >= 9 * most)
    starts = List.filled_by(affordable.size, at => {
      Start { place: at, outcome: Outcome(place, affordable[at]) }
    })

    usual = affordable[best_start(starts)?.place else never].arrangement.order
    for plot in crops_far_behind(place) {
      household = place.holdings[plot].household
      if plot == first_crop or minutes[household] >= 60 { continue }
      order = usual.sorted_by(other => (place.is_pond(other), other == plot))
      for hours_early in 0..=reach.most_hours_early(place, plot) {
        proposed = Arrangement { order, first_crop, from_dusk: [plot], hours_early, opens_outlets }
        moved = worth.plan_in_order(place, proposed) catch OutOfTime(_) { continue }
        if night_duty.minutes_by_household(place, moved.timetable)[household] > minutes[household] {
          expect 10 * due_to_crops(place, moved) < 9 * most
            or spread_after(place, chosen) < spread_after(place, moved) + 1e-6
        }
      }
    }

    carry_forward(edit place, chosen)
  }
}
