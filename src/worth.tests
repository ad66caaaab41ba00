import ./channel { Channel }
import ./outlet_choice
import ./planner { plan }
import ./plans { liters, ring_rotas, spans }
import ./rota { Unreachable }
import ./samples { Sketch, afternoon_channel, ditch, field, pond, steady_channel }
import ./storage
import ./tally { crops_have_their_needs }

test "nights are worked only when the days aren't enough" {
  var place = Village(steady_channel(days: 3))
  place.add_plot(field("Barley", liters: 3 * 840 * 600), "Dolma")
  expect spans(place) == [(0, 0, 840), (0, 1440, 2280), (0, 2880, 3720)]

  place.add_plot(field("Peas", liters: 600), "Tashi")
  expect spans(place) == [(0, 0, 840), (0, 1440, 2280), (0, 2880, 3720), (1, 3720, 3721)]
}

test "a large pond takes the nights and what's left of the days" {
  var place = Village(steady_channel(days: 2))
  place.add_plot(pond("Zing", liters: 9_000_000), "Nunnery")
  place.add_plot(field("Barley", share: 5, liters: 900 * 600), "Dolma")
  expect spans(place) == [(1, 0, 840), (0, 840, 1440), (1, 1440, 1500), (0, 1500, 2880)]
}

test "in a shortage the pond has its share, in the last night" {
  var place = Village(steady_channel())
  place.add_plot(pond("Zing", liters: 9_000_000), "Nunnery")
  place.add_plot(field("Barley", share: 2, liters: 9_000_000), "Dolma")
  expect spans(place) == [(1, 0, 960), (0, 960, 1440)]
}

// Giving everybody almost nothing would be fair too, and so would refusing to plan.
test "in a shortage, a steady channel is idle only for minutes too few to share" (sketch: Sketch) {
  place = Sketch { ..sketch, days: 3, spells: [] }.village()
  expect_too_few_idle_minutes_to_share(place, plan(place))
}

// A minute more for Herbs lets out 1,153 L, which takes seven to put back, and only six are left.
test "a few minutes are idle if they're too few to put back what an outlet would let out" {
  var place =
    Village(Channel { ..steady_channel(days: 3), night: channel.Night { dusk: 0, dawn: 1 } })
  place.add_ditch(ditch("Upper", 1))
  place.add_ditch(ditch("Leaky", 2, seepage: 584), "Upper")
  place.add_ditch(ditch("Long", 67, seepage: 292), "Leaky")
  place.add_plot(
    village.Plot { ..pond("Zing", share: 2, liters: 266_512), outlet: 19_224 },
    "Nunnery",
    "Long",
  )
  place.set_stored(0, 118_449_000)
  place.add_plot(field("Herbs", liters: 143_857), "Nunnery", "Long")
  place.add_plot(pond("Tank", liters: 1777), "Nunnery", "Upper")
  place.add_plot(pond("Tso", share: 4, liters: 454_657), "Nunnery", "Long")
  with_outlet = ring_rotas(place, first_crop: none, opens_outlets: true)[0]
  expect with_outlet.timetable.slots.last()?.start == 3 * 1440 - 6
  expect_too_few_idle_minutes_to_share(place, with_outlet)
  expect_too_few_idle_minutes_to_share(place, plan(place))
}

fn expect_too_few_idle_minutes_to_share(place: Village, rota: Rota) {
  // If only a pond is short, nights may be quiet, and one that's too brief to fill its ditch is
  // idle.
  if crops_have_their_needs(place, rota) { return }

  // One more milliliter for each share would take at most this long.
  extra = place.holdings.map(
    holding => holding.plot.share.ceil_div(place.after_seepage(600_000, holding.route))
  )
  var step = extra.sum()

  // What a pond lets out in the crops' extra minutes has to be put back.
  accounts = storage.accounts(place, rota.timetable)
  for account in accounts {
    if account.lets_out == 0 { continue }
    pond = place.holdings[account.pond]
    var let_out = 0
    for plot, minutes in extra {
      if place.serves(account.pond, plot) { let_out += minutes * pond.plot.outflow() }
    }

    step += let_out.ceil_div(place.after_seepage(600_000, pond.route))
  }

  // A pond that holds just enough has no turn, and its ditches would have to be filled for one.
  for account in accounts {
    pond = place.holdings[account.pond]
    if account.takes_in == 0 and account.ends_with() < tally.due(pond.plot, rota.level + 1) {
      step += tally.minutes_to_reach(place, account.pond)
    }
  }

  idle = rota.timetable.slots.sum(slot => if slot.use is :idle { slot.end - slot.start } else { 0 })
  expect idle < step
}

// With a little more than 108,000 L a share, Tashi fills his ditch for a few minutes' water. With a
// tenth more, it's too late for that, and the pond has the evening instead.
test "a worth that fits is found beyond some that don't" {
  var place = Village(afternoon_channel(days: 2))
  place.add_ditch(ditch("Long", 90))
  place.add_ditch(ditch("Spur", 120))
  place.add_plot(field("Barley", share: 2), "Dolma", "Spur")
  place.add_plot(field("Peas", share: 2), "Tashi", "Long")
  place.add_plot(pond("Zing", liters: 600_000), "Nunnery")
  expect plan(place).level == 118_800_000
  expect liters(place) == [237_600, 237_600, 118_800]
}

// Tries each percent up to ten times the worth, or until the plots are due more than ever comes.
fn expect_no_higher_percent_fits(place: Village, rota: Rota) {
  if place.holdings.all(holding => tally.has_its_need(holding.plot, rota.level)) { return }

  brought = place.channel.flow_by_hour.sum() * 3600 * place.channel.days
    + place.holdings.sum(holding => holding.stored)
  for percent in 101..=1000 {
    higher = max(rota.level * percent / 100, rota.level + 1)
    if place.holdings.sum(holding => tally.due(holding.plot, higher)) > brought { return }
    expect at_level(place, rota.arrangement, higher) fails OutOfTime { .. }
  }
}

// A higher worth can fit where a lower one doesn't if a pond can use the end of a day.
test "no worth that's some percent higher fits with the same order and nights" (
  sketch: Sketch,
  pond_share: samples.Small,
) {
  set_time_limit(120s)
  var place = each(sketch, Sketch { ..sketch.on_afternoon_water(), days: 2 }).village()
  if pond_share > 0 { place.add_plot(pond("Zing", pond_share), "Nunnery") }
  if not place.households.is_empty() { place.add_night_minutes(0, each(0, 6000)) }
  expect_no_higher_percent_fits(place, plan(place) catch Unreachable(_) { return })
  terms = outlet_choice.choose(place, place.first_crop).terms
  for other in ring_rotas(place, place.first_crop, terms.opens_outlets) {
    expect_no_higher_percent_fits(place, other)
  }
}
