import ./ground { brought, is_dark }
import ./report
import ./rota { Rota }
import ./shares
import ./timetable { Slot, Watering }
import ./samples { Sketch, ditch, field, pond_with_outlet, steady_channel }

test "the next cycle begins from the whole liters that the rota prints" {
  var place = Village(steady_channel())
  place.add_ditch(ditch("Long", 30, drain: 7, seepage: 1))
  place.add_plot(pond_with_outlet("Zing", room: 9_000_000), "Nunnery", "Long")
  planned = rota.plan(place)
  printed = report.render(place, planned)

  // That's 1,410 minutes of filling, and 7 of drainage after the cycle's end.
  expect planned.pond_accounts.map(account => account.ends_with()) == [849_349_800]
  expect printed.ends_with("\nstored Zing: 849349 L\n")
  rota.carry_forward(edit place, planned)
  expect place.holdings[0].stored == 849_349_000
  expect report.render(place, planned) == printed
}

test "a pond that holds more than the channel brings has its share's worth counted from that" {
  var place = Village(steady_channel())
  place.add_plot(field("Herbs", liters: 600), "Dolma")
  place.add_plot(pond_with_outlet("Zing", room: 100_000_000_000), "Nunnery")
  place.set_stored(1, 9_000_000_000)
  expect rota.plan(place).level == 9_863_400_000
}

// A turn of a pond with an outlet, and what each plot held as it began.
data PondTurn { slot: Slot, turn: Watering, held: List<Int> }

fn pond_turns(place: Village, planned: Rota) -> List<PondTurn> {
  var all = List<PondTurn>(), held = place.holdings.map(holding => Int(holding.stored))
  for slot in planned.timetable.slots {
    :watering(turn) = slot.use else continue
    if place.has_outlet(turn.plot) { all.push(PondTurn { slot, turn, held }) }
    held[turn.plot] += turn.poured + turn.drainage.water - turn.spilled
    for release in turn.releases { held[release.pond] -= release.water }
  }

  all
}

// What a pond would have had from this turn, without its last minute or its drainage.
fn PondTurn.a_minute_earlier(self, place: Village) -> Int {
  route = place.holdings[@turn.plot].route
  @held[@turn.plot] + @turn.poured - place.after_seepage(brought(place, @slot.end - 1), route)
}

test "a pond's turn stops at the first minute that fills it" (sketch: Sketch) {
  set_time_limit(120s)
  drawn = sketch.with_useful_ponds()
  crops = drawn.plots.filter(plot => plot.kind != :pond)
  one_pond = drawn.plots.filter(plot => plot.outlet is not none).first_items(1) + crops
  place = each(drawn, Sketch { ..drawn, plots: one_pond }).village()
  planned = rota.plan(place) catch rota.Unreachable(_) { return }
  for filling in pond_turns(place, planned) {
    room = place.holdings[filling.turn.plot].plot.storage()
    expect filling.a_minute_earlier(place) < room

    // With no other pond to follow it, at least as much would have drained a minute earlier.
    is_alone = place.holdings.count(holding => holding.plot.kind == :pond) == 1
    if is_alone and filling.slot.end - filling.slot.start > 1 {
      expect filling.a_minute_earlier(place) + filling.turn.drainage.water < room
    }
  }
}

// With no ditches, every plot can begin whenever the channel runs.
test "a pond is filled beyond its due only from a quiet night, and when no pond is short" (
  sketch: Sketch,
) {
  set_time_limit(120s)
  place = Sketch { ..sketch.with_useful_ponds(), ditches: [] }.village()
  planned = rota.plan(place) catch rota.Unreachable(_) { return }
  dues = place.holdings.map(holding => shares.due(holding.plot, planned.level))
  for filling in pond_turns(place, planned) {
    if filling.a_minute_earlier(place) < dues[filling.turn.plot] { continue }
    expect any minute in filling.slot.start..filling.slot.end {
      is_dark(place, minute)
        and planned.arrangement.early_nights <= minute / 1440 < planned.arrangement.quiet_nights
    }

    for other, held in filling.held {
      if other != filling.turn.plot and place.is_pond(other) { expect held >= dues[other] }
    }
  }
}

type Minutes = Int where 1 <= it <= 900
type Outflow = Int where 1 <= it <= 20
type Extra = Int where 0 <= it <= 40

// Goes through the ticket's rules a minute at a time, in liters, for one field and one pond on a
// steady channel. It says whether the field has its need with this many quiet nights, and the pond
// its share.
fn is_enough(
  days: Int,
  quiet_nights: Int,
  need: Int,
  room: Int,
  outflow: Int,
  stored: Int,
) -> Bool {
  var watered = 0, held = stored
  for minute in 0..days * 1440 {
    if watered >= need or (minute % 1440 >= 840 and minute / 1440 < quiet_nights) {
      held = min(held + 600, room)
      continue
    }

    let_out = if held >= outflow * 60 { outflow * 60 } else { 0 }
    held -= let_out
    watered += 600 + let_out
  }

  watered >= need and held * 10 >= min(need, room * 10)
}

test "the crops work as few nights as the pond's water allows" (
  minutes_of_room: Minutes,
  outflow: Outflow,
  ninths_full: samples.Small,
  extra: Extra,
) {
  days = each(1..4)
  (need, room) = (days * (480_000 + extra * 9000), minutes_of_room * 601)
  stored = room * ninths_full / 9
  var place = Village(steady_channel(days))
  place.add_plot(field("Barley", share: 10, liters: need), "Dolma")
  place.add_plot(pond_with_outlet("Zing", room, outflow), "Nunnery")
  place.set_stored(1, stored * 1000)

  var most = 0
  for quiet_nights in 1..=days {
    if is_enough(days, quiet_nights, need, room, outflow, stored) { most = quiet_nights }
  }

  planned = rota.plan(place)
  expect planned.arrangement.quiet_nights == most
  does_without = is_enough(days, days, need, room, outflow: 0, stored)
  expect planned.arrangement.opens_outlets == not does_without
}
