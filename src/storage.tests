import ./ground { brought, is_dark }
import ./planner
import ./report
import ./rota { Rota }
import ./samples { Sketch, ditch, field, pond_with_outlet, steady_channel }
import ./tally
import ./timetable { Slot, Watering }

test "the next cycle begins from the whole liters that the rota prints" {
  var place = Village(steady_channel())
  place.add_ditch(ditch("Long", 30, drain: 7, seepage: 1))
  place.add_plot(pond_with_outlet("Zing", room: 9_000_000), "Nunnery", "Long")
  planned = planner.plan(place)
  printed = report.render(place, planned)

  // That's 1,410 minutes of filling, and 7 of drainage after the cycle's end.
  expect planned.pond_accounts.map(account => account.ends_with()) == [849_349_800]
  expect printed.ends_with("\nstored Zing: 849349 L\n")
  rota.carry_forward(edit place, planned)
  expect place.holdings[0].stored == 849_349_000
  expect report.render(place, planned) == printed
}

test "a pond that holds more than the channel brings has its share's worth counted from that" {
  var place = Village(steady_channel())
  place.add_plot(field("Herbs", liters: 600), "Dolma")
  place.add_plot(pond_with_outlet("Zing", room: 100_000_000_000), "Nunnery")
  place.set_stored(1, 9_000_000_000)
  expect planner.plan(place).level == 9_863_400_000
}

// A turn of a pond with an outlet, and what each plot held as it began.
data PondTurn { slot: Slot, turn: Watering, held: List<Int> }

fn pond_turns(place: Village, planned: Rota) -> List<PondTurn> {
  slots = planned.timetable.slots
  var all = List<PondTurn>()
  for at, slot in slots {
    if slot.use is :watering(turn) and place.has_outlet(turn.plot) {
      all.push(PondTurn { slot, turn, held: tally.held_after(place, slots[..at]) })
    }
  }

  all
}

// What a pond would have had from this turn, without its last minute or its drainage.
fn PondTurn.a_minute_earlier(self, place: Village) -> Int {
  route = place.holdings[@turn.plot].route
  @held[@turn.plot] + @turn.poured - place.after_seepage(brought(place, @slot.end - 1), route)
}

test "a pond's turn stops at the first minute that fills it" (sketch: Sketch) {
  set_time_limit(120s)
  drawn = sketch.with_useful_ponds()
  crops = drawn.plots.filter(plot => plot.kind != :pond)
  one_pond = drawn.plots.filter(plot => plot.outlet is not none).first_items(1) + crops
  place = each(drawn, Sketch { ..drawn, plots: one_pond }).village()
  planned = planner.plan(place) catch rota.Unreachable(_) { return }
  for filling in pond_turns(place, planned) {
    room = place.holdings[filling.turn.plot].plot.storage()
    expect filling.a_minute_earlier(place) < room

    // With no other pond to follow it, at least as much would have drained a minute earlier.
    is_alone = place.holdings.count(holding => holding.plot.kind == :pond) == 1
    if is_alone and filling.slot.end - filling.slot.start > 1 {
      expect filling.a_minute_earlier(place) + filling.turn.drainage.water < room
    }
  }
}

// With no ditches, every plot can begin whenever the channel runs.
test "a pond is filled beyond its due only from a quiet night, and when no pond is short" (
  sketch: Sketch,
) {
  set_time_limit(120s)
  place = Sketch { ..sketch.with_useful_ponds(), ditches: [] }.village()
  planned = planner.plan(place) catch rota.Unreachable(_) { return }
  dues = place.holdings.map(holding => tally.due(holding.plot, planned.level))
  for filling in pond_turns(place, planned) {
    if filling.a_minute_earlier(place) < dues[filling.turn.plot] { continue }
    expect any minute in filling.slot.start..filling.slot.end {
      is_dark(place, minute)
        and planned.arrangement.early_nights <= minute / 1440 < planned.arrangement.quiet_nights
    }

    for other, held in filling.held {
      if other != filling.turn.plot and place.is_pond(other) { expect held >= dues[other] }
    }
  }
}

type Minutes = Int where 1 <= it <= 900
type Outflow = Int where 1 <= it <= 20
type Extra = Int where 0 <= it <= 40

// One field with ten shares and one pond with one, on a steady channel. The amounts are in liters.
data Model { days: Int, room: Int, outflow: Int, stored: Int }

// The nights in which the field is watered, and how many minutes of them.
data NightWork { nights: Size, minutes: Size }

// Goes through the cycle a minute at a time. The field is watered, with the outlet open while the
// pond holds enough, and the pond fills in quiet nights and afterward. It's none unless both have
// their shares at this worth, in milliliters.
fn Model.work_for(self, worth: Int, quiet_nights: Int) -> NightWork? {
  var watered = 0, held = @stored, nights = Set<Int>(), minutes = 0
  for minute in 0..@days * 1440 {
    is_night = minute % 1440 >= 840
    if watered * 100 >= worth or (is_night and minute / 1440 < quiet_nights) {
      held = min(held + 600, @room)
      continue
    }

    let_out = if held >= @outflow * 60 { @outflow * 60 } else { 0 }
    held -= let_out
    watered += 600 + let_out
    if is_night {
      nights.add(minute / 1440)
      minutes += 1
    }
  }

  if watered * 100 >= worth and held * 1000 >= min(worth, @room * 1000) {
    NightWork { nights: nights.size, minutes }
  } else {
    none
  }
}

// The most nights that can be quiet at this worth, and how many are then worked.
fn Model.quietest(self, worth: Int) -> (Int, Int)? {
  for quiet_nights in reverse 0..@days + 1 {
    if @work_for(worth, quiet_nights) is some(work) { return (quiet_nights, work.nights) }
  }

  none
}

// The highest worth that fits, given one that doesn't, and the night's minutes that it takes.
fn Model.best_below(self, too_much: Int) -> (Int, Size) {
  var low = 1, high = too_much
  while high > low + 1 {
    middle = (low + high) / 2
    if @work_for(middle, quiet_nights: 0) is none { high = middle } else { low = middle }
  }

  (low, @work_for(low, quiet_nights: 0)?.minutes else never)
}

fn expect_it_follows_the_model(open: Model, need: Int) {
  var place = Village(steady_channel(open.days))
  place.add_plot(field("Barley", share: 10, liters: need), "Dolma")
  place.add_plot(pond_with_outlet("Zing", open.room, open.outflow), "Nunnery")
  place.set_stored(1, open.stored * 1000)
  planned = planner.plan(place)

  shut = Model { ..open, outflow: 0 }
  (with_outlet, without) = (open.quietest(need * 100), shut.quietest(need * 100))
  stays_shut = match (with_outlet, without) {
    (some((_, nights)), some((quiet, fewer))) => fewer < nights or quiet == open.days
    (some(_), none) => false
    (none, some(_)) => true

    // The field goes short either way. The outlet is used unless it would bring less, and even
    // then if it brings nine tenths as much and saves over an hour of the night.
    (none, none) => {
      (worth, minutes) = open.best_below(need * 100)
      (worth_if_shut, minutes_if_shut) = shut.best_below(need * 100)
      saves_sleep = 10 * worth >= 9 * worth_if_shut and minutes_if_shut > minutes + 60
      is_better_shut = worth_if_shut > worth and not saves_sleep
      expect planned.level == if is_better_shut { worth_if_shut } else { worth }
      is_better_shut
    }
  }

  expect planned.arrangement.opens_outlets == not stays_shut
  chosen = if stays_shut { without } else { with_outlet }
  expect planned.arrangement.quiet_nights == (chosen?.0 else 0)
}

test "the crops work as few nights as the pond's water allows" (
  minutes_of_room: Minutes,
  outflow: Outflow,
  ninths_full: samples.Small,
  extra: Extra,
) {
  days = each(1..4)
  (need, room) = (days * (480_000 + extra * 9000), minutes_of_room * 601)
  expect_it_follows_the_model(Model { days, room, outflow, stored: room * ninths_full / 9 }, need)
}

// The outlet would save 14 minutes of the field's turn, and take 15 to make up.
test "an outlet is left shut if rounding to whole minutes would leave the field short with it" {
  expect_it_follows_the_model(Model { days: 1, room: 77_529, outflow: 11, stored: 8614 }, 795_000)
}
