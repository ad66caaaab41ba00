import ./planner
import ./report
import ./rota
import ./samples { ditch, field, pond, steady_channel }
import ./village { Share }

// The night and the household of each of the next rota's pond nights.
fn pond_nights(place: Village) -> List<(Size, Size)> {
  planner.plan(place).pond_nights.map(duty => (duty.night, duty.household))
}

// The pond is shut this many minutes after dawn, when its ditch has drained.
fn shut_after(minutes: Int, drain: Size = 0) -> Village {
  var place = Village(steady_channel())
  place.add_ditch(ditch("Long", max(drain, 1), drain))
  place.add_plot(field("Peas", liters: 600), "Dolma")
  place.add_plot(pond("Zing", liters: (minutes - 1 - max(drain, 1)) * 600), "Nunnery", "Long")
  place
}

test "a pond night runs from dusk, up to but not including dawn" {
  for minutes in [839, 1440] { expect pond_nights(shut_after(minutes)) == [] }
  for minutes in [840, 1439] { expect pond_nights(shut_after(minutes)) == [(0, 0)] }
}

test "shutting the pond after its ditch has drained is a pond night too" {
  expect pond_nights(shut_after(839, drain: 30)) == []
  expect pond_nights(shut_after(840, drain: 30)) == [(0, 0)]
}

test "a tie goes to the holder who's named first, even if that's for the pond" {
  var place = Village(steady_channel())
  place.add_plot(pond("Zing", liters: 600_000), "Nunnery")
  place.add_plot(field("Peas", liters: 600), "Dolma")
  place.add_plot(field("Herbs", liters: 600), "Nunnery")
  expect pond_nights(place) == [(0, 0)]
}

test "with only ponds, the holder of the one that moves first makes the night's moves for all" {
  var place = Village(steady_channel())
  place.add_ditch(ditch("Long", 10))
  place.add_plot(pond("Far", liters: 60_000), "Tashi", "Long")
  place.add_plot(pond("Near", liters: 540_000), "Nunnery")
  planned = planner.plan(place)
  expect moves(place, planned.timetable, planned.pond_nights).map(move => move.household)
    == [1, 1, 1, 1, 1, 1]
  expect total_minutes(place, planned.timetable, planned.pond_nights) == [0, 60]
}

type Shares = List<Share> where 1 <= it.size <= 6

test "the pond's nights are all credited, and nobody gets more than one ahead" (shares: Shares) {
  var place = Village(steady_channel())
  for at, share in shares {
    place.add_plot(field("plot {at}", share, liters: 600), "house {at}")
  }

  place.add_plot(pond("Zing", liters: 600_000), "Nunnery")
  for cycles in 1..=12 {
    rota.carry_forward(edit place, planner.plan(place))
    worked = place.households.map(household => household.night_minutes)
    expect worked[..shares.size].sum() == 60 * cycles and worked[shares.size] == 0
    for one, ours in shares {
      for other, theirs in shares { expect (worked[one] - 60) * theirs <= worked[other] * ours }
    }
  }
}

test "a rota names the same households after its duty has been carried forward" {
  var place = shut_after(1000)
  place.add_plot(field("Oats", liters: 600), "Tashi")
  planned = planner.plan(place)
  before = report.render(place, planned)
  rota.carry_forward(edit place, planned)
  expect report.render(place, planned) == before
  expect pond_nights(place) == [(0, 2)]
}
