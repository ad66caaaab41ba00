import ./planner
import ./rota
import ./samples { Sketch, afternoon_channel, ditch, field, melting_channel, pond, steady_channel }
import ./tally
import ./village { Share }

// Plans one cycle and records it. Returns each household's night minutes on crops in it.
fn work_a_cycle(edit place: Village) -> List<Size> {
  planned = planner.plan(place)
  rota.carry_forward(edit place, planned)
  minutes_by_household(place, planned.timetable)
}

test "two neighbors take the night in turn" {
  var place = Village(steady_channel())
  place.add_plot(field("Peas"), "Dolma")
  place.add_plot(field("Barley"), "Tashi")
  for expected in [[0, 600], [600, 0], [0, 600], [600, 0]] {
    expect work_a_cycle(edit place) == expected
  }
}

test "nights that were worked before are made up for" {
  var place = Village(steady_channel())
  place.add_plot(field("Peas"), "Dolma")
  place.add_plot(field("Barley"), "Tashi")
  place.add_night_minutes(1, 1200)
  for expected in [[600, 0], [600, 0], [0, 600]] { expect work_a_cycle(edit place) == expected }
}

test "filling a ditch at night is night duty, and filling the pond isn't" {
  var place = Village(steady_channel())
  place.add_ditch(ditch("Long", 900))
  place.add_plot(field("Peas"), "Dolma", "Long")
  place.add_plot(pond("Zing"), "Nunnery", "Long")
  expect work_a_cycle(edit place) == [60 + 270, 0]
}

type Neighbors = Int where 2 <= it <= 7

test "equal neighbors are never more than one night apart" (count: Neighbors) {
  var place = Village(steady_channel())
  for at in 0..count { place.add_plot(field("plot {at}"), "house {at}") }
  for _ in 0..20 {
    _ = work_a_cycle(edit place)
    worked = place.households.map(household => household.night_minutes).sorted()
    expect worked[count - 1] - worked[0] <= 600
  }
}

test "over a season, night work follows the shares" {
  var place = Village(steady_channel(days: 2))
  shares: List<Share> = [1, 2, 3, 4]
  for share in shares {
    place.add_plot(field("plot {share}", share), "house {share}")
  }

  for _ in 0..40 { _ = work_a_cycle(edit place) }

  // There are 80 nights of 600 minutes, and 10 shares.
  for at, share in shares {
    expect (place.households[at].night_minutes - 4800 * share).abs() <= 600
  }
}

// The days are two hours too short for the two of them.
test "a long turn doesn't keep the only night that's worked" {
  var place = Village(steady_channel(days: 2))
  place.add_plot(field("Barley", liters: 900_000), "Dolma")
  place.add_plot(field("Peas", liters: 180_000), "Tashi")
  for _ in 0..10 {
    expect work_a_cycle(edit place) == [0, 120]
    expect work_a_cycle(edit place) == [120, 0]
  }
}

// Whoever goes first, the first night falls within Dolma's turn and the pond has the second.
test "a household that no order brings to the night is called out at dusk" {
  var place = Village(steady_channel(days: 2))
  place.add_plot(field("Barley", share: 6), "Dolma")
  place.add_plot(field("Peas", share: 1), "Tashi")
  place.add_plot(pond("Zing", share: 3), "Nunnery")
  for _ in 0..7 { expect work_a_cycle(edit place) == [600, 0, 0] }

  // Dolma has now worked 700 minutes for each share, so Tashi is more than a night behind.
  expect work_a_cycle(edit place) == [312, 288, 0]
  expect work_a_cycle(edit place) == [600, 0, 0]
}

// The water stops an hour after dusk, which is just as long as Tashi's ditch takes to fill.
test "a household whose ditch can't be filled after dusk still takes its nights" {
  var place = Village(afternoon_channel(days: 3))
  place.add_ditch(ditch("Long", 60))
  place.add_plot(field("Barley", share: 6), "Dolma")
  place.add_plot(field("Oats", share: 6), "Padma")
  place.add_plot(field("Peas", share: 1), "Tashi", "Long")
  place.add_plot(pond("Zing", share: 3), "Nunnery")
  place.add_night_minutes(0, 6000)
  place.add_night_minutes(1, 6000)
  expect work_a_cycle(edit place)[2] == 60
}

test "a household with a very short turn doesn't shield the next one from the night" {
  var place = Village(steady_channel(days: 2))
  place.add_plot(field("Barley"), "Dolma")
  place.add_plot(field("Herbs", liters: 600), "Nunnery")
  place.add_plot(field("Peas", liters: 120_000), "Tashi")
  place.add_plot(pond("Zing", liters: 480_000), "Dolma")
  place.add_night_minutes(0, 6000)
  place.add_night_minutes(2, 200)
  for _ in 0..5 { expect work_a_cycle(edit place) == [399, 1, 200] }
}

test "nobody is called out if that would only add to the night work" {
  var place = Village(steady_channel(days: 2))
  place.add_ditch(ditch("Long", 100))
  place.add_plot(field("Barley", liters: 1_400_000), "Dolma", "Long")
  place.add_plot(field("Herbs", liters: 600), "Nunnery")
  place.add_plot(pond("Zing", liters: 120_000), "Dolma")
  place.add_night_minutes(0, 6000)
  expect planner.plan(place).arrangement.from_dusk.is_empty()
}

// The night minutes of each household that has a field or a garden, after some cycles.
fn season(take place: Village, cycles: Size) -> List<Size> {
  for _ in 0..cycles { _ = work_a_cycle(edit place) }
  var worked = List<Size>()
  for at, shares in tally.crop_shares(place) {
    if shares > 0 { worked.push(place.households[at].night_minutes) }
  }

  worked
}

test "with ditches, needs, a pond and a daily rise, every household takes some nights" {
  set_time_limit(120s)
  days = each(1..4)
  var place =
    Village(each(steady_channel(days), melting_channel(days), melting_channel(days, true)))
  place.add_ditch(ditch("Upper", 25, drain: 15, seepage: 60))
  place.add_ditch(ditch("Spur", 10, drain: 6, seepage: 40), "Upper")
  place.add_ditch(ditch("Lower", 40, drain: 25, seepage: 120))

  // One large field needs from most of the days' water to more than the whole cycle's.
  percent = each(45, 60, 80, 120)
  part = place.channel.flow_by_hour.sum() * 3600 * days / 1000 / 100
  place.add_plot(field("Barley", share: 3, liters: percent * part), "Dolma", "Upper")
  place.add_plot(field("Herbs", liters: 8 * part), "Nunnery", "Spur")
  place.add_plot(field("Peas", liters: 12 * part), "Tashi", "Lower")
  room = each(0, 5, 20)
  if room > 0 {
    place.add_plot(pond("Zing", liters: room * part), "Nunnery", "Upper")
  }

  // Dolma has three shares of five. A season of fewer than ten nights is too short to judge.
  worked = season(place, cycles: 30)
  if worked.sum() < 10 * 600 { return }
  expect worked.all(minutes => minutes * 20 >= worked.sum())
  expect worked[0] * 5 <= worked.sum() * 4
}

// Without ditches, moving a turn costs no filling. So the only excuse is a first crop whose holder
// is behind, and would fall further behind without it too.
test "night work never stays with one household" (sketch: Sketch) {
  set_time_limit(120s)
  plots = sketch.plots.map(drawn => samples.PlotSketch { ..drawn, share: drawn.share % 3 + 1 })
  drawn = Sketch { ..sketch, ditches: [], plots }
  var place = drawn.village()
  _ = cycles_set_aside(edit place, 19) catch rota.Unreachable(_) { return }
  worked = season(place, cycles: 1) catch rota.Unreachable(_) { return }
  night = 1440 - place.channel.daylight_minutes()
  if worked.size <= 1 or worked.sum() <= 15 * night { return }
  first = place.first_crop else {
    expect worked.count(minutes => minutes > 0) > 1
    return
  }

  // This is the last cycle again, with no `first` line.
  var usual = Sketch { ..drawn, first_crop: none }.village()
  for at, household in place.households { usual.add_night_minutes(at, household.night_minutes) }
  for at, holding in place.holdings { usual.set_stored(at, holding.stored) }
  _ = work_a_cycle(edit usual)
  holder = place.holdings[first].household
  expect worked.count(minutes => minutes > 0) > 1
    or ahead_of_the_rest(usual, holder) < ahead_of_the_rest(place, holder) < 0
}

// Plans some cycles, and lists those in which the first crop was set aside, counting from 1.
fn cycles_set_aside(edit place: Village, cycles: Size) -> List<Int> {
  var found = List<Int>()
  for cycle in 1..=cycles {
    planned = planner.plan(place)
    if planned.arrangement.first_crop is none { found.push(cycle) }
    rota.carry_forward(edit place, planned)
  }

  found
}

fn behind_herbs(take place: Village, share: Share = 1, liters: Int? = none) -> Village {
  place.add_plot(field("Barley", liters: liters), "Dolma")
  place.add_plot(field("Herbs", share, liters), "Nunnery")
  place.set_first_crop("Herbs")
  place
}

test "a first crop doesn't keep its holder in for good" {
  var place = behind_herbs(Village(steady_channel()))
  expect cycles_set_aside(edit place, 10) == [3, 5, 7, 9]
  expect place.households.map(household => household.night_minutes) == [3600, 2400]
}

// Herbs has the first night, and the pond has the second.
test "a first crop doesn't keep its holder out for good" {
  var place = behind_herbs(Village(steady_channel(days: 2)), share: 6)
  place.add_plot(pond("Zing", share: 3), "Nunnery")
  expect cycles_set_aside(edit place, 11) == [8, 11]
  expect place.households.map(household => household.night_minutes) == [2 * 288, 11 * 600 - 2 * 288]
}

test "a first crop keeps its place while everybody has some of the nights" {
  var place = behind_herbs(Village(steady_channel()), share: 2)
  expect cycles_set_aside(edit place, 20) == []
  expect place.households.map(household => household.night_minutes) == [20 * 480, 20 * 120]
}

test "a first crop keeps its place while nobody works at night, however far behind its holder is" {
  var place = behind_herbs(Village(steady_channel()), liters: 60_000)
  place.add_night_minutes(each(0, 1), 6000)
  expect cycles_set_aside(edit place, 3) == []
}

test "a first crop keeps its place if its holder's other plots can take the nights" {
  var place = behind_herbs(Village(steady_channel()))
  place.add_plot(field("Oats"), "Nunnery")
  place.add_night_minutes(0, 6000)
  expect cycles_set_aside(edit place, 20) == []
}

// The morning's water is too brief to fill Long, so it's idle if Barley goes first.
test "a first crop keeps its place if setting it aside would cost a tenth of the water" {
  var stream = afternoon_channel()
  for hour in 6..10 { stream.flow_by_hour[hour] = 10_000 }
  var place = Village(stream)
  place.add_ditch(ditch("Long", 240))
  place.add_plot(field("Barley"), "Dolma", "Long")
  place.add_plot(field("Herbs"), "Nunnery")
  place.set_first_crop("Herbs")
  expect cycles_set_aside(edit place, 30) == []
  expect place.households.map(household => household.night_minutes) == [30 * 60, 0]
}

// Herbs has most of the first night, and Barley the rest. If Peas followed Herbs, the ditches
// wouldn't drain into Herbs, and its holder would be out for longer still.
test "a first crop doesn't keep a third household in for good" {
  var place = Village(steady_channel(days: 2))
  place.add_ditch(ditch("Side", 68, drain: 57, seepage: 140))
  place.add_ditch(ditch("Upper", 53, drain: 41, seepage: 120))
  place.add_ditch(ditch("Spur", 49, drain: 17, seepage: 210), "Upper")
  place.add_plot(field("Barley", share: 6, liters: 287_167), "Dolma", "Upper")
  place.add_plot(field("Herbs", share: 4, liters: 538_620), "Nunnery", "Spur")
  place.add_plot(field("Peas", liters: 181_624), "Tashi", "Spur")
  place.add_plot(pond("Zing", share: 3, liters: 446_981), "Nunnery", "Side")
  place.set_first_crop("Herbs")
  expect season(place, cycles: 20).all(minutes => minutes > 0)
}

// Behind Herbs, only Oats can use the night's brief water. The usual rota puts Tashi out before the
// Nunnery while they're as far behind as each other.
test "a first crop whose holder is behind is set aside for that holder, and not for another" {
  var stream = steady_channel()
  for hour, flow in [
    0, 0, 8, 5, 3, 16, 12, 10, 15, 9, 20, 10, 17, 7, 10, 10, 12, 0, 0, 0, 0, 0, 0, 0,
  ] {
    stream.flow_by_hour[hour] = flow * 1000
  }

  var place = Village(stream)
  place.add_ditch(ditch("Upper", 44, drain: 39, seepage: 130))
  place.add_ditch(ditch("Spur", 57, drain: 5, seepage: 30), "Upper")
  place.add_plot(field("Barley", share: 3), "Dolma", "Spur")
  place.add_plot(field("Oats", share: 2), "Dolma")
  place.add_plot(field("Peas", share: 6, liters: 109_639), "Tashi", "Spur")
  place.add_plot(field("Herbs", share: 6, liters: 95_585), "Nunnery", "Spur")
  place.set_first_crop("Herbs")
  expect cycles_set_aside(edit place, 20) == []
  expect place.households.map(household => household.night_minutes) == [20 * 235, 0, 0]

  place.add_night_minutes(1, 1000)
  expect cycles_set_aside(edit place, 1) == [1]
  expect place.households[2].night_minutes == 222
}

// By the `worked` lines, how many more minutes this household has for each share than the rest do,
// times the shares of both.
fn ahead_of_the_rest(place: Village, household: Size) -> Int {
  shares = tally.crop_shares(place)
  var their_minutes = 0
  for other, held in shares {
    if other != household and held > 0 { their_minutes += place.households[other].night_minutes }
  }

  their_shares = shares.sum() - shares[household]
  place.households[household].night_minutes * their_shares - their_minutes * shares[household]
}

test "a holder who's behind never loses the first water only to fall further behind" {
  set_time_limit(120s)
  var place = samples.everyday_village(each(0..1000))
  place.set_first_crop("plot 0")
  holder = place.holdings[0].household
  for household in 0..place.households.size {
    if household != holder { place.add_night_minutes(household, 6000) }
  }

  for _ in 0..3 {
    before = ahead_of_the_rest(place, holder)
    set_aside = cycles_set_aside(edit place, 1) catch rota.Unreachable(_) { return }
    if before < 0 and set_aside == [1] { expect ahead_of_the_rest(place, holder) >= before }
  }
}
