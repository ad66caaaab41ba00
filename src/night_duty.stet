// Counts who is out at night, and measures how evenly that falls.
import ./channel { minutes_per_day }
import ./reach
import ./timetable { Slot, Timetable }
import ./village { Village }

// A household that's behind has been spared by a cycle that gives it less of the night than this.
pub const enough_minutes = 60

// Each household's minutes of filling and watering between dusk and dawn. A pond fills unattended,
// so its turns aren't counted here. Moving its gates is pond_duty's business.
pub fn minutes_by_household(village: Village, timetable: Timetable) -> List<Size> {
  var minutes = List.filled(village.households.size, Size(0))
  for slot in timetable.slots {
    household = village.holdings[crop_in(village, slot) else continue].household
    minutes[household] += village.channel.night_minutes_between(slot.start, slot.end)
  }

  minutes
}

// How many nights have any of those minutes.
pub fn nights_worked(village: Village, timetable: Timetable) -> Size {
  var nights = Set<Int>()
  for slot in timetable.slots {
    if crop_in(village, slot) is none { continue }
    for day in slot.start / minutes_per_day..slot.end.ceil_div(minutes_per_day) {
      if slot.end > village.channel.dusk_of(day) { nights.add(day) }
    }
  }

  nights.size
}

// The field or garden that's watered in this slot, or whose ditch is filled.
fn crop_in(village: Village, slot: Slot) -> Size? {
  plot = match slot.use {
    :idle => return none
    :filling(plot, _) => plot
    :watering(turn) => turn.plot
  }

  if village.is_pond(plot) { none } else { plot }
}

// How hard the nights would have fallen on the village if these minutes were added to those already
// worked. Squaring makes a minute weigh more for a household that has had many, so this is least
// when the nights are few, and are divided in proportion to the shares.
pub fn strain(village: Village, minutes: [Size]) -> F64 {
  shares = shares_by_household(village)
  var total = 0.0
  for at, household in village.households {
    worked = F64(household.night_minutes + minutes[at])
    if shares[at] > 0 { total += worked * worked / F64(shares[at]) }
  }

  total
}

// The part of the strain that comes from how the nights are divided, and not from how many there
// are.
pub fn unevenness(village: Village, timetable: Timetable) -> F64 {
  minutes = minutes_by_household(village, timetable)
  shares = shares_by_household(village)
  var total = 0
  for at, household in village.households {
    if shares[at] > 0 { total += household.night_minutes + minutes[at] }
  }

  strain(village, minutes) - F64(total) * F64(total) / F64(max(shares.sum(), 1))
}

// A pond's share brings no night duty.
pub fn shares_by_household(village: Village) -> List<Int> {
  claim every held in result { held >= 0 }

  var shares = List.filled(village.households.size, 0)
  for plot, holding in village.holdings {
    if not village.is_pond(plot) { shares[holding.household] += holding.plot.share }
  }

  shares
}

// Of the households that have shares, the first that has worked the least for each of them.
pub fn least_for_each_share(worked: [Size], shares: [Int]) -> Size? {
  require worked.size == shares.size
  claim (result is none) == every held in shares { held <= 0 }
  claim if result is some(least) {
    least < shares.size and shares[least] > 0 and every other in 0..shares.size {
      ours = worked[least] * shares[other]
      theirs = worked[other] * shares[least]
      shares[other] <= 0 or ours < theirs or (ours == theirs and least <= other)
    }
  }

  var least: Size? = none
  for at, held in shares {
    if held <= 0 { continue }
    if least is some(other)
        and i128(worked[other]) * i128(held) <= i128(worked[at]) * i128(shares[other]) {
      continue
    }

    least = at
  }

  least
}

// "More than a night" has two measures, and that's meant, since they answer different questions.
//
// This one decides whether a first crop may be set aside. It's between one household and the rest
// together, and either may be ahead. The gap is counted in the minutes of whichever side has fewer
// shares, so that one night's work for a small holder isn't taken for many.
fn is_over_a_night_apart(village: Village, shares: [Int], household: Size, ahead: i128) -> Bool {
  more_shares = max(shares[household], shares.sum() - shares[household])
  a_night = i128(village.channel.night_length() * more_shares)
  ahead > a_night or ahead < -a_night
}

// This one decides who may be called out. It's between a household and the busiest, and is counted
// in the minutes that the household itself would have to work to catch up.
fn is_over_a_night_behind(village: Village, own_shares: Int, gap_for_each_share: F64) -> Bool {
  gap_for_each_share * F64(own_shares) > F64(village.channel.night_length())
}

// Whether night work has stopped going round between this household and the rest of the village.
// They're more than a night apart, the timetable widens that, and whoever is behind hasn't enough
// `duty`, which counts the pond's nights too. Of the rest, that's the one furthest behind.
pub fn is_stuck(village: Village, household: Size, timetable: Timetable, duty: [Size]) -> Bool {
  claim if result {
    any each in village.households { each.night_minutes > 0 }
  }

  shares = shares_by_household(village)
  worked = village.households.map(each => each.night_minutes)
  ahead = lead(shares, household, worked)
  gain = lead(shares, household, minutes_by_household(village, timetable))
  furthest_behind = least_for_each_share(worked, shares) else return false
  behind = if ahead < 0 { household } else { furthest_behind }
  is_widened = (ahead > 0 and gain > 0) or (ahead < 0 and gain < 0)
  is_over_a_night_apart(village, shares, household, ahead)
    and is_widened
    and duty[behind] < enough_minutes
}

// Whether this household is behind the rest of the village, share for share, and would be further
// behind after a cycle with this `duty`.
pub fn falls_further_behind(village: Village, household: Size, duty: [Size]) -> Bool {
  shares = shares_by_household(village)
  worked = village.households.map(each => each.night_minutes)
  lead(shares, household, worked) < 0 and lead(shares, household, duty) < 0
}

// How many more of these minutes a household has for each share than the rest do, times the shares
// of both.
fn lead(shares: [Int], household: Size, minutes: [Size]) -> i128 {
  claim if minutes.all(each => each == 0) { result == 0 }

  var ahead: i128 = 0
  for other, held in shares {
    if held == 0 { continue }
    ahead += i128(minutes[household]) * i128(held) - i128(minutes[other]) * i128(shares[household])
  }

  ahead
}

// The fields and gardens of households that are more than a night behind the busiest, with those
// furthest behind first. A crop that goes first can't be moved, so it's left out.
pub fn plots_behind(village: Village, first_crop: Size?) -> List<Size> {
  shares = shares_by_household(village)
  per_share = List.filled_by(shares.size, at => {
    if shares[at] > 0 { F64(village.households[at].night_minutes) / F64(shares[at]) } else { 0.0 }
  })

  most = per_share.max_by(minutes => minutes) else return []
  var crops = village.crops_head_to_tail()
  crops.sort_by(plot => per_share[village.holdings[plot].household])
  crops.filter(plot => {
    household = village.holdings[plot].household
    plot != first_crop
      and is_over_a_night_behind(village, shares[household], most - per_share[household])
  })
}

// Those of the plots that are behind whose turns this timetable keeps mostly out of the night. It
// stops when they would fill a night.
pub fn overdue_plots(village: Village, timetable: Timetable, first_crop: Size?) -> List<Size> {
  night = village.channel.night_length()

  // A household with a very short turn may never catch up, so calling out only one isn't enough.
  var overdue = List<Size>(), taken = 0
  for plot in plots_behind(village, first_crop) {
    if taken >= night { break }

    turns = timetable.slots.filter(slot => slot.use is :watering(turn) and turn.plot == plot)
    minutes = turns.sum(slot => slot.end - slot.start)
    at_night = turns.sum(slot => village.channel.night_minutes_between(slot.start, slot.end))
    if at_night * 2 >= min(minutes, night) { continue }

    overdue.push(plot)
    taken += minutes + reach.minutes_to_fill(village, village.holdings[plot].route)
  }

  overdue
}
