// What rotas are compared by: the water that they bring the crops, and the nights that they take.
import ./night_duty
import ./rota { Rota }
import ./rota_rules { crop_water, goes_short }
import ./shares { Level }
import ./village { Village }

pub data Outcome {
  level: Level,
  due_to_crops: Int,
  nights_to_meet_needs: Size?,  // the nights that are worked, unless a crop goes short
  is_every_night_quiet: Bool,
  night_minutes: Int,  // on crops, for all households together
  strain: F64,
  unevenness: F64,
}

pub fn Outcome.new(village: Village, rota: Rota) -> Outcome {
  claim result.due_to_crops == crop_water(village, rota)
  claim result.night_minutes == night_duty.minutes_by_household(village, rota.timetable).sum()
  claim if goes_short(village, rota) { result.goes_short() }

  crops = village.crops()
  meets_needs = shares.level_that_satisfies(crops) is some(enough) and rota.level >= enough
  minutes = night_duty.minutes_by_household(village, rota.timetable)
  Outcome {
    level: rota.level,
    due_to_crops: crops.sum(crop => shares.due(crop, rota.level)),
    nights_to_meet_needs: if meets_needs {
      night_duty.nights_worked(village, rota.timetable)
    } else {
      none
    },
    is_every_night_quiet: rota.arrangement.early_nights == 0
      and rota.arrangement.quiet_nights == village.channel.days,
    night_minutes: minutes.sum(),
    strain: night_duty.strain(village, minutes),
    unevenness: night_duty.unevenness(village, rota.timetable),
  }
}

pub fn Outcome.goes_short(self) -> Bool { @nights_to_meet_needs is none }

// The crops have their needs, and nobody waters at night. That asks less than
// `is_every_night_quiet`, which says how the nights were planned and not who was out. A quiet night
// also stops a pond at dawn, so a pond may fit only if a night isn't quiet, though no crop uses it.
pub fn Outcome.is_done_by_day(self) -> Bool { @nights_to_meet_needs == 0 }

// More water is better, and if that's all that the crops need, so are fewer nights.
pub fn Outcome.is_better_for_crops(self, other: Outcome) -> Bool {
  if @due_to_crops != other.due_to_crops { return @due_to_crops > other.due_to_crops }

  // With the same water, both meet the needs or neither does.
  (@nights_to_meet_needs else 0) < (other.nights_to_meet_needs else 0)
}

// It brings the crops more water, with nights that are at least as even.
pub fn Outcome.outdoes(self, other: Outcome) -> Bool {
  @due_to_crops > other.due_to_crops and @unevenness <= other.unevenness
}
