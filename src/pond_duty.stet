// Shares out the nights in which somebody has to get up to move a gate for a pond. It's done once
// the turns are settled, and changes none of them.
import ./channel { minutes_per_day }
import ./gates { Move }
import ./night_duty
import ./timetable { Timetable }
import ./village { Village }

// What a pond night counts for, however many moves it has.
const minutes_credited = 60

// The household that makes all of one night's moves for ponds. The cycle's first night is 0.
pub data PondNight { night: Size, household: Size }

// The pond nights, in order of time. They depend on the night duty so far, so a rota keeps them,
// and still names the same households after its own duty has been carried forward.
pub fn hand_out(village: Village, timetable: Timetable) -> List<PondNight> {
  shares = night_duty.shares_by_household(village)
  var worked = night_duty.minutes_by_household(village, timetable)
  for at, household in village.households { worked[at] += household.night_minutes }

  var nights = List<PondNight>()
  for move in gates.moves(village, timetable) {
    night = night_of(village, move) else continue
    if nights.last()?.night == night { continue }
    household = night_duty.least_for_each_share(worked, shares) else move.household
    worked[household] += minutes_credited
    nights.push(PondNight { night, household })
  }

  nights
}

// The pond night that a move is part of, if any.
fn night_of(village: Village, move: Move) -> Size? {
  is_duty = village.is_pond(move.plot) and village.channel.is_night(move.minute)
  if is_duty { move.minute / minutes_per_day } else { none }
}

// The timetable's moves, with those of each pond night given to its household.
pub fn moves(village: Village, timetable: Timetable, nights: [PondNight]) -> List<Move> {
  claim every move in result {
    if village.is_pond(move.plot) and village.channel.is_night(move.minute) {
      nights.has(PondNight { night: move.minute / 1440, household: move.household })
    }
  }

  gates.moves(village, timetable).map(move => {
    night = night_of(village, move) else return move
    duty =
      nights.first_where(duty => duty.night == night) else panic("each pond night has somebody")
    Move { ..move, household: duty.household }
  })
}

// All of each household's night duty in one cycle, on crops and for ponds.
pub fn total_minutes(village: Village, timetable: Timetable, nights: [PondNight]) -> List<Size> {
  claim every household, minutes in result {
    minutes
      == night_duty.minutes_by_household(village, timetable)[household]
        + 60 * nights.count(duty => duty.household == household)
  }

  var minutes = night_duty.minutes_by_household(village, timetable)
  for duty in nights { minutes[duty.household] += minutes_credited }
  minutes
}
