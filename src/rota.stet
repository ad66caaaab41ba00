// A cycle's rota, and what it leaves for the next cycle. planner.stet makes one, and
// rota_rules.stet says what's true of it.
import ./layout { Arrangement }
import ./pond_duty { PondNight }
import ./shares { Level }
import ./storage { PondAccount }
import ./timetable { Timetable }
import ./village { Village }

pub data Rota {
  level: Level,
  arrangement: Arrangement,
  timetable: Timetable,
  pond_nights: List<PondNight> = [],      // handed out last, to the rota that's chosen
  pond_accounts: List<PondAccount> = [],  // likewise, for each pond with an outlet
}

// The water doesn't run long enough to fill the ditches and give this plot even a minute's turn.
pub data Unreachable { plot: Text }

Unreachable is Shown {
  fn text(self) -> Text {
    "the water doesn't run long enough to reach {@plot} as well as the rest"
  }
}

// Records a cycle's night duty, so that the next plan makes up for it, and what the ponds hold.
pub fn carry_forward(edit village: Village, rota: Rota) {
  for household, minutes in pond_duty.total_minutes(village, rota.timetable, rota.pond_nights) {
    village.add_night_minutes(household, minutes)
  }

  for account in rota.pond_accounts { village.set_stored(account.pond, account.carried_forward()) }
}
