// Keeps the books of the ponds that have outlets, whose water is carried from cycle to cycle.
import ./channel { Milliliters }
import ./pond_rules
import ./timetable { Timetable }
import ./village { Village }

// One pond's water over a cycle. What it takes in includes the last drainage, and all that spills.
pub data PondAccount {
  pond: Size,
  begins_with: Milliliters,
  takes_in: Milliliters,
  lets_out: Milliliters,
  spills: Milliliters,
}

pub fn PondAccount.ends_with(self) -> Milliliters { @begins_with + @takes_in - @lets_out - @spills }

// What the next cycle begins with. The village file has whole liters, and the library has to plan
// the same cycle as a keeper who copies the figure.
pub fn PondAccount.carried_forward(self) -> Milliliters { @ends_with() / 1000 * 1000 }

// Each pond with an outlet has an account, which ends with what the slots leave in the pond.
pub spec fn are_the_accounts(village: Village, timetable: Timetable, all: [PondAccount]) -> Bool {
  village.lists_the_outlets(all.map(account => account.pond)) and every account in all {
    account.begins_with == pond_rules.held_after(village, [], account.pond)
      and account.takes_in == timetable.charged_to(account.pond)
      and account.lets_out == pond_rules.let_out_over(timetable.slots, account.pond)
      and account.begins_with + account.takes_in - account.lets_out - account.spills
        == pond_rules.held_after(village, timetable.slots, account.pond)
  }
}

// An account for each pond with an outlet, in the village's order.
pub fn accounts(village: Village, timetable: Timetable) -> List<PondAccount> {
  claim are_the_accounts(village, timetable, result)

  prove every pond in 0..village.holdings.size {
    pond_rules.gained(timetable.slots, pond)
      == timetable.charged_to(pond)
        - pond_rules.let_out_over(timetable.slots, pond)
        - pond_rules.spilled_over(timetable.slots, pond)
  }

  village.ponds_with_outlets().map(pond => PondAccount {
    pond,
    begins_with: village.holdings[pond].stored,
    takes_in: timetable.received_by(pond),
    lets_out: timetable.let_out_of(pond),
    spills: timetable.spilled_from(pond),
  })
}
