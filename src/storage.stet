// Keeps the books of the ponds that have outlets, whose water is carried from cycle to cycle.
import ./channel { Milliliters }
import ./timetable { Timetable }
import ./village { Village }

// One pond's water over a cycle. What it takes in includes the last drainage, and all that spills.
pub data PondAccount {
  pond: Size,
  begins_with: Milliliters,
  takes_in: Milliliters,
  lets_out: Milliliters,
  spills: Milliliters,
}

pub fn PondAccount.ends_with(self) -> Milliliters { @begins_with + @takes_in - @lets_out - @spills }

// What the next cycle begins with. The village file has whole liters, and the library has to plan
// the same cycle as a keeper who copies the figure.
pub fn PondAccount.carried_forward(self) -> Milliliters { @ends_with() / 1000 * 1000 }

// An account for each pond with an outlet, in the village's order.
pub fn accounts(village: Village, timetable: Timetable) -> List<PondAccount> {
  village.ponds_with_outlets().map(pond => PondAccount {
    pond,
    begins_with: village.holdings[pond].stored,
    takes_in: timetable.received_by(pond),
    lets_out: timetable.let_out_of(pond),
    spills: timetable.spilled_from(pond),
  })
}
