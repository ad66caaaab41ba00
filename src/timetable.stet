// What the channel's water is used for, minute by minute. Plots and ditches are given by their
// positions in the village's lists.
import ./channel { Milliliters }
import ./pond_rules

// What goes on draining into a plot after its turn, from the ditches that are shut then. The
// channel has gone elsewhere, so this takes none of the cycle's time.
pub data Drainage {
  ditches: List<Size>,  // from the top down
  minutes: Size,        // how long the plot's own gate stays open
  water: Milliliters,
}

// A pond's outlet is open for the first `minutes` of a crop's turn, and `water` leaves the pond.
pub data Release { pond: Size, minutes: Size, water: Milliliters }

// `poured` and the drainage are what reaches the plot, after seepage, from the channel and the
// outlets together.
pub data Watering {
  plot: Size,
  poured: Milliliters,
  drainage: Drainage,
  spilled: Milliliters = 0,  // the part of those that a pond with an outlet has no room for
  releases: List<Release> = [],
}

pub type Use =
  | idle  // The water runs on down the channel, if there is any.
  | filling(plot: Size, ditch: Size)
  | watering(Watering)

// A slot includes the minute `start`, and stops before `end`.
pub data Slot { start: Size, end: Size, use: Use } where start < end

// The water that a plot is charged for in this slot.
pub fn Slot.charge_to(self, plot: Size) -> Milliliters {
  // Nobody is charged while a ditch fills.
  claim if @use is :filling(_, _) { result == 0 }

  match @use {
    :watering(turn) => if turn.plot == plot { turn.poured + turn.drainage.water } else { 0 }
    :filling(_, _) | :idle => 0
  }
}

pub type Timetable { pub readonly slots: List<Slot> = [], pub readonly end: Size = 0 }
  // Each minute before the end is in exactly one slot.
  claim every minute: Int {
    @slots.count(slot => slot.start <= minute < slot.end) == if 0 <= minute < @end { 1 } else { 0 }
  }
  claim every slot in @slots { slot.end <= @end }
  claim @end == if @slots.last() is some(slot) { slot.end } else { 0 }

pub fn Timetable.new() -> Timetable { Timetable {} }

// Gives the next minutes, up to `end`, to one use.
pub fn Timetable.add(edit self, end: Size, take use: Use) {
  require end > @end

  @slots.push(Slot { start: @end, end, use })
  @end = end
}

// All that the turns bring to a plot, for use in claims.
pub spec fn Timetable.charged_to(self, plot: Int) -> Int {
  @slots.sum(slot => {
    if slot.use is :watering(turn) and turn.plot == plot {
      turn.poured + turn.drainage.water
    } else {
      0
    }
  })
}

pub fn Timetable.received_by(self, plot: Size) -> Int {
  claim result == @charged_to(plot)

  @slots.sum(slot => slot.charge_to(plot))
}

pub fn Timetable.spilled_from(self, pond: Size) -> Int {
  claim result == pond_rules.spilled_over(@slots, pond)

  @slots.sum(slot => if slot.use is :watering(turn) and turn.plot == pond {
    turn.spilled
  } else {
    0
  })
}

pub fn Timetable.let_out_of(self, pond: Size) -> Int {
  claim result == pond_rules.let_out_over(@slots, pond)

  var water = 0
  for slot in @slots {
    if slot.use is :watering(turn) { water += turn.let_out_of(pond) }
  }

  water
}

fn Watering.let_out_of(self, pond: Size) -> Int {
  claim result == pond_rules.let_out(@releases, pond)

  @releases.sum(release => if release.pond == pond { release.water } else { 0 })
}
