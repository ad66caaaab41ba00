// What a timetable has to do about the ponds that have outlets, for use in claims. It reads only
// the village and the slots, and calls none of the planner's code.
import ./timetable { Release, Slot, Watering }
import ./village { Village, left_after }

// What leaves through a plot's outlet in a minute, or 0 if it has none.
pub spec fn outflow(village: Village, pond: Int) -> Int {
  claim result >= 0

  holding = village.holdings.get(pond) else return 0
  if holding.plot.outlet is some(flow) { flow * 60 } else { 0 }
}

pub spec fn room(village: Village, pond: Int) -> Int {
  holding = village.holdings.get(pond) else return 0
  holding.plot.need else 0
}

// An outlet serves the crops on the pond's own ditch and on every branch below it.
pub spec fn reaches(village: Village, pond: Int, plot: Int) -> Bool {
  source = village.holdings.get(pond) else return false
  crop = village.holdings.get(plot) else return false
  source.plot.outlet is not none
    and crop.plot.kind != :pond
    and source.route.size <= crop.route.size
    and crop.route[..source.route.size] == source.route
}

// What reaches the plot from an outlet in a minute. It seeps only in the ditches below the pond.
pub spec fn arrives_from(village: Village, pond: Int, plot: Int) -> Int {
  claim 0 <= result <= outflow(village, pond)

  if not reaches(village, pond, plot) { return 0 }
  below = village.holdings[plot].route[village.holdings[pond].route.size..]
  left_after(village.ditches, below, outflow(village, pond))
}

pub spec fn from_outlets(village: Village, plot: Int, releases: [Release]) -> Int {
  releases.sum(release => release.minutes * arrives_from(village, release.pond, plot))
}

pub spec fn let_out(releases: [Release], pond: Int) -> Int {
  releases.sum(release => if release.pond == pond { release.water } else { 0 })
}

pub spec fn let_out_over(slots: [Slot], pond: Int) -> Int {
  slots.sum(slot => if slot.use is :watering(turn) { let_out(turn.releases, pond) } else { 0 })
}

pub spec fn spilled_over(slots: [Slot], pond: Int) -> Int {
  slots.sum(slot => if slot.use is :watering(turn) and turn.plot == pond {
    turn.spilled
  } else {
    0
  })
}

// What comes into a plot in one slot, less what goes out or spills.
pub spec fn gain(slot: Slot, plot: Int) -> Int {
  :watering(turn) = slot.use else return 0
  kept = if turn.plot == plot { turn.poured + turn.drainage.water - turn.spilled } else { 0 }
  kept - let_out(turn.releases, plot)
}

pub spec fn gained(slots: [Slot], plot: Int) -> Int { slots.sum(slot => gain(slot, plot)) }

pub spec fn held_after(village: Village, slots: [Slot], pond: Int) -> Int {
  holding = village.holdings.get(pond) else return 0
  holding.stored + gained(slots, pond)
}

// How many whole minutes a pond that has `held` can let out to this plot.
pub spec fn can_run(village: Village, pond: Int, held: Int, plot: Int) -> Int {
  if reaches(village, pond, plot) { held / outflow(village, pond) } else { 0 }
}

// Each turn lets out and spills just what it should, given what the ponds hold by then.
pub spec fn follows_the_ponds(village: Village, opens_outlets: Bool, slots: [Slot]) -> Bool {
  slot = slots.last() else return true
  earlier = slots[..slots.size - 1]
  follows_the_ponds(village, opens_outlets, earlier) and match slot.use {
    :watering(turn) => spills_the_excess(village, earlier, turn)
      and lets_out_all_it_can(
        village,
        opens_outlets,
        earlier,
        turn.plot,
        turn.releases,
        slot.end - slot.start,
      )
    :filling(_, _) | :idle => true
  }
}

pub spec fn spills_the_excess(village: Village, earlier: [Slot], turn: Watering) -> Bool {
  total = held_after(village, earlier, turn.plot) + turn.poured + turn.drainage.water
  excess = max(total - room(village, turn.plot), 0)
  turn.spilled == if outflow(village, turn.plot) > 0 { excess } else { 0 }
}

// Every outlet that serves the plot runs through its turn, or for as long as its pond holds a whole
// minute's outflow. No other is opened.
pub spec fn lets_out_all_it_can(
  village: Village,
  opens_outlets: Bool,
  earlier: [Slot],
  plot: Int,
  releases: [Release],
  minutes: Int,
) -> Bool {
  (every release in releases {
    reaches(village, release.pond, plot)
      and release.minutes <= minutes
      and release.water == release.minutes * outflow(village, release.pond)
  })
    and every pond in 0..village.holdings.size {
      runs = min(can_run(village, pond, held_after(village, earlier, pond), plot), minutes)
      let_out(releases, pond) == if opens_outlets { runs * outflow(village, pond) } else { 0 }
    }
}

// After every slot, each pond with an outlet holds between nothing and its room.
pub spec fn is_never_overdrawn(village: Village, slots: [Slot]) -> Bool {
  (slots.is_empty() or is_never_overdrawn(village, slots[..slots.size - 1]))
    and every pond in 0..village.holdings.size {
      outflow(village, pond) == 0 or 0 <= held_after(village, slots, pond) <= room(village, pond)
    }
}

pub proof fn no_pond_is_overdrawn(village: Village, opens_outlets: Bool, slots: [Slot]) {
  require follows_the_ponds(village, opens_outlets, slots)

  claim is_never_overdrawn(village, slots)

  if not slots.is_empty() {
    no_pond_is_overdrawn(village, opens_outlets, slots[..slots.size - 1])
  }
}
