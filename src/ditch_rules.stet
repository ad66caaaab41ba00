// What a timetable has to do about the ditches, for use in claims. It reads only the village and
// the slots, and calls none of the planner's code.
import ./timetable { Drainage, Slot }
import ./village { Village, left_after }

// A ditch with water in it, and how much of the channel's water went into filling it.
pub spec data Wet { ditch: Int, water: Int }

// The ditches that are wet after these slots, from the channel down. All are dry at first. One gets
// wet only by a slot of filling, and is dry again once a turn has shut it.
pub spec fn wet_after(village: Village, slots: [Slot]) -> [Wet] {
  slot = slots.last() else return []
  wet = wet_after(village, slots[..slots.size - 1])
  match slot.use {
    :idle => []
    :filling(_, ditch) =>
      wet + [Wet { ditch, water: village.channel.brought(slot.start, slot.end) }]
    :watering(turn) => wet[..max(wet.size - turn.drainage.ditches.size, 0)]
  }
}

// Each slot begins where the last one ended, and can be carried out with the ditches that are wet
// by then.
pub spec fn follows_the_water(village: Village, slots: [Slot]) -> Bool {
  slot = slots.last() else return true
  earlier = slots[..slots.size - 1]
  follows_the_water(village, earlier)
    and slot.start == end_of(earlier)
    and can_follow(village, wet_after(village, earlier), slot)
}

pub spec fn end_of(slots: [Slot]) -> Int {
  if slots.last() is some(slot) { slot.end } else { 0 }
}

pub spec fn can_follow(village: Village, wet: [Wet], slot: Slot) -> Bool {
  match slot.use {
    :idle => wet.size == 0

    // A ditch has its whole filling time, with water in every minute.
    :filling(_, ditch) => ditch < village.ditches.size
      and slot.end - slot.start == village.ditches[ditch].fill_minutes
      and village.channel.runs(slot.start, slot.end)

    // A plot is watered only when just the ditches on its way are wet, and they can't dry out
    // during its turn. Those that it shuts are the lowest of them.
    :watering(turn) => turn.plot < village.holdings.size
      and is_route(wet, village.holdings[turn.plot].route)
      and village.channel.runs(slot.start, slot.end)
      and turn.drainage.ditches.size <= wet.size
      and is_route(wet[wet.size - turn.drainage.ditches.size..], turn.drainage.ditches)
      and is_what_drains(
        village,
        village.holdings[turn.plot].route,
        wet[wet.size - turn.drainage.ditches.size..],
        turn.drainage,
      )
  }
}

// The plot gets all that the shut ditches give back, less seepage. If its own gate is shut before
// they have drained, it gets only that part.
pub spec fn is_what_drains(
  village: Village,
  route: [Size],
  shut: [Wet],
  drainage: Drainage,
) -> Bool {
  minutes = shut.sum(wet => drain_minutes(village, wet))
  water = left_after(village.ditches, route, shut.sum(wet => given_back(village, wet)))
  if drainage.minutes < minutes {
    drainage.water == water * drainage.minutes / minutes
  } else {
    drainage.minutes == minutes and drainage.water == water
  }
}

pub spec fn fill_minutes(village: Village, ditch: Size) -> Int {
  if ditch < village.ditches.size { village.ditches[ditch].fill_minutes } else { 0 }
}

pub spec fn drain_minutes(village: Village, wet: Wet) -> Int {
  ditch = village.ditches.get(wet.ditch) else return 0
  ditch.drain_minutes
}

pub spec fn given_back(village: Village, wet: Wet) -> Int {
  ditch = village.ditches.get(wet.ditch) else return 0
  wet.water * ditch.drain_minutes / ditch.fill_minutes
}

pub spec fn is_route(wet: [Wet], route: [Size]) -> Bool {
  wet.size == route.size and every at in 0..route.size { wet[at].ditch == route[at] }
}
