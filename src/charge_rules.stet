// What a timetable may charge a plot for, for use in claims. It reads only the village and the
// slots, and calls none of the planner's code.
import ./pond_rules { from_outlets }
import ./timetable { Slot }
import ./village { Village }

// A turn's poured water is what arrives in its own minutes of watering, from the channel and the
// outlets, and in no others.
pub spec fn is_charged_for_its_own_minutes(village: Village, slot: Slot) -> Bool {
  :watering(turn) = slot.use else return true
  turn.plot < village.holdings.size
    and turn.poured
      == arrives_between(village, village.holdings[turn.plot].route, slot.start, slot.end)
        + from_outlets(village, turn.plot, turn.releases)
}

pub spec fn arrives_between(village: Village, route: [Size], start: Int, end: Int) -> Int {
  decreases max(end - start, 0)

  if end <= start { return 0 }
  arrives_between(village, route, start, end - 1) + village.arriving(route, end - 1)
}

// The flow is the same all through an hour, so its minutes can be taken together.
pub proof fn flow_is_steady(village: Village, route: [Size], start: Int, now: Int, minutes: Int) {
  require 0 <= start <= now and 0 <= minutes <= 60 - now % 60

  claim arrives_between(village, route, start, now + minutes)
    == arrives_between(village, route, start, now) + minutes * village.arriving(route, now)

  if minutes > 0 { flow_is_steady(village, route, start, now, minutes - 1) }
}
