// Shows that a timetable which keeps the rules promises no more water than the channel brings.
import ./ditch_rules { Wet, end_of, follows_the_water, given_back, is_what_drains, wet_after }
import ./layout { arrives_between, is_charged_for_its_own_minutes }
import ./timetable { Drainage, Slot, Timetable }
import ./village { Village, left_after }

pub proof fn nothing_comes_from_nowhere(village: Village, timetable: Timetable) {
  require follows_the_water(village, timetable.slots)
  require every slot in timetable.slots { is_charged_for_its_own_minutes(village, slot) }

  claim range_list(0, village.holdings.size).sum(plot => timetable.charged_to(plot))
    <= village.channel.brought(0, timetable.end)

  books_balance(village, timetable.slots)
  nothing_is_charged_twice(timetable, village.holdings.size)
}

spec fn charge(slot: Slot) -> Int {
  if slot.use is :watering(turn) { turn.poured + turn.drainage.water } else { 0 }
}

proof fn nothing_is_charged_twice(timetable: Timetable, plots: Size) {
  claim range_list(0, plots).sum(plot => timetable.charged_to(plot))
    == timetable.slots.sum(slot => if slot.use is :watering(turn) and turn.plot < plots {
      charge(slot)
    } else {
      0
    })

  if plots > 0 { nothing_is_charged_twice(timetable, plots - 1) }
}

// What has been charged, and what stands in the ditches, all came down the channel.
proof fn books_balance(village: Village, slots: [Slot]) {
  require follows_the_water(village, slots)
  require every slot in slots { is_charged_for_its_own_minutes(village, slot) }

  claim every wet in wet_after(village, slots) { wet.water >= 0 }
  claim slots.sum(slot => charge(slot)) + wet_after(village, slots).sum(wet => wet.water)
    <= village.channel.brought(0, end_of(slots))

  if slots.last() is some(slot) {
    earlier = slots[..slots.size - 1]
    books_balance(village, earlier)
    brought_adds_up(village, slot.start, slot.end)
    if slot.use is :watering(turn) {
      route = village.holdings[turn.plot].route
      wet = wet_after(village, earlier)
      kept = wet.size - turn.drainage.ditches.size
      no_more_arrives_than_came(village, route, slot.start, slot.end)
      no_more_drains_than_went_in(village, route, wet[kept..], turn.drainage)
    }
  }
}

proof fn brought_adds_up(village: Village, middle: Int, end: Int) {
  require 0 <= middle <= end

  claim village.channel.brought(0, end)
    == village.channel.brought(0, middle) + village.channel.brought(middle, end)
}

proof fn no_more_arrives_than_came(village: Village, route: [Size], start: Int, end: Int) {
  decreases max(end - start, 0)
  claim arrives_between(village, route, start, end) <= village.channel.brought(start, end)

  if start < end { no_more_arrives_than_came(village, route, start, end - 1) }
}

proof fn no_more_drains_than_went_in(
  village: Village,
  route: [Size],
  shut: [Wet],
  drainage: Drainage,
) {
  require is_what_drains(village, route, shut, drainage)
  require every wet in shut { wet.water >= 0 }

  claim drainage.water <= shut.sum(wet => wet.water)

  prove every wet in shut { 0 <= given_back(village, wet) <= wet.water }
}
