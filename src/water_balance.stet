// Shows that a timetable which keeps the rules promises no more water than the channel brings and
// the ponds give up.
import ./charge_rules { arrives_between, is_charged_for_its_own_minutes }
import ./ditch_rules { Wet, end_of, follows_the_water, given_back, is_what_drains, wet_after }
import ./pond_rules { follows_the_ponds, from_outlets, gain, gained, let_out, outflow }
import ./timetable { Drainage, Release, Slot, Timetable }
import ./village { Village, left_after }

pub proof fn nothing_comes_from_nowhere(
  village: Village,
  opens_outlets: Bool,
  timetable: Timetable,
) {
  require follows_the_water(village, timetable.slots)
  require follows_the_ponds(village, opens_outlets, timetable.slots)
  require every slot in timetable.slots { is_charged_for_its_own_minutes(village, slot) }

  claim range_list(0, village.holdings.size).sum(plot => gained(timetable.slots, plot))
    <= village.channel.brought(0, timetable.end)

  books_balance(village, opens_outlets, timetable.slots)
}

spec fn all_gained(slots: [Slot], plots: Size) -> Int {
  range_list(0, plots).sum(plot => gained(slots, plot))
}

spec fn all_let_out(releases: [Release], plots: Int) -> Int {
  releases.sum(release => if release.pond < plots { release.water } else { 0 })
}

// The last slot gives its water to one plot, and takes each release from one pond.
proof fn nothing_is_charged_twice(slots: [Slot], plots: Size) {
  require slots.size > 0

  claim all_gained(slots, plots)
    == all_gained(slots[..slots.size - 1], plots)
      + if slots[slots.size - 1].use is :watering(turn) {
        kept = if turn.plot < plots { turn.poured + turn.drainage.water - turn.spilled } else { 0 }
        kept - all_let_out(turn.releases, plots)
      } else {
        0
      }

  if plots > 0 { nothing_is_charged_twice(slots, plots - 1) }
}

proof fn no_more_arrives_than_was_let_out(village: Village, plot: Int, releases: [Release]) {
  require every release in releases {
    release.pond < village.holdings.size
      and release.water == release.minutes * outflow(village, release.pond)
  }

  claim from_outlets(village, plot, releases) <= all_let_out(releases, village.holdings.size)

  if not releases.is_empty() {
    no_more_arrives_than_was_let_out(village, plot, releases[..releases.size - 1])
  }
}

// What the plots and ponds have gained, and what stands in the ditches, all came down the channel.
proof fn books_balance(village: Village, opens_outlets: Bool, slots: [Slot]) {
  require follows_the_ponds(village, opens_outlets, slots)
  require follows_the_water(village, slots)
  require every slot in slots { is_charged_for_its_own_minutes(village, slot) }

  claim every wet in wet_after(village, slots) { wet.water >= 0 }
  claim all_gained(slots, village.holdings.size) + wet_after(village, slots).sum(wet => wet.water)
    <= village.channel.brought(0, end_of(slots))

  if slots.last() is some(slot) {
    earlier = slots[..slots.size - 1]
    books_balance(village, opens_outlets, earlier)
    nothing_is_charged_twice(slots, village.holdings.size)
    brought_adds_up(village, slot.start, slot.end)
    if slot.use is :watering(turn) {
      route = village.holdings[turn.plot].route
      wet = wet_after(village, earlier)
      kept = wet.size - turn.drainage.ditches.size
      no_more_arrives_than_came(village, route, slot.start, slot.end)
      no_more_drains_than_went_in(village, route, wet[kept..], turn.drainage)
      no_more_arrives_than_was_let_out(village, turn.plot, turn.releases)
    }
  }
}

proof fn brought_adds_up(village: Village, middle: Int, end: Int) {
  require 0 <= middle <= end

  claim village.channel.brought(0, end)
    == village.channel.brought(0, middle) + village.channel.brought(middle, end)
}

proof fn no_more_arrives_than_came(village: Village, route: [Size], start: Int, end: Int) {
  decreases max(end - start, 0)
  claim arrives_between(village, route, start, end) <= village.channel.brought(start, end)

  if start < end { no_more_arrives_than_came(village, route, start, end - 1) }
}

proof fn no_more_drains_than_went_in(
  village: Village,
  route: [Size],
  shut: [Wet],
  drainage: Drainage,
) {
  require is_what_drains(village, route, shut, drainage)
  require every wet in shut { wet.water >= 0 }

  claim drainage.water <= shut.sum(wet => wet.water)

  prove every wet in shut { 0 <= given_back(village, wet) <= wet.water }
}
