// What every rota has to do, for use in claims. It reads only the village and the rota, and calls
// none of the planner's code.
import ./charge_rules { is_charged_for_its_own_minutes }
import ./ditch_rules
import ./first_crop_rules { goes_first }
import ./pond_rules { gained, held_after }
import ./rota { Rota }
import ./shares { has_its_need }
import ./village { Village }

pub spec fn keeps_the_rules(village: Village, rota: Rota) -> Bool {
  covers_the_cycle(village, rota)
    and (every plot in 0..village.holdings.size { rota.arrangement.order.has(plot) })
    and goes_first(village, rota.arrangement.first_crop, rota.timetable.slots)
    and is_fair(village, rota)
    and promises_only_what_comes(village, rota)
    and pond_rules.follows_the_ponds(village, rota.arrangement.opens_outlets, rota.timetable.slots)
    and pond_rules.is_never_overdrawn(village, rota.timetable.slots)
    and ditch_rules.follows_the_water(village, rota.timetable.slots)
    and ditch_rules.wet_after(village, rota.timetable.slots).size == 0
    and every slot in rota.timetable.slots { is_charged_for_its_own_minutes(village, slot) }
}

// The rota's first crop is the village's. It can be set aside, but only once some night work has
// been recorded, and then no other takes its place.
pub spec fn keeps_the_agreement(village: Village, rota: Rota) -> Bool {
  rota.arrangement.first_crop == village.first_crop
    or (rota.arrangement.first_crop is none
      and any household in village.households { household.night_minutes > 0 })
}

spec fn covers_the_cycle(village: Village, rota: Rota) -> Bool {
  rota.timetable.end == village.channel.days * 24 * 60
}

// The plots and ponds together gain no more than the channel brings. A pond that ends with less
// than it began with has a loss.
spec fn promises_only_what_comes(village: Village, rota: Rota) -> Bool {
  range_list(0, village.holdings.size).sum(plot => gained(rota.timetable.slots, plot))
    <= village.channel.brought(0, village.channel.days * 24 * 60)
}

// Each plot gets the same for each of its shares, or else all that it needs, and at most a minute
// of the peak flow more, outlets included. A pond with an outlet ends with at least that much.
spec fn is_fair(village: Village, rota: Rota) -> Bool {
  every at, holding in village.holdings {
    entitled = rota.level * holding.plot.share
    due = min(entitled, holding.plot.need else entitled)
    charged = rota.timetable.charged_to(at)
    if holding.plot.outlet is none {
      due <= charged <= due + village.channel.peak_minute() + village.all_outflows()
        and charged == gained(rota.timetable.slots, at)
    } else {
      due <= held_after(village, rota.timetable.slots, at)
    }
  }
}

pub spec fn crop_water(village: Village, rota: Rota) -> Int {
  claim result >= 0

  village.holdings.sum(holding => {
    entitled = rota.level * holding.plot.share
    if holding.plot.kind == :pond { 0 } else { min(entitled, holding.plot.need else entitled) }
  })
}

pub spec fn goes_short(village: Village, rota: Rota) -> Bool {
  any holding in village.holdings {
    holding.plot.kind != :pond and not has_its_need(holding.plot, rota.level)
  }
}

pub proof fn a_higher_level_brings_no_less(village: Village, low: Rota, high: Rota) {
  require low.level <= high.level

  claim crop_water(village, low) <= crop_water(village, high)
}

// Every pond with an outlet ends full, so none has a loss, and no plot gains more than all of them.
pub proof fn only_needs_that_are_met_allow_it(village: Village, rota: Rota) {
  require is_fair(village, rota) and promises_only_what_comes(village, rota)
  require village.channel.brought(0, village.channel.days * 24 * 60) < rota.level
  require every holding in village.holdings { holding.plot.storage() < rota.level }

  claim every holding in village.holdings { has_its_need(holding.plot, rota.level) }

  prove every plot in 0..village.holdings.size { gained(rota.timetable.slots, plot) >= 0 }
}
