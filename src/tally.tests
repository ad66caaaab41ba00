// The sums that tests hold a rota to. They read the village and the slots, and call none of the
// planner's arithmetic, so that a slip there can't change both the answer and its check.
import ./ground
import ./rota { Rota }
import ./timetable { Slot }
import ./village { Plot, Village }

// What a plot is due when a share is worth this many milliliters.
pub fn due(plot: Plot, worth: Int) -> Int {
  min(worth * plot.share, plot.need else Int.max_value())
}

pub fn has_its_need(plot: Plot, worth: Int) -> Bool { plot.need == due(plot, worth) }

fn crops(place: Village) -> List<village.Holding> {
  place.holdings.filter(holding => holding.plot.kind != :pond)
}

// The fields and gardens from head to tail.
pub fn ring_of(place: Village) -> List<Size> {
  place.plots_head_to_tail().filter(plot => place.holdings[plot].plot.kind != :pond)
}

pub fn due_to_crops(place: Village, planned: Rota) -> Int {
  crops(place).sum(crop => due(crop.plot, planned.level))
}

pub fn crops_have_their_needs(place: Village, planned: Rota) -> Bool {
  crops(place).all(crop => has_its_need(crop.plot, planned.level))
}

// What each plot holds after these slots: what it began with and took in, less what it has let out
// or spilled.
pub fn held_after(place: Village, slots: [Slot]) -> List<Int> {
  var held = place.holdings.map(holding => Int(holding.stored))
  for slot in slots {
    :watering(turn) = slot.use else continue
    held[turn.plot] += turn.poured + turn.drainage.water - turn.spilled
    for release in turn.releases { held[release.pond] -= release.water }
  }

  held
}

// How long it takes to fill every ditch on the way to this plot.
pub fn minutes_to_reach(place: Village, plot: Size) -> Int {
  place.holdings[plot].route.sum(ditch => place.ditches[ditch].fill_minutes)
}

// Each household's shares in fields and gardens.
pub fn crop_shares(place: Village) -> List<Int> {
  List.filled_by(place.households.size, household => {
    crops(place).filter(crop => crop.household == household).sum(crop => Int(crop.plot.share))
  })
}

// The night's minutes in which a crop is watered, or a ditch is filled for one.
pub fn dark_minutes(place: Village, planned: Rota) -> List<Int> {
  var minutes = List<Int>()
  for slot in planned.timetable.slots {
    plot = match slot.use {
      :idle => continue
      :filling(plot, _) => plot
      :watering(turn) => turn.plot
    }

    for minute in slot.start..slot.end {
      if not place.is_pond(plot) and ground.is_dark(place, minute) { minutes.push(minute) }
    }
  }

  minutes
}

pub fn nights_out(place: Village, planned: Rota) -> Size {
  Set.of(dark_minutes(place, planned).map(minute => minute / 1440)).size
}

// How far the households would be from having worked the same for each share, after this rota's
// work on crops. Its pond nights have no part in choosing it.
pub fn spread_after(take place: Village, planned: Rota) -> F64 {
  rota.carry_forward(edit place, Rota { ..planned, pond_nights: [] })
  worked = place.households.map(household => household.night_minutes)
  shares = crop_shares(place)
  mean = F64(worked.sum()) / F64(shares.sum())
  var spread = 0.0
  for household, held in shares {
    if held > 0 {
      spread += (F64(worked[household]) / F64(held) - mean).powi(2) * F64(held)
    }
  }

  spread
}
