// Plans villages for the tests of the planner's modules.
import ./layout { Arrangement, OutOfTime }
import ./planner { plan }
import ./rota { Rota }
import ./tally { crops_have_their_needs, due_to_crops, nights_out }
import ./village { Village }
import ./worth

// What each plot receives in the village's next rota.
pub fn liters(place: Village) -> List<Int> {
  rota = plan(place)
  List.filled_by(place.holdings.size, plot => rota.timetable.received_by(plot) / 1000)
}

// The plot, the start and the end of each turn in the village's next rota.
pub fn spans(place: Village) -> List<(Size, Size, Size)> { spans_in(plan(place)) }

pub fn spans_in(rota: Rota) -> List<(Size, Size, Size)> {
  rota.timetable.slots.filter_map(slot => {
    if slot.use is :watering(turn) { some((turn.plot, slot.start, slot.end)) } else { none }
  })
}

// The rota for each order of the ring, behind any first crop, in which every plot is reached.
pub fn ring_rotas(place: Village, first_crop: Size?, opens_outlets: Bool) -> List<Rota> {
  crops = tally.ring_of(place)
  ponds = place.plots_head_to_tail().filter(plot => place.is_pond(plot))
  var rotas = List<Rota>()
  for first in 0..crops.size {
    ring = crops[first..] + crops[..first]
    order =
      ring.filter(plot => plot == first_crop) + ring.filter(plot => plot != first_crop) + copy ponds
    proposed = Arrangement { order, first_crop, opens_outlets }
    rota = worth.plan_in_order(place, proposed) catch OutOfTime(_) { continue }
    rotas.push(rota)
  }

  rotas
}

// The most water that any of these rotas brings the crops, and if that's all that they need, the
// fewest nights that it takes, negated so that more is better.
pub fn best_of(place: Village, rotas: [Rota]) -> (Int, Int) {
  rotas
      .map(rota => {
        (
          due_to_crops(place, rota),
          if crops_have_their_needs(place, rota) { -nights_out(place, rota) } else { 0 },
        )
      })
      .max()
    else (0, 0)
}
