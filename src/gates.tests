import ./ground { Gate, Ground, let_out_of, received_by }
import ./planner
import ./rota
import ./samples { Sketch, ditch, field, steady_channel }

test "following the moves brings each plot what the rota promises" (sketch: Sketch) {
  set_time_limit(120s)
  place = each(sketch, sketch.with_useful_ponds()).village()
  whole = planner.plan(place) catch rota.Unreachable(_) { return }
  planned = whole.timetable

  var land = Ground(place)
  for move in moves(place, planned) {
    (gate, opens) = match move.action {
      :open_ditch(ditch) => (Gate.ditch(ditch), true)
      :open_plot(_, _) => (Gate.plot(move.plot), true)
      :shut_ditch(ditch) => (Gate.ditch(ditch), false)
      :shut_plot(_) => (Gate.plot(move.plot), false)
      :open_outlet(pond, _, _) => (Gate.outlet(pond), true)
      :shut_outlet(pond) => (Gate.outlet(pond), false)
    }

    land.move_gate(move.minute, gate, opens)
  }

  expect land.open.is_empty()
  for minute in place.channel.days * 1440..land.fates.size {
    expect land.fates[minute] == :ran_past
  }

  for plot in 0..place.holdings.size {
    expect received_by(land.turns, plot) == planned.received_by(plot)
  }

  for account in whole.pond_accounts {
    expect let_out_of(land.outpourings, account.pond) == account.lets_out
    expect land.held[account.pond] / 1000 == account.ends_with() / 1000
  }
}

test "gates are shut from the top down, as each ditch drains" {
  var place = Village(steady_channel())
  place.add_ditch(ditch("Upper", 20, drain: 10))
  place.add_ditch(ditch("Spur", 5, drain: 4), "Upper")
  place.add_plot(field("Peas", liters: 14_400), "Dolma", "Spur")
  drainage = Drainage { ditches: [0, 1], minutes: 14, water: 8_400_000 }
  expect moves(place, planner.plan(place).timetable).map(move => (move.minute, move.action)) == [
    (0, :open_ditch(0)),
    (20, :open_ditch(1)),
    (25, :open_plot(10, 6_000_000)),
    (35, :shut_ditch(0)),
    (45, :shut_ditch(1)),
    (49, :shut_plot(drainage)),
  ]
}
