// A model of the ditches that knows only which gates are open. It follows the water down from the
// channel one minute at a time, and calls none of the planner's arithmetic.
import ./rota
import ./samples { Sketch, ditch, field, steady_channel }

type Gate = ditch(Size) | plot(Size)
data Filling { minutes: Int = 0, water: Int = 0 }
data Draining { since: Int, minutes: Int, water: Int }

type Ground {
  place: read Village,
  open: List<Gate> = [],
  wet: Map<Size, Filling> = Map(),
  draining: Map<Size, Draining> = Map(),  // by the plot that it runs to
  last_watered: Size? = none,
  received: List<Int>,
}

// The ditch that a gate draws from, or none for the channel.
fn Ground.source_of(self, gate: Gate) -> Size? {
  match gate {
    :plot(plot) => @place.holdings[plot].route.last()
    :ditch(ditch) => {
      route = @place.holdings.first_where(holding => holding.route.has(ditch))?.route
        else panic("a ditch that leads nowhere was opened")
      route.get((route.find(ditch) else never) - 1)
    }
  }
}

fn Ground.arriving(self, plot: Size, water: Int) -> Int {
  var left = water
  for ditch in @place.holdings[plot].route {
    left -= (left * @place.ditches[ditch].seepage).ceil_div(1000)
  }

  left
}

fn Ground.make(edit self, move: Move) {
  (gate, opens) = match move.action {
    :open_ditch(ditch) => (Gate.ditch(ditch), true)
    :open_plot(_, _) => (Gate.plot(move.plot), true)
    :shut_ditch(ditch) => (Gate.ditch(ditch), false)
    :shut_plot(_) => (Gate.plot(move.plot), false)
  }

  expect @open.has(gate) != opens
  if opens { @open.push(gate) } else { @open.retain(other => other != gate) }

  if gate is :plot(plot) and @draining.swap_remove(plot) is some(tail) {
    expect move.minute - tail.since <= tail.minutes
    @received[plot] += Int(i128(tail.water) * i128(move.minute - tail.since) / i128(tail.minutes))
  }
}

// Lets the channel run for one minute.
fn Ground.run(edit self, minute: Int) {
  stream = @place.channel
  water = stream.flow_by_hour[(stream.night.dawn + minute / 60) % 24] * 60
  var fed = List<Size>(), watered: Size? = none
  loop {
    ways = @open.filter(gate => @source_of(gate) == fed.last())
    if ways.is_empty() and fed.is_empty() { break }

    // The water has exactly one way to go, and nobody's turn is dry or outside the cycle.
    expect ways.size == 1 and water > 0 and minute < stream.days * 1440
    match ways[0] {
      :plot(plot) => {
        @received[plot] += @arriving(plot, water)
        watered = plot
        break
      }
      :ditch(ditch) => {
        fed.push(ditch)
        edit filling = @wet.get_or_insert(ditch, Filling {})
        if filling.minutes < @place.ditches[ditch].fill_minutes {
          filling = Filling { minutes: filling.minutes + 1, water: filling.water + water }
          break
        }
      }
    }
  }

  @drain_all_but(fed, minute)
  @last_watered = watered
}

fn Ground.drain_all_but(edit self, fed: [Size], minute: Int) {
  var minutes = 0, water = 0
  for at, filling in @wet {
    if fed.has(at) { continue }
    ditch = @place.ditches[at]
    minutes += ditch.drain_minutes
    water += filling.water * ditch.drain_minutes / ditch.fill_minutes
  }

  @wet.retain((at, _) => fed.has(at))
  if minutes > 0 and @last_watered is some(plot) and @open.has(:plot(plot)) {
    @draining[plot] = Draining { since: minute, minutes, water: @arriving(plot, water) }
  }
}

test "following the moves brings each plot what the rota promises" (sketch: Sketch) {
  set_time_limit(120s)
  place = sketch.village()
  planned = (rota.plan(place) catch rota.Unreachable(_) { return }).timetable

  var ground = Ground { place, received: List.filled(place.holdings.size, 0) }, minute = 0
  for move in moves(place, planned) {
    while minute < move.minute {
      ground.run(minute)
      minute += 1
    }

    ground.make(move)
  }

  expect ground.open.is_empty()
  expect ground.received == List.filled_by(place.holdings.size, plot => planned.received_by(plot))
}

test "gates are shut from the top down, as each ditch drains" {
  var place = Village(steady_channel())
  place.add_ditch(ditch("Upper", 20, drain: 10))
  place.add_ditch(ditch("Spur", 5, drain: 4), "Upper")
  place.add_plot(field("Peas", liters: 14_400), "Dolma", "Spur")
  drainage = Drainage { ditches: [0, 1], minutes: 14, water: 8_400_000 }
  expect moves(place, rota.plan(place).timetable).map(move => (move.minute, move.action)) == [
    (0, :open_ditch(0)),
    (20, :open_ditch(1)),
    (25, :open_plot(10, 6_000_000)),
    (35, :shut_ditch(0)),
    (45, :shut_ditch(1)),
    (49, :shut_plot(drainage)),
  ]
}
