// A model of the ditches that knows only which gates are open. It follows the water down from the
// channel one minute at a time, and calls none of the planner's arithmetic.
import ./village { Village }

pub type Gate = ditch(Size) | plot(Size)

// Where the channel's water went in one minute.
pub type Fate = ran_past | filled(ditch: Size) | watered(plot: Size)

// What a plot got between the opening of its gate and the shutting.
pub data Turn {
  plot: Size,
  start: Int,
  minutes: Int = 0,
  poured: Int = 0,
  drain_minutes: Int = 0,
  drained: Int = 0,
  spilled: Int = 0,
}

data Filling { minutes: Int = 0, water: Int = 0 }
data Draining { since: Int, minutes: Int, water: Int }

pub type Ground {
  place: read Village,
  pub readonly open: List<Gate> = [],
  pub readonly fates: List<Fate> = [],  // one for each minute so far
  pub readonly turns: List<Turn> = [],
  pub readonly held: List<Int>,  // by each pond with an outlet
  wet: Map<Size, Filling> = Map(),
  draining: Map<Size, Draining> = Map(),  // by the plot that it runs to
  to_round: Set<Size> = Set(),
}

pub fn Ground.new(place: Village) -> Ground {
  Ground { place, held: place.holdings.map(holding => Int(holding.stored)) }
}

// The water that the channel brings in a minute that's counted from the first dawn.
pub fn brought(place: Village, minute: Int) -> Int {
  place.channel.flow_by_hour[(place.channel.night.dawn + minute / 60) % 24] * 60
}

pub fn is_dark(place: Village, minute: Int) -> Bool {
  night = place.channel.night
  hour = (night.dawn + minute / 60) % 24
  if night.dusk < night.dawn {
    night.dusk <= hour < night.dawn
  } else {
    hour >= night.dusk or hour < night.dawn
  }
}

// Opens a gate that's shut, or shuts one that's open, when the channel has run until `minute`.
pub fn Ground.move_gate(edit self, minute: Int, gate: Gate, opens: Bool) {
  @run_until(minute)
  expect @open.has(gate) != opens
  if opens { @open.push(gate) } else { @open.retain(other => other != gate) }

  :plot(plot) = gate else return
  if opens { @turns.push(Turn { plot, start: minute }) }
  if @draining.swap_remove(plot) is some(tail) {
    edit turn = @turns.last_where(turn => turn.plot == plot) else panic("it was never opened")
    turn.drain_minutes = minute - tail.since
    expect turn.drain_minutes <= tail.minutes
    turn.drained = Int(i128(tail.water) * i128(turn.drain_minutes) / i128(tail.minutes))
    @arrive(plot, turn.drained)
  }
}

// Water comes in through the plot's gate.
fn Ground.arrive(edit self, plot: Size, water: Int) {
  pond = @place.holdings[plot].plot
  if pond.outlet is none { return }
  kept = min(water, (pond.need else never) - @held[plot])
  @held[plot] += kept
  edit turn = @turns.last_where(turn => turn.plot == plot) else panic("it was never opened")
  turn.spilled += water - kept
}

pub fn Ground.run_until(edit self, minute: Int) {
  expect @fates.size <= minute
  while @fates.size < minute { @run_a_minute() }
}

fn Ground.run_a_minute(edit self) {
  // NOTES.md takes every ditch to be dry at the start of a cycle, even if its gate has only just
  // been shut.
  if @fates.size % (@place.channel.days * 1440) == 0 {
    @drain_all_but([])
    if @fates.size > 0 { @to_round = Set.of(@place.ponds_with_outlets()) }
  }

  // A cycle begins from whole liters, which are counted once the last drainage is in.
  for pond in @to_round {
    if not @draining.has(pond) { @held[pond] -= @held[pond] % 1000 }
  }

  @to_round.retain(pond => @draining.has(pond))

  water = brought(@place, @fates.size)
  var fed = List<Size>(), fate = Fate.ran_past
  loop {
    ways = @open.filter(gate => @source_of(gate) == fed.last())
    if ways.is_empty() and fed.is_empty() { break }

    // The water has exactly one way to go, and nobody's turn is dry.
    expect ways.size == 1 and water > 0
    match ways[0] {
      :plot(plot) => {
        arrived = @arriving(plot, water)
        edit turn = @turns.last_where(turn => turn.plot == plot) else panic("it was never opened")
        turn.minutes += 1
        turn.poured += arrived
        @arrive(plot, arrived)
        fate = :watered(plot)
        break
      }
      :ditch(ditch) => {
        fed.push(ditch)
        edit filling = @wet.get_or_insert(ditch, Filling {})
        if filling.minutes < @place.ditches[ditch].fill_minutes {
          filling = Filling { minutes: filling.minutes + 1, water: filling.water + water }
          fate = :filled(ditch)
          break
        }
      }
    }
  }

  @drain_all_but(fed)
  @fates.push(fate)
}

fn Ground.drain_all_but(edit self, fed: [Size]) {
  var minutes = 0, water = 0
  for at, filling in @wet {
    if fed.has(at) { continue }
    ditch = @place.ditches[at]
    minutes += ditch.drain_minutes
    water += filling.water * ditch.drain_minutes / ditch.fill_minutes
  }

  @wet.retain((at, _) => fed.has(at))
  if minutes > 0 and @fates.last() is some(:watered(plot)) and @open.has(:plot(plot)) {
    @draining[plot] = Draining { since: @fates.size, minutes, water: @arriving(plot, water) }
  }
}

// The ditch that a gate draws from, or none for the channel.
fn Ground.source_of(self, gate: Gate) -> Size? {
  match gate {
    :plot(plot) => @place.holdings[plot].route.last()
    :ditch(ditch) => {
      route = @place.holdings.first_where(holding => holding.route.has(ditch))?.route
        else panic("a ditch that leads nowhere was opened")
      route.get((route.find(ditch) else never) - 1)
    }
  }
}

fn Ground.arriving(self, plot: Size, water: Int) -> Int {
  var left = water
  for ditch in @place.holdings[plot].route {
    left -= (left * @place.ditches[ditch].seepage).ceil_div(1000)
  }

  left
}

pub fn received_by(turns: [Turn], plot: Size) -> Int {
  turns.sum(turn => if turn.plot == plot { turn.poured + turn.drained } else { 0 })
}
