// A model of the ditches that knows only which gates are open. It follows the water down from the
// channel one minute at a time, and calls none of the planner's arithmetic.
import ./village { Village }

pub type Gate = ditch(Size) | plot(Size) | outlet(pond: Size)

// Where the channel's water went in one minute.
pub type Fate = ran_past | filled(ditch: Size) | watered(plot: Size)

// What a plot got between the opening of its gate and the shutting.
pub data Turn {
  plot: Size,
  start: Int,
  minutes: Int = 0,
  poured: Int = 0,
  drain_minutes: Int = 0,
  drained: Int = 0,
  spilled: Int = 0,
}

// What left a pond between the opening of its outlet and the shutting.
pub data Outpouring { pond: Size, start: Int, minutes: Int = 0, water: Int = 0 }

data Filling { minutes: Int = 0, water: Int = 0 }
data Draining { since: Int, minutes: Int, water: Int }

pub type Ground {
  place: read Village,
  pub readonly open: List<Gate> = [],
  pub readonly fates: List<Fate> = [],  // one for each minute so far
  pub readonly turns: List<Turn> = [],
  pub readonly outpourings: List<Outpouring> = [],
  pub readonly withheld: List<Int> = [],  // the minutes in which a shut outlet could have served
  pub readonly held: List<Int>,           // by each pond with an outlet
  wet: Map<Size, Filling> = Map(),
  draining: Map<Size, Draining> = Map(),  // by the plot that it runs to
  to_round: Set<Size> = Set(),
}

pub fn Ground.new(place: Village) -> Ground {
  Ground { place, held: place.holdings.map(holding => Int(holding.stored)) }
}

// The water that the channel brings in a minute that's counted from the first dawn.
pub fn brought(place: Village, minute: Int) -> Int {
  place.channel.flow_by_hour[(place.channel.night.dawn + minute / 60) % 24] * 60
}

pub fn minute_at_peak(place: Village) -> Int {
  outlets = place.holdings.sum(holding => if holding.plot.outlet is some(flow) { flow } else { 0 })
  ((place.channel.flow_by_hour.max() else 0) + outlets) * 60
}

pub fn is_dark(place: Village, minute: Int) -> Bool {
  night = place.channel.night
  hour = (night.dawn + minute / 60) % 24
  if night.dusk < night.dawn {
    night.dusk <= hour < night.dawn
  } else {
    hour >= night.dusk or hour < night.dawn
  }
}

// Opens a gate that's shut, or shuts one that's open, when the channel has run until `minute`.
pub fn Ground.move_gate(edit self, minute: Int, gate: Gate, opens: Bool) {
  @run_until(minute)
  expect @open.has(gate) != opens
  if opens { @open.push(gate) } else { @open.retain(other => other != gate) }

  if opens and gate is :outlet(pond) { @outpourings.push(Outpouring { pond, start: minute }) }
  :plot(plot) = gate else return
  if opens { @turns.push(Turn { plot, start: minute }) }
  if @draining.swap_remove(plot) is some(tail) {
    edit turn = @turns.last_where(turn => turn.plot == plot) else panic("it was never opened")
    turn.drain_minutes = minute - tail.since
    expect turn.drain_minutes <= tail.minutes
    turn.drained = Int(i128(tail.water) * i128(turn.drain_minutes) / i128(tail.minutes))
    @arrive(plot, turn.drained)
  }
}

// Water comes in through the plot's gate.
fn Ground.arrive(edit self, plot: Size, water: Int) {
  pond = @place.holdings[plot].plot
  if pond.outlet is none { return }
  kept = min(water, (pond.need else never) - @held[plot])
  @held[plot] += kept
  edit turn = @turns.last_where(turn => turn.plot == plot) else panic("it was never opened")
  turn.spilled += water - kept
}

pub fn Ground.run_until(edit self, minute: Int) {
  expect @fates.size <= minute
  while @fates.size < minute { @run_a_minute() }
}

fn Ground.run_a_minute(edit self) {
  // NOTES.md takes every ditch to be dry at the start of a cycle, even if its gate has only just
  // been shut.
  if @fates.size % (@place.channel.days * 1440) == 0 {
    @drain_all_but([])
    if @fates.size > 0 { @to_round = Set.of(@place.ponds_with_outlets()) }
  }

  // A cycle begins from whole liters, which are counted once the last drainage is in.
  for pond in @to_round {
    if not @draining.has(pond) { @held[pond] -= @held[pond] % 1000 }
  }

  @to_round.retain(pond => @draining.has(pond))

  water = brought(@place, @fates.size)
  var fed = List<Size>(), fate = Fate.ran_past
  loop {
    ways = @open.filter(gate => gate is not :outlet(_) and @source_of(gate) == fed.last())
    if ways.is_empty() and fed.is_empty() { break }

    // The water has exactly one way to go, and nobody's turn is dry.
    expect ways.size == 1 and water > 0
    match ways[0] {
      :plot(plot) => {
        arrived = @arriving(plot, water) + @let_out_to(plot, fed)
        edit turn = @turns.last_where(turn => turn.plot == plot) else panic("it was never opened")
        turn.minutes += 1
        turn.poured += arrived
        @arrive(plot, arrived)
        fate = :watered(plot)
        break
      }
      :outlet(_) => panic("no water goes in by an outlet")
      :ditch(ditch) => {
        fed.push(ditch)
        edit filling = @wet.get_or_insert(ditch, Filling {})
        if filling.minutes < @place.ditches[ditch].fill_minutes {
          filling = Filling { minutes: filling.minutes + 1, water: filling.water + water }
          fate = :filled(ditch)
          break
        }
      }
    }
  }

  expect fate is :watered(_) or not @open.any(gate => gate is :outlet(_))
  @drain_all_but(fed)
  @fates.push(fate)
}

// Runs the open outlets for a minute, and returns what reaches the plot at the end of `fed`.
fn Ground.let_out_to(edit self, plot: Size, fed: [Size]) -> Int {
  var arrived = 0
  for pond, holding in @place.holdings {
    outflow = (holding.plot.outlet else continue) * 60
    source = @source_of(:outlet(pond))
    can_serve = @place.holdings[plot].plot.kind != :pond
      and (source is none or (source is some(ditch) and fed.has(ditch)))
      and @held[pond] >= outflow
    if not @open.has(:outlet(pond)) {
      if can_serve { @withheld.push(@fates.size) }
      continue
    }

    // Drainage that's still on its way can't be let out.
    expect can_serve and not @draining.has(pond)
    @held[pond] -= outflow
    edit spell = @outpourings.last_where(spell => spell.pond == pond) else panic("it's open")
    spell.minutes += 1
    spell.water += outflow
    arrived += @left_after(fed.filter(ditch => not holding.route.has(ditch)), outflow)
  }

  arrived
}

fn Ground.drain_all_but(edit self, fed: [Size]) {
  var minutes = 0, water = 0
  for at, filling in @wet {
    if fed.has(at) { continue }
    ditch = @place.ditches[at]
    minutes += ditch.drain_minutes
    water += filling.water * ditch.drain_minutes / ditch.fill_minutes
  }

  @wet.retain((at, _) => fed.has(at))
  if minutes > 0 and @fates.last() is some(:watered(plot)) and @open.has(:plot(plot)) {
    @draining[plot] = Draining { since: @fates.size, minutes, water: @arriving(plot, water) }
  }
}

// The ditch that a gate draws from, or none for the channel.
fn Ground.source_of(self, gate: Gate) -> Size? {
  match gate {
    :plot(plot) | :outlet(plot) => @place.holdings[plot].route.last()
    :ditch(ditch) => {
      route = @place.holdings.first_where(holding => holding.route.has(ditch))?.route
        else panic("a ditch that leads nowhere was opened")
      route.get((route.find(ditch) else never) - 1)
    }
  }
}

fn Ground.arriving(self, plot: Size, water: Int) -> Int {
  @left_after(@place.holdings[plot].route, water)
}

fn Ground.left_after(self, ditches: [Size], water: Int) -> Int {
  var left = water
  for ditch in ditches {
    left -= (left * @place.ditches[ditch].seepage).ceil_div(1000)
  }

  left
}

pub fn received_by(turns: [Turn], plot: Size) -> Int {
  turns.sum(turn => if turn.plot == plot { turn.poured + turn.drained } else { 0 })
}

pub fn let_out_of(outpourings: [Outpouring], pond: Size) -> Int {
  outpourings.sum(spell => if spell.pond == pond { spell.water } else { 0 })
}
