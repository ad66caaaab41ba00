// Small villages for the tests of every module.
import random
import ./channel { Channel, Days, Flow, Hour, Night }
import ./village { Ditch, FillMinutes, Kind, Outflow, Plot, Seepage, Share, Village }

// A channel that brings 600 liters in every minute, with night from 20:00 to 06:00.
pub fn steady_channel(days: Days = 1) -> Channel {
  Channel { days, night: Night { dusk: 20, dawn: 6 }, flow_by_hour: [Flow(10_000); 24] }
}

// The melt arrives in the afternoon. If `freezes`, nothing flows from 03:00 to 08:00.
pub fn melting_channel(days: Days, freezes: Bool = false) -> Channel {
  liters = [9, 8, 7, 6, 6, 5, 5, 5, 6, 7, 9, 12, 15, 18, 21, 23, 24, 23, 21, 18, 15, 13, 11, 10]
  var stream = steady_channel(days)
  for hour, flow in liters {
    stream.flow_by_hour[hour] = if freezes and 3 <= hour < 8 { 0 } else { flow * 1000 }
  }

  stream
}

// The melt brings 600 liters a minute from 11:00, and stops an hour after dusk.
pub fn afternoon_channel(days: Days = 1) -> Channel {
  var stream = Channel { ..steady_channel(days), flow_by_hour: [0; 24] }
  for hour in 11..21 { stream.flow_by_hour[hour] = 10_000 }
  stream
}

pub fn ditch(name: Str, fill: FillMinutes, drain: Size = 0, seepage: Seepage = 0) -> Ditch {
  Ditch { name, fill_minutes: fill, drain_minutes: drain, seepage }
}

pub fn field(name: Str, share: Share = 1, liters: Int? = none) -> Plot {
  Plot { name, kind: :field, share, need: if liters is some(n) { n * 1000 } else { none } }
}

pub fn pond(name: Str, share: Share = 1, liters: Int? = none) -> Plot {
  Plot { ..field(name, share, liters), kind: :pond }
}

// A pond whose outlet lets out this many liters in a second.
pub fn pond_with_outlet(name: Str, room: Int, outflow: Int = 10, share: Share = 1) -> Plot {
  Plot { ..pond(name, share, room), outlet: Outflow(outflow * 1000) }
}

// One day of afternoon water, with two ditches in a row that take four of its ten hours to fill.
pub fn with_long_spur() -> Village {
  var place = Village(afternoon_channel())
  place.add_ditch(ditch("Long", 120))
  place.add_ditch(ditch("Spur", 120), "Long")
  place
}

// The makings of a generated village. The ranges are narrow, so that plots often share a ditch.
pub data Sketch {
  days: SketchDays,
  night: Night,
  spells: List<Spell>,
  ditches: List<DitchSketch>,
  plots: List<PlotSketch>,
  first_crop: Small?,  // It's left out if there's no field or garden.
}

pub type SketchDays = Int where 1 <= it <= 3
pub type Small = Int where 0 <= it <= 9
pub type Minutes = Int where 0 <= it <= 90

// Some hours of one flow.
pub data Spell { hour: Hour, hours: Small, strength: Small }
pub data DitchSketch { source: Small, drain: Minutes, more_to_fill: Minutes, seepage: Small }
pub data OutletSketch { strength: Small, ninths_full: Small }

pub data PlotSketch {
  source: Small,
  holder: Small,
  kind: Kind,
  share: Share,
  need: Small,
  outlet: OutletSketch?,  // It's left out unless the plot is a pond with a `need` below 9.
}

pub fn Sketch.village(self) -> Village {
  var stream = Channel { ..steady_channel(@days), night: @night }
  for spell in @spells {
    flow = spell.strength.pow(3) * 97
    for hour in spell.hour..=spell.hour + spell.hours { stream.flow_by_hour[hour % 24] = flow }
  }

  var place = Village(stream)
  for at, drawn in @ditches.first_items(8) {
    fill = max(drawn.drain + drawn.more_to_fill, 1)
    source = source_name(drawn.source, at)
    place.add_ditch(ditch("ditch {at}", fill, drawn.drain, drawn.seepage * 73), source) catch e {
      panic("{e}")
    }
  }

  for at, drawn in @plots.first_items(8) {
    liters = if drawn.need == 9 { none } else { some(drawn.need.pow(4) * 111 + 1) }
    outlet = if drawn.kind == :pond and liters is not none { drawn.outlet } else { none }
    plot = Plot {
      ..field("plot {at}", drawn.share, liters),
      kind: drawn.kind,
      outlet: outlet.map(gate => Outflow((gate.strength + 1).pow(3) * 89)),
    }

    source = source_name(drawn.source, place.ditches.size)
    place.add_plot(plot, "house {drawn.holder}", source) catch e { panic("{e}") }
    if outlet is some(gate) and liters is some(room) {
      place.set_stored(at, room * gate.ninths_full / 9 * 1000)
    }
  }

  crops = place.crops()
  if @first_crop is some(choice) and not crops.is_empty() {
    place.set_first_crop(crops[choice % crops.size].name) catch e { panic("{e}") }
  }

  place
}

// The same village, as its keeper would write it.
pub fn Sketch.file_text(self) -> Text {
  place = @village()
  flows = place.channel.flow_by_hour.map(flow => liters_a_second(flow))
  var text = "cycle: {@days} days\nnight: {@night.dusk}:00 to {@night.dawn}:00\n"
  text.add("flow: {flows.join(" ")}\n")
  for at, built in place.ditches {
    source = source_name(@ditches[at].source, at) else "channel"
    text.add("ditch {built.name}: from {source}, fill {built.fill_minutes} min, ")
    text.add(
      "drain {built.drain_minutes} min, seepage {built.seepage / 10}.{built.seepage % 10}%\n"
    )
  }

  for at, holding in place.holdings {
    (plot, drawn) = (holding.plot, @plots[at])
    source = source_name(drawn.source, place.ditches.size) else "channel"
    text.add("{plot.kind.name} {plot.name}: holder house {drawn.holder}, from {source}, ")
    limit = if plot.kind == :pond { "room" } else { "need" }
    if plot.need is some(need) { text.add("{limit} {need / 1000} L, ") }
    if plot.outlet is some(outflow) { text.add("outlet {liters_a_second(outflow)} L/s, ") }
    text.add("share {plot.share}\n")
    if holding.stored > 0 { text.add("stored {plot.name}: {holding.stored / 1000} L\n") }
  }

  if place.first_crop is some(crop) { text.add("first: {place.holdings[crop].plot.name}\n") }
  text
}

fn liters_a_second(flow: Int) -> Text { "{flow / 1000}.{(flow % 1000).zero_pad(3)}" }

// A village file has to give each pond its room.
pub fn Sketch.with_finite_ponds(self) -> Sketch {
  plots = @plots.map(drawn => if drawn.kind == :pond {
    PlotSketch { ..drawn, need: min(drawn.need, 8) }
  } else {
    drawn
  })

  Sketch { ..self, plots }
}

// The same ditches and plots, on the flow of `afternoon_channel`, with every plot going short.
pub fn Sketch.on_afternoon_water(self) -> Sketch {
  spells = [21, 4].map(hour => Spell { hour, hours: 6, strength: 0 })
  plots = @plots.map(drawn => PlotSketch { ..drawn, share: drawn.share % 6 + 1, need: 9 })
  Sketch { ..self, night: steady_channel().night, spells, plots }
}

// The same ditches, with shares and ponds of such sizes that the outlets make a difference.
pub fn Sketch.with_useful_ponds(self) -> Sketch {
  plots = @plots.map(drawn => {
    share = drawn.share % 6 + 1
    gate = drawn.outlet else return PlotSketch { ..drawn, share, need: min(drawn.need + 5, 9) }
    outlet = OutletSketch { ..gate, strength: gate.strength % 5 + 2 }
    PlotSketch { ..drawn, kind: :pond, share, need: 5 + drawn.need % 4, outlet }
  })

  Sketch { ..self, plots }
}

// One of the ditches so far, or none for the channel.
fn source_name(choice: Small, ditches: Size) -> Text? {
  at = choice % (ditches + 1)
  if at == ditches { none } else { "ditch {at}" }
}

// A village of everyday sizes, partway through a season. Unlike a sketch's, its needs are near what
// the days can bring, so the order, the outlets and the `worked` lines often decide the nights.
pub fn everyday_village(seed: Int) -> Village {
  var rng = random.new(u64(seed))
  days = Days(1 + rng.below(3))
  var stream = match rng.below(4) {
    0 => steady_channel(days)
    1 => afternoon_channel(days)
    else => melting_channel(days, freezes: rng.below(2) == 0)
  }

  if rng.below(3) == 0 {
    dry_from = rng.below(24)
    for hour in dry_from..dry_from + 4 { stream.flow_by_hour[hour % 24] = 0 }
  }

  var place = Village(stream)
  for at in 0..rng.below(4) {
    fill = 10 + rng.below(120)
    dug = ditch("ditch {at}", fill, rng.below(2) * rng.below(fill), rng.below(300))
    place.add_ditch(dug, source_name(rng.below(10), at)) catch e { panic("{e}") }
  }

  (crops, ponds, is_short) = (1 + rng.below(5), rng.below(3), rng.below(3) == 0)
  liters_each = stream.water_between(0, days * 1440) / 1000 / (crops + ponds)
  for at in 0..crops + ponds {
    (share, liters) = (1 + rng.below(5), liters_each * (10 + rng.below(110)) / 100)
    plot = if at < crops {
      field("plot {at}", share, if is_short { none } else { some(liters) })
    } else if rng.below(4) == 0 {
      pond("plot {at}", share, liters)
    } else {
      pond_with_outlet("plot {at}", liters, 1 + rng.below(15), share)
    }

    source = source_name(rng.below(10), place.ditches.size)
    place.add_plot(plot, "house {rng.below(3)}", source) catch e { panic("{e}") }
    if place.has_outlet(at) {
      place.set_stored(at, rng.below(2) * rng.below(liters) * 1000)
    }
  }

  for household in 0..place.households.size {
    place.add_night_minutes(household, rng.below(2) * rng.below(6000))
  }

  if rng.below(4) == 0 {
    place.set_first_crop("plot {rng.below(crops)}") catch e { panic("{e}") }
  }

  place
}
