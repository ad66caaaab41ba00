// Lays out one cycle's turns, given how much each plot is due and the order of the plots.
//
// The whole channel goes to one plot at a time. Its turn begins by filling those of its ditches
// that are dry, and ends with the first whole minute that brings it its due, counting what will
// drain into it afterward. If the channel runs dry first, the plot has another turn when the water
// comes back.
//
// A pond with an outlet is due what it has to end the cycle with. So what it holds already counts,
// and it can fall short again by letting water out to the crops.
import ./channel { Milliliters, minutes_per_day, minutes_per_hour, start_of_next_hour }
import ./charge_rules { arrives_between, is_charged_for_its_own_minutes }
import ./ditch_rules {
  drain_minutes, fill_minutes, follows_the_water, given_back, is_what_drains, wet_after,
}
import ./first_crop_rules { comes_after, goes_first, has_watered_another }
import ./outlets { Feed, are_the_feeds, fed, feeding }
import ./pond_rules { follows_the_ponds, held_after }
import ./reach
import ./timetable { Drainage, Release, Timetable, Watering }
import ./village { Village, left_after }

// The cycle ended before this plot had its due.
pub data OutOfTime { plot: Size }

// A ditch with water in it, and how much of the channel's water went into filling it.
type WetDitch { ditch: Size, water: Milliliters }

pub data Arrangement {
  order: List<Size>,  // the plots in the order of their turns, with any ponds last

  // A crop at the front of the order that has all of its due before any other crop is watered.
  first_crop: Size? = none,

  // How many nights aren't worked, from the first on. In those, a turn stops at dusk and goes on at
  // dawn, and the water goes to the ponds, which need nobody to stand by. They come first so that
  // the days are used up first, and what's left for the night falls to whoever goes last.
  quiet_nights: Size = 0,

  // How many of those are worked after all, from the first on, to bring the water to a first crop.
  early_nights: Size = 0,

  // Plots that go ahead of the rest from the first dusk that's worked, if they're still waiting
  // then. A first crop may take that night, so behind one they go ahead in every worked night.
  from_dusk: List<Size> = [],

  // How long before that dusk they go ahead, so as to fill their ditches.
  hours_early: Size = 0,

  // If this is false, the ponds are filled as usual, but let nothing out.
  opens_outlets: Bool = true,
}

type Layout {
  village: read Village,
  dues: [Milliliters],
  arrangement: read Arrangement,
  call_out: Int,         // the first minute from which those who are called out go ahead
  line: [Size],          // the plots in order, less those at the front that have had their due
  ponds: [Size],         // in the same order
  with_outlets: [Size],  // those ponds that have outlets
  peak_minute: Milliliters,
  wet: List<WetDitch> = [],  // from the channel down
  timetable: Timetable,

  // What each plot holds toward its due: what it began with and took in, less what it has let out
  // or spilled.
  held: List<Milliliters>,
}
  claim @held.size == @dues.size == @village.holdings.size
  claim follows_the_water(@village, @timetable.slots)
  claim is_the_same(@wet, wet_after(@village, @timetable.slots))
  claim @peak_minute == @village.channel.peak_minute() + @village.all_outflows()
  claim @village.lists_the_outlets(@with_outlets)
  claim follows_the_ponds(@village, @arrangement.opens_outlets, @timetable.slots)
  claim every plot, water in @held { water == held_after(@village, @timetable.slots, plot) }
  claim every plot, water in @held {
    if @village.has_outlet(plot) {
      water <= pond_rules.room(@village, plot)
    } else {
      water == @timetable.charged_to(plot)
        and water <= @dues[plot] + @peak_minute
        and (water >= @dues[plot] or @line.has(plot))
    }
  }
  claim every slot in @timetable.slots { is_charged_for_its_own_minutes(@village, slot) }
  claim every pond in @ponds { not @village.is_crop(pond) }
  claim every wet in @wet {
    wet.water <= fill_minutes(@village, wet.ditch) * @village.channel.peak_minute()
  }
  claim goes_first(@village, @arrangement.first_crop, @timetable.slots)
  claim if has_watered_another(@village, @arrangement.first_crop, @timetable.slots) {
    not @owes_the_first_crop()
  }
  claim every method { identical(@village, old @village) and @dues == old @dues }
  claim every method { identical(@arrangement, old @arrangement) }
  claim every method { @with_outlets == old @with_outlets }

spec fn is_the_same(wet: [WetDitch], really: [ditch_rules.Wet]) -> Bool {
  wet.size == really.size and every at in 0..wet.size {
    wet[at].ditch == really[at].ditch and wet[at].water == really[at].water
  }
}

// The wet ditches are the first ones of the route.
spec fn leads_to(wet: [WetDitch], route: [Size]) -> Bool {
  wet.size <= route.size and every at in 0..wet.size { wet[at].ditch == route[at] }
}

// From `now`, the channel runs for long enough to fill all of these ditches.
spec fn can_fill(village: Village, ditches: [Size], now: Int) -> Bool {
  village.channel.runs(now, now + ditches.sum(ditch => fill_minutes(village, ditch)))
}

spec fn Layout.owes_the_first_crop(self) -> Bool {
  @arrangement.first_crop is some(first)
    and first < @held.size
    and first < @dues.size
    and @held[first] < @dues[first]
}

spec fn Layout.would_jump_ahead(self, plot: Size) -> Bool {
  @owes_the_first_crop() and comes_after(@village, @arrangement.first_crop, plot)
}

// The plot's turn can begin at once. With no plot, all of the ditches are shut.
spec fn Layout.is_ready_for(self, next: Size?) -> Bool {
  plot = next else return @wet.size == 0
  plot < @dues.size
    and (@held[plot] < @dues[plot] or @village.has_outlet(plot))
    and not @would_jump_ahead(plot)
    and leads_to(@wet, @village.holdings[plot].route)
    and can_fill(@village, @village.holdings[plot].route[@wet.size..], @timetable.end)
}

// Who may have the turn that begins at `now`. A pond with an outlet may have one beyond its due.
spec fn Layout.may_follow(self, next: Size?, now: Size, after: Size?) -> Bool {
  plot = next else return true
  plot != after
    and plot < @dues.size
    and (@held[plot] < @dues[plot] or @village.has_outlet(plot))
    and @can_begin(plot, now)
    and (not @would_jump_ahead(plot)
      or (after == @arrangement.first_crop and not @stops_every_crop(now)))
}

spec fn Layout.stops_every_crop(self, minute: Int) -> Bool {
  minute >= @village.channel.days * 1440
    or @village.channel.brings(minute) == 0
    or (minute % 1440 >= @village.channel.daylight_minutes()
      and @arrangement.early_nights <= minute / 1440 < @arrangement.quiet_nights)
}

// `dues` has an amount for each of the village's plots. Every ditch is dry at the start.
pub fn lay_out(village: Village, dues: [Milliliters], arrangement: Arrangement) -> Timetable {
  require dues.size == village.holdings.size
  proved require every plot in 0..dues.size { arrangement.order.has(plot) }

  claim if succeeds {
    every slot in result.slots { is_charged_for_its_own_minutes(village, slot) }
  }

  claim if succeeds { follows_the_water(village, result.slots) }
  claim if succeeds { wet_after(village, result.slots).size == 0 }
  claim if succeeds { goes_first(village, arrangement.first_crop, result.slots) }
  claim if succeeds { result.end == village.channel.cycle_minutes() }
  claim if succeeds {
    every plot, due in dues {
      if village.has_outlet(plot) {
        due <= held_after(village, result.slots, plot)
      } else {
        due
            <= result.charged_to(plot)
            <= due + village.channel.peak_minute() + village.all_outflows()
          and result.charged_to(plot) == held_after(village, result.slots, plot)
      }
    }
  }

  claim if succeeds {
    follows_the_ponds(village, arrangement.opens_outlets, result.slots)
  }

  dusk = village.channel.dusk_of(arrangement.quiet_nights)
  ponds = arrangement.order.filter(plot => village.is_pond(plot))
  with_outlets = village.ponds_with_outlets()
  var layout = Layout {
    village,
    dues,
    arrangement,
    call_out: dusk - arrangement.hours_early * minutes_per_hour,
    line: arrangement.order,
    ponds,
    with_outlets,
    peak_minute: village.peak_minute(),
    timetable: Timetable(),
    held: village.holdings.map(holding => holding.stored),
  }

  layout.drop_those_served()
  var next = layout.next_turn(0)
  while layout.timetable.end < village.channel.cycle_minutes() {
    invariant layout.is_ready_for(next)
    invariant next is none or layout.timetable.end < village.channel.cycle_minutes()

    next = if next is some(plot) { layout.take_turn(plot) } else { layout.wait() }
  }

  if layout.line.first() is some(plot) { fail OutOfTime { plot } }
  if with_outlets.first_where(pond => layout.is_owed(pond)) is some(plot) {
    fail OutOfTime { plot }
  }

  layout.timetable
}

fn Layout.is_owed(self, plot: Size) -> Bool { @held[plot] < @dues[plot] }

fn Layout.storage(self, plot: Size) -> Milliliters { @village.holdings[plot].plot.storage() }

// The ponds whose outlets may be opened.
fn Layout.letting_out(self) -> [Size] {
  if @arrangement.opens_outlets { @with_outlets } else { [] }
}

fn Layout.route(self, plot: Size) -> [Size] { @village.holdings[plot].route }

fn Layout.is_quiet_night(self, minute: Size) -> Bool {
  @village.channel.is_night(minute)
    and @arrangement.early_nights <= minute / minutes_per_day < @arrangement.quiet_nights
}

// The minute from which those who are called out go ahead, as it stands on the day of `now`.
fn Layout.call_out_on(self, now: Size) -> Int {
  if @arrangement.first_crop is none { return @call_out }
  max(@call_out, now - now % minutes_per_day + @call_out % minutes_per_day)
}

// `after` is the plot whose turn is just ending.
fn Layout.next_in_line(self, now: Size, after: Size?) -> Size? {
  if @is_quiet_night(now) { return @first_owed(@ponds, now, after) }
  if @arrangement.first_crop is some(first) and @is_owed(first) and first != after { return first }
  called_out = if now >= @call_out_on(now) {
    @first_owed(@arrangement.from_dusk, now, after)
  } else {
    none
  }

  called_out else @first_owed(@line, now, after)
}

fn Layout.first_owed(self, plots: [Size], now: Size, after: Size?) -> Size? {
  crop = @drawing(after) else return plots.first_where(plot => @is_owed(plot) and plot != after)
  plots.first_where(plot => plot != after and @held_at(plot, now, crop) < @dues[plot])
}

// The plot whose turn is ending, if it may have drawn on the ponds.
fn Layout.drawing(self, after: Size?) -> Size? {
  if @letting_out().is_empty() or @village.is_pond(try after) { none } else { after }
}

// What a plot holds at `now`, less what it has let out to `crop`, whose turn isn't recorded yet.
fn Layout.held_at(self, plot: Size, now: Size, crop: Size) -> Milliliters {
  held = @held[plot]
  minutes = outlets.minutes_available(@village, plot, held, crop)
  held - min(minutes, now - @timetable.end) * @village.holdings[plot].plot.outflow()
}

// When a turn that's under way at `now` has to stop, even if the plot is still owed water.
fn Layout.turn_limit(self, plot: Size, now: Size) -> Int {
  claim result <= @village.channel.cycle_minutes() and @village.channel.runs(now, result)
  claim if plot == @arrangement.first_crop and @village.is_crop(plot) { @stops_every_crop(result) }

  interruption = if @next_quiet_night(now) is some(night) {
    dusk = @village.channel.dusk_of(night)
    if @village.is_pond(plot) { @dawn_for_waiting_crops(now) } else { some(dusk) }
  } else {
    @call_out_ahead_of(plot, now)
  }

  flow_ends = @village.channel.flows_until(now)
  min(flow_ends, interruption else flow_ends)
}

// The quiet night that's under way at `now`, or else the next one, if any is left.
fn Layout.next_quiet_night(self, now: Size) -> Size? {
  night = max(now / minutes_per_day, @arrangement.early_nights)
  if night < @arrangement.quiet_nights { night } else { none }
}

// While there are quiet nights, a pond hands the water back at dawn if a crop is waiting.
fn Layout.dawn_for_waiting_crops(self, now: Size) -> Int? {
  if @village.is_pond(try @line.first()) { return none }
  (now / minutes_per_day + 1) * minutes_per_day
}

// When this plot has to make way for those who are called out. A first crop never does.
fn Layout.call_out_ahead_of(self, plot: Size, now: Size) -> Int? {
  call_out = @call_out_on(now)
  gives_way = now < call_out
    and plot != @arrangement.first_crop
    and not @arrangement.from_dusk.has(plot)
    and @arrangement.from_dusk.any(other => @is_owed(other))
  if gives_way { call_out } else { none }
}

// The plot whose turn begins at `now`. If it's too late in the day for the next in line, a pond has
// the water meanwhile.
fn Layout.next_turn(self, now: Size, after: Size? = none) -> Size? {
  claim @may_follow(result, now, after)

  if @village.channel.water_in(now) == 0 { return none }
  if @next_in_line(now, after) is some(plot) {
    if @can_begin(plot, now) { return plot }
    if @first_owed(@ponds, now, after) is some(pond) and @can_begin(pond, now) { return pond }
  }

  if @is_spare(now, after) { @pond_for_spare_water(now, after) } else { none }
}

// Whether the ponds with outlets may take all that they have room for. That's in a quiet night, and
// when the next crop can't begin.
fn Layout.is_spare(self, now: Size, after: Size?) -> Bool {
  if @with_outlets.is_empty() { return false }
  if @is_quiet_night(now) { return true }
  @next_in_line(now, after) is some(next)
    and not @village.is_pond(next)
    and not @can_begin(next, now)
}

// Of the ponds that can begin, the first that's short of its due, or else the first that has room.
fn Layout.pond_for_spare_water(self, now: Size, after: Size?) -> Size? {
  claim @may_follow(result, now, after)

  drawing = @drawing(after)
  var with_room: Size? = none
  for pond in @ponds {
    if pond == after { continue }
    held = if drawing is some(crop) { @held_at(pond, now, crop) } else { @held[pond] }
    if held < @dues[pond] and @can_begin(pond, now) { return pond }
    if with_room is none and held < @storage(pond) and @can_begin(pond, now) { with_room = pond }
  }

  with_room
}

// Whether the plot would get some water once its ditches were full.
fn Layout.can_begin(self, plot: Size, now: Size) -> Bool {
  claim if result {
    now < @village.channel.cycle_minutes()
      and can_fill(@village, @route(plot)[@wet_on_way_to(plot)..], now)
  }

  now < @too_late_for(plot, now)
}

// The first minute at which the plot's ditches would be full only when its turn had to stop.
fn Layout.too_late_for(self, plot: Size, now: Size) -> Int {
  filling = reach.minutes_to_fill(@village, @route(plot)[@wet_on_way_to(plot)..])
  @turn_limit(plot, now) - filling
}

// How many of the wet ditches also lead to this plot.
fn Layout.wet_on_way_to(self, plot: Size?) -> Size {
  claim result <= @wet.size
  claim if plot is some(at) { leads_to(@wet[..result], @route(at)) } else { result == 0 }
  claim if plot is some(at) and leads_to(@wet, @route(at)) { result == @wet.size }

  route = @route(plot else return 0)
  var count = 0
  while count < @wet.size and count < route.size and @wet[count].ditch == route[count] {
    count += 1
  }

  count
}

// Stays idle until a turn can begin, and returns whose it is. What stops a turn only changes on the
// hour.
fn Layout.wait(edit self) -> Size? {
  proved require @timetable.end < @village.channel.cycle_minutes() and @wet.size == 0
  claim @is_ready_for(result)
  claim @timetable.end <= @village.channel.cycle_minutes()
  claim result is none or @timetable.end < @village.channel.cycle_minutes()

  cycle_end = @village.channel.cycle_minutes()
  var end = start_of_next_hour(@timetable.end)
  while end < cycle_end and @next_turn(end) is none { end = start_of_next_hour(end) }
  @timetable.add(end, :idle)
  @next_turn(end)
}

// A turn whose ditches are full. It has to stop at `limit`, even without the water that's `wanted`.
type Turn { plot: Size, feeds: [Feed], limit: Int, wanted: Int }

// When a turn would end, what would have been poured by then, and whose turn would follow.
type Ending { end: Size, poured: Milliliters, next: Size? }

spec fn Layout.may_end(self, turn: Turn, ending: Ending) -> Bool {
  ending.end <= max(@timetable.end, turn.limit)
    and ending.poured
      < max(turn.wanted, 1) + @village.channel.peak_minute() + turn.feeds.sum(feed => feed.arriving)
    and ending.poured
      == arrives_between(@village, @route(turn.plot), @timetable.end, ending.end)
        + fed(turn.feeds, ending.end - @timetable.end)
    and @may_follow(ending.next, ending.end, turn.plot)
}

// Adds one turn, and returns whose is next.
fn Layout.take_turn(edit self, plot: Size) -> Size? {
  proved require @is_ready_for(plot)
  claim @is_ready_for(result)
  claim @timetable.end <= @village.channel.cycle_minutes()
  claim result is none or @timetable.end < @village.channel.cycle_minutes()

  @fill_dry_ditches(plot)
  feeds = outlets.feeds(@village, @letting_out(), @held, plot)
  limit = @turn_limit(plot, @timetable.end)
  ending = @choose_ending(Turn { plot, feeds, limit, wanted: @dues[plot] - @held[plot] })
  @end_turn(plot, feeds, ending.end, ending.poured, kept: @wet_on_way_to(ending.next))
  ending.next
}

// A turn is for the plot's due, unless it's for a pond that goes on until it's full.
fn Layout.choose_ending(self, for_due: Turn) -> Ending {
  at_due = @find_ending(for_due)
  if not @goes_on_until_full(for_due, at_due) { return @with_resumption(for_due, at_due) }

  for_room = Turn { ..for_due, wanted: @storage(for_due.plot) - @held[for_due.plot] }
  @with_resumption(for_room, @find_ending(for_room))
}

// With spare water, a pond with an outlet goes on beyond its due, unless another is short.
fn Layout.goes_on_until_full(self, turn: Turn, at_due: Ending) -> Bool {
  @village.has_outlet(turn.plot)
    and (turn.wanted <= 0 or @is_spare(at_due.end, after: turn.plot))
    and not @must_make_way(turn.plot, at_due.next)
}

// A plot that stopped to make way has the next turn too, if it turns out that nobody else can
// begin.
fn Layout.with_resumption(self, turn: Turn, ending: Ending) -> Ending {
  resumes = ending.end == turn.limit
    and not @must_make_way(turn.plot, ending.next)
    and @falls_short(turn, ending)
    and @can_begin(turn.plot, turn.limit)
  if resumes { Ending { ..ending, next: turn.plot } } else { ending }
}

// A pond doesn't make way for another that has its due already.
fn Layout.must_make_way(self, plot: Size, next: Size?) -> Bool {
  next is some(other) and (@is_owed(other) or not @village.is_pond(plot))
}

// This counts the drainage of the ditches that the next turn doesn't use.
fn Layout.falls_short(self, turn: Turn, ending: Ending) -> Bool {
  ending.poured + @drainage(turn.plot, @wet_on_way_to(ending.next)).water < turn.wanted
}

// Waters the plot until it has what's wanted, counting drainage, or else until the turn's limit.
//
// What drains depends on whose turn is next, and that depends on when this one ends. Most turns
// just suppose that it's the next in line. If that was too hopeful, the plot has another turn.
fn Layout.find_ending(self, turn: Turn) -> Ending {
  claim @may_end(turn, result)
  claim if turn.plot == @arrangement.first_crop {
    result.end == turn.limit or not @falls_short(turn, result)
  }

  // Supposing that every ditch drains gives the soonest that the turn could end.
  if @has_to_end_exactly(turn.plot) {
    return @made_up(turn, @ending_before(turn, expected: none, until: turn.limit))
  }

  // A pond with an outlet may come next only because of what it lets out during this turn, which
  // the next in line at its start doesn't allow for.
  usual = @ending_before(turn, @next_in_line(@timetable.end, after: turn.plot), until: turn.limit)
  if usual.next is some(next) and @village.has_outlet(next) { @made_up(turn, usual) } else { usual }
}

// A pond with an outlet has to stop at the very minute that fills it, and the first crop can't make
// up a shortfall after the next crop.
fn Layout.has_to_end_exactly(self, plot: Size) -> Bool {
  @village.has_outlet(plot) or plot == @arrangement.first_crop
}

// How the turn ends, by `until` at the latest, if it counts on the drainage that there would be
// before the `expected` plot's turn.
fn Layout.ending_before(self, turn: Turn, expected: Size?, until: Int) -> Ending {
  proved require until <= turn.limit
  claim @may_end(turn, result)

  draining = @drainage(turn.plot, @wet_on_way_to(expected)).water
  to_pour = max(turn.wanted - draining, 1)
  (end, poured) = pour(@village, @route(turn.plot), turn.feeds, @timetable.end, until, to_pour)
  Ending { end, poured, next: @next_turn(end, after: turn.plot) }
}

// Lengthens a turn for as long as its ending counted on more drainage than there would be.
fn Layout.made_up(self, turn: Turn, hopeful: Ending) -> Ending {
  proved require @may_end(turn, hopeful)
  claim @may_end(turn, result)
  claim result.end == turn.limit or not @falls_short(turn, result)

  var ending = hopeful
  while ending.end != turn.limit and @falls_short(turn, ending) {
    invariant @may_end(turn, ending)

    // Until then, nobody else can become the next.
    var until = min(turn.limit, start_of_next_hour(ending.end))
    if ending.next is some(next) { until = min(until, @too_late_for(next, ending.end)) }
    ending = @ending_before(turn, ending.next, until)
  }

  ending
}

fn Layout.fill_dry_ditches(edit self, plot: Size) {
  proved require @is_ready_for(plot)
  claim @held == old @held
  claim @wet.size == @route(plot).size and leads_to(@wet, @route(plot))

  route = @village.holdings[plot].route
  while @wet.size < route.size {
    invariant @is_ready_for(plot) and @held == old @held

    @fill(plot, route[@wet.size])
  }
}

fn Layout.fill(edit self, plot: Size, ditch: Size) {
  proved require @village.channel.runs(
    @timetable.end,
    @timetable.end + fill_minutes(@village, ditch),
  )
  claim @timetable.end == old @timetable.end + fill_minutes(@village, ditch)
  claim @held == old @held
  claim @wet.size == old @wet.size + 1 and @wet[..@wet.size - 1] == old @wet
  claim @wet[@wet.size - 1].ditch == ditch

  start = @timetable.end
  end = start + @village.ditches[ditch].fill_minutes
  proof channel.brings_at_most_the_peak(@village.channel, start, end)
  @timetable.add(end, :filling(plot, ditch))
  @wet.push(WetDitch { ditch, water: @village.channel.water_between(start, end) })
}

// Records the plot's watering up to `end`, and shuts all but the top `kept` of its ditches.
fn Layout.end_turn(
  edit self,
  plot: Size,
  feeds: [Feed],
  end: Size,
  poured: Milliliters,
  kept: Size,
) {
  proved require plot < @dues.size
  proved require kept <= @wet.size == @route(plot).size and leads_to(@wet, @route(plot))
  proved require @village.channel.runs(@timetable.end, end)
  proved require are_the_feeds(@village, @letting_out(), @held, plot, feeds)
  proved require poured
    == arrives_between(@village, @route(plot), @timetable.end, end)
      + fed(feeds, end - @timetable.end)
  proved require not @would_jump_ahead(plot)
  proved require plot != @arrangement.first_crop
    or not @village.is_crop(plot)
    or @owes_the_first_crop()
  proved require @held[plot] + poured <= max(@dues[plot], @storage(plot)) + @peak_minute
  claim @timetable.end == end > old @timetable.end and @wet == (old @wet)[..kept]
  claim every other in 0..@dues.size {
    if other != plot and not @village.has_outlet(other) { @held[other] == old @held[other] }
  }

  claim if kept == old @wet.size and not @village.has_outlet(plot) {
    @held[plot] == old @held[plot] + poured
  }

  // Drainage that the plot is owed, or that a pond with an outlet has room for, is never let go.
  spec with_drainage = old @held[plot] + poured + (old self).drainage(plot, kept).water
  claim if with_drainage <= if @village.has_outlet(plot) { @storage(plot) } else { @dues[plot] } {
    @held[plot] == with_drainage
  }

  // Shutting its gate early never leaves a crop short.
  claim if @village.is_crop(plot) and with_drainage >= @dues[plot] { @held[plot] >= @dues[plot] }

  minutes = end - @timetable.end
  releases = outlets.releases(@village, feeds, minutes)
  proof outlets.releases_arrive(@village, plot, feeds, minutes, releases)
  proof @lets_out_as_it_should(plot, feeds, minutes, releases)

  room = max(@dues[plot], @storage(plot)) - @held[plot] - poured + @peak_minute
  drainage = at_most(@drainage(plot, kept), room)
  spec whole = @drainage(plot, kept)
  prove drainage.water >= min(whole.water, room - @village.channel.peak_minute()) by {
    if whole.water > room {
      loses_at_most_a_minute(whole.water, whole.minutes, room, @village.channel.peak_minute())
    }
  }

  total = @held[plot] + poured + drainage.water
  spilled = if @village.has_outlet(plot) { max(total - @storage(plot), 0) } else { 0 }
  @wet.truncate(kept)
  @held[plot] = total - spilled
  draw_down(edit @held, releases)
  @timetable.add(end, :watering(Watering { plot, poured, drainage, spilled, releases }))
  @drop_those_served()
}

proof fn Layout.lets_out_as_it_should(
  self,
  plot: Size,
  feeds: [Feed],
  minutes: Int,
  releases: [Release],
) {
  require minutes >= 0 and are_the_feeds(@village, @letting_out(), @held, plot, feeds)
  require outlets.are_the_releases(@village, feeds, minutes, releases)

  claim pond_rules.lets_out_all_it_can(
    @village, @arrangement.opens_outlets, @timetable.slots, plot, releases, minutes,
  )

  prove every pond in 0..@held.size {
    runs = min(pond_rules.can_run(@village, pond, @held[pond], plot), minutes)
    pond_rules.let_out(releases, pond)
      == if @arrangement.opens_outlets { runs * pond_rules.outflow(@village, pond) } else { 0 }
  } by {
    outlets.releases_leave(
      @village,
      feeds,
      minutes,
      releases,
      pond,
      pond_rules.can_run(@village, pond, @held[pond], plot),
    )
  }
}

fn draw_down(edit held: List<Milliliters>, releases: [Release]) {
  claim held.size == old held.size
  claim every pond, water in held {
    water == (old held)[pond] - pond_rules.let_out(releases, pond)
  }

  for release in releases { held[release.pond] -= release.water }
}

fn Layout.drop_those_served(edit self) {
  claim identical(self, Layout { ..old self, line: @line })

  while @line.first() is some(first) and not @is_owed(first) { @line = @line[1..] }
}

// All that drains into `plot` if only the top `kept` ditches stay open. A ditch gives back a part
// of the water that filled it, so one that was filled by a dawn trickle isn't credited with a noon
// flood.
fn Layout.drainage(self, plot: Size, kept: Size) -> Drainage {
  spec shut = wet_after(@village, @timetable.slots)[kept..]

  proved require kept <= @wet.size
  claim result.ditches == @wet[kept..].map(wet => wet.ditch)
  claim if kept == @wet.size { result.water == 0 }
  claim result.water <= result.minutes * @village.channel.peak_minute()
  claim result.minutes == shut.sum(wet => drain_minutes(@village, wet))
  claim result.water
    == left_after(@village.ditches, @route(plot), shut.sum(wet => given_back(@village, wet)))

  var ditches = List<Size>(), minutes = 0, water = 0
  for at, wet in @wet[kept..] {
    invariant minutes == shut[..at].sum(each => drain_minutes(@village, each))
    invariant water == shut[..at].sum(each => given_back(@village, each))
    invariant water <= minutes * @village.channel.peak_minute()

    ditch = @village.ditches[wet.ditch]
    proof drains_no_faster_than_it_filled(
      wet.water,
      ditch.drain_minutes,
      ditch.fill_minutes,
      @village.channel.peak_minute(),
    )
    ditches.push(wet.ditch)
    minutes += ditch.drain_minutes
    water += part_of(wet.water, ditch.drain_minutes, ditch.fill_minutes)
  }

  Drainage { ditches, minutes, water: @village.after_seepage(water, @route(plot)) }
}

proof fn drains_no_faster_than_it_filled(water: Int, drain: Int, fill: Int, peak: Int) {
  require 0 <= water <= fill * peak and drain >= 0 and fill > 0

  claim water * drain / fill <= drain * peak
}

// Shuts the plot's gate early if it would otherwise take more than `room`. Without that, a small
// share at the end of a long ditch would gain by where it lies.
fn at_most(take drainage: Drainage, room: Int) -> Drainage {
  proved require room >= 0
  claim result.water <= room and result.water <= (old drainage).water
  claim result.ditches == (old drainage).ditches
  claim if (old drainage).water <= room {
    result == old drainage
  } else {
    result.minutes < (old drainage).minutes
      and result.water == (old drainage).water * result.minutes / (old drainage).minutes
  }

  claim if (old drainage).water > room {
    result.minutes == (old drainage).minutes * room / (old drainage).water
  }

  if drainage.water <= room { return drainage }
  minutes = part_of(drainage.minutes, room, drainage.water)
  Drainage { ..drainage, minutes, water: part_of(drainage.water, minutes, drainage.minutes) }
}

// Rounding down to whole minutes of drainage loses no more than one of them brings.
proof fn loses_at_most_a_minute(water: Int, minutes: Int, room: Int, peak: Int) {
  require 0 <= room < water <= minutes * peak and minutes >= 0

  claim minutes > 0 and water * (minutes * room / water) / minutes >= room - peak
}

fn part_of(amount: Int, part: Int, whole: Int) -> Int {
  require 0 <= amount and 0 <= part <= whole and 0 < whole
  claim result == amount * part / whole

  amount.mul_div(part, whole, :floor) else never
}

// Waters the plot at the end of `route` from `start` until it has what's wanted, or else until
// `limit`. Returns when that is, and how much arrived.
fn pour(
  village: Village,
  route: [Size],
  feeds: [Feed],
  start: Size,
  limit: Int,
  wanted: Int,
) -> (Size, Milliliters) {
  proved require wanted > 0
  claim result.0 <= max(start, limit)
  claim result.1 < wanted + village.channel.peak_minute() + feeds.sum(feed => feed.arriving)
  claim result.1 == arrives_between(village, route, start, result.0) + fed(feeds, result.0 - start)

  var now = start, poured = 0
  while now < limit and poured < wanted {
    var per_minute = village.after_seepage(village.channel.water_in(now), route)
    var minutes = min(start_of_next_hour(now), limit) - now
    for at, feed in feeds {
      invariant per_minute == village.arriving(route, now) + feeding(feeds[..at], now - start)

      left = feed.minutes - (now - start)
      if left <= 0 { continue }
      per_minute += feed.arriving
      minutes = min(minutes, left)
    }

    if poured + minutes * per_minute > wanted { minutes = (wanted - poured).ceil_div(per_minute) }

    proof charge_rules.flow_is_steady(village, route, start, now, minutes)
    proof outlets.feeding_is_steady(feeds, now - start, minutes)
    now += minutes
    poured += minutes * per_minute
  }

  (now, poured)
}
