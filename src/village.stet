// A village's ditches, plots and households. Each is known by its position in its list.
import unicode
import ./channel { Channel, Milliliters }
import ./pond_rules

// Like the channel's limits, these only keep the arithmetic within an Int.
pub const max_minutes = channel.max_days * channel.minutes_per_day
pub const max_share = 10_000
pub const max_liters = 100_000_000_000

pub type FillMinutes = Int where 1 <= it <= max_minutes
pub type Share = Int where 1 <= it <= max_share
pub type Need = Int where 1 <= it  // in milliliters

// The milliliters that leave a pond in each second that its outlet is open.
pub type Outflow = Int where 1 <= it <= channel.max_liters_per_second * 1000

// The thousandths of its water that a ditch loses on the way.
pub type Seepage = Int where 0 <= it < 1000

// A ditch has a gate at its top. Its plots and its branches all draw from its lower end.
pub data Ditch { name: Text, fill_minutes: FillMinutes, drain_minutes: Size, seepage: Seepage }
  where drain_minutes <= fill_minutes

pub type Kind = field | garden | pond

pub data Plot {
  name: Text,
  kind: Kind,
  share: Share,
  need: Need? = none,  // the most that it can use in one cycle, or a pond's room
  outlet: Outflow? = none,
} where outlet is none or (kind == :pond and need is some(room) and room <= max_liters * 1000)

// The most that a pond can keep from one cycle to the next. Without an outlet, that isn't recorded.
pub fn Plot.storage(self) -> Milliliters {
  if @outlet is not none and @need is some(room) { room } else { 0 }
}

// What leaves a pond in one minute through its outlet, if it has one.
pub fn Plot.outflow(self) -> Milliliters {
  if @outlet is some(flow) { flow * 60 } else { 0 }
}

pub fn Plot.outlet_name(self) -> Text { "{@name} outlet" }

// A plot, with the household that holds it and the ditches that lead to it from the channel.
pub data Holding {
  plot: Plot,
  household: Size,
  route: List<Size>,
  stored: Milliliters = 0,  // what a pond with an outlet holds as the cycle begins
} where stored <= plot.storage()

pub data Household {
  name: Text,
  night_minutes: Size = 0,  // worked in earlier cycles
}

pub type Village {
  pub readonly channel: Channel,
  pub readonly ditches: List<Ditch> = [],
  pub readonly holdings: List<Holding> = [],
  pub readonly households: List<Household> = [],
  pub readonly ditch_routes: List<List<Size>> = [],  // Each ends with the ditch itself.
  pub readonly first_crop: Size? = none,             // the field or garden that has the first water
}
  claim if @first_crop is some(plot) { @is_crop(plot) }

pub type Problem =
  | name_is_taken(Text)
  | name_is_an_outlets(Text)
  | outlet_name_is_taken(Text)
  | unknown_ditch(Text)
  | not_a_crop(Text)

Problem is Shown {
  fn text(self) -> Text {
    match self {
      :name_is_taken(name) => "there's already a ditch or a plot named {name}"
      :name_is_an_outlets(name) => "there's already an outlet named {name}"
      :outlet_name_is_taken(name) => "this pond's outlet needs the name {name}, which is taken"
      :unknown_ditch(name) => "no ditch named {name} has been listed yet"
      :not_a_crop(name) => "no field or garden named {name} has been listed yet"
    }
  }
}

pub fn Village.new(channel: Channel) -> Village { Village { channel } }

// Adds a ditch that branches from the one named `source`, or from the channel if that's none. The
// source has to be added first, so ditches can't form a loop.
pub fn Village.add_ditch(edit self, take ditch: Ditch, source: Str? = none) fails Problem {
  @check_name_is_free(ditch.name)
  var route = @route_through(source)
  route.push(@ditches.size)
  @ditch_routes.push(route)
  @ditches.push(ditch)
}

// Adds a plot that draws from the ditch named `source`, or from the channel if that's none.
pub fn Village.add_plot(edit self, take plot: Plot, holder: Str, source: Str? = none)
    fails Problem {
  @check_name_is_free(plot.name)
  if plot.outlet is not none and @has_ditch_or_plot(plot.outlet_name()) {
    fail Problem.outlet_name_is_taken(plot.outlet_name())
  }

  route = @route_through(source)
  known = @find_household(holder)
  household = known else @households.size
  if known is none { @households.push(Household { name: holder }) }
  @holdings.push(Holding { plot, household, route })
}

// Adds to the night work that a household has done, which later rotas make up for.
pub fn Village.add_night_minutes(edit self, household: Size, minutes: Size) {
  @households[household].night_minutes += minutes
}

// Sets what a pond with an outlet holds as the next cycle begins.
pub fn Village.set_stored(edit self, pond: Size, water: Milliliters) {
  require water <= @holdings[pond].plot.storage()

  @holdings[pond].stored = water
}

// Names the field or garden that has the first water from now on, in place of any other.
pub fn Village.set_first_crop(edit self, name: Str) fails Problem {
  plot = @find_plot(name) else fail Problem.not_a_crop(name)
  if @is_pond(plot) { fail Problem.not_a_crop(name) }
  @first_crop = plot
}

pub fn is_same_name(a: Str, b: Str) -> Bool { unicode.name_key(a) == unicode.name_key(b) }

pub fn Village.find_household(self, name: Str) -> Size? {
  @households.find_where(household => is_same_name(household.name, name))
}

pub fn Village.find_plot(self, name: Str) -> Size? {
  @holdings.find_where(holding => is_same_name(holding.plot.name, name))
}

// A gate is named for its ditch, its plot or its outlet, so no two of those may have the same name.
fn Village.check_name_is_free(self, name: Str) {
  if @has_ditch_or_plot(name) { fail Problem.name_is_taken(name) }
  for holding in @holdings {
    if holding.plot.outlet is not none and is_same_name(holding.plot.outlet_name(), name) {
      fail Problem.name_is_an_outlets(name)
    }
  }
}

fn Village.has_ditch_or_plot(self, name: Str) -> Bool {
  @ditches.any(ditch => is_same_name(ditch.name, name)) or @find_plot(name) is not none
}

fn Village.route_through(self, source: Str?) -> List<Size> {
  name = source else return []
  ditch = @ditches.find_where(ditch => is_same_name(ditch.name, name))
    else fail Problem.unknown_ditch(name)
  @ditch_routes[ditch]
}

pub fn Village.is_pond(self, plot: Size) -> Bool { @holdings[plot].plot.kind == :pond }

pub spec fn Village.is_crop(self, plot: Int) -> Bool {
  0 <= plot < @holdings.size and @holdings[plot].plot.kind != :pond
}

// The fields and gardens, in the order that they were added.
internal fn Village.crops(self) -> List<Plot> {
  @holdings.map(holding => holding.plot).filter(plot => plot.kind != :pond)
}

pub fn Village.has_outlet(self, plot: Size) -> Bool { @holdings[plot].plot.outlet is not none }

pub fn Village.ponds_with_outlets(self) -> List<Size> {
  claim @lists_the_outlets(result)

  var ponds = List<Size>()
  for plot in 0..@holdings.size {
    invariant ponds.sum(pond => pond_rules.outflow(self, pond))
      == @holdings[..plot].sum(holding => if holding.plot.outlet is some(flow) {
        flow * 60
      } else {
        0
      })

    if @has_outlet(plot) { ponds.push(plot) }
  }

  ponds
}

// Whether this pond's outlet can water this plot. It lets out where the pond draws.
pub fn Village.serves(self, pond: Size, plot: Size) -> Bool {
  claim result == pond_rules.reaches(self, pond, plot)

  (above, route) = (@holdings[pond].route[..], @holdings[plot].route[..])
  @has_outlet(pond) and not @is_pond(plot) and route.first_items(above.size) == above
}

// The water in one minute of the channel's highest flow, with every outlet open. Turns are whole
// minutes, so this is how closely a plot's share can be measured out.
pub fn Village.peak_minute(self) -> Milliliters {
  claim result == @channel.peak_minute() + @all_outflows()

  @channel.peak_minute() + @holdings.sum(holding => holding.plot.outflow())
}

// Each pond with an outlet is listed once, and nothing else is.
pub spec fn Village.lists_the_outlets(self, ponds: [Size]) -> Bool {
  ponds.sum(pond => pond_rules.outflow(self, pond)) == @all_outflows() and every plot: Int {
    ponds.count(pond => pond == plot) == if pond_rules.outflow(self, plot) > 0 { 1 } else { 0 }
  }
}

pub spec fn Village.all_outflows(self) -> Int {
  @holdings.sum(holding => if holding.plot.outlet is some(flow) { flow * 60 } else { 0 })
}

// What reaches the end of a route out of the channel's flow in one minute, for use in claims.
pub spec fn Village.arriving(self, route: [Size], minute: Int) -> Int {
  left_after(@ditches, route, @channel.brings(minute))
}

pub spec fn left_after(ditches: [Ditch], route: [Size], water: Int) -> Int {
  claim if water >= 0 { 0 <= result <= water }

  last = route.last() else return water
  entering = left_after(ditches, route[..route.size - 1], water)
  if last < ditches.size { entering * (1000 - ditches[last].seepage) / 1000 } else { 0 }
}

// What's left of `water` when it has run through these ditches.
pub fn Village.after_seepage(self, water: Milliliters, ditches: [Size]) -> Milliliters {
  claim result <= water
  claim result == left_after(@ditches, ditches, water)

  var left = water
  for ditch in ditches { left = left * (1000 - @ditches[ditch].seepage) / 1000 }

  left
}

// The plots in the order that the water visits them: down each ditch before its branches, and
// through one branch before the next, so that no ditch has to be filled twice.
pub fn Village.plots_head_to_tail(self) -> List<Size> {
  claim every plot in 0..@holdings.size { result.has(plot) }

  var plots = List<Size>()
  for plot in 0..@holdings.size { plots.push(plot) }
  plots.sort_with((a, b) => @holdings[a].route < @holdings[b].route)
  plots
}

internal fn Village.crops_head_to_tail(self) -> List<Size> {
  @plots_head_to_tail().filter(plot => not @is_pond(plot))
}

internal fn Village.ponds_head_to_tail(self) -> List<Size> {
  @plots_head_to_tail().filter(plot => @is_pond(plot))
}
