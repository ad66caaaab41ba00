// Reads a village from the text that its keeper writes. README.md describes the format.
import unicode
import ./channel { Channel, Days, Flow, Hour, Night }
import ./village {
  Ditch, FillMinutes, Kind, Need, Outflow, Plot, Seepage, Share, Village, max_liters,
}

// `line` is none if something is missing from the file as a whole.
pub data Mistake { line: Int?, message: Text }

Mistake is Shown {
  fn text(self) -> Text {
    if @line is some(n) { "line {n}: {@message}" } else { @message }
  }
}

// The name by which a ditch or a plot draws straight from the channel.
const channel_name = "channel"

// This limit only keeps sums within an Int.
const max_worked_minutes = 1_000_000_000

type Thousandths = Decimal(3)
type Tenths = Decimal(1)

// A line of the form `keyword name: rest`, where the name may be empty.
type Entry { line: Int, keyword: Str, name: Str, rest: Str }

pub fn parse(text: Str) -> Village {
  spaced = text.replace("\t", " ")
  entries = split_entries(spaced)
  var place = Village(read_channel(entries))
  for entry in entries {
    add_entry(edit place, entry) catch village.Problem(problem) {
      fail entry.mistake(explain(problem, entries))
    }
  }

  if place.holdings.is_empty() { fail missing("there's no field, garden or pond") }
  place
}

// A pond's line doesn't show its outlet's name, so the line that has taken it is given as well.
fn explain(problem: village.Problem, entries: [Entry]) -> Text {
  :outlet_name_is_taken(name) = problem else return "{problem}"
  taker = entries.first_where(
    entry => entry.keyword != "worked" and village.is_same_name(entry.name, name)
  ) else panic("every gate has a line")
  "{problem} on line {taker.line}"
}

fn missing(message: Str) -> Mistake { Mistake { line: none, message } }

fn Entry.mistake(self, message: Str) -> Mistake { Mistake { line: @line, message } }

fn split_entries(text: Str) -> List<Entry> {
  var entries = List<Entry>()
  for index, whole in text.trim_prefix("\u{feff}").split('\n').list() {
    line = index + 1
    content = unicode.trim(whole.cut('#').0)
    if content.is_empty() { continue }
    if content.char_list().any(c => c.is_unsafe_to_print()) {
      fail Mistake { line, message: "there's a control character in this line" }
    }

    (head, some(rest)) = content.cut(':') else fail Mistake { line, message: "expected a colon" }
    (keyword, name) = first_word(head)
    entries.push(Entry { line, keyword, name, rest: unicode.trim(rest) })
  }

  entries
}

// Returns the first word, and what follows it.
fn first_word(text: Str) -> (Str, Str) {
  trimmed = unicode.trim(text)
  end = trimmed.find_or_end(' ')
  (trimmed[..end], unicode.trim(trimmed[end..]))
}

fn read_channel(entries: [Entry]) -> Channel {
  var days: Days? = none, night: Night? = none, flows = List<Flow>()
  for entry in entries {
    if entry.keyword is not "cycle" | "night" | "flow" { continue }
    if not entry.name.is_empty() { fail entry.mistake("expected a colon after {entry.keyword}") }
    match entry.keyword {
      "cycle" if days is none => days = read_days(entry)
      "night" if night is none => night = read_night(entry)
      "flow" => for word in entry.rest.words() { flows.push(read_flow(entry, word)) }
      else => fail entry.mistake("{entry.keyword} is given twice")
    }
  }

  Channel {
    days: days else fail missing("expected a line such as `cycle: 7 days`"),
    night: night else fail missing("expected a line such as `night: 20:00 to 06:00`"),
    flow_by_hour: by_hour(flows),
  }
}

fn by_hour(flows: [Flow]) -> [Flow; 24] {
  if flows.size != 24 {
    fail missing("expected a flow for each of 24 hours, and found {flows.size}")
  }

  var flow_by_hour: [Flow; 24] = [0; 24]
  for hour in 0..24 { flow_by_hour[hour] = flows[hour] }
  flow_by_hour
}

fn read_days(entry: Entry) -> Days {
  unit = if entry.rest.ends_with("day") { "day" } else { "days" }
  entry.whole_number("cycle", entry.rest, unit, 1, channel.max_days)
}

fn read_night(entry: Entry) -> Night {
  if entry.rest.words().list() is [from, "to", until]
      and read_hour(from) is some(dusk)
      and read_hour(until) is some(dawn)
      and dusk != dawn {
    return Night { dusk, dawn }
  }

  fail entry.mistake("expected two different whole hours, as in `night: 20:00 to 06:00`")
}

fn read_hour(text: Str) -> Hour? { Hour.of(try (try text.strip_suffix(":00")).parse_digits(10)) }

fn read_flow(entry: Entry, word: Str) -> Flow {
  if Thousandths.read(word) is some(liters) and Flow.of(liters.units) is some(flow) { return flow }
  limit = channel.max_liters_per_second
  fail entry.mistake("a flow is 0 to {limit} liters a second, to three decimals, and not {word}")
}

fn add_entry(edit place: Village, entry: Entry) {
  match entry.keyword {
    "cycle" | "night" | "flow" => {}
    "ditch" => add_ditch(edit place, entry)
    "worked" => add_worked(edit place, entry)
    "stored" => set_stored(edit place, entry)
    "first" => set_first_crop(edit place, entry)
    else => {
      kind = Kind.from_name(entry.keyword) else fail entry.mistake(
        "expected cycle, night, flow, ditch, field, garden, pond, first, worked or stored"
      )
      add_plot(edit place, entry, kind)
    }
  }
}

fn add_ditch(edit place: Village, entry: Entry) {
  entry.check_details(["from", "fill", "drain", "seepage"])
  fill_minutes = entry.number("fill", "min", 1, village.max_minutes)
  ditch = Ditch {
    name: entry.gate_name(),
    fill_minutes,
    drain_minutes: entry.number("drain", "min", 0, fill_minutes),
    seepage: read_seepage(entry),
  }

  place.add_ditch(ditch, entry.source())
}

fn read_seepage(entry: Entry) -> Seepage {
  if entry.required("seepage").strip_suffix("%") is some(digits)
      and Tenths.read(digits.trim()) is some(percent)
      and Seepage.of(percent.units) is some(seepage) {
    return seepage
  }

  fail entry.mistake("expected seepage from 0% to 99.9%")
}

fn add_plot(edit place: Village, entry: Entry, kind: Kind) {
  need_key = if kind == :pond { "room" } else { "need" }
  var keys: List<Str> = ["holder", "from", "share", need_key]
  if kind == :pond { keys.push("outlet") }
  entry.check_details(keys)
  name = entry.gate_name()
  holder = entry.required("holder")
  if holder.has(':') { fail entry.mistake("a name can't have a colon in it") }

  // A field may take all that its share brings, but a pond would overflow.
  has_need = kind == :pond or entry.detail(need_key) is not none
  need: Need? = if has_need { entry.number(need_key, "L", 1, max_liters) * 1000 } else { none }
  share = entry.number("share", "", 1, village.max_share)
  outlet = read_outlet(entry)
  place.add_plot(Plot { name, kind, share, need, outlet }, holder, entry.source())
}

fn read_outlet(entry: Entry) -> Outflow? {
  text = try entry.detail("outlet")
  if text.strip_suffix("L/s") is some(digits)
      and Thousandths.read(digits.trim()) is some(liters)
      and Outflow.of(liters.units) is some(outflow) {
    return outflow
  }

  limit = channel.max_liters_per_second
  fail entry.mistake("expected outlet from 0.001 to {limit}, to three decimals, followed by `L/s`")
}

fn set_stored(edit place: Village, entry: Entry) {
  if place.find_plot(entry.name) is some(pond) and place.has_outlet(pond) {
    room = place.holdings[pond].plot.storage() / 1000
    place.set_stored(pond, entry.whole_number("stored water", entry.rest, "L", 0, room) * 1000)
    return
  }

  fail entry.mistake("{entry.name} isn't a pond with an outlet that's listed above")
}

fn set_first_crop(edit place: Village, entry: Entry) {
  if not entry.name.is_empty() { fail entry.mistake("expected a colon after first") }
  if place.first_crop is not none { fail entry.mistake("first is given twice") }
  if entry.rest.is_empty() {
    fail entry.mistake("expected a field or a garden after `first:`")
  }

  place.set_first_crop(entry.rest)
}

fn add_worked(edit place: Village, entry: Entry) {
  household = place.find_household(entry.name)
    else fail entry.mistake("no plot that's held by {entry.name} has been listed yet")
  minutes = entry.whole_number("night work", entry.rest, "min", 0, max_worked_minutes)
  place.add_night_minutes(household, minutes)
}

fn Entry.gate_name(self) -> Str {
  if @name.is_empty() { fail @mistake("expected a name after {@keyword}") }
  if village.is_same_name(@name, channel_name) {
    fail @mistake("{@name} is the channel's own name")
  }

  @name
}

fn Entry.source(self) -> Str? {
  name = @required("from")
  if village.is_same_name(name, channel_name) { none } else { name }
}

// The keys and values of a list such as `from Upper, share 3`.
fn Entry.details(self) -> List<(Str, Str)> {
  @rest.split(',').list().filter(part => not part.is_blank()).map(part => first_word(part))
}

fn Entry.check_details(self, keys: [Str]) {
  details = @details()
  for (key, _) in details {
    if not keys.has(key) {
      fail @mistake("expected one of {keys.join(", ")}, and not {key}")
    }

    if details.count(other => other.0 == key) > 1 { fail @mistake("{key} is given twice") }
  }
}

fn Entry.detail(self, key: Str) -> Str? {
  for (other, value) in @details() {
    if other == key { return value }
  }

  none
}

fn Entry.required(self, key: Str) -> Str {
  if @detail(key) is some(value) and not value.is_empty() { return value }
  fail @mistake("{key} is missing")
}

fn Entry.number(self, key: Str, unit: Str, low: Int, high: Int) -> Int {
  @whole_number(key, @required(key), unit, low, high)
}

// The unit has to be written, so that hours or cubic meters are never taken for something else.
fn Entry.whole_number(self, what: Str, text: Str, unit: Str, low: Int, high: Int) -> Int {
  if text.strip_suffix(unit) is some(digits)
      and digits.trim().to_int() is some(number)
      and low <= number <= high {
    return number
  }

  followed_by = if unit.is_empty() { "" } else { ", followed by `{unit}`" }
  fail @mistake("expected {what} as a whole number from {low} to {high}{followed_by}")
}
