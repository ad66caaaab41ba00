// Reads the command's output as a villager would, and carries it out on the model of the ditches.
// It knows the village, and nothing of the planner or its timetable.
import ./ground { Fate, Gate, Ground, Outpouring, Turn, is_dark, let_out_of, received_by }
import ./tally
import ./village { Plot, Village }

// A row of the table of gates. Its minute is counted from the first cycle's dawn.
data Row { cycle: Size, minute: Int, who: Text, gate: Text, water: Text }

// One cycle's part of the output, and what happened on the ground in that cycle.
data Sheet {
  text: Str,
  rows: List<Row>,
  start: Int,
  fates: [Fate],
  turns: List<Turn>,
  outpourings: List<Outpouring>,
}

// Moves the gates as printed, through all of the cycles without a break, and expects every printed
// name, time and amount to be what happens.
pub fn expect_it_comes_true(place: Village, output: Str, cycles: Size) {
  texts = output.split_text("Cycle ").list()[1..].map(text => "Cycle {text}")
  expect texts.size == cycles

  var rows = List<Row>()
  for cycle, text in texts { rows.append(read_rows(place, cycle, text)) }

  // The last gates of one cycle are shut among the first moves of the next.
  var land = Ground(place)
  for row in rows.sorted_by(row => row.minute) {
    if row.gate.is_empty() { continue }
    land.move_gate(row.minute, gate_in(place, row), opens: row.gate.starts_with("opens "))
  }

  length = place.channel.days * 1440
  land.run_until(max(land.fates.size, cycles * length))
  expect land.open.is_empty()
  expect land.fates[cycles * length..].all(fate => fate == :ran_past)

  var earlier = place.households.map(household => Int(household.night_minutes))
  var stored = place.holdings.map(holding => Int(holding.stored))
  for cycle, text in texts {
    start = cycle * length
    sheet = Sheet {
      text,
      rows: rows.filter(row => row.cycle == cycle),
      start,
      fates: land.fates[start..start + length],
      turns: land.turns.filter(turn => start <= turn.start < start + length),
      outpourings: land.outpourings.filter(spell => start <= spell.start < start + length),
    }

    // An outlet that could serve is left shut only if all are.
    if land.withheld.any(minute => start <= minute < start + length) {
      expect sheet.outpourings.is_empty()
    }

    duty = sheet.duty(place, earlier)
    expect_rows(place, sheet, duty)
    expect_shares(place, sheet, cycle)
    expect_ponds(place, sheet, edit stored)
    expect_use_of_time(place, sheet)
    expect_night_duty(place, sheet, duty)
    for at, minutes in duty.minutes { earlier[at] += minutes }
  }
}

// The cells of each line of one of a sheet's tables, below its heading.
fn table_in(text: Str, heading: Str) -> List<List<Text>> {
  table = text.split_text("\n\n").first_where(part => part.starts_with(heading)) else return []
  lines = table.lines()
  lines[1..].map(
    line => line.split_text("  ").list().map(cell => "{cell.trim()}").filter(cell => cell != "")
  )
}

fn read_rows(place: Village, cycle: Size, text: Str) -> List<Row> {
  var rows = List<Row>()
  for cells in table_in(text, "When") {
    (part, some(day)) = cells[0].cut(' ') else panic("expected a day in {cells}")
    (hour, some(past)) = cells[1].cut(':') else panic("expected a time in {cells}")
    day_starts = (cycle * place.channel.days + number(day) - 1) * 1440
    minute =
      day_starts + (number(hour) - place.channel.night.dawn).floor_mod(24) * 60 + number(past)
    expect part == if is_dark(place, minute) { "Night" } else { "Day" }
    rows.push(
      if cells.size == 3 {
        Row { cycle, minute, who: "", gate: "", water: cells[2] }
      } else {
        Row { cycle, minute, who: cells[2], gate: cells[3], water: cells.get(4) else "" }
      }
    )
  }

  expect rows.map(row => row.minute).is_sorted()
  rows
}

fn gate_in(place: Village, row: Row) -> Gate {
  ("opens" | "shuts", some(name)) = row.gate.cut(' ') else panic("expected a move in {row}")
  if place.ditches.find_where(ditch => ditch.name == name) is some(at) { return :ditch(at) }
  if place.holdings.find_where(holding => "{holding.plot.name} outlet" == name) is some(at) {
    return :outlet(at)
  }

  :plot(place.holdings.find_where(holding => holding.plot.name == name) else panic("no {name}"))
}

fn number(text: Str) -> Int {
  text.trim_suffix(" L").replace(",", "").to_int() else panic("expected a number in {text}")
}

fn liters(milliliters: Int) -> Text { "{(milliliters / 1000).with_commas()} L" }

fn span(minutes: Int) -> Text {
  var parts = List<Text>()
  if minutes >= 60 { parts.push("{minutes / 60} h") }
  if minutes % 60 > 0 { parts.push("{minutes % 60} min") }
  parts.join(" ")
}

// How long the water went on as it did in this minute.
fn Sheet.lasts(self, minute: Int) -> Int {
  rest = @fates[minute - @start..]
  rest.find_where(fate => fate != rest[0]) else rest.size
}

// The turn that a ditch is being filled for, or that's under way.
fn Sheet.turn_at(self, minute: Int) -> Turn {
  @turns.first_where(turn => minute < turn.start + turn.minutes) else panic("no turn follows")
}

fn expect_rows(place: Village, sheet: Sheet, duty: Duty) {
  var idle = 0
  for row in sheet.rows {
    if row.gate.is_empty() {
      expect sheet.fates[row.minute - sheet.start] == :ran_past
      expect row.water == "idle for {span(sheet.lasts(row.minute))}"
      idle += sheet.lasts(row.minute)
      continue
    }

    opens = row.gate.starts_with("opens ")
    gate = gate_in(place, row)
    turn = sheet.turn_served_by(place, row)
    who = if is_pond(place, turn) and is_dark(place, row.minute) {
      duty.pond_nights[row.minute / 1440]
    } else {
      place.holdings[turn.plot].household
    }

    expect row.who == place.households[who].name
    expect row.water == match (gate, opens) {
      (:ditch(_), true) => "ditch fills for {span(sheet.lasts(row.minute))}"
      (:plot(_), true) => "{liters(turn.poured)} in {span(turn.minutes)}"
      (:outlet(pond), true) => {
        // An outlet isn't shut and opened in the same minute.
        spells = sheet.outpourings.filter(spell => spell.pond == pond)
        expect not spells.any(spell => spell.start + spell.minutes == row.minute)
        spell = spells.first_where(spell => spell.start == row.minute) else panic("it was opened")
        "{liters(spell.water)} in {span(spell.minutes)}"
      }
      (:plot(_), false) if turn.drain_minutes > 0 =>
        "{liters(turn.drained)} drained in {span(turn.drain_minutes)}"
      (_, false) => ""
    }
  }

  expect idle == sheet.fates.count(fate => fate == :ran_past)
}

// The turn that a gate is opened for, or else the last one whose water came through it.
fn Sheet.turn_served_by(self, place: Village, row: Row) -> Turn {
  if row.gate.starts_with("opens ") { return @turn_at(row.minute) }
  gate = gate_in(place, row)
  @turns.last_where(
    turn => turn.start < row.minute and match gate {
      :ditch(ditch) => place.holdings[turn.plot].route.has(ditch)
      :plot(plot) => turn.plot == plot
      :outlet(_) => true
    }
  ) else panic("no water came through {row}")
}

// The totals are what arrived, and that's what the first line says that the shares are worth.
fn expect_shares(place: Village, sheet: Sheet, cycle: Size) {
  opening = sheet.text.cut_text(". ").0
  days = place.channel.days.with_noun("day")
  expect opening == "Cycle {cycle + 1}: {days} from {place.channel.night.dawn.zero_pad(2)}:00"

  minute_at_peak = ground.minute_at_peak(place)
  var totals = List<List<Text>>()
  for at, holding in place.holdings {
    plot = holding.plot
    if plot.outlet is not none { continue }
    received = received_by(sheet.turns, at)
    var cells: List<Text> = [plot.name, place.households[holding.household].name, "{plot.share}"]
    if plot.need is some(need) { cells.push(liters(need)) }
    totals.push(cells + [liters(received), liters(received / plot.share)])

    (least, most) = sheet.promised(plot)
    expect least <= received <= most + minute_at_peak
  }

  expect table_in(sheet.text, "Plot") == totals
}

// The least and the most that the first line can mean that a plot is due.
fn Sheet.promised(self, plot: Plot) -> (Int, Int) {
  promise = @text.lines()[0].cut_text(". ").1 else panic("expected a promise")
  if promise == "Every plot gets what it needs." {
    need = plot.need else panic("{plot.name} has no need to meet")
    return (need, need)
  }

  // The worth is printed rounded down to a liter.
  worth = number(promise.trim_prefix("One share is worth ").trim_suffix(".")) * 1000
  (tally.due(plot, worth), tally.due(plot, worth + 999))
}

// Each pond with an outlet keeps its share, and its figures are what happened. `stored` goes from
// what the ponds begin this cycle with to what they begin the next with.
fn expect_ponds(place: Village, sheet: Sheet, edit stored: List<Int>) {
  var rows = List<List<Text>>(), lines = ""
  for at, holding in place.holdings {
    if holding.plot.outlet is none { continue }
    takes_in = received_by(sheet.turns, at)
    lets_out = let_out_of(sheet.outpourings, at)
    spills = sheet.turns.sum(turn => if turn.plot == at { turn.spilled } else { 0 })
    ends_with = stored[at] + takes_in - lets_out - spills
    expect sheet.promised(holding.plot).0 <= ends_with <= (holding.plot.need else never)

    figures = [stored[at], takes_in, lets_out, spills, ends_with].map(water => liters(water))
    rows.push([holding.plot.name] + figures)
    lines.add("stored {holding.plot.name}: {ends_with / 1000} L\n")
    stored[at] = ends_with - ends_with % 1000
  }

  expect table_in(sheet.text, "Pond") == rows
  expect sheet.text.trim_end().ends_with(lines.trim_end())
  expect sheet.text.count("\nstored ") == rows.size
}

fn expect_use_of_time(place: Village, sheet: Sheet) {
  ponds = sheet.turns.sum(turn => if is_pond(place, turn) { turn.minutes } else { 0 })
  expect table_in(sheet.text, "Time").map(cells => (cells[0], number(cells[1]))) == [
    ("Watering", sheet.fates.count(fate => fate is :watered(_)) - ponds),
    ("Filling the pond", ponds),
    ("Filling ditches", sheet.fates.count(fate => fate is :filled(_))),
    ("Idle", sheet.fates.count(fate => fate == :ran_past)),
    ("Whole cycle", sheet.fates.size),
  ]
}

fn is_pond(place: Village, turn: Turn) -> Bool { place.holdings[turn.plot].plot.kind == :pond }

// Each household's night duty in one cycle, and who should be out for the ponds in each night.
data Duty { minutes: List<Int>, pond_nights: Map<Int, Size> }

fn Sheet.duty(self, place: Village, earlier: [Int]) -> Duty {
  var minutes = List.filled(place.households.size, 0)
  for at, fate in @fates {
    if fate == :ran_past or not is_dark(place, at) { continue }
    turn = @turn_at(@start + at)
    if not is_pond(place, turn) { minutes[place.holdings[turn.plot].household] += 1 }
  }

  shares = tally.crop_shares(place)
  var pond_nights = Map<Int, Size>()
  for row in @rows {
    night = row.minute / 1440
    if row.gate.is_empty() or not is_dark(place, row.minute) or pond_nights.has(night) { continue }
    turn = @turn_served_by(place, row)
    if not is_pond(place, turn) { continue }

    // The holders, in the order that the file names them.
    holders = place.holdings.map(holding => holding.household)
    who = holders
        .filter(at => shares[at] > 0)
        .min_by(at => F64(earlier[at] + minutes[at]) / F64(shares[at]))
      else holders[turn.plot]
    pond_nights[night] = who
    minutes[who] += 60
  }

  Duty { minutes, pond_nights }
}

fn expect_night_duty(place: Village, sheet: Sheet, duty: Duty) {
  var lines = List<Text>()
  for at, minutes in duty.minutes {
    if minutes > 0 {
      lines.push("worked {place.households[at].name}: {minutes} min")
    }
  }

  expect sheet.text.lines().filter(line => line.starts_with("worked ")).join("\n")
    == lines.join("\n")
  expect sheet.text.contains("Nobody waters at night.") == lines.is_empty()
}
