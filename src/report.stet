// Writes a rota out for the village to read.
import unicode
import ./channel { Channel, minutes_per_day, minutes_per_hour }
import ./gates { Move }
import ./pond_duty
import ./rota { Rota }
import ./shares
import ./timetable { Timetable }
import ./village { Village }

pub fn render(village: Village, rota: Rota) -> Text {
  var parts: List<Text> = [
    summary(village, rota),
    gate_table(village, rota),
    plot_table(village, rota.timetable),
  ]
  if not rota.pond_accounts.is_empty() { parts.push(pond_table(village, rota)) }
  parts.push(time_table(village, rota.timetable))
  parts.push(lines_to_copy(village, rota))
  parts.join("\n")
}

fn summary(village: Village, rota: Rota) -> Text {
  span = "{village.channel.days.with_noun("day")} from {clock(village.channel, 0)}"
  if village.holdings.all(holding => holding.plot.need == shares.due(holding.plot, rota.level)) {
    "{span}. Every plot gets what it needs.\n"
  } else {
    "{span}. One share is worth {liters(rota.level)}.\n"
  }
}

fn gate_table(village: Village, rota: Rota) -> Text {
  moves = pond_duty.moves(village, rota.timetable, rota.pond_nights)
  var timed = moves.map(move => (move.minute, move_cells(village, move)))
  for slot in rota.timetable.slots {
    if slot.use is :idle {
      timed.push((slot.start, ["", "", "idle for {duration(slot.end - slot.start)}"]))
    }
  }

  timed.sort_by(row => row.0)

  var rows: List<List<Text>> = [["When", "", "Who", "Gate", "Water"]]
  for (minute, cells) in timed {
    when: List<Text> = [day_or_night(village.channel, minute), clock(village.channel, minute)]
    rows.push(when + cells)
  }

  unicode.format_table(rows, [])
}

fn move_cells(village: Village, move: Move) -> List<Text> {
  holding = village.holdings[move.plot]
  who = village.households[move.household].name
  match move.action {
    :open_ditch(at) => {
      ditch = village.ditches[at]
      [who, "opens {ditch.name}", "ditch fills for {duration(ditch.fill_minutes)}"]
    }
    :open_plot(minutes, poured) => [
      who,
      "opens {holding.plot.name}",
      "{liters(poured)} in {duration(minutes)}",
    ]
    :open_outlet(pond, minutes, let_out) => [
      who,
      "opens {village.holdings[pond].plot.outlet_name()}",
      "{liters(let_out)} in {duration(minutes)}",
    ]
    :shut_outlet(pond) => [who, "shuts {village.holdings[pond].plot.outlet_name()}"]
    :shut_ditch(at) => [who, "shuts {village.ditches[at].name}"]
    :shut_plot(drainage) if drainage.minutes == 0 => [who, "shuts {holding.plot.name}"]
    :shut_plot(drainage) => {
      drained = "{liters(drainage.water)} drained in {duration(drainage.minutes)}"
      [who, "shuts {holding.plot.name}", drained]
    }
  }
}

fn plot_table(village: Village, timetable: Timetable) -> Text {
  var rows: List<List<Text>> = [["Plot", "Holder", "Shares", "Needs", "Receives", "Per share"]]
  for at, holding in village.holdings {
    if village.has_outlet(at) { continue }
    received = timetable.received_by(at)
    rows.push([
      holding.plot.name,
      village.households[holding.household].name,
      "{holding.plot.share}",
      if holding.plot.need is some(need) { liters(need) } else { "" },
      liters(received),
      liters(received / holding.plot.share),
    ])
  }

  unicode.format_table(rows, [:left, :left, :right, :right, :right, :right])
}

fn pond_table(village: Village, rota: Rota) -> Text {
  var rows: List<List<Text>> = [
    ["Pond", "Begins with", "Takes in", "Lets out", "Spills", "Ends with"],
  ]
  for account in rota.pond_accounts {
    rows.push([
      village.holdings[account.pond].plot.name,
      liters(account.begins_with),
      liters(account.takes_in),
      liters(account.lets_out),
      liters(account.spills),
      liters(account.ends_with()),
    ])
  }

  unicode.format_table(rows, [:left, :right, :right, :right, :right, :right])
}

fn time_table(village: Village, timetable: Timetable) -> Text {
  var crops = 0, ponds = 0, ditches = 0, idle = 0
  for slot in timetable.slots {
    minutes = slot.end - slot.start
    match slot.use {
      :watering(turn) if village.is_pond(turn.plot) => ponds += minutes
      :watering(_) => crops += minutes
      :filling(_, _) => ditches += minutes
      :idle => idle += minutes
    }
  }

  rows: List<List<Text>> = [
    ["Time", "Minutes"],
    ["Watering", crops.with_commas()],
    ["Filling the pond", ponds.with_commas()],
    ["Filling ditches", ditches.with_commas()],
    ["Idle", idle.with_commas()],
    ["Whole cycle", village.channel.cycle_minutes().with_commas()],
  ]
  unicode.format_table(rows, [:left, :right])
}

// These lines are in the village file's format, so that the keeper can copy them into it.
fn lines_to_copy(village: Village, rota: Rota) -> Text {
  var worked = "", stored = ""
  for at, minutes in pond_duty.total_minutes(village, rota.timetable, rota.pond_nights) {
    if minutes > 0 {
      worked.add("worked {village.households[at].name}: {minutes} min\n")
    }
  }

  for account in rota.pond_accounts {
    name = village.holdings[account.pond].plot.name
    stored.add("stored {name}: {account.carried_forward() / 1000} L\n")
  }

  to_add = "add to the village file when this cycle is over:"
  match (worked.is_empty(), stored.is_empty()) {
    (true, true) => "Nobody waters at night.\n"
    (true, false) => "Nobody waters at night.\nTo {to_add}\n{stored}"
    (false, true) => "Night duty, to {to_add}\n{worked}"
    (false, false) => "Night duty and pond water, to {to_add}\n{worked}{stored}"
  }
}

// A night has the number of the day before it, even after midnight.
fn day_or_night(stream: Channel, minute: Size) -> Text {
  part = if stream.is_night(minute) { "Night" } else { "Day" }
  "{part} {minute / minutes_per_day + 1}"
}

fn clock(stream: Channel, minute: Size) -> Text {
  "{stream.clock_hour(minute).zero_pad(2)}:{(minute % minutes_per_hour).zero_pad(2)}"
}

fn duration(minutes: Int) -> Text {
  (hours, rest) = (minutes / minutes_per_hour, minutes % minutes_per_hour)
  if hours == 0 { "{rest} min" } else if rest == 0 { "{hours} h" } else { "{hours} h {rest} min" }
}

// Rounds down, so that nothing is promised that won't arrive.
fn liters(milliliters: Int) -> Text { "{(milliliters / 1000).with_commas()} L" }
