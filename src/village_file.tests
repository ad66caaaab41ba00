import ./planner
import ./rota
import ./samples { Sketch, ditch, field, pond, steady_channel }

const sample = """
  cycle: 2 days
  night: 20:00 to 06:00  # a comment

  flow: 10 10 10 10 10 10 10 10 10 10 10 10
  flow: 10 10 12.5 10 10 10 10 10 10 10 10 0
  ditch Upper yura: from channel, fill 20 min, drain 12 min, seepage 7.5%
  ditch Spur: seepage 0%, from upper yura, fill 5 min, drain 0 min
  field Peas: holder Dolma, from Spur, share 3
  garden Herbs: holder Ani Padma, from channel, share 1, need 4000 L
  pond Zing: holder Ani Padma, from Upper yura, share 2, room 90000 L
  worked Dolma: 340 min
  pond Tso: holder Dolma, from Spur, share 1, room 5000 L, outlet 2.5 L/s
  stored Tso: 5000 L
  stored tso: 70 L
  first: hERBS
  """

test "every kind of line is read" {
  var stream = steady_channel(days: 2)
  stream.flow_by_hour[14] = 12_500
  stream.flow_by_hour[23] = 0
  var place = Village(stream)
  place.add_ditch(ditch("Upper yura", 20, drain: 12, seepage: 75))
  place.add_ditch(ditch("Spur", 5), "Upper yura")
  place.add_plot(field("Peas", share: 3), "Dolma", "Spur")
  place.add_plot(Plot { ..field("Herbs", liters: 4000), kind: :garden }, "Ani Padma")
  place.add_plot(pond("Zing", share: 2, liters: 90_000), "Ani Padma", "Upper yura")
  place.add_night_minutes(0, 340)
  place.add_plot(Plot { ..pond("Tso", liters: 5000), outlet: 2500 }, "Dolma", "Spur")
  place.set_stored(3, 70_000)
  place.set_first_crop("Herbs")
  expect parse(sample) == place
  expect parse("\u{feff}" + sample.replace("\n", "\r\n")) == place
}

test "any village reads back as it was written" (drawn: Sketch) {
  sketch = drawn.with_finite_ponds()
  if not sketch.plots.is_empty() { expect parse(sketch.file_text()) == sketch.village() }
}

test "a tab is read as a space, even inside a name" {
  expect parse(sample.replace(" ", "\t")) == parse(sample)
}

// The message for the sample with one piece of it changed.
fn complaint(from: Str, to: Str) -> Text {
  _ = parse(sample.replace(from, to)) catch mistake { return mistake.text() }
  "accepted"
}

test "a mistake is reported with its line" {
  for (from, to, message) in [
    ("2 days", "1 day", "accepted"),
    (
      "2 days",
      "0 days",
      "line 1: expected cycle as a whole number from 1 to 366, followed by `days`",
    ),
    ("cycle:", "cycle", "line 1: expected a colon"),
    ("cycle:", "cycle one:", "line 1: expected a colon after cycle"),
    ("night: 20:00 to 06:00", "cycle: 1 day", "line 2: cycle is given twice"),
    ("20:00", "20:30", "line 2: expected two different whole hours, as in `night: 20:00 to 06:00`"),
    ("20:00", "6:00", "line 2: expected two different whole hours, as in `night: 20:00 to 06:00`"),
    ("12.5", "-1", "line 5: a flow is 0 to 10000 liters a second, to three decimals, and not -1"),
    (
      "20 min",
      "2 h",
      "line 6: expected fill as a whole number from 1 to 527040, followed by `min`",
    ),
    (
      "12 min",
      "21 min",
      "line 6: expected drain as a whole number from 0 to 20, followed by `min`",
    ),
    ("7.5%", "100%", "line 6: expected seepage from 0% to 99.9%"),
    ("from upper yura", "from Spur", "line 7: no ditch named Spur has been listed yet"),
    ("ditch Spur", "ditch Channel", "line 7: Channel is the channel's own name"),
    ("Peas", "", "line 8: expected a name after field"),
    ("Peas", "spur", "line 8: there's already a ditch or a plot named spur"),
    ("Peas", "Pe\u{1b}as", "line 8: there's a control character in this line"),
    (
      "field",
      "feld",
      "line 8: expected cycle, night, flow, ditch, field, garden, pond, first, worked or stored",
    ),
    ("holder Dolma", "holder A: B", "line 8: a name can't have a colon in it"),
    ("share 3", "share 0", "line 8: expected share as a whole number from 1 to 10000"),
    ("share 3", "share 3, share 4", "line 8: share is given twice"),
    ("4000 L", "4,000 L", "line 9: expected one of holder, from, share, need, and not 000"),
    (", room 90000 L", "", "line 10: room is missing"),
    ("worked Dolma", "worked Tashi", "line 11: no plot that's held by Tashi has been listed yet"),
  ] {
    expect complaint(from, to) == message
  }
}

test "a mistake in an outlet or in what's stored is reported with its line" {
  bad_outlet = "line 12: expected outlet from 0.001 to 10000, to three decimals, followed by `L/s`"
  for outlet in ["0 L/s", "-1 L/s", "0.0001 L/s", "10000.001 L/s", "2.5", "2.5 L", ""] {
    expect complaint("2.5 L/s", outlet) == bad_outlet
  }

  bad_amount = "line 13: expected stored water as a whole number from 0 to 5000, followed by `L`"
  for amount in ["5001 L", "-1 L", "0.5 L", "70"] {
    expect complaint("Tso: 5000 L", "Tso: {amount}") == bad_amount
  }

  for (from, to, message) in [
    ("2.5 L/s", "10000 L/s", "accepted"),
    ("70 L", "0 L", "accepted"),
    ("Peas", "Zing outlet", "accepted"),
    ("stored Tso", "stored Peas", "line 13: Peas isn't a pond with an outlet that's listed above"),
    ("stored Tso", "stored Zing", "line 13: Zing isn't a pond with an outlet that's listed above"),
    (
      "worked Dolma: 340 min",
      "stored Tso: 0 L",
      "line 11: Tso isn't a pond with an outlet that's listed above",
    ),
    (
      "share 3",
      "share 3, outlet 1 L/s",
      "line 8: expected one of holder, from, share, need, and not outlet",
    ),
    (
      "Peas",
      "tso Outlet",
      "line 12: this pond's outlet needs the name Tso outlet, which is taken on line 8",
    ),
    (
      "stored tso: 70 L",
      "ditch tso outlet: from channel, fill 1 min, drain 0 min, seepage 0%",
      "line 14: there's already an outlet named tso outlet",
    ),
  ] {
    expect complaint(from, to) == message
  }
}

test "a mistake in the first crop is reported with its line" {
  for (from, to, message) in [
    ("hERBS", "Peas", "accepted"),
    ("hERBS", "Oats", "line 15: no field or garden named Oats has been listed yet"),
    ("hERBS", "Spur", "line 15: no field or garden named Spur has been listed yet"),
    ("hERBS", "Zing", "line 15: no field or garden named Zing has been listed yet"),
    ("hERBS", "", "line 15: expected a field or a garden after `first:`"),
    ("first: hERBS", "first Herbs:", "line 15: expected a colon after first"),
    ("worked Dolma: 340 min", "first: Herbs", "line 15: first is given twice"),
    (
      "garden",
      "first: Herbs\ngarden",
      "line 9: no field or garden named Herbs has been listed yet",
    ),
  ] {
    expect complaint(from, to) == message
  }
}

test "what's missing from the file is named" {
  expect complaint("cycle", "#") == "expected a line such as `cycle: 7 days`"
  expect complaint("night", "#") == "expected a line such as `night: 20:00 to 06:00`"
  expect complaint("12.5", "") == "expected a flow for each of 24 hours, and found 23"
  expect parse(sample.cut_text("field").0) fails Mistake {
    line: none,
    message: "there's no field, garden or pond",
  }
}

test "a damaged file is refused or planned, and never crashes" (position: u16, inserted: Text) {
  at = Int(position) % sample.size
  place = parse(sample[..at] + inserted + sample[at + 1..]) catch Mistake(_) { return }
  _ = planner.plan(place) catch rota.Unreachable(_) { return }
}
