import ./report
import ./rota
import ./samples { ditch, field, pond_with_outlet, steady_channel }

test "the next cycle begins from the whole liters that the rota prints" {
  var place = Village(steady_channel())
  place.add_ditch(ditch("Long", 30, drain: 7, seepage: 1))
  place.add_plot(pond_with_outlet("Zing", room: 9_000_000), "Nunnery", "Long")
  planned = rota.plan(place)
  printed = report.render(place, planned)

  // That's 1,410 minutes of filling, and 7 of drainage after the cycle's end.
  expect planned.pond_accounts.map(account => account.ends_with()) == [849_349_800]
  expect printed.ends_with("\nstored Zing: 849349 L\n")
  rota.carry_forward(edit place, planned)
  expect place.holdings[0].stored == 849_349_000
  expect report.render(place, planned) == printed
}

test "a pond that holds more than the channel brings has its share's worth counted from that" {
  var place = Village(steady_channel())
  place.add_plot(field("Herbs", liters: 600), "Dolma")
  place.add_plot(pond_with_outlet("Zing", room: 100_000_000_000), "Nunnery")
  place.set_stored(1, 9_000_000_000)
  expect rota.plan(place).level == 9_863_400_000
}
