#!/bin/sh
# Adds the library to a new program, as a user would, and plans a village with it.
set -eu

library=$PWD
scratch=$(mktemp -d)
trap 'rm -rf "$scratch"' EXIT
cd "$scratch"
stet new user tool empty
cd user
stet add "$library" village/meltwater

cat > src/main.stet <<'END'
import village/meltwater { Channel, Ditch, Flow, Night, Plot, Village }

fn main() {
  night = Night { dusk: 20, dawn: 6 }
  var place = Village(Channel { days: 1, night, flow_by_hour: [Flow(10_000); 24] })
  place.add_ditch(Ditch { name: "Upper", fill_minutes: 40, drain_minutes: 0, seepage: 0 })
  place.add_plot(Plot { name: "Peas", kind: :field, share: 1 }, "Dolma", "Upper")
  place.add_plot(Plot { name: "Oats", kind: :field, share: 1 }, "Tashi", "Upper")
  for _ in 0..2 {
    rota = meltwater.plan(place)
    first = meltwater.moves(place, rota)[0]
    Console.print("{place.holdings[first.plot].plot.name} {rota.timetable.received_by(first.plot)}")
    meltwater.carry_forward(edit place, rota)
  }

  place.add_plot(Plot { name: "Zing", kind: :pond, share: 1, need: 60_000_000 }, "Nunnery")
  rota = meltwater.plan(place)
  for move in meltwater.moves(place, rota) {
    if move.plot == 2 { Console.print("Zing {place.households[move.household].name}") }
  }

  place = Village(place.channel)
  place.add_plot(Plot { name: "Peas", kind: :field, share: 1 }, "Dolma")
  zing = Plot { name: "Zing", kind: :pond, share: 1, need: 600_000_000, outlet: 10_000 }
  place.add_plot(zing, "Nunnery")
  place.set_stored(1, 216_000_000)
  for _ in 0..2 {
    planned = meltwater.plan(place)
    for move in meltwater.moves(place, planned) {
      if move.action is :open_outlet(_, _, water) { Console.print("Let out {water}") }
    }

    meltwater.carry_forward(edit place, planned)
    Console.print("Stored {place.holdings[1].stored}")
  }

  place.add_plot(Plot { name: "Herbs", kind: :garden, share: 1 }, "Nunnery")
  place.set_first_crop("Herbs")
  place.set_first_crop("Zing") catch e { Console.print("{e}") }
  for _ in 0..2 {
    planned = meltwater.plan(place)
    Console.print("First {place.holdings[meltwater.moves(place, planned)[0].plot].plot.name}")
    meltwater.carry_forward(edit place, planned)
  }
}
END

# Each has half of the 1,400 minutes that the filling leaves, and they take turns to go first.
# Then the pond is opened at 04:20 by whoever watered by day, and shut at dawn by its holder.
# Next, a field and a pond with an outlet each have half of what's stored and what comes. In the
# second cycle the field's turn is too short to empty the pond, which is then filled to its room.
# Last, a garden is named to go first, and the pond can't be.
stet run > printed
diff - printed <<'END'
Peas 420000000
Oats 420000000
Zing Dolma
Zing Nunnery
Let out 216000000
Stored 540000000
Let out 402000000
Stored 600000000
no field or garden named Zing has been listed yet
First Herbs
First Herbs
END
