import ./samples { Sketch, ditch, field, pond_with_outlet, steady_channel }

fn branching() -> Village {
  var place = Village(steady_channel())
  place.add_ditch(ditch("Upper", 10, seepage: 100))
  place.add_ditch(ditch("Lower", 10))
  place.add_ditch(ditch("Spur", 10, seepage: 500), "upper")
  place.add_plot(field("Peas"), "Dolma", "Lower")
  place.add_plot(field("Barley"), "Tashi", "Spur")
  place.add_plot(field("Wheat"), "DOLMA", "Upper")
  place.add_plot(field("Willows"), "Tashi")
  place
}

test "a plot's route leads from the channel to its ditch" {
  expect branching().holdings.map(holding => holding.route) == [[1], [0, 2], [0], []]
}

// The proofs and the model of the ditches both take the routes as given.
test "each ditch on a route draws from the one before it" (sketch: Sketch) {
  place = sketch.village()
  for at, holding in place.holdings {
    // In a sketch, a source that's one past the ditches so far is the channel.
    var route = List<Size>(), below = place.ditches.size, choice = sketch.plots[at].source
    while choice % (below + 1) != below {
      below = choice % (below + 1)
      route.insert(0, below)
      choice = sketch.ditches[below].source
    }

    expect holding.route == route
  }
}

test "a household is the same whatever the case of its name" {
  expect branching().holdings.map(holding => holding.household) == [0, 1, 0, 1]
}

test "each ditch loses its part of what enters it" {
  expect branching().after_seepage(1000, [0, 2]) == 450
}

test "the water finishes one branch before it starts another" {
  expect branching().plots_head_to_tail() == [3, 2, 1, 0]
}

test "a name that's taken or a ditch that's unknown changes nothing" {
  var place = branching()
  expect place.add_ditch(ditch("peas", 5)) fails :name_is_taken("peas")
  expect place.add_plot(field("Spur"), "Padma") fails :name_is_taken("Spur")
  expect place.add_ditch(ditch("Loop", 5), "Loop") fails :unknown_ditch("Loop")
  expect place.add_plot(field("Oats"), "Padma", "Far") fails :unknown_ditch("Far")
  expect place == branching()
}

test "an outlet's name can't be a ditch's or a plot's, whichever is added first" {
  var place = branching()
  place.add_plot(pond_with_outlet("Zing", room: 600), "Nunnery")
  place.add_ditch(ditch("Tso outlet", 5))
  before = copy place
  expect place.add_plot(field("zing outlet"), "Padma") fails :name_is_an_outlets("zing outlet")
  expect place.add_plot(pond_with_outlet("Tso", room: 600), "Padma") fails :outlet_name_is_taken(
    "Tso outlet"
  )
  expect place == before
}

test "a field or a garden can be named as the first crop, and nothing else can" {
  var place = branching()
  place.add_plot(pond_with_outlet("Zing", room: 600), "Nunnery")
  place.set_first_crop("Peas")
  place.set_first_crop("wheat")
  for name in ["Zing", "Spur", "Oats", ""] {
    expect place.set_first_crop(name) fails :not_a_crop(_)
  }

  expect place.first_crop == 2
}
