import ../testing/sketches { Tangle, grid_town, sketch }

expect [0, 1, 49, 50, 149, 150].map(people => risk_of(people, 1000))
  == [:nobody, :low, :low, :medium, :medium, :high]

test "people who never had water aren't counted against a burst" {
  found = survey(sketch("R-V1-N1-V2-N2 N3"))
  expect found.map(exposure => (exposure.risk, exposure.closing.size, exposure.people))
    == [(:unstoppable, 0, 0), (:high, 1, 200), (:high, 1, 100)]
}

test "each pipe is in one section, whose figures hold for a burst on that pipe" (tangle: Tangle) {
  network = tangle.network()
  found = survey(network)
  for position, pipe in network.pipes {
    [exposure] =
      found.filter(other => other.section.pipes.has(position)) else panic("a pipe has one section")
    plan = plan_for(network, pipe)
    expect (exposure.risk == :unstoppable) == (plan.unstoppable is not none)
    expect exposure.closing == plan.closing
    expect exposure.people == 100 * (plan.dry.size - dry_neighborhoods(network, []).size)
  }
}

test "a network that fills the map is surveyed" {
  found = survey(grid_town())
  expect found.size == 169 and found[0].risk == :unstoppable and found[1].people == 16_800
  expect found[2..].all(exposure => exposure.people == 100)
}

test "a burst's share is of the people who have water" {
  var network = sketch("R-V1-N1 N2")
  network.places[3].kind = :neighborhood(1_000_000)
  expect survey(network).map(exposure => exposure.risk) == [:unstoppable, :high]
}
