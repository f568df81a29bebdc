import ../testing/sketches { names, pipe_between, sketch }
import ./report { left_open }

test "a route that can't be cut runs from its source to the burst" {
  network = sketch("R-S1-J1-S2-N1-V1-N2")
  plan = plan_for(network, network.pipes[pipe_between(network, "N1", "V1")])
  expect names(network, unstoppable_route(plan)) == "R S1 J1 S2 N1"
  expect left_open(plan).is_empty()
}
