import ./helpers { pipe_between, position_of, sketch }

// What it would cost if V2 stuck, when the burst is between V2 and N1.
fn cost(network: Network) -> Text {
  burst = network.pipes[pipe_between(network, "V2", "N1")]
  if_it_sticks(network, burst, plan_for(network, burst), position_of(network, "V2"))
}

test "people who never had water neither add to the cost of a stuck valve nor take from it" {
  expect cost(sketch("R-V1-N2-N3-V2-N1")) == "If it sticks: 200 more go dry"
  expect cost(sketch("R-V1-N2-N3-V2-N1 N4")) == "If it sticks: 200 more go dry"
  expect cost(sketch("R-V1-J1-V2-N1 N4")) == "If it sticks: nobody else goes dry"
}

test "a valve that's already stuck is no fallback" {
  expect cost(sketch("R-S1-N2-V2-N1")) == "If it sticks: can't isolate"
}
