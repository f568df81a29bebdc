import ../testing/sketches { names, pipe_between, position_of, sketch }

// What it would cost if V2 stuck, when the burst is between V2 and N1.
fn cost(network: Network) -> Text {
  burst = network.pipes[pipe_between(network, "V2", "N1")]
  if_it_sticks(network, burst, plan_for(network, burst), position_of(network, "V2"))
}

test "people who never had water neither add to the cost of a stuck valve nor take from it" {
  expect cost(sketch("R-V1-N2-N3-V2-N1")) == "If it sticks: 200 more go dry"
  expect cost(sketch("R-V1-N2-N3-V2-N1 N4")) == "If it sticks: 200 more go dry"
  expect cost(sketch("R-V1-J1-V2-N1 N4")) == "If it sticks: nobody else goes dry"
}

test "a valve that's already stuck is no fallback" {
  expect cost(sketch("R-S1-N2-V2-N1")) == "If it sticks: can't isolate"
}

fn freeing(chains: Str) -> Text {
  network = sketch(chains)
  names(network, worth_freeing(network, network.pipes[0]))
}

test freeing {
  "J1-J2-S1-S2-R"            => "S1 S2"
  "J1-J2-S1-R J2-S2-R"       => ""
  "J1-J2-S1-J3-S2-R J3-S3-T" => "S1"
  "J1-S1-R J1-S2-N1 J1-Y1-R" => "S1"
  "J1-J2-S1-R J2-T"          => ""
  "J1-J2-S1-V1-R"            => ""
}
