import ../testing/sketches { names, pipe_between, sketch }

fn planned(network: Network, one: Str, other: Str) -> Plan {
  plan_for(network, network.pipes[pipe_between(network, one, other)])
}

test "each dry neighborhood has its cause" {
  network = sketch("N0 N2-V2-N1-V1-R")
  plan = planned(network, "N1", "V1")
  expect outages(network, plan.dry, plan.zone).map(outage => "{outage.name} {outage.cause.name}")
    == ["N1 in_zone", "N2 farther_along", "N0 never_supplied"]
  expect people_in(network, plan.dry) == 300
  expect names(network, left_open(plan)) == "V2"
}

fn causes(chains: Str) -> List<Text> {
  network = sketch(chains)
  plan = planned(network, "V1", "J1")
  outages(network, plan.dry, plan.zone).map(outage => "{outage.name} {outage.cause.name}")
}

test "a neighborhood is farther along just if opening the valves beside the burst supplies it" {
  expect causes("R-Y1-N1 R-V1-J1-X1-N2") == ["N2 farther_along", "N1 shut_off"]
  expect causes("R-V1-J1-S1-J2-X1-N1-X2-N2") == ["N1 farther_along", "N2 shut_off"]
  expect causes("R-V1-J1-Y1-N1") == ["N1 shut_off"]
  expect causes("R-V1-J1-K1-N1-X1-R") == ["N1 farther_along"]
  expect causes("R-X1-J2-V1-J1-N1-V2-N2") == ["N1 in_zone", "N2 shut_off"]
}

test "names are listed as a person would say them" {
  network = sketch("V1 V2 V3")
  expect list_names(network, [1]) == "V2"
  expect list_names(network, [0, 1]) == "V1 and V2"
  expect list_names(network, [0, 1, 2]) == "V1, V2 and V3"
}

expect count_people(1) == "1 person" and count_people(1200) == "1,200 people"
