import ./notation { read_network }

test "two valves can't differ only by a capital with an accent" {
  expect read_network("valve: Élan\nvalve: élan") fails _
}
