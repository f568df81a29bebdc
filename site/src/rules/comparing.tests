import ./notation { read_network }

test "a valve is known by its name, wherever its line goes and whatever its capitals" {
  before =
    read_network("valve: A, stuck\nvalve: B, shut\nvalve: C\nvalve: D, stuck\nvalve: E\ntank: F")
  after = read_network("valve: F, shut\njunction: D\nvalve: c, shut\nvalve: b\nvalve: a")
  expect freed_valves(before, after) == ["a"] and missing_valves(before, after) == ["D"]
  expect turned_valves(before, after, false) == ["b"]
    and turned_valves(before, after, true) == ["c"]
}
