import ./notation { read_network, write_network }
import ./supply { dry_neighborhoods }

test "an invented town supplies everyone, and its burst can be isolated" (seed: Int) {
  town = invent(seed)
  expect dry_neighborhoods(town.network, []).is_empty()
  expect town.plan() is some(plan) and plan.unstoppable is none and not plan.closing.is_empty()
  expect read_network(write_network(town.network)) == town.network
}

expect invent(1) == invent(1) and invent(1) != invent(2)
