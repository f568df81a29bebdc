// The generated towns have each kind of case that the tests which use them are meant to meet.
import ./model {
  answer_for, answer_in, burst_in, comeback_for, feeding, next_to, open_to_burst, stuck_shut,
  wet_places,
}
import ./odd_towns { odd_town }

test "the towns have long lists, empty ones, and neighborhoods that are easy to overlook" {
  towns = List.filled_by(100, seed => odd_town(seed))
  answers = towns.map(answer_in)
  expect answers.count(answer => answer.closing.size > 6) >= 5
  expect answers.count(answer => answer.dry.size > 6) >= 5
  expect answers.count(answer => answer.is_possible and answer.closing.is_empty()) >= 5
  expect answers.count(answer => not answer.is_possible and not answer.dry.is_empty()) >= 5
  expect towns.count(town => {
    (answer, usual) = (answer_in(town), wet_places(town.network, []))
    answer.closing.size > 0
      and answer.dry.any(place => not usual[place])
      and answer.dry.any(place => town.network.places[place].kind == :neighborhood(0))
  }) >= 5
}

test "the towns have sources to stop, with and without valves to close and people who go dry" {
  towns =
    List.filled_by(100, seed => odd_town(seed)).filter(town => not answer_in(town).is_possible)
  answers = towns.map(
    town => answer_for(town.network, burst_in(town), feeding(town.network, burst_in(town)))
  )
  expect towns.count(town => feeding(town.network, burst_in(town)).size > 1) >= 5
  expect answers.count(answer => answer.closing.is_empty()) >= 5
  expect answers.count(answer => answer.closing.size > 0 and answer.people > 0) >= 5
}

test "mid-job, the towns have supply to restore, with and without further valves to close" {
  towns = List.filled_by(100, seed => odd_town(seed, is_mid_job: true))
  found = towns.filter_map(town => comeback_for(town.network, burst_in(town)))
  expect found.count(comeback => comeback.closing.is_empty()) >= 5
  expect found.count(comeback => comeback.closing.size > 0) >= 3
  expect found.count(comeback => comeback.opening.size > 1) >= 5
}

test "mid-job, the towns have valves stuck shut beside the burst, and in the way of restoring" {
  towns = List.filled_by(100, seed => odd_town(seed, is_mid_job: true))
  expect towns.count(town => {
    zone = open_to_burst(town.network, burst_in(town))
    stuck_shut(town.network).any(valve => next_to(town.network, valve).any(place => zone[place]))
  }) >= 5

  expect towns.count(town => {
    var freed = copy town.network
    for valve in stuck_shut(town.network) { freed.places[valve].kind = :valve(false) }
    comeback_for(freed, burst_in(town)) != comeback_for(town.network, burst_in(town))
  }) >= 3
}
