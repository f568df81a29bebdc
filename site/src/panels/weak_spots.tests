import test_tabs { css, open_tab }
import ../testing/model { answer_for, one_pipe_a_section, people_at, shut_now, wet_places }
import ../testing/operator { click_place, closing_list, pipe_look, totals }
import ../testing/readback { in_thirty_towns }
import ../testing/wording { spoken }

with test_tabs

test "the sections are ranked, and the map colors them to match" {
  tab = open_tab("/")
  tab.click("Weak spots")
  expect tab.texts(css(".unstoppable button")) == ["Highmoor Reservoir", "Beacon Tank"]
  expect tab.texts(css("tbody button"))[..4]
    == ["Old Town", "High Street", "College Hill", "Southbank"]
  expect tab.texts(css("tbody small"))[..3] == ["V6, V9 and V10", "V7, V10 and V14", "V11"]
  expect tab.texts(css("tbody td:nth-child(2)"))[..4] == ["3", "3", "1", "2"]
  expect tab.texts(css("tbody td:nth-child(3)"))[..4] == ["4,630", "3,310", "3,310", "2,300"]
  expect pipe_look(tab, "Market Street, Old Town to V16") == "high"
  expect pipe_look(tab, "North Road, V2 to Northgate") == "medium"
  expect pipe_look(tab, "Dock Road, V23 to The Docks") == "low"
  expect pipe_look(tab, "Reservoir Road, V1 to J1") == "nobody"
  expect pipe_look(tab, "Beacon Lane, V4 to Beacon Tank") == "unstoppable"
}

test "a stuck valve changes the ranking, and picking a section tries a burst there" {
  tab = open_tab("/")
  tab.click("Weak spots")
  click_place(tab, "V4")
  expect pipe_look(tab, "Beacon Lane, J2 to V4") == "unstoppable"
  tab.click("Southbank")
  expect closing_list(tab) == ["V21", "V22"] and totals(tab) == ["2", "2,300"]
}

test "the weak spots have every section, with its valves and the people that it would cut off" {
  set_time_limit(120s)
  in_thirty_towns((tab, town) => {
    tab.click("Weak spots")
    network = town.network
    wet_now = wet_places(network, shut_now(network))
    answers = one_pipe_a_section(network).map(pipe => answer_for(network, pipe))
    expect tab.count(css(".unstoppable button")) == answers.count(answer => not answer.is_possible)

    rows = answers.filter(answer => answer.is_possible).map(answer => {
      people = answer.dry.filter(place => wet_now[place]).sum(place => people_at(network, place))
      (-people, "{answer.closing.size}", spoken(network, answer.closing))
    })

    people = tab.texts(css("tbody td:nth-child(3)"))
    expect people == rows.sorted().map(row => (-row.0).with_commas())
    valves = tab.texts(css("tbody td:nth-child(2)"))
    sections = tab.texts(css("tbody td:nth-child(1)"))
    for (minus_people, count, closing) in rows {
      expect any i in 0..people.size {
        people[i] == (-minus_people).with_commas()
          and valves[i] == count
          and sections[i].ends_with(closing)
      }
    }
  })
}
