// When the page asks about what text would do to the valves, or about a street that looks wrong.
import random
import test_tabs { becomes_true, css, open_tab }
import ../rules/notation { read_network, write_network }
import ../rules/sample { alderwick }
import ../rules/scenario { Scenario }
import ../testing/operator {
  choose, click_pipe, closing_list, drawn_as, mark, open_dialog, open_on, question, steps_in,
  totals, use_text,
}
import ../testing/towns { Standing, elm_village, forgotten_street, open_village }

with test_tabs

test "a valve that another tab marks stuck while the text is open isn't freed without asking" {
  (tab, other) = (open_dialog(), open_tab("/"))
  other.click("Mark stuck: V6")
  expect becomes_true(2s, () => drawn_as(tab, "stuck_open") == ["V6"])
  tab.click("Use this network")
  tab.click("Keep editing")
  expect drawn_as(tab, "stuck_open") == ["V6"] and drawn_as(other, "stuck_open") == ["V6"]
  tab.click("Use this network")
  tab.click("Replace")
  expect drawn_as(tab, "stuck_open") == [] and tab.count(css("dialog")) == 0
}

test "a file from before a valve stuck doesn't free it without asking" {
  tab = open_tab("/")
  tab.add_file("town.txt", "text/plain", write_network(alderwick).bytes)
  tab.click("Mark stuck: V6")
  tab.click(css(".network-menu"))
  tab.click("Type, open or download…")
  tab.type(css("input[type=file]"), "town.txt")
  tab.click("Use this network")
  expect closing_list(tab) == ["V2", "V3", "V9", "V10"]
}

test "text asks first just when it would let the plan rely on a valve that's stuck" {
  (written, freed, missing) = each(
    ("valve: V6, stuck\nvalve: V9, stuck\nvalve: V10", "", ""),
    ("valve: V10, stuck\njunction: V6", "", "V6 and V9"),
    ("valve: V9, stuck\nvalve: V6", "V6", ""),
    ("tank: T\nvalve: v9\nvalve: V10\nvalve: V6", "v9 and V6", ""),
  )
  tab = open_tab("/")
  for valve in ["V6", "V9"] { tab.press_in(css(".place[data-name={valve}]"), "enter") }
  text = "title: Alderwick\n{written}"
  use_text(tab, text)
  expect tab.is_visible("This text doesn't have {freed} as stuck. Use it anyway?") == (freed != "")
  expect question(tab).contains("This text has no valves called {missing},") == (missing != "")
  if freed != "" or missing != "" {
    tab.click("Keep editing")
    expect drawn_as(tab, "stuck_open") == ["V6", "V9"] and tab.value("Network text") == text
    tab.click("Use this network")
    tab.click("Replace")
  }

  expect tab.count(css("dialog")) == 0 and tab.count(css(".place")) == written.lines().size
}

test "text asks first just when it opens or shuts a valve, and names each" {
  (written, opened, shut, missing) = each(
    ("valve: V6, shut\nvalve: V9, normally shut\nvalve: V10, normally shut, open", "", "", ""),
    ("junction: V6\nvalve: V99, shut\nvalve: J1, shut", "", "", "V6 and V9"),
    ("valve: v9\nvalve: V6, stuck\nvalve: V10", "v9 and V6", "", ""),
    ("valve: V6, shut\nvalve: V22, normally shut", "", "V22", "V9"),
    ("valve: V6, normally shut, open\nvalve: V1, shut", "V6", "V1", "V9"),
  )
  tab = open_tab("/")
  for valve in ["V6", "V9"] { mark(tab, "shut: {valve}") }

  // These texts have no pipes, and clearing the burst would be another reason to ask.
  tab.click("Mark repaired")
  use_text(tab, "title: Alderwick\n{written}")
  for (verb, valves) in [("opens", opened), ("shuts", shut)] {
    expect question(tab).contains("This text {verb} {valves}.") == (valves != "")
  }

  expect question(tab).contains(" called {missing},") == (missing != "")
  if opened != "" or shut != "" or missing != "" {
    tab.click("Keep editing")
    expect drawn_as(tab, "shut") == ["V6", "V9"]
    tab.click("Use this network")
    tab.click("Replace")
  }

  expect tab.count(css("dialog")) == 0 and tab.count(css(".place")) == written.lines().size
}

test "text keeps a valve stuck shut, and asks before it frees or opens one" {
  tab = open_village(elm_village("stuck shut"))
  choose(tab, "Type, open or download…")
  text = tab.value("Network text")
  expect text.lines()[6].starts_with("valve: V4, stuck shut, at ")
  for (details, words) in [
    ("stuck shut, open", "Line 7: “stuck shut” can't go with"),
    ("shut, stuck", "Line 7: “stuck” means stuck open."),
    ("stuck", "This text opens V4."),
    ("shut", "This text doesn't have V4 as stuck."),
  ] {
    tab.type("Network text", "")
    tab.paste("Network text", text.replace("stuck shut", details))
    tab.click("Use this network")
    if words.starts_with("Line") {
      expect tab.has_text(css(".text-dialog [role=alert]"), words) and question(tab) == ""
    } else {
      expect question(tab).contains(words)
      tab.click(if details == "shut" { "Replace" } else { "Keep editing" })
    }
  }

  expect steps_in(tab, ".restoring") == ["Close V2, Elm Road", "Open V4, Mill Lane"]
}

test "text that renames a marked valve asks first, and names it" {
  label = each("stuck: V10", "shut: V10", "")
  tab = open_tab("/")
  if label != "" { mark(tab, label) }
  use_text(tab, write_network(alderwick).replace("V10", "V10A"))
  if label == "" {
    expect question(tab) == "" and closing_list(tab) == ["V6", "V9", "V10A"]
    return
  }

  expect question(tab).contains("This text has no valve called V10,")
  for button in ["Keep editing", "Cancel", "Discard"] { tab.click(button) }
  expect (closing_list(tab), totals(tab)[1])
    == if label == "stuck: V10" {
      (["V6", "V7", "V9", "V14"], "7,940")
    } else {
      (["V6", "V9"], "4,630")
    }
}

test "whatever text does with a valve's line, it asks just when a mark would go, and names it" {
  set_time_limit(120s)
  standing = each(Standing.all)
  town = "title: Elms\nvalve: Sluice, stuck\n"
  tab = open_on(Scenario { network: read_network("{town}valve: Gate, {standing.details}") })
  for (line, is_kept) in [
    ("valve: Gate B, {standing.details}", false),
    ("junction: Gate", false),
    ("", false),
    ("valve: gate, {standing.details}", true),
  ] {
    use_text(tab, town + line)
    (asked, is_lost) = (question(tab), standing.is_marked and not is_kept)
    expect (asked != "") == is_lost and asked.contains("Gate") == is_lost
    expect not asked.contains("Sluice") and not asked.contains("Gate B")
    if is_lost { tab.click("Replace") }
    tab.click("Undo")
  }
}

test "a main whose street was forgotten is asked about, until the network has that street" {
  tab = open_tab("/")
  use_text(tab, forgotten_street)
  expect tab.is_visible(
    "Line 5 has “Lake” as its street, but that's a place. Is the street missing?"
  )
  tab.click("Keep editing")
  expect tab.has_text(css(".network-menu"), "Alderwick")
    and tab.value("Network text") == forgotten_street
  tab.click("Use this network")
  tab.click("Replace")
  expect tab.count(css(".pipe[aria-label='Lake, V1 to J1']")) == 1

  choose(tab, "Type, open or download…")
  tab.click("Use this network")
  expect tab.count(css("dialog")) == 0
  use_text(tab, "title: Untitled network\n{forgotten_street}")
  expect tab.count(css("dialog")) == 0
}

test "a street can be named after a place that's on it" {
  tab = open_tab("/")
  use_text(tab, forgotten_street.replace("main: Lake,", "main: Lake, Lake,"))
  click_pipe(tab, "Spur, J1 to Elms")
  expect closing_list(tab) == ["V1"]
}

test "whichever streets are forgotten, just those lines are asked about" {
  set_time_limit(120s)
  var rng = random.new(each(0..12)), text = "# Typed again\n", expected = List<Text>()
  for index, line in write_network(alderwick).lines() {
    if line.starts_with("main:") and rng.chance(0.3) and line.cut_text(", ").1 is some(places) {
      typed = if rng.chance(0.5) { places.upper_ascii() } else { places.replace(" ", "  ") }
      text.add("main: {typed}\n")
      expected.push("Line {index + 2} has “{typed.cut(',').0.words().list().join(" ")}”")
    } else {
      text.add("{line}\n")
    }
  }

  tab = open_tab("/")
  use_text(tab, text)
  asked = question(tab)
  expect expected.all(words => asked.contains(words))
  expect asked.split_text("Line ").list().size == expected.size + 1
}

test "one question has every reason to ask" {
  (tab, other) = (open_dialog(), open_tab("/"))
  other.press_in(css(".place[data-name=V1]"), "enter")
  expect becomes_true(2s, () => drawn_as(tab, "stuck_open") == ["V1"])
  tab.type("Network text", forgotten_street)
  tab.click("Use this network")
  for reason in [
    "Another tab has changed",
    "Alderwick would go",
    "Line 5 has “Lake”",
    "doesn't have V1 as stuck",
  ] {
    expect question(tab).contains(reason)
  }

  tab.click("Replace")
  expect tab.count(css("dialog")) == 0 and tab.count(css(".place")) == 4
}

test "one question gives its reasons in order, from the town that would go to a doubtful street" {
  tab = open_tab("/")
  for label in ["shut: V6", "stuck: V9", "stuck: V10"] { mark(tab, label) }
  use_text(tab, """
    title: Elms
    reservoir: Lake
    valve: V6
    valve: V9
    valve: V1, shut
    main: Lake, V6, V9
    """)
  reasons: List<Text> = [
    "Alderwick would go, and Undo can't bring it back after a reload. It can be downloaded first: open “Type, open or download…” afresh, and press Download before you change the text.",
    "This clears the burst on High Street, as if it were repaired. Some valves are out of their normal positions, so the page could then offer to open those that keep water from it.",
    "This text doesn't have V9 as stuck. Use it anyway?",
    "This text has no valve called V10, which is stuck or out of its normal position. That mark would be lost. Use it anyway?",
    "This text opens V6. Use it anyway?",
    "This text shuts V1. Use it anyway?",
    "Line 6 has “Lake” as its street, but that's a place. Is the street missing?",
  ]
  expect tab.texts(css(".room > dialog p")) == [reasons.join(" ")]
}

test "the longest question has every line, and opens at its top" {
  set_time_limit(120s)
  places = List.filled_by(500, i => "valve: V{i}, at 0 0")
  mains = List.filled_by(1000, i => "main: V499, V{i % 400}, V{i % 400 + 1 + i / 400}")
  tab = open_tab("/")
  tab.resize(360, 740)
  use_text(tab, (places + mains).join("\n"))
  expect question(tab).split_text("Line ").list().size == 1001
  expect tab.bounding_box(css(".room > dialog p")).y > 0.0
}
