// When the page asks before another network replaces the open one.
import test_tabs { BrowserTab, becomes_true, css, open_tab }
import ../testing/operator {
  choose, click_at, click_pipe, closing_list, drawn_as, question, use_text,
}

with test_tabs

fn title(tab: BrowserTab) -> Text { tab.texts(css(".network-menu span")).join("") }

test "an invented town goes without asking, until a valve is marked in it" {
  tab = open_tab("/")
  click_pipe(tab, "Dock Road, V23 to The Docks")
  for _ in 0..2 {
    choose(tab, "Invent a town")
    expect question(tab) == ""
  }

  (town, valve) = (title(tab), closing_list(tab)[0])
  tab.click("Mark stuck: {valve}")
  choose(tab, "Open the sample town")
  expect town.ends_with("minster") and question(tab).contains(town)
  tab.click("Keep it")
  expect title(tab) == town and drawn_as(tab, "stuck_open") == [valve]

  tab.reload()
  choose(tab, "Open the sample town")
  tab.click("Replace")
  expect title(tab) == "Alderwick"
  tab.click("Undo")
  expect title(tab) == town and drawn_as(tab, "stuck_open") == [valve]
}

table History          | is_own_work: Bool {
  sample               | false
  sample_repaired      | false
  sample_marked        | true
  sample_edited        | true
  blank                | false
  typed                | true
  invented             | false
  invented_repaired    | false
  invented_before_last | false
  invented_marked      | true
  invented_reloaded    | true
}

fn go_through(tab: BrowserTab, history: History) {
  if history.name.starts_with("invented") { choose(tab, "Invent a town") }
  match history {
    :sample | :invented => {}
    :sample_repaired | :invented_repaired => tab.click("Mark repaired")
    :sample_marked | :invented_marked => tab.press_in(css(".place[data-name=V1]"), "enter")
    :sample_edited => {
      tab.click("Edit network")
      tab.press_in(css(".place[data-name=V23]"), "enter")
      tab.click("Remove")
    }
    :blank => choose(tab, "Draw on a blank map")
    :typed => use_text(tab, "title: Mine\njunction: J")
    :invented_before_last => {
      choose(tab, "Invent a town")
      tab.click("Undo")
    }
    :invented_reloaded => tab.reload()
  }
}

type Way = invent | sample | blank | other_title | same_title

fn replace_by(tab: BrowserTab, way: Way) {
  match way {
    :invent => choose(tab, "Invent a town")
    :sample => choose(tab, "Open the sample town")
    :blank => choose(tab, "Draw on a blank map")
    :other_title => use_text(tab, "title: Elsewhere\ntank: T")
    :same_title => use_text(tab, "title: {title(tab)}\ntank: T")
  }
}

// What's saved, and which mode is on show.
fn state(tab: BrowserTab) -> (Text?, List<Text>) {
  (tab.stored(:local, "scenario"), tab.texts(css("[role=tab][aria-selected=true]")))
}

test "every way to open another network asks first, just when it would lose someone's work" {
  set_time_limit(120s)
  (history, way) = (each(History.all), each(Way.all))
  tab = open_tab("/")
  go_through(tab, history)
  (name, before) = (title(tab), state(tab))
  replace_by(tab, way)
  asked = question(tab)
  is_text = way is :other_title | :same_title
  loses_town = history.is_own_work and way != :same_title
  loses_mark = is_text and history is :sample_marked | :invented_marked
  expect (asked != "") == (loses_town or loses_mark)
  if asked == "" { return }

  expect (asked.contains(name) and asked.contains("can be downloaded first")) == loses_town
  expect asked.contains("no valve called V1,") == loses_mark
  tab.click(if is_text { "Keep editing" } else { "Keep it" })
  expect title(tab) == name and state(tab) == before
}

test "a yes doesn't cover what another tab did while the question was open" {
  (tab, other) = (open_tab("/"), open_tab("/"))
  tab.click("Mark stuck: V6")
  replace_by(tab, each(Way.blank, Way.other_title))
  other.click("Mark stuck: V9")
  expect becomes_true(2s, () => drawn_as(tab, "stuck_open") == ["V6", "V9"])
  tab.click("Replace")
  expect drawn_as(tab, "stuck_open") == ["V6", "V9"]
    and drawn_as(other, "stuck_open") == ["V6", "V9"]
  expect tab.is_visible("Another tab has just changed the network, so it wasn't replaced.")
}

test "text with no title line counts as having another title, even on a blank map" {
  tab = open_tab("/")
  choose(tab, "Draw on a blank map")
  tab.click("Reservoir")
  click_at(tab, 200, 300)
  choose(tab, "Type, open or download…")
  text = tab.value("Network text")
  tab.click("Use this network")
  expect tab.count(css("dialog")) == 0
  use_text(tab, text.replace("title: Untitled network", each("", "# title: Untitled network")))
  expect question(tab).contains("Untitled network would go")
}
