// Steps and readings that the page tests share.
import test_tabs { BrowserTab, css }

pub fn click_place(tab: BrowserTab, name: Str) {
  tab.click(css(".place[data-name=\"{name}\"] .target"))
}

pub fn click_pipe(tab: BrowserTab, name: Str) {
  tab.click(css(".pipe[aria-label=\"{name}\"] .target"))
}

pub fn closing_list(tab: BrowserTab) -> List<Text> { tab.texts(css(".closing .tag")) }
pub fn dry_list(tab: BrowserTab) -> List<Text> { tab.texts(css(".rows.dry b")) }
pub fn totals(tab: BrowserTab) -> List<Text> { tab.texts(css(".totals dd")) }

// The names of the places that the map draws in a certain way.
pub fn drawn_as(tab: BrowserTab, look: Str) -> List<Text> {
  tab.texts(css(".place[data-look={look}] .name"))
}

pub fn pipe_look(tab: BrowserTab, name: Str) -> Text {
  tab.attribute(css(".pipe[aria-label=\"{name}\"]"), "data-look") else "none"
}
