// Steps and readings that the page's tests share. pointers.tests has those for dragging, and
// audio/fake_speaker.tests has those for listening.
import test_tabs { BrowserTab, css, open_blank_tab }

pub fn open_tablet(browser: Str = "tab") -> BrowserTab {
  tab = open_blank_tab(browser: browser)
  tab.add_touch_screen()
  tab.resize(1180, 820)
  tab.set_frame_rate(4)
  tab.visit("/")
  tab
}

pub fn set_shape(tab: BrowserTab, name: Str, rise: Int, half_life: Int, rest: Int) {
  tab.click("{name}'s shape")
  tab.type("{name}'s rise", "{rise}")
  tab.type("{name}'s half-life", "{half_life}")
  tab.type("{name}'s rest", "{rest}")
  tab.click("{name}'s shape")
}

// Returns the names of the bodies whose rows match a selector.
pub fn names(tab: BrowserTab, rows: Str) -> List<Text> {
  tab.texts(css("{rows} h3")).map(it => "{it.cut(' ').0}")
}

pub fn muted(tab: BrowserTab) -> List<Text> { names(tab, ".body:has([aria-pressed=true])") }

// Chooses Moment, at this time since the strike.
pub fn freeze(tab: BrowserTab, hundredths: Int) {
  tab.click("Moment")
  tab.type("Time since the strike", "{hundredths}")
}

// Returns each listed overtone, as in "×1 12.9%".
pub fn listed(tab: BrowserTab) -> List<Text> {
  tab.click("List them")
  ratios = tab.texts(css("tbody tr > :first-child")).filter(it => it.starts_with("×"))
  percents = tab.texts(css("tbody tr > :last-child"))
  tab.click("Close")
  List.filled_by(ratios.size, i => "{ratios[i]} {percents[i]}")
}

// Returns the chart's heading.
pub fn heading(tab: BrowserTab) -> Text { tab.texts(css("#spectrum-title"))[0] }

// Copies a link, and returns it as an address that a tab can open.
pub fn copied_link(tab: BrowserTab) -> Text {
  tab.click("Copy a link")
  "/?{tab.copied()?.cut('?').1 else panic("the link has a query")}"
}
