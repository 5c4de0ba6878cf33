// Links and reloads. address.tests has Back and Forward.
import test_tabs { BrowserTab, css, open_tab, wait }
import ./page_steps { copied_link }
import ./pointers { slide_until_interrupted }

with test_tabs

test "the sound outlasts a reload, and its link gives a friend the same one" {
  tab = open_tab("/")
  tab.click("Slow Rose down")
  wait(1s)
  tab.reload()
  tab.click("Blown")
  tab.click("Retune clear notes to the keys")

  friend = open_tab(copied_link(tab), browser: "friend")
  expect friend.texts(css(".orbiter text")) == ["×1", "×7/5", "×3"]
  expect friend.value("Rose's orbit") == "22"
    and friend.attribute("Blown", "aria-pressed") == "true"
  expect not friend.is_checked("Retune clear notes to the keys")
  friend.click("Next lesson")
  expect friend.value("Rose's speed") == "3/2"
}

test "a damaged link says so, and opens the first lesson" {
  tab = open_tab("/?system=azure-planet-2-40_rose-mo")
  expect tab.is_visible("That link's system couldn't be read, so this is the first lesson.")
  expect tab.value("Azure's speed") == "1"
}

test "a link with an unknown touch or switch, or the wrong lesson, opens without a warning" {
  tab = open_tab(
    "/?system=azure-planet-1-50_rose-moon-7/5-46&touch=plucked&retune=maybe&lesson=gong"
  )
  expect not tab.is_visible("That link's system couldn't be read, so this is the first lesson.")
  expect tab.value("Lesson") == "bell" and tab.attribute("Steady", "aria-pressed") == "true"
  expect tab.is_checked("Retune clear notes to the keys") and tab.is_visible("A bell-like cluster")
}

test "an edit outlasts a reload that comes straight after it" {
  tab = open_tab("/")
  tab.click("Add a planet")
  tab.reload()
  expect tab.count(css(".body")) == 4
}

// All that decides the sound, as it's shown.
fn shown(tab: BrowserTab) -> List<Text> {
  tab.texts(css(".body h3, .amount, .orbiter text, .segmented [aria-pressed=true]"))
    + ["{tab.is_checked("Retune clear notes to the keys")}"]
}

fn make_edit(tab: BrowserTab, kind: Int) {
  match kind {
    0 => tab.click("Add a planet")
    1 => tab.click("Remove Jade")
    2 => tab.click("Speed Rose up")
    3 => tab.press_in("Rose's orbit", "right")
    4 => slide_until_interrupted(tab, "Azure's orbit", 20.0)
    5 => tab.click("Struck")
    6 => tab.click("Retune clear notes to the keys")
    7 => tab.click("Next lesson")
    else => tab.click("Undo")
  }
}

test "the moment that any edit is made, a link and a reload both give what's on the screen" {
  set_time_limit(120s)
  tab = open_tab("/")
  tab.set_frame_rate(4)
  tab.click("Slow Jade down")
  before = shown(tab)
  make_edit(tab, each(0..=8))
  after = shown(tab)
  expect after != before

  if each(true, false) { tab.reload() } else { tab.visit(copied_link(tab)) }
  expect shown(tab) == after
}
