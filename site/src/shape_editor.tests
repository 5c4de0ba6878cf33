import test_tabs { BrowserTab, css, open_tab, wait }
import ./audio/fake_speaker { FakeSpeaker }
import ./audio/speaker { Speaker }
import ./page_steps { set_shape }

with test_tabs, Speaker = FakeSpeaker()

fn settings(tab: BrowserTab) -> List<Text> { tab.texts(css(".setting b")) }

// Returns the height of a row's small curve at some age, as a percentage of the full orbit.
fn curve_at(tab: BrowserTab, row: Int, age: F64) -> Text {
  written = tab.attribute(css(".body:nth-child({row}) .shape .played"), "points")
    else panic("the curve has points")
  for point in written.split(' ') {
    (x, some(y)) = point.cut(',') else panic("a point has two parts")
    if x.to_float() == 25.0 * age {
      return (100.0 - (y.to_float() else panic("it's a number"))).to_fixed(0)
    }
  }

  panic("the curve has no point at that age")
}

fn limited_rows(tab: BrowserTab) -> List<Text> { tab.texts(css(".body:has(.limited) h3")) }

test "a shape is opened, edited and reset by the keyboard, while the keys still play" {
  tab = open_tab("/")
  expect settings(tab).is_empty()
  tab.press_in("Rose's shape", "enter")
  expect settings(tab) == ["0.00 s", "0.50 s", "100%"]
  tab.press_in("Rose's rise", "end")
  tab.press_in("Rose's half-life", "home")
  tab.press_in("Rose's rest", "left")
  tab.key_down("a")
  expect settings(tab) == ["1.00 s", "0.02 s", "99%"] and tab.count(css(".key.down")) == 1
  expect tab.address().contains("-22-100-2-99_jade")

  tab.press_in("Reset Rose's shape", "enter")
  expect settings(tab) == ["0.00 s", "0.50 s", "100%"] and tab.address().contains("-22_jade")
  tab.click("Undo")
  expect settings(tab) == ["1.00 s", "0.02 s", "99%"]
}

test "a shape stays open while another finger plays, and its slide is one step for Undo" {
  tab = open_tab("/")
  tab.click("Rose's shape")
  tab.finger_down("Rose's rest", 200.0, 8.0)
  tab.finger_down(css("#piano"), 10.0, 70.0, finger: 2)
  tab.finger_move("Rose's rest", 150.0, 8.0)
  tab.finger_move("Rose's rest", 100.0, 8.0)
  expect tab.count(css(".key.down")) == 1 and tab.value("Rose's rest") != "100"
  tab.cancel_touch()
  expect tab.address().contains("-22-0-50-{tab.value("Rose's rest")}_jade")
  tab.click("Undo")
  expect tab.value("Rose's rest") == "100" and tab.is_disabled("Undo")
}

test "a row's curve shows its shape" {
  tab = open_tab("/?system=azure-planet-1-50_rose-moon-1-40-20-40-20")
  expect [0.04, 0.2, 1.0, 4.0].map(age => curve_at(tab, 2, age)) == ["20", "100", "40", "20"]
  expect curve_at(tab, 1, 0.04) == "100" and limited_rows(tab).is_empty()
}

test "a limited moon keeps its settings, says so, and shows the shape that's played" {
  tab = open_tab("/")
  tab.type("Lesson", "6. Clarinet")
  tab.click("Steady")
  set_shape(tab, "Rose", 0, 10, 0)
  expect limited_rows(tab) == ["Rose wobbles Azure"] and curve_at(tab, 2, 1.0) == "75"
  expect tab.is_visible("Its fall is limited to keep the pitch.")
  tab.click("Rose's shape")
  expect settings(tab) == ["0.00 s", "0.10 s", "0%"] and limited_rows(tab).size == 1

  // At speed 2 the planet is a clear note by itself.
  tab.type("Azure's speed", "2")
  tab.press("enter")
  expect limited_rows(tab).is_empty() and curve_at(tab, 2, 1.0) == "0"
}

test "a planet is limited by its root's fall, until they're a cluster" {
  tab = open_tab("/?system=azure-planet-1-20_rose-planet-2-20")
  tab.set_frame_rate(4)
  set_shape(tab, "Azure", 0, 50, 0)
  expect limited_rows(tab) == ["Rose is a planet"] and curve_at(tab, 2, 1.0) == "25"
  tab.key_down("a")
  wait(1s)
  expect tab.texts(css(".reading")) == ["C4 261.6 Hz, on the key"]
  tab.type("Rose's speed", "141/100")
  tab.press("enter")
  expect limited_rows(tab).is_empty() and curve_at(tab, 2, 1.0) == "100"
}

test "shapes change neither the verdict, the tuning, the wave nor the full bars" {
  tab = open_tab("/")
  before = tab.texts(css(".verdict p, .readout"))
  wave = tab.attribute(css(".coil"), "points")
  for name in ["Azure", "Rose", "Jade"] { set_shape(tab, name, 30, 2, 0) }
  expect tab.texts(css(".verdict p, .readout")) == before
  expect tab.attribute(css(".coil"), "points") == wave
}

test "a body that's added has the default shape, whatever its name last had" {
  tab = open_tab("/?system=azure-planet-1-50_rose-moon-1-40-20-30-25")
  tab.click("Remove Rose")
  tab.click("Add a planet")
  tab.click("Rose's shape")
  expect settings(tab) == ["0.00 s", "0.50 s", "100%"]
}
