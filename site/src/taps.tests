// Taps with a second finger, on a tablet.
import test_tabs { BrowserTab, css, open_blank_tab, wait }
import ./audio/fake_speaker { FakeSpeaker }
import ./audio/speaker { Speaker }

with test_tabs, Speaker = FakeSpeaker()

fn open_tablet(browser: Str = "tab") -> BrowserTab {
  tab = open_blank_tab(browser: browser)
  tab.add_touch_screen()
  tab.resize(1180, 820)
  tab.set_frame_rate(4)
  tab.visit("/")
  tab
}

fn hold_g4(tab: BrowserTab) { tab.finger_down("G4", 20.0, 70.0) }
fn land(tab: BrowserTab, control: Str) { tab.finger_down(control, 12.0, 12.0, finger: 2) }
fn keys_down(tab: BrowserTab) -> List<Text> { tab.texts(css(".key.down small")) }
fn is_muted(tab: BrowserTab) -> Bool { tab.attribute("Mute Rose", "aria-pressed") == "true" }

fn tap(tab: BrowserTab, control: Str) {
  land(tab, control)
  tab.finger_up(finger: 2)
}

test "a second finger steps a speed, undoes that and holds the note" {
  tab = open_tablet()
  hold_g4(tab)
  tap(tab, "Speed Rose up")
  expect tab.value("Rose's speed") == "8/5" and keys_down(tab) == ["G4"]
  tap(tab, "Undo")
  expect tab.value("Rose's speed") == "3/2" and tab.is_disabled("Undo")
  tap(tab, "Hold the note")
  tab.finger_up()
  wait(1s)
  expect keys_down(tab) == ["G4"] and tab.texts(css(".reading")) == ["G4 392.0 Hz, on the key"]
}

test "a tap counts if the finger on the key lifts first" {
  tab = open_tablet()
  hold_g4(tab)
  land(tab, "Mute Rose")
  tab.finger_up()
  wait(30ms)
  tab.finger_up(finger: 2)
  expect is_muted(tab)
  tab.tap("Undo")
  expect not is_muted(tab) and tab.is_disabled("Undo")
}

test "a finger that slides off a button presses nothing, even if it comes back" {
  tab = open_tablet()
  hold_g4(tab)
  land(tab, "Mute Rose")
  tab.finger_move("Mute Rose", 152.0, 12.0, finger: 2)
  if each(false, true) { tab.finger_move("Mute Rose", 12.0, 12.0, finger: 2) }
  tab.finger_up(finger: 2)
  expect not is_muted(tab) and tab.is_disabled("Undo") and keys_down(tab) == ["G4"]
}
