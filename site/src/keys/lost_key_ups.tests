import test_tabs { css, open_tab, wait }
import ../audio/fake_speaker { FakeSpeaker, played }
import ../audio/speaker { Speaker }

with test_tabs, Speaker = FakeSpeaker()

test "Command lets go of the keys, but not of a note that's held by the latch" {
  tab = open_tab("/")
  tab.set_frame_rate(4)
  tab.key_down("a")
  wait(500ms)
  tab.key_down("meta")
  expect tab.count(css(".key.down")) == 0
  wait(1s)
  expect tab.texts(css(".reading")) == ["Play a key, and it listens to the real sound."]
  tab.key_up("a")
  tab.key_up("meta")

  tab.press("q")
  tab.key_down("g")
  tab.key_down("meta")
  wait(1s)
  expect tab.texts(css(".key.down small")) == ["G4"]
  expect tab.texts(css(".reading")) == ["G4 392.0 Hz, on the key"]
}

test "leaving the window lets go of the keys" {
  tab = open_tab("/")
  tab.key_down("a")
  tab.hide()
  expect played() == "+C4 -C4"
}

test "a key that comes up while the help is open doesn't stick" {
  tab = open_tab("/")
  tab.key_down("a")
  tab.click("How it works")
  expect tab.is_visible("Planets are heard.")
  tab.key_up("a")
  tab.press("escape")
  expect not tab.is_visible("Planets are heard.") and played() == "+C4 -C4"
}

test "the browser's menu lets go of the computer's keys, and of nothing else" {
  tab = open_tab("/")
  tab.key_down("a")
  tab.finger_down("G4", 20.0, 70.0)

  // The piano has no menu.
  tab.right_click("E4")
  expect played() == "+C4 +G4"
  in_help = each(false, true)
  if in_help { tab.press_in("How it works", "enter") }
  tab.right_click(css(if in_help { "dialog h2" } else { "h1" }))
  expect played() == "+C4 +G4 -C4"
}
