import random
import test_tabs { BrowserTab, css, open_tab, wait }
import ../audio/fake_speaker { FakeSpeaker, played }
import ../audio/speaker { Speaker }
import ../page_steps { open_tablet }

with test_tabs, Speaker = FakeSpeaker()

test "a pointer slides over the keys, and a note lasts until both hands leave it" {
  tab = open_tab("/")
  white = tab.bounding_box(css("#piano")).width / 10.0
  tab.key_down("a")
  tab.point_at(css("#piano"), 0.9 * white, 75.0)
  tab.pointer_down()
  tab.point_at(css("#piano"), 0.9 * white, 20.0)
  tab.point_at(css("#piano"), -80.0, -200.0)
  tab.pointer_up()
  tab.key_up("a")
  expect played() == "+C4 +C4 +C♯4 -C♯4 -C4"
}

test "fading changes neither the verdict, the tuning nor the bars" {
  tab = open_tab("/")
  tab.set_frame_rate(4)
  tab.type("Lesson", "6. Clarinet")
  tab.click("List them")
  predicted = tab.texts(css(".verdict p, tbody tr"))
  tab.press("escape")
  tab.click("Struck")
  tab.key_down("a")
  wait(3s)
  tab.click("List them")
  expect tab.texts(css(".verdict p, tbody tr")) == predicted
  expect tab.value("Rose's orbit") == "20" and predicted.size > 5
}

test "Enter strikes a focused key each time, and lets go 0.6 seconds after the last" {
  tab = open_tab("/")
  for _ in 0..3 {
    tab.press_in("G4", "enter")
    wait(300ms)
  }

  wait(290ms)
  expect played() == "+G4 -G4 +G4 -G4 +G4"
  wait(20ms)
  expect played() == "+G4 -G4 +G4 -G4 +G4 -G4"
}

test "Enter strikes once, for 0.6 seconds, however long it's held" {
  tab = open_tab("/")
  tab.focus("G4")
  tab.key_down("enter")
  for _ in 0..20 {
    wait(100ms)
    tab.key_repeat("enter")
  }

  expect played() == "+G4 -G4"
}

type Way = letter | pointer | enter | space

fn play(tab: BrowserTab, way: Way, note: Str, letter: Str) {
  match way {
    :letter => tab.press(letter)
    :pointer => tab.click(note)
    :enter => tab.press_in(note, "enter")
    :space => tab.press_in(note, "space")
  }
}

test "however a key is played, and however soon again, each press strikes it once" {
  set_time_limit(120s)
  tab = open_tab("/")
  tab.set_frame_rate(4)
  is_latched = each(false, true)
  if is_latched { tab.press("q") }
  var dice = random.new(1)
  for _ in 0..60 {
    (note, letter) = if dice.below(4) == 0 { ("A4", "h") } else { ("G4", "g") }
    earlier = played().size
    play(tab, Way.all[dice.below(Way.all.size)], note, letter)
    expect played()[earlier..].words().list().filter(it => it.starts_with("+")) == ["+{note}"]
    wait([0ms, 100ms, 300ms, 700ms][dice.below(4)])
  }

  wait(700ms)
  expect tab.count(css(".key.down")) == if is_latched { 1 } else { 0 }
}

test "a finger's note carries on through a change of octave, until the finger moves" {
  tab = open_tablet()
  tab.tap("G4")
  wait(1s)
  tab.finger_down("G4", 20.0, 75.0)
  tab.press("x")
  wait(500ms)
  expect tab.texts(css(".reading")) == ["G4 392.0 Hz, on the key"]
  tab.finger_move("G5", 20.0, 57.0)
  wait(500ms)
  expect tab.texts(css(".reading")) == ["G5 784.0 Hz, on the key"]
  tab.finger_up()
  expect played() == "+G4 -G4 +G4 -G4 +G5 -G5"
}
