import random
import test_tabs { BrowserTab, css, open_blank_tab, open_tab, wait }
import ../audio/fake_speaker { FakeSpeaker, played }
import ../audio/speaker { Speaker }

with test_tabs, Speaker = FakeSpeaker()

test "a pointer slides over the keys, and a note lasts until both hands leave it" {
  tab = open_tab("/")
  white = tab.bounding_box(css("#piano")).width / 10.0
  tab.key_down("a")
  tab.point_at(css("#piano"), 0.9 * white, 75.0)
  tab.pointer_down()
  tab.point_at(css("#piano"), 0.9 * white, 20.0)
  tab.point_at(css("#piano"), -80.0, -200.0)
  tab.pointer_up()
  tab.key_up("a")
  expect played() == "+C4 +C4 +C♯4 -C♯4 -C4"
}

const mellows = "The overtones start at the bars, and mellow as they fade."
const keeps_its_moons = "The moons fade little or not at all, so as to keep the pitch."
const has_no_moon = "No moon sounds, so there's nothing to mellow as it fades."

test "the line under the touches says how each lesson fades when it's struck" {
  tab = open_tab("/")
  for lesson, expected in [
    keeps_its_moons, has_no_moon, keeps_its_moons, mellows, mellows,
    keeps_its_moons, keeps_its_moons, mellows, mellows, mellows, follows_curves,
  ] {
    if lesson > 0 { tab.click("Next lesson") }
    tab.click("Struck")
    expect tab.texts(css(".side p")) == [expected]
  }
}

test "the line under the touches follows an edit, and not the retuning switch" {
  tab = open_tab("/?system=azure-planet-1-2_rose-planet-4-45_jade-moon-1-20&touch=struck")
  tab.click("Retune clear notes to the keys")
  expect tab.is_visible(keeps_its_moons)
  tab.type("Azure's orbit", "10")
  expect tab.is_visible(mellows)
  tab.type("Rose's orbit", "0")
  expect tab.is_visible(has_no_moon)
}

test "fading changes neither the verdict, the tuning nor the bars" {
  tab = open_tab("/")
  tab.set_frame_rate(4)
  tab.type("Lesson", "6. Clarinet")
  tab.click("List them")
  predicted = tab.texts(css(".verdict p, tbody tr"))
  tab.press("escape")
  tab.click("Struck")
  tab.key_down("a")
  wait(3s)
  tab.click("List them")
  expect tab.texts(css(".verdict p, tbody tr")) == predicted
  expect tab.value("Rose's orbit") == "20" and predicted.size > 5
}

test "Enter strikes a focused key each time, and lets go 0.6 seconds after the last" {
  tab = open_tab("/")
  for _ in 0..3 {
    tab.press_in("G4", "enter")
    wait(300ms)
  }

  wait(290ms)
  expect played() == "+G4 -G4 +G4 -G4 +G4"
  wait(20ms)
  expect played() == "+G4 -G4 +G4 -G4 +G4 -G4"
}

test "Enter strikes once, for 0.6 seconds, however long it's held" {
  tab = open_tab("/")
  tab.focus("G4")
  tab.key_down("enter")
  for _ in 0..20 {
    wait(100ms)
    tab.key_repeat("enter")
  }

  expect played() == "+G4 -G4"
}

type Way = letter | pointer | enter | space

fn play(tab: BrowserTab, way: Way, note: Str, letter: Str) {
  match way {
    :letter => tab.press(letter)
    :pointer => tab.click(note)
    :enter => tab.press_in(note, "enter")
    :space => tab.press_in(note, "space")
  }
}

test "however a key is played, and however soon again, each press strikes it once" {
  set_time_limit(120s)
  tab = open_tab("/")
  tab.set_frame_rate(4)
  is_latched = each(false, true)
  if is_latched { tab.press("q") }
  var dice = random.new(1)
  for _ in 0..60 {
    (note, letter) = if dice.below(4) == 0 { ("A4", "h") } else { ("G4", "g") }
    earlier = played().size
    play(tab, Way.all[dice.below(Way.all.size)], note, letter)
    expect played()[earlier..].words().list().filter(it => it.starts_with("+")) == ["+{note}"]
    wait([0ms, 100ms, 300ms, 700ms][dice.below(4)])
  }

  wait(700ms)
  expect tab.count(css(".key.down")) == if is_latched { 1 } else { 0 }
}

const follows_curves = "Each body follows its curve as the note fades."

test "the line under the touches allows for shapes" {
  (system, touch, expected) = each(
    ("azure-planet-1-45-0-20-0", "steady", "The note changes as each body follows its curve."),
    (
      "azure-planet-1-45-0-20-0",
      "blown",
      "The note swells as it speaks, and each body follows its curve.",
    ),
    ("azure-planet-1-20_rose-planet-2-20-0-20-0", "struck", follows_curves),
    ("azure-planet-1-45_rose-moon-1-20-50-50-100", "struck", follows_curves),
    ("azure-planet-1-45_rose-moon-1-20-0-5-0", "struck", mellows),
    (
      "azure-planet-3-45_rose-moon-2-50-0-5-0",
      "struck",
      "Each body follows its curve as the note fades, but no index sinks below 1.5.",
    ),
  )
  expect open_tab("/?system={system}&touch={touch}").texts(css(".side p")) == [expected]
}

test "a finger's note carries on through a change of octave, until the finger moves" {
  tab = open_blank_tab()
  tab.add_touch_screen()
  tab.resize(1180, 820)
  tab.set_frame_rate(4)
  tab.visit("/")
  tab.tap("G4")
  wait(1s)
  tab.finger_down("G4", 20.0, 75.0)
  tab.press("x")
  wait(500ms)
  expect tab.texts(css(".reading")) == ["G4 392.0 Hz, on the key"]
  tab.finger_move("G5", 20.0, 57.0)
  wait(500ms)
  expect tab.texts(css(".reading")) == ["G5 784.0 Hz, on the key"]
  tab.finger_up()
  expect played() == "+G4 -G4 +G4 -G4 +G5 -G5"
}
