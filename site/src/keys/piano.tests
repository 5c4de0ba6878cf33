import random
import test_tabs { BrowserTab, css, open_tab, wait }
import ../audio/fake_speaker { FakeSpeaker }
import ../audio/speaker { Speaker }

with test_tabs, Speaker = FakeSpeaker()

// All that the speaker has been asked to play, as in "+C4 -C4".
fn played() -> Text {
  Speaker.send.calls
    .filter_map(call => match call.args.message {
      :press(hertz, _) => some("+{notes.name(notes.nearest(hertz).note)}")
      :release(hertz) => some("-{notes.name(notes.nearest(hertz).note)}")
      :load(_) => none
    })
    .join(" ")
}

test "the computer's keys play a chord, and a repeat doesn't strike again" {
  tab = open_tab("/")
  tab.key_down("a")
  tab.key_down("t")
  tab.key_repeat("t")
  expect tab.texts(css(".key.down b")) == ["A", "T"]
  tab.key_up("a")
  tab.key_up("t")
  tab.press("ctrl+s")
  expect played() == "+C4 +F♯4 -C4 -F♯4"
}

test "a key that's held through a change of octave ends the note that it began" {
  tab = open_tab("/")
  tab.key_down("h")
  for _ in 0..5 { tab.press("z") }
  tab.key_up("h")
  tab.press("h")
  expect played() == "+A4 -A4 +A2 -A2" and tab.is_disabled("Octave down")
}

test "the latch keeps the last note, and tolls it if it's struck" {
  tab = open_tab("/")
  tab.set_frame_rate(4)
  tab.click("Hold the note")
  tab.press("s")
  wait(3s)
  expect played() == "+C4 -C4 +D4"
  tab.click("Struck")
  wait(3s)
  tab.press("q")
  wait(3s)
  expect played() == "+C4 -C4 +D4 +D4 +D4 -D4"
}

test "a pointer slides over the keys, and a note lasts until both hands leave it" {
  tab = open_tab("/")
  white = tab.bounding_box(css("#piano")).width / 10.0
  tab.key_down("a")
  tab.point_at(css("#piano"), 0.9 * white, 75.0)
  tab.pointer_down()
  tab.point_at(css("#piano"), 0.9 * white, 20.0)
  tab.point_at(css("#piano"), -80.0, -200.0)
  tab.pointer_up()
  tab.key_up("a")
  expect played() == "+C4 +C4 +C♯4 -C♯4 -C4"
}

test "the piano plays from a speed's field, and Enter plays a focused key" {
  tab = open_tab("/")
  tab.press_in("Rose's speed", "d")
  expect tab.value("Rose's speed") == "3/2"
  tab.press_in("G4", "enter")
  wait(1s)
  expect played() == "+E4 -E4 +G4 -G4"
}

test "leaving the window lets go of the keys" {
  tab = open_tab("/")
  tab.key_down("a")
  tab.hide()
  expect played() == "+C4 -C4"
}

test "a key that comes up while the help is open doesn't stick" {
  tab = open_tab("/")
  tab.key_down("a")
  tab.click("How it works")
  expect tab.is_visible("Planets are heard.")
  tab.key_up("a")
  tab.press("escape")
  expect not tab.is_visible("Planets are heard.") and played() == "+C4 -C4"
}

test "a latched note moves with the octave" {
  tab = open_tab("/")
  tab.click("Hold the note")
  tab.click("Octave down")
  expect played() == "+C4 -C4 +C3" and tab.is_visible("Predicted for C3")
}

const mellows = "The overtones start at the bars, and mellow as they fade."
const keeps_its_moons = "The moons fade little or not at all, so as to keep the pitch."
const has_no_moon = "No moon sounds, so there's nothing to mellow as it fades."

test "the line under the touches says how each lesson fades when it's struck" {
  tab = open_tab("/")
  for lesson, expected in [
    keeps_its_moons, has_no_moon, keeps_its_moons, mellows, mellows,
    keeps_its_moons, keeps_its_moons, mellows, mellows, mellows,
  ] {
    if lesson > 0 { tab.click("Next lesson") }
    tab.click("Struck")
    expect tab.texts(css(".side p")) == [expected]
  }
}

test "the line under the touches follows an edit, and not the retuning switch" {
  tab = open_tab("/?system=azure-planet-1-2_rose-planet-4-45_jade-moon-1-20&touch=struck")
  tab.click("Retune clear notes to the keys")
  expect tab.is_visible(keeps_its_moons)
  tab.type("Azure's orbit", "10")
  expect tab.is_visible(mellows)
  tab.type("Rose's orbit", "0")
  expect tab.is_visible(has_no_moon)
}

test "fading changes neither the verdict, the tuning nor the bars" {
  tab = open_tab("/")
  tab.set_frame_rate(4)
  tab.type("Lesson", "6. Clarinet")
  tab.click("List them")
  predicted = tab.texts(css(".verdict p, tbody tr"))
  tab.press("escape")
  tab.click("Struck")
  tab.key_down("a")
  wait(3s)
  tab.click("List them")
  expect tab.texts(css(".verdict p, tbody tr")) == predicted
  expect tab.value("Rose's orbit") == "20" and predicted.size > 5
}

test "Enter strikes a focused key each time, and lets go 0.6 seconds after the last" {
  tab = open_tab("/")
  for _ in 0..3 {
    tab.press_in("G4", "enter")
    wait(300ms)
  }

  wait(290ms)
  expect played() == "+G4 -G4 +G4 -G4 +G4"
  wait(20ms)
  expect played() == "+G4 -G4 +G4 -G4 +G4 -G4"
}

test "Enter strikes once, for 0.6 seconds, however long it's held" {
  tab = open_tab("/")
  tab.focus("G4")
  tab.key_down("enter")
  for _ in 0..20 {
    wait(100ms)
    tab.key_repeat("enter")
  }

  expect played() == "+G4 -G4"
}

type Way = letter | pointer | enter | space

fn play(tab: BrowserTab, way: Way, note: Str, letter: Str) {
  match way {
    :letter => tab.press(letter)
    :pointer => tab.click(note)
    :enter => tab.press_in(note, "enter")
    :space => tab.press_in(note, "space")
  }
}

test "however a key is played, and however soon again, each press strikes it once" {
  set_time_limit(120s)
  tab = open_tab("/")
  tab.set_frame_rate(4)
  is_latched = each(false, true)
  if is_latched { tab.press("q") }
  var dice = random.new(1)
  for _ in 0..60 {
    (note, letter) = if dice.below(4) == 0 { ("A4", "h") } else { ("G4", "g") }
    earlier = played().size
    play(tab, Way.all[dice.below(Way.all.size)], note, letter)
    expect played()[earlier..].words().list().filter(it => it.starts_with("+")) == ["+{note}"]
    wait([0ms, 100ms, 300ms, 700ms][dice.below(4)])
  }

  wait(700ms)
  expect tab.count(css(".key.down")) == if is_latched { 1 } else { 0 }
}
