// Taps with a second finger, on a tablet.
import test_tabs { BoundingBox, BrowserTab, css, open_tab, wait }
import ./audio/fake_speaker { FakeSpeaker }
import ./audio/speaker { Speaker }
import ./page_steps { muted, open_tablet }

with test_tabs, Speaker = FakeSpeaker()

fn hold_g4(tab: BrowserTab) { tab.finger_down(css(".key:nth-child(8)"), 20.0, 70.0) }
fn land(tab: BrowserTab, control: Str) { tab.finger_down(control, 12.0, 12.0, finger: 2) }
fn keys_down(tab: BrowserTab) -> List<Text> { tab.texts(css(".key.down small")) }

fn tap(tab: BrowserTab, control: Str) {
  land(tab, control)
  tab.finger_up(finger: 2)
}

test "a second finger steps a speed, undoes that and holds the note" {
  tab = open_tablet()
  hold_g4(tab)
  tap(tab, "Speed Rose up")
  expect tab.value("Rose's speed") == "8/5" and keys_down(tab) == ["G4"]
  tap(tab, "Undo")
  expect tab.value("Rose's speed") == "3/2" and tab.is_disabled("Undo")
  tap(tab, "Hold the note")
  tab.finger_up()
  wait(1s)
  expect keys_down(tab) == ["G4"] and tab.texts(css(".reading")) == ["G4 392.0 Hz, on the key"]
}

test "a tap counts if the finger on the key lifts first" {
  tab = open_tablet()
  hold_g4(tab)
  land(tab, "Mute Rose")
  tab.finger_up()
  wait(30ms)
  tab.finger_up(finger: 2)
  expect muted(tab) == ["Rose"]
  tab.tap("Undo")
  expect muted(tab).is_empty() and tab.is_disabled("Undo")
}

test "a finger that slides off a button presses nothing, even if it comes back" {
  tab = open_tablet()
  hold_g4(tab)
  land(tab, "Mute Rose")
  tab.finger_move("Mute Rose", 152.0, 12.0, finger: 2)
  if each(false, true) { tab.finger_move("Mute Rose", 12.0, 12.0, finger: 2) }
  tab.finger_up(finger: 2)
  expect muted(tab).is_empty() and tab.is_disabled("Undo") and keys_down(tab) == ["G4"]
}

test "each tap counts once, whether a finger, the mouse or nothing is holding a key" {
  tab = open_tab("/")
  tab.set_frame_rate(4)
  tab.finger_down(css("#piano"), 10.0, 70.0)
  tab.finger_down("Mute Rose", 8.0, 8.0, finger: 2)
  tab.finger_up(finger: 2)
  expect muted(tab) == ["Rose"] and tab.count(css(".key.down")) == 1
  tab.press_in("Mute Rose", "enter")
  expect muted(tab).is_empty()
  tab.finger_up()
  tab.tap("Mute Rose")
  expect muted(tab) == ["Rose"]

  tab.point_at(css("#piano"), 10.0, 70.0)
  tab.pointer_down()
  tab.tap("Mute Rose")
  expect muted(tab).is_empty()
}

// What holds the key during a tap, and when it does.
type Holder = computer_key | finger
type Order = throughout | lifts_first | lands_second

fn land_in(tab: BrowserTab, part: Str, box: BoundingBox) {
  corner = tab.bounding_box(css(part))
  (x, y) = (box.x - corner.x + box.width / 2.0, box.y - corner.y + box.height / 2.0)
  tab.finger_down(css(part), x, y, finger: 2)
}

fn hold(tab: BrowserTab, holder: Holder) {
  if holder == :finger { hold_g4(tab) } else { tab.key_down("g") }
}

fn let_go(tab: BrowserTab, holder: Holder) {
  if holder == :finger { tab.finger_up() } else { tab.key_up("g") }
}

fn seen(tab: BrowserTab) -> Text {
  focused = if tab.count(css(":focus")) == 1 { tab.name_of(css(":focus")) } else { "nothing" }
  "The focus is on {focused}, with {tab.count(css(".key.down"))} down. {tab.screen()}"
}

fn controls_in(part: Str) -> Text {
  css("{part} :is(button, label, input):not(.key, [type=range], :has(select), :disabled)")
}

// Taps every control that's in `part`, last first, and returns what each tap left on the screen.
fn tap_all(part: Str, holder: Holder, order: Order) -> List<Text> {
  tab = open_tablet(browser: holder.name)
  var screens = List<Text>()
  for i in reverse 0..tab.bounding_boxes(controls_in(part)).size {
    box = tab.bounding_boxes(controls_in(part)).get(i) else continue
    if order != :lands_second { hold(tab, holder) }
    land_in(tab, part, box)
    if order == :lands_second { hold(tab, holder) }
    if order == :lifts_first { let_go(tab, holder) }
    tab.finger_up(finger: 2)
    if order != :lifts_first { let_go(tab, holder) }
    screens.push(seen(tab))
    if tab.count(css("dialog")) > 0 { tab.press("escape") }
  }

  tab.close()
  screens
}

// Beside a computer's key the finger is alone, so the browser's own click says what's right.
test "each control takes a tap just as it does from a lone finger, whichever lands or lifts first" {
  set_time_limit(120s)
  part = each(".top", ".bodies", ".sky", ".pitch", ".spectrum", ".keys")
  order = each(Order.throughout, Order.lifts_first, Order.lands_second)
  (right, screens) = (tap_all(part, :computer_key, order), tap_all(part, :finger, order))
  for i, expected in right { expect screens[i] == expected }
}

// A dialog covers the piano, so here the key is held from before it opens.
test "so does each control in a dialog" {
  set_time_limit(120s)
  opener = each("How it works", "List them")
  (lone, crowded) = (open_tablet(), open_tablet(browser: "crowded"))
  lone.key_down("g")
  hold_g4(crowded)
  for tab in [lone, crowded] { tap(tab, opener) }
  for i in reverse 0..lone.bounding_boxes(controls_in("dialog")).size {
    for tab in [lone, crowded] {
      tab.scroll_by(css("dialog"), 0.0, tab.bounding_boxes(controls_in("dialog"))[i].y - 400.0)
      land_in(tab, "dialog", tab.bounding_boxes(controls_in("dialog"))[i])
      tab.finger_up(finger: 2)
    }

    expect seen(crowded) == seen(lone)
  }

  expect crowded.count(css("dialog")) == 0
}

test "a second finger's tap outside a dialog closes it, and the key lasts as long as its finger" {
  tab = open_tablet()
  hold_g4(tab)
  tap(tab, "How it works")
  expect tab.count(css("dialog")) == 1 and keys_down(tab) == ["G4"]
  if each(false, true) {
    tab.finger_down(css("dialog"), -100.0, 100.0, finger: 2)
    tab.finger_up(finger: 2)
    expect tab.count(css("dialog")) == 0 and keys_down(tab) == ["G4"]
  }

  tab.finger_up()
  expect keys_down(tab).is_empty()
}

test "a second finger's tap accepts a speed that's been typed, and may wobble" {
  tab = open_tablet()
  tab.type("Rose's speed", "7/5")
  hold_g4(tab)
  land(tab, "Struck")
  tab.finger_move("Struck", 18.0, 16.0, finger: 2)
  tab.finger_up(finger: 2)
  expect tab.address().contains("rose-moon-7%2F5-22") and tab.address().contains("touch=struck")
}

test "a finger that scrolls the page, or is interrupted, presses nothing" {
  tab = open_tablet()
  tab.resize(390, 800)
  before = tab.bounding_box(css("h1")).y
  tab.finger_down("Next lesson", 12.0, 30.0)
  tab.finger_move("Next lesson", 12.0, -40.0)
  tab.finger_up()
  expect tab.bounding_box(css("h1")).y < before
  hold_g4(tab)
  land(tab, "Pause motion")
  tab.cancel_touch()
  expect tab.value("Lesson") == "welcome" and tab.is_visible("Pause motion")
}
