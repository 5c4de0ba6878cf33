// Taps with a second finger, on a tablet.
import test_tabs { BoundingBox, BrowserTab, css, open_blank_tab, wait }
import ./audio/fake_speaker { FakeSpeaker }
import ./audio/speaker { Speaker }

with test_tabs, Speaker = FakeSpeaker()

fn open_tablet(browser: Str = "tab") -> BrowserTab {
  tab = open_blank_tab(browser: browser)
  tab.add_touch_screen()
  tab.resize(1180, 820)
  tab.set_frame_rate(4)
  tab.visit("/")
  tab
}

fn hold_g4(tab: BrowserTab) { tab.finger_down("G4", 20.0, 70.0) }
fn land(tab: BrowserTab, control: Str) { tab.finger_down(control, 12.0, 12.0, finger: 2) }
fn keys_down(tab: BrowserTab) -> List<Text> { tab.texts(css(".key.down small")) }
fn is_muted(tab: BrowserTab) -> Bool { tab.attribute("Mute Rose", "aria-pressed") == "true" }

fn tap(tab: BrowserTab, control: Str) {
  land(tab, control)
  tab.finger_up(finger: 2)
}

test "a second finger steps a speed, undoes that and holds the note" {
  tab = open_tablet()
  hold_g4(tab)
  tap(tab, "Speed Rose up")
  expect tab.value("Rose's speed") == "8/5" and keys_down(tab) == ["G4"]
  tap(tab, "Undo")
  expect tab.value("Rose's speed") == "3/2" and tab.is_disabled("Undo")
  tap(tab, "Hold the note")
  tab.finger_up()
  wait(1s)
  expect keys_down(tab) == ["G4"] and tab.texts(css(".reading")) == ["G4 392.0 Hz, on the key"]
}

test "a tap counts if the finger on the key lifts first" {
  tab = open_tablet()
  hold_g4(tab)
  land(tab, "Mute Rose")
  tab.finger_up()
  wait(30ms)
  tab.finger_up(finger: 2)
  expect is_muted(tab)
  tab.tap("Undo")
  expect not is_muted(tab) and tab.is_disabled("Undo")
}

test "a finger that slides off a button presses nothing, even if it comes back" {
  tab = open_tablet()
  hold_g4(tab)
  land(tab, "Mute Rose")
  tab.finger_move("Mute Rose", 152.0, 12.0, finger: 2)
  if each(false, true) { tab.finger_move("Mute Rose", 12.0, 12.0, finger: 2) }
  tab.finger_up(finger: 2)
  expect not is_muted(tab) and tab.is_disabled("Undo") and keys_down(tab) == ["G4"]
}

// What holds the key during a tap. A lone finger's tap is the browser's own, so that one is right.
type Company = computer_key | finger_that_stays | finger_that_leaves | finger_that_joins

fn tap_at(tab: BrowserTab, part: Str, box: BoundingBox, company: Company) {
  corner = tab.bounding_box(css(part))
  (x, y) = (box.x - corner.x + box.width / 2.0, box.y - corner.y + box.height / 2.0)

  // A dialog covers the piano, so then the other finger rests on its heading.
  (rest, down) = if part == "dialog" { ("dialog h2", 8.0) } else { (".key:nth-child(8)", 70.0) }
  if company == :computer_key { tab.key_down("g") }
  if company is :finger_that_stays | :finger_that_leaves { tab.finger_down(css(rest), 20.0, down) }
  tab.finger_down(css(part), x, y, finger: 2)
  if company == :finger_that_joins { tab.finger_down(css(rest), 20.0, down) }
  if company == :finger_that_leaves { tab.finger_up() }
  tab.finger_up(finger: 2)
  if company is :finger_that_stays | :finger_that_joins { tab.finger_up() }
  if company == :computer_key { tab.key_up("g") }
}

// Taps every control that's in `part`, last first, and returns what each tap left on the screen.
fn tap_all(tab: BrowserTab, part: Str, company: Company) -> List<Text> {
  controls = css("{part} :is(button, label, input):not(.key, [type=range], :disabled)")
  var seen = List<Text>()
  for i in reverse 0..tab.bounding_boxes(controls).size {
    tap_at(tab, part, tab.bounding_boxes(controls).get(i) else continue, company)
    focused = if tab.count(css(":focus")) == 1 { tab.name_of(css(":focus")) } else { "nothing" }
    seen.push("The focus is on {focused}, with {tab.count(css(".key.down"))} down. {tab.screen()}")
    if part != "dialog" and tab.count(css("dialog")) > 0 {
      seen.append(tap_all(tab, "dialog", company))
    }
  }

  seen
}

test "each control takes a tap just as it does from a lone finger, whichever lands or lifts first" {
  set_time_limit(120s)
  part = each(".top", ".bodies", ".sky", ".pitch", ".spectrum", ".keys")
  right = tap_all(open_tablet(), part, :computer_key)
  for company in Company.all[1..] {
    tab = open_tablet(browser: company.name)
    seen = tap_all(tab, part, company)
    for i, expected in right { expect seen[i] == expected }
    tab.close()
  }
}
