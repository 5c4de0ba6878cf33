// Finds, grabs and drags a body or a slider, for the page's tests.
import test_tabs { BrowserTab, css, open_tab }
import ./sky/grip { angle_per_stop }
import ./sky/point { Point }

// The first lesson, with its sky paused.
pub fn still_tab() -> BrowserTab {
  tab = open_tab("/")
  tab.click("Pause motion")
  tab
}

// Returns the middle of a body in the sky.
pub fn globe(tab: BrowserTab, name: Str) -> Point {
  [x, y] = ["cx", "cy"].filter_map(it => tab.attribute(css(".{name} .globe"), it)?.to_float())[..]
    else panic("a globe has a middle")
  Point { x, y }
}

pub fn speed_and_orbit(tab: BrowserTab, name: Str) -> Text {
  "{tab.value("{name}'s speed")} at {tab.value("{name}'s orbit")}"
}

pub type Pointer = mouse | finger

// A pointer that's down on `target`. It pulls away from `center`, and winds round it.
pub data Hand { pointer: Pointer, target: Text, center: Point, at: Point }

// `handle` is "sky", for Rose's globe, or a slider's label.
pub fn grab(tab: BrowserTab, pointer: Pointer, handle: Str) -> Hand {
  hand = if handle == "sky" {
    Hand { pointer, target: css("#sky"), center: globe(tab, "azure"), at: globe(tab, "rose") }
  } else {
    Hand { pointer, target: handle, center: Point { y: 8.0 }, at: Point { x: 20.0, y: 8.0 } }
  }

  if pointer == :finger {
    tab.finger_down(hand.target, hand.at.x, hand.at.y)
  } else {
    tab.point_at(hand.target, hand.at.x, hand.at.y)
    tab.pointer_down()
  }

  hand
}

pub fn Hand.radius(self) -> F64 { @center.distance_to(@at) }

pub fn Hand.move(edit self, tab: BrowserTab, to: Point) {
  @at = to
  match @pointer {
    :mouse => tab.point_at(@target, to.x, to.y)
    :finger => tab.finger_move(@target, to.x, to.y)
  }
}

// This makes a wider orbit, or moves a slider up.
pub fn Hand.pull(edit self, tab: BrowserTab, distance: F64 = 21.0) {
  @move(tab, @at.toward(@center.angle_to(@at), distance))
}

pub fn Hand.wind(edit self, tab: BrowserTab, stops: Int) {
  @move(tab, @center.toward(@center.angle_to(@at) + F64(stops) * angle_per_stop, @radius()))
}

pub fn Hand.lift(self, tab: BrowserTab) {
  if @pointer == :finger { tab.finger_up() } else { tab.pointer_up() }
}

// A phone takes over a touch like this when it turns into a scroll.
pub fn slide_until_interrupted(tab: BrowserTab, slider: Str, to: F64) {
  tab.finger_down(slider, 48.0, 8.0)
  tab.finger_move(slider, (48.0 + to) / 2.0, 8.0)
  tab.finger_move(slider, to, 8.0)
  tab.cancel_touch()
}
