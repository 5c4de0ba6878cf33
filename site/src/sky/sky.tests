import test_tabs { BrowserTab, css, open_blank_tab, open_tab, wait }

with test_tabs

fn position(tab: BrowserTab, name: Str) -> Point {
  globe = css(".{name} .globe")
  Point { x: number(tab.attribute(globe, "cx")), y: number(tab.attribute(globe, "cy")) }
}

fn number(attribute: Text?) -> F64 { attribute?.to_float() else panic("it should be a number") }

// The angles of the first system's planet, moon and moonlet, each about what it orbits.
fn degrees(tab: BrowserTab) -> List<F64> {
  chain = [Point {}, position(tab, "azure"), position(tab, "rose"), position(tab, "jade")]
  List.filled_by(3, i => chain[i].angle_to(chain[i + 1]).to_degrees())
}

test "each body goes round its parent at its own speed, until it's paused" {
  tab = open_tab("/")
  expect tab.texts(css(".orbiter text")) == ["×1", "×3/2", "×3"]
  before = degrees(tab)
  wait(2s)
  tab.click("Pause motion")
  after = degrees(tab)
  for i, turned in [30.0, 45.0, 90.0] {
    expect (after[i] - before[i]).floor_mod(360.0).is_near(turned, 2.0)
  }

  wait(1s)
  expect degrees(tab) == after
}

test "if the browser asks for reduced motion, the bodies start still" {
  tab = open_blank_tab()
  tab.set_reduced_motion(true)
  tab.visit("/")
  before = degrees(tab)
  wait(1s)
  expect degrees(tab) == before
  tab.click("Resume motion")
  wait(1s)
  expect (degrees(tab)[0] - before[0]).is_near(15.0, 2.0)
}

fn still_tab() -> BrowserTab {
  tab = open_tab("/")
  tab.click("Pause motion")
  tab
}

fn point_at(tab: BrowserTab, at: Point) { tab.point_at(css("#sky"), at.x, at.y) }

fn settings(tab: BrowserTab, name: Str) -> Text {
  "{tab.value("{name}'s speed")} at {tab.value("{name}'s orbit")}"
}

test "pulling a moon sizes its orbit, and winding it changes its speed" {
  tab = still_tab()
  (planet, moon) = (position(tab, "azure"), position(tab, "rose"))
  (angle, radius) = (planet.angle_to(moon), planet.distance_to(moon))
  point_at(tab, moon)
  tab.pointer_down()
  expect settings(tab, "Rose") == "3/2 at 22"

  // A moon's ring is 55 units at an orbit of 22, and 70 at 32.
  wider = radius * 70.0 / 55.0
  point_at(tab, planet.toward(angle, wider))
  expect settings(tab, "Rose") == "3/2 at 32"

  wound = planet.toward(angle - 2.0 * grip.angle_per_stop, wider)
  point_at(tab, wound)
  expect settings(tab, "Rose") == "4/3 at 32"
  expect position(tab, "rose").distance_to(wound) < 2.0
  expect tab.texts(css(".dial text")).join(" ") == "8/9 1 9/8 5/4 4/3 7/5 3/2 8/5 5/3"

  tab.pointer_up()
  point_at(tab, planet)
  expect settings(tab, "Rose") == "4/3 at 32" and settings(tab, "Azure") == "1 at 45"

  wait(1s)
  expect tab.address().contains("-32_jade")
  tab.click("Undo")
  expect settings(tab, "Rose") == "3/2 at 22" and tab.is_disabled("Undo")
}

test "pushing a moon into its planet silences it and keeps its speed" {
  tab = still_tab()
  point_at(tab, position(tab, "rose"))
  tab.pointer_down()
  point_at(tab, position(tab, "azure").toward(1.5, 5.0))
  expect settings(tab, "Rose") == "3/2 at 0"
}

test "the sky waits while a ring is pointed at, and a click there changes nothing" {
  tab = open_tab("/")
  point_at(tab, Point { x: 4.0 - position(tab, "azure").distance_to(Point {}) })
  before = degrees(tab)
  wait(1s)
  expect degrees(tab) == before
  expect tab.has_text(css(".hint"), "Pull Azure out for a louder tone.")
  tab.pointer_down()
  tab.pointer_up()
  expect settings(tab, "Azure") == "1 at 45"
}

test "a second finger doesn't take over a drag, and an interrupted touch lets go" {
  tab = still_tab()
  (planet, moon) = (position(tab, "azure"), position(tab, "rose"))
  tab.finger_down(css("#sky"), moon.x, moon.y)
  tab.finger_down(css("#sky"), planet.x, planet.y, finger: 2)
  tab.finger_move(css("#sky"), 0.0, 60.0, finger: 2)
  tab.finger_up(finger: 2)
  expect settings(tab, "Rose") == "3/2 at 22" and settings(tab, "Azure") == "1 at 45"
  expect tab.count(css(".dial")) == 1
  tab.cancel_touch()
  expect tab.count(css(".dial")) == 0
}

fn still_lesson_3() -> BrowserTab {
  tab = still_tab()
  tab.type("Lesson", "3. The first moon")
  tab
}

// Presses the mouse on Rose, and returns the middle of its orbit and where it is.
fn grab_rose(tab: BrowserTab) -> (Point, Point) {
  (planet, moon) = (position(tab, "azure"), position(tab, "rose"))
  point_at(tab, moon)
  tab.pointer_down()
  (planet, moon)
}

fn outward(planet: Point, moon: Point, by: F64) -> Point { moon.toward(planet.angle_to(moon), by) }

test "a drag goes on from a speed that was typed without Enter" {
  tab = still_lesson_3()
  tab.type("Rose's speed", "7/5")
  (planet, moon) = grab_rose(tab)
  point_at(tab, outward(planet, moon, 21.0))
  tab.pointer_up()
  expect tab.value("Rose's speed") == "7/5" and number(tab.value("Rose's orbit")) > 6.0
  tab.click("Undo")
  expect settings(tab, "Rose") == "7/5 at 6"
  tab.click("Undo")
  expect settings(tab, "Rose") == "1 at 6"

  tab.type("Rose's speed", "7/5")
  _ = grab_rose(tab)
  angle = planet.angle_to(moon) + grip.angle_per_stop
  point_at(tab, planet.toward(angle, planet.distance_to(moon)))
  tab.pointer_up()
  expect settings(tab, "Rose") == "3/2 at 6"
}

test "Back in the middle of a drag leaves my own sound as it was" {
  tab = open_tab("/?system=azure-planet-2-33_rose-moon-5/4-17")
  tab.click("Pause motion")
  tab.click("Next lesson")
  (planet, moon) = grab_rose(tab)
  point_at(tab, outward(planet, moon, 20.0))
  tab.back()
  point_at(tab, outward(planet, moon, 40.0))
  tab.pointer_up()
  expect settings(tab, "Rose") == "5/4 at 17" and tab.address().contains("rose-moon-5%2F4-17&")
}

test "Undo in the middle of a drag isn't overwritten" {
  tab = still_lesson_3()
  (planet, moon) = grab_rose(tab)
  point_at(tab, outward(planet, moon, 20.0))
  tab.press("ctrl+z")
  point_at(tab, outward(planet, moon, 40.0))
  tab.pointer_up()
  expect settings(tab, "Rose") == "1 at 6"
}
