import test_tabs { BrowserTab, css, open_blank_tab, open_tab, wait }
import ../pointers { globe, grab, speed_and_orbit, still_tab }

with test_tabs

// The angles of the first system's planet, moon and moonlet, each about what it orbits.
fn degrees(tab: BrowserTab) -> List<F64> {
  chain = [Point {}, globe(tab, "azure"), globe(tab, "rose"), globe(tab, "jade")]
  List.filled_by(3, i => chain[i].angle_to(chain[i + 1]).to_degrees())
}

test "each body goes round its parent at its own speed, until it's paused" {
  tab = open_tab("/")
  expect tab.texts(css(".orbiter text")) == ["×1", "×3/2", "×3"]
  before = degrees(tab)
  wait(2s)
  tab.click("Pause motion")
  after = degrees(tab)
  for i, turned in [30.0, 45.0, 90.0] {
    expect (after[i] - before[i]).floor_mod(360.0).is_near(turned, 2.0)
  }

  wait(1s)
  expect degrees(tab) == after
}

test "if the browser asks for reduced motion, the bodies start still" {
  tab = open_blank_tab()
  tab.set_reduced_motion(true)
  tab.visit("/")
  before = degrees(tab)
  wait(1s)
  expect degrees(tab) == before
  tab.click("Resume motion")
  wait(1s)
  expect (degrees(tab)[0] - before[0]).is_near(15.0, 2.0)
}

fn point_at(tab: BrowserTab, at: Point) { tab.point_at(css("#sky"), at.x, at.y) }

test "pulling a moon sizes its orbit, and winding it changes its speed" {
  tab = still_tab()
  var mouse = grab(tab, :mouse, "sky")
  expect speed_and_orbit(tab, "Rose") == "3/2 at 22"

  // A moon's ring is 55 units at an orbit of 22, and 70 at 32.
  mouse.pull(tab, distance: mouse.radius() * (70.0 / 55.0 - 1.0))
  expect speed_and_orbit(tab, "Rose") == "3/2 at 32"

  mouse.wind(tab, -2)
  expect speed_and_orbit(tab, "Rose") == "4/3 at 32"
  expect globe(tab, "rose").distance_to(mouse.at) < 2.0
  expect tab.texts(css(".dial text")).join(" ") == "8/9 1 9/8 5/4 4/3 7/5 3/2 8/5 5/3"

  mouse.lift(tab)
  point_at(tab, mouse.center)
  expect speed_and_orbit(tab, "Rose") == "4/3 at 32" and speed_and_orbit(tab, "Azure") == "1 at 45"

  wait(1s)
  expect tab.address().contains("-32_jade")
  tab.click("Undo")
  expect speed_and_orbit(tab, "Rose") == "3/2 at 22" and tab.is_disabled("Undo")
}

test "pushing a moon into its planet silences it and keeps its speed" {
  tab = still_tab()
  var mouse = grab(tab, :mouse, "sky")
  mouse.move(tab, mouse.center.toward(1.5, 5.0))
  expect speed_and_orbit(tab, "Rose") == "3/2 at 0"
}

test "the sky waits while a ring is pointed at, and a click there changes nothing" {
  tab = open_tab("/")
  point_at(tab, Point { x: 4.0 - globe(tab, "azure").distance_to(Point {}) })
  before = degrees(tab)
  wait(1s)
  expect degrees(tab) == before
  expect tab.has_text(css(".hint"), "Pull Azure out for a louder tone.")
  tab.pointer_down()
  tab.pointer_up()
  expect speed_and_orbit(tab, "Azure") == "1 at 45"
}

test "a second finger doesn't take over a drag, and an interrupted touch lets go" {
  tab = still_tab()
  planet = grab(tab, :finger, "sky").center
  tab.finger_down(css("#sky"), planet.x, planet.y, finger: 2)
  tab.finger_move(css("#sky"), 0.0, 60.0, finger: 2)
  tab.finger_up(finger: 2)
  expect speed_and_orbit(tab, "Rose") == "3/2 at 22" and speed_and_orbit(tab, "Azure") == "1 at 45"
  expect tab.count(css(".dial")) == 1
  tab.cancel_touch()
  expect tab.count(css(".dial")) == 0
}
