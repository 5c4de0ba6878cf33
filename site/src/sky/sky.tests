import test_tabs { BrowserTab, css, open_tab, wait }

with test_tabs

fn position(tab: BrowserTab, name: Str) -> Point {
  globe = css(".{name} .globe")
  Point { x: number(tab.attribute(globe, "cx")), y: number(tab.attribute(globe, "cy")) }
}

fn number(attribute: Text?) -> F64 { attribute?.to_float() else panic("it should be a number") }

// The angles of the first system's planet, moon and moonlet, each about what it orbits.
fn degrees(tab: BrowserTab) -> List<F64> {
  chain = [Point {}, position(tab, "azure"), position(tab, "rose"), position(tab, "jade")]
  List.filled_by(3, i => chain[i].angle_to(chain[i + 1]).to_degrees())
}

test "each body goes round its parent at its own speed, until it's paused" {
  tab = open_tab("/")
  expect tab.texts(css(".orbiter text")) == ["×1", "×3/2", "×3"]
  before = degrees(tab)
  wait(2s)
  tab.click("Pause motion")
  after = degrees(tab)
  for i, turned in [30.0, 45.0, 90.0] {
    expect (after[i] - before[i]).floor_mod(360.0).is_near(turned, 2.0)
  }

  wait(1s)
  expect degrees(tab) == after
}
