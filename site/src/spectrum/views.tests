import test_tabs { BrowserTab, css, open_tab, wait }
import ../audio/fake_speaker { FakeSpeaker }
import ../audio/speaker { Speaker }
import ../page_steps { copied_link, freeze, heading, listed, set_shape }

with test_tabs, Speaker = FakeSpeaker()

// A planet whose moon rises to index 4.0 in 0.2 seconds, and then falls toward 1.0.
const swelling = "/?system=azure-planet-1-50_rose-moon-1-40-20-30-25"

fn view_chosen(tab: BrowserTab) -> Text { tab.texts(css("[role=tab][aria-selected=true]"))[0] }

test "Moment lists the bars of a held note, frozen at the slider's time" {
  tab = open_tab(swelling)
  expect view_chosen(tab) == "Full orbits" and heading(tab) == "Predicted for C4"
  full = listed(tab)
  freeze(tab, 10)
  expect heading(tab) == "Predicted for C4 at 0.10 s"
  expect listed(tab)[..2] == ["×1 12.9%", "×2 70.6%"]
  freeze(tab, 20)
  expect listed(tab) == full
  freeze(tab, 50)
  expect listed(tab)[..2] == ["×1 49.4%", "×2 71.4%"]
  tab.press_in("Time since the strike", "end")
  expect heading(tab) == "Predicted for C4 at 4.00 s"
  expect listed(tab)[..2] == ["×1 65.0%", "×2 46.0%"]
  expect tab.texts(css(".readout")) == ["5 overtones, 3 with a folded part"]

  tab.press_in("Time since the strike", "home")
  expect tab.count(css(".bar")) == 0 and tab.count(css(".outline")) == full.size
  tab.click("List them")
  expect tab.is_visible("Overtones at 0.00 s")
    and tab.is_visible("Nothing is heard at this moment.")
}

test "a moment includes the touch, and follows an edit" {
  tab = open_tab("/?system=azure-planet-1-50")
  freeze(tab, 5)
  expect listed(tab) == ["×1 100.0%"]
  tab.click("Blown")
  expect listed(tab) == ["×1 45.5%"]
  expect tab.is_visible("The overtones swell up to the full bars as the note speaks.")
  tab.click("Struck")
  expect listed(tab) == ["×1 95.8%"]
  set_shape(tab, "Azure", 0, 5, 0)
  expect listed(tab) == ["×1 47.9%"]
}

test "a moon's floor is for its fall with Steady, and for its fall and the touch with Struck" {
  tab = open_tab("/?system=azure-planet-3-45_rose-moon-2-20-0-10-0")
  freeze(tab, 100)
  (touch, expected) =
    each(("Steady", "×1 71.1%, ×3 51.6%, ×5 49.2%"), ("Struck", "×1 29.0%, ×3 21.0%, ×5 20.0%"))
  tab.click(touch)
  expect listed(tab)[..3].join(", ") == expected
  expect tab.texts(css(".body.moon .limited")) == ["Its fall is limited to keep the pitch."]
}

test "the outlines stand where the full bars did, and the axis holds still" {
  tab = open_tab(swelling)
  (full, ticks) = (tab.bounding_boxes(css(".bar")), tab.bounding_boxes(css(".tick")))
  labels = tab.texts(css(".tick"))
  expect tab.count(css(".outline")) == 0

  // These five bars would fit an axis of half the length.
  freeze(tab, 400)
  expect tab.count(css(".bar")) == 5
  expect tab.bounding_boxes(css(".tick")) == ticks and tab.texts(css(".tick")) == labels
  outlines = tab.bounding_boxes(css(".outline"))
  expect outlines.size == full.size
  for i, bar in full {
    expect (outlines[i].x + outlines[i].width / 2.0).is_near(bar.x + bar.width / 2.0, 0.1)
    expect outlines[i].height.is_near(bar.height, 0.1)
  }

  tab.point_at(css("#chart"), full[0].x - tab.bounding_box(css("#chart")).x, 40.0)
  expect tab.texts(css(".readout"))
    == ["×1 at 262 Hz: 76.5% direct and 11.5% folded cancel down to 65.0%"]
}

test "Undo, Back and a link keep a shape, and know nothing of the view" {
  set_time_limit(120s)
  tab = open_tab("/?system=azure-planet-1-50_rose-moon-1-40")
  tab.set_frame_rate(4)
  set_shape(tab, "Rose", 20, 30, 25)
  tab.click("Rose's shape")

  // The slider's thumb is 16 pixels wide.
  travel = tab.bounding_box("Rose's rest").width - 16.0
  tab.point_at("Rose's rest", 8.0 + 0.25 * travel, 8.0)
  tab.pointer_down()
  for part in [0.35, 0.5, 0.6] { tab.point_at("Rose's rest", 8.0 + part * travel, 8.0) }
  tab.pointer_up()
  expect tab.value("Rose's rest") == "60"

  address = tab.address()
  freeze(tab, 50)
  expect tab.address() == address
  tab.click("Undo")
  expect tab.value("Rose's rest") == "25" and view_chosen(tab) == "Moment"

  tab.type("Lesson", "8. Bell")
  tab.reload()
  tab.back()
  tab.click("Rose's shape")
  expect tab.texts(css(".setting b")) == ["0.20 s", "0.30 s", "25%"]

  freeze(tab, 50)
  link = copied_link(tab)
  friend = open_tab(link, browser: "friend")
  expect view_chosen(friend) == "Full orbits"
  freeze(friend, 50)
  expect listed(friend)[..2] == ["×1 49.4%", "×2 71.4%"]

  friend.visit(link.replace("-20-30-25", "-20-0-25"))
  expect friend.is_visible("That link's system couldn't be read, so this is the first lesson.")
}

fn following(address: Str) -> BrowserTab {
  tab = open_tab(address)
  tab.set_frame_rate(2)
  tab.click("Follow")
  tab
}

test "Follow tracks the newest note from its own strike, and shows full orbits between notes" {
  tab = following(swelling)
  full = listed(tab)
  expect heading(tab) == "Predicted for C4" and Speaker.prepare.calls.size == 1
  tab.key_down("a")
  wait(500ms)
  expect heading(tab) == "Predicted for C4 at 0.50 s"
  expect listed(tab)[..2] == ["×1 49.4%", "×2 71.4%"]
  wait(500ms)
  tab.key_down("g")
  wait(100ms)
  expect heading(tab) == "Predicted for G4 at 0.10 s"
  expect listed(tab)[..2] == ["×1 12.9%", "×2 70.6%"] and tab.count(css(".outline")) == full.size

  // The second note is followed to its end, and then the first is the newest again.
  tab.key_up("g")
  wait(100ms)
  expect heading(tab) == "Predicted for G4 at 0.20 s"
  wait(300ms)
  expect heading(tab) == "Predicted for C4 at 1.50 s"
  tab.key_up("a")
  wait(300ms)
  expect heading(tab) == "Predicted for C4" and listed(tab) == full
}

test "Follow goes through a release with the note's own touch, and takes in an edit" {
  tab = following("/?system=azure-planet-1-50-0-100-0&touch=struck")
  tab.key_down("a")
  wait(500ms)
  tab.key_up("a")
  tab.click("Steady")
  tab.press("z")
  wait(500ms)

  // That's one half-life, with 0.498 seconds at 0.9 nepers and 0.5 at 2.2.
  expect heading(tab) == "Predicted for C4 at 1.00 s" and listed(tab) == ["×1 10.6%"]
  set_shape(tab, "Azure", 0, 50, 0)
  expect heading(tab) == "Predicted for C4 at 1.00 s" and listed(tab) == ["×1 5.3%"]
}

test "Follow starts again at each toll, and can be chosen in the middle of a note" {
  tab = open_tab(swelling)
  tab.set_frame_rate(2)
  tab.click("Hold the note")
  wait(2s)
  tab.click("Follow")
  expect heading(tab) == "Predicted for C4 at 2.00 s"
  wait(1010ms)
  expect heading(tab) == "Predicted for C4 at 0.50 s"
}

test "Follow doesn't go back to a note that the synthesizer dropped to make room" {
  tab = following("/?system=azure-planet-1-50")
  letters = "a s d f g h j k l".words().list()
  for letter in letters { tab.key_down(letter) }
  for letter in letters[1..] { tab.key_up(letter) }
  wait(400ms)
  expect heading(tab) == "Predicted for C4"
}

test "a ninth note takes the place of one that's only ringing, in the chart and in the sound" {
  tab = following("/?system=azure-planet-1-50&touch=struck")
  tab.key_down("a")
  for letter in "s d f g h j k l".words() {
    wait(100ms)
    tab.press(letter)
  }

  expect heading(tab) == "Predicted for D5 at 0.00 s"
  wait(4s)
  expect heading(tab) == "Predicted for C4 at 4.80 s"
  expect tab.texts(css(".reading")) == ["C4 261.6 Hz, on the key"]
}

const too_tangled =
  "This system is too tangled to follow without making the keys late, so these are full orbits."

test "a system with too many bars, or too many sidebands in a few, says that it isn't followed" {
  set_time_limit(120s)
  (rose, jade, violet) = each(("141/100", "5/7", "8/9"), ("1", "1", "1"))
  tab = following(
    "/?system=azure-planet-1-50_rose-moon-{rose}-50_jade-moonlet-{jade}-50_violet-moonlet-{violet}-50"
  )
  full = tab.texts(css(".readout"))
  tab.key_down("a")
  wait(100ms)
  expect tab.is_visible(too_tangled) and heading(tab) == "Predicted for C4"
  expect tab.texts(css(".readout")) == full

  // The gong is followed.
  tab.type("Lesson", "10. Gong")
  wait(200ms)
  expect not tab.is_visible(too_tangled) and heading(tab).starts_with("Predicted for C4 at 0.")
}

fn strokes(tab: BrowserTab, path: Str) -> List<Text> {
  written = tab.attribute(css(".sketch {path}"), "d") else panic("a path is written")
  written.split('M').list()[1..].map(it => "{it}")
}

test "a crowd that's followed is drawn as strokes, one for each bar of that moment" {
  tab = following("/")
  tab.type("Lesson", "10. Gong")
  freeze(tab, 100)
  counts = ["direct", "folded", "both"].map(it => tab.count(css(".bar.{it}")))
  (outlines, readout) = (tab.count(css(".outline")), tab.texts(css(".readout")))
  tab.click("Follow")
  tab.key_down("a")
  wait(1s)
  expect ["direct", "folded", "both"].map(it => strokes(tab, ".{it}:not(.ghosts)").size) == counts
  expect strokes(tab, ".full").size == outlines and tab.texts(css(".readout")) == readout
  expect counts[0] > 20 and tab.count(css(".bar")) == 0
}
