import test_tabs { BrowserTab, css, open_tab }
import ../audio/fake_speaker { FakeSpeaker }
import ../audio/speaker { Speaker }

with test_tabs, Speaker = FakeSpeaker()

// A full planet at 1, and one moon of index 1. Its sidebands are then J(n, 1), which from n = 0 are
// 0.7652, 0.4401, 0.1149, 0.0196 and 0.0025.
fn with_one_moon(speed: Str) -> BrowserTab {
  tab = open_tab("/")
  tab.click("Remove Jade")
  tab.type("Azure's orbit", "50")
  tab.type("Rose's orbit", "10")
  tab.type("Rose's speed", speed)
  tab.press("enter")
  tab
}

// Measures some marks against the axis, and gives each one's ratio and its decibels.
fn measured(tab: BrowserTab, marks: Str) -> List<Text> {
  ticks = tab.bounding_boxes(css(".tick"))
  (zero, next) = (ticks[2], ticks[3])
  expect tab.texts(css(".tick"))[3] == "×2 523 Hz"
  tab.bounding_boxes(css(marks)).map(box => {
    ratio = 2.0 * (box.x + box.width / 2.0 - zero.x) / (next.x - zero.x)
    "{ratio.to_fixed(1)} {(60.0 * box.height / zero.height - 60.0).to_fixed(0)}"
  })
}

test "a retuned note's bars stand on the key's harmonics, with ghosts below zero" {
  tab = with_one_moon("3/2")
  expect measured(tab, ".bar.direct") == ["2.0 -2", "5.0 -7", "8.0 -19", "11.0 -34", "14.0 -52"]
  expect measured(tab, ".bar.folded") == ["1.0 -7", "4.0 -19", "7.0 -34", "10.0 -52"]
  expect measured(tab, ".fallen") == ["-1.0 -7", "-4.0 -19"]
  expect measured(tab, ".carrier")[0].starts_with("2.0 ")
  expect tab.texts(css(".readout")) == ["9 overtones, 4 with a folded part"]
}

test "overtones that meet make one bar, which explains itself" {
  tab = with_one_moon("1")
  expect tab.count(css(".bar")) == 5 and tab.count(css(".bar.both")) == 3
  (chart, ticks) = (tab.bounding_box(css("#chart")), tab.bounding_boxes(css(".tick")))
  tab.point_at(css("#chart"), ticks[3].x - chart.x, 40.0)
  expect tab.texts(css(".readout"))
    == ["×1 at 262 Hz: 76.5% direct and 11.5% folded cancel down to 65.0%"]

  // A ghost stands for the bar that it folds onto.
  tab.point_at(css("#chart"), ticks[0].x - chart.x, 40.0)
  expect tab.texts(css(".readout"))
    == ["×2 at 523 Hz: 44.0% direct and 2.0% folded add up to 46.0%"]
}

test "the chart follows the last key, and counts what's too high to hear" {
  tab = with_one_moon("16")
  expect tab.texts(css(".readout")) == ["9 overtones, 4 with a folded part"]
  tab.press("h")
  expect tab.is_visible("Predicted for A4") and tab.texts(css(".tick"))[3] == "×8 3520 Hz"
  expect tab.texts(css(".readout"))
    == ["5 overtones, 2 with a folded part, and 4 more too high to hear"]
  tab.click("List them")
  expect tab.count(css("tbody tr")) == 9
}

test "a silent system has no bars" {
  tab = with_one_moon("2")
  tab.type("Azure's orbit", "0")
  expect tab.count(css(".bar")) == 0 and tab.count(css(".carrier")) == 0
}

test "the table lists a cluster's overtones as exact fractions" {
  tab = with_one_moon("7/5")
  tab.click("List them")
  expect tab.count(css("tbody tr")) == 9
  expect tab.texts(css("tbody tr"))[..3]
    == ["×2/5 105 – 44.0% 44.0%", "×1 262 76.5% – 76.5%", "×9/5 471 – 11.5% 11.5%"]
  tab.click("Close")
  expect tab.count(css("tbody tr")) == 0
}

test "the most tangled system is drawn with few enough bars, and can be listed" {
  set_time_limit(120s)
  tab = open_tab(
    "/?system=azure-planet-99/97-50_rose-moon-88/89-50_jade-moonlet-50/83-50"
      + "_violet-moonlet-31/91-50_amber-planet-1599/100-50_pearl-moon-1583/99-50"
  )
  expect 400 < tab.count(css(".bar")) <= 801
  tab.click("List them")
  expect tab.count(css("tbody tr")) == 25
}

test "a merged bar is as high as its sum, and its ghost as high as the folded part" {
  tab = with_one_moon("2")

  // These are J0 + J1, J1 - J2, J2 + J3 and J3 - J4.
  expect measured(tab, ".bar.both") == ["1.0 2", "3.0 -10", "5.0 -17", "7.0 -35"]
  expect measured(tab, ".fallen") == ["-1.0 -7", "-3.0 -19", "-5.0 -34"]
}

test "the scale of height is level with the tops of bars of known sizes" {
  tab = open_tab("/?system=azure-planet-1-{each(50, 5)}")
  expect tab.texts(css(".heights span")) == ["100%", "10%", "1%", "0.1%"]
  middles = tab.bounding_boxes(css(".heights span")).map(box => box.y + box.height / 2.0)
  lines = tab.bounding_boxes(css(".level"))
  for i, middle in middles { expect middle.is_near(lines[i].y, 1.5) }

  bar = tab.bounding_box(css(".bar"))
  expect bar.y.is_near(middles[if tab.value("Azure's orbit") == "50" { 0 } else { 1 }], 0.5)
  expect (bar.y + bar.height).is_near(middles[3], 0.5)
}
