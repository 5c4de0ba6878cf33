import test_tabs { css, open_blank_tab, open_tab, wait }
import ./audio/fake_speaker { FakeSpeaker }

with test_tabs, Speaker = FakeSpeaker()

test "README.md's example runs as it's shown" {
  tab = open_tab("/?system=azure-planet-1-45_rose-moon-3/2-20")
  tab.set_frame_rate(4)
  tab.key_down("a")
  wait(500ms)
  expect tab.texts(css(".verdict p, .reading")) == [
    "A clear note",
    "Speeds 1 and 3/2 are 2 and 3 times a shared fundamental of 1/2."
      + " It sounds strongly, so you hear it as the pitch.",
    "Every speed is multiplied by 2.",
    "C4 261.6 Hz, on the key",
  ]

  tab.click("Retune clear notes to the keys")
  wait(500ms)
  expect tab.texts(css(".reading")) == ["C3 130.8 Hz, 12 semitones below the key"]
  tab.type("Rose's speed", "7/5")
  tab.press("enter")
  expect tab.texts(css(".verdict .name")) == ["A bell-like cluster"]
}

test "the fullest system fits a phone, a tablet and a laptop, with the sky and the keys in view" {
  (width, height) = each((360, 740), (820, 1100), (1024, 768), (1366, 660))
  tab = open_tab("/")
  tab.resize(width, height)
  tab.type("Lesson", "10. Gong")
  expect not tab.overflows_horizontally(css("html"))
  keys = tab.bounding_box(css("#piano"))
  expect keys.y + keys.height <= F64(height) and not keys.overlaps(tab.bounding_box(css("#sky")))
}

test "six shaped bodies still fit, with a shape open and with each view of the chart" {
  set_time_limit(120s)
  (width, height) = each((360, 740), (1024, 768), (1366, 660))
  tab = open_tab(
    "/?system=violet-planet-3-45-0-100-0_amber-moon-2-50-0-5-0_jade-moonlet-2-50-20-5-0"
      + "_azure-planet-4-20_pearl-moon-1-20-0-5-0_rose-moonlet-16-50&touch=struck"
  )
  tab.set_frame_rate(4)
  tab.resize(width, height)
  tab.click("Jade's shape")
  for name in ["Full orbits", "Moment", "Follow"] {
    tab.click(name)
    expect not tab.overflows_horizontally(css("html"))
    expect not tab.overflows_horizontally(css(".bodies ul"))
    (panel, chart) = (tab.bounding_box(css(".spectrum")), tab.bounding_box(css("#chart")))
    expect chart.y + chart.height <= panel.y + panel.height
    if width > 1000 {
      keys = tab.bounding_box(css(".keys"))
      expect panel.y + panel.height <= keys.y and keys.y + keys.height <= F64(height)
    }
  }
}

test "each row's heading and buttons stay within it, with five bodies or six, muted or not" {
  set_time_limit(120s)
  (width, height) = each((360, 740), (1024, 768), (1366, 660))
  tab = open_blank_tab()
  if width < 1000 { tab.add_touch_screen() }
  tab.set_frame_rate(4)
  tab.resize(width, height)

  // These are the longest names, and until there are six bodies a moon has an extra button.
  five =
    "violet-planet-3-45_amber-moon-2-50-muted_azure-moonlet-2-50_jade-planet-4-20_pearl-moon-1-20"
  for system in [five, "{five}_rose-moonlet-16-50"] {
    tab.visit("/?system={system}")
    expect not tab.overflows_horizontally(css("html"))
    (headers, removes) = (
      tab.bounding_boxes(css(".body header")),
      tab.bounding_boxes(css(".body header > :last-child")),
    )
    for i, header in headers {
      expect removes[i].x + removes[i].width <= header.x + header.width + 0.5
      expect header.height.is_near(removes[i].height, 0.5)
    }
  }
}

test "the page survives being used at random" {
  set_time_limit(120s)
  tab = open_tab("/")
  tab.set_frame_rate(4)
  tab.run_random_steps(60)
}
