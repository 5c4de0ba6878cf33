import test_tabs { css, open_tab }
import ./audio/fake_speaker { FakeSpeaker }

with test_tabs, Speaker = FakeSpeaker()

test "the fullest system fits a phone, a tablet and a laptop, with the sky and the keys in view" {
  (width, height) = each((360, 740), (820, 1100), (1024, 768), (1366, 660))
  tab = open_tab("/")
  tab.resize(width, height)
  tab.type("Lesson", "10. Gong")
  expect not tab.overflows_horizontally(css("html"))
  keys = tab.bounding_box(css("#piano"))
  expect keys.y + keys.height <= F64(height) and not keys.overlaps(tab.bounding_box(css("#sky")))
}

test "the page survives being used at random" {
  set_time_limit(120s)
  tab = open_tab("/")
  tab.set_frame_rate(4)
  tab.run_random_steps(60)
}
