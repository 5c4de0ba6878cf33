import test_tabs { css, open_tab }

with test_tabs

test "the tour steps through its lessons, each with its own system and touch" {
  tab = open_tab("/")
  expect tab.is_disabled("Previous lesson")
  tab.click("Next lesson")
  expect tab.count(css(".orbiter")) == 1 and tab.count(css(".bar")) == 1
  expect tab.has_text(css(".tour p"), "A planet is one pure sine wave")
  tab.type("Lesson", "10. Gong")
  expect tab.count(css(".orbiter")) == 6 and tab.is_disabled("Next lesson")
  expect tab.attribute("Struck", "aria-pressed") == "true"
  tab.click("Previous lesson")
  expect tab.value("Violet's speed") == "14"
}
