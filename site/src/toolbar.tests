import test_tabs { css, open_tab }

with test_tabs

test "Undo brings back a removed family, or the work that a lesson replaced" {
  tab = open_tab("/")
  expect tab.is_disabled("Undo") and tab.is_disabled("Redo")
  tab.type("Jade's orbit", "33")
  tab.click("Remove Rose")
  tab.type("Lesson", "8. Bell")
  tab.click("Undo")
  expect tab.count(css(".body")) == 1 and tab.attribute("Steady", "aria-pressed") == "true"
  tab.press("ctrl+z")
  expect tab.value("Jade's orbit") == "33"
  tab.press("ctrl+shift+z")
  expect tab.count(css(".body")) == 1
  tab.click("Add a planet")
  expect tab.is_disabled("Redo")
}
