import test_tabs { BrowserTab, css, open_tab }

with test_tabs

test "Back brings back my own system from a lesson, even after a reload" {
  tab = open_tab("/")
  tab.type("Rose's orbit", "33")
  tab.click("Add a planet")
  tab.click("Blown")
  tab.click("Retune clear notes to the keys")
  tab.click("Next lesson")
  tab.reload()

  tab.back()
  expect tab.count(css(".body")) == 4 and tab.value("Rose's orbit") == "33"
  expect tab.attribute("Blown", "aria-pressed") == "true"
  expect not tab.is_checked("Retune clear notes to the keys")
  tab.forward()
  expect tab.count(css(".body")) == 1 and tab.value("Lesson") == "planet"
  tab.click("Undo")
  expect tab.count(css(".body")) == 4 and tab.value("Rose's orbit") == "33"
}

test "each lesson is one step in the history, and no other edit is" {
  tab = open_tab("/?system=azure-planet-7-7")
  tab.visit("/")
  for edit_name in ["Add a planet", "Speed Rose up", "Remove Jade", "Blown", "Slow Azure down"] {
    tab.click(edit_name)
  }

  tab.type("Lesson", "8. Bell")
  tab.click("Speed Rose up")
  tab.type("Lesson", "9. Electric piano")

  tab.back()
  expect tab.texts(css(".orbiter text")) == ["×1", "×3/2"] and tab.value("Lesson") == "bell"
  tab.back()
  expect tab.texts(css(".orbiter text")) == ["×8/9", "×8/5", "×2"]
  expect tab.attribute("Blown", "aria-pressed") == "true"

  // The step before that is the page that the tab was on first.
  tab.back()
  expect tab.texts(css(".orbiter text")) == ["×7"]
}
