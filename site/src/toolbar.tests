import test_tabs { css, open_tab, wait }

with test_tabs

test "Undo brings back a removed family, or the work that a lesson replaced" {
  tab = open_tab("/")
  expect tab.is_disabled("Undo") and tab.is_disabled("Redo")
  tab.type("Jade's orbit", "33")
  tab.click("Remove Rose")
  tab.type("Lesson", "8. Bell")
  tab.click("Undo")
  expect tab.count(css(".body")) == 1 and tab.attribute("Steady", "aria-pressed") == "true"
  tab.press("ctrl+z")
  expect tab.value("Jade's orbit") == "33"
  tab.press("ctrl+shift+z")
  expect tab.count(css(".body")) == 1
  tab.click("Add a planet")
  expect tab.is_disabled("Redo")
}

test "the sound outlasts a reload, and its link gives a friend the same one" {
  tab = open_tab("/")
  tab.click("Slow Rose down")
  wait(1s)
  tab.reload()
  tab.click("Blown")
  tab.click("Retune clear notes to the keys")
  tab.click("Copy a link")
  query = tab.copied()?.cut('?').1 else panic("the link has a query")

  friend = open_tab("/?{query}", browser: "friend")
  expect friend.texts(css(".orbiter text")) == ["×1", "×7/5", "×3"]
  expect friend.value("Rose's orbit") == "22"
    and friend.attribute("Blown", "aria-pressed") == "true"
  expect not friend.is_checked("Retune clear notes to the keys")
  friend.click("Next lesson")
  expect friend.value("Rose's speed") == "3/2"
}

test "a damaged link says so, and opens the first lesson" {
  tab = open_tab("/?system=azure-planet-2-40_rose-mo")
  expect tab.is_visible("That link's system couldn't be read, so this is the first lesson.")
  expect tab.value("Azure's speed") == "1"
}

test "the help gives the figures that a verdict goes by" {
  tab = open_tab("/")
  tab.click("How it works")
  help = tab.texts(css(".reference p")).join(" ")
  expect help.contains("at least an eighth of the tallest bar")
  expect help.contains("counts every moon's index as 1.5 at most")
}
