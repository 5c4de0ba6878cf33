import test_tabs { css, open_tab }

with test_tabs

test "the help gives the figures that a verdict goes by" {
  tab = open_tab("/")
  tab.click("How it works")
  help = tab.texts(css(".reference p")).join(" ")
  expect help.contains("at least an eighth of the tallest bar")
  expect help.contains("counts every moon's index as 1.5 at most")
}

test "the help mentions the button" {
  tab = open_tab("/")
  tab.click("How it works")
  expect tab.has_text(css("dialog"), "press the Mute button")
}
