import test_tabs { open_tab }

test "the page has its name" with test_tabs {
  expect open_tab("/").title() == "Orbits Within Orbits"
}
