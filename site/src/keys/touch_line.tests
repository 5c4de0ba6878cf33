import test_tabs { css, open_tab }

with test_tabs

const mellows = "The overtones start at the bars, and mellow as they fade."
const keeps_its_moons = "The moons fade little or not at all, so as to keep the pitch."
const has_no_moon = "No moon sounds, so there's nothing to mellow as it fades."
const follows_curves = "Each body follows its curve as the note fades."

test "the line under the touches says how each lesson fades when it's struck" {
  tab = open_tab("/")
  for lesson, expected in [
    keeps_its_moons, has_no_moon, keeps_its_moons, mellows, mellows,
    keeps_its_moons, keeps_its_moons, mellows, mellows, mellows, follows_curves,
  ] {
    if lesson > 0 { tab.click("Next lesson") }
    tab.click("Struck")
    expect tab.texts(css(".side p")) == [expected]
  }
}

test "the line under the touches follows an edit, and not the retuning switch" {
  tab = open_tab("/?system=azure-planet-1-2_rose-planet-4-45_jade-moon-1-20&touch=struck")
  tab.click("Retune clear notes to the keys")
  expect tab.is_visible(keeps_its_moons)
  tab.type("Azure's orbit", "10")
  expect tab.is_visible(mellows)
  tab.type("Rose's orbit", "0")
  expect tab.is_visible(has_no_moon)
}

test "the line under the touches allows for shapes" {
  (system, touch, expected) = each(
    ("azure-planet-1-45-0-20-0", "steady", "The note changes as each body follows its curve."),
    (
      "azure-planet-1-45-0-20-0",
      "blown",
      "The note swells as it speaks, and each body follows its curve.",
    ),
    ("azure-planet-1-20_rose-planet-2-20-0-20-0", "struck", follows_curves),
    ("azure-planet-1-45_rose-moon-1-20-50-50-100", "struck", follows_curves),
    ("azure-planet-1-45_rose-moon-1-20-0-5-0", "struck", mellows),
    (
      "azure-planet-3-45_rose-moon-2-50-0-5-0",
      "struck",
      "Each body follows its curve as the note fades, but no index sinks below 1.5.",
    ),
  )
  expect open_tab("/?system={system}&touch={touch}").texts(css(".side p")) == [expected]
}
