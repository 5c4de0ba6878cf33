import test_tabs { css, open_tab, wait }
import ./audio/fake_speaker { FakeSpeaker }
import ./audio/speaker { Speaker }
import ./page_steps { freeze, listed }

with test_tabs, Speaker = FakeSpeaker()

test "the tour steps through its lessons, each with its own system and touch" {
  tab = open_tab("/")
  expect tab.is_disabled("Previous lesson")
  tab.click("Next lesson")
  expect tab.count(css(".orbiter")) == 1 and tab.count(css(".bar")) == 1
  expect tab.has_text(css(".tour p"), "A planet is one pure sine wave")
  tab.type("Lesson", "10. Gong")
  expect tab.count(css(".orbiter")) == 6
  expect tab.attribute("Struck", "aria-pressed") == "true"
  tab.click("Previous lesson")
  expect tab.value("Violet's speed") == "14"
  tab.type("Lesson", "11. Marimba")
  expect tab.count(css(".orbiter")) == 2 and tab.is_disabled("Next lesson")
}

test "the electric piano's ping is short" {
  tab = open_tab("/")
  tab.type("Lesson", "9. Electric piano")
  expect listed(tab).size == 12
  freeze(tab, 10)

  // This is 2.251%, since Struck only starts to decay after its attack of 2 ms.
  expect listed(tab).has("×13 2.3%")
  freeze(tab, 50)
  expect listed(tab).map(it => "{it.cut(' ').0}") == ["×1", "×2", "×3", "×4", "×5"]
  expect listed(tab)[0] == "×1 46.2%"
}

test "an old link to the electric piano keeps its long ping" {
  tab = open_tab(
    "/?system=azure-planet-1-38_rose-moon-1-16_jade-planet-1-12_violet-moon-14-9"
      + "&touch=struck&retune=on&lesson=piano"
  )
  freeze(tab, 10)
  expect listed(tab).has("×13 8.3%")
}

test "the marimba knocks, rings and dies, and is struck again while it's held" {
  tab = open_tab("/")
  tab.set_frame_rate(1)
  tab.type("Lesson", "11. Marimba")
  freeze(tab, 20)
  expect listed(tab) == ["×1 37.6%", "×2 1.0%", "×4 1.0%"]
  freeze(tab, 50)
  expect listed(tab) == ["×1 10.2%"]
  freeze(tab, 200)
  expect tab.count(css(".bar")) == 0 and tab.is_visible("A clear note")

  tab.click("Steady")
  tab.click("Hold the note")
  for strikes in 1..=3 {
    wait(2490ms)
    expect Speaker.send.calls.count(call => call.args.message is :press(_, :steady)) == strikes
    wait(10ms)
  }
}
