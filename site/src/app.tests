import test_tabs { css, open_tab }
import ./samples { quick_win }
import ./steps { army, make_moves, marked, news, open_after }

with test_tabs

test "the board shows 81 numbers with the primes lit, and five pieces a side" {
  tab = open_tab("/")
  expect tab.texts(css(".numeral")) == List.filled_by(81, i => "{i + 1}")
  expect tab.texts(css(".numeral.prime")).join(" ")
    == "2 3 5 7 11 13 17 19 23 29 31 37 41 43 47 53 59 61 67 71 73 79"
  expect marked(tab, ".lamps").map(it => "{it}") == tab.texts(css(".numeral.prime"))
  expect tab.texts(css(".numeral.prime:has(.shelter)")) == tab.texts(css(".numeral.prime"))
  expect tab.texts(css(".numeral:not(.prime):has(circle)")) == ["1", "4", "9", "25", "49"]
  expect tab.attribute(css(".numeral", text: "57"), "transform") == "translate(400 -400)"
  expect (tab.attribute(css(".piece", text: "24"), "style") else "").contains(
    "translate(100px, 200px)"
  )
  expect tab.texts(css(".army.azure .piece")) == ["74", "80", "24", "76", "44"]
  expect tab.texts(css(".army.coral .piece")) == ["58", "64", "16", "60", "32"]
}

test "the example in README.md leads from the first game to a first capture" {
  tab = open_after([(24, 6)])
  expect tab.texts(css(".threats.azure :is(h3, strong, small)"))
    == ["Azure threatens", "60 = 6 × 10", "76 → 10"]
  make_moves(tab, [(58, 57), (76, 10)])
  expect news(tab) == "Azure moved 76 to 10, taking 60 with 6 × 10."
  expect army(tab, "coral") == "57 64 16 32"
}

test "the rules are summed up until the first move, and can always be opened in full" {
  tab = open_tab("/")
  expect tab.count(css(".primer")) == 1
  make_moves(tab, [(24, 8)])
  expect tab.count(css(".primer")) == 0
  tab.click("Rules")
  expect tab.is_visible("The finer points") and tab.has_text(css("dialog"), "four moves ahead")
  tab.press("escape")
  expect not tab.is_visible("The finer points")
}

test "every control keeps the focus when it's pressed, unless that disables it" {
  set_time_limit(120s)
  tab = open_after([])
  match each(Screen.all) {
    :play => make_moves(tab, quick_win)
    :puzzles => {
      tab.click("Puzzles")
      make_moves(tab, [(11, 3)])
    }
  }

  control = each(tab.texts(css(".controls button")))
  tab.press_in(control, each("enter", "space"))
  expect tab.is_focused(control) or tab.is_disabled(control)
}

test "random clicks and reloads break nothing" {
  set_time_limit(120s)
  open_tab("/").run_random_steps(150)
}
