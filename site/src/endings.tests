// The ways in which a game is won.
import test_tabs { css }
import ./model
import ./samples { cramped_start, first_start, quick_win, save_of, set_out }
import ./steps { army, headline, make_moves, open_after, open_saved }

with test_tabs

test "reaching three captures wins, and then nothing moves" {
  tab = open_after(quick_win)
  expect headline(tab) == "Azure wins, 4–0"
  expect tab.name_of(css(".score.azure .slots")) == "4 captures"
  expect tab.texts(css(".score.azure .filled")) == ["60", "16", "64", "32"]
  make_moves(tab, [(58, 57)])
  expect army(tab, "coral") == "58"
  tab.click("New game")
  expect headline(tab) == "Azure to move"
}

test "Coral can win too" {
  // Azure's move leaves the first game's armies, with the colors swapped.
  start = set_out([57, 64, 16, 60, 32], model.squares(first_start.own))
  tab = open_saved(save_of([(57, 58)], start: start))
  make_moves(tab, quick_win)
  expect headline(tab) == "Coral wins, 4–0" and tab.count(css(".triumph.coral")) == 1
  expect tab.texts(css(".score.coral .filled")) == ["60", "16", "64", "32"]
  expect tab.texts(css(".spoils h3")) == ["Azure took nothing", "Coral took"]
}

test "a side with no legal move loses" {
  tab = open_after(
    [(72, 73), (71, 72), (77, 78), (63, 64), (78, 77), (64, 63)],
    start: cramped_start,
  )
  expect headline(tab) == "Coral wins: Azure has no legal move"
}

test "a trap wins even from behind, takes nothing, and outlasts a reload until it's undone" {
  tab = open_after([(24, 6), (16, 2), (74, 73), (2, 3), (73, 7), (64, 2)])
  make_moves(tab, [(44, 8), (3, 12), (7, 6), (60, 16), (76, 10)])
  for _ in 0..2 {
    expect headline(tab) == "Azure wins: Coral has no legal move"
    expect tab.count(css(".triumph.azure")) == 1
    expect ["azure", "coral"].map(side => tab.count(css(".score.{side} .filled"))) == [0, 1]
    expect army(tab, "coral") == "58 2 12 16 32"
    expect tab.count(css(".lead, .sight")) == 0
    tab.reload()
  }

  tab.click("Undo")
  make_moves(tab, [(76, 77)])
  expect headline(tab) == "Coral to move"
}
