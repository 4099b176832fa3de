import test_tabs { css }
import ./steps { army, caption, headline, make_moves, marked, news, open_after, square }

with test_tabs

test "a piece that's picked up shows where it can go, until it's put back" {
  tab = open_after([])
  tab.click(square(24))
  expect marked(tab, ".destination") == [6, 8, 9, 10, 18, 23, 25, 28, 38, 46, 47, 48, 54, 66]
  tab.click(square(74))
  expect marked(tab, ".destination") == [43, 72, 73, 75]
  tile = css(".destination [data-square='72']")
  expect ["x", "y"].map(it => tab.attribute(tile, it) else "") == ["-442", "258"]
  tab.click(square(74))
  expect marked(tab, ".destination").is_empty()
  tab.click(square(16))
  expect marked(tab, ".origin").is_empty()
}

test "a refused move is explained, and the piece stays in hand" {
  tab = open_after([(80, 8)])
  expect caption(tab) == "A piece is in the way between 80 and 8."
  tab.click(square(7))
  expect caption(tab) == "80 can’t reach 7. Slide along a diagonal, or step one square sideways."
  tab.click(square(16))
  expect caption(tab) == "16 is occupied. To take a piece, stand on its factors."
  tab.click(square(48))
  expect army(tab, "azure") == "74 48 24 76 44"
  expect ["x1", "y1", "x2", "y2"].map(it => tab.attribute(css(".trail"), it) else "")
    == ["300", "400", "200", "300"]
  expect headline(tab) == "Coral to move"
}

test "a product takes a piece, scores, and keeps the enemy off that square" {
  tab = open_after([(44, 2), (58, 57), (24, 8)])
  expect army(tab, "coral") == "57 64 60 32"
  expect news(tab) == "Azure moved 24 to 8, taking 16 with 2 × 8."
  expect tab.texts(css(".score.azure .filled")) == ["16"]
  expect tab.count(css(".score.coral .filled")) == 0
  expect marked(tab, ".besieged.azure") == [16]
  expect tab.name_of(square(16)) == "16, besieged by Azure"
  make_moves(tab, [(64, 16)])
  expect caption(tab) == "You can’t stop on 16: Azure besieges it with 2 × 8."
}

test "a piece on a prime counts down, and then has to leave" {
  tab = open_after([(24, 23), (58, 57)])
  expect tab.name_of(square(23)) == "23, prime, Azure piece, may stay 2 more turns"
  expect tab.count(css(".pip.lit")) == 2
  make_moves(tab, [(80, 81), (57, 58), (81, 80), (58, 57)])
  expect tab.count(css(".pip.lit")) == 0
  warning = "Time’s up: the piece on 23 must leave shelter now."
  expect news(tab) == "Coral moved 58 to 57. {warning}"
  make_moves(tab, [(80, 81), (23, 7)])
  expect caption(tab) == warning
  tab.click(square(22))
  expect army(tab, "azure") == "74 80 22 76 44"
}

test "the board can be played from the keyboard" {
  tab = open_after([])
  tab.focus(square(74))
  for key in ["down", "enter", "escape"] { tab.press(key) }
  expect marked(tab, ".origin").is_empty()
  for key in ["enter", "up", "left", "space"] { tab.press(key) }
  expect army(tab, "azure") == "72 80 24 76 44"
}
