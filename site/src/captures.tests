// How a capture is played out, logged, and shown once the game is over.
import test_tabs { css }
import ./samples { quick_win, set_out }
import ./steps { make_moves, news, open_after }

with test_tabs

test "a capture is played out on the board once, and logged" {
  tab = open_after([(44, 2), (58, 57), (24, 8)])
  expect tab.texts(css(".equation")) == ["2 × 8 = 16"] and tab.count(css(".strike .shot")) == 2
  make_moves(tab, [(57, 58)])
  tab.click("Undo")
  expect tab.count(css(".strike")) == 0
  expect tab.texts(css(".log li")) == ["44→2", "58→57", "24→8 takes 16"]
}

test "a finished game lights the road, and shows the tree of each capture" {
  tab = open_after(quick_win)
  expect tab.count(css(".triumph.azure")) == 1
  expect tab.texts(css(".spoils h3")) == ["Azure took", "Coral took nothing"]
  expect tab.texts(css(".spoils figcaption"))
    == ["60 = 6 × 10", "16 = 2 × 8", "64 = 2 × 4 × 8", "32 = 4 × 8"]
  expect tab.texts(css(".spoils .target")) == ["60", "16", "64", "32"]
  expect tab.texts(css(".spoils .attacker")).join(" ") == "6 10 2 8 2 4 8 4 8"
}

test "a move that takes two pieces plays out, reports and logs both" {
  tab = open_after(quick_win)
  expect tab.texts(css(".equation")) == ["2 × 4 × 8 = 64", "4 × 8 = 32"]
  expect news(tab) == "Azure moved 6 to 4, taking 64 with 2 × 4 × 8 and 32 with 4 × 8."
  expect tab.texts(css(".log li")).last() == "6→4 takes 64 and 32"
}

test "when two neighbors fall at once, neither equation covers the other" {
  start = set_out([22, 42, 46, 74, 44], [14, 30, 34, 58, 32])
  tab = open_after([(22, 8), (14, 3), (8, 6), (30, 22), (6, 14), (34, 15)], start: start)
  make_moves(tab, [(14, 20), (3, 14), (44, 21), (22, 7), (46, 24), (15, 3)])
  expect tab.texts(css(".equation")) == ["3 × 14 = 42", "3 × 7 = 21"]
  boxes = tab.bounding_boxes(css(".equation"))
  expect not boxes[0].overlaps(boxes[1])
}
