import test_tabs { BrowserTab, becomes_true, css, wait }
import ./samples { Moves, near_trap, quick_win, save_of, set_out, slow_win }
import ./steps { headline, logged_move, open_after, open_saved, save_from_another_tab }

with test_tabs

fn status(tab: BrowserTab) -> Text { tab.texts(css(".slips [role=status]")).join("") }

fn cards(tab: BrowserTab) -> List<Text> {
  expect becomes_true(1m, () => status(tab) != "Looking for slips…")
  tab.texts(css(".slip"))
}

// The numbers of the moves that are marked "?".
fn queried(tab: BrowserTab) -> List<Int> {
  log = tab.texts(css(".log li"))
  List.filled_by(log.size, i => i + 1).filter(number => log[number - 1].has('?'))
}

const quick_win_cards: List<Text> = [
  "Move 2, Coral 58→57 gave away a piece",
  "Move 6, Coral 58→57 gave away a piece",
  "Move 8, Coral 57→58 allowed a win",
]

test "a finished game's slips are listed and marked, with hints on or off, until it's undone" {
  tab = open_after(quick_win)
  if each(true, false) { tab.click("Hints") }
  expect cards(tab) == quick_win_cards and queried(tab) == [2, 6, 8]
  tab.click(logged_move(3))
  expect tab.texts(css(".slip")) == quick_win_cards and queried(tab) == [2, 6, 8]
  tab.reload()
  expect cards(tab) == quick_win_cards
    and status(tab) == "3 slips found. Press one to look for a better move."
  tab.click("Undo")
  wait(5s)
  expect tab.count(css(".slips")) == 0 and queried(tab).is_empty()
}

test "both sides' slips are listed in order" {
  tab = open_after(slow_win)
  expect cards(tab) == [
    "Move 2, Coral 58→57 gave away a piece", "Move 6, Coral 58→57 gave away a piece",
    "Move 7, Azure 74→75 missed a capture", "Move 8, Coral 57→58 gave away a piece",
    "Move 11, Azure 75→74 missed a win", "Move 12, Coral 57→58 allowed a win",
  ]
  expect queried(tab) == [2, 6, 7, 8, 11, 12]
}

test "a game that ends in a trap is judged too" {
  expect cards(open_after(near_trap + [(76, 77), (56, 74)])) == [
    "Move 1, Azure 74→73 gave away a piece", "Move 2, Coral 32→72 gave away a piece",
    "Move 3, Azure 44→43 gave away a piece", "Move 4, Coral 58→56 gave away a piece",
    "Move 5, Azure 76→77 allowed a win",
  ]
}

test "a game may have no slips" {
  moves: Moves = [
    (50, 2), (66, 8), (78, 20), (16, 4), (2, 3), (4, 6), (3, 14), (36, 4), (20, 19), (8, 2),
    (19, 15), (62, 38),
  ]
  tab = open_saved(save_of(moves, start: set_out([76, 50, 78, 48, 24], [60, 66, 62, 36, 16])))
  expect cards(tab).is_empty() and status(tab) == "No slips found" and queried(tab).is_empty()
  expect headline(tab).starts_with("Coral wins")
}

test "when one finished game replaces another, so do its slips" {
  tab = open_after(slow_win)
  expect cards(tab).size == 6
  save_from_another_tab(tab, save_of(quick_win))
  expect cards(tab) == quick_win_cards and queried(tab) == [2, 6, 8]
}

// Both sides shuffle to and fro for this many moves, and then the quick win follows.
fn long_game(shuffles: Size) -> Text {
  shuffle: Moves = [(80, 81), (58, 57), (81, 80), (57, 58)]
  save_of(List.filled_by(shuffles, i => shuffle[i % 4]) + quick_win)
}

test "a judgment that's under way is dropped when the game is undone" {
  tab = open_saved(long_game(20))
  expect status(tab) == "Looking for slips…"
  tab.click("Undo")
  wait(1m)
  expect tab.count(css(".slips")) == 0 and queried(tab).is_empty()
}

test "the page says that it's working while a long game is judged, and answers clicks" {
  set_time_limit(120s)
  tab = open_saved(long_game(60))
  expect status(tab) == "Looking for slips…"
  tab.click("Back")
  expect headline(tab) == "Move 68 of 69" and status(tab) == "Looking for slips…"
  expect cards(tab).last() == "Move 68, Coral 57→58 allowed a win"
}
