// The choice of who moves first.
import json
import test_tabs { BrowserTab, css, open_tab, wait }
import ./model
import ./samples { Moves, fair_start, first_armies, first_start, old_save_of }
import ./saved_game { SavedGame }
import ./steps {
  armies, army, headline, logged_move, make_move, make_moves, news, open_after, open_saved,
  press_slip, save_from_another_tab, stored_game,
}

with test_tabs

const old_save = old_save_of([], start: fair_start)
const old_armies = "26 42 46 74 81 against 38 30 34 58 65"
const corals_win: Moves = [(38, 37), (42, 72), (30, 2), (26, 51), (37, 36), (46, 76), (36, 38)]

fn choose(tab: BrowserTab, side: Str) { tab.type("First move", side) }
fn choice(tab: BrowserTab) -> Text { tab.value("First move") }
fn logged(tab: BrowserTab) -> List<Text> { tab.texts(css(".log li")) }

test "before any move, the choice passes the turn at once, and is remembered" {
  tab = open_saved(old_save)
  expect choice(tab) == "azure" and headline(tab) == "Azure to move"
  choose(tab, "Coral")
  for _ in 0..2 {
    make_moves(tab, [(26, 2)])
    expect choice(tab) == "coral" and headline(tab) == "Coral to move"
    expect armies(tab) == old_armies and tab.count(css(".redeal")) == 0
    expect news(tab) == "Pick a red piece, and head for the small numbers in the middle."
    tab.reload()
  }

  choose(tab, "Azure")
  expect headline(tab) == "Azure to move" and armies(tab) == old_armies
}

test "a game that Coral opened stays Coral's until New game" {
  tab = open_saved(old_save)
  choose(tab, "Coral")
  make_moves(tab, [(38, 37)])
  expect tab.texts(logged_move(1)) == ["38→37"] and tab.texts(css(".log li.coral")) == ["38→37"]
  expect tab.texts(css(".threats.coral :is(strong, small)")) == ["74 = 2 × 37", "30 → 2"]
  choose(tab, "Azure")
  for _ in 0..2 {
    expect armies(tab) == "26 42 46 74 81 against 37 30 34 58 65" and logged(tab) == ["38→37"]
    expect choice(tab) == "azure" and headline(tab) == "Azure to move"
    tab.reload()
  }

  tab.click("Undo")
  expect headline(tab) == "Coral to move"
  tab.reload()
  expect headline(tab) == "Coral to move" and choice(tab) == "azure"
  tab.click("New game")
  expect headline(tab) == "Azure to move"
}

test "a game that Coral opened is judged, looked through and played on" {
  tab = open_saved(old_save)
  choose(tab, "Coral")
  make_moves(tab, corals_win)
  expect headline(tab) == "Coral wins, 3–0"
  expect tab.texts(css(".score.coral .filled")) == ["74", "72", "76"]
  press_slip(tab, 2)
  expect tab.texts(css(".slip")) == [
    "Move 2, Azure 42→72 gave away a piece",
    "Move 4, Azure 26→51 gave away a piece",
    "Move 6, Azure 46→76 allowed a win",
  ]
  make_moves(tab, [(74, 75)])
  expect headline(tab) == "That's a best move"

  tab.click("Start")
  choose(tab, each("Coral", "Azure"))
  expect headline(tab) == "The start" and news(tab) == "Coral moves first."
  for control in ["Play on from here", "Play on"] { tab.click(control) }
  expect headline(tab) == "Coral to move" and armies(tab) == old_armies and logged(tab).is_empty()
}

test "after a move, the choice waits for New game" {
  tab = open_saved(old_save)
  make_moves(tab, [(26, 51)])
  choose(tab, "Coral")
  expect tab.texts(css(".log li.azure")) == ["26→51"] and logged(tab).size == 1
  expect headline(tab) == "Coral to move"
  for control in ["New game", "Abandon it"] { tab.click(control) }
  expect logged(tab).is_empty() and headline(tab) == "Coral to move"
}

fn expect_computer_to_open(tab: BrowserTab) {
  wait(600ms)
  expect headline(tab) == "Coral is thinking…" and news(tab) == "Coral moves first."
  wait(5s)
  expect headline(tab) == "Your move" and logged(tab).size == 1
  expect tab.count(css(".log li.coral")) == 1
  expect tab.is_disabled("Undo") and tab.count(css(".primer")) == 1
}

test "the computer opens, and the game isn't under way until the player has moved" {
  tab = open_saved(old_save, against: "Scholar (fair)")
  choose(tab, "Coral")
  expect_computer_to_open(tab)
  tab.click("New game")
  expect not tab.is_visible("Abandon it") and army(tab, "azure") != "26 42 46 74 81"
  expect_computer_to_open(tab)

  // Its opening is a move like any other, which the choice can't take back.
  opening = logged(tab)
  choose(tab, "Azure")
  expect logged(tab) == opening
  for control in ["Start", "Play on from here", "Play on"] { tab.click(control) }
  expect_computer_to_open(tab)
}

test "Undo stops at the computer's opening move" {
  tab = open_saved(old_save, against: "Scholar (fair)")
  choose(tab, "Coral")
  wait(5s)
  opening = logged(tab)
  saved = json.decode<SavedGame>(stored_game(tab) else "")
  made = model.plain_moves((saved.replay() else panic("the page saved it")).now)[0]
  make_move(tab, made)
  wait(5s)
  expect logged(tab).size == 3 and tab.count(css(".primer")) == 0
  tab.click("New game")
  tab.click("Keep playing")
  tab.click("Undo")
  wait(5s)
  expect logged(tab) == opening and opening.size == 1
  expect headline(tab) == "Your move" and tab.is_disabled("Undo")
}

test "with two tabs open the computer opens once, or not at all if Azure is chosen in time" {
  (first, second) = (open_saved(old_save, against: "Scholar (fair)"), open_tab("/"))
  choose(first, "Coral")
  wait(each(100ms, 699ms))
  is_withdrawn = each(true, false)
  if is_withdrawn { choose(second, "Azure") }
  wait(5s)
  expect logged(first) == logged(second) and logged(first).size == if is_withdrawn { 0 } else { 1 }
  expect headline(first) == "Your move" and headline(second) == "Your move"
}

test "tabs share the choice and the game, and Azure still opens a puzzle" {
  (first, second) = (open_saved(old_save), open_tab("/"))
  choose(first, "Coral")
  make_moves(first, [(38, 37)])
  expect logged(second) == ["38→37"] and headline(second) == "Azure to move"
  expect choice(second) == "coral"
  second.click("Puzzles")
  expect armies(second) == "11 8 40 34 80 against 18 45 35 59 57"
  make_moves(second, [(11, 3)])
  wait(1s)
  expect headline(second) == "That’s the fork. Now take a piece"
}

test "choosing in a tab that has missed the first move leaves that game alone" {
  tab = if each(true, false) { open_saved(old_save) } else { open_after([]) }
  newer = old_save_of([(26, 51)], start: fair_start)
  save_from_another_tab(tab, newer, is_heard: false)
  choose(tab, "Coral")
  expect stored_game(tab) == newer and tab.texts(css(".log li.azure")) == ["26→51"]
  expect tab.count(css(".redeal")) == 0
}

test "a side that could make a capture certain is dealt a new game, and the page says why" {
  expect model.can_make_capture_certain(first_start.passed())
  tab = open_after([])
  choose(tab, "Coral")
  dealt = armies(tab)
  expect dealt != first_armies and headline(tab) == "Coral to move"
  expect tab.texts(css(".redeal"))
    == ["This is a new deal, since Coral’s first move could have forced a capture in the last one."]

  for side in ["Azure", "Coral"] {
    choose(tab, side)
    expect armies(tab) == dealt and headline(tab) == "{side} to move"
    expect tab.count(css(".redeal")) == 0
  }
}

test "the reason for a new deal outlasts the computer's opening" {
  tab = open_tab("/")
  choose(tab, "Coral")
  expect_computer_to_open(tab)
  expect tab.count(css(".redeal")) == 1
  tab.click("New game")
  expect tab.count(css(".redeal")) == 0
}

test "the first game isn't dealt again once it has a move" {
  tab = open_after([(24, 6)])
  saved = stored_game(tab)
  choose(tab, "Coral")
  expect stored_game(tab) == saved and tab.count(css(".redeal")) == 0
}

test "the choice is beside Against on any window, and works from the keyboard" {
  set_time_limit(120s)
  tab = open_saved(old_save)
  for (width, height) in [(320, 568), (390, 800), (480, 800), (672, 360), (1280, 800)] {
    tab.resize(width, height)
    [against, first] = tab.bounding_boxes(css(".choices select")) else panic("there are two")
    expect first.y == against.y and first.x > against.x + against.width
    expect not tab.overflows_horizontally(css("html, .choices"))
  }

  tab.focus("Against")
  tab.press("tab")
  tab.press("down")
  expect tab.is_focused("First move") and headline(tab) == "Coral to move"
}
