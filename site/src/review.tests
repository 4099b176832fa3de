import test_tabs { BrowserTab, becomes_true, css, open_tab, wait }
import ./samples { first_armies, quick_win }
import ./steps {
  armies, army, headline, logged_move, make_moves, marked, news, open_after, square, stored_game,
}

with test_tabs

fn disabled_steps(tab: BrowserTab) -> List<Text> { tab.texts(css(".stepper :disabled")) }
fn highlighted(tab: BrowserTab) -> List<Text> { tab.texts(css(".log [aria-current]")) }

test "a finished game can be looked through, and a reload returns to its end" {
  tab = open_after(quick_win)
  saved = stored_game(tab)
  tab.click(logged_move(5))
  expect headline(tab) == "Move 5 of 9" and highlighted(tab) == ["76→10 takes 60"]
  expect news(tab) == "Azure moved 76 to 10, taking 60 with 6 × 10."
  expect armies(tab) == "74 80 6 10 8 against 58 64 16 32"
  expect tab.texts(css(".score.azure .filled")) == ["60"]
  expect tab.texts(css(".threats.azure strong")) == ["16 = 2 × 8", "32 = 4 × 8"]
  expect tab.count(css(".triumph, .spoils")) == 0 and disabled_steps(tab).is_empty()
  make_moves(tab, [(16, 4)])
  expect army(tab, "coral") == "58 64 16 32" and marked(tab, ".origin").is_empty()

  for _ in 0..2 { tab.click("Forward") }
  expect tab.texts(css(".openings.azure strong")).has("64 = 2 × 32")
  tab.click("Start")
  expect headline(tab) == "The start" and disabled_steps(tab) == ["Start", "Back"]
  expect armies(tab) == first_armies
  expect highlighted(tab).is_empty() and tab.count(css(".trail")) == 0
  expect stored_game(tab) == saved

  tab.reload()
  expect headline(tab) == "Azure wins, 4–0" and tab.count(css(".log li")) == 9
}

test "there's nothing to step through before the first move" {
  expect disabled_steps(open_after([])) == ["Start", "Back", "Forward", "Latest"]
}

test "an earlier position has its own last move, and its forks if hints are on" {
  tab = open_after(quick_win[..5])
  trail = ["x1", "y1", "x2", "y2"].map(it => tab.attribute(css(".trail"), it))
  forks = tab.texts(css(".forks .lead"))
  make_moves(tab, quick_win[5..])
  tab.click(logged_move(5))
  expect ["x1", "y1", "x2", "y2"].map(it => tab.attribute(css(".trail"), it)) == trail
  expect forks.size == 3 and tab.texts(css(".forks .lead")) == forks
  tab.click("Hints")
  expect headline(tab) == "Move 5 of 9" and tab.count(css(".forks")) == 0
}

test "an earlier position has the rest that a piece had left then" {
  tab = open_after([(24, 23), (58, 57), (80, 81), (57, 58), (81, 80), (58, 57), (23, 22)])
  tab.click(logged_move(4))
  expect tab.name_of(square(23)) == "23, prime, Azure piece, may stay 1 more turn"
  tab.click(logged_move(6))
  expect tab.name_of(square(23)) == "23, prime, Azure piece, must leave"
  expect news(tab) == "Coral moved 58 to 57. Time’s up: the piece on 23 must leave shelter now."
}

test "Latest, or stepping to the last move, returns to the present, where play goes on" {
  tab = open_after(quick_win[..4])
  tab.click("Back")
  expect headline(tab) == "Move 3 of 4"
  tab.press_in(each("Latest", "Forward", logged_move(4)), "enter")
  expect headline(tab) == "Azure to move" and disabled_steps(tab) == ["Forward", "Latest"]
  expect highlighted(tab) == ["57→58"]
  make_moves(tab, quick_win[4..5])
  expect army(tab, "coral") == "58 64 16 32"
}

test "Undo and New game act on the real game, and return to it" {
  tab = open_after(quick_win[..6])
  tab.click(logged_move(2))
  tab.click("Undo")
  expect headline(tab) == "Coral to move" and army(tab, "azure") == "74 80 6 10 8"
  tab.click("Start")
  tab.click("New game")
  tab.click("Keep playing")
  expect headline(tab) == "The start"
  tab.click("New game")
  tab.click("Abandon it")
  expect headline(tab) == "Azure to move" and army(tab, "coral") != "58 64 16 60 32"
}

test "each tab looks back by itself, until another changes the game" {
  (first, second) = (open_after(quick_win[..4]), open_tab("/"))
  first.click(logged_move(3))
  expect (headline(first), headline(second)) == ("Move 3 of 4", "Azure to move")
  if each(true, false) { make_moves(second, quick_win[4..5]) } else { second.click("Undo") }
  expect headline(first) == "Coral to move" and army(first, "azure") == army(second, "azure")
}

test "the computer waits while the player looks back" {
  tab = open_tab("/")
  make_moves(tab, [(44, 2)])
  wait(each(100ms, 699ms))
  tab.click("Back")
  wait(1m)
  expect headline(tab) == "The start" and tab.count(css(".log li")) == 1
  tab.click("Latest")
  wait(5s)
  expect headline(tab) == "Your move" and tab.count(css(".log li")) == 2
}

test "playing on from an earlier position asks first, and then drops the later moves" {
  tab = open_after(quick_win)
  tab.type("Against", "Scholar (fair)")
  expect not tab.is_visible("Play on from here")
  tab.click(logged_move(3))
  wait(10m)
  expect headline(tab) == "Move 3 of 9" and army(tab, "coral") == "57 64 16 60 32"

  tab.click("Play on from here")
  expect tab.is_visible("Drop the last 6 moves, and play on?")
  tab.click("Keep the game")
  expect headline(tab) == "Move 3 of 9" and tab.count(css(".log li")) == 9

  tab.press_in("Play on from here", "enter")
  tab.press_in("Play on", "enter")
  expect tab.texts(css(".log li")) == ["24→6", "58→57", "44→8"]
  expect tab.is_focused(css(".stepper"))
  wait(5s)
  log = tab.texts(css(".log li"))
  expect log.size == 4 and news(tab).starts_with("Coral moved")
  tab.reload()
  expect tab.texts(css(".log li")) == log and headline(tab) == "Your move"
}

test "playing on from before the winning move drops it, and the slips with it" {
  tab = open_after(quick_win)
  expect becomes_true(1m, () => tab.count(css(".slip, .query")) == 6)
  for control in ["Back", "Play on from here"] { tab.click(control) }
  expect tab.is_visible("Drop the last move, and play on?")
  tab.click("Play on")
  expect headline(tab) == "Azure to move" and tab.count(css(".log li")) == 8
  expect tab.count(css(".slips, .query")) == 0
}

test "no move is dropped if another tab changes the game while the question is open" {
  (first, second) = (open_after(quick_win[..4]), open_tab("/"))
  first.click("Start")
  first.click("Play on from here")
  make_moves(second, quick_win[4..5])
  first.click("Play on")
  for tab in [first, second] { expect tab.count(css(".log li")) == 5 }
}
