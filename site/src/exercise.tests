import test_tabs { BrowserTab, css, open_tab, wait }
import ./model { plain_labels }
import ./samples { first_game_after, near_trap, old_save_of, quick_win, slow_win }
import ./steps {
  armies, army, caption, headline, logged_move, make_move, make_moves, marked, news, open_after,
  open_saved, press_slip, square, stored_game,
}

with test_tabs

fn best_listed(tab: BrowserTab) -> Text { tab.texts(css(".best strong")).join(" ") }

test "a slip's card sets an exercise without hints, which leaves the save alone" {
  tab = open_after(quick_win)
  saved = stored_game(tab)
  tab.click(logged_move(1))
  expect tab.count(css(".forks .lead")) == 2
  press_slip(tab, 2)
  expect headline(tab) == "Find a better move" and tab.count(css(".forks, .best")) == 0
  expect news(tab) == "On move 2, Coral played 58→57, which gave away a piece."
  expect armies(tab) == "74 80 6 76 44 against 58 64 16 60 32"
  expect tab.texts(css(".threats.azure strong")) == ["60 = 6 × 10"]
  tab.click(square(16))
  tab.hover(square(15))
  expect tab.count(css(".destination")) > 0 and tab.count(css(".flag, .exposes")) == 0
  expect caption(tab) == "15 = 3 × 5"

  tab.click(square(15))
  expect headline(tab) == "16→15 gave away a piece"
  expect news(tab) == "Azure could reply 76→10, which takes 60 with 6 × 10."
  expect tab.texts(css(".refutation :is(strong, .target, .attacker, small)"))
    == ["76→10", "60", "6", "10", "60 = 6 × 10"]
  make_moves(tab, [(76, 10)])
  expect army(tab, "azure") == "74 80 6 76 44" and stored_game(tab) == saved

  tab.click("Try again")
  expect headline(tab) == "Find a better move" and army(tab, "coral") == "58 64 16 60 32"
  make_moves(tab, [(60, 61)])
  expect headline(tab) == "That's a best move" and tab.count(css(".refutation")) == 0

  tab.click("Next slip")
  expect headline(tab) == "Find a better move" and news(tab).starts_with("On move 6,")
  expect armies(tab) == "74 80 6 10 8 against 58 64 16 32"
  expect tab.is_enabled("Next slip")
  tab.click("Next slip")
  expect news(tab).starts_with("On move 8,") and tab.is_disabled("Next slip")
  expect stored_game(tab) == saved and tab.count(css(".log li")) == 9
}

test "a reply may be named for forcing a capture, or for winning by a trap" {
  tab = open_after(near_trap + [(76, 77), (56, 74)])
  press_slip(tab, 1)
  make_moves(tab, [(74, 73)])
  expect headline(tab) == "74→73 gave away a piece"
  expect news(tab) == "Coral could reply 32→6, which forces a capture."
  expect tab.texts(css(".refutation .lead")) == ["32→6"]
  tab.click("Next slip")
  expect news(tab).starts_with("On move 2,")

  press_slip(tab, 5)
  make_moves(tab, [(76, 77)])
  expect headline(tab) == "76→77 allowed a win"
  expect news(tab) == "Coral could reply 56→74, which wins by a trap."
  tab.click("Show me")
  expect best_listed(tab) == "43→3"
}

test "a reply that takes two pieces has a tree for each" {
  tab = open_after(quick_win)
  press_slip(tab, 8)
  make_moves(tab, [(57, 58)])
  expect news(tab)
    == "Azure could reply 6→4, which wins by taking 64 with 2 × 4 × 8 and 32 with 4 × 8."
  expect tab.texts(css(".refutation .target")) == ["64", "32"]
}

test "a move that misses a win is refuted only if it also gives or loses" {
  tab = open_after(slow_win[..12] + [(2, 10), (58, 57), (6, 4)])
  press_slip(tab, 13)
  make_moves(tab, [(74, 75)])
  expect headline(tab) == "74→75 missed a win" and tab.count(css(".refutation")) == 0
  tab.click("Try again")
  make_moves(tab, [(6, 42)])
  expect headline(tab) == "6→42 missed a win" and tab.count(css(".refutation")) == 1
  tab.click("Try again")
  make_moves(tab, [(2, 4)])
  expect headline(tab) == "That's a best move" and tab.count(css(".triumph.azure")) == 1
}

test "exactly the best moves are accepted, and every other gets its own label" {
  set_time_limit(120s)
  tab = open_after(slow_win)
  press_slip(tab, 8)
  for (made, label) in plain_labels(first_game_after(slow_win[..7])) {
    make_move(tab, made)
    verdict = label.map(it => "{made.from}→{made.to} {it}") else "That's a best move"
    expect headline(tab) == verdict
    tab.click("Try again")
  }
}

test "Show me resets the position, and lists and traces every best move" {
  tab = open_after(slow_win)
  press_slip(tab, 2)
  make_moves(tab, [(16, 15)])
  tab.click("Show me")
  expect army(tab, "coral") == "58 64 16 60 32" and headline(tab) == "Find a better move"
  expect best_listed(tab) == "60→33 60→34 60→59 60→61"
  tab.focus(css(".best .lead", showing: "60→61"))
  expect ["x1", "y1", "x2", "y2"].map(it => tab.attribute(css(".plans.coral .arrow"), it) else "")
    == ["58", "-400", "40", "-400"]

  press_slip(tab, 7)
  expect best_listed(tab) == ""
  tab.click("Show me")
  expect best_listed(tab) == "6→4 10→2 10→4"
  tab.hover(css(".best .lead", showing: "10→2"))
  expect marked(tab, ".plans.azure") == [2]
  expect (tab.count(css(".plans .arrow")), tab.count(css(".plans .shot"))) == (1, 2)
  make_moves(tab, [(10, 2)])
  expect headline(tab) == "That's a best move" and best_listed(tab) == ""
}

test "the player can move for the computer, which stays out of it" {
  tab = open_after(quick_win)
  tab.type("Against", "Scholar (fair)")
  press_slip(tab, 6)
  wait(1m)
  make_moves(tab, [(16, 4)])
  wait(1m)
  expect headline(tab) == "That's a best move" and tab.count(css(".log li")) == 9
}

test "whatever steps through the game or returns to the present ends the exercise" {
  set_time_limit(120s)
  (control, expected): (Text, Text) = each(
    ("Start", "The start"),
    ("Back", "Move 4 of 9"),
    ("Forward", "Move 6 of 9"),
    ("Latest", "Azure wins, 4–0"),
    (logged_move(5), "Move 5 of 9"),
    ("New game", "Azure to move"),
  )
  tab = open_after(quick_win)
  press_slip(tab, 6)
  make_moves(tab, [(16, 4)])
  tab.click(control)
  if control == "New game" { tab.click("Abandon it") }
  expect headline(tab) == expected and not tab.is_visible("Try again")
}

test "Undo in an exercise takes back the move that was tried, and leaves the game alone" {
  tab = open_after(quick_win)
  press_slip(tab, 2)
  make_moves(tab, [(58, 59)])
  expect headline(tab) == "58→59 gave away a piece"
  tab.click("Undo")
  expect headline(tab) == "Find a better move" and army(tab, "coral") == "58 64 16 60 32"
  expect tab.is_disabled("Undo")
  make_moves(tab, [(60, 59)])
  expect headline(tab) == "That's a best move"
  if each(true, false) { tab.click("Latest") } else { tab.reload() }
  wait(1m)
  expect headline(tab) == "Azure wins, 4–0"
  expect (tab.count(css(".log li")), tab.count(css(".slip"))) == (9, 3)
}

test "Undo is disabled in an exercise while no move has been tried" {
  tab = open_after(quick_win)
  press_slip(tab, 2)
  expect tab.is_disabled("Undo")
  make_moves(tab, [(58, 59)])
  tab.click(each("Try again", "Show me", "Next slip"))
  expect tab.is_disabled("Undo")
}

test "New game asks first in an exercise, or at an earlier position of a finished game" {
  tab = open_after(quick_win)
  press_slip(tab, 2)
  make_moves(tab, [(58, 59)])
  place: Text = each("58→59 gave away a piece", "Move 8 of 9")
  if place == "Move 8 of 9" { tab.click(logged_move(8)) }
  before = (tab.screen(), stored_game(tab))
  for control in ["New game", "Keep playing"] { tab.click(control) }
  expect headline(tab) == place and (tab.screen(), stored_game(tab)) == before
  for control in ["New game", "Abandon it"] { tab.click(control) }
  expect headline(tab) == "Azure to move" and tab.count(css(".log li, .exercise")) == 0
}

test "once an exercise is left, Undo acts on the real game, and New game at its end asks nothing" {
  (place, control, moves_left): (Int, Text, Int) = each((8, "Undo", 8), (9, "New game", 0))
  tab = open_after(quick_win)
  press_slip(tab, 2)
  tab.click(logged_move(place))
  tab.click(control)
  expect headline(tab) == "Azure to move" and tab.count(css(".log li")) == moves_left
}

test "a move that's been tried is still shown after a visit to the puzzles" {
  tab = open_after(quick_win)
  press_slip(tab, 2)
  make_moves(tab, [(58, 59)])
  for control in ["Puzzles", "Play"] { tab.click(control) }
  expect headline(tab) == "58→59 gave away a piece"
  expect news(tab) == "Azure could reply 76→10, which takes 60 with 6 × 10."
  tab.click("Undo")
  expect headline(tab) == "Find a better move"
}

test "a first move that's chosen in an exercise waits for New game" {
  tab = open_after(quick_win)
  press_slip(tab, 6)
  tab.type("First move", "Coral")
  expect headline(tab) == "Find a better move"
  for control in ["New game", "Abandon it"] { tab.click(control) }
  expect headline(tab) == "Coral to move" and tab.count(css(".log li, .redeal")) == 0
}

test "Next slip hides the best moves, and only its card is marked as current" {
  tab = open_after(quick_win)
  press_slip(tab, 2)
  for control in ["Show me", "Next slip"] { tab.click(control) }
  expect best_listed(tab) == ""
  expect tab.texts(css(".slip[aria-current=true] small")) == ["Move 6, Coral"]
  expect tab.count(css(".log [aria-current]")) == 0 and not tab.is_visible("Play on from here")
}

test "Start leaves an exercise on the first move, though Back has nowhere to go" {
  tab = open_after(near_trap + [(76, 77), (56, 74)])
  press_slip(tab, 1)
  expect tab.texts(css(".stepper :disabled")) == ["Back"]
  tab.click("Start")
  expect headline(tab) == "The start" and tab.is_visible("Play on from here")
  expect tab.texts(css(".stepper :disabled")) == ["Start", "Back"]
}

type Stage = searching | revealed | tried_best | tried_slip

fn enter_exercise(tab: BrowserTab, stage: Stage) {
  tab.click("Play")
  press_slip(tab, 2)
  match stage {
    :searching => {}
    :revealed => tab.click("Show me")
    :tried_best => make_moves(tab, [(60, 59)])
    :tried_slip => make_moves(tab, [(58, 59)])
  }
}

// The controls are read from the page, so one that's added later is tried too. The save is from
// before there was a choice of first move, so even writing the same game again would show.
test "nothing that's pressed or chosen in an exercise changes the game or its save, without a yes" {
  set_time_limit(120s)
  stage = each(Stage.all)
  saved = old_save_of(quick_win)
  tab = open_saved(saved)
  enter_exercise(tab, stage)

  buttons = "button:enabled:not(.squares *, .log *)"
  var presses: List<(Text, Text?)> = [("Hints", none)]
  for name in tab.texts(css(buttons)) { presses.push((css(buttons, text: name), none)) }
  for number in 1..=quick_win.size { presses.push((logged_move(number), none)) }
  for i in 1..=tab.count(css("select")) {
    choice = ".choices label:nth-child({i}) select"
    for option in tab.texts(css("{choice} option")) { presses.push((css(choice), option)) }
  }

  for (target, option) in presses {
    enter_exercise(tab, stage)
    if option is some(chosen) { tab.type(target, chosen) } else { tab.click(target) }
    tab.press("escape")
    wait(5s)
    expect stored_game(tab) == saved
  }

  tab.click("Latest")
  expect headline(tab) == "Azure wins, 4–0" and tab.count(css(".log li")) == 9
}

test "a change from another tab ends the exercise" {
  (first, second) = (open_after(quick_win), open_tab("/"))
  press_slip(first, 8)
  second.click("Undo")
  expect headline(first) == "Azure to move" and first.count(css(".exercise, .slip")) == 0
}

test "an exercise can be done from the keyboard, and its buttons keep the focus" {
  tab = open_after(quick_win)
  wait(1m)
  tab.press_in(css(".slip", showing: "Move 2,"), "enter")
  expect tab.is_focused(square(58))
  for key in ["left", "left", "enter", "left", "enter"] { tab.press(key) }
  expect headline(tab) == "That's a best move"
  for control in ["Try again", "Show me", "Next slip"] {
    tab.press_in(control, "space")
    expect tab.is_focused(control)
  }

  expect news(tab).starts_with("On move 6,")
}
