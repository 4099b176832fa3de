// What fits and what's in view, in windows from a small phone's to a desktop's.
import test_tabs { BrowserTab, becomes_true, css, wait }
import ./samples { melee, quick_win, save_of, set_out, slow_win }
import ./steps {
  caption, headline, logged_move, make_moves, marked, open_after, open_saved, press_slip,
  save_from_another_tab, square,
}

with test_tabs

// These are the narrowest windows of each of the style sheet's layouts, and a common phone's.
fn expect_to_fit(tab: BrowserTab) {
  for (width, height) in [(320, 568), (360, 740), (545, 900), (672, 360), (832, 1000)] {
    tab.resize(width, height)
    expect not tab.overflows_horizontally(css("html, .scoreboard, .score, .reports, dialog"))

    // Each report has the whole width, and comes after the controls.
    (column, controls) = (tab.bounding_box(css(".reports")), tab.bounding_box(css(".controls")))
    for report in tab.bounding_boxes(css(".report")) {
      expect report.width == column.width and report.y >= controls.y + controls.height
    }
  }
}

test "every screen fits every layout's narrowest window" {
  set_time_limit(120s)
  tab = open_after([])
  expect_to_fit(tab)
  make_moves(tab, quick_win[..8])
  expect_to_fit(tab)
  make_moves(tab, quick_win[8..])
  expect_to_fit(tab)
  press_slip(tab, 2)
  expect_to_fit(tab)

  // These leave an opened threat, and a capture that's certain.
  save_from_another_tab(tab, save_of([]))
  make_moves(tab, [(44, 12), (16, 2), (24, 6), (32, 4)])
  expect tab.count(css(".openings, .certain")) == 2
  expect_to_fit(tab)
  for control in ["Puzzles", "Show me", "Rules"] {
    tab.click(control)
    expect_to_fit(tab)
  }
}

fn is_in_view(tab: BrowserTab, target: Str, height: Int) -> Bool {
  box = tab.bounding_box(target)
  box.y > -1.0 and box.y + box.height < F64(height) + 1.0
}

fn scroll_down(tab: BrowserTab) {
  tab.focus(css(".log li:last-child button"))
  tab.scroll_by(css(".log"), 0.0, 5000.0)
}

test "the four step buttons fit on a phone's screen with the whole board" {
  set_time_limit(120s)
  tab = open_after(quick_win)
  for (width, height) in [(390, 800), (360, 640), (320, 568), (667, 375), (844, 390)] {
    tab.resize(width, height)
    (board, buttons) = (tab.bounding_box(css(".board")), tab.bounding_boxes(css(".stepper button")))
    expect buttons.size == 4
    for button in buttons {
      span = max(board.y + board.height, button.y + button.height) - min(board.y, button.y)
      expect span <= F64(height)
    }
  }
}

test "pressing a slip's card brings the board into view, with the exercise's heading and buttons" {
  set_time_limit(120s)
  tab = open_after(quick_win)
  height = 800
  tab.resize(each(390, 1280), height)
  if each(true, false) { tab.click(logged_move(7)) }
  wait(1m)
  scroll_down(tab)
  press_slip(tab, 8)
  for part in [".board", ".news", ".stepper", ".exercise"] {
    expect is_in_view(tab, css(part), height)
  }

  expect tab.is_disabled("Next slip")
}

test "pressing a move or a card brings the board into view on any phone" {
  set_time_limit(120s)
  tab = open_after(slow_win)
  wait(1m)
  for (width, height) in [(390, 800), (320, 568), (667, 375)] {
    tab.resize(width, height)
    for target in [logged_move(9), css(".slip", showing: "Move 8,"), logged_move(13)] {
      scroll_down(tab)
      expect not is_in_view(tab, css(".board"), height)
      tab.click(target)
      expect is_in_view(tab, css(".board"), height) and is_in_view(tab, "Latest", height)
    }
  }
}

fn expect_place_in_game(tab: BrowserTab, height: Int) {
  for part in [".scores", ".news", ".stepper"] { expect is_in_view(tab, css(part), height) }
  expect_board_and_line(tab, height)
}

test "on a wide window, pressing a move shows the score, its number and the step buttons" {
  set_time_limit(120s)
  tab = open_after(slow_win)
  expect becomes_true(1m, () => tab.count(css(".slip")) == 6)
  for (width, height) in [(1280, 800), (1366, 650), (802, 293)] {
    tab.resize(width, height)
    tab.click(logged_move(5))
    expect headline(tab) == "Move 5 of 13"
    expect_place_in_game(tab, height)
    tab.click("Latest")
  }
}

test "pressing a threat's tree brings the board into view, where it stays traced" {
  set_time_limit(120s)
  tab = open_after(quick_win[..7])
  tab.resize(390, 800)
  scroll_down(tab)
  expect not is_in_view(tab, css(".board"), 800)
  tree = css(".openings .lead", showing: "64 = 2 × 32")
  match each("mouse", "finger", "key") {
    "mouse" => tab.click(tree)
    "finger" => tab.tap(tree)
    else => tab.press_in(tree, "enter")
  }

  wait(1s)
  expect is_in_view(tab, css(".board"), 800) and marked(tab, ".plans") == [32]
  tab.focus("Rules")
  expect tab.count(css(".plans")) == 0
}

test "a threat's tree brings the board into view in a puzzle too" {
  tab = open_after([])
  tab.resize(320, 568)
  tab.click("Puzzles")
  make_moves(tab, [(11, 3)])
  wait(1s)
  tree = css(".threats.azure .lead:first-child")
  tab.scroll_by(tree, 0.0, 5000.0)
  expect not is_in_view(tab, css(".board"), 568)
  tab.click(tree)
  expect is_in_view(tab, css(".board"), 568) and tab.count(css(".plans")) == 1
}

fn expect_board_and_line(tab: BrowserTab, height: Int) {
  expect is_in_view(tab, css(".board"), height)
  expect is_in_view(tab, css(".caption"), height)
}

test "on a phone either way up, a card shows the whole board and its line, in a game or a puzzle" {
  set_time_limit(120s)
  tab = open_after(melee)
  is_puzzle = each(false, true)
  if is_puzzle {
    for control in ["Puzzles", "Show me"] { tab.click(control) }
  }

  for (width, height) in [(802, 293), (750, 340), (915, 360), (667, 331), (320, 568)] {
    tab.resize(width, height)
    tab.click(css(".lead", showing: if is_puzzle { "11 → 3" } else { "16 = 2 × 8" }))
    expect_board_and_line(tab, height)
  }
}

test "on a phone held sideways, the reason for a refusal is in sight" {
  tab = open_after([])
  tab.resize(750, 340)
  tab.scroll_by(css("h1"), 0.0, tab.bounding_box(css(".board")).y)
  for number in [24, 5] { tab.tap(square(number)) }
  expect caption(tab) == "24 can’t reach 5. Slide along a diagonal, or step one square sideways."
  expect_board_and_line(tab, 340)
}

// A search found this. Azure's 22 → 2 would take all five pieces, which makes for a very long hint.
const wordy_game = save_of(
  [(34, 14), (60, 16), (25, 10), (16, 60), (51, 3), (60, 16), (15, 4), (16, 60)],
  start: set_out([51, 15, 25, 34, 22], [60, 80, 24, 20, 28]),
)

// These include the least that's supported, and both sides of each change in the layout.
const widths = [320, 390, 671, 672, 750, 832, 1280]
const heights = [280, 340, 400, 448, 449, 650, 800]

fn is_board_beside_controls(tab: BrowserTab) -> Bool {
  board = tab.bounding_box(css(".board"))
  board.x + board.width <= tab.bounding_box(css(".controls")).x
}

test "in any window the board and its line come into view whole, and stay whole beside the cards" {
  set_time_limit(120s)
  width = each(widths)
  is_puzzle = each(false, true)
  tab = if is_puzzle { open_after([]) } else { open_saved(wordy_game) }
  if is_puzzle {
    for control in ["Puzzles", "Show me"] { tab.click(control) }
    tab.click(square(11))
  } else {
    tab.click(square(22))
    tab.hover(square(2))
    expect caption(tab).char_count() > 170
  }

  card = css(".forks .lead:last-child, .threats.azure .lead:last-child")
  for height in heights {
    tab.resize(width, height)
    for distance in [-5000.0, 5000.0] {
      tab.focus(card)
      tab.scroll_by(card, 0.0, distance)
      tab.press("enter")
      expect_board_and_line(tab, height)

      // The line grows after the scroll.
      tab.hover(square(2))
      expect_board_and_line(tab, height)
    }

    if not is_board_beside_controls(tab) { continue }
    tab.scroll_by(square(2), 0.0, -5000.0)
    for distance in [70.0, 100.0, 5000.0] {
      tab.scroll_by(square(2), 0.0, distance)
      expect_board_and_line(tab, height)
    }
  }
}

test "beside the board, any move or slip shows the place in the game, and any other card stays put" {
  set_time_limit(120s)
  (width, height) = each((672, 280), (750, 340), (832, 448), (672, 449), (832, 1000), (1280, 720))
  tab = open_after(slow_win)
  tab.resize(width, height)
  expect becomes_true(1m, () => tab.count(css(".slip")) == 6) and is_board_beside_controls(tab)
  slip = css(".slip", showing: "Move 8,")
  for target in [logged_move(1), logged_move(13), slip, logged_move(12)] {
    tab.click(target)
    expect_place_in_game(tab, height)
  }

  for (number, list) in [(5, ".threats.azure"), (5, ".forks"), (9, ".openings")] {
    tab.click(logged_move(number))
    card = css("{list} .lead:last-child")
    tab.click(card)
    expect is_in_view(tab, card, height)
    expect_board_and_line(tab, height)
  }
}
