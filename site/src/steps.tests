// Steps that the page tests share.
import test_tabs { BrowserTab, becomes_true, css, open_tab }

// Azure takes 60 with 6 × 10 and 16 with 2 × 8, and then lands on 4 to take both 32 and 64.
pub const quick_win = [
  (24, 6), (58, 57), (44, 8), (57, 58), (76, 10), (58, 57), (10, 2), (57, 58), (6, 4),
]

// Azure passes up a capture and then a win, before winning in the same way.
pub const slow_win = [
  (24, 6), (58, 57), (44, 8), (57, 58), (76, 10), (58, 57), (74, 75), (57, 58), (10, 2), (58, 57),
  (75, 74), (57, 58), (6, 4),
]

// Azure's piece on 73 is then due out next turn. After 76 → 77, Coral's 56 → 74 shuts it in.
pub const near_trap = [(74, 73), (32, 72), (44, 43), (58, 56)]

// These leave Azure on 74, 80, 4, 76 and 2, and Coral on 58, 64, 16, 60 and 12.
pub const melee = [(24, 6), (32, 31), (44, 2), (31, 3), (6, 4), (3, 12)]

pub fn open_with_friend() -> BrowserTab {
  tab = open_tab("/")
  tab.type("Against", "A friend")
  tab
}

pub fn open_after(moves: [(Int, Int)]) -> BrowserTab {
  tab = open_with_friend()
  make_moves(tab, moves)
  tab
}

pub fn square(number: Int) -> Text { css("#square-{number}") }

pub fn make_moves(tab: BrowserTab, moves: [(Int, Int)]) {
  for (from, to) in moves {
    tab.click(square(from))
    tab.click(square(to))
  }
}

// Moves are numbered from 1.
pub fn logged_move(number: Int) -> Text { css(".log li:nth-child({number}) button") }

// Waits for the game to be judged, and presses the card for this move.
pub fn press_slip(tab: BrowserTab, number: Int) {
  card = css(".slip", showing: "Move {number},")
  expect becomes_true(1m, () => tab.count(card) == 1)
  tab.click(card)
}

// The squares that have a mark of this kind.
pub fn marked(tab: BrowserTab, kind: Str) -> List<Int> {
  List
    .filled_by(81, i => i + 1)
    .filter(number => tab.count(css("{kind} [data-square='{number}']")) > 0)
}

pub fn army(tab: BrowserTab, side: Str) -> Text { tab.texts(css(".army.{side} .piece")).join(" ") }
pub fn headline(tab: BrowserTab) -> Text { tab.texts(css(".news h2")).join("") }
pub fn news(tab: BrowserTab) -> Text { tab.texts(css(".news p")).join("") }
pub fn caption(tab: BrowserTab) -> Text { tab.texts(css(".caption")).join("") }
