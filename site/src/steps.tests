// Steps that the page tests share.
import test_tabs { BrowserTab, becomes_true, css, open_tab }
import ./position { Move }
import ./spiral { Square }

pub fn open_with_friend() -> BrowserTab {
  tab = open_tab("/")
  tab.type("Against", "A friend")
  tab
}

pub fn open_after(moves: [(Square, Square)]) -> BrowserTab {
  tab = open_with_friend()
  make_moves(tab, moves)
  tab
}

pub fn square(number: Square) -> Text { css("#square-{number}") }

pub fn make_moves(tab: BrowserTab, moves: [(Square, Square)]) {
  for (from, to) in moves { make_move(tab, Move { from, to }) }
}

pub fn make_move(tab: BrowserTab, move: Move) {
  tab.click(square(move.from))
  tab.click(square(move.to))
}

// Moves are numbered from 1.
pub fn logged_move(number: Int) -> Text { css(".log li:nth-child({number}) button") }

// Waits for the game to be judged, and presses the card for this move.
pub fn press_slip(tab: BrowserTab, number: Int) {
  card = css(".slip", showing: "Move {number},")
  expect becomes_true(1m, () => tab.count(card) == 1)
  tab.click(card)
}

// The squares that have a mark of this kind.
pub fn marked(tab: BrowserTab, kind: Str) -> List<Int> {
  List
    .filled_by(81, i => i + 1)
    .filter(number => tab.count(css("{kind} [data-square='{number}']")) > 0)
}

pub fn army(tab: BrowserTab, side: Str) -> Text { tab.texts(css(".army.{side} .piece")).join(" ") }
pub fn headline(tab: BrowserTab) -> Text { tab.texts(css(".news h2")).join("") }
pub fn news(tab: BrowserTab) -> Text { tab.texts(css(".news p")).join("") }
pub fn caption(tab: BrowserTab) -> Text { tab.texts(css(".caption")).join("") }
