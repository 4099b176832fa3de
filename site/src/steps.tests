// Steps that the page tests share.
import test_tabs { BrowserTab, becomes_true, css, open_tab }
import ./position { Move, Position }
import ./samples { save_of }
import ./spiral { Square }

// Makes these moves by clicking. With no `start`, it's a first visit, and nothing has been saved.
pub fn open_after(moves: [(Square, Square)], start: Position? = none) -> BrowserTab {
  tab = open_saved(start.map(it => save_of([], start: it)))
  make_moves(tab, moves)
  tab
}

// Opens the page in a browser that has this text as its saved game.
pub fn open_saved(save: Text?, against: Str = "A friend") -> BrowserTab {
  tab = open_tab("/")
  tab.type("Against", against)
  if save is some(text) {
    save_from_another_tab(tab, text, is_heard: false)
    tab.reload()
  }

  tab
}

// A tab that doesn't hear of the save falls behind, as a frozen one does.
pub fn save_from_another_tab(tab: BrowserTab, save: Str, is_heard: Bool = true) {
  tab.store(:local, "game", save, is_heard: is_heard)
}

pub fn stored_game(tab: BrowserTab) -> Text? { tab.stored(:local, "game") }

pub fn square(number: Square) -> Text { css("#square-{number}") }

pub fn make_moves(tab: BrowserTab, moves: [(Square, Square)]) {
  for (from, to) in moves { make_move(tab, Move { from, to }) }
}

pub fn make_move(tab: BrowserTab, move: Move) {
  tab.click(square(move.from))
  tab.click(square(move.to))
}

// Moves are numbered from 1.
pub fn logged_move(number: Int) -> Text { css(".log li:nth-child({number}) button") }

// Waits for the game to be judged, and presses the card for this move.
pub fn press_slip(tab: BrowserTab, number: Int) {
  card = css(".slip", showing: "Move {number},")
  expect becomes_true(1m, () => tab.count(card) == 1)
  tab.click(card)
}

// The squares that have a mark of this kind.
pub fn marked(tab: BrowserTab, kind: Str) -> List<Int> {
  List
    .filled_by(81, i => i + 1)
    .filter(number => tab.count(css("{kind} [data-square='{number}']")) > 0)
}

pub fn army(tab: BrowserTab, side: Str) -> Text { tab.texts(css(".army.{side} .piece")).join(" ") }
pub fn armies(tab: BrowserTab) -> Text { "{army(tab, "azure")} against {army(tab, "coral")}" }
pub fn headline(tab: BrowserTab) -> Text { tab.texts(css(".news h2")).join("") }
pub fn news(tab: BrowserTab) -> Text { tab.texts(css(".news p")).join("") }
pub fn caption(tab: BrowserTab) -> Text { tab.texts(css(".caption")).join("") }
