// Brings the board into view after a press elsewhere on the page.

pub fn reveal_board() { Window.scroll_into_view("board") }

// On a wide window the board is always in view, but the score, the headline and the step buttons
// may not be.
pub fn reveal_scoreboard_and_board() {
  Window.scroll_into_view("scoreboard")
  reveal_board()
}
