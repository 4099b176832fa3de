import test_tabs { BrowserTab, css, open_tab, wait }
import ./steps { armies, army, headline, make_moves, marked, news, open_after, square }

with test_tabs

// In the first puzzle Azure is on 11, 8, 40, 34 and 80, and Coral is on 18, 45, 35, 59 and 57.
// Sliding 11 to 3 threatens 3 × 6, 3 × 15 and 3 × 19.
fn open_puzzles() -> BrowserTab {
  tab = open_tab("/")
  tab.click("Puzzles")
  tab
}

test "the first puzzle promises a capture, and not a piece won, since Coral can take one back" {
  tab = open_puzzles()
  expect armies(tab) == "11 8 40 34 80 against 18 45 35 59 57"
  expect news(tab)
    == "Just one move forces a capture without allowing one first. It threatens two or more pieces."
  tab.click("Show me")
  expect tab.texts(css(".forks .lead"))[0] == "11 → 3 forks 18, 45 and 57 forces a capture"
}

test "the fork and then a capture solve a puzzle, and the next one is remembered" {
  tab = open_puzzles()
  make_moves(tab, [(11, 3)])
  wait(1s)
  expect headline(tab) == "That’s the fork. Now take a piece"
  make_moves(tab, [(34, 15)])
  expect headline(tab) == "Solved!" and tab.texts(css("figcaption")) == ["45 = 3 × 15"]
  tab.click("Next puzzle")
  expect headline(tab) == "Find the fork" and army(tab, "azure") == "6 12 13 32 28"
  tab.reload()
  tab.click("Puzzles")
  expect tab.texts(css(".eyebrow")) == ["Puzzle 2"]
}

test "Next puzzle keeps the focus" {
  tab = open_puzzles()
  tab.focus("Next puzzle")
  for _ in 0..2 { tab.press("enter") }
  expect tab.texts(css(".eyebrow")) == ["Puzzle 3"] and tab.is_focused("Next puzzle")
}

test "the next puzzle starts afresh, even while Coral is thinking" {
  tab = open_puzzles()
  tab.click("Show me")
  make_moves(tab, [(11, 3)])
  tab.click("Next puzzle")
  wait(5s)
  expect army(tab, "azure") == "6 12 13 32 28"
  expect headline(tab) == "Find the fork" and tab.count(css(".forks, .trail")) == 0
}

test "Next puzzle never loses the progress that another tab has made" {
  (saved, next) = each((1, 2), (2, 2), (3, 3), (40, 40))
  tab = open_puzzles()
  tab.store(:local, "puzzle", "{saved}", is_heard: false)
  tab.click("Next puzzle")
  expect tab.stored(:local, "puzzle") == "{next}"
  expect tab.texts(css(".eyebrow")) == ["Puzzle {next}"]
}

test "the threats follow a puzzle as it's played, and go when it's tried again" {
  tab = open_puzzles()
  calm: List<Text> = ["Azure can take nothing", "Coral threatens nothing"]
  expect tab.texts(css(".threats")) == calm
  make_moves(tab, [(11, 3)])
  expect tab.texts(css(".threats h3")) == ["Azure threatens", "Coral can take nothing"]
  expect tab.texts(css(".threats strong")) == ["18 = 3 × 6", "45 = 3 × 15", "57 = 3 × 19"]
  expect marked(tab, ".sight") == [18, 45, 57]

  // Coral's step from 18 to 19 saves that piece, and keeps Azure off a factor of 57.
  wait(1s)
  expect army(tab, "coral") == "19 45 35 59 57"
  expect tab.texts(css(".threats strong")) == ["45 = 3 × 15"]
  expect marked(tab, ".sight") == [45]
  tab.click("Try again")
  expect tab.texts(css(".threats")) == calm and marked(tab, ".sight").is_empty()
}

test "a piece that's ringed after a puzzle is solved has its factor tree" {
  tab = open_puzzles()
  tab.store(:local, "puzzle", "8")
  make_moves(tab, [(8, 2)])
  wait(1s)
  make_moves(tab, [(21, 31)])
  expect headline(tab) == "Solved!" and marked(tab, ".sight") == [20]
  expect tab.texts(css(".threats strong")) == ["20 = 4 × 5"]
}

test "a wrong move is answered, and Show me gives the fork away" {
  tab = open_puzzles()
  expect tab.count(css(".forks")) == 0
  expect tab.texts(css(".workings p"))[..2] == ["18 = 2 × 9 = 3 × 6", "35 = 5 × 7"]
  make_moves(tab, [(80, 81)])
  wait(1s)
  make_moves(tab, [(81, 80)])
  expect headline(tab) == "Coral has an answer to that"
  tab.click("Show me")
  expect tab.texts(css(".forks strong"))[0] == "11 → 3"
  expect tab.texts(css(".forks small"))[..2] == ["forks 18, 45 and 57", "forces a capture"]
}

test "a fork that isn't followed by a capture solves nothing" {
  tab = open_puzzles()
  make_moves(tab, [(11, 3)])
  wait(1s)
  make_moves(tab, [(80, 81)])
  expect headline(tab) == "You let the capture slip"
}

test "the solver can't move Coral's pieces, while it's thinking or afterward" {
  tab = open_puzzles()
  make_moves(tab, [(11, 3), (35, 36)])
  expect army(tab, "coral") == "18 45 35 59 57"
  wait(1s)
  make_moves(tab, [(34, 15), (35, 36)])
  expect army(tab, "coral") == "19 35 59 57"
}

test "trying again before Coral replies cancels the reply" {
  tab = open_puzzles()
  make_moves(tab, [(80, 81)])
  tab.click("Try again")
  wait(5s)
  expect armies(tab) == "11 8 40 34 80 against 18 45 35 59 57"
}

test "a visit to the puzzles leaves the game as it was, with nothing in hand" {
  tab = open_after([(44, 2), (58, 57)])
  tab.click("Puzzles")
  tab.click(square(80))
  tab.click("Play")
  expect army(tab, "azure") == "74 80 24 76 2" and marked(tab, ".origin").is_empty()
}
