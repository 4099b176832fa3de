// What the page says about a square, and the hints about moves and forks.
import test_tabs { css }
import ./samples { near_trap, set_out }
import ./steps { caption, headline, make_moves, marked, open_after, square }

with test_tabs

const times_sign = "M-6-6 6 6M6-6-6 6"
const letter_y = "M-6-7 0 0 6-7M0 0V8"

test "pointing at a square says how it can be made" {
  tab = open_after([])
  tab.hover(square(30))
  expect caption(tab) == "30 = 2 × 15 = 3 × 10 = 5 × 6 = 2 × 3 × 5"
  tab.hover(square(23))
  expect caption(tab) == "23 is prime. A piece is safe here, for three turns at most."
  tab.hover(square(49))
  expect caption(tab)
    == "No two other squares multiply to 49, so it shelters a piece as a prime does."
}

test "a piece's moves are marked where they capture or expose a piece" {
  tab = open_after([(44, 2), (32, 4)])
  tab.click(square(24))
  expect marked(tab, ".captures") == [8]
  expect tab.attribute(css(".captures .flag path"), "d") == times_sign
  tab.hover(square(8))
  expect caption(tab) == "24 → 8 takes 16 with 2 × 8. Coral could take nothing in reply."

  // Coral's 4 can step to 3, and 3 × 16 is 48.
  tab.click(square(80))
  expect marked(tab, ".exposes") == [48]
  tab.hover(square(48))
  expect caption(tab) == "After 80 → 48, Coral could take 48 in reply."
}

// With another piece on 8, Azure's 10 can slide to 2 or to 4, making 16 or 32. If Coral blocks
// that diagonal, the 8 goes on to 6 and takes 60.
test "a fork is listed, traced and marked" {
  tab = open_after([])
  expect tab.texts(css(".forks")) == ["Azure can fork nothing"]
  make_moves(tab, [(24, 10), (58, 57)])
  expect tab.texts(css(".forks strong")) == ["80 → 8", "44 → 8"]
  expect tab.texts(css(".forks small"))[..2] == ["forks 16 and 32", "forces a capture"]
  tab.hover(css(".forks .lead", showing: "44 → 8"))
  expect marked(tab, ".plans") == [2, 4]
  expect tab.count(css(".plans .arrow:not(.later)")) == 1
  tab.click(square(44))
  expect marked(tab, ".forking") == [8]
  expect tab.attribute(css(".forking .flag path"), "d") == letter_y
  tab.hover(square(8))
  expect caption(tab) == "44 → 8 forks 16 and 32. Coral could take nothing in reply."
}

test "with hints off the threats are still listed, but moves and forks aren't judged" {
  tab = open_after([(44, 2), (32, 4)])
  tab.click("Hints")
  tab.click(square(24))
  tab.hover(square(8))
  expect caption(tab) == "8 = 2 × 4"
  expect tab.count(css(".captures, .exposes, .forks")) == 0
  expect tab.count(css(".threats .lead")) == 2
}

// Coral's piece on 2 is due out of shelter, and 10 is its last way out.
test "a move that traps is no fork, and its hint says that it wins" {
  start = set_out([76, 74, 24, 42, 78], [60, 58, 16, 30, 62])
  tab = open_after(
    [(74, 12), (58, 6), (24, 48), (6, 5), (42, 14), (5, 1), (48, 8), (1, 2)],
    start: start,
  )
  expect tab.texts(css(".forks strong")) == ["12 → 3", "14 → 3"]
  tab.click(square(76))
  expect marked(tab, ".forking").is_empty()
  tab.hover(square(10))
  expect caption(tab) == "76 → 10 wins. Coral would have no legal move."
  tab.click(square(10))
  expect headline(tab) == "Azure wins: Coral has no legal move"
}

test "a move that lets the enemy trap the mover is marked, and the trap's hint says that it wins" {
  tab = open_after(near_trap)
  tab.click(square(73))
  expect marked(tab, ".destination").has(74) and not marked(tab, ":has(> .peril)").has(74)
  tab.click(square(76))
  expect marked(tab, ":has(> .peril)").has(77)
  tab.hover(square(77))
  expect caption(tab) == "After 76 → 77, Coral could trap Azure in reply."
  tab.click(square(77))
  tab.click(square(56))
  tab.hover(square(74))
  expect caption(tab) == "56 → 74 wins. Azure would have no legal move."
  tab.click(square(74))
  expect headline(tab) == "Coral wins: Azure has no legal move"
}

// After the fork, Azure's piece on 2 is due out, and 66 → 8 closes its last diagonal.
test "a fork that risks a trap says so on its card" {
  start = set_out([2, 65, 10, 60, 57], [46, 8, 12, 55, 24])
  tab = open_after([(60, 16), (8, 66)], start: start)
  expect tab.texts(css(".forks .lead"))
    == ["57 → 3 forks 24 and 66 can be parried Coral could trap Azure"]
  tab.click(square(57))
  expect marked(tab, ".forking:has(> .peril)") == [3]
  tab.hover(square(3))
  expect caption(tab) == "57 → 3 forks 24 and 66. Coral could trap Azure in reply."
  tab.click(square(3))
  make_moves(tab, [(66, 8)])
  expect headline(tab) == "Coral wins: Azure has no legal move"
}

// Coral's 2 can slide to 74 and shut Azure in, or stay for 2 × 14 or 2 × 40.
test "a move that risks both a trap and a piece names both" {
  tab = open_after([(74, 73), (32, 72), (44, 43), (16, 2)])
  tab.click(square(24))
  tab.hover(square(28))
  expect caption(tab) == "After 24 → 28, Coral could trap Azure in reply, or take 28 or 80."
}
