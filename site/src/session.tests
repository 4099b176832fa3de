import test_tabs { css, open_tab, wait }
import ./steps { army, headline, make_moves, marked, news, open_with_friend, square }

with test_tabs

test "the computer replies once, and its pieces can't be moved meanwhile" {
  tab = open_tab("/")
  tab.type("Against", each("Pupil (easy)", "Professor (hard)"))
  make_moves(tab, [(44, 2), (58, 57)])
  expect headline(tab) == "Coral is thinking…" and army(tab, "coral") == "58 64 16 60 32"
  wait(10s)
  expect headline(tab) == "Your move" and news(tab).starts_with("Coral moved")
  expect army(tab, "azure") == "74 80 24 76 2"
}

test "Undo takes back a move, with the reply if that has come" {
  tab = open_tab("/")
  make_moves(tab, [(44, 2)])
  wait(each(100ms, 705ms, 5s))
  tab.click("Undo")
  wait(5s)
  expect (army(tab, "azure"), army(tab, "coral")) == ("74 80 24 76 44", "58 64 16 60 32")
  expect tab.is_disabled("Undo")
}

test "between friends Undo takes back one move, restores its capture and drops the piece in hand" {
  tab = open_with_friend()
  make_moves(tab, [(44, 2), (58, 57), (24, 8)])
  tab.click(square(64))
  tab.click("Undo")
  expect (army(tab, "azure"), army(tab, "coral")) == ("74 80 24 76 2", "57 64 16 60 32")
  expect tab.count(css(".filled")) == 0 and marked(tab, ".origin").is_empty()
}

test "a friend can take over while the computer is thinking" {
  tab = open_tab("/")
  make_moves(tab, [(44, 2)])
  tab.type("Against", "A friend")
  wait(5s)
  expect headline(tab) == "Coral to move"
}

test "a game that's under way is only abandoned after asking" {
  tab = open_with_friend()
  make_moves(tab, [(44, 2)])
  tab.click("New game")
  tab.click("Keep playing")
  expect army(tab, "azure") == "74 80 24 76 2"
  tab.click("New game")
  tab.click("Abandon it")
  expect headline(tab) == "Azure to move" and tab.is_disabled("Undo")
  expect army(tab, "coral") != "58 64 16 60 32" and tab.count(css(".threats .lead")) == 0
}

test "reaching three captures wins, and then nothing moves" {
  tab = open_with_friend()
  make_moves(tab, steps.quick_win)
  expect headline(tab) == "Azure wins, 4–0"
  expect tab.texts(css(".score.azure .filled")) == ["60", "16", "64", "32"]
  make_moves(tab, [(58, 57)])
  expect army(tab, "coral") == "58"
  tab.click("New game")
  expect headline(tab) == "Azure to move"
}

test "a side with no legal move draws" {
  tab = open_with_friend()
  tab.store(:local, "game", `{"azure":[72,74,75,76,77],"coral":[21,71,63,65,69],"moves":[]}`)
  tab.reload()
  make_moves(tab, [(72, 73), (71, 72), (77, 78), (63, 64), (78, 77), (64, 63)])
  expect headline(tab) == "A draw: Azure has no legal move"
}
