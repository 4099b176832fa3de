import test_tabs { css, open_tab, wait }
import ./model
import ./samples { first_armies, quick_win, save_of, set_out }
import ./steps { armies, army, headline, make_moves, marked, news, open_after, open_saved, square }

with test_tabs

test "the computer replies once, and its pieces can't be moved meanwhile" {
  tab = open_tab("/")
  tab.type("Against", each("Pupil (easy)", "Professor (hard)"))
  make_moves(tab, [(44, 2), (58, 57)])
  expect headline(tab) == "Coral is thinking…" and army(tab, "coral") == "58 64 16 60 32"
  wait(10s)
  expect headline(tab) == "Your move" and news(tab).starts_with("Coral moved")
  expect army(tab, "azure") == "74 80 24 76 2"
}

test "each opponent plays at the level that it's named for" {
  expect Opponent.all.map(it => it.level) == [:pupil, :scholar, :professor, none]

  // These are the first puzzle's armies with the colors swapped, so Coral has one winning fork.
  start = set_out([18, 45, 35, 59, 58], [11, 8, 40, 34, 80])
  tab = open_saved(save_of([], start: start), against: "Professor (hard)")
  make_moves(tab, [(58, 57)])
  wait(10s)
  expect news(tab) == "Coral moved 11 to 3."
}

test "Undo takes back a move, with the reply if that has come" {
  tab = open_tab("/")
  make_moves(tab, [(44, 2)])
  wait(each(100ms, 705ms, 5s))
  tab.click("Undo")
  wait(5s)
  expect armies(tab) == first_armies
  expect tab.is_disabled("Undo")
}

test "against the computer, each Undo goes back one round" {
  tab = open_after([])
  var rounds = List<Text>()
  for moves in quick_win[..8].chunks(2) {
    rounds.push(armies(tab))
    make_moves(tab, moves)
  }

  tab.type("Against", "Pupil (easy)")
  for round, before in reverse rounds {
    tab.click("Undo")
    expect armies(tab) == before
    expect tab.count(css(".log li")) == 2 * round and headline(tab) == "Your move"
  }
}

test "a reply is dropped if another tab takes the move back meanwhile" {
  (first, second) = (open_tab("/"), open_tab("/"))
  make_moves(first, [(44, 2)])
  wait(each(100ms, 699ms, 705ms))
  second.click("Undo")
  wait(5s)
  for tab in [first, second] { expect armies(tab) == first_armies }
}

test "between friends Undo takes back one move, restores its capture and drops the piece in hand" {
  tab = open_after([(44, 2), (58, 57), (24, 8)])
  tab.click(square(64))
  tab.click("Undo")
  expect armies(tab) == "74 80 24 76 2 against 57 64 16 60 32"
  expect tab.count(css(".filled")) == 0 and marked(tab, ".origin").is_empty()
}

test "a friend can take over while the computer is thinking" {
  tab = open_tab("/")
  make_moves(tab, [(44, 2)])
  tab.type("Against", "A friend")
  wait(5s)
  expect headline(tab) == "Coral to move"
}

test "a game that's under way is only abandoned after asking" {
  tab = open_after([(44, 2)])
  tab.click("New game")
  tab.click("Keep playing")
  expect army(tab, "azure") == "74 80 24 76 2"
  tab.click("New game")
  tab.click("Abandon it")
  expect headline(tab) == "Azure to move" and tab.is_disabled("Undo")
  expect army(tab, "coral") != "58 64 16 60 32" and tab.count(css(".threats .lead")) == 0
}

test "no first move makes a capture certain in the first game, which isn't dealt" {
  expect not model.can_make_capture_certain(first_game.start)
}

test "each new game is a fresh deal with no threats" {
  tab = open_after([])
  var deals = Set<Text>()
  for _ in 0..5 {
    tab.click("New game")
    deals.add(army(tab, "azure"))
    expect tab.texts(css(".threats")) == ["Azure can take nothing", "Coral threatens nothing"]
  }

  expect deals.size == 5
}
