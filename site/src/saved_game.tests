import test_tabs { css, open_tab, wait }
import ./samples { fair_start, old_save_of, quick_win, save_of, set_out }
import ./steps {
  armies, army, headline, make_moves, news, open_after, open_saved, save_from_another_tab,
  stored_game,
}

with test_tabs

test "a reload keeps the game, its history and the opponent" {
  tab = open_after([(44, 2), (58, 57), (24, 8)])
  tab.reload()
  expect armies(tab) == "74 80 8 76 2 against 57 64 60 32"
  expect headline(tab) == "Coral to move" and tab.texts(css(".filled")) == ["16"]
  tab.click("Undo")
  expect army(tab, "coral") == "57 64 16 60 32"
}

test "a reload keeps the hints off, and still lists the threats" {
  tab = open_after([(24, 10), (58, 57)])
  expect tab.texts(css(".forks strong")) == ["80 → 8", "44 → 8"]
  tab.click("Hints")
  tab.reload()
  expect not tab.is_checked("Hints") and tab.count(css(".forks")) == 0
  expect tab.texts(css(".threats.azure :is(strong, small)")) == ["60 = 6 × 10", "80 → 6"]
}

test "a saved opponent that doesn't exist becomes the pupil, and the game is kept" {
  tab = open_after([(24, 6), (58, 57)])
  tab.store(:local, "opponent", `"wizard"`)
  tab.reload()
  expect tab.value("Against") == "pupil" and headline(tab) == "Your move"
  expect tab.texts(css(".log li")) == ["24→6", "58→57"]
}

// This spells out the format, since players have saves in it.
test "a save says who opened, and one that doesn't was opened by Azure" {
  (field, opener, color) = each(("", "Azure", "blue"), (`,"opener":"coral"`, "Coral", "red"))
  tab = open_saved(`{"azure":[26,42,46,74,81],"coral":[38,30,34,58,65],"moves":[]` + field + `}`)
  expect armies(tab) == "26 42 46 74 81 against 38 30 34 58 65"
  expect headline(tab) == "{opener} to move" and news(tab).starts_with("Pick a {color} piece,")

  make_moves(tab, [(26, 51), (38, 37), (42, 72)])
  tab.reload()
  expect tab.texts(css(".log li")).join(" ")
    == if opener == "Azure" { "26→51 38→37 42→72" } else { "38→37 42→72" }
  tab.click("Start")
  expect news(tab) == "{opener} moves first."
}

test "a save that's damaged or breaks the rules isn't played" {
  save: Text = each(
    "nonsense",
    save_of([], start: fair_start).replace(`"opener":"azure"`, `"opener":"green"`),
    old_save_of([]).replace("74", "99"),
    old_save_of([], start: set_out([6, 16, 74, 75, 76], [24, 62, 63, 65, 69])),
    old_save_of([(24, 1), (44, 2)]),
  )
  tab = open_saved(save, against: "Pupil (easy)")
  expect army(tab, "azure") == "74 80 24 76 44"
  make_moves(tab, [(24, 8)])
  expect army(tab, "azure") == "74 80 8 76 44"
}

test "a save still opens if its start is one that's never dealt" {
  start = set_out([22, 26, 42, 46, 81], [14, 38, 30, 34, 65])
  tab = open_after([], start: start)
  expect armies(tab) == "22 26 42 46 81 against 14 38 30 34 65"
  expect tab.texts(css(".forks .lead")).has("26 → 2 forks 14 and 34 forces a capture")
}

test "two tabs share one game, and the computer moves only once" {
  (first, second) = (open_tab("/"), open_tab("/"))
  make_moves(first, [(44, 2)])
  wait(5s)
  expect army(second, "azure") == "74 80 24 76 2" and army(first, "coral") == army(second, "coral")
  expect json.decode<SavedGame>(stored_game(first) else "").moves.size == 2
}

test "a move in a tab that has fallen behind doesn't erase the game that went on in another" {
  tab = open_after([])
  newer = old_save_of([(44, 2), (58, 57), (24, 8)])
  save_from_another_tab(tab, newer, is_heard: false)
  make_moves(tab, [(80, 81)])
  expect stored_game(tab) == newer
  expect armies(tab) == "74 80 8 76 2 against 57 64 60 32"
  make_moves(tab, [(57, 58)])
  expect army(tab, "coral") == "58 64 60 32"
}

type Change = make_move | undo | start_again | play_on | let_computer_reply

test "whatever changes the game, a tab that has missed a save keeps that save and shows it" {
  set_time_limit(120s)
  change = each(Change.all)
  (seen, saved) = (each(1, 3), each(0, 2, 6, 9))
  tab = open_saved(save_of(quick_win[..seen]))
  save_from_another_tab(tab, save_of(quick_win[..saved]), is_heard: false)
  match change {
    :make_move => make_moves(tab, [quick_win[seen]])
    :undo => tab.click("Undo")
    :start_again => {
      tab.click("New game")
      tab.click("Abandon it")
    }
    :play_on => {
      for control in ["Back", "Play on from here", "Play on"] { tab.click(control) }
    }
    :let_computer_reply => tab.type("Against", "Pupil (easy)")
  }

  wait(5s)
  expect stored_game(tab) == save_of(quick_win[..saved])
  expect tab.count(css(".log li")) == saved
}

test "the game goes on when nothing can be saved" {
  tab = open_tab("/")
  tab.set_storage_full(true)
  tab.type("Against", "A friend")
  make_moves(tab, [(44, 2), (58, 57), (24, 8)])
  expect army(tab, "coral") == "57 64 60 32"
}

test "moves that couldn't be saved aren't undone by the older save, and are kept once there's room" {
  tab = open_after(quick_win[..2])
  tab.set_storage_full(true)
  make_moves(tab, quick_win[2..5])
  expect tab.count(css(".log li")) == 5 and stored_game(tab) == save_of(quick_win[..2])
  tab.set_storage_full(false)
  make_moves(tab, quick_win[5..6])
  expect stored_game(tab) == save_of(quick_win[..6])
}
