// Holding and dragging a piece, with a mouse or a finger.
import random
import test_tabs { BrowserTab, css, open_blank_tab }
import ./model { plain_moves }
import ./samples { first_start }
import ./spiral { Square }
import ./steps { army, caption, marked, open_after, square }

with test_tabs

fn carry(tab: BrowserTab, from: Square, to: Str) {
  tab.point_at(square(from), 20.0, 20.0)
  tab.pointer_down()
  tab.point_at(to, 20.0, 20.0)
}

test "a piece can be dragged, and a refused drop leaves it selected" {
  tab = open_after([])
  carry(tab, 24, square(1))
  expect tab.texts(css(".carried")) == ["24"]
  tab.pointer_up()
  expect caption(tab).starts_with("24 can’t reach 1.") and marked(tab, ".origin") == [24]
  carry(tab, 44, square(2))
  tab.pointer_up()
  expect army(tab, "azure") == "74 80 24 76 2" and tab.count(css(".carried")) == 0
}

test "a drag that's escaped, or ends off the board, makes no move" {
  tab = open_after([])
  carry(tab, 24, square(8))
  tab.press("escape")
  tab.pointer_up()
  carry(tab, 24, square(8))
  tab.point_at(css(".news"), 20.0, 20.0)
  tab.pointer_up()
  expect army(tab, "azure") == "74 80 24 76 44" and tab.count(css(".carried")) == 0
}

test "an arrow key doesn't change where a dragged piece lands, but Escape still cancels the drag" {
  (keys, landing): (List<Text>, Int) =
    each((["left"], 6), (["escape"], 24), (["left", "escape"], 24))
  tab = open_after([])
  carry(tab, 24, square(6))
  for key in keys { tab.press(key) }
  tab.pointer_up()
  expect army(tab, "azure") == "74 80 {landing} 76 44"
}

const stray_keys: List<Text> = ["left", "right", "up", "down", "enter", "space"]

// Half of the drops are legal moves, and the rest are on any square.
test "whatever stray keys are pressed, a dragged piece lands where it's let go, or not at all" {
  set_time_limit(120s)
  var rng = random.new(each(0..3))
  now = first_start
  legal = plain_moves(now)
  tab = open_after([])
  for _ in 0..15 {
    var made = copy legal[rng.below(legal.size)]
    if rng.below(2) == 0 { made.to = 1 + rng.below(81) }
    carry(tab, made.from, square(1))
    for stop in [1 + rng.below(81), made.to] {
      tab.point_at(square(stop), 20.0, 20.0)
      shown = caption(tab)
      for _ in 0..rng.below(4) { tab.press(stray_keys[rng.below(stray_keys.size)]) }
      expect caption(tab) == shown
    }

    tab.pointer_up()
    expected = if legal.has(made) { "{made.from}→{made.to}" } else { "" }
    expect tab.texts(css(".log li")).join(" ") == expected
    if legal.has(made) { tab.click("Undo") }
  }
}

test "a second finger doesn't change where a dragged piece lands" {
  tab = open_blank_tab()
  tab.add_touch_screen()
  tab.visit("/")
  tab.finger_down(square(24), 15.0, 15.0)
  tab.finger_move(square(6), 15.0, 15.0)
  tab.finger_down(square(each(23, 44)), 15.0, 15.0, finger: 2)
  if each(true, false) { tab.finger_up(finger: 2) }
  tab.finger_up()
  expect army(tab, "azure") == "74 80 6 76 44"
}

type Hold = by_drag | by_click | by_key

test "however a Coral piece is held, it's put back when the computer takes over" {
  hold = each(Hold.all)
  tab = open_after([(44, 2)])
  match hold {
    :by_drag => carry(tab, 58, square(57))
    :by_click => tab.click(square(58))
    :by_key => tab.press_in(square(58), "enter")
  }

  expect marked(tab, ".origin") == [58]
  tab.store(:local, "opponent", `"pupil"`)
  expect tab.count(css(".origin, .destination, .carried")) == 0
  match hold {
    :by_drag => tab.pointer_up()
    :by_click => tab.click(square(57))
    :by_key => tab.press_in(square(57), "enter")
  }

  expect army(tab, "coral") == "58 64 16 60 32"
}

test "on a phone the page fits, and a canceled touch doesn't spoil the next" {
  tab = open_blank_tab()
  tab.add_touch_screen()
  tab.resize(360, 740)
  tab.visit("/")
  expect not tab.overflows_horizontally(css("html"))
  tab.finger_down(square(24), 15.0, 15.0)
  tab.finger_move(square(8), 15.0, 15.0)
  tab.cancel_touch()
  expect army(tab, "azure") == "74 80 24 76 44" and tab.count(css(".carried")) == 0
  tab.tap(square(44))
  tab.tap(square(2))
  expect army(tab, "azure") == "74 80 24 76 2"
}
