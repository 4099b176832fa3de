import test_tabs { css }
import ./spiral
import ./steps { make_moves, marked, open_with_friend }

with test_tabs

test "a game starts with no threats" {
  tab = open_with_friend()
  expect tab.texts(css(".threats h3")) == ["Azure can take nothing", "Coral threatens nothing"]
  expect marked(tab, ".sight").is_empty()
}

// These leave Azure on 74, 80, 24, 76 and 2, and Coral on 58, 64, 16, 60 and 4.
const skirmish = [(44, 2), (32, 4)]

test "both sides' captures are listed, and their targets are ringed" {
  tab = open_with_friend()
  make_moves(tab, skirmish)
  expect tab.texts(css(".threats.azure strong")) == ["16 = 2 × 8"]
  expect tab.texts(css(".threats.azure small")) == ["74 or 24 → 8"]
  expect tab.texts(css(".threats.coral strong")) == ["80 = 5 × 16"]
  expect tab.texts(css(".threats.coral small")) == ["4 → 5"]
  expect (marked(tab, ".sight.azure"), marked(tab, ".sight.coral")) == ([16], [80])
}

test "a threat's tree runs from the target through the attackers to their primes" {
  tab = open_with_friend()
  make_moves(tab, skirmish)
  expect tab.texts(css(".threats.coral .target")) == ["80"]
  expect tab.texts(css(".threats.coral .attacker")) == ["5", "16"]
  expect tab.texts(css(".threats.coral .missing")) == ["5"]
  expect tab.texts(css(".threats.coral .prime")) == ["2", "2", "2", "2"]
}

// The square under a point of the drawing.
fn square_under(x: Str, y: Str) -> Int? {
  column = try ((try x.to_float()) / 100.0).round().to_int()
  row = try ((try y.to_float()) / 100.0).round().to_int()
  Int(try spiral.square_at(spiral.Point { x: column, y: row }))
}

test "pointing at a threat draws it on the board" {
  tab = open_with_friend()
  make_moves(tab, skirmish)
  tab.hover(css(".threats.coral .lead"))
  expect marked(tab, ".plans.coral") == [5]
  expect tab.count(css(".plans .shot")) == 2
  for i, factor in [5, 16] {
    path = tab.attribute(css(".plans .shot:nth-of-type({i + 1})"), "d") else ""
    parts = path.replace("M", "").split(' ').list()
    expect square_under(parts[0], parts[1]) == factor and square_under(parts[4], parts[5]) == 80
  }

  expect ["x1", "y1", "x2", "y2"].map(it => tab.attribute(css(".arrow"), it) else "")
    == ["-42", "-100", "-60", "-100"]
  tab.hover(css("h1"))
  expect tab.count(css(".plans")) == 0
}

test "a piece that can be taken by several products gets a tree for each" {
  tab = open_with_friend()
  make_moves(tab, [(24, 10), (58, 57), (44, 12), (57, 58), (80, 18), (58, 57)])
  expect tab.texts(css(".threats.azure strong")) == ["60 = 5 × 12", "60 = 6 × 10"]
  expect tab.texts(css(".threats.azure small")) == ["18 → 5", "18 → 6"]
}
