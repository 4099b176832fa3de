// The threats' cards and trees, and their rings and traces on the board.
import test_tabs { BrowserTab, css }
import ./samples { Moves, cramped_start, melee }
import ./spiral
import ./steps { headline, make_moves, marked, open_after, square }

with test_tabs

test "a game starts with no threats" {
  tab = open_after([])
  expect tab.texts(css(".threats h3")) == ["Azure can take nothing", "Coral threatens nothing"]
  expect marked(tab, ".sight").is_empty()
}

// These leave Azure on 74, 80, 24, 76 and 2, and Coral on 58, 64, 16, 60 and 4.
const skirmish: Moves = [(44, 2), (32, 4)]

test "both sides' captures are listed, and their targets are ringed" {
  tab = open_after(skirmish)
  expect tab.texts(css(".threats.azure strong")) == ["16 = 2 × 8"]
  expect tab.texts(css(".threats.azure small")) == ["74 or 24 → 8"]
  expect tab.texts(css(".threats.coral strong")) == ["80 = 5 × 16"]
  expect tab.texts(css(".threats.coral small")) == ["4 → 5"]
  expect (marked(tab, ".sight.azure"), marked(tab, ".sight.coral")) == ([16], [80])
}

test "a threat's tree runs from the target through the attackers to their primes" {
  tab = open_after(skirmish)
  expect tab.texts(css(".threats.coral .target")) == ["80"]
  expect tab.texts(css(".threats.coral .attacker")) == ["5", "16"]
  expect tab.texts(css(".threats.coral .missing")) == ["5"]
  expect tab.texts(css(".threats.coral .prime")) == ["2", "2", "2", "2"]
}

// The square under a point of the drawing.
fn square_under(x: Str, y: Str) -> Int? {
  column = try ((try x.to_float()) / 100.0).round().to_int()
  row = try ((try y.to_float()) / 100.0).round().to_int()
  Int(try spiral.square_at(spiral.Point { x: column, y: row }))
}

// The squares between which each traced shot flies.
fn shots(tab: BrowserTab) -> List<(Int?, Int?)> {
  List.filled_by(tab.count(css(".plans .shot")), i => {
    path = tab.attribute(css(".plans .shot:nth-of-type({i + 1})"), "d") else ""
    parts = path.replace("M", "").split(' ').list()
    (square_under(parts[0], parts[1]), square_under(parts[4], parts[5]))
  })
}

test "pointing at a threat draws it on the board" {
  tab = open_after(skirmish)
  tab.hover(css(".threats.coral .lead"))
  expect marked(tab, ".plans.coral") == [5]
  expect shots(tab) == [(5, 80), (16, 80)]
  expect ["x1", "y1", "x2", "y2"].map(it => tab.attribute(css(".arrow"), it) else "")
    == ["-42", "-100", "-60", "-100"]
  tab.hover(css("h1"))
  expect tab.count(css(".plans")) == 0
}

test "a piece that can be taken by several products gets a tree for each" {
  tab = open_after([(24, 10), (58, 57), (44, 12), (57, 58), (80, 18), (58, 57)])
  expect tab.texts(css(".threats.azure strong")) == ["60 = 5 × 12", "60 = 6 × 10"]
  expect tab.texts(css(".threats.azure small")) == ["18 → 5", "18 → 6"]
}

test "five threats on three pieces all show, including a product of three factors" {
  tab = open_after(melee)
  expect tab.texts(css(".threats h3")) == ["Azure can take", "Coral threatens nothing"]
  expect tab.texts(css(".threats.azure strong"))
    == ["64 = 2 × 32", "64 = 2 × 4 × 8", "16 = 2 × 8", "12 = 2 × 6", "12 = 3 × 4"]
  expect tab.texts(css(".threats.azure small"))
    == ["4 → 32", "74 or 80 → 8", "74 or 80 → 8", "80 or 4 → 6", "2 → 3"]
  expect tab.texts(css(".threats .tree.azure .target")) == ["64", "64", "16", "12", "12"]
  expect tab.texts(css(".threats .attacker")).join(" ") == "2 32 2 4 8 2 8 2 6 3 4"
  expect tab.texts(css(".threats .missing")) == ["32", "8", "8", "6", "3"]
  expect marked(tab, ".sight.azure") == [12, 16, 64] and marked(tab, ".sight.coral").is_empty()

  // Coral's tokens are square, and Azure's are round.
  expect (tab.count(css(".target rect")), tab.count(css(".attacker circle"))) == (5, 11)
}

// Names each line of a tree by the numbers that are drawn at its two ends.
fn branches(tab: BrowserTab, tree: Str) -> List<Text> {
  List.filled_by(tab.count(css("{tree} line")), i => {
    line = css("{tree} line:nth-of-type({i + 1})")
    ends = [1, 2].map(end => {
      (x, y) = (tab.attribute(line, "x{end}") else "", tab.attribute(line, "y{end}") else "")
      tab.texts(css("{tree} g[transform='translate({x} {y})']")).join(" ")
    })

    ends.join("-")
  })
}

test "a tree's branches join each number to its factors" {
  tab = open_after(melee)
  expect branches(tab, ".threats.azure .lead:nth-of-type(2)")
    == ["64-2", "64-4", "4-2", "4-2", "64-8", "8-2", "8-2", "8-2"]
  expect branches(tab, ".threats.azure .lead:nth-of-type(4)") == ["12-2", "12-6", "6-2", "6-3"]
}

// The squares between which each traced arrow points.
fn arrows(tab: BrowserTab) -> List<(Int?, Int?)> {
  List.filled_by(tab.count(css(".plans .arrow")), i => {
    arrow = css(".plans .arrow:nth-of-type({i + 1})")
    parts = ["x1", "y1", "x2", "y2"].map(it => tab.attribute(arrow, it) else "")
    (square_under(parts[0], parts[1]), square_under(parts[2], parts[3]))
  })
}

test "a traced threat has a shot from every factor, and an arrow for every move" {
  tab = open_after(melee)
  tab.focus(css(".threats .lead", showing: "2 × 4 × 8"))
  expect shots(tab) == [(2, 64), (4, 64), (8, 64)] and arrows(tab) == [(74, 8), (80, 8)]
}

fn is_centered_on(tab: BrowserTab, mark: Str, target: Str) -> Bool {
  (a, b) = (tab.bounding_box(mark), tab.bounding_box(target))
  (a.x - b.x + (a.width - b.width) / 2.0).abs() < 1.0
    and (a.y - b.y + (a.height - b.height) / 2.0).abs() < 1.0
}

test "on a desk or a phone, each ring is around its square, and no tree covers another" {
  tab = open_after([])
  tab.resize(each(1280, 360), 800)
  make_moves(tab, melee)
  for target in [12, 16, 64] {
    expect is_centered_on(tab, css(".sight [data-square='{target}']"), square(target))
  }

  trees = tab.bounding_boxes(css(".threats .tree"))
  list = tab.bounding_box(css(".threats.azure"))
  expect trees.size == 5 and not tab.overflows_horizontally(css("html"))
  for i, tree in trees {
    expect tree.width >= 100.0 and tree.y + tree.height <= list.y + list.height
    expect not trees[..i].any(other => other.overlaps(tree))
  }
}

test "on a phone, five trees lie two to a row, below Undo" {
  tab = open_after([])
  tab.resize(390, 800)
  make_moves(tab, melee)
  (trees, undo) = (tab.bounding_boxes(css(".threats.azure .tree")), tab.bounding_box("Undo"))
  expect trees.size == 5 and trees[0].y == trees[1].y and trees[2].y == trees[3].y
  expect trees.all(tree => tree.y >= undo.y + undo.height)
}

// Coral threatens 75 with 5 × 15, but Azure's piece on 73 is hemmed in when it's due out.
test "a trapped side has no next turn, so nothing is ringed" {
  tab = open_after([(72, 73), (71, 72), (77, 78), (65, 5)], start: cramped_start)
  expect marked(tab, ".sight") == [75]
  make_moves(tab, [(78, 77), (69, 70)])
  expect headline(tab) == "Coral wins: Azure has no legal move"
  expect marked(tab, ".sight").is_empty()
}

const opened_heading = "Coral could take, depending on Azure's move"
const certain_capture = "Whatever Azure plays, Coral can take a piece."

// Azure's piece on 4 is all that keeps Coral's 16 from 2, and after these it has to leave.
const pinned: Moves = [(44, 2), (32, 13), (2, 4), (13, 12), (80, 49), (58, 59)]

test "a threat that a move would open is listed and ringed, with hints on or off" {
  tab = open_after([])
  if each(true, false) { tab.click("Hints") }
  expect tab.is_visible("Coral threatens nothing") and not tab.is_visible(opened_heading)
  turns = each(4, 6)
  make_moves(tab, pinned[..turns])
  expect not tab.is_visible("Coral threatens nothing")
  expect tab.texts(css(".openings h3")) == [opened_heading]
  expect tab.texts(css(".openings strong")) == ["24 = 2 × 12"]
  expect tab.texts(css(".openings small")) == ["16 → 2", "opened by the piece on 4"]
  expect marked(tab, ".glimpse.coral") == [24] and marked(tab, ".sight.coral").is_empty()
  expect tab.is_visible(certain_capture) == (turns == 6)

  tab.hover(css(".openings .lead"))
  expect marked(tab, ".plans.coral") == [2] and shots(tab) == [(2, 24), (12, 24)]
}

test "a capture that's certain is announced, even if only the moved piece would fall" {
  tab = open_after([(74, 73), (16, 15), (44, 43), (15, 4), (43, 21), (64, 37)])
  expect tab.is_visible(certain_capture) and not tab.is_visible("Coral threatens nothing")
  expect tab.count(css(".tree.coral")) == 0 and not tab.is_visible(opened_heading)
}

// As the board stands, 80 → 6 would take 60. But Coral's only move is 2 → 8, which is in the way.
test "a threat that no legal move would leave open isn't listed" {
  tab = open_after([(44, 8), (32, 13), (24, 23), (16, 2), (8, 22), (64, 4), (23, 9), (13, 12)])
  make_moves(tab, [(9, 10)])
  expect not tab.texts(css(".lead strong")).has("60 = 6 × 10")
  expect not marked(tab, ".sight").has(60)
}

// Azure's 2 × 8 keeps Coral off 16, until either of those pieces moves.
test "an opened threat names each piece that could open it" {
  tab = open_after([(44, 2), (16, 4), (74, 8), (4, 5)])
  expect tab.texts(css(".openings :is(strong, small)"))
    == ["80 = 5 × 16", "64 or 60 → 16", "opened by the piece on 2 or 8"]
}

// Coral threatens 12 with 3 × 4, and could make 2 × 6 if Azure left 6.
test "a standing threat's ring prevails over an opened one's" {
  tab = open_after([(44, 12), (16, 2), (24, 6), (32, 4)])
  expect tab.texts(css(".openings strong")) == ["12 = 2 × 6"]
  expect marked(tab, ".sight.coral").has(12) and marked(tab, ".glimpse").is_empty()
}

// Azure's own piece on 8 is in the way of 80 → 6, until Coral takes it with 2 × 4.
test "a standing threat's card names the move that taking its attacker would open" {
  tab = open_after([(24, 10), (16, 2), (44, 8)])
  expect tab.texts(css(".threats.azure :is(strong, small)"))
    == ["60 = 6 × 10", "8 → 6", "also 80 → 6", "opened by the piece on 32 or 64"]
  expect tab.texts(css(".openings :is(strong, small)"))
    == ["32 = 4 × 8", "10 → 4", "opened by the piece on 2"]
  expect tab.count(css(".tree .target", text: "60")) == 1
  expect (marked(tab, ".sight.azure"), marked(tab, ".glimpse")) == ([60], [32])
}

test "a standing threat's further moves are traced with it, as dotted arrows" {
  tab = open_after([(24, 18), (32, 6), (44, 2)])
  expect tab.texts(css(".threats.azure :is(strong, small)"))
    == ["16 = 2 × 8", "74 or 80 → 8", "also 18 → 8", "opened by the piece on 6"]
  tab.hover(css(".lead", showing: "16 = 2 × 8"))
  expect arrows(tab) == [(74, 8), (80, 8), (18, 8)] and shots(tab) == [(2, 16), (8, 16)]
  expect tab.count(css(".arrow.later")) == 1 and tab.count(css(".arrow.later:last-of-type")) == 1
}

test "a standing threat that no move could add to names nothing more" {
  tab = open_after([(24, 6)])
  expect tab.texts(css(".threats.azure :is(strong, small)")) == ["60 = 6 × 10", "76 → 10"]
}
