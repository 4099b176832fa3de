// Plays games, exercises and puzzles on the page, and compares what it shows with the plain rules
// of model.tests after every step.
import random
import test_tabs { BrowserTab, css, wait }
import ./forks { find_forks }
import ./model { Loss, groups_making, plain_captures, plain_losses, plain_moves, squares }
import ./position { Position, Side }
import ./puzzle { best_defense, compose }
import ./samples {
  Moves, fair_start, first_game_after, first_start, move, quick_win, save_of, set_out, slow_win,
}
import ./spiral { Square }
import ./steps {
  army, headline, logged_move, make_move, make_moves, open_after, open_saved, press_slip,
}

with test_tabs

fn joined(numbers: [Square], joiner: Str) -> Text { numbers.map(it => "{it}").join(joiner) }

fn landing_of(moves: Str) -> Text { moves.cut_text(" → ").1 else panic("a card names its moves") }

// Reads "74 or 80 → 8" as "74 → 8" and "80 → 8".
fn moves_in(moves: Str) -> List<Text> {
  movers = moves.cut_text(" → ").0.replace(" or ", ", ")
  movers.split_text(", ").list().map(mover => "{mover} → {landing_of(moves)}")
}

// Has a line such as "16 = 2 × 8 by 74 → 8" for each move on each of a side's cards.
fn listed_captures(tab: BrowserTab, list: Str, side: Side) -> List<Text> {
  var found = List<Text>()
  for i, equation in tab.texts(css("{list}.{side.name} strong")) {
    card = "{list}.{side.name} .lead:nth-of-type({i + 1})"
    moves = tab.texts(css("{card} small"))[0]
    for move in moves_in(moves) { found.push("{equation} by {move}") }

    tree = tab.texts(css("{card} .tree.{side.name} :is(.target, .attacker)"))
    expect "{tree[0]} = {tree[1..].join(" × ")}" == equation
    expect tab.texts(css("{card} .missing")) == [landing_of(moves)]
  }

  found
}

fn expect_shown(tab: BrowserTab, now: Position) {
  is_over = plain_moves(now).is_empty()
  expect tab.texts(css(".to-move strong")).join(" ") == if is_over { "" } else { now.turn.title }
  for mover in [now, now.passed()] { expect_army_shown(tab, mover) }
  if is_over {
    expect tab.count(css(".threats, .openings, .certain, .sight, .glimpse")) == 0
  } else {
    expect_threats_shown(tab, now)
  }
}

const every_square: List<Square> = List.filled_by(81, i => i + 1)

const spoken_scores: List<Text> = [
  "0 of 3 captures", "1 of 3 captures", "2 of 3 captures", "3 of 3 captures", "4 captures",
  "5 captures",
]

fn expect_army_shown(tab: BrowserTab, mover: Position) {
  (side, held) = (mover.turn.name, squares(mover.own))
  expect army(tab, side) == joined(held, " ")
  for i, piece in mover.own {
    pips = tab.count(css(".army.{side} .piece:nth-of-type({i + 1}) .pip.lit"))
    expect pips == if piece.rested == 0 { 0 } else { 3 - piece.rested }
  }

  score = 5 - mover.enemy.size
  expect tab.count(css(".score.{side} .filled")) == score
  expect tab.name_of(css(".score.{side} .slots")) == spoken_scores[score]

  besieged = every_square.filter(square => groups_making(square, held).any(it => not it.has(1)))
  expect_marked(tab, ".besieged.{side}", besieged)
}

type PlainCapture = (Square, List<Square>, Square, Square)

fn capture_in(loss: Loss) -> PlainCapture {
  (loss.target, loss.factors, loss.reply.from, loss.reply.to)
}

fn equation_of(target: Square, factors: [Square]) -> Text { "{target} = {joined(factors, " × ")}" }

fn targets_in(captures: [PlainCapture]) -> List<Square> {
  every_square.filter(square => captures.any(capture => capture.0 == square))
}

fn expect_listed(tab: BrowserTab, list: Str, side: Side, captures: [PlainCapture]) {
  var expected = List<Text>()
  for (target, factors, from, to) in captures {
    expected.push_unique("{equation_of(target, factors)} by {from} → {to}")
  }

  expect listed_captures(tab, list, side).sorted() == expected.sorted()
}

fn expect_threats_shown(tab: BrowserTab, now: Position) {
  (mover, waiter) = (now.turn, now.turn.other())
  expect_listed(tab, ".threats", mover, plain_captures(now))
  expect_marked(tab, ".sight.{mover.name}", targets_in(plain_captures(now)))

  losses = plain_losses(now)
  standing = plain_captures(now.passed()).filter(it => losses.any(loss => capture_in(loss) == it))
  expect_listed(tab, ".threats", waiter, standing)
  expect_marked(tab, ".sight.{waiter.name}", targets_in(standing))
  expect_further_shown(tab, waiter, losses.filter(loss => not standing.has(capture_in(loss))))

  opened = losses.filter(loss => not standing.any(it => it.1 == loss.factors))
  expect_opened_shown(tab, mover, opened)
  glimpsed = targets_in(opened.map(capture_in)).filter(it => not targets_in(standing).has(it))
  expect_marked(tab, ".glimpse", glimpsed)

  is_certain = model.every_move_allows_capture(now)
  warning = "Whatever {mover.title} plays, {waiter.title} can take a piece."
  expect tab.texts(css(".certain")).join("") == if is_certain { warning } else { "" }
  expect tab.texts(css(".threats h3")).has("{waiter.title} threatens nothing")
    == (losses.is_empty() and not is_certain)
}

// After its standing moves, a card names every other reply that could make its product.
fn expect_further_shown(tab: BrowserTab, side: Side, others: [Loss]) {
  for i, equation in tab.texts(css(".threats.{side.name} strong")) {
    losses = others.filter(loss => equation_of(loss.target, loss.factors) == equation)
    notes = tab.texts(css(".threats.{side.name} .lead:nth-of-type({i + 1}) small"))[1..]
    if losses.is_empty() {
      expect notes.is_empty()
      continue
    }

    [moves, triggers] = notes else panic("{equation} leaves out a move")
    named = moves.strip_prefix("also ") else panic("further moves are set apart")
    expect moves_in(named).sorted() == distinct_replies(losses)
    expect triggers.replace(" or ", ", ") == triggers_of(losses)
  }
}

fn distinct_replies(losses: [Loss]) -> List<Text> {
  var replies = List<Text>()
  for loss in losses { replies.push_unique("{loss.reply.from} → {loss.reply.to}") }
  replies.sorted()
}

fn triggers_of(losses: [Loss]) -> Text {
  triggers = every_square.filter(square => losses.any(loss => loss.made.from == square))
  "opened by the piece on {joined(triggers, ", ")}"
}

fn expect_opened_shown(tab: BrowserTab, mover: Side, opened: [Loss]) {
  heading = "{mover.other().title} could take, depending on {mover.title}'s move"
  expect tab.texts(css(".openings h3")).join("") == if opened.is_empty() { "" } else { heading }
  expect_listed(tab, ".openings", mover.other(), opened.map(capture_in))
  notes = tab.texts(css(".openings small:last-child"))
  for i, equation in tab.texts(css(".openings strong")) {
    losses = opened.filter(loss => equation_of(loss.target, loss.factors) == equation)
    expect notes[i].replace(" or ", ", ") == triggers_of(losses)
  }
}

// This is quicker than `steps.marked`, which asks about all 81 squares.
fn expect_marked(tab: BrowserTab, kind: Str, expected: [Square]) {
  expect tab.count(css("{kind} [data-square]")) == expected.size
  for square in expected {
    expect tab.is_visible(css("{kind} [data-square='{square}']"))
  }
}

data Record { start: Position, moves: Moves }

// A search found these, since random play is seldom so crowded. The first ends with 17 threats on
// all five of a side's pieces, the second with five or more for each side, and the third with one
// that four different moves complete.
const crowded_games: List<Record> = [
  Record {
    start: set_out([50, 74, 48, 26, 42], [66, 58, 36, 38, 30]),
    moves: [
      (74, 2), (30, 12), (42, 41), (58, 20), (50, 80), (38, 8), (2, 10), (8, 2), (41, 42), (66, 6),
      (10, 54), (2, 10), (48, 24), (12, 3), (26, 78), (10, 2), (80, 48),
    ],
  },
  Record {
    start: set_out([46, 80, 76, 42, 24], [34, 64, 60, 30, 16]),
    moves: [
      (42, 32), (30, 12), (24, 10), (16, 5), (46, 20), (34, 40), (32, 13), (5, 15), (10, 36),
      (15, 5), (13, 14), (64, 63), (36, 10), (5, 16), (76, 24), (16, 5), (14, 15), (63, 36),
    ],
  },
  Record {
    start: set_out([81, 46, 74, 26, 44], [65, 34, 58, 38, 32]),
    moves: [
      (26, 2), (38, 18), (46, 23), (32, 42), (74, 72), (65, 5), (2, 30), (34, 15), (23, 55),
      (5, 16), (30, 2), (15, 3), (55, 45), (42, 6), (44, 42), (3, 14), (2, 30), (14, 3), (81, 9),
      (16, 2), (9, 24),
    ],
  },
]

test "every capture is listed and ringed, however crowded the game" {
  set_time_limit(120s)
  (index, last_count) = each((0, 17), (1, 11), (2, 15))
  game = crowded_games[index]
  var now = copy game.start
  tab = open_after([], start: now)
  for (from, to) in game.moves {
    make_moves(tab, [(from, to)])
    now = now.after(move(from, to))
    expect_shown(tab, now)
  }

  expect tab.count(css(".threats .tree")) == last_count
}

// Azure's last move, 6 → 4, takes whatever Coral has left on 32 and 64.
test "the page follows a game to a win by three captures, or by more" {
  (last_reply, score): ((Square, Square), Int) = each(((64, 63), 3), ((57, 58), 4))
  var now = copy first_start
  var moves = copy quick_win
  moves[7] = last_reply
  tab = open_after([], start: now)
  for (from, to) in moves {
    make_moves(tab, [(from, to)])
    now = now.after(move(from, to))
    expect_shown(tab, now)
  }

  expect now.score(:azure) == score
}

test "each earlier position is shown as it was, with its own threats, whichever way it's reached" {
  set_time_limit(120s)
  game = crowded_games[1]
  var positions: List<Position> = [game.start]
  for i, (from, to) in game.moves { positions.push(positions[i].after(move(from, to))) }
  tab = open_saved(save_of(game.moves, start: game.start))
  for place in reverse 0..game.moves.size {
    tab.click("Back")
    expect_shown(tab, positions[place])
  }

  for place in [17, 3, 11] {
    tab.click(logged_move(place))
    expect headline(tab) == "Move {place} of 18"
    expect_shown(tab, positions[place])
    tab.click("Forward")
    expect_shown(tab, positions[place + 1])
  }
}

test "an exercise shows the threats before the slip, and then those after the move that's tried" {
  set_time_limit(120s)
  tab = open_after(slow_win)
  for number in [2, 7, 8, 11] {
    now = first_game_after(slow_win[..number - 1])
    press_slip(tab, number)
    for made in plain_moves(now).sorted_by(it => it.to)[..3] {
      expect_shown(tab, now)
      make_move(tab, made)
      expect_shown(tab, now.after(made))
      tab.click("Try again")
    }
  }
}

type Ending = solved | missed | foiled

test "a puzzle lists and rings every capture at each step, however it ends" {
  set_time_limit(120s)
  (number, ending) = (each(5..9), each(Ending.all))
  tab = open_after([])
  tab.store(:local, "puzzle", "{number}")
  tab.click("Puzzles")
  var now = compose(number).start
  answer = find_forks(now)[0].move
  for turn in 0..if ending == :foiled { 2 } else { 3 } {
    chosen = match turn {
      0 => plain_moves(now).first_where(it => (it == answer) != (ending == :foiled))
      1 => best_defense(now)
      else =>
        plain_moves(now).first_where(it => (now.after(it).own.size < 5) == (ending == :solved))
    }

    made = chosen else panic("a puzzle can end in each way")
    if now.turn == :azure { make_move(tab, made) } else { wait(1s) }
    now = now.after(made)
    expect_threats_shown(tab, now)
  }
}

// This ends with 15 forks, of all three kinds.
const forking_game = Record {
  start: set_out([80, 24, 44, 76, 22], [64, 16, 32, 60, 14]),
  moves: [
    (22, 20), (14, 12), (44, 74), (16, 70), (24, 18), (12, 3), (18, 8), (3, 12), (8, 22), (64, 4),
    (74, 44),
  ],
}

fn plain_verdict(forked: Position) -> Text {
  if plain_captures(forked).size > 0 { return "allows a capture" }
  if model.every_move_allows_capture(forked) { "forces a capture" } else { "can be parried" }
}

test "every fork is listed with its targets and its own verdict" {
  set_time_limit(120s)
  game = forking_game
  var now = copy game.start, most = 0, verdicts = Set<Text>()
  tab = open_after([], start: now)
  for (from, to) in game.moves {
    make_moves(tab, [(from, to)])
    now = now.after(move(from, to))
    var expected = List<Text>()
    for fork in find_forks(now) {
      verdict = plain_verdict(now.after(fork.move))
      verdicts.add(verdict)
      expected.push(
        "{fork.move.from} → {fork.move.to} forks {joined(fork.targets(), ", ")} {verdict}"
      )
    }

    cards = tab.texts(css(".forks.{now.turn.name} .lead"))
    expect cards.map(card => card.replace(" and ", ", ")) == expected
    most = max(most, cards.size)
  }

  expect most == 15 and verdicts.size == 3
}

// These are written out, since random play from some deals never captures.
const random_starts: List<Position> = [
  set_out([74, 45, 26, 48, 50], [58, 33, 38, 36, 66]),
  set_out([80, 26, 50, 42, 44], [64, 38, 66, 30, 32]),
  set_out([81, 45, 76, 72, 22], [65, 33, 60, 56, 14]),
  set_out([46, 50, 81, 78, 26], [34, 66, 65, 62, 38]),
  fair_start.passed(),
]

test "the page follows a random game through its moves, Undo and reloads" {
  set_time_limit(120s)
  seed = each(0..random_starts.size)
  var rng = random.new(seed)
  var now = copy random_starts[seed], earlier = List<Position>()
  tab = open_after([], start: now)
  for _ in 0..60 {
    match rng.below(10) {
      0 => tab.reload()
      1 => {
        now = earlier.pop() else continue
        tab.click("Undo")
      }
      else => {
        // Low squares are favored, since captures need them.
        moves = plain_moves(now)
        made = rng.sample(moves, min(8, moves.size)).min_by(it => it.to) else continue
        make_move(tab, made)
        earlier.push(now)
        now = now.after(made)
      }
    }

    expect_shown(tab, now)
  }

  expect now.own.size + now.enemy.size < 10
}
