// The sentences in which the page explains the board.
import ./factors { is_prime, is_shelter, recipes }
import ./game { Turn }
import ./outlook { Outlook }
import ./position { Move, Piece, Position, Refusal, Side, longest_rest, recipe_held }
import ./slips { Slip }
import ./spiral { Square, rays }

pub fn times(factors: [Square]) -> Text { factors.map(factor => "{factor}").join(" × ") }

pub fn notation(move: Move) -> Text { "{move.from}→{move.to}" }

// Writes a list such as "16, 32 and 64".
pub fn listed(squares: [Square], joiner: Str = "and") -> Text {
  names = squares.map(square => "{square}")
  if names.size < 2 { return names.join("") }
  "{names[..names.size - 1].join(", ")} {joiner} {names[names.size - 1]}"
}

pub fn about(square: Square) -> Text {
  if is_prime(square) {
    return "{square} is prime. A piece is safe here, for three turns at most."
  }

  if is_shelter(square) {
    return "No two other squares multiply to {square}, so it shelters a piece as a prime does."
  }

  "{square} = {recipes(square).map(factors => times(factors)).join(" = ")}"
}

pub fn report(turn: Turn) -> Text {
  moved = "{turn.side.title} moved {turn.move.from} to {turn.move.to}"
  if turn.captures.is_empty() { "{moved}." } else { "{moved}, taking {spoils(turn)}." }
}

fn spoils(turn: Turn) -> Text {
  turn.captures.map(it => "{it.target} with {times(it.factors)}").join(" and ")
}

pub fn slip(made: Slip) -> Text {
  played = "{made.turn.side.title} played {notation(made.turn.move)}"
  "On move {made.number}, {played}, which {made.fault.label}."
}

// Explains the reply that refutes a move. If it neither wins nor takes, it forces a capture.
pub fn retort(now: Position, reply: Turn) -> Text {
  effect = match now.after(reply.move).outcome() {
    some(:won(_)) => "wins by taking {spoils(reply)}"
    some(:won_by_trap(_)) => "wins by a trap"
    none if reply.captures.is_empty() => "forces a capture"
    none => "takes {spoils(reply)}"
  }

  "{reply.side.title} could reply {notation(reply.move)}, which {effect}."
}

pub fn advice(now: Position, move: Move) -> Text {
  outlook = Outlook.of(now, move)
  var gains = outlook.captures.map(it => "takes {it.target} with {times(it.factors)}")
  if outlook.forked.size > 0 { gains.push("forks {listed(outlook.forked)}") }
  if outlook.traps { gains.push("wins") }
  reply = "{now.turn.other().title} {replies(outlook, now.turn)}."
  name = "{move.from} → {move.to}"
  if gains.is_empty() { "After {name}, {reply}" } else { "{name} {gains.join(" and ")}. {reply}" }
}

fn replies(outlook: Outlook, mover: Side) -> Text {
  if outlook.traps { return "would have no legal move" }
  losses = listed(outlook.exposed, joiner: "or")
  match (outlook.exposed.size > 0, outlook.risks_trap) {
    (false, false) => "could take nothing in reply"
    (true, false) => "could take {losses} in reply"
    (false, true) => "could trap {mover.title} in reply"
    (true, true) => "could trap {mover.title} in reply, or take {losses}"
  }
}

pub fn refusal(now: Position, move: Move, reason: Refusal) -> Text {
  match reason {
    :game_over => "The game is over."
    :not_your_piece => "{now.turn.title} has no piece on {move.from}."
    :must_leave_shelter(square) => must_leave(square)
    :out_of_reach if not now.is_vacant(move.to) =>
      "{move.to} is occupied. To take a piece, stand on its factors."
    :out_of_reach if rays(move.from).any(ray => ray.has(move.to)) =>
      "A piece is in the way between {move.from} and {move.to}."
    :out_of_reach =>
      "{move.from} can’t reach {move.to}. Slide along a diagonal, or step one square sideways."
    :besieged => {
      factors = recipe_held(now.enemy, move.to) else panic("a besieged square has a recipe")
      "You can’t stop on {move.to}: {now.turn.other().title} besieges it with {times(factors)}."
    }
  }
}

pub fn must_leave(square: Square) -> Text {
  "Time’s up: the piece on {square} must leave shelter now."
}

// A square's name for a screen reader.
pub fn label(now: Position, square: Square) -> Text {
  var parts: List<Text> = ["{square}"]
  if is_shelter(square) {
    parts.push(if is_prime(square) { "prime" } else { "shelter" })
  }

  for side in Side.all {
    if recipe_held(now.army(side), square) is not none { parts.push("besieged by {side.title}") }
    piece = now.army(side).first_where(it => it.square == square) else continue
    parts.push("{side.title} piece")
    if piece.rested > 0 { parts.push(rest_left(piece)) }
  }

  parts.join(", ")
}

fn rest_left(piece: Piece) -> Text {
  turns = longest_rest - piece.rested
  if turns == 0 { "must leave" } else { "may stay {turns.with_noun("more turn", "more turns")}" }
}
