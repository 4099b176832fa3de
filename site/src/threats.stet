// Finds every capture that a side could make on its next turn.
import ./factors { Recipe, is_recipe, recipes }
import ./position { Move, Position, Side, besieges, holds }
import ./spiral { Square }

// One product that would take one piece. All but one of its factors are already held, and `moves`
// are the ways to reach the last.
pub data Threat { target: Square, factors: Recipe, moves: List<Move> } where moves.size > 0

pub fn Threat.landing(self) -> Square { @moves[0].to }

// The move is legal, and leaves one of the mover's pieces on each factor.
pub spec fn completes(now: Position, move: Move, factors: [Square]) -> Bool {
  now.is_legal(move) and every factor in factors { holds(now.after(move).enemy, factor) }
}

spec fn lands_on_gap(now: Position, threat: Threat) -> Bool {
  threat.factors.has(threat.landing())
    and every move in threat.moves { move.to == threat.landing() }
    and every factor in threat.factors { holds(now.own, factor) == (factor != threat.landing()) }
}

// This works back from each enemy's recipes, which is far quicker than trying every move.
pub fn find_threats(now: Position) -> List<Threat> {
  // What's listed is an exact product, and its moves do take the piece.
  claim every threat in result {
    holds(now.enemy, threat.target)
      and is_recipe(threat.factors, threat.target)
      and every move in threat.moves { completes(now, move, threat.factors) }
  }

  claim every threat in result {
    every move in threat.moves { not holds(now.after(move).own, threat.target) }
  }

  // The number that's drawn hollow is where every one of the moves lands, and is the only factor
  // that isn't held yet.
  claim every threat in result { lands_on_gap(now, threat) }

  // Each product gets a threat, even if there's another way to take that piece.
  claim every piece in now.enemy {
    every factors in recipes(piece.square) {
      every move: Move {
        if completes(now, move, factors) {
          any threat in result {
            threat.target == piece.square and threat.factors == factors and threat.moves.has(move)
          }
        }
      }
    }
  }

  // Nobody loses a piece to a move that wasn't listed.
  claim every move: Move {
    every piece in now.enemy {
      if now.is_legal(move) and not now.after(move).own.has(piece) {
        any threat in result { threat.target == piece.square and threat.moves.has(move) }
      }
    }
  }

  prove every move: Move {
    every piece in now.enemy {
      if now.is_legal(move) and besieges(now.after(move).enemy, piece.square) {
        any threat in threats_to(now, piece.square) { threat.moves.has(move) }
      }
    }
  }

  now.enemy.flat_map(piece => threats_to(now, piece.square))
}

fn threats_to(now: Position, target: Square) -> List<Threat> {
  proved require not besieges(now.own, target)
  claim every threat in result {
    threat.target == target
      and is_recipe(threat.factors, target)
      and every move in threat.moves { completes(now, move, threat.factors) }
  }

  claim every factors in recipes(target) {
    every move: Move {
      if completes(now, move, factors) {
        any threat in result { threat.factors == factors and threat.moves.has(move) }
      }
    }
  }

  recipes(target).filter_map(factors => {
    moves = moves_completing(now, factors)
    if moves.is_empty() { none } else { some(Threat { target, factors, moves }) }
  })
}

fn moves_completing(now: Position, factors: [Square]) -> List<Move> {
  claim every move in result { completes(now, move, factors) }
  claim if factors.any(factor => not holds(now.own, factor)) {
    every move: Move {
      if completes(now, move, factors) { result.has(move) }
    }
  }

  gap = factors.first_where(factor => not holds(now.own, factor)) else return []
  if factors.any(factor => factor != gap and not holds(now.own, factor)) { return [] }
  now.own
    .map(piece => Move { from: piece.square, to: gap })
    .filter(move => not factors.has(move.from) and now.is_legal(move))
}

pub spec fn offers_no_capture(now: Position) -> Bool {
  every move: Move {
    every piece in now.enemy {
      if now.is_legal(move) { now.after(move).own.has(piece) }
    }
  }
}

pub fn is_calm(now: Position) -> Bool {
  claim result == offers_no_capture(now)

  count_threats(now) == 0
}

// The game goes on, and whatever the side to move plays, a reply can take one of its pieces.
pub fn must_allow_capture(now: Position) -> Bool {
  claim result
    == (now.outcome() is none and every move: Move {
      if now.is_legal(move) { not offers_no_capture(now.after(move)) }
    })

  moves = now.moves()
  not moves.is_empty() and not moves.any(move => is_calm(now.after(move)))
}

pub fn count_threats(now: Position) -> Size {
  claim (result == 0) == offers_no_capture(now)

  threats = find_threats(now)
  prove every threat in threats {
    now.is_legal(threat.moves[0]) and not holds(now.after(threat.moves[0]).own, threat.target)
  }

  prove if threats.size > 0 {
    holds(now.enemy, threats[0].target) and now.is_legal(threats[0].moves[0])
  }

  threats.size
}

// A side's standing threats. If it's the other's turn, these are the threats that it has as the
// board stands, and dangers.stet says what that turn could make of them.
pub fn threats_by(now: Position, side: Side) -> List<Threat> {
  claim if now.outcome() is not none { result.is_empty() }
  claim if side == now.turn { result == find_threats(now) }
  claim if side != now.turn and now.outcome() is none { result == find_threats(now.passed()) }

  // A piece that isn't ringed survives the next move, whatever that is.
  claim every move: Move {
    every piece in now.army(side.other()) {
      if side == now.turn and now.is_legal(move) and not targets_of(result).has(piece.square) {
        now.after(move).army(side.other()).has(piece)
      }
    }
  }

  // A threat has a legal move, so the side to move has none once the game is over.
  prove every threat in find_threats(now) { now.is_legal(threat.moves[0]) }

  if now.outcome() is none { find_threats(now.with_turn(side)) } else { [] }
}

// The squares under threat, each named once.
pub fn targets_of(threats: [Threat]) -> List<Square> {
  claim every square: Square {
    result.has(square) == any threat in threats { threat.target == square }
  }

  claim result.all_distinct(square => square)

  var targets = List<Square>()
  for threat in threats {
    if not targets.has(threat.target) { targets.push(threat.target) }
  }

  targets
}
