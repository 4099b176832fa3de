// What the side to move has to fear, found by trying each of its moves.
import ./factors { Recipe, is_recipe, recipes }
import ./position { Move, Position, holds, recipe_held }
import ./spiral { Square }
import ./threats { Threat, completes, find_threats, must_allow_capture, targets_of, threats_by }

// A threat as the board stands, less what every move would stop.
pub data StandingThreat { threat: Threat, further: FurtherMoves? }

// Other moves that would make a standing threat's product, if the way were opened for them.
// `triggers` are the pieces whose move could open it.
pub data FurtherMoves { moves: List<Move>, triggers: List<Square> } where moves.size > 0

// A product that can't be made as the board stands. `triggers` are the pieces whose move could open
// the way.
pub data OpenedThreat { threat: Threat, triggers: List<Square> }

// The waiting side's threats. `opened` are the products that aren't standing threats.
pub data Dangers {
  standing: List<StandingThreat>,
  opened: List<OpenedThreat>,
  is_capture_certain: Bool,
}

// A move, and a reply that takes a piece.
data Loss { move: Move, reply: Move, target: Square, factors: Recipe }

fn Loss.is_by(self, target: Square, factors: [Square]) -> Bool {
  @target == target and @factors == factors
}

// The move leaves the target where it is, and the reply takes it with those factors.
spec fn could_happen(now: Position, loss: Loss) -> Bool {
  now.is_legal(loss.move)
    and holds(now.own, loss.target)
    and loss.move.from != loss.target
    and is_recipe(loss.factors, loss.target)
    and completes(now.after(loss.move), loss.reply, loss.factors)
}

// The loss is of the threat's target, to the threat's factors, whichever reply brings it about.
spec fn Loss.is_by_product_of(self, threat: Threat) -> Bool {
  threat.target == @target and threat.factors == @factors
}

// It's by that product, and the reply is one of the threat's own moves.
spec fn Loss.is_by_move_of(self, threat: Threat) -> Bool {
  @is_by_product_of(threat) and threat.moves.has(@reply)
}

spec fn Loss.is_by_move_of_any(self, threats: [Threat]) -> Bool {
  any threat in threats { @is_by_move_of(threat) }
}

// It's by that product, and the reply is one of the moves that come after "also".
spec fn Loss.is_by_further_move_of(self, standing: StandingThreat) -> Bool {
  @is_by_product_of(standing.threat)
    and standing.further is some(further)
    and further.moves.has(@reply)
}

// Some card names the very reply, with its product.
spec fn Dangers.warns_of(self, loss: Loss) -> Bool {
  (any standing in @standing {
    loss.is_by_move_of(standing.threat) or loss.is_by_further_move_of(standing)
  }) or any opened in @opened { loss.is_by_move_of(opened.threat) }
}

// Each of the threat's moves is the reply in one of the losses.
spec fn has_only_possible_moves(threat: Threat, losses: [Loss]) -> Bool {
  every reply in threat.moves {
    any loss in losses { loss.is_by_product_of(threat) and loss.reply == reply }
  }
}

// The triggers are just the pieces whose move allows a loss by the product.
spec fn has_exact_triggers(opened: OpenedThreat, losses: [Loss]) -> Bool {
  every square: Square {
    opened.triggers.has(square) == any loss in losses {
      loss.is_by_product_of(opened.threat) and loss.move.from == square
    }
  }
}

// The further moves are just the losses' other replies that make the product, and their triggers
// are just the pieces whose move allows one of those.
spec fn has_exact_further_moves(standing: StandingThreat, losses: [Loss]) -> Bool {
  (every loss in losses {
    loss.is_by_further_move_of(standing)
      == (loss.is_by_product_of(standing.threat) and not loss.is_by_move_of(standing.threat))
  })
    and if standing.further is some(further) {
      (every reply in further.moves {
        any loss in losses {
          loss.is_by_product_of(standing.threat) and loss.reply == reply
        }
      })
        and every square: Square {
          further.triggers.has(square) == any loss in losses {
            loss.is_by_further_move_of(standing) and loss.move.from == square
          }
        }
    }
}

pub fn Dangers.of(now: Position) -> Dangers {
  spec possible = find_losses(now)

  // If a piece stays where it is and falls to the reply, that reply was named with its product.
  claim every loss in possible { result.warns_of(loss) }

  // Nothing is listed that couldn't happen.
  claim every standing in result.standing { has_only_possible_moves(standing.threat, possible) }
  claim every opened in result.opened { has_only_possible_moves(opened.threat, possible) }

  // What could happen is called standing just if it's there as the board stands.
  claim every loss in possible {
    (any standing in result.standing { loss.is_by_move_of(standing.threat) })
      == loss.is_by_move_of_any(threats_by(now, now.turn.other()))
  }

  // Every other way to make a standing threat's product is among its further moves.
  claim every standing in result.standing { has_exact_further_moves(standing, possible) }

  // An opened threat isn't listed already, and names just the pieces whose move could open it.
  claim every opened in result.opened {
    every standing in result.standing {
      standing.threat.target != opened.threat.target
        or standing.threat.factors != opened.threat.factors
    }
  }

  claim every opened in result.opened { has_exact_triggers(opened, possible) }
  claim result.is_capture_certain == must_allow_capture(now)

  losses = find_losses(now)
  threats = left_open(threats_by(now, now.turn.other()), losses)
  unlisted = losses.filter(loss => not threats.any(it => loss.is_by(it.target, it.factors)))
  prove every opened in gather(unlisted) {
    any loss in unlisted {
      loss.is_by_product_of(opened.threat) and loss.reply == opened.threat.moves[0]
    }
  }

  Dangers {
    standing: threats.map(threat => with_further_moves(threat, losses)),
    opened: gather(unlisted),
    is_capture_certain: must_allow_capture(now),
  }
}

pub fn Dangers.is_empty(self) -> Bool {
  @standing.is_empty() and @opened.is_empty() and not @is_capture_certain
}

pub fn Dangers.standing_targets(self) -> List<Square> {
  claim every square: Square {
    result.has(square) == any it in @standing { it.threat.target == square }
  }

  targets_of(@standing.map(it => copy it.threat))
}

// The pieces that only an opened threat could take.
pub fn Dangers.opened_targets(self) -> List<Square> {
  claim every square: Square {
    result.has(square)
      == (not @standing_targets().has(square) and any it in @opened { it.threat.target == square })
  }

  targets_of(@opened.map(it => copy it.threat)).filter(it => not @standing_targets().has(it))
}

// Whatever a player does, a piece that they leave where it is can only fall to a reply that a card
// named, with a product that the enemy then holds.
pub proof fn no_loss_is_a_surprise(now: Position, move: Move, reply: Move, square: Square) {
  require now.is_legal(move) and now.after(move).is_legal(reply)
  require holds(now.own, square) and square != move.from and Dangers.of(now) returns _
  claim holds(now.after(move).after(reply).own, square) or any factors: Recipe {
    is_recipe(factors, square)
      and completes(now.after(move), reply, factors)
      and Dangers.of(now).warns_of(Loss { move, reply, target: square, factors })
  }

  if recipe_held(now.after(move).after(reply).enemy, square) is some(factors) {
    prove find_losses(now).has(Loss { move, reply, target: square, factors })
    prove Dangers.of(now).warns_of(Loss { move, reply, target: square, factors })
  }
}

// A player who's told that the enemy threatens nothing has a safe move, and whatever they play, can
// only lose the piece that they move.
pub proof fn nothing_means_nothing(now: Position, move: Move, reply: Move, square: Square) {
  require Dangers.of(now).is_empty() and now.is_legal(move) and now.after(move).is_legal(reply)
  claim not must_allow_capture(now)
  claim if holds(now.own, square) and square != move.from {
    holds(now.after(move).after(reply).own, square)
  }

  if recipe_held(now.after(move).after(reply).enemy, square) is some(factors) {
    prove not find_losses(now).has(Loss { move, reply, target: square, factors })
  }
}

fn find_losses(now: Position) -> List<Loss> {
  claim every loss: Loss { result.has(loss) == could_happen(now, loss) }

  moves = now.moves()
  var losses = List<Loss>()
  for at, move in moves {
    invariant every loss: Loss {
      losses.has(loss) == (moves[..at].has(loss.move) and could_happen(now, loss))
    }

    losses.append(losses_after(now, move))
  }

  losses
}

fn losses_after(now: Position, move: Move) -> List<Loss> {
  require now.is_legal(move)
  claim every loss: Loss {
    result.has(loss) == (loss.move == move and could_happen(now, loss))
  }

  threats = find_threats(now.after(move)).filter(threat => threat.target != move.to)
  prove every loss: Loss {
    if loss.move == move and could_happen(now, loss) { loss.is_by_move_of_any(threats) }
  } by {
    if loss.move == move and could_happen(now, loss) {
      prove holds(now.after(move).enemy, loss.target) and recipes(loss.target).has(loss.factors)
      prove loss.is_by_move_of_any(find_threats(now.after(move)))
    }
  }

  losses_to(threats, move)
}

fn losses_to(threats: [Threat], move: Move) -> List<Loss> {
  claim every loss: Loss {
    result.has(loss) == (loss.move == move and loss.is_by_move_of_any(threats))
  }

  var losses = List<Loss>()
  for threat in threats {
    Threat { target, factors, moves } = threat
    losses.append(moves.map(reply => Loss { move, reply, target, factors }))
  }

  losses
}

// Keeps those of each threat's moves that could still be made in reply, and drops it if none could.
fn left_open(threats: [Threat], losses: [Loss]) -> List<Threat> {
  claim every threat in result { has_only_possible_moves(threat, losses) }
  claim every loss in losses {
    loss.is_by_move_of_any(result) == loss.is_by_move_of_any(threats)
  }

  threats.filter_map(threat => {
    moves = threat.moves.filter(
      reply => losses.any(loss => loss.is_by(threat.target, threat.factors) and loss.reply == reply)
    )
    if moves.is_empty() { none } else { some(Threat { ..threat, moves }) }
  })
}

fn with_further_moves(threat: Threat, losses: [Loss]) -> StandingThreat {
  claim result.threat == threat and has_exact_further_moves(result, losses)

  others = losses.filter(
    loss => loss.is_by(threat.target, threat.factors) and not threat.moves.has(loss.reply)
  )
  if others.is_empty() { return StandingThreat { threat, further: none } }
  further = FurtherMoves { moves: replies_in(others), triggers: triggers_of(others) }
  StandingThreat { threat, further }
}

// Makes one threat of all the losses to each product.
fn gather(losses: [Loss]) -> List<OpenedThreat> {
  claim every loss in losses {
    any opened in result { loss.is_by_move_of(opened.threat) }
  }

  claim every opened in result {
    has_only_possible_moves(opened.threat, losses) and has_exact_triggers(opened, losses)
  }

  distinct(losses.map(loss => threat_behind(loss, losses)))
}

fn threat_behind(example: Loss, losses: [Loss]) -> OpenedThreat {
  proved require losses.has(example)
  claim example.is_by_product_of(result.threat)
  claim every loss in losses {
    loss.is_by_move_of(result.threat) == loss.is_by_product_of(result.threat)
  }

  claim has_only_possible_moves(result.threat, losses)
  claim has_exact_triggers(result, losses)

  alike = losses.filter(loss => loss.is_by(example.target, example.factors))
  OpenedThreat {
    threat: Threat { target: example.target, factors: example.factors, moves: replies_in(alike) },
    triggers: triggers_of(alike),
  }
}

fn replies_in(losses: [Loss]) -> List<Move> { distinct(losses.map(loss => loss.reply)) }

fn triggers_of(losses: [Loss]) -> List<Square> {
  distinct(losses.map(loss => loss.move.from)).sorted()
}

fn distinct<T: Equal + Copy>(items: [T]) -> List<T> {
  claim every item: T { result.has(item) == items.has(item) }

  var found = List<T>()
  for item in items { found.push_unique(item) }
  found
}
