// Finds the slips of a finished game, in the background.
import worker
import ./position { Move, Position }
import ./session
import ./slips { Fault, Slip, fault_of }

// This is none until the game is over and all of its moves have been judged.
pub var found: List<Slip>? = none
pub var moves_judged = 0

pub fn is_slip(number: Int) -> Bool { @found is some(all) and all.any(it => it.number == number) }

task judge_game {
  restart on session.current

  @found = none
  if session.outcome is none { return }
  game = copy session.current
  var now = copy game.start, so_far = List<Slip>()
  for at, turn in game.turns {
    @moves_judged = at
    if await judge_aside(now, turn.move) is some(fault) {
      so_far.push(Slip { number: at + 1, turn, fault })
    }

    now = now.after(turn.move)
  }

  @found = so_far
}

// Without a worker, the page judges the move itself, but first answers any clicks.
fn judge_aside(now: Position, move: Move) -> Fault? {
  if await worker.run(() => fault_of(now, move)) is some(answer) { return answer }
  await sleep(1ms)
  fault_of(now, move)
}
