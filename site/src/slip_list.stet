// The slips of a finished game.
import ./judgment
import ./review
import ./scroll
import ./session
import ./slips { Slip }
import ./wording

pub view SlipList() {
  <section class="report slips">
    <h3>"Slips"</h3>
    <p role="status">
      match judgment.found {
        none => "Looking for slips…"
        some([]) => "No slips found"
        some(
          all
        ) => "{all.size.with_noun("slip", "slips")} found. Press one to look for a better move."
      }
    </p>
    if judgment.found is some(all) {
      <div class="trees">
        for slip in all { <SlipCard slip={slip}/> }
      </div>
    } else {
      <progress
        aria-label="Moves judged"
        value={judgment.moves_judged}
        max={session.current.turns.size}
      ></progress>
    }
  </section>
}

view SlipCard(slip: Slip) {
  <button
    class="report-card slip {slip.turn.side.name}"
    aria-current={review.slip?.number == slip.number}
    on.click={open(slip)}
  >
    <small>"Move {slip.number}, {slip.turn.side.title}"</small>
    <strong>{wording.notation(slip.turn.move)}</strong>
    <span>{slip.fault.label}</span>
  </button>
}

fn open(slip: Slip) {
  review.pose(slip)

  // The next thing to do is on the board, which may be many presses of Shift and Tab away.
  Window.focus("square-{slip.turn.move.from}")
  scroll.reveal_scoreboard_and_board()
}
