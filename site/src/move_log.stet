// The list of a game's moves.
import ./game { Turn }
import ./judgment
import ./review
import ./scroll
import ./wording

pub view MoveLog(turns: [Turn]) {
  <section class="report">
    <h3>"Moves"</h3>
    <ol class="log">
      for i, turn in turns key i {
        <li class={turn.side.name}>
          <button
            aria-current={if review.is_at_step(i + 1) { some("step") } else { none }}
            on.click={
              review.go_to(i + 1)
              scroll.reveal_scoreboard_and_board()
            }
          >
            {wording.notation(turn.move)}
            if judgment.is_slip(i + 1) { <b class="query" title="A slip">"?"</b> }
            if not turn.captures.is_empty() {
              <strong>" takes {wording.listed(turn.captures.map(it => it.target))}"</strong>
            }
          </button>
        </li>
      }
    </ol>
  </section>
}
