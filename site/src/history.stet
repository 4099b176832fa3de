// Looking back over the game.
import ./attention
import ./factor_tree { FactorTree }
import ./game { Capture, Turn }
import ./judgment
import ./position { Side }
import ./review
import ./wording

pub view Spoils(side: Side, captures: [Capture]) {
  <section class="report spoils {side.name}">
    <h3>
      "{side.title} took" if captures.is_empty() { <span class="muted">" nothing"</span> }
    </h3>
    <div class="trees">
      for i, capture in captures key i {
        <figure>
          <FactorTree side={side} target={capture.target} factors={capture.factors}/>
          <figcaption>"{capture.target} = {wording.times(capture.factors)}"</figcaption>
        </figure>
      }
    </div>
  </section>
}

pub view MoveLog(turns: [Turn]) {
  <section class="report">
    <h3>"Moves"</h3>
    <ol class="log">
      for i, turn in turns key i {
        <li class={turn.side.name}>
          <button
            aria-current={if review.is_at_step(i + 1) { some("step") } else { none }}
            on.click={
              review.go_to(i + 1)
              attention.reveal_standing_and_board()
            }
          >
            {wording.notation(turn.move)}
            if judgment.is_slip(i + 1) { <b class="query" title="A slip">"?"</b> }
            if not turn.captures.is_empty() {
              <strong>" takes {wording.listed(turn.captures.map(it => it.target))}"</strong>
            }
          </button>
        </li>
      }
    </ol>
  </section>
}
