// The pieces that a side has taken, each with its factor tree.
import ./factor_tree { FactorTree }
import ./game { Capture }
import ./position { Side }
import ./wording

pub view Spoils(side: Side, captures: [Capture]) {
  <section class="report spoils {side.name}">
    <h3>
      "{side.title} took" if captures.is_empty() { <span class="muted">" nothing"</span> }
    </h3>
    <div class="trees">
      for i, capture in captures key i {
        <figure>
          <FactorTree side={side} target={capture.target} factors={capture.factors}/>
          <figcaption>"{capture.target} = {wording.times(capture.factors)}"</figcaption>
        </figure>
      }
    </div>
  </section>
}
