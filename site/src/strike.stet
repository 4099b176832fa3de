// A capture as it happens: shots fly from the factors, the piece bursts, and the equation is shown.
import ./equation_layout { equation_rows }
import ./game { Capture, Turn }
import ./pieces { Token }
import ./position { Side }
import ./scenery { cell, center_of }
import ./volleys { Shot }
import ./wording

// An equation is kept this near the middle, so that it doesn't hang over the board's edge.
const equation_reach = 290

pub view Strike(turn: Turn) {
  rows = equation_rows(turn.captures.map(capture => capture.target))

  <g class="strike {turn.side.name}">
    for i, capture in turn.captures key capture.target {
      <g class="volley">
        for factor in capture.factors { <Shot from={factor} to={capture.target}/> }
      </g>
      <Fall side={turn.side.other()} capture={capture} equation_row={rows[i]}/>
    }
  </g>
}

view Fall(side: Side, capture: Capture, equation_row: Int) {
  at = center_of(capture.target)
  half_width = 40 + 38 * capture.factors.size

  <g transform="translate({at.x} {at.y})">
    <g class="fallen"><Token side={side} radius={36}/><text>"{capture.target}"</text></g>
    for angle in 0..360 by 30 {
      <g transform="rotate({angle})"><path class="shard" d="M0-22 8-6-8-6Z"/></g>
    }
  </g>
  <g transform="translate({at.x.clamp(-equation_reach, equation_reach)} {equation_row * cell})">
    <g class="equation">
      <rect x={-half_width} y="-32" width={2 * half_width} height="64" rx="32"/>
      <text>"{wording.times(capture.factors)} = {capture.target}"</text>
    </g>
  </g>
}
