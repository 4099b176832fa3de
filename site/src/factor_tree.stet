import ./pieces { Token }
import ./position { Side }
import ./spiral { Square }
import ./tree_layout { lay_out, tree_height, tree_width }

// `side` is the attacker. The factor that it has yet to reach, if any, is drawn hollow.
pub view FactorTree(side: Side, target: Square, factors: [Square], missing: Square? = none) {
  nodes = lay_out(target, factors)

  <svg class="tree {side.name}" viewBox="0 0 {tree_width} {tree_height}" aria-hidden="true">
    for i, node in nodes[1..] key i {
      <line x1={node.parent.x} y1={node.parent.y} x2={node.at.x} y2={node.at.y}/>
    }
    for i, node in nodes key i {
      <g
        class={node.tier.name}
        class.missing={node.tier == :attacker and missing == node.number}
        transform="translate({node.at.x} {node.at.y})"
      >
        match node.tier {
          :target => <Token side={side.other()} radius={17}/>
          :attacker => <Token side={side} radius={17}/>
          :prime => <circle r="9.5"/>
        }
        <text>"{node.number}"</text>
      </g>
    }
  </svg>
}
