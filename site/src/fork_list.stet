import ./forks { Prospect, find_forks }
import ./lead { Lead }
import ./outlook { can_trap }
import ./position { Position }
import ./trace { Plan }
import ./wording

table verdict(prospect: Prospect) -> Str {
  :forcing => "forces a capture"
  :parried => "can be parried"
  :risky   => "allows a capture"
}

pub view ForkList(now: Position) {
  forks = find_forks(now)

  <section class="report forks {now.turn.name}">
    <h3>
      "{now.turn.title} can fork"
      if forks.is_empty() { <span class="muted">" nothing"</span> }
    </h3>
    <div class="trees">
      for fork in forks key (fork.move.from, fork.move.to) {
        <Lead plan={Plan { side: now.turn, move: fork.move, threats: fork.threats }}>
          <strong>"{fork.move.from} → {fork.move.to}"</strong>
          <small>"forks {wording.listed(fork.targets())}"</small>
          <small class={fork.prospect.name}>{verdict(fork.prospect)}</small>
          if can_trap(now.after(fork.move)) {
            <small class="risky">"{now.turn.other().title} could trap {now.turn.title}"</small>
          }
        </Lead>
      }
    </div>
  </section>
}
