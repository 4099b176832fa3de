// The screen on which puzzles are solved.
import storage
import ./board { Board }
import ./fork_list { ForkList }
import ./game { Game }
import ./puzzle { Stage, best_defense, compose, stage_of }
import ./spoils { Spoils }
import ./threat_list { ThreatList }
import ./wording

live reached = storage.slot("puzzle", 1)

// Another tab may have gone further, without this one's having heard.
fn reach(number: Int) {
  @reached.change(furthest => furthest = max(furthest, number))
}

const challenge =
  "Just one move forces a capture without allowing one first. It threatens two or more pieces."

table prompt(stage: Stage?) -> Str {
  some(:find_fork)  => "Find the fork"
  none              => "Coral is thinking…"
  some(:take_piece) => "That’s the fork. Now take a piece"
  some(:solved)     => "Solved!"
  some(:foiled)     => "Coral has an answer to that"
  some(:missed)     => "You let the capture slip"
}

pub view Puzzles() {
  number = @reached.value

  <Attempt number={number} start={compose(number)} on.next={reach(number + 1)}/>
}

view Attempt(number: Int, start: Game, on.next) {
  var attempt = copy start
  var shows_forks = false
  live stage = stage_of(@attempt)

  // A key would start each puzzle afresh too, but would replace the control that has the focus.
  task begin {
    restart on number

    @attempt = start
    @shows_forks = false
  }

  task defend {
    run while @stage is none

    await sleep(900ms)
    if best_defense(@attempt.now) is some(move) { _ = @attempt.play(move) }
  }

  <div class="layout">
    <section class="scoreboard news" role="status">
      <small class="eyebrow">"Puzzle {number}"</small>
      <h2>{prompt(@stage)}</h2>
      <p>
        if @attempt.turns.last() is some(turn) { {wording.report(turn)} } else { {challenge} }
      </p>
    </section>
    <Board
      now={@attempt.now}
      last={@attempt.turns.last()}
      is_active={@stage is some(:find_fork | :take_piece)}
      shows_hints={false}
      on.move={_ = @attempt.play(value)}
    />
    <div class="reports">
      <div class="controls">
        <button
          class.primary={@stage is some(:foiled | :missed)}
          disabled={@stage == :find_fork}
          on.click={@attempt = start}
        >
          "Try again"
        </button>
        <button
          on.click={
            @attempt = start
            @shows_forks = true
          }
        >
          "Show me"
        </button>
        <button class.primary={@stage == :solved} on.click={on.next()}>"Next puzzle"</button>
      </div>
      if @stage == :solved {
        <Spoils side={:azure} captures={@attempt.captures_by(:azure)}/>
      }
      <ThreatList now={@attempt.now}/>
      if @stage == :find_fork {
        if @shows_forks { <ForkList now={@attempt.now}/> }
        <Workings game={start}/>
      }
    </div>
  </div>
}

view Workings(game: Game) {
  <section class="report workings">
    <h3>"Coral’s squares, factored"</h3>
    for piece in game.start.enemy.sorted_by(it => it.square) {
      <p>{wording.about(piece.square)}</p>
    }
  </section>
}
