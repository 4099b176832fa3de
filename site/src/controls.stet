import icons { Icon }
import ./commands
import ./position { Side }
import ./session { Opponent }

pub view Controls() {
  <div class="controls">
    <div class="choices">
      <label>
        <span class="muted">"Against"</span>
        <select value={session.opponent} on.change={session.choose_opponent(value)}>
          for choice in Opponent.all { <option value={choice.name}>{choice.title}</option> }
        </select>
      </label>
      <label>
        <span class="muted">"First move"</span>
        <select value={session.opener} on.change={commands.choose_opener(value)}>
          for side in Side.all { <option value={side.name}>{side.title}</option> }
        </select>
      </label>
    </div>
    <label>
      <input
        type="checkbox"
        role="switch"
        checked={session.shows_hints}
        on.change={session.set_hints(checked)}
      />
      "Hints"
    </label>
    <button disabled={not commands.offers.undo} on.click={commands.undo()}>
      <Icon name={icons.undo_2}/>"Undo"
    </button>
    <button class.primary={session.outcome is not none} on.click={commands.offer_new_game()}>
      "New game"
    </button>
  </div>
  if session.was_dealt_again {
    <p class="redeal muted" role="status">
      "This is a new deal, since {session.current.start.turn.title}’s first move could have forced a capture in the last one."
    </p>
  }
}
