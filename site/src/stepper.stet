// The buttons that step through the game.
import ./commands
import ./review

// The group takes the focus when "Play on from here" goes.
pub view Stepper() {
  <div class="stepper" role="group" aria-label="Look back" tabindex="-1">
    <button disabled={review.is_at_step(0)} on.click={review.go_to(0)}>"Start"</button>
    <button disabled={review.place == 0} on.click={review.go_to(review.place - 1)}>"Back"</button>
    <button disabled={not commands.offers.later_steps} on.click={review.go_to(review.place + 1)}>
      "Forward"
    </button>
    <button disabled={not commands.offers.later_steps} on.click={review.go_to_latest()}>
      "Latest"
    </button>
    if commands.offers.playing_on {
      <button class="play-on" on.click={commands.offer_to_play_on()}>"Play on from here"</button>
    }
  </div>
}
