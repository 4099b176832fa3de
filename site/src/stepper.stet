// The buttons that step through the game.
import widgets/dialog
import ./review
import ./session

// The group takes the focus when "Play on from here" goes.
pub view Stepper() {
  <div class="stepper" role="group" aria-label="Look back" tabindex="-1">
    <button disabled={review.place == 0 and review.exercise is none} on.click={review.go_to(0)}>
      "Start"
    </button>
    <button disabled={review.place == 0} on.click={review.go_to(review.place - 1)}>"Back"</button>
    <button disabled={not review.is_looking_back} on.click={review.go_to(review.place + 1)}>
      "Forward"
    </button>
    <button disabled={not review.is_looking_back} on.click={review.go_to_latest()}>"Latest"</button>
    if review.is_looking_back and review.exercise is none {
      <button class="play-on" on.click={offer_to_play_on()}>"Play on from here"</button>
    }
  </div>
}

action offer_to_play_on() {
  skip if running

  dropped = session.current.turns.size - review.place
  is_agreed = await dialog.confirm(
    "Drop the last {if dropped == 1 { "move" } else { "{dropped} moves" }}, and play on?",
    accept: "Play on",
    decline: "Keep the game",
  )

  // If another tab has changed the game meanwhile, the page is back in the present.
  if is_agreed and review.is_looking_back { session.play_on_from(review.place) }
}
