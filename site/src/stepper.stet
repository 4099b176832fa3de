// The buttons that step through the game.
import ./review

pub view Stepper() {
  <div class="stepper" role="group" aria-label="Look back">
    <button disabled={review.place == 0} on.click={review.go_to(0)}>"Start"</button>
    <button disabled={review.place == 0} on.click={review.go_to(review.place - 1)}>"Back"</button>
    <button disabled={not review.is_looking_back} on.click={review.go_to(review.place + 1)}>
      "Forward"
    </button>
    <button disabled={not review.is_looking_back} on.click={review.go_to_latest()}>"Latest"</button>
  </div>
}
