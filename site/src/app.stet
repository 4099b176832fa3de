import icons { Icon }
import widgets/dialog
import widgets/tabs
import ./guide { Rules }
import ./play { Play }
import ./puzzles { Puzzles }
import ./review
import ./session

// Playing on from an earlier position can't be undone, so the player has to agree first.
claim before session.play_on_from(_) { dialog.confirm returned true }

// In an exercise, before or after a move is tried, the game is only saved on the player's yes.
claim before session.keep(_) {
  review.showing is not (:exercise(_) | :trial(_)) or dialog.confirm returned true
}

table Screen | title: Str {
  play       | "Play"
  puzzles    | "Puzzles"
}

view Page() {
  var screen = Screen.play
  var shows_rules = false

  <main class="siege dark">
    <header class="masthead">
      <h1>"Siege " <span>"on the Number Spiral"</span></h1>
      <tabs.Tabs
        id="screens"
        aria-label="Screens"
        items={Screen.all}
        selected={@screen}
        on.select={@screen = value}
      >
        view label(choice) { {choice.title} }
      </tabs.Tabs>
      <button class="ghost" on.click={@shows_rules = true}>
        <Icon name={icons.book_open}/>"Rules"
      </button>
    </header>
    <tabs.Panel id="screens">
      match @screen {
        :play => <Play/>
        :puzzles => <Puzzles/>
      }
    </tabs.Panel>
    if @shows_rules { <Rules on.close={@shows_rules = false}/> }
    <dialog.ConfirmDialog/>
  </main>
}
