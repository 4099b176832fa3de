import icons { Icon }
import widgets/dialog
import ./guide { Rules }
import ./play { Play }

view Page() {
  var shows_rules = false

  <main class="siege dark">
    <header class="masthead">
      <h1>"Siege " <span>"on the Number Spiral"</span></h1>
      <button class="ghost" on.click={@shows_rules = true}>
        <Icon name={icons.book_open}/>"Rules"
      </button>
    </header>
    <Play/>
    if @shows_rules { <Rules on.close={@shows_rules = false}/> }
    <dialog.ConfirmDialog/>
  </main>
}
