import widgets/dialog
import ./play { Play }

view Page() {
  <main class="siege dark">
    <header class="masthead">
      <h1>"Siege " <span>"on the Number Spiral"</span></h1>
    </header>
    <Play/>
    <dialog.ConfirmDialog/>
  </main>
}
