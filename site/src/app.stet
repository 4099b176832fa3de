import ./board { Board }
import ./game { deal }

var current = deal(4)

view Page() {
  <main class="siege dark"><Board now={@current.now}/></main>
}
