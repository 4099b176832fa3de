// The rules, in brief and in full.
import widgets/dialog
import ./factor_tree { FactorTree }

pub view Primer() {
  <div class="primer">
    <figure>
      <FactorTree side={:azure} target={60} factors={[6, 10]}/>
      <figcaption>"Pieces on 6 and 10 take an enemy on 60, from anywhere."</figcaption>
    </figure>
    <ul>
      <li>
        <strong>"Move"</strong>
        " one piece a turn: any distance along a clear diagonal, or one step up, down, left or right."
      </li>
      <li>
        <strong>"Capture"</strong>
        " when the numbers under two or more of your pieces multiply to an enemy’s. Three captures win."
      </li>
      <li>
        <strong>"Shelter"</strong>
        " on a lit prime, where nothing can take you. You can stay for three turns."
      </li>
    </ul>
  </div>
}

pub view Rules(on.close) {
  <dialog.Dialog class="rules" aria-label="Rules" on.close={on.close()}>
    <header>
      <h2>"Rules"</h2>
      <button on.click={on.close()}>"Close"</button>
    </header>
    <Primer/>
    <h3>"The finer points"</h3>
    <ul>
      <li>
        "A product has to be exact, and uses each piece once, so one piece on 6 can’t take 36. Every enemy whose number you make falls at once."
      </li>
      <li>"Nobody can make 1, 4, 9, 25 or 49, so those dotted squares are shelters too."</li>
      <li>
        "A piece may end three of your turns in a row in shelter, counting the one on which it arrives. Then you have to move it to an ordinary square. Hopping between shelters buys no time."
      </li>
      <li>
        "You can slide across a square that the enemy’s pieces already multiply to, but can’t stop there."
      </li>
      <li>
        "A side with no legal move is trapped, and loses at any score. No piece falls, and the score stays."
      </li>
    </ul>
    <h3>"Reading the board"</h3>
    <ul>
      <li>
        "A broken ring means that a piece could be taken next turn. In its factor tree, the hollow number is the square that the attacker has yet to reach."
      </li>
      <li>
        "A ring of dots around a piece means that it could be taken only if its own side’s move opens the way. Its card names the pieces whose move could."
      </li>
      <li>
        "A card may name more moves after “also”, which are traced as dotted arrows. They’d make the same product, but only if a move opens the way for them."
      </li>
      <li>"A hatched square is besieged: that color’s pieces already multiply to it."</li>
      <li>"The pips under a piece are the turns that it has left in shelter."</li>
      <li>
        "With hints on, × marks a capture, and ! a move after which you could lose a piece or be trapped. Y marks a fork, which makes new threats on two or more pieces at once."
      </li>
      <li>
        "On a keyboard, use the arrow keys, Enter to pick up or put down, and Escape to cancel."
      </li>
    </ul>
    <h3>"Slips"</h3>
    <p>"When a game is over, each move gets the first of these grades that fits it."</p>
    <ul>
      <li>"It " <strong>"wins"</strong> " at once, by captures or a trap."</li>
      <li>"It " <strong>"loses"</strong> " if some reply wins at once."</li>
      <li>
        "It " <strong>"gains"</strong>
        " if no reply takes a piece, and it takes one or forces a capture, so that every reply leaves one to be taken."
      </li>
      <li>
        "It " <strong>"gives"</strong>
        " if it takes nothing, and some reply takes a piece or forces a capture."
      </li>
      <li>"Anything else " <strong>"holds"</strong> ", such as an exchange."</li>
    </ul>
    <p>
      "From best to worst, the order is wins, gains, holds, gives, loses. A move is a slip, marked ? in the log, if another legal move had a better grade. Press its card to look for one."
    </p>
    <p>
      "The judgment looks at a move and every reply, and two moves further to see whether a capture is forced. That’s four moves ahead at most, counting both sides’, so it can’t see a longer plan."
    </p>
  </dialog.Dialog>
}
