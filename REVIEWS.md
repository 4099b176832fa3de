# Reviews

## 2027-01-08, after "Let Coral move first"

**No bug found.** Everything below was tried on the built page, in Chromium.

- 30 random games from new deals, opened by either side, with clicks, drags, Undo, reloads and changes of "First move". In about 1,500 positions, the pieces, threat cards, rings, forks, legal moves and "!" marks matched a separately written model of the rules. So did the slips of nine games, and the best moves for each one's first slip.
- Every possible deal, in that model. It agrees that 539 are fair for both sides, and that 184 of the 320 older deals aren't fair with Coral first.
- The first 40 puzzles each had one answer, and were solved. None of the first 400 took over 0.2 seconds to appear.
- All three computer levels as the opener, a win by a trap, and a game of 2,001 moves through a reload.
- Two tabs with the computer playing in both, a frozen tab, the browser's Back button, a move in another tab while "Play on from here" was asking, and blocked storage.
- The keyboard, touch, a window 320 pixels wide, and double taps on moves and slips that scroll the page.

### For the owner to decide

Each of these is allowed by README.md, or isn't ruled out, but could hurt a player. Moves are from the first game, against a friend.

1. **A new visitor who chooses Coral loses the position.** The ticket says that the pieces stay where they are. The page deals a new game instead, and choosing Azure again doesn't bring the first game back. The same goes for an unmoved save of any of those 184 older deals. It follows from the earlier rule that no deal lets the first move force a capture, which Coral could do by 16→2, 32→6 or 64→37. Which rule should give way, or should the first game be replaced by one that's fair both ways?
2. **A threat's card can leave out the move that takes the piece.** Play 24→10, 16→2, 44→8. The card for 60 = 6 × 10 names only 8→6, so taking the piece on 8 looks like a defense. But after 64→4 takes it, 80→6 takes 60. The product was listed, and the hint warns of it, but no card named 80→6. Should a standing threat's card also name the moves that could be opened?
3. **With hints off, "Coral threatens nothing" can come just before a capture of the piece that moves.** Play 24→8, 16→18, which shows those words. Then 74→72 loses that piece to 32→4. This follows the rule for opened threats, but SPEC.md says "every capture available next turn".
4. **New game drops a finished game without asking, even in the middle of its exercises.** Play 24→6, 58→57, 44→8, 57→58, 76→10, 58→57, 10→2, 57→58, 6→4, press a slip's card, and press New game, which is just below the exercise's buttons. The game and its slips can't be got back.
