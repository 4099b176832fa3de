# Reviews

## 2027-01-08, after "Let Coral move first"

**No bug found.** Everything below was tried on the built page, in Chromium.

- 30 random games from new deals, opened by either side, with clicks, drags, Undo, reloads and changes of "First move". In about 1,500 positions, the pieces, threat cards, rings, forks, legal moves and "!" marks matched a separately written model of the rules. So did the slips of nine games, and the best moves for each one's first slip.
- Every possible deal, in that model. It agrees that 539 are fair for both sides, and that 184 of the 320 older deals aren't fair with Coral first.
- The first 40 puzzles each had one answer, and were solved. None of the first 400 took over 0.2 seconds to appear.
- All three computer levels as the opener, a win by a trap, and a game of 2,001 moves through a reload.
- Two tabs with the computer playing in both, a frozen tab, the browser's Back button, a move in another tab while "Play on from here" was asking, and blocked storage.
- The keyboard, touch, a window 320 pixels wide, and double taps on moves and slips that scroll the page.

### For the owner to decide

Each of these is allowed by README.md, or isn't ruled out, but could hurt a player. Moves are from the first game, against a friend.

1. **A new visitor who chooses Coral loses the position.** The ticket says that the pieces stay where they are. The page deals a new game instead, and choosing Azure again doesn't bring the first game back. The same goes for an unmoved save of any of those 184 older deals. It follows from the earlier rule that no deal lets the first move force a capture, which Coral could do by 16→2, 32→6 or 64→37. Which rule should give way, or should the first game be replaced by one that's fair both ways?
2. **A threat's card can leave out the move that takes the piece.** Play 24→10, 16→2, 44→8. The card for 60 = 6 × 10 names only 8→6, so taking the piece on 8 looks like a defense. But after 64→4 takes it, 80→6 takes 60. The product was listed, and the hint warns of it, but no card named 80→6. Should a standing threat's card also name the moves that could be opened?
3. **With hints off, "Coral threatens nothing" can come just before a capture of the piece that moves.** Play 24→8, 16→18, which shows those words. Then 74→72 loses that piece to 32→4. This follows the rule for opened threats, but SPEC.md says "every capture available next turn".
4. **New game drops a finished game without asking, even in the middle of its exercises.** Play 24→6, 58→57, 44→8, 57→58, 76→10, 58→57, 10→2, 57→58, 6→4, press a slip's card, and press New game, which is just below the exercise's buttons. The game and its slips can't be got back.

## 2027-01-08, a second look

**One bug, in the layout.** None was found in the rules or the saves. This review looked where the one above didn't, on the built page in Chromium. Phones were emulated.

### Bug: on a phone held sideways, the foot of the board stays off the screen

- **Input.** Open the first game in a window of 802 × 293, about what a sideways phone has under its browser's bars, and scroll down to see the board.
- **Right answer.** The whole board and the line under it fit, or a short scroll shows them. README.md says that pressing a card "brings the board into view", and that "a line under the board explains things". A player needs to see their own pieces.
- **What it did.** The board stops at the top of the window with its bottom row cut off, which hides Azure's 74, 76 and 80. It stays so while the other column scrolls. That row's numbers come into view only after 548 of the page's 631 pixels of scrolling, far below the headline and the controls.
- **Pressing a card doesn't help.** Against a friend, play 24→6, 32→31, 44→2, 31→3, 6→4, 3→12, and press "16 = 2 × 8". Its arrows come from two pieces that are off the screen.
- **A taller window still loses the line.** At 750 × 340 the board fits, but the line is out of sight for the first 566 of 606 pixels. Scroll to the board, and tap 24 and then 5: the move is refused with no reason in sight. The hints' words are on that line too. At 844 × 390 all is well.

### What else was tried

- The page's words, against a newly written model of the rules. In about 1,270 positions, every square's spoken name, 49,000 hints, 40,000 refusals and 550 forks' verdicts were right. So were the verdict and the reply for every legal move in 66 exercises.
- Puzzles 41 to 705. Each has one answer, which is a fork, and none repeats. 166 were played out, and 82 near misses were foiled.
- A double press on most buttons, at nine window sizes, in case the page shifts another control under the pointer. None reached a control that changes the game. Holding Enter down answers no question and undoes only once.
- A save that's cut short, empty, out of range or has an illegal move, and storage that's full or is cleared from another tab. Play goes on, and full storage is reported.
- A worker script that's missing, cut short or the wrong file. The computer and the slips carry on without it. If its download stalls, both wait for it.
- A drag with a right click, the wheel, a second finger or another tab's move in the middle of it. Forced colors, a light theme and reduced motion.

### For the owner to decide

The four questions above are still open, and these follow them.

5. **In an exercise, Undo cuts the real game.** Play the game in question 4, press the first slip's card, and try 58→59. Undo looks like the way to take that back, but it drops the game's winning move without asking, and the slips go with it. README.md says that Undo acts on the real game. Should it be disabled in an exercise, or take back the move that was tried?
6. **A skipped puzzle can't be got back.** A double click on "Next puzzle" goes from puzzle 1 to puzzle 3, and that's saved. Nothing on the page leads to an earlier one. Should there be a way back?
7. **An arrow key during a drag changes where the piece lands.** Drag 24 onto 6 with the mouse, press the left arrow, and let go. The page plays 24→23. It takes a stray key, and Undo mends it.

## 2027-01-08, the owner's answers

Nothing above is still open. The layout bug and questions 2, 4, 5 and 7 were faults, and are fixed. Questions 1, 3 and 6 are settled with no change: the first game stays and choosing Coral in it deals again, a piece that could only fall by moving into danger isn't threatened, and puzzles only go forward.
