# Siege on the Number Spiral

A board game of mental arithmetic. The numbers 1 to 81 wind outward in a spiral with the primes lit, and you take an enemy from afar by standing on the factors of its square: pieces on 6 and 10 take one on 60.

Play against the computer, at three levels, or a friend at the same screen, and choose which side moves first. Click or drag a piece, or use the arrow keys and Enter. A dragged piece lands where it's let go, whatever arrow keys are pressed meanwhile, and Escape cancels the drag. Every threat is drawn as a factor tree, and pointing at one traces it on the board. Hints list the forks, and mark the moves that capture, fork, expose a piece or risk a trap. You can step back through any game, and once it's over the page lists its slips and lets you look for the better moves. Under Puzzles are endless positions in which one fork forces a capture. Puzzles only go forward, so there's no way back to one that was skipped or solved. Your game is kept in the browser.

    stet run --watch    # serves the page, and prints its address
    stet prove          # proves the claims
    stet test           # needs Node 22.15 or later, and Chromium
    stet release        # writes the site to site/dist

It's written in Stet, whose pages are experimental. It has only been tried in Chromium.

## The rules

- Each side has five pieces, and moves one a turn: any distance along a clear diagonal, or one step up, down, left or right.
- After your move, an enemy falls if the numbers under two or more of your pieces multiply to exactly its own. A product uses each piece once.
- A piece on a prime can't be taken. It may end three of its side's turns in a row in shelter, and then has to leave. Hopping between shelters buys no time.
- Three captures win, and no game starts with a capture available to either side.

SPEC.md leaves these open, and this is how they're settled.

- No product can make 1, 4, 9, 25 or 49 either. They're shelters with the same time limit, or three pieces parked there could never lose.
- A piece is used once for each capture. So one move takes every enemy whose number it makes, and a game can end 4–0.
- A piece can't stop on a square that the enemy's pieces already multiply to. So every capture comes of a move, and none is left pending.
- A side with no legal move is trapped, and loses at any score. No piece falls, and the score stays.
- Repeating a position doesn't end a game.
- A finished game has no next turn, so no threat is listed or ringed, and a move that ends the game is no fork.
- A hint says when a move wins by a trap. If a reply could trap the mover, the move is marked "!", and its caption and any fork's card say so.
- A fork "forces a capture" if no reply takes a piece, and each leaves one to be taken. The enemy may still take one back afterward.
- A new game is dealt so that no first move by either side forces a capture. Azure has the four rows in the south, and the armies' counts of ways to be taken differ by one at most. The first game is always the same, and a saved game only has to start with no capture available.
- A piece on 1 adds nothing to a product, so it's left out of the trees.
- A browser's tabs share one game. A tab that has fallen behind drops the first change that's made in it, and shows the newer game.

The threat display is the same in games and puzzles, with hints on or off. Say that it's Azure's turn.

- Coral's *standing* threats are those that it has as the board stands. Forks, starts and puzzles go by these alone. The display leaves out any capture that every legal move would stop, since it couldn't happen.
- A standing threat's card also names every *further* move that could make its product, after a legal move that leaves its target where it is. These come after "also", under the same tree, with the pieces whose move could open any of them. They're traced as dotted arrows, and add no ring.
- An *opened* threat is any other product by which Coral could take a piece, after a legal move that leaves that piece where it is. Each gets one tree, under its own heading, and names the pieces whose move could open it. Its target has a ring of dots, unless a standing threat rings it.
- If every legal move allows a capture, even of the moved piece, the display says "Whatever Azure plays, Coral can take a piece."
- It says "Coral threatens nothing" only when none of that applies. A piece that could only fall by moving into danger isn't threatened, though the hints warn of that move.

## Who moves first

"First move", beside "Against", is Azure or Coral. It's Azure at first, and the browser remembers it. Azure sits in the south either way, and always opens a puzzle.

- New game starts with the chosen side to move.
- If the game has no moves, changing the choice takes effect at once: the pieces stay where they are, and the turn goes to that side. Otherwise it waits for New game, and never alters the game.
- Nothing else changes who opened a game. Undo, "Play on from here", a reload and another tab all keep it. A save from before there was a choice opens with Azure first.
- The computer plays Coral, and opens after its usual pause. Until the player has moved, Undo is disabled, New game doesn't ask first, and the short guide to the rules stays up.
- The log counts from the opening move, whoever made it, and looking back at the start says who did.

**In one case the pieces don't stay.** No deal may let the first move force a capture, and that rule comes first. So if the newly chosen side could force one from where the pieces stand, a new game is dealt for it, and a line under the controls says why. That happens in the first game, where Coral could play 16→2, 32→6 or 64→37, and in some games that were saved before there was a choice. It never happens in a game that's dealt now.

Against the computer, "the player has moved" means that Azure has, even if a friend made Coral's move before the opponent was changed.

## Looking back

Start, Back, Forward and Latest step through any game, and pressing a move in the log shows the position after it. Each side's move counts as one. An earlier position is shown as it was, with its own threat display. No piece can be moved there, and the computer waits. Latest, stepping to the last move, a reload or any change to the game returns to the present. Outside an exercise, Undo acts on the real game. New game asks first if a game is under way, or if an exercise or an earlier position of a finished game is shown. "Play on from here" asks first, and then drops the later moves.

A legal move has the first of these grades that fits it.

1. It *wins* at once, by captures or a trap.
2. It *loses*: some reply wins at once.
3. It *gains*: no reply takes a piece, and it takes one or forces a capture, fork or not.
4. It *gives*: it takes nothing, and some reply takes a piece or forces a capture.
5. It *holds*: anything else, such as an exchange.

From best to worst, the order is wins, gains, holds, gives, loses. A position's *best moves* are all those with the best grade available, and any other move is a *slip*. So where every move loses, none is a slip.

The judgment looks at a move and every reply. To see whether one of those forces a capture, it looks two moves further, which makes four at most, counting the move itself. It sees no longer plan, so a best move may still lose in the end, and a deep sacrifice is called a slip.

Once a game is over, both sides' slips are listed, and marked "?" in the log. Each has the first label that fits: "missed a win" if a best move wins, "allowed a win" if it loses, "gave away a piece" if it gives, and otherwise "missed a capture".

Pressing a slip's card sets the position before it as an exercise, with the threat display but no hints or forks. The player makes one move for the side that slipped. A best move is accepted, and any other gets its own label, with a reply that shows why if it loses or gives. "Show me" lists every best move. Undo takes back the move that was tried, as "Try again" does, and is disabled when there's none. Looking back never changes the game or its save, and nor does anything that's pressed in an exercise, unless the player answers yes to a question.

These details were left open, and this is how they're settled.

- The reply that's named for a move that gives is one that takes a piece, if there is one.
- In an exercise, Back and Forward step from the position before the slip, and "Play on from here" isn't offered. Pressing a slip's card puts the keyboard's focus on the piece that slipped.
- Changing the opponent, the first move or the hints, or visiting the puzzles, doesn't change the game, so the position that's shown stays.
- If the game changes while "Play on from here" is asking, no move is dropped.
- Pressing a move, a slip, a threat or any other card brings the board into view, in puzzles too. What a pressed card traces stays on the board until the focus leaves it.
- Where the board is beside the controls, pressing a move or a slip also shows the score, the headline and the step buttons, even if that scrolls the move away. Any other card stays in sight there.
- In any window at least 320 wide and 280 high, bringing the board into view shows all of it and all of the line under it. Where the board stays put beside a column that scrolls, both stay whole. So in a short window the board shrinks, to leave room for the longest line, or for a short one and the step buttons where those are below it.

## What's proved

These hold in every position. They're about the answers that the rules give the page. That the page asks the right question, draws and words the answer correctly, and gets a game in and out of the browser's storage is only tested. No proof says that a call ends or doesn't panic.

**The board and its moves**

- The numbers lie in Ulam's spiral, which the claim gives as a formula.
- A move is legal exactly when nobody has three captures, it carries one of the mover's pieces a step sideways or along a clear diagonal, it ends on an empty square that the enemy doesn't multiply to, and it leaves none of the mover's pieces in shelter for a fourth turn. The reason that the rules give for a refusal is true.
- A move shifts just that piece. It takes exactly those enemies whose numbers are a product of two or more different squares that the mover then holds.
- A piece on a prime is never taken. Each turn that it ends on a prime, or on 1, 4, 9, 25 or 49, adds one to its count of rests. That never passes three, and only an ordinary square clears it.
- No two pieces share a square, and none is left standing on an enemy's product.
- A side has won by captures exactly when it has taken three pieces or more, and both can't have. Otherwise the side to move has lost exactly when it has no legal move. There are no draws.

**Threats and hints**

- For the side to move, every product that could take a piece is listed, with every move that makes it. Each is exact and lacks just one factor, and its moves land there and take the piece.
- The waiting side's standing threats are found in the same way, as the board stands, less the captures that every legal move would stop. Once the game is over, neither side has a threat.
- If a piece stays where it is and falls to the reply, that very reply was listed with its product: as a standing move, a further move or an opened threat's.
- Every capture that's listed for the waiting side could happen after some legal move. No product is both standing and opened, and an opened threat names exactly the pieces whose move could open it.
- A standing threat's further moves are exactly the other replies that could make its product. They come with exactly the pieces whose move could open one of them.
- A capture is called certain exactly when there's a legal move, and each one allows a capture. If there's nothing to list or announce, no reply can take a piece that stayed where it was.
- The targets to be ringed are just the pieces in those lists, and a standing threat's ring prevails. A hint finds a piece exposed exactly when some reply would take it.
- The forks are exactly the legal moves that leave the game going, with new threats on two or more pieces. The hints' marks name the same targets, and a fork traces just the threats on them.
- A fork "allows a capture" exactly when some reply takes a piece. It "forces a capture" exactly when there are replies, none takes anything, and each leaves a capture. If it "can be parried", some reply leaves no capture.
- A hint finds that a move wins by a trap exactly when it does, and that it risks one exactly when some reply would trap the mover.

**A whole game**

- A game's recorded turns are legal, name just the pieces that fell with a product for each, and lead from its start to its position. The captures on record for a side are as many as the pieces that it has taken.
- Going back to an earlier turn, as Undo does, gives the very game that there was then. Replaying a game's save gives the same game. Both hold whichever side opened, and no move changes who did.
- Giving a side the first move leaves a game that has a move just as it was. In a game with none, it's then that side's turn, and the pieces stay where they are unless it has a move that leaves a capture after every reply. The choice never hands a side a first move that forces a capture.
- The computer, at every level and in puzzles, chooses a legal move whenever there is one. Its search values being trapped as a lost game, whoever is ahead.
- If any reply in a puzzle would take a piece or leave none to be taken, the defense plays such a reply. The solver is told to take a piece exactly when that reply took nothing and left a capture. After their second move, the puzzle is solved exactly when a Coral piece has fallen. That they get no third move isn't proved.
- When a move takes several pieces, each equation gets a different row of the board.

**Slips**

- A legal move gets the first grade that fits it, as they're given above.
- A move is judged a slip exactly when a legal move has a better grade, and it then gets the first label that fits. A winning move, or a side's only move, is never a slip. If it "missed a capture", some legal move took a piece or forced a capture.
- The list of best moves has exactly the legal moves that aren't slips, and is never empty while there's a move to make.
- A reply is found for a move exactly when it loses or gives. That reply is legal. It wins at once if the move loses, and otherwise takes a piece or forces a capture.

**Three proofs about the page itself**

- The code that steps through a game, sets an exercise or tries a move never touches the saved game. That the buttons and the board call that code is only tested.
- While an exercise is shown, the one function that saves the game is only called after a question has been answered yes, whichever control was pressed.
- "Play on from here" drops moves only after a question has been answered yes.

## What's checked as it runs

Starts and puzzles are drawn at random, or read from storage, and thrown away unless they pass a check. Those checks are proved.

- No game, whether it's dealt, restored or a puzzle, starts where a legal move by either side would take a piece. There's no way to make a game without this check, and it refuses no start that the rules allow.
- A deal has the side that was asked for to move. No first move by either side forces a capture in it, whether or not it's a fork. The first game and saved games don't get this check.
- In a puzzle, Azure is to move. Exactly one move forces a capture without allowing one first, and it's a fork.

## What's only tested

- **That the page shows what the rules say.** site/src/against_model.tests plays games by clicking, with Undo and reloads. After each step it compares every standing and opened threat's card and tree, with any further moves, the warning of a certain capture, the rings, hatching, pips and score with a slow, plain version of the rules (site/src/model.tests), in positions with up to 17 threats. It does the same for earlier positions, for exercises before and after a move is tried, and for the threats and rings of four puzzles. Other tests read back the forks, the trees' branches, and where rings, shots and arrows are drawn.
- That each product, fork and best move is listed only once.
- That every move of a finished game is judged, in order, and that the cards, the log's marks and an exercise's verdicts say what was found. Grades, labels and best moves are also compared with the slow version of the rules.
- That each step shows the position that was meant, that the computer waits meanwhile, and that a change to the game returns to the present.
- That Undo in an exercise takes back the tried move, and that New game asks just when it should.
- That the page answers clicks while it judges. By hand, a game of 209 moves took 6 seconds and one of 2,009 took a minute, and no click waited more than a tenth of a second. Judging without a worker, when its script can't be loaded, was only tried by hand.
- That the step buttons fit on a phone with the board, and that pressing a move, a card or a tree brings the board into view.
- That the board then shows whole, with its line. This is tried in 49 windows from 320 × 280 up, in a puzzle and in a game with a hint for five captures. Only one set of fonts was tried, and phones were emulated.
- That a move or a slip shows the score, the headline and the step buttons beside the board, and that any other card stays in sight there.
- That clicks, drags and keys make the move that was meant, even with stray keys or a second finger during a drag, how far Undo goes back, and that a save gets through JSON, a reload and a second tab.
- That the choice of first move is remembered, shared between tabs and used by New game, that an old save opens with Azure first, and what the page shows and allows before the player has moved.
- That a tab which has fallen behind doesn't overwrite a newer save. The browser has no lock, so if two tabs save within a few milliseconds, only one change is kept.
- That each screen fits a window as narrow as 320 pixels, with the trees at full width below the controls.
- That a button among the controls keeps the keyboard's focus, unless pressing it disables it.
- That a deal or a puzzle is always found, and that every wrong move in a puzzle is reported as foiled, which is tried for the first 30.
- That there are at least 300 deals, that their armies are about as easy to take, with Azure's in the south, and that no first move of Azure's forces a capture in the first game.
- How well the computer plays, and that the page asks it once for each turn.

slow/contrast.py, which is run by hand, measures the number on a capturing square in pictures of the page. Other colors and the animations were only checked by eye.

## The code

It's all in site/src.

| Part | Files |
|-|-|
| The rules, with their claims | spiral, factors, position, threats, dangers, game, dealing, saved_game |
| Searches, with their claims | forks, outlook, computer, puzzle, grades, slips |
| Other plain functions | equation_layout, tree_layout, wording |
| State | session, review, commands, judgment, hand, drag, trace, scroll |
| The board | board, scenery, marks, pieces, volleys, strike, squares |
| The rest of the page | app, play, puzzles, scoreboard, controls, lead, threat_list, fork_list, factor_tree, move_log, spoils, stepper, slip_list, exercise, guide |

The page uses Stet's look, icons, dialog and tabs. It leaves out extra/undo, since a game is already a saved list of moves; tooltips and toasts, since a line under the board explains things without covering squares; and shortcuts and list_keys, since its only keys move around a grid.
