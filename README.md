# Siege on the Number Spiral

This is a board game in a web page, for people who enjoy mental arithmetic. The numbers 1 to 81 wind outward in a spiral with the primes lit, and you take an enemy from afar by standing on the factors of its square. Pieces on 6 and 10 take one on 60.

You can play the computer at three levels, or a friend at the same screen. The page draws every threat as a factor tree, goes over your slips once a game has ended, and has endless puzzles.

## Start it, and take a piece

The page is written in Stet, whose pages are experimental, and it has only been tried in Chromium. You need Node 22.15 or later. Run this, and open the address that it prints.

    stet run --watch

In the first game, Azure has the round blue pieces in the south, and Coral has the square red ones in the north.

1. Set "Against" to "A friend", so that you move both sides.
2. Click Azure's piece on 24, and then click 6. Under "Azure threatens", a card shows 60 = 6 × 10, by the move 76 → 10.
3. Let Coral overlook that, and move its piece from 58 to 57.
4. Move Azure's piece from 76 to 10. Coral's piece on 60 falls, and the page says "Azure moved 76 to 10, taking 60 with 6 × 10."

Two more captures would win. To play the computer, choose one of its levels under "Against", and it takes over Coral.

## The rules of the game

**Moving.** Each side has five pieces, and moves one a turn. A piece slides any distance along a clear diagonal, or steps one square up, down, left or right. It can't stop on an occupied square, or on one that the enemy's pieces already multiply to, so every capture comes of a move.

**Capturing.** After your move, an enemy falls if the numbers under two or more of your pieces multiply to exactly its own. A product uses each piece once, but a piece can serve in several products, so one move takes every enemy whose number it makes.

**Shelter.** A piece on a prime can't be taken. No product makes 1, 4, 9, 25 or 49 either, so those are shelters too. A piece may end three of its side's turns in a row in shelter, and then has to leave. Hopping between shelters buys no time.

**Winning.** Three captures win, and a game can end 4–0 if the last move takes two. A side with no legal move is *trapped*, and loses at any score. No piece falls then, and the score stays. Repeating a position doesn't end a game.

**Forcing moves.** A move makes a capture *certain* if there are replies, and each leaves a piece to be taken. It *forces a capture* if, as well, no reply takes a piece. The enemy may still take one back afterward. A *fork* is a move that makes new threats on two or more pieces, and doesn't end the game.

**Starting.** No game starts with a capture available to either side, and that's all that a saved game's start has to meet. The first game is always the same. Any other is dealt so that no first move by either side makes a capture certain. Azure's pieces are in the four southern rows, and the two armies' counts of ways to be taken differ by one at most.

## The rules of the page

### Moving a piece

Click a piece and then a square, drag the piece, or use the arrow keys and Enter. A dragged piece lands where it's let go, whatever arrow keys are pressed meanwhile, and Escape cancels the drag.

### Threats

Every threat has a card with its factor tree, and its target is ringed on the board. A piece on 1 adds nothing to a product, so it's left out of the trees. Pointing at a card traces it on the board, and a card that's pressed stays traced until the focus leaves it. The display is the same in games and puzzles, with hints on or off. A finished game has no next turn, so nothing is listed or ringed there.

Say that it's Azure's turn. The display lists every capture that Azure can make, and these threats of Coral's.

- A *standing* threat is one that Coral has as the board stands. Forks, starts and puzzles go by these alone. The display leaves out any capture that every legal move would stop.
- A standing threat's card also names every *further* move that could make its product, after a legal move that leaves its target where it is. These come after "also", under the same tree, with the pieces whose move could open any of them. They're traced as dotted arrows, and add no ring.
- An *opened* threat is any other product by which Coral could take a piece, after a legal move that leaves that piece where it is. These have their own heading, and each has one tree and names the pieces whose move could open it. Its target has a ring of dots, unless a standing threat rings it.

If every legal move allows a capture, even of the moved piece, the display says "Whatever Azure plays, Coral can take a piece." It says "Coral threatens nothing" only when none of this applies. A piece that could only fall by moving into danger isn't threatened, though the hints warn of that move.

### Hints

Hints list the forks, and mark the moves that capture, fork or expose a piece. They say when a move wins by a trap. If a reply could trap the mover, the move is marked "!", and the line under the board and any fork's card say so.

### Who moves first

"First move", beside "Against", is Azure or Coral. It's Azure at first, and the browser remembers it. Azure sits in the south either way.

- New game starts with the chosen side to move.
- Once a game has a move, changing the choice never alters it. In a game with no moves, the turn goes to the chosen side at once, and the pieces stay where they are.
- But if that side could make a capture certain from there, a new game is dealt for it, and a line under the controls says why. Choosing the other side again keeps the new deal. This happens in the first game, where Coral could play 16→2, 32→6 or 64→37, and in some saves from before there was a choice, but never in a game that's dealt now.
- Nothing else changes who opened a game, so Undo, "Play on from here", a reload and another tab all keep it.
- When the computer opens, it does so after its usual pause.
- The log counts from the opening move, whoever made it, and looking back at the start says who did.

### Undo and New game

A game is *under way* from when the player has moved until it ends. Against the computer, the player has moved once Azure has, even if a friend made Coral's move before the opponent was changed. Until then, Undo is disabled and the short guide to the rules stays up.

Outside an exercise, Undo acts on the real game, whichever position is shown. New game asks first if a game is under way, or if an exercise or an earlier position of a finished game is shown.

### Looking back

Start, Back, Forward and Latest step through any game, one side's move at a time, and pressing a move in the log shows the position after it. An earlier position is shown as it was, with its own threats. No piece can be moved there, and the computer waits.

Latest, stepping to the last move, a reload or any change to the game returns to the present. Changing the opponent, the first move or the hints, or visiting the puzzles, leaves the same position showing.

Looking back never changes the game or its save. "Play on from here" asks first, and then drops the later moves. If the game changes while it's asking, no move is dropped.

### Slips

A legal move has the first of these grades that fits it.

1. It *wins* if it does so at once, by captures or a trap.
2. It *loses* if some reply wins at once.
3. It *gains* if no reply takes a piece, and it takes one or forces a capture, fork or not.
4. It *gives* if it takes nothing, and some reply takes a piece or forces a capture.
5. It *holds* otherwise, as an exchange does.

From best to worst, the order is wins, gains, holds, gives, loses. A position's *best moves* are all those with the best grade available, and any other move is a *slip*. So where every move loses, none is a slip.

Once a game is over, both sides' slips are listed, and marked "?" in the log. Each has the first label that fits: "missed a win" if a best move wins, "allowed a win" if it loses, "gave away a piece" if it gives, and otherwise "missed a capture".

The judgment looks at a move and every reply, and two moves further to see whether a capture is forced, which makes four moves at most. It sees no longer plan, so a best move may still lose in the end, and a deep sacrifice is called a slip.

### Exercises

Pressing a slip's card sets the position before it as an exercise, and puts the keyboard's focus on the piece that slipped. The threats are shown, but no hints or forks. The player makes one move for the side that slipped.

- A best move is accepted, and any other gets its own label. If it loses or gives, a reply shows why. For a move that gives, that reply takes a piece if any can.
- "Show me" lists every best move.
- "Try again" and Undo take back the move that was tried, and Undo is disabled when there's none.
- Back and Forward step from the position before the slip, and "Play on from here" isn't offered.
- Nothing that's pressed in an exercise changes the game or its save, unless the player answers yes to a question.

### Puzzles

In each puzzle Azure is to move, and exactly one move forces a capture, which is a fork. Play it, and then take a piece after Coral's reply. Puzzles only go forward, so there's no way back to one that was skipped or solved.

### Saved games

The browser keeps the game, and its tabs share it. A tab that has fallen behind drops the first change that's made in it, and shows the newer game. A save from before there was a choice of first move opens with Azure first. Play goes on even if a save is damaged or storage is full.

### What's in view

Pressing a move, a slip, a threat or any other card brings the board into view, in puzzles too. Where the board is beside the controls, a move or a slip also shows the score, the headline and the step buttons, even if that scrolls it away, while any other card stays in sight.

In any window at least 320 pixels wide and 280 high, the board comes into view whole, with all of the line under it. Both stay whole where the board stays put beside a column that scrolls. So in a short window the board shrinks, to leave room for the longest line, or for a short one and the step buttons where those are below it.

## What's proved

`stet prove` proves these for every position. They're about the answers that the rules give the page. That the page asks the right question, draws and words the answer correctly, and gets a game in and out of the browser's storage is only tested. No proof says that a call ends or doesn't panic.

**The board and its moves**

- The numbers lie in Ulam's spiral, which the claim gives as a formula.
- A move is legal exactly when nobody has three captures and it keeps the rules of moving and of shelter. The reason that the rules give for a refusal is true.
- A move shifts just one piece, and takes exactly the enemies that the rule of capturing says. No two pieces share a square, and none is left standing on an enemy's product.
- A piece on a prime is never taken. Each turn that a piece ends in any shelter adds one to its count of rests. That never passes three, and only an ordinary square clears it.
- A side has won by captures exactly when it has taken three pieces or more, and both can't have. Otherwise the side to move has lost exactly when it has no legal move. There are no draws.

**Threats and hints**

- For the side to move, every product that could take a piece is listed, with every move that makes it. Each is exact and lacks just one factor, and its moves land there and take the piece. Standing threats are found in the same way, less the captures that every legal move would stop. Once the game is over, neither side has a threat.
- If a piece stays where it is and falls to the reply, that very reply was listed with its product. So if there's nothing to list or announce, no such piece can fall.
- Every capture that's listed for the waiting side could happen after some legal move, and no product is both standing and opened.
- A standing threat's further moves are exactly the other replies that could make its product. They, and each opened threat, name exactly the pieces whose move could open them.
- A capture is announced as certain exactly when there's a legal move, and each one allows a capture. The targets to be ringed are just the pieces in the lists, and a standing threat's ring prevails.
- The forks that are found are exactly the legal moves that fork. The hints' marks name the same targets, and a fork traces just the threats on them.
- A fork "allows a capture" exactly when some reply takes a piece, and "forces a capture" exactly when it does so as defined above. If it "can be parried", some reply leaves no capture.
- A hint finds a piece exposed exactly when some reply would take it. It finds that a move wins by a trap exactly when it does, and that it risks one exactly when some reply would trap the mover.

**A whole game**

- A game's recorded turns are legal, name just the pieces that fell with a product for each, and lead from its start to its position. A side's captures on record are as many as the pieces that it has taken.
- Going back to an earlier turn, as Undo does, gives the very game that there was then, and replaying a game's save gives the same game. Both hold whichever side opened, and no move changes who did.
- Giving a side the first move leaves a game that has a move just as it was. In a game with none, it's then that side's turn, and the pieces stay where they are unless it could make a capture certain. The choice never hands a side such a move.
- The computer, at every level and in puzzles, chooses a legal move whenever there is one. Its search values being trapped as a lost game, whoever is ahead.
- If any reply in a puzzle would take a piece or leave none to be taken, the defense plays such a reply. The solver is told to take a piece exactly when that reply took nothing and left a capture. After their second move, the puzzle is solved exactly when a Coral piece has fallen. That they get no third move isn't proved.
- When a move takes several pieces, each equation gets a different row of the board.

**Slips**

- A legal move gets the first grade that fits it. It's judged a slip exactly when a legal move has a better grade, and it then gets the first label that fits.
- A winning move, or a side's only move, is never a slip. If a move "missed a capture", some legal move took a piece or forced a capture.
- The list of best moves has exactly the legal moves that aren't slips, and is never empty while there's a move to make.
- A reply is found for a move exactly when it loses or gives. That reply is legal. It wins at once if the move loses, and otherwise takes a piece or forces a capture.

**The page itself**

- The code that steps through a game, sets an exercise or tries a move never touches the saved game. That the buttons and the board call that code is only tested.
- In an exercise, before or after a move is tried, the one function that saves the game is only called after a question has been answered yes, whichever control was pressed.
- "Play on from here" drops moves only after a question has been answered yes.

## What's checked as it runs

Starts and puzzles are drawn at random, or read from storage, and thrown away unless they pass a check. Those checks are proved.

- No game, whether it's dealt, restored or a puzzle, starts where a legal move by either side would take a piece. There's no way to make a game without this check, and it refuses no start that the rules allow.
- A deal has the side that was asked for to move, and no first move by either side makes a capture certain. The first game and saved games don't get this check.
- A puzzle has Azure to move, and exactly one move that forces a capture, which is a fork.

## What's only tested

`stet test` runs the tests, and needs Chromium.

- **What the page shows.** site/src/against_model.tests plays games by clicking, with Undo and reloads. After each step it compares the threats' cards and trees, the warning of a certain capture, the rings, hatching, pips and score with a slow, plain version of the rules, in positions with up to 17 threats. It does the same for earlier positions and exercises, and for the threats and rings of four puzzles. Other tests follow the example above, read back the forks, the trees' branches, and where rings, shots and arrows are drawn, and check that each product, fork and best move is listed only once.
- **Moving.** Clicks, drags and keys make the move that was meant, even with stray keys or a second finger during a drag. A button among the controls keeps the keyboard's focus, unless pressing it disables it.
- **The controls.** Tests cover how far Undo goes back, what it does in an exercise, and when New game asks. They check that the choice of first move is remembered, shared between tabs and used by New game, and what the page shows and allows before the player has moved.
- **Looking back.** Each step shows the position that was meant, the computer waits meanwhile, and a change to the game returns to the present.
- **Slips.** Every move of a finished game is judged in order, and the cards, the log's marks and an exercise's verdicts say what was found. Grades, labels and best moves are also compared with the slow rules. The page answers clicks while it judges. By hand, a game of 209 moves took 6 seconds and one of 2,009 took a minute, and no click waited more than a tenth of a second.
- **Saves.** A save gets through JSON, a reload and a second tab, and an old one opens with Azure first. A tab that has fallen behind doesn't overwrite a newer save. The browser has no lock, so if two tabs save within a few milliseconds, only one change is kept.
- **Layout.** Each screen fits a window 320 pixels wide, with the trees at full width below the controls, and the step buttons fit on a phone with the board. The rules under "What's in view" are tested too, and the board and its line are tried in 49 windows, in a puzzle and with a hint for five captures. Only one set of fonts was tried, and phones were emulated.
- **Deals and puzzles.** One is always found. There are at least 300 deals, whose armies are about as easy to take, with Azure's in the south. In the first game, no first move of Azure's makes a capture certain. In the first 30 puzzles, every wrong move is reported as foiled.
- **The computer.** Tests cover how well it plays, and that the page asks it once for each turn.

Judging without a worker, when its script can't be loaded, was only tried by hand. slow/contrast.py, which is run by hand, measures the number on a capturing square in pictures of the page. Other colors and the animations were only checked by eye.

## The code

It's all in site/src, and `stet release` writes the site to site/dist.

| Part | Files |
|-|-|
| The rules, with their claims | spiral, factors, position, threats, dangers, game, dealing, saved_game |
| Searches, with their claims | forks, outlook, computer, puzzle, grades, slips |
| Other plain functions | equation_layout, tree_layout, wording |
| The saved game and choices, and its slips | session, judgment |
| What's showing, and what may be done there | review, commands |
| What's held, dragged, traced or scrolled to | hand, drag, trace, scroll |
| The board | board, scenery, marks, pieces, volleys, strike, squares |
| The rest of the page | app, play, puzzles, scoreboard, controls, stepper, exercise, lead, threat_list, fork_list, slip_list, factor_tree, move_log, spoils, guide |

A view's styles are in the .css file of the same name, and the layout and shared styles are in site/style.css. The tests share three files. model.tests has the slow rules, samples.tests has the sample games, and steps.tests drives the page. A page test sets up its game with `open_after` or `open_saved`.

The page uses Stet's look, icons, dialog and tabs. It leaves out extra/undo, since a game is already a saved list of moves; tooltips and toasts, since a line under the board explains things without covering squares; and shortcuts and list_keys, since its only keys move around a grid.
