# Siege on the Number Spiral

A board game of mental arithmetic. The numbers 1 to 81 wind outward in a spiral with the primes lit, and you take an enemy from afar by standing on the factors of its square: pieces on 6 and 10 take one on 60.

Play against the computer, at three levels, or a friend at the same screen. Click or drag a piece, or use the arrow keys and Enter. Every threat is drawn as a factor tree, and pointing at one traces it on the board. Hints list the forks, and mark the moves that capture, fork or expose a piece. Under Puzzles are endless positions in which one fork wins a piece. Your game is kept in the browser.

    stet run --watch    # serves the page, and prints its address
    stet prove          # proves the claims
    stet test           # needs Node 22.15 or later, and Chromium
    stet release        # writes the site to site/dist

It's written in Stet, whose pages are experimental. It has only been tried in Chromium.

## The rules

- Each side has five pieces, and moves one a turn: any distance along a clear diagonal, or one step up, down, left or right.
- After your move, an enemy falls if the numbers under two or more of your pieces multiply to exactly its own. A product uses each piece once.
- A piece on a prime can't be taken. It may end three of its side's turns in a row in shelter, and then has to leave. Hopping between shelters buys no time.
- Three captures win, and no game starts with a capture available to either side.

SPEC.md leaves these open, so they were decided here.

- No product can make 1, 4, 9, 25 or 49 either. They're shelters with the same time limit, or three pieces parked there could never lose.
- One move takes every enemy whose number it makes, and a piece may serve in each of those products.
- A piece can't stop on a square that the enemy's pieces already multiply to. So every capture comes of a move, and none is left pending.
- If the side to move has no legal move, the game is a draw.
- The waiting side's threats are those that it has as the board stands. A move can open new ones, which is what the hints warn of.
- A piece on 1 adds nothing to a product, so it's left out of the trees.

## What's proved

These hold in every position.

- A move takes exactly those enemies whose numbers are a product of two or more different squares that the mover then holds.
- A piece on a prime is never taken. Each of its side's turns there adds to its count of rests, which never passes three.
- No two pieces share a square, and none is left standing on an enemy's product.
- The list of threats has every legal move that takes a piece, with that piece. Everything in it is an exact product whose moves do take the piece.
- No game, whether it's dealt, restored from storage or a puzzle, starts where a legal move by either side would take a piece.
- There's a winner exactly when one side is down to two pieces or fewer, and it's the other side.

## What's only tested

- Which moves are legal: the spiral's layout, sliding, blocking, and that play stops at a win. The claims above rely on this. It's compared with a slow, plain version of the rules (site/src/model.tests), as are the forks, their verdicts, and that each product is listed once.
- That a deal or a puzzle is always found, and that a puzzle has one answer, which is tried for the first 30.
- The computer's play, the hints, Undo and saving.
- All that the page draws, including the threat display itself. Page tests read back its lists, trees, marks and lines. Its animations were only checked by eye.

## The code

It's all in site/src.

| Part | Files |
|-|-|
| The rules, with the claims | spiral, factors, position, threats, game |
| Searches and other plain functions | forks, outlook, computer, puzzle, saved_game, tree_layout, wording |
| State | session, attention |
| The board | board, scenery, marks, pieces, volleys, strike, squares |
| The rest of the page | app, play, puzzles, standing, controls, threat_list, fork_list, factor_tree, history, guide |

The page uses Stet's look, icons, dialog and tabs. It leaves out extra/undo, since a game is already a saved list of moves; tooltips and toasts, since a line under the board explains things without covering squares; and shortcuts and list_keys, since its only keys move around a grid.
